import ./samples { words_of_doubt }

fn words_of(name: Str) -> List<Text> { name.words().map(word => "{word}") }
fn kind_of(name: Str) -> Guess { guess(words_of(name)) }

expect kind_of(each("water bill", "invoice paid", "credit card bill", "credit suisse invoice"))
  == :known(:bill)

expect kind_of(each("payment for invoice", "paid", "insurance policy payment")) == :known(:payment)
expect kind_of(each("credit note for invoice", "water credit")) == :known(:credit)
expect kind_of("refund of payment") == :known(:refund)
expect kind_of("payment reminder") == :known(:reminder)
expect kind_of(each("car insurance", "flat lease", "mortgage agreement")) == :known(:policy)

expect kind_of(each("credit card statement", "insurance letter", "mortgage statement"))
  == :known(:other)

expect kind_of(each("payment failed", "not paid", "payment due", "refund request")) == :unclear
expect kind_of(each("", "passport", "credit card")) == :unknown

expect of_folder("Insurance/Bills/Car") == :bill
expect of_folder("Paid") == :bill
expect of_folder(each("", "House")) is none

expect title(words_of(each("city water bill", "payment to city water"))) == "city water"
expect title(words_of("water payment bounced")) == "water"
expect kind_of("payment plan") == :unclear and kind_of("health plan payment") == :known(:payment)

// README.md's table of words, from the top.
const telling_words: [(Str, Kind)] = [
  ("credit_note credit_memo", :credit),
  ("reminder reminders", :reminder),
  ("refund refunds", :refund),
  ("receipt receipts", :receipt),
  ("payment payments", :payment),
  ("bill bills invoice invoices unpaid overdue", :bill),
  ("paid", :payment),
  ("credit credits", :credit),
  ("policy policies contract contracts lease leases warranty warranties", :policy),
  ("statement statements letter letters payslip payslips return returns", :other),
  ("insurance agreement mortgage subscription membership", :policy),
]

test "each word in the README gives its kind, and outranks those below it" {
  at = each(0..telling_words.size)
  (row, kind) = telling_words[at]
  word = each(row.words().list()).replace("_", " ")
  expect kind_of("acme {word}") == :known(kind)
  for (lower, _) in telling_words[at + 1..] {
    other = lower.cut(' ').0
    expect kind_of("{other} acme {word}") == :known(kind)
      and kind_of("{word} acme {other}") == :known(kind)
  }
}

expect kind_of("credit " + each("card", "union", "report")) == :unknown
expect kind_of("credit agreement") == :known(:policy)

test "money that may not have moved is never counted" {
  doubt = each(words_of_doubt.words().list())
  expect kind_of("{each("payment", "receipt", "refund", "credit note")} {doubt}") == :unclear
}

expect kind_of("invoice to be paid") == :known(:bill)
expect kind_of("non payment reminder") == :known(:reminder)

test "a product that's named for a payment or a credit tells no kind, whatever stands beside it" {
  product = each("payment protection", "payments protection", "credit card")
  beside = each(telling_words.flat_map(((row, _)) => row.words().list()) + ["", "failed"])
    .replace("_", " ")
  expect kind_of(each("{product} {beside}", "{beside} {product}")) == kind_of(beside)
}
