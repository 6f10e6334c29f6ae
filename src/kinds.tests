fn words_of(name: Str) -> List<Text> { name.words().map(word => "{word}") }
fn kind_of(name: Str) -> Guess { guess(words_of(name)) }

expect kind_of(each("water bill", "invoice paid", "credit card bill", "credit suisse invoice"))
  == :known(:bill)

expect kind_of(each("payment for invoice", "paid", "insurance policy payment")) == :known(:payment)
expect kind_of(each("credit note for invoice", "water credit")) == :known(:credit)
expect kind_of("refund of payment") == :known(:refund)
expect kind_of("payment reminder") == :known(:reminder)
expect kind_of(each("car insurance", "flat lease", "mortgage agreement")) == :known(:policy)

expect kind_of(each("credit card statement", "insurance letter", "mortgage statement"))
  == :known(:other)

expect kind_of(each("payment failed", "not paid", "payment due", "refund request")) == :unclear
expect kind_of(each("", "passport", "credit card")) == :unknown

expect of_folder("Insurance/Bills/Car") == :bill
expect of_folder("Paid") == :bill
expect of_folder(each("", "House")) is none

expect title(words_of(each("city water bill", "payment to city water"))) == "city water"
expect title(words_of("water payment bounced")) == "water"
expect kind_of("payment plan") == :unclear and kind_of("health plan payment") == :known(:payment)
