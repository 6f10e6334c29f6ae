// Tells from a paper's words whether it's a bill, a payment, a policy or something else.
import ./words { split }

pub type Kind = bill | reminder | payment | receipt | credit | refund | policy | other

// `unclear` is for names such as "payment failed", which must never count as money paid.
pub type Guess = known(Kind) | unclear | unknown

// The words that tell a kind. Of those in a name, the one that's listed first decides, so a
// "payment for invoice" is a payment, and an "invoice paid" is still a bill.
table Cue  | kind: Kind | is_in_title: Bool {
  reminder | :reminder  | false
  refund   | :refund    | false
  receipt  | :receipt   | false
  payment  | :payment   | false
  bill     | :bill      | false
  paid     | :payment   | false
  credit   | :credit    | false
  policy   | :policy    | true
  other    | :other     | true
  cover    | :policy    | true
}

table cue_for(word: Str) -> Cue? {
  "reminder" or "reminders"                    => :reminder
  "refund" or "refunds"                        => :refund
  "payment" or "payments"                      => :payment
  "receipt" or "receipts"                      => :receipt
  "bill" or "bills" or "invoice" or "invoices" => :bill
  "unpaid" or "overdue"                        => :bill
  "paid"                                       => :paid
  "credit" or "credits"                        => :credit
  "policy" or "policies" or "contract" or "contracts" => :policy
  "lease" or "leases" or "warranty" or "warranties" => :policy
  "statement" or "statements" or "payslip" or "payslips" => :other
  "letter" or "letters" or "return" or "returns" => :other
  "agreement" or "mortgage" or "subscription" or "membership" => :cover
  "insurance"                                  => :cover
  else                                         => none
}

// Words that say that money came back, even if no payment is named.
fn is_bounce(word: Str) -> Bool {
  word is "bounced" | "returned" | "failed" | "declined" | "rejected" | "reversed"
}

// Words that say that money may not have moved.
fn is_hedge(word: Str) -> Bool {
  is_bounce(word)
    or word is "due" | "overdue" | "unpaid" | "not" | "failure" | "refused" | "denied"
      | "unsuccessful" | "reversal" | "canceled" | "cancelled" | "void" | "voided" | "missed"
      | "outstanding" | "pending" | "scheduled" | "upcoming" | "awaiting" | "expected" | "request"
      | "requested" | "required"
}

// Pairs of words that speak of a payment that hasn't been made.
fn is_no_payment(word: Str, next: Str) -> Bool {
  match (cue_for(word), cue_for(next)) {
    (some(:payment), _) => next is "plan" | "schedule" | "notice" | "demand" | "slip"
    (_, some(:payment | :paid)) => word is "no" | "non" | "never" | "be"
    else => false
  }
}

fn moves_money(kind: Kind) -> Bool { kind is :payment | :receipt | :credit | :refund }

// Whether a paper of this kind mustn't count as money that has moved, by its words or its folder.
pub fn is_in_doubt(kind: Kind, words: [Text], folder: Str = "") -> Bool {
  if not moves_money(kind) { return false }
  for at, word in words {
    if is_hedge(word) or is_no_payment(word, words.get(at + 1) else "") { return true }
  }

  folder.split('/').any(name => casts_doubt(name))
}

// "Pending" and "Failed payments" do. "Cancelled subscriptions" is about something else, and
// "Unpaid" holds bills along with what's been paid toward them.
fn casts_doubt(folder_name: Str) -> Bool {
  parts = split(folder_name).filter(word => word.shape is :letters).map(word => word.text)
  parts.any(word => is_hedge(word)) and parts.all(word => match cue_for(word) {
    some(cue) => moves_money(cue.kind)
    none => is_hedge(word)
  })
}

// `words` are in lower case.
pub fn guess(words: [Text]) -> Guess {
  var cues = List<Cue>(), is_credit_note = false
  for at, word in words {
    cue = cue_for(word) else continue
    next = words.get(at + 1) else ""
    if cue is :credit and next is "card" | "union" | "report" | "agreement" { continue }
    if cue is :payment and next == "protection" { continue }
    if cue is :credit and next is "note" | "memo" { is_credit_note = true }
    cues.push(cue)
  }

  first = cues.min_by(cue => Int(cue)) else return :unknown
  kind = if is_credit_note { Kind.credit } else { first.kind }
  if is_in_doubt(kind, words) { :unclear } else { :known(kind) }
}

// The kind of paper that the nearest folder with a name such as "Bills" holds.
pub fn of_folder(folder: Str) -> Kind? {
  folder.split('/').filter_map(name => of_folder_name(name)).last()
}

// Whether any of the folders counts as Bills, even if a nearer one gives another kind.
pub fn is_below_bills(folder: Str) -> Bool {
  folder.split('/').any(name => of_folder_name(name) == :bill)
}

fn of_folder_name(name: Str) -> Kind? {
  if cue_for(name.lower_ascii()) is some(cue) {
    // A folder called "Paid" holds bills, and they aren't their own payments.
    return if cue is :paid { :bill } else { cue.kind }
  }

  // Among other words fewer count, since "Bill's school" and "Credit card" tell nothing.
  parts = split(name).map(word => word.text)
  if parts.any(word => word is "bills" | "invoices" | "unpaid" | "overdue") { return :bill }
  holds_policies =
    parts.any(word => word is "insurance" | "policies" | "contracts" | "leases" | "warranties")
  if holds_policies { :policy } else { none }
}

// Says "bill" in place of "statement" or "letter", unless the words give a kind of their own, as
// "payment letter" and "policy statement" do.
pub fn statement_as_bill(take words: List<Text>) -> List<Text> {
  if guess(words) is not :known(:other | :bill) { return words }
  for edit word in words {
    if word is "statement" | "statements" | "letter" | "letters" { word = "bill" }
  }

  words
}

// Whether the word bears on a paper's kind, and so mustn't be lost in a code or a file's ending.
pub fn is_telling(word: Str) -> Bool { cue_for(word) is not none or is_hedge(word) }

pub fn mentions_bill(words: [Text]) -> Bool { words.any(word => cue_for(word) is some(:bill)) }

pub fn tells_of_bounce(words: [Text]) -> Bool { words.any(word => is_bounce(word)) }

// Says who or what a paper is about, in words that a bill and its payment have in common.
pub fn title(words: [Text]) -> Text {
  words.filter(word => (cue_for(word)?.is_in_title else true) and not is_filler(word)).join(" ")
}

fn is_filler(word: Str) -> Bool {
  word is "for" | "of" | "to" | "from" | "note" | "memo" or is_hedge(word)
}
