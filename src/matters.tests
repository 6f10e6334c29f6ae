// A part of matters has its tests in a file of its own name, and they share the helpers here.
import ./outcomes { papers_left, signs }
import ./piles { Pile, names }
import ./samples { noted, paper }

type Small = Int where 1 <= it <= 3
const bill = "Water/2026-03-01 bill #A1 80.00"
const payment = "Bank/2026-03-09 payment #A1 80.00"
const noted_bill = "2026-03-01 bill #A1 80.00 | paid: 2026-04-09"
const next_bill = "2026-04-01 bill #A1 80.00"

// For each paper in turn, whether pairing lets a close of 2026 take it (+) or not (-).
fn taken(paths: [Str]) -> Text {
  all = paths.map(path => noted(path))
  signs(all, gather(copy all))
}

fn left_by_pairing(all: [Paper]) -> List<Paper> { papers_left(all, gather(copy all)) }

fn day(number: Int) -> Date {
  Date { year: 2026, month: 1, day: 1 }.plus_days(number) else panic("that's within a year")
}

// What holds of any papers.

data Entry { kind: Kind, month: Small, cents: Small, has_reference: Bool, is_dated: Bool }

fn path_of(at: Int, entry: Entry) -> Text {
  date = if entry.is_dated { "2026-0{entry.month}-{(at % 28 + 1).zero_pad(2)}" } else { "" }
  "{date} {entry.kind.name} {if entry.has_reference { "#A" } else { "" }} 0.0{entry.cents}"
}

test "each paper is in one matter, and a finished account owes nothing" (drawn: List<Entry>) {
  // Drawn entries seldom settle a bill by themselves.
  bills = drawn.filter(entry => entry.kind is :bill)
  entries = drawn
    + if each(false, true) { bills.map(entry => Entry { ..entry, kind: :payment }) } else { [] }
  paths = List.filled_by(entries.size, at => path_of(at, entries[at]))
  matters = gather(paths.map(path => paper(path)))
  expect matters.flat_map(matter => matter.papers.flat_map(member => member.files)).sorted()
    == paths.sorted()

  for matter in matters {
    if not matter.leaves(2026) or not matter.papers.any(member => member.kind is :bill) { continue }
    expect matter.papers.all(member => member.references == matter.papers[0].references)
    expect matter.papers.sum(member => verdicts.owed_by(member)) == 0
  }
}

test "the order in which papers are listed doesn't decide what leaves" (pile: Pile, seed: u32) {
  for all in (piles.from_seed(seed) + [pile]).map(one => one.papers()) {
    expect names(left_by_pairing(all.reversed())) == names(left_by_pairing(all))
  }
}

test "undoing the pairing gives back each paper as it was read" (pile: Pile) {
  all = pile.papers()
  unpaired = gather(all).flat_map(matter => matter.papers.map(member => member.unpaired()))
  expect unpaired.sorted_by(member => member.files) == all.sorted_by(member => member.files)
}

// Which papers are an account.

test "a reference pairs papers across folders" {
  expect taken([payment, bill, "2026-04-01 letter #a-1"]) == "+++"
  expect taken([bill, "Bank/2026-03-09 payment #A2 80.00"]) == "--"
}

test "without a reference, the folder and the title must agree" {
  plumber = "House/2026-03-01 Plumber bill 80.00"
  expect taken([plumber, "House/2026-03-09 payment to plumber 80.00"]) == "++"
  expect taken([plumber, each("House", "Bank") + "/2026-03-09 Dentist payment 80.00"]) == "--"
  expect taken([plumber, "Bank/2026-03-09 Plumber payment 80.00"]) == "--"
  expect taken(["2025/2025-12 gas bill 5.00", "2026/2026-01 gas payment 5.00"]) == "++"
}

expect taken(["2026-03-01 INVOICE-1042 80.00", "Bank/2026-03-09 payment INVOICE-1042 80.00"])
  == "++"

test "a bill isn't paid by the payment for another invoice whose reference begins the same" {
  (ours, other) = each(("#INV_1042", "#INV_1077"), ("#INV 1042", "#INV 1077"))
  expect taken(["2026-03-01 bill {ours} 50.00", "2026-03-09 payment {other} 50.00"]) == "--"
}

test "an undated letter with two references keeps both accounts open" {
  expect taken([bill, payment, each("letter #A1 #B", "letter #B #A1")]) == "---"
  expect taken([bill, payment, "policy #B #A1"]) == "++-"
}

test "premiums leave while their policy runs" {
  expect taken(["2026-01-01 policy #A1", payment]) == "-+"
  expect taken(["2026-01-01 policy #A1", bill, payment]) == "-++"
}

// What counts as a bill, and as its payment.

// The places that can show that a paper is a bill.
table Shown         | path: Str                           | note: Str {
  by_name           | "Health/Clinic bill"                | ""
  by_note           | "Health/Clinic"                     | "kind: bill"
  by_folder         | "Bills/Clinic"                      | ""
  by_long_folder    | "Medical bills/2026/Clinic"         | ""
  statement         | "Bills/Clinic statement"            | ""
  letter            | "Unpaid bills/letter from Clinic"   | ""
  statement_letters | "Paid/Clinic statements letters"    | ""
  overdue_statement | "Invoices/Clinic overdue statement" | ""
  noted_statement   | "Bills/Clinic statement"            | "kind: bill"
}

type Payments = List<Small> where it.size <= 3

test "a bill leaves just when it's paid, whatever shows that it's a bill" (
  owed: Small,
  paid: Payments,
) {
  shown = each(Shown.all)
  (in_name, in_note) = each(("0.0{owed}", ""), ("", "amount: 0.0{owed}"))
  asked = paper("{shown.path} 2026-03-01 {in_name}", "{shown.note}\n{in_note}")
  var all: List<Paper> = [asked]
  for at, cents in paid {
    all.push(paper("{papers.folder_of(shown.path)}/2026-04-0{at + 1} Clinic payment 0.0{cents}"))
  }

  is_paid = paid.sum() == owed
  expect gather(all).all(matter => matter.leaves(2026) == is_paid)
}

test "a bill or a policy stays, though its word is joined to a code" {
  name = each("INVOICE-1042", "POLICY-12345", "Vet #unpaid", "#1042Invoice", "EDFBill")
  expect taken(["2026-12-01 {name}"]) == "-"
}

test "a payment that wasn't made doesn't pay a bill" {
  failed = each(
    "Payments/2026-03-09 failed",
    "Failed payments/2026-03-09 payment",
    "2026-03-09 payment rejected",
    "2026-03-09 missed payment",
    "2026-03-09 to be paid",
  )

  expect taken([bill, "{failed} #A1 80.00"]) == "--"
}

test "a bill isn't paid by an amount that only begins or ends the same" {
  (owed, paid) = each(
    ("€1 500", "€1 200"),
    ("1 500 €", "500 €"),
    ("1’500.00", "500.00"),
    ("$84-20", "$84-00"),
    ("84€20", "84€"),
    ("500 EUR 2026", "200 EUR 2026"),
    ("EUR 84.20", "EUR -84.20"),
  )

  expect taken(["2026-03-01 bill #A1 {owed}", "2026-03-09 payment #A1 {paid}"]) == "--"
}

table Shelf | path: Str          | holds_bills: Bool {
  bills     | "Bills"            | true
  medical   | "Medical invoices" | true
  paid      | "Paid"             | true
  letters   | "Letters"          | false
  returns   | "Returns"          | false
  credits   | "Credits"          | false
  bank      | "Bank"             | false
  year      | "2026"             | false
}

type Shelves = List<Shelf> where it.size <= 3

test "below a folder of bills, only a note lets an amount leave with no payment" (
  shelves: Shelves,
) {
  folder = shelves.map(shelf => "{shelf.path}/").join("")
  name = each("tax return", "payslip", "statement", "Credit Suisse", "credit note", "Vet")
  (amount, note) = each(("5.00", ""), ("$84.5", ""), ("5.00 6.00", ""), ("", "amount: 5"))
  path = "{folder}2026-12-01 {name} {amount}"
  if shelves.any(shelf => shelf.holds_bills) {
    expect left_by_pairing([paper(path, note)]).size == 1
  } else if amount == "5.00" and name != "Vet" {
    expect left_by_pairing([paper(path, note)]) == []
  }

  expect left_by_pairing([paper(path, "kind: {each("other", "credit")}\namount: 5")]) == []
}

test "among bills, a credit leaves with its bill, and so do a lone payment and a plain letter" {
  paid = ["03-01 gas bill 6.00", "03-05 gas credit 1.00", "03-09 gas payment 5.00"]
  others = ["01-05 gas credit 2.00", "04-01 rent payment 9.00", "05-01 tax return"]
  paths = (paid[..] + others).map(name => "Bills/2026-{name}")
  expect taken(paths.map(path => path[..])) == "+++-++"
}

// Money that has no bill, or comes before an account's first.

test "a payment with no bill leaves, unless it speaks of one" {
  expect taken(["2026-03 rent payment 900.00", "2026-03-02 shop receipt #77 3.00"]) == "++"
  expect taken([payment, "2026-03 invoice payment 9.00"]) == "--"
}

test "money of any kind stays if its reference has no bill" {
  expect taken(["2026-01-05 {each("payment", "credit", "refund")} #A1 1.00"]) == "-"
}

test "money with no reference stays beside an open bill of its title or its amount" {
  kind = each("payment", "credit", "refund", "receipt")
  unpaid = "Gas/2026-03-01 gas bill #A1 80.00"
  expect taken([unpaid, "Gas/2026-03-09 gas {kind} 1.00"]) == "--"
  expect taken([unpaid, "Bank/2026-03-09 shop {kind} 80.00"]) == "--"
  expect taken([unpaid, "Bank/2026-03-09 gas {kind} 1.00"]) == "-+"
}

test "money of any kind stays while a later bill of its account is open" {
  early = "2026-01-05 gas {each("payment", "credit", "refund", "receipt")} 1.00"
  expect taken([early, "2026-03-01 gas bill 80.00"]) == "--"
  expect taken([early]) == "+"
}

test "an open bill keeps an earlier premium of its reference" {
  later = "2026-04-01 bill #A1 80.00"
  premium = "Bank/2026-01-09 payment #A1 75.00"
  expect taken(["2026-01-01 policy #A1", premium, bill, payment, later]) == "--++-"
}

test "a payment that stays before paid bills says that its bill wasn't found" {
  (about, later) = each(("#A1", "#A1"), ("for bill", ""), ("", ""))
  var all = ["02-05", "01-05"].map(day => paper("2026-{day} gas payment {about} 48.00"))
  for name in ["03-01 gas bill", "03-09 gas payment", "04-01 gas bill", "04-09 gas payment"] {
    all.push(paper("2026-{name} {later} 50.00"))
  }

  if about.is_empty() { all.push(paper("2026-12-01 roofer bill 48.00")) }
  matter = gather(all).first_where(found => found.papers[0].files == all[1].files)
  expect matter?.standing == :open(:held(0, :no_bill)) and matter?.papers.size == 2
}

test "payments before paid bills each go with their own year" {
  paths = [
    "2025-12 payment 4.00",
    "2026-01 payment 4.00",
    "2026-02 bill 5.00",
    "2026-02 credit 5.00",
  ]
  for matter in gather(paths.map(path => paper(path))) {
    expect matter.standing is :finished(years) and years.first == years.last
  }
}

test "a reminder before paid bills is set against its own payment" {
  later = ["2026-06-01 bill 5.00", "2026-06-09 payment 5.00"]
  reminder = "2026-01-01 reminder 5.00"
  expect taken([reminder, "2026-01-09 payment 5.00", later[0], later[1]]) == "++++"
  expect taken([reminder, "2026-01-09 payment 4.00", later[0], later[1]]) == "--++"

  // Of two reminders, the earlier is the bill, as it would be without the later ones.
  early = ["2026-02-01 payment 5.00", "2026-02-01 reminder 5.00", reminder]
  expect taken([early[0], early[1], early[2], later[0], later[1]]) == taken(early) + "++"
}

table Wording | text: Str  | note: Str {
  plain       | ""         | ""
  of_bill     | "for bill" | ""
  kept        | ""         | "keep: yes"
  numbered    | "#A"       | ""
  premium     | "#P"       | ""
}

// A reminder for another amount than the later bills' would be the account's first bill.
data Filed { kind: Kind, month: Small, cents: Small }
  where kind != :bill and (kind != :reminder or cents == 1)

type History = List<Filed> where it.size <= 4

test "a payment before paid bills, and all beside it, fare as they would alone" (more: History) {
  wording = each(Wording.all)
  reference = if wording is :numbered | :premium { wording.text } else { "" }
  paid = ["06-01 gas bill", "06-09 gas payment", "07-01 gas bill", "07-09 gas payment"].map(
    name => paper("2026-{name} {reference} 0.01")
  )

  var others: List<Paper> = [
    paper("2026-01-01 policy #P"),
    paper("2026-12-01 roofer bill {each("0.02", "9.00")}"),
    paper("2026-02-01 gas payment {reference} 0.0{each(1, 2, 3)}"),
  ]

  for at, filed in more {
    name = "2026-0{filed.month}-01 gas {wording.text} 0.0{filed.cents}"
    found = paper(name, "kind: {filed.kind.name}\n{wording.note}")
    others.push(Paper { ..found, files: ["{name} ({at})"] })
  }

  expect left_by_pairing(others + paid) == left_by_pairing(others)
}
