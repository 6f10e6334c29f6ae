import ./piles { names }
import ./samples { paper }

// Where a run begins and ends.

test "an unpaid month doesn't hold back the paid ones before it" {
  expect taken([bill, payment, "2026-04-01 bill #A1 80.00"]) == "++-"
}

test "a letter stays with the bill of its own date, whenever it's due" {
  next = "2026-04-01 bill #A1 80.00"
  expect taken([bill, payment, "2026-03-05 letter #A1 due 2026-04-15", next]) == "+++-"
  expect taken([bill, payment, "2026-03-05 letter #A1 due 2027-01-15"]) == "---"
  expect taken([bill, payment, "2026-03-05 reminder #A1 80.00 due 2027-01-15"]) == "+++"
}

test "one payment can settle two bills of an account" {
  expect taken([bill, "2026-04-01 bill #A1 5.00", "2026-04-09 payment #A1 85.00"]) == "+++"
}

test "a payment for a bill that wasn't filed doesn't settle the next one" {
  reference = each("", "#A1")
  paths = ["01-05 payment", "01-28 bill", "02-05 payment", "03-05 payment", "03-28 bill"].map(
    name => "2026-{name} {reference} 50.00"
  )
  expect taken([paths[0], paths[1], paths[2], paths[4]]) == "-++-"
  expect taken([paths[0], paths[4]]) == "--"  // as the next close finds them
  expect taken([paths[1], paths[2], paths[3], paths[4]]) == "----"
}

test "a payment may come before the one bill that has its reference" {
  expect taken([bill, "2026-01-09 payment #A1 30.00", "2026-03-09 payment #A1 50.00"]) == "+++"
  expect taken([bill, "2026-02-22 payment #A1 80.00"]) == "++"
  expect taken([bill, "2026-02-21 payment #A1 80.00"]) == "--"
  expect taken(["2026-03-10 gas bill 5.00", "2026-03 gas payment 5.00"]) == "++"
}

test "a later refund, or a second payment, reopens a bill" {
  expect taken([bill, payment, each("2026-05 refund #A1 1.00", "2027-01 payment #A1 80.00")])
    == "---"
}

test "an undated or unclear paper keeps its whole account together" {
  odd = each("refund #A1 1.00", "2026-03-12 payment bounced #A1", "2026-05 refund #B #A1 9.00")
  expect taken([bill, payment, odd]) == "---"
  expect taken(["2026-03 gas bill 5.00", "2026-03 gas payment 5.00", "2026-04 gas payment bounced"])
    == "---"
}

test "an unclear paper keeps its whole account open, even if its note says to keep it" {
  about = each("#A1", "gas")
  (odd, note) = each(("payment bounced", "keep: yes"), ("", "keep: yes\nkind: bounced"))
  all = ["03-01 bill", "03-09 payment", "04-01 bill", "04-09 payment"].map(
    name => paper("2026-{name} {about} 5.00")
  ) + [paper("2026-04-12 {odd} {about}", note)]
  expect left_by_pairing(all) == all
}

test "bills that are each paid in full all leave" (amounts: List<Small>, delays: List<Small>) {
  var paths = List<Text>()
  for at, cents in amounts.first_items(20) {
    paths.push("2026-03-{at + 1} gas bill 0.0{cents}")
    paths.push("2026-0{2 + (delays.get(at) else 1)}-{at + 1} gas payment 0.0{cents}")
  }

  expect taken(paths.map(path => path[..])) == "+".repeat(paths.size)
}

// Which day a bill counts from.

// Ways for a bill to give its own day, which D stands for, beside an earlier date.
table Dated  | path: Str                             | note: Str {
  year       | "D gas bill 2026"                     | ""
  last_year  | "gas bill 2025 of D"                  | ""
  two_years  | "D gas bill 2025-26"                  | ""
  month      | "D gas bill January 2026"             | ""
  months     | "gas bill 2026-01..2026-06 D"         | ""
  days       | "D gas bill 2026-01-01 to 2026-01-05" | ""
  overdue    | "D gas bill due on 2026-01-05"        | ""
  covers     | "D gas bill"                          | "covers: 2026"
  noted      | "gas bill"                            | "date: D\ncovers: 2026-01-01..2026-01-05"
  noted_year | "2026-01-01 gas bill"                 | "date: D, for 2026"
  reminder   | "D gas reminder 2026"                 | ""
}

test "whatever else a bill names, it's paired as if it gave only its own day" (lag: i8) {
  (dated, reference, issued) = (each(Dated.all), each("", "#A"), "{day(150)}")
  asked =
    paper("{dated.path.replace("D", issued)} {reference} 5.00", dated.note.replace("D", issued))
  plain = paper("{issued} {asked.title} {asked.kind.name} {reference} 5.00")

  // Of two reminders only one is a bill, and the other is placed as any paper is.
  reminded = if asked.kind is :bill { each(0, 1) } else { 0 }
  others = ["reminder", "payment"].last_items(1 + reminded)
    .map(kind => paper("{day(150 + lag)} {asked.title} {kind} {reference} 5.00"))

  expect left_by_pairing(others + [asked]).map(one => one == asked)
    == left_by_pairing(others + [plain]).map(one => one == plain)
}

test "a reminder isn't taken to repeat a later bill that names its year" {
  later = ["2026-12-01 tax bill 2026 5.00", "2026-12-09 tax payment 5.00"]
  expect taken(["2026-02-01 tax reminder 5.00", later[0], later[1]]) == "-++"
}

test "a bill with no day of its own counts from its earliest date" {
  name = each("2026", "2026-01-01..2026-06-30", "2026 due 2026-12-01", "2026 due on 2026-12-01")
  expect taken(["bill #A1 {name} 5.00", "2026-01-20 payment #A1 5.00"]) == "++"
}

test "a bill's own day doesn't narrow its years" {
  all = ["2026-02-01 tax bill 2025 5.00", "2026-02-09 tax payment 5.00"].map(path => paper(path))
  expect gather(all).map(matter => matter.standing)
    == [:finished(verdicts.Years { first: 2025, last: 2026 })]
}

// When a reminder or a receipt only repeats another paper.

test "a reminder is no payment, and no second bill" {
  reminder = "2026-03-05 payment reminder #A1 80.00"
  expect taken([reminder]) == "-"
  expect taken([bill, reminder]) == "--"
  expect taken([bill, reminder, payment]) == "+++"
  expect taken([bill, "2026-03-05 reminder #A1 85.00", payment]) == "+-+"
}

test "two reminders for one amount are one bill, and two receipts are two payments" {
  reminders = ["2026-03-01 reminder #A1 80.00", "2026-03-05 reminder #A1 80.00"]
  expect taken([reminders[0], reminders[1], payment]) == "+++"
  expect taken([bill, "2026-03-09 receipt #A1 40.00", "2026-04-09 receipt #A1 40.00"]) == "+++"
}

test "a reminder repeats the first bill of its amount, though a later one has it too" {
  later = ["2026-06-01 bill #A1 80.00", "2026-06-09 payment #A1 80.00"]
  expect taken([bill, "2026-03-05 reminder #A1 80.00", payment, later[0], later[1]]) == "+++++"
}

test "a reminder is paid by a payment of its own day, whichever is listed first" {
  (reminder, paid) = ("2026-02-01 gas reminder 5.00", "2026-02-01 gas payment 5.00")
  expect taken([reminder, paid]) == "++" and taken([paid, reminder]) == "++"
}

test "of two reminders that begin on one day, the same one is the bill however they're listed" {
  all = [
    "2026-03 reminder 2.00",
    "2026-03-01 reminder 2.00",
    "2026-03-02 payment 2.00",
    "2026-03-08 bill 1.00",
  ].map(path => paper(path))
  expect names(left_by_pairing(all.reversed())) == names(left_by_pairing(all))
}

test "a reminder for a bill that was never filed isn't paid by a later bill's payment" {
  later = ["2026-06-08 gas bill 5.00", "2026-06-09 gas payment 5.00"]
  reminder = each("gas reminder 5.00", "gas reminder")
  expect taken([each("2026-01-05", "2026-06-07") + " {reminder}", later[0], later[1]]) == "-++"
}

test "a reminder may be dated a week before the invoice that it repeats" {
  expect taken(["2026-02-22 reminder #A1 80.00", bill, payment]) == "+++"
  expect taken(["2026-02-21 reminder #A1 80.00", bill, payment]) == "---"
}

test "a reminder from well before the bill of its amount keeps that bill here" {
  expect taken(["2026-01-05 reminder #A1 80.00", bill, payment]) == "---"
  expect taken([bill, payment, "2026-04-05 reminder #A1 5.00", "2026-06-01 bill #A1 5.00"])
    == "----"
}

test "a reminder or a receipt in another currency doesn't leave as a repeat" {
  paid = ["2026-03-01 bill #A1 $80", "2026-03-09 payment #A1 $80"]
  echo = "2026-03-10 {each("reminder", "receipt")} #A1"
  expect taken([paid[0], paid[1], "{echo} €80"]) == "---"
  expect taken([paid[0], paid[1], "{echo} {each("$80", "80.00")}"]) == "+++"
}
