import random
import ./piles { names }
import ./samples { noted, paper }

const open_bill = "01-01 bill 55.00"
const by_line = "02-01 bill 40.00 | paid: 2026-02-05"

// The matters, each as the positions of its papers, as in "03 12".
fn grouped(paths: [Str]) -> Text {
  all = paths.map(path => noted("2026-{path}"))
  gather(copy all)
    .map(matter => {
      matter.papers.filter_map(one => all.find(one.unpaired())).sorted().map(at => "{at}").join("")
    })
    .sorted()
    .join(" ")
}

test "a bill is set apart with a payment of just what its lines leave" {
  part_paid = "02-01 bill 40.00 | credited: 2026-02-05 10.00"
  expect grouped([open_bill, part_paid, "02-01 {each("payment", "receipt")} 30.00"]) == "0 12"
  other = each("01-31 payment 30.00", "02-09 payment 40.00", "02-09 credit 30.00")
  expect grouped([open_bill, part_paid, other]) == "012"
  expect grouped(["01-01 bill 30.00", part_paid, "02-09 payment 30.00"]) == "012"
  expect grouped(["01-01 bill 40.00", part_paid, "02-09 payment 30.00"]) == "0 12"
}

test "no bill is set apart by money in another currency" {
  expect grouped([open_bill, "02-01 bill $40", "02-09 payment €40"]) == "012"
  expect grouped([open_bill, "02-01 bill $40 | paid: 2026-02-09 €40"]) == "01"
}

test "a payment that a line has taken goes along, and is no rival to another" {
  later = ["03-01 bill 40.00", "03-09 payment 40.00"]
  expect grouped([open_bill, by_line, "02-06 payment 40.00", later[0], later[1]]) == "0 12 34"
}

test "not even a line sets a bill apart beside a refund, an overpayment or an unclear paper" {
  odd = each(
    "03-01 refund 1.00",
    "03-01 payment 55.01",
    "03-01 payment failed",
    "03-01 payment",
    "03-01 payment 1.00 | date: soon",
    "03-01 bill 1.00 | paid: 2026-03-02 2.00 | keep: yes",
  )

  expect grouped([open_bill, by_line, odd]) == "012"
}

test "what isn't set apart stays one matter, or goes with the last bill if all of them are" {
  paths = ["01-01 bill #A 55.00", "01-05 letter #A", "02-01 bill #A 40.00"]
  paid = ["02-09 payment #A 40.00", "03-01 payment #A 55.00"]
  expect grouped([paths[0], paths[1], paths[2], paid[0]]) == "01 23"
  expect grouped([paths[0], paths[1], paths[2], paid[0], paid[1]]) == "04 123"
}

test "a bill that's set apart waits for its own doubts, and for no other's" {
  paid = ["2026-04-01 bill #A1 5.00", "2026-04-09 payment #A1 5.00"]
  later = ["2026-05-01 bill #A1 6.00", "2026-05-09 payment #A1 6.00"]
  doubt = each("2026-04-10 debit returned 5.00", "2026-06-01 reminder #A1 5.00")
  expect taken([bill, paid[0], paid[1], doubt, later[0], later[1]]) == "----++"
}

test "paid bills in two currencies don't hold back what came before them" {
  paths = ["02-01 bill $5", "03-01 bill €6", "03-05 payment $5", "03-09 payment €6"]
  expect grouped([
    "01-01 payment 1.00",
    "01-02 payment 2.00",
    paths[0],
    paths[1],
    paths[2],
    paths[3],
  ]) == "0 1 24 35"
}

test "which of a day's bills is the last doesn't depend on how they're listed" {
  all = [
    "2026-06-20 bill #A 3.00",
    "2026-06-20 bill #A 1.00 | keep: yes",
    "2026-06-21 payment #A 3.00",
    "2026-06-21 payment #A 1.00",
    "2026-07-01 letter #A",
  ].map(path => noted(path))
  expect names(left_by_pairing(all.reversed())) == names(left_by_pairing(all))
}

test "a reminder or a receipt goes along only if it repeats none that stays" {
  paid = "02-06 payment 40.00"
  expect grouped([open_bill, by_line, "02-03 reminder 40.00"]) == "0 12"
  expect grouped([open_bill, by_line, each("02-03 reminder", "01-20 reminder 40.00")]) == "02 1"
  expect grouped(["01-01 bill 40.00", by_line, "02-03 reminder 40.00"]) == "02 1"

  receipt = "06-01 receipt {each("40.00", "")}"
  expect grouped([open_bill, each(by_line, "02-01 bill 40.00"), paid, receipt]) == "0 123"
  expect grouped([open_bill, "02-01 bill 40.00", paid, "03-01 payment 1.00", "06-01 receipt"])
    == "034 12"
}

test "a reminder whose bills are all set apart goes with the last that it can be for" {
  (second, third) = ("03-01 bill 40.00 | paid: 2026-03-05", "04-01 bill 40.00 | paid: 2026-04-05")
  (sent, parts) = each(
    ("01-24", "04 1 2 3"),
    ("01-25", "0 14 2 3"),
    ("02-21", "0 14 2 3"),
    ("02-22", "0 1 24 3"),
    ("12-01", "0 1 2 34"),
  )

  reminder = "{sent} reminder 40.00"
  expect grouped([open_bill, by_line, second, third, reminder]) == parts
  expect grouped([open_bill, by_line, second, "04-01 bill 40.00", reminder]) == "034 1 2"
}

test "when every bill is set apart, a reminder goes with the last that it can be for, amount or none" {
  (paid, later) = ("06-01 payment 55.00", "04-01 bill 7.00 | paid: 2026-04-02")
  (second, reminder) = ("03-01 bill 40.00 | paid: 2026-03-05", "03-02 reminder {each("40.00", "")}")
  expect grouped([open_bill, paid, by_line, second, later, reminder]) == "01 2 35 4"
}

test "a bill that's settled twice over is still one of those that a reminder repeats" {
  (nothing, reminder) = ("02-02 payment 0.00", "02-03 reminder 40.00")
  expect grouped([open_bill, by_line, nothing, reminder]) == "0 123"
}

test "beside bills that their lines settle, a reminder adds nothing to what's owed" (seed: u32) {
  var rng = random.new(seed)
  paid = List.filled_by(1 + rng.below(4), at => {
    noted("{at}/{day(10 + rng.below(41))} bill #A 60.00 | paid: {day(60)}")
  })

  unpaid = paper("{day(0)} bill #A 40.00")
  left = left_by_pairing(paid + [unpaid, paper("{day(43 + rng.below(40))} reminder #A 60.00")])
  expect gather(left).sum(matter => verdicts.balance(matter.papers)) == 4000
}
