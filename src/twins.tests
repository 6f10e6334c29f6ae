import ./piles
import ./samples { paper }

// What a payment of 9 March may name besides, in its name or its note.
table Mention | name: Str                | note: Str {
  own_month   | "for March 2026"         | ""
  other_month | "for February 2026"      | ""
  earlier_day | "for 2026-01-20"         | ""
  later_day   | "2026-05-05"             | ""
  year        | "for 2026"               | ""
  period      | "2026-04-01..2026-04-30" | ""
  due_date    | ""                       | "due: 2026-06-01"
}

type Mentions = List<Mention> where it.size <= 3

fn mentioning(folder: Str, kind: Str, mentions: [Mention]) -> Paper {
  once = Mention.all.filter(mention => mentions.has(mention))
  more = once.map(mention => mention.name).join(" ")
  paper("{folder}/2026-03-09 {kind} #A 40.00 {more}", once.map(mention => mention.note).join("\n"))
}

test "the same money isn't counted twice" {
  half = "2026-03-09 payment #A1 40.00"
  expect taken([bill, half, each("Bank/{half}", "2026-03-10 receipt #A1 40.00")]) == "---"
  expect taken([bill, half, "2026-04-09 payment #A1 40.00"]) == "+++"
  expect taken([bill, payment, "2026-03-10 receipt #A1 80.00"]) == "+++"
  expect taken([bill, "2026-03-10 receipt #A1 80.00"]) == "++"
}

test "half of a bill isn't paid again by its payment receipt, or by a copy with just the month" {
  half = "2026-03-09 payment #A1 40.00"
  expect taken([bill, half, "2026-03-10 payment receipt #A1 40.00"]) == "---"
  expect taken([bill, half, "Bank/2026-03 payment #A1 40.00"]) == "---"
}

test "a second paper about a payment adds nothing to what's been paid" (owed: Small, paid: Small) {
  again = each(
    each("2026-03-09", "2026-03-12", "2026-03")
      + " "
      + each("receipt", "payment receipt", "receipt for payment", "receipt, paid"),
    each("2026-03-09", "2026-03", "March 2026") + " payment",
  )

  once =
    ["2026-03-01 bill #A 0.0{owed}", "2026-03-09 payment #A 0.0{paid}"].map(path => paper(path))
  all = once + [paper("Bank/{again} #A 0.0{paid}")]
  if owed != paid {
    expect left_by_pairing(all) == all and left_by_pairing(all.reversed()) == all.reversed()
  } else if again.contains("receipt") {
    expect left_by_pairing(all) == []
  }
}

expect taken([bill, "2026-03 payment #A1 40.00", "2026-04-09 payment #A1 40.00"]) == "+++"

expect taken([bill, "2026-03-02 payment #A1 40.00", "2026-03-09 payment #A1 40.00"]) == "+++"

test "a payment that's filed twice stays, though a reminder of its day is listed in between" {
  (paid, again) = ("2026-04-01 payment #A1 80.00", "Bank/2026-04-01 payment #A1 80.00")
  expect taken([bill, paid, "2026-04-01 reminder #A1 85.00", again]) == "----"
}

test "a credit that's filed twice stays, but a credit and a payment aren't twins" {
  credit = "2026-03-09 credit #A1 40.00"
  expect taken([bill, credit, "Bank/{credit}"]) == "---"
  expect taken([bill, credit, "2026-03-09 payment #A1 40.00"]) == "+++"
}

test "a refund that's filed twice doesn't make up for what was overpaid" {
  (overpaid, refund) = ("2026-03-09 payment #A1 180.00", "2026-03-20 refund #A1 50.00")
  again = "Bank/{refund}{each("", " for February 2026")}"
  expect taken([bill, overpaid, refund, again]) == "----"
  expect taken([bill, overpaid, refund, "2026-03-21 refund #A1 50.00"]) == "++++"
}

test "a payment that's filed twice pays no second bill, though a line takes one of the two" {
  twice = ["2026-04-10 payment #A1 80.00", "Bank/{each("2026-04-10", "2026-04")} payment #A1 80.00"]
  (first, second) = each((0, 1), (1, 0))
  expect taken([noted_bill, next_bill, twice[first], twice[second]]) == "----"
}

test "two payments are two if each names a date that the other doesn't" {
  (one, other) = each(
    ("2026-04-02 for March 2026", "2026-04-02 for April 2026"),
    ("2026-04-02 for 2026-03-01", "2026-05-02 for 2026-03-01"),
    ("2026-04-02 2026-02-01..2026-02-28", "2026-04-02 2026-03-01..2026-03-31"),
    ("2026-04-02 until 2026-06", "2026-04-02 for March 2026"),
  )

  expect taken([bill, "payment #A1 40.00 {one}", "payment #A1 40.00 {other}"]) == "+++"
}

test "a due date, a period or a day that a note replaces isn't a day that two payments share" {
  other = each(
    "2026-05-02 | due: 2026-04-02",
    "2026-05-02 due on 2026-04-02 | kind: payment",
    "2026-05-02 2026-04-02..2026-05-01",
    "2026-03-09 until 2026-04-02",
    "2026-04-02 | date: 2026-05-02",
  )

  expect taken([bill, "2026-04-02 payment #A1 40.00", "payment #A1 40.00 {other}"]) == "+++"
}

test "money that's filed twice counts once, whatever else its copies name" (
  in_both: Mentions,
  in_one: Mentions,
) {
  kind = each("payment", "credit", "receipt", "refund")
  (short, long) = (mentioning("Bank", kind, in_both), mentioning("Rent", kind, in_both + in_one))
  count = each(1, 2)
  bills = List.filled_by(count, at => paper("2026-01-0{at + 1} bill #A {80 / count}.00"))
  paired = gather(bills + each([short, long], [long, short]))
  expect paired.size == 1 and paired[0].standing is :open(:held(_, :twin))
  if in_one.any(mention => not in_both.has(mention)) {
    expect paired[0].papers.first_where(one => one.hold is not none)?.files == short.files
  }
}

test "no bill leaves with a payment or a credit that may be filed twice" (seed: u32) {
  for pile in piles.from_seed(seed) {
    all = pile.papers()
    for matter in gather(copy all) {
      if not matter.leaves(2026) or not has_bill(matter.papers) { continue }
      for paid in matter.papers.filter(member => member.unpaired().kind is :payment | :credit) {
        expect all.count(other => Paper { ..other, files: paid.files } == paid.unpaired()) == 1
      }
    }
  }
}
