import ./samples { paper }

type Wait = Int where 0 <= it <= 80

data Cycle { cents: Small, wait: Wait }

type Cycles = List<Cycle> where 1 <= it.size <= 3

test "a reminder in November isn't put away with a bill that was paid in January" {
  paid = ["2026-01-01 gas bill 50.00", "2026-01-09 gas payment 50.00"]
  expect taken([paid[0], paid[1], "2026-11-25 gas reminder 50.00"]).ends_with("-")
}

test "a reminder may cross its payment by two weeks" {
  amount = each("80.00", "")
  expect taken([bill, payment, "2026-03-23 reminder #A1 {amount}"]) == "+++"
  expect taken([bill, payment, "2026-03-24 reminder #A1 {amount}"]) == "---"
}

test "a reminder is late by the day of its bill's last line" {
  paid = "{bill} | paid: 2026-05-01 30.00 | credited: 2026-03-02 50.00"
  expect taken([paid, "2026-05-15 reminder #A1 80.00"]) == "++"
  expect taken([paid, "2026-05-16 reminder #A1 80.00"]) == "--"
}

// A bill comes every 90 days, and is paid in full after a wait.
test "a reminder leaves just if a bill of its amount was owed within the last two weeks" (
  cycles: Cycles,
  asked: Small,
  sent: u8,
) {
  reference = each("", "#A")
  var all = List<Paper>(), was_owed = false
  for at, cycle in cycles {
    (billed, paid) = (90 * at, 90 * at + cycle.wait)
    all.push(paper("{day(billed)} gas bill {reference} 0.0{cycle.cents}"))
    all.push(paper("{day(paid)} gas payment {reference} 0.0{cycle.cents}"))
    if cycle.cents == asked and billed <= sent <= paid + 14 { was_owed = true }

    // Other tests cover a reminder from the week before its bill.
    if billed - 7 <= sent < billed { return }
  }

  reminder = paper("{day(sent)} gas reminder {reference} 0.0{asked}")
  left = left_by_pairing(all + [reminder])
  if was_owed { expect left == [] } else { expect left.has(reminder) }
}
