import random
import ./outcomes { files_taken, papers_left, signs }
import ./piles { Item, Pile, Small, Sort, When, names }
import ./samples { noted, paper }
import ./verdicts

fn left_by_close(all: [Paper]) -> List<Paper> { papers_left(all, gather(copy all, 2026)) }

fn expect_two_closes(all: [Paper]) {
  left = left_by_close(all)
  expect names(left_by_close(left)) == names(left)

  // Nothing is held back unless a close of what would have stayed, now or later, settles a bill
  // or finds another amount owed.
  stays = matters.gather(copy all).filter(matter => not matter.leaves(2026))
  unpaired = stays.flat_map(matter => matter.papers.map(one => one.unpaired()))
  if names(left) == names(unpaired) or debts(unpaired) != debts(all) { return }
  next = matters.gather(copy unpaired)
  expect [2026, 2027].any(year => {
    files_taken(next, year).any(name => not files_taken(stays, year).has(name))
  })
}

test "a second close takes nothing" (pile: Pile) { expect_two_closes(pile.papers()) }

test "a second close takes nothing from a larger pile" (seed: u32) {
  for pile in piles.from_seed(seed) { expect_two_closes(pile.papers()) }
}

test "a second close takes nothing once the archive has more payments" (seed: u32) {
  for pile in piles.from_seed(seed) {
    all = pile.papers()
    payments = all
      .filter(one => one.kind is :receipt)
      .first_items(2)
      .map(one => Paper { ..one, kind: :payment })

    var archive = FiledMoney { payments }
    plan = gather(copy all, 2026, archive)
    left = plan
      .filter(matter => not matter.leaves(2026))
      .flat_map(matter => matter.papers.map(one => one.unpaired()))
    for matter in plan.filter(matter => matter.standing is not :open(_)) {
      filed = matter.papers.map(one => one.unpaired())
      archive.payments.extend(filed.filter(one => one.kind is :payment))
      if matter.leaves(2026) {
        archive.noted_bills.extend(filed.filter(one => not one.lines.is_empty()))
      }
    }

    expect files_taken(gather(left, 2026, archive)) == []
  }
}

// A drawn pile seldom has the few papers in a row that it takes, so this tries them all.
test "a second close takes nothing after any four steps in an account" {
  set_time_limit(120s)
  steps: [(Sort, Small)] = [
    (:paid, 1),
    (:noted, 1),
    (:bill, 1),
    (:bill, 2),
    (:payment, 1),
    (:receipt, 1),
    (:reminder, 1),
    (:refund, 1),
  ]
  dates: [When] = [:january, :march, :june, each(:december, :new_year)]
  items = dates.map(when => {
    (sort, cents) = each(steps)
    Item { sort, when, cents }
  })

  expect_two_closes(Pile { items, quirks: [], has_reference: each(true, false) }.papers())
}

// For each paper in turn, whether a close takes it (+) or leaves it (-), if all have one reference.
fn taken_from_account(paths: [Str]) -> Text {
  all = paths.map(path => paper("{path} #A"))
  signs(all, gather(copy all, 2026))
}

const bill = "2026-01-01 bill 50.00"
const payment = "2026-01-09 payment 50.00"

test "a paid bill stays while the receipt for its payment could pay the next" {
  (next, receipt) = ("2026-02-01 bill 50.00", each("2026", "2027") + "-02-03 receipt 50.00")
  expect taken_from_account([bill, payment, next, receipt]) == "----"
  expect taken_from_account([bill, payment, "2026-02-01 bill 70.00", "2026-02-03 receipt 50.00"])
    == "----"
  expect taken_from_account([bill, payment, next, "2026-01-10 receipt 50.00"]) == "++-+"
}

test "a paid bill stays while a stray payment could pass for the next one's deposit" {
  (stray, next) = ("2025-11-01 payment 30.00", "2026-02-01 bill 80.00")
  expect taken_from_account([stray, bill, payment, next, "2026-02-09 payment 50.00"]) == "-----"
  expect taken_from_account([stray, bill, payment, next]) == "----"
  expect taken_from_account(["2025-11-01 payment 80.00", bill, payment, next]) == "-++-"
}

fn expect_one_close_enough(paths: [Str]) { expect_two_closes(paths.map(path => paper(path))) }

// Longer searches found each of these.
test "what comes before the first bill doesn't wait for a second close" {
  paid = [
    "2026-06 bill #A 1.00",
    "2026-06 payment #A 1.00",
    "2026-07 bill #A 1.00",
    "2026-07 payment #A 1.00",
  ]
  expect_one_close_enough(
    ["2026-01 receipt #A 1.00", "2026-02 receipt #A 2.00", "2026-03 roofer bill 1.00"] + paid
  )
  expect_one_close_enough(["2026-01 letter #A", "2026-02 letter #A due 2027-01"] + paid)
  expect_one_close_enough([
    "2026-01 reminder 1.00",
    "2026-03 payment 1.00",
    "2026-06 bill 1.00",
    "2026-06 payment 1.00",
    "2026-12 bill 2.00",
  ])
}

test "a payment stays with an unpaid reminder of its amount at both closes" {
  expect_one_close_enough([
    "2026-01 reminder #A 2.00",
    "2026-02 payment #A 4.00",
    "2026-03 reminder #A 1.00",
    "2026-06 bill #A 2.00",
    "2026-06 payment #A 2.00",
    "2026-12 roofer payment 1.00",
    "2027-01 bill #A 1.00",
    "2027-01 payment #A 1.00",
  ])
}

test "a matter that stays for the new year is still filed, though its account is kept whole" {
  paths = [
    bill,
    payment,
    "2026-02-01 bill 50.00",
    "2026-02-03 receipt 50.00",
    "2025-12-20 letter due 2027-01",
    "2025-12-01 bill 9.00",
    "2025-12-09 payment 9.00",
  ]
  paired = gather(paths.map(path => paper("{path} #A")), 2026)
  expect paired.map(matter => matter.standing) == [
    :finished(verdicts.Years { first: 2025, last: 2027 }),
    :open(:held(0, :rest_would_settle)),
    :open(:unpaid(5000)),
  ]
}

test "a paid bill stays if the rest would be divided anew without it" {
  paths = ["01-01 bill 9.00", "02-01 bill 3.00", "02-09 payment 4.00", "02-10 payment 5.00"]
  later = ["03-01 bill 2.00", "03-09 payment 3.00"]
  all = (paths[..] + later).map(path => paper("2026-{path}"))
  expect left_by_close(all) == all
}

fn skipping_bank() -> Skipped { Skipped { folders: Set.of(["Bank/"]) } }

// Adds to the archive what pairing will read there after a close of 2026, and returns what's left.
fn close_into(edit archive: FiledMoney, all: [Paper], skipped: Skipped) -> List<Paper> {
  left = papers_left(all, gather(copy all, 2026, archive, skipped))
  for one in all {
    if not left.has(one) { archive.add(one) }
  }

  left
}

fn expect_only_put_off(all: [Paper]) {
  var at_once = FiledMoney {}, archive = FiledMoney {}
  plainly_left = close_into(edit at_once, all, Skipped {})
  left = close_into(edit archive, all, skipping_bank())
  expect all.filter(one => one.files[0].starts_with("Bank/")).all(one => left.has(one))
  expect plainly_left.all(one => left.has(one))
  expect names(close_into(edit archive, left, skipping_bank())) == names(left)

  // A close can leave a bill open that wasn't, and any later one keeps money that may be for it.
  later = gather(copy left, 2026, archive)
  open_bills = later
    .filter(matter => matter.standing is :open(_))
    .flat_map(matter => matter.papers.filter(one => one.kind is :bill))
  strays = later
    .filter(matter => is_loose(matter) and not open_bills.is_empty())
    .flat_map(matter => matter.papers.filter(one => one.hold is some(:no_bill | :like_open_bill)))
  expect Set.of(names(close_into(edit archive, left, Skipped {})))
    == Set.of(names(plainly_left + strays))
}

test "skipping only puts off what a close would take, and a second one takes nothing" (seed: u32) {
  var rng = random.new(seed)
  for pile in piles.from_seed(seed) { expect_only_put_off(with_some_in_bank(pile, edit rng)) }
}

fn with_some_in_bank(pile: Pile, edit rng: random.Rng) -> List<Paper> {
  var all = pile.papers()
  for edit one in all {
    if rng.below(4) == 0 { one.files = ["Bank/{one.files[0]}"] }
  }

  all
}

// For each paper in turn, whether a close that skips Bank takes it (+) or leaves it (-). It also
// expects that skipping only puts things off.
fn taken_beside_bank(paths: [Str]) -> Text {
  all = paths.map(path => noted(path))
  expect_only_put_off(all)
  signs(all, gather(copy all, 2026, skipped: skipping_bank()))
}

test "an account's other matters leave, unless a skipped paper needs them" {
  (first, next) = ("2026-01-01 bill #A 50.00", "2026-01-12 bill #A 70.00")
  paid = [first, "2026-01-09 payment #A 50.00", next, "2026-01-14 payment #A 70.00"]
  (skipped, taken) = each(
    ("Bank/2026-01-15 letter #A", "++---"),
    ("Bank/2026-01-15 receipt #A 70.00", "++---"),
    ("Bank/2026-01-15 receipt #A 50.00", "-----"),
    ("Bank/2026-01-15 reminder #A 50.00", "-----"),
  )

  expect taken_beside_bank(paid[..] + [skipped]) == taken
}

test "a paid bill stays while a skipped letter would join the next one without it" {
  paid = ["2026-02-01 bill #A 50.00", "2026-02-09 payment #A 50.00"]
  expect taken_beside_bank(["Bank/2026-01-10 letter #A", paid[0], paid[1], "2026-03 bill #A 7.00"])
    == "----"
}

test "a paid bill stays while an early receipt that's skipped would be held without it" {
  paid = ["2026-06-01 bill 2.00", "2026-06-09 payment 2.00"]
  paths = ["Bank/2026-01-10 receipt 2.00", "2026-03-01 bill 1.00", paid[0], paid[1]]
  all = paths.map(path => "{path} #A")
  expect taken_beside_bank(all.map(path => path[..])) == "----"
}

test "a paid bill stays while an early credit would overpay the next one without it" {
  paths: [Str] = [
    "2026-01-10 credit #A 2.00",
    "2026-03-08 bill #A 3.00",
    "2026-03-08 payment #A 3.00",
    "2027-01-05 bill #A 2.00 | paid: 2027-01-06",
    "Bank/2026-06-20 roofer receipt 2.00",
  ]

  expect taken_beside_bank(paths) == "-----"
}

test "skipped money with no bill later stays, if the close leaves a bill of its amount open" {
  paths: [Str] = [
    "2026-12-01 bill #A 2.00 | paid: 2026-12-25",
    "2026-12-25 payment #A 2.00",
    "2026-12-26 bill #A 2.00",
    "2027-01-05 payment #A 2.00",
    "Bank/2026-06-20 roofer receipt 2.00",
  ]

  expect taken_beside_bank(paths) == "++---"
}

test "a line stays out of the archive while it would hold a skipped payment there" {
  expect taken_beside_bank([
    "2026-01-01 bill #A 50.00 | paid: 2026-01-09",
    "2026-01-09 payment #A 50.00",
    "2026-01-12 bill #A 50.00",
    "Bank/2026-01-14 payment #A 50.00",
  ]) == "----"
}

test "a policy that has ended waits for a skipped premium that has no bill" {
  (policy, premium) = ("policy #P 2025-07..2026-06", "Bank/2026-01-09 payment #P 5.00")
  expect taken_beside_bank([policy, premium]) == "--"
  expect taken_beside_bank([policy, premium, "2026-01-01 bill #P 5.00"]) == "+--"
}

// What each account's bills still lack, and what they have too much, as a plan would find it.
fn debts(all: [Paper], archive: FiledMoney = FiledMoney {}) -> Map<(Account?, Bool), i128> {
  var found = Map<(Account?, Bool), i128>()
  for matter in matters.gather(copy all, archive) {
    billed = matter.papers.first_where(one => one.kind is :bill) else continue
    cents = matter.papers.sum(one => verdicts.owed_by(one))
    if cents != 0 {
      found.get_or_insert((account_of(billed), cents > 0), 0) += cents
    }
  }

  found
}

test "every account owes the same after a close, whatever it skips" (seed: u32) {
  var rng = random.new(seed)
  for pile in piles.from_seed(seed) {
    all = with_some_in_bank(pile, edit rng)
    for skipped in [Skipped {}, skipping_bank()] {
      var archive = FiledMoney {}
      left = close_into(edit archive, all, skipped)
      expect debts(left, archive) == debts(all)
    }
  }
}

test "a paid bill stays while a reminder of it would be a bill once it had gone" {
  paid = ["2026-11-01 bill 60.00", "2026-11-25 payment 60.00", "2026-12-01 bill 40.00"]
  expect taken_from_account([paid[0], paid[1], paid[2], "2026-12-02 reminder 60.00"]) == "----"
  expect taken_from_account([paid[0], paid[1], paid[2], "2026-12-02 reminder 40.00"]) == "++--"
}

test "two bills stay if each has a copy of one payment" {
  (one, other) = ("2026-01-09 payment 50.00", "2026-01-09 payment for February 2026 50.00")
  expect taken_from_account([bill, one, "2026-02-01 bill 50.00", other]) == "----"
}

// Pairs what's here, beside an archive of one year folder.
fn gather_beside(here: [Paper], filed: [Paper]) -> List<Matter> {
  spent = matters.spent_among(filed, here, one => here.has(one.unpaired()))
  gather(copy here, 2026, FiledMoney { spent })
}

fn copies_from(paired: [Matter]) -> List<Paper> {
  settled = paired.filter(matter => matter.standing is not :open(_))
  settled.flat_map(matter => matter.papers.map(one => one.unpaired()))
}

test "whatever counted toward a bill that has left is held if it's filed again" (seed: u32) {
  for pile in piles.from_seed(seed) {
    paired = gather(pile.papers(), 2026)
    for matter in paired.filter(matter => matter.leaves(2026)) {
      if not matter.papers.any(one => one.kind is :bill) { continue }
      for counted in matter.papers.filter(one => one.kind is :payment | :credit | :refund) {
        again = counted.unpaired()
        other = Paper {
          ..paper("2026-01-01 bill 0.01"),
          title: again.title,
          references: again.references,
        }

        expect gather_beside([other, again], copies_from(paired)).map(next => next.standing)
          == [:open(:held(1, :already_counted))]
      }
    }
  }
}

test "copies that were made before a close was interrupted hold nothing" (seed: u32) {
  for pile in piles.from_seed(seed) {
    all = pile.papers()
    paired = gather(copy all, 2026)
    expect gather_beside(all, copies_from(paired)) == paired
  }
}
