// Pairs bills with their payments, credits and refunds.
import time
import ./kinds { Kind }
import ./money { Cents }
import ./pairing_terms { are_same, only_held, pointwise, times, times_among, times_in }
import ./papers { Paper, Period }
import ./verdicts { Matter }

// What papers must have in common to be set against each other. A reference holds across folders,
// since a payment is often filed under the bank. Without one, they need the same folder and title.
pub type Account = reference(Text) | title(place: Text, title: Text)

const days_to_issue_a_bill = 7

pub fn gather(take all: List<Paper>) -> List<Matter> {
  // Each paper is in exactly one matter, with its dates, its amount and all else as they were read.
  claim every found: Paper { times_in(result, found) == times(old all, found) }

  policies = Set.of(all.filter(paper => paper.kind is :policy).flat_map(paper => paper.references))
  contested = Set.of(all.filter(paper => is_contesting(paper)).flat_map(paper => paper.references))
  (accounts, strays) = by_account(all)
  spec (groups, single) = (accounts, strays)
  var matters = List<Matter>(), early = List<List<Paper>>(), loose = strays
  for at, members in take accounts {
    invariant every found: Paper {
      times_in(matters, found) + times_among(early, found) + times(loose, found)
        == times(single, found) + times_among(groups[..at], found)
    }

    if not has_bill(members) {
      loose.append(members)
      continue
    }

    (judged, start) = judge_account(with_contested_held(members, contested))
    matters.append(judged)
    early.push(start)
  }

  open_bills = OpenBills.among(matters)
  matters.append(judge_early(early, policies, open_bills))
  matters.append(judge_loose(loose, policies, open_bills))
  matters
}

// Returns the papers of each account, and those that have none.
fn by_account(take all: List<Paper>) -> (List<List<Paper>>, List<Paper>) {
  claim every found: Paper {
    times_among(result.0, found) + times(result.1, found) == times(old all, found)
  }

  var accounts = List<List<Paper>>(), positions = Map<Account, Size>(), strays = List<Paper>()
  for done, paper in take all {
    invariant every found: Paper {
      times_among(accounts, found) + times(strays, found) == times((old all)[..done], found)
    }

    account = account_of(paper) else {
      strays.push(paper)
      continue
    }

    at = positions.get_or_insert(account, accounts.size)
    if at == accounts.size { accounts.push([paper]) } else { accounts[at].push(paper) }
  }

  (accounts, strays)
}

fn with_contested_held(take members: List<Paper>, contested: Set<Text>) -> List<Paper> {
  claim only_held(result, old members) and are_same(result, old members)

  for edit paper in members {
    if paper.references.any(reference => contested.has(reference)) { paper.add_hold(:contested) }
  }

  proof pointwise(members, old members)
  members
}

// A paper that has no bill is a matter by itself.
fn judge_loose(
  take loose: List<Paper>,
  policies: Set<Text>,
  open_bills: OpenBills,
) -> List<Matter> {
  claim every found: Paper { times_in(result, found) == times(old loose, found) }

  for edit paper in loose {
    if needs_bill(paper, policies) { paper.add_hold(:no_bill) }
    if open_bills.may_own(paper) { paper.add_hold(:like_open_bill) }
  }

  proof pointwise(loose, old loose)
  judge_each(loose)
}

// What came before an account's bills stays for the same causes as a loose paper.
fn judge_early(
  take early: List<List<Paper>>,
  policies: Set<Text>,
  open_bills: OpenBills,
) -> List<Matter> {
  claim every found: Paper { times_in(result, found) == times_among(old early, found) }

  var matters = List<Matter>()
  for at, run in take early {
    invariant every found: Paper {
      times_in(matters, found) == times_among((old early)[..at], found)
    }

    matters.append(judge_start(run, policies, open_bills))
  }

  matters
}

fn judge_start(take run: List<Paper>, policies: Set<Text>, open_bills: OpenBills) -> List<Matter> {
  claim every found: Paper { times_in(result, found) == times(old run, found) }

  for edit paper in run {
    if needs_bill(paper, policies) or open_bills.may_own(paper) { paper.add_hold(:no_bill) }
  }

  proof pointwise(run, old run)
  held = run.filter(paper => paper.hold is not none)
  free = run.filter(paper => paper.hold is none)
  prove every found: Paper { times(held, found) + times(free, found) == times(run, found) }
  var matters = judge_each(free)
  if not held.is_empty() { matters.push(verdicts.judge(held)) }
  matters
}

fn judge_each(take papers: List<Paper>) -> List<Matter> {
  claim every found: Paper { times_in(result, found) == times(old papers, found) }

  var matters = List<Matter>()
  for at, paper in take papers {
    invariant every found: Paper { times_in(matters, found) == times((old papers)[..at], found) }

    matters.push(verdicts.judge([paper]))
  }

  matters
}

// Whether the paper keeps several accounts open, though it's filed under the first.
fn is_contesting(paper: Paper) -> Bool {
  paper.references.size > 1
    and (paper.hold is not none or (paper.period is none and paper.kind is not :policy))
}

// A policy is a matter by itself, so that its paid premiums needn't wait for it to end.
pub fn account_of(paper: Paper) -> Account? {
  if paper.kind is :policy { return none }
  if paper.references.first() is some(reference) { return :reference(reference) }
  may_be_money = paper.is_money() or paper.read_as is not none or paper.is_unclear
  if may_be_money { :title(paper.place, paper.title) } else { none }
}

fn has_bill(members: [Paper]) -> Bool { members.any(paper => paper.kind is :bill | :reminder) }

// Returns an account's matters. Bills that are all finished don't hold back what came before them,
// so that's taken as it was read, as the next close would find it, and returned if it has no bill.
fn judge_account(take members: List<Paper>) -> (List<Matter>, List<Paper>) {
  claim every found: Paper {
    times_in(result.0, found) + times(result.1, found) == times(old members, found)
  }

  if not has_bill(members) { return ([], members) }
  var judged = judge_runs(settle(members))
  is_start_free =
    not has_bill(judged[0].papers) and judged[1..].all(matter => matter.standing is :finished(_))
  if not is_start_free { return (judged, []) }

  first = judged.remove(0)
  start = first.papers.map(paper => paper.unpaired())
  proof pointwise(start, first.papers)
  (earlier, rest) = judge_account(start)
  judged.append(earlier)
  (judged, rest)
}

fn judge_runs(take runs: List<List<Paper>>) -> List<Matter> {
  claim every found: Paper { times_in(result, found) == times_among(old runs, found) }

  var matters = List<Matter>()
  for at, run in take runs {
    invariant every found: Paper {
      times_in(matters, found) == times_among((old runs)[..at], found)
    }

    matters.push(verdicts.judge(run))
  }

  matters
}

// Divides an account that has a bill into matters, so that one unpaid month doesn't hold back the
// paid ones before it.
fn settle(take members: List<Paper>) -> List<List<Paper>> {
  claim every found: Paper { times_among(result, found) == times(old members, found) }

  members.sort_by(paper => turn_to_count(paper))
  count_unless_echo(edit members, :reminder, :bill)
  count_unless_echo(edit members, :receipt, :payment)
  is_clear = members.all(paper => {
    paper.period is not none
      and paper.hold is none | some(:kept)
      and not paper.is_unclear
      and (paper.amount is not none or not verdicts.counts(paper))
  })

  hold_twins(edit members)
  if not is_clear { return [members] }
  hold_early_reminders(edit members)
  if is_one_invoice(members) { return [members] }
  members.sort_by(paper => (place_in_time(paper), paper.kind is not :bill))
  hold_before_first_bill(edit members)
  split_at_bills(members)
}

// Bills come first. Of reminders for one amount the earliest is the bill, however they're listed.
fn turn_to_count(paper: Paper) -> (Int, Int, Bool, List<Text>) {
  match paper.kind {
    :bill => (0, 0, false, [])
    :reminder if paper.period is some(period) =>
      (2, period.first.day_number(), paper.amount is none, paper.files)
    else => (1, 0, false, [])
  }
}

// A receipt for the amount of a payment only confirms it, and a reminder only repeats its bill.
// Any other counts as a payment or a bill in its own right.
fn count_unless_echo(edit members: [Paper], echo: Kind, original: Kind) {
  claim are_same(members, old members)

  var amounts =
    Set.of(members.filter(paper => paper.kind == original).map(paper => paper.amount?.cents))

  for edit paper in members {
    if paper.kind != echo { continue }
    cents = paper.amount?.cents
    is_echo = amounts.has(cents) or (cents is none and not amounts.is_empty())
    paper.count_as(if is_echo { :other } else { original })

    // Two receipts for the same amount are two payments, but two reminders are one bill.
    if echo is :reminder { amounts.add(cents) }
  }

  proof pointwise(members, old members)
}

// A payment that's filed in two folders mustn't pay off twice as much.
fn hold_twins(edit members: [Paper]) {
  claim only_held(members, old members) and are_same(members, old members)

  var seen = Set<(Kind, Period?, Cents?)>()
  for edit paper in members {
    if paper.kind is not :payment | :credit { continue }
    key = (paper.kind, paper.period, paper.amount?.cents)
    if seen.has(key) { paper.add_hold(:twin) }
    seen.add(key)
  }

  proof pointwise(members, old members)
}

// A reminder can't repeat a bill that's issued well after it, so its own bill was never filed.
fn hold_early_reminders(edit members: [Paper]) {
  claim only_held(members, old members) and are_same(members, old members)

  if not members.any(paper => paper.read_as == :reminder) { return }
  billed = first_billed(members)
  for edit paper in members {
    if paper.read_as != :reminder { continue }
    is_in_time = billed.get(paper.amount?.cents) is some(day)
      and time.days_between(place_in_time(paper), day) <= days_to_issue_a_bill
    if not is_in_time { paper.add_hold(:no_bill) }
  }

  proof pointwise(members, old members)
}

// The day on which each amount was first billed. None stands for any amount.
fn first_billed(members: [Paper]) -> Map<Cents?, time.Date> {
  var billed = Map<Cents?, time.Date>()
  for paper in members {
    if paper.kind is not :bill { continue }
    day = place_in_time(paper)
    for cents in [paper.amount?.cents, none] {
      billed[cents] = min(day, billed.get(cents) else day)
    }
  }

  billed
}

// A reference that only one bill has is an invoice's, and a deposit may come before that bill. But
// the full amount, paid well before, may be for an earlier bill of the same account.
fn is_one_invoice(members: [Paper]) -> Bool {
  [bill] = members.filter(paper => paper.kind is :bill) else return false
  not bill.references.is_empty() and not members.any(paper => {
    paper.kind is :payment
      and paper.amount?.cents == bill.amount?.cents
      and time.days_between(place_in_time(paper), place_in_time(bill)) > days_to_issue_a_bill
  })
}

// A payment that only gives its month comes after that month's bill. A letter's due date doesn't
// move it on to a later bill.
fn place_in_time(paper: Paper) -> time.Date {
  period = paper.own_period else paper.period else panic("a clear paper has a date")
  if paper.kind is :bill { period.first } else { period.last }
}

fn hold_before_first_bill(edit members: [Paper]) {
  claim only_held(members, old members) and are_same(members, old members)

  for edit paper in members {
    if paper.kind is :bill { break }
    if verdicts.counts(paper) { paper.add_hold(:no_bill) }
  }

  proof pointwise(members, old members)
}

// `members` are in order of date. A bill starts a new run unless an earlier one is still unpaid. So
// an extra payment never pays for a later bill, since it may be for one that wasn't filed.
fn split_at_bills(take members: List<Paper>) -> List<List<Paper>> {
  claim every found: Paper { times_among(result, found) == times(old members, found) }

  var runs = List<List<Paper>>(), run = List<Paper>(), owed: i128 = 0, is_billed = false
  for at, paper in take members {
    invariant every found: Paper {
      times_among(runs, found) + times(run, found) == times((old members)[..at], found)
    }

    if paper.kind is :bill and not (is_billed and owed > 0) {
      if not run.is_empty() { runs.push(replace(edit run, [])) }
      (owed, is_billed) = (0, true)
    }

    owed += verdicts.owed_by(paper)
    run.push(paper)
  }

  runs.push(run)
  runs
}

// Whether a paper that has no bill speaks of one. A shop's receipt has a number too, and a premium
// has its policy's.
fn needs_bill(paper: Paper, policies: Set<Text>) -> Bool {
  if paper.is_money() and paper.mentions_bill { return true }
  verdicts.counts(paper) and paper.references.any(reference => not policies.has(reference))
}

type OpenBills { titles: Set<(Text, Text)> = Set(), amounts: Set<Cents> = Set() }

fn OpenBills.among(matters: [Matter]) -> OpenBills {
  var open = OpenBills {}
  for matter in matters {
    if matter.standing is not :open(_) { continue }
    for paper in matter.papers {
      if paper.kind is not :bill and paper.read_as != :reminder { continue }
      open.titles.add((paper.place, paper.title))
      if paper.amount is some(amount) { open.amounts.add(amount.cents) }
    }
  }

  open
}

// A payment that merely lacks its reference should stay where the household can still pair it.
fn OpenBills.may_own(self, paper: Paper) -> Bool {
  paper.is_money()
    and (@titles.has((paper.place, paper.title))
      or (paper.amount is some(amount) and @amounts.has(amount.cents)))
}
