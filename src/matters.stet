// Pairs bills with their payments, credits and refunds.
import time
import ./kinds { Kind }
import ./money { Cents }
import ./pairing_terms {
  has_bill_for, held_repeat_bills, is_passed_over, reminders_repeat_bills, repeat_bills,
  runs_repeat_bills, still_repeat_bills, are_in_order, are_well_placed, has_counted_bill, is_ranked,
  is_run_of, is_well_placed, is_whole_account, placed_among_all, placed_among_later,
  placed_among_same, precede_bills, rank, run_of_same, slice_is_run, split_repeat_bills,
  some_precede_bills, unbilled_are_placed, account, are_counted, are_same, are_unpaired,
  are_well_paired, confirms, counts_fairly, has_amount_of, have_no_bill, in_one_account, includes,
  includes_all, is_only_held, is_well_paired, only_held, paired_among_more, pointwise, same_include,
  times, times_among, times_in,
}
import ./papers { Paper, Period }
import ./verdicts { Matter }

// What papers must have in common to be set against each other. A reference holds across folders,
// since a payment is often filed under the bank. Without one, they need the same folder and title.
pub type Account = reference(Text) | title(place: Text, title: Text)

const days_to_issue_a_bill = 7

pub fn gather(take all: List<Paper>) -> List<Matter> {
  require all.all(paper => paper.read_as is none)

  // Each paper is in exactly one matter, with its dates, its amount and all else as they were read.
  claim every found: Paper { times_in(result, found) == times(old all, found) }

  // No matter mixes accounts, and every bill, payment, credit and refund counts as what it is.
  claim are_well_paired(result, old all)

  // No paper is taken away from the bill that it follows, and none that's unclear from any bill.
  claim are_well_placed(result, old all)

  // No reminder leaves unpaid, unless a bill asks for its amount.
  claim reminders_repeat_bills(result)

  policies = Set.of(all.filter(paper => paper.kind is :policy).flat_map(paper => paper.references))
  contested = Set.of(all.filter(paper => is_contesting(paper)).flat_map(paper => paper.references))
  (accounts, strays) = by_account(all)
  spec (groups, single) = (accounts, strays)
  var matters = List<Matter>(), early = List<List<Paper>>(), loose = strays
  for at, members in take accounts {
    invariant every found: Paper {
      times_in(matters, found) + times_among(early, found) + times(loose, found)
        == times(single, found) + times_among(groups[..at], found)
    }

    invariant are_well_paired(matters, old all) and have_no_bill(loose)
    invariant every run in early { have_no_bill(run) and in_one_account(run) }

    invariant are_well_placed(matters, old all) and precede_bills(loose, old all)
    invariant every run in early { precede_bills(run, old all) }

    invariant reminders_repeat_bills(matters)

    prove is_whole_account(members, old all)
    if not has_bill(members) {
      prove precede_bills(members, old all)
      loose.append(members)
      continue
    }

    marked = with_contested_held(members, contested)
    spec whole = marked
    prove is_whole_account(whole, old all)
    (judged, start) = judge_account(marked)
    proof paired_among_more(judged, whole, old all)
    prove every matter in judged { is_well_placed(matter.papers, old all) } by {
      placed_among_all(matter.papers, whole, old all)
    }

    proof placed_among_all(start, whole, old all)
    proof still_repeat_bills(matters, judged)
    matters.append(judged)
    early.push(start)
  }

  open_bills = OpenBills.among(matters)
  spec (starts, singles) = (early, loose)
  unbilled = judge_early(early, policies, open_bills) + judge_loose(loose, policies, open_bills)
  proof paired_among_more(unbilled, [], old all)
  proof unbilled_are_placed(unbilled, starts, singles, old all)
  proof still_repeat_bills(matters, unbilled)
  matters.append(unbilled)
  matters
}

// Returns the papers of each account, and those that have none.
fn by_account(take all: List<Paper>) -> (List<List<Paper>>, List<Paper>) {
  proved require are_unpaired(all)
  claim every found: Paper {
    times_among(result.0, found) + times(result.1, found) == times(old all, found)
  }

  claim every members in result.0 {
    in_one_account(members) and every paper in members { (old all).has(paper) }
  }

  claim every members in result.0 { is_whole_account(members, old all) }
  claim every paper in result.1 { account_of(paper) is none and (old all).has(paper) }

  var accounts = List<List<Paper>>(), positions = Map<Account, Size>(), strays = List<Paper>()
  for done, paper in take all {
    invariant every found: Paper {
      times_among(accounts, found) + times(strays, found) == times((old all)[..done], found)
    }

    invariant every one in strays { account_of(one) is none and (old all).has(one) }
    invariant every other, at in positions {
      at < accounts.size and accounts[at].size > 0 and account(accounts[at][0]) == other
    }

    invariant every members in accounts {
      in_one_account(members) and every one in members { (old all).has(one) }
    }

    invariant every at, members in accounts {
      members.size > 0 and account(members[0]) is some(other) and positions.get(other) == at
    }

    invariant every one in (old all)[..done] {
      if account(one) is some(other) { positions.get(other) is some(at) and accounts[at].has(one) }
    }

    key = account_of(paper) else {
      strays.push(paper)
      continue
    }

    at = positions.get_or_insert(key, accounts.size)
    if at == accounts.size { accounts.push([paper]) } else { accounts[at].push(paper) }
  }

  (accounts, strays)
}

fn with_contested_held(take members: List<Paper>, contested: Set<Text>) -> List<Paper> {
  claim only_held(result, old members) and are_same(result, old members)

  for edit paper in members {
    if paper.references.any(reference => contested.has(reference)) { paper.add_hold(:contested) }
  }

  proof pointwise(members, old members)
  members
}

// A paper that has no bill is a matter by itself.
fn judge_loose(
  take loose: List<Paper>,
  policies: Set<Text>,
  open_bills: OpenBills,
) -> List<Matter> {
  proved require have_no_bill(loose)
  claim every found: Paper { times_in(result, found) == times(old loose, found) }
  claim are_well_paired(result, []) and every matter in result { have_no_bill(matter.papers) }

  for edit paper in loose {
    if needs_bill(paper, policies) { paper.add_hold(:no_bill) }
    if open_bills.may_own(paper) { paper.add_hold(:like_open_bill) }
  }

  proof pointwise(loose, old loose)
  judge_each(loose)
}

// What came before an account's bills stays for the same causes as a loose paper.
fn judge_early(
  take early: List<List<Paper>>,
  policies: Set<Text>,
  open_bills: OpenBills,
) -> List<Matter> {
  proved require every run in early { have_no_bill(run) and in_one_account(run) }
  claim every found: Paper { times_in(result, found) == times_among(old early, found) }
  claim are_well_paired(result, []) and every matter in result { have_no_bill(matter.papers) }

  var matters = List<Matter>()
  for at, run in take early {
    invariant every found: Paper {
      times_in(matters, found) == times_among((old early)[..at], found)
    }

    matters.append(judge_start(run, policies, open_bills))
  }

  matters
}

fn judge_start(take run: List<Paper>, policies: Set<Text>, open_bills: OpenBills) -> List<Matter> {
  proved require have_no_bill(run) and in_one_account(run)
  claim every found: Paper { times_in(result, found) == times(old run, found) }
  claim are_well_paired(result, []) and every matter in result { have_no_bill(matter.papers) }

  for edit paper in run {
    if needs_bill(paper, policies) or open_bills.may_own(paper) { paper.add_hold(:no_bill) }
  }

  proof pointwise(run, old run)
  held = run.filter(paper => paper.hold is not none)
  free = run.filter(paper => paper.hold is none)
  prove every found: Paper { times(held, found) + times(free, found) == times(run, found) }
  prove every at, paper in run { account(paper) == account((old run)[at]) }
  prove in_one_account(run) and have_no_bill(run)
  prove every paper in held { run.has(paper) }
  prove in_one_account(held) and have_no_bill(held)
  var matters = judge_each(free)
  if not held.is_empty() { matters.push(verdicts.judge(held)) }
  matters
}

fn judge_each(take papers: List<Paper>) -> List<Matter> {
  proved require have_no_bill(papers)
  claim every found: Paper { times_in(result, found) == times(old papers, found) }
  claim are_well_paired(result, []) and every matter in result { have_no_bill(matter.papers) }

  var matters = List<Matter>()
  for at, paper in take papers {
    invariant every found: Paper { times_in(matters, found) == times((old papers)[..at], found) }

    matters.push(verdicts.judge([paper]))
  }

  matters
}

// Whether the paper keeps several accounts open, though it's filed under the first.
fn is_contesting(paper: Paper) -> Bool {
  paper.references.size > 1
    and (paper.hold is not none or (paper.period is none and paper.kind is not :policy))
}

// A policy is a matter by itself, so that its paid premiums needn't wait for it to end.
pub fn account_of(paper: Paper) -> Account? {
  claim if paper.read_as is none { result == account(paper) }

  if paper.kind is :policy { return none }
  if paper.references.first() is some(reference) { return :reference(reference) }
  may_be_money = paper.is_money() or paper.read_as is not none or paper.is_unclear
  if may_be_money { :title(paper.place, paper.title) } else { none }
}

fn has_bill(members: [Paper]) -> Bool { members.any(paper => paper.kind is :bill | :reminder) }

// Returns an account's matters. Bills that are all finished don't hold back what came before them,
// so that's taken as it was read, as the next close would find it, and returned if it has no bill.
fn judge_account(take members: List<Paper>) -> (List<Matter>, List<Paper>) {
  proved require are_unpaired(members) and in_one_account(members)
  claim every found: Paper {
    times_in(result.0, found) + times(result.1, found) == times(old members, found)
  }

  claim are_well_paired(result.0, old members)
  claim reminders_repeat_bills(result.0)
  claim have_no_bill(result.1) and in_one_account(result.1)
  claim are_well_placed(result.0, old members) and precede_bills(result.1, old members)
  claim includes_all(old members, result.1)
    and every matter in result.0 { includes_all(old members, matter.papers) }

  if not has_bill(members) { return ([], members) }
  var judged = judge_runs(settle(members))
  prove reminders_repeat_bills(judged)
  is_start_free =
    not has_bill(judged[0].papers) and judged[1..].all(matter => matter.standing is :finished(_))
  if not is_start_free { return (judged, []) }

  first = judged.remove(0)
  prove reminders_repeat_bills(judged)
  start = first.papers.map(paper => paper.unpaired())
  proof pointwise(start, first.papers)
  spec before = start
  proof same_include(start, old members)
  (earlier, rest) = judge_account(start)
  proof paired_among_more(earlier, before, old members)
  prove includes_all(before, first.papers) and includes_all(first.papers, before)
  prove every matter in earlier { is_well_placed(matter.papers, old members) } by {
    placed_among_same(matter.papers, before, first.papers)
    placed_among_later(matter.papers, first.papers, old members)
  }

  proof some_precede_bills(rest, first.papers, old members)
  proof still_repeat_bills(judged, earlier)
  judged.append(earlier)
  (judged, rest)
}

fn judge_runs(take runs: List<List<Paper>>) -> List<Matter> {
  claim every found: Paper { times_in(result, found) == times_among(old runs, found) }
  claim result.size == (old runs).size
    and every at, matter in result { matter.papers == (old runs)[at] }

  var matters = List<Matter>()
  for at, run in take runs {
    invariant every found: Paper {
      times_in(matters, found) == times_among((old runs)[..at], found)
    }

    matters.push(verdicts.judge(run))
  }

  matters
}

// Divides an account that has a bill into matters, so that one unpaid month doesn't hold back the
// paid ones before it.
fn settle(take members: List<Paper>) -> List<List<Paper>> {
  proved require members.size > 0 and are_unpaired(members) and in_one_account(members)
  claim every found: Paper { times_among(result, found) == times(old members, found) }
  claim every run in result { is_well_paired(run, old members) }
  claim runs_repeat_bills(result)
  claim every run in result {
    is_run_of(run, old members) and includes_all(old members, run) and in_one_account(run)
  }

  count_echoes(edit members)
  is_clear = members.all(paper => {
    paper.period is not none
      and paper.hold is none | some(:kept)
      and not paper.is_unclear
      and (paper.amount is not none or not verdicts.counts(paper))
  })

  hold_twins(edit members)
  hold_early_reminders(edit members)
  prove are_counted(members, old members)
  spec counted = members
  proof same_include(counted, old members)
  proof same_include(old members, counted)
  prove in_one_account(counted)
  runs: List<List<Paper>> = if not is_clear or is_one_invoice(members) {
    [members]
  } else {
    in_runs(members)
  }

  prove every run in runs { is_run_of(run, old members) } by {
    run_of_same(run, counted, old members)
  }

  runs
}

fn in_runs(take members: List<Paper>) -> List<List<Paper>> {
  proved require members.size > 0
    and in_one_account(members)
    and every paper in members { is_ranked(paper) }
  proved require repeat_bills(members)
  claim runs_repeat_bills(result)
  claim every run in result { is_run_of(run, old members) }
  claim every found: Paper { times_among(result, found) == times(old members, found) }
  claim every run in result {
    every paper in run {
      any before in old members { is_only_held(paper, before) }
    }
  }

  members.sort_by(paper => (place_in_time(paper), paper.kind is not :bill))
  prove are_in_order(members)
  prove every paper in members { (old members).has(paper) }
  prove every paper in old members { members.has(paper) }
  prove repeat_bills(members)
  spec unheld = members
  hold_before_first_bill(edit members)
  proof held_repeat_bills(members, unheld)
  prove every paper in members {
    any before in old members { is_only_held(paper, before) }
  }

  spec sorted = members
  proof same_include(sorted, old members)
  proof same_include(old members, sorted)
  runs = split_at_bills(members)
  proof split_repeat_bills(runs, sorted)
  prove every run in runs { is_run_of(run, old members) } by {
    run_of_same(run, sorted, old members)
  }

  runs
}

fn count_echoes(edit members: [Paper]) {
  proved require are_unpaired(members) and in_one_account(members)
  claim are_same(members, old members) and are_counted(members, old members)

  members.sort_by(paper => turn_to_count(paper))
  count_reminders(edit members)
  count_receipts(edit members)
}

// Bills come first. Of reminders for one amount the earliest is the bill, however they're listed.
fn turn_to_count(paper: Paper) -> (Int, Int, Bool, List<Text>) {
  match paper.kind {
    :bill => (0, 0, false, [])
    :reminder if paper.period is some(period) =>
      (2, period.first.day_number(), paper.amount is none, paper.files)
    else => (1, 0, false, [])
  }
}

// A reminder for the amount of a bill only repeats it. Any other is a bill, though two are one.
fn count_reminders(edit members: [Paper]) {
  proved require are_unpaired(members)
  claim are_same(members, old members)
  claim every at, before in old members {
    if before.kind == :reminder {
      members[at] == Paper { ..before, read_as: :reminder, kind: members[at].kind }
        and members[at].kind is :bill | :other
    } else {
      members[at] == before
    }
  }

  var billed = amounts_of(members, :bill)
  for edit paper in members {
    if paper.kind is not :reminder { continue }
    paper.count_as(if repeats(paper, billed) { :other } else { :bill })
    billed.add(paper.amount?.cents)
  }

  proof pointwise(members, old members)
}

// A receipt for the amount of a payment only confirms it. Any other is a payment, and two are two.
fn count_receipts(edit members: [Paper]) {
  proved require every paper in members {
    if paper.kind == :receipt { paper.read_as is none }
  }

  claim are_same(members, old members)
  claim every at, before in old members {
    if before.kind == :receipt {
      is_echo = has_amount_of(old members, :payment, before)
      members[at]
        == Paper { ..before, read_as: :receipt, kind: if is_echo { :other } else { :payment } }
    } else {
      members[at] == before
    }
  }

  paid = amounts_of(members, :payment)
  for edit paper in members {
    if paper.kind is :receipt {
      paper.count_as(if repeats(paper, paid) { :other } else { :payment })
    }
  }

  proof pointwise(members, old members)
}

fn amounts_of(members: [Paper], kind: Kind) -> Set<Cents?> {
  claim every paper: Paper {
    repeats(paper, result) == has_amount_of(members, kind, paper)
  }

  Set.of(members.filter(paper => paper.kind == kind).map(paper => paper.amount?.cents))
}

// One that gives no amount repeats any.
fn repeats(paper: Paper, amounts: Set<Cents?>) -> Bool {
  amounts.has(paper.amount?.cents) or (paper.amount is none and not amounts.is_empty())
}

// A payment that's filed in two folders mustn't pay off twice as much.
fn hold_twins(edit members: [Paper]) {
  claim only_held(members, old members) and are_same(members, old members)

  var seen = Set<(Kind, Period?, Cents?)>()
  for edit paper in members {
    if paper.kind is not :payment | :credit { continue }
    key = (paper.kind, paper.period, paper.amount?.cents)
    if seen.has(key) { paper.add_hold(:twin) }
    seen.add(key)
  }

  proof pointwise(members, old members)
}

// A reminder can't repeat a bill that's issued well after it, so its own bill was never filed.
fn hold_early_reminders(edit members: [Paper]) {
  proved require in_one_account(members)
  claim only_held(members, old members) and are_same(members, old members)
  claim repeat_bills(members)

  if not members.any(paper => paper.read_as == :reminder) { return }
  billed = first_billed(members)
  for edit paper in members {
    if paper.read_as == :reminder and is_too_early(paper, billed) { paper.add_hold(:no_bill) }
  }

  prove every at, paper in members {
    if is_passed_over(paper) { has_bill_for(old members, (old members)[at]) }
  }

  proof pointwise(members, old members)
}

fn is_too_early(reminder: Paper, billed: Map<Cents?, time.Date>) -> Bool {
  period = reminder.period else return false
  day = billed.get(reminder.amount?.cents) else return true
  time.days_between(period.last, day) > days_to_issue_a_bill
}

// The day on which each amount was first billed. None stands for any amount.
fn first_billed(members: [Paper]) -> Map<Cents?, time.Date> {
  claim every cents, day in result {
    any bill in members {
      bill.kind == :bill
        and bill.period?.first == day
        and (cents is none or cents == bill.amount?.cents)
    }
  }

  var billed = Map<Cents?, time.Date>()
  for paper in members {
    invariant every cents, day in billed {
      any bill in members {
        bill.kind == :bill
          and bill.period?.first == day
          and (cents is none or cents == bill.amount?.cents)
      }
    }

    (:bill, some(period)) = (paper.kind, paper.period) else continue
    keep_earlier(edit billed, paper.amount?.cents, period.first)
    keep_earlier(edit billed, none, period.first)
  }

  billed
}

fn keep_earlier(edit days: Map<Cents?, time.Date>, cents: Cents?, day: time.Date) {
  days[cents] = min(day, days.get(cents) else day)
}

// A reference that only one bill has is an invoice's, and a deposit may come before that bill. But
// the full amount, paid well before, may be for an earlier bill of the same account.
fn is_one_invoice(members: [Paper]) -> Bool {
  [bill] = members.filter(paper => paper.kind is :bill) else return false
  not bill.references.is_empty() and not members.any(paper => {
    paper.kind is :payment
      and paper.amount?.cents == bill.amount?.cents
      and time.days_between(place_in_time(paper), place_in_time(bill)) > days_to_issue_a_bill
  })
}

// A payment that only gives its month comes after that month's bill. A letter's due date doesn't
// move it on to a later bill.
fn place_in_time(paper: Paper) -> time.Date {
  period = paper.own_period else paper.period else panic("a clear paper has a date")
  if paper.kind is :bill { period.first } else { period.last }
}

fn hold_before_first_bill(edit members: [Paper]) {
  claim only_held(members, old members) and are_same(members, old members)

  for edit paper in members {
    if paper.kind is :bill { break }
    if verdicts.counts(paper) { paper.add_hold(:no_bill) }
  }

  proof pointwise(members, old members)
}

// `members` are in order of date. A bill starts a new run unless an earlier one is still unpaid. So
// an extra payment never pays for a later bill, since it may be for one that wasn't filed.
fn split_at_bills(take members: List<Paper>) -> List<List<Paper>> {
  proved require members.size > 0 and in_one_account(members) and are_in_order(members)
  proved require every paper in members { is_ranked(paper) }
  claim every paper in old members {
    any run in result { run.has(paper) }
  }

  claim every run in result { is_run_of(run, old members) }
  claim every found: Paper { times_among(result, found) == times(old members, found) }
  claim every run in result {
    every paper in run { (old members).has(paper) }
  }

  var runs = List<List<Paper>>(), run = List<Paper>(), owed: i128 = 0, is_billed = false
  for at, paper in take members {
    invariant every found: Paper {
      times_among(runs, found) + times(run, found) == times((old members)[..at], found)
    }

    invariant run.size <= at
      and run == (old members)[at - run.size..at]
      and (at == 0 or run.size > 0)
    invariant every one in (old members)[..at] {
      run.has(one) or any done in runs { done.has(one) }
    }

    invariant run.size == at or run[0].kind == :bill
    invariant every done in runs { is_run_of(done, old members) }

    if paper.kind is :bill and not (is_billed and owed > 0) {
      if not run.is_empty() {
        proof slice_is_run(old members, at - run.size, at)
        runs.push(replace(edit run, []))
      }

      (owed, is_billed) = (0, true)
    }

    owed += verdicts.owed_by(paper)
    run.push(paper)
  }

  proof slice_is_run(old members, (old members).size - run.size, (old members).size)
  runs.push(run)
  runs
}

// Whether a paper that has no bill speaks of one. A shop's receipt has a number too, and a premium
// has its policy's.
fn needs_bill(paper: Paper, policies: Set<Text>) -> Bool {
  if paper.is_money() and paper.mentions_bill { return true }
  verdicts.counts(paper) and paper.references.any(reference => not policies.has(reference))
}

type OpenBills { titles: Set<(Text, Text)> = Set(), amounts: Set<Cents> = Set() }

fn OpenBills.among(matters: [Matter]) -> OpenBills {
  var open = OpenBills {}
  for matter in matters {
    if matter.standing is not :open(_) { continue }
    for paper in matter.papers {
      if paper.kind is not :bill and paper.read_as != :reminder { continue }
      open.titles.add((paper.place, paper.title))
      if paper.amount is some(amount) { open.amounts.add(amount.cents) }
    }
  }

  open
}

// A payment that merely lacks its reference should stay where the household can still pair it.
fn OpenBills.may_own(self, paper: Paper) -> Bool {
  paper.is_money()
    and (@titles.has((paper.place, paper.title))
      or (paper.amount is some(amount) and @amounts.has(amount.cents)))
}
