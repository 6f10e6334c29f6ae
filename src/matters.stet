// Pairs bills with their payments, credits and refunds.
part runs
part twins
part money_index
part noted_money
part paid_bills
part bounces
part filed_money
part spent_money
part late_reminders
part pairing_terms
part proof_terms, pairing_lemmas, index_lemmas, noted_money_lemmas, paid_bills_lemmas

import time { Date, YearMonth }
import ./dates { Stated }
import ./kinds { Kind }
import ./money { Amount, Cents }
import ./papers { Hold, Line, Paper, Period }
import ./verdicts { Matter }

// What papers must have in common to be set against each other. A reference holds across folders,
// since a payment is often filed under the bank. Without one, they need the same folder and title.
pub type Account = reference(Text) | title(place: Text, title: Text)

pub fn gather(take all: List<Paper>, filed: FiledMoney = FiledMoney {}) -> List<Matter> {
  require all.all(paper => paper.read_as is none and paper.noted_on is none)
  require filed.payments.all(paper => paper.read_as is none and paper.noted_on is none)
  require filed.noted_bills.all(paper => paper.read_as is none and paper.noted_on is none)
  require filed.spent.all(paper => paper.read_as is none and paper.noted_on is none)

  // Each paper is in exactly one matter, with its dates, its amount and all else as they were read.
  claim every found: Paper { times_in(result, found) == times(old all, found) }

  // No matter mixes accounts, and every bill, payment, credit and refund counts as what it is,
  // unless a line tells of it.
  claim are_well_paired(result, old all)

  // No paper is taken away from the bill that it follows, but for a line or to set a bill apart,
  // and none that's unclear from any bill.
  claim are_fairly_placed(result, old all)

  // No reminder leaves unpaid, unless a bill asks for its amount.
  claim reminders_repeat_bills(result)

  // No money leaves if it may have bounced, and nothing pays with money that's in the archive.
  claim doubts_are_held(result, old all, filed)

  policies = Set.of(all.filter(paper => paper.kind is :policy).flat_map(paper => paper.references))
  contested = Set.of(all.filter(paper => is_contesting(paper)).flat_map(paper => paper.references))
  bounces = bounces_among(all)
  archived = FiledIndex.of(filed)
  (accounts, strays) = by_account(all)
  spec (groups, single) = (accounts, strays)
  var matters = List<Matter>(), early = List<List<Paper>>(), loose = strays
  for at, members in take accounts {
    invariant every found: Paper {
      times_in(matters, found) + times_among(early, found) + times(loose, found)
        == times(single, found) + times_among(groups[..at], found)
    }

    invariant are_well_paired(matters, old all) and have_no_bill(loose)
    invariant every run in early { have_no_bill(run) and in_one_account(run) }

    invariant are_well_placed(matters, old all) and precede_bills(loose, old all)
    invariant every run in early { precede_bills(run, old all) }

    invariant every matter in matters { includes_all(old all, matter.papers) }
    invariant reminders_repeat_bills(matters)
    invariant all_doubts_held(matters, bounces, archived)

    prove is_whole_account(members, old all)
    if not has_bill(members) {
      prove precede_bills(members, old all)
      loose.append(members)
      continue
    }

    marked = with_contested_held(members, contested)
    spec whole = marked
    prove is_whole_account(whole, old all)
    (judged, start) = judge_account(marked, bounces, archived)
    proof paired_among_more(judged, whole, old all)
    prove every matter in judged { is_well_placed(matter.papers, old all) } by {
      placed_among_all(matter.papers, whole, old all)
    }

    proof placed_among_all(start, whole, old all)
    proof still_repeat_bills(matters, judged)
    matters.append(judged)
    early.push(start)
  }

  spec together = matters
  matters = with_paid_bills_apart(matters)
  proof parts_are_fair(matters, together, old all)
  proof parts_keep_holds(matters, together, bounces, archived)
  spec divided = matters
  matters = with_late_reminders_held(matters)
  proof held_keep_doubts(matters, divided, bounces, archived)
  open_bills = OpenBills.among(matters)
  spec (starts, singles) = (early, loose)
  unbilled = judge_early(early, policies, open_bills, bounces)
    + judge_loose(loose, policies, open_bills, bounces)
  proof paired_among_more(unbilled, [], old all)
  proof unbilled_are_placed(unbilled, starts, singles, old all)
  proof still_repeat_bills(matters, unbilled)
  matters.append(unbilled)
  prove all_doubts_held(matters, bounces, archived)
  proof indexes_miss_nothing(matters, old all, bounces, filed, archived)
  matters
}

// Returns the papers of each account, and those that have none.
fn by_account(take all: List<Paper>) -> (List<List<Paper>>, List<Paper>) {
  proved require are_unpaired(all)
  claim every found: Paper {
    times_among(result.0, found) + times(result.1, found) == times(old all, found)
  }

  claim every members in result.0 {
    in_one_account(members) and every paper in members { (old all).has(paper) }
  }

  claim every members in result.0 { is_whole_account(members, old all) }
  claim every paper in result.1 { account_of(paper) is none and (old all).has(paper) }

  var accounts = List<List<Paper>>(), positions = Map<Account, Size>(), strays = List<Paper>()
  for done, paper in take all {
    invariant every found: Paper {
      times_among(accounts, found) + times(strays, found) == times((old all)[..done], found)
    }

    invariant every other, at in positions {
      at < accounts.size and accounts[at].size > 0 and account(accounts[at][0]) == other
    }

    invariant every at, members in accounts {
      members.size > 0 and account(members[0]) is some(other) and positions.get(other) == at
    }

    invariant every one in (old all)[..done] {
      if account(one) is some(other) { positions.get(other) is some(at) and accounts[at].has(one) }
    }

    key = account_of(paper) else {
      strays.push(paper)
      continue
    }

    at = positions.get_or_insert(key, accounts.size)
    if at == accounts.size { accounts.push([paper]) } else { accounts[at].push(paper) }
  }

  (accounts, strays)
}

fn with_contested_held(take members: List<Paper>, contested: Set<Text>) -> List<Paper> {
  claim only_held(result, old members) and are_same(result, old members)

  for edit paper in members {
    if paper.references.any(reference => contested.has(reference)) { paper.add_hold(:contested) }
  }

  members
}

// A paper that has no bill is a matter by itself.
fn judge_loose(
  take loose: List<Paper>,
  policies: Set<Text>,
  open_bills: OpenBills,
  bounces: Bounces,
) -> List<Matter> {
  proved require have_no_bill(loose)
  claim every found: Paper { times_in(result, found) == times(old loose, found) }
  claim are_well_paired(result, []) and every matter in result { have_no_bill(matter.papers) }
  claim every matter in result { bounced_are_held(matter.papers, bounces) }

  for edit paper in loose {
    if may_have_bounced(paper, bounces) { paper.add_hold(:bounced) }
    if needs_bill(paper, policies) { paper.add_hold(:no_bill) }
    if open_bills.may_own(paper) { paper.add_hold(:like_open_bill) }
  }

  proof pointwise(loose, old loose)

  // This step keeps the proof quick.
  prove bounced_are_held(loose, bounces)
  judge_each(loose)
}

// What came before an account's bills stays for the same causes as a loose paper.
fn judge_early(
  take early: List<List<Paper>>,
  policies: Set<Text>,
  open_bills: OpenBills,
  bounces: Bounces,
) -> List<Matter> {
  proved require every run in early { have_no_bill(run) and in_one_account(run) }
  claim every found: Paper { times_in(result, found) == times_among(old early, found) }
  claim are_well_paired(result, []) and every matter in result { have_no_bill(matter.papers) }
  claim every matter in result { bounced_are_held(matter.papers, bounces) }

  var matters = List<Matter>()
  for run in take early {
    matters.append(judge_start(run, policies, open_bills, bounces))
  }

  matters
}

fn judge_start(
  take run: List<Paper>,
  policies: Set<Text>,
  open_bills: OpenBills,
  bounces: Bounces,
) -> List<Matter> {
  proved require have_no_bill(run) and in_one_account(run)
  claim every found: Paper { times_in(result, found) == times(old run, found) }
  claim are_well_paired(result, []) and every matter in result { have_no_bill(matter.papers) }
  claim every matter in result { bounced_are_held(matter.papers, bounces) }

  for edit paper in run {
    if may_have_bounced(paper, bounces) { paper.add_hold(:bounced) }
    if needs_bill(paper, policies) or open_bills.may_own(paper) { paper.add_hold(:no_bill) }
  }

  proof pointwise(run, old run)
  prove bounced_are_held(run, bounces)
  held = run.filter(paper => paper.hold is not none)
  free = run.filter(paper => paper.hold is none)
  prove in_one_account(run) and have_no_bill(run)
  prove in_one_account(held) and have_no_bill(held)
  var matters = judge_each(free)
  if not held.is_empty() { matters.push(verdicts.judge(held)) }
  matters
}

fn judge_each(take papers: List<Paper>) -> List<Matter> {
  proved require have_no_bill(papers)
  claim every found: Paper { times_in(result, found) == times(old papers, found) }
  claim are_well_paired(result, []) and every matter in result { have_no_bill(matter.papers) }
  claim every matter in result {
    every paper in matter.papers { (old papers).has(paper) }
  }

  var matters = List<Matter>()
  for at, paper in take papers {
    invariant every found: Paper { times_in(matters, found) == times((old papers)[..at], found) }

    matters.push(verdicts.judge([paper]))
  }

  matters
}

// Whether the paper keeps several accounts open, though it's filed under the first.
fn is_contesting(paper: Paper) -> Bool {
  paper.references.size > 1
    and (paper.hold is not none or (paper.period is none and paper.kind is not :policy))
}

// A policy is a matter by itself, so that its paid premiums needn't wait for it to end.
pub fn account_of(paper: Paper) -> Account? {
  claim if paper.read_as is none { result == account(paper) }

  if paper.kind is :policy { return none }
  if paper.references.first() is some(reference) { return :reference(reference) }
  may_be_money = paper.is_money() or paper.read_as is not none or paper.is_unclear
  if may_be_money { :title(paper.place, paper.title) } else { none }
}

fn has_bill(members: [Paper]) -> Bool { members.any(paper => paper.kind is :bill | :reminder) }

// Returns an account's matters. Bills that are all finished don't hold back what came before them,
// so that's taken as it was read, as the next close would find it, and returned if it has no bill.
fn judge_account(
  take members: List<Paper>,
  bounces: Bounces,
  archived: FiledIndex,
) -> (List<Matter>, List<Paper>) {
  proved require are_unpaired(members) and in_one_account(members)
  claim every found: Paper {
    times_in(result.0, found) + times(result.1, found) == times(old members, found)
  }

  claim are_well_paired(result.0, old members)
  claim reminders_repeat_bills(result.0)
  claim all_doubts_held(result.0, bounces, archived)
  claim have_no_bill(result.1) and in_one_account(result.1)
  claim are_well_placed(result.0, old members) and precede_bills(result.1, old members)
  claim includes_all(old members, result.1)
    and every matter in result.0 { includes_all(old members, matter.papers) }

  if not has_bill(members) { return ([], members) }
  runs = settle(members, bounces)
  spec settled = runs
  var judged = judge_runs(runs, archived)
  proof held_runs_repeat_bills(judged, settled)
  prove every at, matter in judged { is_fair_run(matter.papers, old members) } by {
    held_run_is_fair(matter.papers, settled[at], old members)
  }

  prove every at, matter in judged { bounced_are_held(matter.papers, bounces) } by {
    bounced_stay_held(matter.papers, settled[at], bounces)
  }

  is_start_free = not has_bill(judged[0].papers)
    and with_paid_bills_apart(judged[1..]).all(matter => matter.standing is :finished(_))
  if not is_start_free { return (judged, []) }

  first = judged.remove(0)
  start = first.papers.map(paper => paper.unpaired())
  proof pointwise(start, first.papers)
  spec before = start
  proof same_include(start, old members)
  (earlier, rest) = judge_account(start, bounces, archived)
  proof paired_among_more(earlier, before, old members)
  prove every matter in earlier { is_well_placed(matter.papers, old members) } by {
    placed_among_same(matter.papers, before, first.papers)
    placed_among_later(matter.papers, first.papers, old members)
  }

  proof some_precede_bills(rest, first.papers, old members)
  judged.append(earlier)
  (judged, rest)
}

fn judge_runs(take runs: List<List<Paper>>, archived: FiledIndex) -> List<Matter> {
  claim every found: Paper { times_in(result, found) == times_among(old runs, found) }
  claim result.size == (old runs).size
    and every at, matter in result { only_held(matter.papers, (old runs)[at]) }
  claim every matter in result { recounts_are_held(matter.papers, archived) }

  var matters = List<Matter>()
  for edit run in runs { hold_already_counted(edit run, archived) }
  for run in take runs { matters.push(verdicts.judge(run)) }

  matters
}

// The matter, kept open by the paper at this position.
pub fn held_back(matter: Matter, at: Size, hold: Hold) -> Matter {
  require at < matter.papers.size and hold.is_from_pairing
  claim only_held(result.papers, matter.papers) and result.standing is :open(_)
  claim every found: Paper { times(result.papers, found) == times(matter.papers, found) }
  claim every all: List<Paper> {
    if is_fairly_placed(matter.papers, all) { is_fairly_placed(result.papers, all) }
  }

  claim every all: List<Paper> {
    if is_well_paired(matter.papers, all) { is_well_paired(result.papers, all) }
  }

  var papers = copy matter.papers
  papers[at].add_hold(hold)
  proof held_stay_placed(papers, matter.papers)
  verdicts.judge(papers)
}

// Whether a paper that has no bill speaks of one. A shop's receipt has a number too, and a premium
// has its policy's.
fn needs_bill(paper: Paper, policies: Set<Text>) -> Bool {
  if paper.is_money() and paper.implies_bill { return true }
  verdicts.counts(paper) and paper.references.any(reference => not policies.has(reference))
}

type OpenBills { titles: Set<(Text, Text)> = Set(), amounts: Set<Cents> = Set() }

fn OpenBills.among(matters: [Matter]) -> OpenBills {
  var open = OpenBills {}
  for matter in matters {
    if matter.standing is not :open(_) { continue }
    for paper in matter.papers {
      if paper.kind is not :bill and paper.read_as != :reminder { continue }
      open.titles.add((paper.place, paper.title))
      if paper.amount is some(amount) { open.amounts.add(amount.cents) }
    }
  }

  open
}

// A payment that merely lacks its reference should stay where the household can still pair it.
fn OpenBills.may_own(self, paper: Paper) -> Bool {
  paper.is_money()
    and (@titles.has((paper.place, paper.title))
      or (paper.amount is some(amount) and @amounts.has(amount.cents)))
}
