// The terms of the claims on pairing. They're written from NOTES.md, and share no code with it.
import time { Date }
import ./kinds { Kind }
import ./matters { Account }
import ./papers { Paper }
import ./verdicts { Matter }

// The paper without what pairing may add to it: another kind to count as, and a cause to stay.
pub spec fn as_read(paper: Paper) -> Paper {
  is_added = paper.hold is some(:contested | :twin | :no_bill | :like_open_bill | :explains_rest)
  Paper {
    ..paper,
    kind: paper.read_as else paper.kind,
    read_as: none,
    hold: if is_added { none } else { paper.hold },
  }
}

// How many of these were read as this paper.
pub spec fn times(papers: [Paper], found: Paper) -> Int {
  papers.count(paper => as_read(paper) == found)
}

pub spec fn times_in(matters: [Matter], found: Paper) -> Int {
  matters.sum(matter => times(matter.papers, found))
}

pub spec fn times_among(groups: [List<Paper>], found: Paper) -> Int {
  groups.sum(group => times(group, found))
}

pub spec fn are_same(papers: [Paper], before: [Paper]) -> Bool {
  every found: Paper { times(papers, found) == times(before, found) }
}

// Each paper is as it was, unless it has been given a cause to stay.
pub spec fn only_held(papers: [Paper], before: [Paper]) -> Bool {
  papers.size == before.size and every at in 0..papers.size { is_only_held(papers[at], before[at]) }
}

pub spec fn is_only_held(paper: Paper, before: Paper) -> Bool {
  paper == Paper { ..before, hold: before.hold else paper.hold }
    and as_read(paper) == as_read(before)
}

pub spec fn includes(papers: [Paper], paper: Paper) -> Bool {
  any other in papers { as_read(other) == as_read(paper) }
}

pub spec fn includes_all(papers: [Paper], some_of: [Paper]) -> Bool {
  every paper in some_of { includes(papers, paper) }
}

pub spec fn are_unpaired(papers: [Paper]) -> Bool {
  every paper in papers { paper.read_as is none }
}

// Papers of money are of one account if they have the same reference, or else folder and title.
pub spec fn account(paper: Paper) -> Account? {
  kind = as_read(paper).kind
  if kind == :policy { return none }
  if paper.references.size > 0 { return :reference(paper.references[0]) }
  if kind != :other or paper.is_unclear { :title(paper.place, paper.title) } else { none }
}

pub spec fn in_one_account(papers: [Paper]) -> Bool {
  every paper in papers {
    account(paper) is not none and account(paper) == account(papers[0])
  }
}

pub spec fn has_amount_of(papers: [Paper], kind: Kind, echo: Paper) -> Bool {
  any paper in papers {
    paper.kind == kind and (echo.amount is none or echo.amount?.cents == paper.amount?.cents)
  }
}

// Whether the second is a payment that the receipt could be for.
pub spec fn confirms(receipt: Paper, paper: Paper) -> Bool {
  as_read(paper).kind == :payment
    and account(paper) == account(receipt)
    and (receipt.amount is none or receipt.amount?.cents == paper.amount?.cents)
}

// Only a reminder or a receipt counts as another kind. A receipt is passed over only if there's a
// payment for it to confirm, and never counts beside one.
pub spec fn counts_fairly(paper: Paper, beside: [Paper], all: [Paper]) -> Bool {
  match (paper.read_as, paper.kind) {
    (none, kind) => kind != :reminder
    (some(:reminder), :bill | :other) => true
    (some(:receipt), :other) => any other in all { confirms(paper, other) }
    (some(:receipt), :payment) => every other in beside { not confirms(paper, other) }
    else => false
  }
}

pub spec fn are_counted(papers: [Paper], all: [Paper]) -> Bool {
  every paper in papers { paper.kind != :receipt and counts_fairly(paper, all, all) }
}

pub spec fn have_no_bill(papers: [Paper]) -> Bool {
  every paper in papers {
    paper.read_as is none and paper.kind is not :bill | :reminder
  }
}

// What holds of the papers of each matter that's made from `all`.
pub spec fn is_well_paired(papers: [Paper], all: [Paper]) -> Bool {
  (papers.size == 1 or in_one_account(papers))
    and every paper in papers { counts_fairly(paper, papers, all) }
    and (have_no_bill(papers) or every paper in papers { paper.kind != :receipt })
}

pub spec fn are_well_paired(matters: [Matter], all: [Paper]) -> Bool {
  every matter in matters { is_well_paired(matter.papers, all) }
}

pub spec fn asks_for_money(paper: Paper) -> Bool { as_read(paper).kind is :bill | :reminder }

pub spec fn has_counted_bill(papers: [Paper]) -> Bool {
  any paper in papers { paper.kind == :bill }
}

pub spec fn ordinal(date: Date) -> Int { (12 * date.year + date.month) * 32 + date.day }

// A bill counts from its first day, and any other paper from its last. A due date plays no part.
pub spec fn day_of(paper: Paper) -> Int {
  stated = paper.own_period else paper.period
  period = stated else return 0
  ordinal(if asks_for_money(paper) { period.first } else { period.last })
}

pub spec fn is_dated_and_clear(paper: Paper) -> Bool {
  paper.period is not none and as_read(paper).hold is none | some(:kept) and not paper.is_unclear
}

pub spec fn precedes(paper: Paper, papers: [Paper]) -> Bool {
  has_counted_bill(papers) and every bill in papers {
    if bill.kind == :bill { day_of(paper) < day_of(bill) }
  }
}

pub spec fn is_next_bill(bill: Paper, papers: [Paper]) -> Bool {
  asks_for_money(bill) and every paper in papers {
    day_of(paper) < day_of(bill) or (day_of(paper) == day_of(bill) and asks_for_money(paper))
  }
}

pub spec fn follows_next_bill(paper: Paper, papers: [Paper], all: [Paper]) -> Bool {
  any bill in all {
    account(bill) == account(paper) and is_next_bill(bill, papers) and day_of(bill) <= day_of(paper)
  }
}

// A paper of the same account is only left out of these if it's dated and clear, and is itself a
// bill, or comes before their bills, or comes after the next one.
pub spec fn may_leave_out(papers: [Paper], other: Paper, all: [Paper]) -> Bool {
  is_dated_and_clear(other)
    and (asks_for_money(other) or precedes(other, papers) or follows_next_bill(other, papers, all))
}

pub spec fn lacks_nothing(papers: [Paper], all: [Paper]) -> Bool {
  papers.size > 0 and every other in all {
    if account(other) == account(papers[0]) {
      includes(papers, other) or may_leave_out(papers, other, all)
    }
  }
}

pub spec fn precede_bills(papers: [Paper], all: [Paper]) -> Bool {
  every paper in papers {
    every bill in all {
      if as_read(bill).kind == :bill and account(bill) == account(paper) {
        day_of(paper) < day_of(bill)
      }
    }
  }
}

// A bill is judged with all that followed it, up to the next bill. A paper is only judged without a
// bill if it comes before all of those in its account.
pub spec fn is_well_placed(papers: [Paper], all: [Paper]) -> Bool {
  if has_counted_bill(papers) { lacks_nothing(papers, all) } else { precede_bills(papers, all) }
}

pub spec fn are_well_placed(matters: [Matter], all: [Paper]) -> Bool {
  every matter in matters { is_well_placed(matter.papers, all) }
}

pub spec fn is_run_of(run: [Paper], members: [Paper]) -> Bool {
  lacks_nothing(run, members) and is_well_placed(run, members)
}

pub spec fn is_whole_account(members: [Paper], all: [Paper]) -> Bool {
  members.size > 0
    and in_one_account(members)
    and includes_all(all, members)
    and every paper in all {
      if account(paper) == account(members[0]) { includes(members, paper) }
    }
}

// Where a paper stands in its account, by the kind that it counts as. Bills come first on a day.
pub spec fn rank(paper: Paper) -> Int {
  stated = paper.own_period else paper.period
  period = stated else return 0
  if paper.kind == :bill { 2 * ordinal(period.first) } else { 2 * ordinal(period.last) + 1 }
}

pub spec fn is_ranked(paper: Paper) -> Bool {
  is_dated_and_clear(paper)
    and (if paper.kind == :bill { asks_for_money(paper) })
    and (if as_read(paper).kind == :bill { paper.kind == :bill })
}

pub spec fn are_in_order(papers: [Paper]) -> Bool {
  every i in 0..papers.size {
    every j in i..papers.size { rank(papers[i]) <= rank(papers[j]) }
  }
}

// Whether this is a reminder that counts for nothing, and that nothing keeps.
pub spec fn is_passed_over(paper: Paper) -> Bool {
  paper.read_as == :reminder
    and paper.kind != :bill
    and paper.hold is none
    and paper.period is not none
}

pub spec fn is_reminder_of(reminder: Paper, bill: Paper) -> Bool {
  bill.kind == :bill
    and account(bill) == account(reminder)
    and (reminder.amount is none or reminder.amount?.cents == bill.amount?.cents)
    and reminder.period is some(sent)
    and bill.period is some(issued)
    and time.days_between(sent.last, issued.first) <= 7
}

pub spec fn has_bill_for(papers: [Paper], reminder: Paper) -> Bool {
  any bill in papers { is_reminder_of(reminder, bill) }
}

pub spec fn repeat_bills(papers: [Paper]) -> Bool {
  every paper in papers {
    if is_passed_over(paper) { has_bill_for(papers, paper) }
  }
}

pub spec fn runs_repeat_bills(runs: [List<Paper>]) -> Bool {
  every run in runs {
    every paper in run {
      if is_passed_over(paper) {
        any other in runs { has_bill_for(other, paper) }
      }
    }
  }
}

// A reminder is only passed over if a paper of its account and amount counts as a bill, and is
// dated at most a week after it.
pub spec fn reminders_repeat_bills(matters: [Matter]) -> Bool {
  every matter in matters {
    every paper in matter.papers {
      if is_passed_over(paper) {
        any other in matters { has_bill_for(other.papers, paper) }
      }
    }
  }
}

pub proof fn still_repeat_bills(first: [Matter], second: [Matter]) {
  require reminders_repeat_bills(first), reminders_repeat_bills(second)
  claim reminders_repeat_bills(first + second)
}

pub proof fn held_repeat_bills(papers: [Paper], before: [Paper]) {
  require only_held(papers, before), repeat_bills(before)
  claim repeat_bills(papers)
}

pub proof fn rank_and_day(paper: Paper) {
  require is_ranked(paper)
  claim if paper.kind == :bill {
    rank(paper) == 2 * day_of(paper)
  } else {
    rank(paper) >= 2 * day_of(paper) + 1
  }

  claim if not asks_for_money(paper) { rank(paper) == 2 * day_of(paper) + 1 }
}

pub proof fn slice_is_run(members: [Paper], from: Int, to: Int) {
  require 0 <= from < to <= members.size
  require are_in_order(members),
    in_one_account(members),
    every paper in members { is_ranked(paper) }
  require from == 0 or members[from].kind == :bill
  require to == members.size or members[to].kind == :bill
  claim is_run_of(members[from..to], members)

  run = members[from..to]
  prove every paper in members {
    (if paper.kind == :bill {
      rank(paper) == 2 * day_of(paper)
    } else {
      rank(paper) >= 2 * day_of(paper) + 1
    }) and (if not asks_for_money(paper) { rank(paper) == 2 * day_of(paper) + 1 })
  } by {
    rank_and_day(paper)
  }

  prove every at in 0..from { asks_for_money(members[at]) or precedes(members[at], run) } by {
    prove run[0] == members[from]
  }

  prove every at in from..to { includes(run, members[at]) } by {
    prove run[at - from] == members[at]
  }

  if to < members.size {
    prove is_next_bill(members[to], run)
    prove every at in to..members.size {
      asks_for_money(members[at]) or follows_next_bill(members[at], run, members)
    }
  }

  prove lacks_nothing(run, members)
}

// The same papers, in another order or with other holds, have the same runs.
pub proof fn run_of_same(run: [Paper], members: [Paper], before: [Paper]) {
  require is_run_of(run, members), includes_all(members, before), includes_all(before, members)
  claim is_run_of(run, before)
}

pub proof fn placed_among_same(papers: [Paper], members: [Paper], before: [Paper]) {
  require is_well_placed(papers, members),
    includes_all(members, before),
    includes_all(before, members)
  claim is_well_placed(papers, before)
}

proof fn left_out_among_more(papers: [Paper], other: Paper, some_of: [Paper], all: [Paper]) {
  require includes_all(all, some_of)
  claim every same: Paper {
    if as_read(same) == as_read(other) and may_leave_out(papers, other, some_of) {
      may_leave_out(papers, same, all)
    }
  }
}

pub proof fn placed_among_all(papers: [Paper], members: [Paper], all: [Paper]) {
  require is_well_placed(papers, members),
    includes_all(members, papers),
    is_whole_account(members, all)
  claim is_well_placed(papers, all)

  prove every paper in papers { account(paper) == account(members[0]) }
  prove every other in members {
    every same in all {
      if as_read(same) == as_read(other) and may_leave_out(papers, other, members) {
        may_leave_out(papers, same, all)
      }
    }
  } by {
    left_out_among_more(papers, other, members, all)
  }
}

// What's made of an account's start lacks nothing of the rest either.
pub proof fn placed_among_later(papers: [Paper], start: [Paper], members: [Paper]) {
  require is_well_placed(papers, start), includes_all(start, papers), includes_all(members, start)
  require is_run_of(start, members), not has_counted_bill(start), in_one_account(start)
  claim is_well_placed(papers, members)

  prove every paper in papers { account(paper) == account(start[0]) }
  prove every other in start {
    every same in members {
      if as_read(same) == as_read(other) and may_leave_out(papers, other, start) {
        may_leave_out(papers, same, members)
      }
    }
  } by {
    left_out_among_more(papers, other, start, members)
  }

  prove every bill in members {
    if is_next_bill(bill, start) { is_next_bill(bill, papers) }
  }

  prove every other in members {
    if may_leave_out(start, other, members) { may_leave_out(papers, other, members) }
  }
}

pub proof fn some_precede_bills(some_of: [Paper], papers: [Paper], all: [Paper]) {
  require precede_bills(papers, all), includes_all(papers, some_of)
  claim precede_bills(some_of, all)
}

pub proof fn same_include(papers: [Paper], before: [Paper]) {
  require every found: Paper { times(papers, found) <= times(before, found) }
  claim includes_all(before, papers)

  prove every paper in papers { includes(before, paper) } by {
    prove times(papers, as_read(paper)) > 0
  }
}

pub proof fn paired_among_more(matters: [Matter], some_of: [Paper], all: [Paper]) {
  require are_well_paired(matters, some_of), includes_all(all, some_of)
  claim are_well_paired(matters, all)
}

pub proof fn pointwise(papers: [Paper], before: [Paper]) {
  require papers.size == before.size
  require every at in 0..papers.size { as_read(papers[at]) == as_read(before[at]) }
  claim are_same(papers, before)
}

pub proof fn unbilled_are_placed(
  matters: [Matter],
  early: [List<Paper>],
  loose: [Paper],
  all: [Paper],
) {
  require every found: Paper {
    times_in(matters, found) == times_among(early, found) + times(loose, found)
  }

  require precede_bills(loose, all), every run in early { precede_bills(run, all) }
  require every matter in matters { have_no_bill(matter.papers) }
  claim are_well_placed(matters, all)

  prove every matter in matters {
    every paper in matter.papers {
      includes(loose, paper) or any run in early { includes(run, paper) }
    }
  } by {
    prove times(matter.papers, as_read(paper)) > 0
    prove times_in(matters, as_read(paper)) > 0
  }
}

pub proof fn held_matters_repeat_bills(matters: [Matter], before: [Matter]) {
  require matters.size == before.size, reminders_repeat_bills(before)
  require every at, matter in matters { only_held(matter.papers, before[at].papers) }
  claim reminders_repeat_bills(matters)

  prove every at in 0..matters.size {
    every paper: Paper {
      if has_bill_for(before[at].papers, paper) { has_bill_for(matters[at].papers, paper) }
    }
  }

  prove every at in 0..matters.size {
    every paper in matters[at].papers {
      if is_passed_over(paper) { before[at].papers.has(paper) }
    }
  }
}

pub proof fn split_repeat_bills(runs: [List<Paper>], members: [Paper]) {
  require repeat_bills(members)
  require every run in runs {
    every paper in run { members.has(paper) }
  }

  require every paper in members {
    any run in runs { run.has(paper) }
  }

  claim runs_repeat_bills(runs)
}
