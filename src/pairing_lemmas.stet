// Steps in the proofs about pairing. What's proved is in the claims of `gather`.
part of matters

proof fn still_repeat_bills(first: [Matter], second: [Matter]) {
  require reminders_repeat_bills(first), reminders_repeat_bills(second)
  claim reminders_repeat_bills(first + second)
}

proof fn held_repeat_bills(papers: [Paper], before: [Paper]) {
  require only_held(papers, before), repeat_bills(before)
  claim repeat_bills(papers)
}

proof fn sorted_repeat_bills(papers: [Paper], before: [Paper]) {
  require repeat_bills(before)
  require every paper in papers { before.has(paper) }, every paper in before { papers.has(paper) }
  claim repeat_bills(papers)
}

proof fn slice_is_run(members: [Paper], from: Int, to: Int) {
  require 0 <= from < to <= members.size
  require are_in_order(members),
    in_one_account(members),
    every paper in members { is_ranked(paper) }
  require none_are_noted(members)
  require from == 0 or members[from].kind == :bill
  require to == members.size or members[to].kind == :bill
  claim is_run_of(members[from..to], members)

  run = members[from..to]
  prove every paper in members {
    (if paper.kind == :bill {
      rank(paper) == 2 * day_of(paper)
    } else {
      rank(paper) >= 2 * day_of(paper) + 1
    }) and (if not asks_for_money(paper) { rank(paper) == 2 * day_of(paper) + 1 })
  }

  if to < members.size { prove is_next_bill(members[to], run) }
}

// The same papers, in another order or with other holds, have the same runs.
proof fn run_of_same(run: [Paper], members: [Paper], before: [Paper]) {
  require is_run_of(run, members), includes_all(members, before), includes_all(before, members)
  claim is_run_of(run, before)
}

proof fn placed_among_same(papers: [Paper], members: [Paper], before: [Paper]) {
  require is_well_placed(papers, members),
    includes_all(members, before),
    includes_all(before, members)
  claim is_well_placed(papers, before)
}

proof fn left_out_among_more(papers: [Paper], other: Paper, some_of: [Paper], all: [Paper]) {
  require includes_all(all, some_of)
  claim every same: Paper {
    if as_read(same) == as_read(other) and may_leave_out(papers, other, some_of) {
      may_leave_out(papers, same, all)
    }
  }
}

proof fn placed_among_all(papers: [Paper], members: [Paper], all: [Paper]) {
  require is_well_placed(papers, members),
    includes_all(members, papers),
    is_whole_account(members, all)
  claim is_well_placed(papers, all)

  prove every other in members {
    every same in all {
      if as_read(same) == as_read(other) and may_leave_out(papers, other, members) {
        may_leave_out(papers, same, all)
      }
    }
  } by {
    left_out_among_more(papers, other, members, all)
  }
}

// What's made of an account's start lacks nothing of the rest either.
proof fn placed_among_later(papers: [Paper], start: [Paper], members: [Paper]) {
  require is_well_placed(papers, start), includes_all(start, papers), includes_all(members, start)
  require is_run_of(start, members), not has_counted_bill(start), in_one_account(start)
  claim is_well_placed(papers, members)

  prove every paper in papers { account(paper) == account(start[0]) }
  prove every other in start {
    every same in members {
      if as_read(same) == as_read(other) and may_leave_out(papers, other, start) {
        may_leave_out(papers, same, members)
      }
    }
  } by {
    left_out_among_more(papers, other, start, members)
  }

  prove every bill in members {
    if is_next_bill(bill, start) { is_next_bill(bill, papers) }
  }

  prove every other in members {
    if may_leave_out(start, other, members) { may_leave_out(papers, other, members) }
  }
}

proof fn some_precede_bills(some_of: [Paper], papers: [Paper], all: [Paper]) {
  require precede_bills(papers, all), includes_all(papers, some_of)
  claim precede_bills(some_of, all)
}

proof fn same_include(papers: [Paper], before: [Paper]) {
  require every found: Paper { times(papers, found) <= times(before, found) }
  claim includes_all(before, papers)
}

proof fn paired_among_more(matters: [Matter], some_of: [Paper], all: [Paper]) {
  require are_well_paired(matters, some_of), includes_all(all, some_of)
  claim are_well_paired(matters, all)
}

proof fn pointwise(papers: [Paper], before: [Paper]) {
  require papers.size == before.size
  require every at in 0..papers.size { as_read(papers[at]) == as_read(before[at]) }
  claim are_same(papers, before)
}

proof fn unbilled_are_placed(
  matters: [Matter],
  early: [List<Paper>],
  loose: [Paper],
  all: [Paper],
) {
  require every found: Paper {
    times_in(matters, found) == times_among(early, found) + times(loose, found)
  }

  require precede_bills(loose, all), every run in early { precede_bills(run, all) }
  require every matter in matters { have_no_bill(matter.papers) }
  claim are_well_placed(matters, all)

  prove every matter in matters {
    every paper in matter.papers {
      includes(loose, paper) or any run in early { includes(run, paper) }
    }
  }
}

pub proof fn held_matters_repeat_bills(matters: [Matter], before: [Matter]) {
  require matters.size == before.size, reminders_repeat_bills(before)
  require every at, matter in matters { only_held(matter.papers, before[at].papers) }
  claim reminders_repeat_bills(matters)

  prove every at in 0..matters.size {
    every paper: Paper {
      if has_bill_for(before[at].papers, paper) { has_bill_for(matters[at].papers, paper) }
    }
  }
}

pub proof fn doubts_stay_held(
  matters: [Matter],
  before: [Matter],
  all: [Paper],
  filed: FiledMoney,
) {
  require matters.size == before.size, doubts_are_held(before, all, filed)
  require every at, matter in matters { only_held(matter.papers, before[at].papers) }
  claim doubts_are_held(matters, all, filed)

  prove every at, matter in matters {
    has_counted_bill(matter.papers) == has_counted_bill(before[at].papers)
      and every paper in matter.papers {
        if paper.hold is none { before[at].papers.has(paper) }
      }
  }
}

proof fn split_repeat_bills(runs: [List<Paper>], members: [Paper]) {
  require repeat_bills(members)
  require every run in runs {
    every paper in run { members.has(paper) }
  }

  require every paper in members {
    any run in runs { run.has(paper) }
  }

  claim runs_repeat_bills(runs)
}

proof fn held_run_is_fair(papers: [Paper], run: [Paper], members: [Paper]) {
  require only_held(papers, run), is_fair_run(run, members)
  claim is_fair_run(papers, members)
}

proof fn held_runs_repeat_bills(matters: [Matter], runs: [List<Paper>]) {
  require matters.size == runs.size, runs_repeat_bills(runs)
  require every at, matter in matters { only_held(matter.papers, runs[at]) }
  claim reminders_repeat_bills(matters)

  prove every at in 0..matters.size {
    every paper: Paper {
      if has_bill_for(runs[at], paper) { has_bill_for(matters[at].papers, paper) }
    }
  }
}

proof fn held_in_one_account(papers: [Paper], before: [Paper]) {
  require only_held(papers, before), in_one_account(before)
  claim in_one_account(papers)
}

proof fn held_stay_paired(papers: [Paper], before: [Paper], all: [Paper]) {
  require are_counted(before, all), includes_all(all, before), in_one_account(before)
  require every paper in papers {
    any other in before { is_only_held(paper, other) }
  }

  claim is_well_paired(papers, all)
}

proof fn held_stay_placed(papers: [Paper], before: [Paper]) {
  require only_held(papers, before)
  claim every all: List<Paper> {
    if is_fairly_placed(before, all) { is_fairly_placed(papers, all) }
  }

  prove has_counted_bill(papers) == has_counted_bill(before)
  prove if is_paid_alone(before) { is_paid_alone(papers) }
  prove every other: Paper {
    (if includes(before, other) { includes(papers, other) })
      and (if precedes(other, before) { precedes(other, papers) })
      and (if is_next_bill(other, before) { is_next_bill(other, papers) })
  }
}

proof fn some_in_one_account(some_of: [Paper], papers: [Paper]) {
  require in_one_account(papers)
  require every paper in some_of {
    any other in papers { is_only_held(paper, other) }
  }

  claim in_one_account(some_of)
}
