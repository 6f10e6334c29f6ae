// Steps in the proofs about the money that a note tells of, and the terms that only they use.
part of matters

// Each paper is as it was, unless it has been passed over for a line.
spec fn only_noted(papers: [Paper], before: [Paper]) -> Bool {
  papers.size == before.size and every at in 0..papers.size {
    papers[at] == before[at]
      or (is_noted_as(papers[at], before[at]) and has_line_for(before, before[at]))
  }
}

spec fn is_noted_as(paper: Paper, before: Paper) -> Bool {
  paper.noted_on is not none
    and paper == Paper {
      ..before,
      kind: :other,
      read_as: before.read_as else before.kind,
      noted_on: paper.noted_on,
    }
}

spec fn days_apart(paper: Paper, line: Line) -> Int {
  (from, to) = may_be_dated(paper) else return 0
  max(0, max(time.days_between(line.day, from), time.days_between(to, line.day)))
}

spec fn lists_slots(by_day: SlotsByDay, slots: [Slot]) -> Bool {
  every _, alike in by_day {
    every at in alike { at < slots.size }
  }
    and every at, slot in slots {
      by_day.get((slot.line.kind, slot.line.amount.cents, slot.line.day.day_number()))
          is some(alike)
        and alike.has(at)
    }
}

spec fn is_matching(found: [Size?], papers: [Paper], slots: [Slot]) -> Bool {
  found.size == papers.size and every at, paper in papers {
    if found[at] is some(slot) { slot < slots.size and is_same_money(paper, slots[slot].line) }
  }
}

spec fn is_filled(slot: Int, found: [Size?], papers: [Paper]) -> Bool {
  any at in 0..min(found.size, papers.size) {
    found[at] is some(own) and own == slot and papers[at].read_as != :receipt
  }
}

spec fn are_filled(is_full: [Bool], found: [Size?], papers: [Paper]) -> Bool {
  every slot in 0..is_full.size {
    if is_full[slot] { is_filled(slot, found, papers) }
  }
}

// No line that's this close can take the paper.
spec fn has_none_within(distance: Int, paper: Paper, slots: [Slot], is_full: [Bool]) -> Bool {
  every at in 0..min(slots.size, is_full.size) {
    if is_same_money(paper, slots[at].line) and days_apart(paper, slots[at].line) <= distance {
      paper.read_as != :receipt and is_full[at]
    }
  }
}

spec fn are_ranked(papers: [Paper]) -> Bool {
  every paper in papers {
    is_ranked(paper)
      and (if paper.noted_on is not none { paper.kind == :other and has_line_for(papers, paper) })
  }
}

spec fn is_noted(paper: Paper) -> Bool {
  paper.noted_on is not none and paper.kind == :other and paper.read_as != :reminder
}

spec fn adds_noted(run: [Paper], before: [Paper]) -> Bool {
  run.size >= before.size and every at, paper in run {
    if at < before.size {
      paper == before[at]
    } else {
      is_noted(paper) and has_counted_bill(before)
    }
  }
}

proof fn lines_among_more(some_of: [Paper], all: [Paper]) {
  require includes_all(all, some_of)
  claim every paper: Paper {
    if has_line_for(some_of, paper) { has_line_for(all, paper) }
  }
}

proof fn noted_are_counted(papers: [Paper], before: [Paper], all: [Paper]) {
  require only_noted(papers, before), are_counted(before, all), are_same(before, all)
  require in_one_account(before)
  claim are_counted(papers, all) and are_same(papers, all) and in_one_account(papers)

  pointwise(papers, before)
  same_include(before, all)
}

proof fn held_stay_ranked(papers: [Paper], before: [Paper]) {
  require only_held(papers, before), are_ranked(before)
  require in_one_account(before), repeat_bills(before)
  claim are_ranked(papers)
  claim in_one_account(papers) and repeat_bills(papers)

  held_repeat_bills(papers, before)
}

// A run takes in what its bills' lines have taken.
proof fn run_with_noted(run: [Paper], before: [Paper], unnoted: [Paper], members: [Paper]) {
  require is_run_of(before, unnoted), adds_noted(run, before), are_ranked(members)
  require every paper in unnoted { members.has(paper) }
  require every paper in members { unnoted.has(paper) or paper.noted_on is not none }
  claim is_run_of(run, members)

  prove every other: Paper {
    (if precedes(other, before) { precedes(other, run) })
      and (if is_next_bill(other, before) { is_next_bill(other, run) })
  }

  prove every other in unnoted {
    if may_leave_out(before, other, unnoted) { may_leave_out(run, other, members) }
  }
}

proof fn noted_runs_repeat_bills(runs: [List<Paper>], before: [List<Paper>]) {
  require runs.size == before.size, runs_repeat_bills(before)
  require every at, run in runs { adds_noted(run, before[at]) }
  claim runs_repeat_bills(runs)
}
