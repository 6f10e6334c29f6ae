// Steps in the proofs about setting bills apart, and the terms that only they use.
part of matters

spec fn is_divisible(run: [Paper]) -> Bool {
  every paper in run {
    is_dated_and_clear(paper)
      and paper.kind != :refund
      and (if paper.kind == :bill { paper.amount is not none })
  }
}

spec fn is_repeat(paper: Paper) -> Bool {
  paper.kind == :other
    and (paper.noted_on is not none or paper.read_as is some(:reminder | :receipt))
}

// Whether the paper may be set apart with some bill of the run.
spec fn may_follow_bill(paper: Paper, run: [Paper]) -> Bool {
  paper.kind == :bill
    or is_repeat(paper)
    or (paper.kind == :payment
      and any bill in run { bill.kind == :bill and pays_rest_of(paper, bill) })
}

spec fn is_share_of(part: [Paper], run: [Paper]) -> Bool {
  has_counted_bill(part)
    and every paper in part { run.has(paper) }
    and (is_paid_alone(part)
      or every paper in run { part.has(paper) or may_follow_bill(paper, run) })
}

spec fn is_part_of(part: [Paper], run: [Paper]) -> Bool {
  part == run or (is_divisible(run) and is_share_of(part, run))
}

spec fn are_parts_of(parts: [Matter], matters: [Matter]) -> Bool {
  every part in parts {
    any matter in matters { is_part_of(part.papers, matter.papers) }
  }
    and every matter in matters {
      every paper in matter.papers {
        any part in parts { part.papers.has(paper) }
      }
    }
}

// `owners` has the files of the bill that each paper so far is, pays or repeats.
spec fn are_owners(owners: [List<Text>?], run: [Paper], paid: [Paper]) -> Bool {
  owners.size <= run.size
    and every at, owner in owners {
      (if run[at].kind == :bill { owner == run[at].files })
        and (owner is none or may_follow_bill(run[at], run))
    }
    and every bill in paid {
      run.has(bill)
        and bill.kind == :bill
        and ((bill.lines.size > 0 and left_to_pay(bill) == 0) or any at, owner in owners {
          owner == bill.files and run[at].kind == :payment and pays_rest_of(run[at], bill)
        })
    }
}

spec fn is_dealt(part: [Paper], number: Int, places: [Size], run: [Paper]) -> Bool {
  run.size <= places.size
    and every at, paper in run {
      if places[at] == number { part.has(paper) }
    }
    and every paper in part {
      any at, same in run { places[at] == number and same == paper }
    }
}

spec fn is_paid_place(number: Int, bill: Paper, places: [Size], run: [Paper]) -> Bool {
  places.size == run.size
    and bill.kind == :bill
    and any at, same in run { places[at] == number and same == bill }
    and every at, other in run {
      if places[at] == number and other.kind == :bill { other.files == bill.files }
    }
    and ((bill.lines.size > 0 and left_to_pay(bill) == 0) or any at, payment in run {
      places[at] == number and payment.kind == :payment and pays_rest_of(payment, bill)
    })
}

spec fn is_place(number: Int, places: [Size], run: [Paper]) -> Bool {
  places.size == run.size
    and (any bill in run { is_paid_place(number, bill, places, run) }
      or (any at, bill in run { places[at] == number and bill.kind == :bill }
        and every at, paper in run { places[at] == number or may_follow_bill(paper, run) }))
}

proof fn placed_is_share(part: [Paper], number: Int, places: [Size], run: [Paper]) {
  require is_dealt(part, number, places, run), is_place(number, places, run)
  claim is_share_of(part, run)
}

proof fn parted_alike(part: [Paper], paper: Paper, same: Paper, all: [Paper]) {
  claim if as_read(same) == as_read(paper) {
    (if may_leave_out(part, paper, all) { may_leave_out(part, same, all) })
      and (if may_part_with(part, paper, all) { may_part_with(part, same, all) })
  }
}

proof fn part_is_fair(part: [Paper], run: [Paper], all: [Paper]) {
  require is_part_of(part, run), includes_all(all, run)
  require is_well_paired(run, all), is_well_placed(run, all)
  claim is_well_paired(part, all) and is_fairly_placed(part, all)

  if part != run {
    prove has_counted_bill(run) and account(part[0]) == account(run[0])

    prove every other in all {
      if may_leave_out(run, other, all) { may_leave_out(part, other, all) }
    }

    prove every paper in run {
      if may_follow_bill(paper, run) {
        asks_for_money(paper) or has_line_for(all, paper) or may_go_along(paper, all)
      }
    }

    prove every paper in run {
      part.has(paper) or may_leave_out(part, paper, all) or may_part_with(part, paper, all)
    }

    prove every paper in run {
      every other in all {
        if as_read(other) == as_read(paper) {
          includes(part, other)
            or may_leave_out(part, other, all)
            or may_part_with(part, other, all)
        }
      }
    } by {
      parted_alike(part, paper, other, all)
    }

    prove is_fair_part(part, all)
  }
}

proof fn parts_are_fair(parts: [Matter], matters: [Matter], all: [Paper]) {
  require are_parts_of(parts, matters), are_well_paired(matters, all), are_well_placed(matters, all)
  require every matter in matters { includes_all(all, matter.papers) }
  claim are_well_paired(parts, all) and are_fairly_placed(parts, all)

  prove every part in parts {
    every matter in matters {
      if is_part_of(part.papers, matter.papers) {
        is_well_paired(part.papers, all) and is_fairly_placed(part.papers, all)
      }
    }
  } by {
    if is_part_of(part.papers, matter.papers) { part_is_fair(part.papers, matter.papers, all) }
  }
}

proof fn parts_keep_holds(
  parts: [Matter],
  matters: [Matter],
  bounces: Bounces,
  archived: FiledIndex,
) {
  require are_parts_of(parts, matters)
  require reminders_repeat_bills(matters), all_doubts_held(matters, bounces, archived)
  claim reminders_repeat_bills(parts) and all_doubts_held(parts, bounces, archived)

  prove every part in parts {
    any matter in matters {
      every paper in part.papers { matter.papers.has(paper) }
    }
  }
}
