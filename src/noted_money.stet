// A bill's note may tell of money whose payment, receipt or credit is filed too. Such a paper goes
// with that bill, and pays nothing more.
part of matters

// A paper is dated this close to its line, either way.
const days_from_a_line = 14

// A line, and the files of its bill.
type Slot { line: Line, bill: List<Text> }

// The positions of an account's slots, by their kind, their amount and the number of their day.
type SlotsByDay = Map<(Kind, Cents, Int), List<Size>>

fn count_noted(edit members: [Paper]) {
  proved require in_one_account(members) and none_are_noted(members)
  proved require every paper in members {
    paper.kind != :receipt and (if paper.kind == :bill { asks_for_money(paper) })
  }

  claim only_noted(members, old members)
  claim has_counted_bill(members) or none_are_noted(members)

  // No money counts beside its line, unless that line has taken another payment or credit.
  claim every paper in members {
    every bill in members {
      every line in bill.lines {
        if bill.kind == :bill and paper.noted_on is none and is_same_money(paper, line) {
          paper.read_as != :receipt and has_taken(bill.files, line, members)
        }
      }
    }
  }

  if not members.any(paper => paper.kind is :bill and not paper.lines.is_empty()) { return }
  slots = slots_among(members)
  found = match_lines(members, slots)

  // This step keeps the proof quick.
  prove every at, paper in members {
    if found[at] is not none { has_line_for(members, paper) }
  }

  for at in 0..members.size {
    invariant members.size == (old members).size and every other, before in old members {
      if other < at and found[other] is some(slot) {
        is_noted_as(members[other], before) and members[other].noted_on == slots[slot].bill
      } else {
        members[other] == before
      }
    }

    if found[at] is some(slot) { members[at].count_as_noted(slots[slot].bill) }
  }

  prove every at, slot in slots {
    if is_filled(at, found, old members) { has_taken(slot.bill, slot.line, members) }
  }

  prove every bill in members {
    every line in bill.lines { slots.has(Slot { line, bill: bill.files }) }
  }
}

fn positions_by_date(members: [Paper]) -> List<Size> {
  claim every at: Size { result.has(at) == (at < members.size) }

  List
    .filled_by(members.size, at => Size(at))
    .sorted_by(at => (members[at].possible_days()?.first.day_number() else 0, members[at].files))
}

fn slots_among(members: [Paper]) -> List<Slot> {
  claim every slot: Slot {
    result.has(slot)
      == any bill in members { bill.files == slot.bill and bill.lines.has(slot.line) }
  }

  positions_by_date(members)
    .flat_map(at => members[at].lines.map(line => Slot { line, bill: members[at].files }))
}

// Returns the position of each paper's slot. The closest pairs come first, then the earlier.
fn match_lines(members: [Paper], slots: [Slot]) -> List<Size?> {
  claim is_matching(result, members, slots)
  claim every at in 0..members.size {
    every slot in 0..slots.size {
      if result[at] is none and is_same_money(members[at], slots[slot].line) {
        members[at].read_as != :receipt and is_filled(slot, result, members)
      }
    }
  }

  by_day = slots_by_day(slots)
  in_order = positions_by_date(members)
  var found: List<Size?> = List.filled(members.size, none), is_full = List.filled(slots.size, false)
  for distance in 0..days_from_a_line + 1 {
    invariant is_matching(found, members, slots) and are_filled(is_full, found, members)
    invariant every at in 0..members.size {
      found[at] is not none or has_none_within(distance - 1, members[at], slots, is_full)
    }

    for done, at in in_order {
      invariant every other in 0..members.size {
        found[other] is not none or has_none_within(distance - 1, members[other], slots, is_full)
      }

      invariant every other in in_order[..done] {
        found[other] is not none or has_none_within(distance, members[other], slots, is_full)
      }

      if found[at] is not none { continue }
      slot = free_slot(members[at], distance, slots, by_day, is_full) else continue
      found[at] = slot
      if members[at].read_as != :receipt { is_full[slot] = true }
    }
  }

  found
}

fn slots_by_day(slots: [Slot]) -> SlotsByDay {
  claim lists_slots(result, slots)

  var by_day: SlotsByDay = Map()
  for at, slot in slots {
    invariant lists_slots(by_day, slots[..at])

    key = (slot.line.kind, slot.line.amount.cents, Int(slot.line.day.day_number()))
    by_day.get_or_insert(key, []).push(at)
  }

  by_day
}

// Finds a line that's just this far from the paper. It takes any receipts, even once it's full.
fn free_slot(
  paper: Paper,
  distance: Size,
  slots: [Slot],
  by_day: SlotsByDay,
  is_full: [Bool],
) -> Size? {
  proved require lists_slots(by_day, slots) and is_full.size == slots.size
  claim if result is some(at) {
    at < slots.size and is_same_money(paper, slots[at].line)
  } else {
    every at in 0..slots.size {
      if is_same_money(paper, slots[at].line) and days_apart(paper, slots[at].line) == distance {
        paper.read_as != :receipt and is_full[at]
      }
    }
  }

  (kind, amount, days) = (try paper.line_kind(), try paper.amount, try paper.possible_days())
  near = days_at(distance, days)
  for done, day in near {
    invariant every at in 0..slots.size {
      if is_same_money(paper, slots[at].line)
          and near[..done].has(slots[at].line.day.day_number()) {
        paper.read_as != :receipt and is_full[at]
      }
    }

    alike = by_day.get((kind, amount.cents, day)) else continue
    for at in alike {
      if (paper.read_as == :receipt or not is_full[at]) and is_near(paper, slots[at].line) {
        return at
      }
    }
  }

  none
}

// Whether the line has the paper's kind and amount, and a day that's close enough.
fn is_near(paper: Paper, line: Line) -> Bool {
  claim result == is_same_money(paper, line)

  (some(amount), some(days)) = (paper.amount, paper.possible_days()) else return false
  paper.line_kind() == line.kind
    and amount.matches(line.amount)
    and time.days_between(days.last, line.day) <= days_from_a_line
    and time.days_between(line.day, days.first) <= days_from_a_line
}

// The numbers of the days that are just this far from the nearest of these.
fn days_at(distance: Int, days: Period) -> List<Int> {
  claim every day: Int {
    if max(0, max(days.first.day_number() - day, day - days.last.day_number())) == distance {
      result.has(day)
    }
  }

  (first, last) = (Int(days.first.day_number()), Int(days.last.day_number()))
  if distance > 0 { return [first - distance, last + distance] }
  List.filled_by(last - first + 1, at => first + at)
}

// Divides an account that's all dated and clear. What a line has taken goes by its bill's date.
fn in_runs_with_noted(take members: List<Paper>) -> List<List<Paper>> {
  require members.any(paper => paper.kind is :bill)
  proved require in_one_account(members) and repeat_bills(members)
  proved require are_ranked(members)
  claim runs_repeat_bills(result)
  claim every run in result { is_run_of(run, old members) }
  claim every found: Paper { times_among(result, found) == times(old members, found) }
  claim every run in result {
    every paper in run {
      any before in old members { is_only_held(paper, before) }
    }
  }

  if members.all(paper => paper.noted_on is none) { return in_runs(members) }
  hold_parted_twins(edit members)
  proof held_stay_ranked(members, old members)
  unnoted = members.filter(paper => paper.noted_on is none)
  noted = members.filter(paper => paper.noted_on is not none)

  prove every paper in unnoted { members.has(paper) }
  prove unnoted.size > 0 and in_one_account(unnoted) and repeat_bills(unnoted)
  spec kept = unnoted
  bare = in_runs(unnoted)
  spec before = bare
  prove every run in before {
    every paper in run {
      any one in members { is_only_held(paper, one) }
    }
  }

  prove every paper in noted { members.has(paper) and is_only_held(paper, paper) }
  runs = with_noted(bare, noted)
  prove every at, run in runs { is_run_of(run, members) } by {
    run_with_noted(run, before[at], kept, members)
  }

  prove every run in runs { is_run_of(run, old members) } by {
    run_of_same(run, members, old members)
  }

  proof noted_runs_repeat_bills(runs, before)
  prove every run in runs {
    every paper in run {
      any one in members { is_only_held(paper, one) }
    }
  }

  runs
}

fn with_noted(take runs: List<List<Paper>>, noted: [Paper]) -> List<List<Paper>> {
  proved require every paper in noted { is_noted(paper) }
  claim result.size == (old runs).size
    and every at, run in result { adds_noted(run, (old runs)[at]) }
  claim every at, run in result {
    every paper in run { (old runs)[at].has(paper) or noted.has(paper) }
  }

  claim every found: Paper {
    times_among(result, found) == times_among(old runs, found) + times(noted, found)
  }

  positions = runs_of_bills(runs)
  for done, paper in noted {
    invariant runs.size == (old runs).size
      and every at, run in runs { adds_noted(run, (old runs)[at]) }
    invariant every at, run in runs {
      every one in run { (old runs)[at].has(one) or noted.has(one) }
    }

    invariant every found: Paper {
      times_among(runs, found) == times_among(old runs, found) + times(noted[..done], found)
    }

    bill = paper.noted_on else panic("a line has taken it")
    runs[positions.get(bill) else panic("a line is on a bill of its account")].push(paper)
  }

  runs
}

fn runs_of_bills(runs: [List<Paper>]) -> Map<List<Text>, Size> {
  claim every _, at in result { at < runs.size and has_counted_bill(runs[at]) }

  var positions = Map<List<Text>, Size>()
  for at, run in runs {
    for paper in run {
      if paper.kind is :bill { positions[paper.files] = at }
    }
  }

  positions
}
