// A bill's note may tell of money whose payment, receipt or credit is filed too. Such a paper goes
// with that bill, and pays nothing more.
part of matters

// A paper is dated this close to its line, either way.
const days_from_a_line = 14

// `is_taken` says that it has its one payment or credit.
type Slot { line: Line, bill: List<Text>, is_taken: Bool = false }

// An account's lines, by their kind, their amount and the number of their day.
type Slots = Map<(Kind, Cents, Int), List<Slot>>

// The closest pairs come first, then the earlier.
fn count_noted(edit members: [Paper]) {
  var slots = slots_among(members)
  if slots.is_empty() { return }
  in_order = positions_by_date(members)
  for distance in 0..=days_from_a_line {
    for at in in_order {
      if members[at].noted_on is none
          and take_line(edit slots, members[at], distance) is some(bill) {
        members[at].count_as_noted(bill)
      }
    }
  }
}

fn positions_by_date(members: [Paper]) -> List<Size> {
  List
    .filled_by(members.size, at => Size(at))
    .sorted_by(at => (members[at].own_days()?.first.day_number() else 0, members[at].files))
}

fn slots_among(members: [Paper]) -> Slots {
  var slots: Slots = Map()
  if members.all(paper => paper.lines.is_empty()) { return slots }
  for at in positions_by_date(members) {
    for line in members[at].lines {
      key = (line.kind, line.amount.cents, Int(line.day.day_number()))
      slots.get_or_insert(key, []).push(Slot { line, bill: members[at].files })
    }
  }

  slots
}

// Finds the paper a line that's just this far from it, and returns the files of that line's bill.
fn take_line(edit slots: Slots, paper: Paper, distance: Int) -> List<Text>? {
  (kind, amount, days) = (try line_kind(paper), try paper.amount, try paper.own_days())
  is_receipt = paper.read_as == :receipt
  for day in days_at(distance, days) {
    edit alike = slots.get((kind, amount.cents, day)) else continue
    at = alike.find_where(
      slot => (is_receipt or not slot.is_taken) and slot.line.amount.matches(amount)
    ) else continue
    if not is_receipt { alike[at].is_taken = true }
    return alike[at].bill
  }

  none
}

// The kind of line that may tell of this paper's money.
fn line_kind(paper: Paper) -> Kind? {
  match paper.read_as else paper.kind {
    :payment | :receipt => :payment
    :credit => :credit
    else => none
  }
}

// The numbers of the days that are just this far from the nearest of these.
fn days_at(distance: Int, days: Period) -> List<Int> {
  (first, last) = (Int(days.first.day_number()), Int(days.last.day_number()))
  if distance > 0 { return [first - distance, last + distance] }
  List.filled_by(last - first + 1, at => first + at)
}

// Divides an account that's all dated and clear. What a line has taken goes by its bill's date.
fn in_runs_with_noted(take members: List<Paper>) -> List<List<Paper>> {
  noted = members.filter(paper => paper.noted_on is not none)
  if noted.is_empty() { return in_runs(members) }
  hold_parted_twins(edit members, Set.of(noted.map(paper => paper.amount?.cents)))

  var runs = in_runs(members.filter(paper => paper.noted_on is none))
  positions = runs_of_bills(runs)
  for paper in take members {
    bill = paper.noted_on else continue
    at = positions.get(bill) else panic("a line is on a bill of its account")
    runs[at].push(paper)
  }

  runs
}

fn runs_of_bills(runs: [List<Paper>]) -> Map<List<Text>, Size> {
  var positions = Map<List<Text>, Size>()
  for at, run in runs {
    for paper in run {
      if paper.kind is :bill { positions[paper.files] = at }
    }
  }

  positions
}

// A line can take one of two twins to another matter, so the first must stay for a cause of its
// own.
fn hold_parted_twins(edit members: [Paper], noted_amounts: Set<Cents?>) {
  var counts = Map<Likeness, Int>()
  for paper in members {
    if may_be_twin(paper) { counts.increment(Likeness.of(paper)) }
  }

  for edit paper in members {
    if not may_be_twin(paper) or not noted_amounts.has(paper.amount?.cents) { continue }
    has_twin = counts.get(Likeness.of(paper)) != 1
      or (with_month_for_day(paper) is some(in_month) and counts.has(in_month))
    if has_twin { paper.add_hold(:twin) }
  }
}
