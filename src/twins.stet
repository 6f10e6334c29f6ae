// Money that's filed in two folders mustn't count twice. Only its amount and its dates can tell.
part of matters

// Of any two that may be one, at least one is held.
fn hold_twins(edit members: [Paper]) {
  claim only_held(members, old members) and are_same(members, old members)

  if members.count(paper => paper.twin_kind() is not none) < 2 { return }
  index = index_money(members)
  for at in 0..members.size {
    if has_twin_at(at, members, index, other => takes_blame(at, other, members)) {
      members[at].add_hold(:twin)
    }
  }
}

// A line can take one of two twins to another matter, so each must stay for a cause of its own.
fn hold_parted_twins(edit members: [Paper]) {
  claim only_held(members, old members) and are_same(members, old members)

  index = index_money(members)
  noted_amounts =
    Set.of(members.filter(paper => paper.noted_on is not none).map(paper => paper.amount?.cents))
  for at in 0..members.size {
    if noted_amounts.has(members[at].amount?.cents) and has_twin_at(at, members, index, _ => true) {
      members[at].add_hold(:twin)
    }
  }
}

// Whether the paper at this position has a twin, at a position that passes the test.
fn has_twin_at(at: Size, members: [Paper], index: MoneyIndex, passes: fn(Size) -> Bool) -> Bool {
  paper = members[at]
  paper.twin_kind() is not none and any_candidate(paper, index, other => {
    other != at
      and members[other].twin_kind() == paper.twin_kind()
      and are_dated_alike(paper, members[other])
      and passes(other)
  })
}

// Of two twins, it's the one that names fewer dates beside their day, or else the one that gives
// just the month, or else the second.
fn takes_blame(at: Size, other: Size, members: [Paper]) -> Bool {
  (ours, theirs) = (members[at], members[other])
  if abridges(ours, theirs) != abridges(theirs, ours) { return abridges(ours, theirs) }
  if is_in_month_of(ours, theirs) != is_in_month_of(theirs, ours) {
    return is_in_month_of(theirs, ours)
  }

  other < at
}

// Whether two papers of one account may be copies, by their amounts and dates.
fn look_alike(a: Paper, b: Paper) -> Bool {
  (some(one), some(other)) = (a.amount, b.amount) else return false
  one.matches(other) and are_dated_alike(a, b)
}

fn are_dated_alike(a: Paper, b: Paper) -> Bool {
  a.span == b.span
    or is_in_month_of(a, b)
    or is_in_month_of(b, a)
    or abridges(a, b)
    or abridges(b, a)
}

// Whether the first is of one day, and the second of just that day's month.
fn is_in_month_of(a: Paper, b: Paper) -> Bool {
  (some(day), some(span)) = (a.span, b.span) else return false
  month = day.first.year_month()
  day.first == day.last and span.first == month.first_day() and span.last == month.last_day()
}

// Whether the two name the same day, and the first names no date that the second doesn't.
fn abridges(a: Paper, b: Paper) -> Bool {
  a.named_days.any(day => b.named_days.has(day))
    and a.named_dates.all(date => b.named_dates.has(date))
}
