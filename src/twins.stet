// Money that's filed in two folders mustn't count twice. Only its amount and its dates can tell.
part of matters

// Of any two that may be one, at least one is held.
fn hold_twins(edit members: [Paper]) {
  claim only_held(members, old members) and are_same(members, old members)

  if members.count(paper => paper.twin_kind() is not none) < 2 { return }
  buckets = in_buckets(members)
  for at in 0..members.size {
    if has_twin_at(at, members, buckets, other => takes_blame(at, other, members)) {
      members[at].add_hold(:twin)
    }
  }
}

// A line can take one of two twins to another matter, so each must stay for a cause of its own.
fn hold_parted_twins(edit members: [Paper]) {
  claim only_held(members, old members) and are_same(members, old members)

  buckets = in_buckets(members)
  noted_amounts =
    Set.of(members.filter(paper => paper.noted_on is not none).map(paper => paper.amount?.cents))
  for at in 0..members.size {
    if noted_amounts.has(members[at].amount?.cents)
        and has_twin_at(at, members, buckets, _ => true) {
      members[at].add_hold(:twin)
    }
  }
}

// Whether the paper at this position has a twin, at a position that passes the test.
fn has_twin_at(at: Size, members: [Paper], buckets: Buckets, passes: fn(Size) -> Bool) -> Bool {
  paper = members[at]
  paper.twin_kind() is not none and any_beside(paper, buckets, other => {
    other != at
      and members[other].twin_kind() == paper.twin_kind()
      and are_dated_alike(paper, members[other])
      and passes(other)
  })
}

// Of two twins, it's the one that names fewer dates beside their day, or else the one that gives
// just the month, or else the second.
fn takes_blame(at: Size, other: Size, members: [Paper]) -> Bool {
  (ours, theirs) = (members[at], members[other])
  if abridges(ours, theirs) != abridges(theirs, ours) { return abridges(ours, theirs) }
  if is_in_month_of(ours, theirs) != is_in_month_of(theirs, ours) {
    return is_in_month_of(theirs, ours)
  }

  other < at
}

fn are_dated_alike(a: Paper, b: Paper) -> Bool {
  a.span == b.span
    or is_in_month_of(a, b)
    or is_in_month_of(b, a)
    or abridges(a, b)
    or abridges(b, a)
}

// Whether the first is of one day, and the second of just that day's month.
fn is_in_month_of(a: Paper, b: Paper) -> Bool {
  (some(day), some(span)) = (a.span, b.span) else return false
  month = day.first.year_month()
  day.first == day.last and span.first == month.first_day() and span.last == month.last_day()
}

// Whether the two name the same day, and the first names no date that the second doesn't.
fn abridges(a: Paper, b: Paper) -> Bool {
  a.named_days.any(day => b.named_days.has(day))
    and a.named_dates.all(date => b.named_dates.has(date))
}

// Positions in a list of papers, by account and amount, so that twins are found without comparing
// every pair. A paper is under the months that it spans, under each date that it names, and once
// more under the rarest of those, since thousands may name one day.
type Label = spans(YearMonth?, YearMonth?) | names(Stated) | rarest(Stated)
type Bucket = (Account?, Cents?, Label)
type Buckets = Map<Bucket, List<Size>>

fn bucket_for(paper: Paper, label: Label) -> Bucket {
  (account_of(paper), paper.amount?.cents, label)
}

fn months_spanned(paper: Paper) -> Label {
  :spans(paper.span?.first.year_month(), paper.span?.last.year_month())
}

fn rarest_date(paper: Paper, buckets: Buckets) -> Stated? {
  claim if result is some(date) {
    paper.named_dates.has(date)
  } else {
    paper.named_dates.is_empty()
  }

  paper.named_dates.min_by(date => buckets.get(bucket_for(paper, :names(date)))?.size else 0)
}

fn in_buckets(all: [Paper]) -> Buckets {
  claim lists_money(result, all)

  var buckets: Buckets = Map()
  for at, paper in all {
    invariant every done, one in all[..at] { one.kind == :bill or is_listed(buckets, one, done) }

    if paper.kind is not :bill { list_by_dates(edit buckets, paper, at) }
  }

  spec listed = buckets
  for at, paper in all {
    invariant has_all_of(buckets, listed) and lists_money(buckets, all[..at])

    if paper.kind is not :bill and rarest_date(paper, buckets) is some(date) {
      put(edit buckets, bucket_for(paper, :rarest(date)), at)
    }
  }

  buckets
}

fn list_by_dates(edit buckets: Buckets, paper: Paper, at: Size) {
  claim has_all_of(buckets, old buckets) and is_listed(buckets, paper, at)

  put(edit buckets, bucket_for(paper, months_spanned(paper)), at)
  for date in paper.named_dates { put(edit buckets, bucket_for(paper, :names(date)), at) }
}

fn put(edit buckets: Buckets, bucket: Bucket, at: Size) {
  claim has_all_of(buckets, old buckets) and is_in(buckets, bucket, at)

  buckets.get_or_insert(bucket, []).push(at)
}

// Tries those of the same months, those that may name all of its dates, and those that may name
// only some of them.
fn any_beside(paper: Paper, buckets: Buckets, passes: fn(Size) -> Bool) -> Bool {
  any_in(buckets, bucket_for(paper, months_spanned(paper)), passes)
    or (rarest_date(paper, buckets) is some(rare)
      and any_in(buckets, bucket_for(paper, :names(rare)), passes))
    or paper.named_dates.any(date => any_in(buckets, bucket_for(paper, :rarest(date)), passes))
}

fn any_in(buckets: Buckets, bucket: Bucket, passes: fn(Size) -> Bool) -> Bool {
  buckets.get(bucket) is some(positions) and positions.any(at => passes(at))
}
