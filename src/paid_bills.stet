// Among bills that would be settled together, one that's plainly paid needn't wait for the others.
part of matters

fn with_paid_bills_apart(take matters: List<Matter>) -> List<Matter> {
  claim every found: Paper { times_in(result, found) == times_in(old matters, found) }
  claim are_parts_of(result, old matters)

  var divided = List<Matter>()
  for at, matter in take matters {
    invariant are_parts_of(divided, (old matters)[..at])

    divided.append(parts_of(matter))
  }

  divided
}

fn parts_of(take matter: Matter) -> List<Matter> {
  claim every found: Paper { times_in(result, found) == times((old matter).papers, found) }
  claim every part in result { is_part_of(part.papers, (old matter).papers) }
  claim every paper in (old matter).papers {
    any part in result { part.papers.has(paper) }
  }

  // The parts owe what the whole did, and nothing is set apart if that's overpaid.
  claim result.sum(part => owed_in(part.papers)) == owed_in((old matter).papers)
  claim if owed_in((old matter).papers) < 0 { result == [old matter] }

  if not may_be_divided(matter.papers) { return [matter] }
  parts = divide(matter.papers)
  var judged = List<Matter>()
  for at, part in parts {
    invariant judged.size == at and every done, one in judged { one.papers == parts[done] }

    judged.push(verdicts.judge(part))
  }

  judged
}

// A refund may undo any of the payments, and so may whatever is overpaid.
fn may_be_divided(run: [Paper]) -> Bool {
  claim if result {
    has_counted_bill(run) and is_divisible(run) and owed_in(run) >= 0
  }

  run.count(paper => paper.kind is :bill) > 1
    and run.all(paper => is_clear(paper) and paper.kind is not :refund)
    and verdicts.balance(run) >= 0
}

// Each paid bill has a part. The rest are one more, or join the last if they have no bill.
fn divide(run: [Paper]) -> List<List<Paper>> {
  proved require has_counted_bill(run) and is_divisible(run)
  claim every found: Paper { times_among(result, found) == times(run, found) }
  claim result.sum(part => owed_in(part)) == owed_in(run)
  claim every paper in run {
    any part in result { part.has(paper) }
  }

  claim every part in result { is_share_of(part, run) }

  (owners, paid) = owners_in(run)
  (places, count) = places_of(run, owners, paid)
  parts = deal(run, places, count)
  prove every at, paper in run { parts[places[at]].has(paper) }
  prove every number, part in parts { is_share_of(part, run) } by {
    placed_is_share(part, number, places, run)
  }

  parts
}

// Returns the files of each paper's bill, and the bills that are paid, in order.
fn owners_in(run: [Paper]) -> (List<List<Text>?>, List<Paper>) {
  proved require is_divisible(run)
  claim result.0.size == run.size and are_owners(result.0, run, result.1)

  ledger = Ledger.of(run)
  var owners = List<List<Text>?>(), paid = List<Paper>()
  for at, paper in run {
    invariant owners.size == at and are_owners(owners, run, paid)

    if paper.kind is :payment and ledger.paid_by(paper) is some(bill) {
      paid.push(bill)
      owners.push(bill.files)
    } else {
      if is_settled_by_lines(paper) { paid.push(paper) }
      owners.push(ledger.bill_of(paper))
    }
  }

  paid.sort_by(bill => (place_in_time(bill), bill.files))
  paid.dedup()
  apart = by_amount(paid)
  for at, paper in run {
    invariant owners.size == run.size and are_owners(owners, run, paid)

    if paper.kind is :other and paper.read_as == :reminder {
      owners[at] = ledger.bill_repeated_by(paper, apart)
    }
  }

  (owners, paid)
}

fn is_settled_by_lines(paper: Paper) -> Bool {
  paper.kind is :bill
    and not paper.lines.is_empty()
    and verdicts.owed_by(paper) == 0
    and not verdicts.mixes_currencies([paper])
}

// Returns the number of each paper's part, and how many parts there are.
fn places_of(run: [Paper], owners: [List<Text>?], paid: [Paper]) -> (List<Size>, Size) {
  proved require has_counted_bill(run) and owners.size == run.size and are_owners(owners, run, paid)
  claim result.0.size == run.size and every place in result.0 { place < result.1 }
  claim every number in 0..result.1 { is_place(number, result.0, run) }

  positions = positions_of(paid)
  has_rest = run.any(paper => paper.kind is :bill and not positions.has(paper.files))
  last = if has_rest { positions.size } else { positions.size - 1 }
  places = owners.map(
    owner => Size(if owner is some(bill) { positions.get(bill) else last } else { last })
  )
  prove every bill in paid {
    if positions.get(bill.files) is some(number) { is_paid_place(number, bill, places, run) }
  }

  (places, last + 1)
}

fn positions_of(bills: [Paper]) -> Map<List<Text>, Size> {
  claim every files, at in result {
    at < result.size and every other, same in result {
      if same == at { other == files }
    }
  }

  claim every at in 0..result.size {
    any bill in bills { result.get(bill.files) == at }
  }

  var positions = Map<List<Text>, Size>()
  for bill in bills { _ = positions.get_or_insert(bill.files, positions.size) }

  positions
}

fn deal(run: [Paper], places: [Size], count: Size) -> List<List<Paper>> {
  proved require places.size == run.size and every place in places { place < count }
  claim result.size == count
    and every number, part in result { is_dealt(part, number, places, run) }
  claim every found: Paper { times_among(result, found) == times(run, found) }
  claim result.sum(part => owed_in(part)) == owed_in(run)

  var parts = List.filled(count, List<Paper>())
  for at, paper in run {
    invariant parts.size == count
      and every number, part in parts { is_dealt(part, number, places, run[..at]) }
    invariant every found: Paper { times_among(parts, found) == times(run[..at], found) }
    invariant parts.sum(part => owed_in(part)) == owed_in(run[..at])

    parts[places[at]].push(paper)
  }

  parts
}

// A run's bills and payments, by their amounts. None stands for any amount.
type Ledger {
  bills: ByAmount,
  bills_by_rest: Map<i128, List<Paper>>,  // by what their lines leave to pay
  payments: ByAmount,
  noted_payments: ByAmount,
}

type ByAmount = Map<Cents?, List<Paper>>

fn Ledger.of(run: [Paper]) -> Ledger {
  claim every rest, alike in result.bills_by_rest {
    every bill in alike {
      run.has(bill) and bill.kind == :bill and verdicts.owing(bill) == rest
    }
  }

  bills = run.filter(paper => paper.kind is :bill)
  Ledger {
    bills: by_amount(bills),
    bills_by_rest: bills.group_by(bill => verdicts.owed_by(bill)),
    payments: by_amount(run.filter(paper => paper.kind is :payment)),
    noted_payments: by_amount(run.filter(paper => paper.read_as == :payment)),
  }
}

fn by_amount(all: [Paper]) -> ByAmount {
  var groups = all.group_by(paper => paper.amount?.cents)
  if not all.is_empty() { groups[none] = all }
  groups
}

fn the_only<K: Key>(groups: Map<K, List<Paper>>, key: K) -> read Paper? {
  group = try groups.get(key)
  if group.size == 1 { group[0] } else { none }
}

// The files of the one bill that the paper is, or whose line or payment it repeats.
fn Ledger.bill_of(self, paper: Paper) -> List<Text>? {
  claim if paper.kind == :bill { result == paper.files } else { result is none or is_repeat(paper) }

  cents = paper.amount?.cents
  match (paper.kind, paper.read_as) {
    (:bill, _) => paper.files
    (:other, _) if paper.noted_on is not none => paper.noted_on
    (:other, some(:receipt)) if @payments.has(cents) =>
      @paid_by(try the_only(@payments, cents))?.files
    (:other, some(:receipt)) => (try the_only(@noted_payments, cents)).noted_on
    else => none
  }
}

// If all the bills that a reminder repeats are set apart, the files of the last that isn't dated
// well after it. Those in `apart` are in order of date.
fn Ledger.bill_repeated_by(self, reminder: Paper, apart: ByAmount) -> List<Text>? {
  cents = reminder.amount?.cents
  bills = try apart.get(cents)
  if bills.size != @bills.get(cents)?.size { return none }
  issued = bills.partition_point(bill => not is_well_before(reminder, place_in_time(bill)))
  bills[..issued].last()?.files
}

// The bill that has just this much left to pay, unless another bill or payment could be meant.
fn Ledger.paid_by(self, payment: Paper) -> read Paper? {
  cents = try payment.amount?.cents
  bill = try the_only(@bills_by_rest, i128(cents))
  is_its_own = the_only(@payments, cents) is not none
    and place_in_time(bill) <= place_in_time(payment)
    and not verdicts.mixes_currencies([bill, payment])
  if is_its_own { bill } else { none }
}
