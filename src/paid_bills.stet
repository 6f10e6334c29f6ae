// Among bills that would be settled together, one that's plainly paid needn't wait for the others.
part of matters

fn with_paid_bills_apart(take matters: List<Matter>) -> List<Matter> {
  var divided = List<Matter>()
  for matter in take matters { divided.append(parts_of(matter)) }
  divided
}

fn parts_of(take matter: Matter) -> List<Matter> {
  if not may_be_divided(matter.papers) { return [matter] }
  divide(matter.papers).map(part => verdicts.judge(part))
}

// A refund may undo any of the payments, and so may whatever is overpaid.
fn may_be_divided(run: [Paper]) -> Bool {
  run.count(paper => paper.kind is :bill) > 1
    and run.all(paper => is_clear(paper) and paper.kind is not :refund)
    and verdicts.balance(run) >= 0
}

// Each paid bill begins a part. The rest are one more, unless they have no bill.
fn divide(run: [Paper]) -> List<List<Paper>> {
  ledger = Ledger.of(run)
  var parts = List<List<Paper>>(), positions = Map<List<Text>, Size>(), has_rest = false
  bills = run.filter(paper => paper.kind is :bill)
  for bill in bills.sorted_by(bill => (place_in_time(bill), bill.files)) {
    if ledger.is_paid(bill) {
      positions[bill.files] = parts.size
      parts.push([])
    } else {
      has_rest = true
    }
  }

  if has_rest { parts.push([]) }
  for paper in run {
    at = ledger.bill_of(paper).map(bill => positions.get(bill)) else none
    parts[at else parts.size - 1].push(paper)
  }

  parts
}

// A run's bills and payments, by their amounts. None stands for any amount.
type Ledger {
  bills: ByAmount,
  bills_by_rest: Map<i128, List<Paper>>,  // by what their lines leave to pay
  payments: ByAmount,
  noted_payments: ByAmount,
}

type ByAmount = Map<Cents?, List<Paper>>

fn Ledger.of(run: [Paper]) -> Ledger {
  bills = run.filter(paper => paper.kind is :bill)
  Ledger {
    bills: by_amount(bills),
    bills_by_rest: bills.group_by(bill => verdicts.owed_by(bill)),
    payments: by_amount(run.filter(paper => paper.kind is :payment)),
    noted_payments: by_amount(run.filter(paper => paper.read_as == :payment)),
  }
}

fn by_amount(all: [Paper]) -> ByAmount {
  var groups = all.group_by(paper => paper.amount?.cents)
  if not all.is_empty() { groups[none] = all }
  groups
}

fn the_only<K: Key>(groups: Map<K, List<Paper>>, key: K) -> read Paper? {
  group = try groups.get(key)
  if group.size == 1 { group[0] } else { none }
}

fn Ledger.is_paid(self, bill: Paper) -> Bool {
  rest = verdicts.owed_by(bill)
  if rest == 0 and not bill.lines.is_empty() { return not verdicts.mixes_currencies([bill]) }
  Cents.of(rest) is some(cents)
    and the_only(@payments, cents) is some(payment)
    and @paid_by(payment) is not none
}

// The files of the one bill that the paper is, pays or repeats.
fn Ledger.bill_of(self, paper: Paper) -> List<Text>? {
  if paper.noted_on is some(bill) { return bill }
  cents = paper.amount?.cents
  match (paper.kind, paper.read_as) {
    (:bill, _) => paper.files
    (:payment, _) => @paid_by(paper)
    (:other, some(:reminder)) => {
      bill = try the_only(@bills, cents)
      if is_well_before(paper, place_in_time(bill)) { none } else { bill.files }
    }
    (:other, some(:receipt)) if @payments.has(cents) => @paid_by(try the_only(@payments, cents))
    (:other, some(:receipt)) => (try the_only(@noted_payments, cents)).noted_on
    else => none
  }
}

// The files of the bill that has just this much left to pay, unless another could be meant.
fn Ledger.paid_by(self, payment: Paper) -> List<Text>? {
  cents = try payment.amount?.cents
  bill = try the_only(@bills_by_rest, i128(cents))
  is_its_own = the_only(@payments, cents) is not none
    and place_in_time(bill) <= place_in_time(payment)
    and not verdicts.mixes_currencies([bill, payment])
  if is_its_own { bill.files } else { none }
}
