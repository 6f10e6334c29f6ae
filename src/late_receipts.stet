// A receipt only confirms a payment that's beside it. If a close has already taken that payment,
// the receipt would count as new money, and pay the next bill. So would any paper for a line whose
// bill has gone, and a second copy of money that's spent.
part of matters

// What pairing knows of the archive.
pub data FiledMoney {
  payments: List<Paper> = [],  // and bills whose lines tell of payments or credits
  spent: List<Paper> = [],     // what paid a bill that's no longer here
}

// The same, by account and amount.
type Archived {
  payments: Map<(Account?, Cents?), List<Paper>>,
  lines: ArchivedLines,
  spent: List<Paper>,
  spent_buckets: Buckets,
}

// There's at most one of a kind for each day and currency, however many bills there are.
type ArchivedLines = Map<(Account?, Cents?), Set<Line>>

fn by_account_and_amount(filed: FiledMoney) -> Archived {
  claim lists_payments(result, filed.payments) and lists_lines(result.lines, filed.payments)
  claim result.spent == filed.spent and lists_money(result.spent_buckets, filed.spent)

  var lines: ArchivedLines = Map()
  for bill in filed.payments {
    for line in bill.lines {
      lines.get_or_insert((account_of(bill), line.amount.cents), Set()).add(line)
    }
  }

  payments = filed.payments
    .filter(paper => paper.kind is not :bill)
    .group_by(payment => (account_of(payment), payment.amount?.cents))
  Archived { payments, lines, spent: filed.spent, spent_buckets: in_buckets(filed.spent) }
}

fn hold_late_receipts(edit run: [Paper], archived: Archived) {
  claim only_held(run, old run) and are_same(run, old run)
  claim late_are_held(run, archived)

  if not run.any(paper => paper.kind is :bill) { return }
  for edit paper in run {
    if may_be_for_archived(paper, archived) { paper.add_hold(:late_receipt) }
  }
}

fn may_be_for_archived(paper: Paper, archived: Archived) -> Bool {
  may_be_told_of(paper, archived) or is_spent(paper, archived.spent, archived.spent_buckets)
}

// Whether it's the paper for a line or the receipt for a payment.
fn may_be_told_of(paper: Paper, archived: Archived) -> Bool {
  if paper.kind is not :payment | :credit { return false }
  key = (account_of(paper), paper.amount?.cents)
  if archived.lines.get(key) is some(lines) and lines.any(line => is_near(paper, line)) {
    return true
  }

  paper.read_as == :receipt
    and archived.payments.get(key) is some(payments)
    and payments.any(payment => may_be_about(paper, payment.amount, payment.own_days()))
}

// The years in which a payment or a line may be dated, if one of these papers is for it or is a
// copy of it.
pub fn years_of_payments_for(all: [Paper]) -> Set<Int> {
  reach = max(days_to_hear_of_a_payment, days_from_a_line)
  var years = Set<Int>()
  for paper in all {
    if money_kind(paper) is not none and span_of(paper) is some(span) {
      years.add(span.first.year)
      for day in paper.days { years.add(day.year) }
    }

    (some(_), some(days)) = (line_kind(paper), paper.own_days()) else continue
    earliest = days.first.plus_days(-reach) else panic("years begin at 1900")
    latest = days.last.plus_days(reach) else panic("years end at 2100")
    for year in earliest.year..=latest.year { years.add(year) }
  }

  years
}
