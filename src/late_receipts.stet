// A receipt only confirms a payment that's beside it. If a close has already taken that payment,
// the receipt would count as new money, and pay the next bill. So would any paper for a line whose
// bill has gone.
part of matters

// The archive's payments and lines, by their account and amount.
type Archived { payments: Map<(Account?, Cents?), List<Paper>>, lines: ArchivedLines }

// There's at most one of a kind for each day and currency, however many bills there are.
type ArchivedLines = Map<(Account?, Cents?), Set<Line>>

fn by_account_and_amount(filed: [Paper]) -> Archived {
  claim lists_payments(result, filed) and lists_lines(result.lines, filed)

  var lines: ArchivedLines = Map()
  for bill in filed {
    for line in bill.lines {
      lines.get_or_insert((account_of(bill), line.amount.cents), Set()).add(line)
    }
  }

  payments = filed
    .filter(paper => paper.kind is not :bill)
    .group_by(payment => (account_of(payment), payment.amount?.cents))
  Archived { payments, lines }
}

fn hold_late_receipts(edit run: [Paper], archived: Archived) {
  claim only_held(run, old run) and are_same(run, old run)
  claim late_are_held(run, archived)

  if not run.any(paper => paper.kind is :bill) { return }
  for edit paper in run {
    if may_be_for_archived(paper, archived) { paper.add_hold(:late_receipt) }
  }
}

fn may_be_for_archived(paper: Paper, archived: Archived) -> Bool {
  if paper.kind is not :payment | :credit { return false }
  key = (account_of(paper), paper.amount?.cents)
  if archived.lines.get(key) is some(lines) and lines.any(line => is_near(paper, line)) {
    return true
  }

  paper.read_as == :receipt
    and archived.payments.get(key) is some(payments)
    and payments.any(payment => may_be_about(paper, payment.amount, payment.own_days()))
}

// The years in which a payment or a line may be dated, if one of these papers is for it.
pub fn years_of_payments_for(all: [Paper]) -> Set<Int> {
  reach = max(days_to_hear_of_a_payment, days_from_a_line)
  var years = Set<Int>()
  for paper in all {
    (some(_), some(days)) = (line_kind(paper), paper.own_days()) else continue
    earliest = days.first.plus_days(-reach) else panic("years begin at 1900")
    latest = days.last.plus_days(reach) else panic("years end at 2100")
    for year in earliest.year..=latest.year { years.add(year) }
  }

  years
}
