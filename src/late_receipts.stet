// A receipt only confirms a payment that's beside it. If a close has already taken that payment,
// the receipt would count as new money, and pay the next bill.
part of matters

// The archive's payments, by their account and amount.
type Archived = Map<(Account?, Cents?), List<Paper>>

fn by_account_and_amount(payments: [Paper]) -> Archived {
  claim lists_payments(result, payments)

  payments.group_by(payment => (account_of(payment), payment.amount?.cents))
}

fn hold_late_receipts(edit run: [Paper], archived: Archived) {
  claim only_held(run, old run) and are_same(run, old run)
  claim late_are_held(run, archived)

  if not run.any(paper => paper.kind is :bill) { return }
  for edit paper in run {
    if may_be_for_archived(paper, archived) { paper.add_hold(:late_receipt) }
  }
}

fn may_be_for_archived(paper: Paper, archived: Archived) -> Bool {
  paper.read_as == :receipt
    and paper.kind is :payment
    and archived.get((account_of(paper), paper.amount?.cents)) is some(payments)
    and payments.any(payment => may_be_about(paper, payment.amount, payment.own_days()))
}

// The years in which a payment may be dated, if one of these papers is its receipt.
pub fn years_of_payments_for(all: [Paper]) -> Set<Int> {
  var years = Set<Int>()
  for paper in all {
    (:receipt, some(days)) = (paper.kind, paper.own_days()) else continue
    earliest = days.first.plus_days(-days_to_hear_of_a_payment) else panic("years begin at 1900")
    for year in earliest.year..=days.last.year { years.add(year) }
  }

  years
}
