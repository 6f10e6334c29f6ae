// Money that a close has taken mustn't pay another bill. It can come back in three ways: as the
// receipt for a payment in the archive, as the paper for a line there, or as a second copy.
part of matters

// What pairing knows of the archive.
pub data FiledMoney {
  payments: List<Paper> = [],
  noted_bills: List<Paper> = [],  // bills whose lines tell of payments or credits
  spent: List<Paper> = [],        // money that paid a bill that's no longer here
}

// Takes in a payment, or a bill with lines. No other paper tells of money by itself.
pub fn FiledMoney.add(edit self, paper: Paper) {
  if paper.kind is :payment { @payments.push(paper) }
  if not paper.lines.is_empty() { @noted_bills.push(paper) }
}

// The same, by account and amount.
type FiledIndex {
  payments: Map<(Account?, Cents?), List<Paper>>,
  lines: LinesByAmount,
  spent: List<Paper>,
  spent_index: MoneyIndex,
}

// There's at most one of a kind for each day and currency, however many bills there are.
type LinesByAmount = Map<(Account?, Cents?), Set<Line>>

fn FiledIndex.of(filed: FiledMoney) -> FiledIndex {
  claim lists_payments(result, filed.payments) and lists_lines(result.lines, filed.noted_bills)
  claim result.spent == filed.spent and lists_money(result.spent_index, filed.spent)

  var lines: LinesByAmount = Map()
  for bill in filed.noted_bills {
    for line in bill.lines {
      lines.get_or_insert((account_of(bill), line.amount.cents), Set()).add(line)
    }
  }

  payments = filed.payments.group_by(payment => (account_of(payment), payment.amount?.cents))
  FiledIndex { payments, lines, spent: filed.spent, spent_index: index_money(filed.spent) }
}

fn hold_already_counted(edit run: [Paper], archived: FiledIndex) {
  claim only_held(run, old run) and are_same(run, old run)
  claim recounts_are_held(run, archived)

  if not run.any(paper => paper.kind is :bill) { return }
  for edit paper in run {
    if may_be_counted_already(paper, archived) { paper.add_hold(:already_counted) }
  }
}

fn may_be_counted_already(paper: Paper, archived: FiledIndex) -> Bool {
  may_be_late_receipt(paper, archived)
    or may_be_for_filed_line(paper, archived)
    or may_be_second_copy(paper, archived)
}

// A receipt only confirms a payment that's beside it, so it counts once that payment has gone.
fn may_be_late_receipt(paper: Paper, archived: FiledIndex) -> Bool {
  paper.read_as == :receipt
    and paper.kind is :payment
    and archived.payments.get((account_of(paper), paper.amount?.cents)) is some(payments)
    and payments.any(payment => may_be_about(paper, payment.amount, payment.possible_days()))
}

fn may_be_for_filed_line(paper: Paper, archived: FiledIndex) -> Bool {
  paper.kind is :payment | :credit
    and archived.lines.get((account_of(paper), paper.amount?.cents)) is some(lines)
    and lines.any(line => is_near(paper, line))
}

fn may_be_second_copy(paper: Paper, archived: FiledIndex) -> Bool {
  paper.kind is :payment | :credit | :refund and any_candidate(paper, archived.spent_index, at => {
    archived.spent.get(at) is some(spent)
      and (spent.kind == paper.kind or spent.kind == paper.read_as)
      and look_alike(paper, spent)
  })
}

// The years in which a payment or a line may be dated, if one of these papers is for it or is a
// copy of it.
pub fn years_of_payments_for(all: [Paper]) -> Set<Int> {
  reach = max(days_to_hear_of_a_payment, days_from_a_line)
  var years = Set<Int>()
  for paper in all {
    if paper.money_kind() is not none and paper.span is some(span) {
      years.add(span.first.year)
      for day in paper.named_days { years.add(day.year) }
    }

    (some(_), some(days)) = (paper.line_kind(), paper.possible_days()) else continue
    earliest = days.first.plus_days(-reach) else panic("years begin at 1900")
    latest = days.last.plus_days(reach) else panic("years end at 2100")
    for year in earliest.year..=latest.year { years.add(year) }
  }

  years
}
