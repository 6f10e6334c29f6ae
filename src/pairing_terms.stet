// The terms of the rules that are proved about pairing, in the claims of `gather`, `count_noted`
// and `parts_of`. They follow README.md and NOTES.md, and call none of the code that pairs. Terms
// that only serve a proof are in proof_terms.stet, and beside the lemmas that use them.
part of matters

// The paper without what pairing may add to it: another kind to count as, and a cause to stay.
spec fn as_read(paper: Paper) -> Paper {
  is_added = paper.hold is some(
    :contested | :bounced | :twin | :no_bill | :already_counted | :late_reminder | :like_open_bill
      | :rest_would_settle | :debt_would_change | :skipped | :needed_by_skipped
  )
  Paper {
    ..paper,
    kind: paper.read_as else paper.kind,
    read_as: none,
    noted_on: none,
    hold: if is_added { none } else { paper.hold },
  }
}

// How many of these were read as this paper.
pub spec fn times(papers: [Paper], found: Paper) -> Int {
  papers.count(paper => as_read(paper) == found)
}

pub spec fn times_in(matters: [Matter], found: Paper) -> Int {
  matters.sum(matter => times(matter.papers, found))
}

spec fn includes(papers: [Paper], paper: Paper) -> Bool {
  any other in papers { as_read(other) == as_read(paper) }
}

// Papers of money are of one account if they have the same reference, or else folder and title.
spec fn account(paper: Paper) -> Account? {
  kind = as_read(paper).kind
  if kind == :policy { return none }
  if paper.references.size > 0 { return :reference(paper.references[0]) }
  if kind != :other or paper.is_unclear { :title(paper.place, paper.title) } else { none }
}

spec fn in_one_account(papers: [Paper]) -> Bool {
  every paper in papers {
    account(paper) is not none and account(paper) == account(papers[0])
  }
}

// Whether the second is a payment that the receipt could be for.
spec fn confirms(receipt: Paper, paper: Paper) -> Bool {
  as_read(paper).kind == :payment
    and account(paper) == account(receipt)
    and (receipt.amount is none or receipt.amount?.cents == paper.amount?.cents)
}

spec fn is_same_amount(a: Amount?, b: Amount?) -> Bool {
  a is some(one)
    and b is some(other)
    and one.cents == other.cents
    and (if one.currency is some(x) and other.currency is some(y) { x == y })
}

// The paper has the line's kind and amount, and may be dated within 14 days of it.
spec fn is_same_money(paper: Paper, line: Line) -> Bool {
  ((line.kind == :payment and as_read(paper).kind is :payment | :receipt)
      or (line.kind == :credit and as_read(paper).kind == :credit))
    and is_same_amount(paper.amount, line.amount)
    and may_be_dated(paper) is some((from, to))
    and time.days_between(to, line.day) <= 14
    and time.days_between(line.day, from) <= 14
}

spec fn tells_of(bill: Paper, paper: Paper) -> Bool {
  account(bill) == account(paper) and any line in bill.lines { is_same_money(paper, line) }
}

spec fn has_line_for(papers: [Paper], paper: Paper) -> Bool {
  any bill in papers { tells_of(as_read(bill), as_read(paper)) }
}

// Money is passed over if there's a line for it. Otherwise only a reminder or a receipt counts as
// another kind. A receipt is passed over only if there's a payment for it to confirm, and never
// counts beside one.
spec fn counts_fairly(paper: Paper, beside: [Paper], all: [Paper]) -> Bool {
  if paper.noted_on is not none { return paper.kind == :other and has_line_for(all, paper) }
  match (paper.read_as, paper.kind) {
    (none, kind) => kind != :reminder
    (some(:reminder), :bill | :other) => true
    (some(:receipt), :other) => any other in all { confirms(paper, other) }
    (some(:receipt), :payment) => every other in beside { not confirms(paper, other) }
    else => false
  }
}

spec fn have_no_bill(papers: [Paper]) -> Bool {
  every paper in papers {
    paper.read_as is none and paper.noted_on is none and paper.kind is not :bill | :reminder
  }
}

// What holds of the papers of each matter that's made from `all`.
spec fn is_well_paired(papers: [Paper], all: [Paper]) -> Bool {
  (papers.size == 1 or in_one_account(papers))
    and every paper in papers { counts_fairly(paper, papers, all) }
    and (have_no_bill(papers) or every paper in papers { paper.kind != :receipt })
}

pub spec fn are_well_paired(matters: [Matter], all: [Paper]) -> Bool {
  every matter in matters { is_well_paired(matter.papers, all) }
}

spec fn asks_for_money(paper: Paper) -> Bool { as_read(paper).kind is :bill | :reminder }

spec fn has_counted_bill(papers: [Paper]) -> Bool {
  any paper in papers { paper.kind == :bill }
}

spec fn ordinal(date: Date) -> Int { (12 * date.year + date.month) * 32 + date.day }

// A bill counts from the day that it states as its own, or else from its first.
spec fn billed_on(bill: Paper) -> Date? { bill.own_day else bill.span?.first }

// Any other paper counts from its last day. A due date plays no part.
spec fn day_of(paper: Paper) -> Int {
  (some(span), some(issued)) = (paper.span, billed_on(paper)) else return 0
  ordinal(if asks_for_money(paper) { issued } else { span.last })
}

spec fn is_dated_and_clear(paper: Paper) -> Bool {
  paper.period is not none and as_read(paper).hold is none | some(:kept) and not paper.is_unclear
}

spec fn precedes(paper: Paper, papers: [Paper]) -> Bool {
  has_counted_bill(papers) and every bill in papers {
    if bill.kind == :bill { day_of(paper) < day_of(bill) }
  }
}

// What a line has taken may be of any date.
spec fn is_next_bill(bill: Paper, papers: [Paper]) -> Bool {
  asks_for_money(bill) and every paper in papers {
    paper.noted_on is not none
      or day_of(paper) < day_of(bill)
      or (day_of(paper) == day_of(bill) and asks_for_money(paper))
  }
}

spec fn follows_next_bill(paper: Paper, papers: [Paper], all: [Paper]) -> Bool {
  any bill in all {
    account(bill) == account(paper) and is_next_bill(bill, papers) and day_of(bill) <= day_of(paper)
  }
}

// A paper of the same account is only left out of these if it's dated and clear, and is itself a
// bill, or comes before their bills, or comes after the next one, or has a line.
spec fn may_leave_out(papers: [Paper], other: Paper, all: [Paper]) -> Bool {
  is_dated_and_clear(other)
    and (asks_for_money(other)
      or precedes(other, papers)
      or follows_next_bill(other, papers, all)
      or has_line_for(all, other))
}

spec fn lacks_nothing(papers: [Paper], all: [Paper]) -> Bool {
  papers.size > 0 and every other in all {
    if account(other) == account(papers[0]) {
      includes(papers, other) or may_leave_out(papers, other, all)
    }
  }
}

spec fn precede_bills(papers: [Paper], all: [Paper]) -> Bool {
  every paper in papers {
    every bill in all {
      if as_read(bill).kind == :bill and account(bill) == account(paper) {
        day_of(paper) < day_of(bill)
      }
    }
  }
}

// A bill is judged with all that followed it, up to the next bill. A paper is only judged without a
// bill if it comes before all of those in its account.
spec fn is_well_placed(papers: [Paper], all: [Paper]) -> Bool {
  if has_counted_bill(papers) { lacks_nothing(papers, all) } else { precede_bills(papers, all) }
}

spec fn left_to_pay(bill: Paper) -> Int {
  (bill.amount?.cents else 0) - bill.lines.sum(line => line.amount.cents)
}

spec fn pays_rest_of(payment: Paper, bill: Paper) -> Bool {
  payment.amount is some(amount)
    and amount.cents == left_to_pay(bill)
    and billed_on(bill) is some(issued)
    and payment.span is some(paid)
    and issued <= paid.last
}

spec fn is_paid_in(papers: [Paper], bill: Paper) -> Bool {
  (bill.lines.size > 0 and left_to_pay(bill) == 0)
    or any payment in papers { payment.kind == :payment and pays_rest_of(payment, bill) }
}

// There's one bill, and it's settled by its lines or by one payment.
spec fn is_paid_alone(papers: [Paper]) -> Bool {
  any bill in papers {
    bill.kind == :bill and is_paid_in(papers, bill) and every other in papers {
      if other.kind == :bill { other.files == bill.files }
    }
  }
}

spec fn may_go_along(paper: Paper, all: [Paper]) -> Bool {
  as_read(paper).kind is :payment | :receipt and any other in all {
    (asks_for_money(other) and account(other) == account(paper) and pays_rest_of(paper, other))
      or (as_read(paper).kind == :receipt and confirms(paper, other))
  }
}

// Setting bills apart takes no refund and nothing unclear from a bill. From one that isn't paid by
// itself, it takes only a payment of just what some bill has left to pay, or a payment's receipt.
spec fn may_part_with(papers: [Paper], other: Paper, all: [Paper]) -> Bool {
  is_dated_and_clear(other)
    and as_read(other).kind != :refund
    and (is_paid_alone(papers) or may_go_along(other, all))
}

spec fn is_fair_part(papers: [Paper], all: [Paper]) -> Bool {
  has_counted_bill(papers) and every other in all {
    if account(other) == account(papers[0]) {
      includes(papers, other)
        or may_leave_out(papers, other, all)
        or may_part_with(papers, other, all)
    }
  }
}

spec fn is_fairly_placed(papers: [Paper], all: [Paper]) -> Bool {
  is_well_placed(papers, all) or is_fair_part(papers, all)
}

pub spec fn are_fairly_placed(matters: [Matter], all: [Paper]) -> Bool {
  every matter in matters { is_fairly_placed(matter.papers, all) }
}

spec fn owed_in(papers: [Paper]) -> Int { papers.sum(paper => verdicts.owing(paper)) }

// Whether this is a reminder that counts for nothing, and that nothing keeps.
spec fn is_passed_over(paper: Paper) -> Bool {
  paper.read_as == :reminder
    and paper.kind != :bill
    and paper.hold is none
    and paper.period is not none
}

spec fn is_reminder_of(reminder: Paper, bill: Paper) -> Bool {
  bill.kind == :bill
    and account(bill) == account(reminder)
    and (reminder.amount is none or reminder.amount?.cents == bill.amount?.cents)
    and reminder.period is some(sent)
    and billed_on(bill) is some(issued)
    and time.days_between(sent.last, issued) <= 7
}

spec fn has_bill_for(papers: [Paper], reminder: Paper) -> Bool {
  any bill in papers { is_reminder_of(reminder, bill) }
}

// A reminder is only passed over if a paper of its account and amount counts as a bill, and is
// dated at most a week after it.
pub spec fn reminders_repeat_bills(matters: [Matter]) -> Bool {
  every matter in matters {
    every paper in matter.papers {
      if is_passed_over(paper) {
        any other in matters { has_bill_for(other.papers, paper) }
      }
    }
  }
}

spec fn may_be_dated(paper: Paper) -> (Date, Date)? {
  span = try paper.span
  (paper.own_day else span.first, paper.own_day else span.last)
}

// The payment has the amount of the news, and may be dated that day or up to 14 days before.
spec fn is_soon_after(news: Paper, payment: Paper) -> Bool {
  is_same_amount(news.amount, payment.amount)
    and may_be_dated(news) is some((told_from, told_to))
    and may_be_dated(payment) is some((paid_from, paid_to))
    and paid_from <= told_to
    and time.days_between(paid_to, told_from) <= 14
}

spec fn is_soon_after_line(news: Paper, line: Line) -> Bool {
  line.kind == :payment
    and is_same_amount(news.amount, line.amount)
    and may_be_dated(news) is some((told_from, told_to))
    and line.day <= told_to
    and time.days_between(line.day, told_from) <= 14
}

spec fn is_bounce_of(notice: Paper, paper: Paper) -> Bool {
  notice.is_unclear
    and notice.tells_of_bounce
    and notice.references.size == 0
    and account(notice) != account(paper)
    and ((as_read(paper).kind is :payment | :receipt and is_soon_after(notice, paper))
      or any line in paper.lines { is_soon_after_line(notice, line) })
}

spec fn is_late_receipt(paper: Paper, payment: Paper) -> Bool {
  paper.read_as == :receipt
    and paper.kind == :payment
    and account(payment) == account(paper)
    and is_soon_after(paper, payment)
}

spec fn is_for_line_of(paper: Paper, bill: Paper) -> Bool {
  paper.kind is :payment | :credit and tells_of(bill, paper)
}

spec fn is_day_and_its_month(day: Paper, month: Paper) -> Bool {
  day.span is some(one)
    and month.span is some(whole)
    and one.first == one.last
    and whole.first == one.first.year_month().first_day()
    and whole.last == one.first.year_month().last_day()
}

spec fn names_no_more_than(paper: Paper, other: Paper) -> Bool {
  paper.named_dates.size > 0 and every date in paper.named_dates { other.named_dates.has(date) }
}

spec fn may_be_one(a: Paper, b: Paper) -> Bool {
  account(a) == account(b)
    and is_same_amount(a.amount, b.amount)
    and (a.span == b.span
      or is_day_and_its_month(a, b)
      or is_day_and_its_month(b, a)
      or (any day in a.named_days { b.named_days.has(day) }
        and (names_no_more_than(a, b) or names_no_more_than(b, a))))
}

spec fn is_second_copy(paper: Paper, spent: Paper) -> Bool {
  paper.kind is :payment | :credit | :refund
    and (spent.kind == paper.kind or (spent.kind == :receipt and paper.read_as == :receipt))
    and may_be_one(paper, spent)
}

// Money is held if it may have bounced, or if it pays a bill and may have been counted before.
pub spec fn doubts_are_held(matters: [Matter], all: [Paper], filed: FiledMoney) -> Bool {
  every matter in matters {
    every paper in matter.papers {
      if paper.hold is none {
        every notice in all { not is_bounce_of(notice, paper) }
          and (if has_counted_bill(matter.papers) {
            every payment in filed.payments { not is_late_receipt(paper, payment) }
              and every bill in filed.noted_bills { not is_for_line_of(paper, bill) }
              and every spent in filed.spent { not is_second_copy(paper, spent) }
          })
      }
    }
  }
}

spec fn has_taken(bill: List<Text>, line: Line, papers: [Paper]) -> Bool {
  any paper in papers {
    paper.noted_on == bill and paper.read_as != :receipt and is_same_money(paper, line)
  }
}
