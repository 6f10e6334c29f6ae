// Steps in the proof that doubts are held, and the terms that only they use. These terms call the
// code that pairs, to say what its indexes have found. `indexes_miss_nothing` leads from them to
// `doubts_are_held`, which calls none of it.
part of matters

spec fn bounced_are_held(papers: [Paper], bounces: Bounces) -> Bool {
  every paper in papers {
    if paper.hold is none { not may_have_bounced(paper, bounces) }
  }
}

spec fn recounts_are_held(papers: [Paper], archived: FiledIndex) -> Bool {
  every paper in papers {
    if paper.hold is none and has_counted_bill(papers) {
      not may_be_counted_already(paper, archived)
    }
  }
}

spec fn all_doubts_held(matters: [Matter], bounces: Bounces, archived: FiledIndex) -> Bool {
  every matter in matters {
    bounced_are_held(matter.papers, bounces) and recounts_are_held(matter.papers, archived)
  }
}

spec fn lists_bounces(bounces: Bounces, all: [Paper]) -> Bool {
  every notice in all {
    if notice.is_unclear and notice.tells_of_bounce and notice.references.size == 0 {
      bounces.get(notice.amount?.cents) is some(notices) and notices.has(notice)
    }
  }
}

spec fn lists_payments(archived: FiledIndex, payments: [Paper]) -> Bool {
  every payment in payments {
    archived.payments.get((account_of(payment), payment.amount?.cents)) is some(alike)
      and alike.has(payment)
  }
}

spec fn lists_lines(lines: LinesByAmount, bills: [Paper]) -> Bool {
  every bill in bills {
    every line in bill.lines {
      lines.get((account_of(bill), line.amount.cents)) is some(alike) and alike.has(line)
    }
  }
}

spec fn is_under(index: MoneyIndex, key: IndexKey, at: Size) -> Bool {
  index.get(key) is some(positions) and positions.has(at)
}

spec fn lists_all_of(index: MoneyIndex, before: MoneyIndex) -> Bool {
  every key: IndexKey {
    every at: Size {
      if is_under(before, key, at) { is_under(index, key, at) }
    }
  }
}

spec fn is_listed_by_dates(index: MoneyIndex, paper: Paper, at: Size) -> Bool {
  is_under(index, key_for(paper, months_spanned(paper)), at)
    and every date in paper.named_dates { is_under(index, key_for(paper, :names(date)), at) }
}

spec fn is_listed_by_rarest(index: MoneyIndex, paper: Paper, at: Size) -> Bool {
  paper.named_dates.is_empty()
    or any date in paper.named_dates { is_under(index, key_for(paper, :rarest(date)), at) }
}

spec fn lists_money(index: MoneyIndex, all: [Paper]) -> Bool {
  every at, paper in all {
    paper.kind == :bill
      or (is_listed_by_dates(index, paper, at) and is_listed_by_rarest(index, paper, at))
  }
}

proof fn bounced_stay_held(papers: [Paper], before: [Paper], bounces: Bounces) {
  require bounced_are_held(before, bounces)
  require every paper in papers {
    any other in before { is_only_held(paper, other) }
  }

  claim bounced_are_held(papers, bounces)
}

proof fn held_keep_doubts(
  matters: [Matter],
  before: [Matter],
  bounces: Bounces,
  archived: FiledIndex,
) {
  require matters.size == before.size, all_doubts_held(before, bounces, archived)
  require every at, matter in matters { only_held(matter.papers, before[at].papers) }
  claim all_doubts_held(matters, bounces, archived)
}

proof fn indexes_miss_nothing(
  matters: [Matter],
  all: [Paper],
  bounces: Bounces,
  filed: FiledMoney,
  archived: FiledIndex,
) {
  require all_doubts_held(matters, bounces, archived), are_well_paired(matters, all)
  require lists_bounces(bounces, all), lists_payments(archived, filed.payments)
  require lists_lines(archived.lines, filed.noted_bills)
  require archived.spent == filed.spent, lists_money(archived.spent_index, filed.spent)
  require are_unpaired(all), are_unpaired(filed.payments)
  require are_unpaired(filed.noted_bills), are_unpaired(filed.spent)
  claim doubts_are_held(matters, all, filed)

  prove every matter in matters {
    every paper in matter.papers { account_of(paper) == account(paper) }
  }

  prove every matter in matters {
    every paper in matter.papers {
      every notice in all {
        if is_bounce_of(notice, paper) { may_have_bounced(paper, bounces) }
      }
    }
  } by {
    bounce_is_found(notice, paper, bounces, all)
  }

  prove every matter in matters {
    every paper in matter.papers {
      every payment in filed.payments {
        if is_late_receipt(paper, payment) { may_be_late_receipt(paper, archived) }
      }
    }
  } by {
    payment_is_found(paper, payment, filed.payments, archived)
  }

  prove every matter in matters {
    every paper in matter.papers {
      every bill in filed.noted_bills {
        if is_for_line_of(paper, bill) { may_be_for_filed_line(paper, archived) }
      }
    }
  }

  prove every matter in matters {
    every paper in matter.papers {
      every at, spent in filed.spent {
        if is_second_copy(paper, spent) { may_be_second_copy(paper, archived) }
      }
    }
  } by {
    copy_is_found(paper, at, filed.spent, archived)
  }
}

proof fn bounce_is_found(notice: Paper, paper: Paper, bounces: Bounces, all: [Paper]) {
  require lists_bounces(bounces, all), all.has(notice), notice.read_as is none
  require account_of(paper) == account(paper)
  claim if is_bounce_of(notice, paper) { may_have_bounced(paper, bounces) }

  prove every line in paper.lines {
    if is_bounce_of(notice, paper) and is_soon_after_line(notice, line) {
      has_bounce(paper, line.amount, Period { first: line.day, last: line.day }, bounces)
    }
  }
}

proof fn payment_is_found(paper: Paper, payment: Paper, payments: [Paper], archived: FiledIndex) {
  require lists_payments(archived, payments), payments.has(payment)
  require payment.read_as is none, account_of(paper) == account(paper)
  claim if is_late_receipt(paper, payment) { may_be_late_receipt(paper, archived) }
}

proof fn copy_is_found(paper: Paper, at: Size, spent: [Paper], archived: FiledIndex) {
  require at < spent.size, archived.spent == spent, lists_money(archived.spent_index, spent)
  require spent[at].read_as is none, account_of(paper) == account(paper)
  claim if is_second_copy(paper, spent[at]) { may_be_second_copy(paper, archived) }

  if is_second_copy(paper, spent[at]) {
    prove look_alike(paper, spent[at])
    prove months_spanned(paper) == months_spanned(spent[at])
      or names_no_more_than(paper, spent[at])
      or names_no_more_than(spent[at], paper)
  }
}
