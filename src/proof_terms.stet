// Terms that only carry a proof from one step of pairing to the next. No rule is stated in them, so
// a reader who checks what's proved needs just pairing_terms.stet.
part of matters

spec fn times_among(groups: [List<Paper>], found: Paper) -> Int {
  groups.sum(group => times(group, found))
}

spec fn are_same(papers: [Paper], before: [Paper]) -> Bool {
  every found: Paper { times(papers, found) == times(before, found) }
}

// Each paper is as it was, unless it has been given a cause to stay.
spec fn only_held(papers: [Paper], before: [Paper]) -> Bool {
  papers.size == before.size and every at in 0..papers.size { is_only_held(papers[at], before[at]) }
}

spec fn is_only_held(paper: Paper, before: Paper) -> Bool {
  paper == Paper { ..before, hold: before.hold else paper.hold }
    and as_read(paper) == as_read(before)
}

spec fn includes_all(papers: [Paper], some_of: [Paper]) -> Bool {
  every paper in some_of { includes(papers, paper) }
}

spec fn are_unpaired(papers: [Paper]) -> Bool {
  every paper in papers { paper.read_as is none and paper.noted_on is none }
}

spec fn none_are_noted(papers: [Paper]) -> Bool {
  every paper in papers { paper.noted_on is none }
}

spec fn has_amount_of(papers: [Paper], kind: Kind, echo: Paper) -> Bool {
  any paper in papers {
    paper.kind == kind and (echo.amount is none or echo.amount?.cents == paper.amount?.cents)
  }
}

spec fn are_counted(papers: [Paper], all: [Paper]) -> Bool {
  every paper in papers { paper.kind != :receipt and counts_fairly(paper, all, all) }
}

spec fn are_well_placed(matters: [Matter], all: [Paper]) -> Bool {
  every matter in matters { is_well_placed(matter.papers, all) }
}

spec fn is_run_of(run: [Paper], members: [Paper]) -> Bool {
  lacks_nothing(run, members)
    and is_well_placed(run, members)
    and (has_counted_bill(run) or none_are_noted(run))
}

spec fn is_fair_run(run: [Paper], members: [Paper]) -> Bool {
  is_well_paired(run, members)
    and is_run_of(run, members)
    and includes_all(members, run)
    and in_one_account(run)
}

spec fn is_whole_account(members: [Paper], all: [Paper]) -> Bool {
  members.size > 0
    and in_one_account(members)
    and includes_all(all, members)
    and every paper in all {
      if account(paper) == account(members[0]) { includes(members, paper) }
    }
}

// Where a paper stands in its account, by the kind that it counts as. Bills come first on a day.
spec fn rank(paper: Paper) -> Int {
  (some(span), some(issued)) = (paper.span, billed_on(paper)) else return 0
  if paper.kind == :bill { 2 * ordinal(issued) } else { 2 * ordinal(span.last) + 1 }
}

spec fn is_ranked(paper: Paper) -> Bool {
  is_dated_and_clear(paper)
    and (if paper.kind == :bill { asks_for_money(paper) })
    and (if as_read(paper).kind == :bill { paper.kind == :bill })
}

spec fn are_in_order(papers: [Paper]) -> Bool {
  every i in 0..papers.size {
    every j in i..papers.size { rank(papers[i]) <= rank(papers[j]) }
  }
}

spec fn repeat_bills(papers: [Paper]) -> Bool {
  every paper in papers {
    if is_passed_over(paper) { has_bill_for(papers, paper) }
  }
}

spec fn runs_repeat_bills(runs: [List<Paper>]) -> Bool {
  every run in runs {
    every paper in run {
      if is_passed_over(paper) {
        any other in runs { has_bill_for(other, paper) }
      }
    }
  }
}
