// Finds the papers that may be copies of one, without comparing every pair. It holds no rule: it
// only proposes candidates, and twins.stet says which of them are alike.
part of matters

// Positions in a list of papers, by account, amount and date. A paper is under the months that it
// spans, under each date that it names, and once more under the rarest of those, since thousands
// may name one day. Bills are left out.
type MoneyIndex = Map<IndexKey, List<Size>>
type IndexKey = (Account?, Cents?, DateKey)
type DateKey = spans(YearMonth?, YearMonth?) | names(Stated) | rarest(Stated)

fn key_for(paper: Paper, dated: DateKey) -> IndexKey {
  (account_of(paper), paper.amount?.cents, dated)
}

fn months_spanned(paper: Paper) -> DateKey {
  :spans(paper.span?.first.year_month(), paper.span?.last.year_month())
}

fn rarest_date(paper: Paper, index: MoneyIndex) -> Stated? {
  claim if result is some(date) {
    paper.named_dates.has(date)
  } else {
    paper.named_dates.is_empty()
  }

  paper.named_dates.min_by(date => index.get(key_for(paper, :names(date)))?.size else 0)
}

fn index_money(all: [Paper]) -> MoneyIndex {
  claim lists_money(result, all)

  var index: MoneyIndex = Map()
  for at, paper in all {
    invariant every done, one in all[..at] {
      one.kind == :bill or is_listed_by_dates(index, one, done)
    }

    if paper.kind is not :bill { list_by_dates(edit index, paper, at) }
  }

  spec listed = index
  for at, paper in all {
    invariant lists_all_of(index, listed) and lists_money(index, all[..at])

    if paper.kind is not :bill and rarest_date(paper, index) is some(date) {
      list_under(edit index, key_for(paper, :rarest(date)), at)
    }
  }

  index
}

fn list_by_dates(edit index: MoneyIndex, paper: Paper, at: Size) {
  claim lists_all_of(index, old index) and is_listed_by_dates(index, paper, at)

  list_under(edit index, key_for(paper, months_spanned(paper)), at)
  for date in paper.named_dates { list_under(edit index, key_for(paper, :names(date)), at) }
}

fn list_under(edit index: MoneyIndex, key: IndexKey, at: Size) {
  claim lists_all_of(index, old index) and is_under(index, key, at)

  index.get_or_insert(key, []).push(at)
}

// Whether a candidate for a copy of the paper passes the test. The candidates are those of the same
// months, those that may name all of its dates, and those that may name only some of them.
fn any_candidate(paper: Paper, index: MoneyIndex, passes: fn(Size) -> Bool) -> Bool {
  any_listed_under(index, key_for(paper, months_spanned(paper)), passes)
    or (rarest_date(paper, index) is some(rare)
      and any_listed_under(index, key_for(paper, :names(rare)), passes))
    or paper.named_dates.any(date => any_listed_under(index, key_for(paper, :rarest(date)), passes))
}

fn any_listed_under(index: MoneyIndex, key: IndexKey, passes: fn(Size) -> Bool) -> Bool {
  index.get(key) is some(positions) and positions.any(at => passes(at))
}
