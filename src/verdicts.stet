// Decides whether a matter is finished, whether it leaves the everyday folders, and which years its
// papers belong to. Only `judge` makes a Matter, so the claims below hold for every one.
import time { Year }
import ./kinds { Kind }
import ./money { Currency }
import ./papers { Hold, Paper }

pub data Years { first: Year, last: Year }

// What keeps a matter open. A Size is the position of the paper that's the cause.
pub type Obstacle =
  | held(Size, Hold)
  | undated(Size)
  | no_amount(Size)
  | mixed_currencies
  | unpaid(i128)
  | overpaid(i128)

pub type Standing = open(Obstacle) | running(since: Year) | finished(Years)

// Papers that stay or leave together, such as a bill and its payments.
pub type Matter { pub readonly papers: List<Paper>, pub readonly standing: Standing }
  claim (@standing is not :open(_)) == (all_clear(@papers) and bills_matched(@papers))
  claim if @standing is :running(since) {
    any paper in @papers { is_endless(paper) }
      and any paper in @papers { starts_in(paper, since) or has_line_in(paper, since) }
      and every paper in @papers { is_all_within(paper, since, 9999) }
  }
  claim if @standing is :finished(years) {
    every paper in @papers {
      not is_endless(paper) and is_all_within(paper, years.first, years.last)
    }
      and any paper in @papers {
        starts_in(paper, years.first) or has_line_in(paper, years.first)
      }
      and any paper in @papers { ends_in(paper, years.last) or has_line_in(paper, years.last) }
  }

spec fn all_clear(papers: [Paper]) -> Bool {
  every paper in papers { paper.period is not none and paper.hold is none }
}

spec fn is_endless(paper: Paper) -> Bool { paper.kind == :policy and not paper.has_end }

spec fn is_within(paper: Paper, first: Int, last: Int) -> Bool {
  paper.period is some(period) and first <= period.first.year and period.last.year <= last
}

// The days of its lines count too.
spec fn is_all_within(paper: Paper, first: Int, last: Int) -> Bool {
  is_within(paper, first, last) and every line in paper.lines { first <= line.day.year <= last }
}

pub spec fn has_line_in(paper: Paper, year: Int) -> Bool {
  any line in paper.lines { line.day.year == year }
}

spec fn starts_in(paper: Paper, year: Int) -> Bool { paper.period?.first.year == year }
spec fn ends_in(paper: Paper, year: Int) -> Bool { paper.period?.last.year == year }

spec fn total(papers: [Paper], kind: Kind) -> Int {
  papers.sum(paper => if paper.kind == kind and paper.amount is some(amount) {
    amount.cents
  } else {
    0
  })
}

spec fn total_of_lines(papers: [Paper]) -> Int {
  papers.sum(paper => if paper.kind == :bill and paper.amount is not none {
    paper.lines.sum(line => line.amount.cents)
  } else {
    0
  })
}

// What the paper adds to the amount that's owed.
pub spec fn owing(paper: Paper) -> Int {
  amount = paper.amount else return 0
  match paper.kind {
    :bill => amount.cents - paper.lines.sum(line => line.amount.cents)
    :refund => amount.cents
    :payment | :credit => -amount.cents
    else => 0
  }
}

spec fn is_counted(paper: Paper) -> Bool { paper.kind is :bill | :payment | :credit | :refund }

// If there's a bill, then every amount is known, and they match to the cent in one currency.
spec fn bills_matched(papers: [Paper]) -> Bool {
  if any paper in papers { paper.kind == :bill } {
    every paper in papers {
      if is_counted(paper) { paper.amount is not none }
    }
      and in_one_currency(papers)
      and total(papers, :payment)
          + total(papers, :credit)
          + total_of_lines(papers)
          - total(papers, :refund)
        == total(papers, :bill)
  }
}

// A reminder or a receipt that only repeats an amount has to do so in the same currency.
spec fn in_one_currency(papers: [Paper]) -> Bool {
  every a in papers {
    every b in papers {
      every x: Currency {
        every y: Currency {
          if names_currency(a, x) and names_currency(b, y) { x == y }
        }
      }
    }
  }
}

spec fn names_currency(paper: Paper, currency: Currency) -> Bool {
  (is_counted(paper) or paper.read_as is not none)
    and (paper.amount?.currency == currency
      or any line in paper.lines { line.amount.currency == currency })
}

pub fn judge(take papers: List<Paper>) -> Matter {
  require papers.size > 0
  claim result.papers == old papers

  standing: Standing = if obstacle(papers) is some(found) {
    :open(found)
  } else if papers.any(paper => paper.kind is :policy and not paper.has_end) {
    :running(years_of(papers).first)
  } else {
    :finished(years_of(papers))
  }

  Matter { papers, standing }
}

// Whether closing `year` takes the matter out of the everyday folders.
pub fn Matter.leaves(self, year: Year) -> Bool {
  // It leaves just when nothing is unclear, undated, unpaid, still running or from a later year.
  claim result
    == (all_clear(@papers)
      and bills_matched(@papers)
      and every paper in @papers { not is_endless(paper) and is_all_within(paper, 0, year) })

  @standing is :finished(years) and years.last <= year
}

// The years in whose folders the paper at this position belongs. Unless a matter is open, each of
// its papers belongs wherever any of them does. An open matter is carried forward, and only leaves
// behind a copy of a paper that itself covers more than one year.
pub fn Matter.years_for(self, at: Size) -> Years? {
  require at < @papers.size

  // A paper that covers several years belongs to each of them, whatever becomes of its matter.
  claim if @papers[at].period is some(period) and period.first.year < period.last.year {
    result is some(years) and is_within(@papers[at], years.first, years.last)
  }

  // A bill that's paid in the next year is in both years, and so is the payment.
  claim if @standing is not :open(_) {
    result is some(years)
      and every paper in @papers { is_all_within(paper, years.first, years.last) }
  }

  // The years are no wider than they have to be.
  claim if result is some(years) {
    match @standing {
      :open(_) => starts_in(@papers[at], years.first) and ends_in(@papers[at], years.last)
      :running(since) => years.first == since and years.last == 9999
      :finished(all) => years == all
    }
  }

  claim if @papers[at].period is none { result is none }

  match @standing {
    :finished(years) => years
    :running(since) => Years { first: since, last: 9999 }
    :open(_) => {
      period = try @papers[at].period
      if period.first.year >= period.last.year { return none }
      Years { first: period.first.year, last: period.last.year }
    }
  }
}

// What the paper adds to the amount that the household owes.
pub fn owed_by(paper: Paper) -> i128 {
  claim result == owing(paper)

  amount = paper.amount else return 0
  match paper.kind {
    :bill => amount.cents - paper.noted_cents()
    :refund => amount.cents
    :payment | :credit => -amount.cents
    :reminder | :receipt | :policy | :other => 0
  }
}

pub fn counts(paper: Paper) -> Bool { paper.kind is :bill | :payment | :credit | :refund }

fn obstacle(papers: [Paper]) -> Obstacle? {
  claim (result is none) == (all_clear(papers) and bills_matched(papers))

  for at, paper in papers {
    if paper.hold is some(hold) { return :held(at, hold) }
    if paper.period is none { return :undated(at) }
  }

  if not papers.any(paper => paper.kind is :bill) { return none }
  if papers.find_where(paper => counts(paper) and paper.amount is none) is some(at) {
    return :no_amount(at)
  }

  if mixes_currencies(papers) { return :mixed_currencies }
  owed = balance(papers)
  if owed > 0 { :unpaid(owed) } else if owed < 0 { :overpaid(-owed) } else { none }
}

pub fn balance(papers: [Paper]) -> i128 {
  claim result
    == total(papers, :bill)
      + total(papers, :refund)
      - total(papers, :payment)
      - total(papers, :credit)
      - total_of_lines(papers)
  claim result == papers.sum(paper => owing(paper))

  var owed: i128 = 0
  for paper in papers { owed += owed_by(paper) }
  owed
}

// An amount that names no currency is taken to be in that of the others.
pub fn mixes_currencies(papers: [Paper]) -> Bool {
  claim result == not in_one_currency(papers)

  named = Currency.all.filter(currency => papers.any(paper => is_in(paper, currency)))
  prove every currency in named {
    any paper in papers { names_currency(paper, currency) }
  }

  named.any(currency => currency != named[0])
}

fn is_in(paper: Paper, currency: Currency) -> Bool {
  claim result == names_currency(paper, currency)

  (counts(paper) or paper.read_as is not none)
    and (paper.amount?.currency == currency
      or paper.lines.any(line => line.amount.currency == currency))
}

fn years_of(papers: [Paper]) -> Years {
  proved require papers.size > 0 and all_clear(papers)
  claim every paper in papers { is_all_within(paper, result.first, result.last) }
  claim any paper in papers {
    starts_in(paper, result.first) or has_line_in(paper, result.first)
  }

  claim any paper in papers {
    ends_in(paper, result.last) or has_line_in(paper, result.last)
  }

  var first: Year = 9999, last: Year = 0
  for at, paper in papers {
    invariant if at == 0 {
      first == 9999
    } else {
      any done in papers[..at] { starts_in(done, first) or has_line_in(done, first) }
    }

    invariant if at == 0 {
      last == 0
    } else {
      any done in papers[..at] { ends_in(done, last) or has_line_in(done, last) }
    }

    own = years_with_lines(paper)
    (first, last) = (min(first, own.first), max(last, own.last))
  }

  Years { first, last }
}

fn years_with_lines(paper: Paper) -> Years {
  claim is_all_within(paper, result.first, result.last)
  claim starts_in(paper, result.first) or has_line_in(paper, result.first)
  claim ends_in(paper, result.last) or has_line_in(paper, result.last)

  period = paper.period else panic("an undated paper keeps its matter open")
  var first = period.first.year, last = period.last.year
  for line in paper.lines {
    (first, last) = (min(first, line.day.year), max(last, line.day.year))
  }

  Years { first, last }
}
