// Finds the months that are missing from monthly series, such as statements and payslips.
import time { Year, YearMonth }
import ./kinds { Kind }
import ./papers { Paper }

// `reference` is only set if it recurs, as the number of an account does and an invoice's doesn't.
pub data Series { place: Text, title: Text, kind: Kind, reference: Text? = none }

// A series that starts or stops in the year may just be new or over, so that's told apart from a
// month that's missing between two others.
pub data Gaps { series: Series, missing: List<YearMonth>, starts: YearMonth?, stops: YearMonth? }

const fewest_months = 3

// The papers of the years on either side show whether a series runs through January and December.
pub fn find(all: [Paper], year: Year) -> List<Gaps> {
  var found = List<Gaps>()
  for series, months in months_by_series(all, year) {
    if gaps_in(series, months.keys().sorted_by(month => month.first_day()), year) is some(gaps) {
      found.push(gaps)
    }
  }

  found
}

fn months_by_series(all: [Paper], year: Year) -> Map<Series, Set<YearMonth>> {
  var by_reference = Map<Series, Set<YearMonth>>()
  for paper in all {
    month = paper.month else continue
    if (month.year - year).abs() > 1 { continue }
    series = Series {
      place: paper.place,
      title: paper.title,
      kind: paper.kind,
      reference: paper.references.first(),
    }

    by_reference.get_or_insert(series, Set()).add(month)
  }

  var merged = Map<Series, Set<YearMonth>>()
  for series, months in by_reference {
    reference = if months.size >= fewest_months { series.reference } else { none }
    merged.get_or_insert(Series { ..series, reference }, Set()).add_all(months)
  }

  merged
}

// `months` are in order, with none twice.
fn gaps_in(series: Series, months: [YearMonth], year: Year) -> Gaps? {
  if not is_monthly(months) { return none }
  (first, last) = (months[0], months[months.size - 1])
  (january, december) = (YearMonth { year, month: 1 }, YearMonth { year, month: 12 })
  if first.year > year or last.months_until(january) > 1 { return none }

  gaps = Gaps {
    series,
    missing: first.through(last).filter(month => month.year == year and not months.has(month)),
    starts: if january.months_until(first) > 0 { first } else { none },
    stops: if last.months_until(december) > 0 { last } else { none },
  }

  if gaps.missing.is_empty() and gaps.starts is none and gaps.stops is none { none } else { gaps }
}

// At least half of the steps are of one month, which rules out quarterly and occasional papers.
fn is_monthly(months: [YearMonth]) -> Bool {
  var short_steps = 0
  for at in 1..months.size {
    if months[at - 1].months_until(months[at]) == 1 { short_steps += 1 }
  }

  months.size >= fewest_months and 2 * short_steps >= months.size - 1
}
