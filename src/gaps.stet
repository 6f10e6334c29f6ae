// Finds the months that are missing from monthly series, such as statements and payslips.
import time { Year, YearMonth }
import ./kinds { Kind }
import ./papers { Paper }
import ./skips { Skipped }

// `reference` is only set if it recurs, as the number of an account does and an invoice's doesn't.
pub data Series { place: Text, title: Text, kind: Kind, reference: Text? = none }

// A series that starts or stops in the year may just be new or over, so that's told apart from a
// month that's missing between two others.
pub data Gaps { series: Series, missing: List<YearMonth>, starts: YearMonth?, stops: YearMonth? }

const fewest_months = 3

type Months = Map<Series, Set<YearMonth>>

// The papers of the years on either side show whether a series runs through January and December.
pub fn find(all: [Paper], year: Year) -> List<Gaps> {
  // All that's listed is true, and no monthly series that lacks a month is left out.
  claim every gaps in result { is_true_of(gaps, months_of(all, year, gaps.series), year) }
  claim every series: Series {
    if has_hole(months_of(all, year, series), year) {
      any gaps in result { gaps.series == series }
    }
  }

  var found = List<Gaps>()
  near = months_near(year)
  by_series = months_by_series(all, year)
  for series, months in by_series {
    invariant every gaps in found { is_true_of(gaps, months_of(all, year, gaps.series), year) }
    invariant every other: Series {
      if by_series.has(other)
          and not _rest.has(other)
          and has_hole(months_of(all, year, other), year) {
        any gaps in found { gaps.series == other }
      }
    }

    in_order = near.filter(month => months.has(month))
    prove every month: YearMonth { months.has(month) == has_month(all, year, series, month) }
    proof filter_same(
      near,
      month => months.has(month),
      month => has_month(all, year, series, month),
    )
    prove in_order == months_of(all, year, series)
    if gaps_in(series, in_order, year) is some(gaps) { found.push(gaps) }
  }

  found
}

// Leaves out the series of skipped folders. One may run through several, such as Bank/2025 and
// Bank/2026, so all of its papers count, and it goes by those of the year if it has any.
pub fn find_unskipped(all: [Paper], year: Year, skipped: Skipped) -> List<Gaps> {
  claim every gaps in result { is_true_of(gaps, months_of(all, year, gaps.series), year) }
  claim if skipped.folders.is_empty() { result == find(all, year) }

  found = find(all, year)
  if skipped.folders.is_empty() { return found }

  by_reference = months_by_reference(all, year)
  var in_year = Map<Series, Bool>(), beside = Map<Series, Bool>()  // whether any paper is unskipped
  for paper in all {
    month = paper.series_month else continue
    if (month.year - year).abs() > 1 { continue }
    var series = Series.of(paper)
    if by_reference.get(series) is some(months) and months.size < fewest_months {
      series.reference = none
    }

    edit seen = if month.year == year { in_year } else { beside }
    seen[series] = seen.get(series) == true or not skipped.has_paper(paper)
  }

  found.filter(gaps => (in_year.get(gaps.series) else beside.get(gaps.series)) == true)
}

fn Series.of(paper: Paper) -> Series {
  Series {
    place: paper.place,
    title: paper.series_title,
    kind: paper.kind,
    reference: paper.references.first(),
  }
}

fn months_by_series(all: [Paper], year: Year) -> Months {
  claim every series: Series {
    every month: YearMonth {
      is_in(result, series, month) == has_month(all, year, series, month)
    }
  }

  by_reference = months_by_reference(all, year)
  var merged: Months = Map()
  for series, months in by_reference {
    invariant every other: Series {
      every month: YearMonth {
        is_in(merged, other, month) == any own: Series {
          not _rest.has(own)
            and has_paper(all, year, own, month)
            and other == series_for(all, year, own)
        }
      }
    }

    prove every month: YearMonth { months.has(month) == has_paper(all, year, series, month) }
    proof has_three(months)
    prove (months.size >= 3) == recurs(all, year, series)
    reference = if months.size >= fewest_months { series.reference } else { none }
    merged.get_or_insert(Series { ..series, reference }, Set()).add_all(months)
  }

  merged
}

fn months_by_reference(all: [Paper], year: Year) -> Months {
  claim every series: Series {
    every month: YearMonth {
      is_in(result, series, month) == has_paper(all, year, series, month)
    }
  }

  var by_reference: Months = Map()
  for at, paper in all {
    invariant every series: Series {
      every month: YearMonth {
        is_in(by_reference, series, month) == has_paper(all[..at], year, series, month)
      }
    }

    month = paper.series_month else continue
    if (month.year - year).abs() > 1 { continue }
    by_reference.get_or_insert(Series.of(paper), Set()).add(month)
  }

  by_reference
}

// `months` are in order, with none twice.
fn gaps_in(series: Series, months: [YearMonth], year: Year) -> Gaps? {
  proved require is_in_order(months)
  claim if result is some(gaps) {
    gaps.series == series and is_true_of(gaps, months, year)
  } else {
    not has_hole(months, year)
  }

  if not is_monthly(months) { return none }
  (first, last) = (months[0], months[months.size - 1])
  (january, december) = (YearMonth { year, month: 1 }, YearMonth { year, month: 12 })
  if first.year > year or last.months_until(january) > 1 { return none }

  gaps = Gaps {
    series,
    missing: months_from(first, last).filter(month => month.year == year and not months.has(month)),
    starts: if january.months_until(first) > 0 { first } else { none },
    stops: if last.months_until(december) > 0 { last } else { none },
  }

  if gaps.missing.is_empty() and gaps.starts is none and gaps.stops is none { none } else { gaps }
}

// At least half of the steps are of one month, which rules out quarterly and occasional papers.
fn is_monthly(months: [YearMonth]) -> Bool {
  claim result == comes_monthly(months)

  var short_steps = 0
  for at in 1..months.size {
    if months[at - 1].months_until(months[at]) == 1 { short_steps += 1 }
  }

  months.size >= fewest_months and 2 * short_steps >= months.size - 1
}

fn months_near(year: Year) -> List<YearMonth> {
  claim is_in_order(result)
  claim every month: YearMonth { result.has(month) == (year - 1 <= month.year <= year + 1) }

  months_from(
    YearMonth { year: max(year - 1, 0), month: 1 },
    YearMonth { year: min(year + 1, 9999), month: 12 },
  )
}

fn months_from(first: YearMonth, last: YearMonth) -> List<YearMonth> {
  claim is_in_order(result)
  claim every month: YearMonth {
    result.has(month) == (index(first) <= index(month) <= index(last))
  }

  all = first.through(last)
  prove all.size == max(0, index(last) - index(first) + 1)
  prove every at in 0..all.size { index(all[at]) == index(first) + at }
  prove every month: YearMonth {
    if index(first) <= index(month) <= index(last) { all[index(month) - index(first)] == month }
  }

  all
}

// The terms of the claims above.

spec fn is_true_of(gaps: Gaps, months: [YearMonth], year: Year) -> Bool {
  comes_monthly(months)
    and every month: YearMonth { gaps.missing.has(month) == is_hole(months, year, month) }
    and gaps.starts == (if index(months[0]) > 12 * year + 1 { months.first() } else { none })
    and gaps.stops
      == (if index(months[months.size - 1]) < 12 * year + 12 { months.last() } else { none })
}

spec fn has_hole(months: [YearMonth], year: Year) -> Bool {
  comes_monthly(months) and any month: YearMonth { is_hole(months, year, month) }
}

spec fn is_hole(months: [YearMonth], year: Year, month: YearMonth) -> Bool {
  month.year == year
    and not months.has(month)
    and any other in months { index(other) < index(month) }
    and any other in months { index(other) > index(month) }
}

// A series has three months or more, and at least half of its steps are of one month.
spec fn comes_monthly(months: [YearMonth]) -> Bool {
  short_steps =
    range_list(1, months.size).count(at => index(months[at]) == index(months[at - 1]) + 1)
  months.size >= 3 and 2 * short_steps >= months.size - 1
}

spec fn months_of(all: [Paper], year: Year, series: Series) -> [YearMonth] {
  months_near(year).filter(month => has_month(all, year, series, month))
}

spec fn has_month(all: [Paper], year: Year, series: Series, month: YearMonth) -> Bool {
  any own: Series {
    has_paper(all, year, own, month) and series == series_for(all, year, own)
  }
}

// A reference that doesn't recur is left out of a paper's series.
spec fn series_for(all: [Paper], year: Year, own: Series) -> Series {
  if recurs(all, year, own) { own } else { Series { ..own, reference: none } }
}

spec fn recurs(all: [Paper], year: Year, series: Series) -> Bool {
  any a: YearMonth {
    any b: YearMonth {
      any c: YearMonth {
        a != b
          and b != c
          and a != c
          and has_paper(all, year, series, a)
          and has_paper(all, year, series, b)
          and has_paper(all, year, series, c)
      }
    }
  }
}

// Whether a paper with just this folder, title, kind and reference counts for the month.
spec fn has_paper(all: [Paper], year: Year, series: Series, month: YearMonth) -> Bool {
  year - 1 <= month.year <= year + 1 and any paper in all {
    paper.series_month == month
      and paper.place == series.place
      and paper.series_title == series.title
      and paper.kind == series.kind
      and paper.references.first() == series.reference
  }
}

spec fn is_in(months: Months, series: Series, month: YearMonth) -> Bool {
  months.get(series) is some(found) and found.has(month)
}

spec fn is_in_order(months: [YearMonth]) -> Bool {
  every i in 0..months.size {
    every j in i + 1..months.size { index(months[i]) < index(months[j]) }
  }
}

spec fn index(month: YearMonth) -> Int { 12 * month.year + month.month }

proof fn has_three(months: Set<YearMonth>) {
  claim (months.size >= 3) == any a: YearMonth {
    any b: YearMonth {
      any c: YearMonth {
        a != b and b != c and a != c and months.has(a) and months.has(b) and months.has(c)
      }
    }
  }
}
