// What closing a year will do: which year folders get each paper, and which matters leave.
import time { Year }
import ./matters {
  FiledMoney, are_well_paired, are_fairly_placed, doubts_are_held, reminders_repeat_bills, times,
  times_in,
}
import ./papers { Paper }
import ./remainders
import ./skips { Skipped }
import ./verdicts { Matter, has_line_in }

pub type Plan {
  pub readonly year: Year,
  pub readonly matters: List<Matter>,
  pub readonly skipped: Skipped,
  archived_years: Set<Year>,  // those that have a folder, or will get one
}
  claim every matter in @matters {
    every year: Year {
      if is_filed_under(matter, year, @skipped) { @archived_years.has(year) }
    }
  }
  claim every matter in @matters { remainders.waits_if_skipped(matter, @skipped) }

// `closed_years` are those that the archive already has.
pub fn Plan.new(
  year: Year,
  take papers: List<Paper>,
  closed_years: [Year],
  filed: FiledMoney = FiledMoney {},
  skipped: Skipped = Skipped {},
) -> Plan {
  claim result.year == year and result.skipped == skipped
  claim every found: Paper { times_in(result.matters, found) == times(old papers, found) }
  claim are_well_paired(result.matters, old papers)
    and are_fairly_placed(result.matters, old papers)
  claim reminders_repeat_bills(result.matters)
  claim doubts_are_held(result.matters, old papers, filed)
  claim every other: Year {
    result.archived_years.has(other)
      == (closed_years.has(other)
        or any matter in result.matters { is_filed_under(matter, other, skipped) })
  }

  all = remainders.gather(papers, year, filed, skipped)
  var archived_years = Set.of(closed_years)
  for matter in all { add_years(edit archived_years, matter, skipped) }

  Plan { year, matters: all, skipped, archived_years }
}

fn add_years(edit years: Set<Year>, matter: Matter, skipped: Skipped) {
  claim every year: Year {
    years.has(year) == ((old years).has(year) or is_filed_under(matter, year, skipped))
  }

  for at, paper in matter.papers {
    invariant every year: Year {
      years.has(year)
        == ((old years).has(year)
          or any done in 0..at { bounds_filed(matter, done, year, skipped) })
    }

    if skipped.has_paper(paper) { continue }
    if matter.years_for(at) is not none and paper.period is some(period) {
      years.add(period.first.year)
      years.add(period.last.year)
      if matter.standing is not :open(_) { years.extend(paper.lines.map(line => line.day.year)) }
    }
  }
}

spec fn is_filed_under(matter: Matter, year: Int, skipped: Skipped) -> Bool {
  any at in 0..matter.papers.size { bounds_filed(matter, at, year, skipped) }
}

// Whether the paper at this position is filed at all, and begins or ends in this year. A line's day
// counts as a payment's does, so only once its matter is settled.
spec fn bounds_filed(matter: Matter, at: Size, year: Int, skipped: Skipped) -> Bool {
  at < matter.papers.size
    and not skipped.has_paper(matter.papers[at])
    and matter.years_for(at) is not none
    and matter.papers[at].period is some(period)
    and (period.first.year == year
      or period.last.year == year
      or (matter.standing is not :open(_) and has_line_in(matter.papers[at], year)))
}

// The year folders that the paper at this position goes to, earliest first. A policy that has run
// since 1998 doesn't start a folder of its own for each of the years in between.
pub fn Plan.folders_for(self, matter: Matter, at: Size) -> List<Year> {
  require at < matter.papers.size

  claim every year in result { year <= @year }
  claim if not @skipped.has_paper(matter.papers[at])
      and matter.years_for(at) is some(years)
      and years.first <= min(years.last, @year) {
    result.has(years.first) and result.has(min(years.last, @year))
  }

  // Of the years in between it goes to just those that have a folder, and it goes to no other year.
  claim every year: Year {
    result.has(year)
      == (not @skipped.has_paper(matter.papers[at])
        and matter.years_for(at) is some(years)
        and years.first <= year <= min(years.last, @year)
        and (year == years.first or year == min(years.last, @year) or @archived_years.has(year)))
  }

  claim every next in 1..result.size { result[next - 1] < result[next] }

  // So a paper that's filed can be found under its own date, even in the middle of a long matter.
  claim every year: Year {
    if @matters.has(matter) and bounds_filed(matter, at, year, @skipped) and year <= @year {
      result.has(year)
    }
  }

  // Nothing leaves without a place to go.
  claim if @matters.has(matter) and matter.leaves(@year) { not result.is_empty() }

  if @skipped.has_paper(matter.papers[at]) { return [] }
  years = matter.years_for(at) else return []
  last = min(years.last, @year)
  if years.first > last { return [] }

  var folders: List<Year> = [years.first]
  for year in years.first + 1..last {
    invariant every done: Year {
      folders.has(done)
        == (done == years.first or (years.first < done < year and @archived_years.has(done)))
    }

    if @archived_years.has(year) { folders.push(year) }
  }

  if last > years.first { folders.push(last) }
  folders
}
