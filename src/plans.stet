// What closing a year will do: which year folders get each paper, and which matters leave.
import time { Year }
import ./matters
import ./papers { Paper }
import ./verdicts { Matter }

pub type Plan {
  pub readonly year: Year,
  pub readonly matters: List<Matter>,
  archived_years: Set<Year>,  // those that have a folder, or will get one
}

// `closed_years` are those that the archive already has.
pub fn Plan.new(year: Year, take papers: List<Paper>, closed_years: [Year]) -> Plan {
  all = matters.gather(papers)
  var archived_years = Set.of(closed_years)
  for matter in all {
    for at, paper in matter.papers {
      if matter.years_for(at) is not none and paper.period is some(period) {
        archived_years.extend([period.first.year, period.last.year])
      }
    }
  }

  Plan { year, matters: all, archived_years }
}

// The year folders that the paper at this position goes to, earliest first. A policy that has run
// since 1998 doesn't start a folder of its own for each of the years in between.
pub fn Plan.folders_for(self, matter: Matter, at: Size) -> List<Year> {
  require at < matter.papers.size

  claim every year in result { year <= @year }
  claim if matter.years_for(at) is some(years) and years.first <= min(years.last, @year) {
    result.has(years.first) and result.has(min(years.last, @year))
  }

  // Nothing leaves without a place to go.
  claim if matter.leaves(@year) { not result.is_empty() }

  years = matter.years_for(at) else return []
  last = min(years.last, @year)
  if years.first > last { return [] }

  var folders: List<Year> = [years.first]
  for year in years.first + 1..last {
    if @archived_years.has(year) { folders.push(year) }
  }

  if last > years.first { folders.push(last) }
  folders
}
