// The two commands. Each returns its report.
import file_details
import io
import system
import time
import zone
import ./departures { Departure }
import ./new_year
import ./papers
import ./plans { Plan }
import ./report
import ./skips { Skipped }
import ./survey { Survey }
import ./verdicts { Matter }
import ./year_folders { Original }

pub type Year = Int where 1900 <= it <= 2098

pub table Refusal | message: LogLine {
  year_not_over   | "that year isn't over yet"
  same_folder     | "the archive can't be the everyday folder itself"
  inside_archive  | "the everyday folder is in a year folder of the archive"
  skipped_archive | "a skipped folder can't hold the archive, or be in it"
  busy            | "another run is at work in these folders"
  interrupted     | "a close was interrupted, so run it again first"
}

pub data NoFolderToSkip { given: Text }

// `is_complete` is false if a finished matter had to stay.
pub data Outcome { report: Text, is_complete: Bool = true }

pub fn preview(
  year: Year,
  folder: Path,
  archive_path: Path,
  file_dates: Bool,
  skip: [Text],
) -> Outcome {
  claim never uses files except [files.read, io.Folder.lock]
  claim before look(_, _, _, asked) { asked == file_dates }

  refuse_overlap(year, folder, archive_path)
  living = io.Folder.open_to_read(folder)
  _lock = lock(living, shared: true)
  skipped = find_skipped(living, skip)
  refuse_skipped_archive(skipped, folder, archive_path)
  if living.exists(departures.journal_name) { fail Refusal.interrupted }

  var archive: io.Folder? = none
  if io.exists(archive_path) { archive = io.Folder.open_to_read(archive_path) }
  found = look(living, archive, year, file_dates)
  plan = Plan(year, found.papers, found.closed_years, found.filed_money, skipped)
  ending = "This is only the plan for {year}. Nothing has changed.\n"
  Outcome { report: report.skipped_folders(skipped) + report.text(plan, found) + ending }
}

pub fn close(
  year: Year,
  folder: Path,
  archive_path: Path,
  file_dates: Bool,
  skip: [Text],
) -> Outcome {
  // Only what the plan for this year lets go is handed over for removal, once the copies are made.
  claim before departures.carry_out(here, there, groups) {
    any make_copies(from, to, plan, _) returned _ {
      here.name == from.name
        and there.name == to.name
        and plan.year == year
        and is_leaving(plan, groups)
    }
  }

  // Nothing is changed until the skipped folders are found, and every step is told of them.
  claim before open_archive(_) { find_skipped(_, skip) returned _ }
  claim before departures.resume(_, _, spared) { find_skipped(_, skip) returned spared }
  claim before new_year.folders(_, _, spared) { find_skipped(_, skip) returned spared }
  claim before make_copies(_, _, plan, _) { find_skipped(_, skip) returned plan.skipped }

  // No file in one of them is handed over for removal.
  claim before departures.carry_out(_, _, groups) {
    any find_skipped(_, _) returned spared {
      every group in groups {
        every departure in group { not spared.has(departure.path) }
      }
    }
  }

  // The copies go to the archive that was named.
  claim before make_copies(_, to, _, _) {
    any open_archive(path) returned opened {
      identical(path, archive_path) and to.name == opened.name
    }
  }

  // The plan is made from all that was found.
  claim before Plan.new(_, all, closed_years, filed, _) {
    any look(_, _, _, _) returned found {
      all == found.papers and closed_years == found.closed_years and filed == found.filed_money
    }
  }

  claim before look(_, _, _, asked) { asked == file_dates }
  claim if succeeds { departures.carry_out returned _ }

  today = local_zone().to_local(Clock.now()).date
  if year >= today.year { fail Refusal.year_not_over }
  refuse_overlap(year, folder, archive_path)

  living = io.Folder.open_to_edit(folder)
  _living_lock = lock(living)
  skipped = find_skipped(living, skip)
  refuse_skipped_archive(skipped, folder, archive_path)
  archive = open_archive(archive_path)
  _archive_lock = lock(archive)

  has_resumed = departures.resume(living, archive, skipped)
  found = look(living, archive, year, file_dates)
  plan = Plan(year, found.papers, found.closed_years, found.filed_money, skipped)
  copies = make_copies(living, archive, plan, found)
  new_year.make_folders(living, new_year.folders(found, year, skipped))
  stayed = departures.carry_out(living, archive, leaving(plan, copies))

  var opening = report.skipped_folders(skipped)
  if has_resumed { opening.add("Finished a close that was interrupted.\n\n") }
  ending = if stayed.is_empty() { "is closed" } else { "isn't fully closed, so run this again" }
  Outcome {
    report: "{opening}{report.text(plan, found, Set.of(stayed))}{year} {ending}.\n",
    is_complete: stayed.is_empty(),
  }
}

fn local_zone() -> zone.Zone { zone.local(system.time_zone()) }

fn look(living: io.Folder, archive: read io.Folder?, year: Year, file_dates: Bool) -> Survey {
  // Unless they're asked for, file times date nothing.
  claim if not file_dates { papers.Paper.fall_back_on never called }
  claim if succeeds and not file_dates {
    any survey.of(_, _) returned seen { result.papers == seen.papers }
  }

  var found = survey.of(living, archive)
  local: zone.Zone? = if file_dates { local_zone() } else { none }
  if local is some(here) { found.fall_back_on_file_times(here) }
  if archive is some(opened) { found.read_archive(opened, year, local) }
  found
}

// Otherwise a paper could pass for its own copy, or the everyday folder be made read-only.
fn refuse_overlap(year: Year, folder: Path, archive: Path) {
  if not io.is_within(folder, archive) { return }
  if io.is_within(archive, folder) { fail Refusal.same_folder }
  for closed in 1900..=year {
    if io.is_within(folder, "{archive}/{closed}") { fail Refusal.inside_archive }
  }
}

fn find_skipped(living: io.Folder, skip: [Text]) -> Skipped {
  var folders = Set<Text>()
  for given in skip {
    folder = given.strip_suffix("/") else given
    if not survey.has_folder(living, folder) { fail NoFolderToSkip { given } }
    folders.add("{folder}/")
  }

  Skipped { folders }
}

// Filing would change such a folder. An archive that's around the everyday folder does no harm.
fn refuse_skipped_archive(skipped: Skipped, folder: Path, archive: Path) {
  for name in skipped.folders {
    path = folder.inside(name.trim_suffix("/")) else panic("it was found in the everyday folder")
    is_in_archive = io.is_within(path, archive) and io.is_within(archive, folder)
    if is_in_archive or io.is_within(archive, path) { fail Refusal.skipped_archive }
  }
}

fn lock(folder: io.Folder, shared: Bool = false) -> io.Lock {
  folder.lock(wait: 0s, shared: shared) catch io.Error { reason: :busy, .. } { fail Refusal.busy }
}

// Only the last folder of the path is made. If more is missing, a disk may not be mounted.
fn open_archive(path: Path) -> io.Folder {
  file_details.make_folder(path, 0o777) catch io.Error { reason: :exists, .. } {
    io.sync_parent(path)
  }

  io.Folder.open_to_edit(path)
}

// Returns where each file's copy is, in the latest year that has one.
fn make_copies(
  living: io.Folder,
  archive: io.Folder,
  plan: Plan,
  found: Survey,
) -> Map<Text, Text> {
  // Each file goes to every year folder that's planned for it.
  claim if succeeds {
    every year: time.Year {
      every path: Text {
        if is_planned(plan, plan.matters, year, path) {
          any year_folders.add_to_year(_, there, filled, originals) returned _ {
            there.name == archive.name and filled == year and has_path(originals, path)
          }
        }
      }
    }
  }

  // And it goes to no other.
  claim before year_folders.add_to_year(_, _, year, originals) {
    every original in originals { is_planned(plan, plan.matters, year, original.path) }
  }

  // The archive gets nothing from a skipped folder.
  claim before year_folders.add_to_year(_, _, _, originals) {
    every original in originals { not plan.skipped.has(original.path) }
  }

  var copies = Map<Text, Text>()
  entries = originals_by_year(plan, found).entry_list().sorted_by(entry => entry.key)
  for at, entry in entries {
    invariant every done in entries[..at] {
      any year_folders.add_to_year(_, there, filled, originals) returned _ {
        there.name == archive.name and filled == done.key and originals == done.value
      }
    }

    for path, place in year_folders.add_to_year(living, archive, entry.key, entry.value) {
      copies[path] = place
    }
  }

  copies
}

type Filing = Map<time.Year, List<Original>>

spec fn has_path(originals: [Original], path: Text) -> Bool {
  any original in originals { original.path == path }
}

spec fn is_listed(by_year: Filing, year: time.Year, path: Text) -> Bool {
  by_year.get(year) is some(originals) and has_path(originals, path)
}

spec fn is_planned(plan: Plan, matters: [Matter], year: time.Year, path: Text) -> Bool {
  any matter in matters {
    any at in 0..matter.papers.size { goes_to(plan, matter, at, year, path) }
  }
}

spec fn goes_to(plan: Plan, matter: Matter, at: Size, year: time.Year, path: Text) -> Bool {
  at < matter.papers.size
    and matter.papers[at].files.has(path)
    and plan.folders_for(matter, at).has(year)
}

fn originals_by_year(plan: Plan, found: Survey) -> Filing {
  claim every year: time.Year {
    every path: Text {
      is_listed(result, year, path) == is_planned(plan, plan.matters, year, path)
    }
  }

  var by_year: Filing = Map()
  for number, matter in plan.matters {
    invariant every year: time.Year {
      every path: Text {
        is_listed(by_year, year, path) == is_planned(plan, plan.matters[..number], year, path)
      }
    }

    spec before = by_year
    for at, paper in matter.papers {
      invariant every year: time.Year {
        every path: Text {
          is_listed(by_year, year, path)
            == (is_listed(before, year, path)
              or any done in 0..at { goes_to(plan, matter, done, year, path) })
        }
      }

      list_under(edit by_year, plan.folders_for(matter, at), paper.files, found)
    }
  }

  by_year
}

fn list_under(edit by_year: Filing, years: [time.Year], files: [Text], found: Survey) {
  claim every year: time.Year {
    every path: Text {
      is_listed(by_year, year, path)
        == (is_listed(old by_year, year, path) or (years.has(year) and files.has(path)))
    }
  }

  originals = files.map(path => Original { path, was: found.stat_of(path) })
  prove every path: Text { has_path(originals, path) == files.has(path) }
  for at, next in years {
    invariant every year: time.Year {
      every path: Text {
        is_listed(by_year, year, path)
          == (is_listed(old by_year, year, path) or (years[..at].has(year) and files.has(path)))
      }
    }

    by_year.get_or_insert(next, []).extend(originals)
  }
}

// Whether there's a group for each matter that leaves, with just that matter's files.
spec fn is_leaving(plan: Plan, groups: [List<Departure>]) -> Bool {
  due = plan.matters.filter(matter => matter.leaves(plan.year))
  groups.size == due.size and every at in 0..due.size {
    groups[at].map(departure => departure.path) == due[at].papers.flat_map(paper => paper.files)
  }
}

fn leaving(plan: Plan, copies: Map<Text, Text>) -> List<List<Departure>> {
  claim is_leaving(plan, result)
  claim every group in result {
    every departure in group { not plan.skipped.has(departure.path) }
  }

  plan.matters.filter(matter => matter.leaves(plan.year)).map(matter => {
    matter.papers.flat_map(paper => paper.files).map(path => {
      Departure { path, archived: copies.get(path) else panic("what leaves has a year folder") }
    })
  })
}
