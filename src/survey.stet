// Finds the papers in a folder and in those below it. It changes nothing, and follows no link.
import file_details
import io
import time { Year }
import zone
import ./dates
import ./notes { Note }
import ./papers { Paper }

pub data Survey {
  papers: List<Paper> = [],
  entries: Map<Text, io.Stat> = Map(),  // every file and folder, as it was before it was read
  writable_folders: List<Text> = [],
  oddities: List<Text> = [],  // links, pipes and the like
  closed_years: List<Year> = [],
  archived: List<Paper> = [],  // those already filed for the year, and for the years beside it
}

// `archive` is none if there isn't one yet.
pub fn of(living: io.Folder, archive: read io.Folder?, year: Year) -> Survey {
  opened = archive else return of_tree(living, none)
  var survey = of_tree(living, opened.stat())
  survey.closed_years = closed_years(opened)
  for closed in survey.closed_years.filter(closed => (closed - year).abs() <= 1) {
    survey.archived.append(of_tree(opened.subfolder("{closed}"), none).papers)
  }

  survey
}

// `archive` is left out, since it may be inside the folder.
fn of_tree(top: io.Folder, archive: io.Stat?) -> Survey {
  var survey = Survey {}, waiting: List<Text> = [""]
  while waiting.pop() is some(folder) {
    var names = List<Text>()
    for entry in top.list(folder) {
      if entry.name.starts_with(".") or entry.name == "lost+found" { continue }
      path = papers.path_in(folder, entry.name)
      survey.entries[path] = entry.stat
      match entry.stat.kind {
        :file => names.push(entry.name)
        :folder => if not (archive is some(stat) and stat.is_same_file(entry.stat)) {
          waiting.push(path)
        }
        else => survey.oddities.push(path)
      }
    }

    is_writable = (mode_of(top, folder) & 0o200) != 0
    if is_writable { survey.writable_folders.push(folder) }
    var found = papers_in(top, folder, names)
    for edit paper in found {
      if not is_writable { paper.add_hold(:read_only) }
    }

    survey.papers.append(found)
  }

  survey
}

// Dates each undated paper by the time of its newest file. A note's time only counts if there's
// nothing else, since a note is often written long after its paper came.
pub fn Survey.fall_back_on_file_times(edit self, local: zone.Zone) {
  // A paper that states a date, even an unclear one, is left as it was.
  claim @papers.size == (old @papers).size
  claim every at, paper in old @papers {
    if paper.period is not none or paper.hold is not none { @papers[at] == paper }
  }

  for at in 0..@papers.size {
    times = @papers[at].files.map(path => (not papers.is_note(path), @stat_of(path).modified))
    (_, saved) = times.max() else panic("a paper has a file")
    date = local.to_local(saved.moment()).date
    if dates.is_likely_year(date.year) { @papers[at].fall_back_on(date) }
  }
}

pub fn Survey.stat_of(self, path: Str) -> io.Stat {
  @entries.get(path) else panic("the survey saw each file of its papers")
}

// The years that have a folder in the archive.
fn closed_years(archive: io.Folder) -> List<Year> {
  archive.list().filter_map(entry => {
    if entry.stat.kind is :folder { Year.of(try dates.year_in(entry.name)) } else { none }
  })
}

// The permissions of a folder below `top`, or of `top` itself if the path is empty.
pub fn mode_of(top: io.Folder, folder: Str) -> Int {
  if folder.is_empty() { return file_details.metadata_of(top).mode }
  file_details.metadata_of(top.subfolder(folder)).mode
}

fn papers_in(top: io.Folder, folder: Str, names: [Text]) -> List<Paper> {
  var found = List<Paper>()
  for stem, members in papers.by_stem(names) {
    var note = Note {}
    for name in members {
      if not papers.is_note(name) { continue }
      top.open(papers.path_in(folder, name)).each_line(line => note.add_line(line))
    }

    found.push(papers.describe(folder, stem, members, note))
  }

  found
}
