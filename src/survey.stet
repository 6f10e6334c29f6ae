// Finds the papers in a folder and in those below it. It changes nothing, and follows no link.
part archive_survey

import file_details
import io
import system { FileTime }
import time { Year }
import zone
import ./dates
import ./matters { Account, FiledMoney }
import ./money { Amount }
import ./notes { Note }
import ./papers { Paper, Period }

// Files and folders by their paths, each as it was before it was read.
type Entries = Map<Text, io.Stat>

pub data Survey {
  papers: List<Paper> = [],
  entries: Entries = Map(),
  writable_folders: List<Text> = [],
  oddities: List<Text> = [],  // links, pipes and the like
  closed_years: List<Year> = [],
  archived: List<Paper> = [],  // those already filed for the year, and for the years beside it
  filed_money: FiledMoney = FiledMoney {},
}

// Surveys the everyday folder. `archive` is none if there isn't one yet.
pub fn of(living: io.Folder, archive: read io.Folder?) -> Survey {
  var survey = of_tree(living, archive?.stat())
  writable = Set.of(survey.writable_folders)
  for edit paper in survey.papers {
    if not writable.has(papers.folder_of(paper.files[0])) { paper.add_hold(:read_only) }
  }

  survey
}

// `archive` is left out, since it may be inside the folder.
fn of_tree(top: io.Folder, archive: io.Stat?) -> Survey {
  var survey = Survey {}, waiting: List<Text> = [""]
  while waiting.pop() is some(folder) {
    var names = List<Text>()
    for entry in top.list(folder) {
      if entry.name.starts_with(".") or entry.name == "lost+found" { continue }
      path = papers.path_in(folder, entry.name)
      survey.entries[path] = entry.stat
      match entry.stat.kind {
        :file => names.push(entry.name)
        :folder => if not (archive is some(stat) and stat.is_same_file(entry.stat)) {
          waiting.push(path)
        }
        else => survey.oddities.push(path)
      }
    }

    if (mode_of(top, folder) & 0o200) != 0 { survey.writable_folders.push(folder) }
    for stem, members in papers.by_stem(names) {
      survey.papers.push(read_paper(top, folder, stem, members))
    }
  }

  survey
}

// Dates each undated paper by when its files were last saved.
pub fn Survey.fall_back_on_file_times(edit self, local: zone.Zone) {
  // A paper that states a date, even an unclear one, is left as it was.
  claim @papers.size == (old @papers).size
  claim every at, paper in old @papers {
    if paper.period is not none or paper.hold is not none { @papers[at] == paper }
  }

  for edit paper in @papers { date_by_file_time(edit paper, @entries, local) }
}

// An undated paper gets the time of its newest file. A note's time only counts if there's nothing
// else, since a note is often written long after its paper came.
fn date_by_file_time(edit paper: Paper, entries: Entries, local: zone.Zone) {
  times = paper.files.map(path => (not papers.is_note(path), stat_in(entries, path).modified))
  (_, saved) = times.max() else panic("a paper has a file")
  date = local.to_local(saved.moment()).date
  if dates.is_likely_year(date.year) { paper.fall_back_on(date) }
}

pub fn Survey.stat_of(self, path: Str) -> io.Stat { stat_in(@entries, path) }

fn stat_in(entries: Entries, path: Str) -> io.Stat {
  entries.get(path) else panic("the survey saw each file of its papers")
}

// Whether a folder below `top` has just this path. It goes by the listed names, since a disk that
// ignores case would find "id", though no paper's path begins that way.
pub fn has_folder(top: io.Folder, path: Str) -> Bool {
  var folder = ""
  for name in path.split('/') {
    if not top.list_names(folder).has(name) { return false }
    folder = papers.path_in(folder, name)
    if top.stat(folder)?.kind != :folder { return false }
  }

  not folder.is_empty()
}

// The permissions of a folder below `top`, or of `top` itself if the path is empty.
pub fn mode_of(top: io.Folder, folder: Str) -> Int {
  if folder.is_empty() { return file_details.metadata_of(top).mode }
  file_details.metadata_of(top.subfolder(folder)).mode
}

fn read_paper(top: io.Folder, folder: Str, stem: Str, names: [Text]) -> Paper {
  var note = Note {}
  for name in names {
    if not papers.is_note(name) { continue }
    top.open(papers.path_in(folder, name)).each_line(line => note.add_line(line))
  }

  papers.describe(folder, stem, names, note)
}
