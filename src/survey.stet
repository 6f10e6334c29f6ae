// Finds the papers in a folder and in those below it. It changes nothing, and follows no link.
import file_details
import io
import system { FileTime }
import time { Year }
import zone
import ./dates
import ./matters { Account, FiledMoney }
import ./money { Amount }
import ./notes { Note }
import ./papers { Paper, Period }

pub data Survey {
  papers: List<Paper> = [],
  entries: Map<Text, io.Stat> = Map(),  // every file and folder, as it was before it was read
  writable_folders: List<Text> = [],
  oddities: List<Text> = [],  // links, pipes and the like
  closed_years: List<Year> = [],
  archived: List<Paper> = [],  // those already filed for the year, and for the years beside it
  filed_money: FiledMoney = FiledMoney {},
}

// Surveys the everyday folder. `archive` is none if there isn't one yet.
pub fn of(living: io.Folder, archive: read io.Folder?) -> Survey {
  var survey = of_tree(living, archive?.stat())
  writable = Set.of(survey.writable_folders)
  for edit paper in survey.papers {
    if not writable.has(papers.folder_of(paper.files[0])) { paper.add_hold(:read_only) }
  }

  survey
}

// Reads just the year folders that bear on gaps or on money that's here. If there's a time zone,
// file times date the money in them.
pub fn Survey.read_archive(edit self, archive: io.Folder, year: Year, local: zone.Zone?) {
  @closed_years = closed_years(archive)
  paid_in = matters.years_of_payments_for(@papers)
  noted_here = @papers
    .filter(paper => not paper.lines.is_empty())
    .group_by(bill => "{papers.without_endings(bill.files[0])}")
  bills_here = Set.of(
    @papers.filter(paper => paper.kind is :bill | :reminder).flat_map(bill => @marks_of(bill))
  )

  for closed in @closed_years {
    is_near = (closed - year).abs() <= 1
    if not is_near and not paid_in.has(closed) { continue }
    top = archive.subfolder("{closed}")
    Survey { papers: filed, entries, .. } = take of_tree(top, none)
    gone = payments_among(filed, top).filter(paper => not is_still_here(paper, noted_here))
    var paid = Survey { papers: gone, entries }
    if local is some(here) { paid.fall_back_on_file_times(here) }
    for paper in paid.papers { @filed_money.add(paper) }
    var whole = Survey { papers: as_they_came(filed, top), entries: take paid.entries }
    if local is some(here) { whole.fall_back_on_file_times(here) }
    spent = matters.spent_among(whole.papers, @papers, bill => {
      whole.marks_of(bill).any(mark => bills_here.has(mark))
    })

    @filed_money.spent.append(spent)
    if is_near { @archived.append(filed) }
  }
}

// `archive` is left out, since it may be inside the folder.
fn of_tree(top: io.Folder, archive: io.Stat?) -> Survey {
  var survey = Survey {}, waiting: List<Text> = [""]
  while waiting.pop() is some(folder) {
    var names = List<Text>()
    for entry in top.list(folder) {
      if entry.name.starts_with(".") or entry.name == "lost+found" { continue }
      path = papers.path_in(folder, entry.name)
      survey.entries[path] = entry.stat
      match entry.stat.kind {
        :file => names.push(entry.name)
        :folder => if not (archive is some(stat) and stat.is_same_file(entry.stat)) {
          waiting.push(path)
        }
        else => survey.oddities.push(path)
      }
    }

    if (mode_of(top, folder) & 0o200) != 0 { survey.writable_folders.push(folder) }
    for stem, members in papers.by_stem(names) {
      survey.papers.push(read_paper(top, folder, stem, members))
    }
  }

  survey
}

// A close may have added the "(2)" in a name, so such a paper is also read without it.
fn payments_among(filed: [Paper], top: io.Folder) -> List<Paper> {
  var payments = List<Paper>()
  for paper in filed {
    payments.push(paper)
    payments.append(without_number(paper, top))
  }

  payments
}

// For pairing, it has to be in its account just once.
fn as_they_came(filed: [Paper], top: io.Folder) -> List<Paper> {
  var all = List<Paper>()
  for paper in filed {
    originals = without_number(paper, top)
    account = matters.account_of(paper)
    if originals.all(original => matters.account_of(original) != account) { all.push(paper) }
    all.append(originals)
  }

  all
}

// It's empty unless the paper has a number.
fn without_number(paper: Paper, top: io.Folder) -> List<Paper> {
  if not paper.files[0].has(')') { return [] }
  papers.by_stem(paper.files.map(path => papers.name_of(path))).filter_map((stem, names) => {
    read_paper(top, papers.folder_of(paper.files[0]), try papers.unnumbered(stem), names)
  })
}

// A bill of two years is in the archive and here too, where its lines take their own papers. Its
// copy mustn't make the next close pair differently.
fn is_still_here(filed: Paper, noted_here: Map<Text, List<Paper>>) -> Bool {
  stems_of(filed).any(name => {
    noted_here.get(name) is some(bills)
      and bills.any(bill => bill.lines == filed.lines and bill.references == filed.references)
  })
}

// The paper's path without its endings, with and without any number.
fn stems_of(paper: Paper) -> List<Text> {
  stem = papers.without_endings(paper.files[0])
  [stem, papers.without_endings(papers.unnumbered(stem) else stem)]
}

// A bill and its copy read the same. They also have one path or, if the bill has been moved or
// renamed, a file of one size and time.
type Likeness = path(Text) | file(Int, FileTime)
type Mark = (Likeness, Account?, Period?, Amount?)

fn Survey.marks_of(self, bill: Paper) -> List<Mark> {
  var found = stems_of(bill).map(stem => Likeness.path(stem))
  for path in bill.files {
    found.push(:file(@stat_of(path).size, @stat_of(path).modified))
  }

  found.map(likeness => (likeness, matters.account_of(bill), bill.period, bill.amount))
}

// Dates each undated paper by the time of its newest file. A note's time only counts if there's
// nothing else, since a note is often written long after its paper came.
pub fn Survey.fall_back_on_file_times(edit self, local: zone.Zone) {
  // A paper that states a date, even an unclear one, is left as it was.
  claim @papers.size == (old @papers).size
  claim every at, paper in old @papers {
    if paper.period is not none or paper.hold is not none { @papers[at] == paper }
  }

  for at in 0..@papers.size {
    times = @papers[at].files.map(path => (not papers.is_note(path), @stat_of(path).modified))
    (_, saved) = times.max() else panic("a paper has a file")
    date = local.to_local(saved.moment()).date
    if dates.is_likely_year(date.year) { @papers[at].fall_back_on(date) }
  }
}

pub fn Survey.stat_of(self, path: Str) -> io.Stat {
  @entries.get(path) else panic("the survey saw each file of its papers")
}

// The years that have a folder in the archive.
fn closed_years(archive: io.Folder) -> List<Year> {
  archive.list().filter_map(entry => {
    if entry.stat.kind is :folder { Year.of(try dates.year_in(entry.name)) } else { none }
  })
}

// Whether a folder below `top` has just this path. It goes by the listed names, since a disk that
// ignores case would find "id", though no paper's path begins that way.
pub fn has_folder(top: io.Folder, path: Str) -> Bool {
  var folder = ""
  for name in path.split('/') {
    if not top.list_names(folder).has(name) { return false }
    folder = papers.path_in(folder, name)
    if top.stat(folder)?.kind != :folder { return false }
  }

  not folder.is_empty()
}

// The permissions of a folder below `top`, or of `top` itself if the path is empty.
pub fn mode_of(top: io.Folder, folder: Str) -> Int {
  if folder.is_empty() { return file_details.metadata_of(top).mode }
  file_details.metadata_of(top.subfolder(folder)).mode
}

fn read_paper(top: io.Folder, folder: Str, stem: Str, names: [Text]) -> Paper {
  var note = Note {}
  for name in names {
    if not papers.is_note(name) { continue }
    top.open(papers.path_in(folder, name)).each_line(line => note.add_line(line))
  }

  papers.describe(folder, stem, names, note)
}
