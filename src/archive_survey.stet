// Reads what a plan needs from the archive: its years, the papers that count for gaps, and the
// money that mustn't count a second time.
part of survey

// Reads just the year folders that bear on gaps or on money that's here. If there's a time zone,
// file times date the papers in them.
pub fn Survey.read_archive(edit self, archive: io.Folder, year: Year, local: zone.Zone?) {
  @closed_years = closed_years(archive)
  paid_in = matters.years_of_payments_for(@papers)
  bills_here = BillsHere.among(@papers, @entries)
  for closed in @closed_years {
    is_near = (closed - year).abs() <= 1
    if not is_near and not paid_in.has(closed) { continue }
    folder = YearFolder.read(archive.subfolder("{closed}"), local)
    folder.add_money_to(edit @filed_money, @papers, bills_here)
    if is_near { @archived.append(take folder.papers) }
  }
}

// The years that have a folder in the archive.
fn closed_years(archive: io.Folder) -> List<Year> {
  archive.list().filter_map(entry => {
    if entry.stat.kind is :folder { Year.of(try dates.year_in(entry.name)) } else { none }
  })
}

// A close may have added the "(2)" in a name, or the household may have. That number is part of a
// title, and so of an account, so such a paper is also read without it.
type YearFolder {
  papers: List<Paper>,
  unnumbered: List<List<Paper>>,  // for each paper, what it was if a close numbered it
  entries: Entries,
}

fn YearFolder.read(top: io.Folder, local: zone.Zone?) -> YearFolder {
  Survey { papers: filed, entries, .. } = take of_tree(top, none)
  unnumbered = filed.map(paper => read_without_number(top, paper))
  var folder = YearFolder { papers: filed, unnumbered, entries }
  if local is some(here) { folder.fall_back_on_file_times(here) }
  folder
}

// It's empty unless the paper has a number.
fn read_without_number(top: io.Folder, paper: Paper) -> List<Paper> {
  if not paper.files[0].has(')') { return [] }
  papers.by_stem(paper.files.map(path => papers.name_of(path))).filter_map((stem, names) => {
    read_paper(top, papers.folder_of(paper.files[0]), try papers.unnumbered(stem), names)
  })
}

fn YearFolder.fall_back_on_file_times(edit self, local: zone.Zone) {
  for edit paper in @papers { date_by_file_time(edit paper, @entries, local) }
  for edit originals in @unnumbered {
    for edit paper in originals { date_by_file_time(edit paper, @entries, local) }
  }
}

fn YearFolder.add_money_to(self, edit money: FiledMoney, here: [Paper], bills_here: BillsHere) {
  for at, paper in @papers {
    if not bills_here.has_lines_of(paper) { money.add(paper) }
    for original in @unnumbered[at] {
      if not bills_here.has_lines_of(original) { money.add(original) }
    }
  }

  spent = matters.spent_among(@once_in_each_account(), here, bill => bills_here.has(bill, @entries))
  money.spent.append(spent)
}

// If a number makes no difference to a paper's account, pairing mustn't find it there twice.
fn YearFolder.once_in_each_account(self) -> List<Paper> {
  var all = List<Paper>()
  for at, paper in @papers {
    originals = @unnumbered[at]
    account = matters.account_of(paper)
    if originals.all(original => matters.account_of(original) != account) { all.push(paper) }
    all.extend(originals)
  }

  all
}

// A bill of two years is in the archive and here too, and its copy mustn't make the next close pair
// differently. That raises two questions, each with a rule of its own. `has_lines_of` asks about
// the bill's note, which may have been edited since it was copied. `has` asks about the bill
// itself, which is the same bill whatever its note says now.
type BillsHere {
  noted: Map<Text, List<Paper>>,  // those with lines, by their paths without endings
  marks: Set<Mark>,
}

fn BillsHere.among(here: [Paper], entries: Entries) -> BillsHere {
  noted = here.filter(paper => not paper.lines.is_empty())
  bills = here.filter(paper => paper.kind is :bill | :reminder)
  BillsHere {
    noted: noted.group_by(bill => "{papers.without_endings(bill.files[0])}"),
    marks: Set.of(bills.flat_map(bill => marks_of(bill, entries))),
  }
}

// Whether the filed bill's lines are here too, where they take their own papers. It takes the same
// path, lines and references. If in doubt the filed lines count, which can only hold a payment that
// no line here has taken.
fn BillsHere.has_lines_of(self, filed: Paper) -> Bool {
  not filed.lines.is_empty() and stems_of(filed).any(stem => {
    @noted.get(stem) is some(bills)
      and bills.any(bill => bill.lines == filed.lines and bill.references == filed.references)
  })
}

// Whether the filed bill is here too, so that its payments aren't spent. It may have been moved or
// renamed, since a bill that was taken for gone would have its own payment held at every close.
fn BillsHere.has(self, filed: Paper, entries: Entries) -> Bool {
  marks_of(filed, entries).any(mark => @marks.has(mark))
}

// A bill and its copy read the same. They also have one path or, if the bill has been moved or
// renamed, a file of one size and time.
type Likeness = path(Text) | file(Int, FileTime)
type Mark = (Likeness, Account?, Period?, Amount?)

fn marks_of(bill: Paper, entries: Entries) -> List<Mark> {
  var found = stems_of(bill).map(stem => Likeness.path(stem))
  for path in bill.files {
    stat = stat_in(entries, path)
    found.push(:file(stat.size, stat.modified))
  }

  found.map(likeness => (likeness, matters.account_of(bill), bill.period, bill.amount))
}

// The paper's path without its endings, with and without any number.
fn stems_of(paper: Paper) -> List<Text> {
  stem = papers.without_endings(paper.files[0])
  [stem, papers.without_endings(papers.unnumbered(stem) else stem)]
}
