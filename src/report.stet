// Words a plan for the household: a section for each outcome, and in it a line for each file.
import printf
import ./gaps { Gaps }
import ./money
import ./new_year
import ./papers { Paper }
import ./plans { Plan }
import ./skips { Skipped }
import ./survey { Survey }
import ./verdicts { Matter, Obstacle }

table Section | heading: Str {
  archived    | "Finished, to the archive"
  shared      | "Shared, in the archive and here too"
  open        | "Open, carried forward"
  undated     | "Undated, left in place"
  oddities    | "Not plain files, left in place"
  stuck       | "Copied but not removed, since a file was changed, in use or couldn't be moved"
}

data Line { section: Section, path: Text, remark: Text = "" }

pub fn skipped_folders(skipped: Skipped) -> Text {
  var report = ""
  add_section(edit report, "Skipped folders", skipped.folders.keys().sorted())
  report
}

// `stayed` has the files that should have left, and couldn't.
pub fn text(plan: Plan, found: Survey, stayed: Set<Text> = Set()) -> Text {
  var lines = found.oddities.map(path => Line { section: :oddities, path }), later = 0
  for matter in plan.matters {
    if matter.papers.all(paper => is_after(paper, plan.year)) {
      later += matter.papers.sum(paper => paper.files.count(path => not plan.skipped.has(path)))
      continue
    }

    for at, paper in matter.papers {
      (section, remark) = outcome(plan, matter, at)
      for path in paper.files {
        lines.push(Line { section: if stayed.has(path) { :stuck } else { section }, path, remark })
      }
    }
  }

  lines.retain(line => not plan.skipped.has(line.path))
  lines.sort_by(line => line.path[..])
  var report = ""
  for section in Section.all {
    rows = lines.filter(line => line.section == section).map(line => line.path + line.remark)
    add_section(edit report, section.heading, rows)
  }

  new_folders =
    new_year.folders(found, plan.year, plan.skipped).map(folder => "{folder.path}/").sorted()
  add_section(edit report, "New folders for {plan.year + 1}", new_folders)
  monthly = gaps.find_unskipped(found.papers + found.archived, plan.year, plan.skipped)
  add_section(
    edit report,
    "Gaps in monthly series",
    monthly.map(one => describe_gaps(one)).sorted(),
  )
  if later > 0 {
    report.add("{later.with_noun("file", "files")} from after {plan.year} left in place.\n\n")
  }

  report
}

fn is_after(paper: Paper, year: Int) -> Bool {
  paper.period is some(period)
    and period.first.year > year
    and paper.lines.all(line => line.day.year > year)
}

fn add_section(edit report: Text, heading: Str, rows: [Text]) {
  if rows.is_empty() { return }
  report.add("{heading} ({rows.size}):\n")
  for row in rows { report.add("  {printf.replace_control_chars(row)}\n") }
  report.add("\n")
}

fn outcome(plan: Plan, matter: Matter, at: Size) -> (Section, Text) {
  years = plan.folders_for(matter, at).map(year => "{year}").join(", ")
  copies = if years.is_empty() { "" } else { " -> {years}" }
  match matter.standing {
    :finished(_) => (if matter.leaves(plan.year) { :archived } else { :shared }, copies)
    :running(_) => (:shared, "{copies}: it states no end")
    :open(:undated(_)) if matter.papers.size == 1 => (:undated, "")
    :open(obstacle) => (:open, "{copies}: {explain(obstacle, matter, at)}")
  }
}

fn explain(obstacle: Obstacle, matter: Matter, at: Size) -> Text {
  (cause, reason): (Size, Text) = match obstacle {
    :unpaid(cents) => (at, "{money.text(cents)} is unpaid")
    :overpaid(cents) => (at, "{money.text(cents)} is overpaid")
    :mixed_currencies => (at, "the amounts are in different currencies")
    :held(position, hold) => (position, hold.message)
    :undated(position) => (position, "it has no date")
    :no_amount(position) => (position, "it has no amount")
  }

  if cause == at { reason } else { "waits for {matter.papers[cause].files[0]}" }
}

fn describe_gaps(found: Gaps) -> Text {
  var name = List<Text>(), facts = List<Text>()
  series = found.series
  if not series.title.is_empty() { name.push(series.title) }
  if series.kind is not :policy | :other { name.push(series.kind.name) }
  if series.reference is some(reference) { name.push("#{reference}") }

  if found.starts is some(month) { facts.push("nothing before {month}") }
  if not found.missing.is_empty() {
    facts.push("missing " + found.missing.map(month => "{month}").join(", "))
  }

  if found.stops is some(month) { facts.push("nothing after {month}") }
  "{papers.path_in(series.place, name.join(" "))}: {facts.join("; ")}"
}
