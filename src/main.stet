// yearend plan YEAR FOLDER ARCHIVE
import cli
import io
import system
import ./plans { Plan }
import ./report
import ./survey

// Closes a year of household paperwork.
type Command =
  | plan(Options)  // show what closing the year would do, and change nothing

data Options {
  year: Year,         // the year to close
  folder: cli.File,   // the everyday folder of papers
  archive: cli.File,  // where the year folders are kept
}

type Year = Int where 1900 <= it <= 2098

Command is cli.Cli
Options is cli.Cli { year as "YEAR", folder as "FOLDER", archive as "ARCHIVE" }

fn preview(year: Year, folder_path: Path, archive_path: Path) -> Text {
  claim never uses files except [files.read]

  folder = io.Folder.open_to_read(folder_path)
  archive: io.Folder? = io.Folder.open_to_read(
    archive_path
  ) catch io.Error { reason: :missing, .. } {
    none
  }

  found = survey.of(folder, if archive is some(opened) { opened.stat() } else { none })
  closed_years = if archive is some(opened) { survey.closed_years(opened) } else { [] }
  plan = Plan(year, found.papers, closed_years)
  report.text(plan, found) + "This is only the plan for {year}. Nothing has changed.\n"
}

fn main() -> u8 {
  command = cli.read<Command>("yearend") catch e { return cli.report(e) }
  output = match command {
    :plan(options) => preview(options.year, options.folder.path(), options.archive.path()) catch e {
      return io.report(1, "yearend: {e}")
    }
  }

  io.write_stdout(output) catch e { return io.report(1, "yearend: the report was lost: {e}") }
  0
}
