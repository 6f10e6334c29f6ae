// yearend plan|close [--file-dates] [--skip FOLDER]... YEAR FOLDER ARCHIVE
//
// Exits with 0 if all went well, with 1 if it didn't, and with 2 for a wrong command line.
import cli
import file_details
import io
import unix
import zone
import ./closing { Outcome }
import ./departures
import ./year_folders

// Papers are removed in one place, which first compares each with its copy. The other removals are
// of the program's own files, and no rename can replace anything.
claim never uses io.Folder.remove except [departures.remove_together, departures.remove_journal]
claim never uses io.Folder.remove_tree except [year_folders.remove_drafts]
claim never uses io.Folder.rename
claim never uses departures.remove_together except [departures.follow]
claim never uses departures.follow except [departures.carry_out, departures.resume]
claim never uses departures.carry_out except [closing.close]

// Nor is there any other way to lose a file, such as saving over it. Only new files are written.
claim never uses files except [
  files.read,
  io.Folder.open_to_edit,
  io.Folder.subfolder,
  io.Folder.lock,
  io.Folder.make_folders,
  io.Folder.create_new,
  io.Folder.rename_new,
  io.Folder.remove,
  io.Folder.remove_tree,
  io.Folder.sync,
  io.Folder.sync_all,
  io.Folder.sync_tree,
  io.sync_parent,
  io.File.add,
  io.File.close,
  file_details.make_folder,
  file_details.set_metadata,
  file_details.copy_permissions,
  unix.FileControl.set_attribute,
  departures.save_journal,
]

// Closes a year of household paperwork.
type Command =
  | plan(Options)   // show what closing the year would do, and change nothing
  | close(Options)  // move finished matters to read-only year folders

data Options {
  year: closing.Year,  // the year to close
  folder: cli.File,    // the everyday folder of papers
  archive: cli.File,   // where the year folders are kept
  file_dates: Bool,    // date a paper that states no date by when its file was last saved
  skip: List<Text>,    // leave alone this folder inside the everyday one
}

Command is cli.Cli

Options is cli.Cli {
  year as "YEAR", folder as "FOLDER", archive as "ARCHIVE", skip as "--skip FOLDER"
}

fn run(command: Command) -> Outcome {
  match command {
    :plan(options) => closing.preview(
      options.year,
      options.folder.path(),
      options.archive.path(),
      options.file_dates,
      options.skip,
    )
    :close(options) => closing.close(
      options.year,
      options.folder.path(),
      options.archive.path(),
      options.file_dates,
      options.skip,
    )
  }
}

fn main() -> u8 {
  command = cli.read<Command>("yearend") catch e { return cli.report(e) }
  outcome = run(command) catch e {
    return match e {
      closing.Refusal(refusal) => io.report(1, "yearend: {refusal.message}")
      closing.NoFolderToSkip(slip) => io.report(
        1,
        "yearend: can't skip {slip.given}: there's no such folder inside the everyday one",
      )
      departures.Problem(problem) => io.report(1, "yearend: {problem}")
      io.Error(error) => io.report(1, "yearend: {error}")
      zone.UnknownZone(unknown) => io.report(1, "yearend: {unknown}")
    }
  }

  io.write_stdout(outcome.report) catch e {
    return io.report(1, "yearend: the report was lost: {e}")
  }

  if outcome.is_complete { 0 } else { 1 }
}
