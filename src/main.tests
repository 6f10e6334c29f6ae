// These tests run the real main on a simulated machine. Here are the tests of the two commands, and
// the helpers for those in scenes/, which has a file for each subject.
import file_details
import system { FileTime }
import time
import server/scenarios { CommandResult, main_host, move_clock, read_file, run_command, write_file }

pub const household: [Str] = [
  "Car/Policy 2026-07-01..2027-06-30.pdf",
  "House/2020-05-01 Lease.pdf",
  "Passport.pdf",
  "Water/2026-03-01 bill #W1 84.20.pdf",
  "Bank/2026-03-09 payment #W1 84.20.pdf",
  "Water/2026-06-01 bill #W2 90.00.pdf",
  "Bank/2026-06-09 payment #W2 89.99.pdf",
  "Water/2026-12-20 bill #W3 70.00.pdf",
  "Bank/2027-01-04 payment #W3 70.00.pdf",
  "Water/2027-01-05 letter.pdf",
]

pub const household_report = """
  Finished, to the archive (2):
    Bank/2026-03-09 payment #W1 84.20.pdf -> 2026
    Water/2026-03-01 bill #W1 84.20.pdf -> 2026

  Shared, in the archive and here too (4):
    Bank/2027-01-04 payment #W3 70.00.pdf -> 2026
    Car/Policy 2026-07-01..2027-06-30.pdf -> 2026
    House/2020-05-01 Lease.pdf -> 2020, 2026: it states no end
    Water/2026-12-20 bill #W3 70.00.pdf -> 2026

  Open, carried forward (2):
    Bank/2026-06-09 payment #W2 89.99.pdf: 0.01 is unpaid
    Water/2026-06-01 bill #W2 90.00.pdf: 0.01 is unpaid

  Undated, left in place (1):
    Passport.pdf

  1 file from after 2026 left in place.
  """

pub const bill = "Water/2026-03 bill #1 5.00"

pub const payment = "Bank/2026-04 payment #1 5.00"

// Each file holds its own path, unless lines follow that, as in "scan.txt | kind: bill | ref: 7".
pub fn write_files(folder: Str, files: [Str]) {
  for file in files {
    (path, lines) = file.cut_text(" | ")
    contents = if lines is some(text) { text.replace(" | ", "\n") + "\n" } else { path }
    write_file("{folder}/{path}", contents)
  }
}

// Starts a machine whose everyday folder, home, has these files. Tests call the archive old.
pub fn with_papers(files: [Str], scene: fn()) {
  scenarios.run(main, autostart: false, () => {
    write_files("home", files)
    scene()
  })
}

pub fn on_machine<R: Owned>(f: fn() -> R fails io.Error) -> R {
  main_host().run_function(() => f() catch e { panic("{e}") })
}

// The files below a folder, hidden ones too.
pub fn files_in(folder: Path) -> List<Text> {
  on_machine(() => {
    if not io.exists(folder) { return [] }
    entries = io.Folder.open_to_read(folder).walk(enter: _ => true)
    entries.filter(entry => entry.stat.kind is :file).map(entry => entry.name).sorted()
  })
}

pub fn everything() -> List<(Text, io.Stat, Int?)> {
  on_machine(() => {
    top = io.Folder.open_to_read(".")
    top.walk(enter: _ => true).map(entry => {
      (entry.name, entry.stat, file_details.metadata_in(top, entry.name)?.mode)
    })
  })
}

pub fn is_sealed(folder: Path) -> Bool {
  on_machine(() => {
    top = io.Folder.open_to_read(folder)
    top.walk(enter: _ => true).all(entry => {
      file_details.metadata_in(top, entry.name) is some(found) and (found.mode & 0o222) == 0
    })
  })
}

pub fn is_sealed_year(year: Str) -> Bool {
  is_sealed("old/{year}")
    and on_machine(() => file_details.metadata("old/{year}", false)) is some(found)
    and (found.mode & 0o222) == 0
}

pub fn set_file_time(path: Path, timestamp: Str) {
  saved = FileTime.of(time.parse(timestamp) else panic("that's a timestamp"))
  on_machine(() => file_details.set_times(path, saved, saved))
}

pub fn close(arguments: Str = "2026 home old") {
  expect run_command("close {arguments}").exit_code == 0
}

pub fn refusal(message: Str) -> CommandResult {
  CommandResult { exit_code: 1, stderr: "yearend: {message}\n" }
}

// Expects the command to succeed and to end with this line, and returns what it printed before.
fn report_of(command: Str, last_line: Str) -> Text {
  result = run_command(command)
  ending = "\n\n{last_line}\n"
  expect result == CommandResult { stdout: result.stdout } and result.stdout.ends_with(ending)
  result.stdout.trim_suffix(ending)
}

pub fn plan_report(options: Str = "") -> Text {
  report_of("plan {options} 2026 home old", "This is only the plan for 2026. Nothing has changed.")
}

pub fn close_report(year: Int, options: Str = "") -> Text {
  report_of("close {options} {year} home old", "{year} is closed.")
}

// Plans 2026 on a new machine that has just these files.
pub fn expect_plan(files: [Str], report: Str) {
  with_papers(files, () => { expect plan_report() == report })
}

test "a plan says what would happen to each paper, and changes nothing" with scenarios {
  with_papers(household, () => {
    expect plan_report() == household_report
    expect files_in("home").size == household.size and files_in("old") == []
  })
}

test "a plan leaves every file and folder as it was" with scenarios {
  with_papers(household, () => {
    close("2025 home old")
    before = everything()
    expect run_command("plan {each("", "--file-dates ")}2026 home old").exit_code == 0
    expect everything() == before
  })
}

test "a close does what the plan said, and a second one changes nothing" with scenarios {
  with_papers(household, () => {
    expect close_report(2026) == household_report
    for _ in 0..2 {
      expect files_in("home")
        == household.filter(path => not path.contains("#W1")).map(path => "{path}").sorted()
      expect files_in("old") == [
        "2020/House/2020-05-01 Lease.pdf",
        "2026/Bank/2026-03-09 payment #W1 84.20.pdf",
        "2026/Bank/2027-01-04 payment #W3 70.00.pdf",
        "2026/Car/Policy 2026-07-01..2027-06-30.pdf",
        "2026/House/2020-05-01 Lease.pdf",
        "2026/Water/2026-03-01 bill #W1 84.20.pdf",
        "2026/Water/2026-12-20 bill #W3 70.00.pdf",
      ]

      for path in files_in("old") { expect read_file("old/{path}") == path[5..] }
      close()
    }
  })
}

test "a wrong command line or a missing folder is reported" with scenarios {
  with_papers([], () => {
    expect run_command(each("", "plan 26 home old", "plan 2026 home")).exit_code == 2
    expect run_command("plan 2026 home old")
      == CommandResult { exit_code: 1, stderr: "yearend: \"home\": no such file or folder\n" }
  })
}

test "a close that would do harm is refused" with scenarios {
  with_papers(["2026/2026-01 a"], () => {
    expect run_command("close 2027 home old") == refusal("that year isn't over yet")
    expect run_command("close 2026 home {each("home", "home/.")}")
      == refusal("the archive can't be the everyday folder itself")
    expect run_command("close 2026 home/2026 home")
      == refusal("the everyday folder is in a year folder of the archive")
    expect run_command("close 2026 home unmounted/old").exit_code == 1
    write_file("home/.yearend-journal", "")
    expect run_command("plan 2026 home old")
      == refusal("a close was interrupted, so run it again first")
    expect files_in("home") == [".yearend-journal", "2026/2026-01 a"]
  })
}

test "an everyday folder inside an older year's folder is refused" with scenarios {
  with_papers(["2019/now/2019-01 a"], () => {
    expect run_command("close 2026 home/2019/now home")
      == refusal("the everyday folder is in a year folder of the archive")
  })
}

test "a year is over when it is by the local date, and can be planned before then" with scenarios {
  with_papers(["2027-01 letter"], () => {
    expect run_command("plan 2027 home old").exit_code == 0
    new_year = time.parse("2028-01-01T02:00:00Z") else panic("that's a timestamp")
    move_clock(new_year - Clock.now())
    expect run_command("TZ=EST5 close 2027 home old") == refusal("that year isn't over yet")
    expect files_in("old") == []
    close("2027 home old")
    expect files_in("old") == ["2027/2027-01 letter"]
  })
}
