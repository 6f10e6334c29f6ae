// These tests run main while the disk fails or refuses, or others use the same files.
import file_details
import io
import sim
import time
import server/scenarios {
  CommandResult, check_concurrent, main_host, move_clock, power_loss, read_file, run_command,
  write_file,
}
import ../main {
  bill, close, close_report, files_in, is_sealed, on_machine, payment, refusal, set_file_time,
  with_papers,
}

const policy = "policy 2026-27"
const new_scan = "W/2026-12-30 scan.pdf"
const its_note = "W/2026-12-30 scan.txt"

// Whether some file below the folder holds just this, whatever it's called.
fn holds(folder: Path, contents: Str) -> Bool {
  files_in(folder).any(path => read_file("{folder}/{path}") == contents)
}

// The close runs as a user who isn't root and doesn't own the scan, so it can't see who has it
// open.
fn with_another_users_scan(age: Duration, scene: fn()) {
  with_papers([], () => {
    main_host().edit_disk(disk => { disk.user = 77 })
    for path in [new_scan, its_note, "W/2026 letter"] { write_file("home/{path}", "page one") }
    main_host().edit_disk(disk => { disk.user = 0 })
    theirs: Path = "home/W/2026-12-30 scan.pdf"
    set_file_time(theirs, time.format(Clock.now() - age))
    on_machine(() => file_details.chown(theirs, 1234, none))
    main_host().edit_disk(disk => { disk.user = 77 })
    scene()
  })
}

test "whatever fails, no paper is lost, and a second run finishes the close" with scenarios {
  set_time_limit(120s)
  with_papers([bill, payment, policy], () => {
    first = simulate(() => run_command("close 2026 home old"))
    for paper in [bill, payment] {
      expect read_file("home/{paper}") == paper or read_file("old/2026/{paper}") == paper
    }

    if first.exit_code != 0 { close() }
    power_loss()
    expect files_in("home") == [policy]
    expect files_in("old") == ["2026/{payment}", "2026/{bill}", "2026/{policy}"]
    for paper in [bill, payment, policy] { expect read_file("old/2026/{paper}") == paper }
    expect is_sealed("old")
  })
}

test "a paper that's saved at any moment of a close isn't lost" with scenarios {
  set_time_limit(120s)
  with_papers([bill, payment], () => {
    operation = each(1..=300)
    (result, saved) = sim.pause_at_file_operation(
      operation,
      1m,
      () => run_command("close 2026 home old"),
      _ => write_file("home/{bill}", "saved meanwhile"),
    )

    if operation == 300 { expect saved is none }  // So no operation was left out.
    if saved is none { return }
    expect holds("home", "saved meanwhile") or holds("old", "saved meanwhile")
    expect holds("home", payment) or holds("old", payment)
    if result.exit_code != 0 { expect files_in("home") == [payment, bill] }
  })
}

test "two runs at once act as if one ran after the other" with scenarios {
  set_time_limit(120s)
  with_papers([bill, payment], () => {
    write_file("other/{bill}", "another")
    write_file("other/{payment}", "another")
    second = each("close 2026 home old", "plan 2026 home old", "close 2026 other old")
    check_concurrent("close 2026 home old", second, busy: ["another run is at work"])
  })
}

test "an interrupted close refuses a plan, and the next close finishes it" with scenarios {
  (paid_bill, its_payment, unpaid_bill) = (
    "Water/2026-03-01 bill #W1 84.20.pdf",
    "Water/2026-03-09 payment #W1 84.20.pdf",
    "Water/2026-12-01 bill #W2 90.00.pdf",
  )

  with_papers([its_payment, unpaid_bill], () => {
    write_file("home/Water/.yearend-aside-t-0-0", paid_bill)
    var departures = List<Text>()
    for path in [paid_bill, its_payment] {
      write_file("old/2026/{path}", path)
      departures.push(`{"path": "` + path + `", "archived": "2026/` + path + `"}`)
    }

    journal = `{"token": "t", "matters": [[` + departures.join(", ") + "]]}"
    write_file("home/.yearend-journal", journal)
    expect run_command("plan 2026 home old")
      == refusal("a close was interrupted, so run it again first")
    expect close_report(2026) == """
      Finished a close that was interrupted.

      Open, carried forward (1):
        Water/2026-12-01 bill #W2 90.00.pdf: 90.00 is unpaid
      """

    expect files_in("home") == [unpaid_bill]
  })
}

test "a journal that can't be read stops the close, which says so" with scenarios {
  with_papers(["2026-01 letter"], () => {
    write_file("home/.yearend-journal", [each(u8('{'), u8(0xff))])
    expect run_command("close 2026 home old")
      == refusal("the everyday folder's .yearend-journal can't be read")
    expect files_in("home") == [".yearend-journal", "2026-01 letter"]
  })
}

test "nothing is taken out of a read-only folder" with scenarios {
  with_papers(["2026-01 a"], () => {
    close()
    expect run_command("close 2026 old other").stdout.contains("its folder is read-only")
    expect files_in("old") == ["2026/2026-01 a"]
  })
}

test "a read-only folder around this year's doesn't stop the close" with scenarios {
  with_papers(["Taxes/2026/2026-01 letter"], () => {
    on_machine(() => file_details.chmod("home/Taxes", 0o555))
    expect run_command("close 2026 home old").stderr == ""
    expect files_in("home") == []
  })
}

test "a close leaves alone whichever folders are read-only, and does the rest" with scenarios {
  folders: [Str] = ["Taxes", "Taxes/2026", "Taxes/2026/Car", "Taxes/2026/Car/2026"]
  locked = folders.filter(_ => each(false, true))
  with_papers(["undated"], () => {
    for folder in folders { write_file("home/{folder}/2026-01 letter", "") }
    for folder in locked.reversed() {
      on_machine(
        () => file_details.set_metadata(io.Folder.open_to_edit("home"), folder, mode: 0o555)
      )
    }

    close()
    expect files_in("home")
      == locked.map(folder => "{folder}/2026-01 letter").sorted() + ["undated"]
    for parent in ["Taxes", "Taxes/2026/Car"] {
      expect on_machine(() => io.Folder.open_to_read("home").exists("{parent}/2027"))
        == not (locked.has(parent) or locked.has("{parent}/2026"))
    }
  })
}

test "a read-only everyday folder stops the close, with nothing removed" with scenarios {
  with_papers(["Post/2026-01 letter"], () => {
    on_machine(() => file_details.chmod("home", 0o555))
    expect run_command("close 2026 home old").exit_code == 1
    expect files_in("home") == ["Post/2026-01 letter"]
  })
}

test "a note or a folder that can't be read stops the close" with scenarios {
  with_papers(["2026-01 letter", "Deeds/2026-01 deeds.pdf", "lost+found/2026-01 a"], () => {
    write_file("home/Deeds/2026-01 deeds.txt", "keep: yes")
    before = files_in("home")
    locked: Path = if each(true, false) { "home/Deeds/2026-01 deeds.txt" } else { "home/Deeds" }
    on_machine(() => file_details.chmod(locked, 0o200))
    for command in ["plan", "close"] {
      expect run_command("{command} 2026 home old").exit_code == 1
    }

    on_machine(() => file_details.chmod(locked, 0o700))
    expect files_in("home") == before and files_in("old") == []

    close()
    expect files_in("old") == ["2026/2026-01 letter"]
  })
}

test "another user's scan stays while it may still be being written" with scenarios {
  with_another_users_scan(5s, () => {
    expect run_command("close 2026 home old") == CommandResult {
      exit_code: 1,
      stdout: """
        Finished, to the archive (1):
          W/2026 letter -> 2026

        Copied but not removed, since a file was changed, in use or couldn't be moved (2):
          W/2026-12-30 scan.pdf -> 2026
          W/2026-12-30 scan.txt -> 2026

        2026 isn't fully closed, so run this again.

        """,
    }

    expect files_in("home") == [new_scan, its_note]
    move_clock(1h)
    close()
    expect files_in("home") == []
  })
}

test "another user's scan leaves once its time is over an hour from now, either way"
    with scenarios {
  (age, stays) = each((59m, true), (-59m, true), (61m, false), (-61m, false))
  with_another_users_scan(age, () => {
    expect run_command("close 2026 home old").exit_code == if stays { 1 } else { 0 }
    expect files_in("home") == if stays { [new_scan, its_note] } else { [] }
  })
}
