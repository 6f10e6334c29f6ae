import file_details
import system { FakeDisk }
import unix { FileControl, FileInfo }

fn disk_with_copies() -> FakeDisk {
  var disk = FakeDisk.new()
  for name in ["bill", "bank/payment", "letter"] {
    disk.write_file("home/{name}", name)
    disk.write_file("attic/2026/{name}", name)
  }

  disk
}

with Fs, Disk, FileInfo, FileControl = disk_with_copies()

fn home() -> io.Folder { io.Folder.open_to_edit("home") }
fn attic() -> io.Folder { io.Folder.open_to_edit("attic") }
fn at_home() -> List<Text> { home().walk(enter: _ => true).map(entry => entry.name) }
fn departure(path: Str) -> Departure { Departure { path, archived: "2026/{path}" } }

fn matters() -> List<List<Departure>> {
  [[departure("bill"), departure("bank/payment")], [departure("letter")]]
}

// As a run leaves things if it's killed after setting the bill aside.
fn interrupt() {
  home().save(journal_name, json.encode(Journal { token: "t", matters: matters() }))
  home().rename("bill", ".yearend-aside-t-0-0")
}

test "the files go, and their folders stay" {
  expect carry_out(home(), attic(), matters()) == []
  expect at_home() == ["bank"]
  expect not resume(home(), attic())
}

test "a matter stays whole if one of its files has changed or can't be moved" {
  if each(true, false) {
    home().save("bank/payment", "bank/PAYMENT")
  } else {
    file_details.set_metadata(home(), "bank", mode: 0o555)
  }

  expect carry_out(home(), attic(), matters()) == ["bill", "bank/payment"]
  expect at_home() == ["bank", "bank/payment", "bill"]
}

test "an interrupted run is finished" {
  interrupt()
  expect resume(home(), attic()) and at_home() == ["bank"]
}

test "what's saved after an interruption is kept" {
  interrupt()
  home().save("bill", "a new bill")
  home().save("bank/payment", "edited")
  expect resume(home(), attic())
  expect at_home() == ["bank", "bank/payment", "bill", "bill (2)"]
  expect home().read_text("bill") == "a new bill"
}

test "with the wrong archive, the files come back and the journal waits" {
  interrupt()
  expect resume(home(), io.Folder.open_or_create("other")) fails Problem.missing_copy("2026/bill")
  expect at_home() == [journal_name, "bank", "bank/payment", "bill", "letter"]
}

test "a damaged journal removes nothing" {
  home().save(journal_name, "\{")
  expect resume(home(), attic()) fails Problem.damaged_journal
  expect at_home().size == 5
}

fn skipping_bank() -> Skipped { Skipped { folders: Set.of(["bank/"]) } }

test "an interrupted run leaves whole a matter that's now skipped" {
  interrupt()
  if each(false, true) { home().rename("bank/payment", "bank/.yearend-aside-t-0-1") }
  expect resume(home(), attic(), skipping_bank())
  expect at_home() == ["bank", "bank/payment", "bill"]
}

test "an interrupted run is refused if part of a matter that's now skipped has gone" {
  interrupt()
  home().remove(".yearend-aside-t-0-0")
  expect resume(home(), attic(), skipping_bank()) fails Problem.partly_taken("bank/payment")
  expect at_home() == [journal_name, "bank", "bank/payment", "letter"]

  home().remove("bank/payment")
  expect resume(home(), attic(), skipping_bank()) and at_home() == ["bank"]
}
