import system { FakeDisk, FileTime }

with Fs, Disk, FileInfo, FileControl = FakeDisk.new()

fn home() -> io.Folder { io.Folder.open_or_create("home") }
fn attic() -> io.Folder { io.Folder.open_or_create("old") }

fn original(path: Str, contents: Str) -> Original {
  if path.cut_last('/') is (folder, some(_)) { home().make_folders(folder) }
  home().save(path, contents)
  Original { path, was: home().stat(path) else panic("it was just saved") }
}

fn add(originals: [Original]) -> List<Text> {
  add_to_year(home(), attic(), 2026, originals).values()
}

fn mode(path: Str) -> Int? { file_details.metadata_in(attic(), path)?.mode }
fn archived() -> List<Text> { attic().walk(enter: _ => true).map(entry => entry.name) }

test "a copy has the same place, bytes and time, and is read-only" {
  _ = original("a/b/c.pdf", "scan")
  file_details.set_metadata(home(), "a/b/c.pdf", modified: FileTime.from_seconds(1000))
  was = home().stat("a/b/c.pdf") else panic("it's there")
  expect add([Original { path: "a/b/c.pdf", was }]) == ["2026/a/b/c.pdf"]
  expect attic().read_text("2026/a/b/c.pdf") == "scan"
  expect attic().stat("2026/a/b/c.pdf")?.modified == FileTime.from_seconds(1000)
  expect archived().map(path => mode(path)) == [0o555, 0o555, 0o555, 0o444]
}

test "what's private stays private" {
  secret = original("health/a.pdf", "scan")
  if each(false, true) { _ = add([original("health/earlier.pdf", "")]) }
  file_details.set_metadata(home(), "health", mode: 0o700)
  file_details.set_metadata(home(), "health/a.pdf", mode: 0o640)
  _ = add([secret])
  expect (mode("2026/health"), mode("2026/health/a.pdf")) == (0o500, 0o440)
}

test "nothing is replaced, and nothing is filed twice" {
  _ = add([original("a.pdf", "one")])
  newer = [original("a.pdf", "two"), original("a (2).pdf", "three")]
  for _ in 0..2 {
    expect add(newer) == ["2026/a (2).pdf", "2026/a (2) (2).pdf"]
  }

  expect attic().read_text("2026/a.pdf") == "one" and attic().read_text("2026/a (2).pdf") == "two"
  expect archived().size == 4
}

test "a file that has changed since the plan stops the copying" {
  stale = original("a.pdf", "one")
  home().save("a.pdf", "three")
  expect add([stale]) fails io.Error { reason: :changed, .. }
  expect archived() == ["2026"] and mode("2026") == 0o555
}

test "a full disk leaves no part of a file" {
  large = original("a.pdf", "x".repeat(10_000))
  Fs.free_bytes = 5000
  expect add([large]) fails io.Error { reason: :full, .. }
  expect archived() == ["2026"]
}

test "a copy has to match in every byte" {
  var bytes = List.filled(chunk_bytes + 2, u8(7))
  home().save("a", bytes)
  attic().save("a", bytes)
  expect is_copy(home(), "a", attic(), "a") and not is_copy(home(), "a", attic(), "b")
  bytes[each(0, chunk_bytes - 1, chunk_bytes, chunk_bytes + 1)] = 8
  attic().save("a", bytes)
  expect not is_copy(home(), "a", attic(), "a")
}

test "a file is no copy of a longer one, and neither is a folder or a link" {
  home().save("a", "scan")
  attic().save("same", "scan")
  match each(0, 1, 2, 3) {
    0 => attic().save("a", "scan!")
    1 => attic().save("a", "sca")
    2 => attic().make_folders("a")
    else => file_details.make_symlink("old/same", "old/a")
  }

  expect is_copy(home(), "a", attic(), "same") and not is_copy(home(), "a", attic(), "a")
}

test "a copy that can't be given its original's group is private" {
  _ = original("health/a.pdf", "scan")
  for path in ["health", "health/a.pdf"] {
    file_details.set_metadata(home(), path, mode: 0o750, group: 7)
  }

  was = home().stat("health/a.pdf") else panic("it's there")
  Fs.user = 1000
  _ = add([Original { path: "health/a.pdf", was }])
  expect (mode("2026/health"), mode("2026/health/a.pdf")) == (0o500, 0o400)
}
