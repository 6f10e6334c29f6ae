import system { FakeDisk, FileTime }

with Fs, Disk, FileInfo, FileControl = FakeDisk.new()

fn home() -> io.Folder { io.Folder.open_or_create("home") }
fn attic() -> io.Folder { io.Folder.open_or_create("old") }

fn original(path: Str, contents: Str) -> Original {
  if path.cut_last('/') is (folder, some(_)) { home().make_folders(folder) }
  home().save(path, contents)
  Original { path, was: home().stat(path) else panic("it was just saved") }
}

fn add(originals: [Original]) -> List<Text> {
  add_to_year(home(), attic(), 2026, originals).values()
}

fn mode(path: Str) -> Int? { file_details.metadata_in(attic(), path)?.mode }
fn archived() -> List<Text> { attic().walk(enter: _ => true).map(entry => entry.name) }

test "a copy has the same place, bytes and time, and is read-only" {
  _ = original("a/b/c.pdf", "scan")
  file_details.set_metadata(home(), "a/b/c.pdf", modified: FileTime.from_seconds(1000))
  was = home().stat("a/b/c.pdf") else panic("it's there")
  expect add([Original { path: "a/b/c.pdf", was }]) == ["2026/a/b/c.pdf"]
  expect attic().read_text("2026/a/b/c.pdf") == "scan"
  expect attic().stat("2026/a/b/c.pdf")?.modified == FileTime.from_seconds(1000)
  expect archived().map(path => mode(path)) == [0o555, 0o555, 0o555, 0o444]
}

test "what's private stays private" {
  secret = original("health/a.pdf", "scan")
  if each(false, true) { _ = add([original("health/earlier.pdf", "")]) }
  file_details.set_metadata(home(), "health", mode: 0o700)
  file_details.set_metadata(home(), "health/a.pdf", mode: 0o640)
  _ = add([secret])
  expect (mode("2026/health"), mode("2026/health/a.pdf")) == (0o500, 0o440)
}

test "nothing is replaced, and nothing is filed twice" {
  _ = add([original("a.pdf", "one")])
  newer = [original("a.pdf", "two"), original("a (2).pdf", "three")]
  for _ in 0..2 {
    expect add(newer) == ["2026/a (2).pdf", "2026/a (2) (2).pdf"]
  }

  expect attic().read_text("2026/a.pdf") == "one" and attic().read_text("2026/a (2).pdf") == "two"
  expect archived().size == 4
}

test "a file that has changed since the plan stops the copying" {
  stale = original("a.pdf", "one")
  home().save("a.pdf", "three")
  expect add([stale]) fails io.Error { reason: :changed, .. }
  expect archived() == ["2026"] and mode("2026") == 0o555
}

test "a full disk leaves no part of a file" {
  large = original("a.pdf", "x".repeat(10_000))
  Fs.free_bytes = 5000
  expect add([large]) fails io.Error { reason: :full, .. }
  expect archived() == ["2026"]
}

test "a copy has to match in every byte" {
  var bytes = List.filled(chunk_bytes + 2, u8(7))
  home().save("a", bytes)
  attic().save("a", bytes)
  expect is_copy(home(), "a", attic(), "a") and not is_copy(home(), "a", attic(), "b")
  bytes[each(0, chunk_bytes - 1, chunk_bytes, chunk_bytes + 1)] = 8
  attic().save("a", bytes)
  expect not is_copy(home(), "a", attic(), "a")
}

test "a file is no copy of a longer one, and neither is a folder or a link" {
  home().save("a", "scan")
  attic().save("same", "scan")
  match each(0, 1, 2, 3) {
    0 => attic().save("a", "scan!")
    1 => attic().save("a", "sca")
    2 => attic().make_folders("a")
    else => file_details.make_symlink("old/same", "old/a")
  }

  expect is_copy(home(), "a", attic(), "same") and not is_copy(home(), "a", attic(), "a")
}

test "a copy that can't be given its original's group is private" {
  _ = original("health/a.pdf", "scan")
  for path in ["health", "health/a.pdf"] {
    file_details.set_metadata(home(), path, mode: 0o750, group: 7)
  }

  was = home().stat("health/a.pdf") else panic("it's there")
  Fs.user = 1000
  _ = add([Original { path: "health/a.pdf", was }])
  expect (mode("2026/health"), mode("2026/health/a.pdf")) == (0o500, 0o400)
}

table Ending | text: Str {
  pdf        | ".pdf"
  jpg        | ".jpg"
  txt        | ".txt"
  pdf_note   | ".pdf.md"
}

// A paper's files, each with one of two contents.
type Files = List<(Ending, Bool)> where 1 <= it.size <= 3
type Closes = List<(Files, Files?)> where it.size <= 4

fn save_paper(stem: Str, files: Files) -> List<Original> {
  Map.of_pairs(files).map((ending, is_other) => original("a/{stem}{ending.text}", "{is_other}"))
}

// The second paper of a close has the name that the first may need.
test "in the archive, a note speaks for just the files that it came with" (closes: Closes) {
  var came_with = Set<(Text, Text)>()
  for (first, second) in closes {
    var originals = save_paper("scan", first)
    if second is some(files) { originals.append(save_paper("scan (2)", files)) }
    copies = add_to_year(home(), attic(), 2026, originals)
    filed = archived()
    for _, paths in papers.by_stem(copies.keys()) {
      places = paths.filter_map(path => copies.get(path))
      expect papers.by_stem(filed).any((_, together) => places.all(place => together.has(place)))
      for a in places {
        for b in places { came_with.add((a, b)) }
      }
    }

    expect copies.all((path, place) => is_copy(home(), path, attic(), place))
    if second is none {
      expect add(originals) == copies.values() and archived() == filed
    }
  }

  // Two scans that each came with the very same note may share it.
  for _, together in papers.by_stem(archived()) {
    for note in together.filter(place => papers.is_note(place)) {
      expect together.all(place => came_with.has((note, place)))
    }
  }
}

test "a paper gets the lowest number at which its names are free or hold its contents" (
  versions: List<(Bool, Bool)>,
) {
  note = each(".txt", ".pdf.txt")
  var seen = List<(Bool, Bool)>()
  for version in versions.first_items(6) {
    seen.push_unique(version)
    stem = ["a", "a (2)", "a (3)", "a (4)"][seen.find(version) else panic("it was just added")]
    expect add([original("a.pdf", "{version.0}"), original("a{note}", "{version.1}")])
      == ["2026/{stem}.pdf", "2026/{stem}{note}"]
  }
}

test "a note that's named for a missing scan isn't led to another by that scan" {
  _ = add([original("a.jpg", "one"), original("a.pdf.md", "note")])
  expect add([original("a.pdf", "two"), original("a.pdf.md", "note")])
    == ["2026/a (2).pdf", "2026/a (2).pdf.md"]
}

test "a note that's written later joins its paper, and a scan in another format needs no number" {
  _ = add([original("a.pdf", "one"), original("b.pdf", "one")])
  expect add([original("a.pdf", "one"), original("a.txt", "note"), original("b.jpg", "two")])
    == ["2026/a.pdf", "2026/a.txt", "2026/b.jpg"]
}
