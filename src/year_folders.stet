// Copies files into a year's folder, and leaves it read-only. It only ever adds to what's there,
// so it's safe to run again after a crash.
//
// Even a file that's moving is copied. A rename wouldn't reach another disk, and would let a
// program that has the file open, or another hard link to it, change the archive later.
import file_details
import io
import time { Year }
import unix { FileControl, FileInfo }
import ./papers
import ./survey

// A file to copy, and how it looked when the plan was made.
pub data Original { path: Text, was: io.Stat }

const chunk_bytes = 1 << 18

// Returns each original's path in the archive. All of them are durable by then.
pub fn add_to_year(
  living: io.Folder,
  archive: io.Folder,
  year: Year,
  originals: [Original],
) -> Map<Text, Text> {
  root = "{year}"
  copies = fill(living, archive, root, originals) catch e {
    // The first failure is the one to report, and the next run tidies up if this can't.
    _ = seal(archive, root) catch _ {}
    fail e
  }

  seal(archive, root)
  archive.sync_tree(root)
  archive.sync()
  copies
}

// Whether both are plain files, and hold the same bytes.
pub fn is_copy(living: io.Folder, path: Str, archive: io.Folder, copy_path: Str) -> Bool {
  claim never uses files except [files.read]
  claim every ours: List<u8> {
    every theirs: List<u8> {
      if succeeds
          and result
          and io.holds(living.name_of(path), ours)
          and io.holds(archive.name_of(copy_path), theirs) {
        ours == theirs
      }
    }
  }

  // A file that was written to while it was being read isn't taken to be copied.
  claim if succeeds and result {
    any io.Folder.stat(_, seen) returned some(was) { seen == path and io.File.stat returned was }
  }

  (some(a), some(b)) = (living.stat(path), archive.stat(copy_path)) else return false
  if a.kind is not :file or b.kind is not :file or a.size != b.size { return false }
  (original, duplicate) = (living.open(path), archive.open(copy_path))
  have_same_bytes(original, duplicate) and original.stat() == a
}

fn have_same_bytes(original: io.File, duplicate: io.File) -> Bool {
  claim every ours: List<u8> {
    every theirs: List<u8> {
      if succeeds and io.holds(original.name, ours) and io.holds(duplicate.name, theirs) {
        result == (ours == theirs)
      }
    }
  }

  total = original.size()
  if duplicate.size() != total { return false }
  var at = 0
  while at < total {
    invariant 0 <= at <= total
    invariant every ours: List<u8> {
      every theirs: List<u8> {
        if io.holds(original.name, ours) and io.holds(duplicate.name, theirs) {
          ours.size == total and theirs.size == total and ours[..at] == theirs[..at]
        }
      }
    }

    size = min(chunk_bytes, total - at)
    chunk = original.read_exact(at, size) else return false
    if duplicate.read_exact(at, size) != chunk { return false }
    at += size
  }

  true
}

fn drafts_in(root: Str) -> Text { "{root}/.yearend-drafts" }

fn remove_drafts(archive: io.Folder, root: Str) {
  claim before io.Folder.remove_tree(_, path, _) { path.ends_with("/.yearend-drafts") }

  archive.remove_tree(drafts_in(root), durable: false)
}

// A copy is written and synced as a draft, so a name in the year's folder never has part of a file.
fn fill(
  living: io.Folder,
  archive: io.Folder,
  root: Str,
  originals: [Original],
) -> Map<Text, Text> {
  drafts = drafts_in(root)
  unseal_folder(living, "", archive, root)
  remove_drafts(archive, root)
  archive.make_folders(drafts, mode: 0o700, durable: false)

  var copies = Map<Text, Text>(), contents = Contents {}, unsealed = Set<Text>()
  for stem, paths in papers.by_stem(originals.map(original => original.path)) {
    for at, byte in stem.bytes {
      folder = if byte == '/' { stem[..at] } else { continue }
      if unsealed.has(folder) { continue }
      unseal_folder(living, folder, archive, "{root}/{folder}")
      unsealed.add(folder)
    }

    contents.look_in(archive, papers.folder_of("{root}/{stem}"))
    for at, place in places_for(living, stem, paths, archive, root, contents) {
      if not contents.draft_for.has(place) and not archive.exists(place) {
        draft = "{drafts}/{copies.size}"
        write_draft(living.open(paths[at]), archive, draft)
        contents.promise(place, draft)
      }

      copies[paths[at]] = place
    }
  }

  // The plan may not hold for what a file says now.
  for original in originals {
    if living.stat(original.path) != original.was { fail living.error(original.path, :changed) }
  }

  archive.sync_all(contents.draft_for.values())
  for place, draft in contents.draft_for { archive.rename_new(draft, place, durable: false) }
  copies
}

// The files of a year's folder, as far as it has been listed, and those that are on their way.
type Contents {
  listed: Set<Text> = Set(),
  namesakes: Map<Text, List<Text>> = Map(),  // by their path without its endings
  draft_for: Map<Text, Text> = Map(),
}

fn Contents.look_in(edit self, archive: io.Folder, folder: Str) {
  if @listed.has(folder) { return }
  @listed.add(folder)
  for entry in archive.list(folder) {
    if entry.stat.kind is :file { @add("{folder}/{entry.name}") }
  }
}

fn Contents.add(edit self, place: Str) {
  @namesakes.get_or_insert(papers.without_endings(place), []).push(place)
}

fn Contents.promise(edit self, place: Str, draft: Str) {
  @add(place)
  @draft_for[place] = draft
}

// Whether filing a paper in these places would make one paper of a note and a file that didn't come
// with it, as it would to put "a.jpg" beside another's "a.txt".
fn Contents.would_mix_up(self, places: [Text]) -> Bool {
  present = @namesakes.get(papers.without_endings(places[0])) else return false
  before = papers.by_stem(present)
  after = papers.by_stem(present + places.filter(place => not present.has(place)))
  places.any(ours => present.any(other => {
    not places.has(other)
      and (papers.is_note(ours) or papers.is_note(other))
      and are_one_paper(after, ours, other)
      and not are_one_paper(before, ours, other)
  }))
}

fn are_one_paper(by_stem: Map<Text, List<Text>>, one: Text, other: Text) -> Bool {
  by_stem.any((_, files) => files.has(one) and files.has(other))
}

// A paper's files get one number: the first of "a.pdf", "a (2).pdf" and so on at which each name is
// free, or already holds that file's bytes.
fn places_for(
  living: io.Folder,
  stem: Str,
  paths: [Text],
  archive: io.Folder,
  root: Str,
  contents: Contents,
) -> List<Text> {
  var number = 1
  loop {
    places = paths.map(path => "{root}/{papers.numbered_after(stem, path, number)}")
    var fits = not contents.would_mix_up(places)
    for at, place in places {
      held = contents.draft_for.get(place) else place
      fits = fits and (not archive.exists(held) or is_copy(living, paths[at], archive, held))
    }

    if fits { return places }
    number += 1
  }
}

fn write_draft(original: io.File, archive: io.Folder, path: Str) {
  before = file_details.metadata_of(original)
  draft = archive.create_new(path, replacing: none, mode: 0o600)
  original.read_with(chunk => draft.add(chunk))
  copy_tags(original, draft)
  if not file_details.copy_permissions(original, draft, mask: 0o555) {
    file_details.set_metadata(draft, mode: 0o400)
  }

  file_details.set_metadata(draft, modified: before.modified, accessed: before.accessed)
  draft.close()
}

// File managers keep tags and comments in extended attributes. Not every disk can hold them.
fn copy_tags(original: io.File, draft: io.File) {
  names = file_details.attributes(original) catch io.Error { reason: :unsupported, .. } { [] }
  for raw_name in names {
    name = raw_name.utf8() else continue
    if not name.starts_with("user.") { continue }
    value = match FileInfo.get_attribute(original.handle, name) {
      :ok(bytes) => bytes
      :failed(reason) => fail original.error(reason)
    }

    match FileControl.set_attribute(draft.handle, name, value) {
      :done | :failed(:unsupported) => {}
      :failed(reason) => fail draft.error(reason)
    }
  }
}

// Makes a folder of the archive ready to take files. It lets in nobody whom the everyday folder
// keeps out.
fn unseal_folder(living: io.Folder, folder: Str, archive: io.Folder, path: Str) {
  if not archive.exists(path) { make_like(living, folder, archive, path) }
  for_others = survey.mode_of(archive, path) & survey.mode_of(living, folder) & 0o055
  file_details.set_metadata(archive, path, mode: 0o700 | for_others)
}

// Makes a folder below `top` with the permissions of the everyday folder `model`, or a private one
// if those can't be given. It isn't synced.
pub fn make_like(living: io.Folder, model: Str, top: io.Folder, path: Str) {
  top.make_folders(path, mode: 0o700, durable: false)
  made = top.subfolder(path)
  has_same_readers = if model.is_empty() {
    file_details.copy_permissions(living, made)
  } else {
    file_details.copy_permissions(living.subfolder(model), made)
  }

  if not has_same_readers { file_details.set_metadata(made, mode: 0o700) }
}

fn seal(archive: io.Folder, root: Str) {
  remove_drafts(archive, root)
  for entry in archive.walk(root, enter: _ => true) {
    if entry.stat.kind is :file | :folder { make_read_only(archive, "{root}/{entry.name}") }
  }

  make_read_only(archive, root)
}

fn make_read_only(archive: io.Folder, path: Str) {
  metadata = file_details.metadata_in(archive, path) else fail archive.error(path, :missing)
  if (metadata.mode & 0o222) != 0 {
    file_details.set_metadata(archive, path, mode: metadata.mode & 0o7555)
  }
}
