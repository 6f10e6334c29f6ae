// The folders that a close leaves alone, with everything below them.
import ./papers { Paper }

// Each folder has its last slash, so "ID/" doesn't take in IDEAS.
pub data Skipped { folders: Set<Text> = Set() }

// `path` is a file's, or a folder's with its last slash.
pub fn Skipped.has(self, path: Str) -> Bool {
  claim result == any folder in @folders { folder.ends_with("/") and path.starts_with(folder) }

  for at, byte in path.bytes {
    if byte == '/' and @folders.has(path[..at + 1]) { return true }
  }

  false
}

pub fn Skipped.has_paper(self, paper: Paper) -> Bool { paper.files.any(path => @has(path)) }
