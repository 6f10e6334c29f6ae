// Readies the everyday folders for the next year: beside each folder that's named for the year
// that's closed, such as Taxes/2026, it makes one for the next.
import io
import ./papers
import ./skips { Skipped }
import ./survey { Survey }
import ./year_folders

// A folder to make, and the one whose permissions it gets.
pub data NewFolder { path: Text, model: Text }

pub fn folders(found: Survey, year: Int, skipped: Skipped) -> List<NewFolder> {
  writable = Set.of(found.writable_folders)
  found.writable_folders.filter_map(model => {
    parent = try model.strip_suffix("{year}")
    path = "{parent}{year + 1}"
    is_named_for_year = parent.is_empty() or parent.ends_with("/")
    has_room = writable.has(papers.folder_of(model)) and not found.entries.has(path)
    if is_named_for_year and has_room and not skipped.has("{model}/") {
      NewFolder { path, model }
    } else {
      none
    }
  })
}

pub fn make_folders(living: io.Folder, wanted: [NewFolder]) {
  for folder in wanted {
    year_folders.make_like(living, folder.model, living, folder.path)
    living.sync_all([folder.path, papers.folder_of(folder.path)])
  }
}
