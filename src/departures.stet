// Takes finished matters out of the everyday folders, once the archive has their copies. Nothing
// else removes a paper.
//
// A journal lists them first. Without it, a crash could leave a bill whose payment has gone, and
// the next run would take that bill for unpaid.
import codec
import io
import json { Json }
import ./papers
import ./skips { Skipped }
import ./year_folders

// A file in the everyday folder, and its copy in the archive.
pub data Departure { path: Text, archived: Text }

// `token` keeps this run's hidden names apart from any that another has left.
data Journal { token: Text, matters: List<List<Departure>> }

Journal is Json { is_saved = true }

pub const journal_name = ".yearend-journal"

const time_to_finish_writing = 1h

pub type Problem = damaged_journal | missing_copy(Text) | partly_taken(Text)

pub Problem is Shown {
  fn text(self) -> LogLine {
    match self {
      :damaged_journal => "the everyday folder's .yearend-journal can't be read"
      :missing_copy(path) => "the archive lacks {path}. Use the archive that this close began with, or delete .yearend-journal from the everyday folder"
      :partly_taken(path) => "an interrupted close has taken part of the matter of {path}, so run it again without skipping that"
    }
  }
}

// Each of `matters` leaves whole or stays whole. Returns the files of those that had to stay.
pub fn carry_out(
  living: io.Folder,
  archive: io.Folder,
  take matters: List<List<Departure>>,
) -> List<Text> {
  // Nothing is touched until the journal lists it.
  claim before follow(here, there, journal, _) {
    here.name == living.name
      and there.name == archive.name
      and journal.matters == old matters
      and save_journal(_, journal) returned _
  }

  if matters.is_empty() { return [] }
  journal = Journal { token: codec.hex(Random.bytes(8)), matters }
  save_journal(living, journal)
  follow(living, archive, journal, Skipped {})
}

// Finishes what an earlier run began, and returns whether there was any such thing. A matter that
// has to stay is simply planned again.
pub fn resume(living: io.Folder, archive: io.Folder, skipped: Skipped = Skipped {}) -> Bool {
  claim before follow(_, _, _, spared) { spared == skipped }

  // That run may have failed just after saving or removing its journal, before that was durable.
  living.sync()

  saved = living.read(journal_name) catch io.Error { reason: :missing, .. } { return false }
  journal = json.decode_saved<Journal>(saved.utf8() else fail Problem.damaged_journal) catch _ {
    fail Problem.damaged_journal
  }

  refuse_partly_taken(living, journal, skipped)
  _ = follow(living, archive, journal, skipped)
  true
}

// A matter with a skipped paper can't be finished, and half of one mustn't be left to be paired.
fn refuse_partly_taken(living: io.Folder, journal: Journal, skipped: Skipped) {
  for number, departures in journal.matters {
    spared = departures.first_where(departure => skipped.has(departure.path)) else continue
    left =
      journal.steps(number).count(step => living.exists(step.path) or living.exists(step.aside))
    if 0 < left < departures.size { fail Problem.partly_taken(spared.path) }
  }
}

// A file on its way out. It's renamed to `aside` before it's compared with its copy, so that
// nobody can save over it between the comparison and the removal.
data Step { path: Text, aside: Text, archived: Text }

fn Journal.steps(self, number: Size) -> List<Step> {
  departures = @matters[number]
  List.filled_by(departures.size, at => {
    Departure { path, archived } = departures[at]
    name = ".yearend-aside-{@token}-{number}-{at}"
    Step { path, archived, aside: papers.path_in(papers.folder_of(path), name) }
  })
}

fn follow(living: io.Folder, archive: io.Folder, journal: Journal, skipped: Skipped) -> List<Text> {
  // The files of one matter go together, each by the copy that the journal gives for it.
  claim before remove_together(here, there, steps) {
    here.name == living.name and there.name == archive.name and any departures in journal.matters {
      steps.size == departures.size and every at, step in steps {
        step.path == departures[at].path and step.archived == departures[at].archived
      }
    }
  }

  // Whatever an earlier run meant to do, nothing is taken from a skipped folder.
  claim before remove_together(_, _, steps) {
    every step in steps { not skipped.has(step.path) }
  }

  var stayed = List<Text>(), folders = Set<Text>()
  for number in 0..journal.matters.size {
    steps = journal.steps(number)
    is_skipped = steps.any(step => skipped.has(step.path))
    has_left = not is_skipped
      and (remove_together(living, archive, steps) catch e {
        // The journal stays, so the next run sees to whatever can't be put back now.
        _ = put_back(living, steps) catch _ {}
        fail e
      })

    if not has_left {
      put_back(living, steps)
      stayed.append(steps.map(step => step.path))
    }

    for step in steps { folders.add(papers.folder_of(step.path)) }
  }

  for folder in folders {
    living.sync(folder) catch io.Error { reason: :missing, .. } {}
  }

  remove_journal(living)
  stayed
}

fn save_journal(living: io.Folder, journal: Journal) {
  claim before io.Folder.save(_, path, _, _, _) { path == journal_name }
  claim never uses files except [io.Folder.save]

  living.save(journal_name, json.encode(journal), mode: 0o600)
}

fn remove_journal(living: io.Folder) {
  claim before io.Folder.remove(_, path, _) { path == journal_name }

  living.remove(journal_name)
}

// Returns false, and removes nothing, if a file differs from its copy, may be being written, or
// can't be moved. A file that's already gone was removed by an earlier run.
fn remove_together(living: io.Folder, archive: io.Folder, steps: [Step]) -> Bool {
  // A file is only removed after its own copy, in the archive, was found to hold the same bytes.
  claim before io.Folder.remove(folder, removed, _) {
    folder.name == living.name and any step in steps {
      step.aside == removed and was_compared(living, archive, step)
    }
  }

  // And only once it was found that nobody is writing it.
  claim before io.Folder.remove(_, removed, _) { had_no_writer(living, removed) }

  // What's set aside under a step's name is that step's file.
  claim before io.Folder.rename_new(folder, from, to, _, into) {
    folder.name == living.name
      and into is none
      and any step in steps { step.path == from and step.aside == to }
  }

  for step in steps {
    if not archive.exists(step.archived) { fail Problem.missing_copy(step.archived) }
    if living.exists(step.aside) or not living.exists(step.path) { continue }
    living.rename_new(step.path, step.aside, durable: false) catch e {
      if e.reason is :denied | :read_only { return false }
      fail e
    }
  }

  var verified = List<Text>()
  for step in steps {
    if not living.exists(step.aside) { continue }
    if may_have_writer(living, step.aside) { return false }
    if not year_folders.is_copy(living, step.aside, archive, step.archived) { return false }
    verified.push(step.aside)
  }

  for path in verified { living.remove(path, durable: false) }
  true
}

// Linux only tells a file's owner or root, and only of a local disk. Otherwise the file's time has
// to do, which may come from another machine's clock.
fn may_have_writer(living: io.Folder, path: Str) -> Bool {
  if living.is_open_for_writing(path) is some(is_open) { return is_open }
  stat = living.stat(path) else return true
  (Clock.now() - stat.modified.moment()).abs() <= time_to_finish_writing
}

spec fn was_compared(living: io.Folder, archive: io.Folder, step: Step) -> Bool {
  any year_folders.is_copy(here, path, there, copy_path) returned true {
    here.name == living.name
      and path == step.aside
      and there.name == archive.name
      and copy_path == step.archived
  }
}

// The system said so, or it couldn't tell and the file's time was over an hour from the clock's.
spec fn had_no_writer(living: io.Folder, path: Text) -> Bool {
  any io.Folder.is_open_for_writing(folder, asked) returned answer {
    folder.name == living.name
      and asked == path
      and (answer == false or (answer is none and was_untouched(living, path)))
  }
}

spec fn was_untouched(living: io.Folder, path: Text) -> Bool {
  any io.Folder.stat(folder, seen) returned some(stat) {
    folder.name == living.name
      and seen == path
      and any Clock.now() returned now {
        now - stat.modified.moment() > 1h or stat.modified.moment() - now > 1h
      }
  }
}

// If a new file has taken a name meanwhile, both are kept.
fn put_back(living: io.Folder, steps: [Step]) {
  for step in steps {
    if not living.exists(step.aside) { continue }
    var number = 1
    while living.exists(papers.numbered(step.path, number)) { number += 1 }
    living.rename_new(step.aside, papers.numbered(step.path, number))
  }
}
