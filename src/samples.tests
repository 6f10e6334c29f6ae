// Papers and words for the tests of other modules.
import ./notes { Note }
import ./papers { Paper }

// `path` has no ending, as in "Water/2026-03-14 bill 84.20".
pub fn paper(path: Str, note_text: Str = "") -> Paper {
  var note = Note {}
  for line in note_text.lines() { note.add_line(line) }
  (head, tail) = path.cut_last('/')
  name = "{tail else head}"
  papers.describe(if tail is none { "" } else { head }, name, [name], note)
}

// The lines of its note follow its path, as in "2026-03-14 bill 84.20 | paid: 2026-03-20".
pub fn noted(text: Str) -> Paper {
  (path, note_text) = text.cut('|')
  paper(path.trim(), (note_text else "").replace("|", "\n"))
}

// README.md's list, which is kept apart from the one in kinds.stet that it checks.
pub const words_of_doubt = """
  due overdue unpaid not failed failure declined rejected refused denied unsuccessful bounced
  returned reversed reversal canceled cancelled void voided missed outstanding pending scheduled
  upcoming awaiting expected request requested required
  """
