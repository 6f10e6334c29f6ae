// Reads the lines of a note that have a label, such as "amount: 84.20". The other lines are the
// household's own, and a date that they happen to mention doesn't date the paper.
import time { Date }
import unicode
import ./clues
import ./dates { Partial, Stated }
import ./kinds { Kind }
import ./money { Amount }
import ./words

// A `paid:` line tells of a payment, and a `credited:` line of a credit.
pub data Told { kind: Kind, day: Date, amount: Amount? }

pub data Note {
  dates: List<Stated>? = none,
  days: List<Date> = [],
  start: Stated? = none,
  end: Stated? = none,
  due: List<Stated> = [],
  deadlines: List<Partial> = [],
  kind: Kind? = none,
  reference: Text? = none,
  amount: Amount? = none,
  states_amount: Bool = false,  // even if it can't be read
  keep: Bool? = none,
  is_unclear: Bool = false,  // a value can't be read, or two lines disagree
  told: List<Told> = [],
  has_unclear_told: Bool = false,  // which only matters to a bill
}

type Unclear {}

pub fn Note.add_line(edit self, line: [u8]) {
  // This is probably UTF-16, in which a label would go unnoticed.
  if line.has(0) { @is_unclear = true }

  text = line.utf8_lossy()
  (start, some(rest)) = text.cut(':') else return
  label = start.trim()
  unlisted = label.strip_prefix("- ") else label.strip_prefix("* ") else label
  value = unicode.trim(rest)
  if value.is_empty() { return }
  @add_value(unlisted.trim().lower_ascii(), value) catch _ { @is_unclear = true }
}

fn Note.add_value(edit self, label: Str, value: Str) {
  match label {
    "date" => {
      found = @read_dates(value)
      set_once(edit @dates, found.dates)
      if @days.is_empty() { @days = found.days }
      if found.start is some(start) { set_once(edit @start, start) }
      if found.end is some(end) { set_once(edit @end, end) }
    }
    "covers" => {
      found = @read_dates(value)
      [start] = found.dates else fail Unclear {}
      if found.end is none and says_more(value, found) { fail Unclear {} }
      set_once(edit @start, start)
      set_once(edit @end, found.end else start)
    }
    "ends" => {
      found = @read_dates(value)
      ([end], none) = (found.dates, found.end) else fail Unclear {}
      if says_more(value, found) { fail Unclear {} }
      set_once(edit @end, end)
    }
    "due" => {
      found = clues.read("due {value}")
      has_other_date = found.end is not none or found.dates.any(date => not found.due.has(date))
      has_due_date = not found.due.is_empty() or not found.deadlines.is_empty()
      if found.has_unclear_date or has_other_date or not has_due_date { fail Unclear {} }
      @due.extend(found.due)
      @deadlines.extend(found.deadlines)
    }
    "kind" => set_once(edit @kind, Kind.from_name(value.lower_ascii()) else fail Unclear {})
    "ref" | "reference" => {
      reference = clues.reference_of(words.split(value))
      if reference.is_empty() { fail Unclear {} }
      set_once(edit @reference, reference)
    }
    "amount" => {
      @states_amount = true
      set_once(edit @amount, amount_in(value) else fail Unclear {})
    }
    "paid" => @add_told(:payment, value)
    "credited" => @add_told(:credit, value)
    "keep" => match value.lower_ascii() {
      "yes" => set_once(edit @keep, true)
      "no" => set_once(edit @keep, false)
      else => fail Unclear {}
    }
    else => {}
  }
}

fn Note.add_told(edit self, kind: Kind, value: Str) {
  if told_in(kind, value) is some(told) { @told.push(told) } else { @has_unclear_told = true }
}

// Reads one full day, then at most an amount. Anything more may be a doubt, even a "?".
fn told_in(kind: Kind, value: Str) -> Told? {
  parts = words.split(value)
  found = try dates.find(parts)
  date = try found.stated
  is_whole =
    parts[0].gap.is_empty() and value.trim_suffix(".").ends_with((try parts.last()).written)
  if date.precision is not :day or not is_whole { return none }
  if found.size == parts.size { return Told { kind, day: date.first, amount: none } }

  rest = parts[found.size..].map(word => word.gap + word.written).join("")
  Told { kind, day: date.first, amount: try amount_in(unicode.trim(rest.trim_prefix(","))) }
}

fn set_once<T: Equal + Owned>(edit slot: T?, take value: T) {
  if slot is some(had) and had != value { fail Unclear {} }
  slot = value
}

fn Note.read_dates(edit self, value: Str) -> clues.Clues {
  var found = clues.read(value)

  // In "ends: expires on 2027-06-30", it's the label that says what the date is.
  if found.dates.is_empty() and found.rest.has("on") and found.end is some(end) {
    (found.dates, found.end) = ([end], none)
  }

  if found.has_unclear_date or found.dates.is_empty() { fail Unclear {} }
  @due.extend(found.due)
  @deadlines.extend(found.deadlines)
  found
}

// Whether there's more to a value than its date. "From 2026-07-01" and "2026-07-01.." give no end.
fn says_more(value: Str, found: clues.Clues) -> Bool {
  found.rest.any(word => word is not "ends" | "ended" | "expires" | "expired" | "on")
    or not found.references.is_empty()
    or not found.amounts.is_empty()
    or found.has_unclear_amount
    or not is_in_word(value.bytes.first())
    or not is_in_word(value.trim_suffix(".").bytes.last())
}

fn is_in_word(byte: u8?) -> Bool { byte is some('0'..='9' | 'a'..='z' | 'A'..='Z') }

// The label says that it's money, so a plain "84" will do. There mustn't be anything else, or
// "84.20 each" and "(84.20)" would be misread.
fn amount_in(value: Str) -> Amount? {
  if value.has('-') or value.has('(') { return none }
  parts = words.split(value)
  if not (try parts.first()).gap.is_empty() { return none }
  if parts is [figure] { return Amount { cents: try money.cents_in(figure.text) } }
  found = try money.find(parts)
  if found.size == parts.size { found.amount } else { none }
}
