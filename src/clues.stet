// Picks the dates, references and amounts out of a file's name, or out of a line of a note.
import time { Date }
import ./dates { Partial, Stated }
import ./kinds
import ./money { Amount }
import ./words { Word }

pub data Clues {
  dates: List<Stated> = [],
  days: List<Date> = [],          // those that are no due date, nor part of a period
  start: Stated? = none,          // the start of a period, which is also among `dates`
  end: Stated? = none,            // the end of a period, which isn't
  ends: List<Stated> = [],        // all that may be its end, or just the year if the day is unclear
  due: List<Stated> = [],         // when it's due, likewise
  deadlines: List<Partial> = [],  // when it's due or ends, if that's said without a whole year
  has_unclear_date: Bool = false,
  references: List<Text> = [],
  amounts: List<Amount> = [],
  has_unclear_amount: Bool = false,
  rest: List<Text> = [],  // the other words, in lower case
}

// What's been seen so far. The other fields hold what only counts if nothing better turns up.
type Reader {
  clues: Clues = Clues {},
  codes: List<Text> = [],
  due_dates: List<Stated> = [],
  years: List<Stated> = [],
  has_short_date: Bool = false,
  partial_end: Int = 0,  // where the last date with a short year or none ends
}

pub fn read(line: Str) -> Clues {
  all = words.split(line)
  var reader = Reader {}, at = 0
  while at < all.size { at += reader.read_next(all[..at], all[at..]) }
  reader.finish()
}

// Spells a reference so that "inv-17" and "INV17" are the same, and "1-23" and "12-3" aren't.
pub fn reference_of(parts: [Word]) -> Text {
  var reference = ""
  for part in parts {
    if part.shape is :sign { continue }
    follows_digit = reference.bytes.last() is some(last) and last.is_digit()
    if follows_digit and part.shape is :number { reference.add("-") }
    reference.add(part.text.upper_ascii())
  }

  reference
}

// Returns how many words it has used.
fn Reader.read_next(edit self, before: [Word], ahead: [Word]) -> Int {
  word = ahead[0]
  if word.text is "#" | "ref" | "reference" and ahead.size > 1 and ahead[1].shape is not :sign {
    size = code_size(ahead[1..])
    parts = ahead[1..1 + size]
    is_tag = size == 1 and kinds.is_telling(parts[0].text)  // as "#unpaid" is
    if (word.text == "#" and not is_tag) or parts.any(part => part.shape is :number) {
      @clues.references.push_unique(@read_code(parts))
      return 1 + size
    }
  }

  if @read_period(ahead) is some(size) { return size }
  if dates.find(ahead) is some(found) {
    match found.stated {
      none => {
        for year in dates.years_among(ahead[..found.size]) { @add_deadline(year, before, word) }
        @clues.has_unclear_date = true
      }
      some(stated) => @add_date(stated, before, word)
    }

    return found.size
  }

  @note_partial(before, ahead)

  // The digits of "Q1" or "due Jan 15" begin no amount.
  is_by_itself = before.is_empty() or (word.gap != "" and before.size >= @partial_end)
  if is_by_itself and money.may_be_thousands(ahead) {
    @clues.has_unclear_amount = true
    return 2
  }

  if money.find(ahead) is some(found) {
    match found.amount {
      none => @clues.has_unclear_amount = true
      some(amount) => @clues.amounts.push_unique(amount)
    }

    return found.size
  }

  if starts_code(ahead) {
    size = code_size(ahead)
    @codes.push_unique(@read_code(ahead[..size]))
    return size
  }

  if dates.bare_year(word) is some(year) and not is_counter(before, ahead) {
    @add_date(year, before, word)
  } else if word.shape is not :sign and word.text is not "ref" | "reference" {
    @clues.rest.push(word.text)
  }

  1
}

// The words of a date that has a short year or none are still read one by one.
fn Reader.note_partial(edit self, before: [Word], ahead: [Word]) {
  (is_short, is_deadline) = (dates.is_short(ahead), looks_ahead(before))
  if not is_short and not is_deadline { return }
  (when, size) = dates.partial(ahead) else return
  @partial_end = before.size + size
  if is_short { @has_short_date = true }
  if is_deadline { @clues.deadlines.push(when) }
}

// Returns the code's reference. "INVOICE-1042" is one, and also says what the paper is.
fn Reader.read_code(edit self, parts: [Word]) -> Text {
  if kinds.is_telling(parts[0].text) { @clues.rest.push(parts[0].text) }
  reference_of(parts)
}

// Keeps a date that says how long the paper is needed, even if a note is to give its own date.
fn Reader.add_deadline(edit self, stated: Stated, before: [Word], word: Word) {
  if says_due(before) { @clues.due.push(stated) }
  if says_end(before) or is_linked(before, word) { @clues.ends.push(stated) }
}

// Whether the word follows a date, as the end of a period would.
fn is_linked(before: [Word], word: Word) -> Bool {
  match before {
    [.., last] if word.gap.trim() == ".." => last.shape is :number
    [.., last, link] => link.text == "to" and last.shape is :number
    else => false
  }
}

fn Reader.add_date(edit self, stated: Stated, before: [Word], word: Word) {
  @add_deadline(stated, before, word)
  if says_end(before) { return @add_end(stated) }

  // Right after "due", a date only stands in for a missing one. After "due on", it always counts.
  if before.last()?.text == "due" { return @due_dates.push(stated) }
  if stated.precision is :day and not says_due(before) { @clues.days.push(stated.first) }

  match stated.precision {
    :year => @years.push(stated)
    :day | :month => @clues.dates.push(stated)
    :two_years => @add_period(stated, stated)
  }
}

fn says_end(before: [Word]) -> Bool {
  match before.last_items(2).map(word => word.text) {
    [.., "until" | "through" | "ends" | "ended" | "expires" | "expired" | "expiry"] => true
    ["ends" | "ended" | "expires" | "expired", "on"] => true
    else => false
  }
}

fn says_due(before: [Word]) -> Bool {
  before.last_items(2).map(word => word.text) is [.., "due"] | ["due", "on" | "by" | "date"]
}

fn looks_ahead(before: [Word]) -> Bool {
  is_past = before.last_items(2).any(word => word.text is "ended" | "expired")
  says_due(before) or (says_end(before) and not is_past)
}

fn Reader.add_end(edit self, end: Stated) {
  if @clues.end is some(other) and other != end { @clues.has_unclear_date = true }
  @clues.end = end
}

// Reads "A..B", "A to B" or "2024-2028", and returns how many words that took.
fn Reader.read_period(edit self, ahead: [Word]) -> Int? {
  (start, start_size) = try date_or_year(dates.find(ahead), ahead)
  link = try ahead.get(start_size)
  at = start_size + if link.text == "to" { 1 } else { 0 }
  (end, end_size) = try date_or_year(dates.find_nearest(ahead[at..]), ahead[at..])
  is_years = link.gap == "-" and start.precision is :year and end.precision is :year
  if not (link.text == "to" or link.gap.trim() == ".." or is_years) { return none }

  if end.last < start.first { @clues.has_unclear_date = true }
  @add_period(start, end)
  at + end_size
}

fn Reader.add_period(edit self, start: Stated, end: Stated) {
  @clues.start = @clues.start else start
  @clues.dates.push(start)
  @clues.ends.push(end)
  @add_end(end)
}

fn date_or_year(date: dates.Found?, ahead: [Word]) -> (Stated, Int)? {
  if date is some(found) { return (try found.stated, found.size) }
  (try dates.bare_year(try ahead.first()), 1)
}

fn Reader.finish(take self) -> Clues {
  var clues = take @clues
  if clues.references.is_empty() { clues.references = @codes }

  // Beside a fuller date, 10.11.12 is likelier to be a time.
  if @has_short_date and clues.dates.is_empty() { clues.has_unclear_date = true }

  // Beside a date in 2027, "2026" is the tax year, but "2019" is the model of a car.
  fuller = copy clues.dates
  for year in @years {
    if fuller.is_empty() or fuller.any(date => (date.first.year - year.first.year).abs() <= 1) {
      clues.dates.push(year)
    } else {
      clues.rest.push("{year.first.year}")
    }
  }

  if clues.dates.is_empty() { clues.dates = @due_dates }
  clues
}

// Whether a number that could be a year is a serial number, as in "IMG_2019" or "2019-001".
fn is_counter(before: [Word], ahead: [Word]) -> Bool {
  if ahead.get(1) is some(next) and not money.has_decimals(next.text) {
    if next.gap == "" or (next.is_attached() and next.shape is :number) { return true }
  }

  previous = before.last() else return false
  previous.text is "img" | "image" | "dsc" | "photo" | "scan" | "no" | "nr" | "invoice" | "order"
    or (ahead[0].gap == "" and previous.text != "fy")
    or (ahead[0].is_attached()
      and previous.text.parse_digits(10) is not none
      and previous.text.size > 2)
}

// Whether the words begin with capitals and then three digits or more, as in "INV-1042".
fn starts_code(ahead: [Word]) -> Bool {
  [prefix, number, ..] = ahead else return false
  if not number.is_attached() or not number.text.bytes.all(byte => byte.is_digit()) { return false }
  if prefix.text == "inv" { return true }

  // "VAT-2026" and "HSBC-2026-03-14" hold dates, but "AB-2026-001" doesn't.
  is_date = dates.find_nearest(ahead[1..]) is not none
    or (dates.year_in(number.text) is not none and code_size(ahead) == 2)
  is_in_capitals(prefix) and number.text.size >= 3 and not is_date
}

fn is_in_capitals(word: Word) -> Bool { word.written.bytes.all(byte => byte is 'A'..='Z') }

// How many words make up the code that these begin with. In a name that's all hyphens, it ends at
// an amount, a whole date or an ordinary word.
fn code_size(ahead: [Word]) -> Int {
  for at in 1..ahead.size {
    word = ahead[at]
    if carries_on(ahead[..at], ahead[at..]) { continue }
    if not word.is_attached() or word.shape is :sign or money.has_decimals(word.text) { return at }
    if kinds.is_telling(word.text) { return at }
    if word.gap == "" { continue }
    is_ordinary =
      word.shape is :letters and word.text.size >= 3 and word.written != word.written.upper_ascii()
    is_whole_date = at > 1 and dates.find(ahead[at..]) is some(found) and found.size == 3
    if is_ordinary or is_whole_date { return at }
  }

  ahead.size
}

// Whether a number is more of a code, though it isn't attached, as in "INV 17" and "A1_1042".
fn carries_on(code: [Word], ahead: [Word]) -> Bool {
  word = ahead[0]
  is_part = match code {
    [prefix] if prefix.shape is :letters =>
      word.gap == "_" or (word.gap == " " and is_in_capitals(prefix))
    else => word.gap == "_" and word.text.size >= 3 and dates.bare_year(word) is none
  }

  is_part
    and word.text.bytes.all(byte => byte.is_digit())
    and dates.find(ahead) is none
    and money.find(ahead) is none
}
