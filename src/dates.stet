// Reads dates as people write them in the names of files.
import time { Date }
import ./words { Word }

pub type Precision = day | month | year | two_years

// The days that a written date stands for. "2026-03" is all of March.
pub data Stated { first: Date, last: Date, precision: Precision }

// A date at the start of some words, and how many of them it takes. `stated` is none if it's
// written like a date but isn't one, as 2026-02-30, or could be either of two, as 03-04-2026.
pub data Found { stated: Stated?, size: Int }

// Finds a date that's more than a bare year at the start of the words.
pub fn find(words: [Word]) -> Found? {
  if gives_up_its_month(words) { none } else { find_nearest(words) }
}

// The same, but a year keeps the month after it, whatever follows.
pub fn find_nearest(words: [Word]) -> Found? {
  in_one_word(words)
    else in_three_numbers(words)
    else with_month_name(words)
    else in_two_numbers(words)
}

// Reads "2026" as that whole year.
pub fn bare_year(word: Word) -> Stated? { whole_year(word.text) }

// The year of 03-04-2026 or 30.02.2026 is clear, though the day isn't.
pub fn years_among(words: [Word]) -> List<Stated> {
  words.flat_map(word => word.text.split('.').filter_map(part => whole_year(part)))
}

// Whether the words begin with a date such as 05.01.27, in which any part could be the year.
pub fn is_short(words: [Word]) -> Bool {
  [a, b, c] = short_numbers(words) else return false
  [(b, a), (a, b), (b, c)].any(((month, day)) => Date.of(2000, month, day) is not none)
}

// A date that doesn't give its year in full. It's `unclear` if its month is in doubt, as in 4-5, or
// it may have a short year.
pub type Partial = in_month(Int) | unclear

// Returns the one that the words begin with, and how many of them it takes.
pub fn partial(words: [Word]) -> (Partial, Int)? {
  (count, is_dotted) = (short_numbers(words).size, (try words.first()).text.has('.'))
  if is_short(words) or (count == 2 and not is_dotted) {
    return (:unclear, if is_dotted { 1 } else { count })
  }

  day_size = day_at(words)?.1 else 0
  month = try month_named((try words.get(day_size)).text)
  after = words[day_size + 1..]
  year_at = if day_size == 0 { day_at(after)?.1 else 0 } else { 0 }
  has_year = after.get(year_at) is some(word) and digits(word.text, 2, 2) is not none
  size = day_size + 1 + year_at
  if has_year { (:unclear, size + 1) } else { (:in_month(month), size) }
}

// The numbers of one or two digits that the words begin with, joined in one way.
fn short_numbers(words: [Word]) -> List<Int> {
  first = words.first() else return []
  var parts = first.text.split('.').map(part => digits(part, 1, 2))
  for word in words[1..].first_items(2) {
    if first.text.has('.') or not is_joined(word) or word.gap != words[1].gap { break }
    if word.shape is :number { parts.push(digits(word.text, 1, 2)) } else { break }
  }

  if parts.has(none) { [] } else { parts.filter_map(part => part) }
}

fn whole_year(text: Str) -> Stated? {
  year = try year_in(text)
  Stated { first: try Date.of(year, 1, 1), last: try Date.of(year, 12, 31), precision: :year }
}

// Other numbers of four digits are far likelier to be codes than years.
pub fn is_likely_year(year: Int) -> Bool { 1900 <= year <= 2099 }

pub fn year_in(text: Str) -> Int? {
  year = try digits(text, 4, 4)
  if is_likely_year(year) { year } else { none }
}

fn digits(text: Str, fewest: Int, most: Int) -> Int? {
  if fewest <= text.size <= most { text.parse_digits(10) } else { none }
}

fn one_day(year: Int, month: Int, day: Int) -> Stated? {
  date = try Date.of(year, month, day)
  Stated { first: date, last: date, precision: :day }
}

fn whole_month(year: Int, month: Int) -> Stated? {
  first = try Date.of(year, month, 1)
  Stated { first, last: first.year_month().last_day(), precision: :month }
}

// 20260314, 2026.03.14 or 14.03.2026
fn in_one_word(words: [Word]) -> Found? {
  text = (try words.first()).text
  if digits(text, 8, 8) is some(number) and year_in(text.first_bytes(4)) is some(year) {
    // Eight digits that aren't a date are some other number, and no mistake.
    return Found { stated: try one_day(year, number / 100 % 100, number % 100), size: 1 }
  }

  [a, b, c] = text.split('.').list() else return none
  month = try digits(b, 1, 2)
  if year_in(a) is some(year) {
    return Found { stated: one_day(year, month, try digits(c, 1, 2)), size: 1 }
  }

  Found { stated: one_day(try year_in(c), month, try digits(a, 1, 2)), size: 1 }
}

fn is_joined(word: Word) -> Bool { word.gap is "-" | "_" | "/" }

// 2026-03-14, 14-03-2026 or 03-14-2026
fn in_three_numbers(words: [Word]) -> Found? {
  [a, b, c, ..] = words else return none
  if not is_joined(b) or c.gap != b.gap { return none }
  middle = try digits(b.text, 1, 2)
  if year_in(a.text) is some(year) {
    return Found { stated: one_day(year, middle, try digits(c.text, 1, 2)), size: 3 }
  }

  // In "2-03-2026-04-01", the year begins the date and doesn't end one.
  if starts_year_month(words[2..]) { return none }
  (start, year) = (try digits(a.text, 1, 2), try year_in(c.text))
  (day_first, month_first) = (one_day(year, middle, start), one_day(year, start, middle))
  is_ambiguous = day_first is not none and month_first is not none and start != middle
  Found { stated: if is_ambiguous { none } else { day_first else month_first }, size: 3 }
}

// Whether the words begin with a year that has its month joined on after it.
fn starts_year_month(words: [Word]) -> Bool {
  words is [year, month, ..]
    and year_in(year.text) is not none
    and is_joined(month)
    and digits(month.text, 2, 2) is not none
    and not starts_with_day(words[1..])
}

// The 13 of "14 Mar 2026-13 Apr 2026" or "14-03-2026-13-04-2026" begins a second date.
fn starts_with_day(words: [Word]) -> Bool {
  [_, month, year, ..] = words else return false
  is_in_numbers = is_joined(month) and is_joined(year) and digits(month.text, 1, 2) is not none
  year_in(year.text) is not none and (is_in_numbers or month_named(month.text) is not none)
}

// 2026-03, 03-2026, 2026-27 or 2026-2027
fn in_two_numbers(words: [Word]) -> Found? {
  [a, b, ..] = words else return none
  if not is_joined(b) or starts_year_month(words[1..]) { return none }
  year = year_in(a.text) else {
    month = try digits(a.text, 2, 2)
    return Found { stated: try whole_month(try year_in(b.text), month), size: 2 }
  }

  if digits(b.text, 1, 2) is some(month) and whole_month(year, month) is some(stated) {
    return Found { stated, size: 2 }
  }

  if year_in(b.text) == year + 1 or digits(b.text, 2, 2) == (year + 1) % 100 {
    (first, last) = (try Date.of(year, 1, 1), try Date.of(year + 1, 12, 31))
    return Found { stated: Stated { first, last, precision: :two_years }, size: 2 }
  }

  if digits(b.text, 2, 2) is none { none } else { Found { stated: none, size: 2 } }
}

// `word` is in lower case.
pub fn month_named(word: Str) -> Int? {
  if word == "sept" { return 9 }
  position = try time.month_names.find_where(name => {
    name.equals_no_case_ascii(word) or name.first_bytes(3).equals_no_case_ascii(word)
  })

  position + 1
}

// 14 March 2026, March 14th 2026, March 2026 or 2026 March
fn with_month_name(words: [Word]) -> Found? {
  [a, b, ..] = words else return none
  if day_at(words) is some((day, size)) {
    [month, year, ..] = words[size..] else return none
    if starts_year_month(words[size + 1..]) { return none }
    stated = one_day(try year_in(year.text), try month_named(month.text), day)
    return Found { stated, size: size + 2 }
  }

  if year_in(a.text) is some(year) {
    return Found { stated: whole_month(year, try month_named(b.text)), size: 2 }
  }

  // In "Jan 2026-03-14", Jan is a person.
  month = try month_named(a.text)
  if starts_year_month(words[1..]) { return none }
  if year_in(b.text) is some(year) { return Found { stated: whole_month(year, month), size: 2 } }
  (day, size) = try day_at(words[1..])
  if starts_year_month(words[1 + size..]) { return none }
  year = try year_in((try words.get(1 + size)).text)
  Found { stated: one_day(year, month, day), size: size + 2 }
}

// In "2004 January 2027" and "2019 March 14, 2027", the month goes with the later year. It doesn't
// reach into a period, or take what has a month of its own.
fn gives_up_its_month(words: [Word]) -> Bool {
  [first, month, next, ..] = words else return false
  year = year_in(first.text) else return false
  if month_named(month.text) is none { return false }
  year_at = with_month_name(words[1..])?.size else return false
  is_day_a_month = next.gap != words[year_at].gap and in_two_numbers(words[2..]) is not none
  (year_in(words[year_at].text) else panic("that date ends in its year")) > year
    and not words[2..year_at + 1].any(word => word.gap.trim() == "..")
    and not is_day_a_month
    and not starts_years(words[year_at..])
    and find(words[year_at..]) is none
}

// Whether the words begin with a period of bare years, such as "2026-2028" or "2026 to 2028".
fn starts_years(words: [Word]) -> Bool {
  [_, link, ..] = words else return false
  end = words[if link.text == "to" { 2 } else { 1 }..]
  (link.text == "to" or link.gap == "-" or link.gap.trim() == "..")
    and end.first() is some(last)
    and year_in(last.text) is not none
    and find_nearest(end) is none
}

// Returns the day in "14" or "14th", and how many words it takes.
fn day_at(words: [Word]) -> (Int, Int)? {
  day = try digits((try words.first()).text, 1, 2)
  has_suffix =
    words.get(1) is some(next) and next.gap == "" and next.text is "st" | "nd" | "rd" | "th"
  (day, if has_suffix { 2 } else { 1 })
}
