// A paper is the files in one folder that have the same name apart from their endings, such as a
// scan and its note.
part descriptions

import time { Date, YearMonth }
import ./clues { Clues }
import ./dates { Partial, Stated }
import ./kinds { Kind }
import ./money { Amount }
import ./notes { Note, Told }

pub data Period { first: Date, last: Date } where first <= last

// A payment or a credit that a bill's note tells of.
pub data Line { kind: Kind, day: Date, amount: Amount }

// Why a paper needs a person to look at it before it can go anywhere.
pub table Hold       | is_from_pairing: Bool | message: Str {
  kept               | false                 | "its note says to keep it"
  read_only          | false                 | "its folder is read-only"
  unclear_note       | false                 | "a labeled line in its note can't be read"
  unclear_date       | false                 | "its date is unclear"
  unclear_deadline   | false                 | "it's unclear when it's due or ends"
  unclear_kind       | false                 | "it's unclear whether it's a bill, a payment or neither"
  unclear_amount     | false                 | "its amount is unclear"
  note_over_amount   | false                 | "its note comes to more than its amount"
  several_references | false                 | "it has more than one reference"
  contested          | true                  | "another paper has this reference together with a second one"
  bounced            | true                  | "it may have bounced"
  twin               | true                  | "it has the date and amount of another, so it may be the same one filed twice"
  no_bill            | true                  | "its bill wasn't found"
  already_counted    | true                  | "it may be for a payment in the archive"
  late_reminder      | true                  | "it came well after its bill was paid, so it may be for another"
  like_open_bill     | true                  | "it may belong to an open bill"
  rest_would_settle  | true                  | "without it, what's open in its account would look settled"
  debt_would_change  | true                  | "without it, its account would owe another amount"
  skipped            | true                  | "its folder is skipped"
  needed_by_skipped  | true                  | "a paper in a skipped folder may still need it"
}

pub data Paper {
  files: List<Text>,  // their paths in the everyday folder
  place: Text = "",   // its folder, leaving out those named for a year
  title: Text = "",
  references: List<Text> = [],

  kind: Kind = :other,
  read_as: Kind? = none,         // what the kind was, if pairing has changed it
  noted_on: List<Text>? = none,  // the files of the bill whose line is the same money, once paired
  implies_bill: Bool = false,    // by its words, or as a credit that's filed among bills
  tells_of_bounce: Bool = false,

  amount: Amount? = none,
  lines: List<Line> = [],  // only a bill has any

  // Which years it belongs to, and when it may leave, go by these. `period` is its span, widened by
  // an ordinary paper's due date, and by a period in its name if its note gives another date.
  period: Period? = none,  // none if it's undated
  has_end: Bool = false,   // it says when it runs out

  // Pairing goes by these. To ask whether two papers are close in time, use `possible_days`.
  span: Period? = none,   // from its earliest date to its latest
  own_day: Date? = none,  // the day that it states as its own, whatever else it names

  // These only serve to tell whether two papers may be copies of one.
  named_days: List<Date> = [],     // all that it names, other than as a due date or in a period
  named_dates: List<Stated> = [],  // all that it names in any way

  // Gaps go by these.
  series_title: Text = "",  // the title without the names of months
  series_month: YearMonth? = none,

  hold: Hold? = none,
  is_unclear: Bool = false,  // its kind or its note is, whichever hold is reported
}
  where (span is none) == (period is none),
    own_day is not some(day) or (span is some(all) and all.first <= day <= all.last)

// What its lines come to.
pub fn Paper.noted_cents(self) -> i128 {
  claim result == @lines.sum(line => line.amount.cents)

  var cents: i128 = 0
  for line in @lines { cents += line.amount.cents }
  cents
}

// Lets the day on which a paper was last saved stand in for a date that it doesn't state.
pub fn Paper.fall_back_on(edit self, saved_on: Date) {
  // A stated date outranks the file time, and so does one that's stated but unclear.
  claim if old @period is not none or old @hold is not none {
    identical(self, old self)
  } else {
    day = Period { first: saved_on, last: saved_on }
    identical(self, Paper { ..old self, period: day, span: day })
  }

  if @period is none and @hold is none { @date_to(Period { first: saved_on, last: saved_on }) }
}

fn Paper.date_to(edit self, span: Period) { (@span, @period) = (span, span) }

// Pairing may have a paper count as another kind, as a receipt can count as a payment. `kind` is
// what it counts as, so sums go by that. A rule about what a paper is goes by one of these.
pub fn Paper.kind_as_read(self) -> Kind { @read_as else @kind }

pub fn Paper.is_billing(self) -> Bool { @kind_as_read() is :bill | :reminder }

// The kind of money that it says has moved, whether or not that counts.
pub fn Paper.money_kind(self) -> Kind? {
  match @kind_as_read() {
    :payment | :receipt => :payment
    :credit => :credit
    :refund => :refund
    :bill | :reminder | :policy | :other => none
  }
}

// The kind of line that may tell of that money. No line tells of a refund.
pub fn Paper.line_kind(self) -> Kind? {
  if @money_kind() == :refund { none } else { @money_kind() }
}

// The kind of paper that it may be a second copy of. A receipt that doesn't count does no harm
// twice, but a payment or a credit may, even if a line has taken it.
pub fn Paper.twin_kind(self) -> Kind? {
  kind = if @kind_as_read() is :receipt { @kind } else { @kind_as_read() }
  if kind is :payment | :credit | :refund { kind } else { none }
}

pub fn Paper.is_money(self) -> Bool { @kind is not :policy | :other }

// The days on which it may be dated.
pub fn Paper.possible_days(self) -> Period? {
  if @own_day is some(day) { Period { first: day, last: day } } else { @span }
}

// Only the first hold is reported.
pub fn Paper.add_hold(edit self, hold: Hold) { @hold = @hold else hold }

pub fn Paper.count_as(edit self, kind: Kind) { (@read_as, @kind) = (@kind_as_read(), kind) }

pub fn Paper.count_as_noted(edit self, take bill: List<Text>) {
  @count_as(:other)
  @noted_on = bill
}

// The paper as it was before it was paired, which is how the next close would find it.
pub fn Paper.unpaired(take self) -> Paper {
  hold = if @hold?.is_from_pairing == true { none } else { @hold }
  Paper { ..self, kind: @kind_as_read(), read_as: none, noted_on: none, hold }
}

// The names of a paper's files.

pub fn is_note(name: Str) -> Bool {
  name.cut_last('.').1?.lower_ascii() is some("txt" | "md" | "note")
}

// Sorts the names of one folder's files into papers, by the part that they have in common.
pub fn by_stem(names: [Text]) -> Map<Text, List<Text>> {
  present = Set.of(names)
  var papers = Map<Text, List<Text>>()
  for name in names {
    stem = without_ending(name)
    is_about_other = is_note(name) and present.has(stem)
    papers.get_or_insert(if is_about_other { without_ending(stem) } else { stem }, []).push(name)
  }

  papers
}

// An ending has no space and isn't a number, so "bill 84.20" has none.
fn without_ending(name: Str) -> Str {
  (stem, some(ending)) = name.cut_last('.') else return name
  is_ending = 1 <= ending.size <= 7
    and ending[0].is_letter()
    and ending.bytes.all(byte => byte.is_letter() or byte.is_digit())
  if is_ending and not kinds.is_telling(ending.lower_ascii()) { stem } else { name }
}

// Files can only be of one paper if they have this in common.
pub fn without_endings(name: Str) -> Str {
  stem = without_ending(name)
  if stem.size == name.size { name } else { without_endings(stem) }
}

// "a.pdf" for 1, "a (2).pdf" for 2, and so on.
pub fn numbered(path: Str, number: Int) -> Text {
  numbered_after(without_ending(path), path, number)
}

// The number follows the paper's stem, so "a.pdf.txt" still speaks for "a.pdf".
pub fn numbered_after(stem: Str, path: Str, number: Int) -> Text {
  if number == 1 { path } else { "{stem} ({number}){path[stem.size..]}" }
}

// "a" for the stem "a (2)", or none if it has no such number.
pub fn unnumbered(stem: Str) -> Str? {
  (before, number) = (try stem.strip_suffix(")")).cut_last('(')
  _ = try (try number).parse_digits(10)
  before.strip_suffix(" ")
}

pub fn folder_of(path: Str) -> Str { path[..path.find_last('/') else 0] }

pub fn name_of(path: Str) -> Text { path.cut_last('/').1 else path }

pub fn path_in(folder: Str, name: Str) -> Text {
  if folder.is_empty() { name } else { "{folder}/{name}" }
}
