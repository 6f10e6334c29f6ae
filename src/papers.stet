// A paper is the files in one folder that have the same name apart from their endings, such as a
// scan and its note. This works out what's known of one.
import time { Date, YearMonth }
import ./clues { Clues }
import ./dates { Partial, Stated }
import ./kinds { Kind }
import ./money { Amount }
import ./notes { Note, Told }

pub data Period { first: Date, last: Date } where first <= last

// A payment or a credit that a bill's note tells of.
pub data Line { kind: Kind, day: Date, amount: Amount }

// Why a paper needs a person to look at it before it can go anywhere.
pub table Hold       | is_from_pairing: Bool | message: Str {
  kept               | false                 | "its note says to keep it"
  read_only          | false                 | "its folder is read-only"
  unclear_note       | false                 | "a labeled line in its note can't be read"
  unclear_date       | false                 | "its date is unclear"
  unclear_deadline   | false                 | "it's unclear when it's due or ends"
  unclear_kind       | false                 | "it's unclear whether it's a bill, a payment or neither"
  unclear_amount     | false                 | "its amount is unclear"
  note_over_amount   | false                 | "its note comes to more than its amount"
  several_references | false                 | "it has more than one reference"
  contested          | true                  | "another paper has this reference together with a second one"
  bounced            | true                  | "it may have bounced"
  twin               | true                  | "it has the date and amount of another, so it may be the same one filed twice"
  no_bill            | true                  | "its bill wasn't found"
  already_counted    | true                  | "it may be for a payment in the archive"
  late_reminder      | true                  | "it came well after its bill was paid, so it may be for another"
  like_open_bill     | true                  | "it may belong to an open bill"
  rest_would_settle  | true                  | "without it, what's open in its account would look settled"
  debt_would_change  | true                  | "without it, its account would owe another amount"
  skipped            | true                  | "its folder is skipped"
  needed_by_skipped  | true                  | "a paper in a skipped folder may still need it"
}

pub data Paper {
  files: List<Text>,  // their paths in the everyday folder
  place: Text = "",   // its folder, leaving out those named for a year
  title: Text = "",
  references: List<Text> = [],

  kind: Kind = :other,
  read_as: Kind? = none,         // what the kind was, if pairing has changed it
  noted_on: List<Text>? = none,  // the files of the bill whose line is the same money, once paired
  implies_bill: Bool = false,    // by its words, or as a credit that's filed among bills
  tells_of_bounce: Bool = false,

  amount: Amount? = none,
  lines: List<Line> = [],  // only a bill has any

  // Which years it belongs to, and when it may leave, go by these. `period` is its span, widened by
  // an ordinary paper's due date, and by a period in its name if its note gives another date.
  period: Period? = none,  // none if it's undated
  has_end: Bool = false,   // it says when it runs out

  // Pairing goes by these. To ask whether two papers are close in time, use `possible_days`.
  span: Period? = none,   // from its earliest date to its latest
  own_day: Date? = none,  // the day that it states as its own, whatever else it names

  // These only serve to tell whether two papers may be copies of one.
  named_days: List<Date> = [],     // all that it names, other than as a due date or in a period
  named_dates: List<Stated> = [],  // all that it names in any way

  // Gaps go by these.
  series_title: Text = "",  // the title without the names of months
  series_month: YearMonth? = none,

  hold: Hold? = none,
  is_unclear: Bool = false,  // its kind or its note is, whichever hold is reported
}
  where (span is none) == (period is none),
    own_day is not some(day) or (span is some(all) and all.first <= day <= all.last)

pub fn is_note(name: Str) -> Bool {
  name.cut_last('.').1?.lower_ascii() is some("txt" | "md" | "note")
}

// Sorts the names of one folder's files into papers, by the part that they have in common.
pub fn by_stem(names: [Text]) -> Map<Text, List<Text>> {
  present = Set.of(names)
  var papers = Map<Text, List<Text>>()
  for name in names {
    stem = without_ending(name)
    is_about_other = is_note(name) and present.has(stem)
    papers.get_or_insert(if is_about_other { without_ending(stem) } else { stem }, []).push(name)
  }

  papers
}

// An ending has no space and isn't a number, so "bill 84.20" has none.
fn without_ending(name: Str) -> Str {
  (stem, some(ending)) = name.cut_last('.') else return name
  is_ending = 1 <= ending.size <= 7
    and ending[0].is_letter()
    and ending.bytes.all(byte => byte.is_letter() or byte.is_digit())
  if is_ending and not kinds.is_telling(ending.lower_ascii()) { stem } else { name }
}

// Files can only be of one paper if they have this in common.
pub fn without_endings(name: Str) -> Str {
  stem = without_ending(name)
  if stem.size == name.size { name } else { without_endings(stem) }
}

// "a.pdf" for 1, "a (2).pdf" for 2, and so on.
pub fn numbered(path: Str, number: Int) -> Text {
  numbered_after(without_ending(path), path, number)
}

// The number follows the paper's stem, so "a.pdf.txt" still speaks for "a.pdf".
pub fn numbered_after(stem: Str, path: Str, number: Int) -> Text {
  if number == 1 { path } else { "{stem} ({number}){path[stem.size..]}" }
}

// "a" for the stem "a (2)", or none if it has no such number.
pub fn unnumbered(stem: Str) -> Str? {
  (before, number) = (try stem.strip_suffix(")")).cut_last('(')
  _ = try (try number).parse_digits(10)
  before.strip_suffix(" ")
}

pub fn folder_of(path: Str) -> Str { path[..path.find_last('/') else 0] }

pub fn name_of(path: Str) -> Text { path.cut_last('/').1 else path }

pub fn path_in(folder: Str, name: Str) -> Text {
  if folder.is_empty() { name } else { "{folder}/{name}" }
}

// What the note says outranks the name, so a note can clear up a name without changing it.
pub fn describe(folder: Str, stem: Str, names: [Text], note: Note) -> Paper {
  named = read_name(folder, stem, note)
  var paper = Paper {
    files: names.map(name => path_in(folder, name)),
    place: folder.split('/').filter(name => dates.year_in(name) is none).join("/"),
    title: kinds.title(named.rest),
    series_title: kinds.title(named.rest.filter(word => dates.month_named(word) is none)),
    implies_bill: kinds.mentions_bill(named.rest),
    tells_of_bounce: kinds.tells_of_bounce(named.rest),
    references: if note.reference is some(reference) { [reference] } else { named.references },
    amount: note.amount else named.amounts.first(),
  }

  if note.keep == true { paper.add_hold(:kept) }
  kind = paper.find_kind(folder, named, note)
  is_note_unclear = note.is_unclear or (kind == :bill and note.has_unclear_told)
  if is_note_unclear { paper.add_hold(:unclear_note) }
  if kind is some(clear) { paper.kind = clear } else { paper.add_hold(:unclear_kind) }
  paper.is_unclear = kind is none or is_note_unclear

  // "Bills/Credit Suisse" may be no credit at all.
  if kind == :credit and note.kind is none and kinds.is_below_bills(folder) {
    paper.implies_bill = true
  }

  paper.find_period(named, note)
  paper.keep_named_period(named, note)

  // A bill stays until it's paid, but only its due date can keep an ordinary paper at hand.
  if kind == :other {
    for due in named.due + note.due { paper.widen(due.first, due.last) }
    if note.end is none {
      for when in named.deadlines + note.deadlines { paper.add_deadline(when) }
    }
  }

  is_amount_unclear = note.amount is none and (named.has_unclear_amount or named.amounts.size > 1)
  if is_amount_unclear { paper.amount = none }
  if paper.is_money() and is_amount_unclear { paper.add_hold(:unclear_amount) }
  if paper.is_money() and paper.references.size > 1 { paper.add_hold(:several_references) }
  if kind == :bill { paper.add_lines(note.told) }
  paper
}

// A line with no amount is for the whole bill. A bill that has none can't be settled anyway.
fn Paper.add_lines(edit self, told: [Told]) {
  claim if @amount is some(billed) and @lines.sum(line => line.amount.cents) > billed.cents {
    @is_unclear and @hold is not none
  }

  whole = @amount else return
  @lines = told.map(one => Line { kind: one.kind, day: one.day, amount: one.amount else whole })

  // What's over would otherwise pay another bill.
  if @noted_cents() > whole.cents {
    @add_hold(:note_over_amount)
    @is_unclear = true
  }
}

// What its lines come to.
pub fn Paper.noted_cents(self) -> i128 {
  claim result == @lines.sum(line => line.amount.cents)

  var cents: i128 = 0
  for line in @lines { cents += line.amount.cents }
  cents
}

// Among bills, a statement or a letter that has an amount is asking for it.
fn read_name(folder: Str, stem: Str, note: Note) -> Clues {
  var named = clues.read(stem)
  if has_amount(named, note)
      and note.kind is none | some(:bill)
      and kinds.of_folder(folder) == :bill
      and not is_letter_of_bounce(named, note) {
    named.rest = kinds.statement_as_bill(named.rest)
  }

  named
}

// Nothing but its folder would make such a paper a bill.
fn is_letter_of_bounce(named: Clues, note: Note) -> Bool {
  note.kind is none
    and kinds.tells_of_bounce(named.rest)
    and kinds.guess(named.rest) is :known(:other)
}

// Even one that can't be read counts.
fn has_amount(named: Clues, note: Note) -> Bool {
  note.states_amount or named.has_unclear_amount or not named.amounts.is_empty()
}

// Lets the day on which a paper was last saved stand in for a date that it doesn't state.
pub fn Paper.fall_back_on(edit self, saved_on: Date) {
  // A stated date outranks the file time, and so does one that's stated but unclear.
  claim if old @period is not none or old @hold is not none {
    identical(self, old self)
  } else {
    day = Period { first: saved_on, last: saved_on }
    identical(self, Paper { ..old self, period: day, span: day })
  }

  if @period is none and @hold is none { @date_to(Period { first: saved_on, last: saved_on }) }
}

fn Paper.date_to(edit self, span: Period) { (@span, @period) = (span, span) }

// Pairing may have a paper count as another kind, as a receipt can count as a payment. `kind` is
// what it counts as, so sums go by that. A rule about what a paper is goes by one of these.
pub fn Paper.kind_as_read(self) -> Kind { @read_as else @kind }

pub fn Paper.is_billing(self) -> Bool { @kind_as_read() is :bill | :reminder }

// The kind of money that it says has moved, whether or not that counts.
pub fn Paper.money_kind(self) -> Kind? {
  match @kind_as_read() {
    :payment | :receipt => :payment
    :credit => :credit
    :refund => :refund
    :bill | :reminder | :policy | :other => none
  }
}

// The kind of line that may tell of that money. No line tells of a refund.
pub fn Paper.line_kind(self) -> Kind? {
  if @money_kind() == :refund { none } else { @money_kind() }
}

// The kind of paper that it may be a second copy of. A receipt that doesn't count does no harm
// twice, but a payment or a credit may, even if a line has taken it.
pub fn Paper.twin_kind(self) -> Kind? {
  kind = if @kind_as_read() is :receipt { @kind } else { @kind_as_read() }
  if kind is :payment | :credit | :refund { kind } else { none }
}

pub fn Paper.is_money(self) -> Bool { @kind is not :policy | :other }

// The days on which it may be dated.
pub fn Paper.possible_days(self) -> Period? {
  if @own_day is some(day) { Period { first: day, last: day } } else { @span }
}

// Only the first hold is reported.
pub fn Paper.add_hold(edit self, hold: Hold) { @hold = @hold else hold }

pub fn Paper.count_as(edit self, kind: Kind) { (@read_as, @kind) = (@kind_as_read(), kind) }

pub fn Paper.count_as_noted(edit self, take bill: List<Text>) {
  @count_as(:other)
  @noted_on = bill
}

// The paper as it was before it was paired, which is how the next close would find it.
pub fn Paper.unpaired(take self) -> Paper {
  hold = if @hold?.is_from_pairing == true { none } else { @hold }
  Paper { ..self, kind: @kind_as_read(), read_as: none, noted_on: none, hold }
}

// Returns none if it's unclear.
fn Paper.find_kind(self, folder: Str, named: Clues, note: Note) -> Kind? {
  if note.kind is some(kind) { return kind }
  may_be_bill = @amount is not none or named.has_unclear_amount
  kind = match kinds.guess(named.rest) {
    :known(told) => told
    :unclear => return none
    :unknown if @tells_of_bounce and (may_be_bill or not @references.is_empty()) => return none
    :unknown => kinds.of_folder(folder) else if may_be_bill { return none } else { Kind.other }
  }

  if kind is :other {
    if @tells_of_bounce and not @references.is_empty() { return none }
    if has_amount(named, note) and kinds.is_below_bills(folder) { return none }
  }

  if kinds.is_in_doubt(kind, named.rest, folder) { none } else { kind }
}

// Has a dated paper belong to the years of these days too. That plays no part in pairing or gaps.
fn Paper.widen(edit self, first: Date, last: Date) {
  period = @period else return
  @period = Period { first: min(period.first, first), last: max(period.last, last) }
}

// A month with no year is the first such month from the paper's own date on.
fn Paper.add_deadline(edit self, when: Partial) {
  (some(own), :in_month(month)) = (@span, when) else return @add_hold(:unclear_deadline)

  year = own.last.year + if month < own.last.month { 1 } else { 0 }
  @widen(own.first, Date.of(year, month, 1) else panic("a stated year is far below 9999"))
}

// A note's date replaces the name's, but only its own start or end replaces the name's period.
fn Paper.keep_named_period(edit self, named: Clues, note: Note) {
  own = @period else return
  if note.dates is none { return }
  if note.start is none and named.start is some(start) {
    @widen(start.first, own.last)
    @named_dates.push(start)
  }

  if note.end is none {
    for end in named.ends { @widen(own.first, end.last) }
    @named_dates.extend(named.ends)
  }
}

fn Paper.find_period(edit self, named: Clues, note: Note) {
  if named.has_unclear_date and note.dates is none and note.start is none {
    return @add_hold(:unclear_date)
  }

  var starts = List<Stated>(), days = List<Date>(), end = note.end
  if not named.has_unclear_date {
    (starts, days, end) = (named.dates, named.days, end else named.end)
  }

  if note.dates is some(given) { (starts, days) = (given, note.days) }
  if note.start is some(start) { starts.push(start) }
  if starts.is_empty() { starts = note.due }
  if starts.is_empty() and end is some(only) { starts.push(only) }

  earliest = starts.min_by(date => date.first) else return
  var last = earliest.first
  for date in starts {
    last = max(last, if end is none { date.last } else { date.first })
  }

  if end is some(stated) {
    if @kind is :policy and stated.last < earliest.first { @add_hold(:unclear_date) }
    last = max(last, stated.last)
  }

  @date_to(Period { first: earliest.first, last })
  @own_day = days.min()
  @named_days = days
  @named_dates = starts + named.due + note.due
  if end is some(stated) { @named_dates.push(stated) }
  @has_end = end is not none
  @series_month = starts
    .filter(date => date.precision is :day | :month)
    .min_by(date => date.first)
    .map(date => date.first.year_month())
}
