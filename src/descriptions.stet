// Works out what's known of a paper from its name, its note and its folder.
part of papers

// What the note says outranks the name, so a note can clear up a name without changing it. Only the
// first hold is reported, so the order of the steps is that of the reasons.
pub fn describe(folder: Str, stem: Str, names: [Text], note: Note) -> Paper {
  named = read_name(folder, stem, note)
  var paper = Paper {
    files: names.map(name => path_in(folder, name)),
    place: folder.split('/').filter(name => dates.year_in(name) is none).join("/"),
    title: kinds.title(named.rest),
    series_title: kinds.title(named.rest.filter(word => dates.month_named(word) is none)),
    tells_of_bounce: kinds.tells_of_bounce(named.rest),
    references: if note.reference is some(reference) { [reference] } else { named.references },
    hold: if note.keep == true { :kept } else { none },
  }

  kind = paper.find_kind(folder, named, note)
  paper.add_kind(kind, folder, named, note)
  paper.add_dates(kind, named, note)
  paper.add_money(named, note)
  paper
}

// Among bills, a statement or a letter that has an amount is asking for it.
fn read_name(folder: Str, stem: Str, note: Note) -> Clues {
  var named = clues.read(stem)
  if has_amount(named, note)
      and note.kind is none | some(:bill)
      and kinds.of_folder(folder) == :bill
      and not is_letter_of_bounce(named, note) {
    named.rest = kinds.statement_as_bill(named.rest)
  }

  named
}

// Nothing but its folder would make such a paper a bill.
fn is_letter_of_bounce(named: Clues, note: Note) -> Bool {
  note.kind is none
    and kinds.tells_of_bounce(named.rest)
    and kinds.guess(named.rest) is :known(:other)
}

// Even one that can't be read counts.
fn has_amount(named: Clues, note: Note) -> Bool { note.states_amount or names_amount(named) }

fn names_amount(named: Clues) -> Bool { named.has_unclear_amount or not named.amounts.is_empty() }

// Returns none if it's unclear.
fn Paper.find_kind(self, folder: Str, named: Clues, note: Note) -> Kind? {
  if note.kind is some(kind) { return kind }
  may_be_bill = note.amount is not none or names_amount(named)
  kind = match kinds.guess(named.rest) {
    :known(told) => told
    :unclear => return none
    :unknown if @tells_of_bounce and (may_be_bill or not @references.is_empty()) => return none
    :unknown => kinds.of_folder(folder) else if may_be_bill { return none } else { Kind.other }
  }

  if kind is :other {
    if @tells_of_bounce and not @references.is_empty() { return none }
    if has_amount(named, note) and kinds.is_below_bills(folder) { return none }
  }

  if kinds.is_in_doubt(kind, named.rest, folder) { none } else { kind }
}

fn Paper.add_kind(edit self, kind: Kind?, folder: Str, named: Clues, note: Note) {
  is_note_unclear = note.is_unclear or (kind == :bill and note.has_unclear_told)
  if is_note_unclear { @add_hold(:unclear_note) }
  if kind is some(clear) { @kind = clear } else { @add_hold(:unclear_kind) }
  @is_unclear = kind is none or is_note_unclear

  // "Bills/Credit Suisse" may be no credit at all.
  is_doubtful_credit = kind == :credit and note.kind is none and kinds.is_below_bills(folder)
  @implies_bill = kinds.mentions_bill(named.rest) or is_doubtful_credit
}

fn Paper.add_dates(edit self, kind: Kind?, named: Clues, note: Note) {
  @add_own_dates(named, note)
  @keep_named_period(named, note)

  // A bill stays until it's paid, but only its due date can keep an ordinary paper at hand.
  if kind != :other { return }
  for due in named.due + note.due { @widen(due.first, due.last) }
  if note.end is none {
    for when in named.deadlines + note.deadlines { @add_deadline(when) }
  }
}

fn Paper.add_own_dates(edit self, named: Clues, note: Note) {
  if named.has_unclear_date and note.dates is none and note.start is none {
    return @add_hold(:unclear_date)
  }

  var starts = List<Stated>(), days = List<Date>(), end = note.end
  if not named.has_unclear_date {
    (starts, days, end) = (named.dates, named.days, end else named.end)
  }

  if note.dates is some(given) { (starts, days) = (given, note.days) }
  if note.start is some(start) { starts.push(start) }
  if starts.is_empty() { starts = note.due }
  if starts.is_empty() and end is some(only) { starts.push(only) }

  earliest = starts.min_by(date => date.first) else return
  var last = earliest.first
  for date in starts {
    last = max(last, if end is none { date.last } else { date.first })
  }

  if end is some(stated) {
    if @kind is :policy and stated.last < earliest.first { @add_hold(:unclear_date) }
    last = max(last, stated.last)
  }

  @date_to(Period { first: earliest.first, last })
  @own_day = days.min()
  @named_days = days
  @named_dates = starts + named.due + note.due
  if end is some(stated) { @named_dates.push(stated) }
  @has_end = end is not none
  @series_month = starts
    .filter(date => date.precision is :day | :month)
    .min_by(date => date.first)
    .map(date => date.first.year_month())
}

// A note's date replaces the name's, but only its own start or end replaces the name's period.
fn Paper.keep_named_period(edit self, named: Clues, note: Note) {
  own = @period else return
  if note.dates is none { return }
  if note.start is none and named.start is some(start) {
    @widen(start.first, own.last)
    @named_dates.push(start)
  }

  if note.end is none {
    for end in named.ends { @widen(own.first, end.last) }
    @named_dates.extend(named.ends)
  }
}

// Has a dated paper belong to the years of these days too. That plays no part in pairing or gaps.
fn Paper.widen(edit self, first: Date, last: Date) {
  period = @period else return
  @period = Period { first: min(period.first, first), last: max(period.last, last) }
}

// A month with no year is the first such month from the paper's own date on.
fn Paper.add_deadline(edit self, when: Partial) {
  (some(own), :in_month(month)) = (@span, when) else return @add_hold(:unclear_deadline)

  year = own.last.year + if month < own.last.month { 1 } else { 0 }
  @widen(own.first, Date.of(year, month, 1) else panic("a stated year is far below 9999"))
}

fn Paper.add_money(edit self, named: Clues, note: Note) {
  is_amount_unclear = note.amount is none and (named.has_unclear_amount or named.amounts.size > 1)
  if not is_amount_unclear { @amount = note.amount else named.amounts.first() }
  if not @is_money() { return }
  if is_amount_unclear { @add_hold(:unclear_amount) }
  if @references.size > 1 { @add_hold(:several_references) }
  if @kind is :bill { @add_lines(note.told) }
}

// A line with no amount is for the whole bill. A bill that has none can't be settled anyway.
fn Paper.add_lines(edit self, told: [Told]) {
  claim if @amount is some(billed) and @lines.sum(line => line.amount.cents) > billed.cents {
    @is_unclear and @hold is not none
  }

  whole = @amount else return
  @lines = told.map(one => Line { kind: one.kind, day: one.day, amount: one.amount else whole })

  // What's over would otherwise pay another bill.
  if @noted_cents() > whole.cents {
    @add_hold(:note_over_amount)
    @is_unclear = true
  }
}
