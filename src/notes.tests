fn note_of(text: Str) -> Note {
  var note = Note {}
  for line in text.lines() { note.add_line(line) }
  note
}

test "every label is read" {
  note = note_of(
    "Date: 14 March 2026\nKIND : Bill\nref: #inv-17\namount: €84,20\nkeep: yes\nends: 2027-06"
  )

  expect note.dates is some([date]) and "{date.first}" == "2026-03-14"
  expect note.end is some(end) and "{end.last}" == "2027-06-30"
  expect (note.kind, note.keep, note.is_unclear) == (:bill, true, false)
  expect note.reference == "INV17"
  expect note.amount == Amount { cents: 8420, currency: :eur }
}

test "covers gives a start and an end" {
  note = note_of(each("covers: 2026-01-01..2026-12-31", "covers: 2026"))
  expect note.start is some(start) and "{start.first}" == "2026-01-01"
  expect note.end is some(end) and "{end.last}" == "2026-12-31"
}

expect note_of("ends: expires on 2027-06-30") == note_of("ends: 2027-06-30")
expect note_of("amount: 84").amount == Amount { cents: 8400 }
expect note_of("Rang them on 2026-03-14: paid 84.20\nto do: ask\ndate:\n") == Note {}
expect not note_of("amount: 84\namount: 84.00").is_unclear

expect note_of(
  each(
    "date: soon",
    "date: 03/04/2026",
    "ends: 2026..2027",
    "kind: letter",
    "ref: ?",
    "keep: maybe",
    "amount: 84.5",
    "amount: -84.20",
    "amount: .50",
    "amount: 84.20 each",
    "amount: 1 234,56",
    "amount: 1\namount: 2",
    "k\0e\0e\0p\0:\0",
  )
).is_unclear

expect note_of("keep: no") == Note { keep: false }
expect note_of(each("keep: yes\nkeep: no", "covers: 2026-01 2026-03")).is_unclear

table Extra | text: Str {
  from      | "from"
  onwards   | "onwards"
  to        | "to"
  never     | "not"
  after     | "after"
  number    | "30 days"
  far_year  | "2031"
  amount    | "30.06"
  code      | "#7"
  dots      | ".."
  dash      | "-"
  query     | "?"
}

type Extras = List<Extra> where it.size <= 2

test "one date gives an end only if it's all that the line says" (before: Extras, after: Extras) {
  parts = before.map(extra => extra.text)
    + [each("2026-07-01", "July 2026")]
    + after.map(extra => extra.text)
  note = note_of("{each("covers", "ends")}: {parts.join(" ")}")
  is_period = note.start is some(start) and note.end != start
  if not is_period { expect note.is_unclear == (parts.size > 1) }
}

table Line | text: Str {
  date     | "date: 2026-03-14"
  covers   | "Covers: 2026-07..2027-06"
  ends     | "ends: 2027-06"
  due      | "due: 2027-01-15"
  kind     | "kind: bill"
  ref      | "ref: P-77"
  amount   | "amount: 84.20"
  keep     | "keep: yes"
  unclear  | "keep: maybe"
  prose    | "rang them: no answer"
}

table Bullet | text: Str {
  plain      | ""
  dash       | "- "
  star       | "* "
  indented   | "  - "
  wide       | "*   "
}

test "a note says the same as a list" (lines: List<(Bullet, Line)>) {
  expect note_of(lines.map(((bullet, line)) => "{bullet.text}{line.text}\n").join(""))
    == note_of(lines.map(((_, line)) => "{line.text}\n").join(""))
}

expect note_of(each("-keep: yes", "- - keep: yes", "due:")) == Note {}

test "a paid: or credited: line gives a day, and may give an amount" {
  (label, kind) = each(("paid", Kind.payment), ("- Credited", Kind.credit))
  date = each("2026-11-05", "20261105", "05.11.2026", "5 November 2026", "Nov 5th, 2026")
  (written, amount): (Str, Amount?) = each(
    ("", none),
    (".", none),
    (" 40", Amount { cents: 4000 }),
    (", 1,040.20", Amount { cents: 104_020 }),
    (" $40.", Amount { cents: 4000, currency: :usd }),
    (" 0,02 €", Amount { cents: 2, currency: :eur }),
  )

  day = Date { year: 2026, month: 11, day: 5 }
  expect note_of("{label}: {date}{written}") == Note { told: [Told { kind, day, amount }] }
}

test "a paid: line can't be read unless it's one full day and at most an amount" {
  value = each(
    each(
      "yes",
      "40.00",
      "2026",
      "2026-11",
      "2026-11 40.00",
      "05-11-2026",
      "05.11.26",
      "2026-02-30",
    ),
    each("not ", "? ", "40.00 ", "due ") + "2026-11-05",
    "2026-11-05" + each("?", "..", "-40.00", "..2026-11-06", " 2026-11-06", " declined", " #7"),
    "2026-11-05 " + each("-40.00", "−40", "(40.00)", "40.00-", "40.00?", "40.5", "1 500.00", "4 5"),
  )

  expect note_of("paid: {value}") == Note { has_unclear_told: true }
}

expect note_of("paid:\ncredited: ") == Note {}
