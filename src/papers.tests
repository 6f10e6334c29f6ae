import ./samples { paper }

fn days(path: Str, note: Str = "") -> Text {
  paper(path, note).period.map(period => "{period.first}..{period.last}") else "undated"
}

test "a name says what a paper is" {
  bill = paper("Home/2026/Water/2026-03-14 City Water bill #A1 84.20")
  expect (bill.place, bill.title, bill.kind) == ("Home/Water", "city water", :bill)
  expect (bill.references, bill.amount, bill.hold) == (["A1"], Amount { cents: 8420 }, none)
  expect bill.month == YearMonth { year: 2026, month: 3 }
}

test "a note outranks the name" {
  credit =
    paper("2026-02-30 bill #1 #2 1.00 2.00", "date: 2025-01-02\nkind: credit\nref: 3\namount: 4")
  expect (credit.kind, credit.references, credit.amount?.cents) == (:credit, ["3"], 400)
  expect credit.hold is none and credit.period?.last.year == 2025
}

test "a period runs from the earliest date to the latest" {
  expect days("2027-03-10 tax return 2026") == "2026-01-01..2027-03-10"
  expect days("2026-07-01 policy", "ends: 2027-06-30") == "2026-07-01..2027-06-30"
  expect days("policy 2026-27", "ends: 2026-10") == "2026-01-01..2026-10-31"
  expect days("warranty until 2028-03") == "2028-03-01..2028-03-31"
  expect days("Taxes/2026/passport") == "undated"
  expect paper("tax return 2026").month is none
}

test "a folder tells the kind if the name doesn't" {
  expect paper("Bills/2026-03 water").kind == :bill
  expect paper("Bills/2026-03 water payment").kind == :payment
}

test "what's unclear is held" {
  expect paper("2026-03 water 84.20").hold == :unclear_kind
  expect paper("2026-03 payment failed 84.20").hold == :unclear_kind
  expect paper("2026-03 bill 84.20 90.00").hold == :unclear_amount
  expect paper("2026-03 payment #1 #2 84.20").hold == :several_references
  expect paper("2026-02-30 letter").hold == :unclear_date
  expect paper("2026-07-01 policy", "ends: 2026-06-30").hold == :unclear_date
  expect paper("2026-03 letter", "date: soon").hold == :unclear_note
  expect paper("2026-03 deeds", "keep: yes").hold == :kept
  expect paper("2026-03 statement 84.20 90.00").hold is none
}

test "files that differ only in their endings are one paper" {
  papers =
    by_stem(["a.jpg", "a.pdf", "a.pdf.note", "a.TXT", "b 1.20", "b 1.30", "c.com.pdf", "c.com.txt"])
  expect papers.keys() == ["a", "b 1.20", "b 1.30", "c.com"]
  expect papers.values().map(names => names.size) == [4, 1, 1, 2]
}
