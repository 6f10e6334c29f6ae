fn starts(line: Str) -> Text { read(line).dates.map(date => "{date.first}").join(" ") }
fn end_of(line: Str) -> Text { read(line).end.map(end => "{end.last}") else "none" }

test "a name gives its date, reference and amount, however it's spaced" {
  clues = read(
    each(
      "2026-03-14 Water bill #INV-1042 84.20",
      "2026-03-14-water-bill-INV-1042-84.20",
      "water_bill_inv1042_84,20_20260314",
      "Water bill (ref. inv-1042), 14 March 2026, 84.20",
      "water-INV-1042-2026-03-14-bill-84.20",
    )
  )

  expect clues.dates.map(date => "{date.first}") == ["2026-03-14"]
  expect clues.references == ["INV1042"]
  expect clues.amounts == [Amount { cents: 8420 }]
  expect clues.rest == ["water", "bill"]
}

test "a marked reference outranks one that's only shaped like one" {
  expect read("AB-1234 service #77").references == ["77"]
  expect read("payment #1 #2").references == ["1", "2"]
  expect read("#1-23").references != read("#12-3").references
  expect read(each("reference letter", "W-2", "Covid-19", "VAT-2026")).references == []
}

test "a reference isn't a date" {
  expect starts(each("#2026-03", "INV-2026-03", "AB-2026-001", "ref 20260314")) == ""
  expect starts("HSBC-2026-03-14") == "2026-03-14"
}

test "a bare year is a date unless it's a serial number" {
  expect starts(each("tax return 2026", "VAT-2026", "FY2026", "2026 $84.20")) == "2026-01-01"
  expect starts(each("IMG_2019", "scan 2019", "a2019f", "2019-001", "555-2019", "$2019")) == ""
}

test "beside a fuller date, only a neighboring year counts" {
  expect starts("2027-03-10 tax return 2026") == "2027-03-10 2026-01-01"
  expect starts("2026-03-10 2019 Honda") == "2026-03-10"
}

test "only a period or a word such as until gives an end" {
  expect end_of(each("2026-07..2027-06", "1 July 2026 to 30 June 2027", "until 2027-06"))
    == "2027-06-30"
  expect end_of(each("2024-2027", "2026-27", "expires 2027")) == "2027-12-31"
  expect end_of("2026-06-15 policy starts 2026-07-01") == "none"
  expect end_of(each("on", "signed on", "until on", "expires early on") + " 2027-06") == "none"
}

test "a due date counts only if there's no other" {
  expect starts("2026-12-20 bill due 2027-01-15") == "2026-12-20"
  expect starts("bill due 2027-01-15") == "2027-01-15"
}

expect read(each("2026-02-30", "2026-07..2026-06", "until 2027 ends 2028")).has_unclear_date
expect read("refund -12.00").has_unclear_amount

table Piece | text: Str {
  year      | "2026"
  month     | "03"
  may       | "May"
  amount    | "84.20"
  hash      | "#"
  dollar    | "$"
  code      | "INV"
  to        | "to"
  hyphen    | "-"
  dots      | ".."
  space     | " "
}

test "any name can be read" (pieces: List<Piece>, tail: Text) {
  clues = read(pieces.map(piece => piece.text).join("") + tail)
  expect clues.dates.all(date => date.first <= date.last)
  expect clues.references.all(reference => not reference.is_empty())
}

test "a name reads the same with any dash" (pieces: List<Piece>) {
  name = pieces.map(piece => piece.text).join("") + each("", " 2026-27", " #A-1", " -5.00")
  expect read(name.replace("-", each("\u{2010}", "\u{2011}", "\u{2012}", "–", "—"))) == read(name)
}

expect starts(each("14 Mar 2026–13 Apr 2026", "14-03-2026–13-04-2026")) == "2026-03-14 2026-04-13"

type Serial = Int where 100 <= it <= 999_999

test "a name gives all of a reference, and nothing of what follows it" (serial: Serial) {
  code = each("INV-{serial}", "INV_{serial}", "INV {serial}", "A1_{serial}", "INV_2026_{serial}")
  after = each("84.20", "$84", "20260314", "14 March 2026", "2026-03", "gas").replace(" ", "_")
  clues = read("bill {each("#", "ref ")}{code}{each(" ", "_")}{after}")

  // A number that could be a year may begin a date.
  if not dates.is_likely_year(serial) {
    expect clues.references == [reference_of(words.split(code))]
    expect clues.dates.size + clues.amounts.size + clues.rest.size == 2
  }
}

expect read(each("#W1 120", "#W1_2", "#W1_2026")).references == ["W1"]
expect read("reference letter 120").references == []

type LikelyYear = Int where 1900 <= it <= 2099

test "a month between two years takes the later, and the other is a bare year" (
  one: LikelyYear,
  other: LikelyYear,
) {
  month = each("January", "sept", "March 14,", "May 2nd")
  gap = each(" ", "_", "-")
  for after in [other, min(one + 1, 2099)] {
    found = read("Visa {one} {month} {after} statement".replace(" ", gap))
    if one < after {
      expect found == read("Visa {one} statement {month} {after}")
    } else {
      expect found.dates[0].first.year == one and found.dates[0].precision is :month
    }
  }
}

test "two dates that each have their month are still two" {
  second = each("2027 June", "2027-06", "2027-6", "06-2027", "2027 June 2000")
  expect starts("2024 July{each(" - ", " ")}{second}") == "2024-07-01 2027-06-01"
  expect starts("Visa 2004 December 2026 - January 2027") == "2026-12-01 2027-01-01"
}

test "a period keeps its months and its years" {
  (line, start, end) = each(
    ("2024 July..2027", "2024-07-01", "2027-12-31"),
    ("2024 July .. 06-2027", "2024-07-01", "2027-06-30"),
    ("2024 July to 2027 June", "2024-07-01", "2027-06-30"),
    ("2024 July..2027 June 2090 Main Street", "2024-07-01", "2027-06-30"),
    ("2024 July 2026{each("-", "..", " to ")}2028", "2024-07-01 2026-01-01", "2028-12-31"),
    ("2024..June 2027", "2024-01-01", "2027-06-30"),
    ("Visa 2004 December 2026 to {each("January 2027", "2027-01")}", "2026-12-01", "2027-01-31"),
  )

  expect starts(line) == start and end_of(line) == end
}

expect starts(each("VISA-2004-JAN-2027", "Golf-2019-Jan-01-2027")) == "2027-01-01"
expect read("bill $2000 January 2027").amounts == [Amount { cents: 200_000, currency: :usd }]
