import ./words

fn days(line: Str) -> Text {
  found = find(words.split(line)) else return "no date"
  stated = found.stated else return "unclear"
  if stated.first == stated.last { "{stated.first}" } else { "{stated.first}..{stated.last}" }
}

test "a day can be written in many ways" {
  line = each(
    "2026-03-14",
    "2026_03_14",
    "2026/3/14",
    "20260314",
    "2026.03.14",
    "14.03.2026",
    "14-03-2026",
    "03/14/2026",
    "14 March 2026",
    "14th mar 2026",
    "March 14, 2026",
    "14Mar2026",
  )

  expect days(line) == "2026-03-14"
  expect find(words.split("{line} 12 x"))?.size == words.split(line).size
}

test "a month stands for all of its days" {
  expect days(each("2024-02", "02-2024", "Feb 2024", "2024 February")) == "2024-02-01..2024-02-29"
}

expect days(each("2026-27", "2026/2027")) == "2026-01-01..2027-12-31"
expect days("04-04-2026") == "2026-04-04"
expect days(each("2026-02-30", "2026-13", "03-04-2026", "31 June 2026", "1.13.2026")) == "unclear"
expect days(each("", "2026", "2026-001", "20261399", "1099-03", "84.20", "May")) == "no date"
expect days(each("Jan 2026-03-14", "12_2026_03_14", "2 May 2026-03-14")) == "no date"

test "any day is read back" (date: Date) {
  if 1900 <= date.year <= 2099 { expect days("{date}") == "{date}" }
}

test "each month is known by its name, and by its first letters" {
  month = each(1..=12)
  name =
    "January February March April May June July August September October November December".words()
      .list()[month - 1]
  expect days("5 {each(name, name[..3])} 2026") == "2026-{month.zero_pad(2)}-05"
}

expect days("5 Sept 2026") == "2026-09-05"
expect days(each("2-03-2026-04-01", "March 2 2026-04-01")) == "no date"
