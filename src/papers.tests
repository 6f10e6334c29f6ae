import ./samples { paper, words_of_doubt }
import ./verdicts

fn days(path: Str, note: Str = "") -> Text {
  paper(path, note).period.map(period => "{period.first}..{period.last}") else "undated"
}

test "a name says what a paper is" {
  bill = paper("Home/2026/Water/2026-03-14 City Water bill #A1 84.20")
  expect (bill.place, bill.title, bill.kind) == ("Home/Water", "city water", :bill)
  expect (bill.references, bill.amount, bill.hold) == (["A1"], Amount { cents: 8420 }, none)
  expect bill.series_month == YearMonth { year: 2026, month: 3 }
}

test "a note outranks the name" {
  credit =
    paper("2026-02-30 bill #1 #2 1.00 2.00", "date: 2025-01-02\nkind: credit\nref: 3\namount: 4")
  expect (credit.kind, credit.references, credit.amount?.cents) == (:credit, ["3"], 400)
  expect credit.hold is none and credit.period?.last.year == 2025
}

test "a period runs from the earliest date to the latest" {
  expect days("2027-03-10 tax return 2026") == "2026-01-01..2027-03-10"
  expect days("2026-07-01 policy", "ends: 2027-06-30") == "2026-07-01..2027-06-30"
  expect days("policy 2026-27", "ends: 2026-10") == "2026-01-01..2026-10-31"
  expect days("warranty until 2028-03") == "2028-03-01..2028-03-31"
  expect days("Taxes/2026/passport") == "undated"
  expect paper("tax return 2026").series_month is none
}

type NearYear = Int where 2025 <= it <= 2027

test "a policy leaves once it's over, however its end is worded" (year: NearYear) {
  verb = each("ends", "ended", "expires", "expired")
  date = each("{year}-06-30", "30 June {year}", "June 30th {year}", "{year}-06", "{year}")
  end = [verb, each("", "on"), date].filter(part => not part.is_empty()).join(each(" ", "_", "-"))
  (name, note) = each(
    ("2025-03-01 policy {end}", ""),
    ("2025-03-01 POLICY {end.upper_ascii()}", ""),
    ("policy {end}", "date: 2025-03-01"),
    ("policy", "date: 2025-03-01, {end}"),
  )

  expect verdicts.judge([paper(name, note)]).standing
    == :finished(verdicts.Years { first: 2025, last: year })
}

test "a folder tells the kind if the name doesn't" {
  expect paper("Bills/2026-03 water").kind == :bill
  expect paper("Bills/2026-03 water payment").kind == :payment
}

// Each word, and the kind that it gives a folder when it stands among others.
table FolderWord | text: Str    | kind: Kind? {
  bills          | "Bills"      | :bill
  invoices       | "Invoices"   | :bill
  unpaid         | "Unpaid"     | :bill
  overdue        | "Overdue"    | :bill
  insurance      | "Insurance"  | :policy
  policies       | "Policies"   | :policy
  contracts      | "Contracts"  | :policy
  leases         | "Leases"     | :policy
  warranties     | "Warranties" | :policy
  car            | "Car"        | none
  year           | "2026"       | none
  bill           | "Bill's"     | none
  billboards     | "Billboards" | none
  paid           | "Paid"       | none
  credit         | "Credit"     | none
  receipts       | "Receipts"   | none
  letters        | "Letters"    | none
  lease          | "Lease"      | none
}

type FolderName = List<FolderWord> where 2 <= it.size <= 4

test "the nearest folder with a telling word in its name gives the kind" (names: List<FolderName>) {
  gap = each(" ", "-", "_", " & ", ", ")
  written = names.map(name => name.map(word => word.text).join(gap) + "/").join("")
  folder = each(written, written.lower_ascii(), written.upper_ascii())

  var kind = Kind.other
  for name in names {
    if name.any(word => word.kind == :policy) { kind = :policy }
    if name.any(word => word.kind == :bill) { kind = :bill }
  }

  vet = paper("{folder}2026-12-21 Vet")
  expect vet.kind == kind
  expect verdicts.judge([vet]).leaves(2026) == (kind is :other)
}

test "among bills, a statement with an amount is read as if it said bill" {
  who = each("Clinic", "Car insurance", "credit card", "tax return")
  (amount, note) =
    each(("$240", ""), ("240.00 90.00", ""), ("$84.5", ""), ("", "amount: 75"), ("", "amount: 7.5"))

  found = paper("Bills/2026-12 {who} {each("statement", "LETTER")} {amount}", note)
  expect Paper { ..found, files: [] }
    == Paper { ..paper("Bills/2026-12 {who} bill {amount}", note), files: [] }
}

test "a statement or a letter is no bill outside Bills, with no amount, or with another kind" {
  expect paper(each("Bank", "Bills/Statements", "Insurance") + "/2026-12 statement 5.00").kind
    == :other
  expect paper("Bills/2026-12 " + each("statement", "payslip 5.00", "return 5.00")).kind == :other
  expect paper("Bills/" + each("Statements/2026-12 statement", "2026-12 payslip") + " 5.00").hold
    == :unclear_kind
  expect paper("Bills/2026-12 statement 5.00", "kind: other").kind == :other
  expect paper("Bills/2026-12 policy statement 5.00").kind == :policy
  payment = paper("Bills/2026-12 payment letter 5.00")
  expect (payment.kind, payment.title, payment.implies_bill) == (:payment, "letter", false)
}

test "what's unclear is held" {
  expect paper("2026-03 water 84.20").hold == :unclear_kind
  expect paper("2026-03 payment failed 84.20").hold == :unclear_kind
  expect paper("2026-03 bill 84.20 90.00").hold == :unclear_amount
  expect paper("2026-03 payment #1 #2 84.20").hold == :several_references
  expect paper("2026-02-30 letter").hold == :unclear_date
  expect paper("2026-07-01 policy", "ends: 2026-06-30").hold == :unclear_date
  expect paper("2026-03 letter", "date: soon").hold == :unclear_note
  expect paper("2026-03 deeds", "keep: yes").hold == :kept
  expect paper("2026-03 statement 84.20 90.00").hold is none
}

test "files that differ only in their endings are one paper" {
  papers =
    by_stem(["a.jpg", "a.pdf", "a.pdf.note", "a.TXT", "b 1.20", "b 1.30", "c.com.pdf", "c.com.txt"])
  expect papers.keys() == ["a", "b 1.20", "b 1.30", "c.com"]
  expect papers.values().map(names => names.size) == [4, 1, 1, 2]
}

expect is_note("a." + each("txt", "md", "note", "MD")) and not is_note(each("a.pdf", "txt"))
expect paper("2026-03 deeds", "keep: no").hold is none

// Ways to write a telling word, which stands for W.
table Setting | pattern: Str | is_in_capitals: Bool {
  prefix      | "W-1042"     | true
  bare_prefix | "W1042"      | true
  marked      | "#W-7"       | false
  labeled     | "ref W-7"    | false
  tag         | "Vet #W"     | false
  suffix      | "#1042W"     | false
  code_suffix | "AB-1042-W"  | true
  initials    | "EDFW"       | false
}

test "a word tells the same kind wherever it stands in a name" {
  word =
    each("Bill Invoice Unpaid Reminder Payment Receipt Refund Credit Policy Lease".words().list())
  setting = each(Setting.all)
  name =
    setting.pattern.replace("W", if setting.is_in_capitals { word.upper_ascii() } else { "{word}" })
  rest = each("", "letter", "bill", "payment")
  expect paper("2026-03-01 {name} {rest}").kind == paper("2026-03-01 {word} {rest}").kind
}

test "money that's in doubt is unclear, wherever the kind and the doubt are shown" {
  kind = each("payment", "receipt", "credit", "refund")

  // These two make a bill of a name that shows no kind, and put no folder in doubt.
  doubt = each(words_of_doubt.words().filter(word => word is not "overdue" | "unpaid"))
  path = each(
    "2026-03-09 {kind} {doubt}",
    "2026-03-09 {doubt} {kind}",
    "2026-03-09 {kind} #{doubt}",
    "2026-03-09 {kind} #A1-{doubt.upper_ascii()}",
    "{kind}s/2026-03-09 {doubt}",
    "{kind}s/{doubt}/2026-03-09",
    "{doubt} {kind}s/2026/2026-03-09 {kind}",
    "Bank/{doubt} 2026/2026-03-09 {kind}",
  )

  expect paper("{path} 5.00").hold == :unclear_kind
  expect paper("{path} 5.00", "kind: {kind}").hold is none
}

test "a paper that asks for a payment, or denies one, doesn't count as one" {
  name = each(
    "payment " + each("plan", "schedule", "notice", "demand", "slip"),
    each("no payment", "non-payment", "never paid", "to be paid"),
  )

  expect paper("2026-03-09 {name} 5.00").hold == :unclear_kind
}

test "a doubt about something else leaves a payment as it is" {
  folder = each("Unpaid", "Paid and unpaid bills", "Cancelled subscriptions", "Payment plan")
  expect paper("{folder}/2026-03-09 payment no 2 5.00").hold is none
  expect paper("Pending/2026-03-09 {each("bill 5.00", "letter", "policy")}").hold is none
}

type Units = Int where 1 <= it <= 9_999_999  // Eight digits can be a date.
type Hundredths = Int where 0 <= it <= 99

// Ways to write an amount, each with the cents that it means.
fn spellings(units: Int, cents: Int) -> List<(Text, Int)> {
  var all = List<(Text, Int)>()
  for mark in ["", ",", ".", "'", "’", " ", "\u{a0}", "\u{202f}", "_"] {
    (whole, part) = (units.with_commas().replace(",", mark), cents.zero_pad(2))
    for written in ["EUR {whole}", "{whole} EUR", "{whole} € 2026"] {
      all.push((written, 100 * units))
    }

    var exact: List<Text> = ["{whole}€{part}", "{whole},{part}", "{whole}.{part}"]
    for point in [".", ",", "-", "_"] {
      exact.push("€{whole}{point}{part}")
      exact.push("{whole}{point}{part} EUR")
    }

    for written in exact { all.push((written, 100 * units + cents)) }
  }

  all
}

test "an amount is read whole or not at all, however it's written" (
  units: Units,
  cents: Hundredths,
) {
  for (written, meant) in spellings(units, cents) {
    if paper("2026-03-01 bill {written} gas").amount is some(amount) {
      expect (written, amount.cents) == (written, meant)
    }
  }
}

test "an amount with a minus is unclear, on whichever side its currency is" {
  minus = each("-", "−")
  written = each("{minus}€5", "€{minus}5", "€ {minus}5", "EUR {minus}5.00", "{minus}5.00 EUR")
  expect paper("2026-03-01 bill {written}").hold == :unclear_amount
}

test "a number or a date beside an amount leaves it clear" {
  name = each(
    "2026-03-01 bill flat 2 $840",
    "2026-03-01 bill Q1 840.00",
    "2026-03-01 bill flat 2 - 840,00€",
    "2026-03-01 bill flat 2 EUR 840.00",
    "bill 2026 EUR 840",
    "bill-$840-14-03-2026",
    "bill $840 14 March 2026",
    "2026-03-01 bill $840 12 months",
    "2026-03-01 bill #2 840.00",
  )

  expect paper(name).amount?.cents == 84000 and paper(name).period is not none
}

// What may stand before an amount, where @ is a number from 1 to 28.
table Lead    | pattern: Str      | is_by_itself: Bool {
  first       | "@"               | true
  after_word  | "flat @"          | true
  hyphenated  | "roof-@"          | true
  after_date  | "2026-02-03 @"    | true
  after_code  | "#R1 @"           | true
  after_due   | "due 15 Jan 27 @" | true
  quarter     | "Q@"              | false
  date        | "2026-02-@"       | false
  short_date  | "26-02-@"         | false
  due_day     | "due Feb @"       | false
  due_numbers | "due on 2-@"      | false
  due_year    | "due 15 Jan 27"   | false
  marked      | "#@"              | false
  labeled     | "ref @"           | false
  code        | "INV-@"           | false
  spaced_code | "#INV @"          | false
}

test "digits before an amount put it in doubt just if they stand by themselves" (number: Day) {
  lead = each(Lead.all)
  name = "{lead.pattern.replace("@", "{number}")}{each(" ", "_")}840.00 bill 2026-03-01"
  expect paper(name).amount?.cents == if lead.is_by_itself { none } else { 84000 }
  expect paper(name).hold == if lead.is_by_itself { :unclear_amount } else { none }
  expect paper(name, "amount: 840").hold is none
}

expect paper("2026-03-01 bill " + each("2 84.20", "2 8400.20", "1234 840.20", "2 - 840.20")).hold
  is none

test "a policy doesn't end on the day that its note says it starts" {
  note = each(
    "covers: from 2026-07-01",
    "covers: 2026-07-01..",
    "covers: 2026-07-01 to 30.06.27",
    "ends: not before 2026-12",
  )

  expect not verdicts.judge([paper("policy", note)]).leaves(2026)
}

test "a note that gives a paper's date doesn't take away its period" {
  expect days("03-04-2026 permit until 2027-06", "date: 2026-04-03") == "2026-04-03..2027-06-30"
  expect days("statement 2025-12..2026-01", "date: 2026-02-03") == "2025-12-01..2026-02-03"
}

test "a paper is in each year of its name's period, whatever date its note gives" (
  one: NearYear,
  other: NearYear,
  noted: NearYear,
) {
  (first, last) = (min(one, other), max(one, other))
  (name, from) = each(
    ("{first}-02..{last}-11", first),
    ("03-04-{noted} {first}-02 to {last}-11", first),
    ("03-04-{noted} until {last}-11", noted),
    ("{first}-02 expires on 10-11-{last}", noted),
    ("03-04-{first}..10-11-{last}", noted),
    ("03-04-{first} to 10-11-{last}", noted),
  )

  path = "{each("permit", "bill 5.00")} {name}"
  period = paper(path, "date: {noted}-01-15").period else panic("its note dates it")
  expect (period.first.year, period.last.year) == (min(from, noted), max(last, noted))

  // Only a period of the note's own outranks it.
  own = each("covers: {noted}-01", "date: {noted}-01..{noted}-01")
  expect days(path, "{own}\ndate: {noted}-01") == "{noted}-01-01..{noted}-01-31"
}

test "a paper of two years that's written with an en dash is in both" {
  expect days("Council tax 2026–27") == "2026-01-01..2027-12-31"
}

test "a paper stays if it's due or dated in the new year, with a short year or none" {
  name = each(
    "2026-12-20 Visa statement due 15 Jan",
    "2026-12-20 Visa statement due 15.01.27",
    "2026-07-01 permit until 30.06.27",
    "05.01.27 letter about 2026",
  )

  expect not verdicts.judge([paper(name)]).leaves(2026)
}

type Month = Int where 1 <= it <= 12
type Day = Int where 1 <= it <= 28

fn short_dates(year: Int, month: Month, day: Day) -> List<Text> {
  (y, m, d) = (year % 100, month.zero_pad(2), day.zero_pad(2))
  ["{d}.{m}.{y}", "{day}.{month}.{y}", "{m}-{d}-{y}", "{y}_{m}_{d}"]
}

test "an ordinary paper that's needed in the new year stays, however it says when" (
  month: Month,
  day: Day,
) {
  name = time.month_names[month - 1]
  yearless: List<Text> = ["{day} {name}", "{name[..3]} {day}th", "{name}", "{month}-{day}"]
  deadline = each("due", "due on", "due by", "until", "expires on")
  for when in yearless + short_dates(2027, month, day) {
    // It's dated after that day of 2026, so it means the next one.
    for found in [
      paper("2026-12-30 statement {deadline} {when}"),
      paper("statement {deadline} {when}", "date: 2026-12-30"),
      paper("statement", "date: 2026-12-30, {deadline} {when}"),
    ] {
      if month < 12 or when.ends_with("27") { expect not verdicts.judge([found]).leaves(2026) }
    }
  }
}

test "a deadline in its own year keeps no ordinary paper, and none holds a bill" (month: Month) {
  due = "due 28 {time.month_names[month - 1]}"
  expect verdicts.judge([paper("2026-{month.zero_pad(2)}-01 statement {due}")]).leaves(2026)
  expect verdicts.judge([paper("2026-12 statement due 1-15", "ends: 2026-12")]).leaves(2026)
  expect paper("2026-12-20 bill 5.00 {each(due, "due 15.01.27")}").hold is none
}

test "neither a bare year nor a file's time stands in for a date with a short year" (
  month: Month,
  day: Day,
) {
  for when in short_dates(2027, month, day) {
    var found = paper("{when} letter {each("", "about 2026")}")
    found.fall_back_on(Date.of(2026, 5, 1) else panic("that's a date"))
    expect found.period is none
  }

  expect paper("2026-03-14 at 10.11.12").hold is none
}

// Otherwise --file-dates could put it away with the year in which it was saved.
expect paper("statement due 15 Jan").hold == :unclear_deadline

test "a note's due date counts as a name's does" (year: NearYear, month: Month) {
  name = each("2026-12-20 ", "2026 ", "") + each("demand", "bill 5.00", "policy")
  word = time.month_names[month - 1]
  when = each("{year}-{month}-15", "15 {word} {year}", "{year}", "15 {word}", "{month}-15")
  other = each("", "date: 2026-03-01", "ends: 2026-12")
  (noted, named) = (paper(name, "due: {when}\n{other}"), paper("{name} due {when}", other))

  // A name keeps its words for its title.
  expect Paper { ..noted, files: [], title: "", series_title: "" }
    == Paper { ..named, files: [], title: "", series_title: "" }
}

test "a due date that can't be read keeps a paper of any kind" {
  when = each(
    "soon",
    "30 days",
    "03-04-2026",
    "2026-02-30",
    "15.01.27",
    "2026-07-15 or 2027-01-15",
    "2026-07-15 until 2027",
  )
  expect paper("2026-03 {each("demand", "bill 5.00")}", "due: {when}").hold == :unclear_note
}

test "a bounce with a reference or an amount takes no kind from its folder" {
  folder = each("Insurance", "Bills", "Unpaid bills/2026", "Letters", "Reminders", "Payments")
  name = "{folder}/2026-03-09 debit {each("returned", "bounced")}"
  (in_name, note) =
    each(("#P1", ""), ("84.20", ""), ("$84.5", ""), ("", "ref: P1"), ("", "amount: 5"))
  expect paper("{name} {in_name}", note).hold == :unclear_kind
  expect paper("{name} {in_name}", "{note}\nkind: policy").kind == :policy
}

test "among bills, a letter that tells of a bounce isn't read as a bill" {
  name = "Bills/2026-03-09 {each("letter", "statement")} debit returned 84.20"
  expect paper(name).hold == :unclear_kind
  expect paper(name, "kind: bill").title == "debit" and paper("{name} overdue").title == "debit"
}

expect paper("Insurance/2026-03-09 form returned").kind == :policy
expect paper("Insurance/2026-03-09 bill returned #P1 84.20").kind == :bill

test "only a bill heeds a paid: or credited: line" {
  name =
    "2026-03-01 {each("reminder", "payment", "receipt", "credit", "policy", "letter", "")} 5.00"
  note = each("paid", "credited") + ": " + each("2027-01-05", "2026-03-05 9.00", "by card")
  expect paper(name, note) == paper(name)
}

test "a line dates neither a bill nor its month" {
  name = each("2026-03-01 bill 5.00", "bill 5.00")
  expect Paper { ..paper(name, "paid: 2027-01-05"), lines: [] } == paper(name)
}

test "lines that come to more than their bill make it unclear" {
  (first, second, is_over) = each(
    ("4.00", "1.00", false),
    ("4.00", "1.01", true),
    ("", "0.01", true),
    ("", "", true),
    ("92233720368547758.07", "92233720368547758.07", true),
  )

  note = "paid: 2026-03-05 {first}\ncredited: 2026-03-09 {second}"
  expect paper("2026-03-01 bill 5.00", note).hold == if is_over { :note_over_amount } else { none }
  expect paper("2026-03-01 bill 5.00", "{note}\nkeep: yes").is_unclear == is_over
}
