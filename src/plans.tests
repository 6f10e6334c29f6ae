import ./samples { paper }

// The folders that closing 2026 gives the first paper.
fn folders(paths: [Str], closed_years: [Year] = []) -> List<Year> {
  plan = Plan(2026, paths.map(path => paper(path)), closed_years)
  matter = plan.matters.first_where(found => found.papers[0].files[0] == paths[0])
    else panic("the first paper begins a matter")
  plan.folders_for(matter, 0)
}

test "a paper goes to the folder of its own year" {
  expect folders(["2026-12-31 letter"]) == [2026]
  expect folders(["2024-05 letter"]) == [2024]
  expect folders([each("2027-01-01 letter", "letter", "2026-03 bill 5.00")]) == []
}

test "a matter of two years goes to both, as far as they're closed" {
  expect folders(["2025-12 bill #1 5.00", "2026-01 payment #1 5.00"]) == [2025, 2026]
  expect folders(["2026-12 bill #1 5.00", "2027-01 payment #1 5.00"]) == [2026]
}

test "a long policy goes to the years in between that have a folder" {
  expect folders(["1998-05 policy"]) == [1998, 2026]
  expect folders(["1998-05 policy", "2003-01 letter"], [1990, 2025, 2027])
    == [1998, 2003, 2025, 2026]
}

table Sort       | path: Str                     | note: Str       | is_ordinary: Bool {
  no_kind        | "Tax/demand"                  | ""              | true
  by_name        | "Bank/statement $900"         | ""              | true
  by_folder      | "Letters/demand $900"         | ""              | true
  by_note        | "Bills/Clinic bill $900"      | "kind: other"   | true
  among_bills    | "Bills/Clinic letter"         | ""              | true
  bill           | "Water/bill $900"             | ""              | false
  bill_by_folder | "Bills/Clinic statement $900" | ""              | false
  reminder       | "Water/reminder $900"         | ""              | false
  payment        | "Water/scan $900"             | "kind: payment" | false
  policy         | "Car/policy"                  | ""              | false
  unclear        | "Tax/demand $900"             | ""              | false
}

type NearYear = Int where 2025 <= it <= 2027

test "an ordinary paper belongs to its own year and its due date's" (own: NearYear, due: NearYear) {
  sort = each(Sort.all.filter(one => one.is_ordinary))
  date = each("{due}-01-15", "March {due}", "{due}")
  (in_name, in_note) = each(
    ("{own}-12-20 due {date}", ""),
    ("due {date}, {own}-12-20", ""),
    ("{own}-12-20 due {own}-12-31 due {date}", ""),
    ("due {date}", "date: {own}-12-20"),
    ("due {date}", "covers: {own}"),
    ("due on {date}", "date: {own}-12-20"),
    ("due by {date}", "date: {own}-12-20"),
    ("due date {date}", "date: {own}-12-20"),
    ("03-04-{own} due {date}", "date: {own}-04-03"),
    ("03-04-{own} due 05-06-{due}", "date: {own}-04-03"),
    ("due 31.02.{due}", "date: {own}-12-20"),
    ("", "date: {own}-12-20, due {date}"),
  )

  plan = Plan(2026, [paper("{sort.path} {in_name}", "{sort.note}\n{in_note}")], [])
  matter = plan.matters[0]
  expect matter.leaves(2026) == (own <= 2026 and due <= 2026)
  expect plan.folders_for(matter, 0).map(year => Int(year))
    == [2025, 2026].filter(year => min(own, due) <= year <= max(own, due))
}

test "a due date adds no year to a paper that isn't ordinary" (own: NearYear, due: NearYear) {
  sort = each(Sort.all.filter(one => not one.is_ordinary))
  expect paper("{sort.path} {own}-12-20 due {due}-01-15", sort.note).period
    == paper("{sort.path} {own}-12-20", sort.note).period
}

type FarYear = Int where 2021 <= it <= 2028

test "a line's day counts for the years as a payment's does" (a: FarYear, b: FarYear, c: FarYear) {
  (bill, rest) = ("{a}-03-01 bill #1 5.00", each("3.00", "2.99"))
  noted = Plan(2026, [paper(bill, "paid: {b}-04-01 2.00\ncredited: {c}-05-01 {rest}")], [])
  paths: List<Text> = [bill, "{b}-04-01 payment #1 2.00", "{c}-05-01 credit #1 {rest}"]
  filed = Plan(2026, paths.map(path => paper(path)), [])
  expect noted.matters[0].standing == filed.matters[0].standing
  expect noted.folders_for(noted.matters[0], 0) == filed.folders_for(filed.matters[0], 0)
}
