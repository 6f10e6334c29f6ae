import ./samples { paper }

// Months count from January 2026, so 0 is the December before and 13 is the January after.
fn monthly(name: Str, months: [Int]) -> List<Paper> {
  months.map(month => {
    paper("{2026 + (month - 1).floor_div(12)}-{(month - 1).floor_mod(12) + 1}-28 {name}")
  })
}

fn missing(all: [Paper]) -> List<List<Int>> {
  find(all, 2026).map(gaps => gaps.missing.map(month => Int(month.month)))
}

const whole_year = [1, 2, 3, 4, 5, 6, 7, 8, 9, 10, 11, 12]

test "any one or two months that are missing are listed" {
  (a, b) = (each(1..=12), each(1..=12))
  months = [0, 13] + whole_year.filter(month => month != a and month != b)
  expect missing(monthly("statement", months))
    == [whole_year.filter(month => month == a or month == b)]
}

test "a full, a quarterly or a short series has no gaps" {
  expect missing(monthly("statement", whole_year)) == []
  expect missing(monthly("statement", [1, 4, 7, 10])) == []
  expect missing(monthly("statement", [1, 2])) == []
  expect missing(monthly("statement", [-4, -3, -2])) == []
  expect missing(monthly("statement", [13, 14, 16])) == []
}

test "a due date doesn't change the month that a paper counts for" {
  expect missing(monthly("statement due 2025-12-01", [1, 2, 4])) == [[3]]
}

test "a late start and an early stop aren't missing months" {
  expect find(monthly("statement", [5, 3, 4]), 2026) is [gaps]
    and gaps.missing == []
    and gaps.starts?.month == 3
    and gaps.stops?.month == 5
}

test "two accounts are two series, but each invoice isn't" {
  expect missing(monthly("statement #1", [1, 2, 4]) + monthly("statement #2", whole_year)) == [[3]]
  expect missing([1, 2, 4].flat_map(month => monthly("bill #{month} {month}.00", [month]))) == [[3]]
}

// Each differs from the first in one respect, or in one that makes no other series.
table Sort     | folder: Str | name: Str            | place: Str | title: Str  | kind: Kind | reference: Str? {
  plain        | "Bank"      | "statement"          | "Bank"     | "statement" | :other     | none
  year_folder  | "Bank/2026" | "statement"          | "Bank"     | "statement" | :other     | none
  first        | "Bank"      | "statement #1"       | "Bank"     | "statement" | :other     | "1"
  second       | "Bank"      | "statement #2"       | "Bank"     | "statement" | :other     | "2"
  other_folder | "Card"      | "statement"          | "Card"     | "statement" | :other     | none
  other_title  | "Bank"      | "payslip"            | "Bank"     | "payslip"   | :other     | none
  other_kind   | "Bank"      | "statement for bill" | "Bank"     | "statement" | :bill      | none
}

// From late in 2024 to early in 2028, so some papers are too far away to count.
type MonthNumber = Int where -14 <= it <= 26
type Stride = Int where 0 <= it <= 3
type Strides = List<Stride> where it.size <= 8
data Stretch { sort: Sort, start: MonthNumber, strides: Strides }
type Stretches = List<Stretch> where it.size <= 5

fn month_of(number: Int) -> YearMonth {
  YearMonth { year: 2026, month: 1 }.plus_months(number - 1) else panic("it's near 2026")
}

// What NOTES.md says is listed, worked out one month at a time.
fn plain_gaps(filed: [(Sort, Int)]) -> List<Gaps> {
  near = filed.filter(((_, month)) => -11 <= month <= 24)
  placed = near.map(((sort, month)) => {
    recurs = Set.of(near.filter(other => other.0 == sort).map(other => other.1)).size >= 3
    reference = if recurs { sort.reference.map(text => "{text}") } else { none }
    (Series { place: sort.place, title: sort.title, kind: sort.kind, reference }, month)
  })

  var listed = List<Gaps>()
  for series in Set.of(placed.map(one => one.0)) {
    months = Set.of(placed.filter(one => one.0 == series).map(one => one.1))
    (some(first), some(last)) = (months.keys().min(), months.keys().max()) else continue
    if months.size < 3 or 2 * months.count(month => months.has(month + 1)) < months.size - 1 {
      continue
    }

    // One that went on until the December before should have had a January.
    if first > 12 or last < 0 { continue }
    holes = whole_year.filter(month => first < month < last and not months.has(month))
    if holes.is_empty() and first <= 1 and last >= 12 { continue }
    listed.push(Gaps {
      series,
      missing: holes.map(month => month_of(month)),
      starts: if first > 1 { month_of(first) } else { none },
      stops: if last < 12 { month_of(last) } else { none },
    })
  }

  listed
}

fn expect_plain_gaps(filed: [(Sort, Int)]) {
  found = find(filed.map(((sort, at)) => paper("{sort.folder}/{month_of(at)} {sort.name}")), 2026)
  expected = plain_gaps(filed)
  expect found.size == expected.size and expected.all(gaps => found.has(gaps))
}

test "the gaps of mixed series are those of a plain count" (stretches: Stretches) {
  var filed = List<(Sort, Int)>()
  for stretch in stretches {
    var month: Int = stretch.start
    for stride in [Stride(0)] + stretch.strides {
      month += stride
      filed.push((stretch.sort, month))
    }
  }

  expect_plain_gaps(filed)
}

test "any months around the turn of a year give the gaps of a plain count" {
  (start, chosen) = (each(-14, -4, 9, 21), each(0..128))
  expect_plain_gaps(
    [6, 5, 4, 3, 2, 1, 0]
      .filter(at => ((chosen >> at) & 1) == 1)
      .map(at => (Sort.plain, start + at))
  )
}

test "a reference makes a series of its own once it's in three months" {
  months = each([1, 2], [1, 2, 2], [1, 2, 3], [-12, 1, 2], [-11, 1, 2], [1, 2, 24], [1, 2, 25])
  expect_plain_gaps(months.map(at => (Sort.first, at)) + [4, 5, 7].map(at => (Sort.plain, at)))
}

// How a paper names a month, which needn't be its own.
type Naming = unnamed | full(MonthNumber) | short(MonthNumber) | sept
type Named = List<(Stride, Naming)> where it.size <= 12

test "the months that papers name make no difference to their gaps" (named: Named) {
  pattern = each("statement @", "@ Visa bill", "Mayfair @ payslip", "@")
  var plain = List<Paper>(), worded = List<Paper>(), month = 0
  for (stride, naming) in named {
    month += 1 + stride / 3
    word = match naming {
      :unnamed => ""
      :full(at) => "{time.month_names[month_of(at).month - 1]}"
      :short(at) => time.month_names[month_of(at).month - 1][..3].upper_ascii()
      :sept => "Sept"
    }

    plain.append(monthly(pattern.replace("@", ""), [month]))
    worded.append(monthly(pattern.replace("@", word), [month]))
  }

  expect find(worded, 2026) == find(plain, 2026)
}

expect find(monthly("Mayfair statement", [1, 2, 4]), 2026).map(gaps => gaps.series.title)
  == ["mayfair statement"]

test "a series that runs through year folders is left out with the year's own" {
  sort = each(0..3)
  all = ["2025-10", "2025-11", "2025-12", "2026-02", "2026-03", "2027-01"].map(month => {
    reference = if sort == 0 {
      ""
    } else if sort == 1 {
      "#A"
    } else {
      "#A{month.replace("-", "X")}"
    }

    paper("Bank/{month[..4]}/{month} statement {reference}")
  })

  folders = ["Bank/", "Bank/2025/", "Bank/2026/", "Bank/2027/"].filter(_ => each(false, true))
  skipped = Skipped { folders: Set.of(folders.map(folder => "{folder}")) }
  is_left_out = folders.has("Bank/") or folders.has("Bank/2026/")
  expect find(all, 2026).size == 1
  expect find_unskipped(all, 2026, skipped) == if is_left_out { [] } else { find(all, 2026) }
}

test "a series with no paper of the year goes by those beside it" {
  all = [10, 11, 12].map(month => paper("Bank/2025/2025-{month} statement"))
  (folder, listed) = each(("Bank/2025/", 0), ("Bank/2026/", 1))
  expect find_unskipped(all, 2026, Skipped { folders: Set.of(["{folder}"]) }).size == listed
}
