import ./samples { paper }

// Months count from January 2026, so 0 is the December before and 13 is the January after.
fn monthly(name: Str, months: [Int]) -> List<Paper> {
  months.map(month => {
    paper("{2026 + (month - 1).floor_div(12)}-{(month - 1).floor_mod(12) + 1}-28 {name}")
  })
}

fn missing(all: [Paper]) -> List<List<Int>> {
  find(all, 2026).map(gaps => gaps.missing.map(month => Int(month.month)))
}

const whole_year = [1, 2, 3, 4, 5, 6, 7, 8, 9, 10, 11, 12]

test "any one or two months that are missing are listed" {
  (a, b) = (each(1..=12), each(1..=12))
  months = [0, 13] + whole_year.filter(month => month != a and month != b)
  expect missing(monthly("statement", months))
    == [whole_year.filter(month => month == a or month == b)]
}

test "a full, a quarterly or a short series has no gaps" {
  expect missing(monthly("statement", whole_year)) == []
  expect missing(monthly("statement", [1, 4, 7, 10])) == []
  expect missing(monthly("statement", [1, 2])) == []
  expect missing(monthly("statement", [-4, -3, -2])) == []
  expect missing(monthly("statement", [13, 14, 16])) == []
}

test "a due date doesn't change the month that a paper counts for" {
  expect missing(monthly("statement due 2025-12-01", [1, 2, 4])) == [[3]]
}

test "a late start and an early stop aren't missing months" {
  expect find(monthly("statement", [5, 3, 4]), 2026) is [gaps]
    and gaps.missing == []
    and gaps.starts?.month == 3
    and gaps.stops?.month == 5
}

test "two accounts are two series, but each invoice isn't" {
  expect missing(monthly("statement #1", [1, 2, 4]) + monthly("statement #2", whole_year)) == [[3]]
  expect missing([1, 2, 4].flat_map(month => monthly("bill #{month} {month}.00", [month]))) == [[3]]
}
