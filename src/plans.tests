import ./samples { paper }

// The folders that closing 2026 gives the first paper.
fn folders(paths: [Str], closed_years: [Year] = []) -> List<Year> {
  plan = Plan(2026, paths.map(path => paper(path)), closed_years)
  matter = plan.matters.first_where(found => found.papers[0].files[0] == paths[0])
    else panic("the first paper begins a matter")
  plan.folders_for(matter, 0)
}

test "a paper goes to the folder of its own year" {
  expect folders(["2026-12-31 letter"]) == [2026]
  expect folders(["2024-05 letter"]) == [2024]
  expect folders([each("2027-01-01 letter", "letter", "2026-03 bill 5.00")]) == []
}

test "a matter of two years goes to both, as far as they're closed" {
  expect folders(["2025-12 bill #1 5.00", "2026-01 payment #1 5.00"]) == [2025, 2026]
  expect folders(["2026-12 bill #1 5.00", "2027-01 payment #1 5.00"]) == [2026]
}

test "a long policy goes to the years in between that have a folder" {
  expect folders(["1998-05 policy"]) == [1998, 2026]
  expect folders(["1998-05 policy", "2003-01 letter"], [1990, 2025, 2027])
    == [1998, 2003, 2025, 2026]
}
