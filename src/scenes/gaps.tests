// These tests run main on monthly series that have gaps.
import server/scenarios { run_command, write_file }
import ../main { close, expect_plan, with_papers }

test "gaps are listed, counting what's already in the archive" with scenarios {
  with_papers([], () => {
    for month in ["2025-12", "2026-02", "2026-03", "2026-04"] {
      write_file("home/Bank/{month} statement", "")
    }

    close("2025 home old")
    for _ in 0..2 {
      expect run_command("close 2026 home old").stdout.contains(
        "Gaps in monthly series (1):\n  Bank/statement: missing 2026-01; nothing after 2026-04\n"
      )
    }
  })
}

test "papers already filed for the next year show that a series went on" with scenarios {
  with_papers(["2026-09 statement", "2026-10 statement", "2026-11 statement"], () => {
    write_file("old/2027/2027-01 statement", "")
    expect run_command("plan 2026 home old").stdout
      .contains("  statement: nothing before 2026-09; missing 2026-12\n")
  })
}

test "a series has gaps though each of its papers names its month" with scenarios {
  paths: [Str] = [
    "Bank/2026-01-28 statement January.pdf",
    "Bank/2026-02-28 statement February.pdf",
    "Bank/2026-03-28 statement March.pdf",
    "Bank/2026-04-28 statement April.pdf",
    "Bank/2026-05-28 statement May.pdf",
    "Bank/2026-07-28 statement July.pdf",
    "Bank/2026-08-28 statement August.pdf",
    "Bank/2026-09-28 statement Sep.pdf",
    "Bank/2026-10-28 statement Oct.pdf",
    "Bank/2026-11-28 statement Nov.pdf",
    "Bank/2026-12-28 statement Dec.pdf",
    "Gas/2026-01-05 January bill 40.00.pdf",
    "Gas/2026-02-05 February bill 40.00.pdf",
    "Gas/2026-02-10 February payment 40.00.pdf",
  ]

  expect_plan(paths, """
    Finished, to the archive (13):
      Bank/2026-01-28 statement January.pdf -> 2026
      Bank/2026-02-28 statement February.pdf -> 2026
      Bank/2026-03-28 statement March.pdf -> 2026
      Bank/2026-04-28 statement April.pdf -> 2026
      Bank/2026-05-28 statement May.pdf -> 2026
      Bank/2026-07-28 statement July.pdf -> 2026
      Bank/2026-08-28 statement August.pdf -> 2026
      Bank/2026-09-28 statement Sep.pdf -> 2026
      Bank/2026-10-28 statement Oct.pdf -> 2026
      Bank/2026-11-28 statement Nov.pdf -> 2026
      Bank/2026-12-28 statement Dec.pdf -> 2026
      Gas/2026-02-05 February bill 40.00.pdf -> 2026
      Gas/2026-02-10 February payment 40.00.pdf -> 2026

    Open, carried forward (1):
      Gas/2026-01-05 January bill 40.00.pdf: 40.00 is unpaid

    Gaps in monthly series (1):
      Bank/statement: missing 2026-06
    """)
}

test "a series has gaps though a number like a year comes before its months" with scenarios {
  paths: [Str] = [
    "Bank/Visa 2004 September 2026 statement.pdf",
    "Bank/Visa 2004 October 2026 statement.pdf",
    "Bank/Visa 2004 December 2026 statement.pdf",
  ]

  expect_plan(paths, """
    Finished, to the archive (3):
      Bank/Visa 2004 December 2026 statement.pdf -> 2026
      Bank/Visa 2004 October 2026 statement.pdf -> 2026
      Bank/Visa 2004 September 2026 statement.pdf -> 2026

    Gaps in monthly series (1):
      Bank/visa statement 2004: nothing before 2026-09; missing 2026-11
    """)
}
