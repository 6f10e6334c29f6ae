// These tests run main on what names, notes, folders and file times say about a paper.
import file_details
import system { FileTime }
import server/scenarios { run_command, write_file }
import ../main { close, expect_plan, files_in, on_machine, set_file_time, with_papers }

test "a note speaks for its paper, and an open matter names the cause" with scenarios {
  with_papers(["scan.pdf", "payment #7 5.00.pdf"], () => {
    write_file("home/scan.txt", "\u{feff}date: 2026-03-01\r\nkind: bill\r\nref: 7\r\namount: 5")
    expect run_command("plan 2026 home old").stdout.starts_with("""
      Open, carried forward (3):
        payment #7 5.00.pdf: it has no date
        scan.pdf: waits for payment #7 5.00.pdf
        scan.txt: waits for payment #7 5.00.pdf
      """)
  })
}

test "a note's lines may be a list, and may say when a paper is due" with scenarios {
  paths: [Str] = [
    "Home/scan.pdf",
    "Home/scan.md | * date: 2026-05-02 | * kind: bill | * amount: 75.00",
    "ID/2026-02-20 will.pdf",
    "ID/2026-02-20 will.md | # Will | - signed copy | - keep: yes",
    "School/2026-09-01 form.pdf",
    "School/2026-09-01 form.txt | due: soon",
    "Tax/2026-06-20 parking demand.pdf",
    "Tax/2026-06-20 parking demand.txt | due: 2026-07-15",
    "Tax/2026-12-20 council demand.pdf",
    "Tax/2026-12-20 council demand.txt | due: 2027-01-15",
  ]

  expect_plan(paths, """
    Finished, to the archive (2):
      Tax/2026-06-20 parking demand.pdf -> 2026
      Tax/2026-06-20 parking demand.txt -> 2026

    Shared, in the archive and here too (2):
      Tax/2026-12-20 council demand.pdf -> 2026
      Tax/2026-12-20 council demand.txt -> 2026

    Open, carried forward (6):
      Home/scan.md: 75.00 is unpaid
      Home/scan.pdf: 75.00 is unpaid
      ID/2026-02-20 will.md: its note says to keep it
      ID/2026-02-20 will.pdf: its note says to keep it
      School/2026-09-01 form.pdf: a labeled line in its note can't be read
      School/2026-09-01 form.txt: a labeled line in its note can't be read
    """)
}

test "links, hidden files and an archive inside the folder aren't papers" with scenarios {
  with_papers([".git/2026-01 a", "old/2025/2025-01 a", "x\n\u{1b}[2J"], () => {
    on_machine(() => file_details.make_symlink("home/old", "home/2026-01 link"))
    expect run_command("plan 2026 home home/old").stdout.starts_with("""
      Undated, left in place (1):
        x\u{fffd}\u{fffd}[2J

      Not plain files, left in place (1):
        2026-01 link

      This is
      """)
  })
}

test "bills stay in a folder that's named in several words" with scenarios {
  paths: [Str] = [
    "Bills and receipts/2026-10-05 roofer 300.00.pdf",
    "Unpaid bills/2026-12-21 Vet.pdf",
    "Utility Bills/2026-11-02 water 40.00.pdf",
    "Utility Bills/2026-11-09 water payment 40.00.pdf",
    "Utility Bills/2026-12-02 water 41.00.pdf",
    "Utility Bills/Letters/2026-04-01 new tariff.pdf",
  ]

  expect_plan(paths, """
    Finished, to the archive (3):
      Utility Bills/2026-11-02 water 40.00.pdf -> 2026
      Utility Bills/2026-11-09 water payment 40.00.pdf -> 2026
      Utility Bills/Letters/2026-04-01 new tariff.pdf -> 2026

    Open, carried forward (3):
      Bills and receipts/2026-10-05 roofer 300.00.pdf: 300.00 is unpaid
      Unpaid bills/2026-12-21 Vet.pdf: it has no amount
      Utility Bills/2026-12-02 water 41.00.pdf: 41.00 is unpaid
    """)
}

test "policies stay in a folder that's named in several words" with scenarios {
  paths: [Str] = [
    "Bill's school/2026-06-15 report.pdf",
    "Car Insurance/2026-07-01 Geico.pdf",
    "Car Insurance/Geico 2025-07-01 to 2026-06-30.pdf",
    "Credit card/2026-03-01 terms.pdf",
    "Insurance bills/2026-06-20 Geico 640.00.pdf",
  ]

  expect_plan(paths, """
    Finished, to the archive (3):
      Bill's school/2026-06-15 report.pdf -> 2026
      Car Insurance/Geico 2025-07-01 to 2026-06-30.pdf -> 2025, 2026
      Credit card/2026-03-01 terms.pdf -> 2026

    Shared, in the archive and here too (1):
      Car Insurance/2026-07-01 Geico.pdf -> 2026: it states no end

    Open, carried forward (1):
      Insurance bills/2026-06-20 Geico 640.00.pdf: 640.00 is unpaid
    """)
}

test "a statement or a letter that asks for money is a bill" with scenarios {
  paths: [Str] = [
    "Bank/2026-06-30 statement 900.00.pdf",
    "Bills/2026-05-02 Hospital statement $1,240.00.pdf",
    "Bills/2026-05-20 Hospital payment $1,240.00.pdf",
    "Bills/2026-06-01 Hospital letter.pdf",
    "Bills/2026-07-01 annual statement 700.00.pdf",
    "Bills/2026-07-01 annual statement 700.00.txt | kind: other",
    "Bills/2026-12-20 Clinic statement $240.00 due 2027-01-20.pdf",
    "Medical bills/2026-09-01 Dentist letter.pdf",
    "Medical bills/2026-09-01 Dentist letter.txt | amount: 75",
  ]

  expect_plan(paths, """
    Finished, to the archive (6):
      Bank/2026-06-30 statement 900.00.pdf -> 2026
      Bills/2026-05-02 Hospital statement $1,240.00.pdf -> 2026
      Bills/2026-05-20 Hospital payment $1,240.00.pdf -> 2026
      Bills/2026-06-01 Hospital letter.pdf -> 2026
      Bills/2026-07-01 annual statement 700.00.pdf -> 2026
      Bills/2026-07-01 annual statement 700.00.txt -> 2026

    Open, carried forward (3):
      Bills/2026-12-20 Clinic statement $240.00 due 2027-01-20.pdf: 240.00 is unpaid
      Medical bills/2026-09-01 Dentist letter.pdf: 75.00 is unpaid
      Medical bills/2026-09-01 Dentist letter.txt: 75.00 is unpaid
    """)
}

test "nothing that may be owed leaves a folder of bills, and payment protection is no payment"
    with scenarios {
  paths: [Str] = [
    "Bills/2026-03-01 water bill 60.00.pdf",
    "Bills/2026-03-05 water credit 10.00.pdf",
    "Bills/2026-03-09 water payment 50.00.pdf",
    "Bills/2026-05-01 goodwill credit 15.00.pdf",
    "Bills/2026-05-01 goodwill credit 15.00.txt | kind: credit",
    "Bills/2026-12-01 Credit Suisse 510.00.pdf",
    "Bills/2026-12-01 tax return 500.00.pdf",
    "Bills/Statements/2026-12-20 Vet 240.00.pdf",
    "Insurance/2026-03-01 payment protection policy.pdf",
    "Taxes/2026-04-01 tax return 520.00.pdf",
  ]

  expect_plan(paths, """
    Finished, to the archive (6):
      Bills/2026-03-01 water bill 60.00.pdf -> 2026
      Bills/2026-03-05 water credit 10.00.pdf -> 2026
      Bills/2026-03-09 water payment 50.00.pdf -> 2026
      Bills/2026-05-01 goodwill credit 15.00.pdf -> 2026
      Bills/2026-05-01 goodwill credit 15.00.txt -> 2026
      Taxes/2026-04-01 tax return 520.00.pdf -> 2026

    Shared, in the archive and here too (1):
      Insurance/2026-03-01 payment protection policy.pdf -> 2026: it states no end

    Open, carried forward (3):
      Bills/2026-12-01 Credit Suisse 510.00.pdf: its bill wasn't found
      Bills/2026-12-01 tax return 500.00.pdf: it's unclear whether it's a bill, a payment or neither
      Bills/Statements/2026-12-20 Vet 240.00.pdf: it's unclear whether it's a bill, a payment or neither
    """)
}

test "an amount that may be split by a space is unclear" with scenarios {
  paths: [Str] = [
    "Fence/bill 2026-06-01 950.00.pdf",
    "Fence/payment 2026-06-09 950.00.pdf",
    "Roof/2026-03-01 bill #R1 1 500.00.pdf",
    "Roof/2026-03-09 payment #R1 500.00.pdf",
    "Roof/2026-07-01 bill #R2 2 500.00.pdf",
    "Roof/2026-07-01 bill #R2 2 500.00.txt | amount: 2500.00",
    "Roof/2026-07-09 payment #R2 2,500.00.pdf",
    "Vet/2026-08-01 bill #7 120.00.pdf",
    "Vet/2026-08-09 payment #7 120.00.pdf",
    "Water/2026-04-01 bill Q1 840.00.pdf",
    "Water/2026-04-09 payment Q1 840.00.pdf",
  ]

  expect_plan(paths, """
    Finished, to the archive (9):
      Fence/bill 2026-06-01 950.00.pdf -> 2026
      Fence/payment 2026-06-09 950.00.pdf -> 2026
      Roof/2026-07-01 bill #R2 2 500.00.pdf -> 2026
      Roof/2026-07-01 bill #R2 2 500.00.txt -> 2026
      Roof/2026-07-09 payment #R2 2,500.00.pdf -> 2026
      Vet/2026-08-01 bill #7 120.00.pdf -> 2026
      Vet/2026-08-09 payment #7 120.00.pdf -> 2026
      Water/2026-04-01 bill Q1 840.00.pdf -> 2026
      Water/2026-04-09 payment Q1 840.00.pdf -> 2026

    Open, carried forward (2):
      Roof/2026-03-01 bill #R1 1 500.00.pdf: its amount is unclear
      Roof/2026-03-09 payment #R1 500.00.pdf: waits for Roof/2026-03-01 bill #R1 1 500.00.pdf
    """)
}

test "an ordinary paper that's due in the new year is in both" with scenarios {
  paths: [Str] = [
    "Bank/2026-11-20 Visa statement $810.00 due 2026-12-15.pdf",
    "Bank/2026-12-20 Visa statement $900.00 due 2027-01-15.pdf",
    "Tax/2026-12-20 council demand due 2027-01-15.pdf",
    "Water/2026-12-20 bill 55.00 due 2027-01-15.pdf",
    "Water/2026-12-28 payment 55.00.pdf",
  ]

  expect_plan(paths, """
    Finished, to the archive (3):
      Bank/2026-11-20 Visa statement $810.00 due 2026-12-15.pdf -> 2026
      Water/2026-12-20 bill 55.00 due 2027-01-15.pdf -> 2026
      Water/2026-12-28 payment 55.00.pdf -> 2026

    Shared, in the archive and here too (2):
      Bank/2026-12-20 Visa statement $900.00 due 2027-01-15.pdf -> 2026
      Tax/2026-12-20 council demand due 2027-01-15.pdf -> 2026
    """)
}

test "a policy that expires on a date has an end" with scenarios {
  paths: [Str] = [
    "2025-03-01 policy expires on 2026-03-01.pdf",
    "2026-01-01 lease ended on 30 June 2026.pdf",
    "2026-03-01 policy expires on 2027-03-01.pdf",
    "2026-04-01 policy signed on 2026-04-02.pdf",
  ]

  expect_plan(paths, """
    Finished, to the archive (2):
      2025-03-01 policy expires on 2026-03-01.pdf -> 2025, 2026
      2026-01-01 lease ended on 30 June 2026.pdf -> 2026

    Shared, in the archive and here too (2):
      2026-03-01 policy expires on 2027-03-01.pdf -> 2026
      2026-04-01 policy signed on 2026-04-02.pdf -> 2026: it states no end
    """)
}

test "a month goes with the later of the years around it" with scenarios {
  paths: [Str] = [
    "Visa 2004 January 2027 statement.pdf",
    "Golf 2019 March 14, 2027 inspection.pdf",
    "tax return 2025 January 2027.pdf",
    "Golf 2019 May 14, 2026 inspection.pdf",
    "2026 March 2000 Main Street survey.pdf",
    "2026 March letter.pdf",
    "tax return 2025 March 2026.pdf",
    "tax return 2026 January 2027.pdf",
    "pass 2024 July - 2027 June.pdf",
  ]

  expect_plan(paths, """
    Finished, to the archive (4):
      2026 March 2000 Main Street survey.pdf -> 2026
      2026 March letter.pdf -> 2026
      Golf 2019 May 14, 2026 inspection.pdf -> 2026
      tax return 2025 March 2026.pdf -> 2025, 2026

    Shared, in the archive and here too (2):
      pass 2024 July - 2027 June.pdf -> 2024, 2025, 2026
      tax return 2026 January 2027.pdf -> 2026

    3 files from after 2026 left in place.
    """)
}

test "a file's time only dates a paper that states no date, and only when asked" with scenarios {
  with_papers(["2026-05 letter", "2027-01 letter", "scan.pdf", "scan.txt"], () => {
    set_file_time("home/2026-05 letter", "2027-01-03T12:00:00Z")
    set_file_time("home/2027-01 letter", "2026-05-03T12:00:00Z")
    set_file_time("home/scan.pdf", "2027-01-01T02:00:00Z")
    expect run_command("TZ=EST5 close 2026 home old").exit_code == 0
    close("--file-dates 2026 home old")
    expect files_in("old") == ["2026/2026-05 letter"]

    // Five hours west of Greenwich, that was still New Year's Eve.
    expect run_command("TZ=EST5 close --file-dates 2026 home old").exit_code == 0
    expect files_in("home") == ["2027-01 letter"]
    expect files_in("old") == ["2026/2026-05 letter", "2026/scan.pdf", "2026/scan.txt"]
  })
}

test "an absurd file time dates nothing" with scenarios {
  with_papers(["scan"], () => {
    far = FileTime.from_seconds(each(-1 << 40, -4_000_000_000, 1 << 40))
    on_machine(() => file_details.set_times("home/scan", far, far))
    close("--file-dates 2026 home old")
    expect files_in("home") == ["scan"]
  })
}

test "the report says which date is missing or unclear" with scenarios {
  paths: [Str] = [
    "Car/03-04-2026 permit until 2027-06.pdf",
    "Car/03-04-2026 permit until 2027-06.txt | date: 2026-04-03",
    "Gas/2026-03-01 bill #G1 50.00.pdf",
    "Gas/payment #G1 50.00.pdf",
    "ID/passport.pdf",
    "Post/03-04-2026 letter.pdf",
    "Tax/2026-12-20 demand due 1-15.pdf",
    "Tax/2026-12-20 form due 15 Jan.pdf",
    "Tax/2026-06-20 form due 15 Jul.pdf",
  ]

  expect_plan(paths, """
    Finished, to the archive (1):
      Tax/2026-06-20 form due 15 Jul.pdf -> 2026

    Shared, in the archive and here too (3):
      Car/03-04-2026 permit until 2027-06.pdf -> 2026
      Car/03-04-2026 permit until 2027-06.txt -> 2026
      Tax/2026-12-20 form due 15 Jan.pdf -> 2026

    Open, carried forward (4):
      Gas/2026-03-01 bill #G1 50.00.pdf: waits for Gas/payment #G1 50.00.pdf
      Gas/payment #G1 50.00.pdf: it has no date
      Post/03-04-2026 letter.pdf: its date is unclear
      Tax/2026-12-20 demand due 1-15.pdf: it's unclear when it's due or ends

    Undated, left in place (1):
      ID/passport.pdf
    """)
}
