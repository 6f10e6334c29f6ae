// These tests run main on bills whose notes have `paid:` or `credited:` lines.
import server/scenarios { run_command, write_file }
import ../main { expect_plan, files_in, with_papers }

test "a bill's note can settle it" with scenarios {
  paths: [Str] = [
    "Phone/2026-10-01 bill 30.00.pdf",
    "Phone/2026-10-01 bill 30.00.txt | paid: 2026-10-15",
    "Phone/2026-11-01 bill 30.00.pdf",
    "Phone/2026-12-01 bill 30.00.pdf",
    "Phone/2026-12-01 bill 30.00.txt | By direct debit. | - paid: 15 December 2026",
    "Roof/2026-05-01 bill #R1 900.00.pdf",
    "Roof/2026-05-01 bill #R1 900.00.txt | paid: 2026-03-20 300.00 | paid: 2026-06-01 500.00",
    "Shop/2026-03-02 invoice #S1 80.00.pdf",
    "Shop/2026-03-02 invoice #S1 80.00.txt | credited: 2026-03-20 30.00",
    "Shop/2026-03-02 payment #S1 80.00.pdf",
    "Shop/2026-03-20 refund #S1 30.00.pdf",
    "Shop/2026-08-01 lamp receipt 25.00.pdf",
    "Shop/2026-08-01 lamp receipt 25.00.txt | paid: by card",
    "Water/2026-12-20 bill 55.00.pdf",
    "Water/2026-12-20 bill 55.00.txt | paid: 2027-01-04",
  ]

  expect_plan(paths, """
    Finished, to the archive (10):
      Phone/2026-10-01 bill 30.00.pdf -> 2026
      Phone/2026-10-01 bill 30.00.txt -> 2026
      Phone/2026-12-01 bill 30.00.pdf -> 2026
      Phone/2026-12-01 bill 30.00.txt -> 2026
      Shop/2026-03-02 invoice #S1 80.00.pdf -> 2026
      Shop/2026-03-02 invoice #S1 80.00.txt -> 2026
      Shop/2026-03-02 payment #S1 80.00.pdf -> 2026
      Shop/2026-03-20 refund #S1 30.00.pdf -> 2026
      Shop/2026-08-01 lamp receipt 25.00.pdf -> 2026
      Shop/2026-08-01 lamp receipt 25.00.txt -> 2026

    Shared, in the archive and here too (2):
      Water/2026-12-20 bill 55.00.pdf -> 2026
      Water/2026-12-20 bill 55.00.txt -> 2026

    Open, carried forward (3):
      Phone/2026-11-01 bill 30.00.pdf: 30.00 is unpaid
      Roof/2026-05-01 bill #R1 900.00.pdf: 100.00 is unpaid
      Roof/2026-05-01 bill #R1 900.00.txt: 100.00 is unpaid

    Gaps in monthly series (1):
      Phone/bill: nothing before 2026-10
    """)
}

test "a bill is unclear if its lines can't be read, or come to too much" with scenarios {
  paths: [Str] = [
    "Club/2026-03-01 bill 45.00.pdf",
    "Club/2026-03-01 bill 45.00.txt | paid: yes",
    "Fence/2026-03-01 bill 95.00.pdf",
    "Fence/2026-03-01 bill 95.00.txt | paid: 2026-03",
    "Gas/2026-03-01 bill 61.00.pdf",
    "Gas/2026-03-01 bill 61.00.txt | paid: 2026-03-05 declined",
    "Hotel/2026-03-01 bill $40.00.pdf",
    "Hotel/2026-03-01 bill $40.00.txt | paid: 2026-03-05 40.00 EUR",
    "Vet/2026-03-01 bill 50.00.pdf",
    "Vet/2026-04-01 bill 20.00.pdf",
    "Vet/2026-04-01 bill 20.00.txt | paid: 2026-04-05 70.00",
  ]

  expect_plan(paths, """
    Open, carried forward (11):
      Club/2026-03-01 bill 45.00.pdf: a labeled line in its note can't be read
      Club/2026-03-01 bill 45.00.txt: a labeled line in its note can't be read
      Fence/2026-03-01 bill 95.00.pdf: a labeled line in its note can't be read
      Fence/2026-03-01 bill 95.00.txt: a labeled line in its note can't be read
      Gas/2026-03-01 bill 61.00.pdf: a labeled line in its note can't be read
      Gas/2026-03-01 bill 61.00.txt: a labeled line in its note can't be read
      Hotel/2026-03-01 bill $40.00.pdf: the amounts are in different currencies
      Hotel/2026-03-01 bill $40.00.txt: the amounts are in different currencies
      Vet/2026-03-01 bill 50.00.pdf: waits for Vet/2026-04-01 bill 20.00.pdf
      Vet/2026-04-01 bill 20.00.pdf: its note comes to more than its amount
      Vet/2026-04-01 bill 20.00.txt: its note comes to more than its amount
    """)
}

test "a bill of the new year is reported if a line pays it in the old" with scenarios {
  with_papers(["2027-01-05 bill 5.00.pdf"], () => {
    write_file("home/2027-01-05 bill 5.00.txt", "paid: 2026-12-20")
    expect run_command("close 2026 home old").stdout.starts_with("Shared, in the archive and here")
    expect files_in("home").size == 2 and files_in("old/2026").size == 2
  })
}

test "a payment or a receipt near a line is the same money" with scenarios {
  paths: [Str] = [
    "Gym/2026-11-01 bill 30.00.pdf",
    "Gym/2026-11-01 bill 30.00.txt | paid: 2026-11-25",
    "Gym/2026-12-01 bill 30.00.pdf",
    "Gym/2026-12-09 payment 30.00.pdf",
    "Pool/2026-11-01 bill 20.00.pdf",
    "Pool/2026-11-01 bill 20.00.txt | paid: 2026-11-25",
    "Pool/2026-12-01 bill 20.00.pdf",
    "Pool/2026-12-10 receipt 20.00.pdf",
    "Vet/2026-05-01 bill 60.00.pdf",
    "Vet/2026-05-01 bill 60.00.txt | paid: 2026-05-05",
    "Vet/2026-05-05 payment 60.00.pdf",
    "Vet/2026-05-08 payment 60.00.pdf",
  ]

  expect_plan(paths, """
    Finished, to the archive (7):
      Gym/2026-11-01 bill 30.00.pdf -> 2026
      Gym/2026-11-01 bill 30.00.txt -> 2026
      Gym/2026-12-09 payment 30.00.pdf -> 2026
      Pool/2026-11-01 bill 20.00.pdf -> 2026
      Pool/2026-11-01 bill 20.00.txt -> 2026
      Pool/2026-12-01 bill 20.00.pdf -> 2026
      Pool/2026-12-10 receipt 20.00.pdf -> 2026

    Open, carried forward (5):
      Gym/2026-12-01 bill 30.00.pdf: 30.00 is unpaid
      Vet/2026-05-01 bill 60.00.pdf: 60.00 is overpaid
      Vet/2026-05-01 bill 60.00.txt: 60.00 is overpaid
      Vet/2026-05-05 payment 60.00.pdf: 60.00 is overpaid
      Vet/2026-05-08 payment 60.00.pdf: 60.00 is overpaid
    """)
}

test "a bounce holds a line, and takes no kind from its folder" with scenarios {
  paths: [Str] = [
    "Bank/2026-07-12 payment bounced 33.00.pdf",
    "Bills/2026-05-01 gas bill 61.00.pdf",
    "Bills/2026-05-05 gas payment 61.00.pdf",
    "Bills/2026-05-09 debit returned 61.00.pdf",
    "Insurance/2026-03-01 premium bill #P1 84.20.pdf",
    "Insurance/2026-03-05 premium payment #P1 84.20.pdf",
    "Insurance/2026-03-09 Direct debit returned #P1.pdf",
    "Phone/2026-07-01 bill 33.00.pdf",
    "Phone/2026-07-01 bill 33.00.txt | paid: 2026-07-09",
  ]

  expect_plan(paths, """
    Open, carried forward (9):
      Bank/2026-07-12 payment bounced 33.00.pdf: it's unclear whether it's a bill, a payment or neither
      Bills/2026-05-01 gas bill 61.00.pdf: waits for Bills/2026-05-05 gas payment 61.00.pdf
      Bills/2026-05-05 gas payment 61.00.pdf: it may have bounced
      Bills/2026-05-09 debit returned 61.00.pdf: it's unclear whether it's a bill, a payment or neither
      Insurance/2026-03-01 premium bill #P1 84.20.pdf: waits for Insurance/2026-03-09 Direct debit returned #P1.pdf
      Insurance/2026-03-05 premium payment #P1 84.20.pdf: waits for Insurance/2026-03-09 Direct debit returned #P1.pdf
      Insurance/2026-03-09 Direct debit returned #P1.pdf: it's unclear whether it's a bill, a payment or neither
      Phone/2026-07-01 bill 33.00.pdf: it may have bounced
      Phone/2026-07-01 bill 33.00.txt: it may have bounced
    """)
}
