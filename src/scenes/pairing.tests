// These tests run main on bills, and on the money that may pay them.
import server/scenarios { run_command, write_file }
import ../main { close, close_report, expect_plan, files_in, plan_report, with_papers }

test "the report says why each open bill stays" with scenarios {
  paths: [Str] = [
    "2026-03 bill #1 5.00",
    "2026-03 bill #2 $5",
    "2026-04 payment #1 5.01",
    "2026-04 payment #2 €5",
  ]

  with_papers(paths, () => {
    expect run_command("plan 2026 home old").stdout.starts_with("""
      Open, carried forward (4):
        2026-03 bill #1 5.00: 0.01 is overpaid
        2026-03 bill #2 $5: the amounts are in different currencies
        2026-04 payment #1 5.01: 0.01 is overpaid
        2026-04 payment #2 €5: the amounts are in different currencies
      """)
  })
}

test "a bill is paired from its own day" with scenarios {
  paths: [Str] = [
    "Club/2026-02-10 club payment 45.00.pdf",
    "Club/club bill 2026 45.00.pdf",
    "School/2026-09-01 fees bill 2026 300.00.pdf",
    "School/2026-09-10 fees payment 300.00.pdf",
    "Tax/2026-01-20 tax payment 500.00.pdf",
    "Tax/2026-12-01 tax bill 2026 500.00.pdf",
    "Water/2026-01-15 water payment 120.00.pdf",
    "Water/2026-07-05 water bill 2026-01..2026-06 120.00.pdf",
  ]

  expect_plan(paths, """
    Finished, to the archive (4):
      Club/2026-02-10 club payment 45.00.pdf -> 2026
      Club/club bill 2026 45.00.pdf -> 2026
      School/2026-09-01 fees bill 2026 300.00.pdf -> 2026
      School/2026-09-10 fees payment 300.00.pdf -> 2026

    Open, carried forward (4):
      Tax/2026-01-20 tax payment 500.00.pdf: its bill wasn't found
      Tax/2026-12-01 tax bill 2026 500.00.pdf: 500.00 is unpaid
      Water/2026-01-15 water payment 120.00.pdf: its bill wasn't found
      Water/2026-07-05 water bill 2026-01..2026-06 120.00.pdf: 120.00 is unpaid
    """)
}

test "a payment whose bill was never filed leaves at the first close" with scenarios {
  paths: [Str] = [
    "Gas/2026-01-05 gas payment 48.00.pdf",
    "Gas/2026-01-28 gas bill 50.00.pdf",
    "Gas/2026-02-05 gas payment 50.00.pdf",
    "Power/2026-01-05 power payment 38.00.pdf",
    "Power/2026-01-28 power bill 40.00.pdf",
  ]

  with_papers(paths, () => {
    expect close_report(2026) == """
      Finished, to the archive (3):
        Gas/2026-01-05 gas payment 48.00.pdf -> 2026
        Gas/2026-01-28 gas bill 50.00.pdf -> 2026
        Gas/2026-02-05 gas payment 50.00.pdf -> 2026

      Open, carried forward (2):
        Power/2026-01-05 power payment 38.00.pdf: its bill wasn't found
        Power/2026-01-28 power bill 40.00.pdf: 40.00 is unpaid
      """

    expect close_report(2026) == """
      Open, carried forward (2):
        Power/2026-01-05 power payment 38.00.pdf: its bill wasn't found
        Power/2026-01-28 power bill 40.00.pdf: 40.00 is unpaid
      """
  })
}

test "a bill stays if its payment may have bounced" with scenarios {
  paths: [Str] = [
    "Bank/2026-05-23 payment bounced 61.00.pdf",
    "Gas/2026-05-01 bill #G1 61.00.pdf",
    "Gas/2026-05-09 payment #G1 61.00.pdf",
    "Power/2026-05-01 bill #P1 61.00.pdf",
    "Power/2026-05-08 payment #P1 61.00.pdf",
    "School/2026-06-02 library book returned.pdf",
    "Water/2026-03-01 bill #W1 84.20.pdf",
    "Water/2026-03-09 payment #W1 84.20.pdf",
    "Water/2026-03-12 Direct debit returned #W1.pdf",
  ]

  expect_plan(paths, """
    Finished, to the archive (3):
      Power/2026-05-01 bill #P1 61.00.pdf -> 2026
      Power/2026-05-08 payment #P1 61.00.pdf -> 2026
      School/2026-06-02 library book returned.pdf -> 2026

    Open, carried forward (6):
      Bank/2026-05-23 payment bounced 61.00.pdf: it's unclear whether it's a bill, a payment or neither
      Gas/2026-05-01 bill #G1 61.00.pdf: waits for Gas/2026-05-09 payment #G1 61.00.pdf
      Gas/2026-05-09 payment #G1 61.00.pdf: it may have bounced
      Water/2026-03-01 bill #W1 84.20.pdf: waits for Water/2026-03-12 Direct debit returned #W1.pdf
      Water/2026-03-09 payment #W1 84.20.pdf: waits for Water/2026-03-12 Direct debit returned #W1.pdf
      Water/2026-03-12 Direct debit returned #W1.pdf: it's unclear whether it's a bill, a payment or neither
    """)
}

test "a payment that's filed twice stays, though one copy names another date too" with scenarios {
  paths: [Str] = [
    "Rent/2026-03-01 bill #R 900.00.pdf",
    "Rent/2026-04-01 bill #R 900.00.pdf",
    "Rent/2026-04-02 payment for March 2026 #R 900.00.pdf",
    "Bank/2026-04-02 payment #R 900.00.pdf",
    "Shop/2026-03-01 bill #9 100.00.pdf",
    "Shop/2026-03-02 payment #9 50.00 (conflicted copy 2026-03-05).pdf",
    "Shop/2026-03-02 payment #9 50.00.pdf",
    "Flat/2026-03-01 bill #F 700.00.pdf",
    "Flat/2026-04-01 bill #F 700.00.pdf",
    "Flat/2026-04-02 payment for March 2026 #F 700.00.pdf",
    "Flat/2026-04-02 payment for April 2026 #F 700.00.pdf",
    "Roof/2026-03-01 bill #7 600.00.pdf",
    "Roof/2026-04-02 payment #7 300.00 for 2026-03-01.pdf",
    "Roof/2026-05-02 payment #7 300.00 for 2026-03-01.pdf",
  ]

  expect_plan(paths, """
    Finished, to the archive (7):
      Flat/2026-03-01 bill #F 700.00.pdf -> 2026
      Flat/2026-04-01 bill #F 700.00.pdf -> 2026
      Flat/2026-04-02 payment for April 2026 #F 700.00.pdf -> 2026
      Flat/2026-04-02 payment for March 2026 #F 700.00.pdf -> 2026
      Roof/2026-03-01 bill #7 600.00.pdf -> 2026
      Roof/2026-04-02 payment #7 300.00 for 2026-03-01.pdf -> 2026
      Roof/2026-05-02 payment #7 300.00 for 2026-03-01.pdf -> 2026

    Open, carried forward (7):
      Bank/2026-04-02 payment #R 900.00.pdf: it has the date and amount of another, so it may be the same one filed twice
      Rent/2026-03-01 bill #R 900.00.pdf: waits for Bank/2026-04-02 payment #R 900.00.pdf
      Rent/2026-04-01 bill #R 900.00.pdf: waits for Bank/2026-04-02 payment #R 900.00.pdf
      Rent/2026-04-02 payment for March 2026 #R 900.00.pdf: waits for Bank/2026-04-02 payment #R 900.00.pdf
      Shop/2026-03-01 bill #9 100.00.pdf: waits for Shop/2026-03-02 payment #9 50.00.pdf
      Shop/2026-03-02 payment #9 50.00 (conflicted copy 2026-03-05).pdf: waits for Shop/2026-03-02 payment #9 50.00.pdf
      Shop/2026-03-02 payment #9 50.00.pdf: it has the date and amount of another, so it may be the same one filed twice
    """)
}

test "a bill with a payment of its own amount doesn't wait" with scenarios {
  paths: [Str] = [
    "Gas/2026-10-01 bill 50.00.pdf",
    "Gas/2026-11-01 bill 51.00.pdf",
    "Gas/2026-11-04 payment 50.00.pdf",
    "Gas/2026-12-01 bill 52.00.pdf",
    "Gas/2026-12-04 payment 51.00.pdf",
    "Gas/2027-01-04 payment 52.00.pdf",
    "Internet/2026-05-03 bill #88123 59.99.pdf",
    "Internet/2026-06-03 bill #88123 59.99.pdf",
    "Internet/2026-06-20 payment #88123 59.99.pdf",
  ]

  expect_plan(paths, """
    Finished, to the archive (4):
      Gas/2026-10-01 bill 50.00.pdf -> 2026
      Gas/2026-11-01 bill 51.00.pdf -> 2026
      Gas/2026-11-04 payment 50.00.pdf -> 2026
      Gas/2026-12-04 payment 51.00.pdf -> 2026

    Shared, in the archive and here too (2):
      Gas/2026-12-01 bill 52.00.pdf -> 2026
      Gas/2027-01-04 payment 52.00.pdf -> 2026

    Open, carried forward (3):
      Internet/2026-05-03 bill #88123 59.99.pdf: 59.99 is unpaid
      Internet/2026-06-03 bill #88123 59.99.pdf: 59.99 is unpaid
      Internet/2026-06-20 payment #88123 59.99.pdf: 59.99 is unpaid

    Gaps in monthly series (2):
      Gas/bill: nothing before 2026-10
      Gas/payment: nothing before 2026-11
    """)
}

test "a bill is set apart only if it's plainly paid" with scenarios {
  paths: [Str] = [
    "Clinic/2026-02-01 bill 55.00.pdf",
    "Clinic/2026-03-01 bill 40.00.pdf",
    "Clinic/2026-03-20 reminder 40.00.pdf",
    "Clinic/2026-03-25 payment 40.00.pdf",
    "Clinic/2026-03-26 receipt 40.00.pdf",
    "Roof/2026-02-01 bill 100.00.pdf",
    "Roof/2026-02-10 payment 50.00.pdf",
    "Roof/2026-03-01 bill 50.00.pdf",
    "Roof/2026-03-10 payment 50.00.pdf",
    "Shop/2026-02-01 bill 51.00.pdf",
    "Shop/2026-03-01 bill 41.00.pdf",
    "Shop/2026-03-09 payment 41.00.pdf",
    "Shop/2026-03-20 refund 10.00.pdf",
    "Vet/2026-02-01 bill 52.00.pdf",
    "Vet/2026-03-01 bill 42.00.pdf",
    "Vet/2026-03-09 payment 42.00.pdf",
    "Vet/2026-03-20 payment 60.00.pdf",
  ]

  expect_plan(paths, """
    Finished, to the archive (4):
      Clinic/2026-03-01 bill 40.00.pdf -> 2026
      Clinic/2026-03-20 reminder 40.00.pdf -> 2026
      Clinic/2026-03-25 payment 40.00.pdf -> 2026
      Clinic/2026-03-26 receipt 40.00.pdf -> 2026

    Open, carried forward (13):
      Clinic/2026-02-01 bill 55.00.pdf: 55.00 is unpaid
      Roof/2026-02-01 bill 100.00.pdf: 50.00 is unpaid
      Roof/2026-02-10 payment 50.00.pdf: 50.00 is unpaid
      Roof/2026-03-01 bill 50.00.pdf: 50.00 is unpaid
      Roof/2026-03-10 payment 50.00.pdf: 50.00 is unpaid
      Shop/2026-02-01 bill 51.00.pdf: 61.00 is unpaid
      Shop/2026-03-01 bill 41.00.pdf: 61.00 is unpaid
      Shop/2026-03-09 payment 41.00.pdf: 61.00 is unpaid
      Shop/2026-03-20 refund 10.00.pdf: 61.00 is unpaid
      Vet/2026-02-01 bill 52.00.pdf: 8.00 is overpaid
      Vet/2026-03-01 bill 42.00.pdf: 8.00 is overpaid
      Vet/2026-03-09 payment 42.00.pdf: 8.00 is overpaid
      Vet/2026-03-20 payment 60.00.pdf: 8.00 is overpaid
    """)
}

test "a reminder leaves with the last of the paid bills that it repeats" with scenarios {
  paths: [Str] = ["Vet/2026-01-10 vet bill 40.00.pdf", "Vet/2026-03-15 vet reminder 60.00.pdf"]
  with_papers(paths, () => {
    write_file("home/Vet/2026-02-01 vet bill 60.00.txt", "paid: 2026-03-05\n")
    write_file("home/Vet/2026-02-20 vet bill 60.00.txt", "paid: 2026-03-20\n")
    expect plan_report() == """
      Finished, to the archive (3):
        Vet/2026-02-01 vet bill 60.00.txt -> 2026
        Vet/2026-02-20 vet bill 60.00.txt -> 2026
        Vet/2026-03-15 vet reminder 60.00.pdf -> 2026

      Open, carried forward (1):
        Vet/2026-01-10 vet bill 40.00.pdf: 40.00 is unpaid
      """

    close()
    expect run_command("plan 2026 home old").stdout.starts_with(
      "Open, carried forward (1):\n  Vet/2026-01-10 vet bill 40.00.pdf: 40.00 is unpaid\n"
    )
  })
}

test "a receipt doesn't pay the next bill at a second close" with scenarios {
  paths: [Str] = [
    "2026-01-01 gas bill 50.00",
    "2026-01-30 gas payment 50.00",
    "2026-02-01 gas bill 50.00",
    "2026-02-02 gas receipt 50.00",
  ]

  with_papers(paths, () => {
    for _ in 0..2 {
      expect close_report(2026) == """
        Open, carried forward (4):
          2026-01-01 gas bill 50.00: without it, what's open in its account would look settled
          2026-01-30 gas payment 50.00: waits for 2026-01-01 gas bill 50.00
          2026-02-01 gas bill 50.00: 50.00 is unpaid
          2026-02-02 gas receipt 50.00: 50.00 is unpaid
        """
    }

    write_file("home/2026-02-02 gas receipt 50.00.txt", "kind: payment")
    close()
    expect files_in("home") == []
  })
}

test "an account stays whole if it would owe another amount" with scenarios {
  paths: [Str] = [
    "Water/2025-11-01 bill #W 60.00.pdf",
    "Water/2025-11-10 payment #W 60.00.pdf",
    "Water/2025-12-01 bill #W 100.00.pdf",
    "Water/2025-12-02 receipt #W 60.00.pdf",
    "Gas/2025-11-01 bill #G 35.00.pdf",
    "Gas/2025-11-10 payment #G 35.00.pdf",
    "Gas/2025-12-01 bill #G 80.00.pdf",
    "Gas/2025-12-02 receipt #G 35.00.pdf",
    "Heat/2025-11-01 bill #H 45.00.pdf",
    "Heat/2025-11-10 payment #H 45.00.pdf",
    "Heat/2025-12-01 bill #H 70.00.pdf",
    "Heat/2025-12-02 receipt #H 45.00.pdf",
  ]

  with_papers(paths, () => {
    write_file("home/Heat/2025-12-02 receipt #H 45.00.txt", "kind: other\n")
    expect close_report(2025) == """
      Finished, to the archive (2):
        Heat/2025-11-01 bill #H 45.00.pdf -> 2025
        Heat/2025-11-10 payment #H 45.00.pdf -> 2025

      Open, carried forward (11):
        Gas/2025-11-01 bill #G 35.00.pdf: without it, its account would owe another amount
        Gas/2025-11-10 payment #G 35.00.pdf: waits for Gas/2025-11-01 bill #G 35.00.pdf
        Gas/2025-12-01 bill #G 80.00.pdf: 80.00 is unpaid
        Gas/2025-12-02 receipt #G 35.00.pdf: 80.00 is unpaid
        Heat/2025-12-01 bill #H 70.00.pdf: 70.00 is unpaid
        Heat/2025-12-02 receipt #H 45.00.pdf: 70.00 is unpaid
        Heat/2025-12-02 receipt #H 45.00.txt: 70.00 is unpaid
        Water/2025-11-01 bill #W 60.00.pdf: without it, its account would owe another amount
        Water/2025-11-10 payment #W 60.00.pdf: waits for Water/2025-11-01 bill #W 60.00.pdf
        Water/2025-12-01 bill #W 100.00.pdf: 100.00 is unpaid
        Water/2025-12-02 receipt #W 60.00.pdf: 100.00 is unpaid
      """

    write_file("home/Water/2026-01-05 payment #W 40.00.pdf", "scan")
    write_file("home/Gas/2026-01-05 payment #G 80.00.pdf", "scan")
    expect close_report(2026) == """
      Finished, to the archive (5):
        Gas/2025-11-01 bill #G 35.00.pdf -> 2025
        Gas/2025-11-10 payment #G 35.00.pdf -> 2025
        Gas/2025-12-01 bill #G 80.00.pdf -> 2025, 2026
        Gas/2025-12-02 receipt #G 35.00.pdf -> 2025, 2026
        Gas/2026-01-05 payment #G 80.00.pdf -> 2025, 2026

      Open, carried forward (8):
        Heat/2025-12-01 bill #H 70.00.pdf: 70.00 is unpaid
        Heat/2025-12-02 receipt #H 45.00.pdf: 70.00 is unpaid
        Heat/2025-12-02 receipt #H 45.00.txt: 70.00 is unpaid
        Water/2025-11-01 bill #W 60.00.pdf: without it, what's open in its account would look settled
        Water/2025-11-10 payment #W 60.00.pdf: waits for Water/2025-11-01 bill #W 60.00.pdf
        Water/2025-12-01 bill #W 100.00.pdf: 60.00 is unpaid
        Water/2025-12-02 receipt #W 60.00.pdf: 60.00 is unpaid
        Water/2026-01-05 payment #W 40.00.pdf: 60.00 is unpaid
      """
  })
}

test "two references, a late reminder and a likely payment each give their reason" with scenarios {
  paths: [Str] = [
    "Bank/2026-05-09 payment #A1 #B2 250.00.pdf",
    "Roof/2026-05-01 bill #B2 150.00.pdf",
    "Gas/2026-01-01 bill 50.00.pdf",
    "Gas/2026-01-09 payment 50.00.pdf",
    "Gas/2026-01-24 reminder 50.00.pdf",
    "Heat/2026-01-01 bill 45.00.pdf",
    "Heat/2026-01-09 payment 45.00.pdf",
    "Heat/2026-01-23 reminder 45.00.pdf",
    "Vet/2026-08-01 bill #V7 80.00.pdf",
    "Bank/2026-08-09 card payment 80.00.pdf",
    "Bank/2026-08-10 shop payment 81.00.pdf",
  ]

  expect_plan(paths, """
    Finished, to the archive (4):
      Bank/2026-08-10 shop payment 81.00.pdf -> 2026
      Heat/2026-01-01 bill 45.00.pdf -> 2026
      Heat/2026-01-09 payment 45.00.pdf -> 2026
      Heat/2026-01-23 reminder 45.00.pdf -> 2026

    Open, carried forward (7):
      Bank/2026-05-09 payment #A1 #B2 250.00.pdf: it has more than one reference
      Bank/2026-08-09 card payment 80.00.pdf: it may belong to an open bill
      Gas/2026-01-01 bill 50.00.pdf: waits for Gas/2026-01-24 reminder 50.00.pdf
      Gas/2026-01-09 payment 50.00.pdf: waits for Gas/2026-01-24 reminder 50.00.pdf
      Gas/2026-01-24 reminder 50.00.pdf: it came well after its bill was paid, so it may be for another
      Roof/2026-05-01 bill #B2 150.00.pdf: another paper has this reference together with a second one
      Vet/2026-08-01 bill #V7 80.00.pdf: 80.00 is unpaid
    """)
}
