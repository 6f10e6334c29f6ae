// These tests run main with --skip.
import file_details
import io
import server/scenarios { run_command, write_file }
import ../main {
  bill, close, close_report, everything, files_in, household, household_report, on_machine, payment,
  plan_report, refusal, with_papers,
}

// All that's known of a folder of the machine, and of what's below it.
fn state_of(folder: Str) -> List<(Text, io.Stat, Int?)> {
  everything().filter(((path, _, _)) => "{path}/".starts_with("{folder}/"))
}

test "a skipped folder takes in what's below it, and no folder that's named like it"
    with scenarios {
  paths: [Str] = [
    "ID/2015-03-02 will.pdf",
    "ID/passport.pdf",
    "ID/Old/2019-05-04 birth certificate.pdf",
    "IDEAS/2026-02-01 kitchen sketch.pdf",
    "Kids/ID/2026-03-01 school pass.pdf",
    "Water/2026-03-01 bill #W1 84.20.pdf",
    "Water/2026-03-09 payment #W1 84.20.pdf",
    "Water/2026-12-01 bill #W2 90.00.pdf",
  ]

  with_papers(paths, () => {
    on_machine(() => file_details.make_symlink("passport.pdf", "home/ID/link"))
    expect plan_report("--skip ID") == """
      Skipped folders (1):
        ID/

      Finished, to the archive (4):
        IDEAS/2026-02-01 kitchen sketch.pdf -> 2026
        Kids/ID/2026-03-01 school pass.pdf -> 2026
        Water/2026-03-01 bill #W1 84.20.pdf -> 2026
        Water/2026-03-09 payment #W1 84.20.pdf -> 2026

      Open, carried forward (1):
        Water/2026-12-01 bill #W2 90.00.pdf: 90.00 is unpaid
      """
  })
}

test "any folder may be skipped, even a hidden one or one inside another" with scenarios {
  with_papers([".git/a", "Home/2026/2026-01 a", "Home office/2027-01 b"], () => {
    skips = "--skip Home/2026 --skip Home --skip 'Home office' --skip .git"
    expect close_report(2026, skips)
      == "Skipped folders (4):\n  .git/\n  Home office/\n  Home/\n  Home/2026/"
  })
}

test "a slip in a skipped folder's name changes nothing" with scenarios {
  paths: [Str] = [
    "Car/2026-05-01 letter.pdf",
    "ID/2019-05-04 birth certificate.pdf",
    "Wills/2015-03-02 will.pdf",
  ]

  with_papers(paths, () => {
    on_machine(() => file_details.make_symlink(".", "home/Link"))
    before = everything()
    slips = ["Wils", paths[2], "{paths[2]}/a", "wills", "Wills//", "./Wills", "ID/../Wills"]
    command = each("plan", "close")
    for slip in slips[..] + ["", "/", ".", "..", "/Wills", "home/Wills", "Link", "Link/Wills"] {
      refused = run_command("{command} --skip ID --skip '{slip}' 2026 home old")
      expect refused.exit_code == 1 and refused.stdout == "" and refused.stderr.contains(slip)
      expect everything() == before
    }

    expect run_command("{command} --skip Wils 2026 home old")
      == refusal("can't skip Wils: there's no such folder inside the everyday one")
    expect run_command("plan 2026 home old").stdout.starts_with("""
      Finished, to the archive (3):
        Car/2026-05-01 letter.pdf -> 2026
        ID/2019-05-04 birth certificate.pdf -> 2019
        Wills/2015-03-02 will.pdf -> 2015
      """)
  })
}

test "a skipped folder can't hold the archive, or be in it" with scenarios {
  with_papers(["now/2026-01 a", "now/Attic/old/2025/2025-01 b"], () => {
    before = everything()
    (skip, archive) = each(
      ("Attic", "Attic/old"),
      ("Attic", "Attic/new"),
      ("Attic/old", "Attic/old"),
      ("Attic/old/2025", "Attic/old"),
    )

    expect run_command("{each("plan", "close")} --skip {skip} 2026 home/now home/now/{archive}")
      == refusal("a skipped folder can't hold the archive, or be in it")
    expect everything() == before

    close("--skip Attic 2026 home/now home")
    expect files_in("home") == ["2026/2026-01 a", "now/Attic/old/2025/2025-01 b"]
  })
}

test "what's skipped waits for a close that doesn't skip it" with scenarios {
  paths: [Str] = [
    "Taxes/2026/2027-01-05 tax return 2026.pdf",
    "Taxes/2026/2026-04-01 adviser bill #T1 300.00.pdf",
    "Taxes/2026/2026-04-10 adviser payment #T1 300.00.pdf",
    "Home/Deeds/2018-04-01 deed.pdf",
    "Home/2026-05-01 boiler report.pdf",
    "Bank/2026/2026-06-30 statement.pdf",
  ]

  with_papers(paths, () => {
    before = (state_of("home/Taxes"), state_of("home/Home/Deeds"))
    expect close_report(2026, "--skip Taxes --skip Home/Deeds/ --skip Taxes/") == """
      Skipped folders (2):
        Home/Deeds/
        Taxes/

      Finished, to the archive (2):
        Bank/2026/2026-06-30 statement.pdf -> 2026
        Home/2026-05-01 boiler report.pdf -> 2026

      New folders for 2027 (1):
        Bank/2027/
      """

    expect (state_of("home/Taxes"), state_of("home/Home/Deeds")) == before
    expect files_in("old") == ["2026/{paths[5]}", "2026/{paths[4]}"]
    expect close_report(2026, "--skip Home/Deeds") == """
      Skipped folders (1):
        Home/Deeds/

      Finished, to the archive (2):
        Taxes/2026/2026-04-01 adviser bill #T1 300.00.pdf -> 2026
        Taxes/2026/2026-04-10 adviser payment #T1 300.00.pdf -> 2026

      Shared, in the archive and here too (1):
        Taxes/2026/2027-01-05 tax return 2026.pdf -> 2026

      New folders for 2027 (1):
        Taxes/2027/
      """
  })
}

test "a skipped paper starts no year folder, even if its matter is open" with scenarios {
  with_papers(["2020-05 lease", "ID/2022-01 will", "ID/2023-24 bill 5.00"], () => {
    close("--skip ID 2026 home old")
    expect on_machine(() => io.list_names("old")) == ["2020", "2026"]
    expect files_in("old") == ["2020/2020-05 lease", "2026/2020-05 lease"]
  })
}

test "a matter that's partly in a skipped folder waits whole" with scenarios {
  with_papers(household, () => {
    write_file("home/Gas/2026-05-01 bill #G1 9.00.txt", "paid: 2026-05-02")
    write_file("home/Bank/2026-05-04 debit returned 9.00.pdf", "")
    expect run_command("close --skip Bank 2026 home old").stdout.contains("""
      Open, carried forward (4):
        Gas/2026-05-01 bill #G1 9.00.txt: it may have bounced
        Water/2026-03-01 bill #W1 84.20.pdf: waits for Bank/2026-03-09 payment #W1 84.20.pdf
        Water/2026-06-01 bill #W2 90.00.pdf: 0.01 is unpaid
        Water/2026-12-20 bill #W3 70.00.pdf: waits for Bank/2027-01-04 payment #W3 70.00.pdf
      """)

    expect files_in("home").size == household.size + 2
    expect not files_in("old").any(path => path.contains("#"))
    expect run_command("close 2026 home old").stdout
      .starts_with(household_report.cut_text("Open").0)
  })
}

test "the report has nothing on a skipped folder's gaps or later files" with scenarios {
  paths: [Str] = [
    "Work/2026-01 payslip.pdf",
    "Work/2026-02 payslip.pdf",
    "Work/2026-04 payslip.pdf",
    "Work/2026-05 payslip.pdf",
    "Work/2027-01-04 letter.pdf",
    "Bank/2026-01 Chase statement.pdf",
    "Bank/2026-02 Chase statement.pdf",
    "Bank/2026-04 Chase statement.pdf",
    "Car/2027-01-03 letter.pdf",
    "Taxes/2026/W-2 2026.pdf",
    "Taxes/2026-02-01 letter.pdf",
  ]

  with_papers(paths, () => {
    // Nor does the archive bring those gaps back.
    if each(false, true) {
      for month in 10..=12 { write_file("old/2025/Work/2025-{month} overtime.pdf", "") }
    }

    expect plan_report("--skip Work --skip Taxes/2026") == """
      Skipped folders (2):
        Taxes/2026/
        Work/

      Finished, to the archive (4):
        Bank/2026-01 Chase statement.pdf -> 2026
        Bank/2026-02 Chase statement.pdf -> 2026
        Bank/2026-04 Chase statement.pdf -> 2026
        Taxes/2026-02-01 letter.pdf -> 2026

      Gaps in monthly series (1):
        Bank/chase statement: missing 2026-03; nothing after 2026-04

      1 file from after 2026 left in place.
      """
  })
}

test "a close that finishes an interrupted one skips what it's told to" with scenarios {
  with_papers(["ID/2015 will", "2026-01 letter"], () => {
    close("--skip ID 2026 home old")
    write_file("old/2015/ID/2015 will", "ID/2015 will")
    departure = `{"path": "ID/2015 will", "archived": "2015/ID/2015 will"}`
    write_file("home/.yearend-journal", `{"token": "t", "matters": [[` + departure + "]]}")
    before = everything()
    expect run_command("close --skip IF 2026 home old").exit_code == 1 and everything() == before

    kept = state_of("home/ID")
    expect close_report(2026, "--skip ID")
      == "Skipped folders (1):\n  ID/\n\nFinished a close that was interrupted."
    expect state_of("home/ID") == kept and files_in("home") == ["ID/2015 will"]
  })
}

test "whatever fails, a skipped folder is as it was" with scenarios {
  set_time_limit(120s)
  with_papers([bill, payment, "2026-01 letter"], () => {
    before = state_of("home/Bank")
    first = simulate(() => run_command("close --skip Bank 2026 home old"))
    if first.exit_code != 0 { close("--skip Bank 2026 home old") }
    expect state_of("home/Bank") == before and files_in("home") == [payment, bill]
    expect files_in("old") == ["2026/2026-01 letter"]
  })
}

test "the report says which matters wait for a skipped paper, and why" with scenarios {
  paths: [Str] = [
    "Car/policy #P 2025-07..2026-06.pdf",
    "Bank/2026-01-09 payment #P 5.00.pdf",
    "Gas/2026-01-01 bill #G 50.00.pdf",
    "Gas/2026-01-09 payment #G 50.00.pdf",
    "Gas/2026-01-12 bill #G 70.00.pdf",
    "Gas/2026-01-14 payment #G 70.00.pdf",
    "Bank/2026-01-15 receipt #G 50.00.pdf",
    "Heat/2026-01-01 bill #H 40.00.pdf",
    "Heat/2026-01-09 payment #H 40.00.pdf",
    "Heat/2026-01-12 bill #H 60.00.pdf",
    "Heat/2026-01-14 payment #H 60.00.pdf",
    "Bank/2026-01-15 receipt #H 60.00.pdf",
    "Water/2026-01-01 bill #W 30.00.pdf",
    "Water/2026-01-09 payment #W 30.00.pdf",
    "Water/2026-02-01 bill #W 30.00.pdf",
    "Bank/2026-02-03 receipt #W 30.00.pdf",
  ]

  with_papers(paths, () => {
    expect plan_report("--skip Bank") == """
      Skipped folders (1):
        Bank/

      Finished, to the archive (2):
        Heat/2026-01-01 bill #H 40.00.pdf -> 2026
        Heat/2026-01-09 payment #H 40.00.pdf -> 2026

      Open, carried forward (10):
        Car/policy #P 2025-07..2026-06.pdf -> 2025, 2026: a paper in a skipped folder may still need it
        Gas/2026-01-01 bill #G 50.00.pdf: a paper in a skipped folder may still need it
        Gas/2026-01-09 payment #G 50.00.pdf: waits for Gas/2026-01-01 bill #G 50.00.pdf
        Gas/2026-01-12 bill #G 70.00.pdf: waits for Bank/2026-01-15 receipt #G 50.00.pdf
        Gas/2026-01-14 payment #G 70.00.pdf: waits for Bank/2026-01-15 receipt #G 50.00.pdf
        Heat/2026-01-12 bill #H 60.00.pdf: waits for Bank/2026-01-15 receipt #H 60.00.pdf
        Heat/2026-01-14 payment #H 60.00.pdf: waits for Bank/2026-01-15 receipt #H 60.00.pdf
        Water/2026-01-01 bill #W 30.00.pdf: without it, what's open in its account would look settled
        Water/2026-01-09 payment #W 30.00.pdf: waits for Water/2026-01-01 bill #W 30.00.pdf
        Water/2026-02-01 bill #W 30.00.pdf: 30.00 is unpaid
      """
  })
}
