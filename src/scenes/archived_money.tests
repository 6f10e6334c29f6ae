// These tests run main beside an archive, whose money mustn't count a second time.
import io
import time
import server/scenarios { run_command, write_file }
import ../main {
  close, close_report, files_in, on_machine, plan_report, set_file_time, with_papers, write_files,
}

// How a later bill and its receipt compare with a payment of $30 for the gym.
table Later | text: Str   | is_alike: Bool {
  alike     | "gym 30.00" | true
  amount    | "gym $31"   | false
  currency  | "gym €30"   | false
  title     | "pool $30"  | false
}

// Each leaves at a first close, and has 30.00 on 28 November among its money.
const settlements: [[Str]] = [
  ["11-01 bill 30.00", "11-28 @ 30.00"],
  ["11-01 bill 30.00", "11-28 @ 30.00 for 2025-11-01"],
  ["11-01 bill 60.00", "11-10 @ 30.00", "11-28 @ 30.00"],
  ["10-01 bill 10.00", "11-01 bill 20.00", "11-28 @ 30.00"],
  ["10-01 bill 30.00", "10-09 @ 30.00", "11-01 bill 30.00", "11-28 @ 30.00"],
  ["11-01 reminder 30.00", "11-28 @ 30.00"],
  ["11-28 @ 30.00", "12-10 bill 50.00", "12-20 payment 20.00"],
]

const november: [Str] = ["11-01 bill 30.00.pdf", "11-28 payment 30.00.pdf"]

// Files each list of papers in turn, all of 2025, and closes that year after each.
fn files_left_after(filings: [[Str]]) -> Int {
  for names in filings {
    for name in names { write_file("home/2025-{name}", name) }
    close("2025 home old")
  }

  files_in("home").size
}

test "a receipt for a payment in the archive doesn't pay the next bill" with scenarios {
  paths: [Str] = [
    "Gym/2026-11-01 bill 30.00.pdf",
    "Gym/2026-11-25 payment 30.00.pdf",
    "Gym/2026-12-01 bill 30.00.pdf",
    "Pool/2026-11-01 bill 20.00.pdf",
    "Pool/2026-11-17 payment 20.00.pdf",
    "Pool/2026-12-01 bill 20.00.pdf",
  ]

  with_papers(paths, () => {
    close()
    write_file("home/Gym/2026-12-02 receipt 30.00.pdf", "scan")
    write_file("home/Pool/2026-12-02 receipt 20.00.pdf", "scan")
    expect close_report(2026) == """
      Finished, to the archive (2):
        Pool/2026-12-01 bill 20.00.pdf -> 2026
        Pool/2026-12-02 receipt 20.00.pdf -> 2026

      Open, carried forward (2):
        Gym/2026-12-01 bill 30.00.pdf: waits for Gym/2026-12-02 receipt 30.00.pdf
        Gym/2026-12-02 receipt 30.00.pdf: it may be for a payment in the archive
      """

    kind = each("payment", "other")
    write_file("home/Gym/2026-12-02 receipt 30.00.txt", "kind: {kind}")
    close()
    expect files_in("home")
      == ["Gym/2026-12-01 bill 30.00.pdf"].filter(_ => kind == "other").map(path => "{path}")
  })
}

test "money is counted once, whenever its receipt is filed" with scenarios {
  set_time_limit(120s)
  (year, month, later) = (each(2021, 2025), each(6, 12), each(Later.all))
  paid_on = time.Date.of(year, month, 25) else panic("that's a date")
  lags = [-1, 0, 1, 7, 14, 15]
  with_papers([], () => {
    for lag in lags {
      write_file("home/Lag {lag}/{year}-{month}-01 bill gym $30", "")
      write_file("home/Lag {lag}/{paid_on} payment gym $30", "")
    }

    close()
    var staying = List<Text>()
    for lag in lags {
      told_on = paid_on.plus_days(lag) else panic("that's a date")
      for name in ["{year}-{month}-20 bill", "{told_on} receipt"] {
        write_file("home/Lag {lag}/{name} {later.text}", "")
        if later.is_alike and 0 <= lag <= 14 { staying.push("Lag {lag}/{name} {later.text}") }
      }
    }

    for _ in 0..2 {
      close()
      expect files_in("home") == staying.sorted()
    }
  })
}

test "a payment in the archive counts, whatever dates it and whatever it's called there"
    with scenarios {
  (name, note, option) = each(
    ("payment 30 EUR", "date: 2026-11-25", ""),
    ("scan", "date: 2026-11-25\nkind: payment\namount: 30", ""),
    ("2026-11 payment 30.00", "", ""),
    ("payment 30.00", "", "--file-dates"),
  )

  with_papers([], () => {
    if each(false, true) {
      for ending in ["pdf", "txt"] { write_file("old/2026/{name}.{ending}", "another") }
    }

    write_file("home/{name}.pdf", "scan")
    write_file("home/{name}.txt", note)
    set_file_time("home/{name}.pdf", "2026-11-25T12:00:00Z")
    close("{option} 2026 home old")
    about = if name == "scan" { "scan" } else { "" }
    write_file("home/2026-12-01 {about} bill 30.00", "")
    write_file("home/2026-12-02 {about} receipt 30.00", "")
    expect run_command("plan {option} 2026 home old").stdout
      .contains("receipt 30.00: it may be for a payment in the archive\n")
  })
}

test "the archive holds back nothing but a receipt that would pay a bill" with scenarios {
  paths: [Str] = [
    "Gym/2026-12-02 receipt 30.00",
    "Pool/2026-12-01 bill 30.00",
    "Pool/2026-12-02 payment 30.00",
    "Pool/2026-12-03 receipt 30.00",
    "Spa/2026-12-01 bill 30.00",
    "Spa/2026-12-02 receipt 30.00",
  ]

  with_papers(paths, () => {
    for path in ["Gym/payment", "Pool/payment", "Spa/receipt", "Spa/credit", "Spa/bill"] {
      write_file("old/2026/{path} 2026-11-25 30.00", "")
    }

    close()
    expect files_in("home") == []
  })
}

test "a line's money is counted once, whenever its paper is filed" with scenarios {
  set_time_limit(120s)
  (year, (month, day)) = (each(2021, 2025), each((1, 5), (12, 25)))
  (label, kind) = each(("paid", "payment"), ("paid", "receipt"), ("credited", "credit"))
  paid_on = time.Date.of(year, month, day) else panic("that's a date")
  lags = [-15, -14, 0, 14, 15]
  with_papers([], () => {
    for lag in lags {
      write_file("home/Lag {lag}/{year}-01-01 bill $30.txt", "{label}: {paid_on}")
    }

    close()
    var staying = List<Text>()
    for lag in lags {
      filed_on = paid_on.plus_days(lag) else panic("that's a date")
      for name in ["Lag {lag}/{filed_on} bill 30.00", "Lag {lag}/{filed_on} {kind} 30.00"] {
        write_file("home/{name}", "")
        if lag.abs() <= 14 { staying.push(name) }
      }
    }

    for _ in 0..2 {
      close()
      expect files_in("home") == staying.sorted()
    }
  })
}

test "a line on the open bill clears up a payment that may be the archive's" with scenarios {
  with_papers(["Gym/2026-12-01 bill 30.00.pdf", "Gym/2026-12-02 payment 30.00.pdf"], () => {
    write_file("old/2026/Gym/2026-11-01 bill 30.00{each("", " (2)")}.txt", "paid: 2026-11-25")
    expect run_command("plan 2026 home old").stdout
      .contains("payment 30.00.pdf: it may be for a payment in the archive\n")
    write_file("home/Gym/2026-12-01 bill 30.00.txt", "paid: 2026-12-10")
    close()
    expect files_in("home") == []
  })
}

test "a line in the archive holds no other money, and none that pays no bill" with scenarios {
  folders = ["Credit", "Euro", "Less", "Lone", "Title"]
  paths: [Str] = [
    "Credit/2026-12-01 bill 30.00",
    "Credit/2026-12-02 credit 30.00",
    "Euro/2026-12-01 bill 30.00",
    "Euro/2026-12-02 payment €30",
    "Less/2026-12-01 bill 29.99",
    "Less/2026-12-02 payment 29.99",
    "Lone/2026-12-02 payment 30.00",
    "Title/2026-12-01 pool bill 30.00",
    "Title/2026-12-02 pool payment 30.00",
  ]

  with_papers(paths, () => {
    for folder in folders {
      write_file("old/2026/{folder}/2026-11-01 bill $30.txt", "paid: 2026-11-25")
    }

    close()
    expect files_in("home") == []
  })
}

test "the archive's copy of a bill that's still here holds nothing" with scenarios {
  paths: [Str] = ["2026-12-20 payment 30.00", "2026-12-21 bill 30.00", "2026-12-28 payment 30.00"]

  with_papers([], () => {
    if each(false, true) { write_file("old/2026/2026-12-01 bill 35.00.txt", "another") }
    write_file("home/2026-12-01 bill 35.00.txt", "paid: 2026-12-20 30\ncredited: 2027-01-02 5")
    close()
    for path in paths { write_file("home/{path}", "") }
    close()
    expect files_in("home") == ["2026-12-01 bill 35.00.txt", "2026-12-20 payment 30.00"]
  })
}

test "a paid bill leaves, and its late payment pays no other" with scenarios {
  paths: [Str] = [
    "Gym/2026-11-01 bill 30.00.pdf",
    "Gym/2026-12-01 bill 30.00.pdf",
    "Power/2026-03-05 bill 87.02.pdf",
    "Power/2026-03-20 payment 87.00.pdf",
    "Power/2026-06-05 bill 70.55.pdf",
    "Power/2026-06-20 payment 70.55.pdf",
    "Power/2026-09-05 bill 66.10.pdf",
    "Power/2026-09-20 payment 66.10.pdf",
  ]

  with_papers(paths, () => {
    write_file("home/Gym/2026-11-01 bill 30.00.txt", "paid: 2026-11-25\n")
    expect close_report(2026) == """
      Finished, to the archive (6):
        Gym/2026-11-01 bill 30.00.pdf -> 2026
        Gym/2026-11-01 bill 30.00.txt -> 2026
        Power/2026-06-05 bill 70.55.pdf -> 2026
        Power/2026-06-20 payment 70.55.pdf -> 2026
        Power/2026-09-05 bill 66.10.pdf -> 2026
        Power/2026-09-20 payment 66.10.pdf -> 2026

      Open, carried forward (3):
        Gym/2026-12-01 bill 30.00.pdf: 30.00 is unpaid
        Power/2026-03-05 bill 87.02.pdf: 0.02 is unpaid
        Power/2026-03-20 payment 87.00.pdf: 0.02 is unpaid
      """

    write_file("home/Gym/2026-12-02 payment 30.00.pdf", "scan\n")
    write_file("home/Power/2026-03-05 bill 87.02.txt", "credited: 2026-12-30 0.02\n")
    expect close_report(2026) == """
      Finished, to the archive (3):
        Power/2026-03-05 bill 87.02.pdf -> 2026
        Power/2026-03-05 bill 87.02.txt -> 2026
        Power/2026-03-20 payment 87.00.pdf -> 2026

      Open, carried forward (2):
        Gym/2026-12-01 bill 30.00.pdf: waits for Gym/2026-12-02 payment 30.00.pdf
        Gym/2026-12-02 payment 30.00.pdf: it may be for a payment in the archive
      """
  })
}

test "a payment that's filed again after a close pays no second bill" with scenarios {
  paths: [Str] = [
    "Gym/2025-11-01 bill #G 50.00.pdf",
    "Gym/2025-11-28 payment #G 50.00.pdf",
    "Gym/2025-12-01 bill #G 50.00.pdf",
    "Club/2025-11-01 bill #C 15.00.pdf",
    "Club/2025-11-28 payment #C 15.00.pdf",
    "Club/2025-12-01 bill #C 15.00.pdf",
    "Pool/2025-11-01 bill #P 20.00.pdf",
    "Pool/2025-11-28 payment #P 20.00.pdf",
    "Pool/2025-12-01 bill #P 20.00.pdf",
    "Water/2025-12-20 bill #W 55.00.pdf",
    "Water/2026-01-04 payment #W 55.00.pdf",
  ]

  with_papers(paths, () => {
    expect close_report(2025) == """
      Finished, to the archive (6):
        Club/2025-11-01 bill #C 15.00.pdf -> 2025
        Club/2025-11-28 payment #C 15.00.pdf -> 2025
        Gym/2025-11-01 bill #G 50.00.pdf -> 2025
        Gym/2025-11-28 payment #G 50.00.pdf -> 2025
        Pool/2025-11-01 bill #P 20.00.pdf -> 2025
        Pool/2025-11-28 payment #P 20.00.pdf -> 2025

      Shared, in the archive and here too (2):
        Water/2025-12-20 bill #W 55.00.pdf -> 2025
        Water/2026-01-04 payment #W 55.00.pdf -> 2025

      Open, carried forward (3):
        Club/2025-12-01 bill #C 15.00.pdf: 15.00 is unpaid
        Gym/2025-12-01 bill #G 50.00.pdf: 50.00 is unpaid
        Pool/2025-12-01 bill #P 20.00.pdf: 20.00 is unpaid
      """

    write_file("home/Gym/2025-11-28 payment #G 50.00.pdf", "scan")
    write_file("home/Bank/2025-11-28 payment for November 2025 #C 15.00.pdf", "scan")
    write_file("home/Pool/2025-12-02 payment #P 20.00.pdf", "scan")
    expect close_report(2025) == """
      Finished, to the archive (2):
        Pool/2025-12-01 bill #P 20.00.pdf -> 2025
        Pool/2025-12-02 payment #P 20.00.pdf -> 2025

      Shared, in the archive and here too (2):
        Water/2025-12-20 bill #W 55.00.pdf -> 2025
        Water/2026-01-04 payment #W 55.00.pdf -> 2025

      Open, carried forward (4):
        Bank/2025-11-28 payment for November 2025 #C 15.00.pdf: it may be for a payment in the archive
        Club/2025-12-01 bill #C 15.00.pdf: waits for Bank/2025-11-28 payment for November 2025 #C 15.00.pdf
        Gym/2025-11-28 payment #G 50.00.pdf: it may be for a payment in the archive
        Gym/2025-12-01 bill #G 50.00.pdf: waits for Gym/2025-11-28 payment #G 50.00.pdf
      """

    expect close_report(2026) == """
      Finished, to the archive (2):
        Water/2025-12-20 bill #W 55.00.pdf -> 2025, 2026
        Water/2026-01-04 payment #W 55.00.pdf -> 2025, 2026

      Open, carried forward (4):
        Bank/2025-11-28 payment for November 2025 #C 15.00.pdf: it may be for a payment in the archive
        Club/2025-12-01 bill #C 15.00.pdf: waits for Bank/2025-11-28 payment for November 2025 #C 15.00.pdf
        Gym/2025-11-28 payment #G 50.00.pdf: it may be for a payment in the archive
        Gym/2025-12-01 bill #G 50.00.pdf: waits for Gym/2025-11-28 payment #G 50.00.pdf
      """
  })
}

test "money that has paid a bill pays no other, however it's filed again" with scenarios {
  set_time_limit(120s)
  kind = each("payment", "credit", "receipt")
  (folder, more) = each(("Gym", ""), ("Bank", ""), ("Bank", " for 2025-11-01"))

  // A bill of two years has a copy in the archive even while it's unpaid.
  covered = each("", " 2025-11..2026-01")
  with_papers([], () => {
    for at, names in settlements {
      for name in names {
        write_file("home/Gym/2025-{name.replace("@", kind)} #{at}", "")
      }
    }

    close("2025 home old")
    expect files_in("home") == []
    for at in 0..settlements.size {
      write_file("home/Gym/2025-11-20 bill 30.00{covered} #{at}", "")
      write_file("home/{folder}/2025-11-28 {kind} 30.00{more} #{at}", "")
    }

    filed = files_in("home")
    for year in [2025, 2026] {
      report = run_command("close {year} home old").stdout
      expect report.count("it may be for a payment in the archive") == settlements.size
      expect files_in("home") == filed
    }
  })
}

test "a payment in the archive holds nothing if it paid no bill" with scenarios {
  earlier: [Str] = each(
    ["01-01 letter"],
    ["10-01 bill 30.00", "10-09 payment 30.00"],
    ["12-01 bill 9.00", "12-09 payment 9.00"],
  )
  with_papers([], () => {
    expect files_left_after([earlier, november[1..], november]) == 0
  })
}

test "a payment that paid a bill holds its copy, though one with no bill came later"
    with scenarios {
  with_papers([], () => {
    stray = "12-28 payment {each("30.00", "9.00")}"
    expect files_left_after([november, [stray], ["11-20 bill 30.00", november[1]]]) == 2
  })
}

test "a payment may come back with the bills that it paid, but with no others" with scenarios {
  october: [Str] = ["10-01 bill 30.00", "10-09 payment 30.00"]
  with_papers([], () => {
    expect files_left_after([october, november, november]) == 0
    expect files_left_after([[october[0], november[1]]]) == 2
  })
}

test "a payment for two bills is held if just one of them is back" with scenarios {
  paid: [Str] = ["10-01 bill 10.00", "11-28 payment 30.00", "11-01 bill 20.00"]
  with_papers([], () => {
    expect files_left_after([paid, [paid[0], paid[1], "11-20 bill 20.00"]]) == 3
  })
}

test "a receipt that only confirmed a payment holds its own copy, and no payment" with scenarios {
  paid: [Str] = ["11-01 bill 30.00", "11-02 payment 30.00", "11-28 receipt 30.00"]
  (kind, left) = each(("receipt", 2), ("payment", 0))
  with_papers([], () => {
    expect files_left_after([paid, ["11-20 bill 30.00", "11-28 {kind} 30.00"]]) == left
  })
}

test "a note that says kind: other clears up a payment that's filed again" with scenarios {
  with_papers([], () => {
    expect files_left_after([november, ["11-20 bill 30.00", november[1]]]) == 2
    write_file("home/2025-11-28 payment 30.00.txt", "kind: other")
    expect run_command("close 2025 home old").stdout.contains("bill 30.00: 30.00 is unpaid")
    expect files_in("home") == ["2025-11-20 bill 30.00"]
  })
}

test "a payment is found in the archive, though a close numbered it or its bill" with scenarios {
  with_papers([], () => {
    write_file("old/2025/2025-{each(november)}", "an unfinished copy")
    expect files_left_after([november, ["11-20 bill 30.00", november[1]]]) == 2
  })
}

test "a payment is found in the archive, though its copy names an earlier year too" with scenarios {
  with_papers(["2023-06-01 bill 30.00", "2023-06-09 payment 30.00"], () => {
    close()
    write_file("home/2023-06-05 bill 30.00", "")
    write_file("home/2023-06-09 payment for 2022-06-01 30.00", "")
    close()
    expect files_in("home").size == 2
  })
}

test "a bill that's paid in January leaves at the next close, whatever else the archive has"
    with scenarios {
  with_papers([], () => {
    for name in ["2025-11-01 bill", "2025-11-28 payment", "2025-12-20 bill", "2026-01-04 payment"] {
      write_file("home/Water/{name} #W 55.00", name)
    }

    other = each("", "2025-10-01 bill", "2025-12-20 bill", "2026-01-04 payment")
    write_file("old/2025/Water/{other} #W 55.00", "put here by hand")
    close("2025 home old")
    if each(false, true) { on_machine(() => io.rename("home/Water", "home/Paid")) }
    close()
    expect files_in("home") == []
  })
}

test "a refund that's filed twice stays, whether its copy is here or in the archive"
    with scenarios {
  paths: [Str] = [
    "Shop/2026-03-01 bill #9 100.00.pdf",
    "Shop/2026-03-02 payment #9 200.00.pdf",
    "Shop/2026-03-20 refund #9 50.00.pdf",
    "Bank/2026-03-20 refund #9 50.00 for February 2026.pdf",
    "Tools/2026-03-01 bill #8 100.00.pdf",
    "Tools/2026-03-02 payment #8 200.00.pdf",
    "Tools/2026-03-20 refund #8 50.00.pdf",
    "Tools/2026-03-21 refund #8 50.00.pdf",
    "Vet/2026-06-10 bill #V 30.00.pdf",
    "Vet/2026-06-12 payment #V 50.00.pdf",
    "Vet/2026-06-20 refund #V 20.00.pdf",
  ]

  filed: [Str] = [
    "2026/Vet/2026-05-01 bill #V 70.00.pdf",
    "2026/Vet/2026-05-02 payment #V 90.00.pdf",
    "2026/Vet/2026-06-20 refund #V 20.00.pdf",
  ]

  with_papers(paths, () => {
    write_files("old", filed)
    expect plan_report() == """
      Finished, to the archive (4):
        Tools/2026-03-01 bill #8 100.00.pdf -> 2026
        Tools/2026-03-02 payment #8 200.00.pdf -> 2026
        Tools/2026-03-20 refund #8 50.00.pdf -> 2026
        Tools/2026-03-21 refund #8 50.00.pdf -> 2026

      Open, carried forward (7):
        Bank/2026-03-20 refund #9 50.00 for February 2026.pdf: waits for Shop/2026-03-20 refund #9 50.00.pdf
        Shop/2026-03-01 bill #9 100.00.pdf: waits for Shop/2026-03-20 refund #9 50.00.pdf
        Shop/2026-03-02 payment #9 200.00.pdf: waits for Shop/2026-03-20 refund #9 50.00.pdf
        Shop/2026-03-20 refund #9 50.00.pdf: it has the date and amount of another, so it may be the same one filed twice
        Vet/2026-06-10 bill #V 30.00.pdf: waits for Vet/2026-06-20 refund #V 20.00.pdf
        Vet/2026-06-12 payment #V 50.00.pdf: waits for Vet/2026-06-20 refund #V 20.00.pdf
        Vet/2026-06-20 refund #V 20.00.pdf: it may be for a payment in the archive
      """
  })
}

test "a numbered paper in the archive holds money, unless its bill is still here" with scenarios {
  paths: [Str] = [
    "Gym/2026-11-20 bill 30.00.pdf",
    "Gym/2026-11-28 payment 30.00.pdf",
    "Pool/2026-11-20 bill 20.00.pdf",
    "Pool/2026-11-28 payment 20.00.pdf",
    "Club/2026-12-01 bill 15.00.pdf",
    "Club/2026-12-02 receipt 15.00.pdf",
    "Spa/2026-12-01 bill 35.00.txt | paid: 2026-12-20 30.00 | credited: 2027-01-02 5.00",
    "Spa/2026-12-20 payment 30.00.pdf",
    "Spa/2026-12-21 bill 30.00.pdf",
    "Spa/2026-12-28 payment 30.00.pdf",
  ]

  filed: [Str] = [
    "2026/Gym/2026-11-01 bill 30.00.pdf",
    "2026/Gym/2026-11-28 payment 30.00 (2).pdf",
    "2026/Pool/2026-11-28 payment 20.00.pdf",
    "2026/Club/2026-11-25 payment 15.00 (2).pdf",
    "2026/Spa/2026-12-01 bill 35.00 (2).txt | paid: 2026-12-20 30.00 | credited: 2027-01-02 5.00",
  ]

  with_papers(paths, () => {
    write_files("old", filed)
    expect plan_report() == """
      Finished, to the archive (4):
        Pool/2026-11-20 bill 20.00.pdf -> 2026
        Pool/2026-11-28 payment 20.00.pdf -> 2026
        Spa/2026-12-21 bill 30.00.pdf -> 2026
        Spa/2026-12-28 payment 30.00.pdf -> 2026

      Shared, in the archive and here too (2):
        Spa/2026-12-01 bill 35.00.txt -> 2026
        Spa/2026-12-20 payment 30.00.pdf -> 2026

      Open, carried forward (4):
        Club/2026-12-01 bill 15.00.pdf: waits for Club/2026-12-02 receipt 15.00.pdf
        Club/2026-12-02 receipt 15.00.pdf: it may be for a payment in the archive
        Gym/2026-11-20 bill 30.00.pdf: waits for Gym/2026-11-28 payment 30.00.pdf
        Gym/2026-11-28 payment 30.00.pdf: it may be for a payment in the archive
      """
  })
}
