// These tests run main to see which year folders get each paper, and which folders are made.
import file_details
import io
import server/scenarios { read_file, run_command, write_file }
import ../main { close, files_in, is_sealed_year, on_machine, with_papers }

type DrawnYear = Int where 2021 <= it <= 2027

// A bill and its payment, a lease with or without an end, or a letter.
type Drawn = paid(DrawnYear, DrawnYear) | lease(DrawnYear, DrawnYear?) | letter(DrawnYear)
type Drawer = List<Drawn> where it.size <= 3
type YearFolders = List<DrawnYear> where it.size <= 3

// Each paper of the matter, and the years that it states.
fn papers_of(number: Int, drawn: Drawn) -> List<(Text, List<Int>)> {
  match drawn {
    :paid(a, b) => [
      ("Gas/{min(a, b)}-03-01 bill #{number} 5.00", [min(a, b)]),
      ("Bank/{max(a, b)}-03-09 payment #{number} 5.00", [max(a, b)]),
    ]
    :lease(a, some(b)) => [("Flat {number}/lease {min(a, b)}-03..{max(a, b)}-06", [a, b])]
    :lease(year, none) => [("Flat {number}/{year}-03 lease", [year])]
    :letter(year) => [("Post {number}/{year}-03 letter", [year])]
  }
}

test "a bill that's carried forward and then paid ends up in both years" with scenarios {
  with_papers(["2025-11 bill #1 5.00", "2025-11 letter"], () => {
    close("2025 home old")
    write_file("home/2026-02 payment #1 5.00", "paid")
    close()
    expect files_in("home") == []
    expect files_in("old") == [
      "2025/2025-11 bill #1 5.00",
      "2025/2025-11 letter",
      "2025/2026-02 payment #1 5.00",
      "2026/2025-11 bill #1 5.00",
      "2026/2026-02 payment #1 5.00",
    ]
  })
}

test "a close files each matter under those of its years that have a folder" (
  drawer: Drawer,
  closed: YearFolders,
) with scenarios {
  set_time_limit(120s)
  matters = List.filled_by(drawer.size, at => papers_of(at, drawer[at]))
  var folders = closed.map(year => Int(year)) + [2026]
  for matter in matters { folders.extend(matter.flat_map(((_, years)) => years)) }

  var at_home: List<Text> = ["undated"], filed = List<Text>()
  for at, matter in matters {
    stated = matter.flat_map(((_, years)) => years).sorted()
    last = if drawer[at] is :lease(_, none) { 9999 } else { stated[stated.size - 1] }
    for (path, _) in matter {
      if last > 2026 { at_home.push(path) }
      for year in stated[0]..=min(last, 2026) {
        if folders.has(year) { filed.push("{year}/{path}") }
      }
    }
  }

  with_papers(["undated"], () => {
    for (path, _) in matters.flat_map(matter => matter) { write_file("home/{path}", path) }
    for year in closed { on_machine(() => io.make_folders("old/{year}")) }
    for _ in 0..2 {
      close()
      expect files_in("home") == at_home.sorted() and files_in("old") == filed.sorted()
    }

    for path in filed {
      expect read_file("old/{path}") == path[5..] and is_sealed_year(path[..4])
    }
  })
}

test "only a folder that's named for a year is a year in between" with scenarios {
  with_papers(["2020-05 lease"], () => {
    for path in ["2021", "2022 photos/a", "2023/a"] { write_file("old/{path}", "") }
    close()
    expect files_in("old").filter(path => path.ends_with("lease")).map(path => path[..4])
      == ["2020", "2023", "2026"]
  })
}

test "a close makes read-only whatever was already in a year that it files into" with scenarios {
  with_papers(["2026-01 letter"], () => {
    write_file("old/2026/Put here by hand/scan", "")
    close()
    expect is_sealed_year("2026")
  })
}

test "a scan and its note get one number in the archive" with scenarios {
  filed = [
    ("scan", "one", "date: 2026-03-01"),
    ("scan (2)", "two", "date: 2026-03-01"),
    ("scan (3)", "three", "date: 2026-04-01"),
  ]

  with_papers([], () => {
    for at, (name, scan, note) in filed {
      write_file("home/Scans/scan.pdf", scan)
      write_file("home/Scans/scan.txt", note)
      close()
      expect read_file("old/2026/Scans/{name}.pdf") == scan
      expect read_file("old/2026/Scans/{name}.txt") == note
      expect files_in("home") == [] and files_in("old").size == 2 * (at + 1)
    }
  })
}

test "the archive may be inside the everyday folder, or around it" with scenarios {
  with_papers(["now/2026-01 a"], () => {
    close("2026 home/now home")
    write_file("home/now/2026-01 b", "")
    close("2026 home/now home/now/old")
    close("2026 home/now home/now/old")
    expect files_in("home") == ["2026/2026-01 a", "now/old/2026/2026-01 b"]
  })
}

test "the everyday folders stay, and each one named 2026 gets a 2027" with scenarios {
  with_papers(
    ["2026/2026-01 a", "Taxes/2026/return 2026", "Car/2026/b", "Car/2027", "x2026/c"],
    () => {
      on_machine(() => file_details.chmod("home/Taxes/2026", 0o750))
      expect run_command("close 2026 home old").stdout
        .contains("New folders for 2027 (2):\n  2027/\n  Taxes/2027/\n")

      expect on_machine(() => io.list_names("home/Taxes")) == ["2026", "2027"]
      expect on_machine(() => file_details.metadata("home/Taxes/2027", false)?.mode) == 0o750
    },
  )
}
