import random
import ./outcomes { papers_left }
import ./piles
import ./samples { noted, paper }

type Soon = Int where 0 <= it <= 40

data Dealing { is_credit: Bool, cents: Small, on: Soon }

fn dealings(edit rng: random.Rng) -> List<Dealing> {
  List.filled_by(rng.below(8), _ => Dealing {
    is_credit: rng.below(4) == 0,
    cents: 1 + rng.below(2),
    on: rng.below(41),
  })
}

// NOTES.md's rule on which papers a line takes, worked out by trying every pair. Returns the line
// that each paper is the same money as.
fn lines_by_model(lines: [Dealing], filed: [Dealing], receipts_from: Int) -> List<Int?> {
  var pairs = List<(Int, Int, Int, Int, Int)>()
  for l, line in lines {
    for f, one in filed {
      distance = (line.on - one.on).abs()
      if line.is_credit == one.is_credit and line.cents == one.cents and distance <= 14 {
        pairs.push((distance, line.on, one.on, l, f))
      }
    }
  }

  var found: List<Int?> = filed.map(_ => none), full = Set<Int>()
  for (_, _, _, l, f) in pairs.sorted() {
    if found[f] is not none or (f < receipts_from and full.has(l)) { continue }
    found[f] = l
    if f < receipts_from { full.add(l) }
  }

  found
}

// What an account of bills, payments and credits owes, if a paper for a line counts for nothing.
fn owed_in(all: [Paper]) -> Int {
  paired = gather(copy all).flat_map(matter => matter.papers)
  all.sum(one => {
    cents = one.amount?.cents else 0
    is_noted = paired.any(other => other.files == one.files and other.noted_on is not none)
    if one.kind is :bill {
      cents - one.lines.sum(line => line.amount.cents)
    } else if is_noted {
      0
    } else {
      -cents
    }
  })
}

test "a line pays its own bill and no other, whatever its date" {
  paid = "{bill} | paid: {each("2025-06-01", "2026-03-09", "2026-04-09")}"
  expect taken([paid, "2026-04-01 bill #A1 80.00"]) == "+-"
  expect taken(["{bill} | paid: 2026-06-01 30.00", "2026-03-09 payment #A1 50.00"]) == "++"
}

test "a paper is the same money as a line just if it's of its kind and within 14 days" {
  (label, kind, lag) = (
    each("paid", "credited"),
    each("payment", "receipt", "credit"),
    each(-15, -14, -1, 0, 1, 14, 15),
  )

  paths: List<Text> = [
    "{day(10)} gas bill 5.00 | {label}: {day(100)}",
    "{day(50)} gas bill 5.00",
    "{day(100 + lag)} gas {kind} 5.00",
  ]

  is_same = (label == "credited") == (kind == "credit") and lag.abs() <= 14
  expect taken(paths.map(path => path[..])) == if is_same { "+-+" } else { "+++" }
}

test "a line takes a payment of its month, or from before its bill, but none of another currency" {
  expect taken([noted_bill, next_bill, "2026-04 payment #A1 80.00"]) == "+-+"
  expect taken(["{bill} | paid: 2026-01-05", "2026-01-06 payment #A1 80.00"]) == "++"
  expect taken(["{noted_bill} $80", next_bill, "2026-04-09 payment #A1 €80"]) == "+++"
}

test "a line takes any receipts, but only the closest payment" {
  receipts = ["2026-04-10 receipt #A1 80.00", "Bank/2026-04-10 receipt #A1 80.00"]
  expect taken([noted_bill, next_bill, receipts[0], receipts[1]]) == "+-++"

  (earlier, later) = ("2026-04-07 payment #A1 80.00", "2026-04-{each(11, 12)} payment #A1 80.00")
  larger = "2026-04-01 bill #A1 90.00"
  expect taken([noted_bill, larger, later, earlier]) == "+--+"
  expect taken([noted_bill, larger, "2026-04-10 payment #A1 80.00", earlier]) == "+-+-"
}

test "a receipt that's too far from a line still confirms the line's payment" {
  paid = ["2026-04-23 payment #A1 80.00", "2026-04-24 receipt #A1 80.00"]
  expect taken([noted_bill, next_bill, paid[0], paid[1]]) == "+-+-"
}

test "papers go with the lines that trying every pair finds" (seed: u32) {
  var rng = random.new(seed)
  (lines, paid, confirmed) = (dealings(edit rng), dealings(edit rng), dealings(edit rng))
  filed = paid + confirmed.filter(one => not one.is_credit)
  bills = List.filled_by(lines.size, at => {
    label = if lines[at].is_credit { "credited" } else { "paid" }
    noted("{day(5 * at)} bill #A 0.0{lines[at].cents} | {label}: {day(lines[at].on)}")
  })

  others = List.filled_by(filed.size, at => {
    kind = if at >= paid.size {
      "receipt"
    } else if filed[at].is_credit {
      "credit"
    } else {
      "payment"
    }

    paper("{at.zero_pad(2)}/{day(filed[at].on)} {kind} #A 0.0{filed[at].cents}")
  })

  paired = gather((bills + others).reversed())
  for at, line in lines_by_model(lines, filed, paid.size) {
    for matter in paired {
      found = matter.papers.first_where(one => one.files == others[at].files) else continue
      expect found.noted_on == line.map(number => bills[number].files)
      if line is some(number) {
        expect found.kind == :other and matter.papers.any(one => one.files == bills[number].files)
      }
    }
  }
}

test "filing the paper for a line lets no more bills leave" (seed: u32) {
  for pile in piles.from_seed(seed) {
    all = pile.papers().filter(one => one.kind is not :receipt)
    asked = all.first_where(one => not one.lines.is_empty()) else continue
    line = asked.lines[0]
    if all.any(one => one.kind == line.kind and one.amount == line.amount) { continue }
    about = "{asked.title} {asked.references.map(reference => "#{reference}").join("")}"
    kind = if line.kind is :payment { each("payment", "receipt") } else { "credit" }
    filed = paper("{line.day} {about} {kind} {money.text(line.amount.cents)}")
    left = left_by_pairing(all + [filed])
    expect left_by_pairing(all).all(one => one.kind is not :bill or left.has(one))
  }
}

test "what's left of an account after a close owes what the whole of it did" (seed: u32) {
  for pile in piles.from_seed(seed) {
    all = pile.papers().filter(one => one.title == "gas" and one.kind is :bill | :payment | :credit)
    with_bills = gather(copy all).filter(matter => has_bill(matter.papers))
    expect owed_in(papers_left(all, with_bills)) == owed_in(all)
  }
}
