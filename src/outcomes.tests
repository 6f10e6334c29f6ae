// Tells what a close takes from some matters, for the tests of matters and of remainders. Each
// gives its own matters, since remainders keeps some that pairing alone would let go.
import time { Year }
import ./papers { Paper }
import ./piles { names }
import ./verdicts { Matter }

pub fn files_taken(paired: [Matter], year: Year = 2026) -> List<Text> {
  names(paired.filter(matter => matter.leaves(year)).flat_map(matter => matter.papers))
}

// The papers that stay here, as they were before pairing and in the order that they had.
pub fn papers_left(all: [Paper], paired: [Matter]) -> List<Paper> {
  taken = Set.of(files_taken(paired))
  all.filter(one => not taken.has(one.files[0]))
}

// For each paper in turn, whether it's taken (+) or left (-).
pub fn signs(all: [Paper], paired: [Matter]) -> Text {
  left = papers_left(all, paired)
  all.map(one => if left.has(one) { "-" } else { "+" }).join("")
}
