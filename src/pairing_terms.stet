// The terms of the claims on pairing. They're written from NOTES.md, and share no code with it.
import ./papers { Paper }
import ./verdicts { Matter }

// The paper without what pairing may add to it: another kind to count as, and a cause to stay.
pub spec fn as_read(paper: Paper) -> Paper {
  is_added = paper.hold is some(:contested | :twin | :no_bill | :like_open_bill | :explains_rest)
  Paper {
    ..paper,
    kind: paper.read_as else paper.kind,
    read_as: none,
    hold: if is_added { none } else { paper.hold },
  }
}

// How many of these were read as this paper.
pub spec fn times(papers: [Paper], found: Paper) -> Int {
  papers.count(paper => as_read(paper) == found)
}

pub spec fn times_in(matters: [Matter], found: Paper) -> Int {
  matters.sum(matter => times(matter.papers, found))
}

pub spec fn times_among(groups: [List<Paper>], found: Paper) -> Int {
  groups.sum(group => times(group, found))
}

pub spec fn are_same(papers: [Paper], before: [Paper]) -> Bool {
  every found: Paper { times(papers, found) == times(before, found) }
}

// Each paper is as it was, unless it has been given a cause to stay.
pub spec fn only_held(papers: [Paper], before: [Paper]) -> Bool {
  papers.size == before.size and every at in 0..papers.size { is_only_held(papers[at], before[at]) }
}

pub spec fn is_only_held(paper: Paper, before: Paper) -> Bool {
  paper == Paper { ..before, hold: before.hold else paper.hold }
    and as_read(paper) == as_read(before)
}

pub proof fn pointwise(papers: [Paper], before: [Paper]) {
  require papers.size == before.size
  require every at in 0..papers.size { as_read(papers[at]) == as_read(before[at]) }
  claim are_same(papers, before)
}
