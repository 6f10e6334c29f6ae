// The terms of the claims on pairing. They're written from NOTES.md, and share no code with it.
import ./kinds { Kind }
import ./matters { Account }
import ./papers { Paper }
import ./verdicts { Matter }

// The paper without what pairing may add to it: another kind to count as, and a cause to stay.
pub spec fn as_read(paper: Paper) -> Paper {
  is_added = paper.hold is some(:contested | :twin | :no_bill | :like_open_bill | :explains_rest)
  Paper {
    ..paper,
    kind: paper.read_as else paper.kind,
    read_as: none,
    hold: if is_added { none } else { paper.hold },
  }
}

// How many of these were read as this paper.
pub spec fn times(papers: [Paper], found: Paper) -> Int {
  papers.count(paper => as_read(paper) == found)
}

pub spec fn times_in(matters: [Matter], found: Paper) -> Int {
  matters.sum(matter => times(matter.papers, found))
}

pub spec fn times_among(groups: [List<Paper>], found: Paper) -> Int {
  groups.sum(group => times(group, found))
}

pub spec fn are_same(papers: [Paper], before: [Paper]) -> Bool {
  every found: Paper { times(papers, found) == times(before, found) }
}

// Each paper is as it was, unless it has been given a cause to stay.
pub spec fn only_held(papers: [Paper], before: [Paper]) -> Bool {
  papers.size == before.size and every at in 0..papers.size { is_only_held(papers[at], before[at]) }
}

pub spec fn is_only_held(paper: Paper, before: Paper) -> Bool {
  paper == Paper { ..before, hold: before.hold else paper.hold }
    and as_read(paper) == as_read(before)
}

pub spec fn includes(papers: [Paper], paper: Paper) -> Bool {
  any other in papers { as_read(other) == as_read(paper) }
}

pub spec fn includes_all(papers: [Paper], some_of: [Paper]) -> Bool {
  every paper in some_of { includes(papers, paper) }
}

pub spec fn are_unpaired(papers: [Paper]) -> Bool {
  every paper in papers { paper.read_as is none }
}

// Papers of money are of one account if they have the same reference, or else folder and title.
pub spec fn account(paper: Paper) -> Account? {
  kind = as_read(paper).kind
  if kind == :policy { return none }
  if paper.references.size > 0 { return :reference(paper.references[0]) }
  if kind != :other or paper.is_unclear { :title(paper.place, paper.title) } else { none }
}

pub spec fn in_one_account(papers: [Paper]) -> Bool {
  every paper in papers {
    account(paper) is not none and account(paper) == account(papers[0])
  }
}

pub spec fn has_amount_of(papers: [Paper], kind: Kind, echo: Paper) -> Bool {
  any paper in papers {
    paper.kind == kind and (echo.amount is none or echo.amount?.cents == paper.amount?.cents)
  }
}

// Whether the second is a payment that the receipt could be for.
pub spec fn confirms(receipt: Paper, paper: Paper) -> Bool {
  as_read(paper).kind == :payment
    and account(paper) == account(receipt)
    and (receipt.amount is none or receipt.amount?.cents == paper.amount?.cents)
}

// Only a reminder or a receipt counts as another kind. A receipt is passed over only if there's a
// payment for it to confirm, and never counts beside one.
pub spec fn counts_fairly(paper: Paper, beside: [Paper], all: [Paper]) -> Bool {
  match (paper.read_as, paper.kind) {
    (none, kind) => kind != :reminder
    (some(:reminder), :bill | :other) => true
    (some(:receipt), :other) => any other in all { confirms(paper, other) }
    (some(:receipt), :payment) => every other in beside { not confirms(paper, other) }
    else => false
  }
}

pub spec fn are_counted(papers: [Paper], all: [Paper]) -> Bool {
  every paper in papers { paper.kind != :receipt and counts_fairly(paper, all, all) }
}

pub spec fn have_no_bill(papers: [Paper]) -> Bool {
  every paper in papers {
    paper.read_as is none and paper.kind is not :bill | :reminder
  }
}

// What holds of the papers of each matter that's made from `all`.
pub spec fn is_well_paired(papers: [Paper], all: [Paper]) -> Bool {
  (papers.size == 1 or in_one_account(papers))
    and every paper in papers { counts_fairly(paper, papers, all) }
    and (have_no_bill(papers) or every paper in papers { paper.kind != :receipt })
}

pub spec fn are_well_paired(matters: [Matter], all: [Paper]) -> Bool {
  every matter in matters { is_well_paired(matter.papers, all) }
}

pub proof fn same_include(papers: [Paper], before: [Paper]) {
  require every found: Paper { times(papers, found) <= times(before, found) }
  claim includes_all(before, papers)

  prove every paper in papers { includes(before, paper) } by {
    prove times(papers, as_read(paper)) > 0
  }
}

pub proof fn paired_among_more(matters: [Matter], some_of: [Paper], all: [Paper]) {
  require are_well_paired(matters, some_of), includes_all(all, some_of)
  claim are_well_paired(matters, all)
}

pub proof fn pointwise(papers: [Paper], before: [Paper]) {
  require papers.size == before.size
  require every at in 0..papers.size { as_read(papers[at]) == as_read(before[at]) }
  claim are_same(papers, before)
}
