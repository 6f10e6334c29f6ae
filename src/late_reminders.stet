// A reminder can cross its payment in the post. One that comes well after is asking for money
// that's still owed, most likely on a bill of the same amount that was never filed.
part of matters

const days_to_cross_in_the_post = 14

// When the latest bill of each account and amount was settled. None stands for any amount.
type Settled = Map<(Account?, Cents?), Date>

// A reminder's matter mustn't be listed before that of the bill that it repeats.
fn with_late_reminders_held(take matters: List<Matter>) -> List<Matter> {
  proved require reminders_repeat_bills(matters)
  claim every found: Paper { times_in(result, found) == times_in(old matters, found) }
  claim every all: List<Paper> {
    (if are_well_paired(old matters, all) { are_well_paired(result, all) })
      and (if are_fairly_placed(old matters, all) { are_fairly_placed(result, all) })
  }

  claim reminders_repeat_bills(result)
  claim result.size == (old matters).size
    and every at, matter in result { only_held(matter.papers, (old matters)[at].papers) }

  var settled: Settled = Map()
  for edit matter in matters {
    note_bills(edit settled, matter)
    if matter.standing is :finished(_)
        and matter.papers.find_where(paper => is_late(paper, settled)) is some(at) {
      matter = held_back(matter, at, :late_reminder)
    }
  }

  proof held_matters_repeat_bills(matters, old matters)
  matters
}

fn note_bills(edit settled: Settled, matter: Matter) {
  settled_on = if matter.standing is :finished(_) {
    matter.papers.filter(paper => verdicts.counts(paper)).map(paper => last_counted_on(paper)).max()
  } else {
    none
  }

  for bill in matter.papers {
    if bill.kind is not :bill { continue }
    for cents in [bill.amount?.cents, none] {
      key = (account_of(bill), cents)
      if settled_on is some(day) { settled[key] = day } else { _ = settled.swap_remove(key) }
    }
  }
}

fn last_counted_on(paper: Paper) -> Date {
  var last = place_in_time(paper)
  for line in paper.lines { last = max(last, line.day) }
  last
}

fn is_late(paper: Paper, settled: Settled) -> Bool {
  paper.read_as == :reminder
    and settled.get((account_of(paper), paper.amount?.cents)) is some(day)
    and time.days_between(day, place_in_time(paper)) > days_to_cross_in_the_post
}
