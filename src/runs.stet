// Divides the papers of one account into runs, each of which is judged as a matter.
part of matters

const days_to_issue_a_bill = 7

// Divides an account that has a bill into matters, so that one unpaid month doesn't hold back the
// paid ones before it.
fn settle(take members: List<Paper>, bounces: Bounces) -> List<List<Paper>> {
  proved require members.size > 0 and are_unpaired(members) and in_one_account(members)
  claim every found: Paper { times_among(result, found) == times(old members, found) }
  claim every run in result { is_well_paired(run, old members) }
  claim runs_repeat_bills(result)
  claim every run in result { bounced_are_held(run, bounces) }
  claim every run in result {
    is_run_of(run, old members) and includes_all(old members, run) and in_one_account(run)
  }

  count_echoes(edit members)
  spec echoed = members
  count_noted(edit members)
  proof noted_are_counted(members, echoed, old members)
  are_clear = members.all(paper => is_clear(paper))
  spec unheld = members
  hold_bounced(edit members, bounces)
  proof held_in_one_account(members, unheld)
  spec doubted = members
  hold_twins(edit members)
  proof held_in_one_account(members, doubted)
  proof bounced_stay_held(members, doubted, bounces)
  spec twinned = members
  hold_early_reminders(edit members)
  proof bounced_stay_held(members, twinned, bounces)
  prove are_counted(members, old members)
  spec counted = members
  proof same_include(counted, old members)
  proof same_include(old members, counted)
  prove in_one_account(counted)
  proof lines_among_more(old members, counted)
  prove has_counted_bill(counted) or none_are_noted(counted)
  prove is_run_of(counted, counted)
  runs: List<List<Paper>> = if not are_clear or is_one_invoice(members) {
    [members]
  } else {
    in_runs_with_noted(members)
  }

  prove every run in runs { is_run_of(run, old members) } by {
    run_of_same(run, counted, old members)
  }

  prove every run in runs { in_one_account(run) } by { some_in_one_account(run, counted) }

  // This step keeps the proof quick.
  prove every run in runs { is_well_paired(run, old members) } by {
    held_stay_paired(run, counted, old members)
  }

  prove every run in runs { bounced_are_held(run, bounces) } by {
    bounced_stay_held(run, counted, bounces)
  }

  runs
}

// Any other paper keeps its whole account open. These holds only keep the paper's own matter.
fn is_clear(paper: Paper) -> Bool {
  paper.period is not none
    and paper.hold is none | some(:kept | :bounced | :twin | :no_bill | :already_counted)
    and not paper.is_unclear
    and (paper.amount is not none or not verdicts.counts(paper))
}

// Puts an account that's all dated and clear in order, and divides it.
fn in_runs(take members: List<Paper>) -> List<List<Paper>> {
  proved require members.size > 0
    and in_one_account(members)
    and every paper in members { is_ranked(paper) }
  proved require repeat_bills(members) and none_are_noted(members)
  claim runs_repeat_bills(result)
  claim every run in result { is_run_of(run, old members) }
  claim every found: Paper { times_among(result, found) == times(old members, found) }
  claim every run in result {
    every paper in run {
      any before in old members { is_only_held(paper, before) }
    }
  }

  members.sort_by(paper => turn_in_day(paper))
  members.sort_by(paper => (place_in_time(paper), paper.kind is not :bill))
  prove are_in_order(members)
  prove every paper in members { (old members).has(paper) }
  proof sorted_repeat_bills(members, old members)
  spec unheld = members
  hold_before_first_bill(edit members)
  proof held_repeat_bills(members, unheld)
  prove every paper in members {
    any before in old members { is_only_held(paper, before) }
  }

  spec sorted = members
  proof same_include(sorted, old members)
  proof same_include(old members, sorted)
  runs = split_at_bills(members)
  proof split_repeat_bills(runs, sorted)
  prove every run in runs { is_run_of(run, old members) } by {
    run_of_same(run, sorted, old members)
  }

  runs
}

// A bill that its lines settle can end a run, so it mustn't matter how a day's bills are listed.
fn turn_in_day(paper: Paper) -> List<Text> {
  if paper.lines.is_empty() { [] } else { paper.files }
}

fn count_echoes(edit members: [Paper]) {
  proved require are_unpaired(members) and in_one_account(members)
  claim are_same(members, old members) and are_counted(members, old members)
  claim in_one_account(members) and none_are_noted(members)

  members.sort_by(paper => turn_to_count(paper))
  count_reminders(edit members)
  count_receipts(edit members)
  proof same_include(members, old members)
}

// Bills come first. Of reminders for one amount the earliest is the bill, however they're listed.
fn turn_to_count(paper: Paper) -> (Int, Int, Bool, List<Text>) {
  match paper.kind {
    :bill => (0, 0, false, [])
    :reminder if paper.possible_days() is some(days) =>
      (2, days.first.day_number(), paper.amount is none, paper.files)
    else => (1, 0, false, [])
  }
}

// A reminder for the amount of a bill only repeats it. Any other is a bill, though two are one.
fn count_reminders(edit members: [Paper]) {
  proved require are_unpaired(members)
  claim are_same(members, old members)
  claim every at, before in old members {
    if before.kind == :reminder {
      members[at] == Paper { ..before, read_as: :reminder, kind: members[at].kind }
        and members[at].kind is :bill | :other
    } else {
      members[at] == before
    }
  }

  var billed = amounts_of(members, :bill)
  for edit paper in members {
    if paper.kind is not :reminder { continue }
    paper.count_as(if repeats(paper, billed) { :other } else { :bill })
    billed.add(paper.amount?.cents)
  }

  proof pointwise(members, old members)
}

// A receipt for the amount of a payment only confirms it. Any other is a payment, and two are two.
fn count_receipts(edit members: [Paper]) {
  proved require every paper in members {
    if paper.kind == :receipt { paper.read_as is none }
  }

  claim are_same(members, old members)
  claim every at, before in old members {
    if before.kind == :receipt {
      is_echo = has_amount_of(old members, :payment, before)
      members[at]
        == Paper { ..before, read_as: :receipt, kind: if is_echo { :other } else { :payment } }
    } else {
      members[at] == before
    }
  }

  paid = amounts_of(members, :payment)
  for edit paper in members {
    if paper.kind is :receipt {
      paper.count_as(if repeats(paper, paid) { :other } else { :payment })
    }
  }
}

fn amounts_of(members: [Paper], kind: Kind) -> Set<Cents?> {
  claim every paper: Paper {
    repeats(paper, result) == has_amount_of(members, kind, paper)
  }

  Set.of(members.filter(paper => paper.kind == kind).map(paper => paper.amount?.cents))
}

// One that gives no amount repeats any.
fn repeats(paper: Paper, amounts: Set<Cents?>) -> Bool {
  amounts.has(paper.amount?.cents) or (paper.amount is none and not amounts.is_empty())
}

// A reminder can't repeat a bill that's issued well after it, so its own bill was never filed.
fn hold_early_reminders(edit members: [Paper]) {
  proved require in_one_account(members)
  claim only_held(members, old members) and are_same(members, old members)
  claim repeat_bills(members)

  if not members.any(paper => paper.read_as == :reminder) { return }
  billed = first_billed(members)
  for edit paper in members {
    if paper.read_as == :reminder and is_too_early(paper, billed) { paper.add_hold(:no_bill) }
  }

  prove every at, paper in members {
    if is_passed_over(paper) { has_bill_for(old members, (old members)[at]) }
  }

  proof pointwise(members, old members)
}

fn is_too_early(reminder: Paper, billed: Map<Cents?, Date>) -> Bool {
  day = billed.get(reminder.amount?.cents) else return reminder.period is not none
  is_well_before(reminder, day)
}

fn is_well_before(reminder: Paper, billed_on: Date) -> Bool {
  reminder.period is some(sent) and time.days_between(sent.last, billed_on) > days_to_issue_a_bill
}

// The day on which each amount was first billed. None stands for any amount.
fn first_billed(members: [Paper]) -> Map<Cents?, Date> {
  claim every cents, day in result {
    any bill in members {
      bill.kind == :bill
        and billed_on(bill) == day
        and (cents is none or cents == bill.amount?.cents)
    }
  }

  var billed = Map<Cents?, Date>()
  for paper in members {
    invariant every cents, day in billed {
      any bill in members {
        bill.kind == :bill
          and billed_on(bill) == day
          and (cents is none or cents == bill.amount?.cents)
      }
    }

    (:bill, some(days)) = (paper.kind, paper.possible_days()) else continue
    keep_earlier(edit billed, paper.amount?.cents, days.first)
    keep_earlier(edit billed, none, days.first)
  }

  billed
}

fn keep_earlier(edit days: Map<Cents?, Date>, cents: Cents?, day: Date) {
  days[cents] = min(day, days.get(cents) else day)
}

// A reference that only one bill has is an invoice's, and a deposit may come before that bill. But
// the full amount, paid well before, may be for an earlier bill of the same account.
fn is_one_invoice(members: [Paper]) -> Bool {
  [bill] = members.filter(paper => paper.kind is :bill) else return false
  not bill.references.is_empty() and not members.any(paper => {
    paper.kind is :payment
      and paper.amount?.cents == bill.amount?.cents
      and time.days_between(place_in_time(paper), place_in_time(bill)) > days_to_issue_a_bill
  })
}

// A payment that only gives its month comes after that month's bill. A letter's due date doesn't
// move it on to a later bill, and the year that a bill is for doesn't move it back.
fn place_in_time(paper: Paper) -> Date {
  span = paper.span else panic("a clear paper has a date")
  if paper.kind is :bill { paper.own_day else span.first } else { span.last }
}

fn hold_before_first_bill(edit members: [Paper]) {
  claim only_held(members, old members) and are_same(members, old members)

  for edit paper in members {
    if paper.kind is :bill { break }
    if verdicts.counts(paper) { paper.add_hold(:no_bill) }
  }
}

// `members` are in order of date. A bill starts a new run unless an earlier one is still unpaid. So
// an extra payment never pays for a later bill, since it may be for one that wasn't filed.
fn split_at_bills(take members: List<Paper>) -> List<List<Paper>> {
  proved require members.size > 0 and in_one_account(members) and are_in_order(members)
  proved require none_are_noted(members) and every paper in members { is_ranked(paper) }
  claim every paper in old members {
    any run in result { run.has(paper) }
  }

  claim every run in result { is_run_of(run, old members) }
  claim every found: Paper { times_among(result, found) == times(old members, found) }
  claim every run in result {
    every paper in run { (old members).has(paper) }
  }

  var runs = List<List<Paper>>(), run = List<Paper>(), owed: i128 = 0, is_billed = false
  for at, paper in take members {
    invariant every found: Paper {
      times_among(runs, found) + times(run, found) == times((old members)[..at], found)
    }

    invariant run.size <= at
      and run == (old members)[at - run.size..at]
      and (at == 0 or run.size > 0)
    invariant every one in (old members)[..at] {
      run.has(one) or any done in runs { done.has(one) }
    }

    if paper.kind is :bill and not (is_billed and owed > 0) {
      if not run.is_empty() {
        proof slice_is_run(old members, at - run.size, at)
        runs.push(replace(edit run, []))
      }

      (owed, is_billed) = (0, true)
    }

    owed += verdicts.owed_by(paper)
    run.push(paper)
  }

  proof slice_is_run(old members, (old members).size - run.size, (old members).size)
  runs.push(run)
  runs
}
