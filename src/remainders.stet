// The next close pairs anew what this one leaves behind, and knows only some of the archive's
// money. So a receipt could count once the payment that it confirms had gone, or a stray payment
// pass for the last bill's deposit. This tries the next close ahead of time, and keeps an account
// whole if it would be judged differently. It also keeps each matter that has a skipped paper, and
// whatever that will need.
import time { Year }
import ./matters {
  Account, FiledMoney, account_of, held_matters_repeat_bills, reminders_repeat_bills,
  are_well_paired, are_fairly_placed, doubts_are_held, times, times_in,
}
import ./papers { Hold, Paper }
import ./skips { Skipped }
import ./verdicts { Matter }

// Pairs the papers for a close of this year.
pub fn gather(
  take all: List<Paper>,
  year: Year,
  filed: FiledMoney = FiledMoney {},
  skipped: Skipped = Skipped {},
) -> List<Matter> {
  claim every found: Paper { times_in(result, found) == times(old all, found) }
  claim are_well_paired(result, old all) and are_fairly_placed(result, old all)
  claim reminders_repeat_bills(result)
  claim doubts_are_held(result, old all, filed)
  claim every matter in result { waits_if_skipped(matter, skipped) }

  var paired = matters.gather(all, filed)
  spec before = paired
  causes = causes_to_stay(paired, year, filed, skipped)
  for edit matter in paired {
    if matter.standing is :open(_) { continue }
    if matter.papers.find_where(paper => skipped.has_paper(paper)) is some(at) {
      matter = matters.held_back(matter, at, :skipped)
    } else if matter.leaves(year)
        and causes.first_where(cause => cause.keeps(matter.papers[0])) is some(cause) {
      matter = matters.held_back(matter, 0, cause.hold)
    }
  }

  proof held_matters_repeat_bills(paired, before)
  proof matters.doubts_stay_held(paired, before, old all, filed)
  paired
}

pub spec fn waits_if_skipped(matter: Matter, skipped: Skipped) -> Bool {
  matter.standing is :open(_) or every paper in matter.papers { not skipped.has_paper(paper) }
}

// A reason to keep matters that would otherwise leave. A policy has no account, so it's known by
// its reference.
type Cause { hold: Hold, accounts: Set<Account>, policies: Set<Text> = Set() }
  where hold.is_from_pairing

fn Cause.keeps(self, paper: Paper) -> Bool {
  if account_of(paper) is some(account) { return @accounts.has(account) }
  paper.references.any(reference => @policies.has(reference))
}

// The report gives the first of these that applies. The first two often change a debt as well, so
// that comes last, as it says the least.
fn causes_to_stay(
  paired: [Matter],
  year: Year,
  filed: FiledMoney,
  skipped: Skipped,
) -> List<Cause> {
  plain = Remainder.after(paired, year, filed, Skipped {})

  // The archive is as it is now. With what this close takes, it would hold a late receipt, and so
  // hide that the receipt had come to settle another bill.
  settling = rest_would_settle(paired, matters.gather(copy plain.papers, filed), year)
  var changing = debt_would_change(paired, plain.paired())
  if skipped.folders.is_empty() { return [settling, changing] }

  // What a plain close keeps still stays, since skipping mustn't let more leave.
  next = Remainder.after(paired, year, filed, skipped).paired()
  changing.accounts.add_all(debt_would_change(paired, next).accounts)
  [settling, needed_by_skipped(paired, next, year, skipped), changing]
}

// What the next close would find, if this one took all that it could.
type Remainder { papers: List<Paper>, archive: FiledMoney }

fn Remainder.after(paired: [Matter], year: Year, filed: FiledMoney, skipped: Skipped) -> Remainder {
  var rest = Remainder { papers: [], archive: filed }
  for matter in paired {
    is_gone = is_taken(matter, year, skipped)
    for paper in matter.papers {
      if is_gone { rest.archive.add(paper.unpaired()) } else { rest.papers.push(paper.unpaired()) }
    }
  }

  rest
}

fn Remainder.paired(take self) -> List<Matter> { matters.gather(take @papers, @archive) }

fn is_taken(matter: Matter, year: Year, skipped: Skipped) -> Bool {
  matter.leaves(year) and not matter.papers.any(paper => skipped.has_paper(paper))
}

// Keeps the accounts in which something that stays now would leave next time, or something that's
// open would be settled. That may change no debt, as when a held payment would lose its cause.
fn rest_would_settle(paired: [Matter], next: [Matter], year: Year) -> Cause {
  var open = Set<List<Text>>()
  for matter in paired {
    if matter.standing is :open(_) { open.extend(matter.papers.map(paper => paper.files)) }
  }

  var accounts = Set<Account>()
  for matter in next {
    is_settled = matter.leaves(year)
      or (matter.standing is not :open(_) and matter.papers.any(paper => open.has(paper.files)))
    if is_settled and account_of(matter.papers[0]) is some(account) { accounts.add(account) }
  }

  Cause { hold: :rest_would_settle, accounts }
}

// Keeps the accounts that would owe another amount next time, even if nothing in them settled.
fn debt_would_change(paired: [Matter], next: [Matter]) -> Cause {
  (before, after) = (debts_in(paired), debts_in(next))
  changed =
    (before.keys() + after.keys()).filter(account => before.get(account) != after.get(account))
  Cause { hold: :debt_would_change, accounts: Set.of(changed) }
}

// What's overpaid on one bill doesn't pay another, so the two are kept apart.
type Debt { unpaid: i128 = 0, overpaid: i128 = 0 }

fn debts_in(paired: [Matter]) -> Map<Account, Debt> {
  var debts = Map<Account, Debt>()
  for matter in paired {
    owed = verdicts.balance(matter.papers)
    if owed == 0 or not matter.papers.any(paper => paper.kind is :bill) { continue }
    account = account_of(matter.papers[0]) else panic("a bill's matter has an account")
    edit debt = debts.get_or_insert(account, Debt {})
    if owed > 0 { debt.unpaid += owed } else { debt.overpaid -= owed }
  }

  debts
}

// Keeps what has to stay, so that a later close judges the skipped papers as this one would have.
fn needed_by_skipped(paired: [Matter], next: [Matter], year: Year, skipped: Skipped) -> Cause {
  var needed = Cause { hold: :needed_by_skipped, accounts: Set() }
  var touched = Set<Account>()
  var settled = Map<List<Text>, Size>()  // the position of each settled paper's matter
  for at, matter in paired {
    if is_taken(matter, year, skipped) { continue }
    has_no_bill = is_loose(matter)
    for paper in matter.papers {
      if matter.standing is not :open(_) { settled[paper.files] = at }
      if not skipped.has_paper(paper) { continue }
      if account_of(paper) is some(account) { touched.add(account) }

      // A premium with no bill only leaves beside its policy.
      if has_no_bill and verdicts.counts(paper) { needed.policies.extend(paper.references) }
    }
  }

  for matter in next {
    account = account_of(matter.papers[0]) else continue
    if not touched.has(account) { continue }
    if is_taken(matter, year, skipped) or has_changed(matter, paired, settled) {
      needed.accounts.add(account)
    }
  }

  needed
}

// Money with no bill may be held for an open bill of any account, so that doesn't count.
fn has_changed(matter: Matter, before: [Matter], settled: Map<List<Text>, Size>) -> Bool {
  matter.papers.any(paper => {
    at = settled.get(paper.files) else return matter.standing is not :open(_)
    is_stray = paper.hold is not none and is_loose(before[at]) and is_loose(matter)
    before[at].standing != matter.standing and not is_stray
  })
}

// Whether it has no bill, and nothing that was set against one.
fn is_loose(matter: Matter) -> Bool {
  matter.papers.all(paper => paper.kind is not :bill and paper.read_as is none)
}
