// Pairing hardly looks in the archive, so the next close goes by what this one leaves behind.
// This keeps an account whole if that would settle a bill by mistake, or change what's owed: a
// receipt would count once the payment that it confirms had gone, or a stray payment pass for the
// last bill's deposit. It also keeps each matter that has a skipped paper, and whatever that will
// need.
import time { Year }
import ./matters {
  Account, FiledMoney, account_of, held_matters_repeat_bills, reminders_repeat_bills,
  are_well_paired, are_fairly_placed, doubts_are_held, times, times_in,
}
import ./papers { Paper }
import ./skips { Skipped }
import ./verdicts { Matter }

// Pairs the papers for a close of this year.
pub fn gather(
  take all: List<Paper>,
  year: Year,
  filed: FiledMoney = FiledMoney {},
  skipped: Skipped = Skipped {},
) -> List<Matter> {
  claim every found: Paper { times_in(result, found) == times(old all, found) }
  claim are_well_paired(result, old all) and are_fairly_placed(result, old all)
  claim reminders_repeat_bills(result)
  claim doubts_are_held(result, old all, filed)
  claim every matter in result { waits_if_skipped(matter, skipped) }

  var paired = matters.gather(all, filed)
  spec before = paired
  misread = misread_accounts(paired, year, filed)
  next = after_taking(paired, year, filed, skipped)
  needed = Needed.by(skipped, paired, next, year)
  var misstated = owing_otherwise(paired, next)

  // Skipping mustn't let more leave than a plain close would.
  if not skipped.folders.is_empty() {
    misstated.add_all(owing_otherwise(paired, after_taking(paired, year, filed)))
  }

  for edit matter in paired {
    if matter.standing is :open(_) { continue }
    if matter.papers.find_where(paper => skipped.has_paper(paper)) is some(at) {
      matter = matters.held_back(matter, at, :skipped)
    } else if matter.leaves(year)
        and account_of(matter.papers[0]) is some(account)
        and misread.has(account) {
      matter = matters.held_back(matter, 0, :explains_rest)
    } else if matter.leaves(year) and needed.has(matter.papers[0]) {
      matter = matters.held_back(matter, 0, :explains_skipped)
    } else if matter.leaves(year) and misstated.has(account_of(matter.papers[0])) {
      matter = matters.held_back(matter, 0, :explains_debt)
    }
  }

  proof held_matters_repeat_bills(paired, before)
  paired
}

pub spec fn waits_if_skipped(matter: Matter, skipped: Skipped) -> Bool {
  matter.standing is :open(_) or every paper in matter.papers { not skipped.has_paper(paper) }
}

// The accounts in which something that stays would fare better without the papers that leave.
fn misread_accounts(paired: [Matter], year: Year, filed: FiledMoney) -> Set<Account> {
  var staying = List<Paper>(), open = Set<List<Text>>()
  for matter in paired {
    if matter.leaves(year) { continue }
    for paper in matter.papers {
      staying.push(paper.unpaired())
      if matter.standing is :open(_) { open.add(paper.files) }
    }
  }

  var misread = Set<Account>()
  for matter in matters.gather(staying, filed) {
    is_settled = matter.leaves(year)
      or (matter.standing is not :open(_) and matter.papers.any(paper => open.has(paper.files)))
    if is_settled and account_of(matter.papers[0]) is some(account) { misread.add(account) }
  }

  misread
}

// The matters that the next close would find, if this one took all that it could.
fn after_taking(
  paired: [Matter],
  year: Year,
  filed: FiledMoney,
  skipped: Skipped = Skipped {},
) -> List<Matter> {
  var staying = List<Paper>(), archive = copy filed
  for matter in paired {
    unpaired = matter.papers.map(paper => paper.unpaired())
    if is_taken(matter, year, skipped) {
      for paper in unpaired { archive.add(paper) }
    } else {
      staying.append(unpaired)
    }
  }

  matters.gather(staying, archive)
}

// What's overpaid on one bill doesn't pay another, so the two are kept apart.
type Debt { unpaid: i128 = 0, overpaid: i128 = 0 }

fn debts_in(paired: [Matter]) -> Map<Account?, Debt> {
  var debts = Map<Account?, Debt>()
  for matter in paired {
    owed = verdicts.balance(matter.papers)
    if owed == 0 or not matter.papers.any(paper => paper.kind is :bill) { continue }
    edit debt = debts.get_or_insert(account_of(matter.papers[0]), Debt {})
    if owed > 0 { debt.unpaid += owed } else { debt.overpaid -= owed }
  }

  debts
}

fn owing_otherwise(paired: [Matter], next: [Matter]) -> Set<Account?> {
  (before, after) = (debts_in(paired), debts_in(next))
  accounts = before.keys() + after.keys()
  Set.of(accounts.filter(account => before.get(account) != after.get(account)))
}

// What has to stay, so that a later close judges the skipped papers as this one would have.
type Needed { accounts: Set<Account> = Set(), policies: Set<Text> = Set() }

fn Needed.by(skipped: Skipped, paired: [Matter], next: [Matter], year: Year) -> Needed {
  var needed = Needed {}
  if skipped.folders.is_empty() { return needed }

  var touched = Set<Account>()
  var settled = Map<List<Text>, Size>()  // the position of each settled paper's matter
  for at, matter in paired {
    if is_taken(matter, year, skipped) { continue }
    has_no_bill = is_loose(matter)
    for paper in matter.papers {
      if matter.standing is not :open(_) { settled[paper.files] = at }
      if not skipped.has_paper(paper) { continue }
      if account_of(paper) is some(account) { touched.add(account) }

      // A premium with no bill only leaves beside its policy.
      if has_no_bill and verdicts.counts(paper) { needed.policies.extend(paper.references) }
    }
  }

  for matter in next {
    account = account_of(matter.papers[0]) else continue
    if not touched.has(account) { continue }
    if is_taken(matter, year, skipped) or has_changed(matter, paired, settled) {
      needed.accounts.add(account)
    }
  }

  needed
}

// Money with no bill may be held for an open bill of any account, so that doesn't count.
fn has_changed(matter: Matter, before: [Matter], settled: Map<List<Text>, Size>) -> Bool {
  matter.papers.any(paper => {
    at = settled.get(paper.files) else return matter.standing is not :open(_)
    is_stray = paper.hold is not none and is_loose(before[at]) and is_loose(matter)
    before[at].standing != matter.standing and not is_stray
  })
}

// Whether it has no bill, and nothing that was set against one.
fn is_loose(matter: Matter) -> Bool {
  matter.papers.all(paper => paper.kind is not :bill and paper.read_as is none)
}

fn is_taken(matter: Matter, year: Year, skipped: Skipped) -> Bool {
  matter.leaves(year) and not matter.papers.any(paper => skipped.has_paper(paper))
}

fn Needed.has(self, paper: Paper) -> Bool {
  if account_of(paper) is some(account) { return @accounts.has(account) }
  paper.references.any(reference => @policies.has(reference))
}
