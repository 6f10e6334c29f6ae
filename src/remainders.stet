// Pairing hardly looks in the archive, so the next close goes by what this one leaves behind.
// This keeps an account whole if that would settle a bill by mistake: a receipt would count once
// the payment that it confirms had gone, or a stray payment pass for the last bill's deposit.
import time { Year }
import ./matters {
  Account, account_of, held_matters_repeat_bills, reminders_repeat_bills, are_well_paired,
  are_fairly_placed, doubts_are_held, times, times_in,
}
import ./papers { Paper }
import ./skips { Skipped }
import ./verdicts { Matter }

// Pairs the papers for a close of this year.
pub fn gather(
  take all: List<Paper>,
  year: Year,
  archived_payments: [Paper] = [],
  skipped: Skipped = Skipped {},
) -> List<Matter> {
  claim every found: Paper { times_in(result, found) == times(old all, found) }
  claim are_well_paired(result, old all) and are_fairly_placed(result, old all)
  claim reminders_repeat_bills(result)
  claim doubts_are_held(result, old all, archived_payments)
  claim every matter in result { waits_if_skipped(matter, skipped) }

  var paired = matters.gather(all, archived_payments)
  spec before = paired
  misread = misread_accounts(paired, year, archived_payments)
  for edit matter in paired {
    if matter.standing is :open(_) { continue }
    if matter.papers.find_where(paper => skipped.has_paper(paper)) is some(at) {
      matter = matters.held_back(matter, at, :skipped)
    } else if matter.leaves(year)
        and account_of(matter.papers[0]) is some(account)
        and misread.has(account) {
      matter = matters.held_back(matter, 0, :explains_rest)
    }
  }

  proof held_matters_repeat_bills(paired, before)
  paired
}

pub spec fn waits_if_skipped(matter: Matter, skipped: Skipped) -> Bool {
  matter.standing is :open(_) or every paper in matter.papers { not skipped.has_paper(paper) }
}

// The accounts in which something that stays would fare better without the papers that leave.
fn misread_accounts(paired: [Matter], year: Year, archived_payments: [Paper]) -> Set<Account> {
  var staying = List<Paper>(), open = Set<List<Text>>()
  for matter in paired {
    if matter.leaves(year) { continue }
    for paper in matter.papers {
      staying.push(paper.unpaired())
      if matter.standing is :open(_) { open.add(paper.files) }
    }
  }

  var misread = Set<Account>()
  for matter in matters.gather(staying, archived_payments) {
    is_settled = matter.leaves(year)
      or (matter.standing is not :open(_) and matter.papers.any(paper => open.has(paper.files)))
    if is_settled and account_of(matter.papers[0]) is some(account) { misread.add(account) }
  }

  misread
}
