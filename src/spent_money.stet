// Money that a close has taken may be filed again. The archive doesn't record which bill it paid,
// so a year folder's papers are paired anew. Several closes may have filled that folder, so they
// needn't pair as they once did, and money that may have paid a bill that has gone counts as spent.
part of matters

// The money in one year folder that may have a copy here, and paid a bill that's no longer here.
pub fn spent_among(filed: [Paper], here: [Paper], is_bill_here: fn(Paper) -> Bool) -> List<Paper> {
  buckets = in_buckets(here)
  copied = filed.filter(paper => has_copy_among(paper, here, buckets))
  accounts = Set.of(copied.map(paper => account_of(paper)))
  related = filed.filter(paper => accounts.has(account_of(paper)))
  kept = related.filter(paper => is_billing(paper) and is_bill_here(paper)) + copied
  kept_files = Set.of(kept.map(paper => paper.files))
  whole = whole_matters_among(kept)

  var spent = List<Paper>(), unused = List<Paper>(), short = Set<Account?>()
  for matter in gather(related) {
    gone = matter.papers.filter(paper => not kept_files.has(paper.files))
    back = matter.papers.filter(paper => kept_files.has(paper.files))
    (owed, owed_on_gone) = (verdicts.balance(matter.papers), verdicts.balance(gone))

    // A matter that's still here keeps its money, unless that's just what the gone papers lack.
    is_lacked = owed == 0 and owed_on_gone != 0
    moneys =
      back.filter(paper => not is_billing(paper) and (is_lacked or not whole.has(paper.files)))
    if not gone.any(paper => is_billing(paper)) {
      unused.append(moneys)
    } else if owed_on_gone != 0 or not has_bill(gone) {
      spent.append(moneys)
      if owed > 0 { short.add(account_of(gone[0])) }
    } else if back.any(paper => is_billing(paper)) {
      unused.append(moneys)
    } else {
      spent.append(moneys.filter(paper => not is_spare(paper, gone)))
    }
  }

  // What a gone bill lacks may be among the rest, as a deposit is.
  spent.append(unused.filter(paper => short.has(account_of(paper))))
  spent.map(paper => as_spent(paper))
}

fn has_copy_among(paper: Paper, here: [Paper], buckets: Buckets) -> Bool {
  kind = money_kind(paper) else return false
  any_beside(paper, buckets, at => money_kind(here[at]) == kind and look_alike(paper, here[at]))
}

fn look_alike(a: Paper, b: Paper) -> Bool {
  (some(one), some(other)) = (a.amount, b.amount) else return false
  one.matches(other) and are_dated_alike(a, b)
}

fn money_kind(paper: Paper) -> Kind? {
  if paper.kind is :refund { :refund } else { line_kind(paper) }
}

fn is_billing(paper: Paper) -> Bool { (paper.read_as else paper.kind) is :bill | :reminder }

// The files of the matters that these make by themselves, and that were filed as settled. A bill of
// several years is copied even while it's open, so its copy shows nothing.
fn whole_matters_among(take kept: List<Paper>) -> Set<List<Text>> {
  settled = gather(kept).filter(matter => {
    bills = matter.papers.filter(paper => paper.kind is :bill)
    not bills.is_empty()
      and bills.all(bill => bill.period?.first.year == bill.period?.last.year)
      and verdicts.balance(matter.papers) == 0
  })

  Set.of(settled.flat_map(matter => matter.papers.map(paper => paper.files)))
}

// Whether it came to the archive with no bill, given that the others match without it. They may
// only seem to, if one is no earlier than it is, or may have counted as another kind.
fn is_spare(paper: Paper, others: [Paper]) -> Bool {
  paper.kind is :payment | :credit and not others.any(other => match (other.read_as, other.kind) {
    (some(:receipt), :payment) | (some(:reminder), :other) => true
    (_, :payment | :credit) => last_day_of(other) >= last_day_of(paper)
    else => false
  })
}

fn last_day_of(paper: Paper) -> Int { span_of(paper)?.last.day_number() else 0 }

// A receipt that counted is a payment, and one that only confirmed a payment is still a receipt.
fn as_spent(paper: Paper) -> Paper {
  var read = paper.unpaired()
  if paper.kind is :payment { read.kind = :payment }
  read
}
