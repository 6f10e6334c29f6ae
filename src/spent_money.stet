// Money that a close has taken may be filed again. The archive doesn't record which bill it paid,
// so a year folder's papers are paired anew. Several closes may have filled that folder, so they
// needn't pair as they once did, and money that may have paid a bill that has gone counts as spent.
part of matters

// The money in one year folder that may have a copy here, and paid a bill that's no longer here.
pub fn spent_among(filed: [Paper], here: [Paper], is_bill_here: fn(Paper) -> Bool) -> List<Paper> {
  var spent = List<Paper>(), unclaimed = List<Paper>(), underpaid = Set<Account?>()
  for matter in paired_again(filed, here, is_bill_here) {
    match matter.need() {
      :no_gone_bill | :paid_beside_bill_here => unclaimed.extend(matter.in_question)
      :lacking => {
        spent.extend(matter.in_question)
        if matter.owed > 0 { underpaid.add(account_of(matter.gone[0])) }
      }
      :paid_without_it =>
        spent.append(matter.in_question.filter(paper => not is_spare(paper, matter.gone)))
    }
  }

  // What a gone bill still lacks may be in another matter of its account, as a deposit is.
  spent.append(unclaimed.filter(paper => underpaid.has(account_of(paper))))
  spent.map(paper => as_spent(paper))
}

// A matter of a year folder, divided by what's also here.
type FiledMatter {
  gone: List<Paper>,         // what's only in the archive
  in_question: List<Paper>,  // its money that has a copy here, and so may be spent
  has_bill_here: Bool,
  owed: i128,  // by the whole matter
}

// What a matter's gone bills need of the money in question.
type Need =
  | no_gone_bill           // it has no bill, or all of them are here
  | lacking                // they don't add up without it, or only a reminder shows them
  | paid_beside_bill_here  // they add up without it, so it's for the bill that's here
  | paid_without_it        // they add up without it, and no other bill accounts for it

fn FiledMatter.need(self) -> Need {
  if not @gone.any(paper => paper.is_billing()) { return :no_gone_bill }
  if verdicts.balance(@gone) != 0 or not has_bill(@gone) { return :lacking }
  if @has_bill_here { :paid_beside_bill_here } else { :paid_without_it }
}

// Pairs just the accounts in which some money has a copy here.
fn paired_again(
  filed: [Paper],
  here: [Paper],
  is_bill_here: fn(Paper) -> Bool,
) -> List<FiledMatter> {
  index = index_money(here)
  copied = filed.filter(paper => has_copy_among(paper, here, index))
  accounts = Set.of(copied.map(paper => account_of(paper)))
  related = filed.filter(paper => accounts.has(account_of(paper)))
  also_here = related.filter(paper => paper.is_billing() and is_bill_here(paper)) + copied
  files_here = Set.of(also_here.map(paper => paper.files))
  settled_here = files_of_settled_matters(also_here)
  gather(related).map(matter => FiledMatter.of(matter.papers, files_here, settled_here))
}

fn FiledMatter.of(
  members: [Paper],
  files_here: Set<List<Text>>,
  settled_here: Set<List<Text>>,
) -> FiledMatter {
  gone = members.filter(paper => not files_here.has(paper.files))
  owed = verdicts.balance(members)

  // Money that settles a bill here belongs to that, unless it's just what the gone papers lack.
  completes_gone = owed == 0 and verdicts.balance(gone) != 0
  in_question = members.filter(paper => {
    files_here.has(paper.files)
      and not paper.is_billing()
      and (completes_gone or not settled_here.has(paper.files))
  })

  has_bill_here = members.any(paper => paper.is_billing() and files_here.has(paper.files))
  FiledMatter { gone, in_question, has_bill_here, owed }
}

fn has_copy_among(paper: Paper, here: [Paper], index: MoneyIndex) -> Bool {
  kind = paper.money_kind() else return false
  any_candidate(paper, index, at => here[at].money_kind() == kind and look_alike(paper, here[at]))
}

// The files of the matters that these make by themselves, and that were filed as settled. A bill of
// several years is copied even while it's open, so its copy shows nothing.
fn files_of_settled_matters(take also_here: List<Paper>) -> Set<List<Text>> {
  settled = gather(also_here).filter(matter => {
    bills = matter.papers.filter(paper => paper.kind is :bill)
    not bills.is_empty()
      and bills.all(bill => bill.period?.first.year == bill.period?.last.year)
      and verdicts.balance(matter.papers) == 0
  })

  Set.of(settled.flat_map(matter => matter.papers.map(paper => paper.files)))
}

// Whether it came to the archive with no bill, given that the others match without it. They may
// only seem to, if one is no earlier than it is, or may have counted as another kind.
fn is_spare(paper: Paper, others: [Paper]) -> Bool {
  paper.kind is :payment | :credit and not others.any(other => match (other.read_as, other.kind) {
    (some(:receipt), :payment) | (some(:reminder), :other) => true
    (_, :payment | :credit) => last_day_of(other) >= last_day_of(paper)
    else => false
  })
}

fn last_day_of(paper: Paper) -> Int { paper.span?.last.day_number() else 0 }

// A receipt that counted is a payment, and one that only confirmed a payment is still a receipt.
fn as_spent(paper: Paper) -> Paper {
  var read = paper.unpaired()
  if paper.kind is :payment { read.kind = :payment }
  read
}
