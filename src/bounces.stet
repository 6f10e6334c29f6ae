// A bank's notice of a bounce often has no reference, so only its amount and its date tell which
// payment it's about.
part of matters

// A bounce or a receipt comes this soon after its payment.
const days_to_hear_of_a_payment = 14

// The notices that have no reference, by their amount.
type Bounces = Map<Cents?, List<Paper>>

fn bounces_among(all: [Paper]) -> Bounces {
  claim lists_bounces(result, all)

  all
    .filter(paper => paper.is_unclear and paper.tells_of_bounce and paper.references.is_empty())
    .group_by(paper => paper.amount?.cents)
}

fn hold_bounced(edit members: [Paper], bounces: Bounces) {
  claim only_held(members, old members) and are_same(members, old members)
  claim bounced_are_held(members, bounces)

  for edit paper in members {
    if may_have_bounced(paper, bounces) { paper.add_hold(:bounced) }
  }
}

// A bill is held for any of its `paid:` lines.
fn may_have_bounced(paper: Paper, bounces: Bounces) -> Bool {
  (paper.money_kind() == :payment
      and has_bounce(paper, paper.amount, paper.possible_days(), bounces))
    or paper.lines.any(line => {
      line.kind is :payment
        and has_bounce(paper, line.amount, Period { first: line.day, last: line.day }, bounces)
    })
}

// A bill in the notice's own account waits for it already, as for any unclear paper.
fn has_bounce(paper: Paper, amount: Amount?, days: Period?, bounces: Bounces) -> Bool {
  bounces.get(amount?.cents) is some(notices)
    and notices.any(
      notice => may_be_about(notice, amount, days) and account_of(notice) != account_of(paper)
    )
}

// Whether the news has a payment's amount, and may be of its day or the two weeks after.
fn may_be_about(news: Paper, amount: Amount?, days: Period?) -> Bool {
  (some(told), some(paid)) = (news.amount, amount) else return false
  (some(told_on), some(paid_on)) = (news.possible_days(), days) else return false
  told.matches(paid)
    and paid_on.first <= told_on.last
    and time.days_between(paid_on.last, told_on.first) <= days_to_hear_of_a_payment
}
