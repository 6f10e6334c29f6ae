# yearend

Closes a year of household paperwork, on Linux. Finished matters move to a read-only year folder
with the same layout. Unpaid bills, running policies and undated papers stay, a paper of two years
is in both, and gaps in monthly series are listed.

Build it with `stet build`, which writes tmp/main, and put that on your PATH as `yearend`.

    mkdir -p Papers/Water
    touch 'Papers/Water/2026-03-01 bill #W1 84.20.pdf' 'Papers/Water/2026-03-09 payment #W1 84.20.pdf'
    touch 'Papers/Water/2026-12-01 bill #W2 90.00.pdf' 'Papers/policy 2026-07..2027-06.pdf'
    yearend plan 2026 Papers Archive     # shows what would happen, and why
    yearend close 2026 Papers Archive    # does it, in Archive/2026

The close prints:

    Finished, to the archive (2):
      Water/2026-03-01 bill #W1 84.20.pdf -> 2026
      Water/2026-03-09 payment #W1 84.20.pdf -> 2026

    Shared, in the archive and here too (1):
      policy 2026-07..2027-06.pdf -> 2026

    Open, carried forward (1):
      Water/2026-12-01 bill #W2 90.00.pdf: 90.00 is unpaid

    2026 is closed.

It's safe to close a year again, and that's how to finish a close that was interrupted. Add
`--file-dates` to date undated papers by when they were last saved. The exit code is 0 if all went
well, 1 if it didn't, and 2 for a wrong command line.

## Skipping a folder

    yearend close --skip ID --skip Home/Deeds 2026 Papers Archive

`--skip FOLDER` leaves a folder alone, with everything below it. It works for `plan` too, and may be
given several times. Write the folder as the report does, from the top of the everyday folder, with or
without a last slash. Skipping `ID` doesn't skip `IDEAS` or `Kids/ID`.
- Nothing in it is moved or copied, not even a paper of two years, and no folder for the new year is
  made in it or for it. All that waits for a close that doesn't skip it, so give the option each time.
- The report begins with the skipped folders, and leaves out their files and their gaps.
- If there's no such folder, nothing is changed, and the exit code is 1.
- Its papers are still read and paired. A matter that's partly in it waits whole, so with `--skip Bank`
  a bill stays if its payment is there.

## Names and notes

| A name can give | As in |
|-|-|
| a date | `2026-03-14`, `20260314`, `14.03.2026`, `14 March 2026`, `2026-03`, `2026` |
| a period or an end | `2026-07..2027-06`, `2026-07-01 to 2027-06-30`, `2026-27`, `until 2027-06`, `expires on 2027-06-30` |
| a due date | `due 2027-01-15` |
| a reference | `#W1`, `ref 1042`, `INV-1042` |
| an amount | `84.20`, `1.234,56`, `$84`, `84 EUR` |
| a kind | `bill`, `payment`, `policy` and the other words below |

Files whose names differ only in their endings are one paper. A .txt, .md or .note file is a note,
so `scan.txt` or `scan.pdf.txt` speaks for `scan.pdf`. These lines outrank the name, and others are
ignored:

    date: 2026-03-14
    covers: 2026-07-01..2027-06-30
    ends: 2027-06-30
    due: 2027-01-15
    kind: policy
    ref: P-77
    amount: 84.20
    keep: yes
    paid: 2026-11-05 40.00
    credited: 2026-11-05 0.02

A kind is bill, reminder, payment, receipt, credit, refund, policy or other. `keep: yes` keeps a
paper in the everyday folders for good. A `due:` line counts as "due" and its date do in a name. Any
of these lines may begin with "- " or "* ".

Bills and payments are paired by their reference, in any folder. With no reference, they need the
same folder and the same other words, as "Plumber bill" and "payment to plumber" have. A bill that
states a day of its own is paired from that day, so January's payment doesn't pay "2026-12-01 tax bill
2026". Whatever is unclear stays, and the report says why. NOTES.md has the finer rules.

An account stays whole if it would owe another amount once its finished matters had gone, as when the
receipt for November's payment is dated after December's bill. A note on the receipt that says
`kind: other` clears that up.

A receipt that would pay a bill stays, with its matter, if the archive has a payment of its account and
amount that's dated that day or up to 14 days before. A note that says `kind: payment` or `kind: other`
clears that up.

Two payments of one account and amount stay if they may be one filed twice: if they have the same date,
or name the same day and one only names more dates, as "2026-04-02 payment for March 2026" does beside
"2026-04-02 payment". One that would pay a bill also stays, with its matter, if it may be a second copy
of one in the archive that paid a bill that's no longer here. A note that says `kind: other` clears up
either, and the same goes for credits and refunds. The archive's copies of a matter that's still here
hold nothing. Pairing otherwise reads the archive only for `paid:` and `credited:` lines.

## Settling a bill by itself

**A bill's note can settle it,** as for a direct debit or a write-off. `paid:` is a payment, and
`credited:` a credit. Each gives one full day and then at most an amount, or it can't be read. With no
amount, it's for the whole bill.
- There may be several lines. Each counts toward that bill and no other, whatever its date, and its day
  counts for the matter's years. Lines that come to more than the bill make it unclear. Gaps ignore
  them, and so does any other kind of paper.
- A payment or a receipt of the account is the same money as a `paid:` line if it has its amount and is
  dated within 14 days of it, either way. So is a credit for `credited:`. It goes with that bill, and
  pays nothing more. A line takes any receipts, but one payment or credit at most: the closest pairs
  first, then the earlier.
- If that line is in the archive, such a paper that would pay a bill stays, with its matter. A line for
  it on the open bill clears that up.
- A bounce holds a `paid:` line as it does a payment.

**A paid bill doesn't wait for the others.** A bill that comes while an earlier one is unpaid would be
settled together with it. Among such bills, one is set apart as a matter of its own if its lines settle
it, or if a payment, dated on or after it, is just what they leave to pay. Then no other of those bills
may have that much to pay, and no other of those payments that amount. A receipt that counts as a
payment will do.

A receipt goes along if it repeats that payment, and no other among them. If all the bills that a
reminder repeats are set apart, it goes with the last that's dated no more than a week after it. The rest
stay one matter, or go with the last bill if every bill was set apart. Nothing is set apart if there's a
refund among them, if they're overpaid in all, or if the account has an undated or unclear paper.

## Which words and folders count

**No list of words can tell every bill.** One that shows none of these words, and is in none of these
folders, is filed as an ordinary paper, paid or not. A note with the line `kind: bill` puts that
right, since a `kind:` line outranks both the name and the folder. Look at `plan` before you close.

Of the words in a name, in upper or lower case, the one that's highest in this table decides.

| Words | Kind |
|-|-|
| credit note, credit memo | credit |
| reminder(s) | reminder |
| refund(s) | refund |
| receipt(s) | receipt |
| payment(s), but not payment protection | payment |
| bill(s), invoice(s), unpaid, overdue | bill |
| paid | payment |
| credit(s), but not credit card, union, report or agreement | credit |
| policy, policies, contract(s), lease(s), warranty, warranties | policy |
| statement(s), letter(s), payslip(s), return(s) | other |
| insurance, agreement, mortgage, subscription, membership | policy |

If the name has none of them, the nearest folder that gives a kind decides.
- A folder that's named with just one of those words gives its kind, except that Paid holds bills.
- A name of several words counts as Bills if one of them is bills, invoices, unpaid or overdue.
  Otherwise it counts as Policies if one is insurance, policies, contracts, leases or warranties.
  Any other, such as "Bill's school", gives no kind.

Where the folder counts as Bills, a statement or a letter that has an amount, in its name or its note,
is read as if it said bill. So "Clinic payment" pairs with "Clinic statement". A "payment letter" is
still a payment, and a "policy statement" a policy.

Anywhere below a folder that counts as Bills, even in Bills/Statements, an otherwise ordinary paper
with an amount is unclear, as "tax return 500.00" is. A credit there stays unless its bill is found,
since "Credit Suisse 510.00" may be no credit. A `kind:` line clears up either.

**Nor can a list tell every payment that wasn't made.** A payment, receipt, credit or refund is unclear,
and pays nothing, if its name has one of these words: due, overdue, unpaid, not, failed, failure,
declined, rejected, refused, denied, unsuccessful, bounced, returned, reversed, reversal, cancel(l)ed,
void(ed), missed, outstanding, pending, scheduled, upcoming, awaiting, expected, request(ed) or
required. So is one below a folder such as "Pending" or "Failed payments". So are "no payment",
"non-payment", "never paid", "to be paid", and a payment plan, schedule, notice, demand or slip. Any
other counts as money that has moved.

**A bounce** is a name that says bounced, returned, failed, declined, rejected or reversed. With a
reference, an otherwise ordinary paper such as "Direct debit returned #W1" is unclear, and keeps that
account open. An unclear one with an amount and no reference, such as "Bank/payment bounced 84.20",
keeps here each payment or receipt of that amount in another account that's dated that day or up to
14 days before, and its matter waits. A bounce with a reference or an amount takes no kind from its
folder, so "Insurance/Direct debit returned #P1" and "Bills/debit returned 84.20" are unclear too.

An ordinary paper is one of the kind other, or one with no kind and no amount. It belongs to the year
of its due date as well as its own, so one that's due in January is archived and stays here too. A
paper with an amount and no kind stays, as unclear.

## Limits

Each of these can let a paper leave that you still need, or keep a bill that's paid, so look for them
in `plan`.
- Equal bills can't be told apart without a line. If one of two is paid, both stay.
- A payment of a bill's exact amount is taken for that bill's, though it may be the rest of another's.
- The 14 days around a line can take a neighboring bill's payment, and that bill then looks unpaid.
- A reminder has two weeks to cross its payment. In that time, one for a bill that was never filed
  leaves, if the last bill had the same amount.
- Part payments of any age count toward the only bill with their reference. That suits installments,
  but they may have been for a bill that was never filed.
- A bounce with neither an amount nor a reference can't be traced, so the bill leaves. Nor can one
  with no reference and no clear date. An unclear paper still keeps open the account of its own
  folder and title.
- There's no telling whether a file is open for writing if it's another user's, or on a network disk.
  It then counts as open if its file time is within an hour of now, either way, so its matter stays and
  the exit code is 1. Any other leaves, so what's written after a pause of over an hour can be lost.
- Money that's filed again is only known by its account, amount and dates. A copy with another date pays
  a second bill, and so does a receipt that's filed after a close, over 14 days after its payment.
- The archive doesn't record which bill a payment paid, so its year folder is paired again. If bills
  there don't add up, a copy may be held without cause. A `paid:` line on its bill clears that up.
- A note that's a link isn't read, so its paper goes by its name alone.
- A reference ends at a space, so "ref 4471 0012" is just 4471, and pairs with "ref 4471 0013".

## How far it's checked

The proofs begin with the papers as they were read, and end at the calls that copy and remove files.

**They cover one close at a time.** It isn't proved that money counts only once from one close to the
next, or that an account owes the same after a close as before. Both are tested, within the
limits above. REVIEWS.md has cases that still fail, where papers are renamed or added after a close was
interrupted. Nor is what's owed compared again if a matter has to stay because a file is in use.

Below, a *matter* is papers that stay or leave together, and it stays if one of them is *held*. An
*account* is the papers with one reference, or else with one folder and title. A *line* is a `paid:` or
`credited:` line in a bill's note.

**Proved about pairing:**
- Each paper is in exactly one matter, with its dates, amount and reference as they were read. No
  matter mixes two accounts.
- A payment or a credit goes uncounted only if its account has a line of its kind and amount within 14
  days. Apart from that, only a reminder or a receipt is ever taken for another kind of paper.
- A reminder leaves uncounted only if its account has a bill for its amount, dated no more than a week
  after it. That bill may be another reminder. A reminder with no amount matches any bill.
- A receipt in a bill's matter counts as a payment, unless its account has a payment of its amount, or
  a `paid:` line for it within 14 days. It never counts if that payment is in the same matter. A
  receipt with no amount matches any payment.
- In the step that matches lines to papers, a receipt that's within 14 days of a `paid:` line of its
  amount isn't counted as well. Nor is a payment or a credit that's as near a line for it, unless that
  bill has taken another one in those days. That the closest is taken, and goes with that bill, is only
  tested.
- A bill's matter has every undated or unclear paper of its account, and every refund from the bill's
  day until the next bill or reminder.
- It has every payment, credit and receipt of that time too, unless it's one bill that its lines or one
  payment settle. These may also be left out:
  - one that's within 14 days of a line for it
  - a payment or a receipt of just what a bill had left to pay, dated on or after that bill
  - a receipt that repeats a payment
- A paper is judged without a bill only if it's dated before every bill of its account. A bill's day is
  the one that it states as its own, or else the earliest that it names, so that of a plain "tax bill
  2026" is 1 January.
- When paid bills are set apart from others, the parts owe in all what the whole did. Nothing is set
  apart beside a refund, or if the whole is overpaid.
- A payment, a receipt or a bill's `paid:` line is held if a bounce of that amount is dated that day or
  in the 14 days after. This is for a bounce in another account that was read as unclear, with one
  clear amount and no reference. So one that also names a fee isn't covered.
- A receipt that would pay a bill is held if a payment of its account and amount was found in the
  archive, dated that day or in the 14 before. So is a payment, receipt or credit that would pay a bill,
  if a line for it was found there.
- A payment, credit or refund that would count toward a bill is held if it may be a second copy of one
  that was found to have paid a bill that's no longer here. Finding those is only tested.

**Proved about what leaves, and where it goes:**
- A matter with a bill is due to leave only if its payments, credits and lines, less refunds, match its
  bills to the cent, with no two currencies among them.
- A bill is held as it's read if its lines come to more than its amount.
- No matter is due to leave if one of its papers is undated, is held, reaches into a later year by its
  dates or its lines, is a policy with no end, or is in a skipped folder. Every other matter whose
  bills are matched is due to leave.
- A settled matter is planned for its first year, for its last up to the one being closed, and for just
  those in between that have a folder or get one. So is a paper of several years in an open matter,
  unless it's skipped. Whatever leaves is planned for at least one year folder.
- The step that dates papers by file time runs only with `--file-dates`, and changes no paper in which
  a date was read.

**Proved about files:**
- A close sends each file to be copied to just the year folders that are planned for it. Only once that
  has succeeded does it send files to be removed, and just those of the matters that are due to leave.
  **But it first finishes an interrupted close, by that close's plan.** A note or a bounce that you've
  added since then keeps nothing on that plan from leaving.
- No file in a skipped folder is sent to be copied or removed, even in finishing an interrupted close.
  The archive isn't opened until the skipped folders have been looked up.
- A paper's file is removed only after a comparison with its copy in the archive has succeeded. That
  happens only if the two hold the same bytes, provided that neither changes while it's being read.
- A paper's file is removed only after the system has said that nobody has it open for writing, or else
  couldn't tell, and the file's time was found to be over an hour from now.
- All else that's ever removed is the program's own: the journal, which lists what a close is about to
  remove, and a folder of drafts. Nothing but the journal is saved over, and no rename replaces a file.
- `plan` only reads files and takes a lock.

**Proved about gaps:** a month of the year is found missing just if a monthly series has no paper for
it, and has one before it and one after. Without `--skip`, no such series is overlooked. If a series is
found to start late or stop early, the month that's given is its first or its last.

**Only tested:**
- Reading names, notes and folders, which includes telling what's a bill or a bounce, whether a payment
  was made, what an amount, a currency or a reference is, which day is a bill's own, when a paper is due
  or ends, which year a month's name goes with, what a series' title is, which years, payments and
  lines the archive has, and which of its payments paid a bill that's no longer here.
- The rest of pairing: that a paid bill isn't held back without cause, which bills are settled
  together, which are set apart and what goes along, when an early payment counts, that a payment,
  a credit or a refund stays if it's here twice, papers with two references, when a payment with no
  bill stays, and that a reminder stays if it comes well after its bill was paid.
- That a second close takes nothing more. It's tried on random piles of papers, and on every account
  of four entries, where each entry is one of eight samples.
- That every account owes the same after a close as before, on random piles too.
- The rest of skipping: looking up the folders that were given, that no new folder is made in one,
  which gaps are left out, and which other matters wait so that a later close can finish the job.
- That a paper's files get one number in a year folder, and a note there speaks for no other paper.
- That copies are written whole and synced, that year folders become read-only, that removal follows
  the journal to its end, and that a resumed close reads back the journal that was saved.
- The wording of the report, and that a series which only starts late or stops early is listed.

A close is tested under kills, power cuts, disk errors, edits and other runs on a simulated machine,
and with some 19,000 files on a real disk.

**Checked at run time:** that it opens nothing but the two folders and the time zone, that the
everyday folder isn't the archive, and that no file has changed between the plan and its copy or
during its comparison.
