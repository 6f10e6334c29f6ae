# yearend

yearend puts away a year of household paperwork, on Linux. You keep your scans and downloads in one
everyday folder, with dates, references and amounts in their names. Once a year is over, yearend pairs
each bill with its payments, and moves what's finished to a read-only folder for that year, with the
same layout. Unpaid bills, running policies and undated papers stay where they are. A paper of two years
can be found in both, and you're told if a monthly series, such as your payslips, lacks a month.

## Closing a year

Run these commands in this project's folder, to build the program and try it on four empty files.

    stet build
    cp tmp/main tmp/yearend
    PATH="$PWD/tmp:$PATH"
    cd "$(mktemp -d)"

    mkdir -p Papers/Water
    touch 'Papers/Water/2026-03-01 bill #W1 84.20.pdf' 'Papers/Water/2026-03-09 payment #W1 84.20.pdf'
    touch 'Papers/Water/2026-12-01 bill #W2 90.00.pdf' 'Papers/policy 2026-07..2027-06.pdf'
    yearend plan 2026 Papers Archive
    yearend close 2026 Papers Archive

`plan` shows what would happen and why, and changes nothing. `close` does it, and prints this report:

    Finished, to the archive (2):
      Water/2026-03-01 bill #W1 84.20.pdf -> 2026
      Water/2026-03-09 payment #W1 84.20.pdf -> 2026

    Shared, in the archive and here too (1):
      policy 2026-07..2027-06.pdf -> 2026

    Open, carried forward (1):
      Water/2026-12-01 bill #W2 90.00.pdf: 90.00 is unpaid

    2026 is closed.

March's bill and its payment are now in Archive/2026/Water. The policy has a copy in Archive/2026, and
stays in Papers with December's bill.

**Read the plan before you close your own papers,** since the program goes only by names and notes, and
has the [limits](#limits) that are listed below. It's safe to close a year again, and that's how to
finish a close that was interrupted.

Both commands take two options. `--file-dates` dates undated papers by when they were last saved, and
`--skip FOLDER` [leaves a folder alone](#skipping-a-folder). The exit code is 0 if all went well, 1 if
it didn't, and 2 for a wrong command line.

## How papers are grouped

A *paper* is a file, together with any in its folder whose names differ only in their endings. A .txt,
.md or .note file is a *note*, so `scan.txt` or `scan.pdf.txt` speaks for `scan.pdf`.

An *account* is the papers that have one reference, such as `#W1`, in any folder. With no reference,
they need the same folder and the same *title*, which is the other words of the name, as "Plumber bill"
and "payment to plumber" have. A bill is only paired with money of its own account.

A *matter* is papers that stay or leave together, such as a bill and its payments. A bill's matter is
finished when its payments and credits, less refunds, match it to the cent. A paper that's unclear or in
doubt is *held*, which means that its whole matter stays, and the report says why.

A bill that comes while an earlier one is unpaid is settled together with it, unless it's plainly paid
by itself. Then it's *set apart*, as a matter of its own. A receipt for the amount of a payment only
confirms it, and a reminder for the amount of a bill only repeats it. Any other counts as a payment or
a bill.

## Names and notes

| A name can give | As in |
|-|-|
| a date | `2026-03-14`, `20260314`, `14.03.2026`, `14 March 2026`, `2026-03`, `2026` |
| a period or an end | `2026-07..2027-06`, `2026-07-01 to 2027-06-30`, `2026-27`, `until 2027-06`, `expires on 2027-06-30` |
| a due date | `due 2027-01-15` |
| a reference | `#W1`, `ref 1042`, `INV-1042` |
| an amount | `84.20`, `1.234,56`, `$84`, `84 EUR` |
| a kind | `bill`, `payment`, `policy` and the other words below |

A note can say what the name doesn't. These labels outrank the name, and other text is ignored:

    date: 2026-03-14
    covers: 2026-07-01..2027-06-30
    ends: 2027-06-30
    due: 2027-01-15
    kind: policy
    ref: P-77
    amount: 84.20
    keep: yes
    paid: 2026-11-05 40.00
    credited: 2026-11-05 0.02

A kind is bill, reminder, payment, receipt, credit, refund, policy or other. `keep: yes` keeps a
paper in the everyday folders for good. `due:` counts as "due" and its date do in a name. Any label may
follow a "- " or a "* ", as in a list.

**A bill's note can settle it,** as for a direct debit or a write-off. `paid:` tells of a payment and
`credited:` of a credit, and from here on a *line* means one of these two. Each gives one full day and
then at most an amount, or it can't be read. With no amount, it's for the whole bill. A bill may have
several lines, but it's unclear if they come to more than its amount.

You can file the payment as well. A payment or a receipt of the account is the same money as a `paid:`
line if it has its amount and is dated within 14 days of it, either way, and so is a credit for
`credited:`. It goes with that bill, and pays nothing more.

## Skipping a folder

    yearend close --skip ID --skip Home/Deeds 2026 Papers Archive

`--skip FOLDER` leaves a folder alone, with everything below it. It works for `plan` too, and may be
given several times. Write the folder as the report does, from the top of the everyday folder, with or
without a last slash. Skipping `ID` doesn't skip `IDEAS` or `Kids/ID`.
- Nothing in it is moved or copied, not even a paper of two years, and no folder for the new year is
  made in it or for it. All that waits for a close that doesn't skip it, so give the option each time.
- The report begins with the skipped folders, and leaves out their files and their gaps.
- If there's no such folder, nothing is changed, and the exit code is 1.
- Its papers are still read and paired. A matter that's partly in it waits whole, so with `--skip Bank`
  a bill stays if its payment is there.

## When a paid bill stays

A bill stays if its money may have bounced or may be counted twice. These are the usual reasons in the
report, and NOTES.md has the finer rules of pairing.

- **"It may be the same one filed twice."** Two payments, credits or refunds of one account and amount
  are dated alike. Give one of them a note that says `kind: other`.
- **"It may be for a payment in the archive."** The paper looks like money that an earlier close has
  taken. If it is, give it a note that says `kind: other`. If it's new money, put a line for it on the
  open bill. For a receipt that's dated soon after an archived payment, `kind: payment` will do too.
- **"Its account would owe another amount",** or **"what's open in its account would look settled".**
  The rest of the account would be misread once its finished matters had gone, as when the receipt for
  November's payment is dated after December's bill. Say `kind: other` in a note on that receipt if it
  only confirms the payment, or `kind: payment` if it's new money.
- **"It may have bounced."** There's a notice of a bounce for the same amount, as the next section says.

## Which words and folders count

**No list of words can tell every bill.** One that shows none of these words, and is in none of these
folders, is filed as an ordinary paper, paid or not. A note that says `kind: bill` puts that
right, since `kind:` outranks both the name and the folder.

Of the words in a name, in upper or lower case, the one that's highest in this table decides.

| Words | Kind |
|-|-|
| credit note, credit memo | credit |
| reminder(s) | reminder |
| refund(s) | refund |
| receipt(s) | receipt |
| payment(s), but not payment protection | payment |
| bill(s), invoice(s), unpaid, overdue | bill |
| paid | payment |
| credit(s), but not credit card, union, report or agreement | credit |
| policy, policies, contract(s), lease(s), warranty, warranties | policy |
| statement(s), letter(s), payslip(s), return(s) | other |
| insurance, agreement, mortgage, subscription, membership | policy |

If the name has none of them, the nearest folder that gives a kind decides.
- A folder that's named with just one of those words gives its kind, except that Paid holds bills.
- A name of several words counts as Bills if one of them is bills, invoices, unpaid or overdue.
  Otherwise it counts as Policies if one is insurance, policies, contracts, leases or warranties.
  Any other, such as "Bill's school", gives no kind.

An *ordinary paper* is one of the kind other, or one with no kind and no amount. It belongs to the year
of its due date as well as its own, so one that's due in January is archived and stays here too. A
paper with an amount and no kind stays, as unclear.

Where the folder counts as Bills, a statement or a letter that has an amount, in its name or its note,
is read as if it said bill. So "Clinic payment" pairs with "Clinic statement". A "payment letter" is
still a payment, and a "policy statement" a policy.

Anywhere below a folder that counts as Bills, even in Bills/Statements, an otherwise ordinary paper
with an amount is unclear, as "tax return 500.00" is. A credit there stays unless its bill is found,
since "Credit Suisse 510.00" may be no credit. A note with `kind:` clears up either.

**Nor can a list tell every payment that wasn't made.** A payment, receipt, credit or refund is unclear,
and pays nothing, if its name has one of these words: due, overdue, unpaid, not, failed, failure,
declined, rejected, refused, denied, unsuccessful, bounced, returned, reversed, reversal, cancel(l)ed,
void(ed), missed, outstanding, pending, scheduled, upcoming, awaiting, expected, request(ed) or
required. So is one below a folder such as "Pending" or "Failed payments". So are "no payment",
"non-payment", "never paid", "to be paid", and a payment plan, schedule, notice, demand or slip. Any
other counts as money that has moved.

**A bounce** is a name that says bounced, returned, failed, declined, rejected or reversed. With a
reference, an otherwise ordinary paper such as "Direct debit returned #W1" is unclear, and keeps that
account open. An unclear one with an amount and no reference, such as "Bank/payment bounced 84.20",
keeps here each payment or receipt of that amount in another account that's dated that day or up to
14 days before, and its matter waits. It holds a bill for a `paid:` line in the same way. A bounce with
a reference or an amount takes no kind from its folder, so "Insurance/Direct debit returned #P1" and
"Bills/debit returned 84.20" are unclear too.

## Limits

Most of these can let a paper leave that you still need, or keep a bill that's paid, so look for them in
`plan`. A paper that leaves by mistake is still in the archive.

**Reading names and notes**
- Some dates aren't read, as in "expires Jun '27", "due in January", "valid to 2036" and
  "reference 2027-01-05". The paper then goes by its other dates, or by its file time with
  `--file-dates`. A number can also pass for a year, as in "2000 Main Street deed". Give the date in a
  note, with `date:`, `due:` or `ends:`.
- "2026-07-01 - 2027-06-30" is two dates and no period, so a note's `date:` takes the second year away.
  Write `..` or "to" between them, or add `ends:` to the note.
- A reference can end at a space, a dot or a word. So "#INV.77" pays "#INV.1042", "ref 4471 0013" pays
  "ref 4471 0012", and "#acme-corp-18" pays "#acme-corp-17". Two firms that use one reference share an
  account too. Write it as "#INV-77", or give all of it after `ref:` in a note.
- Words can give the wrong kind. A "late payment fee", "payment instructions" and a payment in a folder
  named "To be paid" all count as money that was paid, and a "warranty and receipt" is a receipt. A note
  with `kind:` puts that right, as `amount:` does for "payment 40 of 100.00", which is read as 100.00.
- Only USD, EUR, GBP, AUD, CAD, CHF and NZD are told apart, so 100.00 EUR pays 100.00 SEK.
- A note is missed if it's a link, or if its name is spelled differently, even in case. For
  `will.pdf.gpg` it has to be `will.pdf.gpg.txt`. Labels count only in the form shown above, so
  `**keep:** yes` and `Expires:` don't. But a bill that's saved as .txt is its own note, and a "Paid:"
  in its text is a line.
- Each paper goes by itself, so a saved web page leaves without its `_files` folder, and a dated file
  leaves a git checkout. Skip such folders.

**Pairing**
- A bounce doesn't hold its bill if it has a fee, a minus or the bank's own reference, or if it has no
  reference and lacks an amount or a clear date. Nor does one that says "reversal" or "unpaid", or that
  passes for a policy or a letter, as "mortgage debit returned" does. Name it "payment returned", with
  just the bill's reference. An unclear paper still keeps open the account of its own folder and title.
- Equal bills can't be told apart without a line. If one of two is paid, both stay.
- A payment of a bill's exact amount is taken for that bill's, though it may be the rest of another's.
- The 14 days around a line can take a neighboring bill's payment, and that bill then looks unpaid.
- A reminder has two weeks to cross its payment. In that time, one for a bill that was never filed
  leaves, if the last bill had the same amount.
- Part payments of any age count toward the only bill with their reference. That suits installments,
  but they may have been for a bill that was never filed.
- Money that's filed twice is only known by its account, amount and dates. So it counts twice if a copy
  has another date, if one receipt covers two payments, or if a receipt is filed after a close and over
  14 days after its payment. It also does if a payment is filed whose receipt is in the archive with
  another date, or if the archived payment spans three years or more and is filed under none that its
  copy names. Say `kind: other` in a note on the second paper. A line that's in two notes of one bill
  counts twice too.
- The archive doesn't record which bill a payment paid, so its year folder is paired again. If bills
  there don't add up, a copy may be held without cause. A `paid:` line on its bill clears that up.

**Interrupted closes**

Finish an interrupted close with the same command, before you change anything in the folders.
- Finishing it ignores what was added since, so a new `keep: yes` or a bounce keeps nothing on its plan
  from leaving.
- A folder that was renamed meanwhile can keep a hidden `.yearend-aside-…` file, whose copy is in the
  archive. The rest of that matter can then pay another bill.
- Finishing it with a new `--skip` can leave an older year writable, with hidden drafts of the skipped
  papers in it. A close without that option puts it right.

**Users and disks**
- There's no telling whether a file is open for writing if it's another user's, or on a network disk.
  It then counts as open if its file time is within an hour of now, either way, so its matter stays and
  the exit code is 1. Any other leaves, so what's written after a pause of over an hour can be lost.
- If a matter stays because a file is in use, the rest of its account still leaves, and what's owed
  isn't compared again. The unfinished copy keeps its name in the archive, and the whole one gets "(2)".
- Another user's folder can stop a close, with nothing removed, whether it's a year folder of the
  archive or an everyday one. Have one user run every close. Skipping the folder only helps if you can
  read it.
- A folder's new group or ACL doesn't reach an archive folder that's already there, so change that one
  too. A folder for the new year gets neither the sticky bit nor the default ACL of the old one.
- A close also stops if a name of 255 bytes needs a "(2)", or if a folder has the name of a file in the
  archive. Rename it, and close again.
- A file that has a hard link in a year folder becomes read-only with it, even in a skipped folder.
- Thousands of files like `scan.p1.jpg` and `scan.p2.jpg`, each with a note, can take a minute to file.

**Gaps**
- A series is missed if its titles differ, as in "statement no 43", or if its months aren't read from
  its names or notes. A paper counts for one month, and for none of its series if it has a "(1)" or a
  "(2)", so a month can be called missing though it's there.

## What's proved and what's only tested

The compiler proves that a bill is due to leave only when it's matched to the cent, and that no paper is
removed until it has been compared with its copy in the archive. The proofs begin with the papers as
they were read, and end at the calls that copy and remove files. So reading names and notes is only
tested, and so is surviving a crash.

**The proofs cover one close at a time.** It isn't proved that money counts only once from one close to
the next, or that an account owes the same after a close as before. Both are tested, within the limits
above.

**Proved about pairing:**
- Each paper is in exactly one matter, with its dates, amount and reference as they were read. No
  matter mixes two accounts.
- A payment or a credit goes uncounted only if its account has a line of its kind and amount within 14
  days. Apart from that, only a reminder or a receipt is ever taken for another kind of paper.
- A reminder leaves uncounted only if its account has a bill for its amount, dated no more than a week
  after it. That bill may be another reminder. A reminder with no amount matches any bill.
- A receipt in a bill's matter counts as a payment, unless its account has a payment of its amount, or
  a `paid:` line for it within 14 days. It never counts if that payment is in the same matter. A
  receipt with no amount matches any payment.
- In the step that matches lines to papers, a receipt that's within 14 days of a `paid:` line of its
  amount isn't counted as well. Nor is a payment or a credit that's as near a line for it, unless that
  bill has taken another one in those days. That the closest is taken, and goes with that bill, is only
  tested.
- A bill's matter has every undated or unclear paper of its account, and every refund from the bill's
  day until the next bill or reminder.
- It has every payment, credit and receipt of that time too, unless it's one bill that its lines or one
  payment settle. These may also be left out:
  - one that's within 14 days of a line for it
  - a payment or a receipt of just what a bill had left to pay, dated on or after that bill
  - a receipt that repeats a payment
- A paper is judged without a bill only if it's dated before every bill of its account. A bill's day is
  the one that it states as its own, or else the earliest that it names, so that of a plain "tax bill
  2026" is 1 January.
- When paid bills are set apart from others, the parts owe in all what the whole did. Nothing is set
  apart beside a refund, or if the whole is overpaid.
- A payment, a receipt or a bill's `paid:` line is held if a bounce of that amount is dated that day or
  in the 14 days after. This is for a bounce in another account that was read as unclear, with one
  clear amount and no reference. So one that also names a fee isn't covered.
- A receipt that would pay a bill is held if a payment of its account and amount was found in the
  archive, dated that day or in the 14 before. So is a payment, receipt or credit that would pay a bill,
  if a line for it was found there.
- A payment, credit or refund that would count toward a bill is held if it may be a second copy of one
  that was found to have paid a bill that's no longer here. Finding those is only tested.

**Proved about what leaves, and where it goes:**
- A matter with a bill is due to leave only if its payments, credits and lines, less refunds, match its
  bills to the cent, with no two currencies among them.
- A bill is held as it's read if its lines come to more than its amount.
- No matter is due to leave if one of its papers is undated, is held, reaches into a later year by its
  dates or its lines, is a policy with no end, or is in a skipped folder. Every other matter whose
  bills are matched is due to leave.
- A settled matter is planned for its first year, for its last up to the one being closed, and for just
  those in between that have a folder or get one. So is a paper of several years in an open matter,
  unless it's skipped. Whatever leaves is planned for at least one year folder.
- The step that dates papers by file time runs only with `--file-dates`, and changes no paper in which
  a date was read.

**Proved about files:**
- A close sends each file to be copied to just the year folders that are planned for it. Only once that
  has succeeded does it send files to be removed, and just those of the matters that are due to leave.
  But it first finishes an interrupted close, by that close's plan.
- No file in a skipped folder is sent to be copied or removed, even in finishing an interrupted close.
  The archive isn't opened until the skipped folders have been looked up.
- A paper's file is removed only after a comparison with its copy in the archive has succeeded. That
  happens only if the two hold the same bytes, provided that neither changes while it's being read.
- A paper's file is removed only after the system has said that nobody has it open for writing, or else
  couldn't tell, and the file's time was found to be over an hour from now.
- All else that's ever removed is the program's own: the journal, which lists what a close is about to
  remove, and a folder of drafts. Nothing but the journal is saved over, and no rename replaces a file.
- `plan` only reads files and takes a lock.

**Proved about gaps:** a month of the year is found missing just if a monthly series has no paper for
it, and has one before it and one after. Without `--skip`, no such series is overlooked. If a series is
found to start late or stop early, the month that's given is its first or its last.

**Only tested:**
- Reading names, notes and folders, which includes telling what's a bill or a bounce, whether a payment
  was made, what an amount, a currency or a reference is, which day is a bill's own, when a paper is due
  or ends, which year a month's name goes with, what a series' title is, which years, payments and
  lines the archive has, and which of its payments paid a bill that's no longer here.
- The rest of pairing: that a paid bill isn't held back without cause, which bills are settled
  together, which are set apart and what goes along, when an early payment counts, that a payment,
  a credit or a refund stays if it's here twice, papers with two references, when a payment with no
  bill stays, and that a reminder stays if it comes well after its bill was paid.
- That a second close takes nothing more. It's tried on random piles of papers, and on every account
  of four entries, where each entry is one of eight samples.
- That every account owes the same after a close as before, on random piles too.
- The rest of skipping: looking up the folders that were given, that no new folder is made in one,
  which gaps are left out, and which other matters wait so that a later close can finish the job.
- That a paper's files get one number in a year folder, and a note there speaks for no other paper.
- That copies are written whole and synced, that year folders become read-only, that removal follows
  the journal to its end, and that a resumed close reads back the journal that was saved.
- The wording of the report, and that a series which only starts late or stops early is listed.

A close is tested under kills, power cuts, disk errors, edits and other runs on a simulated machine,
and with some 19,000 files on a real disk.

**Checked at run time:** that it opens nothing but the two folders and the time zone, that the
everyday folder isn't the archive, and that no file has changed between the plan and its copy or
during its comparison.
