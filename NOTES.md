# Notes

These rules use README.md's terms. Its limits list the known cases in which the program falls short.

## What must always hold
1. No paper is ever lost or overwritten, even if the power fails or anyone saves it during the close.
2. A bill is put away only when its payments, credits and lines, less refunds, match it to the cent,
   whether its name, its note or its folder shows that it's a bill. That's money that really moved,
   counted once, however often it's filed or told of in a note, before a close or after. A line counts
   toward its own bill alone.
3. What I still need stays: undated papers, running policies, anything of the new year, and an
   ordinary paper that's due after the closed year.
4. A paper that belongs to two years can be found in both.
5. The date that a paper states decides its year, whatever its file time is.
6. A closed year is read-only, and is laid out like my everyday folders. A note there speaks for the
   paper that it came with.
7. Looking at the plan changes nothing.
8. Closing a year again, with nothing changed, takes nothing more.
9. Neither a close nor setting bills apart changes what an account owes.
10. Whatever is in a skipped folder is just as I left it, and the archive gets none of it.

## Other rules
Dates
- A folder's name never dates a paper. Years run from 1900 to 2099. Any dash reads as a hyphen.
- 14.03.2026 is day first. 03-04-2026 and 03/04/2026 could be either, so the paper stays.
- A date with a two-digit year is unclear, unless the paper has a fuller one. Neither a bare year
  nor a file's time stands in for it.
- A bare year is no date after a word such as IMG, scan or invoice. Beside a fuller date it counts
  only if it's within a year of it, so "2027-03-10 tax return 2026" belongs to both years.
- A month's name between two years takes the later, as in "Visa 2004 January 2027", and the other is a
  bare year. If they're the same it takes the first. It takes no year that has its own month, or that
  begins a period of bare years, and the end of a period keeps its month.
- A due date follows "due", "due on", "due by" or "due date". It adds its year to an ordinary paper even
  if a note gives its own date or the day is unclear, and plays no part in pairing or gaps. On any other
  paper, a date right after "due" counts only if there's no other date.
- If an ordinary paper is due or ends in a month with no year, as in "due 15 Jan", that's the next such
  month. With "due 1-15" or "until 30.06.27" it stays, unless its note has an `ends:` line.
- Only a period, or a word such as "until" or "expires on", gives a policy an end. Two dates side by
  side don't.

Kinds, references and amounts
- The words in a folder's name are parted as in a file's, so "Utility_bills", "UtilityBills" and
  "Bills2026" all count as Bills.
- A word tells a kind even at the start of a reference, as in "INVOICE-1042", or after initials, as in
  "EDFBill". By itself after a #, as in "#unpaid", it's no reference.
- Among bills, a statement or a letter is read as a bill even if its amount is unclear. So is an
  "overdue statement", or one whose note says `kind: bill`, and "Clinic payment" pairs with each. But a
  "letter, debit returned 84.20" is unclear there.
- A word such as "insurance" in a bounce's own name gives it a kind.
- A folder puts the payments below it in doubt only if its name has nothing but words of doubt, words
  for money that has moved, and numbers. So "Cancelled subscriptions" and "Unpaid" don't.
- A reference carries on past a space or an underscore only if its number follows, as in "#INV 17" and
  "#A1_1042".
- A negative amount is unclear. So is one that may run over two numbers, as "€1 500", "1 234,56",
  "$84-20" and "84€20" do, and a currency that could belong to either of two, as in "500 EUR 2026".
- One to three digits by themselves, a space or an underscore, and three digits with decimals are an
  unclear amount, as in "1 500.00" and "flat 2 950.00". Digits that end a date, a reference or a word
  aren't by themselves, as in "due Jan 15 840.00", "#7 840.00" and "Q1 840.00". Those after a hyphen
  are, as in "roof-1 500.00".
- `$` is USD, even in "CAD $84". An amount with no currency matches any.

Notes
- A label with nothing after it is ignored.
- `date:` leaves the name's period or end in force, even if only the end's year is clear. A period in
  the note replaces it.
- `due:` is unclear if it has no date, one with a two-digit year, or a second one. `covers:` and `ends:`
  are unclear if they have one date and say anything more, such as "from".
- A comma may part a line's day from its amount, and a full stop end it. Two lines that are the same both
  count. Any paper but a bill ignores lines, even a reminder that counts as a bill.

Pairing
- Folders named for a year are ignored, so Gas/2026 and Gas/2027 are one folder.
- A policy is a matter by itself, so paid premiums leave while it runs.
- An undated or unclear paper keeps its whole account open, even with `keep: yes`. If it has two
  references it keeps both open, and a bill or a payment that has two is unclear.
- A bill that comes when the earlier ones are paid is settled by itself, and an overpayment isn't
  carried on to it.
- A bill is paired from its own day, so January's payment doesn't pay "2026-12-01 tax bill 2026". That's
  the earliest day in its name, or in its note's `date:`, that's no due date and no start or end of a
  period. A reminder that counts as a bill goes by its own day too.
- A payment counts from the last day that it names, so "2026-01-20 tax payment 2026" does pay that bill.
  A reminder that repeats a bill goes by its last day too.
- A payment that's dated before its bill counts only if no other bill has their reference, and it's
  either a part of the amount or at most a week early.
- A bill that was paid in full and then partly refunded stays open until a credit note explains the
  refund.
- Of several reminders for an amount that no bill has, the earliest is the bill.
- A receipt or a reminder in another currency than its matter's keeps that matter open.
- A reminder that's dated more than a week before every bill of its amount has no bill, and stays.
- A reminder that's dated more than two weeks after the last bill of its amount was settled keeps its
  matter open. A line settles on its own day. A note on the reminder that says `kind: other` clears
  that up.
- A payment, credit or refund with no bill goes with its year. It stays if it mentions a bill, has a
  reference that's no policy's, or has the title or the amount of an open bill or its reminder. A
  receipt does the same, though it may have any reference.
- What comes before an account's first bill has no bill. While any bill of the account is open, a
  payment, credit or refund among it keeps it all here. Otherwise it goes or stays as it would
  without those bills.

Lines
- A line counts from its bill's own day, whatever its date. Its day counts for the matter's years, but
  doesn't date the bill, and gaps ignore it.
- A line takes any receipts, but one payment or credit at most: the closest pairs first, then the
  earlier. A receipt that's too far from it still confirms a payment of its amount, even the line's own.
- For a line, a bounce or a receipt of an archived payment, a date that's only a month or a year may be
  any of its days, and two amounts differ if they name different currencies. Just that matter waits, not
  its whole account.

Setting bills apart
- A bill is set apart if its lines settle it, or if a payment, dated on or after it, is just what they
  leave to pay. Then no other of those bills may have that much to pay, and no other of those payments
  that amount, apart from one that's the same money as a line.
- A receipt that counts as a payment will do for that. A credit won't, and nor will money in another
  currency than the bill's. A reminder that counts as a bill is one among the others.
- A receipt goes along if it repeats that payment, and no other among them.
- A reminder repeats each of the bills that has its amount, or all if it has none. If those are all set
  apart, it goes with the last that's dated no more than a week after it.
- The rest stay one matter, or go with the last bill if every bill was set apart.
- Nothing is set apart if the account has an undated or unclear paper.

Money that's filed twice
- Two payments, credits or refunds of one account and amount are dated alike if they have the same date,
  or one gives a day and the other only its month. They stay even if a line has taken one, and even if
  they're two real refunds of one day.
- They're also dated alike if they name the same day, other than as a due date or in a period, unless
  each names a date that the other doesn't. The one that names fewer gets the reason. Due dates, the ends
  of a period and bare years count among their dates, but not those that a note's `date:` replaces, nor
  a file's time.
- Money that would count toward a bill may be a second copy if it's dated alike with money in the archive
  that paid a bill that's no longer here. A receipt there that only confirmed a payment holds just a
  receipt. Amounts that name different currencies aren't copies.
- If a year folder was filled by hand or out of order, and that leaves a doubt about which bill a
  payment there paid, the payment holds its copy. That can keep a paid bill of several years here.
- A bill is still here if one has its account, dates and amount, and either its path, apart from endings
  and a "(2)", or a file of its size and time. So it may be moved or renamed.
- Apart from second copies, pairing reads only the archive's payments and lines, and not its receipts. A
  line there holds a nearby payment even if it has its own payment there. It holds nothing if a bill here
  has its bill's path, lines and references.
- A paper that's called "payment (2).pdf" in the archive counts with and without its number, and
  `--file-dates` dates the papers there too.

Keeping an account whole
- What an account owes is what its bills lack and, apart from that, what they're overpaid, even in a
  matter that stays for another reason. Money with no bill doesn't count.
- An account also stays whole if the rest of a group would be divided anew once a paid bill had gone,
  until a `paid:` line or the last payment clears it up.

Filing
- A year can be closed only once it's over, by the local date. It can be planned at any time.
- A paper of an earlier year goes to that year's folder, so a close may add to an older one.
- A settled matter of two years stays until the later one is closed. An open matter is filed nowhere,
  apart from a copy of any paper in it that itself covers more than one year.
- All of a paper's files get one number in a year folder, as "scan (2).pdf" and "scan (2).pdf.txt"
  do. It's the lowest, or none, at which none of their names is taken by other contents, and at which
  no note would come to speak for a file that it didn't come with.
- A copy keeps its time, its own permissions to read and its `user.` attributes, if the archive's disk
  can hold them. Everything in a year folder that a close files into loses its write permission.
- A matter stays whole, and the exit code is 1, if one of its files changes during the close, is open
  for writing or can't be moved.
- A killed close can leave a matter's files under hidden names until the next close, and `plan` is
  refused until then. The archive already has their copies.
- No everyday folder is removed. Each one named for the closed year gets one for the next beside it,
  unless its owner can't write in it or in the folder around it.
- Hidden files, links and papers in read-only folders stay. A link isn't mended if its target moves.
- If the everyday folder itself is read-only, a close that has anything to remove stops.
- A folder or a file that has to be read and can't be stops the close, with nothing more removed. That
  includes a skipped folder.
- The archive may be inside the everyday folder, around it or on another disk. It's made if it's
  missing, but the folders above it aren't.
- A second close of the same folders is refused while one is at work.

Skipping
- A folder has to be spelled just as it's listed, so `./ID`, `id`, a full path and a link are refused.
  A hidden or an empty folder will do. One that's given inside another is listed too.
- A close or a plan is refused if the archive is in a skipped folder, or the other way around.
- A settled matter that has a skipped paper is carried forward as open, and its other papers say which
  file they wait for. One that's open anyway gives its own reason.
- The other matters of that account leave, unless the next close would then judge what stays
  differently, as when a skipped reminder would lose its bill. Then they wait too. So does a policy
  that has ended, if a skipped payment, credit or refund has its reference and no bill. Other money with
  no bill goes by the bills that are open when it's no longer skipped.
- A skipped paper starts no year folder, so no long policy is copied to a year on its account.
- In finishing an interrupted close, a matter with a skipped paper stays, and its files get their names
  back if they were hidden. If part of it has gone already, the close is refused, with nothing changed.
- Skipped papers still count for a series that runs through several folders, such as Bank/2025 and
  Bank/2026. It's left out if all of its papers of the year are skipped, or, if it has none of the
  year, all of those beside it. A paper in the archive is skipped if the folder that it came from is.

Gaps
- A series is papers of one folder, title and kind, and of one reference if that recurs. It's monthly
  if it has three months or more, and at least half of its steps are of one month.
- A month's name, full or short, is left out of the title for gaps, but not for pairing.
- A paper counts for the month of its own earliest date. Those already filed for the year, and for
  the years on either side, count too.
