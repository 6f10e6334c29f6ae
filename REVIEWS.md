# Reviews

Since fixed: bugs 1, 2, 4 and 6 of the first review below, and 1, 2 and 3 of the second, apart from an
undated payment that's downloaded again on another day.

## 2027-01-09, of ed0733b

I ran the built program on a real disk: odd names, dates and notes, links in and to the archive, slips
in `--skip`, three closes at once, closes that were killed and then resumed, a journal and a copy cut
short, and 50,000 files. On 6,000 drawn accounts I compared one close with two, with a repeat, and with
a close that skips followed by one that doesn't. I didn't try power cuts or a second disk, and since I
ran as root, no permission was ever denied.

No file's contents were lost. A repeated close took nothing more, and on the drawn accounts skipping
only put things off. Below, paths are in the everyday folder, and a name with no ending is a .pdf.

### Bugs, worst first

**1. A close leaves a receipt behind that then pays another bill, and an unpaid bill is put away.**

    W/2025-11-01 bill #W 60.00
    W/2025-11-10 payment #W 60.00
    W/2025-12-01 bill #W 100.00
    W/2025-12-02 receipt #W 60.00

`close 2025` takes the November pair, and says "100.00 is unpaid" of the rest. With nothing changed,
`plan 2025` then says "40.00 is unpaid". Add these, and run `close 2026`:

    W/2026-01-02 bill #W 60.00
    W/2026-01-05 payment #W 100.00

- Right: January's bill stays, with 60.00 unpaid. Bills come to 220.00 and payments to 160.00. The
  first close took the receipt for November's payment, and money counts once (NOTES.md, rule 2). One
  `close 2026` of all six files does keep that bill.
- Seen: all four leave as finished, with exit code 0 and no warning. If only
  `W/2026-01-05 payment #W 40.00` is added, the bill of 100.00 leaves.

**2. A payment that's filed again after a close pays a second bill.**

    W/2026-11-01 bill #W 50.00
    W/2026-11-28 payment #W 50.00
    W/2026-12-01 bill #W 50.00

`close 2026` takes the November pair, and keeps December's bill. Put the same payment back, with the
same name and bytes, as a second download or a sync would, and close again.

- Right: December's bill stays unpaid, since money counts once (rule 2).
- Seen: it leaves as finished, with exit code 0. The archive has two bills of 50.00 and one payment.

**3. Finishing an interrupted close ignores what the household has changed since.** Have 3,000 dated
papers and `Z/2026 will`. Stop `close 2026` with Ctrl-C as soon as `.yearend-journal` appears, when the
will is still in place. Write `keep: yes` in `Z/2026 will.txt`, and close again.

- Right: the will stays, since "`keep: yes` keeps a paper in the everyday folders for good".
- Seen: the will is removed, and only the archive has it. The report doesn't name it, and lists its
  note under "its note says to keep it". The exit code is 0. `plan` is refused in between.

The same puts away an unpaid bill. Have `A/2026-03-01 bill #1 84.20` and `A/2026-03-09 payment #1 84.20`
among them. After the kill, rename the payment to `A/2026-03-09 payment bounced #1 84.20`, or file a
bounce beside it. The bill should stay (rule 2), and is removed without a line in the report.

**4. An account that owed 40.00 still can owe 100.00 after a close,** as the ticket on skipping
complained. Here no bill is set apart, since the first was paid before the second came.

    W/2026-11-01 bill #W 60.00
    W/2026-11-25 payment #W 60.00
    W/2026-12-01 bill #W 40.00
    W/2026-12-02 reminder #W 60.00

- Right: 40.00 is owed, before the close and after. The reminder crossed its payment in the post.
- Seen: `close 2026` takes the November pair and says "40.00 is unpaid". `plan 2026` then says
  "100.00 is unpaid", so the household is told to pay November's bill again.

**5. Some papers that still run, or are due in the new year, leave with no warning.** Each of these
should stay at `close 2026` (rule 3), and is listed as finished.

| Name | Why it should stay |
|-|-|
| `lease 2024-01-01..2026-12-31 extended to 2027` | 2027 is within a year of a fuller date. The lease stays if it begins in 2026. |
| `2026-03-10 permit expires Jun '27` | It ends in 2027, or else is unclear, as "until 30.06.27" is. |
| `2026-03-10 passport expires Mar 36` | Likewise, and 36 can't be a day. |
| `2026-12-01 form due 15th of Jan` | It's due in a month with no year. With "due 15th Jan" it stays. |
| `2026-12-01 form due in January` | Likewise. |

**6. A refund that's filed twice counts twice.**

    S/2026-03-01 bill #9 100.00
    S/2026-03-02 payment #9 200.00
    S/2026-03-20 refund #9 50.00
    Bank/2026-03-20 refund #9 50.00

- Right: the matter stays, as it would for a payment that's filed twice. The household is still owed
  50.00 (rule 2).
- Seen: all four leave as finished.

**7. After Ctrl-C, a close with `--skip` leaves a closed year writable, with a skipped paper in it.**
Close 2025 with one paper. Add `ID/2025 will`, a 400 MB `ID/2025 zvideo.mp4` and `T/2026 b`. Stop
`close 2026` while it copies the video, and run `close --skip ID 2026`.

- Right: 2025 is read-only again, and has nothing from ID (rules 6 and 12).
- Seen: "2026 is closed", with exit code 0. The archive's 2025 has mode 755, and a whole copy of the
  will is in `2025/.yearend-drafts`.

### For the owner to decide

I saw each of these. They follow README.md or NOTES.md, or neither says, but they could hurt.

A bill leaves though its payment bounced. Have `W/2026-03-01 bill #W1 84.20`, its payment on 03-09, and
in Bank a notice of 03-12 that's named:
- `payment returned 84.20 fee 5.00` or `payment returned -84.20`, whose amount can't be read
- `payment returned ref 99812 84.20`, with the bank's own reference
- `insurance debit returned #W1 84.20` or `mortgage debit returned 84.20`, which pass for policies
- `letter, debit returned 84.20`, which is archived too
- `payment reversal 84.20`, or `payment bounced` with no amount

A bill leaves though it may not be paid:
- After a close, a receipt is filed that's dated over 14 days after its archived payment, or a payment
  is filed whose receipt is in the archive. Either pays the next bill of that amount.
- A gym's payment pays a vet's bill of its amount if both have `#1001`, or if both notes say `ref: n/a`.
  `ref 4471 0013` pays `ref 4471 0012`.
- `payment #7 40 of 100.00` pays 100.00. `payment instructions #2 70.00` pays 70.00.
- `100.00 EUR` pays `100.00 SEK`.
- A bill that's saved as .txt is its own note, so a line "Paid: 2026-11-05" about the last bill settles it.
- `Bills/insurance 2026-01..2026-12 640.00` is a policy that has ended, and `To pay/2026-12-01 Vet` an
  ordinary paper.
- As README.md's limits say, a part payment of 2024 counts toward a bill of 2026, a payment of one bill's
  amount is taken for that bill's, and a reminder within two weeks of a payment leaves with it.

A paper leaves though it's still wanted:
- `2026 will.txt` doesn't speak for `2026 will.pdf.gpg`, nor a plain .txt for a .tar.gz, .7z or .markdown
  file. With `keep: yes` the note stays and the paper leaves. It also leaves if the note is a link.
- A note's `**keep:** yes`, `Due date: 2027-01-15` and `Expires: 2030-01-01` are ignored.
- `2026-05-01 TV warranty and receipt` is a receipt, and `2026-03-01 Credit Suisse life policy` a credit.
- `2026-05-01 passport valid to 2036`, `2026-01-10 permit until 12.2027` and `2026-12-01 letter due 15.01`
  belong to 2026 alone, and `2000 Main Street deed` to the year 2000.
- A saved web page leaves without its `_files` folder, and a dated file leaves a git checkout.

Others:
- The whole close stops, with nothing removed, if a 255-byte name needs a "(2)", or if a new folder has
  the name of a file in the archive.
- A file in a skipped folder becomes read-only if it has a hard link in a year folder that's filed into.
- Pages named `2026-03-01 scan.p1.jpg`, `scan.p2.jpg` and so on, each with a .txt, are slow to file:
  7 s for 1,000 pages, and 46 s for 2,000.

## 2027-01-09, of a02f352

The code is the same as in the review above, so its bugs still stand. I looked where it didn't: denied
permissions, files with another owner, groups and ACLs, an archive on tmpfs, few file handles, a limit on
file size, time zones, `--file-dates`, gaps, the encodings of names and notes, one everyday folder inside
another, and a report sent into the everyday folder. 90,000 drawn names, many with notes, gave no panic.
Accounts of up to 28,000 papers, an 87 MB note and 10,000 folders each took 3 s at most. I didn't try
power cuts or a full disk.

To be denied anything as root, I ran the program under `setpriv --bounding-set=-all --inh-caps=-all`.
"Another's" means a file or folder that I gave to user 1234 with `chown`. Paths and endings are as above.

### Bugs, worst first

**1. Another's file is removed while it's being written, and the rest of it is lost.** A scanner's
service or a spouse would own such a file, in a shared folder. Open `W/2026-12-30 scan`, another's with
mode 664, and write page one. Run `close 2026`. Then write page two, and close the file.

- Right: it stays, and the exit code is 1, as with a file of my own. No paper is lost, even if it's saved
  during the close (rule 1), and a matter stays if a file "is open for writing".
- Seen: it's listed as finished, with exit code 0. The archive has page one, and page two is nowhere.

**2. A payment that's filed twice counts twice, if one copy names another date as well.**

    R/2026-03-01 bill #R 900.00
    R/2026-04-01 bill #R 900.00
    R/2026-04-02 payment for March 2026 #R 900.00
    Bank/2026-04-02 payment #R 900.00

- Right: they stay, as they do without "for March 2026". Both payments state the same day and amount,
  and April's rent is unpaid (rule 2).
- Seen: all four leave as finished, with exit code 0.

A bill of 100.00 leaves likewise with `2026-03-02 payment #9 50.00` and a sync's copy of it that has the
same bytes, named `2026-03-02 payment #9 50.00 (conflicted copy 2026-03-05)`. With `--file-dates`, so it
does with an undated payment and its `(1)`, downloaded two days later.

**3. A paper of the new year is put away, in a wrong year, if a number like a year comes before its
month.** A card's last digits, a car's model and a tax year all do it.

| Name | `close 2026` moves it to |
|-|-|
| `Visa 2004 January 2027 statement` | 2004 |
| `Golf 2019 March 14, 2027 inspection` | 2019 |
| `tax return 2025 January 2027` | 2025 |

- Right: each stays, since it states a date in 2027 (rules 3 and 5). `Visa 2004 statement January 2027`
  and `Golf 2019 14 March 2027 inspection` do stay.
- Seen: each is listed as finished, and removed. A series of 2026 that's named like the first has no
  gaps listed, though June is missing.

**4. A payment for one invoice pays another, when their references differ only after a dot or a word.**

    A/2026-03-01 vet bill #INV.1042 50.00
    G/2026-03-09 gym payment #INV.77 50.00

- Right: the vet's bill stays unpaid (rule 2). The references differ, and NOTES.md has one end only at a
  space or an underscore.
- Seen: both leave as finished. `#2026-Jan` pays `#2026-Feb` too, and `#acme-corp-17` pays `#acme-corp-18`.

**5. A note that only gives a paper's date takes away its second year.** Have
`pass 2026-07-01 - 2027-06-30`, or the same with a bare en dash, and a note that says `date: 2026-06-20`.

- Right: it's in both years, as it is with no note (rules 3 and 4). "A note's `date:` leaves the name's
  period or end in force."
- Seen: `close 2026` removes it as finished, with half a year to run.

**6. In a household of two users, one of them can't close the year.** In both cases the close stops
with "access is denied" and exit code 1, and removes nothing.

- Close 2025 with `W/policy 2025..2028`. Make the archive another's, as if they had run that close, and
  its top folder writable by my group. Add `W/2026 b`, and close 2026. Right: it's closed, since 2025 has
  the policy already and needs no change. Seen: it stops at the archive's `2025`.
- Have `W/2026 a`, and another's `V/2026/2026 d`, with both of those folders at mode 755. Right: `a`
  leaves, and V's paper stays with no new folder, as NOTES.md says of read-only folders and as happens
  after `chmod -R a-w V`. Seen: `plan` promises `V/2027/`, and the close stops at making it.

**7. A paper can be read in the archive by people whom its everyday folder keeps out.** Close 2026 with
`Med/2026 a`, where Med has mode 750 and group 77. Change Med's group to 88, add `Med/2026 b` with mode
644, and close again.

- Right: group 77 can't read `b`, and group 88 can, since "a copy keeps its readers".
- Seen: the archive's `2026/Med` has mode 550 and group 77, and `b` has mode 444. An ACL that's put on
  the folder between the closes, to keep one user out, doesn't reach the archive either.

**8. After an interrupted close, half of a matter can pay an unpaid bill.**

    Kids/W/2026-11-01 bill #W 50.00
    Kids/W/2026-11-28 payment #W 50.00
    Kids/W/2026-12-01 bill #W 50.00

Kill `close 2026` when November's bill has its hidden name and the payment hasn't yet. I used
`strace -f -e inject=renameat2:signal=KILL:when=4`. Rename W to Water, and close again. Or else give Kids
as the everyday folder of the killed close, and then close the folder around it.

- Right: December's bill stays unpaid (rule 2), and no hidden file is left once the close is finished.
- Seen: December's bill leaves with November's payment, and the exit code is 0. November's bill is still
  there as `.yearend-aside-…`. After the rename, the journal that listed it is gone.

**9. A date after the word "reference" isn't read.** Have `landlord reference 2027-01-05` and
`job reference 2025-03-14`, both last saved on 2026-12-01.

- Right: the first stays, and the second goes to 2025, whatever their file times are (rule 5).
- Seen: `close --file-dates 2026` moves both to 2026. Without that option, the second is "undated".

### For the owner to decide

I saw each of these. They follow README.md or NOTES.md, or neither says, but they could hurt.

A bill leaves though it may not be paid:
- `late payment fee #W1 25.00` counts as a payment, so with a payment of 75.00 it settles a bill of 100.00.
  By itself it leaves even from Bills, as `minimum payment 35.00` does.
- A payment in a folder named `To be paid` counts as made.
- A receipt of 50.00 for two payments of 30.00 and 20.00 counts as 50.00 more.
- The same `paid:` line in `bill.pdf.txt` and in `bill.jpg.txt` counts twice.
- These bounces don't hold their bill: `cheque returned unpaid 84.20`, which stays as a bill of its own,
  a `payment 84.20` in a folder named Bounced, and an undated bounce when `--file-dates` dates the payment.

A paper leaves though it's still wanted:
- `2021-05-01 mortgage fixed until 2026-04` is a policy that has ended.
- `pass 2026-07-01 to 30.06.27`, `statement 2026-12-15..01-14`, `2026-03-01 pass 2026 - 2028` and
  `2026-05-01 permit expires in 2030` belong to 2026 alone.
- With `--file-dates`, the file's time decides for `14-Mar-27 ticket`, `2025.03 statement`, `2025Q1 statement`
  and `20250314101500`. The first is a paper of the new year, and `14-03-27 ticket` stays.
- `keep: yes` is missed in `2026 will.txt` for `2026 Will.pdf`, or if the two names encode an ü differently.
  So it is after a no-break space or "+ ", and in a note whose lines end in CR alone.

Gaps:
- None are listed, though June is missing, for a series named like `2026-Mar-14 statement`,
  `2026 03 14 statement`, `Mar statement 2026`, `2026-03 statement no 43` or
  `2026-03-01 rent receipt, lease 2025-07..2027-06`, or for one that's dated by `--file-dates`.
- A month is called missing though its paper is there, if that's `2026-06 statement (1)`, if a close gave
  it a "(2)", or if it's the second of `2026-05..2026-06`. `3-2026 statement` and its fellows give
  "nothing before 2026-10".

Others:
- A file of my own that's still being written stays, but its unfinished copy keeps the plain name in the
  archive for good, and the whole one gets "(2)". So does a report that's sent to `2026 close report.txt`.
- A new year's folder gets neither the sticky bit nor the default ACL of the old one, so 1777 becomes 777.
- An editor's backup of a bill's note, ending in `.txt~`, is a second bill, and is listed as unpaid.
- Another's private folder stops the close even with `--skip`, as NOTES.md's first question says.
