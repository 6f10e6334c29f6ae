# Reviews

## 2027-01-09, of ed0733b

I ran the built program on a real disk: odd names, dates and notes, links in and to the archive, slips
in `--skip`, three closes at once, closes that were killed and then resumed, a journal and a copy cut
short, and 50,000 files. On 6,000 drawn accounts I compared one close with two, with a repeat, and with
a close that skips followed by one that doesn't. I didn't try power cuts or a second disk, and since I
ran as root, no permission was ever denied.

No file's contents were lost. A repeated close took nothing more, and on the drawn accounts skipping
only put things off. Below, paths are in the everyday folder, and a name with no ending is a .pdf.

### Bugs, worst first

**1. A close leaves a receipt behind that then pays another bill, and an unpaid bill is put away.**

    W/2025-11-01 bill #W 60.00
    W/2025-11-10 payment #W 60.00
    W/2025-12-01 bill #W 100.00
    W/2025-12-02 receipt #W 60.00

`close 2025` takes the November pair, and says "100.00 is unpaid" of the rest. With nothing changed,
`plan 2025` then says "40.00 is unpaid". Add these, and run `close 2026`:

    W/2026-01-02 bill #W 60.00
    W/2026-01-05 payment #W 100.00

- Right: January's bill stays, with 60.00 unpaid. Bills come to 220.00 and payments to 160.00. The
  first close took the receipt for November's payment, and money counts once (NOTES.md, rule 2). One
  `close 2026` of all six files does keep that bill.
- Seen: all four leave as finished, with exit code 0 and no warning. If only
  `W/2026-01-05 payment #W 40.00` is added, the bill of 100.00 leaves.

**2. A payment that's filed again after a close pays a second bill.**

    W/2026-11-01 bill #W 50.00
    W/2026-11-28 payment #W 50.00
    W/2026-12-01 bill #W 50.00

`close 2026` takes the November pair, and keeps December's bill. Put the same payment back, with the
same name and bytes, as a second download or a sync would, and close again.

- Right: December's bill stays unpaid, since money counts once (rule 2).
- Seen: it leaves as finished, with exit code 0. The archive has two bills of 50.00 and one payment.

**3. Finishing an interrupted close ignores what the household has changed since.** Have 3,000 dated
papers and `Z/2026 will`. Stop `close 2026` with Ctrl-C as soon as `.yearend-journal` appears, when the
will is still in place. Write `keep: yes` in `Z/2026 will.txt`, and close again.

- Right: the will stays, since "`keep: yes` keeps a paper in the everyday folders for good".
- Seen: the will is removed, and only the archive has it. The report doesn't name it, and lists its
  note under "its note says to keep it". The exit code is 0. `plan` is refused in between.

The same puts away an unpaid bill. Have `A/2026-03-01 bill #1 84.20` and `A/2026-03-09 payment #1 84.20`
among them. After the kill, rename the payment to `A/2026-03-09 payment bounced #1 84.20`, or file a
bounce beside it. The bill should stay (rule 2), and is removed without a line in the report.

**4. An account that owed 40.00 still can owe 100.00 after a close,** as the ticket on skipping
complained. Here no bill is set apart, since the first was paid before the second came.

    W/2026-11-01 bill #W 60.00
    W/2026-11-25 payment #W 60.00
    W/2026-12-01 bill #W 40.00
    W/2026-12-02 reminder #W 60.00

- Right: 40.00 is owed, before the close and after. The reminder crossed its payment in the post.
- Seen: `close 2026` takes the November pair and says "40.00 is unpaid". `plan 2026` then says
  "100.00 is unpaid", so the household is told to pay November's bill again.

**5. Some papers that still run, or are due in the new year, leave with no warning.** Each of these
should stay at `close 2026` (rule 3), and is listed as finished.

| Name | Why it should stay |
|-|-|
| `lease 2024-01-01..2026-12-31 extended to 2027` | 2027 is within a year of a fuller date. The lease stays if it begins in 2026. |
| `2026-03-10 permit expires Jun '27` | It ends in 2027, or else is unclear, as "until 30.06.27" is. |
| `2026-03-10 passport expires Mar 36` | Likewise, and 36 can't be a day. |
| `2026-12-01 form due 15th of Jan` | It's due in a month with no year. With "due 15th Jan" it stays. |
| `2026-12-01 form due in January` | Likewise. |

**6. A refund that's filed twice counts twice.**

    S/2026-03-01 bill #9 100.00
    S/2026-03-02 payment #9 200.00
    S/2026-03-20 refund #9 50.00
    Bank/2026-03-20 refund #9 50.00

- Right: the matter stays, as it would for a payment that's filed twice. The household is still owed
  50.00 (rule 2).
- Seen: all four leave as finished.

**7. After Ctrl-C, a close with `--skip` leaves a closed year writable, with a skipped paper in it.**
Close 2025 with one paper. Add `ID/2025 will`, a 400 MB `ID/2025 zvideo.mp4` and `T/2026 b`. Stop
`close 2026` while it copies the video, and run `close --skip ID 2026`.

- Right: 2025 is read-only again, and has nothing from ID (rules 6 and 12).
- Seen: "2026 is closed", with exit code 0. The archive's 2025 has mode 755, and a whole copy of the
  will is in `2025/.yearend-drafts`.

### For the owner to decide

I saw each of these. They follow README.md or NOTES.md, or neither says, but they could hurt.

A bill leaves though its payment bounced. Have `W/2026-03-01 bill #W1 84.20`, its payment on 03-09, and
in Bank a notice of 03-12 that's named:
- `payment returned 84.20 fee 5.00` or `payment returned -84.20`, whose amount can't be read
- `payment returned ref 99812 84.20`, with the bank's own reference
- `insurance debit returned #W1 84.20` or `mortgage debit returned 84.20`, which pass for policies
- `letter, debit returned 84.20`, which is archived too
- `payment reversal 84.20`, or `payment bounced` with no amount

A bill leaves though it may not be paid:
- After a close, a receipt is filed that's dated over 14 days after its archived payment, or a payment
  is filed whose receipt is in the archive. Either pays the next bill of that amount.
- A gym's payment pays a vet's bill of its amount if both have `#1001`, or if both notes say `ref: n/a`.
  `ref 4471 0013` pays `ref 4471 0012`.
- `payment #7 40 of 100.00` pays 100.00. `payment instructions #2 70.00` pays 70.00.
- `100.00 EUR` pays `100.00 SEK`.
- A bill that's saved as .txt is its own note, so a line "Paid: 2026-11-05" about the last bill settles it.
- `Bills/insurance 2026-01..2026-12 640.00` is a policy that has ended, and `To pay/2026-12-01 Vet` an
  ordinary paper.
- As README.md's limits say, a part payment of 2024 counts toward a bill of 2026, a payment of one bill's
  amount is taken for that bill's, and a reminder within two weeks of a payment leaves with it.

A paper leaves though it's still wanted:
- `2026 will.txt` doesn't speak for `2026 will.pdf.gpg`, nor a plain .txt for a .tar.gz, .7z or .markdown
  file. With `keep: yes` the note stays and the paper leaves. It also leaves if the note is a link.
- A note's `**keep:** yes`, `Due date: 2027-01-15` and `Expires: 2030-01-01` are ignored.
- `2026-05-01 TV warranty and receipt` is a receipt, and `2026-03-01 Credit Suisse life policy` a credit.
- `2026-05-01 passport valid to 2036`, `2026-01-10 permit until 12.2027` and `2026-12-01 letter due 15.01`
  belong to 2026 alone, and `2000 Main Street deed` to the year 2000.
- A saved web page leaves without its `_files` folder, and a dated file leaves a git checkout.

Others:
- The whole close stops, with nothing removed, if a 255-byte name needs a "(2)", or if a new folder has
  the name of a file in the archive.
- A file in a skipped folder becomes read-only if it has a hard link in a year folder that's filed into.
- Pages named `2026-03-01 scan.p1.jpg`, `scan.p2.jpg` and so on, each with a .txt, are slow to file:
  7 s for 1,000 pages, and 46 s for 2,000.
