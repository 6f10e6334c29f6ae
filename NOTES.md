# Notes

## Open questions
- **Does a file's time date a paper that states no date?** The spec says that a stated date
  outranks the file time, and also that an undated paper stays put. Every file has a time, so both
  can't hold if the time always stands in. By default it doesn't, and `--file-dates` asks for it.
- **Is a refund a credit?** Here it's money that came back, so it undoes a payment. A bill that was
  paid in full and then partly refunded stays open until a credit note explains the refund.
- **What becomes of papers from before the year that's closed?** Each goes to the folder of its own
  year. So a close may add to an earlier year's folder, though it never replaces anything there.

## What must always hold
1. No paper is ever lost or overwritten, even if the power fails or I save it during the close.
2. A bill is put away only when its payments and credits, less refunds, match it to the cent.
3. What I still need stays: undated papers, running policies and anything of the new year.
4. A paper that belongs to two years can be found in both.
5. The date that a paper states decides its year, whatever its file time is.
6. A closed year is read-only, and is laid out like my everyday folders.
7. Looking at the plan changes nothing.
