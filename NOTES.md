# Notes

## Rules that must always hold
**Imports**

1. Every sale in an import that says it's complete counts in exactly one month, however often it is
   imported, unless a restore after that removes it.
2. Nothing from a partial import counts, and the close lists every one. One import's failure never
   excludes another.
3. An importer never waits for the closer, and the closer waits only for importers that began
   before the cut.

**Commission and pay**

4. A rep's commission is what their tiers for that month give for that month's sales, to the cent.
5. No month is sealed with a plan's column ignored, other than `note` or an empty one.
6. Over the months that have payouts, a rep's total pay equals their total net plus what they now
   owe, to the cent. A debt is never negative, lost or recovered twice, even if a close is interrupted
   or a month is made again.

**Refunds**

7. A refund's id is applied once at most, however often its mistyped and corrected rows are sent, in
   any order.
8. A sale's refunds, all together, take back no more commission than the sale earned, however the
   terms change later, and whatever their `take_back` figures say.
9. A refund whose `take_back` is 0 never costs its rep anything, then or through a later refund,
   except that it may move a later refund's rounding by a cent. On a sale of 3.00 that earned 0.20,
   refunding 2.00 takes back 0.13, but 0.14 if the other 1.00 was refunded first.

**Closed months**

10. A closed month's statements and payouts never change. If a report is edited so that it differs
    from its seal, `status` never shows its month as simply closed.

## Other rules
### Names and amounts
- There is one currency. Amounts are above zero and in whole cents, and rates are 0 to 100 percent.
- Column names may be in any order and case, and spaces around them are trimmed, even no-break ones.
- Sales and refunds have separate ids. Ids and reps, in a plan too, are compared exactly after trimming
  spaces, and can't have control characters. So an invisible character, or another Unicode spelling,
  makes another id or rep.
- In reports, a name or an id that a spreadsheet would run as a formula gets a `'` in front. `--rep`
  takes the name without it.

### Imports
- A row's month is the one that was open when its import began. Dates play no part, and a month may
  be closed on any day.
- Rows arrive in the order that their imports began, and then by line. To correct a sale, refund it
  and import it under a new id.
- An import is excluded if its last line has no line ending, since its amount may have been cut short.
- Writing to an import's file excludes it even if that only adds rows, or if the file is standard input
  and a script has read some of it first. Renaming another file over it does no harm.
- A heading excludes its import if it isn't `take_back`, but reads `takeback` without its spaces,
  hyphens and underscores.
- An import that says it "may not count" failed while it was being marked complete, or found that the
  book was put back. It counts whole or not at all, and should be sent again.

### Plans and commission
- A rep's commission is rounded once a month, with half a cent going up.
- A rep's later sales are the ones that earn the higher rate. That decides what a refund takes back,
  but not the month's commission.
- Different reps' rows may be interleaved. A row that names a rep may leave both `from` and `percent`
  empty.
- A draw needs a rep. It may be repeated on that rep's rows, but two different draws are an error. A
  draw of zero is the same as an empty cell.
- A column with no heading is ignored if it has only spaces.
- A plan's last line needs no line ending, since plans are often typed by hand. So a plan that's cut
  short, from `10000,7.5` to `10000,7`, closes its month.
- A month's plan is the one given to the close that seals it, even if that close is then interrupted
  before its reports appear. Closing it again with another plan is refused.
- Plans are compared by their numbers. A row that gives a rep neither tiers nor a draw makes no
  difference. Giving a rep a copy of the general tiers makes another plan.

### Refunds
- For a refund id that no earlier month applied, a held row comes first. If no row's sale has counted,
  the first stands and is held. Every other row is a duplicate if it matches the one that stands, and
  otherwise is listed in conflicts.csv, in order of arrival. So is a held one that's replaced.
- A refund in the month of its sale is an adjustment like any other.
- Any part of a refund beyond what is left of the sale adds nothing to its share.
- A figure is read like an amount, but may be zero. An empty cell means none, and on a sale's row it's
  ignored.
- A refund with a figure still counts as refunded, and uses up its amount of the sale. Its figure is
  taken back even if nothing was left to refund, so long as enough is left of the sale's commission.
- A refund that's limited to what's left of its sale's commission is applied with no warning.
  adjustments.csv shows what it really took back.
- A figure is one of a refund's details, so the same id with another, or with one added or left out, is
  a conflicting row. Figures are compared as numbers, and as they were sent: `0` and `0.00` match, and
  two that differ conflict even if both are more than the sale earned.
- A held refund keeps its figure, though held.csv doesn't show it. conflicts.csv does, as in
  `2000.00 of S1 taking back 0.00`.

### Closing and payouts
- A month can be cut off while an earlier one is still waiting, but months are calculated in order.
- If refunds take back more than a rep earned in a month, the statement's net is negative. The debt
  is carried in the payouts, and not into the next statement.
- `payouts` prints the oldest month first, as it was sealed, whatever has become of payouts.csv.
- It prints nothing and exits with 1 if a month that it needs is lost or damaged, or if `--month` isn't
  closed or has no payouts. With `--month` it needs only that month. Otherwise it needs every sealed
  month, whatever `--rep` is, unless the seal shows that the month has no payouts.
- To `payouts`, a month is damaged if its seals can't be read or don't match, or if a `.jsonl` file in
  its closed folder is missing or changed.
- If the last sealed month has no folder, its close may be unfinished. `status` says that its reports
  are missing, `payouts` says to wait or run it again, and a later close exits with 3.

### The book's files
- A new month's folders get their permissions from the umask, and not from the month before.
- A closed folder can't be a link that leads out of the book.
- A file that ends in `.draft` plays no part. If no command is running, a killed one left it.
- Every command stops if the book holds a month from before the one that book.json names as its first.
  `init` refuses any month but the first.
- If the open month's `-imports` folder is lost, even an empty one, imports and `status` fail until
  it's put back.
- A close that stops at a missing batch has still made the cut, and the batch's number isn't reused. A
  batch that's given up is listed as excluded.
- `status` doesn't check the checksums of batches, or of what a closed month passes on.
- `status` says `the reports can't be checked` if a month's seal can't be read or doesn't match. A
  report that is there but can't be read gets a line such as `sales.csv can't be read`, and one that's
  replaced by a folder or a pipe "has been changed".
- Closing a month again fails while one of its reports is edited.
- When a closed folder is made again, excluded.csv may say less about a partial import, whose rows a
  power cut can take. Every other report has to come out the same.
- A book keeps no record outside its own folder. If the last closed folder and its seal are both
  lost, that month can be closed again under another plan.
- An import that outlives a restore usually finds out when its input ends. The restored book lists it
  as excluded only if the backup has its batch, and then as having died.

### Books from other versions
- The first version kept no seal outside a month's folder, so its months can't be made again, and the
  loss of one is only noticed once a later month has been closed. Its seals have no checksums of
  reports, so `status` says that those can't be checked, and a later close says nothing of them.
- It also kept no register, so the loss of one of its batches is only noticed if that month has a later
  batch. A batch from before the register had `.completed` files is excluded if it loses its receipt.
- If a version without payouts closes a month after one that has them, what was owed before that month
  is still owed after it. So don't also recover that by hand.
- A version without `take_back` ignored that column. A refund that it imported has no figure, so the
  same row conflicts with it if it's sent again now.
- To repeat a close by a version that accepted `10.000` in a plan, write `10.00`.
- To repeat a close by a version that didn't refuse a plan's unknown columns, leave out those that it
  ignored. That includes any with a no-break space around the heading and, before payouts, `rep` and
  `draw`.
