# Notes

## Open questions
None.

## Rules that must always hold
1. Every sale in a completed import counts in exactly one month, however often it is imported.
2. Nothing from a partial import counts, and the close lists every partial import.
3. A closed month's statements and payouts never change.
4. An importer never waits for the closer, and the closer waits only for importers that began
   before the cut.
5. A sale's refunds, all together, take back no more commission than the sale earned, however the
   terms change later, and whatever their `take_back` figures say.
6. A rep's commission is what their tiers for that month give for that month's sales, to the cent.
7. `status` never shows a month as simply closed when a report differs from what its seal recorded.
8. A refund's id is applied once at most, however often its mistyped and corrected rows are sent, in
   any order.
9. Over the months that have payouts, a rep's total pay equals their total net plus what they now
   owe, to the cent. A debt is never negative, lost or recovered twice, even if a close is interrupted
   or a month is made again.
10. A refund whose `take_back` is 0 never costs its rep anything, then or through a later refund,
    except that it may move a later refund's rounding by a cent. On a sale of 3.00 that earned 0.20,
    refunding 2.00 takes back 0.13, but 0.14 if the other 1.00 was refunded first.
11. A book with no `take_back` figures gives the same reports as it did before there were any, also
    when one of its months is made again.
12. No month is sealed with a plan's column ignored, other than `note` or an empty one.
13. An import that says it's complete counts, unless a restore after that removes it.
14. One import's failure never excludes another.

## Other rules
- A row's month is the one that was open when its import began. Dates play no part, and a month may
  be closed on any day.
- If a sale's id arrives again with other details, the first stands: the earliest month, then the
  batch that began first. To correct a sale, refund it and import it under a new id.
- For a refund id that no earlier month applied, the rows are taken in order of arrival, a held one
  first. The first whose sale has counted, in this month or earlier, stands, and is applied in its own
  place among the month's refunds. If there's none, the first stands and is held.
- Every other row with that id is a duplicate if it matches the one that stands, and otherwise is
  listed in conflicts.csv, in order of arrival. So is a held one that's replaced, which is held no
  more. An applied refund is never replaced.
- Sales and refunds have separate ids. Ids and reps are compared exactly, after trimming spaces. So
  an invisible character, or another Unicode spelling, makes another id or rep.
- One bad row excludes its whole import. So does a last line with no line ending, since its amount
  may have been cut short.
- `--rows` is optional. Without it, an export that dies between two lines counts as complete, and
  isn't listed as partial.
- A plan's last line needs no line ending, since plans are often typed by hand. So a plan that's cut
  short, from `10000,7.5` to `10000,7`, closes its month.
- An import is excluded if its file is written to while it's being read, even if that only adds rows.
  That's judged by the file's size and time. Renaming another file over it does no harm.
- Column names may be in any order and case, and spaces around them are trimmed, even no-break ones.
  A plan's column with no heading is empty if it has only such spaces.
- There is one currency. Amounts are above zero and in whole cents, and rates are 0 to 100 percent.
- A plan's reps are read as an import's are, so one with a control character is refused. A name that
  matches no sale isn't an error, so a mistyped rep is paid their draw.
- A draw of zero is the same as an empty cell. It needs no rep, and doesn't clash with a draw on
  another of the rep's rows.
- A higher tier pays only on the part of a rep's sales above its threshold. A rep whose own tiers
  begin above 0 earns nothing below the first.
- A rep's later sales are the ones that earn the higher rate, in the order that their imports began,
  and then by row. That decides what a refund takes back, but not the month's commission.
- A refund doesn't lower the volume that set a rep's tier, even in the month of the sale. So a sale
  that is refunded can still lift a rep's other sales into a higher tier. That includes a mistyped
  one: on README.md's plan, 10,000 that is refunded and sent again as 1,000 pays 75.00, and not 50.00.
- If refunds take back more than a rep earned in a month, the statement's net is negative. The debt
  is carried in the payouts, and not into the next statement.
- If an earlier version closes a month after one that has payouts, that month has no payouts and adds
  no debt. What was owed before it is still owed after it, so don't also recover that by hand.
- A rep's commission is rounded once a month, with half a cent going up.
- A refund is charged to its sale's rep. Its share is in proportion to the amount refunded, with the
  sale's running total rounded down. Any part beyond what is left of the sale adds nothing to it.
- A `take_back` figure is taken back even if nothing was left of the sale to refund, so long as enough
  is left of its commission.
- A refund that's limited to what's left of its sale's commission is applied with no warning.
  adjustments.csv shows what it really took back. held.csv doesn't show a figure.
- Figures are compared as numbers, and as they were sent. So `0` and `0.00` match, and two that differ
  conflict even if both are more than the sale earned.
- Earlier versions ignored an import's `take_back` column. A refund that one of them imported has no
  figure, so the same row conflicts with it if it's sent again now.
- A refund in the month of its sale is an adjustment like any other. One whose sale never arrives
  is held until a corrected row replaces it.
- A month's plan is the one given to the close that seals it, even if that close is then interrupted
  before its reports appear. Closing it again with another plan is refused.
- Plans are compared by their numbers. So to repeat a close whose plan had `10.000`, write `10.00`.
  A row that gives a rep neither tiers nor a draw makes no difference. Giving a rep a copy of the
  general tiers makes another plan.
- Earlier versions ignored a plan's unknown columns, those with a no-break space around the heading,
  and at first `rep` and `draw` too. To repeat such a close, leave out the columns that it ignored.
- A close stops if an earlier month's closed folder is missing, or doesn't match its seal. If the
  missing one is the last that was sealed, its close may be unfinished, so the exit code is 3.
- Every command stops if the book holds a month from before the one that book.json names as its first.
- A month that was closed before seals were kept outside its folder can't be made again. Its loss is
  only noticed once a later month has been closed. Likewise, the loss of a batch from before registers
  were kept is only noticed if its month has a later batch. A batch with no `.completed` file in the
  register, as from an earlier version, is listed as excluded if it loses its receipt.
- A month can be cut off while an earlier one is still waiting, but months are calculated in order.
- An import that reports that it "may not count" failed while it was being marked complete, or found
  that the book was put back. It counts whole or not at all, and should be sent again.
- An import that outlives a restore usually finds out when its input ends. The restored book lists it
  as excluded only if the backup has its batch, and then as having died.
- A close stops at a completed batch that is damaged. Restore the batch, or give it up as README.md
  says for a lost one.
- A close stops at a batch that is missing, since it may have been completed. The cut still happens,
  and the batch's number isn't reused.
- If the open month's `-imports` folder is lost, even an empty one, imports and `status` fail until
  it's put back.
- A new month's folders get their permissions from the umask, and not from the month before.
- A closed folder can't be a link that leads out of the book.
- `status` doesn't check the checksums of batches, or of what a closed month passes on.
- A book keeps no record outside its own folder. If the last closed folder and its seal are both
  lost, that month can be closed again under another plan.
- When a closed folder is made again, excluded.csv may say less about a partial import, whose rows a
  power cut can take. Every other report has to come out the same.
- `status` says that a month's reports are missing from when it is sealed until they appear.
- Of a month so old that its seal has no checksums of its reports, `status` says
  `the reports can't be checked`. A later close says nothing of that month.
- `payouts --month` needs only that month. Without it, every sealed month is needed, whatever `--rep`
  is, unless its seal shows that it has no payouts.
- To `payouts`, a month is damaged if its seals can't be read or don't match, or if a `.jsonl` file in
  its closed folder is missing or changed. Its reports play no part.
- `--rep` takes the name as it was imported, without any `'` that a report puts in front.
- A report that is there but can't be read, as for lack of permission, gets the line
  `sales.csv can't be read`. One that's replaced by a folder or a pipe "has been changed".
- In reports, a name or an id that a spreadsheet would run as a formula gets a `'` in front.
