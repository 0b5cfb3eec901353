# commissions

Closes a commission month while sales imports keep arriving. It's a Linux command that keeps its
data in a folder, the *book*, on a local disk.

Each importer pins the open month with a shared `flock` and writes its own batch. The closer opens
the next month at once, waits for the old month's importers to finish or die, and then calculates
tiered commissions from the batches that were completed, and what to pay each rep.

## Running it
Build it with `stet build`, which writes tmp/main, and put that on your PATH as `commissions`.

```sh
printf 'from,percent\n0,5\n10000,7.5\n' > plan.csv
printf 'kind,id,rep,amount\nsale,S1,Ann,8000\nsale,S2,Ann,4000\n' > sales.csv

commissions book init 2027-01
commissions book import sales.csv
commissions book close 2027-01 --plan plan.csv
cat book/2027-01-closed/statements.csv    # Ann earned 650.00

printf 'kind,id,sale,amount\nrefund,R1,S2,1000\n' | commissions book import - --name returns
commissions book close 2027-02 --plan plan.csv
cat book/2027-02-closed/adjustments.csv   # R1 takes back 62.50 of the 250.00 that S2 earned
commissions book status
```

- **An import** is CSV with the columns `kind` (`sale` or `refund`), `id` and `amount`. A sale also
  needs `rep`, and a refund needs `sale`. It counts whole or not at all, and is safe to send again.
  If its sender could die between two lines, pass `--rows N` so that a short one is excluded.
  Unknown columns are ignored, except for some misspellings of `take_back`, as below.
- **A refund** is held until its sale has counted. If that sale's id was mistyped, send the refund
  again under its own id, naming the right sale. That replaces the held one, which is then listed in
  conflicts.csv, provided that the right sale counts by that month's close and the mistyped one doesn't.
  A refund that has been applied is never replaced. It takes back its share of what its sale earned,
  unless it has a `take_back`, as below.
- **A plan** gives the percent for the part of a rep's monthly sales above each `from`. It may also
  give reps their own terms, as below. Its only columns are `from`, `percent`, `rep`, `draw` and
  `note`. A `note` is ignored, and so is a column with no heading and nothing in it. Any other
  refuses the plan before the cut.
- **An amount** or `take_back`, or a plan's `from` or `draw`, can't have exactly three digits after its
  point, since `10.000` could be ten thousand or ten. Write `10000` or `10.00`. Such an import is
  excluded, and such a plan is refused before the cut. `1250.0000` and a percent of `7.125` are fine.
- **A close** waits as long as it takes, or for `--wait 10m`. `status` names the processes that it's
  waiting for. If a close is interrupted, the cut stands, and running it again finishes it.
- **Exit codes** are 1 for a failure, 2 for a wrong command line, and 3 if the month was cut off but
  can't be calculated yet.

| In `book/MONTH-closed/` | |
|-|-|
| statements.csv | each rep's sales, commission, refunds and net |
| payouts.csv | what to pay each rep who has a statement, a draw or a debt, and what they owe |
| sales.csv | each sale that counted, and what it earned |
| adjustments.csv | each refund, and the commission that it took back |
| excluded.csv | the partial imports, and why |
| held.csv | refunds whose sale hasn't arrived, which wait for a later month |
| conflicts.csv | rows that were skipped because they reuse an id with other details |

The reports are saved without write permission, though their folder can still be moved. Those that an
earlier version saved keep the permissions that they have.

Keep every closed folder and its `MONTH-seal.json`, since later closes read them. A closed month's
`-imports` and `-register` folders are only needed to make a lost or edited closed folder again. On
four cores, five million sales took 3 s to import, and 10 s and 2.6 GB to close.

## Terms and payouts
A plan may also have the columns `rep` and `draw`. A draw is a minimum pay that later commission
repays. Here Bo has a rate of his own, and Cy has the general tiers and a draw of 400:

```sh
printf 'rep,from,percent,draw\n,0,5,\n,10000,7.5,\nBo,0,6,\nCy,,,400\n' > terms.csv

printf 'kind,id,rep,amount\nsale,S3,Cy,3000\n' | commissions book import -
commissions book close 2027-03 --plan terms.csv
printf 'kind,id,rep,amount\nsale,S4,Cy,10000\n' | commissions book import -
commissions book close 2027-04 --plan terms.csv
printf 'kind,id,rep,amount\nsale,S5,Cy,12000\n' | commissions book import -
commissions book close 2027-05 --plan terms.csv
commissions book payouts --rep Cy
```
```
month,rep,commission,taken_back,owed_before,draw,pay,owed_after
2027-03,Cy,150.00,0.00,0.00,400.00,400.00,250.00
2027-04,Cy,500.00,0.00,250.00,400.00,400.00,150.00
2027-05,Cy,650.00,0.00,150.00,400.00,500.00,0.00
```

- **Tiers** in rows with no rep are the general ones, and there must be some. A rep's own wholly
  replace them. Rows may be interleaved, but thresholds must rise within each set. A row that names a
  rep may leave both `from` and `percent` empty.
- **A draw** needs a rep, and empty or zero means none. It may be repeated on that rep's rows, but two
  different draws are an error.
- **Terms** apply only to the month that's closed with them.
- **Pay** is the rep's net (`commission` less `taken_back`) less `owed_before`, or their draw if that's
  more. It's never negative. `owed_after` is `owed_before` plus `pay`, less the net. A debt stays until
  it's repaid, even if the rep stops selling or leaves the plan.
- **`payouts`** prints every closed month's rows, oldest first, or just those of a `--month`, a `--rep`
  or both. They're as they were sealed, whatever has become of payouts.csv. It prints nothing and exits
  with 1 if a month that it needs is lost or damaged, or if `--month` isn't closed or has no payouts.
  If the last sealed month has no folder, its close may be unfinished: wait for it, or run it again.
- **A month that an earlier version sealed** has no payouts, and passes on no debt of its own. `payouts`
  skips it, and if it's lost, it's made again without payouts.csv. Its sales can still be refunded.

## Agreeing what a refund takes back
An import may also have the column `take_back`. On a refund's row, that figure is the commission to
take back, in place of the refund's share. Here the warehouse was at fault, so R2 costs Ann nothing:

```sh
printf 'kind,id,sale,amount,take_back\nrefund,R2,S1,2000,0\nrefund,R3,S1,6000,\n' > returns.csv
commissions book import returns.csv
commissions book close 2027-06 --plan terms.csv
cat book/2027-06-closed/adjustments.csv
```
```
refund,sale,rep,sale_month,sale_earned,amount,applied,taken_back
R2,S1,Ann,2027-01,400.00,2000.00,2000.00,0.00
R3,S1,Ann,2027-01,400.00,6000.00,6000.00,300.00
```

- **A figure** is read like `amount`, but may be zero. An empty cell means none, and on a sale's row
  it's ignored. The refund still counts as refunded, and uses up its amount of the sale.
- **A misspelled heading** excludes the import if it reads `takeback` without its spaces, hyphens and
  underscores, as `Take Back` does. Any other, such as `taken back` or `take_bak`, is an unknown
  column, so its figures are ignored with no warning.
- **A refund with no figure** takes back what it would if none of that sale's refunds had one.
- **A sale never loses more than it earned.** Any refund, with a figure or without, takes back at most
  what earlier ones have left of that. Had R2's figure been 350, R3 would take back only 50.00.
- **The figure is one of a refund's details,** and a held refund keeps it. The same id with another
  figure, or with one added or left out, is a conflicting row. conflicts.csv would write R2 as
  `2000.00 of S1 taking back 0.00`. When you correct a held refund's sale, give its figure again.
- **Earlier versions** can't read a figure in a book, and say that its file is damaged.

## If files are lost
`status` shows a missing batch or closed folder, and a close that needs it stops.
- **A batch, or its receipt:** restore it. Or give the batch up, and import it again. To give up
  batch 7, leave an empty `MONTH-imports/000007.jsonl`, and remove `000007.receipt` beside it and
  `MONTH-register/000007.completed`. It's then listed as excluded.
- **A closed folder:** restore it, or close that month again with the same plan. That's refused
  unless the results match the month's seal. They won't if an earlier version sealed the month, and
  skipped a corrected refund that would now be applied. Only that version can make such a folder.
- **book.json:** restore it, or run `init` with the book's first month. Any other month is refused.

## Putting a backup back
Importers needn't be stopped first, whether you put back the whole book, a month's folders or just
their files. An import that began before the restore and can no longer count exits with 1, and says to
send it again. It leaves later imports alone. An import that had completed is removed with no warning
if the backup is older, so send that again too.

A close that finds the month's folder replaced, or its cut undone, seals nothing. It exits with 1, and
says to run it again.

Put a month's `-imports` and `-register` folders back together, and remove the files that the backup
doesn't have. Otherwise a close may stop at a missing or damaged batch, which you can give up as above.

A book that's half put back can't be told from a smaller one. So let the restore finish before you start
an import or a close, and stop a close before you put back files into the folders that it's using.

A file that ends in `.draft` plays no part. If no command is running, it was left by one that was killed.

## If a report is edited
Under a closed month, `status` names each report that `has been changed` or `is missing`. If the
month's seal can't be read or doesn't match, it says `the reports can't be checked`. A close that
calculates a month names the changed and missing reports of earlier months on standard error, and
goes on, since it doesn't use them. Closing the edited month itself again fails.

To get the original reports back, restore the folder from a backup. Or move it out of the book, and
close its month again with the same plan:

```sh
mv book/2027-01-closed edited-2027-01
commissions book close 2027-01 --plan plan.csv
```

That needs the month's `-imports` and `-register` folders. It's refused unless the results match
`book/2027-01-seal.json`, so don't try it if that file is missing. If it's refused, move the folder
back, since later closes need it.

## What's proved
The proofs are about what's worked out from a book's records. That an import's rows all reach its
batch, and that records and reports are saved whole and read back the same, is only tested.

**Across months.** These rules hold in a new book, and each close keeps them. They are in
src/history.stet.
- No sale's id counts twice, and no refund's id is applied twice.
- A refund is charged to the sale that it names, and so to that sale's rep.
- A sale's refunds, all together, take back no more than it earned, whatever their `take_back` figures.
- If none of them has a figure, they take back the commission on the part that's refunded, rounded
  down. So a sale that's refunded in full loses all that it earned.
- A refund with a figure takes back that figure. One without takes back what it would if there were no
  figures. If less than that is left of the sale's commission, it takes back what's left.
- A refund whose figure is 0 takes back nothing. No later refund makes up for it, since one with no
  figure takes back no more than its own amount earned, rounded up to the cent.

**In each month.**
- Each sale's id counts, unless an earlier month counted it. Each refund's id is applied or held,
  once, unless an earlier month applied it, and is held only if no month so far has its sale.
- The first sale to arrive with an id is the one that stands, and sales keep their order.
- If several refunds share an id that isn't applied yet, the first whose sale has counted is applied.
  If there's none, the first is held. Refunds are applied in the order that they arrived.
- A rep's commission is worked out from the total of their counted sales, by one formula. It uses their
  own tiers if the plan has any, and otherwise the general ones.
- Each sale earns what it adds to that commission: never less than nothing, or more than its amount.
- The totals that are worked out for a rep are the sums of that rep's sales and adjustments.

**Payouts.** These are in src/payouts.stet.
- A rep's total pay equals their total net plus what they now owe. That's so in a new book, and stays
  so when a month's payouts are worked out from the latest ones.
- Each rep with a statement, a draw or a debt has one payout, and nobody else has any. Its figures are
  those of their statement, their draw and their debt, and its pay follows the rule above.
- Pay and debts are never negative, and a rep who still owes is paid just their draw.

**What a close reads and saves.**
- It takes the refunds that the month before held, and then every batch from 1 to the last, in
  order. A completed batch brings all of its rows. Any other brings none, and is passed to the
  reports as excluded.
- It settles those against all that is read from every earlier month, and nothing else.
- It works out payouts from that result, the month's plan, and the debts in the latest earlier month
  that has payouts. It leaves them out only if it finds the month already sealed without any.
- The reports are made from that result and those payouts.
- The month's seal has checksums of all its sales, adjustments, held refunds and payouts. Saving a
  month fails if it's found already sealed differently.

**The order of system calls.**
- An importer asks for the month's lock as shared and without waiting, and sees that the month is
  still open after it has the lock.
- The cut doesn't ask for that lock. The closer asks for the same lock after the cut, and calculates
  only after it has got it exclusively. No single wait for it is longer than an hour.
- An import succeeds only after it has read its input without a failure, synced its batch, saved a
  receipt, and marked the batch complete in the month's `-register` folder. A close goes by the receipt.
  That a failed import never gets one that says "completed" is only tested.
- The program never asks to save over a file, or to remove or rename anything but a draft.
  The save of a closed month never asks to replace a folder, and `status` writes nothing. `payouts`
  only reads, and takes no lock.

## What's only tested
The proofs don't say that an import or a close succeeds. To cover that, and the reading and saving of
files, generated books of four months are compared with a plain model.
- Reading imports, plans, their amounts, figures and receipts, that what's saved reads back the same,
  and laying out the reports, including a statement's net and the lists of duplicates and conflicts.
- That no column of a plan is ignored, other than `note` or an empty one.
- That a month which an earlier version sealed is made again byte for byte.
- The order of payouts, which months and rows `payouts` prints, and that debts come out the same when
  a close is interrupted or a month is made again.
- That the commission formula pays each cent at its own tier's rate.
- That each lock is held until its work is done, that the system calls add up to a clean cut, and that
  a month is sealed before its reports appear. Simulations pause an importer and a closer at each file
  operation, and add kills, power cuts and disk failures. The scripts in test/ race real processes.
- That an import which outlives a restore counts or says to send it again, and harms no other.
  Simulations put the book, its folders or their files back at each file operation of an import.
  They also put the whole book back at each one of a close.
- That `status` and a later close name just the reports that differ, and that reports are read-only
  from the moment that they appear.
- Finding the first month, the open month and a month's last batch, and that a closed month's reports
  don't change.

## What's checked at run time
A close stops if a batch, a completed batch's receipt or an earlier closed month is missing, if a
completed batch or what a closed month passes on fails its checksum, or if a closed folder doesn't
match its seal. Tests lose each file and folder of a book in turn. These checks have limits:
- A loss isn't noticed if every record of it goes too, as when a whole book is put back from an old
  copy.
- An edit to a report isn't noticed if its checksum is rewritten too, in each seal that has it.
  excluded.csv's is only in the seal inside the folder.

An import is excluded if its file's size or time changes while it's being read, even if that's
standard input and a script has read some of it first. Nothing but `--rows` shows that a pipe or a file
ended early between two lines.
