# commissions

This Linux command works out what to pay sales reps each month. You import sales and refunds as they
arrive, close the month, and get each rep's commission and pay.

You needn't stop imports to close a month. The close waits for those that have already begun, and
later ones go into the next month. A sale counts once, however often it's imported, and a closed
month never changes. Everything is kept in one folder, the *book*, which has to be on a local disk.

## Closing your first month
Build the program with `stet build`, and put tmp/main on your PATH as `commissions`. The examples
follow on from each other, starting in an empty folder.

Start a book, and import some sales:

```sh
commissions book init 2027-01
printf 'kind,id,rep,amount\nsale,S1,Ann,8000\nsale,S2,Ann,4000\n' > sales.csv
commissions book import sales.csv
```

Write a *plan*, and close the month with it. This one pays 5% of a rep's first 10,000 in a month, and
7.5% of the rest:

```sh
printf 'from,percent\n0,5\n10000,7.5\n' > plan.csv
commissions book close 2027-01 --plan plan.csv
```

Then see what to pay:

```sh
commissions book payouts
```
```
month,rep,commission,taken_back,owed_before,draw,pay,owed_after
2027-01,Ann,650.00,0.00,0.00,0.00,650.00,0.00
```

`payouts` prints every closed month, unless you narrow it with `--month` or `--rep`. The close also
saves these reports in book/2027-01-closed. They're read-only, though their folder can be moved.

| Report | What it lists |
|-|-|
| payouts.csv | What to pay each rep, and what they owe |
| statements.csv | Each rep's sales, commission, refunds and net |
| sales.csv | Each sale that counted, and what it earned |
| adjustments.csv | Each refund, and the commission that it took back |
| excluded.csv | The imports that didn't count, and why |
| held.csv | Refunds whose sale hasn't arrived |
| conflicts.csv | Rows that were skipped because they reuse an id with other details |

A close first *cuts off* the month, by opening the next. It then waits for earlier imports as long as
they take, unless you pass a limit such as `--wait 10m`. `commissions book status` names the processes
that it's waiting for. If a close is interrupted, the cut stands, and running it again finishes it.

The exit code is 1 for a failure, 2 for a wrong command line, and 3 if the month was cut off but can't
be calculated yet. On four cores, five million sales took 3 s to import, and 10 s and 2.6 GB to close.

## Imports
An import is CSV with the columns `kind` (`sale` or `refund`), `id` and `amount`. A sale also needs
`rep`, and a refund needs `sale`. Unknown columns are ignored. To read standard input, give `-` as
the file, and use `--name` to say what reports should call it.

An import counts whole or not at all, and is safe to send again. It's excluded if a row is bad, or if
its file's size or time changes while it's read. Input that ends early between two lines looks
complete, so if that could happen, pass `--rows N` to say how many rows to expect.

An amount with exactly three digits after its point excludes its import, or refuses its plan, since
`10.000` could be ten thousand or ten. Write `10000` or `10.00`. `1250.0000` and a percent of `7.125`
are fine.

## Refunds
A refund takes back its share of what its sale earned, unless you give another *figure* in the column
`take_back`. Here the warehouse was at fault for R2, so it costs Ann nothing:

```sh
printf 'kind,id,sale,amount,take_back\nrefund,R1,S2,1000,\nrefund,R2,S1,2000,0\n' > returns.csv
commissions book import returns.csv
commissions book close 2027-02 --plan plan.csv
```
```sh
cat book/2027-02-closed/adjustments.csv
```
```
refund,sale,rep,sale_month,sale_earned,amount,applied,taken_back
R1,S2,Ann,2027-01,250.00,1000.00,1000.00,62.50
R2,S1,Ann,2027-01,400.00,2000.00,2000.00,0.00
```

With a figure or without, a refund takes back at most what's left of its sale's commission. A heading
such as `Take Back` excludes the import, but `taken back` or `take_bak` is an unknown column, whose
figures are ignored with no warning.

A refund is held until its sale has counted. If it named the wrong sale, send it again with the same
id, the right sale and any figure. That replaces the held one, provided that the right sale counts by
that month's close and the wrong one doesn't. A refund that has been applied is never replaced.

## Plans, draws and debts
Each row of a plan is a *tier*, whose `percent` is paid on the sales above its `from`. A row with a
`rep` gives that rep tiers of their own, which wholly replace the general ones, or a `draw`. A draw is
a minimum pay that later commission repays. Here Bo has his own rate, and Cy has a draw of 400:

```sh
printf 'rep,from,percent,draw\n,0,5,\n,10000,7.5,\nBo,0,6,\nCy,,,400\n' > terms.csv
printf 'kind,id,rep,amount\nsale,S3,Cy,3000\n' | commissions book import -
commissions book close 2027-03 --plan terms.csv
printf 'kind,id,rep,amount\nsale,S4,Cy,14000\n' | commissions book import -
commissions book close 2027-04 --plan terms.csv
```
```sh
commissions book payouts --rep Cy
```
```
month,rep,commission,taken_back,owed_before,draw,pay,owed_after
2027-03,Cy,150.00,0.00,0.00,400.00,400.00,250.00
2027-04,Cy,800.00,0.00,250.00,400.00,550.00,0.00
```

A rep's *net* is their commission less what refunds took back. They're paid their net less what they
owed, or their draw if that's more, and never less than zero. They owe whatever they've been paid
beyond their net until it's repaid, even if they stop selling or leave the plan.

A plan applies only to the month that's closed with it. It needs general tiers, and each set's
thresholds must rise. A column other than these four and `note` refuses the plan before the cut.

## Three things that change pay with no warning
- **A rep's own tiers pay nothing below their first threshold.** The single row `Ann,10000,9,` in
  terms.csv would look like a bonus, but would pay Ann nothing on her first 10,000.
- **A mistyped rep is paid their draw.** A name that matches no sale isn't an error, so a draw for
  `cy` is paid to `cy`, and Cy is paid as well.
- **A refunded sale still lifts a tier,** even if it's refunded in the same month. Under plan.csv, a
  mistyped sale of 10,000 that's refunded and sent again as 1,000 pays 75.00, and not 50.00.

## What's proved
These rules are proved of what's worked out from a book's records. The proofs don't say that a command
succeeds, or that records are read and saved correctly.

- **Sales.** Each sale's id counts once over all months. The first to arrive stands, and sales keep
  their order.
- **Commission.** One formula gives it from a rep's total sales, by their own tiers or else the general
  ones. Each sale earns what it adds to that, which is between nothing and its amount. A rep's totals
  are the sums of their sales and refunds.
- **Which refunds apply.** Each refund's id is applied once at most. Its first row whose sale has
  counted is applied, in order of arrival, and is charged to that sale. If there's none, the first is
  held.
- **What they take back.** A sale never loses more than it earned. Within that limit, a refund takes
  back its figure, or else what it would if there were no figures, so none makes up for a figure of 0
  beyond rounding. With no figures, a sale loses the commission on the refunded part, rounded down.
- **Pay.** Each rep with a statement, a draw or a debt has one payout, by the rule above, and nobody else
  has any. Pay and debts are never negative. A rep's total pay equals their total net plus what they owe.
- **Closing.** A close settles last month's held refunds and all the rows of each completed import
  against every earlier month. It passes any other import to the reports as excluded. It takes debts
  from the latest month that has payouts. The reports are made from those results, and the month's
  *seal* has the results' checksums. Saving fails if the month is found already sealed differently.
- **Locks.** An importer asks for a shared lock on its month without waiting, and then sees that the
  month is still open. The cut takes no lock. A close calculates only once it has got that lock
  exclusively, and no single wait for it is longer than an hour.
- **Files.** An import succeeds only after it has read its input without a failure, synced its rows, and
  saved its receipt and then a mark that it's complete. The program never asks to save over a file or a
  closed folder, or to remove or rename anything but its unfinished work. `status` and `payouts` write
  nothing, and `payouts` takes no lock.

## What's only tested
Generated books of four months are compared with a plain model. Simulations pause commands at each file
operation, and add kills, power cuts, disk failures and restores. Scripts race real processes. Only
tests such as these cover the following:

- Imports and plans are read correctly, no plan's column is ignored unless it's a note or empty, and all
  of an import's rows are saved. An excluded import never gets a receipt that says it's complete.
- The commission formula pays each cent at its own tier's rate.
- What's saved reads back the same. The reports and `payouts` show the right rows in the right order,
  including a statement's net, the duplicates and the conflicts.
- The first month, the open month and a month's last import are found correctly.
- Each lock is held until its work is done, so that the cut is clean.
- A month is sealed before its reports appear. They're read-only from then on, the program never changes
  them, and `status` and later closes name just those that were edited.
- Debts come out the same if a close is interrupted or a month is made again. A month from before
  payouts is made again byte for byte.
- An import that outlives a restore counts or says to send it again, and harms no other.

## If something goes wrong
Keep every `MONTH-closed` folder and `MONTH-seal.json`, since later closes read them. A closed month's
`-imports` and `-register` folders are only needed to make its closed folder again.

### Lost or damaged files
Each import is saved as a numbered *batch*, with a *receipt* that says how it ended. A close stops if
a batch, a completed batch's receipt or an earlier closed month is missing, or if what it needs doesn't
match its checksum or seal. `status` shows what's missing. A loss isn't noticed if every record of it
goes too, as when a whole book is put back from an old copy. Restore the file if you can. Otherwise:

- **Give up a batch,** and import it again. For batch 7, leave an empty `MONTH-imports/000007.jsonl`,
  and remove `000007.receipt` beside it and `MONTH-register/000007.completed`.
- **Make a closed folder again** by closing its month with the same plan. That's refused unless the
  results match the month's seal.
- **Replace book.json** by running `init` with the book's first month.

### Edited reports
`status` names each report that has been changed or is missing, or says that a month's reports can't be
checked. Later closes warn of edits, but go on, since they don't use the reports. An edit isn't noticed
if its checksum is rewritten in each seal that has it, which for excluded.csv is only the one in the
folder. To get the originals back, move the folder away and close its month again:

```sh
mv book/2027-01-closed edited-2027-01
commissions book close 2027-01 --plan plan.csv
```

Don't try that if `book/2027-01-seal.json` is missing. If it's refused, move the folder back.

### Putting a backup back
You needn't stop importers first. One that can no longer count exits with 1, and says to send it again.
A close that finds its month replaced or reopened seals nothing, and says to run it again. An import that
completed after the backup is removed with no warning, so send that again too.

Put a month's `-imports` and `-register` folders back together, and remove the files that the backup
lacks, or a close may stop at a missing or damaged batch. A half-restored book can't be told from a
smaller one. So don't start an import or a close during a restore, and stop a running close before you
put files back into its folders.

## Older books
- A month that was sealed by a version without payouts has none, and adds no debt. `payouts` skips it,
  and it's made again without payouts.csv. Its sales can still be refunded.
- If a version that never replaced held refunds skipped a correction that would now be applied, only
  that version can make that month's folder again.
- Reports that were saved before they became read-only keep the permissions that they have.
- A version without `take_back` can't read a book's figures, and says that their file is damaged.
