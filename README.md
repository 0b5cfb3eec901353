# commissions

Closes a commission month while sales imports keep arriving. It's a Linux command that keeps its
data in a folder, the *book*, on a local disk.

Each importer pins the open month with a shared `flock` and writes its own batch. The closer opens
the next month at once, waits for the old month's importers to finish or die, and then calculates
tiered commissions from the batches that were completed.

## Running it
Build it with `stet build`, which writes tmp/main, and put that on your PATH as `commissions`.

```sh
printf 'from,percent\n0,5\n10000,7.5\n' > plan.csv
printf 'kind,id,rep,amount\nsale,S1,Ann,8000\nsale,S2,Ann,4000\n' > sales.csv

commissions book init 2027-01
commissions book import sales.csv
commissions book close 2027-01 --plan plan.csv
cat book/2027-01-closed/statements.csv    # Ann earned 650.00

printf 'kind,id,sale,amount\nrefund,R1,S2,1000\n' | commissions book import - --name returns
commissions book close 2027-02 --plan plan.csv
cat book/2027-02-closed/adjustments.csv   # R1 takes back 62.50 of the 250.00 that S2 earned
commissions book status
```

- **An import** is CSV with the columns `kind` (`sale` or `refund`), `id` and `amount`. A sale also
  needs `rep`, and a refund needs `sale`. It counts whole or not at all, and is safe to send again.
  If its sender could die between two lines, pass `--rows N` so that a short one is excluded.
- **A plan** gives the percent for the part of a rep's monthly sales above each `from`.
- **A close** waits as long as it takes, or for `--wait 10m`. `status` names the processes that it's
  waiting for. If a close is interrupted, the cut stands, and running it again finishes it.
- **Exit codes** are 1 for a failure, 2 for a wrong command line, and 3 if the month was cut off but
  can't be calculated yet.

| In `book/MONTH-closed/` | |
|-|-|
| statements.csv | each rep's sales, commission, refunds and net pay |
| sales.csv | each sale that counted, and what it earned |
| adjustments.csv | each refund, and the commission that it took back |
| excluded.csv | the partial imports, and why |
| held.csv | refunds whose sale hasn't arrived, which wait for a later month |
| conflicts.csv | rows that were skipped because they reuse an id with other details |

Keep every closed folder, since later closes read them. A closed month's `-imports` folder is only an
audit trail. On four cores, five million sales took 3 s to import, and 11 s and 2.6 GB to close.

## What's proved
These are about one month's calculation, given the rows and the earlier months that were read.
- Each sale's id counts exactly once, unless an earlier month counted it, and then not at all.
- Each refund's id is applied or held exactly once, unless an earlier month applied it.
- A rep's commission is the tiers' formula on their counted sales, and what those sales earned adds
  up to it. No sale earns less than nothing or more than its amount.
- A sale's refunds, with those of earlier months, take back no more than it earned.

These are about the order of system calls.
- An importer asks for the month's lock as shared and without waiting, and sees that the month is
  still open after it has the lock.
- The cut doesn't ask for that lock, and the closer's wait succeeds only with an exclusive one.
- A batch is marked complete only after its rows are synced.
- The save of a closed month never asks to replace a folder.

## What's only tested
- That those calls add up to a clean cut. Simulations pause an importer and a closer at each file
  operation, and add kills, power cuts and disk failures. The scripts in test/ race real processes.
- That partial imports are left out and listed, and that a closed month's reports don't change.
- That a refund's share reaches the right rep, and that a full refund takes back all that was earned.
- Reading CSV, finding an id in earlier months, carrying held refunds, and writing the reports.

Checksums on completed batches, and on what closed months pass on, are checked at run time. A
mismatch stops the close. Nothing notices an edit to the reports themselves.
