# Reviews
The three bugs below have been fixed. So have questions 2, 10 and 14, as README.md describes. The owner
has settled the other questions as the program behaves.

## 2027-01-08, at 68f1212
One bug, which needs an unusual plan. None was found in the cut, in refunds or in debts.

### What was tried
- 400 random books of five months against a separate model, with figures, held and corrected refunds,
  conflicts, own tiers, draws and the largest amounts. Half had months that the version before
  `take_back` closed. In each, a month was removed and made again, byte for byte.
- About 70 odd imports and plans: byte-order marks, line endings, stray quotes, repeated headers,
  formulas, other encodings and spellings of numbers. Also an id of 100 MB.
- Six importers and three closers at once for 120 months, with kills, while `status` and `payouts` ran.
- Signals, a reset socket, a terminal that hangs up, a stall of 70 s, failed writes, links, stray files,
  a book inside a book, `payouts` piped into `import`, and two earlier builds on a book with figures.
- Three million sales by as many reps closed in 16 s. Of 2,588 imports meanwhile, the slowest took
  0.2 s. A million refunds of one sale, with a million rows that share an id, closed in 7 s.

### Bug: a no-break space in a plan's header changes pay, with no warning
A header that's pasted from an email or a web page can have one (U+00A0), and it can't be seen.

```sh
commissions book init 2027-01
printf 'kind,id,rep,amount\nsale,S1,Bo,4000\n' | commissions book import -
printf 'from,percent,rep\302\240\n0,5,\n1000,6,Ann\n' > plan.csv
commissions book close 2027-01 --plan plan.csv
commissions book payouts
```

- **The right answer** is to pay Bo 200.00, since the 6% is Ann's alone, or else to refuse the plan.
  The same space is trimmed from an import's header, and from the names in a plan.
- **The program** exits with 0 and pays Bo 230.00, since Ann's tier became everyone's. The month is
  sealed, so the mended plan is refused. With that space after `draw`, a rep who earns 200.00 and has a
  draw of 400 is paid 200.00.

### For the owner to decide
Each was seen, and could cost someone money or mislead them. Most are in README.md or NOTES.md.

1. **Should a close warn when it cuts a refund's charge short?** On a sale of 4,000 that earned 250.00,
   a figure of 300 takes 250.00. After 1,000 with a figure of 200, the other 3,000 takes 50.00, where
   the ticket's rule gives 187.50. No report shows the figure of 300, so the book can differ from what
   was agreed without anyone noticing.
2. **Should a misspelled column be refused?** Under `take back` or `takeback`, a figure of 0 is ignored,
   and the rep is charged the full share. Sending the row again correctly is only a conflict. The same
   goes for a figure that an earlier version imported.
3. **Should held.csv show the figure?** Someone who corrects a held refund from that report leaves the
   figure out. A refund that was agreed at 0 then took 50.00, and only conflicts.csv shows why.
4. **Should a figure be charged when nothing is left to refund?** After a sale was refunded in full with
   a figure of 0, a second refund with a figure of 100 applied 0.00 and took 100.00.
5. **May a figure of 0 move a later refund by a cent?** On a sale of 3.00 that earned 0.20, refunding
   2.00 took 0.14 after the other 1.00 was waived, though its own share is 0.13.
6. **Should a plan's name that matches no rep get a warning?** A draw of 400 for `di` paid 400.00 to
   `di`, and Di's 200.00 as well.
7. **Should a refunded sale still lift a rep's tier?** On README.md's plan, a mistyped 10,000 that's
   refunded and sent again as 1,000 pays 75.00, and not 50.00.
8. **Should input that may be cut short be refused?** An import that ends between two lines is complete
   unless `--rows` is given. A plan that's cut from `10000,7.5` to `10000,7` seals its month.
9. **Should the last month be harder to reopen?** With its closed folder and seal both removed, `status`
   says `cut off`. It then closed under another plan, and paid 360.00 where it had paid 200.00.
10. **Should two messages be reworded?** Both give harmful or needless advice while all is well.
    - After about 10 s, a close with no `--wait` prints `waiting for the lock on …: end the run that has
      it`, and a remark about WASI. That run is the importer, and ending it excludes its sales.
    - `payouts` during a close may fail with `…-closed is missing: restore it`. It works moments later.
11. **Should a closed folder be allowed to be a link?** If one is moved out of the book and linked back,
    later closes and `payouts` stop with `access is denied`, until it's moved back.

## 2027-01-08, a second look, at 49a1aee
Two more bugs. Both need something to be replaced while an import is running. The code is the same as
in the review above, so its bug and its questions still stand.

### What was tried
- A book, or just its imports folder, put back from a backup during an import. Input that's rewritten
  while it's read, by each way of passing it. Closed standard streams, a non-blocking pipe, odd paths.
- About 7,400 runs of `import`, `close`, `status` and `payouts`, each with one system call made to fail
  or a kill at that call. No sale was lost or split, and a repeated close gave the same reports.
- 200 random books that were carried through the six versions of the program, with each month then
  made again. The reports matched. The first version's months were refused, as NOTES.md says.
- Plans with reordered rows, repeated columns and odd names, and corrections of held refunds.
- Sizes: 500 importers at once, across a cut. With 100,000 batches in a month, an import took 0.2 s and
  the close 2 s. A million sales closed in 10 s with 1,000 tiers, and in 20 s and 2.5 GB when sent 20
  times. After five years of 200,000 sales a month, an empty month closed in 2 s.

### Bug 1: an import that outlives a restore loses its own sales, or another import's
Importers are meant to run at any time, and README.md doesn't say to stop them before a restore.

```sh
printf 'from,percent\n0,5\n' > plan.csv
commissions book init 2027-01
printf 'kind,id,rep,amount\nsale,S0,Cy,100\n' | commissions book import -
cp -a book backup
(printf 'kind,id,rep,amount\nsale,S1,Bo,4000\n'; sleep 2; printf 'sale,S2,Bo,40') |
  commissions book import - --name slow &
sleep 1; mv book broken; cp -a backup book
printf 'kind,id,rep,amount\nsale,S3,Ann,1000\n' | commissions book import - --name good
wait
commissions book close 2027-01 --plan plan.csv
```

- **The right answer** is to pay Ann 50.00, or else to stop the close. `good` began after the restore,
  and was told `batch 2 of 2027-01 is complete`, so its sale has to count (rule 1 in NOTES.md).
- **The program** exits with 0, and seals the month without Ann. excluded.csv lists `good` with the
  fault of `slow`: `the last line has no line ending`. The register still has `000002.completed`.
- **An import can also vanish with no warning at all.** End the row for S2 with `\n`, leave out `good`,
  and close before the `wait`. The close doesn't wait, and excludes nothing. Then `slow` exits with 0 and
  says that it's complete, where it should fail. Its sales count in no month, and neither `status` nor
  the next close mentions them.

Both also happen if just the month's `-imports` and `-register` folders are put back. If it's `-imports`
alone, the close rightly stops at a missing batch.

### Bug 2: a file that's rewritten counts as a mixture, if a script has skipped its title line

```sh
export_at() { printf 'Sales\nkind,id,rep,amount\n'; seq -f "sale,S%06g,Ann,$1" 999999; }
export_at 100 > sales.csv; export_at 900 > next.csv
commissions book init 2027-01
{ read -r title; commissions book import - --rows 999999; } < sales.csv &
sleep 0.15; dd if=next.csv of=sales.csv bs=1M conv=notrunc; wait
```

- **The right answer** is to exclude the import, as README.md and NOTES.md say of a file that changes
  while it's being read. That does happen to `import - < sales.csv` when no line has been skipped.
- **The program** exits with 0 and says that the batch is complete. In one run, it had 557,986 sales of
  100.00 and 442,013 of 900.00, which neither file had. It takes a rewrite in place: one by `cp` was
  caught 20 times in 20, but only because the input then ended in the middle of a line.

### For the owner to decide
These go on from the list above. Each was seen.

12. **Should a corrected refund always replace a held one?** README.md says that it does, but NOTES.md
    has two exceptions, and only conflicts.csv shows either. Say R1 is held for the mistyped sale S21.
    - If a real S21 arrives in the month of the correction, as it may when ids run in sequence, R1 is
      applied to that for good. Bo lost 200.00 for a refund of Ann's sale.
    - If the right sale arrives a month after the correction, the correction has been dropped by then.
      R1 stays held for S21, and the rep keeps the commission until it's sent once more.
13. **Should invisible characters in an id or a name be refused?** `S1`, `S1` with a zero-width space
    and `S1` after a byte-order mark were paid as three sales, with no conflict. A plan's two Unicode
    spellings of `José` were each paid a draw.
14. **Should a plan's unknown columns be refused?** This is question 2, for plans. Under the header
    `reps`, Ann's tier became everyone's, and Bo was paid 230.00 and not 200.00.
15. **Should a rep's own tiers have to begin at 0?** With 5% for everyone, the one row `Ann,10000,9`
    reads like a bonus. But it replaces her 5%, so she was paid 0.00 on 4,000, and the month was sealed.
16. **Should the open month's empty folder be made again if it's lost?** Git and some backups drop empty
    folders. Every import and `status` then fail with `no such file or folder`, while `init` says that
    the month is open. README.md doesn't say what to do.
17. **Should `status` check what a close will need?** It said `closed` of a month that had lost its
    postings.jsonl, and counted a batch that was cut short as complete. One damaged receipt stops it
    from showing anything else.
18. **Should a new month's folder get the permissions of the last?** In a book that a group shared, a
    close with a umask of 022 made the next month's folder writable by its owner alone. That would shut
    out importers who run as other users, though no other user was tried.
