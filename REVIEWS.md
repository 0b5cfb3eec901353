# Reviews

## 2027-01-08, at 68f1212
One bug, which needs an unusual plan. None was found in the cut, in refunds or in debts.

### What was tried
- 400 random books of five months against a separate model, with figures, held and corrected refunds,
  conflicts, own tiers, draws and the largest amounts. Half had months that the version before
  `take_back` closed. In each, a month was removed and made again, byte for byte.
- About 70 odd imports and plans: byte-order marks, line endings, stray quotes, repeated headers,
  formulas, other encodings and spellings of numbers. Also an id of 100 MB.
- Six importers and three closers at once for 120 months, with kills, while `status` and `payouts` ran.
- Signals, a reset socket, a terminal that hangs up, a stall of 70 s, failed writes, links, stray files,
  a book inside a book, `payouts` piped into `import`, and two earlier builds on a book with figures.
- Three million sales by as many reps closed in 16 s. Of 2,588 imports meanwhile, the slowest took
  0.2 s. A million refunds of one sale, with a million rows that share an id, closed in 7 s.

### Bug: a no-break space in a plan's header changes pay, with no warning
A header that's pasted from an email or a web page can have one (U+00A0), and it can't be seen.

```sh
commissions book init 2027-01
printf 'kind,id,rep,amount\nsale,S1,Bo,4000\n' | commissions book import -
printf 'from,percent,rep\302\240\n0,5,\n1000,6,Ann\n' > plan.csv
commissions book close 2027-01 --plan plan.csv
commissions book payouts
```

- **The right answer** is to pay Bo 200.00, since the 6% is Ann's alone, or else to refuse the plan.
  The same space is trimmed from an import's header, and from the names in a plan.
- **The program** exits with 0 and pays Bo 230.00, since Ann's tier became everyone's. The month is
  sealed, so the mended plan is refused. With that space after `draw`, a rep who earns 200.00 and has a
  draw of 400 is paid 200.00.

### For the owner to decide
Each was seen, and could cost someone money or mislead them. Most are in README.md or NOTES.md.

1. **Should a close warn when it cuts a refund's charge short?** On a sale of 4,000 that earned 250.00,
   a figure of 300 takes 250.00. After 1,000 with a figure of 200, the other 3,000 takes 50.00, where
   the ticket's rule gives 187.50. No report shows the figure of 300, so the book can differ from what
   was agreed without anyone noticing.
2. **Should a misspelled column be refused?** Under `take back` or `takeback`, a figure of 0 is ignored,
   and the rep is charged the full share. Sending the row again correctly is only a conflict. The same
   goes for a figure that an earlier version imported.
3. **Should held.csv show the figure?** Someone who corrects a held refund from that report leaves the
   figure out. A refund that was agreed at 0 then took 50.00, and only conflicts.csv shows why.
4. **Should a figure be charged when nothing is left to refund?** After a sale was refunded in full with
   a figure of 0, a second refund with a figure of 100 applied 0.00 and took 100.00.
5. **May a figure of 0 move a later refund by a cent?** On a sale of 3.00 that earned 0.20, refunding
   2.00 took 0.14 after the other 1.00 was waived, though its own share is 0.13.
6. **Should a plan's name that matches no rep get a warning?** A draw of 400 for `di` paid 400.00 to
   `di`, and Di's 200.00 as well.
7. **Should a refunded sale still lift a rep's tier?** On README.md's plan, a mistyped 10,000 that's
   refunded and sent again as 1,000 pays 75.00, and not 50.00.
8. **Should input that may be cut short be refused?** An import that ends between two lines is complete
   unless `--rows` is given. A plan that's cut from `10000,7.5` to `10000,7` seals its month.
9. **Should the last month be harder to reopen?** With its closed folder and seal both removed, `status`
   says `cut off`. It then closed under another plan, and paid 360.00 where it had paid 200.00.
10. **Should two messages be reworded?** Both give harmful or needless advice while all is well.
    - After about 10 s, a close with no `--wait` prints `waiting for the lock on …: end the run that has
      it`, and a remark about WASI. That run is the importer, and ending it excludes its sales.
    - `payouts` during a close may fail with `…-closed is missing: restore it`. It works moments later.
11. **Should a closed folder be allowed to be a link?** If one is moved out of the book and linked back,
    later closes and `payouts` stop with `access is denied`, until it's moved back.
