# Reviews

## 2027-01-09, at df8018f
**No bug found.**

### What was tried
- 6,000 random cases through the built command, against a separate model in exact fractions, written
  for this review. They had ties, month ends, leap years, years 1 and 9999, reversals, `posted`,
  `offset_through` and `least_line`. Every figure, offset, line and next-case entry agreed, as did
  the printed tables of years and lines. Shuffling the lists changed nothing, no cut raised the
  balance, and each next case was read back with nothing to post.
- About 100 odd inputs: repeated, misspelled and null fields, odd numbers and dates, a file cut
  short, two cases in one file and deep nesting. Also a link, a full disk, and `--next` piped into
  itself. Each was read rightly or refused with a reason.
- The library, called from another project, with `posted`, `least_line` and `next_records`.
- Size. 100 years with 100,000 payments took about 1 s, or 3.4 s with 5,000 ten-year suspensions.
  100,000 entries, all on one day or each on its own, took under 0.3 s.

### For the owner to decide
These all follow NOTES.md, but could hurt a user. Unless one says otherwise, `as_of` is 2021-12-31,
2020's tax of 10,000 is due on 2021-04-15, the rates are 5 on debt and 3 on credit, and there's no
penalty. "With the penalty" means 0.5 monthly, with a cap of 25.

1. **A line can be under `least_line`, though the ticket says that none is** (NOTES.md, question 1).
   The ticket's case 1 with a `least_line` of 2 lists 2.59 and then 1.82, where one line of 4.41
   would meet every rule but the ticket's way of joining. A cut of 0.50 with a `least_line` of 100
   lists 0.02, which no joining could avoid. Nothing marks such a line.
2. **The office's own mistake can draw a penalty.** With the penalty, 20,000 is paid on 04-15. The
   office posts 62.66 of credit interest through 06-30, and refunds 10,062.66 that day. Then a
   suspension from 04-16 through 06-30 is added. The 62.66 is charged back, and so are 1.62 of
   interest and a late-payment penalty of 1.86, though the tax was paid on time.
3. **A raised tax is penalized from its due date.** With the penalty, 10,000 is paid on 04-15, and
   the correction is 4,000. It draws 180.00 of penalty, even if it was only decided on `as_of`.
4. **The books are trusted with no warning.** With the penalty, a `posted` that has the debt
   interest but omits the penalty gives a line to charge all 450.00, which may be on the books
   already. Without `posted`, a payment that was credited late gives no line. And if another year is
   overpaid by 10,000, a second run without `offset_through` cancels the same 362.56 again.
5. **A credit in another year doesn't always help.** With 2019 due the same day and overpaid by
   10,000, 2020 still draws 450.00 with the penalty. If 2020 is suspended throughout and cut by 100,
   the offset takes back 213.83 of credit interest, so the office owes 102.16 where it owed 215.99.
   And 10,000 paid on 04-15 for a year that's due on 12-31 offsets nothing, so the debt bears
   362.56. The first two are already the owner's decisions.

`least_line` can also get a case refused at 10^15, as README.md says. That took entries of 1, 10^15
and -10^15 with a `least_line` of 2, so no real taxpayer should meet it. Nor does it hurt that a
single correction may pass 10^15, if others bring the year's tax back within it.
