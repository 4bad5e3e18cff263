# Reviews

## 2027-01-09, at df8018f
**No bug found.**

### What was tried
- 6,000 random cases through the built command, against a separate model in exact fractions, written
  for this review. They had ties, month ends, leap years, years 1 and 9999, reversals, `posted`,
  `offset_through` and `least_line`. Every figure, offset, line and next-case entry agreed, as did
  the printed tables of years and lines. Shuffling the lists changed nothing, no cut raised the
  balance, and each next case was read back with nothing to post.
- About 100 odd inputs: repeated, misspelled and null fields, odd numbers and dates, a file cut
  short, two cases in one file and deep nesting. Also a link, a full disk, and `--next` piped into
  itself. Each was read rightly or refused with a reason.
- The library, called from another project, with `posted`, `least_line` and `next_records`.
- Size. 100 years with 100,000 payments took about 1 s, or 3.4 s with 5,000 ten-year suspensions.
  100,000 entries, all on one day or each on its own, took under 0.3 s.

### For the owner to decide
These all follow NOTES.md, but could hurt a user. Unless one says otherwise, `as_of` is 2021-12-31,
2020's tax of 10,000 is due on 2021-04-15, the rates are 5 on debt and 3 on credit, and there's no
penalty. "With the penalty" means 0.5 monthly, with a cap of 25.

1. **A line can be under `least_line`, though the ticket says that none is** (NOTES.md, question 1).
   The ticket's case 1 with a `least_line` of 2 lists 2.59 and then 1.82, where one line of 4.41
   would meet every rule but the ticket's way of joining. A cut of 0.50 with a `least_line` of 100
   lists 0.02, which no joining could avoid. Nothing marks such a line.
2. **The office's own mistake can draw a penalty.** With the penalty, 20,000 is paid on 04-15. The
   office posts 62.66 of credit interest through 06-30, and refunds 10,062.66 that day. Then a
   suspension from 04-16 through 06-30 is added. The 62.66 is charged back, and so are 1.62 of
   interest and a late-payment penalty of 1.86, though the tax was paid on time.
3. **A raised tax is penalized from its due date.** With the penalty, 10,000 is paid on 04-15, and
   the correction is 4,000. It draws 180.00 of penalty, even if it was only decided on `as_of`.
4. **The books are trusted with no warning.** With the penalty, a `posted` that has the debt
   interest but omits the penalty gives a line to charge all 450.00, which may be on the books
   already. Without `posted`, a payment that was credited late gives no line. And if another year is
   overpaid by 10,000, a second run without `offset_through` cancels the same 362.56 again.
5. **A credit in another year doesn't always help.** With 2019 due the same day and overpaid by
   10,000, 2020 still draws 450.00 with the penalty. If 2020 is suspended throughout and cut by 100,
   the offset takes back 213.83 of credit interest, so the office owes 102.16 where it owed 215.99.
   And 10,000 paid on 04-15 for a year that's due on 12-31 offsets nothing, so the debt bears
   362.56. The first two are already the owner's decisions.

`least_line` can also get a case refused at 10^15, as README.md says. That took entries of 1, 10^15
and -10^15 with a `least_line` of 2, so no real taxpayer should meet it. Nor does it hurt that a
single correction may pass 10^15, if others bring the year's tax back within it.

## 2027-01-09, second review, at bf8b24c
**No bug found.** This one looked where the first didn't.

### What was tried
- 2,000 random taxpayers, each corrected three times through `--next`, in two orders, with `as_of`
  moving on and payments added. Each chain ended at the figures and offsets of a single run, and its
  schedules added up to them. Posting each line by hand as an entry left nothing more to post.
- The same cases with one thing changed. Paying more or earlier, a higher credit rate or no penalty
  never raised the balance, and a refund or a higher debt rate never lowered it. Splitting payments
  or repeating suspensions changed nothing. The printed offsets and balances matched the JSON.
- The program from before `least_line` (3099410). Without that field, it printed the same bytes. So
  did the build from `stet release`, against the plain build, on 500 cases.
- About 60 inputs such as other programs write: a byte-order mark, UTF-16, quoted amounts, floating
  point noise, dates with times, and a statement given as a case. None was misread.
- From another project: matching on `Problem` and `TooLarge`, corrections at the ends of `Money`'s
  range, and saving `Records` or a `Statement` as JSON and reading it back.
- Size. 30 years of daily rates, with their next case of 58 MB, 500,000 corrections, and 10,000
  suspensions of single years each took under a second.

### For the owner to decide
The five points above still stand. These too follow NOTES.md or a ticket, but could hurt a user.
They start from the same case as those.

6. **A posted penalty that the rule doesn't explain is canceled in full, with no warning.** With the
   penalty, the books rightly hold 450.00 of it and 371.11 of interest. If they also hold a penalty
   of 2,000 for late filing, the schedule cancels that, with no correction at all. Yet `posted` is
   described as all the penalty on the books. And if the optional `penalty` field is forgotten, it
   cancels the 450.00 and 8.55 of interest.
7. **The penalty can be more than the sum that was late,** since its cap is on the whole tax. Take 5
   monthly with a cap of 25, and an `as_of` of 2025-12-31. If 9,000 is paid on time, the other 1,000
   draws 2,500.00. An unpaid tax of 1,000 draws 250.00. This rule is already the owner's decision,
   but the question didn't show that cost.
8. **Interest posted under a wrong due date can't always be unwound.** The office posted 20.57
   through 04-30, and the due date turns out to be 05-17. That case is refused, as the ticket on
   `posted` asks. The clerk has to give the entry a false date to get it canceled.
9. **A mistyped or repeated payment passes unnoticed.** With the penalty, 10,000 paid on 2021-12-01
   leaves 729.83 owing. Typed as 2012-12-01, eight years before the tax year, it counts as on time,
   and nothing is owed. With no penalty, 10,000 paid on 04-15 and listed twice has the office owing
   10,215.99. The statement lists no single payment, and so no such date.
10. **A joined line comes apart if `least_line` is later dropped.** Post the two lines of the
    ticket's case 2 as entries on their last days, beside the original three, and set the tax to
    9,900. With 1.06 there's no line. With no `least_line`, it cancels 1.05 and charges 1.05. The
    balance is right, and books taken from `--next` don't do this.
