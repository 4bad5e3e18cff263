# Notes

## Open questions about the spec
1. **With no `penalty`, should a penalty that was posted and later reversed have lines?** Say that
   450.00 is posted through 06-30, and -450.00 through 12-31. The year's total is zero, so the case
   is accepted, and its schedule cancels 450.00 in the first stretch and charges it in the second.
   I read rule 13 as being about the year's total, which those lines leave at zero. The alternatives
   are to refuse such a case too, or to leave both lines off.

## Rules that must always hold
1. On a day when I owe as much as I'm owed, I bear no interest and earn none.
2. None of my money is offset twice: a day's offset takes the same sum from debts as from credits,
   and never more from a year than its balance.
3. A suspended day adds no interest, though what the office posted for it is shown as it was.
4. The same corrections, entered in any order, leave me the same balance to the cent.
5. My rebuilt penalty never passes its cap on the corrected tax that was late, and no refund changes
   it. So if I paid that tax on time, I have none.
6. Whatever the dates of the entries, the books, the corrections and the schedule add up to my
   corrected balance, to the cent, and each year's lines for an item make up just that item's
   change.
7. A payment counts from its effective date, whenever it was entered.
8. No offset, and no correction to another year, changes my rebuilt penalty for a year.
9. What the office posted never changes my "after" figures or my offsets.
10. Run as it is, the next case has an empty schedule, and its "before" figures are the first
    case's "after" figures.
11. `least_line` never changes my "before" or "after" figures, my offsets or the next case's
    entries.
12. No day is on two lines for the same year and item.
13. No posted penalty is canceled by a case that gives no penalty rule.

## Other rules
- Interest compounds daily on a year's whole balance, penalties included.
- A suspension stops interest on a credit too.
- A suspended debt is still offset against a credit, which then earns nothing. So an offset can
  cost the taxpayer, as it can where credits earn more than debts bear.
- The one penalty is for late payment: a percentage of the unpaid tax for each month or part of
  one, up to a percentage of the late tax. Neither a suspension nor an offset stops it.
- The late tax is the year's tax, less its payments effective by the due date, and never below zero.
  Later payments don't lower it.
- The unpaid tax is the year's tax less its payments so far, and never below zero. A refund adds to
  the balance and bears interest, but never makes tax unpaid or late.
- `posted` is all the interest and late-payment penalty that the books hold, so an empty list means
  none. A year's "before" figures are the totals of its entries, even above the cap, on suspended
  days or for an offset debt. Entries for the same year, item and date add up, in any order.
- A case with no `penalty` is refused if any year's posted penalty totals more than zero, and the
  oldest such year is named. A `penalty` of 0 and 0 counts as given, and one of `null` doesn't.
- Without `posted`, the "before" books are worked out from the uncorrected assessments, by the same
  rules. They have every payment, rate and suspension, and no offsets after `offset_through`.
- A correction counts from its year's due date, whenever it was decided. Two equal ones both count.
- Only the sum of a year's corrections has to leave its tax at zero or more.
- A day's interest and penalty go by its opening balance. So the due date bears none, and the day
  of a payment does.
- A payment or refund before the due date counts from the due date.
- A day bears 1/365 of the yearly rate, or 1/366 in a leap year.
- Fractions of a cent are carried. A year's running totals of debt interest and of credit interest
  are each rounded to the nearest cent, half up, and only whole cents compound.
- A payment stays with the year that it names, and goes to the tax before the penalty or interest.
  An offset stops interest, but moves no money between years.
- Older years are offset first, after setting aside the suspended ones.
- A month's penalty is charged on the first day of that month of lateness, and is rounded half up.
  Months count from the due date. The cap is rounded down.
- Interest that a credit should no longer have earned is listed as a charge.
- Each year's days after its due date are cut into stretches, for each item. An entry dated on one
  of them ends a stretch, even if its amount is zero, and up to the last such date nothing else
  does, so that stretch may span suspended days. After it, or with no such entry, a stretch ends at
  a payment, a refund, a change of rate, the edge of a suspension or the end of a calendar year.
- With `posted`, a stretch's `was` is the sum of the entries dated on its last day, which may be
  zero or negative. The first stretch also has those dated on or before the due date, which end no
  stretch.
- A schedule line is for one year and item, and begins at a stretch whose figure changed. While its
  amount is under `least_line`, it takes in the next stretch, changed or not, and so it may span
  suspended days. Exactly `least_line` is enough. With none, or 0, each line is one stretch.
- A line that's still under `least_line` when its stretches run out is listed, through `as_of`,
  unless it nets to zero. So a year's last line for an item may be too small.
- A line's `was` and `now` are the sums of its stretches', and its action and amount follow from
  those. So a charge and a cancellation within it are netted.
- The next case has the corrected taxes, no corrections and no `offset_through`. It has an entry for
  every stretch, zeros included, with its last day and its `now`. They're ordered by date, then by
  year, and then as debt interest, credit interest and penalty. All else is carried over, in its
  own order, and that includes any `least_line` or `penalty`. A case that's refused has no next
  case.
- These are refused: a due date, payment or refund after `as_of`; an entry for a year with no
  assessment; two assessments for a year; two rates from one day; a rate table that begins later
  than the day after the first due date; and a JSON field that isn't known.
- So are a posted entry dated after `as_of`, or for a year that's due on `as_of`; a year whose
  entries for an item total less than zero; and `posted` together with `offset_through`.
- Amounts have two decimal places, and go up to 10^15. So do a year's corrected tax, payments,
  refunds, penalty and each kind of interest, and the balance of all the years together. With
  `posted`, so do an entry, a stretch's `was` and every figure of the statement, either side of
  zero. That includes the figures of a joined line.
- Without `posted`, a year's balance or an offset may pass 10^15. Such a case has a statement but no
  next case, since that would have `posted` and be refused.
- Percentages have four decimal places, and run from 0 to 1,000.
