# Notes

## Rules that must always hold
1. On a day when I owe as much as I'm owed, I bear no interest and earn none.
2. None of my money is offset twice: a day's offset takes the same sum from debts as from credits,
   and never more from a year than its balance.
3. A suspended day adds no interest, though what the office posted for it is shown as it was.
4. The same corrections, entered in any order, leave me the same balance to the cent.
5. A payment counts from its effective date, whenever it was entered.
6. My rebuilt penalty for a year never passes its cap on the corrected tax that was late, so if I
   paid that tax on time, I have none. No refund, offset or correction to another year changes it.
7. A case that gives no penalty rule never changes a year's total of posted penalty. A penalty that
   was posted and later reversed totals zero, so it's accepted, and it keeps both its lines.
8. Whatever the dates of the entries, the books, the corrections and the schedule add up to my
   corrected balance, to the cent. Each year's lines for an item make up just that item's change,
   and no day is on two of them.
9. Neither what the office posted nor `least_line` changes my "after" figures or my offsets. Nor
   does `least_line` change my "before" figures or the next case's entries.
10. Run as it is, the next case has an empty schedule, and its "before" figures are the first
    case's "after" figures.

## Other rules
- **Corrections.** A correction counts from its year's due date, whenever it was decided. Two equal
  ones both count, and only the sum of a year's corrections has to leave its tax at zero or more.
- **Payments and refunds.** One before the due date counts from the due date. A payment stays with
  the year that it names, and goes to the tax before the penalty or interest. A day's interest and
  penalty go by its opening balance, so the due date bears none, and the day of a payment does.
- **Interest.** It's on a year's whole balance, penalties included, and a suspension stops it on a
  credit too. A day bears 1/365 of the yearly rate, or 1/366 in a leap year. Fractions of a cent are
  carried. A year's running totals of debt interest and of credit interest are each rounded to the
  nearest cent, half up, and only whole cents compound.
- **Offsets.** An offset stops interest, but moves no money between years. Older years are offset
  first, and suspended ones after all the rest. A suspended debt is still offset against a credit,
  which then earns nothing. So an offset can cost the taxpayer, as it can where credits earn more
  than debts bear.
- **The penalty.** It's charged for each month of lateness or part of one, on that month's first
  day, counting from the due date. A suspension doesn't stop it. A month's penalty is rounded half
  up, and the cap down. The unpaid tax is the year's tax less its payments so far, and the late tax,
  which sets the cap, is its tax less the payments effective by the due date. Neither is ever below
  zero.
- **The "before" books.** With `posted`, a year's figures are the totals of its entries, even above
  the cap, on suspended days or for an offset debt. Without it, they're worked out from the
  uncorrected assessments by the same rules, with every payment, rate and suspension, and with no
  offsets after `offset_through`.
- **Stretches.** Each year's days after its due date are cut into stretches, for each item.
  - An entry dated on one of those days ends a stretch, even if its amount is zero. Up to the last
    such date nothing else does, so a stretch may span suspended days.
  - After that, or with no such entry, a stretch ends at a payment, a refund, a change of rate, the
    edge of a suspension or the end of a calendar year.
  - With `posted`, a stretch's `was` is the sum of the entries dated on its last day, in any order,
    and may be zero or negative. The first stretch also has those dated on or before the due date.
- **Lines.** A line is for one year and item, and begins at a stretch whose figure changed.
  - While its amount is under `least_line`, it takes in the next stretch, changed or not, suspended
    or not. Exactly `least_line` is enough. A line that runs out of stretches isn't listed if it
    nets to zero.
  - Its `was` and `now` are the sums of its stretches', and its action and amount follow from those.
    Interest that a credit should no longer have earned is listed as a charge.
- **The next case.** It has the corrected taxes, no corrections and no `offset_through`. It has an
  entry for every stretch, zeros included, with its last day and its `now`. They're ordered by date,
  then by year, and then as debt interest, credit interest and penalty. All else is carried over, in
  its own order. A case that's refused has no next case.
- **Refusals.** Besides those in README.md, these are refused:
  - a due date, payment, refund or posted entry after `as_of`
  - two assessments for a year, or anything that names a year with no assessment
  - two rates from one day, or a rate table that begins later than the day after the first due date
  - a year whose entries for an item total less than zero
  - a JSON field that isn't known

  If several years have a posted penalty and there's no `penalty`, the oldest is named.
- **The limit.** Percentages have four decimal places, and run from 0 to 1,000. Amounts have two,
  and go up to 10^15.
  - So do a year's corrected tax, payments, refunds, penalty and each kind of interest, and the
    balance of all the years together.
  - With `posted`, so do an entry, a stretch's `was` and every figure of the statement, joined lines
    included, on either side of zero.
  - Without `posted`, a year's balance or an offset may pass 10^15. Such a case has a statement but
    no next case, since that would have `posted` and be refused.
