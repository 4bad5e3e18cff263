# Notes

## Open questions about the spec
SPEC.md names no country's law. Each question has the answer that the program uses today.

1. **Is interest simple or compound?** It compounds daily on a year's whole balance, penalties
   included. That way every debt bears interest, so any debt can be offset against a credit.
2. **What is on the office's books now?** The office doesn't supply the interest that it posted, so
   the library works it out from the uncorrected assessments, by the same rules. It takes those
   books to have had no offsets, except through the date `offset_through`, if that's given. It
   also takes them to have every payment, rate and suspension already. So if one of those is
   entered late, `balance_after` is right, but the schedule has no lines for what it changed. The
   alternative is for the office to supply what it posted.
3. **Is a suspended debt still offset against a credit?** Yes, since equal debt and credit must
   bear no net interest. That credit then earns nothing, so suspended years are offset last.
   An offset can therefore cost the taxpayer: a credit of 10,000 at 3% loses 304.53 in a year
   against a suspended debt. So can one where credits earn more than debts bear. The alternative is
   to offset only where it helps the taxpayer.
4. **Does a suspension stop interest on a credit too?** Yes: suspended days add no interest at all.
5. **Does a suspension or an offset stop the penalty?** No. The spec ties both to interest alone.
   So a debt of 10,000 that another year's credit covers in full still draws 600 in a year at 0.5%
   a month, and that penalty bears interest. The alternative is to penalize only what isn't offset.
6. **Which penalties are there?** One for late payment: a percentage of the unpaid tax for each
   month or part of one, up to a percentage of the tax. A refund that proves too large makes tax
   unpaid again, and so draws the penalty from then on. It's too large only where it passes what
   was paid beyond the tax, plus interest on that at the credit rate, even if an offset has taken
   that interest back. The alternative is that no refund ever draws a penalty.

## Rules that must always hold
1. On a day when I owe as much as I'm owed, I bear no interest and earn none.
2. None of my money is offset twice: a day's offset takes the same sum from debts as from credits,
   and never more from a year than its balance.
3. A suspended day adds no interest.
4. The same corrections, entered in any order, leave me the same balance to the cent.
5. My penalty never passes its cap on the corrected tax.
6. The schedule accounts for every cent by which my interest and penalties changed.
7. A payment counts from its effective date, whenever it was entered.
8. No offset, and no correction to another year, changes my penalty for a year.

## Other rules
- A correction counts from its year's due date, whenever it was decided. Two equal ones both count.
- Only the sum of a year's corrections has to leave its tax at zero or more.
- A day's interest and penalty go by its opening balance. So the due date bears none, and the day
  of a payment does.
- A payment or refund before the due date counts from the due date.
- A day bears 1/365 of the yearly rate, or 1/366 in a leap year.
- Fractions of a cent are carried. A year's running totals of debt interest and of credit interest
  are each rounded to the nearest cent, half up, and only whole cents compound.
- A payment stays with the year that it names, and goes to the tax before the penalty or interest.
  An offset stops interest, but moves no money between years.
- Older years are offset first, after setting aside the suspended ones.
- A month's penalty is charged on the first day of that month of lateness, and is rounded half up.
  Months count from the due date. The cap is rounded down.
- Interest that a credit should no longer have earned is listed as a charge.
- A schedule line covers one year's days between payments, refunds, changes of rate, the edges of
  suspensions and the ends of calendar years. Nothing is listed for a figure that didn't change.
- These are refused: a due date, payment or refund after `as_of`; an entry for a year with no
  assessment; two assessments for a year; two rates from one day; a rate table that begins later
  than the day after the first due date; and a JSON field that isn't known.
- Amounts have two decimal places, and go up to 10^15. So do a year's corrected tax, payments,
  refunds, penalty and each kind of interest, and the balance of all the years together.
- Percentages have four decimal places, and run from 0 to 1,000.
