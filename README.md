# Tax Interest Unwound

A library that recomputes interest and penalties after a tax assessment changes, with a small
command that drives it. It replays a taxpayer's years day by day as corrected, offsetting any year's
debt against another's credit, and compares that with what the office posted. The difference is a
dated schedule of what to cancel, charge or pay. If a case doesn't say what was posted, the years
are replayed as assessed too.

Interest compounds daily. NOTES.md has that and the other choices that the spec left open, so
compare them with your own law first.

## The command

    stet build
    tmp/main examples/reduced.json           # prints examples/reduced.txt
    tmp/main --json < examples/reduced.json  # the same statement as JSON

In that case, the tax for 2019 is cut by 5,000. The overpayment then covers a late payment for 2020:

    From        Through     Year  Action  Item                Was     Now  Amount
    2020-04-16  2020-07-15  2019  cancel  penalty          180.00  105.00   75.00
    2020-07-16  2020-10-01  2019  cancel  debt interest    131.61   76.77   54.84
    ...
    2021-04-16  2021-06-30  2020  cancel  debt interest     31.67    0.00   31.67
    2021-07-01  2021-12-31  2019  pay     credit interest    0.28  120.93  120.65

It exits with 1 for a mistake in the case, 2 for a wrong option or a file that it can't read, and 3
if output was lost.

| A case's field | What it holds |
|-|-|
| `as_of` (required) | The last day to work out |
| `assessments` (required) | `year`, `due` and `tax`, once for each year, as they stand on the books |
| `rates` (required) | `from`, `on_debt` and `on_credit`, in percent a year, until the next entry |
| `corrections` | `year` and `change`, which is negative for a reduction |
| `payments`, `refunds` | `year`, `effective` and `amount` |
| `suspensions` | `from` and `through`, both included, and a `year` unless it's for all of them |
| `penalty` | `monthly`, in percent of the unpaid tax, and `cap`, in percent of the tax that wasn't paid by its due date |
| `posted` | All the interest and late-payment penalty on the books: `year`, `item`, `through` and `amount` |
| `offset_through` | Only without `posted`: the last day that the books already have offsets for |
| `least_line` | The smallest amount that's worth a line of the schedule |

A `penalty`, `posted`, `offset_through` or `least_line` of `null` counts as not given.

A refund adds to the balance and bears interest, but never makes tax unpaid. Even a refund of the
tax itself draws no penalty, so leave a bounced payment out, and don't enter it as a refund.

An entry's `item` is `debt_interest`, `credit_interest` or `penalty`. `through` is the last day that
it was worked out for, and a reversal has a negative `amount`. An empty `posted` means that the
books hold none. An entry dated on or before its year's due date, as when the office had that date
wrong, is compared along with the first days after it. It's refused if the year is due on `as_of`.

`posted` is for the late-payment penalty alone. Any other kind that's entered there, such as one for
late filing, gets canceled, and so does interest on it.

If a year's posted penalty totals more than zero, the case needs `penalty`, and is refused without
it. To cancel that penalty on purpose, give a `monthly` and a `cap` of 0. `--next` prints `penalty`
only if the case has one.

### Fewer lines

A line for less than `least_line` takes in the days that follow it, for the same year and item,
until it's large enough. The balances stay the same. With `"least_line": 100`, the eight lines of
examples/reduced.json become four:

    From        Through     Year  Action  Item                Was     Now  Amount
    2020-04-16  2020-10-01  2019  cancel  penalty          360.00  210.00  150.00
    2020-07-16  2021-12-31  2019  cancel  debt interest    131.61   76.77   54.84
    2020-10-02  2021-12-31  2019  pay     credit interest    4.27  223.51  219.24
    2021-04-16  2021-12-31  2020  cancel  debt interest     34.22    0.00   34.22

Two of them reached `as_of` while they were still under 100. They're listed anyway, since the
schedule has to add up.

### A second correction

`--next` prints the case as it stands once the corrections and the schedule are posted, as JSON. In
examples/posted.json, a tax of 10,000 is cut by 4,000. Its next case has a tax of 6,000, and the
rebuilt interest in `posted`. Run as it is, that has nothing to post. To put the 4,000 back, add a
correction to it:

    tmp/main --next examples/posted.json > tmp/next.json
    sed '1s/{/{ "corrections": [{ "year": 2020, "change": 4000 }],/' tmp/next.json | tmp/main

That prints:

    From        Through     Year  Action  Item               Was     Now  Amount
    2021-04-16  2021-06-30  2020  charge  debt interest    62.79  104.65   41.86
    2021-07-01  2021-10-01  2020  charge  debt interest    77.72  129.54   51.82
    2021-10-02  2021-12-31  2020  charge  debt interest     0.00    2.94    2.94
    2021-10-02  2021-12-31  2020  charge  credit interest  28.97    0.00   28.97

    Balance on 2021-12-31
    Before: the office owes 3,888.46
    After:  the taxpayer owes 237.13

You can also move the next case's `as_of` on, and add the payments and entries made since.

## The library

Add it to a Stet program with `stet add DIR tax/unwind`, where DIR is this folder. unwind.stet lists
what it offers. `unwind` takes the office's `Records` and a list of corrections, and returns a
`Statement`. It reads no file or clock. It fails with a `Problem` that says what's wrong with the
input, or with `TooLarge`. `next_records` takes the same arguments, and returns the `Records` that
`--next` prints.

```stet
import time { Date }
import tax/unwind { Assessment, Correction, RateChange, Records, unwind }

fn main() {
  due = Date.of(2021, 4, 15) else panic("that's a date")
  records = Records {
    as_of: Date.of(2021, 12, 31) else panic("that's a date"),
    assessments: [Assessment { year: 2020, due, tax: 3000 }],
    rates: [RateChange { from: due, on_debt: 5, on_credit: 3 }],
  }

  for line in unwind(records, [Correction { year: 2020, change: -1000 }]).schedule {
    Console.print("{line.action.name} {line.amount}")  // cancel 36.26
  }
}
```

## What's proved

The proofs are about `unwind` and `next_records`, for every input. They begin with the `Records` and
the corrections, and end with the `Statement` or the next `Records`.

A *stretch* is a run of one year's days that's compared as a whole, such as the days between two
posted entries (NOTES.md says where they break). A line is one stretch, or several if `least_line`
joins them.

**It follows the rules.** src/rules.stet says how each day follows from the one before: the rate,
the offset, the interest and the penalty, with their rounding. It's written apart from the code.
- Every assessed year is listed once, oldest first. Its corrected tax is its assessed tax plus its
  corrections.
- Its "after" figures are what those rules give for `as_of`. So each day counts once, and every day
  of the corrected books is offset.
- With `posted`, its "before" penalty and interest are the totals of its entries, and its balance
  follows from them. Without, its "before" figures are what the rules give too.
- Each payment and refund counts once, from its effective date, or from the due date if it's early.
- `balance_before` and `balance_after` are the totals of the years' balances.
- A line's `now` is what its days add in the corrected books. Its `was` is what was posted for those
  days, or without `posted`, what they add in the "before" books. What was posted on or before the
  due date counts as posted for the first stretch. A line's action and amount make up the
  difference. The lines are in order of their first days.
- A line never splits the days that an entry for its year and item covers. It only spans such
  entries of different dates after the due date if `least_line` is above 0.
- No day is on two lines for the same year and item. A line is only for less than `least_line` if it
  runs through `as_of`, so a year and item have at most one such line.
- For each assessed year and each day, the offset that's listed is the one that the rules make.

**It answers.** A call always ends, and never panics, unless memory runs out.
- A case with one of the faults that `Problem` lists is refused. Any other is accepted, unless a
  total passes 10^15.
- With `posted`, no figure of the statement passes 10^15, which is checked on every call. If
  `least_line` is above 0 too, the proof that a case is accepted asks for more: that any line which
  could be joined from its stretches would be within that limit.

**The next case is settled.** Run as it is, it's accepted, its schedule is empty, and its "before"
figures are the first case's "after" figures.
- It has the corrected taxes, entries in order of date and no `offset_through`. All else is carried
  over. At each entry's date, the entries so far total what the rules give for that year and item.
- A case that's refused has no next case. Any other has one, unless a year's corrected balance or
  an offset passes 10^15.

**It does no harm of these kinds.** These claims, in src/harm.stet and src/unwind.stet, check the
rules themselves. They do share the rules' meaning of a balance, a suspended day and a payment's
date. Those that compare two statements hold where both cases are accepted: near 10^15, adding
`posted` or `least_line` can get a case refused.
- What the office posted changes no "after" figure, and no year's offset on any day.
- `least_line` changes no "before" or "after" figure, and no offset. Nor does it change what the
  next case's entries total by each of their dates, given that those dates stay the same.
- In the corrected books, a day that begins with equal debt and credit adds no interest to any
  year, not even a fraction of a cent. So if `balance_after` is zero, the same case a day later
  shows the same "after" interest. Its "before" interest and its penalty may still grow.
- A suspended day adds no interest to its year. So two statements of the same case show the same
  interest for a year that was suspended on every day between them.
- Without `posted`, and with no `least_line` above 0, no line of interest includes a suspended day.
- No day's offsets use more of a year's debt or credit than it has. Each listed offset takes the
  same sum from debts as from credits, and no day is listed twice.
- The same corrections in any order give the same statement, or are refused in every order.
- No year's rebuilt penalty is above its cap on the corrected tax that wasn't paid by the due date.
  So a year that was paid on time has none. Without `posted`, the same goes for the "before" penalty
  and the assessed tax.
- Two cases that differ only in their refunds have the same penalties, before and after.
- If a case with no `penalty` is accepted, every year's penalty is zero before and after, so its
  penalty lines net to zero. It can still have some, for an entry that a later one reverses.
- Cutting a year's tax never raises its rebuilt penalty, and raising the tax never lowers it. An
  offset or a correction to another year never changes it. A penalty in `posted` isn't rebuilt, so
  it may be higher or lower.
- `balance_before`, the corrections and the schedule's lines add up to `balance_after`, to the cent,
  whatever the dates of the entries. Each year's lines for an item make up just that item's change.
- A year whose corrected tax was paid by its due date, and that had no refund, ends up with no
  penalty and no interest to pay.

## What's only tested

Tests compare whole statements with a plain model, on random records that run for five months or
for up to ten years, and with cases worked by hand. Only tests cover:
- where stretches break after the last entry or with none, and that no line is missing. The proof
  shows that each year's lines for an item add up.
- that a statement's lines are joined just as NOTES.md says. The function that joins them is proved
  to begin each at a changed stretch, and to take in no more than it needs.
- that a `least_line` of 0 gives the same schedule as none, and that `least_line` never changes the
  dates of the next case's entries
- that the next case has just one entry for each stretch, and the order of lines or entries that
  share a date
- that days with the same offsets are listed together, whatever was posted
- that the order of the other lists, such as the payments or `posted`, changes nothing
- that cutting a tax leaves `balance_after` no higher than it would be without the cut. It can still
  be above `balance_before`, since an offset may cost the taxpayer (NOTES.md says when), and the
  office may have posted too little.
- that a second run with `offset_through` grants nothing twice, and that two runs come to the same
  as one
- which `Problem` a refusal names, and which year
- that another project can add the library and call it
- the command: reading the case, printing the statement or the next case, and its exit codes

Nothing shows that the rules are your country's law. The rules, the model and the code all share
one reading of the spec, and a change to a rule has to be made in all three.

Time grows with the days replayed times the number of years. A century of 100 tax years, with
100,000 payments and refunds, takes about a second, with or without 100,000 posted entries,
`least_line` or `--next`. Each day also looks through every suspension, and for each year through
those in force, so thousands of them add seconds or more.
