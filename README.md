# Tax Interest Unwound

When a tax assessment changes, the interest and penalties that were built on it become wrong. This
library works out what they should have been, and gives a tax office a dated schedule of what to
cancel, charge or pay. It replays a taxpayer's years day by day. On any day when the taxpayer owed
money for one year and was owed it for another, it offsets the two, so that only the difference
bears interest. A small command drives the library.

Interest compounds daily. NOTES.md has the other choices that the spec left open, so compare them
with your own law first.

## A first example

A *case* is one taxpayer's records, as JSON. In examples/posted.json, a tax of 10,000 was paid late,
and the office posted 231.51 of interest on it. The tax has now been cut by 4,000:

    {
      "as_of": "2021-12-31",
      "assessments": [{ "year": 2020, "due": "2021-04-15", "tax": 10000 }],
      "corrections": [{ "year": 2020, "change": -4000 }],
      "payments": [{ "year": 2020, "effective": "2021-10-01", "amount": 10000 }],
      "rates": [{ "from": "2021-01-01", "on_debt": 5, "on_credit": 3 }],
      "posted": [
        { "year": 2020, "item": "debt_interest", "through": "2021-06-30", "amount": 104.11 },
        { "year": 2020, "item": "debt_interest", "through": "2021-10-01", "amount": 127.40 }
      ]
    }

Build the command with `stet build`, and then run it on that case:

    tmp/main examples/posted.json

It prints this statement:

    Years
    Year               Tax  Penalty  Debt interest  Credit interest       Paid  Refunded    Balance
    2020 before  10,000.00     0.00         231.51             0.00  10,000.00      0.00     231.51
    2020 after    6,000.00     0.00         140.51            28.97  10,000.00      0.00  -3,888.46

    Offsets
    None

    Schedule
    From        Through     Year  Action  Item                Was    Now  Amount
    2021-04-16  2021-06-30  2020  cancel  debt interest    104.11  62.79   41.32
    2021-07-01  2021-10-01  2020  cancel  debt interest    127.40  77.72   49.68
    2021-10-02  2021-12-31  2020  pay     credit interest    0.00  28.97   28.97

    Balance on 2021-12-31
    Before: the taxpayer owes 231.51
    After:  the office owes 3,888.46

"Before" is what the office's books hold, and "after" is what they should hold. The correction and
the schedule take them from one to the other. Here the office cancels 91.00 of the interest that it
charged, and pays 28.97 on what turns out to have been an overpayment.

A larger case, with two years, a penalty and offsets, is in examples/reduced.json, and its statement
is in examples/reduced.txt. It doesn't say what was posted, so its "before" figures are worked out
from the uncorrected taxes.

## The command

The command reads a case from a file, or from standard input if none is named. With `--json`, it
prints the statement as JSON. It exits with 1 for a mistake in the case, 2 for a wrong option or a
file that it can't read, and 3 if output was lost.

| A case's field | What it holds |
|-|-|
| `as_of` (required) | The last day to work out |
| `assessments` (required) | `year`, `due` and `tax`, once for each year, as they stand on the books |
| `rates` (required) | `from`, `on_debt` and `on_credit`, in percent a year, until the next entry |
| `corrections` | `year` and `change`, which is negative for a reduction |
| `payments`, `refunds` | `year`, `effective` and `amount` |
| `suspensions` | `from` and `through`, both included, and a `year` unless it's for all of them |
| `penalty` | `monthly`, in percent of the unpaid tax, and `cap`, in percent of the tax that wasn't paid by its due date |
| `posted` | All the interest and late-payment penalty on the books: `year`, `item`, `through` and `amount` |
| `offset_through` | The last day that the books already have offsets for. It's refused together with `posted` |
| `least_line` | The smallest amount that's worth a line of the schedule |

A `penalty`, `posted`, `offset_through` or `least_line` of `null` counts as not given.

A refund adds to the balance and bears interest, but never makes tax unpaid. Even a refund of the
tax itself draws no penalty, so leave a bounced payment out, and don't enter it as a refund.

An entry's `item` is `debt_interest`, `credit_interest` or `penalty`. `through` is the last day that
it was worked out for, and a reversal has a negative `amount`. An empty `posted` means that the
books hold none. An entry dated on or before its year's due date, as when the office had that date
wrong, is compared along with the first days after it. It's refused if the year is due on `as_of`.

`posted` is for the late-payment penalty alone. Any other kind that's entered there, such as one for
late filing, gets canceled, and so does interest on it.

If a year's posted penalty totals more than zero, the case needs `penalty`, and is refused without
it. To cancel that penalty on purpose, give a `monthly` and a `cap` of 0. `--next` prints `penalty`
only if the case has one.

### Fewer lines

A line for less than `least_line` takes in the days that follow it, for the same year and item,
until it's large enough. The balances stay the same. With `"least_line": 100`, the eight lines of
examples/reduced.json become four:

    From        Through     Year  Action  Item                Was     Now  Amount
    2020-04-16  2020-10-01  2019  cancel  penalty          360.00  210.00  150.00
    2020-07-16  2021-12-31  2019  cancel  debt interest    131.61   76.77   54.84
    2020-10-02  2021-12-31  2019  pay     credit interest    4.27  223.51  219.24
    2021-04-16  2021-12-31  2020  cancel  debt interest     34.22    0.00   34.22

Two of them reached `as_of` while they were still under 100. They're listed anyway, since the
schedule has to add up.

### A second correction

`--next` prints the case as it stands once the corrections and the schedule are posted, as JSON. The
first example's next case has a tax of 6,000, and the rebuilt interest in `posted`. Run as it is,
that has nothing to post. To put the 4,000 back, add a correction to it:

    tmp/main --next examples/posted.json > tmp/next.json
    sed '1s/{/{ "corrections": [{ "year": 2020, "change": 4000 }],/' tmp/next.json | tmp/main

The statement then ends like this:

    From        Through     Year  Action  Item               Was     Now  Amount
    2021-04-16  2021-06-30  2020  charge  debt interest    62.79  104.65   41.86
    2021-07-01  2021-10-01  2020  charge  debt interest    77.72  129.54   51.82
    2021-10-02  2021-12-31  2020  charge  debt interest     0.00    2.94    2.94
    2021-10-02  2021-12-31  2020  charge  credit interest  28.97    0.00   28.97

    Balance on 2021-12-31
    Before: the office owes 3,888.46
    After:  the taxpayer owes 237.13

You can also move the next case's `as_of` on, and add the payments and entries made since.

## The library

Add it to a Stet program with `stet add DIR tax/unwind`, where DIR is this folder. unwind.stet lists
what it offers. `unwind` takes the office's `Records` and a list of corrections, and returns a
`Statement`. It reads no file or clock. It fails with a `Problem` that says what's wrong with the
input, or with `TooLarge`. `next_records` takes the same arguments, and returns the `Records` that
`--next` prints.

```stet
import time { Date }
import tax/unwind { Assessment, Correction, RateChange, Records, unwind }

fn main() {
  due = Date.of(2021, 4, 15) else panic("that's a date")
  records = Records {
    as_of: Date.of(2021, 12, 31) else panic("that's a date"),
    assessments: [Assessment { year: 2020, due, tax: 3000 }],
    rates: [RateChange { from: due, on_debt: 5, on_credit: 3 }],
  }

  for line in unwind(records, [Correction { year: 2020, change: -1000 }]).schedule {
    Console.print("{line.action.name} {line.amount}")  // cancel 36.26
  }
}
```

## What's proved

These promises are proved of `unwind` and `next_records`, for every input. Where one compares two
cases, it holds if both are accepted, since near 10^15 adding `posted` or `least_line` can get a
case refused.

- **Equal debt and credit bear no interest.** In the corrected books, a day that begins with as much
  owed to the taxpayer as by them adds no interest to any year. Only years past due count.
- **Nothing is offset twice.** An offset takes the same sum from debts as from credits, and a day's
  offsets never take more than a year has.
- **A suspended day adds no interest to its year.** What the office posted for such a day is still
  shown as it was.
- **The order of the corrections doesn't matter.** They give the same statement in any order, or are
  refused in every order.
- **Each payment and refund counts once,** from its effective date, or the due date if it's early.
- **Paying on time costs nothing.** A year whose corrected tax was paid by its due date has no
  rebuilt penalty. If it had no refund, it has no interest to pay either.
- **The rebuilt penalty never passes its cap** on the corrected tax that was late. Cutting the
  year's tax never raises it, and no refund, offset or correction to another year changes it.
- **A forgotten `penalty` field cancels no penalty.** Such a case is only accepted if each year's
  penalty totals zero, before and after.
- **The schedule adds up.** The balance before, the corrections and the schedule come to the balance
  after, to the cent. Each line shows what its days came to and what they should have, and no day is
  on two lines for the same year and item.
- **What the office posted changes no "after" figure and no offset.** Nor does `least_line`, which
  leaves the "before" figures alone too.
- **The next case is settled.** Run as it is, it's accepted, has nothing to post, and starts from
  the first case's "after" figures. Every accepted case has one, unless a year's corrected balance
  or an offset passes 10^15.
- **The figures follow the rules** for each day's rate, offset, interest and penalty, which
  src/rules.stet writes out apart from the code. With `posted`, the "before" interest and penalty
  are the totals of the entries.
- **Every case gets an answer.** One with a fault that `Problem` lists is refused. Any other is
  accepted if its totals stay within 10^15, in the sense that src/limit.stet gives. With `posted`,
  no figure of the statement passes that limit, which is checked on every call. A call always ends,
  and never panics unless memory runs out.

The exact claims, and some finer ones, are in src/harm.stet, src/unwind.stet and src/next.stet.
Nothing shows that the rules are your country's law. The rules, the tests' model and the code share
one reading of the spec, and a change to a rule has to be made in all three.

## What's only tested

Tests compare whole statements with a plain model, on random cases of up to ten years, and with
cases worked by hand. Only the tests show these things:

- Cutting a tax leaves the final balance no higher than it would be without the cut. It can still be
  above the balance before, since an offset can cost the taxpayer, and the office may have posted
  too little.
- Corrections made in two runs come to the same as in one, and nothing is granted twice.
- The order of the other lists, such as the payments or `posted`, changes no statement.
- The schedule has every line that it should, and its lines, its offsets and the next case's entries
  are cut, joined and ordered just as they should be.
- A `least_line` of 0 is the same as none, and `least_line` changes none of the next case's dates.
- A refusal names the right fault and year.
- The command reads the case, prints its answer and exits as described here, and another project can
  add the library and call it.

`stet prove` checks the proofs, and `stet test --scripts` runs the tests.

## Speed

Time grows with the days replayed times the number of years. A century of 100 tax years, with
100,000 payments and refunds, takes about a second, with or without 100,000 posted entries,
`least_line` or `--next`. Each day also looks through every suspension, and for each year through
those in force, so thousands of them add seconds or more.
