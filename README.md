# Tax Interest Unwound

A library that recomputes interest and penalties after a tax assessment changes, with a small
command that drives it. It replays a taxpayer's years day by day, once as assessed and once as
corrected, offsetting any year's debt against another's credit. The difference is a dated schedule
of what to cancel, charge or pay.

Interest compounds daily. NOTES.md has that and the other choices that the spec left open, so
compare them with your own law first.

## The command

    stet build
    tmp/main examples/reduced.json           # prints examples/reduced.txt
    tmp/main --json < examples/reduced.json  # the same statement as JSON

In that case, the tax for 2019 is cut by 5,000. The overpayment then covers a late payment for 2020:

    From        Through     Year  Action  Item                Was     Now  Amount
    2020-04-16  2020-07-15  2019  cancel  penalty          180.00  105.00   75.00
    2020-07-16  2020-10-01  2019  cancel  debt interest    131.61   76.77   54.84
    ...
    2021-04-16  2021-06-30  2020  cancel  debt interest     31.67    0.00   31.67
    2021-07-01  2021-12-31  2019  pay     credit interest    0.28  120.93  120.65

It exits with 1 for a mistake in the case, 2 for a wrong option or a file that it can't read, and 3
if output was lost.

| A case's field | What it holds |
|-|-|
| `as_of` (required) | The last day to work out |
| `assessments` (required) | `year`, `due` and `tax`, once for each year, as they stand on the books |
| `rates` (required) | `from`, `on_debt` and `on_credit`, in percent a year, until the next entry |
| `corrections` | `year` and `change`, which is negative for a reduction |
| `payments`, `refunds` | `year`, `effective` and `amount` |
| `suspensions` | `from` and `through`, both included, and a `year` unless it's for all of them |
| `penalty` | `monthly`, in percent of the unpaid tax, and `cap`, in percent of the tax |
| `offset_through` | The last day that the books already have offsets for |

To correct a taxpayer again after posting a schedule, put the corrected taxes in `assessments` and
the earlier `as_of` in `offset_through`. Otherwise the same offsets would be granted a second time.

## The library

`unwind` in src/unwind.stet takes the `Records` of src/records.stet and a list of corrections, and
returns a `Statement`. It reads no file or clock. It fails with a `Problem` that says what's wrong
with the input, or with `TooLarge`.

```stet
import time { Date }
import /src/corrections { Correction }
import /src/records { Assessment, RateChange, Records }
import /src/unwind { unwind }

fn main() {
  due = Date.of(2021, 4, 15) else panic("that's a date")
  records = Records {
    as_of: Date.of(2021, 12, 31) else panic("that's a date"),
    assessments: [Assessment { year: 2020, due, tax: 3000 }],
    rates: [RateChange { from: due, on_debt: 5, on_credit: 3 }],
  }

  for line in unwind(records, [Correction { year: 2020, change: -1000 }]).schedule {
    Console.print("{line.action.name} {line.amount}")  // cancel 36.26
  }
}
```

## What's proved

Of every statement that `unwind` returns:
- The same corrections in any order give the same statement, or are refused in every order.
- No year's rebuilt penalty is above its cap on the corrected tax that's shown beside it.
- The schedule's lines add up to the change in interest and penalties, to the cent.
- Each listed offset takes the same sum from debts as from credits, and no day is listed twice.

Of the step that runs one day:
- When it offsets, and the debts equal the credits, no year gains even a fraction of a cent of
  interest.
- A year that's suspended on that day gains none either.
- The offset takes no more from a year than its balance, and uses up the smaller side.

## What's only tested

Tests compare whole statements with a plain model on random records, and with cases worked by hand.
Only they cover:
- that every assessed year is listed, with the right tax and balance
- that each day is run once, with offsets, at the right rate and on the right balance
- that payments and refunds count from their effective dates, in whatever order they're listed
- the size of a month's penalty, which years are offset first, and the dates and amounts of each
  line and each offset
- that valid records are accepted, that cutting a tax doesn't raise the final balance, and that a
  second run grants nothing twice
- reading the case and printing the statement

That the two replays have the same periods is checked on every call.

Time grows with the days replayed times the number of years. A century of 100 tax years, with
100,000 payments and refunds, takes under a second.
