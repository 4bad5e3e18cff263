// The next case, worked by hand.
import ./money { Amount, Money }
import ./penalty
import ./samples {
  assessed, balances, change, date, due_in_may, entry, lines, paid, paid_in_october,
  quarterly_rates, unpaid, with_posted,
}

test "the next case has an entry for each item, zeros included, with or without posted" {
  records = each(with_posted([]), Records { ..unpaid(), offset_through: date("2021-06-30") })
  expect next_records(records, []) == with_posted([
    entry(2020, :debt_interest, "2021-12-31", 362.56),
    entry(2020, :credit_interest, "2021-12-31", 0),
    entry(2020, :penalty, "2021-12-31", 0),
  ])
}

test "a taxpayer is corrected again from the next case" {
  next = next_records(paid_in_october(), [change(2020, -4000)])
  expect next == Records {
    ..paid_in_october(),
    assessments: [assessed(2020, "2021-04-15", 6000)],
    posted: [
      entry(2020, :debt_interest, "2021-06-30", 62.79),
      entry(2020, :debt_interest, "2021-10-01", 77.72),
      entry(2020, :credit_interest, "2021-10-01", 0),
      entry(2020, :penalty, "2021-10-01", 0),
      entry(2020, :debt_interest, "2021-12-31", 0),
      entry(2020, :credit_interest, "2021-12-31", 28.97),
      entry(2020, :penalty, "2021-12-31", 0),
    ],
  }

  expect balances(unwind(next, [])) == (-3888.46, -3888.46)
  expect unwind(next, []).schedule.is_empty()

  again = unwind(next, [change(2020, 4000)])
  expect balances(again) == (-3888.46, 237.13)
  expect lines(again) == [
    "2021-04-16 2021-06-30 2020 debt_interest 62.79 104.65 charge 41.86",
    "2021-07-01 2021-10-01 2020 debt_interest 77.72 129.54 charge 51.82",
    "2021-10-02 2021-12-31 2020 debt_interest 0.00 2.94 charge 2.94",
    "2021-10-02 2021-12-31 2020 credit_interest 28.97 0.00 charge 28.97",
  ]
}

test "the next case is moved on, with a payment made since" {
  records = Records { ..unpaid(), penalty: penalty.Rule { monthly: 0.5, cap: 25 } }
  next = next_records(records, [change(2020, -4000)])
  expect next.posted == [
    entry(2020, :debt_interest, "2021-12-31", 222.67),
    entry(2020, :credit_interest, "2021-12-31", 0),
    entry(2020, :penalty, "2021-12-31", 270),
  ]

  later = Records { ..next, as_of: date("2022-03-31"), payments: [paid(2020, "2022-02-10", 6000)] }
  statement = unwind(later, [])
  expect balances(statement) == (492.67, 563.10)
  expect lines(statement) == [
    "2022-01-01 2022-02-10 2020 debt_interest 0.00 36.66 charge 36.66",
    "2022-01-01 2022-02-10 2020 penalty 0.00 30.00 charge 30.00",
    "2022-02-11 2022-03-31 2020 debt_interest 0.00 3.77 charge 3.77",
  ]
}

test "a year that falls due on as_of has no days, and so no entries" {
  records = Records { ..with_posted([]), as_of: date("2021-04-15") }
  expect next_records(Records { ..records, posted: none }, []) == records
}

test "what was posted before the due date has no entry of its own in the next case" {
  records = due_in_may([
    entry(2020, :debt_interest, "2021-04-30", 20.57),
    entry(2020, :debt_interest, "2021-06-30", 84.08),
  ])

  expect next_records(records, []) == due_in_may([
    entry(2020, :debt_interest, "2021-06-30", 60.45),
    entry(2020, :debt_interest, "2021-12-31", 256.79),
    entry(2020, :credit_interest, "2021-12-31", 0),
    entry(2020, :penalty, "2021-12-31", 0),
  ])
}

test "the next case keeps the least amount, and has an entry for every stretch" {
  cut = [change(2020, -100)]
  expect lines(unwind(quarterly_rates(4), cut))
    == ["2021-04-16 2021-12-31 2020 debt_interest 441.20 436.79 cancel 4.41"]

  interest: List<(Str, Money)> = [
    ("2021-06-30", 103.60),
    ("2021-09-30", 152.42),
    ("2021-12-31", 180.77),
  ]
  posted = interest.flat_map(((through, amount)) => [
    entry(2020, :debt_interest, through, amount),
    entry(2020, :credit_interest, through, 0),
    entry(2020, :penalty, through, 0),
  ])

  records = quarterly_rates(each<Amount?>(4, 0, none))
  next = next_records(records, cut)
  expect next == Records { ..records, assessments: [assessed(2020, "2021-04-15", 9900)], posted }
  expect unwind(next, []).schedule.is_empty()
}
