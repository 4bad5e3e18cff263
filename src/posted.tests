// Cases worked by hand, in which the office supplies what it posted.
import ./penalty
import ./records { Problem, Records }
import ./samples {
  assessed, balances, change, date, due_in_may, entry, lines, paid, paid_in_october, rate,
  suspension, unpaid, with_posted,
}
import ./unwind { unwind }

test "what was posted for a payment that was credited late is canceled" {
  posted = [
    entry(2020, :debt_interest, "2021-06-30", 104.11),
    entry(2020, :penalty, "2021-06-30", 150),
  ]
  records = Records {
    ..with_posted(posted),
    payments: [paid(2020, "2021-04-15", 10_000)],
    penalty: penalty.Rule { monthly: 0.5, cap: 25 },
  }

  statement = unwind(records, [])
  expect balances(statement) == (254.11, 0)
  expect lines(statement) == [
    "2021-04-16 2021-06-30 2020 debt_interest 104.11 0.00 cancel 104.11",
    "2021-04-16 2021-06-30 2020 penalty 150.00 0.00 cancel 150.00",
  ]
}

test "a reduction has a line for each posted stretch" {
  statement = unwind(paid_in_october(), [change(2020, -4000)])
  expect balances(statement) == (231.51, -3888.46)
  expect lines(statement) == [
    "2021-04-16 2021-06-30 2020 debt_interest 104.11 62.79 cancel 41.32",
    "2021-07-01 2021-10-01 2020 debt_interest 127.40 77.72 cancel 49.68",
    "2021-10-02 2021-12-31 2020 credit_interest 0.00 28.97 pay 28.97",
  ]
}

test "a line spans a suspension that the books missed" {
  records = Records {
    ..with_posted([entry(2020, :debt_interest, "2021-09-30", 230.14)]),
    suspensions: [suspension("2021-05-01", "2021-07-31")],
    rates: [rate("2021-01-01", 5, 3), rate("2021-11-01", 6, 4)],
  }

  statement = unwind(records, [])
  expect balances(statement) == (10_230.14, 10_249.90)
  expect lines(statement) == [
    "2021-04-16 2021-09-30 2020 debt_interest 230.14 104.65 cancel 125.49",
    "2021-10-01 2021-10-31 2020 debt_interest 0.00 42.99 charge 42.99",
    "2021-11-01 2021-12-31 2020 debt_interest 0.00 102.26 charge 102.26",
  ]
}

test "reversals and a penalty above its cap are taken as they are" {
  posted = [
    entry(2020, :penalty, "2021-06-30", 2000),
    entry(2020, :penalty, "2021-06-30", -500),
    entry(2020, :penalty, "2021-10-31", 2000),
    entry(2020, :penalty, "2021-12-31", -200),
  ]
  records = Records {
    ..with_posted(posted),
    rates: [rate("2021-01-01", 0, 0)],
    penalty: penalty.Rule { monthly: 5, cap: 25 },
  }

  statement = unwind(records, [])
  expect (statement.years[0].before.penalty, statement.years[0].after.penalty) == (3300, 2500)
  expect balances(statement) == (13_300, 12_500)
  expect lines(statement) == [
    "2021-07-01 2021-10-31 2020 penalty 2000.00 1000.00 cancel 1000.00",
    "2021-11-01 2021-12-31 2020 penalty -200.00 0.00 charge 200.00",
  ]
}

test "books with no offset lose their interest on both sides" {
  posted = [
    entry(2020, :debt_interest, "2021-12-31", 356.16),
    entry(2019, :credit_interest, "2021-12-31", 213.70),
  ]
  records = Records {
    ..with_posted(posted),
    assessments: [assessed(2020, "2021-04-15", 10_000), assessed(2019, "2021-04-15", 0)],
    payments: [paid(2019, "2021-04-15", 10_000)],
  }

  statement = unwind(records, [])
  expect balances(statement) == (142.46, 0)
  expect lines(statement) == [
    "2021-04-16 2021-12-31 2019 credit_interest 213.70 0.00 charge 213.70",
    "2021-04-16 2021-12-31 2020 debt_interest 356.16 0.00 cancel 356.16",
  ]
}

test "an empty list means that nothing was posted, and no list that the books are as worked out" {
  empty = unwind(with_posted([]), [])
  expect balances(empty) == (10_000, 10_362.56)
  expect lines(empty) == ["2021-04-16 2021-12-31 2020 debt_interest 0.00 362.56 charge 362.56"]

  missing = unwind(unpaid(), [])
  expect balances(missing) == (10_362.56, 10_362.56)
  expect missing.schedule.is_empty()
}

test "a reversal may come before what it reverses" {
  posted = [entry(2020, :penalty, "2021-04-16", -100), entry(2020, :penalty, "2021-12-31", 100)]
  expect lines(unwind(with_posted(posted), [])) == [
    "2021-04-16 2021-12-31 2020 debt_interest 0.00 362.56 charge 362.56",
    "2021-04-16 2021-04-16 2020 penalty -100.00 0.00 charge 100.00",
    "2021-04-17 2021-12-31 2020 penalty 100.00 0.00 cancel 100.00",
  ]
}

test "what was posted before the due date is part of the first stretch" {
  records = due_in_may([
    entry(2020, :debt_interest, "2021-04-30", 20.57),
    entry(2020, :debt_interest, "2021-06-30", 84.08),
  ])

  statement = unwind(records, [])
  expect balances(statement) == (10_104.65, 10_317.24)
  expect lines(statement) == [
    "2021-05-18 2021-06-30 2020 debt_interest 104.65 60.45 cancel 44.20",
    "2021-07-01 2021-12-31 2020 debt_interest 0.00 256.79 charge 256.79",
  ]
}

test "early entries end no stretch, and are refused only if the year has none" {
  posted = [
    entry(2020, :debt_interest, "2021-04-30", 20.57),
    entry(2020, :debt_interest, "2021-05-17", 23.36),
  ]
  records = Records { ..due_in_may(posted), payments: [paid(2020, "2021-05-17", 10_000)] }
  statement = unwind(records, [])
  expect balances(statement) == (43.93, 0)
  expect lines(statement) == ["2021-05-18 2021-12-31 2020 debt_interest 43.93 0.00 cancel 43.93"]

  no_days = Records { ..records, as_of: date("2021-05-17") }
  expect unwind(no_days, []) fails Problem.posted_too_early(2020, date("2021-04-30"))
}
