// Cases worked by hand, in which the office says how small a line is worth posting.
import ./corrections { Correction }
import ./money { TooLarge }
import ./next { next_records }
import ./penalty
import ./records { Records }
import ./samples {
  assessed, balances, date, due_in_may, entry, lines, paid, quarterly_rates, rate, suspension,
  unpaid,
}
import ./unwind { unwind }

const cut: List<Correction> = [Correction { year: 2020, change: -100 }]

test "a line for just the least amount is listed" {
  statement = unwind(quarterly_rates(each<Amount?>(1.05, 0, none)), cut)
  expect balances(statement) == (10_441.20, 10_336.79)
  expect lines(statement) == [
    "2021-04-16 2021-06-30 2020 debt_interest 104.65 103.60 cancel 1.05",
    "2021-07-01 2021-09-30 2020 debt_interest 153.96 152.42 cancel 1.54",
    "2021-10-01 2021-12-31 2020 debt_interest 182.59 180.77 cancel 1.82",
  ]
}

test "a line that's a cent short takes in the next stretch" {
  statement = unwind(quarterly_rates(1.06), cut)
  expect balances(statement) == (10_441.20, 10_336.79)
  expect lines(statement) == [
    "2021-04-16 2021-09-30 2020 debt_interest 258.61 256.02 cancel 2.59",
    "2021-10-01 2021-12-31 2020 debt_interest 182.59 180.77 cancel 1.82",
  ]
}

test "a joined line spans a suspension" {
  records = Records { ..quarterly_rates(2), suspensions: [suspension("2021-06-01", "2021-09-30")] }
  statement = unwind(records, cut)
  expect balances(statement) == (10_242.32, 10_139.90)
  expect lines(statement) == ["2021-04-16 2021-12-31 2020 debt_interest 242.32 239.90 cancel 2.42"]
}

// There's no interest. The penalty should be 500 in each month through August, and then nothing.
fn with_penalties(least_line: Amount, amounts: [Money; 6]) -> Records {
  days = ["04-30", "05-31", "06-30", "07-31", "08-31", "12-31"]
  Records {
    ..unpaid(),
    least_line,
    rates: [rate("2021-01-01", 0, 0)],
    penalty: penalty.Rule { monthly: 5, cap: 25 },
    posted: List.filled_by(6, i => entry(2020, :penalty, "2021-{days[i]}", amounts[i])),
  }
}

test "posted entries that are out both ways are netted" {
  statement = unwind(with_penalties(2, [500, 499.60, 500, 501, 502, 0]), [])
  expect balances(statement) == (12_502.60, 12_500)
  expect lines(statement) == ["2021-05-01 2021-08-31 2020 penalty 2002.60 2000.00 cancel 2.60"]
}

test "a joined line has what was posted before the due date" {
  records = due_in_may([
    entry(2020, :debt_interest, "2021-04-30", 20.57),
    entry(2020, :debt_interest, "2021-06-30", 40),
    entry(2020, :debt_interest, "2021-09-30", 130),
    entry(2020, :debt_interest, "2021-12-31", 129.20),
  ])

  statement = unwind(Records { ..records, least_line: 1 }, [])
  expect balances(statement) == (10_319.77, 10_317.24)
  expect lines(statement) == [
    "2021-05-18 2021-09-30 2020 debt_interest 190.57 188.03 cancel 2.54",
    "2021-10-01 2021-12-31 2020 debt_interest 129.20 129.21 charge 0.01",
  ]
}

test "each item is joined on its own" {
  statement = unwind(
    Records { ..quarterly_rates(1.50), penalty: penalty.Rule { monthly: 0.5, cap: 25 } },
    cut,
  )
  expect balances(statement) == (10_902.26, 10_793.24)
  expect lines(statement) == [
    "2021-04-16 2021-09-30 2020 debt_interest 262.95 260.32 cancel 2.63",
    "2021-04-16 2021-06-30 2020 penalty 150.00 148.50 cancel 1.50",
    "2021-07-01 2021-09-30 2020 penalty 150.00 148.50 cancel 1.50",
    "2021-10-01 2021-12-31 2020 debt_interest 189.31 187.42 cancel 1.89",
    "2021-10-01 2021-12-31 2020 penalty 150.00 148.50 cancel 1.50",
  ]
}

test "each year is joined on its own" {
  records = Records {
    ..quarterly_rates(1.20),
    assessments: [assessed(2020, "2021-04-15", 10_000), assessed(2019, "2021-04-15", 10_000)],
    payments: [paid(2019, "2021-04-15", 10_000), paid(2020, "2021-04-15", 10_000)],
  }

  corrections = [Correction { year: 2019, change: -100 }, Correction { year: 2020, change: -200 }]
  statement = unwind(records, corrections)
  expect balances(statement) == (0, -308.81)
  expect lines(statement) == [
    "2021-04-16 2021-09-30 2019 credit_interest 0.00 1.65 pay 1.65",
    "2021-04-16 2021-06-30 2020 credit_interest 0.00 1.25 pay 1.25",
    "2021-07-01 2021-09-30 2020 credit_interest 0.00 2.04 pay 2.04",
    "2021-10-01 2021-12-31 2019 credit_interest 0.00 1.29 pay 1.29",
    "2021-10-01 2021-12-31 2020 credit_interest 0.00 2.58 pay 2.58",
  ]
}

test "a last line that's still too small is listed, so that the schedule adds up" {
  expect lines(unwind(quarterly_rates(2), cut)) == [
    "2021-04-16 2021-09-30 2020 debt_interest 258.61 256.02 cancel 2.59",
    "2021-10-01 2021-12-31 2020 debt_interest 182.59 180.77 cancel 1.82",
  ]
}

test "so is a whole change that's too small" {
  expect lines(unwind(quarterly_rates(each<Amount>(4.42, money.max_amount)), cut))
    == ["2021-04-16 2021-12-31 2020 debt_interest 441.20 436.79 cancel 4.41"]
}

test "such a line has taken in every stretch after it, changed or not" {
  expect lines(unwind(with_penalties(2, [500, 499.60, 500, 500, 500, 0]), []))
    == ["2021-05-01 2021-12-31 2020 penalty 1999.60 2000.00 charge 0.40"]
}

test "a line that nets to zero goes on, and isn't listed if it ends that way" {
  expect lines(unwind(with_penalties(2, [499, 501, 500, 502, 500, 0]), []))
    == ["2021-04-16 2021-07-31 2020 penalty 2002.00 2000.00 cancel 2.00"]
  expect unwind(with_penalties(2, [499, 501, 500, 500, 500, 0]), []).schedule.is_empty()
}

test "a joined line's figures may reach the limit, but not pass it by a cent" {
  (most, extra) = (money.max_amount, each<Money>(0, 0.01))
  (amounts, figures) = each<([Money; 6], Str)>(
    ([501, most - 501 + extra, -1001, 500, 500, 0], "{most} 1000.00 cancel {most - 1000}"),
    ([499, 501 - most - extra, most, 500, 500, 0], "{1000 - most} 1000.00 charge {most}"),
  )

  // The payment keeps the year's balance within the limit.
  records = Records { ..with_penalties(2, amounts), payments: [paid(2020, "2021-12-31", 20_000)] }
  expect unwind(Records { ..records, least_line: none }, []) succeeds
  if extra == 0 {
    expect lines(unwind(records, []))[0] == "2021-04-16 2021-05-31 2020 penalty {figures}"
  } else {
    expect unwind(records, []) fails TooLarge {}
    expect next_records(records, []) fails TooLarge {}
  }
}
