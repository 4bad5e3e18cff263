import ./penalty
import ./samples { assessed, balances, change, date, lines, paid, records_of, unpaid }

// 1,000 has gone unpaid for five years, which is long enough for the penalty to reach its cap.
fn old_debt() -> Records {
  records = records_of("2026-04-15", [assessed(2020, "2021-04-15", 1000)])
  Records { ..records, penalty: penalty.Rule { monthly: 0.5, cap: 25 } }
}

// 2019 was paid in full. 2020 has been unpaid for two days.
fn two_years() -> Records {
  assessments = [assessed(2019, "2021-04-15", 5000), assessed(2020, "2021-04-15", 1000)]
  Records { ..records_of("2021-04-17", assessments), payments: [paid(2019, "2021-04-15", 5000)] }
}

test "a reduction rebuilds the penalty under its lower cap" {
  year = unwind(old_debt(), [change(2020, -600)]).years[0]
  expect (year.before.penalty, year.after.penalty) == (250, 100)
}

test "a tax that's withdrawn leaves nothing to pay" {
  expect unwind(old_debt(), [change(2020, -1000)]).balance_after == 0
}

test "a reduction makes a credit that offsets another year's debt" {
  statement = unwind(two_years(), [change(2019, -1000)])
  expect (statement.balance_before, statement.balance_after) == (1002, 0)
  expect statement.overlaps.map(each => (each.from, each.through))
    == [(date("2021-04-16"), date("2021-04-17"))]
}

test "offsets that are already on the books aren't granted again" {
  overpaid = Records { ..two_years(), payments: [paid(2019, "2021-04-15", 6000)] }
  (offset_through, before) =
    each<(Date?, Money)>((none, 1), (date("2021-04-16"), 0.50), (date("2021-04-17"), 0))
  statement = unwind(Records { ..overpaid, offset_through }, [])
  expect (statement.balance_before, statement.balance_after) == (before, 0)
}

test "the books' offsets may stop partway through a line" {
  records = Records {
    ..unpaid(),
    assessments: unpaid().assessments + [assessed(2019, "2021-04-15", 10_000)],
    payments: [paid(2019, "2021-04-15", 14_000)],
    penalty: penalty.Rule { monthly: 0.5, cap: 25 },
    offset_through: date("2021-08-31"),
  }

  statement = unwind(records, [])
  expect statement.overlaps == [
    Overlap {
      from: date("2021-04-16"),
      through: date("2021-12-31"),
      debts: [overlaps.Share { year: 2020, amount: 4000 }],
      credits: [overlaps.Share { year: 2019, amount: 4000 }],
    },
  ]
  expect (statement.years[1].before.penalty, statement.years[1].after.penalty) == (450, 450)
  expect balances(statement) == (6703.18, 6676.09)
  expect lines(statement) == [
    "2021-04-16 2021-12-31 2019 credit_interest 40.31 0.00 charge 40.31",
    "2021-04-16 2021-12-31 2020 debt_interest 293.49 226.09 cancel 67.40",
  ]
}

test "the tax may dip below zero between corrections, but can't end there" {
  expect unwind(old_debt(), [change(2020, -1500), change(2020, 700)])
    == unwind(old_debt(), [change(2020, -800)])
  expect unwind(old_debt(), [change(2020, -1000.01)]) fails Problem.negative_tax(2020)
}

test "a correction to an unknown year is refused" {
  expect unwind(old_debt(), [change(2019, -1)]) fails Problem.not_assessed(2019)
}

test "a tax or a balance that grows too large is refused" {
  most = Money.units(Int.max_value())
  expect unwind(old_debt(), [change(2020, most), change(2020, most)]) fails TooLarge {}
  expect unwind(Records { ..old_debt(), as_of: date("9999-12-31") }, []) fails TooLarge {}
}

test "a taxpayer with no assessments owes nothing" {
  expect unwind(Records { as_of: date("2021-01-01"), assessments: [], rates: [] }, []).balance_after
    == 0
}

test "a reduction cancels interest on the debt, and pays it on the credit that's left" {
  expect lines(unwind(two_years(), [change(2019, -3000)])) == [
    "2021-04-16 2021-04-17 2019 credit_interest 0.00 2.00 pay 2.00",
    "2021-04-16 2021-04-17 2020 debt_interest 2.00 0.00 cancel 2.00",
  ]
}

test "an increase charges back the interest that a credit had earned" {
  overpaid = Records {
    ..old_debt(),
    as_of: date("2021-04-16"),
    payments: [paid(2020, "2021-04-15", 3000)],
  }

  expect lines(unwind(overpaid, [change(2020, 5000)])) == [
    "2021-04-16 2021-04-16 2020 debt_interest 0.00 3.00 charge 3.00",
    "2021-04-16 2021-04-16 2020 credit_interest 1.00 0.00 charge 1.00",
    "2021-04-16 2021-04-16 2020 penalty 0.00 15.00 charge 15.00",
  ]
}

test "a late payment is reapplied, and turns out to have overpaid the year" {
  late = Records {
    ..old_debt(),
    as_of: date("2021-04-18"),
    payments: [paid(2020, "2021-04-16", 1006)],
  }

  expect lines(unwind(late, [change(2020, -1000)])) == [
    "2021-04-16 2021-04-16 2020 debt_interest 1.00 0.00 cancel 1.00",
    "2021-04-16 2021-04-16 2020 penalty 5.00 0.00 cancel 5.00",
    "2021-04-17 2021-04-18 2020 credit_interest 0.00 1.01 pay 1.01",
  ]
}

test "corrections that cancel out leave nothing to post" {
  expect unwind(old_debt(), [change(2020, -300), change(2020, 300)]).schedule.is_empty()
}

test "a year that was settled late isn't refused, however long ago that was" {
  records = Records {
    ..old_debt(),
    as_of: date("2321-01-01"),
    payments: [paid(2020, "2021-04-16", 1006)],
  }

  expect unwind(records, []).balance_after == 0
}
