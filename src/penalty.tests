import ./next { next_records }
import ./records { Payment, Records }
import ./samples {
  assessed, balances, change, date, entry, lines, paid, rate, records_of, suspension, unpaid,
  with_posted,
}
import ./unwind { unwind }

const rule = Rule { monthly: 0.5, cap: 25 }

test "a month is rounded to the nearest cent" {
  expect rule.add_month(so_far: 0, unpaid: 0.99, late: 1000) == 0
  expect rule.add_month(so_far: 0, unpaid: 1, late: 1000) == 0.01
}

test "the month that reaches the cap is cut short, and the cap is rounded down" {
  expect rule.add_month(so_far: 248, unpaid: 1000.03, late: 1000.03) == 250
  expect rule.add_month(so_far: 250, unpaid: 1000.03, late: 1000.03) == 250
}

test "a penalty beyond the largest amount is refused" {
  most = money.max_amount
  expect Rule { monthly: 200, cap: 200 }.add_month(0, most, most) fails TooLarge {}
}

test "months from the 31st end on the last day of a shorter month" {
  days = date("2019-12-01").through(date("2020-04-30"))
  expect days.filter(day => ends_month(date("2020-01-31"), day))
    == [date("2020-01-31"), date("2020-02-29"), date("2020-03-31"), date("2020-04-30")]
}

fn with_payment(penalty: Rule, payment: Payment) -> Records {
  Records { ..unpaid(), payments: [payment], penalty }
}

const steep = Rule { monthly: 5, cap: 25 }

test "the cap is on the tax that was late" {
  records = with_payment(steep, paid(2020, each("2021-04-15", "2020-12-31"), 9000))
  statement = unwind(Records { ..records, as_of: date("2025-12-31") }, [])
  year = statement.years[0]
  expect (year.after.penalty, year.after.debt_interest) == (250, 329.42)
  expect year.before == year.after
  expect balances(statement) == (1579.42, 1579.42)
  expect statement.schedule.is_empty()
}

test "a payment that's a day late doesn't lower the cap" {
  records = with_payment(steep, paid(2020, "2021-04-16", 9000))
  year = unwind(Records { ..records, as_of: date("2025-12-31") }, []).years[0]
  expect (year.before.penalty, year.after.penalty) == (2500, 2500)
}

test "a cut lowers the late tax, and so the cap" {
  records = Records {
    ..with_payment(steep, paid(2020, "2021-04-15", 9000)),
    rates: [rate("2021-01-01", 0, 0)],
  }

  statement = unwind(records, [change(2020, -599.97)])
  expect balances(statement) == (1250, 500.03)
  expect lines(statement) == ["2021-04-16 2021-12-31 2020 penalty 250.00 100.00 cancel 150.00"]
}

test "a raised tax is late from its due date, and a later payment doesn't lower its cap" {
  records = Records {
    ..unpaid(),
    payments: [paid(2020, "2021-04-15", 10_000), paid(2020, "2021-06-20", 3000)],
    rates: [rate("2021-01-01", 0, 0)],
    penalty: steep,
  }

  statement = unwind(records, [change(2020, 4000)])
  expect balances(statement) == (-3000, 1900)
  expect lines(statement) == [
    "2021-04-16 2021-06-20 2020 penalty 0.00 600.00 charge 600.00",
    "2021-06-21 2021-12-31 2020 penalty 0.00 300.00 charge 300.00",
  ]
}

test "interest that the office refunded and takes back draws no penalty" {
  records = Records {
    ..with_payment(rule, paid(2020, "2021-04-15", 20_000)),
    refunds: [paid(2020, "2021-06-30", 10_062.66)],
    suspensions: [suspension("2021-04-16", "2021-06-30")],
    posted: [entry(2020, :credit_interest, "2021-06-30", 62.66)],
  }

  statement = unwind(records, [])
  expect balances(statement) == (0, 64.26)
  expect lines(statement) == [
    "2021-04-16 2021-06-30 2020 credit_interest 62.66 0.00 charge 62.66",
    "2021-07-01 2021-12-31 2020 debt_interest 0.00 1.60 charge 1.60",
  ]
}

test "a refund doesn't add to the tax that's unpaid" {
  records = Records {
    ..with_payment(rule, paid(2020, "2021-04-15", 12_000)),
    refunds: [paid(2020, "2021-04-01", 2000)],
    rates: [rate("2021-01-01", 0, 0)],
  }

  statement = unwind(records, [change(2020, 3000)])
  expect balances(statement) == (0, 3045)
  expect lines(statement) == ["2021-04-16 2021-12-31 2020 penalty 0.00 45.00 charge 45.00"]
}

test "nor does a refund of the tax itself, though the year was paid late" {
  records = Records {
    ..with_payment(rule, paid(2020, "2021-04-16", 10_000)),
    refunds: [paid(2020, "2021-04-20", 10_000)],
  }

  year = unwind(records, []).years[0]
  expect (year.before.penalty, year.after.penalty) == (50, 50)
}

test "an offset doesn't turn a refund of interest into unpaid tax" {
  // 2019 was overpaid on time. A day later the office refunded that, with 100 of interest.
  assessments = [assessed(2019, "2021-04-15", 1000), assessed(2020, "2021-04-15", 300_000)]
  records = Records {
    ..records_of("2021-05-16", assessments),
    payments: [paid(2019, "2021-04-15", 201_000)],
    refunds: [paid(2019, "2021-04-16", 200_100)],
    penalty: Rule { monthly: 1, cap: 25 },
  }

  year = unwind(records, [change(2020, -100_000)]).years[0]
  expect (year.before.credit_interest, year.after.credit_interest) == (100, 0)
  expect (year.before.penalty, year.after.penalty) == (0, 0)
}

test "a year that was paid on time has no penalty, even after a refund that was too large" {
  records = Records {
    ..records_of("2021-05-16", [assessed(2020, "2021-04-15", 1000)]),
    penalty: rule,
    payments: [paid(2020, "2021-04-15", 201_000)],
    refunds: [paid(2020, "2021-04-16", 200_100 + 400)],
  }

  expect unwind(records, []).years[0].after.penalty == 0
}

fn penalized(penalty: Rule) -> Records {
  posted = [
    entry(2020, :debt_interest, "2021-12-31", 371.11),
    entry(2020, :penalty, "2021-12-31", 450),
  ]
  Records { ..with_posted(posted), penalty }
}

test "a posted penalty stands under its rule, and a rule of 0 and 0 cancels it" {
  expect unwind(penalized(rule), []).schedule.is_empty()

  statement = unwind(penalized(Rule { monthly: 0, cap: 0 }), [])
  expect balances(statement) == (10_821.11, 10_362.56)
  expect lines(statement) == [
    "2021-04-16 2021-12-31 2020 debt_interest 371.11 362.56 cancel 8.55",
    "2021-04-16 2021-12-31 2020 penalty 450.00 0.00 cancel 450.00",
  ]
}

test "a penalty that was reversed needs no rule, and nor does its next case" {
  records = with_posted([
    entry(2020, :debt_interest, "2021-12-31", 362.56),
    entry(2020, :penalty, "2021-12-31", 450),
    entry(2020, :penalty, "2021-12-31", -450),
  ])

  statement = unwind(each(records, next_records(records, [])), [])
  expect balances(statement) == (10_362.56, 10_362.56)
  expect statement.schedule.is_empty()
}

test "a penalty that was reversed later keeps both its lines" {
  records = with_posted([
    entry(2020, :debt_interest, "2021-12-31", 362.56),
    entry(2020, :penalty, "2021-06-30", 450),
    entry(2020, :penalty, "2021-12-31", -450),
  ])

  statement = unwind(records, [])
  expect balances(statement) == (10_362.56, 10_362.56)
  expect lines(statement) == [
    "2021-04-16 2021-06-30 2020 penalty 450.00 0.00 cancel 450.00",
    "2021-07-01 2021-12-31 2020 penalty -450.00 0.00 charge 450.00",
  ]
}
