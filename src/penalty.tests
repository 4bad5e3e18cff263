import ./records { Payment, Records }
import ./samples { assessed, balances, change, date, entry, lines, paid, rate, suspension, unpaid }
import ./unwind { unwind }

const rule = Rule { monthly: 0.5, cap: 25 }

test "a month is rounded to the nearest cent" {
  expect rule.add_month(so_far: 0, unpaid: 0.99, late: 1000) == 0
  expect rule.add_month(so_far: 0, unpaid: 1, late: 1000) == 0.01
}

test "the month that reaches the cap is cut short, and the cap is rounded down" {
  expect rule.add_month(so_far: 248, unpaid: 1000.03, late: 1000.03) == 250
  expect rule.add_month(so_far: 250, unpaid: 1000.03, late: 1000.03) == 250
}

test "a penalty beyond the largest amount is refused" {
  most = money.max_amount
  expect Rule { monthly: 200, cap: 200 }.add_month(0, most, most) fails TooLarge {}
}

test "months from the 31st end on the last day of a shorter month" {
  days = date("2019-12-01").through(date("2020-04-30"))
  expect days.filter(day => ends_month(date("2020-01-31"), day))
    == [date("2020-01-31"), date("2020-02-29"), date("2020-03-31"), date("2020-04-30")]
}

fn with_payment(penalty: Rule, payment: Payment) -> Records {
  Records { ..unpaid(), payments: [payment], penalty }
}

const steep = Rule { monthly: 5, cap: 25 }

test "the cap is on the tax that was late" {
  records = with_payment(steep, paid(2020, each("2021-04-15", "2020-12-31"), 9000))
  statement = unwind(Records { ..records, as_of: date("2025-12-31") }, [])
  year = statement.years[0]
  expect (year.after.penalty, year.after.debt_interest) == (250, 329.42)
  expect year.before == year.after
  expect balances(statement) == (1579.42, 1579.42)
  expect statement.schedule.is_empty()
}

test "a payment that's a day late doesn't lower the cap" {
  records = with_payment(steep, paid(2020, "2021-04-16", 9000))
  year = unwind(Records { ..records, as_of: date("2025-12-31") }, []).years[0]
  expect (year.before.penalty, year.after.penalty) == (2500, 2500)
}

test "a cut lowers the late tax, and so the cap" {
  records = Records {
    ..with_payment(steep, paid(2020, "2021-04-15", 9000)),
    rates: [rate("2021-01-01", 0, 0)],
  }

  statement = unwind(records, [change(2020, -599.97)])
  expect balances(statement) == (1250, 500.03)
  expect lines(statement) == ["2021-04-16 2021-12-31 2020 penalty 250.00 100.00 cancel 150.00"]
}

test "interest that the office refunded and takes back draws no penalty" {
  records = Records {
    ..with_payment(rule, paid(2020, "2021-04-15", 20_000)),
    refunds: [paid(2020, "2021-06-30", 10_062.66)],
    suspensions: [suspension("2021-04-16", "2021-06-30")],
    posted: [entry(2020, :credit_interest, "2021-06-30", 62.66)],
  }

  statement = unwind(records, [])
  expect balances(statement) == (0, 64.26)
  expect lines(statement) == [
    "2021-04-16 2021-06-30 2020 credit_interest 62.66 0.00 charge 62.66",
    "2021-07-01 2021-12-31 2020 debt_interest 0.00 1.60 charge 1.60",
  ]
}

test "a refund doesn't add to the tax that's unpaid" {
  records = Records {
    ..with_payment(rule, paid(2020, "2021-04-15", 12_000)),
    refunds: [paid(2020, "2021-04-01", 2000)],
    rates: [rate("2021-01-01", 0, 0)],
  }

  statement = unwind(records, [change(2020, 3000)])
  expect balances(statement) == (0, 3045)
  expect lines(statement) == ["2021-04-16 2021-12-31 2020 penalty 0.00 45.00 charge 45.00"]
}

test "nor does a refund of the tax itself, though the year was paid late" {
  records = Records {
    ..with_payment(rule, paid(2020, "2021-04-16", 10_000)),
    refunds: [paid(2020, "2021-04-20", 10_000)],
  }

  year = unwind(records, []).years[0]
  expect (year.before.penalty, year.after.penalty) == (50, 50)
}
