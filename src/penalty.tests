import ./samples { date }

const rule = Rule { monthly: 0.5, cap: 25 }

test "a month is rounded to the nearest cent" {
  expect rule.add_month(so_far: 0, unpaid: 0.99, tax: 1000) == 0
  expect rule.add_month(so_far: 0, unpaid: 1, tax: 1000) == 0.01
}

test "the month that reaches the cap is cut short, and the cap is rounded down" {
  expect rule.add_month(so_far: 248, unpaid: 1000.03, tax: 1000.03) == 250
  expect rule.add_month(so_far: 250, unpaid: 1000.03, tax: 1000.03) == 250
}

test "a penalty beyond the largest amount is refused" {
  most = money.max_amount
  expect Rule { monthly: 200, cap: 200 }.add_month(0, most, most) fails TooLarge {}
}

test "months from the 31st end on the last day of a shorter month" {
  days = date("2019-12-01").through(date("2020-04-30"))
  expect days.filter(day => ends_month(date("2020-01-31"), day))
    == [date("2020-01-31"), date("2020-02-29"), date("2020-03-31"), date("2020-04-30")]
}
