fn accrued(principal: Money, rate: Percent, year_length: YearLength, days: Int) -> Money {
  var accrual = Accrual.new()
  for _ in 0..days { accrual.add_day(principal, rate, year_length) }
  accrual.total
}

test "a year of days adds up to the yearly rate" {
  year_length = each(365, 366)
  expect accrued(1000, 7.25, year_length, days: year_length) == 72.50
}

test "fractions of a cent are carried, and the total is rounded to the nearest cent" {
  // Each day adds a tenth of a cent.
  expect accrued(3.65, 10, 365, days: 4) == 0
  expect accrued(3.65, 10, 365, days: 5) == 0.01
  expect accrued(3.65, 10, 365, days: 14) == 0.01
  expect accrued(3.65, 10, 365, days: 15) == 0.02
}

test "interest beyond the largest amount is refused" {
  expect accrued(money.max_amount, 100, 365, days: 365) == money.max_amount
  expect accrued(money.max_amount, 100, 365, days: 366) fails TooLarge {}
}
