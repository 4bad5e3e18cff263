import ./samples { assessed, date, paid, rate, records_of, suspension }

fn two_years() -> Records {
  records_of("2023-01-01", [assessed(2021, "2022-04-15", 200), assessed(2020, "2021-04-15", 100)])
}

test "payments are gathered by day, and early ones count from the due date" {
  payments = [
    paid(2020, "2021-06-01", 1),
    paid(2020, "2020-09-15", 20),
    paid(2020, "2021-06-01", 2),
  ]
  history = History.of(Records { ..two_years(), payments, refunds: [paid(2020, "2021-06-01", 7)] })
  expect history.years.map(year => year.year) == [2020, 2021]
  expect history.years[0].movements == Map.of_pairs([
    (date("2021-04-15"), Movement { payment: 20 }),
    (date("2021-06-01"), Movement { payment: 3, refund: 7 }),
  ])
}

test "a rate applies from its own day, in a table of any order" {
  rates = [rate("2022-01-01", 5, 4), rate("2021-04-16", 3, 2)]
  history = History.of(Records { ..two_years(), rates })
  expect history.rates_on(date("2021-04-16")) == Rates { on_debt: 3, on_credit: 2 }
  expect history.rates_on(date("2021-12-31")) == Rates { on_debt: 3, on_credit: 2 }
  expect history.rates_on(date("2022-01-01")) == Rates { on_debt: 5, on_credit: 4 }
}

test "a suspension includes both its days, for one year or for all" {
  suspensions = [
    suspension("2022-05-01", "2022-05-02", 2021),
    suspension("2022-05-02", "2022-05-03"),
  ]
  history = History.of(Records { ..two_years(), suspensions })
  expect history.suspended_on(date("2022-04-30")) == [false, false]
  expect history.suspended_on(date("2022-05-01")) == [false, true]
  expect history.suspended_on(date("2022-05-03")) == [true, true]
  expect history.suspended_on(date("2022-05-04")) == [false, false]
}

test "each year needs one assessment that has fallen due" {
  assessments = two_years().assessments + [assessed(2020, "2021-05-17", 5)]
  expect History.of(Records { ..two_years(), assessments }) fails Problem.assessed_twice(2020)
  expect History.of(Records { ..two_years(), as_of: date("2022-04-14") }) fails Problem.not_yet_due(
    2021
  )
}

test "an entry for an unknown year is refused" {
  stray = paid(2019, "2021-06-01", 1)
  records = each(
    Records { ..two_years(), payments: [stray] },
    Records { ..two_years(), refunds: [stray] },
    Records { ..two_years(), suspensions: [suspension("2021-06-01", "2021-06-01", 2019)] },
  )
  expect History.of(records) fails Problem.not_assessed(2019)
}

test "a payment or a refund after as_of is refused" {
  late = paid(2020, "2023-01-02", 1)
  records =
    each(Records { ..two_years(), payments: [late] }, Records { ..two_years(), refunds: [late] })
  expect History.of(records) fails Problem.in_the_future(date("2023-01-02"))
}

test "every day that can bear interest needs exactly one rate" {
  due = date("2021-04-15")
  expect History.of(Records { ..two_years(), rates: [] }) fails Problem.no_rate_after(due)
  expect History.of(Records {
    ..two_years(),
    rates: [rate("2021-04-17", 3, 2)],
  }) fails Problem.no_rate_after(due)

  rates = [rate("2021-01-01", 3, 2), rate("2022-01-01", 3, 2), rate("2021-01-01", 4, 2)]
  expect History.of(Records { ..two_years(), rates }) fails Problem.two_rates(date("2021-01-01"))
}
