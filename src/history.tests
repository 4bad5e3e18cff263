import ./samples { assessed, date, entry, paid, rate, records_of, suspension }

fn two_years() -> Records {
  records_of("2023-01-01", [assessed(2021, "2022-04-15", 200), assessed(2020, "2021-04-15", 100)])
}

test "payments are gathered by day, and early ones count from the due date" {
  payments = [
    paid(2020, "2021-06-01", 1),
    paid(2020, "2020-09-15", 20),
    paid(2020, "2021-06-01", 2),
  ]
  history = History.of(Records { ..two_years(), payments, refunds: [paid(2020, "2021-06-01", 7)] })
  expect history.years.map(year => year.year) == [2020, 2021]
  expect history.years[0].movements == Map.of_pairs([
    (date("2021-04-15"), Movement { payment: 20 }),
    (date("2021-06-01"), Movement { payment: 3, refund: 7 }),
  ])
}

test "a rate applies from its own day, in a table of any order" {
  rates = [rate("2022-01-01", 5, 4), rate("2021-04-16", 3, 2)]
  history = History.of(Records { ..two_years(), rates })
  expect history.rates_on(date("2021-04-16")) == Rates { on_debt: 3, on_credit: 2 }
  expect history.rates_on(date("2021-12-31")) == Rates { on_debt: 3, on_credit: 2 }
  expect history.rates_on(date("2022-01-01")) == Rates { on_debt: 5, on_credit: 4 }
}

test "a suspension includes both its days, for one year or for all" {
  suspensions = [
    suspension("2022-05-01", "2022-05-02", 2021),
    suspension("2022-05-02", "2022-05-03"),
  ]
  history = History.of(Records { ..two_years(), suspensions })
  expect history.suspended_on(date("2022-04-30")) == [false, false]
  expect history.suspended_on(date("2022-05-01")) == [false, true]
  expect history.suspended_on(date("2022-05-03")) == [true, true]
  expect history.suspended_on(date("2022-05-04")) == [false, false]
}

test "each year needs one assessment that has fallen due" {
  assessments = two_years().assessments + [assessed(2020, "2021-05-17", 5)]
  expect History.of(Records { ..two_years(), assessments }) fails Problem.assessed_twice(2020)
  expect History.of(Records { ..two_years(), as_of: date("2022-04-14") }) fails Problem.not_yet_due(
    2021
  )
}

test "an entry for an unknown year is refused" {
  stray = paid(2019, "2021-06-01", 1)
  records = each(
    Records { ..two_years(), payments: [stray] },
    Records { ..two_years(), refunds: [stray] },
    Records { ..two_years(), suspensions: [suspension("2021-06-01", "2021-06-01", 2019)] },
  )
  expect History.of(records) fails Problem.not_assessed(2019)
}

test "a payment or a refund after as_of is refused" {
  late = paid(2020, "2023-01-02", 1)
  records =
    each(Records { ..two_years(), payments: [late] }, Records { ..two_years(), refunds: [late] })
  expect History.of(records) fails Problem.in_the_future(date("2023-01-02"))
}

test "every day that can bear interest needs exactly one rate" {
  due = date("2021-04-15")
  expect History.of(Records { ..two_years(), rates: [] }) fails Problem.no_rate_after(due)
  expect History.of(Records {
    ..two_years(),
    rates: [rate("2021-04-17", 3, 2)],
  }) fails Problem.no_rate_after(due)

  rates = [rate("2021-01-01", 3, 2), rate("2022-01-01", 3, 2), rate("2021-01-01", 4, 2)]
  expect History.of(Records { ..two_years(), rates }) fails Problem.two_rates(date("2021-01-01"))
}

fn with_posted(posted: [PostedEntry]) -> History {
  History.of(Records { ..two_years(), penalty: penalty.no_penalty, posted: copy posted })
}

test "posted entries are gathered by year, and add up by item" {
  history = with_posted([
    entry(2021, :penalty, "2022-04-16", -100),
    entry(2020, :penalty, "2023-01-01", 7),
    entry(2021, :debt_interest, "2022-06-30", 3),
    entry(2021, :penalty, "2023-01-01", 100.01),
  ])

  expect history.years.map(year => Item.all.map(item => year.posted.total(item)))
    == [[0, 0, 700], [300, 0, 1]]
}

test "a posted entry needs an assessed year that's past due, and a date no later than as_of" {
  expect with_posted([entry(2019, :penalty, "2022-06-30", 0)]) fails Problem.not_assessed(2019)

  early = each("2022-04-15", "2021-06-30")
  records = Records { ..two_years(), posted: [entry(2021, :penalty, early, 0)] }
  expect History.of(Records { ..records, as_of: date("2022-04-16") }) succeeds
  expect History.of(Records {
    ..records,
    as_of: date("2022-04-15"),
  }) fails Problem.posted_too_early(2021, date(early))

  expect with_posted([entry(2021, :penalty, "2023-01-02", 0)]) fails Problem.posted_too_late(
    2021,
    date("2023-01-02"),
  )
}

test "a year's total for an item can't be negative, whatever the other totals are" {
  item = each(Item.all)
  others =
    Item.all.flat_map(one => [entry(if one == item { 2020 } else { 2021 }, one, "2022-06-30", 5)])
  own = [entry(2021, item, "2022-06-30", 100), entry(2021, item, "2022-07-31", -100.01)]
  expect with_posted(others + own) fails Problem.negative_total(2021, item)
}

test "the same fault is named in any order of the entries" {
  year = each<Year>(2018, 2020, 2021)
  entries = [entry(year, :penalty, "2023-01-02", 1), entry(year - 1, :penalty, "2023-01-03", 1)]
  first: Problem? = {
    _ = with_posted(entries)
    none
  } catch Problem(e) {
    e
  }

  second: Problem? = {
    _ = with_posted(entries.reversed())
    none
  } catch Problem(e) {
    e
  }

  expect first is not none and first == second
}

test "posted can't be given with offset_through, even if it's empty" {
  records = Records { ..two_years(), posted: [], offset_through: date("2022-06-30") }
  expect History.of(records) fails Problem.posted_with_offset_through
}
