import ./money { max_amount }
import ./samples { assessed, date, entry, paid, rate, records_of, suspension, unpaid }

fn two_years() -> Records {
  records_of("2023-01-01", [assessed(2021, "2022-04-15", 200), assessed(2020, "2021-04-15", 100)])
}

test "payments are gathered by day, and early ones count from the due date" {
  payments = [
    paid(2020, "2021-06-01", 1),
    paid(2020, "2020-09-15", 20),
    paid(2020, "2021-06-01", 2),
  ]
  history = History.of(Records { ..two_years(), payments, refunds: [paid(2020, "2021-06-01", 7)] })
  expect history.years.map(year => year.year) == [2020, 2021]
  expect history.years[0].movements == Map.of_pairs([
    (date("2021-04-15"), Movement { payment: 20 }),
    (date("2021-06-01"), Movement { payment: 3, refund: 7 }),
  ])
}

test "a rate applies from its own day, in a table of any order" {
  rates = [rate("2022-01-01", 5, 4), rate("2021-04-16", 3, 2)]
  history = History.of(Records { ..two_years(), rates })
  expect history.rates_on(date("2021-04-16")) == Rates { on_debt: 3, on_credit: 2 }
  expect history.rates_on(date("2021-12-31")) == Rates { on_debt: 3, on_credit: 2 }
  expect history.rates_on(date("2022-01-01")) == Rates { on_debt: 5, on_credit: 4 }
}

test "a suspension includes both its days, for one year or for all" {
  suspensions = [
    suspension("2022-05-01", "2022-05-02", 2021),
    suspension("2022-05-02", "2022-05-03"),
  ]
  history = History.of(Records { ..two_years(), suspensions })
  expect history.suspended_on(date("2022-04-30")) == [false, false]
  expect history.suspended_on(date("2022-05-01")) == [false, true]
  expect history.suspended_on(date("2022-05-03")) == [true, true]
  expect history.suspended_on(date("2022-05-04")) == [false, false]
}

test "each year needs one assessment that has fallen due" {
  assessments = two_years().assessments + [assessed(2020, "2021-05-17", 5)]
  expect History.of(Records { ..two_years(), assessments }) fails Problem.assessed_twice(2020)
  expect History.of(Records { ..two_years(), as_of: date("2022-04-14") }) fails Problem.not_yet_due(
    2021
  )
}

test "an entry for an unknown year is refused" {
  stray = paid(2019, "2021-06-01", 1)
  records = each(
    Records { ..two_years(), payments: [stray] },
    Records { ..two_years(), refunds: [stray] },
    Records { ..two_years(), suspensions: [suspension("2021-06-01", "2021-06-01", 2019)] },
  )
  expect History.of(records) fails Problem.not_assessed(2019)
}

test "a payment or a refund after as_of is refused" {
  late = paid(2020, "2023-01-02", 1)
  records =
    each(Records { ..two_years(), payments: [late] }, Records { ..two_years(), refunds: [late] })
  expect History.of(records) fails Problem.in_the_future(date("2023-01-02"))
}

test "every day that can bear interest needs exactly one rate" {
  due = date("2021-04-15")
  expect History.of(Records { ..two_years(), rates: [] }) fails Problem.no_rate_after(due)
  expect History.of(Records {
    ..two_years(),
    rates: [rate("2021-04-17", 3, 2)],
  }) fails Problem.no_rate_after(due)

  rates = [rate("2021-01-01", 3, 2), rate("2022-01-01", 3, 2), rate("2021-01-01", 4, 2)]
  expect History.of(Records { ..two_years(), rates }) fails Problem.two_rates(date("2021-01-01"))
}

fn history_with(posted: [PostedEntry]) -> History {
  History.of(Records { ..two_years(), penalty: penalty.no_penalty, posted: copy posted })
}

test "posted entries are gathered by year, and add up by item" {
  history = history_with([
    entry(2021, :penalty, "2022-04-16", -100),
    entry(2020, :penalty, "2023-01-01", 7),
    entry(2021, :debt_interest, "2022-06-30", 3),
    entry(2021, :penalty, "2023-01-01", 100.01),
  ])

  expect history.years.map(year => Item.all.map(item => year.posted.total(item)))
    == [[0, 0, 700], [300, 0, 1]]
}

test "a posted entry needs an assessed year that's past due, and a date no later than as_of" {
  expect history_with([entry(2019, :penalty, "2022-06-30", 0)]) fails Problem.not_assessed(2019)

  early = each("2022-04-15", "2021-06-30")
  records = Records { ..two_years(), posted: [entry(2021, :penalty, early, 0)] }
  expect History.of(Records { ..records, as_of: date("2022-04-16") }) succeeds
  expect History.of(Records {
    ..records,
    as_of: date("2022-04-15"),
  }) fails Problem.posted_too_early(2021, date(early))

  expect history_with([entry(2021, :penalty, "2023-01-02", 0)]) fails Problem.posted_too_late(
    2021,
    date("2023-01-02"),
  )
}

test "a year's total for an item can't be negative, whatever the other totals are" {
  item = each(Item.all)
  others =
    Item.all.flat_map(one => [entry(if one == item { 2020 } else { 2021 }, one, "2022-06-30", 5)])
  own = [entry(2021, item, "2022-06-30", 100), entry(2021, item, "2022-07-31", -100.01)]
  expect history_with(others + own) fails Problem.negative_total(2021, item)
}

test "the same fault is named in any order of the entries" {
  year = each<Year>(2018, 2020, 2021)
  entries = [entry(year, :penalty, "2023-01-02", 1), entry(year - 1, :penalty, "2023-01-03", 1)]
  first: Problem? = {
    _ = history_with(entries)
    none
  } catch Problem(e) {
    e
  }

  second: Problem? = {
    _ = history_with(entries.reversed())
    none
  } catch Problem(e) {
    e
  }

  expect first is not none and first == second
}

test "posted can't be given with offset_through, even if it's empty" {
  records = Records { ..two_years(), posted: [], offset_through: date("2022-06-30") }
  expect History.of(records) fails Problem.posted_with_offset_through
}

fn refusal(records: Records) -> Text {
  _ = History.of(records) catch e { return "{e}" }
  "accepted"
}

test "of several faults in what was posted, the one that's checked first is named" {
  var records = unpaid(), posted = List<PostedEntry>()
  records.assessments.push(assessed(2019, "2021-04-15", 10_000))
  faults: List<(PostedEntry, Str)> = [
    (
      entry(2019, :penalty, "2021-12-31", 450),
      "a penalty is posted for 2019, so the field penalty is needed",
    ),
    (
      entry(2020, :debt_interest, "2021-12-31", -1),
      "the debt_interest posted for 2020 totals less than zero",
    ),
    (
      entry(2020, :penalty, "2022-01-01", 0),
      "an entry for 2020 is posted through 2022-01-01, which is after as_of",
    ),
    (entry(2022, :penalty, "2021-12-31", 0), "an entry names 2022, which has no assessment"),
  ]

  for (fault, message) in faults {
    posted.push(fault)
    expect refusal(Records { ..records, posted }) == message
  }

  expect refusal(Records { ..records, posted, offset_through: date("2021-06-30") })
    == "posted and offset_through can't both be given"
}

test "of faults in several lists, the one that's checked first is named" {
  var records = Records { ..unpaid(), rates: [] }
  expect History.of(records) fails Problem.no_rate_after(date("2021-04-15"))
  records.posted = [entry(2011, :penalty, "2021-12-31", 0)]
  expect History.of(records) fails Problem.not_assessed(2011)
  records.suspensions.push(suspension("2021-06-01", "2021-06-01", 2012))
  expect History.of(records) fails Problem.not_assessed(2012)
  records.refunds.push(paid(2013, "2022-01-01", 1))
  expect History.of(records) fails Problem.not_assessed(2013)
  records.payments.push(paid(2014, "2022-01-01", 1))
  expect History.of(records) fails Problem.not_assessed(2014)

  // A day's total is checked as each payment is added, so it comes before a later one's fault.
  for _ in 0..2 {
    records.payments.insert(0, paid(2020, "2021-06-01", max_amount))
  }

  expect History.of(records) fails TooLarge {}
  records.assessments.push(assessed(2020, "2022-04-15", 1))
  expect History.of(records) fails Problem.assessed_twice(2020)
}
