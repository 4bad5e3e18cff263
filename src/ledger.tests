import ./penalty
import ./records { Records }
import ./samples { assessed, date, paid, rate, records_of, suspension }

fn replayed(records: Records, is_offsetting: Bool = true) -> Ledger {
  history = History.of(records)
  taxes = history.assessed_taxes()
  Ledger.replay(history, taxes, if is_offsetting { records.as_of } else { none })
}

fn Ledger.balances(self) -> List<Money> { @books.map(book => book.account.balance()) }

fn one_debt(as_of: Str) -> Records { records_of(as_of, [assessed(2020, "2021-04-15", 1000)]) }

// 2019 is overpaid by `credit` on the day that 1,000 falls due for 2020.
fn debt_and_credit(as_of: Str, credit: Amount) -> Records {
  assessments = [assessed(2019, "2020-04-15", 0), assessed(2020, "2021-04-15", 1000)]
  Records { ..records_of(as_of, assessments), payments: [paid(2019, "2021-04-15", credit)] }
}

test "interest begins the day after the due date, and compounds daily" {
  expect replayed(one_debt("2021-04-15")).balances() == [1000]
  expect replayed(one_debt("2021-04-16")).balances() == [1001]

  // 1000 × 1.001^100 is 1105.1157.
  expect replayed(one_debt("2021-07-24")).balances() == [1105.12]
}

test "a leap year's day bears 1/366 of the rate" {
  records = records_of("2020-01-01", [assessed(2018, "2019-12-31", 3660)])
  expect replayed(records).balances() == [3663.65]
}

test "the day of a payment bears interest, and the next doesn't" {
  payments = [paid(2020, "2021-04-16", 1001)]
  expect replayed(Records { ..one_debt("2030-01-01"), payments }).balances() == [0]
}

test "an early overpayment earns interest only after the due date" {
  payments = [paid(2020, "2020-06-15", 3000)]
  expect replayed(Records { ..one_debt("2021-04-16"), payments }).balances() == [-2001]
}

test "equal debt and credit bear no interest for as long as they last" {
  expect replayed(debt_and_credit("2041-01-01", 1000)).balances() == [-1000, 1000]
  expect replayed(debt_and_credit("2021-04-16", 1000), is_offsetting: false).balances()
    == [-1000.50, 1001]
}

test "only what's left after the offset bears interest" {
  expect replayed(debt_and_credit("2021-04-16", 400)).balances() == [-400, 1000.60]
  expect replayed(debt_and_credit("2021-04-16", 1400)).balances() == [-1400.20, 1000]
}

test "a suspension stops interest, but not the penalty" {
  records = Records {
    ..one_debt("2021-06-16"),
    suspensions: [suspension("2021-04-16", "2021-06-15")],
    penalty: penalty.Rule { monthly: 1, cap: 25 },
  }

  account = replayed(records).books[0].account
  expect (account.penalty, account.debt_interest.total) == (30, 1.02)
}

test "a period ends at a payment, a new rate, a suspension's edge or the year's end" {
  records = Records {
    ..one_debt("2022-01-05"),
    payments: [paid(2020, "2021-05-01", 10)],
    rates: [rate("2021-01-01", 3, 2), rate("2021-07-01", 4, 3), rate("2021-10-01", 4, 3)],
    suspensions: [suspension("2021-08-01", "2021-08-31")],
  }

  expect replayed(records).books[0].periods.map(period => "{period.from} {period.through}") == [
    "2021-04-16 2021-05-01",
    "2021-05-02 2021-06-30",
    "2021-07-01 2021-07-31",
    "2021-08-01 2021-08-31",
    "2021-09-01 2021-12-31",
    "2022-01-01 2022-01-05",
  ]
}

fn Ledger.overlap_lines(self) -> List<Text> {
  @overlaps.list.map(each => {
    debts = each.debts.map(share => (share.year, share.amount))
    credits = each.credits.map(share => (share.year, share.amount))
    "{each.from} {each.through} {debts} {credits}"
  })
}

test "an overlap lasts until the credit is refunded, and a later one is listed apart" {
  start = debt_and_credit("2021-12-31", 400)
  records = Records {
    ..start,
    payments: start.payments + [paid(2019, "2021-08-01", 400)],
    refunds: [paid(2019, "2021-06-01", 400)],
  }

  expect replayed(records).overlap_lines() == [
    "2021-04-16 2021-06-01 [(2020, 400.00)] [(2019, 400.00)]",
    "2021-08-02 2021-12-31 [(2020, 400.00)] [(2019, 400.00)]",
  ]
  expect replayed(records, is_offsetting: false).overlap_lines().is_empty()
}

test "a credit that covers one debt isn't used again for a second" {
  start = debt_and_credit("2021-04-17", 1200)
  records = Records {
    ..start,
    assessments: start.assessments + [assessed(2021, "2021-04-15", 1200)],
  }

  ledger = replayed(records)
  expect ledger.overlap_lines()
    == ["2021-04-16 2021-04-17 [(2020, 1000.00), (2021, 200.00)] [(2019, 1200.00)]"]
  expect ledger.balances() == [-1200, 1000, 1202]
}
