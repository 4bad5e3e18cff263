// Cases at the limit of 10^15, and a cent beyond it.
import ./money { Money, SignedAmount, TooLarge }
import ./next { next_records }
import ./penalty
import ./records { PostedEntry }
import ./samples { assessed, balances, change, date, entry, paid, rate, records_of, with_posted }
import ./unwind { unwind }

test "a year's payments or refunds may come to the largest amount, but not a cent more" {
  free = Records {
    ..records_of("2021-04-16", [assessed(2020, "2021-04-15", 0)]),
    rates: [rate("2021-01-01", 0, 0)],
  }

  (is_refund, day) = (each(false, true), each("2021-04-15", "2021-04-16"))
  last = each<Money>(1, 1.01)
  entries = [paid(2020, day, max_amount - 1), paid(2020, "2021-04-16", last)]
  records = if is_refund {
    Records { ..free, refunds: entries }
  } else {
    Records { ..free, payments: entries }
  }

  if last == 1 {
    expect unwind(records, []).balance_after.abs() == max_amount
  } else {
    expect unwind(records, []) fails TooLarge {}
  }
}

test "a balance is refused just if it's beyond the limit, either way" (sums: [SignedAmount; 3]) {
  var records = records_of("2021-04-15", [])
  for i, sum in sums {
    records.assessments.push(assessed(2018 + i, "2021-04-15", max(sum, 0)))
    records.payments.push(paid(2018 + i, "2021-04-15", max(-sum, 0)))
  }

  net = sums.sum()
  statement = unwind(records, []) catch e {
    expect net.abs() > max_amount
    expect "{e}" == "a total is beyond 1,000,000,000,000,000.00, above or below zero"
    return
  }

  expect statement.balance_after == net and net.abs() <= max_amount
}

// Each names the one figure that reaches the limit.
type Figure =
  | total
  | was
  | early_was
  | reversal
  | amount
  | year_before
  | year_after
  | offset
  | net_before

// The figure is `extra` beyond the limit. There's no interest, and no penalty unless it's needed.
fn at_the_limit(figure: Figure, extra: Money) -> Records {
  (most, due, may, june) = (max_amount, "2021-04-15", "2021-05-01", "2021-06-01")
  base = Records {
    ..with_posted([]),
    assessments: [assessed(2019, due, 0), assessed(2020, due, 0)],
    rates: [rate("2021-01-01", 0, 0)],
    penalty: penalty.no_penalty,
  }

  (one, two) = (entry(2020, :penalty, may, most), entry(2020, :penalty, may, extra))
  match figure {
    :total => Records {
      ..base,
      payments: [paid(2020, due, 1)],
      posted: [one, entry(2020, :penalty, june, extra)],
    }
    :was => Records { ..base, posted: [one, two, entry(2020, :penalty, june, -1)] }
    :early_was => Records {
      ..base,
      posted: [entry(2020, :penalty, due, most), two, entry(2020, :penalty, june, -1)],
    }
    :reversal => Records {
      ..base,
      posted: [one, entry(2020, :penalty, "2021-04-20", 1)]
        + [entry(2020, :penalty, june, -most), entry(2020, :penalty, june, -extra)],
    }
    :amount => Records {
      ..base,
      assessments: [assessed(2020, due, 100)],
      penalty: penalty.Rule { monthly: 1, cap: 1 },
      posted: [entry(2020, :penalty, may, 1 - most - extra), entry(2020, :penalty, june, most)],
    }
    :year_before => Records {
      ..base,
      payments: [paid(2019, due, 1)],
      refunds: [paid(2020, due, extra)],
      posted: [one],
    }
    :year_after => Records {
      ..base,
      assessments: [assessed(2019, due, 0), assessed(2020, due, most)],
      payments: [paid(2019, due, 1)],
      refunds: [paid(2020, due, extra)],
      posted: [entry(2020, :credit_interest, may, 1)],
    }
    :offset => Records {
      ..base,
      assessments: [assessed(2018, due, 0), assessed(2019, due, 0), assessed(2020, due, most)],
      payments: [paid(2018, due, most), paid(2019, due, 1), paid(2020, may, 1)],
      refunds: [paid(2020, due, extra)],
    }
    :net_before => Records { ..base, refunds: [paid(2019, due, extra)], posted: [one] }
  }
}

test "each figure may reach the limit, but not pass it by a cent" {
  figure = each(Figure.all)
  expect unwind(at_the_limit(figure, 0), []) succeeds
  expect unwind(at_the_limit(figure, 0.01), []) fails TooLarge {}
  expect unwind(next_records(at_the_limit(figure, 0), []), []).schedule.is_empty()
  expect next_records(at_the_limit(figure, 0.01), []) fails TooLarge {}
}

test "without posted, a year's balance or an offset may pass the limit, but has no next case" {
  records = at_the_limit(each(Figure.year_after, Figure.offset), 0.01)
  expect unwind(Records { ..records, posted: none }, []) succeeds
  expect next_records(Records { ..records, posted: none }, []) fails TooLarge {}
}

test "entries that pass the limit on the way to a sum that fits are accepted" {
  many = List.filled(200, entry(2020, :penalty, "2021-06-30", max_amount))
  through = date(each("2021-06-30", "2021-04-15"))
  reversals = many.map(one => PostedEntry { ..one, through, amount: -max_amount })
  expect unwind(with_posted(many + reversals), []) == unwind(with_posted([]), [])
}

test "interest on the uncorrected tax that nobody posted isn't too large" {
  records = Records {
    ..with_posted([]),
    rates: [rate("2021-01-01", 1000, 0)],
    as_of: date("2031-01-01"),
  }

  withdrawn = [change(2020, -10_000)]
  expect unwind(Records { ..records, posted: none }, withdrawn) fails TooLarge {}
  expect balances(unwind(records, withdrawn)) == (10_000, 0)
}
