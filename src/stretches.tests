import ./history { History }
import ./ledger { Ledger }
import ./penalty
import ./records { PostedEntry, Records }
import ./samples { assessed, entry, paid, rate, records_of, suspension }

// 1,000 is overdue from 12-21. A payment, a suspension, the new year and a rate each make a break.
fn cut(item: Item, posted: [PostedEntry]) -> List<Text> {
  history = History.of(Records {
    ..records_of("2022-01-04", [assessed(2020, "2021-12-20", 1000)]),
    payments: [paid(2020, "2021-12-23", 503)],
    suspensions: [suspension("2021-12-26", "2021-12-27")],
    rates: [rate("2021-01-01", 36.5, 0), rate("2022-01-03", 0, 0)],
    penalty: penalty.no_penalty,
    posted: copy posted,
  })

  book = Ledger.replay(history, history.assessed_taxes(), none).books[0]
  of(book, item).map(each => "{each.from.day}-{each.through.day} {each.now}")
}

const unposted: List<Text> = [
  "21-23 3.00", "24-25 1.00", "26-27 0.00", "28-31 2.01", "1-2 1.01", "3-4 0.00",
]

test "with no entry, stretches break at every change of terms" {
  expect cut(:debt_interest, []) == unposted
}

test "up to the last entry only entries end a stretch, even one of zero" {
  posted = [
    entry(2020, :debt_interest, "2021-12-29", 5),
    entry(2020, :debt_interest, "2021-12-21", 0),
  ]
  expect cut(:debt_interest, posted)
    == ["21-21 1.00", "22-29 4.01", "30-31 1.00", "1-2 1.01", "3-4 0.00"]
}

test "an entry on or before the due date ends no stretch" {
  through = each("2021-12-20", "2020-06-30")
  expect cut(:debt_interest, [entry(2020, :debt_interest, through, 5)]) == unposted
}

test "an entry on the last day leaves one stretch" {
  expect cut(:debt_interest, [entry(2020, :debt_interest, "2022-01-04", 5)]) == ["21-4 7.02"]
}

test "another item's entry neither makes a break nor hides one" {
  through = each("2021-12-21", "2021-12-23", "2021-12-25", "2021-12-29", "2021-12-31", "2022-01-02")
  expect cut(:debt_interest, [entry(2020, :penalty, through, 5)]) == unposted
}
