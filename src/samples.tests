// Helpers that the tests share.
import random { Rng }
import time { Date, Year }
import ./corrections { Correction }
import ./money { Amount, Money, Percent, SignedAmount }
import ./penalty
import ./records { Assessment, Item, Payment, PostedEntry, RateChange, Records, Suspension }
import ./unwind { Statement }

pub fn date(text: Str) -> Date { Date.read(text) else panic("a test's date is valid") }

pub fn assessed(year: Year, due: Str, tax: Amount) -> Assessment {
  Assessment { year, due: date(due), tax }
}

pub fn paid(year: Year, effective: Str, amount: Amount) -> Payment {
  Payment { year, effective: date(effective), amount }
}

pub fn rate(from: Str, on_debt: Percent, on_credit: Percent) -> RateChange {
  RateChange { from: date(from), on_debt, on_credit }
}

pub fn suspension(from: Str, through: Str, year: Year? = none) -> Suspension {
  Suspension { from: date(from), through: date(through), year }
}

pub fn entry(year: Year, item: Item, through: Str, amount: SignedAmount) -> PostedEntry {
  PostedEntry { year, item, through: date(through), amount }
}

// Outside leap years, debts bear 0.1% a day and credits 0.05%, which is easy to follow by hand.
pub fn records_of(as_of: Str, assessments: [Assessment]) -> Records {
  Records { as_of: date(as_of), assessments, rates: [rate("2000-01-01", 36.5, 18.25)] }
}

// The case that most of those worked by hand start from: 10,000 has been unpaid since 2021-04-15.
pub fn unpaid() -> Records {
  Records {
    as_of: date("2021-12-31"),
    assessments: [assessed(2020, "2021-04-15", 10_000)],
    rates: [rate("2021-01-01", 5, 3)],
  }
}

pub fn with_posted(posted: [PostedEntry]) -> Records { Records { ..unpaid(), posted: copy posted } }

// The tax was paid late, and the office posted interest on it up to then.
pub fn paid_in_october() -> Records {
  posted = [
    entry(2020, :debt_interest, "2021-06-30", 104.11),
    entry(2020, :debt_interest, "2021-10-01", 127.40),
  ]
  Records { ..with_posted(posted), payments: [paid(2020, "2021-10-01", 10_000)] }
}

// The office took the tax to be due in April.
pub fn due_in_may(posted: [PostedEntry]) -> Records {
  Records { ..with_posted(posted), assessments: [assessed(2020, "2021-05-17", 10_000)] }
}

pub fn quarterly_rates(least_line: Amount?) -> Records {
  rates = [rate("2021-01-01", 5, 3), rate("2021-07-01", 6, 4), rate("2021-10-01", 7, 5)]
  Records { ..unpaid(), rates, least_line }
}

pub fn change(year: Year, change: Money) -> Correction { Correction { year, change } }

pub fn balances(statement: Statement) -> (Money, Money) {
  (statement.balance_before, statement.balance_after)
}

pub fn lines(statement: Statement) -> List<Text> {
  statement.schedule.map(line => {
    "{line.from} {line.through} {line.year} {line.item.name} {line.was} {line.now} "
      + "{line.action.name} {line.amount}"
  })
}

// How long a random case runs for.
pub type Length = months | years

// Valid records, with every list out of order.
pub fn random_case(seed: u64, length: Length) -> (Records, List<Correction>) {
  var rng = random.new(seed)
  (records, corrections) = match length {
    :months => crowded_case(edit rng)
    :years => long_case(edit rng)
  }

  var mixed = corrections
  rng.shuffle(edit mixed)
  (shuffled(records, edit rng), mixed)
}

// Up to four years. Their dates are packed into five months around a leap day, and most amounts are
// round, so that days and balances often tie.
fn crowded_case(edit rng: Rng) -> (Records, List<Correction>) {
  var records = records_of("2020-04-15", []), corrections = List<Correction>()
  for year in 2015..=2015 + rng.below(4) {
    tax = random_amount(edit rng)
    records.assessments.push(Assessment { year, due: random_day(edit rng, within_days: 80), tax })
    for _ in 0..rng.below(4) { records.payments.push(random_payment(edit rng, year)) }
    for _ in 0..rng.below(2) { records.refunds.push(random_payment(edit rng, year)) }
    corrections.append(random_corrections(edit rng, year, tax))

    if rng.below(2) == 0 {
      (a, b) = (random_day(edit rng), random_day(edit rng))
      scope: Year? = if rng.below(3) == 0 { none } else { year }
      records.suspensions.push(Suspension { from: min(a, b), through: max(a, b), year: scope })
    }
  }

  for _ in 0..rng.below(4) {
    from = random_day(edit rng)
    if records.rates.any(change => change.from == from) { continue }
    records.rates.push(RateChange {
      from,
      on_debt: random_percent(edit rng, 40),
      on_credit: random_percent(edit rng, 40),
    })
  }

  if rng.below(3) > 0 {
    records.penalty = penalty.Rule {
      monthly: random_percent(edit rng, 10),
      cap: random_percent(edit rng, 25),
    }
  }

  if rng.below(2) == 0 { records.offset_through = random_day(edit rng) }
  (records, corrections)
}

// Two to five years that fall due one after another, and then up to five years more. Some cases run
// through 2000, which is a leap year, and some through 2100, which isn't.
fn long_case(edit rng: Rng) -> (Records, List<Correction>) {
  first_year = [1996, 2015, 2096][rng.below(3)]
  years = List.filled_by(2 + rng.below(4), i => Year(first_year + i))
  assessments = years.map(year => {
    Assessment { year, due: random_due_date(edit rng, year + 1), tax: random_amount(edit rng) }
  })

  start = assessments[0].due
  as_of = days_after(assessments[assessments.size - 1].due, rng.below(5 * 365))
  var records = Records { as_of, assessments, rates: [] }, corrections = List<Correction>()
  for one in assessments {
    corrections.append(random_corrections(edit rng, one.year, one.tax))
    if rng.below(2) == 0 {
      records.payments.push(Payment { year: one.year, effective: one.due, amount: one.tax })
    }

    for _ in 0..rng.below(3) { records.payments.push(payment_for(edit rng, one, as_of)) }
    if rng.below(3) == 0 { records.refunds.push(payment_for(edit rng, one, as_of)) }
    if rng.below(2) == 0 {
      from = day_between(edit rng, start, as_of)
      scope: Year? = if rng.below(3) == 0 { none } else { one.year }
      through = days_after(from, rng.below(600))
      records.suspensions.push(Suspension { from, through, year: scope })
    }
  }

  var from = days_after(start, 1 - rng.below(3))
  while from <= as_of {
    (on_debt, on_credit) = (random_percent(edit rng, 15), random_percent(edit rng, 15))
    records.rates.push(RateChange { from, on_debt, on_credit })
    from = days_after(from, 1 + rng.below(700))
  }

  // With all of the tax unpaid, these reach their cap in 10 to 100 months.
  records.penalty = penalty.Rule {
    monthly: Percent.units(2500 + rng.below(7501)),
    cap: Percent(10 + rng.below(16)),
  }

  if rng.below(2) == 0 { records.offset_through = day_between(edit rng, start, as_of) }
  (records, corrections)
}

// Half are the usual day, and the rest are at the edge of a month or a year.
fn random_due_date(edit rng: Rng, year: Int) -> Date {
  (month, day) = if rng.below(2) == 0 {
    (4, 15)
  } else {
    [(1, 1), (1, 31), (2, 29), (10, 30), (12, 31)][rng.below(5)]
  }

  (Date.of(year, month, 1) else panic("that's a month")).with_day(day)
}

// It may be early, or years late.
fn payment_for(edit rng: Rng, assessment: Assessment, as_of: Date) -> Payment {
  effective = day_between(edit rng, days_after(assessment.due, -200), as_of)
  Payment { year: assessment.year, effective, amount: random_amount(edit rng) }
}

// Some are moved to the first or last day of their year.
fn day_between(edit rng: Rng, first: Date, last: Date) -> Date {
  day = days_after(first, rng.below(time.days_between(first, last) + 1))
  moved = match rng.below(8) {
    0 => Date { year: day.year, month: 1, day: 1 }
    1 => Date { year: day.year, month: 12, day: 31 }
    else => day
  }

  min(moved, last)
}

fn days_after(day: Date, days: Int) -> Date { day.plus_days(days) else panic("that's a date") }

fn random_corrections(edit rng: Rng, year: Year, tax: Amount) -> List<Correction> {
  var corrections = List<Correction>(), latest = tax
  for _ in 0..rng.below(4) {
    next = random_amount(edit rng)
    corrections.push(Correction { year, change: next - latest })
    latest = next
  }

  corrections
}

// The same case, with books that have nothing to do with the rules. Entries often share a date, or
// fall on a first or last day, or beside a break, or on or before the due date. Some are zero, and
// some are reversals. A case with no penalty rule either gets one of 0 and 0, or has each year's
// penalty reversed.
pub fn with_random_entries(records: Records, seed: u64) -> Records {
  var rng = random.new(seed), posted = List<PostedEntry>(), rule = records.penalty
  if rule is none and rng.below(2) == 0 { rule = penalty.no_penalty }
  for one in records.assessments.filter(one => one.due < records.as_of) {
    first = days_after(one.due, 1)
    earliest = if rng.below(2) == 0 { first } else { days_after(one.due, -rng.below(400)) }
    likely = [first, earliest, records.as_of, day_between(edit rng, first, records.as_of)]
      + records.payments.map(payment => payment.effective)
      + records.rates.map(change => change.from)
      + records.suspensions.map(suspension => suspension.through)
    for item in Item.all {
      var total = Money(0)
      for _ in 0..rng.below(3) * rng.below(4) {
        day = if rng.below(2) == 0 {
          day_between(edit rng, earliest, records.as_of)
        } else {
          days_after(likely[rng.below(likely.size)], -rng.below(2))
        }

        amount = random_amount(edit rng) - total
        total += amount
        through = min(day, records.as_of)
        posted.push(PostedEntry { year: one.year, item, through, amount })
      }

      if item == :penalty and rule is none and total > 0 {
        through = day_between(edit rng, earliest, records.as_of)
        posted.push(PostedEntry { year: one.year, item, through, amount: -total })
      }
    }
  }

  rng.shuffle(edit posted)
  Records { ..records, penalty: rule, posted, offset_through: none }
}

// The amount of one of the statement's lines, a cent more, or a few times as much.
pub fn random_least(statement: Statement, seed: u64) -> Amount {
  var rng = random.new(seed)
  line = rng.choice(statement.schedule) else return 1
  [line.amount, line.amount + 0.01, line.amount * (2 + rng.below(4))][rng.below(3)]
}

pub fn shuffled(take records: Records, edit rng: Rng) -> Records {
  if edit records.posted is some(entries) { rng.shuffle(edit entries) }
  rng.shuffle(edit records.assessments)
  rng.shuffle(edit records.payments)
  rng.shuffle(edit records.refunds)
  rng.shuffle(edit records.rates)
  rng.shuffle(edit records.suspensions)
  records
}

fn random_day(edit rng: Rng, within_days: Int = 153) -> Date {
  days = rng.below(within_days)
  rounded = if rng.below(2) == 0 { days - days % 38 } else { days }
  days_after(date("2019-11-15"), rounded)
}

fn random_amount(edit rng: Rng) -> Amount {
  if rng.below(4) == 0 { Money.units(rng.below(500_000)) } else { Money(rng.below(4) * 1000) }
}

fn random_payment(edit rng: Rng, year: Year) -> Payment {
  Payment { year, effective: random_day(edit rng), amount: random_amount(edit rng) }
}

fn random_percent(edit rng: Rng, below: Int) -> Percent { Percent.units(rng.below(below * 10_000)) }
