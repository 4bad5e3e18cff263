// Helpers that the tests share.
import random { Rng }
import time { Date, Year }
import ./corrections { Correction }
import ./money { Amount, Money, Percent }
import ./penalty
import ./records { Assessment, Payment, RateChange, Records, Suspension }

pub fn date(text: Str) -> Date { Date.read(text) else panic("a test's date is valid") }

pub fn assessed(year: Year, due: Str, tax: Amount) -> Assessment {
  Assessment { year, due: date(due), tax }
}

pub fn paid(year: Year, effective: Str, amount: Amount) -> Payment {
  Payment { year, effective: date(effective), amount }
}

pub fn rate(from: Str, on_debt: Percent, on_credit: Percent) -> RateChange {
  RateChange { from: date(from), on_debt, on_credit }
}

pub fn suspension(from: Str, through: Str, year: Year? = none) -> Suspension {
  Suspension { from: date(from), through: date(through), year }
}

// Outside leap years, debts bear 0.1% a day and credits 0.05%, which is easy to follow by hand.
pub fn records_of(as_of: Str, assessments: [Assessment]) -> Records {
  Records { as_of: date(as_of), assessments, rates: [rate("2000-01-01", 36.5, 18.25)] }
}

// Valid records for up to four years, with every list out of order. Their dates are packed into
// five months around a leap day, and most amounts are round, so that days and balances often tie.
pub fn random_case(seed: u64) -> (Records, List<Correction>) {
  var rng = random.new(seed)
  var records = records_of("2020-04-15", []), corrections = List<Correction>()
  for year in 2015..=2015 + rng.below(4) {
    tax = random_amount(edit rng)
    records.assessments.push(Assessment { year, due: random_day(edit rng, within_days: 80), tax })
    for _ in 0..rng.below(4) { records.payments.push(random_payment(edit rng, year)) }
    for _ in 0..rng.below(2) { records.refunds.push(random_payment(edit rng, year)) }

    var latest = tax
    for _ in 0..rng.below(4) {
      next = random_amount(edit rng)
      corrections.push(Correction { year, change: next - latest })
      latest = next
    }

    if rng.below(2) == 0 {
      (a, b) = (random_day(edit rng), random_day(edit rng))
      scope: Year? = if rng.below(3) == 0 { none } else { year }
      records.suspensions.push(Suspension { from: min(a, b), through: max(a, b), year: scope })
    }
  }

  for _ in 0..rng.below(4) {
    from = random_day(edit rng)
    if records.rates.any(change => change.from == from) { continue }
    records.rates.push(RateChange {
      from,
      on_debt: random_percent(edit rng, 40),
      on_credit: random_percent(edit rng, 40),
    })
  }

  if rng.below(3) > 0 {
    records.penalty = penalty.Rule {
      monthly: random_percent(edit rng, 10),
      cap: random_percent(edit rng, 25),
    }
  }

  if rng.below(2) == 0 { records.offset_through = random_day(edit rng) }
  rng.shuffle(edit corrections)
  (shuffled(records, edit rng), corrections)
}

pub fn shuffled(take records: Records, edit rng: Rng) -> Records {
  rng.shuffle(edit records.assessments)
  rng.shuffle(edit records.payments)
  rng.shuffle(edit records.refunds)
  rng.shuffle(edit records.rates)
  rng.shuffle(edit records.suspensions)
  records
}

fn random_day(edit rng: Rng, within_days: Int = 153) -> Date {
  days = rng.below(within_days)
  rounded = if rng.below(2) == 0 { days - days % 38 } else { days }
  date("2019-11-15").plus_days(rounded) else panic("that's in 2019 or 2020")
}

fn random_amount(edit rng: Rng) -> Amount {
  if rng.below(4) == 0 { Money.units(rng.below(500_000)) } else { Money(rng.below(4) * 1000) }
}

fn random_payment(edit rng: Rng, year: Year) -> Payment {
  Payment { year, effective: random_day(edit rng), amount: random_amount(edit rng) }
}

fn random_percent(edit rng: Rng, below: Int) -> Percent { Percent.units(rng.below(below * 10_000)) }
