// Checks an office's records, and arranges them so that they can be looked up by day.
import time { Date, Year }
import ./account { Rates }
import ./money { Amount, TooLarge }
import ./penalty
import ./records { Payment, Problem, RateChange, Records, Suspension }

pub type History {
  pub readonly first_due: Date,
  pub readonly as_of: Date,
  pub readonly years: List<TaxYear>,  // The oldest is first.
  pub readonly suspensions: List<Suspension>,
  pub readonly penalty: penalty.Rule,
  rates: List<RateChange>,
}

pub data TaxYear { year: Year, due: Date, tax: Amount, movements: Map<Date, Movement> = Map() }

// All that was paid and refunded for one year on one day.
pub data Movement { payment: Amount = 0, refund: Amount = 0 }

pub fn History.of(records: Records) -> History fails Problem | TooLarge {
  claim if succeeds { result.suspensions == records.suspensions }
  claim if succeeds { result.penalty == records.penalty }

  years = tax_years(records)
  first_due = years.map(year => year.due).min() else records.as_of
  History {
    first_due,
    as_of: records.as_of,
    years,
    suspensions: records.suspensions,
    penalty: records.penalty,
    rates: rate_table(records, first_due),
  }
}

pub fn History.assessed_taxes(self) -> List<Amount> { @years.map(year => year.tax) }

// The date has to be after the first due date, and no later than `as_of`.
pub fn History.rates_on(self, date: Date) -> Rates {
  change = @rates[@rates.partition_point(change => change.from <= date) - 1]
  Rates { on_debt: change.on_debt, on_credit: change.on_credit }
}

pub spec fn is_suspended(suspensions: [Suspension], year: Year, date: Date) -> Bool {
  any each in suspensions {
    each.from <= date <= each.through and (each.year is none or each.year == year)
  }
}

// Says for each of `years` whether its interest is suspended.
pub fn History.suspended_on(self, date: Date) -> List<Bool> {
  claim result.size == @years.size
  claim every i, year in @years { result[i] == is_suspended(@suspensions, year.year, date) }

  current = @suspensions.filter(each => each.from <= date <= each.through)
  @years.map(year => current.any(each => each.year is none or each.year == year.year))
}

fn tax_years(records: Records) -> List<TaxYear> fails Problem | TooLarge {
  var years = Map<Year, TaxYear>()
  for assessment in records.assessments.sorted_by(each => each.year) {
    year = assessment.year
    if years.has(year) { fail Problem.assessed_twice(year) }
    if assessment.due > records.as_of { fail Problem.not_yet_due(year) }
    years[year] = TaxYear { year, due: assessment.due, tax: assessment.tax }
  }

  for payment in records.payments {
    edit year = years.get(payment.year) else fail Problem.not_assessed(payment.year)
    edit day =
      year.movements.get_or_insert(posted_on(payment, year.due, records.as_of), Movement {})
    day.payment = money.amount_of((day.payment + payment.amount).units)
  }

  for refund in records.refunds {
    edit year = years.get(refund.year) else fail Problem.not_assessed(refund.year)
    edit day = year.movements.get_or_insert(posted_on(refund, year.due, records.as_of), Movement {})
    day.refund = money.amount_of((day.refund + refund.amount).units)
  }

  for suspension in records.suspensions {
    if suspension.year is some(year) and not years.has(year) { fail Problem.not_assessed(year) }
  }

  years.values()
}

// Nothing is owed either way before the due date, so an earlier payment counts from then.
fn posted_on(payment: Payment, due: Date, as_of: Date) -> Date fails Problem {
  if payment.effective > as_of { fail :in_the_future(payment.effective) }
  if payment.effective < due { due } else { payment.effective }
}

fn rate_table(records: Records, first_due: Date) -> List<RateChange> fails Problem {
  rates = records.rates.sorted_by(change => change.from)
  for i in 1..rates.size {
    if rates[i - 1].from == rates[i].from { fail :two_rates(rates[i].from) }
  }

  is_covered = rates.first() is some(first) and time.days_between(first_due, first.from) <= 1
  if first_due < records.as_of and not is_covered { fail :no_rate_after(first_due) }
  rates
}
