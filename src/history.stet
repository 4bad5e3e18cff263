// Checks an office's records, and arranges them so that they can be looked up by day.
part proofs/history

import time { Date, Year, epoch_day }
import ./account { Rates }
import ./calendar { day_before }
import ./limit
import ./money { Amount, TooLarge }
import ./penalty
import ./posted { Posted, posted_total }
import ./records {
  Assessment, Item, Payment, PostedEntry, Problem, RateChange, Records, Suspension, are_valid_for,
  in_effect, is_suspended, total_for,
}

pub type History {
  pub readonly first_due: Date,
  pub readonly as_of: Date,
  pub readonly years: List<TaxYear>,  // The oldest is first.
  pub readonly suspensions: List<Suspension>,
  pub readonly penalty: penalty.Rule,
  rates: List<RateChange>,
  pub readonly records: ProofOnly<Records>,
}
  // It says just what the records do.
  claim @records.is_valid()
  claim @as_of == @records.as_of and @penalty == @records.penalty_rule()
  claim @suspensions == @records.suspensions
  claim are_years_of(@years, @records)
  claim is_first_due(@first_due, @records)
  claim every year in @years { year.has_moved(@records.payments, @records.refunds) }
  claim every year in @years { year.posted.entries == @records.entries_for(year.year) }
  claim is_rate_table(@rates, @records, @first_due)

pub data TaxYear {
  year: Year,
  due: Date,
  tax: Amount,
  movements: Map<Date, Movement> = Map(),
  posted: Posted = Posted.of([]),
}

// All that was paid and refunded for one year on one day.
pub data Movement { payment: Amount = 0, refund: Amount = 0 }

pub fn History.of(records: Records) -> History fails Problem | TooLarge {
  claim if succeeds { result.records == records }
  claim if fails Problem(_) { not records.is_valid() }

  claim if fails TooLarge(_) { not limit.payments_fit(records) }

  years = with_entries(tax_years(records), records)
  first_due = years.map(year => year.due).min() else records.as_of
  History {
    first_due,
    as_of: records.as_of,
    years,
    suspensions: records.suspensions,
    penalty: records.penalty else penalty.no_penalty,
    rates: rate_table(records, first_due),
    records: proof_only(records),
  }
}

pub fn History.assessed_taxes(self) -> List<Amount> { @years.map(year => year.tax) }

pub fn History.rates_on(self, date: Date) -> Rates {
  proved require @first_due < date <= @as_of

  claim never panics
  claim result == @records.rates_on(date)

  proof { time.epoch_day_is_monotonic(@first_due, date) }

  change = @rates[@rates.partition_point(change => change.from <= date) - 1]
  Rates { on_debt: change.on_debt, on_credit: change.on_credit }
}

// Says for each of `years` whether its interest is suspended.
pub fn History.suspended_on(self, date: Date) -> List<Bool> {
  claim result.size == @years.size
  claim every i, year in @years { result[i] == is_suspended(@suspensions, year.year, date) }

  current = @suspensions.filter(each => each.from <= date <= each.through)
  @years.map(year => current.any(each => each.year is none or each.year == year.year))
}

pub spec fn TaxYear.assessment(self) -> Assessment {
  Assessment { year: @year, due: @due, tax: @tax }
}

pub spec fn are_years_of(years: [TaxYear], records: Records) -> Bool {
  years.size == records.oldest_first().size
    and every i, year in years { year.assessment() == records.oldest_first()[i] }
}

pub spec fn TaxYear.moved_on(self, date: Date) -> Movement { @movements.get(date) else Movement {} }

// Each payment and refund is in the movement of just one day.
pub spec fn TaxYear.has_moved(self, payments: [Payment], refunds: [Payment]) -> Bool {
  every date: Date {
    @moved_on(date).payment.units == moved(payments, @year, @due, date)
      and @moved_on(date).refund.units == moved(refunds, @year, @due, date)
  }
}

spec fn is_first_due(date: Date, records: Records) -> Bool {
  date <= records.as_of
    and records.assessments.all(each => date <= each.due)
    and (date == records.as_of or records.assessments.any(each => each.due == date))
}

fn tax_years(records: Records) -> List<TaxYear> fails Problem | TooLarge {
  claim if succeeds { records.has_valid_years() and are_years_of(result, records) }
  claim if succeeds {
    every year in result { year.has_moved(records.payments, records.refunds) }
  }

  claim if fails Problem(_) { not records.has_valid_years() }
  claim if fails TooLarge(_) { not limit.payments_fit(records) }

  assessments = records.assessments.sorted_by(each => each.year)
  prove assessments == records.oldest_first()
  proof permutation_distinct(assessments, records.assessments, each => each.year)
  var years = Map<Year, TaxYear>()
  for at, assessment in assessments {
    invariant is_keyed(years, assessments[..at])
    invariant every _, year in years { year.movements.is_empty() }
    invariant assessments[..at].all_distinct(each => each.year)
    invariant assessments[..at].all(each => each.due <= records.as_of)

    year = assessment.year
    if years.has(year) { fail Problem.assessed_twice(year) }
    if assessment.due > records.as_of { fail Problem.not_yet_due(year) }
    years[year] = TaxYear { year, due: assessment.due, tax: assessment.tax }
  }

  for at, payment in records.payments {
    invariant is_keyed(years, assessments)
    invariant every year: Year { years.has(year) == records.assesses(year) }
    invariant every _, year in years { year.has_moved(records.payments[..at], []) }
    invariant records.payments[..at].all(each => records.admits(each))

    edit year = years.get(payment.year) else fail Problem.not_assessed(payment.year)
    proof moved_is_at_most_total(records.payments, at, year.year, year.due)
    year.post(counts_from(payment, year.due, records.as_of), payment: payment.amount, refund: 0)
  }

  for at, refund in records.refunds {
    invariant is_keyed(years, assessments)
    invariant every year: Year { years.has(year) == records.assesses(year) }
    invariant every _, year in years { year.has_moved(records.payments, records.refunds[..at]) }
    invariant records.refunds[..at].all(each => records.admits(each))

    edit year = years.get(refund.year) else fail Problem.not_assessed(refund.year)
    proof moved_is_at_most_total(records.refunds, at, year.year, year.due)
    year.post(counts_from(refund, year.due, records.as_of), payment: 0, refund: refund.amount)
  }

  for suspension in records.suspensions {
    if suspension.year is some(year) and not years.has(year) { fail Problem.not_assessed(year) }
  }

  years.values()
}

// Gives each year the entries that the office posted for it.
fn with_entries(take years: List<TaxYear>, records: Records) -> List<TaxYear> fails Problem {
  proved require are_years_of(years, records)

  claim succeeds == records.has_valid_entries()
  claim if succeeds {
    result.size == (old years).size and every i, year in result {
      identical(year, TaxYear { ..(old years)[i], posted: year.posted })
        and year.posted.entries == records.entries_for(year.year)
    }
  }

  if records.posted is not none and records.offset_through is not none {
    fail :posted_with_offset_through
  }

  // A fault is found by its year and date, so the entries' order doesn't even change a refusal.
  by_year = (records.posted else []).group_by(entry => entry.year)
  assessed = Set.of(years.map(year => year.year))
  prove every year: Year { assessed.has(year) == records.assesses(year) }
  prove every year: Year { (by_year.get(year) else []) == records.entries_for(year) }
  prove every year in by_year.keys() {
    records.posted is some(entries) and entries.any(entry => entry.year == year)
  }

  if by_year.keys().filter(year => not assessed.has(year)).min() is some(year) {
    fail :not_assessed(year)
  }

  for edit year in years {
    year.posted = Posted.of(by_year.get(year.year) else [])
    year.check_entries(records.as_of)
  }

  prove every year in years {
    are_valid_for(records.entries_for(year.year), year.due, records.as_of)
  }

  prove every each in records.oldest_first() {
    are_valid_for(records.entries_for(each.year), each.due, records.as_of)
  }

  // With no rule, none of a posted penalty would be rebuilt, and the schedule would cancel it all.
  if records.penalty is none
      and years.first_where(year => year.posted.total(:penalty) > 0) is some(year) {
    fail :no_penalty_rule(year.year)
  }

  prove every i, each in records.oldest_first() {
    years[i].posted.total(:penalty) == posted_total(records.entries_for(each.year), :penalty)
  }

  prove records.has_rule_for_penalties()
  years
}

fn TaxYear.check_entries(self, as_of: Date) fails Problem {
  claim succeeds == are_valid_for(@posted.entries, @due, as_of)

  dates = @posted.entries.map(entry => entry.through)
  if @due >= as_of and dates.min() is some(date) and date <= @due {
    fail :posted_too_early(@year, date)
  }

  if dates.max() is some(date) and date > as_of { fail :posted_too_late(@year, date) }
  for item in Item.all {
    if @posted.total(item) < 0 { fail :negative_total(@year, item) }
  }
}

fn TaxYear.post(edit self, date: Date, payment: Amount, refund: Amount) fails TooLarge {
  spec was = (old self).moved_on(date)
  claim @assessment() == (old self).assessment()
  claim fails
    == (was.payment + payment > money.max_amount or was.refund + refund > money.max_amount)
  claim if succeeds {
    @moved_on(date).payment == was.payment + payment
      and @moved_on(date).refund == was.refund + refund
  }

  claim every other: Date {
    other == date or @moved_on(other) == (old self).moved_on(other)
  }

  edit day = @movements.get_or_insert(date, Movement {})
  day.payment = money.amount_of((day.payment + payment).units)
  day.refund = money.amount_of((day.refund + refund).units)
}

// Nothing is owed either way before the due date, so an earlier payment counts from then.
fn counts_from(payment: Payment, due: Date, as_of: Date) -> Date fails Problem {
  if payment.effective > as_of { fail :in_the_future(payment.effective) }
  if payment.effective < due { due } else { payment.effective }
}

fn rate_table(records: Records, first_due: Date) -> List<RateChange> fails Problem {
  proved require is_first_due(first_due, records)

  claim succeeds == records.has_valid_rates()
  claim if succeeds { is_rate_table(result, records, first_due) }

  rates = records.rates.sorted_by(change => change.from)
  proof permutation_distinct(rates, records.rates, change => change.from)

  for i in 1..rates.size {
    if rates[i - 1].from == rates[i].from { fail :two_rates(rates[i].from) }
  }

  is_covered = rates.first() is some(first) and time.days_between(first_due, first.from) <= 1
  if first_due < records.as_of and not is_covered { fail :no_rate_after(first_due) }
  rates
}
