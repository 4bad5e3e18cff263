// Arranges an office's records so that they can be looked up by day. Those that don't make sense
// are refused, by the checks in checks.stet.
part checks, proofs/history

import time { Date, Year, epoch_day }
import ./account { Rates }
import ./calendar { day_before }
import ./limit
import ./money { Amount, TooLarge }
import ./penalty
import ./posted { Posted, posted_total }
import ./records {
  Assessment, Item, Payment, PostedEntry, Problem, RateChange, Records, Suspension, are_valid_for,
  in_effect, is_suspended, total_for,
}

pub type History {
  pub readonly first_due: Date,
  pub readonly as_of: Date,
  pub readonly years: List<TaxYear>,  // The oldest is first.
  pub readonly suspensions: List<Suspension>,
  pub readonly penalty: penalty.Rule,
  rates: List<RateChange>,
  pub readonly records: ProofOnly<Records>,
}
  // It says just what the records do.
  claim @records.is_valid()
  claim @as_of == @records.as_of and @penalty == @records.penalty_rule()
  claim @suspensions == @records.suspensions
  claim are_years_of(@years, @records)
  claim is_first_due(@first_due, @records)
  claim every year in @years { year.has_moved(@records.payments, @records.refunds) }
  claim every year in @years { year.posted.entries == @records.entries_for(year.year) }
  claim is_rate_table(@rates, @records, @first_due)

pub data TaxYear {
  year: Year,
  due: Date,
  tax: Amount,
  movements: Map<Date, Movement> = Map(),
  posted: Posted = Posted.of([]),
}

// All that was paid and refunded for one year on one day.
pub data Movement { payment: Amount = 0, refund: Amount = 0 }

// A refusal names the first fault that's found, so the order of these steps matters.
pub fn History.of(records: Records) -> History fails Problem | TooLarge {
  claim if succeeds { result.records == records }
  claim if fails Problem(_) { not records.is_valid() }
  claim if fails TooLarge(_) { not limit.payments_fit(records) }

  check_assessments(records)
  var by_year = years_of(records)
  check_and_add(edit by_year, records, :payments)
  check_and_add(edit by_year, records, :refunds)
  check_suspensions(records)

  prove every _, year in by_year { year.has_moved(records.payments, records.refunds) }
  years = with_entries(by_year.values(), records)
  prove every year in years { year.has_moved(records.payments, records.refunds) }
  check_entries(records, years)

  first_due = years.map(year => year.due).min() else records.as_of
  rates = records.rates.sorted_by(change => change.from)
  check_rates(records, rates, first_due)

  History {
    first_due,
    as_of: records.as_of,
    years,
    suspensions: records.suspensions,
    penalty: records.penalty else penalty.no_penalty,
    rates,
    records: proof_only(records),
  }
}

pub fn History.assessed_taxes(self) -> List<Amount> { @years.map(year => year.tax) }

pub fn History.rates_on(self, date: Date) -> Rates {
  proved require @first_due < date <= @as_of

  claim never panics
  claim result == @records.rates_on(date)

  proof { time.epoch_day_is_monotonic(@first_due, date) }

  change = @rates[@rates.partition_point(change => change.from <= date) - 1]
  Rates { on_debt: change.on_debt, on_credit: change.on_credit }
}

// Says for each of `years` whether its interest is suspended.
pub fn History.suspended_on(self, date: Date) -> List<Bool> {
  claim result.size == @years.size
  claim every i, year in @years { result[i] == is_suspended(@suspensions, year.year, date) }

  current = @suspensions.filter(each => each.from <= date <= each.through)
  @years.map(year => current.any(each => each.year is none or each.year == year.year))
}

pub spec fn TaxYear.assessment(self) -> Assessment {
  Assessment { year: @year, due: @due, tax: @tax }
}

pub spec fn are_years_of(years: [TaxYear], records: Records) -> Bool {
  years.size == records.oldest_first().size
    and every i, year in years { year.assessment() == records.oldest_first()[i] }
}

pub spec fn TaxYear.moved_on(self, date: Date) -> Movement { @movements.get(date) else Movement {} }

// Each payment and refund is in the movement of just one day.
pub spec fn TaxYear.has_moved(self, payments: [Payment], refunds: [Payment]) -> Bool {
  every date: Date {
    @moved_on(date).payment.units == moved(payments, @year, @due, date)
      and @moved_on(date).refund.units == moved(refunds, @year, @due, date)
  }
}

spec fn is_first_due(date: Date, records: Records) -> Bool {
  date <= records.as_of
    and records.assessments.all(each => date <= each.due)
    and (date == records.as_of or records.assessments.any(each => each.due == date))
}

// Each assessed year, oldest first, with nothing paid or posted yet.
fn years_of(records: Records) -> Map<Year, TaxYear> {
  proved require records.assessments.all_distinct(each => each.year)

  claim is_keyed(result, records)
  claim every _, year in result { year.movements.is_empty() }

  assessments = records.assessments.sorted_by(each => each.year)
  prove assessments == records.oldest_first()
  proof permutation_distinct(assessments, records.assessments, each => each.year)
  var years = Map<Year, TaxYear>()
  for at, one in assessments {
    invariant has_in_order(years, assessments[..at])

    years[one.year] = TaxYear { year: one.year, due: one.due, tax: one.tax }
  }

  years
}

// The two lists of the records that move money.
type Flow = payments | refunds

// Adds each payment, or each refund, to its year. They're checked here, one by one, because a day's
// total that's too large is named ahead of a fault that's later in the list.
fn check_and_add(edit years: Map<Year, TaxYear>, records: Records, flow: Flow)
    fails Problem | TooLarge {
  proved require is_keyed(years, records)
  proved require every _, year in years { year.has_moved_before(records, flow, 0) }

  spec all = flow.of(records)
  claim if succeeds {
    is_keyed(years, records) and all.all(each => records.admits(each))
  }

  claim if succeeds {
    every _, year in years { year.has_moved_before(records, flow, all.size) }
  }

  claim if fails Problem(_) { not all.all(each => records.admits(each)) }
  claim if fails TooLarge(_) { not limit.payments_fit(records) }

  for at, one in flow.of(records) {
    invariant is_keyed(years, records)
    invariant every _, year in years { year.has_moved_before(records, flow, at) }
    invariant all[..at].all(each => records.admits(each))

    edit year = years.get(one.year) else fail Problem.not_assessed(one.year)
    if one.effective > records.as_of { fail Problem.in_the_future(one.effective) }
    proof moved_is_at_most_total(all, at, year.year, year.due)

    // Nothing is owed either way before the due date, so an earlier one counts from then.
    date = if one.effective < year.due { year.due } else { one.effective }
    match flow {
      :payments => year.post(date, payment: one.amount, refund: 0)
      :refunds => year.post(date, payment: 0, refund: one.amount)
    }
  }
}

fn Flow.of(self, records: Records) -> [Payment] {
  match self {
    :payments => records.payments
    :refunds => records.refunds
  }
}

fn TaxYear.post(edit self, date: Date, payment: Amount, refund: Amount) fails TooLarge {
  spec was = (old self).moved_on(date)
  claim @assessment() == (old self).assessment()
  claim fails
    == (was.payment + payment > money.max_amount or was.refund + refund > money.max_amount)
  claim if succeeds {
    @moved_on(date).payment == was.payment + payment
      and @moved_on(date).refund == was.refund + refund
  }

  claim every other: Date {
    other == date or @moved_on(other) == (old self).moved_on(other)
  }

  edit day = @movements.get_or_insert(date, Movement {})
  day.payment = money.amount_of((day.payment + payment).units)
  day.refund = money.amount_of((day.refund + refund).units)
}

// Gives each year the entries that the office posted for it.
fn with_entries(take years: List<TaxYear>, records: Records) -> List<TaxYear> {
  claim result.size == (old years).size and every i, year in result {
    identical(year, TaxYear { ..(old years)[i], posted: year.posted })
      and year.posted.entries == records.entries_for(year.year)
  }

  by_year = (records.posted else []).group_by(entry => entry.year)
  for edit year in years { year.posted = Posted.of(by_year.get(year.year) else []) }
  years
}
