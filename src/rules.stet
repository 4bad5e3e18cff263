// The rules, written out for claims to use. Nothing here runs. It mustn't call the code that it
// describes, or one slip would change both. All sums are in cents.
part proofs/rules

import time { Date, Year }
import ./account { Rates }
import ./calendar { day_before }
import ./corrections { Correction, corrected_cents }
import ./penalty
import ./records { Item, Records, in_effect, is_suspended }

// Interest is kept exactly, in parts of a cent.
const parts_per_cent = 1_000_000 * 365 * 366

// A taxpayer's years, followed from their due dates. Debts and credits are offset on the days
// through `offset_through`.
pub spec data Replay { records: Records, start: List<Standing>, offset_through: Date? }

// What's taken to be on the office's books, if it doesn't say what it posted.
pub spec fn as_assessed(records: Records) -> Replay {
  Replay.of(records, records.oldest_first().map(year => year.tax.units), records.offset_through)
}

// What should be on them. Every day is offset.
pub spec fn as_corrected(records: Records, corrections: [Correction]) -> Replay {
  taxes = records.oldest_first().map(year => corrected_cents(year, corrections))
  Replay.of(records, taxes, offset_through: records.as_of)
}

// `taxes` has the tax for each year, oldest first.
pub spec fn Replay.of(records: Records, taxes: [Int], offset_through: Date?) -> Replay {
  require taxes.size == records.assessments.size

  years = records.oldest_first()
  start = range_list(0, years.size).map(i => Standing {
    year: years[i].year,
    due: years[i].due,
    tax: taxes[i],
    paid_on_time: in_effect(records.payments, years[i].year, years[i].due),
    payments: in_effect(records.payments, years[i].year, years[i].due),
    refunds: in_effect(records.refunds, years[i].year, years[i].due),
  })

  Replay { records, start, offset_through }
}

// Every year at the end of a day. It follows from the day before, so each day counts once.
pub spec fn Replay.on(self, date: Date) -> [Standing] {
  opaque

  decreases calendar.days_so_far(date)
  claim result.size == @start.size
  claim every i, year in result {
    (year.year, year.due, year.tax) == (@start[i].year, @start[i].due, @start[i].tax)
  }

  if @start.all(year => date <= year.due) { return @start }
  after_day(@records, @on(day_before(date)), date, @is_offsetting(date))
}

// What some days, both included, added to an item of the year at `at`.
pub spec fn Replay.accrued(self, at: Int, item: Item, from: Date, through: Date) -> Int {
  require 0 <= at < @start.size

  @on(through)[at].cents(item) - @on(day_before(from))[at].cents(item)
}

// How much of the year at `at` is offset on a day, with the sign of its balance.
pub spec fn Replay.offset_on(self, date: Date, at: Int) -> Int {
  require 0 <= at < @start.size

  if @is_offsetting(date) {
    offset_of(stakes_on(@records, @on(day_before(date)), date), at)
  } else {
    0
  }
}

pub spec fn Replay.is_offsetting(self, date: Date) -> Bool {
  @offset_through is some(last) and date <= last
}

pub spec fn after_day(
  records: Records,
  years: [Standing],
  date: Date,
  is_offsetting: Bool,
) -> [Standing] {
  opaque

  claim result.size == years.size
  claim every i, year in result {
    (year.year, year.due, year.tax) == (years[i].year, years[i].due, years[i].tax)
  }

  stakes = stakes_on(records, years, date)
  range_list(0, years.size).map(i => {
    years[i].after_day(records, date, offset: if is_offsetting { offset_of(stakes, i) } else { 0 })
  })
}

// A year is neither a debt nor a credit until it's past due.
pub spec fn stakes_on(records: Records, years: [Standing], date: Date) -> [Stake] {
  years.map(year => Stake {
    balance: if date > year.due { year.balance() } else { 0 },
    is_suspended: is_suspended(records.suspensions, year.year, date),
  })
}

// One tax year at the end of a day.
pub spec data Standing {
  year: Year,
  due: Date,
  tax: Int,
  paid_on_time: Int,
  payments: Int,
  refunds: Int,
  penalty: Int = 0,
  debt_parts: Int = 0,
  credit_parts: Int = 0,
}

pub spec fn Standing.debt_interest(self) -> Int { nearest_cent(@debt_parts) }
pub spec fn Standing.credit_interest(self) -> Int { nearest_cent(@credit_parts) }

pub spec fn Standing.cents(self, item: Item) -> Int {
  match item {
    :debt_interest => @debt_interest()
    :credit_interest => @credit_interest()
    :penalty => @penalty
  }
}

pub spec fn nearest_cent(parts: Int) -> Int { (parts + parts_per_cent / 2) / parts_per_cent }

pub spec fn Standing.balance(self) -> Int {
  @tax + @penalty + @debt_interest() - @credit_interest() - @payments + @refunds
}

// Interest and the penalty go by the opening balance, so the day of a payment still bears them.
pub spec fn Standing.after_day(self, records: Records, date: Date, offset: Int) -> Standing {
  if date <= @due { return self }
  accrued = if is_suspended(records.suspensions, @year, date) {
    self
  } else {
    @with_interest(@balance() - offset, records.rates_on(date), days_in_year(date))
  }

  Standing {
    ..accrued,
    penalty: @penalty_on(records.penalty_rule(), date),
    payments: in_effect(records.payments, @year, date),
    refunds: in_effect(records.refunds, @year, date),
  }
}

// Adds a day's interest on `bearing`, which is positive for a debt and negative for a credit.
pub spec fn Standing.with_interest(self, bearing: Int, rates: Rates, year_length: Int) -> Standing {
  Standing {
    ..self,
    debt_parts: @debt_parts + daily_parts(max(bearing, 0), rates.on_debt.units, year_length),
    credit_parts: @credit_parts + daily_parts(max(-bearing, 0), rates.on_credit.units, year_length),
  }
}

// A day bears 1/365 of the yearly rate, or 1/366 in a leap year. The rate is in millionths.
pub spec fn daily_parts(cents: Int, rate: Int, year_length: Int) -> Int {
  opaque

  claim if cents == 0 { result == 0 }
  claim if cents >= 0 and rate >= 0 { result >= 0 }

  cents * rate * (if year_length == 366 { 365 } else { 366 })
}

pub spec fn days_in_year(date: Date) -> Int {
  if time.is_leap_year(date.year) { 366 } else { 365 }
}

// A month of lateness begins on the day after the due date, and after that same day of each later
// month, or its last day if it's too short.
pub spec fn Standing.penalty_on(self, rule: penalty.Rule, date: Date) -> Int {
  eve = day_before(date)
  if eve.day != min(@due.day, time.month_length(eve.year, eve.month)) { return @penalty }
  unpaid = max(@tax - @payments, 0)
  with_late_month(rule, @penalty, unpaid, late: max(@tax - @paid_on_time, 0))
}

// The month's penalty is rounded half up, and the cap down.
pub spec fn with_late_month(rule: penalty.Rule, so_far: Int, unpaid: Int, late: Int) -> Int {
  opaque

  claim if so_far == 0 and unpaid == 0 and late >= 0 { result == 0 }

  month = (unpaid * rule.monthly.units + 500_000) / 1_000_000
  min(so_far + month, late * rule.cap.units / 1_000_000)
}

// One year's balance as a day begins, which is positive for a debt and negative for a credit.
pub spec data Stake { balance: Int, is_suspended: Bool }

// The total of the debts or of the credits, among the years that are suspended or those that
// aren't.
pub spec fn side(stakes: [Stake], is_debt: Bool, is_suspended: Bool) -> Int {
  claim result >= 0

  stakes.sum(stake => if stake.is_suspended == is_suspended {
    size_on(stake.balance, is_debt)
  } else {
    0
  })
}

pub spec fn size_on(balance: Int, is_debt: Bool) -> Int {
  max(if is_debt { balance } else { -balance }, 0)
}

// The part of a year's balance that's offset. It gets what the years ahead of it have left of the
// other side. Older years are ahead, except that suspended ones go after all the rest.
pub spec fn offset_of(stakes: [Stake], at: Int) -> Int {
  opaque

  require 0 <= at < stakes.size

  claim min(stakes[at].balance, 0) <= result <= max(stakes[at].balance, 0)

  stake = stakes[at]
  is_debt = stake.balance > 0
  ahead = side(stakes[..at], is_debt, stake.is_suspended)
    + if stake.is_suspended { side(stakes, is_debt, false) } else { 0 }
  left = max(side(stakes, not is_debt, false) + side(stakes, not is_debt, true) - ahead, 0)
  if is_debt { min(stake.balance, left) } else { max(stake.balance, -left) }
}
