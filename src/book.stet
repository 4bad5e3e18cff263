// One tax year's account, with the periods in which its interest and penalty built up.
part proofs/book

import time { Date }
import ./account { Account, Rates }
import ./calendar { day_before }
import ./history { Movement, TaxYear }
import ./interest { YearLength }
import ./limit
import ./money { Amount, Money, TooLarge }
import ./penalty
import ./records { Item, Records }
import ./rules { Replay, Standing, days_in_year }

// What holds for every year on one day.
pub data Day { date: Date, previous: Date, rates: Rates, year_length: YearLength }

pub spec fn Day.is_on_calendar(self) -> Bool {
  @previous == day_before(@date) and @year_length == days_in_year(@date)
}

// A run of days in one calendar year, on the same terms. A payment, a refund or a posted entry ends
// it. Its dates don't depend on the tax, so a year's periods line up before and after a correction.
pub data Period {
  from: Date,
  through: Date,
  rates: Rates,
  is_suspended: Bool,
  debt_interest: Money = 0,
  credit_interest: Money = 0,
  penalty: Money = 0,
}

pub fn Period.amount(self, item: Item) -> Money {
  match item {
    :debt_interest => @debt_interest
    :credit_interest => @credit_interest
    :penalty => @penalty
  }
}

pub spec fn Period.cents(self, item: Item) -> Int {
  match item {
    :debt_interest => @debt_interest.units
    :credit_interest => @credit_interest.units
    :penalty => @penalty.units
  }
}

// It has just what its days added to the replay's year at `at`, and is suspended on all or none.
pub spec fn Period.is_of(self, replay: Replay, at: Int) -> Bool {
  0 <= at < replay.start.size
    and replay.start[at].due < @from <= @through
    and (every item: Item { @cents(item) == replay.accrued(at, item, @from, @through) })
    and (if @is_suspended { @debt_interest == 0 and @credit_interest == 0 })
    and every date: Date {
      if @from <= date <= @through {
        records.is_suspended(replay.records.suspensions, replay.start[at].year, date)
          == @is_suspended
      }
    }
}

pub type Book {
  pub readonly year: TaxYear,
  pub readonly account: Account,
  pub readonly periods: List<Period> = [],
}
  // Every cent of interest and penalty belongs to a period.
  claim @periods.sum(period => period.debt_interest.units) == @account.debt_interest.total.units
  claim @periods.sum(period => period.credit_interest.units) == @account.credit_interest.total.units
  claim @periods.sum(period => period.penalty.units) == @account.penalty.units
  claim every period in @periods {
    0 <= period.debt_interest <= @account.debt_interest.total
      and 0 <= period.credit_interest <= @account.credit_interest.total
      and 0 <= period.penalty <= @account.penalty
  }

pub spec fn Book.standing(self) -> Standing {
  Standing {
    year: @year.year,
    due: @year.due,
    tax: @account.tax.units,
    paid_on_time: @account.paid_on_time.units,
    payments: @account.payments.units,
    refunds: @account.refunds.units,
    penalty: @account.penalty.units,
    debt_parts: @account.debt_interest.parts(),
    credit_parts: @account.credit_interest.parts(),
  }
}

// The periods are those of the replay's year at `at`, and they reach `date`.
pub spec fn Book.has_periods_of(self, replay: Replay, at: Int, date: Date) -> Bool {
  opaque

  (every period in @periods { period.is_of(replay, at) and period.through <= date })
    and (if @periods.last() is some(last) { last.through == date })
    and @periods.map(period => period.span()) == spans(replay.records, @year, date)
}

// Returns the book as it stands at the end of the due date.
pub fn Book.open(year: TaxYear, tax: Amount, rule: penalty.Rule) -> Book {
  claim result.is_for(tax, rule) and identical(result.year, year) and result.periods.is_empty()
  claim result.standing() == Standing {
    year: year.year,
    due: year.due,
    tax: tax.units,
    paid_on_time: year.moved_on(year.due).payment.units,
    payments: year.moved_on(year.due).payment.units,
    refunds: year.moved_on(year.due).refund.units,
  }

  early = year.movements.get(year.due) else Movement {}
  Book { year, account: Account.new(tax, early.payment, early.refund, rule) }
}

// The balance that the day begins with. A year is neither a debt nor a credit until it's past due.
pub fn Book.opening_balance(self, date: Date) -> Money {
  if date > @year.due { @account.balance() } else { 0 }
}

pub spec fn Book.is_for(self, tax: Amount, rule: penalty.Rule) -> Bool {
  @account.tax == tax and @account.penalty_rule == rule
}

pub spec fn Book.has_same_interest(self, other: Book) -> Bool {
  identical(@account.debt_interest, other.account.debt_interest)
    and identical(@account.credit_interest, other.account.credit_interest)
}

pub spec fn Book.standing_after(self, day: Day, offset: Int, is_suspended: Bool) -> Standing {
  was = @standing()
  if day.date <= was.due { return was }
  accrued = if is_suspended {
    was
  } else {
    was.with_interest(was.balance() - offset, day.rates, day.year_length)
  }

  Standing {
    ..accrued,
    penalty: was.penalty_on(@account.penalty_rule, day.date),
    payments: was.payments + @year.moved_on(day.date).payment.units,
    refunds: was.refunds + @year.moved_on(day.date).refund.units,
  }
}

// Interest and the penalty go by the opening balance, so the day of a payment still bears them.
// `offset` is the part of that balance which another year cancels out.
pub fn Book.run_day(edit self, day: Day, offset: Money, is_suspended: Bool) fails TooLarge {
  spec opening = (old self).opening_balance(day.date)
  proved require day.is_on_calendar()
  proved require min(opening, 0) <= offset <= max(opening, 0)

  claim never panics
  claim @is_for(old @account.tax, old @account.penalty_rule) and identical(@year, old @year)
  claim if succeeds {
    @standing() == (old self).standing_after(day, offset.units, is_suspended)
  }

  claim if fails {
    not limit.standing_fits((old self).standing_after(day, offset.units, is_suspended))
  }

  claim if succeeds { @has_periods_after(old self, day, is_suspended) }
  claim if is_suspended or offset == (old self).opening_balance(day.date) {
    @has_same_interest(old self)
  }

  if day.date <= @year.due { return }

  spec was = @standing()
  prove was.balance() == @account.balance().units
  var next = @account
  if not is_suspended {
    next.add_interest(next.balance() - offset, day.rates, day.year_length)
  }

  prove next.unpaid_tax() == @account.unpaid_tax()
  prove @year.due <= day.previous
  if penalty.ends_month(@year.due, day.previous) { next.add_late_month() }
  prove next.penalty.units == was.penalty_on(@account.penalty_rule, day.date)
  if @year.movements.get(day.date) is some(moved) { next.post(moved.payment, moved.refund) }

  if not @continues_period(day, is_suspended) {
    @periods.push(Period { from: day.date, through: day.date, rates: day.rates, is_suspended })
  }

  edit period = @periods[@periods.size - 1]
  period.through = day.date
  period.debt_interest += next.debt_interest.total - @account.debt_interest.total
  period.credit_interest += next.credit_interest.total - @account.credit_interest.total
  period.penalty += next.penalty - @account.penalty
  @account = next
}

fn Book.continues_period(self, day: Day, is_suspended: Bool) -> Bool {
  @periods.last() is some(period)
    and period.has_terms_of(day.date, day.rates, is_suspended)
    and not @year.movements.has(day.previous)
    and not @year.posted.has_date(day.previous)
}

// Whether the period at `at` would end where it does even if nothing were posted.
pub fn Book.has_break_after(self, at: Int) -> Bool {
  require 0 <= at < @periods.size

  period = @periods[at]
  next = @periods.get(at + 1) else return true
  not period.has_terms_of(next.from, next.rates, next.is_suspended)
    or @year.movements.has(period.through)
}

fn Period.has_terms_of(self, date: Date, rates: Rates, is_suspended: Bool) -> Bool {
  @rates == rates and @is_suspended == is_suspended and @from.year == date.year
}
