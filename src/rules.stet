// The rules, written out for claims to use. Nothing here runs, or calls the code that it describes.
// All sums are in cents.
import time { Date, Year }
import ./account { Rates }
import ./calendar { day_before }
import ./penalty

// Interest is kept exactly, in parts of a cent.
const parts_per_cent = 1_000_000 * 365 * 366

// One tax year at the end of a day.
pub spec data Standing {
  year: Year,
  due: Date,
  tax: Int,
  payments: Int,
  refunds: Int,
  penalty: Int = 0,
  debt_parts: Int = 0,
  credit_parts: Int = 0,
}

pub spec fn Standing.debt_interest(self) -> Int { nearest_cent(@debt_parts) }
pub spec fn Standing.credit_interest(self) -> Int { nearest_cent(@credit_parts) }

spec fn nearest_cent(parts: Int) -> Int { (parts + parts_per_cent / 2) / parts_per_cent }

pub spec fn Standing.balance(self) -> Int {
  @tax + @penalty + @debt_interest() - @credit_interest() - @payments + @refunds
}

// Adds a day's interest on `bearing`, which is positive for a debt and negative for a credit.
pub spec fn Standing.with_interest(self, bearing: Int, rates: Rates, year_length: Int) -> Standing {
  Standing {
    ..self,
    debt_parts: @debt_parts + daily_parts(max(bearing, 0), rates.on_debt.units, year_length),
    credit_parts: @credit_parts + daily_parts(max(-bearing, 0), rates.on_credit.units, year_length),
  }
}

// A day bears 1/365 of the yearly rate, or 1/366 in a leap year. The rate is in millionths.
pub spec fn daily_parts(cents: Int, rate: Int, year_length: Int) -> Int {
  opaque

  claim if cents == 0 { result == 0 }

  cents * rate * (if year_length == 366 { 365 } else { 366 })
}

pub spec fn days_in_year(date: Date) -> Int {
  if time.is_leap_year(date.year) { 366 } else { 365 }
}

// A month of lateness begins on the day after the due date, and after that same day of each later
// month, or its last day if it's too short.
pub spec fn Standing.penalty_on(self, rule: penalty.Rule, date: Date) -> Int {
  eve = day_before(date)
  if eve.day != min(@due.day, time.month_length(eve.year, eve.month)) { return @penalty }
  unpaid = min(max(@tax - @payments + @refunds - @credit_interest(), 0), @tax)
  with_late_month(rule, @penalty, unpaid, @tax)
}

// The month's penalty is rounded half up, and the cap down.
pub spec fn with_late_month(rule: penalty.Rule, so_far: Int, unpaid: Int, tax: Int) -> Int {
  opaque

  month = (unpaid * rule.monthly.units + 500_000) / 1_000_000
  min(so_far + month, tax * rule.cap.units / 1_000_000)
}

// One year's balance as a day begins, which is positive for a debt and negative for a credit.
pub spec data Stake { balance: Int, is_suspended: Bool }

// The total of the debts or of the credits, among the years that are suspended or those that
// aren't.
pub spec fn side(stakes: [Stake], is_debt: Bool, is_suspended: Bool) -> Int {
  claim result >= 0

  stakes.sum(stake => {
    size = max(if is_debt { stake.balance } else { -stake.balance }, 0)
    if stake.is_suspended == is_suspended { size } else { 0 }
  })
}

// The part of a year's balance that's offset. It gets what the years ahead of it have left of the
// other side. Older years are ahead, except that suspended ones go after all the rest.
pub spec fn offset_of(stakes: [Stake], at: Int) -> Int {
  require 0 <= at < stakes.size

  stake = stakes[at]
  is_debt = stake.balance > 0
  ahead = side(stakes[..at], is_debt, stake.is_suspended)
    + if stake.is_suspended { side(stakes, is_debt, false) } else { 0 }
  left = max(side(stakes, not is_debt, false) + side(stakes, not is_debt, true) - ahead, 0)
  if is_debt { min(stake.balance, left) } else { max(stake.balance, -left) }
}
