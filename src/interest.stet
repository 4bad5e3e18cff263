// Interest that builds up a day at a time, with no fraction of a cent lost.
import ./money { Amount, Money, Percent, TooLarge }
import ./rules { daily_parts, nearest_cent }

pub type YearLength = Int where 365 <= it <= 366

// A cent is cut so finely that a day's interest is a whole number of parts, leap year or not.
const parts_per_cent = money.hundred_percent * 365 * 366

type Parts = Int where 0 <= it < parts_per_cent

// Starting from half a cent keeps `total` equal to the exact sum, rounded to the nearest cent.
pub type Accrual { pub readonly total: Amount, carried: Parts }

pub fn Accrual.new() -> Accrual { Accrual { total: 0, carried: parts_per_cent / 2 } }

// The exact sum.
pub spec fn Accrual.parts(self) -> Int {
  claim @total.units == (result + parts_per_cent / 2) / parts_per_cent

  @total.units * parts_per_cent + @carried - parts_per_cent / 2
}

// Adds one day's interest on `principal`, at a yearly rate.
pub fn Accrual.add_day(edit self, principal: Money, rate: Percent, year_length: YearLength)
    fails TooLarge {
  require principal >= 0

  // The day adds exactly principal × rate ÷ the days in the year.
  claim if succeeds {
    (@parts() - (old self).parts()) * year_length == principal.units * rate.units * 365 * 366
  }

  claim if succeeds {
    @parts() == (old self).parts() + daily_parts(principal.units, rate.units, year_length)
  }

  claim if fails {
    nearest_cent((old self).parts() + daily_parts(principal.units, rate.units, year_length))
      > money.max_amount.units
  }

  claim @total >= old @total
  claim if principal == 0 { succeeds and identical(self, old self) }

  weight = if year_length == 365 { 366 } else { 365 }
  parts = i128(principal.units) * rate.units * weight + @carried
  @total = money.amount_of(parts / parts_per_cent + @total.units)
  @carried = Int(parts % parts_per_cent)
}
