// Changes to assessments. Only a year's total matters, so their order can't.
import time { Year }
import ./history { TaxYear }
import ./money { Amount, Money, TooLarge }
import ./records { Problem }

// A change to a year's tax, which is negative for a reduction. It counts from the due date.
pub data Correction { year: Year, change: Money }

// Returns the tax for each of `years`. It may dip below zero between one correction and the next.
pub fn corrected_taxes(years: [TaxYear], corrections: [Correction]) -> List<Amount>
    fails Problem | TooLarge {
  claim succeeds == are_acceptable(years, corrections)
  claim if succeeds {
    result.size == years.size
      and every i, year in years { result[i].units == corrected_cents(year, corrections) }
  }

  for correction in corrections {
    if not years.any(year => year.year == correction.year) {
      fail Problem.not_assessed(correction.year)
    }
  }

  var taxes = List<Amount>()
  for year in years {
    cents = corrections.sum(correction => correction.cents_for(year.year)) + year.tax.units
    if cents < 0 { fail Problem.negative_tax(year.year) }
    taxes.push(money.amount_of(cents))
  }

  taxes
}

fn Correction.cents_for(self, year: Year) -> i128 {
  if @year == year { @change.units } else { 0 }
}

pub spec fn corrected_cents(year: TaxYear, corrections: [Correction]) -> Int {
  year.tax.units
    + corrections.sum(each => if each.year == year.year { each.change.units } else { 0 })
}

pub spec fn are_acceptable(years: [TaxYear], corrections: [Correction]) -> Bool {
  corrections.all(correction => years.any(year => year.year == correction.year))
    and years.all(year => 0 <= corrected_cents(year, corrections) <= money.max_amount.units)
}

pub proof fn order_is_ignored(years: [TaxYear], first: [Correction], second: [Correction]) {
  require is_permutation(first, second)

  claim are_acceptable(years, first) == are_acceptable(years, second)
  claim if corrected_taxes(years, first) returns taxes { corrected_taxes(years, second) == taxes }
}
