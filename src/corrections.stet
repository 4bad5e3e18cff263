// Changes to assessments. Only a year's total matters, so their order can't.
import time { Year }
import ./history { History }
import ./money { Amount, Money, TooLarge }
import ./records { Assessment, Problem, Records }

// A change to a year's tax, which is negative for a reduction. It counts from the due date.
pub data Correction { year: Year, change: Money }

// Returns the tax for each of the history's years. It may dip below zero between one correction and
// the next.
pub fn corrected_taxes(history: History, corrections: [Correction]) -> List<Amount>
    fails Problem | TooLarge {
  claim succeeds == are_acceptable(history.records, corrections)
  claim if succeeds {
    result.size == history.years.size and every i, year in history.years {
      result[i].units == corrected_cents(year.assessment(), corrections)
    }
  }

  for correction in corrections {
    if not history.years.any(year => year.year == correction.year) {
      fail Problem.not_assessed(correction.year)
    }
  }

  var taxes = List<Amount>()
  for year in history.years {
    cents = corrections.sum(correction => correction.cents_for(year.year)) + year.tax.units
    if cents < 0 { fail Problem.negative_tax(year.year) }
    taxes.push(money.amount_of(cents))
  }

  taxes
}

fn Correction.cents_for(self, year: Year) -> i128 {
  if @year == year { @change.units } else { 0 }
}

pub spec fn corrected_cents(year: Assessment, corrections: [Correction]) -> Int {
  year.tax.units + change_for(corrections, year.year)
}

pub spec fn change_for(corrections: [Correction], year: Year) -> Int {
  corrections.sum(each => if each.year == year { each.change.units } else { 0 })
}

pub spec fn are_acceptable(records: Records, corrections: [Correction]) -> Bool {
  corrections.all(correction => records.assesses(correction.year))
    and records.assessments.all(
      year => 0 <= corrected_cents(year, corrections) <= money.max_amount.units
    )
}

pub proof fn same_taxes_in_any_order(history: History, first: [Correction], second: [Correction]) {
  require is_permutation(first, second)

  claim are_acceptable(history.records, first) == are_acceptable(history.records, second)
  claim if corrected_taxes(history, first) returns taxes {
    corrected_taxes(history, second) == taxes
  }
}
