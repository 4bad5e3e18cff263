// The penalty for late payment.
import time { Date }
import ./money { Amount, Money, Percent, TooLarge }
import ./rules { with_late_month }

// `monthly` is a share of the tax that's still unpaid, and `cap` of the tax that was late.
pub data Rule { monthly: Percent, cap: Percent }

pub const no_penalty = Rule { monthly: 0, cap: 0 }

pub spec fn Rule.allows(self, penalty: Money, late: Money) -> Bool {
  penalty.units * money.hundred_percent <= late.units * @cap.units
}

// Returns the whole penalty after one more month, which is rounded to the nearest cent.
pub fn Rule.add_month(self, so_far: Amount, unpaid: Amount, late: Amount) -> Amount fails TooLarge {
  claim if succeeds {
    result.units == with_late_month(self, so_far.units, unpaid.units, late.units)
  }

  claim fails
    == (with_late_month(self, so_far.units, unpaid.units, late.units) > money.max_amount.units)
  claim if succeeds { @allows(result, late) }
  claim if succeeds and @allows(so_far, late) { result >= so_far }
  claim if succeeds and unpaid == 0 { result <= so_far }

  whole = money.hundred_percent
  month = (i128(unpaid.units) * @monthly.units + whole / 2) / whole
  cap = i128(late.units) * @cap.units / whole
  money.amount_of(min(month + so_far.units, cap))
}

// Whether a new month of lateness begins on the day after `date`. Months are counted from the due
// date, and one that's too short to have that day ends on its last.
pub fn ends_month(due: Date, date: Date) -> Bool { date >= due and date == date.with_day(due.day) }
