// Helpers that the tests share.
import time { Date, Year }
import ./money { Amount, Percent }
import ./records { Assessment, Payment, RateChange, Records, Suspension }

pub fn date(text: Str) -> Date { Date.read(text) else panic("a test's date is valid") }

pub fn assessed(year: Year, due: Str, tax: Amount) -> Assessment {
  Assessment { year, due: date(due), tax }
}

pub fn paid(year: Year, effective: Str, amount: Amount) -> Payment {
  Payment { year, effective: date(effective), amount }
}

pub fn rate(from: Str, on_debt: Percent, on_credit: Percent) -> RateChange {
  RateChange { from: date(from), on_debt, on_credit }
}

pub fn suspension(from: Str, through: Str, year: Year? = none) -> Suspension {
  Suspension { from: date(from), through: date(through), year }
}

// Outside leap years, debts bear 0.1% a day and credits 0.05%, which is easy to follow by hand.
pub fn records_of(as_of: Str, assessments: [Assessment]) -> Records {
  Records { as_of: date(as_of), assessments, rates: [rate("2000-01-01", 36.5, 18.25)] }
}
