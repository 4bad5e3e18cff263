part of history

// The cents of a year's payments, or of its refunds, that count from this very day.
pub spec fn moved(payments: [Payment], year: Year, due: Date, date: Date) -> Int {
  last = payments.last() else return 0
  is_that_day = date == if last.effective < due { due } else { last.effective }
  moved(payments[..payments.size - 1], year, due, date)
    + if last.year == year and is_that_day { last.amount.units } else { 0 }
}

// From the due date on, the days' movements add up to all that has taken effect.
pub proof fn moved_adds_up(payments: [Payment], year: Year, due: Date, date: Date) {
  require due <= date

  claim in_effect(payments, year, date)
    == moved(payments, year, due, date)
      + if date == due { 0 } else { in_effect(payments, year, day_before(date)) }

  if payments.size > 0 {
    moved_adds_up(payments[..payments.size - 1], year, due, date)
  }
}

proof fn moved_is_at_most_total(payments: [Payment], at: Int, year: Year, due: Date) {
  require 0 <= at < payments.size and payments[at].year == year

  claim every date: Date {
    moved(payments[..at], year, due, date) + payments[at].amount.units <= total_for(payments, year)
  }
}

// The map has these assessments, in this order, each under its own year.
spec fn has_in_order(years: Map<Year, TaxYear>, assessments: [Assessment]) -> Bool {
  years.size == assessments.size and every i, entry in years.entry_list() {
    entry.key == assessments[i].year and entry.value.assessment() == assessments[i]
  }
}

spec fn is_keyed(years: Map<Year, TaxYear>, records: Records) -> Bool {
  has_in_order(years, records.oldest_first())
    and every year: Year { years.has(year) == records.assesses(year) }
}

// The year has the first `count` of one flow. All the payments are added before any refund.
spec fn TaxYear.has_moved_before(self, records: Records, flow: Flow, count: Int) -> Bool {
  require 0 <= count <= flow.of(records).size

  match flow {
    :payments => @has_moved(records.payments[..count], [])
    :refunds => @has_moved(records.payments, records.refunds[..count])
  }
}

spec fn is_rate_table(rates: [RateChange], records: Records, first_due: Date) -> Bool {
  is_permutation(rates, records.rates)
    and are_in_order(rates)
    and if first_due < records.as_of {
      rates.size > 0 and epoch_day(rates[0].from) <= epoch_day(first_due) + 1
    }
}

spec fn are_in_order(rates: [RateChange]) -> Bool {
  every j in 0..rates.size {
    every i in 0..j { rates[i].from < rates[j].from }
  }
}
