// The library's entry point. It works out a taxpayer's years as they stood, and again as they
// should have stood, and compares the two.
import json { Json }
import time { Date, Year }
import ./account { Account }
import ./corrections { Correction, are_acceptable, corrected_cents, corrected_taxes }
import ./history { History }
import ./ledger { Ledger }
import ./money { Amount, Money, TooLarge }
import ./overlaps { Overlap }
import ./records { Problem, Records }
import ./schedule { Line }

// A balance is positive if the taxpayer owes it, and negative if the office does.
pub data Statement {
  as_of: Date,
  years: List<YearChange>,
  overlaps: List<Overlap>,
  schedule: List<Line>,
  balance_before: Money,
  balance_after: Money,
}

pub Statement is Json

pub data YearChange { year: Year, before: Figures, after: Figures }

pub data Figures {
  tax: Money,
  penalty: Money,
  debt_interest: Money,
  credit_interest: Money,
  payments: Money,
  refunds: Money,
  balance: Money,
}

// The schedule adds up to the change in interest and penalties, to the cent.
pub spec fn Statement.reconciles(self) -> Bool {
  schedule.total_effect(@schedule)
    == @years.sum(year => year.after.charges()) - @years.sum(year => year.before.charges())
}

spec fn Figures.charges(self) -> Int {
  @penalty.units + @debt_interest.units - @credit_interest.units
}

pub fn unwind(records: Records, corrections: [Correction]) -> Statement fails Problem | TooLarge {
  // A case is refused for a problem only if it has one, and then it always is.
  claim if succeeds { records.is_valid() and are_acceptable(records, corrections) }
  claim if fails Problem(_) {
    not (records.is_valid() and are_acceptable(records, corrections))
  }

  // Every assessed year is listed once, oldest first, with its tax as assessed and as corrected.
  claim if succeeds {
    result.years.size == records.assessments.size and every i, each in records.oldest_first() {
      result.years[i].year == each.year
        and result.years[i].before.tax == each.tax
        and result.years[i].after.tax.units == corrected_cents(each, corrections)
    }
  }

  claim if succeeds {
    overlaps.offset_once(result.overlaps) and result.reconciles()
  }

  claim if succeeds {
    every year in result.years { records.penalty.allows(year.after.penalty, year.after.tax) }
  }

  history = History.of(records)
  compare(history, corrected_taxes(history, corrections), records.offset_through)
}

// The same corrections in another order give the very same statement, or both are refused. Only
// the proof of this function matters, so nothing calls it.
pub fn order_is_ignored(records: Records, first: [Correction], second: [Correction]) -> Bool {
  proved require is_permutation(first, second)

  claim result

  proof if History.of(records) returns history {
    corrections.order_is_ignored(history, first, second)
  }

  one: Statement? = unwind(records, first) catch _ { none }
  other: Statement? = unwind(records, second) catch _ { none }
  one == other
}

fn compare(history: History, taxes: [Amount], offset_through: Date?) -> Statement fails TooLarge {
  require taxes.size == history.years.size

  claim if succeeds {
    overlaps.offset_once(result.overlaps) and result.reconciles()
  }

  claim if succeeds {
    every i, year in result.years {
      year.after.tax == taxes[i] and history.penalty.allows(year.after.penalty, taxes[i])
    }
  }

  claim if succeeds {
    result.years.size == history.years.size and every i, year in history.years {
      result.years[i].year == year.year and result.years[i].before.tax == year.tax
    }
  }

  before = Ledger.replay(history, history.assessed_taxes(), offset_through)
  after = Ledger.replay(history, taxes, offset_through: history.as_of)
  years = List.filled_by(history.years.size, i => YearChange {
    year: history.years[i].year,
    before: figures(before.books[i].account),
    after: figures(after.books[i].account),
  })

  Statement {
    as_of: history.as_of,
    years,
    overlaps: after.overlaps.stretches,
    schedule: schedule.between(before.books, after.books),
    balance_before: money.balance_of(years.sum(year => i128(year.before.balance.units))),
    balance_after: money.balance_of(years.sum(year => i128(year.after.balance.units))),
  }
}

fn figures(account: Account) -> Figures {
  Figures {
    tax: account.tax,
    penalty: account.penalty,
    debt_interest: account.debt_interest.total,
    credit_interest: account.credit_interest.total,
    payments: account.payments,
    refunds: account.refunds,
    balance: account.balance(),
  }
}
