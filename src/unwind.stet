// Works out a taxpayer's years as they stood, and again as they should have stood, and compares the
// two. Callers reach it through the unwind.stet at the project's top.
part proofs/unwind

import json { Json }
import time { Date, Year }
import ./account { Account }
import ./book { Book, edges_have_totals, ends_at_entries }
import ./calendar
import ./comparison { Ledgers, entries_fit, have_same_spans }
import ./corrections { Correction, are_acceptable, change_for, corrected_cents, corrected_taxes }
import ./history { History, TaxYear }
import ./ledger { Ledger }
import ./limit
import ./money { Money, TooLarge }
import ./overlaps { Overlap }
import ./posted { posted_total }
import ./records { Assessment, Item, Problem, Records, in_effect, total_for }
import ./rules { Replay, Standing, as_assessed, as_corrected }
import ./schedule { Line }

// A balance is positive if the taxpayer owes it, and negative if the office does.
pub data Statement {
  as_of: Date,
  years: List<YearChange>,
  overlaps: List<Overlap>,
  schedule: List<Line>,
  balance_before: Money,
  balance_after: Money,
}

pub Statement is Json

pub data YearChange { year: Year, before: Figures, after: Figures }

pub data Figures {
  tax: Money,
  penalty: Money,
  debt_interest: Money,
  credit_interest: Money,
  payments: Money,
  refunds: Money,
  balance: Money,
}

// The schedule adds up to the change in interest and penalties, to the cent.
pub spec fn Statement.reconciles(self) -> Bool {
  schedule.total_effect(@schedule)
    == @years.sum(year => year.after.charges()) - @years.sum(year => year.before.charges())
}

// Each year's lines for an item make up just that item's change.
pub spec fn Statement.reconciles_each_item(self) -> Bool {
  every year in @years {
    every item: Item {
      schedule.effect_on(@schedule, year.year, item)
        == schedule.signed(item, year.after.cents(item) - year.before.cents(item))
    }
  }
}

spec fn Figures.charges(self) -> Int {
  @penalty.units + @debt_interest.units - @credit_interest.units
}

pub spec fn Figures.cents(self, item: Item) -> Int {
  match item {
    :debt_interest => @debt_interest.units
    :credit_interest => @credit_interest.units
    :penalty => @penalty.units
  }
}

// Each year's figures are those of a replay on the last day.
internal spec fn Statement.starts_from(self, before: Replay) -> Bool {
  @years.size == before.start.size
    and every i, year in @years { year.before.shows(before.on(@as_of)[i]) }
}

internal spec fn Statement.ends_at(self, after: Replay) -> Bool {
  @years.size == after.start.size
    and every i, year in @years { year.after.shows(after.on(@as_of)[i]) }
}

// Each year's interest and penalty are the totals of its entries, and its balance follows.
internal spec fn Statement.starts_from_posted(self, records: Records) -> Bool {
  every year in @years {
    was = year.before
    (every item: Item {
      was.cents(item) == posted_total(records.entries_for(year.year), item)
    })
      and (was.payments, was.refunds) == (year.after.payments, year.after.refunds)
      and was.balance.units
        == was.tax.units + was.charges() - was.payments.units + was.refunds.units
  }
}

spec fn Figures.shows(self, year: Standing) -> Bool {
  @tax.units == year.tax
    and @penalty.units == year.penalty
    and @debt_interest.units == year.debt_interest()
    and @credit_interest.units == year.credit_interest()
    and @payments.units == year.payments
    and @refunds.units == year.refunds
    and @balance.units == year.balance()
}

// Each line is right for its own days. Unless lines are joined, none of interest has a suspended
// day.
internal spec fn Statement.has_lines_of(self, before: Replay, after: Replay) -> Bool {
  (every k in 1..@schedule.size { @schedule[k - 1].from <= @schedule[k].from })
    and every line in @schedule {
      line.compares(before, after)
        and line.posts_the_change()
        and (after.records.joins_lines()
          or line.item == :penalty
          or not line.has_a_suspended_day(after.records.suspensions))
    }
}

// Each line is right for its own stretches.
internal spec fn Statement.has_posted_lines_of(self, after: Replay) -> Bool {
  (every k in 1..@schedule.size { @schedule[k - 1].from <= @schedule[k].from })
    and every line in @schedule { line.compares_posted(after) and line.posts_the_change() }
}

// No day is on two lines for a year and item, and so only the last of them can be under `least`.
pub spec fn Statement.has_few_lines(self, least: Money) -> Bool {
  schedule.lists_days_once(@schedule)
    and every line in @schedule { line.is_worth_posting(least, @as_of) }
}

// The two balances are the totals of the years' balances.
pub spec fn Statement.has_totals(self) -> Bool {
  @balance_before.units == @years.sum(year => year.before.balance.units)
    and @balance_after.units == @years.sum(year => year.after.balance.units)
}

pub fn unwind(records: Records, corrections: [Correction]) -> Statement fails Problem | TooLarge {
  claim never panics
  claim terminates

  // A case is refused for a problem only if it has one, and then it always is.
  claim if succeeds { records.is_valid() and are_acceptable(records, corrections) }
  claim if fails Problem(_) {
    not (records.is_valid() and are_acceptable(records, corrections))
  }

  // One with no problem is accepted, unless a total really is too large.
  claim if records.is_valid()
      and are_acceptable(records, corrections)
      and limit.case_fits(records, corrections) {
    succeeds
  }

  claim if succeeds {
    limit.payments_fit(records) and limit.replay_fits(as_corrected(records, corrections))
  }

  // Every assessed year is listed once, oldest first, with its tax as assessed and as corrected.
  claim if succeeds {
    result.years.size == records.assessments.size and every i, each in records.oldest_first() {
      result.years[i].year == each.year
        and result.years[i].before.tax == each.tax
        and result.years[i].after.tax.units == corrected_cents(each, corrections)
    }
  }

  // Its figures and its lines are what the rules give.
  claim if succeeds {
    result.as_of == records.as_of
      and result.ends_at(as_corrected(records, corrections))
      and result.has_totals()
  }

  claim if succeeds and records.posted is none {
    result.starts_from(as_assessed(records))
      and result.has_lines_of(as_assessed(records), as_corrected(records, corrections))
  }

  claim if succeeds and records.posted is not none {
    result.starts_from_posted(records)
      and result.has_posted_lines_of(as_corrected(records, corrections))
      and limit.statement_fits(result)
  }

  claim if succeeds { result.has_few_lines(records.least_line else 0) }

  // For each year and each day, it lists just the offset that the corrected replay makes.
  claim if succeeds {
    overlaps.are_those_of(result.overlaps, as_corrected(records, corrections), records.as_of)
  }

  // Each payment and each refund is counted once, for its own year.
  claim if succeeds {
    every year in result.years {
      year.after.payments.units == total_for(records.payments, year.year)
        and year.after.refunds.units == total_for(records.refunds, year.year)
        and (year.before.payments, year.before.refunds) == (year.after.payments, year.after.refunds)
    }
  }

  // Posting the corrections and the schedule takes the office from one balance to the other.
  claim if succeeds {
    result.balance_after.units
      == result.balance_before.units
        + corrections.sum(each => each.change.units)
        + schedule.total_effect(result.schedule)
  }

  claim if succeeds {
    overlaps.offset_once(result.overlaps) and result.reconciles() and result.reconciles_each_item()
  }

  statement = statement_of(ledgers_of(records, corrections), records)
  proof {
    counts_all_payments(statement, records, corrections)
    balances_add_up(statement, records, corrections)
  }

  statement
}

// Checks a case, and replays its years. With `posted`, the uncorrected taxes aren't replayed, so
// interest that nobody posted can't be too large.
internal fn ledgers_of(records: Records, corrections: [Correction]) -> Ledgers
    fails Problem | TooLarge {
  spec is_sound = records.is_valid() and are_acceptable(records, corrections)
  claim never panics
  claim if succeeds { is_sound }
  claim if fails Problem(_) { not is_sound }
  claim if is_sound and limit.case_fits(records, corrections) { succeeds }
  claim if succeeds {
    are_ledgers_of(result, records)
      and replay_of(result, records) == as_corrected(records, corrections)
  }

  history = History.of(records)
  taxes = corrected_taxes(history, corrections)
  spec assessed = as_assessed(records)
  spec corrected = as_corrected(records, corrections)
  prove history.years.map(year => year.tax.units)
    == records.oldest_first().map(year => year.tax.units)
  prove taxes.map(tax => tax.units)
    == records.oldest_first().map(year => corrected_cents(year, corrections))

  var before: Ledger? = none
  if records.posted is none {
    assessed_taxes = history.assessed_taxes()
    prove assessed_taxes.map(tax => tax.units) == history.years.map(year => year.tax.units)
    before = Ledger.replay(history, assessed_taxes, records.offset_through)
  }

  after = Ledger.replay(history, taxes, offset_through: history.as_of)
  prove after.books.map(book => book.account.tax.units) == taxes.map(tax => tax.units)
  proof {
    years_are_distinct(after.books, history)
    books_are_cut(after.books, history, corrected)
    if before is some(ledger) {
      books_are_cut(ledger.books, history, assessed)
      books_line_up(ledger.books, after.books, assessed, corrected)
    }
  }

  Ledgers { before, after }
}

// Compares the two sides. With `posted`, every figure is then held to the limit.
internal fn statement_of(take ledgers: Ledgers, records: Records) -> Statement fails TooLarge {
  proved require are_ledgers_of(ledgers, records)

  spec corrected = replay_of(old ledgers, records)
  claim never panics
  claim if fails { not limit.comparison_fits(corrected) }
  claim if succeeds and records.posted is none { limit.comparison_fits(corrected) }
  claim if succeeds {
    limit.replay_fits(corrected) and result.reports(records, corrected)
  }

  proof if records.posted is not none and limit.posted_books_fit(corrected) {
    entries_of_books_fit(ledgers.after.books, corrected)
  }

  spec held = ledgers
  var years = List<YearChange>()
  for at, book in ledgers.after.books {
    invariant years.size == at and every i, year in years { year.is_of(ledgers, i) }

    before = if ledgers.before is some(ledger) {
      figures(ledger.books[at].account)
    } else {
      posted_figures(book.year, book.account)
    }

    years.push(YearChange { year: book.year.year, before, after: figures(book.account) })
  }

  least = records.least_line else 0
  lines = schedule.of(ledgers, least)
  proof {
    years_are_assessed(years, ledgers, records)
    years_add_up(years, ledgers, records)
    changes_are_shown(years, ledgers)
    lines_are_right(lines, ledgers, as_assessed(records), corrected, least)
  }

  balance_before = money.balance_of(years.sum(year => i128(year.before.balance.units)))
  balance_after = money.balance_of(years.sum(year => i128(year.after.balance.units)))
  statement = Statement {
    as_of: records.as_of,
    years,
    overlaps: ledgers.after.overlaps.list,
    schedule: lines,
    balance_before,
    balance_after,
  }

  proof if records.posted is not none { posted_statement_fits(statement, held, records) }
  if records.posted is not none and not statement.fits() { fail TooLarge {} }
  statement
}

// Whether the figures that are made of several amounts are within the limit of one. The rest were
// tested as they were added up.
fn Statement.fits(self) -> Bool {
  @balances_and_offsets_fit()
    and @years.all(year => money.fits(year.before.balance))
    and @schedule.all(line => money.fits(line.was) and money.fits(line.amount))
}

internal fn Statement.balances_and_offsets_fit(self) -> Bool {
  @years.all(year => money.fits(year.after.balance)) and @overlaps.all(each => each.fits())
}

fn figures(account: Account) -> Figures {
  Figures {
    tax: account.tax,
    penalty: account.penalty,
    debt_interest: account.debt_interest.total,
    credit_interest: account.credit_interest.total,
    payments: account.payments,
    refunds: account.refunds,
    balance: account.balance(),
  }
}

// Only the payments and refunds come from the account.
fn posted_figures(year: TaxYear, account: Account) -> Figures fails TooLarge {
  (tax, payments, refunds) = (year.tax, account.payments, account.refunds)
  penalty = money.balance_of(year.posted.total(:penalty))
  debt_interest = money.balance_of(year.posted.total(:debt_interest))
  credit_interest = money.balance_of(year.posted.total(:credit_interest))
  balance = tax + penalty + debt_interest - credit_interest - payments + refunds
  Figures { tax, penalty, debt_interest, credit_interest, payments, refunds, balance }
}
