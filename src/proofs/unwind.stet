part of unwind

// The replay of the taxes that the corrected books have.
internal spec fn replay_of(ledgers: Ledgers, records: Records) -> Replay {
  require ledgers.after.books.size == records.assessments.size

  Replay.of(records, ledgers.after.books.map(book => book.account.tax.units), records.as_of)
}

// Each ledger is its replay's, and there's a `before` just if the records have no `posted`.
internal spec fn are_ledgers_of(ledgers: Ledgers, records: Records) -> Bool {
  if ledgers.after.books.size != records.assessments.size { return false }
  corrected = replay_of(ledgers, records)
  ledgers.line_up()
    and are_books_of(ledgers.after.books, corrected)
    and limit.days_fit(corrected, records.as_of)
    and overlaps.are_those_of(ledgers.after.overlaps.list, corrected, records.as_of)
    and (ledgers.before is none) == (records.posted is not none)
    and if ledgers.before is some(before) {
      are_books_of(before.books, as_assessed(records))
        and limit.days_fit(as_assessed(records), records.as_of)
    }
}

// What `unwind` needs to know of a statement, to make its own claims.
internal spec fn Statement.reports(self, records: Records, corrected: Replay) -> Bool {
  @as_of == records.as_of
    and @ends_at(corrected)
    and @years.size == records.oldest_first().size
    and (every i, each in records.oldest_first() {
      (@years[i].year, @years[i].before.tax) == (each.year, each.tax)
    })
    and @has_totals()
    and @has_few_lines(records.least_line else 0)
    and @reconciles()
    and @reconciles_each_item()
    and overlaps.offset_once(@overlaps)
    and overlaps.are_those_of(@overlaps, corrected, records.as_of)
    and if records.posted is none {
      @starts_from(as_assessed(records)) and @has_lines_of(as_assessed(records), corrected)
    } else {
      @starts_from_posted(records)
        and @has_posted_lines_of(corrected)
        and limit.statement_fits(self)
    }
}

proof fn counts_all_payments(statement: Statement, records: Records, corrections: [Correction]) {
  require records.is_valid() and statement.as_of == records.as_of
  require statement.ends_at(as_corrected(records, corrections))
  require statement.starts_from(as_assessed(records)) or statement.starts_from_posted(records)

  claim every i, year in statement.years {
    spec named = records.oldest_first()[i].year
    year.after.payments.units == total_for(records.payments, named)
      and year.after.refunds.units == total_for(records.refunds, named)
      and (year.before.payments, year.before.refunds) == (year.after.payments, year.after.refunds)
  }

  claim if limit.replay_fits(as_corrected(records, corrections)) { limit.payments_fit(records) }

  rules.payments_count_once(as_assessed(records), records.as_of)
  rules.payments_count_once(as_corrected(records, corrections), records.as_of)
  prove every each in records.oldest_first() {
    each.due <= records.as_of
      and in_effect(records.payments, each.year, records.as_of)
        == total_for(records.payments, each.year)
      and in_effect(records.refunds, each.year, records.as_of)
        == total_for(records.refunds, each.year)
  }
}

proof fn balances_add_up(statement: Statement, records: Records, corrections: [Correction]) {
  require records.is_valid() and are_acceptable(records, corrections)
  require statement.years.size == records.oldest_first().size
  require every i, year in statement.years {
    year.after.balance.units
        - year.after.charges()
        - (year.before.balance.units - year.before.charges())
      == change_for(corrections, records.oldest_first()[i].year)
  }

  spec years = statement.years
  claim years.sum(year => year.after.balance.units) - years.sum(year => year.after.charges())
    == years.sum(year => year.before.balance.units)
      - years.sum(year => year.before.charges())
      + corrections.sum(each => each.change.units)

  permutation_distinct(records.oldest_first(), records.assessments, each => each.year)
  changes_add_up(records.oldest_first(), corrections)
  prove every n in 0..=years.size {
    years[..n].sum(year => year.after.balance.units) - years[..n].sum(year => year.after.charges())
      == years[..n].sum(year => year.before.balance.units)
        - years[..n].sum(year => year.before.charges())
        + records.oldest_first()[..n].sum(year => change_for(corrections, year.year))
  }
}

// Each correction belongs to just one of the years.
proof fn changes_add_up(years: [Assessment], corrections: [Correction]) {
  require years.all_distinct(year => year.year)
  require every each in corrections { years.any(year => year.year == each.year) }

  claim years.sum(year => change_for(corrections, year.year))
    == corrections.sum(each => each.change.units)

  if corrections.last() is some(last) {
    spec earlier = corrections[..corrections.size - 1]
    changes_add_up(years, earlier)
  }
}

proof fn lines_are_right(
  lines: [Line],
  ledgers: Ledgers,
  before: Replay,
  after: Replay,
  least: Money,
) {
  spec books = ledgers.after.books

  require ledgers.line_up() and are_books_of(books, after) and before.records == after.records
  require if ledgers.before is some(ledger) { are_books_of(ledger.books, before) }
  require least == (after.records.least_line else 0)
  require every line in lines {
    any at in 0..books.size { line.is_of(ledgers, at, least) }
  }

  claim every line in lines { is_right(line, ledgers, before, after, least) } by {
    if range_list(0, books.size).first_where(at => line.is_of(ledgers, at, least)) is some(at) {
      unfold line.is_of(ledgers, at, least)
      days_add_up(books, after, at, line, line.now.units)
      if ledgers.before is some(ledger) {
        days_add_up(ledger.books, before, at, line, line.was.units)
        if least == 0 {
          changed_period_is_running(line, ledger.books[at], books[at], before, after, at)
        }
      } else {
        prove if limit.posted_books_fit(after) {
          limit.stretches_fit(after, at, line.item)
            and (least == 0 or limit.runs_fit(after, at, line.item))
        }
      }
    }
  }
}

spec fn is_right(
  line: Line,
  ledgers: Ledgers,
  before: Replay,
  after: Replay,
  least: Money,
) -> Bool {
  line.posts_the_change()
    and line.is_worth_posting(least, after.records.as_of)
    and limit.fits(line.now.units)
    and if ledgers.before is none {
      line.compares_posted(after)
        and if limit.posted_books_fit(after) {
          limit.fits(line.was.units) and limit.fits(line.amount.units)
        }
    } else {
      line.compares(before, after)
        and (least > 0
          or line.item == :penalty
          or not line.has_a_suspended_day(after.records.suspensions))
    }
}

// A suspended period has no interest on either side, so it has no line of interest.
proof fn changed_period_is_running(
  line: Line,
  was: Book,
  now: Book,
  before: Replay,
  after: Replay,
  at: Int,
) {
  require 0 <= at < before.start.size
    and at < after.start.size
    and after.start[at].year == line.year
  require was.has_periods_of(before, at, after.records.as_of)
  require now.has_periods_of(after, at, after.records.as_of) and have_same_spans(was, now)
  require now.periods.any(period => (period.from, period.through) == (line.from, line.through))
  require before.accrued(at, line.item, line.from, line.through)
    != after.accrued(at, line.item, line.from, line.through)

  claim line.item == :penalty or not line.has_a_suspended_day(after.records.suspensions)

  unfold was.has_periods_of(before, at, after.records.as_of)
  unfold now.has_periods_of(after, at, after.records.as_of)
  if now.periods.find_where(period => (period.from, period.through) == (line.from, line.through))
      is some(k) {
    prove was.periods[k].is_of(before, at) and now.periods[k].is_of(after, at)
  }
}

// The lines that the ledgers call for make up the change in the years' figures.
proof fn changes_are_shown(years: [YearChange], ledgers: Ledgers) {
  require years.size == ledgers.after.books.size and every at, year in years {
    every item: Item {
      ledgers.change(at, item) == year.after.cents(item) - year.before.cents(item)
    }
  }

  claim range_list(0, years.size).sum(at => schedule.year_effect(ledgers, at))
    == years.sum(year => year.after.charges()) - years.sum(year => year.before.charges())

  prove every at, year in years {
    schedule.year_effect(ledgers, at) == year.after.charges() - year.before.charges()
  }
}

// What a line's days add to a book is what they add to its year in the replay.
proof fn days_add_up(books: [Book], replay: Replay, at: Int, line: Line, cents: Int) {
  require are_books_of(books, replay) and 0 <= at < books.size
  require books[at].adds(line.item, line.from, line.through, cents)

  claim (replay.start[at].year, replay.start[at].due) == (books[at].year.year, books[at].year.due)
  claim cents == replay.accrued(at, line.item, line.from, line.through) and limit.fits(cents)

  edges_have_totals(books[at], replay, at, line.item, line.through)
  edges_have_totals(books[at], replay, at, line.item, calendar.day_before(line.from))
}

proof fn books_line_up(was: [Book], now: [Book], before: Replay, after: Replay) {
  require are_books_of(was, before) and are_books_of(now, after) and before.records == after.records
  require every i, book in was { identical(book.year, now[i].year) }

  claim every i, book in was { have_same_spans(book, now[i]) } by {
    unfold book.has_periods_of(before, i, after.records.as_of)
  }
}

// The books are the replay's, through its last day, and have what was posted for their years.
internal spec fn are_books_of(books: [Book], replay: Replay) -> Bool {
  records = replay.records
  books.size == replay.start.size
    and books.size == records.oldest_first().size
    and every i, book in books {
      book.standing() == replay.on(records.as_of)[i]
        and book.year.assessment() == records.oldest_first()[i]
        and book.year.posted.entries == records.entries_for(book.year.year)
        and book.has_periods_of(replay, i, records.as_of)
        and book.is_cut_at_entries()
        and book.last_day() == records.as_of
        and every item: Item { replay.start[i].cents(item) == 0 }
    }
}

proof fn books_are_cut(books: [Book], history: History, replay: Replay) {
  require replay.records == history.records and books.size == history.years.size
  require ledger.standings(books) == replay.on(history.as_of)
  require every year in replay.start {
    (year.penalty, year.debt_parts, year.credit_parts) == (0, 0, 0)
  }

  require every i, book in books {
    identical(book.year, history.years[i]) and book.has_periods_of(replay, i, history.as_of)
  }

  claim are_books_of(books, replay)

  prove every i, book in books {
    book.is_cut_at_entries() and book.last_day() == history.as_of
  } by {
    prove history.records.assessments.has(history.records.oldest_first()[i])
    ends_at_entries(book, replay, i, history.as_of)
  }
}

proof fn years_are_distinct(books: [Book], history: History) {
  require books.size == history.years.size
    and every i, book in books { identical(book.year, history.years[i]) }

  claim books.all_distinct(book => book.year.year)

  permutation_distinct(
    history.records.oldest_first(),
    history.records.assessments,
    each => each.year,
  )
}

proof fn entries_of_books_fit(books: [Book], replay: Replay) {
  require are_books_of(books, replay) and limit.posted_books_fit(replay)

  claim every i, book in books {
    entries_fit(book)
      and every item: Item { limit.fits(posted_total(book.year.posted.entries, item)) }
  } by {
    prove every item: Item { limit.stretches_fit(replay, i, item) }
  }
}

spec fn YearChange.is_from_posted(self, book: Book) -> Bool {
  @year == book.year.year
    and @after.shows(book.standing())
    and (every item: Item {
      @before.cents(item) == posted_total(book.year.posted.entries, item)
    })
    and (every item: Item {
      limit.fits(@before.cents(item)) and limit.fits(@after.cents(item))
    })
    and (@before.tax, @before.payments, @before.refunds)
      == (book.year.tax, @after.payments, @after.refunds)
    and @before.balance.units
      == @before.tax.units + @before.charges() - @before.payments.units + @before.refunds.units
}

spec fn YearChange.is_of(self, ledgers: Ledgers, at: Int) -> Bool {
  require 0 <= at < ledgers.after.books.size

  book = ledgers.after.books[at]
  before = ledgers.before else return @is_from_posted(book)
  @year == book.year.year
    and @after.shows(book.standing())
    and @before.shows(before.books[at].standing())
}

proof fn years_are_assessed(years: [YearChange], ledgers: Ledgers, records: Records) {
  require are_ledgers_of(ledgers, records) and years.size == ledgers.after.books.size
  require every i, year in years { year.is_of(ledgers, i) }

  claim every i, each in records.oldest_first() {
    (years[i].year, years[i].before.tax) == (each.year, each.tax)
  } by {
    prove ledgers.after.books[i].year.assessment() == each
    prove as_assessed(records).on(records.as_of)[i].tax == each.tax.units
  }

  claim if records.posted is not none {
    every i, year in years {
      year.is_from_posted(ledgers.after.books[i])
        and ledgers.after.books[i].year.posted.entries == records.entries_for(year.year)
    }
  }
}

proof fn years_add_up(years: [YearChange], ledgers: Ledgers, records: Records) {
  require are_ledgers_of(ledgers, records) and years.size == ledgers.after.books.size
  require every i, year in years { year.is_of(ledgers, i) }

  spec corrected = replay_of(ledgers, records)
  spec total_before = years.sum(year => year.before.balance.units)
  claim years.sum(year => year.after.balance.units)
    == corrected.on(records.as_of).sum(year => year.balance())
  claim if records.posted is none {
    total_before == as_assessed(records).on(records.as_of).sum(year => year.balance())
  } else {
    (every i, year in years {
      year.before.balance.units == limit.posted_balance(corrected, i)
    }) and total_before == range_list(0, years.size).sum(at => limit.posted_balance(corrected, at))
  }

  if records.posted is none {
    prove every i, year in years {
      year.before.balance.units == as_assessed(records).on(records.as_of)[i].balance()
    }
  } else {
    prove every i, year in years {
      year.before.balance.units == limit.posted_balance(corrected, i)
    }
  }
}

// With `posted`, the figures that `Statement.fits` tests are the only ones that could pass the
// limit, and they don't if the case fits.
proof fn posted_statement_fits(statement: Statement, ledgers: Ledgers, records: Records) {
  require are_ledgers_of(ledgers, records) and records.posted is not none

  spec corrected = replay_of(ledgers, records)
  spec years = statement.years

  require years.size == ledgers.after.books.size
    and every i, year in years { year.is_of(ledgers, i) }
  require statement.overlaps == ledgers.after.overlaps.list
  require limit.fits(statement.balance_before.units) and limit.fits(statement.balance_after.units)
  require every line in statement.schedule {
    is_right(line, ledgers, as_assessed(records), corrected, records.least_line else 0)
  }

  spec tested_figures_fit = limit.overlaps_fit(statement.overlaps)
    and (every year in years {
      limit.fits(year.before.balance.units) and limit.fits(year.after.balance.units)
    })
    and every line in statement.schedule {
      limit.fits(line.was.units) and limit.fits(line.amount.units)
    }

  claim statement.starts_from_posted(records)
  claim limit.statement_fits(statement) == tested_figures_fit
  claim if limit.comparison_fits(corrected) { tested_figures_fit }

  years_are_assessed(years, ledgers, records)
  years_add_up(years, ledgers, records)
}
