part of unwind

proof fn counts_all_payments(statement: Statement, records: Records, corrections: [Correction]) {
  require records.is_valid() and statement.as_of == records.as_of
  require statement.has_figures_of(as_assessed(records), as_corrected(records, corrections))

  claim every i, year in statement.years {
    spec named = records.oldest_first()[i].year
    year.after.payments.units == total_for(records.payments, named)
      and year.after.refunds.units == total_for(records.refunds, named)
      and (year.before.payments, year.before.refunds) == (year.after.payments, year.after.refunds)
  }

  rules.payments_count_once(as_assessed(records), records.as_of)
  rules.payments_count_once(as_corrected(records, corrections), records.as_of)
  prove every each in records.oldest_first() {
    each.due <= records.as_of
      and in_effect(records.payments, each.year, records.as_of)
        == total_for(records.payments, each.year)
      and in_effect(records.refunds, each.year, records.as_of)
        == total_for(records.refunds, each.year)
  }
}

proof fn balances_add_up(statement: Statement, records: Records, corrections: [Correction]) {
  require records.is_valid() and are_acceptable(records, corrections)
  require statement.years.size == records.oldest_first().size
  require every i, year in statement.years {
    year.after.balance.units
        - year.after.charges()
        - (year.before.balance.units - year.before.charges())
      == change_for(corrections, records.oldest_first()[i].year)
  }

  spec years = statement.years
  claim years.sum(year => year.after.balance.units) - years.sum(year => year.after.charges())
    == years.sum(year => year.before.balance.units)
      - years.sum(year => year.before.charges())
      + corrections.sum(each => each.change.units)

  permutation_distinct(records.oldest_first(), records.assessments, each => each.year)
  changes_add_up(records.oldest_first(), corrections)
  prove every n in 0..=years.size {
    years[..n].sum(year => year.after.balance.units) - years[..n].sum(year => year.after.charges())
      == years[..n].sum(year => year.before.balance.units)
        - years[..n].sum(year => year.before.charges())
        + records.oldest_first()[..n].sum(year => change_for(corrections, year.year))
  }
}

// Each correction belongs to just one of the years.
proof fn changes_add_up(years: [Assessment], corrections: [Correction]) {
  require years.all_distinct(year => year.year)
  require every each in corrections { years.any(year => year.year == each.year) }

  claim years.sum(year => change_for(corrections, year.year))
    == corrections.sum(each => each.change.units)

  if corrections.last() is some(last) {
    spec earlier = corrections[..corrections.size - 1]
    changes_add_up(years, earlier)
  }
}

proof fn lines_are_right(was: [Book], now: [Book], before: Replay, after: Replay) {
  spec as_of = after.records.as_of

  require was.size == now.size and before.records == after.records
  require ledger.standings(was) == before.on(as_of) and ledger.standings(now) == after.on(as_of)
  require every i, book in was {
    book.has_periods_of(before, i, as_of) and book.year.year == now[i].year.year
  }

  require every i, book in now { book.has_periods_of(after, i, as_of) }

  claim every line: Line {
    if any i, book in now { line.is_between(was[i], book) } {
      line.compares(before, after)
        and line.posts_the_change()
        and (line.item == :penalty or not line.has_a_suspended_day(after.records.suspensions))
    }
  } by {
    if range_list(0, now.size).first_where(i => line.is_between(was[i], now[i])) is some(i) {
      unfold was[i].has_periods_of(before, i, as_of)
      unfold now[i].has_periods_of(after, i, as_of)
      prove now[i].year.year == after.start[i].year == before.start[i].year
    }
  }
}

proof fn books_line_up(was: [Book], now: [Book], before: Replay, after: Replay) {
  spec as_of = after.records.as_of

  require was.size == now.size and before.records == after.records
  require every i, book in was {
    book.has_periods_of(before, i, as_of) and identical(book.year, now[i].year)
  }

  require every i, book in now { book.has_periods_of(after, i, as_of) }

  claim every i, book in was { schedule.line_up(book, now[i]) } by {
    unfold book.has_periods_of(before, i, as_of)
    unfold now[i].has_periods_of(after, i, as_of)
  }
}
