// Replays all of a taxpayer's years together, a day at a time.
part proofs/ledger

import time { Date, Year }
import ./book { Book, Day }
import ./calendar
import ./history { History, moved_adds_up }
import ./limit
import ./money { Amount, Money, TooLarge }
import ./offset { Position }
import ./overlaps { Overlap, Overlaps, Share }
import ./records { Records, is_suspended }
import ./rules { Replay, Standing }

// The books are in the order of the history's years.
pub type Ledger { pub readonly books: List<Book>, pub readonly overlaps: Overlaps }

// `taxes` has the tax for each of the history's years. Debts and credits are offset on the days
// through `offset_through`, and on no day if that's none.
pub fn Ledger.replay(history: History, taxes: [Amount], offset_through: Date?) -> Ledger
    fails TooLarge {
  require taxes.size == history.years.size

  claim never panics
  claim if succeeds {
    result.books.size == taxes.size
      and every i, book in result.books { book.is_for(taxes[i], history.penalty) }
  }

  // Each day has been run once, by the rules.
  spec replay = Replay.of(history.records, taxes.map(tax => tax.units), offset_through)
  claim if succeeds { standings(result.books) == replay.on(history.as_of) }
  claim succeeds == limit.days_fit(replay, history.as_of)
  claim if succeeds {
    overlaps.are_those_of(result.overlaps.list, replay, history.as_of)
  }

  claim if succeeds {
    every i, book in result.books {
      identical(book.year, history.years[i]) and book.has_periods_of(replay, i, history.as_of)
    }
  }

  var ledger = Ledger { books: [], overlaps: Overlaps.new() }
  for i, year in history.years {
    invariant ledger.books.size == i
    invariant every k, book in ledger.books {
      book.is_for(taxes[k], history.penalty) and identical(book.year, history.years[k])
    }

    invariant every k, book in ledger.books {
      book.standing() == replay.start[k] and book.periods.is_empty()
    }

    proof {
      moved_adds_up(history.records.payments, year.year, year.due, year.due)
      moved_adds_up(history.records.refunds, year.year, year.due, year.due)
    }

    ledger.books.push(Book.open(year, taxes[i], history.penalty))
  }

  var previous = history.first_due
  prove replay.on(previous) == replay.start by { unfold replay.on(previous) }
  prove previous == history.as_of or any year in replay.start { year.due == history.first_due }
  proof none_yet(replay, previous)
  prove replay.start.all(year => limit.standing_fits(year))
  prove limit.days_fit(replay, previous)
  prove replay.start.all_distinct(year => year.year) by {
    permutation_distinct(
      history.records.oldest_first(),
      history.records.assessments,
      each => each.year,
    )
  }

  prove every k, one in ledger.books { one.has_periods_of(replay, k, previous) }

  while previous < history.as_of {
    decreases calendar.days_so_far(history.as_of) - calendar.days_so_far(previous)
    invariant history.first_due <= previous <= history.as_of

    // Through `previous`, the balances are right,
    invariant standings(ledger.books) == replay.on(previous) and limit.days_fit(replay, previous)

    // and so are the offsets and the periods.
    invariant overlaps.are_those_of(ledger.overlaps.list, replay, previous)
    invariant every k, book in ledger.books { book.has_periods_of(replay, k, previous) }

    proof calendar.next_day(previous, history.as_of)
    date = previous.plus_days(1) else panic("a date before as_of has a next day")
    day = Day { date, previous, rates: history.rates_on(date), year_length: year_length(date) }
    proof rules.payments_count_once(replay, previous)

    prove replay.on(date)
      == rules.after_day(history.records, replay.on(previous), date, replay.is_offsetting(date))

    spec was = ledger.books
    spec listed = ledger.overlaps.list
    ledger.run_day(history, day, is_offsetting: offset_through is some(last) and date <= last)
    prove every k, now in ledger.books { now.has_periods_of(replay, k, date) } by {
      book.periods_follow(was[k], now, replay, k, day)
    }

    proof fits_one_more_day(ledger.books, replay, day)
    proof overlaps_follow(ledger.overlaps.list, listed, replay, day)
    previous = date
  }

  ledger
}

pub spec fn standings(books: [Book]) -> [Standing] { books.map(book => book.standing()) }

spec fn are_for(books: [Book], history: History) -> Bool {
  books.size == history.years.size and every i, book in books {
    identical(book.year, history.years[i]) and book.account.penalty_rule == history.penalty
  }
}

fn Ledger.run_day(edit self, history: History, day: Day, is_offsetting: Bool) fails TooLarge {
  require @books.size == history.years.size
  proved require day.is_on_calendar() and day.rates == history.records.rates_on(day.date)
  proved require are_for(@books, history)
  proved require @overlaps.end_by(day.previous) and day.previous < day.date
  proved require every year in standings(@books) { year.has_all_of(history.records, day.previous) }

  claim never panics
  claim if succeeds { @overlaps.end_by(day.date) }
  claim are_for(@books, history)
  claim if succeeds {
    standings(@books)
      == rules.after_day(history.records, standings(old @books), day.date, is_offsetting)
  }

  claim if succeeds {
    every i, book in @books {
      book.has_periods_after(
        (old @books)[i],
        day,
        is_suspended(history.suspensions, book.year.year, day.date),
      )
    }
  }

  claim if succeeds {
    has_offsets(
      @overlaps.list,
      old @overlaps.list,
      history.records,
      standings(old @books),
      day.date,
      is_offsetting,
    )
  }

  claim if fails {
    not rules.after_day(history.records, standings(old @books), day.date, is_offsetting)
      .all(year => limit.standing_fits(year))
  }

  claim @books.size == (old @books).size
  claim every i, was in old @books { @books[i].is_for(was.account.tax, was.account.penalty_rule) }

  // Equal debt and credit bear no interest, not even a fraction of a cent.
  claim if is_offsetting and (old @books).sum(book => book.opening_balance(day.date).units) == 0 {
    every i, book in @books { book.has_same_interest((old @books)[i]) }
  }

  // A suspended day adds none either.
  claim every i, book in @books {
    if is_suspended(history.suspensions, history.years[i].year, day.date) {
      book.has_same_interest((old @books)[i])
    }
  }

  suspended = history.suspended_on(day.date)
  positions = List.filled_by(@books.size, i => {
    Position { balance: @books[i].opening_balance(day.date), is_suspended: suspended[i] }
  })

  shares = if is_offsetting {
    offset.shares(positions)
  } else {
    List.filled(positions.size, Money(0))
  }

  spec was = @books
  spec next = rules.after_day(history.records, standings(was), day.date, is_offsetting)
  prove every book in was { book.standing().balance() == book.account.balance().units }
  prove offset.stakes_of(positions) == rules.stakes_on(history.records, standings(was), day.date)
  prove every i, book in was {
    next[i] == book.standing().after_day(history.records, day.date, shares[i].units)
  } by {
    unfold rules.after_day(history.records, standings(was), day.date, is_offsetting)
  }

  prove every i, book in was {
    next[i] == book.standing_after(day, shares[i].units, suspended[i])
  } by {
    if book.year.due < day.date {
      moved_adds_up(history.records.payments, book.year.year, book.year.due, day.date)
      moved_adds_up(history.records.refunds, book.year.year, book.year.due, day.date)
    }
  }

  for i in 0..@books.size {
    invariant are_for(@books, history)
    invariant every k in i..@books.size { identical(@books[k], was[k]) }
    invariant every k in 0..i { @books[k].standing() == next[k] }
    invariant every k in 0..i { @books[k].has_periods_after(was[k], day, suspended[k]) }

    @books[i].run_day(day, shares[i], suspended[i])
  }

  by_year =
    List.filled_by(shares.size, i => Share { year: history.years[i].year, amount: shares[i] })
  prove are_shares_of(by_year, history.records, standings(was), day.date, is_offsetting)
  @overlaps.add(day, by_year)
}

fn year_length(date: Date) -> Int {
  if time.days_in_month(date.year, 2) == 29 { 366 } else { 365 }
}
