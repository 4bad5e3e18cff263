// Replays all of a taxpayer's years together, a day at a time.
import time { Date }
import ./book { Book, Day }
import ./calendar
import ./history { History, is_suspended }
import ./money { Amount, Money, TooLarge }
import ./offset { Position }
import ./overlaps { Overlaps, Share }

// The books are in the order of the history's years.
pub type Ledger { pub readonly books: List<Book>, pub readonly overlaps: Overlaps }

// `taxes` has the tax for each of the history's years. Debts and credits are offset on the days
// through `offset_through`, and on no day if that's none.
pub fn Ledger.replay(history: History, taxes: [Amount], offset_through: Date?) -> Ledger
    fails TooLarge {
  require taxes.size == history.years.size

  claim if succeeds {
    result.books.size == taxes.size
      and every i, book in result.books { book.is_for(taxes[i], history.penalty) }
  }

  var ledger = Ledger { books: [], overlaps: Overlaps.new() }
  for i, year in history.years {
    ledger.books.push(Book.open(year, taxes[i], history.penalty))
  }

  var previous = history.first_due
  while previous < history.as_of {
    invariant history.first_due <= previous <= history.as_of

    proof calendar.next_day(previous, history.as_of)
    date = previous.plus_days(1) else panic("a date before as_of has a next day")
    day = Day { date, previous, rates: history.rates_on(date), year_length: year_length(date) }
    ledger.run_day(history, day, is_offsetting: offset_through is some(last) and date <= last)
    previous = date
  }

  ledger
}

fn Ledger.run_day(edit self, history: History, day: Day, is_offsetting: Bool) fails TooLarge {
  require @books.size == history.years.size
  proved require day.is_on_calendar()

  claim @books.size == (old @books).size
  claim every i, was in old @books { @books[i].is_for(was.account.tax, was.account.penalty_rule) }

  // Equal debt and credit bear no interest, not even a fraction of a cent.
  claim if is_offsetting and (old @books).sum(book => book.opening_balance(day.date).units) == 0 {
    every i, book in @books { book.has_same_interest((old @books)[i]) }
  }

  // A suspended day adds none either.
  claim every i, book in @books {
    if is_suspended(history.suspensions, history.years[i].year, day.date) {
      book.has_same_interest((old @books)[i])
    }
  }

  suspended = history.suspended_on(day.date)
  positions = List.filled_by(@books.size, i => {
    Position { balance: @books[i].opening_balance(day.date), is_suspended: suspended[i] }
  })

  shares = if is_offsetting {
    offset.shares(positions)
  } else {
    List.filled(positions.size, Money(0))
  }

  for i in 0..@books.size { @books[i].run_day(day, shares[i], suspended[i]) }
  @overlaps.add(day, List.filled_by(shares.size, i => Share {
    year: history.years[i].year,
    amount: shares[i],
  }))
}

fn year_length(date: Date) -> Int {
  if time.days_in_month(date.year, 2) == 29 { 366 } else { 365 }
}
