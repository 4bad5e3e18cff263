// Sets what each stretch of days should have come to beside what it did come to. That comes from
// the office's entries, or if a case has no `posted`, from a replay of the uncorrected taxes.
part proofs/comparison

import time { Date }
import ./book { Book, cents_by_edge, edges_rise }
import ./ledger { Ledger }
import ./limit
import ./money { Money, TooLarge }
import ./posted { is_run, is_stretch, posted_for_days, posted_through, posted_total }
import ./records { Item }
import ./stretches { Stretch }

// The two sides of a statement. With `posted` there's no `before`, and each year's entries stand in
// for it.
pub data Ledgers { before: Ledger?, after: Ledger }
  where if before is some(ledger) { ledger.books.size == after.books.size }

// What one stretch of days came to for an item, and what it should have come to.
pub data Comparison { from: Date, through: Date, was: Money, now: Money }

// Each year is there once, and has the same periods on both sides.
pub spec fn Ledgers.line_up(self) -> Bool {
  @after.books.all_distinct(book => book.year.year) and every at, book in @after.books {
    book.is_cut_at_entries()
      and if @before is some(before) { have_same_spans(before.books[at], book) }
  }
}

// How far an item of the year at `at` has to rise, in cents.
pub spec fn Ledgers.change(self, at: Int, item: Item) -> Int {
  require 0 <= at < @after.books.size

  book = @after.books[at]
  book.standing().cents(item)
    - if @before is some(before) {
      before.books[at].standing().cents(item)
    } else {
      posted_total(book.year.posted.entries, item)
    }
}

// These days are whole stretches, and the "before" side has `cents` of an item for them.
pub spec fn Ledgers.held(self, at: Int, item: Item, from: Date, through: Date, cents: Int) -> Bool {
  require 0 <= at < @after.books.size

  if @before is some(before) { return before.books[at].adds(item, from, through, cents) }
  year = @after.books[at].year
  is_run(year.posted.entries, item, year.due, from, through)
    and cents == posted_for_days(year.posted.entries, item, year.due, from, through)
}

// These days are just one stretch.
pub spec fn Ledgers.has_stretch(self, at: Int, item: Item, from: Date, through: Date) -> Bool {
  require 0 <= at < @after.books.size

  book = @after.books[at]
  if @before is none {
    is_stretch(book.year.posted.entries, item, book.year.due, from, through)
  } else {
    book.periods.any(period => (period.from, period.through) == (from, through))
  }
}

// Compares each stretch of an item, for the year at `at`.
pub fn Ledgers.compare(self, at: Int, item: Item) -> List<Comparison> fails TooLarge {
  proved require @line_up() and 0 <= at < @after.books.size

  claim never panics
  claim if fails { @before is none and not entries_fit(@after.books[at]) }
  claim if succeeds { are_sound(result) and are_of(result, self, at, item) }
  claim if succeeds { growth(result, 0, result.size) == @change(at, item) }

  book = @after.books[at]
  if @before is some(before) {
    compared = with_replayed(book, before.books[at], item)
    proof periods_compare(compared, self, at, item)
    return compared
  }

  all = stretches.of(book, item)
  compared = with_posted(book, all, item)
  proof stretches_compare(compared, all, self, at, item)
  compared
}

// With no entries, each period is a stretch.
fn with_replayed(book: Book, before: Book, item: Item) -> List<Comparison> {
  proved require have_same_spans(before, book) and book.is_cut_at_entries()

  claim never panics
  claim are_between(result, before, book, item)

  List.filled_by(book.periods.size, i => {
    (was, now) = (before.periods[i].amount(item), book.periods[i].amount(item))
    Comparison { from: book.periods[i].from, through: book.periods[i].through, was, now }
  })
}

fn with_posted(book: Book, all: [Stretch], item: Item) -> List<Comparison> fails TooLarge {
  proved require stretches.cover(all, book, item, book.last_day())

  claim never panics
  claim if fails { not entries_fit(book) }
  claim if succeeds { are_from_posted(result, all, book, item) }

  var compared = List<Comparison>()
  for stretch in all {
    Stretch { from, through, now } = stretch
    was = money.balance_of(book.year.posted.for_days(item, book.year.due, from, through))
    compared.push(Comparison { from, through, was, now })
  }

  compared
}
