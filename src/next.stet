// The records for a taxpayer's next correction.
part proofs/next

import time { Date, Year }
import ./book { Book, edges_have_totals }
import ./calendar
import ./corrections { Correction, corrected_cents }
import ./limit
import ./money { TooLarge, max_amount }
import ./overlaps
import ./posted { has_entry, posted_through }
import ./records { Assessment, Item, PostedEntry, Problem, Records }
import ./rules { Replay, as_corrected }
import ./stretches { Stretch }
import ./unwind { Statement, are_books_of, ledgers_of, statement_of, unwind }

// `next` has the corrected taxes, some entries and no `offset_through`. All else is carried over.
pub spec fn carries_over(next: Records, records: Records, corrections: [Correction]) -> Bool {
  next.posted is not none
    and next == Records {
      ..records,
      assessments: next.assessments,
      offset_through: none,
      posted: next.posted,
    }
    and next.assessments.size == records.assessments.size
    and every i, one in records.assessments {
      (next.assessments[i].year, next.assessments[i].due) == (one.year, one.due)
        and next.assessments[i].tax.units == corrected_cents(one, corrections)
    }
}

// One year's entries run through `as_of`. At each one, its item has come to the replay's total.
pub spec fn follow(entries: [PostedEntry], replay: Replay, at: Int) -> Bool {
  require 0 <= at < replay.start.size

  (due, as_of) = (replay.start[at].due, replay.records.as_of)
  (due == as_of or every item: Item { has_entry(entries, item, as_of) })
    and every entry in entries {
      spec cents = posted_through(entries, entry.item, entry.through)
      due < entry.through <= as_of
        and 0 <= cents <= max_amount.units
        and cents == replay.on(entry.through)[at].cents(entry.item)
    }
}

// The records as they stand once the corrections and the schedule are posted.
pub fn next_records(records: Records, corrections: [Correction]) -> Records
    fails Problem | TooLarge {
  claim never panics
  claim terminates

  spec replay = as_corrected(records, corrections)
  claim succeeds
    == (unwind(records, corrections) returns _ and limit.balances_and_offsets_fit(replay))
  claim if succeeds { carries_over(result, records, corrections) }
  claim if succeeds {
    result.posted is some(entries)
      and (every k in 1..entries.size { entries[k - 1].through <= entries[k].through })
      and (every entry in entries { records.assesses(entry.year) })
      and every at, year in replay.start { follow(result.entries_for(year.year), replay, at) }
  }

  ledgers = ledgers_of(records, corrections)
  by_year = Map.of(ledgers.after.books, book => (book.year.year, book.account.tax))
  prove every one in records.oldest_first() {
    by_year.get(one.year) is some(tax) and tax.units == corrected_cents(one, corrections)
  }

  prove every one in records.assessments {
    by_year.get(one.year) is some(tax) and tax.units == corrected_cents(one, corrections)
  } by {
    prove records.oldest_first().has(one)
  }

  posted = entries_of(ledgers.after.books)
  proof entries_follow(posted, ledgers.after.books, replay)

  // A case with no statement has no next case. Nor does one where a year's balance or an offset
  // passes the limit, as it may without `posted`, since the next case couldn't run.
  statement = statement_of(ledgers, records)
  proof fits_as_the_replay_does(statement, replay)
  if not statement.balances_and_offsets_fit() { fail TooLarge {} }

  Records {
    ..records,
    assessments: records.assessments.map(one => Assessment { ..one, tax: by_year[one.year] }),
    offset_through: none,
    posted,
  }
}

// An entry for every stretch, in order of date, then of year, and then of item.
fn entries_of(books: [Book]) -> List<PostedEntry> {
  proved require every book in books { book.is_cut_at_entries() }
  proved require books.all_distinct(book => book.year.year)

  claim never panics
  claim every k in 1..result.size { result[k - 1].through <= result[k].through }
  claim are_entries_of(result, books)

  var entries = List<PostedEntry>()
  for at, book in books {
    // The entries so far are those of the years so far.
    invariant are_entries_of(entries, books[..at])

    own = for_year(book)
    proof one_more_year(entries, own, books, at)
    entries.append(own)
  }

  spec unsorted = entries
  entries.sort_by(entry => entry.through)
  proof sorting_keeps_entries(entries, unsorted, books)
  entries
}

fn for_year(book: Book) -> List<PostedEntry> {
  proved require book.is_cut_at_entries()

  claim never panics
  claim result.all(entry => entry.year == book.year.year) and hold(result, book)

  debt = for_item(book, :debt_interest)
  credit = for_item(book, :credit_interest)
  penalty = for_item(book, :penalty)
  proof items_join(debt, credit, penalty, book)
  debt + credit + penalty
}

fn for_item(book: Book, item: Item) -> List<PostedEntry> {
  proved require book.is_cut_at_entries()

  claim never panics
  claim every entry in result { entry.year == book.year.year and entry.item == item }
  claim hold_item(result, book, item)

  all = stretches.of(book, item)
  entries = all.map(stretch => {
    PostedEntry { year: book.year.year, item, through: stretch.through, amount: stretch.now }
  })

  proof stretches_hold_item(entries, all, book, item, book.last_day())
  entries
}
