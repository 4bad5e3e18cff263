// The records for a taxpayer's next correction.
import ./book { Book }
import ./corrections { Correction, corrected_taxes }
import ./history { History }
import ./ledger { Ledger }
import ./money { TooLarge }
import ./records { Assessment, PostedEntry, Problem, Records }
import ./schedule { Item }
import ./stretches
import ./rules { Replay }
import ./unwind { books_are_cut, unwind }

// The records as they stand once the corrections and the schedule are posted.
pub fn next_records(records: Records, corrections: [Correction]) -> Records
    fails Problem | TooLarge {
  // Without `posted`, a year's balance or an offset may pass the limit. The next case couldn't run.
  if not unwind(records, corrections).corrected_books_fit() { fail TooLarge {} }

  history = History.of(records)
  taxes = corrected_taxes(history, corrections)
  after = Ledger.replay(history, taxes, offset_through: history.as_of)
  spec replay = Replay.of(records, taxes.map(tax => tax.units), history.as_of)
  proof books_are_cut(after.books, history, replay)
  by_year = Map.of(after.books, book => (book.year.year, book.account.tax))
  Records {
    ..records,
    assessments: records.assessments.map(one => Assessment { ..one, tax: by_year[one.year] }),
    offset_through: none,
    posted: entries_of(after.books),
  }
}

// An entry for every stretch, in order of date, then of year, and then of item.
fn entries_of(books: [Book]) -> List<PostedEntry> {
  proved require every book in books { book.is_cut_at_entries() }

  var entries = List<PostedEntry>()
  for book in books {
    for item in Item.all { entries.append(for_item(book, item)) }
  }

  entries.sort_by(entry => entry.through)
  entries
}

fn for_item(book: Book, item: Item) -> List<PostedEntry> {
  proved require book.is_cut_at_entries()

  stretches.of(book, item).map(stretch => {
    PostedEntry { year: book.year.year, item, through: stretch.through, amount: stretch.now }
  })
}
