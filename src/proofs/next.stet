part of next

// Like `follow`, for one item of a book.
spec fn hold_item(entries: [PostedEntry], book: Book, item: Item) -> Bool {
  (book.year.due == book.last_day() or has_entry(entries, item, book.last_day()))
    and has_totals(entries, book, item, book.last_day())
}

spec fn has_totals(entries: [PostedEntry], book: Book, item: Item, last: Date) -> Bool {
  every entry in entries {
    if entry.item == item {
      book.year.due < entry.through <= last
        and book.is_edge(entry.through)
        and posted_through(entries, item, entry.through) == book.cents_by(item, entry.through)
    }
  }
}

spec fn hold(entries: [PostedEntry], book: Book) -> Bool {
  opaque

  every item: Item { hold_item(entries, book, item) }
}

spec fn own(entries: [PostedEntry], year: Year) -> [PostedEntry] {
  entries.filter(entry => entry.year == year)
}

spec fn are_entries_of(entries: [PostedEntry], books: [Book]) -> Bool {
  (every entry in entries { books.any(book => book.year.year == entry.year) })
    and every book in books { hold(own(entries, book.year.year), book) }
}

proof fn stretches_hold_item(
  entries: [PostedEntry],
  all: [Stretch],
  book: Book,
  item: Item,
  last: Date,
) {
  require book.is_cut_at_entries() and stretches.cover(all, book, item, last)
  require entries.size == all.size and every k, entry in entries {
    (entry.item, entry.through, entry.amount.units) == (item, all[k].through, all[k].now.units)
  }

  decreases all.size

  claim has_totals(entries, book, item, last)
  claim book.year.due == last or has_entry(entries, item, last)

  if all.last() is some(final) {
    spec count = all.size - 1
    spec eve = calendar.day_before(final.from)
    stretches_hold_item(entries[..count], all[..count], book, item, eve)
    stretches.add_up(all, book, item, last)
    prove eve < last and entries[count].through == last
  }
}

proof fn items_join(
  debt: [PostedEntry],
  credit: [PostedEntry],
  penalty: [PostedEntry],
  book: Book,
) {
  require debt.all(entry => entry.item == :debt_interest) and hold_item(debt, book, :debt_interest)
  require credit.all(entry => entry.item == :credit_interest)
    and hold_item(credit, book, :credit_interest)
  require penalty.all(entry => entry.item == :penalty) and hold_item(penalty, book, :penalty)

  claim hold(debt + credit + penalty, book)

  // Each item's totals ignore the entries for the other two.
  others_add_nothing(debt, credit, book, :debt_interest)
  others_add_nothing(credit, debt, book, :credit_interest)

  // The same holds once the penalty's entries are added to both.
  proof {
    others_add_nothing(debt + credit, penalty, book, :debt_interest)
    others_add_nothing(debt + credit, penalty, book, :credit_interest)
    others_add_nothing(penalty, debt + credit, book, :penalty)
  }
}

proof fn others_add_nothing(entries: [PostedEntry], others: [PostedEntry], book: Book, item: Item) {
  require hold_item(entries, book, item) and others.all(entry => entry.item != item)

  claim hold_item(entries + others, book, item) and hold_item(others + entries, book, item)

  prove every date: Date {
    posted_through(others + entries, item, date) == posted_through(entries, item, date)
  }
}

proof fn one_more_year(entries: [PostedEntry], added: [PostedEntry], books: [Book], at: Int) {
  require 0 <= at < books.size and books.all_distinct(book => book.year.year)
  require are_entries_of(entries, books[..at])
  require added.all(entry => entry.year == books[at].year.year) and hold(added, books[at])

  claim are_entries_of(entries + added, books[..at + 1])

  prove own(entries, books[at].year.year).is_empty()
}

proof fn sorting_keeps_entries(sorted: [PostedEntry], entries: [PostedEntry], books: [Book]) {
  require is_permutation(sorted, entries) and are_entries_of(entries, books)

  claim are_entries_of(sorted, books)

  prove every book in books { hold(own(sorted, book.year.year), book) } by {
    still_hold(own(sorted, book.year.year), own(entries, book.year.year), book)
  }
}

proof fn still_hold(sorted: [PostedEntry], entries: [PostedEntry], book: Book) {
  require is_permutation(sorted, entries) and hold(entries, book)

  claim hold(sorted, book)

  unfold hold(entries, book)
  unfold hold(sorted, book)
}

proof fn entries_follow(entries: [PostedEntry], books: [Book], replay: Replay) {
  require are_books_of(books, replay) and are_entries_of(entries, books)

  claim every entry in entries { replay.records.assesses(entry.year) }
  claim every at, year in replay.start { follow(own(entries, year.year), replay, at) } by {
    spec book = books[at]
    prove (book.year.year, book.year.due) == (year.year, year.due)
    prove every entry in own(entries, year.year) {
      spec cents = posted_through(own(entries, year.year), entry.item, entry.through)
      year.due < entry.through <= replay.records.as_of
        and 0 <= cents <= max_amount.units
        and cents == replay.on(entry.through)[at].cents(entry.item)
    } by {
      prove hold_item(own(entries, year.year), book, entry.item)
      edges_have_totals(book, replay, at, entry.item, entry.through)
    }
  }
}

proof fn fits_as_the_replay_does(statement: Statement, replay: Replay) {
  require statement.as_of == replay.records.as_of and statement.ends_at(replay)
  require overlaps.are_those_of(statement.overlaps, replay, statement.as_of)

  claim limit.balances_and_offsets_fit(replay)
    == (statement.years.all(year => limit.fits(year.after.balance.units))
      and limit.overlaps_fit(statement.overlaps))
}
