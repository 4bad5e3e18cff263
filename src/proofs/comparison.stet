part of comparison

// The totals of the first `count` stretches, in cents.
internal spec fn was_before(compared: [Comparison], count: Int) -> Int {
  require 0 <= count <= compared.size

  compared[..count].sum(each => each.was.units)
}

internal spec fn now_before(compared: [Comparison], count: Int) -> Int {
  require 0 <= count <= compared.size

  compared[..count].sum(each => each.now.units)
}

// How far the stretches from `first` up to `end` should rise.
internal spec fn growth(compared: [Comparison], first: Int, end: Int) -> Int {
  require 0 <= first <= end <= compared.size

  (now_before(compared, end) - now_before(compared, first))
    - (was_before(compared, end) - was_before(compared, first))
}

// The stretches are in order of date, and their sums can't overflow.
internal spec fn are_sound(compared: [Comparison]) -> Bool {
  now_before(compared, compared.size) <= money.max_amount.units and every k, each in compared {
    each.from <= each.through
      and (k == 0 or compared[k - 1].through < each.from)
      and limit.fits(each.was.units)
      and each.now >= 0
  }
}

// Each is a stretch of the year at `at`, and any run of them has what both sides do for its days.
internal spec fn are_of(compared: [Comparison], ledgers: Ledgers, at: Int, item: Item) -> Bool {
  opaque

  require 0 <= at < ledgers.after.books.size

  (if compared.last() is some(last) { last.through == ledgers.after.books[at].last_day() })
    and (every each in compared { ledgers.has_stretch(at, item, each.from, each.through) })
    and every first in 0..compared.size {
      every end in first + 1..=compared.size { is_run_of(compared, first, end, ledgers, at, item) }
    }
}

internal spec fn is_run_of(
  compared: [Comparison],
  first: Int,
  end: Int,
  ledgers: Ledgers,
  at: Int,
  item: Item,
) -> Bool {
  opaque

  require 0 <= first < end <= compared.size and 0 <= at < ledgers.after.books.size

  (from, through) = (compared[first].from, compared[end - 1].through)
  was = was_before(compared, end) - was_before(compared, first)
  now = now_before(compared, end) - now_before(compared, first)
  ledgers.held(at, item, from, through, was)
    and ledgers.after.books[at].adds(item, from, through, now)
}

internal spec fn have_same_spans(before: Book, after: Book) -> Bool {
  before.year.due == after.year.due
    and before.is_cut_at_entries()
    and before.periods.size == after.periods.size
    and every k, period in before.periods { period.span() == after.periods[k].span() }
}

// What was posted for each of the book's stretches fits.
internal spec fn entries_fit(book: Book) -> Bool {
  (entries, due) = (book.year.posted.entries, book.year.due)
  every item: Item {
    every through: Date {
      every from: Date {
        if is_stretch(entries, item, due, from, through) and through <= book.last_day() {
          limit.fits(posted_for_days(entries, item, due, from, through))
        }
      }
    }
  }
}

// A run of a book's periods adds what they do one by one.
proof fn periods_join(book: Book, item: Item, first: Int, end: Int) {
  require book.is_cut_at_entries() and 0 <= first < end <= book.periods.size

  claim book.adds(
    item,
    book.periods[first].from,
    book.periods[end - 1].through,
    book.periods[..end].sum(period => period.cents(item))
      - book.periods[..first].sum(period => period.cents(item)),
  )

  cents_by_edge(book, item, first)
  cents_by_edge(book, item, end)
  edges_rise(book, first + 1, end)
  edges_rise(book, end, book.periods.size)
  prove book.periods[first].span().follows(book.edge(first), book.year)
}

spec fn are_between(compared: [Comparison], before: Book, after: Book, item: Item) -> Bool {
  have_same_spans(before, after)
    and after.is_cut_at_entries()
    and compared.size == after.periods.size
    and every k, each in compared {
      (each.from, each.through) == (after.periods[k].from, after.periods[k].through)
        and each.was.units == before.periods[k].cents(item)
        and each.now.units == after.periods[k].cents(item)
    }
}

proof fn periods_total(compared: [Comparison], before: Book, after: Book, item: Item, count: Int) {
  require are_between(compared, before, after, item) and 0 <= count <= compared.size
  decreases count

  claim was_before(compared, count) == before.periods[..count].sum(period => period.cents(item))
  claim now_before(compared, count) == after.periods[..count].sum(period => period.cents(item))

  if count > 0 { periods_total(compared, before, after, item, count - 1) }
}

proof fn periods_compare(compared: [Comparison], ledgers: Ledgers, at: Int, item: Item) {
  require 0 <= at < ledgers.after.books.size and ledgers.before is not none

  spec before = (ledgers.before else ledgers.after).books[at]
  spec after = ledgers.after.books[at]

  require are_between(compared, before, after, item)

  claim are_sound(compared) and are_of(compared, ledgers, at, item)
  claim growth(compared, 0, compared.size) == ledgers.change(at, item)

  periods_total(compared, before, after, item, compared.size)
  cents_by_edge(before, item, compared.size)
  cents_by_edge(after, item, compared.size)
  prove every first in 0..compared.size {
    every end in first + 1..=compared.size { is_run_of(compared, first, end, ledgers, at, item) }
  } by {
    unfold is_run_of(compared, first, end, ledgers, at, item)
    periods_total(compared, before, after, item, first)
    periods_total(compared, before, after, item, end)
    periods_join(before, item, first, end)
    periods_join(after, item, first, end)
  }
}

spec fn are_from_posted(compared: [Comparison], all: [Stretch], book: Book, item: Item) -> Bool {
  compared.size == all.size and every k, each in compared {
    (each.from, each.through, each.now.units) == (all[k].from, all[k].through, all[k].now.units)
      and each.was.units
        == posted_for_days(book.year.posted.entries, item, book.year.due, each.from, each.through)
      and limit.fits(each.was.units)
  }
}

// The first `count` stretches have all that was posted, and all that the book has, by their last
// day.
proof fn stretches_total(
  compared: [Comparison],
  all: [Stretch],
  book: Book,
  item: Item,
  count: Int,
) {
  require book.is_cut_at_entries() and stretches.cover(all, book, item, book.last_day())
  require are_from_posted(compared, all, book, item) and 0 <= count <= all.size
  decreases count

  spec last = if count == 0 { book.year.due } else { all[count - 1].through }
  claim was_before(compared, count)
    == if count == 0 { 0 } else { posted_through(book.year.posted.entries, item, last) }
  claim now_before(compared, count) == book.cents_by(item, last)

  if count == 0 {
    cents_by_edge(book, item, 0)
  } else {
    stretches_total(compared, all, book, item, count - 1)
  }
}

proof fn stretches_rise(all: [Stretch], book: Book, item: Item, first: Int, last: Int) {
  require stretches.cover(all, book, item, book.last_day()) and 0 <= first <= last < all.size
  decreases last

  claim all[first].from <= all[last].through

  if first < last { stretches_rise(all, book, item, first, last - 1) }
}

proof fn stretches_compare(
  compared: [Comparison],
  all: [Stretch],
  ledgers: Ledgers,
  at: Int,
  item: Item,
) {
  require 0 <= at < ledgers.after.books.size and ledgers.before is none

  spec book = ledgers.after.books[at]

  require book.is_cut_at_entries() and stretches.cover(all, book, item, book.last_day())
  require are_from_posted(compared, all, book, item)

  claim are_sound(compared) and are_of(compared, ledgers, at, item)
  claim growth(compared, 0, compared.size) == ledgers.change(at, item)

  stretches_total(compared, all, book, item, all.size)
  cents_by_edge(book, item, book.periods.size)
  prove every first in 0..compared.size {
    every end in first + 1..=compared.size { is_run_of(compared, first, end, ledgers, at, item) }
  } by {
    unfold is_run_of(compared, first, end, ledgers, at, item)
    stretches_total(compared, all, book, item, first)
    stretches_total(compared, all, book, item, end)
    stretches_rise(all, book, item, first, end - 1)
    prove all[first].is_of(book, item) and all[end - 1].is_of(book, item)
  }

  unfold are_of(compared, ledgers, at, item)
}
