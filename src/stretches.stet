// Cuts a year's days into the stretches over which one item is compared with what was posted.
//
// A year's days after its due date are grouped in these steps, on their way to the schedule:
// - A `Period` is a run of days on the same terms, with what they added to all three items. A book
//   builds its periods as it's replayed. A `Span` is a period without its amounts, for proofs.
// - A `Stretch` is one or more whole periods, with what they added to one item. Entries decide
//   where it ends. If the year has none, each period is a stretch.
// - A `Comparison` is a stretch's amount beside the one that the office's books had for those days.
// - A `Line` is a comparison whose amounts differ, or several that `least_line` joins.
part proofs/stretches

import time { Date }
import ./book { Book, cents_by_edge, edges_rise }
import ./calendar { day_before }
import ./money { Amount, Money }
import ./posted { is_stretch, may_end_stretch }
import ./records { Item }

// `now` is what the book adds over these days.
pub data Stretch { from: Date, through: Date, now: Amount }

pub spec fn Stretch.is_of(self, book: Book, item: Item) -> Bool {
  is_stretch(book.year.posted.entries, item, book.year.due, @from, @through)
    and @through <= book.last_day()
    and book.is_edge(day_before(@from))
    and book.is_edge(@through)
    and @now.units == book.cents_by(item, @through) - book.cents_by(item, day_before(@from))
}

// The stretches follow on from the due date with no gap, and end on `last`.
pub spec fn cover(stretches: [Stretch], book: Book, item: Item, last: Date) -> Bool {
  (stretches.last()?.through else book.year.due) == last and every k, stretch in stretches {
    stretch.is_of(book, item)
      and day_before(stretch.from) == if k == 0 { book.year.due } else { stretches[k - 1].through }
  }
}

// Each of the item's entries after the due date ends a stretch, and up to the last one nothing else
// does. A period ends at an entry for any item, so a stretch is always a run of whole periods.
pub fn of(book: Book, item: Item) -> List<Stretch> {
  proved require book.is_cut_at_entries()

  claim never panics
  claim cover(result, book, item, book.last_day())

  last_entry = book.year.posted.last_date(item) else book.year.due
  var stretches = List<Stretch>(), first = 0, now = Money(0)
  spec entries = book.year.posted.entries
  for at, period in book.periods {
    invariant 0 <= first <= at and (at < book.periods.size or first == at)
    invariant cover(stretches, book, item, book.edge(first))
    invariant now.units
      == book.cents_by(item, book.edge(at)) - book.cents_by(item, book.edge(first))
    invariant now >= 0
    invariant first == 0 or may_end_stretch(entries, item, book.edge(first))
    invariant every entry in entries {
      not (entry.item == item and book.edge(first) < entry.through <= book.edge(at))
    }

    proof {
      cents_by_edge(book, item, first)
      cents_by_edge(book, item, at)
      cents_by_edge(book, item, at + 1)
      edges_rise(book, first + 1, at + 1)
      edges_rise(book, at + 1, book.periods.size)
    }

    prove book.cents_by(item, book.edge(at + 1))
      == book.cents_by(item, book.edge(at)) + period.cents(item)
    prove period.span().follows(book.edge(at), book.year)
    prove book.periods[first].span().follows(book.edge(first), book.year)
    now += period.amount(item)
    is_end = if period.through <= last_entry {
      book.year.posted.has_entry(item, period.through)
    } else {
      book.has_break_after(at)
    }

    if is_end {
      stretches.push(Stretch { from: book.periods[first].from, through: period.through, now })
      prove stretches[stretches.size - 1].is_of(book, item)
      first = at + 1
      now = 0
    }
  }

  stretches
}
