// Cuts a year's days into the stretches over which one item is compared with what was posted.
import time { Date }
import ./book { Book }
import ./money { Money }
import ./schedule { Item }

// `now` is what the book adds over these days.
pub data Stretch { from: Date, through: Date, now: Money }

// Each of the item's entries ends a stretch, and up to the last one nothing else does. A period
// ends at an entry for any item, so a stretch is always a run of whole periods.
pub fn of(book: Book, item: Item) -> List<Stretch> {
  posted = book.year.posted
  last_entry = posted.last_date(item) else book.year.due
  var stretches = List<Stretch>(), first = 0, now = Money(0)
  for at, period in book.periods {
    now += period.amount(item)
    is_end = if period.through <= last_entry {
      posted.has_entry(item, period.through)
    } else {
      book.has_break_after(at)
    }

    if is_end {
      stretches.push(Stretch { from: book.periods[first].from, through: period.through, now })
      first = at + 1
      now = 0
    }
  }

  stretches
}
