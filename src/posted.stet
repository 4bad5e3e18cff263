// The interest and penalty that the office posted for one year. The code adds them up by
// `Posted.total` and `Posted.for_days`, which claims know as `posted_total` and `posted_for_days`.
import time { Date }
import ./calendar { day_before }
import ./records { Item, PostedEntry }

// The cents of an item in all of one year's entries.
pub spec fn posted_total(entries: [PostedEntry], item: Item) -> Int {
  entries.sum(entry => if entry.item == item { entry.amount.units } else { 0 })
}

// The same, in those that are dated on or before a day.
pub spec fn posted_through(entries: [PostedEntry], item: Item, date: Date) -> Int {
  entries.sum(entry => if entry.item == item and entry.through <= date {
    entry.amount.units
  } else {
    0
  })
}

// The same, in those that are dated on some days. An early entry, which is one dated on or before
// the due date, counts along with the first day after it.
pub spec fn posted_for_days(
  entries: [PostedEntry],
  item: Item,
  due: Date,
  from: Date,
  through: Date,
) -> Int {
  eve = day_before(from)
  posted_through(entries, item, through)
    - if eve == due { 0 } else { posted_through(entries, item, eve) }
}

pub spec fn has_entry(entries: [PostedEntry], item: Item, date: Date) -> Bool {
  entries.any(entry => entry.item == item and entry.through == date)
}

// Whether these days can be a stretch of an item, in a year with these entries. Where stretches
// break after the last entry is left open.
pub spec fn is_stretch(
  entries: [PostedEntry],
  item: Item,
  due: Date,
  from: Date,
  through: Date,
) -> Bool {
  is_run(entries, item, due, from, through) and every entry in entries {
    not (entry.item == item and day_before(from) < entry.through < through)
  }
}

// Whether they can be a run of one or more whole stretches.
pub spec fn is_run(
  entries: [PostedEntry],
  item: Item,
  due: Date,
  from: Date,
  through: Date,
) -> Bool {
  eve = day_before(from)
  due <= eve < from <= through
    and (eve == due or may_end_stretch(entries, item, eve))
    and may_end_stretch(entries, item, through)
}

pub spec fn may_end_stretch(entries: [PostedEntry], item: Item, date: Date) -> Bool {
  has_entry(entries, item, date)
    or every entry in entries { entry.item != item or entry.through < date }
}

pub type Posted { pub readonly entries: List<PostedEntry>, by_date: Map<Date, List<PostedEntry>> }
  claim every entry in @entries { @by_date.has(entry.through) }
  claim every date, group in @by_date { group == @entries.filter(entry => entry.through == date) }

pub fn Posted.of(entries: [PostedEntry]) -> Posted {
  claim result.entries == entries

  Posted { entries, by_date: entries.group_by(entry => entry.through) }
}

pub fn Posted.has_date(self, date: Date) -> Bool {
  claim every entry in @entries { result or entry.through != date }

  @by_date.has(date)
}

pub fn Posted.has_entry(self, item: Item, date: Date) -> Bool {
  claim result == has_entry(@entries, item, date)

  @by_date.get(date) is some(entries) and entries.any(entry => entry.item == item)
}

pub fn Posted.last_date(self, item: Item) -> Date? {
  claim if result is some(last) { has_entry(@entries, item, last) }
  claim every entry in @entries {
    if entry.item == item { result is some(last) and entry.through <= last }
  }

  @entries.filter(entry => entry.item == item).map(entry => entry.through).max()
}

// Sums are in cents, and exact. Reversals may bring one back from beyond the largest amount.
pub fn Posted.total(self, item: Item) -> i128 {
  claim result == posted_total(@entries, item)

  cents_of(@entries, item)
}

// What was posted for the days of one stretch. Its entries are all dated on its last day, except
// that the first stretch also has the early ones.
pub fn Posted.for_days(self, item: Item, due: Date, from: Date, through: Date) -> i128 {
  proved require is_stretch(@entries, item, due, from, through)

  claim never panics
  claim result == posted_for_days(@entries, item, due, from, through)

  proof calendar.next_day(due, from)
  is_first = due.plus_days(1) == from
  if is_first {
    return cents_of(@entries.filter(entry => entry.through <= through), item)
  }

  if @by_date.get(through) is some(entries) { cents_of(entries, item) } else { 0 }
}

fn cents_of(entries: [PostedEntry], item: Item) -> i128 {
  claim never panics
  claim result == posted_total(entries, item)

  entries.sum(entry => if entry.item == item { i128(entry.amount.units) } else { 0 })
}
