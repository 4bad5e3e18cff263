// The interest and penalty that the office posted for one year.
import time { Date }
import ./records { PostedEntry }
import ./schedule { Item }

pub type Posted { pub readonly entries: List<PostedEntry>, by_date: Map<Date, List<PostedEntry>> }

pub fn Posted.of(entries: [PostedEntry]) -> Posted {
  Posted { entries, by_date: entries.group_by(entry => entry.through) }
}

pub fn Posted.has_date(self, date: Date) -> Bool { @by_date.has(date) }

pub fn Posted.has_entry(self, item: Item, date: Date) -> Bool {
  @by_date.get(date) is some(entries) and entries.any(entry => entry.item == item)
}

pub fn Posted.last_date(self, item: Item) -> Date? {
  @entries.filter(entry => entry.item == item).map(entry => entry.through).max()
}

// Sums are in cents, and exact. Reversals may bring one back from beyond the largest amount.
pub fn Posted.total(self, item: Item) -> i128 { cents_of(@entries, item) }

pub fn Posted.dated(self, item: Item, date: Date) -> i128 {
  if @by_date.get(date) is some(entries) { cents_of(entries, item) } else { 0 }
}

fn cents_of(entries: [PostedEntry], item: Item) -> i128 {
  entries.sum(entry => if entry.item == item { i128(entry.amount.units) } else { 0 })
}
