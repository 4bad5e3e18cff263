// The interest and penalty that the office posted for one year.
import ./records { PostedEntry }
import ./schedule { Item }

pub type Posted { pub readonly entries: List<PostedEntry> }

pub fn Posted.of(entries: [PostedEntry]) -> Posted { Posted { entries } }

// Sums are in cents, and exact. Reversals may bring one back from beyond the largest amount.
pub fn Posted.total(self, item: Item) -> i128 { cents_of(@entries, item) }

fn cents_of(entries: [PostedEntry], item: Item) -> i128 {
  entries.sum(entry => if entry.item == item { i128(entry.amount.units) } else { 0 })
}
