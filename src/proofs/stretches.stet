part of stretches

pub proof fn add_up(stretches: [Stretch], book: Book, item: Item, last: Date) {
  require book.is_cut_at_entries() and cover(stretches, book, item, last)
  decreases stretches.size

  claim stretches.sum(each => each.now.units) == book.cents_by(item, last)

  if stretches.last() is some(final) {
    add_up(stretches[..stretches.size - 1], book, item, day_before(final.from))
  }
}
