part of schedule

// The totals of the first `count` stretches, in cents.
spec fn was_before(compared: [Comparison], count: Int) -> Int {
  require 0 <= count <= compared.size

  compared[..count].sum(each => each.was.units)
}

spec fn now_before(compared: [Comparison], count: Int) -> Int {
  require 0 <= count <= compared.size

  compared[..count].sum(each => each.now.units)
}

// How far the stretches from `first` up to `end` should rise.
spec fn growth(compared: [Comparison], first: Int, end: Int) -> Int {
  require 0 <= first <= end <= compared.size

  (now_before(compared, end) - now_before(compared, first))
    - (was_before(compared, end) - was_before(compared, first))
}

// The stretches are in order of date, and their sums can't overflow.
spec fn are_sound(compared: [Comparison]) -> Bool {
  now_before(compared, compared.size) <= money.max_amount.units and every k, each in compared {
    each.from <= each.through
      and (k == 0 or compared[k - 1].through < each.from)
      and limit.fits(each.was.units)
      and each.now >= 0
  }
}

proof fn one_more_stretch(compared: [Comparison], first: Int, at: Int) {
  require are_sound(compared) and 0 <= first <= at < compared.size

  claim was_before(compared, at + 1) == was_before(compared, at) + compared[at].was.units
  claim now_before(compared, at + 1) == now_before(compared, at) + compared[at].now.units
  claim 0 <= now_before(compared, first) <= now_before(compared, at)
  claim now_before(compared, at + 1) <= money.max_amount.units
}

proof fn is_joined(line: Line, compared: [Comparison], first: Int, end: Int, least: Money) {
  require line.joins(compared, first, end, least)

  claim line.is_joined_from(compared, least)
}

proof fn one_more_line(lines: [Line], next: Line) {
  require lists_days_once(lines) and every line in lines { line.through < next.from }

  claim lists_days_once(lines + [next])
}

proof fn one_more_year(lines: [Line], debt: [Line], credit: [Line], penalty: [Line], year: Year) {
  require lists_days_once(lines) and lines.all(line => line.year != year)
  require lists_days_once(debt)
    and debt.all(line => line.year == year and line.item == :debt_interest)
  require lists_days_once(credit)
    and credit.all(line => line.year == year and line.item == :credit_interest)
  require lists_days_once(penalty)
    and penalty.all(line => line.year == year and line.item == :penalty)

  claim lists_days_once(lines + debt + credit + penalty)

  one_more_item(lines, debt, year, :debt_interest)
  one_more_item(lines + debt, credit, year, :credit_interest)
  one_more_item(lines + debt + credit, penalty, year, :penalty)
}

proof fn one_more_item(lines: [Line], added: [Line], year: Year, item: Item) {
  require lists_days_once(lines) and lines.all(line => line.year != year or line.item != item)
  require lists_days_once(added) and added.all(line => line.year == year and line.item == item)

  claim lists_days_once(lines + added)
}

// A run of a book's periods adds what they do one by one.
proof fn periods_join(book: Book, item: Item, first: Int, end: Int) {
  require book.is_cut_at_entries() and 0 <= first < end <= book.periods.size

  claim book.adds(
    item,
    book.periods[first].from,
    book.periods[end - 1].through,
    book.periods[..end].sum(period => period.cents(item))
      - book.periods[..first].sum(period => period.cents(item)),
  )

  cents_by_edge(book, item, first)
  cents_by_edge(book, item, end)
  edges_rise(book, first + 1, end)
  edges_rise(book, end, book.periods.size)
  prove book.periods[first].span().follows(book.edge(first), book.year)
}

spec fn are_between(compared: [Comparison], before: Book, after: Book, item: Item) -> Bool {
  line_up(before, after) and compared.size == after.periods.size and every k, each in compared {
    (each.from, each.through) == (after.periods[k].from, after.periods[k].through)
      and each.was.units == before.periods[k].cents(item)
      and each.now.units == after.periods[k].cents(item)
  }
}

proof fn periods_total(compared: [Comparison], before: Book, after: Book, item: Item, count: Int) {
  require are_between(compared, before, after, item) and 0 <= count <= compared.size
  decreases count

  claim was_before(compared, count) == before.periods[..count].sum(period => period.cents(item))
  claim now_before(compared, count) == after.periods[..count].sum(period => period.cents(item))

  if count > 0 { periods_total(compared, before, after, item, count - 1) }
}

proof fn periods_compare(compared: [Comparison], before: Book, after: Book, item: Item) {
  require are_between(compared, before, after, item)

  claim are_sound(compared)
  claim signed(item, growth(compared, 0, compared.size)) == change(before, after, item)

  periods_total(compared, before, after, item, compared.size)
  cents_by_edge(before, item, compared.size)
  cents_by_edge(after, item, compared.size)
  prove every k, period in after.periods { period.span().follows(after.edge(k), after.year) }
}

proof fn lines_are_between(
  lines: [Line],
  compared: [Comparison],
  before: Book,
  after: Book,
  item: Item,
  least: Money,
) {
  require are_between(compared, before, after, item)
  require every line in lines {
    line.year == after.year.year and line.item == item and line.is_joined_from(compared, least)
  }

  claim every line in lines { line.is_between(before, after, least) } by {
    unfold line.is_joined_from(compared, least)
    prove every first in 0..compared.size {
      every end in 0..=compared.size {
        if line.joins(compared, first, end, least) { line.is_between(before, after, least) }
      }
    } by {
      unfold line.is_between(before, after, least)
      periods_total(compared, before, after, item, first)
      periods_total(compared, before, after, item, end)
      periods_join(before, item, first, end)
      periods_join(after, item, first, end)
      prove least > 0 or end == first + 1 by { prove growth(compared, first, first + 1).abs() >= 0 }
    }
  }
}

spec fn are_from_posted(compared: [Comparison], all: [Stretch], book: Book, item: Item) -> Bool {
  compared.size == all.size and every k, each in compared {
    (each.from, each.through, each.now.units) == (all[k].from, all[k].through, all[k].now.units)
      and each.was.units
        == posted_for_days(book.year.posted.entries, item, book.year.due, each.from, each.through)
      and limit.fits(each.was.units)
  }
}

// The first `count` stretches have all that was posted, and all that the book has, by their last
// day.
proof fn stretches_total(
  compared: [Comparison],
  all: [Stretch],
  book: Book,
  item: Item,
  count: Int,
) {
  require book.is_cut_at_entries() and stretches.cover(all, book, item, book.last_day())
  require are_from_posted(compared, all, book, item) and 0 <= count <= all.size
  decreases count

  spec last = if count == 0 { book.year.due } else { all[count - 1].through }
  claim was_before(compared, count)
    == if count == 0 { 0 } else { posted_through(book.year.posted.entries, item, last) }
  claim now_before(compared, count) == book.cents_by(item, last)

  if count == 0 {
    cents_by_edge(book, item, 0)
  } else {
    stretches_total(compared, all, book, item, count - 1)
  }
}

proof fn stretches_rise(all: [Stretch], book: Book, item: Item, first: Int, last: Int) {
  require stretches.cover(all, book, item, book.last_day()) and 0 <= first <= last < all.size
  decreases last

  claim all[first].from <= all[last].through

  if first < last { stretches_rise(all, book, item, first, last - 1) }
}

proof fn stretches_compare(compared: [Comparison], all: [Stretch], book: Book, item: Item) {
  require book.is_cut_at_entries() and stretches.cover(all, book, item, book.last_day())
  require are_from_posted(compared, all, book, item)

  claim are_sound(compared)
  claim signed(item, growth(compared, 0, compared.size)) == unposted(book, item)

  stretches_total(compared, all, book, item, all.size)
  cents_by_edge(book, item, book.periods.size)
}

proof fn lines_are_from_posted(
  lines: [Line],
  compared: [Comparison],
  all: [Stretch],
  book: Book,
  item: Item,
  least: Money,
) {
  require book.is_cut_at_entries() and stretches.cover(all, book, item, book.last_day())
  require are_from_posted(compared, all, book, item)
  require every line in lines {
    line.year == book.year.year and line.item == item and line.is_joined_from(compared, least)
  }

  claim every line in lines { line.is_from_posted(book, least) } by {
    unfold line.is_joined_from(compared, least)
    prove every first in 0..compared.size {
      every end in 0..=compared.size {
        if line.joins(compared, first, end, least) { line.is_from_posted(book, least) }
      }
    } by {
      unfold line.is_from_posted(book, least)
      stretches_total(compared, all, book, item, first)
      stretches_total(compared, all, book, item, end)
      stretches_rise(all, book, item, first, end - 1)
      prove all[first].is_of(book, item) and all[end - 1].is_of(book, item)
      prove least > 0 or end == first + 1 by { prove growth(compared, first, first + 1).abs() >= 0 }
    }
  }
}
