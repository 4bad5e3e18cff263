// The entries that take an office's books from what they held to what they should have held.
part proofs/schedule

import time { Date, Year }
import ./book { Book, cents_by_edge, edges_rise }
import ./limit
import ./money { Amount, Money, TooLarge }
import ./posted { is_run, is_stretch, posted_for_days, posted_through, posted_total }
import ./records { Item, Suspension, is_suspended }
import ./rules { Replay }
import ./stretches { Stretch }

// Charging raises the taxpayer's balance. Canceling and paying lower it.
pub type Action = cancel | charge | pay

// Over these days, one year's `item` came to `was`, and should have come to `now`.
pub data Line {
  from: Date,
  through: Date,
  year: Year,
  item: Item,
  was: Money,
  now: Money,
  action: Action,
  amount: Money,
}

// What one stretch of days came to for an item, and what it should have come to.
data Comparison { from: Date, through: Date, was: Money, now: Money }

// What posting the line does to the taxpayer's balance, in cents.
pub spec fn Line.effect(self) -> Int {
  if @action == :charge { @amount.units } else { -@amount.units }
}

pub spec fn total_effect(lines: [Line]) -> Int { lines.sum(line => line.effect()) }

// The same, for just the lines of one year and item.
pub spec fn effect_on(lines: [Line], year: Year, item: Item) -> Int {
  lines.sum(line => if line.year == year and line.item == item { line.effect() } else { 0 })
}

// How many of a year's lines for an item include a day.
pub spec fn lines_on(lines: [Line], year: Year, item: Item, date: Date) -> Int {
  lines.count(line => line.year == year and line.item == item and line.from <= date <= line.through)
}

// No day is on two lines for the same year and item.
pub spec fn lists_days_once(lines: [Line]) -> Bool {
  every year: Year {
    every item: Item {
      every date: Date { lines_on(lines, year, item, date) <= 1 }
    }
  }
}

// A line is only for less than `least` if it has run to the last day, with nothing left to take in.
pub spec fn Line.is_worth_posting(self, least: Money, last: Date) -> Bool {
  @amount >= least or @through == last
}

// `was` and `now` are what the line's days added to its year, in the two replays.
internal spec fn Line.compares(self, before: Replay, after: Replay) -> Bool {
  any at, year in after.start {
    year.year == @year
      and at < before.start.size
      and year.due < @from <= @through <= after.records.as_of
      and @was.units == before.accrued(at, @item, @from, @through)
      and @now.units == after.accrued(at, @item, @from, @through)
  }
}

// The line's days are whole stretches, and just one unless lines are joined. `was` is what was
// posted over those days, and `now` is what they added to its year in the replay.
internal spec fn Line.compares_posted(self, after: Replay) -> Bool {
  entries = after.records.entries_for(@year)
  any at, year in after.start {
    year.year == @year
      and @was.units == posted_for_days(entries, @item, year.due, @from, @through)
      and is_run(entries, @item, year.due, @from, @through)
      and (after.records.joins_lines() or is_stretch(entries, @item, year.due, @from, @through))
      and @through <= after.records.as_of
      and @now.units == after.accrued(at, @item, @from, @through)
  }
}

// The action and the amount take the books from `was` to `now`.
pub spec fn Line.posts_the_change(self) -> Bool {
  is_credit = @item == :credit_interest
  @amount > 0
    and @effect() == (if is_credit { @was.units - @now.units } else { @now.units - @was.units })
    and (@action == :charge or (@action == :pay) == is_credit)
}

pub spec fn Line.has_a_suspended_day(self, suspensions: [Suspension]) -> Bool {
  any date: Date {
    @from <= date <= @through and is_suspended(suspensions, @year, date)
  }
}

// The line is the difference between a year's two books, over one period unless lines are joined.
internal spec fn Line.is_between(self, before: Book, after: Book, least: Money) -> Bool {
  opaque

  @year == after.year.year
    and before.adds(@item, @from, @through, @was.units)
    and after.adds(@item, @from, @through, @now.units)
    and (least > 0
      or after.periods.any(
        period => (period.from, period.through) == (@from, @through)
          and (@item == :penalty or not period.is_suspended)
      ))
    and @posts_the_change()
    and @is_worth_posting(least, after.last_day())
}

// The line is the difference between some stretches of a year's book and what was posted for them.
internal spec fn Line.is_from_posted(self, book: Book, least: Money) -> Bool {
  opaque

  entries = book.year.posted.entries
  @year == book.year.year
    and is_run(entries, @item, book.year.due, @from, @through)
    and (least > 0 or is_stretch(entries, @item, book.year.due, @from, @through))
    and @was.units == posted_for_days(entries, @item, book.year.due, @from, @through)
    and book.adds(@item, @from, @through, @now.units)
    and @posts_the_change()
    and @is_worth_posting(least, book.last_day())
}

// What some cents of an item do to a balance.
pub spec fn signed(item: Item, cents: Int) -> Int {
  if item == :credit_interest { -cents } else { cents }
}

// What it takes to bring an item from what was posted to what the book has.
internal spec fn unposted(book: Book, item: Item) -> Int {
  signed(item, book.standing().cents(item) - posted_total(book.year.posted.entries, item))
}

internal spec fn all_unposted(book: Book) -> Int {
  unposted(book, :debt_interest) + unposted(book, :credit_interest) + unposted(book, :penalty)
}

internal spec fn entries_fit(book: Book) -> Bool {
  (entries, due) = (book.year.posted.entries, book.year.due)
  every item: Item {
    every through: Date {
      every from: Date {
        if is_stretch(entries, item, due, from, through) and through <= book.last_day() {
          limit.fits(posted_for_days(entries, item, due, from, through))
        }
      }
    }
  }
}

// What a year's interest and penalty have added to its balance, in cents.
pub spec fn charges(book: Book) -> Int {
  account = book.account
  account.penalty.units + account.debt_interest.total.units - account.credit_interest.total.units
}

internal spec fn change(before: Book, after: Book, item: Item) -> Int {
  signed(item, after.standing().cents(item) - before.standing().cents(item))
}

pub spec fn line_up(before: Book, after: Book) -> Bool {
  before.year.due == after.year.due
    and before.is_cut_at_entries()
    and after.is_cut_at_entries()
    and before.periods.size == after.periods.size
    and every k, period in before.periods {
      period.span() == after.periods[k].span() and every book in [before, after] {
        if period.is_suspended {
          book.periods[k].debt_interest == 0 and book.periods[k].credit_interest == 0
        }
      }
    }
}

// Compares two replays of the same history. The lines are in order of date, and then of year.
pub fn between(before: [Book], after: [Book], least: Amount) -> List<Line> {
  require before.size == after.size
  proved require every i, book in before { line_up(book, after[i]) }
  proved require after.all_distinct(book => book.year.year)

  claim never panics
  claim every line in result {
    any i, book in after { line.is_between(before[i], book, least) }
  }

  claim every k in 1..result.size { result[k - 1].from <= result[k].from }
  claim lists_days_once(result)
  claim total_effect(result) == after.sum(book => charges(book)) - before.sum(book => charges(book))
  claim every i, book in after {
    every item: Item {
      effect_on(result, book.year.year, item) == change(before[i], book, item)
    }
  }

  var lines = List<Line>()
  for i in 0..before.size {
    invariant every line in lines {
      any k, book in after { line.is_between(before[k], book, least) }
    }

    invariant total_effect(lines)
      == after[..i].sum(book => charges(book)) - before[..i].sum(book => charges(book))

    invariant every k, book in after {
      every item: Item {
        effect_on(lines, book.year.year, item)
          == if k < i { change(before[k], book, item) } else { 0 }
      }
    }

    invariant lists_days_once(lines) and every line in lines {
      any k in 0..i { line.year == after[k].year.year }
    }

    debt = item_between(before[i], after[i], :debt_interest, least)
    credit = item_between(before[i], after[i], :credit_interest, least)
    penalty = item_between(before[i], after[i], :penalty, least)
    proof one_more_year(lines, debt, credit, penalty, after[i].year.year)
    lines.append(debt)
    lines.append(credit)
    lines.append(penalty)
  }

  lines.sort_by(line => line.from)
  lines
}

// With nothing posted, each period is a stretch.
fn item_between(before: Book, after: Book, item: Item, least: Amount) -> List<Line> {
  proved require line_up(before, after)

  claim never panics
  claim lists_days_once(result)
  claim every line in result {
    line.year == after.year.year and line.item == item and line.is_between(before, after, least)
  }

  claim total_effect(result) == change(before, after, item)
  claim every year: Year {
    every other: Item {
      effect_on(result, year, other)
        == if year == after.year.year and other == item { change(before, after, item) } else { 0 }
    }
  }

  compared = List.filled_by(after.periods.size, i => {
    (was, now) = (before.periods[i].amount(item), after.periods[i].amount(item))
    Comparison { from: after.periods[i].from, through: after.periods[i].through, was, now }
  })

  proof periods_compare(compared, before, after, item)
  lines = lines_for(after.year.year, item, compared, least)
  proof lines_are_between(lines, compared, before, after, item, least)
  lines
}

// Compares a replay with what the office posted. The lines are in the same order as `between`'s.
pub fn from_posted(after: [Book], least: Amount) -> List<Line> fails TooLarge {
  proved require every book in after { book.is_cut_at_entries() }
  proved require after.all_distinct(book => book.year.year)

  claim never panics
  claim if fails { not after.all(book => entries_fit(book)) }
  claim if succeeds {
    (every line in result {
      any book in after { line.is_from_posted(book, least) }
    })
      and (every k in 1..result.size { result[k - 1].from <= result[k].from })
      and lists_days_once(result)
      and total_effect(result) == after.sum(book => all_unposted(book))
  }

  claim if succeeds {
    every book in after {
      every item: Item {
        effect_on(result, book.year.year, item) == unposted(book, item)
      }
    }
  }

  var lines = List<Line>()
  for at, book in after {
    invariant every line in lines {
      any one in after { line.is_from_posted(one, least) }
    }

    invariant total_effect(lines) == after[..at].sum(one => all_unposted(one))
    invariant every k, one in after {
      every item: Item {
        effect_on(lines, one.year.year, item) == if k < at { unposted(one, item) } else { 0 }
      }
    }

    invariant lists_days_once(lines) and every line in lines {
      any k in 0..at { line.year == after[k].year.year }
    }

    debt = item_from_posted(book, :debt_interest, least)
    credit = item_from_posted(book, :credit_interest, least)
    penalty = item_from_posted(book, :penalty, least)
    proof one_more_year(lines, debt, credit, penalty, after[at].year.year)
    lines.append(debt)
    lines.append(credit)
    lines.append(penalty)
  }

  lines.sort_by(line => line.from)
  lines
}

fn item_from_posted(book: Book, item: Item, least: Amount) -> List<Line> fails TooLarge {
  proved require book.is_cut_at_entries()

  claim never panics
  claim if fails { not entries_fit(book) }
  claim if succeeds {
    total_effect(result) == unposted(book, item)
      and lists_days_once(result)
      and every line in result {
        line.year == book.year.year and line.item == item and line.is_from_posted(book, least)
      }
  }

  claim if succeeds {
    every year: Year {
      every other: Item {
        effect_on(result, year, other)
          == if year == book.year.year and other == item { unposted(book, item) } else { 0 }
      }
    }
  }

  all = stretches.of(book, item)
  var compared = List<Comparison>()
  for stretch in all {
    cents = book.year.posted.for_days(item, book.year.due, stretch.from, stretch.through)
    compared.push(Comparison {
      from: stretch.from,
      through: stretch.through,
      was: money.balance_of(cents),
      now: stretch.now,
    })
  }

  proof stretches_compare(compared, all, book, item)
  lines = lines_for(book.year.year, item, compared, least)
  proof lines_are_from_posted(lines, compared, all, book, item, least)
  lines
}

// The line is the stretches from `first` up to `end`. The first of them changed, and no fewer of
// them would have come to `least`.
spec fn Line.joins(self, compared: [Comparison], first: Int, end: Int, least: Money) -> Bool {
  0 <= first < end <= compared.size
    and (@from, @through) == (compared[first].from, compared[end - 1].through)
    and @was.units == was_before(compared, end) - was_before(compared, first)
    and @now.units == now_before(compared, end) - now_before(compared, first)
    and @posts_the_change()
    and compared[first].was != compared[first].now
    and (every k in first + 1..end { growth(compared, first, k).abs() < least.units })
    and (@amount >= least or end == compared.size)
}

spec fn Line.is_joined_from(self, compared: [Comparison], least: Money) -> Bool {
  opaque

  any first in 0..compared.size {
    any end in 0..=compared.size { @joins(compared, first, end, least) }
  }
}

// A line begins at a stretch that changed, and takes in those that follow until it comes to
// `least`. If they run out first, it's listed as it is, or the schedule wouldn't add up.
fn lines_for(year: Year, item: Item, compared: [Comparison], least: Amount) -> List<Line> {
  proved require are_sound(compared)

  claim never panics
  claim every line in result {
    line.year == year and line.item == item and line.is_joined_from(compared, least)
  }

  claim total_effect(result) == signed(item, growth(compared, 0, compared.size))
  claim lists_days_once(result)

  var lines = List<Line>(), first = 0, was = Money(0), now = Money(0)
  for at, stretch in compared {
    // The stretches from `first` up to `at` are waiting for a line.
    invariant 0 <= first <= at and (at < compared.size or first == at)
    invariant was.units == was_before(compared, at) - was_before(compared, first)
    invariant now.units == now_before(compared, at) - now_before(compared, first)
    invariant first == at or compared[first].was != compared[first].now
    invariant every k in first + 1..at + 1 { growth(compared, first, k).abs() < least.units }
    invariant first == at or compared[first].from <= compared[at - 1].through
    invariant 0 <= now <= money.max_amount and (now.units - was.units).abs() <= least.units

    // Those before them have their lines.
    invariant every line in lines {
      line.year == year and line.item == item and line.is_joined_from(compared, least)
    }

    invariant every line in lines { first > 0 and line.through <= compared[first - 1].through }
    invariant total_effect(lines) == signed(item, growth(compared, 0, first))

    proof one_more_stretch(compared, first, at)
    was += stretch.was
    now += stretch.now
    has_begun = compared[first].was != compared[first].now
    if has_begun and (now - was).abs() < least and at + 1 < compared.size { continue }

    spec earlier = lines
    add(edit lines, year, (compared[first].from, stretch.through), item, was, now)
    proof if was != now {
      is_joined(lines[lines.size - 1], compared, first, at + 1, least)
      one_more_line(earlier, lines[lines.size - 1])
    }

    first = at + 1
    was = 0
    now = 0
  }

  lines
}

fn add(edit lines: List<Line>, year: Year, days: (Date, Date), item: Item, was: Money, now: Money) {
  if was == now { return }
  action = action_for(item, has_grown: now > was)
  amount = (now - was).abs()
  (from, through) = days
  lines.push(Line { from, through, year, item, was, now, action, amount })
}

// Interest that was wrongly allowed on a credit is charged back.
table action_for(item: Item, has_grown: Bool) -> Action {
  :debt_interest or :penalty | true  => :charge
  :debt_interest or :penalty | false => :cancel
  :credit_interest           | true  => :pay
  :credit_interest           | false => :charge
}
