// The entries that take an office's books from what they held to what they should have held.
part proofs/schedule

import time { Date, Year }
import ./comparison {
  Comparison, Ledgers, are_of, are_sound, entries_fit, growth, is_run_of, now_before, was_before,
}
import ./money { Amount, Money, TooLarge }
import ./posted { is_run, is_stretch, posted_for_days }
import ./records { Item, Suspension, is_suspended }
import ./rules { Replay }

// Charging raises the taxpayer's balance. Canceling and paying lower it.
pub type Action = cancel | charge | pay

// Over these days, one year's `item` came to `was`, and should have come to `now`.
pub data Line {
  from: Date,
  through: Date,
  year: Year,
  item: Item,
  was: Money,
  now: Money,
  action: Action,
  amount: Money,
}

// What posting the line does to the taxpayer's balance, in cents.
pub spec fn Line.effect(self) -> Int {
  if @action == :charge { @amount.units } else { -@amount.units }
}

pub spec fn total_effect(lines: [Line]) -> Int { lines.sum(line => line.effect()) }

// The same, for just the lines of one year and item.
pub spec fn effect_on(lines: [Line], year: Year, item: Item) -> Int {
  lines.sum(line => if line.year == year and line.item == item { line.effect() } else { 0 })
}

// How many of a year's lines for an item include a day.
pub spec fn lines_on(lines: [Line], year: Year, item: Item, date: Date) -> Int {
  lines.count(line => line.year == year and line.item == item and line.from <= date <= line.through)
}

// No day is on two lines for the same year and item.
pub spec fn lists_days_once(lines: [Line]) -> Bool {
  every year: Year {
    every item: Item {
      every date: Date { lines_on(lines, year, item, date) <= 1 }
    }
  }
}

// A line is only for less than `least` if it has run to the last day, with nothing left to take in.
pub spec fn Line.is_worth_posting(self, least: Money, last: Date) -> Bool {
  @amount >= least or @through == last
}

// `was` and `now` are what the line's days added to its year, in the two replays.
internal spec fn Line.compares(self, before: Replay, after: Replay) -> Bool {
  any at, year in after.start {
    year.year == @year
      and at < before.start.size
      and year.due < @from <= @through <= after.records.as_of
      and @was.units == before.accrued(at, @item, @from, @through)
      and @now.units == after.accrued(at, @item, @from, @through)
  }
}

// The line's days are whole stretches, and just one unless lines are joined. `was` is what was
// posted over those days, and `now` is what they added to its year in the replay.
internal spec fn Line.compares_posted(self, after: Replay) -> Bool {
  entries = after.records.entries_for(@year)
  any at, year in after.start {
    year.year == @year
      and @was.units == posted_for_days(entries, @item, year.due, @from, @through)
      and is_run(entries, @item, year.due, @from, @through)
      and (after.records.joins_lines() or is_stretch(entries, @item, year.due, @from, @through))
      and @through <= after.records.as_of
      and @now.units == after.accrued(at, @item, @from, @through)
  }
}

// The action and the amount take the books from `was` to `now`.
pub spec fn Line.posts_the_change(self) -> Bool {
  is_credit = @item == :credit_interest
  @amount > 0
    and @effect() == (if is_credit { @was.units - @now.units } else { @now.units - @was.units })
    and (@action == :charge or (@action == :pay) == is_credit)
}

pub spec fn Line.has_a_suspended_day(self, suspensions: [Suspension]) -> Bool {
  any date: Date {
    @from <= date <= @through and is_suspended(suspensions, @year, date)
  }
}

// The line is the difference between the two sides over some whole stretches of the year at `at`,
// and just one unless lines are joined.
internal spec fn Line.is_of(self, ledgers: Ledgers, at: Int, least: Money) -> Bool {
  opaque

  require 0 <= at < ledgers.after.books.size

  book = ledgers.after.books[at]
  @year == book.year.year
    and ledgers.held(at, @item, @from, @through, @was.units)
    and book.adds(@item, @from, @through, @now.units)
    and (least > 0 or ledgers.has_stretch(at, @item, @from, @through))
    and @posts_the_change()
    and @is_worth_posting(least, book.last_day())
}

// What some cents of an item do to a balance.
pub spec fn signed(item: Item, cents: Int) -> Int {
  if item == :credit_interest { -cents } else { cents }
}

// What all the lines of the year at `at` should do to its balance.
internal spec fn year_effect(ledgers: Ledgers, at: Int) -> Int {
  require 0 <= at < ledgers.after.books.size

  ledgers.change(at, :debt_interest)
    - ledgers.change(at, :credit_interest)
    + ledgers.change(at, :penalty)
}

// The lines are in order of date, then of year, and then of item.
pub fn of(ledgers: Ledgers, least: Amount) -> List<Line> fails TooLarge {
  proved require ledgers.line_up()

  spec books = ledgers.after.books
  claim never panics
  claim if fails {
    ledgers.before is none and not books.all(book => entries_fit(book))
  }

  claim if succeeds {
    (every line in result {
      any at in 0..books.size { line.is_of(ledgers, at, least) }
    })
      and (every k in 1..result.size { result[k - 1].from <= result[k].from })
      and lists_days_once(result)
      and total_effect(result) == range_list(0, books.size).sum(at => year_effect(ledgers, at))
  }

  claim if succeeds {
    every at, book in books {
      every item: Item {
        effect_on(result, book.year.year, item) == signed(item, ledgers.change(at, item))
      }
    }
  }

  var lines = List<Line>()
  for at in 0..ledgers.after.books.size {
    invariant every line in lines {
      any k in 0..books.size { line.is_of(ledgers, k, least) }
    }

    invariant total_effect(lines) == range_list(0, at).sum(k => year_effect(ledgers, k))
    invariant every k, book in books {
      every item: Item {
        effect_on(lines, book.year.year, item)
          == if k < at { signed(item, ledgers.change(k, item)) } else { 0 }
      }
    }

    invariant lists_days_once(lines) and every line in lines {
      any k in 0..at { line.year == books[k].year.year }
    }

    debt = for_item(ledgers, at, :debt_interest, least)
    credit = for_item(ledgers, at, :credit_interest, least)
    penalty = for_item(ledgers, at, :penalty, least)
    proof one_more_year(lines, debt, credit, penalty, books[at].year.year)
    lines.append(debt)
    lines.append(credit)
    lines.append(penalty)
  }

  lines.sort_by(line => line.from)
  lines
}

fn for_item(ledgers: Ledgers, at: Int, item: Item, least: Amount) -> List<Line> fails TooLarge {
  proved require ledgers.line_up() and 0 <= at < ledgers.after.books.size

  spec book = ledgers.after.books[at]
  spec effect = signed(item, ledgers.change(at, item))
  claim never panics
  claim if fails { ledgers.before is none and not entries_fit(book) }
  claim if succeeds {
    total_effect(result) == effect and lists_days_once(result) and every line in result {
      line.year == book.year.year and line.item == item and line.is_of(ledgers, at, least)
    }
  }

  claim if succeeds {
    every year: Year {
      every other: Item {
        effect_on(result, year, other)
          == if year == book.year.year and other == item { effect } else { 0 }
      }
    }
  }

  compared = ledgers.compare(at, item)
  lines = lines_for(ledgers.after.books[at].year.year, item, compared, least)
  proof lines_are_of(lines, compared, ledgers, at, item, least)
  lines
}

// The line is the stretches from `first` up to `end`. The first of them changed, and no fewer of
// them would have come to `least`.
spec fn Line.joins(self, compared: [Comparison], first: Int, end: Int, least: Money) -> Bool {
  0 <= first < end <= compared.size
    and (@from, @through) == (compared[first].from, compared[end - 1].through)
    and @was.units == was_before(compared, end) - was_before(compared, first)
    and @now.units == now_before(compared, end) - now_before(compared, first)
    and @posts_the_change()
    and compared[first].was != compared[first].now
    and (every k in first + 1..end { growth(compared, first, k).abs() < least.units })
    and (@amount >= least or end == compared.size)
}

spec fn Line.is_joined_from(self, compared: [Comparison], least: Money) -> Bool {
  opaque

  any first in 0..compared.size {
    any end in 0..=compared.size { @joins(compared, first, end, least) }
  }
}

// A line begins at a stretch that changed, and takes in those that follow until it comes to
// `least`. If they run out first, it's listed as it is, or the schedule wouldn't add up.
fn lines_for(year: Year, item: Item, compared: [Comparison], least: Amount) -> List<Line> {
  proved require are_sound(compared)

  claim never panics
  claim every line in result {
    line.year == year and line.item == item and line.is_joined_from(compared, least)
  }

  claim total_effect(result) == signed(item, growth(compared, 0, compared.size))
  claim lists_days_once(result)

  var lines = List<Line>(), first = 0, was = Money(0), now = Money(0)
  for at, stretch in compared {
    // The stretches from `first` up to `at` are waiting for a line.
    invariant 0 <= first <= at and (at < compared.size or first == at)
    invariant was.units == was_before(compared, at) - was_before(compared, first)
    invariant now.units == now_before(compared, at) - now_before(compared, first)
    invariant first == at or compared[first].was != compared[first].now
    invariant every k in first + 1..at + 1 { growth(compared, first, k).abs() < least.units }
    invariant first == at or compared[first].from <= compared[at - 1].through
    invariant 0 <= now <= money.max_amount and (now.units - was.units).abs() <= least.units

    // Those before them have their lines.
    invariant every line in lines {
      line.year == year and line.item == item and line.is_joined_from(compared, least)
    }

    invariant every line in lines { first > 0 and line.through <= compared[first - 1].through }
    invariant total_effect(lines) == signed(item, growth(compared, 0, first))

    proof one_more_stretch(compared, first, at)
    was += stretch.was
    now += stretch.now
    has_begun = compared[first].was != compared[first].now
    if has_begun and (now - was).abs() < least and at + 1 < compared.size { continue }

    spec earlier = lines
    add(edit lines, year, (compared[first].from, stretch.through), item, was, now)
    proof if was != now {
      is_joined(lines[lines.size - 1], compared, first, at + 1, least)
      one_more_line(earlier, lines[lines.size - 1])
    }

    first = at + 1
    was = 0
    now = 0
  }

  lines
}

fn add(edit lines: List<Line>, year: Year, days: (Date, Date), item: Item, was: Money, now: Money) {
  if was == now { return }
  action = action_for(item, has_grown: now > was)
  amount = (now - was).abs()
  (from, through) = days
  lines.push(Line { from, through, year, item, was, now, action, amount })
}

// Interest that was wrongly allowed on a credit is charged back.
table action_for(item: Item, has_grown: Bool) -> Action {
  :debt_interest or :penalty | true  => :charge
  :debt_interest or :penalty | false => :cancel
  :credit_interest           | true  => :pay
  :credit_interest           | false => :charge
}
