part of book

// A period without its amounts.
pub spec data Span { from: Date, through: Date, rates: Rates, is_suspended: Bool }

pub spec fn Period.span(self) -> Span {
  Span { from: @from, through: @through, rates: @rates, is_suspended: @is_suspended }
}

// A year's periods through `date`. They're worked out with no tax or balance, which is why any two
// replays of the same records have the same ones.
pub spec fn spans(case: Records, year: TaxYear, date: Date) -> [Span] {
  opaque

  decreases calendar.days_so_far(date)

  if date <= year.due { return [] }
  earlier = spans(case, year, day_before(date))
  is_suspended = records.is_suspended(case.suspensions, year.year, date)
  day = Span { from: date, through: date, rates: case.rates_on(date), is_suspended }
  if earlier.last() is some(last)
      and (last.rates, last.is_suspended, last.from.year) == (day.rates, is_suspended, date.year)
      and not year.movements.has(day_before(date))
      and not year.posted.has_date(day_before(date)) {
    earlier[..earlier.size - 1] + [Span { ..last, through: date }]
  } else {
    earlier + [day]
  }
}

// What a day does to the periods: it's added to the last one, or begins a new one.
pub spec fn Book.has_periods_after(self, was: Book, day: Day, is_suspended: Bool) -> Bool {
  opaque

  if day.date <= was.year.due { return @periods == was.periods }
  continues = was.continues_period(day, is_suspended)
  kept = if continues { was.periods.size - 1 } else { was.periods.size }
  base = if continues {
    was.periods[kept]
  } else {
    Period { from: day.date, through: day.date, rates: day.rates, is_suspended }
  }

  @periods.size == kept + 1
    and @periods[..kept] == was.periods[..kept]
    and (@periods[kept].from, @periods[kept].through) == (base.from, day.date)
    and (@periods[kept].rates, @periods[kept].is_suspended) == (day.rates, is_suspended)
    and every item: Item {
      @periods[kept].cents(item)
        == base.cents(item) + @standing().cents(item) - was.standing().cents(item)
    }
}

pub proof fn periods_follow(was: Book, now: Book, replay: Replay, at: Int, day: Day) {
  require 0 <= at < replay.start.size and day.is_on_calendar() and day.previous < day.date
  require was.standing() == replay.on(day.previous)[at]
    and now.standing() == replay.on(day.date)[at]
  require was.has_periods_of(replay, at, day.previous)
  require identical(now.year, was.year) and day.rates == replay.records.rates_on(day.date)

  spec is_suspended = records.is_suspended(replay.records.suspensions, was.year.year, day.date)

  require now.has_periods_after(was, day, is_suspended)

  claim now.has_periods_of(replay, at, day.date)

  unfold now.has_periods_after(was, day, is_suspended)
  unfold was.has_periods_of(replay, at, day.previous)
  unfold now.has_periods_of(replay, at, day.date)
  unfold spans(replay.records, now.year, day.date)
  if day.date > was.year.due {
    rules.follows_the_day_before(replay, day.date)
    prove if is_suspended {
      now.standing().debt_parts == was.standing().debt_parts
        and now.standing().credit_parts == was.standing().credit_parts
    }

    prove now.periods[now.periods.size - 1].is_of(replay, at)
  }
}

// The day before the period at `at`, or the last day of all if `at` is their number.
pub spec fn Book.edge(self, at: Int) -> Date {
  if 0 < at <= @periods.size { @periods[at - 1].through } else { @year.due }
}

pub spec fn Book.last_day(self) -> Date { @edge(@periods.size) }

pub spec fn Book.is_edge(self, date: Date) -> Bool {
  date == @year.due or @periods.any(period => period.through == date)
}

// What the periods that have ended by `date` add to an item.
pub spec fn Book.cents_by(self, item: Item, date: Date) -> Int {
  @periods.sum(period => if period.through <= date { period.cents(item) } else { 0 })
}

// These days are whole periods, and they add `cents` to an item.
pub spec fn Book.adds(self, item: Item, from: Date, through: Date, cents: Int) -> Bool {
  eve = day_before(from)
  @year.due <= eve < from <= through <= @last_day()
    and @is_edge(eve)
    and @is_edge(through)
    and cents == @cents_by(item, through) - @cents_by(item, eve)
}

// The periods follow on from the due date with no gap, and each posted entry after it ends one.
pub spec fn Book.is_cut_at_entries(self) -> Bool {
  (every k, period in @periods { period.span().follows(@edge(k), @year) })
    and every entry in @year.posted.entries {
      @year.due < @last_day() and entry.through <= @last_day()
    }
}

pub spec fn Span.follows(self, eve: Date, year: TaxYear) -> Bool {
  eve == day_before(@from)
    and year.due <= eve < @from <= @through
    and every entry in year.posted.entries { not (eve < entry.through < @through) }
}

proof fn spans_follow(case: Records, year: TaxYear, date: Date) {
  require year.due <= date
  decreases calendar.days_so_far(date)

  spec all = spans(case, year, date)
  claim (all.last()?.through else year.due) == date
  claim every k, span in all {
    span.follows(if k == 0 { year.due } else { all[k - 1].through }, year)
  }

  if year.due < date { spans_follow(case, year, day_before(date)) }
}

pub proof fn ends_at_entries(book: Book, replay: Replay, at: Int, as_of: Date) {
  require book.has_periods_of(replay, at, as_of) and book.year.due <= as_of
  require every entry in book.year.posted.entries {
    book.year.due < as_of and entry.through <= as_of
  }

  claim book.is_cut_at_entries() and book.last_day() == as_of

  unfold book.has_periods_of(replay, at, as_of)
  spans_follow(replay.records, book.year, as_of)
}

pub proof fn edges_rise(book: Book, first: Int, last: Int) {
  require book.is_cut_at_entries() and 0 <= first <= last <= book.periods.size
  decreases last

  claim book.edge(first) <= book.edge(last)
    and (first == last or book.edge(first) < book.edge(last))

  if first < last { edges_rise(book, first, last - 1) }
}

pub proof fn cents_by_edge(book: Book, item: Item, at: Int) {
  require book.is_cut_at_entries() and 0 <= at <= book.periods.size

  claim book.cents_by(item, book.edge(at)) == book.periods[..at].sum(period => period.cents(item))
  claim 0
    <= book.cents_by(item, book.edge(at))
    <= book.standing().cents(item)
    <= money.max_amount.units
  claim if at == book.periods.size {
    book.cents_by(item, book.edge(at)) == book.standing().cents(item)
  }

  prove every k, period in book.periods { (period.through <= book.edge(at)) == (k < at) } by {
    edges_rise(book, min(k + 1, at), max(k + 1, at))
  }

  prove book.periods.sum(period => period.cents(item)) == book.standing().cents(item)
}

// At the end of each period, the periods so far add up to the replay's total.
pub proof fn edges_have_totals(book: Book, replay: Replay, at: Int, item: Item, date: Date) {
  require 0 <= at < replay.start.size and replay.start[at].due == book.year.due
  require replay.start[at].cents(item) == 0
  require book.has_periods_of(replay, at, book.last_day()) and book.is_cut_at_entries()
  require book.is_edge(date)

  claim book.cents_by(item, date) == replay.on(date)[at].cents(item)
  claim 0 <= book.cents_by(item, date) <= money.max_amount.units

  spec count = if book.periods.find_where(period => period.through == date) is some(k) {
    k + 1
  } else {
    0
  }

  periods_add_up(book, replay, at, item, count)
  cents_by_edge(book, item, count)
}

proof fn periods_add_up(book: Book, replay: Replay, at: Int, item: Item, count: Int) {
  require 0 <= at < replay.start.size and replay.start[at].due == book.year.due
  require replay.start[at].cents(item) == 0
  require book.has_periods_of(replay, at, book.last_day()) and book.is_cut_at_entries()
  require 0 <= count <= book.periods.size
  decreases count

  claim book.periods[..count].sum(period => period.cents(item))
    == replay.on(book.edge(count))[at].cents(item)

  if count == 0 {
    rules.waits_until_due(replay, at, book.year.due)
  } else {
    periods_add_up(book, replay, at, item, count - 1)
    prove book.periods[count - 1].is_of(replay, at)
  }
}
