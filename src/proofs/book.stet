part of book

// A period without its amounts.
pub spec data Span { from: Date, through: Date, rates: Rates, is_suspended: Bool }

pub spec fn Period.span(self) -> Span {
  Span { from: @from, through: @through, rates: @rates, is_suspended: @is_suspended }
}

// A year's periods through `date`. They're worked out with no tax or balance, which is why any two
// replays of the same records have the same ones.
pub spec fn spans(case: Records, year: TaxYear, date: Date) -> [Span] {
  opaque

  decreases calendar.days_so_far(date)

  if date <= year.due { return [] }
  earlier = spans(case, year, day_before(date))
  is_suspended = records.is_suspended(case.suspensions, year.year, date)
  day = Span { from: date, through: date, rates: case.rates_on(date), is_suspended }
  if earlier.last() is some(last)
      and (last.rates, last.is_suspended, last.from.year) == (day.rates, is_suspended, date.year)
      and not year.movements.has(day_before(date))
      and not year.posted.has_date(day_before(date)) {
    earlier[..earlier.size - 1] + [Span { ..last, through: date }]
  } else {
    earlier + [day]
  }
}

// What a day does to the periods: it's added to the last one, or begins a new one.
pub spec fn Book.has_periods_after(self, was: Book, day: Day, is_suspended: Bool) -> Bool {
  opaque

  if day.date <= was.year.due { return @periods == was.periods }
  continues = was.continues_period(day, is_suspended)
  kept = if continues { was.periods.size - 1 } else { was.periods.size }
  base = if continues {
    was.periods[kept]
  } else {
    Period { from: day.date, through: day.date, rates: day.rates, is_suspended }
  }

  @periods.size == kept + 1
    and @periods[..kept] == was.periods[..kept]
    and (@periods[kept].from, @periods[kept].through) == (base.from, day.date)
    and (@periods[kept].rates, @periods[kept].is_suspended) == (day.rates, is_suspended)
    and every item: Item {
      @periods[kept].cents(item)
        == base.cents(item) + @standing().cents(item) - was.standing().cents(item)
    }
}

pub proof fn periods_follow(was: Book, now: Book, replay: Replay, at: Int, day: Day) {
  require 0 <= at < replay.start.size and day.is_on_calendar() and day.previous < day.date
  require was.standing() == replay.on(day.previous)[at]
    and now.standing() == replay.on(day.date)[at]
  require was.has_periods_of(replay, at, day.previous)
  require identical(now.year, was.year) and day.rates == replay.records.rates_on(day.date)

  spec is_suspended = records.is_suspended(replay.records.suspensions, was.year.year, day.date)

  require now.has_periods_after(was, day, is_suspended)

  claim now.has_periods_of(replay, at, day.date)

  unfold now.has_periods_after(was, day, is_suspended)
  unfold was.has_periods_of(replay, at, day.previous)
  unfold now.has_periods_of(replay, at, day.date)
  unfold spans(replay.records, now.year, day.date)
  if day.date > was.year.due {
    rules.follows_the_day_before(replay, day.date)
    prove if is_suspended {
      now.standing().debt_parts == was.standing().debt_parts
        and now.standing().credit_parts == was.standing().credit_parts
    }

    prove now.periods[now.periods.size - 1].is_of(replay, at)
  }
}
