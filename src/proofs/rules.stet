part of rules

pub proof fn follows_the_day_before(replay: Replay, date: Date) {
  spec eve = replay.on(day_before(date))
  claim every i, year in replay.on(date) {
    year == eve[i].after_day(replay.records, date, replay.offset_on(date, i))
  }

  unfold replay.on(date)
}

pub proof fn waits_until_due(replay: Replay, at: Int, date: Date) {
  require 0 <= at < replay.start.size and date <= replay.start[at].due
  decreases calendar.days_so_far(date)

  claim replay.on(date)[at] == replay.start[at]

  if not replay.start.all(year => date <= year.due) {
    waits_until_due(replay, at, day_before(date))
  }
}

// A year has each payment and refund once, from the day that it takes effect. One that's early
// counts from the due date.
pub proof fn payments_count_once(replay: Replay, date: Date) {
  require every year in replay.start { year.has_all_of(replay.records, year.due) }
  decreases calendar.days_so_far(date)

  claim every year in replay.on(date) { year.has_all_of(replay.records, date) }

  if not replay.start.all(year => date <= year.due) {
    payments_count_once(replay, day_before(date))
  }
}

pub spec fn Standing.has_all_of(self, records: Records, date: Date) -> Bool {
  through = if date < @due { @due } else { date }
  @payments == in_effect(records.payments, @year, through)
    and @refunds == in_effect(records.refunds, @year, through)
}

pub proof fn sides_split(stakes: [Stake], at: Int) {
  require 0 <= at < stakes.size

  spec stake = stakes[at]
  spec is_debt = stake.balance > 0
  claim side(stakes[..at], is_debt, stake.is_suspended) + stake.balance.abs()
    <= side(stakes, is_debt, stake.is_suspended)
}
