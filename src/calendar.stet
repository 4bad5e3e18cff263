// What the claims need to know about dates.
import time { Date, epoch_day }

pub spec fn days_so_far(date: Date) -> Int {
  opaque

  claim result >= 0 by { time.epoch_day_round_trip(date) }

  epoch_day(date) + 719_528
}

// The calendar's first day has none before it, and gives itself.
pub spec fn day_before(date: Date) -> Date {
  opaque

  claim result <= date by {
    time.date_round_trip_from_day(epoch_day(date) - 1)
    time.epoch_day_round_trip(date)
    time.epoch_day_is_monotonic(date, result)
  }

  claim every earlier: Date {
    if earlier < date {
      days_so_far(result) == days_so_far(date) - 1 and earlier <= result < date
    }
  } by {
    time.date_round_trip_from_day(epoch_day(date) - 1)
    time.epoch_day_round_trip(date)
    time.epoch_day_round_trip(earlier)
    time.epoch_day_is_monotonic(earlier, date)
    time.epoch_day_is_monotonic(result, date)
    time.epoch_day_is_monotonic(result, earlier)
  }

  time.date_of_epoch_day(epoch_day(date) - 1)
}

// A walk that adds a day at a time neither skips a day nor passes its last one.
pub proof fn next_day(date: Date, last: Date) {
  require date < last

  claim date.plus_days(1) is some(next) and date < next <= last and day_before(next) == date
  claim days_so_far(date) < days_so_far(last)

  time.epoch_day_round_trip(last)
}
