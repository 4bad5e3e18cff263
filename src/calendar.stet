// What the claims need to know about dates.
import time { Date, epoch_day }

// The calendar's first day has none before it, and gives itself.
pub spec fn day_before(date: Date) -> Date {
  opaque

  claim every earlier: Date {
    if earlier < date {
      epoch_day(result) == epoch_day(date) - 1 and earlier <= result < date
    }
  } by {
    time.date_round_trip_from_day(epoch_day(date) - 1)
    time.epoch_day_round_trip(date)
    time.epoch_day_round_trip(earlier)
    time.epoch_day_is_monotonic(earlier, date)
    time.epoch_day_is_monotonic(result, date)
    time.epoch_day_is_monotonic(result, earlier)
  }

  time.date_of_epoch_day(epoch_day(date) - 1)
}
