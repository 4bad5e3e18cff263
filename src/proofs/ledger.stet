part of ledger

// `now` lists all that `was` does, and the offsets of a day that begins with these years.
spec fn has_offsets(
  now: [Overlap],
  was: [Overlap],
  records: Records,
  years: [Standing],
  date: Date,
  is_offsetting: Bool,
) -> Bool {
  any shares: List<Share> {
    are_shares_of(shares, records, years, date, is_offsetting)
      and overlaps.has_added(now, was, date, shares)
  }
}

spec fn are_shares_of(
  shares: [Share],
  records: Records,
  years: [Standing],
  date: Date,
  is_offsetting: Bool,
) -> Bool {
  stakes = rules.stakes_on(records, years, date)
  shares.size == years.size and every i, share in shares {
    share.year == years[i].year
      and share.amount.units == if is_offsetting { rules.offset_of(stakes, i) } else { 0 }
  }
}

proof fn none_yet(replay: Replay, first_due: Date) {
  require every year in replay.start { first_due <= year.due }

  claim overlaps.are_those_of([], replay, first_due)
}

proof fn fits_one_more_day(books: [Book], replay: Replay, day: Day) {
  require day.previous == calendar.day_before(day.date) and limit.days_fit(replay, day.previous)
  require standings(books) == replay.on(day.date)

  claim limit.days_fit(replay, day.date)
}

proof fn overlaps_follow(now: [Overlap], was: [Overlap], replay: Replay, day: Day) {
  require day.previous == calendar.day_before(day.date) and day.previous < day.date
  require replay.start.all_distinct(year => year.year)
  require overlaps.are_those_of(was, replay, day.previous)
  require has_offsets(
    now,
    was,
    replay.records,
    replay.on(day.previous),
    day.date,
    replay.is_offsetting(day.date),
  )

  claim overlaps.are_those_of(now, replay, day.date)

  prove every shares: List<Share> {
    if are_shares_of(
      shares,
      replay.records,
      replay.on(day.previous),
      day.date,
      replay.is_offsetting(day.date),
    ) and overlaps.has_added(now, was, day.date, shares) {
      overlaps.are_those_of(now, replay, day.date)
    }
  } by {
    prove every i, share in shares {
      every is_debt: Bool {
        overlaps.taken(shares, share.year, is_debt) == rules.size_on(share.amount.units, is_debt)
      }
    } by {
      takes_its_own(shares, share.year, i)
    }
  }
}

// If no share but the one at `at` is for this year, only that one takes from it.
proof fn takes_its_own(shares: [Share], year: Year, at: Int) {
  require at >= 0 and every i, share in shares { (share.year == year) == (i == at) }

  claim every is_debt: Bool {
    overlaps.taken(shares, year, is_debt)
      == if at < shares.size { rules.size_on(shares[at].amount.units, is_debt) } else { 0 }
  }

  if shares.size > 0 { takes_its_own(shares[..shares.size - 1], year, at) }
}
