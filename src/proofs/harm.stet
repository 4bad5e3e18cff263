part of harm

proof fn level_stakes_are_offset(stakes: [Stake]) {
  require stakes.sum(stake => stake.balance) == 0

  claim every i, stake in stakes { rules.offset_of(stakes, i) == stake.balance } by {
    rules.sides_split(stakes, i)
    sides_add_up(stakes)
  }
}

proof fn sides_add_up(stakes: [Stake]) {
  claim stakes.sum(stake => stake.balance)
    == side(stakes, true, false)
      + side(stakes, true, true)
      - side(stakes, false, false)
      - side(stakes, false, true)

  if stakes.size > 0 { sides_add_up(stakes[1..]) }
}

// A later `as_of` changes nothing about the days through the earlier one.
proof fn the_past_stays(records: Records, corrections: [Correction], last: Date, date: Date) {
  require date <= records.as_of <= last
  decreases calendar.days_so_far(date)

  spec later = Records { ..records, as_of: last }
  claim as_corrected(later, corrections).on(date) == as_corrected(records, corrections).on(date)
  claim as_assessed(later).on(date) == as_assessed(records).on(date)

  replays_agree(as_corrected(records, corrections), as_corrected(later, corrections), date)
  replays_agree(as_assessed(records), as_assessed(later), date)
}

// All that a replay reads of its records.
spec fn have_same_terms(one: Records, other: Records) -> Bool {
  (one.payments, one.refunds, one.rates, one.suspensions, one.penalty)
    == (other.payments, other.refunds, other.rates, other.suspensions, other.penalty)
}

spec fn are_alike(one: Replay, other: Replay) -> Bool {
  (one.start, one.offset_through, one.records.as_of)
      == (other.start, other.offset_through, other.records.as_of)
    and have_same_terms(one.records, other.records)
}

proof fn end_alike(first: Statement, second: Statement, one: Replay, other: Replay) {
  require first.ends_at(one)
    and second.ends_at(other)
    and one.on(first.as_of) == other.on(second.as_of)
  require first.has_totals() and second.has_totals()

  claim first.years.size == second.years.size
  claim every i, year in first.years { year.after == second.years[i].after }
  claim first.balance_after == second.balance_after
}

proof fn start_alike(first: Statement, second: Statement, one: Records, other: Records) {
  require first.has_totals() and second.has_totals() and first.years.size == second.years.size
  require every i, year in first.years {
    (year.year, year.before.tax, year.after)
      == (second.years[i].year, second.years[i].before.tax, second.years[i].after)
  }

  require one.posted == other.posted
    and if one.posted is none {
      first.starts_from(as_assessed(one))
        and second.starts_from(as_assessed(other))
        and as_assessed(one).on(first.as_of) == as_assessed(other).on(second.as_of)
    } else {
      first.starts_from_posted(one) and second.starts_from_posted(other)
    }

  claim first.years == second.years and first.balance_before == second.balance_before
}

proof fn offsets_agree(first: Statement, second: Statement, one: Replay, other: Replay) {
  require are_alike(one, other)
  require first.years.size == one.start.size
    and every i, year in first.years { year.year == one.start[i].year }
  require overlaps.are_those_of(first.overlaps, one, one.records.as_of)
  require overlaps.are_those_of(second.overlaps, other, one.records.as_of)

  claim list_same_offsets(first, second)

  unfold overlaps.are_those_of(first.overlaps, one, one.records.as_of)
}

proof fn replays_agree(one: Replay, other: Replay, date: Date) {
  require one.start == other.start
  require have_same_terms(one.records, other.records)
  require every day: Date {
    if day <= date { one.is_offsetting(day) == other.is_offsetting(day) }
  }

  decreases calendar.days_so_far(date)

  claim one.on(date) == other.on(date)

  if not one.start.all(year => date <= year.due) { replays_agree(one, other, day_before(date)) }
}

proof fn is_level(statement: Statement, records: Records, corrections: [Correction], next: Date) {
  spec replay = as_corrected(records, corrections)

  require records.is_valid() and statement.as_of == records.as_of < next
  require statement.ends_at(replay) and statement.has_totals()

  claim replay.on(records.as_of).sum(year => if year.due < next { year.balance() } else { 0 })
    == statement.balance_after.units

  rules.payments_count_once(replay, records.as_of)
  prove every year in replay.on(records.as_of) { year.due < next }
  prove every i, year in replay.on(records.as_of) {
    year.balance() == statement.years[i].after.balance.units
  }
}

proof fn suspended_days_bear_nothing(replay: Replay, eve: Date, last: Date) {
  require eve <= last
  decreases calendar.days_so_far(last)

  claim every i, year in replay.on(last) {
    if is_suspended_after(replay.records, replay.start[i].year, eve, last) {
      have_same_interest(year, replay.on(eve)[i])
    }
  }

  if eve < last {
    suspended_days_bear_nothing(replay, eve, day_before(last))
    suspended_day_bears_nothing(replay, last)
  }
}

proof fn same_entries_same_interest(
  first: Statement,
  second: Statement,
  records: Records,
  last: Date,
) {
  require first.starts_from_posted(records)
    and second.starts_from_posted(Records { ..records, as_of: last })
  require first.years.size == second.years.size
    and every i, year in first.years { year.year == second.years[i].year }

  claim every i, year in first.years { show_same_interest(second.years[i].before, year.before) }
}

proof fn paid_years_stay_clear(replay: Replay, date: Date) {
  require every year in replay.start {
    year.has_all_of(replay.records, year.due)
      and year.penalty == 0
      and year.debt_parts == 0
      and year.credit_parts == 0
  }

  decreases calendar.days_so_far(date)

  claim every i, year in replay.on(date) {
    if year.refunds == 0 and replay.start[i].payments >= year.tax >= 0 {
      year.debt_parts == 0
        and year.penalty == 0
        and year.credit_parts >= 0
        and year.payments >= year.tax
    }
  }

  if not replay.start.all(year => date <= year.due) {
    spec eve = replay.on(day_before(date))
    paid_years_stay_clear(replay, day_before(date))
    rules.follows_the_day_before(replay, date)
    rules.payments_count_once(replay, day_before(date))
    prove every year in eve {
      year.due >= date
        or (year.payments <= in_effect(replay.records.payments, year.year, date)
          and 0 <= year.refunds <= in_effect(replay.records.refunds, year.year, date))
    } by {
      in_effect_grows(replay.records.payments, year.year, day_before(date), date)
    }
  }
}

proof fn stays_capped(replay: Replay, date: Date) {
  require every year in replay.start { year.penalty == 0 }
  decreases calendar.days_so_far(date)

  claim every i, year in replay.on(date) {
    year.paid_on_time == replay.start[i].paid_on_time
      and is_capped(year.penalty, year.tax - year.paid_on_time, replay.records)
  }

  if not replay.start.all(year => date <= year.due) {
    stays_capped(replay, day_before(date))
    rules.follows_the_day_before(replay, date)
  }
}

proof fn in_effect_grows(payments: [Payment], year: Year, earlier: Date, later: Date) {
  claim if earlier <= later {
    0 <= in_effect(payments, year, earlier) <= in_effect(payments, year, later)
  }
}

// The replays may differ in their taxes, their refunds and their offsets.
proof fn less_tax_less_penalty(one: Replay, other: Replay, date: Date) {
  require (one.records.payments, one.records.penalty)
    == (other.records.payments, other.records.penalty)
  require one.start.size == other.start.size
  require every i, year in one.start { is_no_worse(year, other.start[i]) }
  decreases calendar.days_so_far(date)

  claim every i, year in one.on(date) { is_no_worse(year, other.on(date)[i]) }

  if not one.start.all(year => date <= year.due) {
    spec eve = day_before(date)
    less_tax_less_penalty(one, other, eve)

    // Both replays take one step from the day before.
    rules.follows_the_day_before(one, date)
    rules.follows_the_day_before(other, date)
    prove every i, year in one.on(date) { is_no_worse(year, other.on(date)[i]) } by {
      stays_no_worse(one.on(eve)[i], other.on(eve)[i], one.records.penalty_rule(), date)
    }
  }
}

spec fn is_no_worse(one: Standing, other: Standing) -> Bool {
  (one.year, one.due, one.paid_on_time, one.payments)
      == (other.year, other.due, other.paid_on_time, other.payments)
    and if one.tax <= other.tax { one.penalty <= other.penalty }
}

proof fn stays_no_worse(one: Standing, other: Standing, rule: penalty.Rule, date: Date) {
  require is_no_worse(one, other)

  claim if one.tax <= other.tax { one.penalty_on(rule, date) <= other.penalty_on(rule, date) }
}
