// What must never happen to a taxpayer. The claims of `unwind` say that it follows rules.stet, so
// they'd hold even if a rule there were wrong. These wouldn't.
part proofs/harm, proofs/settled

import time { Date, Year }
import ./calendar { day_before }
import ./corrections { Correction, are_acceptable, corrected_cents }
import ./history { History }
import ./limit
import ./money
import ./next { carries_over, follow, next_records }
import ./overlaps { listed }
import ./penalty
import ./posted { has_entry, is_run, is_stretch, posted_for_days, posted_through, posted_total }
import ./records { Assessment, Item, Payment, Records, are_valid_for, in_effect, is_suspended }
import ./rules { Replay, Stake, Standing, as_assessed, as_corrected, side }
import ./schedule
import ./unwind { Figures, Statement, unwind }

// On any day that begins with as much owed to me as by me, none of my years gains even a fraction
// of a cent of interest.
pub proof fn level_day_bears_nothing(records: Records, corrections: [Correction], date: Date) {
  spec replay = as_corrected(records, corrections)
  spec eve = replay.on(day_before(date))

  require date <= records.as_of
  require eve.sum(year => if year.due < date { year.balance() } else { 0 }) == 0

  claim every i, year in replay.on(date) { have_same_interest(year, eve[i]) }

  spec stakes = rules.stakes_on(records, eve, date)
  rules.follows_the_day_before(replay, date)
  level_stakes_are_offset(stakes)
}

// Nor does a year on any day that it's suspended, in the books before the corrections or after.
pub proof fn suspended_day_bears_nothing(replay: Replay, date: Date) {
  spec eve = replay.on(day_before(date))
  claim every i, year in replay.on(date) {
    if is_suspended(replay.records.suspensions, year.year, date) {
      have_same_interest(year, eve[i])
    }
  }

  rules.follows_the_day_before(replay, date)
}

// If my statement comes to nothing, the one for the next day shows the same interest.
pub proof fn level_statement_stays(records: Records, corrections: [Correction], next: Date) {
  require records.as_of < next and day_before(next) == records.as_of

  spec later = Records { ..records, as_of: next }
  claim if unwind(records, corrections) returns first
      and unwind(later, corrections) returns second
      and first.balance_after == 0 {
    every i, year in first.years { show_same_interest(second.years[i].after, year.after) }
  }

  the_past_stays(records, corrections, next, records.as_of)
  if unwind(records, corrections) returns first and first.balance_after == 0 {
    is_level(first, records, corrections, next)
    level_day_bears_nothing(later, corrections, next)
  }
}

// If a year is suspended on every day between two statements, both show the same interest for it.
pub proof fn suspended_statement_stays(records: Records, corrections: [Correction], last: Date) {
  require records.as_of <= last

  spec later = Records { ..records, as_of: last }
  claim if unwind(records, corrections) returns first
      and unwind(later, corrections) returns second {
    every i, year in first.years {
      if is_suspended_after(records, year.year, records.as_of, last) {
        show_same_interest(second.years[i].after, year.after)
          and show_same_interest(second.years[i].before, year.before)
      }
    }
  }

  the_past_stays(records, corrections, last, records.as_of)
  suspended_days_bear_nothing(as_assessed(later), records.as_of, last)
  suspended_days_bear_nothing(as_corrected(later, corrections), records.as_of, last)
  if unwind(records, corrections) returns first and unwind(later, corrections) returns second {
    prove later.oldest_first() == records.oldest_first()
    prove first.years.size == second.years.size and every i, year in first.years {
      year.year == second.years[i].year
        and year.year == as_assessed(later).start[i].year
        and year.year == as_corrected(later, corrections).start[i].year
    }

    if records.posted is not none { same_entries_same_interest(first, second, records, last) }
  }
}

// On no day do the listed offsets, taken together, use more of a year's debt or credit than it has.
pub proof fn nothing_is_offset_twice(records: Records, corrections: [Correction], date: Date) {
  spec replay = as_corrected(records, corrections)
  claim if unwind(records, corrections) returns statement {
    every year in replay.on(day_before(date)) {
      listed(statement.overlaps, date, year.year, is_debt: true) <= max(year.balance(), 0)
        and listed(statement.overlaps, date, year.year, is_debt: false) <= max(-year.balance(), 0)
    }
  }
}

// The same corrections in another order give me the very same statement, or both are refused. Only
// the proof of this function matters, so nothing calls it.
pub fn order_is_ignored(records: Records, first: [Correction], second: [Correction]) -> Bool {
  proved require is_permutation(first, second)

  claim result

  proof if History.of(records) returns history {
    corrections.same_taxes_in_any_order(history, first, second)
  }

  one: Statement? = unwind(records, first) catch _ { none }
  other: Statement? = unwind(records, second) catch _ { none }
  one == other
}

// If I paid a year's corrected tax by its due date, and had none of it back, I'm charged no
// interest for that year and owe nothing for it, whatever happened in the others.
pub proof fn paid_on_time_costs_nothing(records: Records, corrections: [Correction]) {
  claim if unwind(records, corrections) returns statement {
    every i, year in statement.years {
      if year.after.refunds == 0
          and in_effect(records.payments, year.year, records.oldest_first()[i].due)
            >= year.after.tax.units {
        year.after.debt_interest == 0 and year.after.balance <= 0
      }
    }
  }

  paid_years_stay_clear(as_corrected(records, corrections), records.as_of)
}

// My rebuilt penalty never passes its cap on the tax that I paid late, or not at all. So if I paid
// on time I have none. The same goes for the "before" books, where they're worked out.
pub proof fn penalty_is_capped_on_late_tax(records: Records, corrections: [Correction]) {
  claim if unwind(records, corrections) returns statement {
    every i, year in statement.years {
      spec on_time = in_effect(records.payments, year.year, records.oldest_first()[i].due)
      is_capped(year.after.penalty.units, year.after.tax.units - on_time, records)
        and (records.posted is not none
          or is_capped(year.before.penalty.units, year.before.tax.units - on_time, records))
    }
  }

  stays_capped(as_assessed(records), records.as_of)
  stays_capped(as_corrected(records, corrections), records.as_of)
}

// A case that gives no penalty rule is only accepted if no year has a penalty on the books. So its
// schedule takes none off them, and adds none.
pub proof fn no_rule_cancels_no_penalty(records: Records, corrections: [Correction]) {
  require records.penalty is none

  claim if unwind(records, corrections) returns statement {
    every year in statement.years {
      (year.before.penalty, year.after.penalty) == (0, 0)
        and schedule.effect_on(statement.schedule, year.year, :penalty) == 0
    }
  }

  // With no rule the cap is zero, and accepted books total neither more nor less than that.
  penalty_is_capped_on_late_tax(records, corrections)
  if unwind(records, corrections) returns statement {
    prove every year in statement.years { year.after.penalty == 0 }
    prove every i, year in statement.years { year.before.penalty == 0 } by {
      prove records.assessments.has(records.oldest_first()[i])
      prove posted_total(records.entries_for(year.year), :penalty) == 0
      prove records.posted is none or year.before.cents(:penalty) == 0
    }
  }
}

// My penalty for a year only rises if that year's tax does, and only falls if it does. So neither
// an offset nor a correction to another year changes it, whatever was paid or refunded.
// A penalty that the office says it posted may be anything, so that's left out.
pub proof fn penalty_follows_its_own_tax(records: Records, corrections: [Correction]) {
  require records.posted is none

  claim if unwind(records, corrections) returns statement {
    every year in statement.years {
      (if year.after.tax <= year.before.tax { year.after.penalty <= year.before.penalty })
        and (if year.after.tax >= year.before.tax { year.after.penalty >= year.before.penalty })
    }
  }

  less_tax_less_penalty(as_corrected(records, corrections), as_assessed(records), records.as_of)
  less_tax_less_penalty(as_assessed(records), as_corrected(records, corrections), records.as_of)
}

// Whatever it posted, the same holds of my rebuilt penalty under any two lists of corrections.
pub proof fn rebuilt_penalty_follows_its_own_tax(
  records: Records,
  one: [Correction],
  other: [Correction],
) {
  claim if unwind(records, one) returns first and unwind(records, other) returns second {
    every i, year in first.years {
      if year.after.tax <= second.years[i].after.tax {
        year.after.penalty <= second.years[i].after.penalty
      }
    }
  }

  less_tax_less_penalty(as_corrected(records, one), as_corrected(records, other), records.as_of)
}

// Whatever is refunded to me, and whenever, my penalty is the same, before and after.
pub proof fn refunds_leave_penalty_alone(
  records: Records,
  other: Records,
  corrections: [Correction],
) {
  require other == Records { ..records, refunds: other.refunds }

  claim if unwind(records, corrections) returns first
      and unwind(other, corrections) returns second {
    every i, year in first.years {
      year.before.penalty == second.years[i].before.penalty
        and year.after.penalty == second.years[i].after.penalty
    }
  }

  prove other.oldest_first() == records.oldest_first()

  // The taxes are the same, so neither case can have the higher penalty.
  less_tax_less_penalty(as_assessed(records), as_assessed(other), records.as_of)
  less_tax_less_penalty(as_assessed(other), as_assessed(records), records.as_of)
  less_tax_less_penalty(
    as_corrected(records, corrections),
    as_corrected(other, corrections),
    records.as_of,
  )
  less_tax_less_penalty(
    as_corrected(other, corrections),
    as_corrected(records, corrections),
    records.as_of,
  )

  if unwind(records, corrections) returns first
      and unwind(other, corrections) returns second
      and records.posted is not none {
    prove every i, year in first.years {
      year.before.cents(:penalty) == second.years[i].before.cents(:penalty)
    }
  }
}

// What the office posted, and whether it says, changes neither my "after" figures nor my offsets.
pub proof fn posted_leaves_after_alone(
  records: Records,
  other: Records,
  corrections: [Correction],
) {
  require other == Records { ..records, posted: other.posted, offset_through: other.offset_through }

  claim if unwind(records, corrections) returns first
      and unwind(other, corrections) returns second {
    first.years.map(year => (year.year, year.after))
        == second.years.map(year => (year.year, year.after))
      and first.balance_after == second.balance_after
      and list_same_offsets(first, second)
  }

  spec replay = as_corrected(records, corrections)
  spec other_replay = as_corrected(other, corrections)
  prove other.oldest_first() == records.oldest_first()
  if unwind(records, corrections) returns first and unwind(other, corrections) returns second {
    replays_agree(replay, other_replay, records.as_of)
    end_alike(first, second, replay, other_replay)
    offsets_agree(first, second, replay, other_replay)
  }
}

// Nor does the least amount for a line, and it leaves my "before" figures alone too.
pub proof fn least_line_leaves_figures_alone(
  records: Records,
  other: Records,
  corrections: [Correction],
) {
  require other == Records { ..records, least_line: other.least_line }

  claim if unwind(records, corrections) returns first
      and unwind(other, corrections) returns second {
    first.years == second.years
      and (first.balance_before, first.balance_after)
        == (second.balance_before, second.balance_after)
      and list_same_offsets(first, second)
  }

  spec replay = as_corrected(records, corrections)
  spec other_replay = as_corrected(other, corrections)
  prove other.oldest_first() == records.oldest_first()
  if unwind(records, corrections) returns first and unwind(other, corrections) returns second {
    replays_agree(replay, other_replay, records.as_of)
    replays_agree(as_assessed(records), as_assessed(other), records.as_of)
    end_alike(first, second, replay, other_replay)
    offsets_agree(first, second, replay, other_replay)
    start_alike(first, second, records, other)
  }
}

// Whatever the least amount, my next case's entries come to the same by each date that they share.
pub proof fn least_line_leaves_entries_alone(
  records: Records,
  other: Records,
  corrections: [Correction],
  year: Year,
  item: Item,
  date: Date,
) {
  require other == Records { ..records, least_line: other.least_line }

  claim if next_records(records, corrections) returns first
      and next_records(other, corrections) returns second
      and has_entry(first.entries_for(year), item, date)
      and has_entry(second.entries_for(year), item, date) {
    posted_through(first.entries_for(year), item, date)
      == posted_through(second.entries_for(year), item, date)
  }

  // Each case's entries follow its own replay, and a replay never reads the least amount.
  spec replay = as_corrected(records, corrections)
  replays_agree(replay, as_corrected(other, corrections), date)
  if next_records(records, corrections) returns first
      and has_entry(first.entries_for(year), item, date) {
    prove records.assesses(year)
    prove any each in replay.start { each.year == year }
  }
}

// Run as it is, my next case is accepted, has nothing to post, and starts from my "after" figures.
// Only the proof of this function matters, so nothing calls it.
pub fn next_case_is_settled(records: Records, corrections: [Correction]) -> Bool {
  claim result

  following = next_records(records, corrections) catch _ { return true }
  first = unwind(records, corrections) catch _ { return false }

  spec replay = as_corrected(following, [])
  proof {
    next_is_alike(following, records, corrections)
    stays_posted(following, as_corrected(records, corrections), replay)
    next_is_sound(following, records, corrections)
  }

  second = unwind(following, []) catch _ { return false }
  proof {
    nothing_to_post(second, replay)
    end_alike(first, second, as_corrected(records, corrections), replay)
    starts_as_it_ends(second, replay)
  }

  second.schedule.is_empty()
    and second.years.map(year => (year.year, year.before))
      == first.years.map(year => (year.year, year.after))
    and second.balance_before == first.balance_after
}

// The sums are in cents, and `late` is negative for a year that was overpaid.
spec fn is_capped(penalty: Int, late: Int, records: Records) -> Bool {
  0 <= penalty * money.hundred_percent <= max(late, 0) * (records.penalty?.cap else 0).units
}

spec fn list_same_offsets(one: Statement, other: Statement) -> Bool {
  every date: Date {
    every year in one.years {
      every is_debt: Bool {
        listed(one.overlaps, date, year.year, is_debt)
          == listed(other.overlaps, date, year.year, is_debt)
      }
    }
  }
}

spec fn is_suspended_after(records: Records, year: Year, eve: Date, last: Date) -> Bool {
  every date: Date {
    if eve < date <= last { is_suspended(records.suspensions, year, date) }
  }
}

spec fn have_same_interest(one: Standing, other: Standing) -> Bool {
  one.debt_parts == other.debt_parts and one.credit_parts == other.credit_parts
}

spec fn show_same_interest(one: Figures, other: Figures) -> Bool {
  one.debt_interest == other.debt_interest and one.credit_interest == other.credit_interest
}
