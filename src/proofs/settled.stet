part of harm

// The replay's own records have entries that follow it.
spec fn is_posted(replay: Replay) -> Bool {
  every at, year in replay.start {
    follow(replay.records.entries_for(year.year), replay, at)
      and year.due <= replay.records.as_of
      and every item: Item { year.cents(item) == 0 }
  }
}

spec fn corrected(one: Assessment, corrections: [Correction]) -> (Year, Date, Int) {
  (one.year, one.due, corrected_cents(one, corrections))
}

proof fn next_is_alike(following: Records, records: Records, corrections: [Correction]) {
  require records.has_valid_years() and carries_over(following, records, corrections)

  claim are_alike(as_corrected(records, corrections), as_corrected(following, []))

  spec was = records.oldest_first().map(one => corrected(one, corrections))
  spec now = following.oldest_first().map(one => corrected(one, []))
  spec all = records.assessments.map(one => corrected(one, corrections))
  prove following.assessments.map(one => corrected(one, [])) == all

  // Both lists are `all` in order of year, and no year is there twice.
  permutation_sorted(now, was, (a, b) => a.0 < b.0)
}

proof fn stays_posted(following: Records, first: Replay, second: Replay) {
  require are_alike(first, second) and second.records == following
  require every at, year in first.start {
    follow(following.entries_for(year.year), first, at)
      and year.due <= following.as_of
      and (year.penalty, year.debt_parts, year.credit_parts) == (0, 0, 0)
  }

  claim is_posted(second)
  claim limit.replay_fits(first) == limit.replay_fits(second)
  claim limit.balances_and_offsets_fit(first) == limit.balances_and_offsets_fit(second)

  // A replay never reads what was posted, so the two agree on every day.
  prove every date: Date { first.on(date) == second.on(date) } by {
    replays_agree(first, second, date)
  }

  prove every date: Date {
    every at in 0..first.start.size { first.offset_on(date, at) == second.offset_on(date, at) }
  }
}

proof fn next_is_sound(following: Records, records: Records, corrections: [Correction]) {
  spec replay = as_corrected(following, [])

  require records.is_valid()
    and limit.payments_fit(records)
    and carries_over(following, records, corrections)
  require following.posted is some(entries)
    and every entry in entries { records.assesses(entry.year) }
  require is_posted(replay) and limit.replay_fits(replay) and limit.balances_and_offsets_fit(replay)

  claim following.is_valid() and are_acceptable(following, []) and limit.case_fits(following, [])

  prove every year: Year { following.assesses(year) == records.assesses(year) }
  prove following.has_valid_years()
  prove following.has_valid_rates()
  prove limit.payments_fit(following)
  prove every at in 0..replay.start.size {
    every item: Item {
      spec cents = posted_total(following.entries_for(replay.start[at].year), item)
      cents == replay.on(following.as_of)[at].cents(item)
        and cents >= 0
        and limit.stretches_fit(replay, at, item)
        and limit.runs_fit(replay, at, item)
    }
  } by {
    total_is_posted(replay, at, item)
    posted_stretches_fit(replay, at, item)
    posted_runs_fit(replay, at, item)
  }

  prove every i, one in following.oldest_first() {
    are_valid_for(following.entries_for(one.year), one.due, following.as_of)
  } by {
    prove (replay.start[i].year, replay.start[i].due) == (one.year, one.due)
  }

  stays_capped(replay, following.as_of)
  prove every i, one in following.oldest_first() {
    following.penalty is not none or posted_total(following.entries_for(one.year), :penalty) == 0
  } by {
    total_is_posted(replay, i, :penalty)
  }

  prove following.has_rule_for_penalties()
  prove following.has_valid_entries()
  spec years = replay.on(following.as_of)
  prove every at, year in years { limit.posted_balance(replay, at) == year.balance() } by {
    total_is_posted(replay, at, :debt_interest)
    total_is_posted(replay, at, :credit_interest)
    total_is_posted(replay, at, :penalty)
  }

  prove range_list(0, years.size).sum(at => limit.posted_balance(replay, at))
    == years.sum(year => year.balance())
  prove limit.posted_books_fit(replay)
}

// On the due date and at each entry, what's been posted is the replay's total.
proof fn edge_is_posted(replay: Replay, at: Int, item: Item, date: Date) {
  require is_posted(replay) and 0 <= at < replay.start.size

  spec entries = replay.records.entries_for(replay.start[at].year)

  require date == replay.start[at].due or has_entry(entries, item, date)

  claim posted_through(entries, item, date) == replay.on(date)[at].cents(item)
  claim 0 <= posted_through(entries, item, date) <= money.max_amount.units

  if date == replay.start[at].due { rules.waits_until_due(replay, at, date) }
}

proof fn total_is_posted(replay: Replay, at: Int, item: Item) {
  require is_posted(replay) and 0 <= at < replay.start.size

  spec entries = replay.records.entries_for(replay.start[at].year)
  claim posted_total(entries, item) == replay.on(replay.records.as_of)[at].cents(item)
  claim 0 <= posted_total(entries, item) <= money.max_amount.units

  edge_is_posted(replay, at, item, replay.records.as_of)
}

proof fn run_is_posted(replay: Replay, at: Int, item: Item, from: Date, through: Date) {
  require is_posted(replay) and 0 <= at < replay.start.size

  spec entries = replay.records.entries_for(replay.start[at].year)

  require is_run(entries, item, replay.start[at].due, from, through)
    and through <= replay.records.as_of

  claim posted_for_days(entries, item, replay.start[at].due, from, through)
    == replay.accrued(at, item, from, through)
  claim limit.fits(posted_for_days(entries, item, replay.start[at].due, from, through))

  edge_is_posted(replay, at, item, through)
  edge_is_posted(replay, at, item, day_before(from))
}

proof fn posted_stretches_fit(replay: Replay, at: Int, item: Item) {
  require is_posted(replay) and 0 <= at < replay.start.size

  claim limit.stretches_fit(replay, at, item)

  spec entries = replay.records.entries_for(replay.start[at].year)
  total_is_posted(replay, at, item)
  prove every through: Date {
    every from: Date {
      if is_stretch(entries, item, replay.start[at].due, from, through)
          and through <= replay.records.as_of {
        posted_for_days(entries, item, replay.start[at].due, from, through)
            == replay.accrued(at, item, from, through)
          and limit.fits(posted_for_days(entries, item, replay.start[at].due, from, through))
      }
    }
  } by {
    run_is_posted(replay, at, item, from, through)
  }
}

proof fn posted_runs_fit(replay: Replay, at: Int, item: Item) {
  require is_posted(replay) and 0 <= at < replay.start.size

  claim limit.runs_fit(replay, at, item)

  spec entries = replay.records.entries_for(replay.start[at].year)
  prove every through: Date {
    every from: Date {
      if is_run(entries, item, replay.start[at].due, from, through)
          and through <= replay.records.as_of {
        posted_for_days(entries, item, replay.start[at].due, from, through)
            == replay.accrued(at, item, from, through)
          and limit.fits(posted_for_days(entries, item, replay.start[at].due, from, through))
      }
    }
  } by {
    run_is_posted(replay, at, item, from, through)
  }
}

proof fn nothing_to_post(statement: Statement, replay: Replay) {
  require is_posted(replay) and statement.has_posted_lines_of(replay)

  claim statement.schedule.is_empty()

  if statement.schedule.first() is some(line) {
    spec entries = replay.records.entries_for(line.year)
    prove every at, year in replay.start {
      if year.year == line.year
          and is_run(entries, line.item, year.due, line.from, line.through)
          and line.through <= replay.records.as_of {
        line.was.units == replay.accrued(at, line.item, line.from, line.through)
      }
    } by {
      run_is_posted(replay, at, line.item, line.from, line.through)
    }
  }
}

proof fn starts_as_it_ends(statement: Statement, replay: Replay) {
  require is_posted(replay) and statement.as_of == replay.records.as_of
  require statement.starts_from_posted(replay.records)
    and statement.ends_at(replay)
    and statement.has_totals()
  require every i, year in statement.years {
    year.year == replay.start[i].year and year.before.tax == year.after.tax
  }

  claim every year in statement.years { year.before == year.after }
  claim statement.balance_before == statement.balance_after

  prove every i, year in statement.years { year.before == year.after } by {
    total_is_posted(replay, i, :debt_interest)
    total_is_posted(replay, i, :credit_interest)
    total_is_posted(replay, i, :penalty)
  }
}
