// The checks that refuse an office's records. Payments and refunds are checked by `check_and_add`.
part of history

fn check_assessments(records: Records) fails Problem {
  claim succeeds
    == (records.assessments.all_distinct(each => each.year)
      and records.assessments.all(each => each.due <= records.as_of))

  assessments = records.assessments.sorted_by(each => each.year)
  for at, one in assessments {
    invariant assessments[..at].all_distinct(each => each.year)
    invariant assessments[..at].all(each => each.due <= records.as_of)

    if at > 0 and assessments[at - 1].year == one.year { fail :assessed_twice(one.year) }
    if one.due > records.as_of { fail :not_yet_due(one.year) }
  }
}

fn check_suspensions(records: Records) fails Problem {
  claim succeeds == records.suspensions.all(each => if each.year is some(year) {
    records.assesses(year)
  } else {
    true
  })

  assessed = assessed_years(records)
  for suspension in records.suspensions {
    if suspension.year is some(year) and not assessed.has(year) { fail :not_assessed(year) }
  }
}

// A fault is found by its year and date, so the entries' order doesn't even change a refusal.
fn check_entries(records: Records, years: [TaxYear]) fails Problem {
  proved require are_years_of(years, records)
  proved require every year in years { year.posted.entries == records.entries_for(year.year) }

  claim succeeds == records.has_valid_entries()

  entries = records.posted else return
  if records.offset_through is not none { fail :posted_with_offset_through }

  assessed = assessed_years(records)
  strays = entries.filter(entry => not assessed.has(entry.year))
  if strays.map(entry => entry.year).min() is some(year) { fail :not_assessed(year) }

  for year in years { check_entries_of(year, records.as_of) }
  prove every each in records.oldest_first() {
    are_valid_for(records.entries_for(each.year), each.due, records.as_of)
  }

  // With no rule, none of a posted penalty would be rebuilt, and the schedule would cancel it all.
  if records.penalty is none
      and years.first_where(year => year.posted.total(:penalty) > 0) is some(year) {
    fail :no_penalty_rule(year.year)
  }

  prove every i, each in records.oldest_first() {
    years[i].posted.total(:penalty) == posted_total(records.entries_for(each.year), :penalty)
  }

  prove records.has_rule_for_penalties()
}

fn check_entries_of(year: TaxYear, as_of: Date) fails Problem {
  claim succeeds == are_valid_for(year.posted.entries, year.due, as_of)

  // An early entry is compared along with the days after the due date, so there have to be some.
  dates = year.posted.entries.map(entry => entry.through)
  if year.due >= as_of and dates.min() is some(date) and date <= year.due {
    fail :posted_too_early(year.year, date)
  }

  if dates.max() is some(date) and date > as_of { fail :posted_too_late(year.year, date) }
  for item in Item.all {
    if year.posted.total(item) < 0 { fail :negative_total(year.year, item) }
  }
}

// `rates` are those of the records, in order of date.
fn check_rates(records: Records, rates: [RateChange], first_due: Date) fails Problem {
  proved require is_first_due(first_due, records)
  proved require is_permutation(rates, records.rates)
  proved require every j in 0..rates.size {
    every i in 0..j { rates[i].from <= rates[j].from }
  }

  claim succeeds == records.has_valid_rates()
  claim if succeeds { is_rate_table(rates, records, first_due) }

  proof permutation_distinct(rates, records.rates, change => change.from)
  for i in 1..rates.size {
    if rates[i - 1].from == rates[i].from { fail :two_rates(rates[i].from) }
  }

  is_covered = rates.first() is some(first) and time.days_between(first_due, first.from) <= 1
  if first_due < records.as_of and not is_covered { fail :no_rate_after(first_due) }
}

fn assessed_years(records: Records) -> Set<Year> {
  claim every year: Year { result.has(year) == records.assesses(year) }

  Set.of(records.assessments.map(each => each.year))
}
