// Compares the library with a slow, plain model of the rules, which uses none of its logic.
import time { Date, Year }
import ./corrections { Correction }
import ./money { Money, Percent }
import ./next { next_records }
import ./records { Assessment, Item, Payment, PostedEntry, Records }
import ./samples { Length, random_case, random_least, with_random_entries }
import ./schedule { Action }
import ./unwind { Figures, Statement }

// One year on one day, in cents.
data Entry { date: Date, year: Int, offset: Int, debt: Int, credit: Int, penalty: Int }

// Exact interest is kept in cents × 10^6 × 365 × 366.
data Tally {
  assessment: Assessment,
  tax: Int,
  penalty: Int = 0,
  exact_debt: i128 = 0,
  exact_credit: i128 = 0,
}

fn nearest_cent(exact: i128) -> Int {
  Int(exact.div_round(1_000_000 * 365 * 366, :half_up) else panic("the divisor isn't 0"))
}

fn paid_before(payments: [Payment], year: Int, date: Date) -> Int {
  payments.filter(one => one.year == year and one.effective < date).sum(one => one.amount.units)
}

fn Tally.net_paid(self, records: Records, date: Date) -> Int {
  year = @assessment.year
  paid_before(records.payments, year, date) - paid_before(records.refunds, year, date)
}

fn Tally.balance(self, records: Records, date: Date) -> Int {
  if date <= @assessment.due { return 0 }
  @tax
    + @penalty
    + nearest_cent(@exact_debt)
    - nearest_cent(@exact_credit)
    - @net_paid(records, date)
}

fn Tally.is_suspended(self, records: Records, date: Date) -> Bool {
  records.suspensions.any(one => {
    one.from <= date
      and date <= one.through
      and (one.year else @assessment.year) == @assessment.year
  })
}

// Pairs each debt with each credit in turn, and returns what's left of every balance.
fn after_offsets(balances: [Int], suspended: [Bool]) -> List<Int> {
  var left = copy balances
  order = List.filled_by(balances.size, i => i).sorted_by(i => suspended[i])
  for debt in order {
    for credit in order {
      if left[debt] <= 0 or left[credit] >= 0 { continue }
      both = min(left[debt], -left[credit])
      left[debt] -= both
      left[credit] += both
    }
  }

  left
}

fn Tally.late_tax(self, records: Records) -> Int {
  on_time = records.payments.filter(one => {
    one.year == @assessment.year and one.effective <= @assessment.due
  })

  max(@tax - on_time.sum(one => one.amount.units), 0)
}

fn Tally.penalty_on(self, records: Records, date: Date) -> Int {
  rule = records.penalty else return 0
  var months = 0
  while @assessment.due.plus_months(months)?.plus_days(1) is some(start) and start <= date {
    months += 1
    if start != date { continue }
    unpaid = max(@tax - paid_before(records.payments, @assessment.year, date), 0)
    month = unpaid.mul_div(rule.monthly.units, 1_000_000, :half_up) else panic("small")
    return min(month, @late_tax(records) * rule.cap.units / 1_000_000 - @penalty)
  }

  0
}

fn model(records: Records, take tallies: List<Tally>, offset_through: Date?) -> List<Entry> {
  var entries = List<Entry>()
  first_due = tallies.map(tally => tally.assessment.due).min() else return entries
  for date in first_due.through(records.as_of)[1..] {
    balances = tallies.map(tally => tally.balance(records, date))
    suspended = tallies.map(tally => tally.is_suspended(records, date))
    is_offsetting = offset_through is some(last) and date <= last
    left = if is_offsetting { after_offsets(balances, suspended) } else { balances }
    (on_debt, on_credit) = rate_on(records, date)
    days = if Date.of(date.year, 2, 29) is none { 365 } else { 366 }

    for i in 0..tallies.size {
      var tally = tallies[i]
      tally.penalty += tally.penalty_on(records, date)
      if not suspended[i] {
        tally.exact_debt += i128(max(left[i], 0)) * on_debt.units * 365 * 366 / days
        tally.exact_credit += i128(max(-left[i], 0)) * on_credit.units * 365 * 366 / days
      }

      entries.push(Entry {
        date,
        year: tally.assessment.year,
        offset: balances[i] - left[i],
        debt: nearest_cent(tally.exact_debt) - nearest_cent(tallies[i].exact_debt),
        credit: nearest_cent(tally.exact_credit) - nearest_cent(tallies[i].exact_credit),
        penalty: tally.penalty - tallies[i].penalty,
      })

      tallies[i] = tally
    }
  }

  entries
}

fn Entry.cents(self, item: Item) -> Int {
  match item {
    :debt_interest => @debt
    :credit_interest => @credit
    :penalty => @penalty
  }
}

fn figures(records: Records, tally: Tally, entries: [Entry]) -> Figures {
  year = tally.assessment.year
  own = entries.filter(entry => entry.year == year)
  tax = Money.units(tally.tax)
  penalty = Money.units(own.sum(entry => entry.penalty))
  debt_interest = Money.units(own.sum(entry => entry.debt))
  credit_interest = Money.units(own.sum(entry => entry.credit))
  payments = records.payments.filter(one => one.year == year).sum(one => one.amount)
  refunds = records.refunds.filter(one => one.year == year).sum(one => one.amount)
  balance = tax + penalty + debt_interest - credit_interest - payments + refunds
  Figures { tax, penalty, debt_interest, credit_interest, payments, refunds, balance }
}

fn Statement.offset_on(self, date: Date, year: Int) -> Money {
  @overlaps.filter(one => one.from <= date <= one.through).sum(one => {
    one.debts.filter(share => share.year == year).sum(share => share.amount)
      - one.credits.filter(share => share.year == year).sum(share => share.amount)
  })
}

fn tallies_of(records: Records, corrections: [Correction]) -> List<Tally> {
  records.assessments.sorted_by(one => one.year).map(assessment => {
    own = corrections.filter(one => one.year == assessment.year)
    Tally { assessment, tax: assessment.tax.units + own.sum(one => one.change.units) }
  })
}

test "the whole statement matches the model" (seed: u64) {
  set_time_limit(120s)
  (records, corrections) = random_case(seed, each(Length.all))
  statement = unwind.unwind(records, corrections)

  (assessed, corrected) = (tallies_of(records, []), tallies_of(records, corrections))
  before = model(records, assessed, records.offset_through)
  after = model(records, corrected, records.as_of)

  expect statement.years.map(year => year.year) == assessed.map(tally => tally.assessment.year)
  expect statement.years.map(year => year.before)
    == assessed.map(one => figures(records, one, before))
  expect statement.years.map(year => year.after)
    == corrected.map(one => figures(records, one, after))
  expect statement.balance_before == statement.years.sum(year => year.before.balance)
  expect statement.balance_after == statement.years.sum(year => year.after.balance)

  for entry in after {
    expect statement.offset_on(entry.date, entry.year).units == entry.offset
  }

  var posted = statement.balance_before + corrections.sum(one => one.change)
  for line in statement.schedule {
    (was, now) = (line_total(before, line), line_total(after, line))
    expect (line.was, line.now, line.amount) == (was, now, (now - was).abs())
    expect line.amount > 0
    posted += if line.action == :charge { line.amount } else { -line.amount }
  }

  expect posted == statement.balance_after
  expect statement.schedule.map(line => (line.from, line.year)).is_sorted()
  expect statement.schedule.map(line => (line.from, line.through, line.year, line.item))
    == changed_periods(records, assessed, before, after)
}

fn rate_on(records: Records, date: Date) -> (Percent, Percent) {
  begun = records.rates.filter(rate => rate.from <= date)
  rate = begun.max_by(rate => rate.from) else panic("every day has a rate")
  (rate.on_debt, rate.on_credit)
}

// What a year's days have in common if they're on one line of the schedule.
fn Tally.terms(self, records: Records, date: Date) -> (Int, (Percent, Percent), Bool, Int) {
  entries = records.payments + records.refunds
  earlier = entries.count(one => one.year == @assessment.year and one.effective < date)
  (date.year, rate_on(records, date), @is_suspended(records, date), earlier)
}

// The dates, year and item of each line that the schedule should have.
fn changed_periods(
  records: Records,
  tallies: [Tally],
  before: [Entry],
  after: [Entry],
) -> List<(Date, Date, Year, Item)> {
  var lines = List<(Date, Date, Year, Item)>()
  for tally in tallies {
    (year, due) = (tally.assessment.year, tally.assessment.due)
    days = List
      .filled_by(before.size, i => i)
      .filter(i => before[i].year == year and before[i].date > due)
    for period in days.chunks_by(i => tally.terms(records, before[i].date)) {
      for item in Item.all {
        if period.sum(i => after[i].cents(item) - before[i].cents(item)) == 0 { continue }
        lines.push((before[period[0]].date, before[period[period.size - 1]].date, year, item))
      }
    }
  }

  lines.sorted_by(line => line.0)
}

fn line_total(entries: [Entry], line: schedule.Line) -> Money {
  own = entries.filter(entry => entry.year == line.year and line.from <= entry.date <= line.through)
  Money.units(own.sum(entry => entry.cents(line.item)))
}

// The office's entry, as if all of it had been added on its last day.
fn as_entry(posted: PostedEntry) -> Entry {
  cents = Item.all.map(item => if item == posted.item { posted.amount.units } else { 0 })
  Entry {
    date: posted.through,
    year: posted.year,
    offset: 0,
    debt: cents[0],
    credit: cents[1],
    penalty: cents[2],
  }
}

data Stretch { from: Date, through: Date, year: Year, item: Item, was: Money, now: Money }

// Every stretch of every year and item, found a day at a time.
fn all_stretches(records: Records, tallies: [Tally], after: [Entry]) -> List<Stretch> {
  var found = List<Stretch>()
  for tally in tallies {
    year = tally.assessment.year
    days = after.filter(day => day.year == year and day.date > tally.assessment.due)
    terms = days.map(day => tally.terms(records, day.date))
    for item in Item.all {
      own = (records.posted else []).filter(one => one.year == year and one.item == item)
      var first = 0
      for i, day in days {
        is_break = i + 1 == days.size or terms[i] != terms[i + 1]
        if own.any(one => one.through == day.date)
            or (is_break and own.all(one => one.through < day.date)) {
          early = own.filter(one => first == 0 and one.through <= tally.assessment.due)
          was = (early + own.filter(one => one.through == day.date)).sum(one => one.amount)
          now = Money.units(days[first..=i].sum(one => one.cents(item)))
          found.push(Stretch { from: days[first].date, through: day.date, year, item, was, now })
          first = i + 1
        }
      }
    }
  }

  found
}

test "a statement that starts from posted entries matches the model" (seed: u64) {
  set_time_limit(120s)
  (drawn, corrections) = random_case(seed, each(Length.all))
  records = with_random_entries(drawn, seed)
  statement = unwind.unwind(records, corrections)

  (assessed, corrected) = (tallies_of(records, []), tallies_of(records, corrections))
  before = (records.posted else []).map(one => as_entry(one))
  after = model(records, corrected, records.as_of)
  expect statement.years.map(year => year.before)
    == assessed.map(one => figures(records, one, before))
  expect statement.years.map(year => year.after)
    == corrected.map(one => figures(records, one, after))
  expect statement.balance_before == statement.years.sum(year => year.before.balance)
  expect statement.balance_after == statement.years.sum(year => year.after.balance)

  changed = all_stretches(records, corrected, after).filter(one => one.was != one.now)
  expect statement.schedule == as_schedule(changed)
}

fn as_schedule(listed: [Stretch]) -> List<schedule.Line> {
  listed.sorted_by(one => (one.from, one.year, Int(one.item))).map(one => {
    Stretch { from, through, year, item, was, now } = one
    action: Action = match (item, now > was) {
      (:credit_interest, true) => :pay
      (:credit_interest, false) | (_, true) => :charge
      (_, false) => :cancel
    }

    schedule.Line { from, through, year, item, was, now, action, amount: (now - was).abs() }
  })
}

// A stretch goes into the line before it if that's too small, and else begins one if it changed.
fn joined(all: [Stretch], least: Money) -> List<Stretch> {
  var listed = List<Stretch>()
  for one in all {
    if edit listed.last() is some(line)
        and (line.year, line.item) == (one.year, one.item)
        and (line.now - line.was).abs() < least {
      line.through = one.through
      line.was += one.was
      line.now += one.now
    } else if one.was != one.now {
      listed.push(one)
    }
  }

  listed.filter(line => line.was != line.now)
}

test "joined lines match the model, with or without posted" (seed: u64) {
  set_time_limit(120s)
  (drawn, corrections) = random_case(seed, each(Length.all))
  records = if each(false, true) { with_random_entries(drawn, seed) } else { drawn }
  least = random_least(unwind.unwind(records, corrections), seed)

  (assessed, corrected) = (tallies_of(records, []), tallies_of(records, corrections))
  var all = all_stretches(records, corrected, model(records, corrected, records.as_of))
  if records.posted is none {
    before = all_stretches(records, assessed, model(records, assessed, records.offset_through))
    for i in 0..all.size { all[i].was = before[i].now }
  }

  expect unwind.unwind(Records { ..records, least_line: least }, corrections).schedule
    == as_schedule(joined(all, least))
}

test "the next case matches the model" (seed: u64) {
  set_time_limit(120s)
  (drawn, corrections) = random_case(seed, each(Length.all))
  records = if each(false, true) { with_random_entries(drawn, seed) } else { drawn }

  corrected = tallies_of(records, corrections)
  posted = all_stretches(records, corrected, model(records, corrected, records.as_of))
    .sorted_by(one => (one.through, one.year, Int(one.item)))
    .map(one => PostedEntry {
      year: one.year,
      item: one.item,
      through: one.through,
      amount: one.now,
    })

  assessments = records.assessments.map(one => {
    own = corrections.filter(correction => correction.year == one.year)
    Assessment { ..one, tax: one.tax + own.sum(correction => correction.change) }
  })

  expect next_records(records, corrections)
    == Records { ..records, assessments, offset_through: none, posted }
}

// A change to the random cases could otherwise leave these untried, with every test still passing.
test "the long cases have slow caps, and offsets and suspensions that outlast a year" {
  var slow_caps = 0, long_offsets = 0, long_suspensions = 0, second_runs = 0
  for seed in 0..40 {
    (records, corrections) = random_case(u64(seed), :years)
    statement = unwind.unwind(records, corrections)
    if statement.overlaps.any(one => one.through.year > one.from.year + 1) { long_offsets += 1 }
    if records.suspensions.any(one => one.through.year > one.from.year) { long_suspensions += 1 }
    if records.offset_through is not none and statement.overlaps.size > 0 { second_runs += 1 }

    rule = records.penalty else panic("a long case has a rule")
    is_capped = any i, tally in tallies_of(records, corrections) {
      late = tally.late_tax(records)
      late > 0 and statement.years[i].after.penalty.units == late * rule.cap.units / 1_000_000
    }

    if is_capped and rule.cap.units > 24 * rule.monthly.units { slow_caps += 1 }
  }

  expect [slow_caps, long_offsets, long_suspensions, second_runs].all(cases => cases >= 5)
}
