// What must never happen to a taxpayer, tried on random records.
import random
import ./corrections { Correction }
import ./next { next_records }
import ./records { Assessment, Item, Payment, Problem, Records, Suspension }
import ./samples { Length, date, random_case, random_least, shuffled, with_random_entries }
import ./unwind { Statement, unwind }

test "the order of entry changes nothing, in any list" (seed: u64) {
  (records, corrections) = random_case(seed, each(Length.all))
  var rng = random.new(seed)
  expect unwind(shuffled(records, edit rng), corrections.reversed()) == unwind(records, corrections)
}

test "nor does the order of what was posted" (seed: u64) {
  (drawn, corrections) = random_case(seed, each(Length.all))
  records = with_random_entries(drawn, seed)
  var rng = random.new(seed)
  expect unwind(shuffled(records, edit rng), corrections.reversed()) == unwind(records, corrections)
}

test "what the office posted changes neither the corrected figures nor the offsets" (seed: u64) {
  (records, corrections) = random_case(seed, each(Length.all))
  plain = unwind(records, corrections)
  posted = unwind(with_random_entries(records, seed), corrections)
  expect posted.years.map(year => year.after) == plain.years.map(year => year.after)
  expect (posted.overlaps, posted.balance_after) == (plain.overlaps, plain.balance_after)
}

test "whatever the dates of the entries, the schedule takes the books to my balance" (seed: u64) {
  (drawn, corrections) = random_case(seed, each(Length.all))
  records = with_random_entries(drawn, seed)
  statement = unwind(records, corrections)
  expect statement.balance_after
    == statement.balance_before
      + corrections.sum(one => one.change)
      + statement.schedule.sum(line => if line.action == :charge {
        line.amount
      } else {
        -line.amount
      })

  for year in statement.years {
    rebuilt = [year.after.debt_interest, year.after.credit_interest, year.after.penalty]
    for item in Item.all {
      entries = (records.posted else []).filter(one => (one.year, one.item) == (year.year, item))
      own = statement.schedule.filter(line => (line.year, line.item) == (year.year, item))
      expect entries.sum(one => one.amount) + own.sum(line => line.now - line.was)
        == rebuilt[Int(item)]
    }
  }
}

test "with no penalty rule, the oldest year that has a penalty on the books is named" (seed: u64) {
  (drawn, corrections) = random_case(seed, each(Length.all))
  records = Records { ..with_random_entries(drawn, seed), penalty: none }
  penalties = (records.posted else []).filter(one => one.item == :penalty)
  penalized = penalties.map(one => one.year).filter(year => {
    penalties.filter(one => one.year == year).sum(one => one.amount) > 0
  })

  if penalized.min() is some(oldest) {
    expect unwind(records, corrections) fails Problem.no_penalty_rule(oldest)
    expect next_records(records, corrections) fails Problem.no_penalty_rule(oldest)
  } else {
    expect unwind(records, corrections).years.all(year => year.before.penalty == year.after.penalty)
    expect next_records(records, corrections).penalty is none
  }
}

test "cutting a tax never leaves the taxpayer worse off" (seed: u64) {
  (records, _) = random_case(seed, each(Length.all))
  uncut = unwind(records, []).balance_after
  for assessment in records.assessments {
    cut = Correction { year: assessment.year, change: -assessment.tax.div(3, :down) }
    expect unwind(records, [cut]).balance_after <= uncut
  }
}

test "someone who paid the right tax on time ends up owing nothing" (seed: u64) {
  (records, corrections) = random_case(seed, each(Length.all))
  payments = records.assessments.map(one => {
    change = corrections.filter(each => each.year == one.year).sum(each => each.change)
    Payment { year: one.year, effective: one.due, amount: one.tax + change }
  })

  statement = unwind(Records { ..records, payments, refunds: [] }, corrections)
  expect statement.years.all(year => year.after.balance == 0 and year.after.penalty == 0)
}

// The office refunds every credit on its books, interest and all, and two months pass.
fn after_refunds(records: Records) -> Records {
  refunds = unwind(records, []).years.map(year => {
    Payment { year: year.year, effective: records.as_of, amount: max(-year.before.balance, 0) }
  })

  as_of = records.as_of.plus_months(2) else panic("that's a date")
  Records { ..records, as_of, refunds: records.refunds + refunds }
}

test "a year's penalty is what it would be if it were the only year" (seed: u64) {
  (drawn, corrections) = random_case(seed, each(Length.all))
  records = after_refunds(drawn)
  for year in unwind(records, corrections).years {
    alone = Records {
      ..records,
      assessments: records.assessments.filter(one => one.year == year.year),
      payments: records.payments.filter(one => one.year == year.year),
      refunds: records.refunds.filter(one => one.year == year.year),
      suspensions: records.suspensions.filter(one => (one.year else year.year) == year.year),
    }

    own = unwind(alone, corrections.filter(one => one.year == year.year)).years[0]
    expect (year.before.penalty, year.after.penalty) == (own.before.penalty, own.after.penalty)
  }
}

test "a suspension of every day leaves no interest to cancel, charge or pay" (seed: u64) {
  (records, corrections) = random_case(seed, each(Length.all))
  always = Suspension { from: date("1990-01-01"), through: records.as_of }
  statement =
    unwind(Records { ..records, suspensions: records.suspensions + [always] }, corrections)
  expect statement.years.all(
    year => year.after.debt_interest == 0 and year.after.credit_interest == 0
  )
  expect statement.schedule.all(line => line.item == :penalty)
}

// The records for a later run, made by hand with `offset_through`.
fn after_posting(records: Records, statement: Statement) -> Records {
  assessments = records.assessments.map(one => {
    year = statement.years.first_where(year => year.year == one.year) else panic("it's listed")
    Assessment { ..one, tax: year.after.tax }
  })

  Records { ..records, assessments, offset_through: statement.as_of }
}

test "a second run starts where the first ended, and grants nothing twice" (seed: u64) {
  (records, corrections) = random_case(seed, each(Length.all))
  first = unwind(records, corrections)
  second = unwind(after_posting(records, first), [])
  expect second.balance_before == first.balance_after
  expect second.schedule.is_empty()
}

test "corrections posted in two runs, either way round, come to the same as in one" (seed: u64) {
  (records, corrections) = random_case(seed, each(Length.all))
  parity = each(0, 1)
  first = unwind(records, corrections.filter(one => one.year % 2 == parity))
  second = unwind(after_posting(records, first), corrections.filter(one => one.year % 2 != parity))
  expect second.years.map(year => year.before) == first.years.map(year => year.after)
  expect second.years.map(year => year.after)
    == unwind(records, corrections).years.map(year => year.after)
}

test "the next case has nothing to post, and is its own next case" (seed: u64) {
  (drawn, corrections) = random_case(seed, each(Length.all))
  records = if each(false, true) { with_random_entries(drawn, seed) } else { drawn }
  next = next_records(records, corrections)
  (first, second) = (unwind(records, corrections), unwind(next, []))
  expect second.schedule.is_empty()
  expect second.years.map(year => year.before) == first.years.map(year => year.after)
  expect second.balance_before == first.balance_after
  expect next_records(next, []) == next
}

test "corrections posted through the next case come to the same as in one run" (seed: u64) {
  (drawn, corrections) = random_case(seed, each(Length.all))
  records = with_random_entries(drawn, seed)
  next = next_records(records, corrections.filter(one => one.year % 2 == 0))
  expect next_records(next, corrections.filter(one => one.year % 2 != 0))
    == next_records(records, corrections)
}

// A random case, with or without `posted`, and the same with a least amount.
fn with_and_without_least(seed: u64) -> (Records, Records, List<Correction>) {
  (drawn, corrections) = random_case(seed, each(Length.all))
  plain = if each(false, true) { with_random_entries(drawn, seed) } else { drawn }
  least_line = random_least(unwind(plain, corrections), seed)
  (Records { ..plain, least_line }, plain, corrections)
}

test "the least amount changes nothing but the schedule, and 0 not even that" (seed: u64) {
  (records, plain, corrections) = with_and_without_least(seed)
  statement = unwind(plain, corrections)
  expect Statement { ..unwind(records, corrections), schedule: statement.schedule } == statement
  expect unwind(Records { ..plain, least_line: 0 }, corrections) == statement
  expect next_records(records, corrections)
    == Records { ..next_records(plain, corrections), least_line: records.least_line }
}

test "joined lines add up and share no day, and only the last can be too small" (seed: u64) {
  (records, plain, corrections) = with_and_without_least(seed)
  (joined, separate) = (unwind(records, corrections), unwind(plain, corrections))
  for year in joined.years {
    for item in Item.all {
      own = joined.schedule.filter(line => (line.year, line.item) == (year.year, item))
      parts = separate.schedule.filter(line => (line.year, line.item) == (year.year, item))
      expect own.sum(line => line.now - line.was) == parts.sum(line => line.now - line.was)
      for i in 1..own.size {
        expect own[i - 1].through < own[i].from and own[i - 1].amount >= (records.least_line else 0)
      }
    }
  }
}
