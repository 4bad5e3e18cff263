// What it means to stay within the limit of 10^15, which is called fitting. These are for claims,
// and nothing here runs. The code tests the limit in money.stet. All sums are in cents.
import time { Date }
import ./corrections { Correction }
import ./money { max_amount }
import ./overlaps { Overlap, Share }
import ./posted { is_run, is_stretch, posted_for_days, posted_total }
import ./records { Item, Records, total_for }
import ./rules { Replay, Standing, as_assessed, as_corrected }
import ./unwind { Figures, Statement }

pub spec fn fits(cents: Int) -> Bool { -max_amount.units <= cents <= max_amount.units }

// No total passes the limit, on any day. Such a case is never refused as too large.
pub spec fn case_fits(records: Records, corrections: [Correction]) -> Bool {
  payments_fit(records) and comparison_fits(as_corrected(records, corrections))
}

// The corrected replay fits, and so does whatever it's compared with.
pub spec fn comparison_fits(corrected: Replay) -> Bool {
  replay_fits(corrected)
    and if corrected.records.posted is none {
      replay_fits(as_assessed(corrected.records))
    } else {
      balances_and_offsets_fit(corrected) and posted_books_fit(corrected)
    }
}

// Each year's payments fit, and so do its refunds.
pub spec fn payments_fit(records: Records) -> Bool {
  every each in records.assessments {
    total_for(records.payments, each.year) <= max_amount.units
      and total_for(records.refunds, each.year) <= max_amount.units
  }
}

// Each year's totals fit on every day, and the balance of all the years does on the last.
pub spec fn replay_fits(replay: Replay) -> Bool {
  as_of = replay.records.as_of
  days_fit(replay, as_of) and fits(replay.on(as_of).sum(year => year.balance()))
}

pub spec fn days_fit(replay: Replay, last: Date) -> Bool {
  every date: Date {
    if date <= last { replay.on(date).all(year => standing_fits(year)) }
  }
}

pub spec fn standing_fits(year: Standing) -> Bool {
  most = max_amount.units
  year.payments <= most
    and year.refunds <= most
    and year.penalty <= most
    and year.debt_interest() <= most
    and year.credit_interest() <= most
}

// With `posted`, each year's last balance and each offset has to fit too.
pub spec fn balances_and_offsets_fit(replay: Replay) -> Bool {
  as_of = replay.records.as_of
  replay.on(as_of).all(year => fits(year.balance())) and offsets_fit(replay, as_of)
}

pub spec fn offsets_fit(replay: Replay, last: Date) -> Bool {
  every date: Date {
    every at in 0..replay.start.size { date > last or fits(replay.offset_on(date, at)) }
  }
}

// So do the posted totals, the balances that follow from them, and each stretch's difference.
pub spec fn posted_books_fit(replay: Replay) -> Bool {
  years = replay.on(replay.records.as_of)
  fits(range_list(0, years.size).sum(at => posted_balance(replay, at)))
    and every at in 0..years.size {
      fits(posted_balance(replay, at)) and every item: Item {
        stretches_fit(replay, at, item)
          and (if replay.records.joins_lines() { runs_fit(replay, at, item) })
      }
    }
}

pub spec fn stretches_fit(replay: Replay, at: Int, item: Item) -> Bool {
  require 0 <= at < replay.start.size

  (entries, due) = (replay.records.entries_for(replay.start[at].year), replay.start[at].due)
  fits(posted_total(entries, item)) and every through: Date {
    every from: Date {
      if is_stretch(entries, item, due, from, through) and through <= replay.records.as_of {
        was = posted_for_days(entries, item, due, from, through)
        fits(was) and fits(replay.accrued(at, item, from, through) - was)
      }
    }
  }
}

// Where lines are joined, the same goes for any run of stretches that might be one.
pub spec fn runs_fit(replay: Replay, at: Int, item: Item) -> Bool {
  require 0 <= at < replay.start.size

  (entries, due) = (replay.records.entries_for(replay.start[at].year), replay.start[at].due)
  every through: Date {
    every from: Date {
      if is_run(entries, item, due, from, through) and through <= replay.records.as_of {
        was = posted_for_days(entries, item, due, from, through)
        fits(was) and fits(replay.accrued(at, item, from, through) - was)
      }
    }
  }
}

// The balance of the year at `at`, with its tax as assessed and its interest and penalty as posted.
pub spec fn posted_balance(replay: Replay, at: Int) -> Int {
  assessment = replay.records.oldest_first().get(at) else return 0
  year = replay.on(replay.records.as_of).get(at) else return 0
  entries = replay.records.entries_for(year.year)
  assessment.tax.units
    + posted_total(entries, :penalty)
    + posted_total(entries, :debt_interest)
    - posted_total(entries, :credit_interest)
    - year.payments
    + year.refunds
}

// Every figure that it shows fits.
pub spec fn statement_fits(statement: Statement) -> Bool {
  fits(statement.balance_before.units)
    and fits(statement.balance_after.units)
    and overlaps_fit(statement.overlaps)
    and (every year in statement.years { figures_fit(year.before) and figures_fit(year.after) })
    and every line in statement.schedule {
      fits(line.was.units) and fits(line.now.units) and fits(line.amount.units)
    }
}

spec fn figures_fit(figures: Figures) -> Bool {
  fits(figures.tax.units)
    and fits(figures.payments.units)
    and fits(figures.refunds.units)
    and fits(figures.balance.units)
    and every item: Item { fits(figures.cents(item)) }
}

pub spec fn overlaps_fit(overlaps: [Overlap]) -> Bool {
  every each in overlaps { shares_fit(each.debts) and shares_fit(each.credits) }
}

pub spec fn shares_fit(shares: [Share]) -> Bool {
  every share in shares { fits(share.amount.units) }
}
