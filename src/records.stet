// What a tax office supplies about one taxpayer. No list has to be in any order.
import json { Json }
import time { Date, Year, epoch_day }
import ./account { Rates }
import ./money { Amount, Percent, SignedAmount }
import ./penalty
import ./posted { posted_total }

pub data Records {
  as_of: Date,  // Interest and penalties run through this day.
  assessments: List<Assessment>,
  payments: List<Payment> = [],
  refunds: List<Payment> = [],
  rates: List<RateChange>,
  suspensions: List<Suspension> = [],
  penalty: penalty.Rule? = none,      // It's needed if the books hold a penalty.
  offset_through: Date? = none,       // The office's books already have offsets through this day.
  posted: List<PostedEntry>? = none,  // If it's given, it's all their interest and penalty.
  least_line: Amount? = none,         // A line for less takes in the stretches that follow it.
}

pub Records is Json

pub data Assessment { year: Year, due: Date, tax: Amount }

pub data Payment { year: Year, effective: Date, amount: Amount }

// Yearly rates, which apply until the next change.
pub data RateChange { from: Date, on_debt: Percent, on_credit: Percent }

// Both days are included. With no year, it covers every year.
pub data Suspension { from: Date, through: Date, year: Year? = none }
  where from <= through, "a suspension can't end before it begins"

// What builds up on a year after its due date.
pub type Item = debt_interest | credit_interest | penalty

// Interest or penalty that the office worked out through a day. A reversal is negative.
pub data PostedEntry { year: Year, item: Item, through: Date, amount: SignedAmount }

// Whether the records make sense. Their totals may still be too large.
pub spec fn Records.is_valid(self) -> Bool {
  @has_valid_years() and @has_valid_rates() and @has_valid_entries()
}

pub spec fn Records.has_valid_years(self) -> Bool {
  @assessments.all_distinct(each => each.year)
    and @assessments.all(each => each.due <= @as_of)
    and @payments.all(each => @admits(each))
    and @refunds.all(each => @admits(each))
    and @suspensions.all(each => if each.year is some(year) { @assesses(year) } else { true })
}

// Every day that a year is past due has just one rate.
pub spec fn Records.has_valid_rates(self) -> Bool {
  @rates.all_distinct(change => change.from) and every each in @assessments {
    each.due >= @as_of or @rates.any(change => epoch_day(change.from) <= epoch_day(each.due) + 1)
  }
}

pub spec fn Records.has_valid_entries(self) -> Bool {
  entries = @posted else return true
  @offset_through is none
    and entries.all(entry => @assesses(entry.year))
    and every each in @assessments { are_valid_for(@entries_for(each.year), each.due, @as_of) }
    and @has_rule_for_penalties()
}

pub spec fn Records.has_rule_for_penalties(self) -> Bool {
  @penalty is not none
    or every each in @assessments { posted_total(@entries_for(each.year), :penalty) <= 0 }
}

// One year's entries may have any date up to `as_of`, so long as the year has a day past due to
// compare them with. No item totals less than zero.
pub spec fn are_valid_for(entries: [PostedEntry], due: Date, as_of: Date) -> Bool {
  entries.all(entry => due < as_of and entry.through <= as_of)
    and every item: Item { posted_total(entries, item) >= 0 }
}

pub spec fn Records.entries_for(self, year: Year) -> [PostedEntry] {
  entries = @posted else return []
  entries.filter(entry => entry.year == year)
}

// With no rule, no penalty builds up.
internal spec fn Records.penalty_rule(self) -> penalty.Rule {
  @penalty else penalty.Rule { monthly: 0, cap: 0 }
}

// Whether a line may be more than one stretch.
pub spec fn Records.joins_lines(self) -> Bool { (@least_line else 0) > 0 }

pub spec fn Records.assesses(self, year: Year) -> Bool {
  @assessments.any(each => each.year == year)
}

pub spec fn Records.admits(self, payment: Payment) -> Bool {
  @assesses(payment.year) and payment.effective <= @as_of
}

pub spec fn Records.oldest_first(self) -> [Assessment] {
  claim is_permutation(result, @assessments)
  claim every j in 0..result.size {
    every i in 0..j { result[i].year <= result[j].year }
  }

  @assessments.sorted_by(each => each.year)
}

pub spec fn total_for(payments: [Payment], year: Year) -> Int {
  payments.sum(each => if each.year == year { each.amount.units } else { 0 })
}

// The cents of a year's payments, or of its refunds, that have taken effect by the end of a day.
pub spec fn in_effect(payments: [Payment], year: Year, date: Date) -> Int {
  payments.sum(each => if each.year == year and each.effective <= date {
    each.amount.units
  } else {
    0
  })
}

// The rates of the latest change that has begun. Valid records have one for each day that needs it.
internal spec fn Records.rates_on(self, date: Date) -> Rates {
  latest = @rates.first_where(change => {
    change.from <= date and @rates.all(other => other.from <= change.from or date < other.from)
  })

  Rates { on_debt: latest?.on_debt else 0, on_credit: latest?.on_credit else 0 }
}

pub spec fn is_suspended(suspensions: [Suspension], year: Year, date: Date) -> Bool {
  any each in suspensions {
    each.from <= date <= each.through and (each.year is none or each.year == year)
  }
}

// Why records or corrections were refused.
pub type Problem =
  | assessed_twice(Year)
  | not_assessed(Year)
  | not_yet_due(Year)
  | negative_tax(Year)
  | in_the_future(Date)
  | two_rates(Date)
  | no_rate_after(Date)
  // An early entry is only refused if its year is due on `as_of`, and so has no days to compare.
  | posted_too_early(Year, Date)
  | posted_too_late(Year, Date)
  | negative_total(Year, Item)
  | posted_with_offset_through
  | no_penalty_rule(Year)

Problem is Shown {
  fn text(self) -> Text {
    match self {
      :assessed_twice(year) => "{year} has more than one assessment"
      :not_assessed(year) => "an entry names {year}, which has no assessment"
      :not_yet_due(year) => "the tax for {year} is due after as_of"
      :negative_tax(year) => "the corrections take the tax for {year} below zero"
      :in_the_future(date) => "a payment or refund takes effect on {date}, which is after as_of"
      :two_rates(date) => "more than one rate begins on {date}"
      :no_rate_after(date) => "no rate covers the day after {date}, the first due date"
      :posted_too_early(year, date) =>
        "an entry for {year} is posted through {date}, which isn't after its due date, "
          + "and that year is due on as_of, so it has no days to compare the entry with"
      :posted_too_late(year, date) =>
        "an entry for {year} is posted through {date}, which is after as_of"
      :negative_total(year, item) => "the {item.name} posted for {year} totals less than zero"
      :posted_with_offset_through => "posted and offset_through can't both be given"
      :no_penalty_rule(year) => "a penalty is posted for {year}, so the field penalty is needed"
    }
  }
}
