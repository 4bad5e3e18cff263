// What one tax year owes or is owed.
import ./interest { Accrual, YearLength }
import ./money { Amount, Money, Percent, TooLarge }
import ./penalty
import ./rules { daily_parts, most_parts, with_late_month }

// Yearly rates of interest.
pub data Rates { on_debt: Percent, on_credit: Percent }

pub type Account {
  pub readonly tax: Amount,
  pub readonly paid_on_time: Amount,
  pub readonly payments: Amount,
  pub readonly refunds: Amount,
  pub readonly debt_interest: Accrual,
  pub readonly credit_interest: Accrual,
  pub readonly surplus_interest: Accrual,  // It's never paid, and only decides what tax is unpaid.
  pub readonly penalty: Amount = 0,
  pub readonly penalty_rule: penalty.Rule,
}
  // The penalty never passes its cap.
  claim @penalty_rule.allows(@penalty, @late_tax())

  // Refunding a credit with its interest never leaves tax unpaid.
  claim @credit_interest.parts() <= @surplus_interest.parts()

// The account at the end of its due date, with what has been paid and refunded by then.
pub fn Account.new(
  tax: Amount,
  payments: Amount,
  refunds: Amount,
  penalty_rule: penalty.Rule,
) -> Account {
  Account {
    tax,
    paid_on_time: payments,
    payments,
    refunds,
    debt_interest: Accrual.new(),
    credit_interest: Accrual.new(),
    surplus_interest: Accrual.new(),
    penalty_rule,
  }
}

// Positive for a debt, and negative for a credit.
pub fn Account.balance(self) -> Money {
  @tax + @penalty + @debt_interest.total - @credit_interest.total - @payments + @refunds
}

// What was paid beyond the tax and hasn't been refunded, with all the interest that it could have
// earned. An offset takes credit interest back, maybe after a refund of it, but leaves this alone.
fn Account.surplus(self) -> Money { @payments + @surplus_interest.total - @refunds - @tax }

fn Account.late_tax(self) -> Amount { max(@tax - @paid_on_time, 0) }

// Payments go to the tax first, and only then to the penalty and interest.
pub fn Account.unpaid_tax(self) -> Amount {
  // A year that's settled or in credit has no unpaid tax to be penalized.
  claim result <= max(@balance(), 0)

  (-@surplus()).clamp(0, @tax)
}

pub fn Account.post(edit self, payment: Amount, refund: Amount) fails TooLarge {
  claim if succeeds { @balance() == (old self).balance() - payment + refund }

  @payments = money.amount_of((@payments + payment).units)
  @refunds = money.amount_of((@refunds + refund).units)
}

// Adds a day's interest on `bearing`, which has the sign of a balance, and on any surplus.
pub fn Account.add_interest(edit self, bearing: Money, rates: Rates, year_length: YearLength)
    fails TooLarge {
  proved require bearing >= min(@balance(), 0)

  claim if succeeds {
    @debt_interest.parts()
        == (old @debt_interest).parts()
          + daily_parts(max(bearing.units, 0), rates.on_debt.units, year_length)
      and @credit_interest.parts()
        == (old @credit_interest).parts()
          + daily_parts(max(-bearing.units, 0), rates.on_credit.units, year_length)
  }

  claim @surplus_interest.parts() == min(
    (old @surplus_interest).parts()
      + daily_parts(max((old self).surplus().units, 0), rates.on_credit.units, year_length),
    most_parts(),
  )

  claim @debt_interest.total >= old @debt_interest.total
  claim @credit_interest.total >= old @credit_interest.total

  claim if bearing <= 0 { identical(@debt_interest, old @debt_interest) }
  claim if bearing >= 0 { identical(@credit_interest, old @credit_interest) }

  surplus = @surplus()
  if surplus > 0 {
    @surplus_interest.add_day_up_to_limit(surplus, rates.on_credit, year_length)
  }

  if bearing > 0 { @debt_interest.add_day(bearing, rates.on_debt, year_length) }
  if bearing < 0 {
    @credit_interest.add_day(-bearing, rates.on_credit, year_length)
  }
}

pub fn Account.add_late_month(edit self) fails TooLarge {
  claim @penalty >= old @penalty
  claim if (old self).balance() <= 0 { @penalty == old @penalty }

  @penalty = @penalty_rule.add_month(@penalty, @unpaid_tax(), @late_tax())
}
