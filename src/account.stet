// What one tax year owes or is owed.
import ./interest { Accrual, YearLength }
import ./money { Amount, Money, Percent, TooLarge }
import ./penalty
import ./rules { daily_parts }

// Yearly rates of interest.
pub data Rates { on_debt: Percent, on_credit: Percent }

pub type Account {
  pub readonly tax: Amount,
  pub readonly paid_on_time: Amount,
  pub readonly payments: Amount,
  pub readonly refunds: Amount,
  pub readonly debt_interest: Accrual,
  pub readonly credit_interest: Accrual,
  pub readonly penalty: Amount = 0,
  pub readonly penalty_rule: penalty.Rule,
}
  // The penalty never passes its cap.
  claim @penalty_rule.allows(@penalty, @late_tax())

  // Only a year whose tax is all paid can have been a credit.
  claim @payments >= @tax or @credit_interest.parts() == 0

// The account at the end of its due date, with what has been paid and refunded by then.
pub fn Account.new(
  tax: Amount,
  payments: Amount,
  refunds: Amount,
  penalty_rule: penalty.Rule,
) -> Account {
  Account {
    tax,
    paid_on_time: payments,
    payments,
    refunds,
    debt_interest: Accrual.new(),
    credit_interest: Accrual.new(),
    penalty_rule,
  }
}

// Positive for a debt, and negative for a credit.
pub fn Account.balance(self) -> Money {
  @tax + @penalty + @debt_interest.total - @credit_interest.total - @payments + @refunds
}

fn Account.late_tax(self) -> Amount { max(@tax - @paid_on_time, 0) }

// Payments go to the tax first, and only then to the penalty and interest. A refund never makes tax
// unpaid again, since it may have been the office's own mistake.
pub fn Account.unpaid_tax(self) -> Amount {
  // A year that's settled or in credit has no unpaid tax to be penalized.
  claim result <= max(@balance(), 0)

  max(@tax - @payments, 0)
}

pub fn Account.post(edit self, payment: Amount, refund: Amount) fails TooLarge {
  claim if succeeds { @balance() == (old self).balance() - payment + refund }

  @payments = money.amount_of((@payments + payment).units)
  @refunds = money.amount_of((@refunds + refund).units)
}

// Adds a day's interest on `bearing`, which has the sign of a balance.
pub fn Account.add_interest(edit self, bearing: Money, rates: Rates, year_length: YearLength)
    fails TooLarge {
  proved require bearing >= min(@balance(), 0)

  claim if succeeds {
    @debt_interest.parts()
        == (old @debt_interest).parts()
          + daily_parts(max(bearing.units, 0), rates.on_debt.units, year_length)
      and @credit_interest.parts()
        == (old @credit_interest).parts()
          + daily_parts(max(-bearing.units, 0), rates.on_credit.units, year_length)
  }

  claim @debt_interest.total >= old @debt_interest.total
  claim @credit_interest.total >= old @credit_interest.total

  claim if bearing <= 0 { identical(@debt_interest, old @debt_interest) }
  claim if bearing >= 0 { identical(@credit_interest, old @credit_interest) }

  if bearing > 0 { @debt_interest.add_day(bearing, rates.on_debt, year_length) }
  if bearing < 0 {
    @credit_interest.add_day(-bearing, rates.on_credit, year_length)
  }
}

pub fn Account.add_late_month(edit self) fails TooLarge {
  claim @penalty >= old @penalty
  claim if (old self).balance() <= 0 { @penalty == old @penalty }

  @penalty = @penalty_rule.add_month(@penalty, @unpaid_tax(), @late_tax())
}
