// These are 0.1% and 0.05% a day.
const rates = Rates { on_debt: 36.5, on_credit: 18.25 }
const penalty_rule = penalty.Rule { monthly: 1, cap: 25 }

test "a debt and a credit each bear their own rate" {
  var account = Account.new(1000, payments: 0, refunds: 0, penalty_rule)
  account.add_interest(account.balance(), rates, 365)
  expect account.balance() == 1001

  account.post(payment: 3001, refund: 0)
  account.add_interest(account.balance(), rates, 365)
  expect account.balance() == -2001
  expect (account.debt_interest.total, account.credit_interest.total) == (1, 1)
}

test "refunding a credit with its interest settles the year" {
  var account = Account.new(1000, payments: 0, refunds: 0, penalty_rule)
  account.post(payment: 3000, refund: 0)
  account.add_interest(account.balance(), rates, 365)
  account.post(payment: 0, refund: 2001)
  expect account.balance() == 0
}

test "a payment goes to the tax first, so the penalty stops while interest is still owed" {
  var account = Account.new(1000, payments: 0, refunds: 0, penalty_rule)
  account.add_interest(account.balance(), rates, 365)
  account.add_late_month()
  account.post(payment: 1000, refund: 0)
  account.add_late_month()
  expect (account.penalty, account.balance()) == (10, 11)
}

test "a refund adds to the balance, but never makes tax unpaid" {
  var account = Account.new(1000, payments: 0, refunds: 0, penalty_rule)
  account.post(payment: 900, refund: 300)
  expect (account.unpaid_tax(), account.balance()) == (100, 400)
  account.post(payment: 200, refund: 5000)
  expect (account.unpaid_tax(), account.balance()) == (0, 5200)
}
