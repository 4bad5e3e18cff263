// These are 0.1% and 0.05% a day.
const rates = Rates { on_debt: 36.5, on_credit: 18.25 }

test "a debt and a credit each bear their own rate" {
  var account = Account.new(1000)
  account.add_interest(account.balance(), rates, 365)
  expect account.balance() == 1001

  account.post(payment: 3001, refund: 0)
  account.add_interest(account.balance(), rates, 365)
  expect account.balance() == -2001
  expect (account.debt_interest.total, account.credit_interest.total) == (1, 1)
}

test "refunding a credit with its interest settles the year" {
  var account = Account.new(1000)
  account.post(payment: 3000, refund: 0)
  account.add_interest(account.balance(), rates, 365)
  account.post(payment: 0, refund: 2001)
  expect account.balance() == 0
}
