// The rules, written out for claims to use. Nothing here runs, or calls the code that it describes.
// All sums are in cents.

// One year's balance as a day begins, which is positive for a debt and negative for a credit.
pub spec data Stake { balance: Int, is_suspended: Bool }

// The total of the debts or of the credits, among the years that are suspended or those that
// aren't.
pub spec fn side(stakes: [Stake], is_debt: Bool, is_suspended: Bool) -> Int {
  claim result >= 0

  stakes.sum(stake => {
    size = max(if is_debt { stake.balance } else { -stake.balance }, 0)
    if stake.is_suspended == is_suspended { size } else { 0 }
  })
}

// The part of a year's balance that's offset. It gets what the years ahead of it have left of the
// other side. Older years are ahead, except that suspended ones go after all the rest.
pub spec fn offset_of(stakes: [Stake], at: Int) -> Int {
  require 0 <= at < stakes.size

  stake = stakes[at]
  is_debt = stake.balance > 0
  ahead = side(stakes[..at], is_debt, stake.is_suspended)
    + if stake.is_suspended { side(stakes, is_debt, false) } else { 0 }
  left = max(side(stakes, not is_debt, false) + side(stakes, not is_debt, true) - ahead, 0)
  if is_debt { min(stake.balance, left) } else { max(stake.balance, -left) }
}
