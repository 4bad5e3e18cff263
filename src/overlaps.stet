// The stretches of days in which one year's debt was offset against another's credit.
import time { Date, Year }
import ./book { Day }
import ./money { Money }

// These amounts were offset on every day of the stretch.
pub data Overlap { from: Date, through: Date, debts: List<Share>, credits: List<Share> }

pub data Share { year: Year, amount: Money }

// Each stretch takes the same sum from debts as from credits, and no day is in two stretches.
pub spec fn offset_once(stretches: [Overlap]) -> Bool {
  stretches.all(each => each.from <= each.through and cents(each.debts) == cents(each.credits))
    and every i in 1..stretches.size { stretches[i - 1].through < stretches[i].from }
}

spec fn cents(shares: [Share]) -> Int { shares.sum(share => share.amount.units) }

pub type Overlaps { pub readonly stretches: List<Overlap> = [] }
  claim offset_once(@stretches)

pub fn Overlaps.new() -> Overlaps { Overlaps {} }

// Days have to come in order. A share is positive for a debt and negative for a credit.
pub fn Overlaps.add(edit self, day: Day, shares: [Share]) {
  require @stretches.is_empty() or @stretches[@stretches.size - 1].through < day.date
  proved require cents(shares) == 0

  var debts = List<Share>(), credits = List<Share>()
  for at, share in shares {
    invariant cents(debts) - cents(credits) == cents(shares[..at])

    if share.amount > 0 { debts.push(share) }
    if share.amount < 0 { credits.push(Share { ..share, amount: -share.amount }) }
  }

  if debts.is_empty() { return }

  if edit @stretches.last() is some(last)
      and last.through == day.previous
      and last.debts == debts
      and last.credits == credits {
    last.through = day.date
  } else {
    @stretches.push(Overlap { from: day.date, through: day.date, debts, credits })
  }
}
