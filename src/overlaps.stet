// The days on which one year's debt was offset against another's credit.
import time { Date, Year }
import ./book { Day }
import ./calendar { day_before }
import ./limit
import ./money { Money }
import ./rules { Replay, size_on }

// These amounts were offset on each of these days.
pub data Overlap { from: Date, through: Date, debts: List<Share>, credits: List<Share> }

pub data Share { year: Year, amount: Money }

pub fn Overlap.fits(self) -> Bool {
  claim result == (limit.shares_fit(@debts) and limit.shares_fit(@credits))

  @debts.all(share => money.fits(share.amount)) and @credits.all(share => money.fits(share.amount))
}

// Each overlap takes the same sum from debts as from credits, and no day is in two of them.
pub spec fn offset_once(overlaps: [Overlap]) -> Bool {
  overlaps.all(each => each.from <= each.through and cents(each.debts) == cents(each.credits))
    and every i in 1..overlaps.size { overlaps[i - 1].through < overlaps[i].from }
}

spec fn cents(shares: [Share]) -> Int { shares.sum(share => share.amount.units) }

// What the overlaps take from one year's debt on one day, or from its credit.
pub spec fn listed(overlaps: [Overlap], date: Date, year: Year, is_debt: Bool) -> Int {
  last = overlaps.last() else return 0
  listed(overlaps[..overlaps.size - 1], date, year, is_debt)
    + if last.from <= date <= last.through {
      cents_for(if is_debt { last.debts } else { last.credits }, year)
    } else {
      0
    }
}

spec fn cents_for(shares: [Share], year: Year) -> Int {
  shares.sum(share => if share.year == year { share.amount.units } else { 0 })
}

// What signed shares take from one year's debt, or from its credit.
pub spec fn taken(shares: [Share], year: Year, is_debt: Bool) -> Int {
  last = shares.last() else return 0
  taken(shares[..shares.size - 1], year, is_debt)
    + if last.year == year { size_on(last.amount.units, is_debt) } else { 0 }
}

// For each of the replay's years, they list just the offsets that it makes through `last`. So their
// amounts are within the limit just if those are.
pub spec fn are_those_of(overlaps: [Overlap], replay: Replay, last: Date) -> Bool {
  opaque

  limit.overlaps_fit(overlaps) == limit.offsets_fit(replay, last) and every date: Date {
    every at, year in replay.start {
      spec offset = if date <= last { replay.offset_on(date, at) } else { 0 }
      listed(overlaps, date, year.year, is_debt: true) == max(offset, 0)
        and listed(overlaps, date, year.year, is_debt: false) == max(-offset, 0)
    }
  }
}

// `now` lists all that `was` does, and these shares on `date`.
pub spec fn has_added(now: [Overlap], was: [Overlap], date: Date, shares: [Share]) -> Bool {
  opaque

  limit.overlaps_fit(now) == (limit.overlaps_fit(was) and limit.shares_fit(shares))
    and every day: Date {
      every year: Year {
        every is_debt: Bool {
          listed(now, day, year, is_debt)
            == listed(was, day, year, is_debt)
              + if day == date { taken(shares, year, is_debt) } else { 0 }
        }
      }
    }
}

pub type Overlaps { pub readonly list: List<Overlap> = [] }
  claim offset_once(@list)

pub fn Overlaps.new() -> Overlaps { Overlaps {} }

pub spec fn Overlaps.end_by(self, date: Date) -> Bool {
  if @list.last() is some(last) { last.through <= date }
}

// Days have to come in order. A share is positive for a debt and negative for a credit.
pub fn Overlaps.add(edit self, day: Day, shares: [Share]) {
  require @list.is_empty() or @list[@list.size - 1].through < day.date
  proved require cents(shares) == 0
  proved require every share in shares { money.is_balance(share.amount) }
  proved require @end_by(day.previous)
  proved require day.previous == day_before(day.date)

  claim never panics
  claim @end_by(day.date)
  claim has_added(@list, old @list, day.date, shares)

  var debts = List<Share>(), credits = List<Share>()
  for at, share in shares {
    invariant cents(debts) - cents(credits) == cents(shares[..at])
    invariant (limit.shares_fit(debts) and limit.shares_fit(credits))
      == limit.shares_fit(shares[..at])
    invariant credits.is_empty() or cents(credits) > 0
    invariant every year: Year {
      cents_for(debts, year) == taken(shares[..at], year, true)
        and cents_for(credits, year) == taken(shares[..at], year, false)
    }

    if share.amount > 0 { debts.push(share) }
    if share.amount < 0 { credits.push(Share { ..share, amount: -share.amount }) }
  }

  if debts.is_empty() { return }

  if edit @list.last() is some(last)
      and last.through == day.previous
      and last.debts == debts
      and last.credits == credits {
    last.through = day.date
  } else {
    @list.push(Overlap { from: day.date, through: day.date, debts, credits })
  }
}
