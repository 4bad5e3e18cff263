// Offsets one day's debts against that day's credits.
part proofs/offset

import ./money { Money }
import ./rules { Stake, offset_of, side }

// One year's balance on the day, which is positive for a debt and negative for a credit.
pub data Position { balance: Money, is_suspended: Bool }

// Returns the part of each balance that's offset, with that balance's sign. Earlier positions are
// offset first. Suspended ones come last, since offsetting them saves no interest.
pub fn shares(positions: [Position]) -> List<Money> {
  proved require every position in positions { money.is_balance(position.balance) }

  claim never panics
  claim result.size == positions.size

  // Nothing is offset twice: debts and credits give up the same sum, and none more than it has.
  claim result.sum(share => share.units) == 0
  claim every i, position in positions {
    min(position.balance, 0) <= result[i] <= max(position.balance, 0)
  }

  // The smaller side is offset in full, and so both are if they're equal.
  spec net = positions.sum(position => position.balance.units)
  claim every i, position in positions {
    if position.is_on_smaller_side(net) { result[i] == position.balance }
  }

  // Each position gives up just what the rules say.
  spec stakes = stakes_of(positions)
  claim every i, share in result { share.units == offset_of(stakes, i) }

  all_debts = Side.of(positions, 1)
  all_credits = Side.of(positions, -1)
  proof sides_add_up(positions)
  overlap = min(all_debts.total(), all_credits.total())
  var debts = all_debts.limited_to(overlap), credits = all_credits.limited_to(overlap)
  spec first_debts = debts
  spec first_credits = credits
  proof sides_agree(positions)

  var offsets = List<Money>()
  for at, position in positions {
    invariant offsets.size == at
    invariant offsets.sum(share => share.units) == credits.total() - debts.total()
    invariant debts.is_part_of(positions[at..], 1) and credits.is_part_of(positions[at..], -1)
    invariant if net <= 0 { debts.is_all_of(positions[at..], 1) }
    invariant if net >= 0 { credits.is_all_of(positions[at..], -1) }

    invariant every i in 0..at {
      if positions[i].is_on_smaller_side(net) { offsets[i] == positions[i].balance }
    }

    invariant debts.is_left_of(first_debts, stakes[..at], true)
    invariant credits.is_left_of(first_credits, stakes[..at], false)
    invariant every i in 0..at { offsets[i].units == offset_of(stakes, i) }

    proof { rules.sides_split(stakes, at) }
    offsets.push(if position.balance >= 0 { debts.draw(position) } else { -credits.draw(position) })
  }

  offsets
}

pub spec fn stakes_of(positions: [Position]) -> [Stake] {
  positions.map(position => Stake {
    balance: position.balance.units,
    is_suspended: position.is_suspended,
  })
}

spec fn Position.is_on_smaller_side(self, net: Int) -> Bool {
  if @balance > 0 { net <= 0 } else { net >= 0 }
}

// 1 picks out debts, and -1 credits.
type Sign = Int where it == 1 or it == -1

// The debts or the credits, in cents. Those of many years may not fit in an Int.
type Side { running: i128, suspended: i128 } where running >= 0 and suspended >= 0

fn Side.of(positions: [Position], sign: Sign) -> Side {
  claim result.is_all_of(positions, sign)
  claim result.running <= positions.size << 63 and result.suspended <= positions.size << 63

  Side {
    running: positions.sum(position => position.cents(sign, is_suspended: false)),
    suspended: positions.sum(position => position.cents(sign, is_suspended: true)),
  }
}

fn Position.cents(self, sign: Sign, is_suspended: Bool) -> i128 {
  if @is_suspended == is_suspended { max(i128(@balance.units) * sign, 0) } else { 0 }
}

fn Side.total(self) -> i128 { @running + @suspended }

fn Side.limited_to(self, total: i128) -> Side {
  running = min(@running, total)
  Side { running, suspended: total - running }
}

// Takes as much as is left for this position.
fn Side.draw(edit self, position: Position) -> Money {
  edit left = if position.is_suspended { @suspended } else { @running }
  cents = min(left, position.balance.abs().units)
  left -= cents
  Money.units(Int(cents))
}
