part of offset

spec fn Side.is_part_of(self, positions: [Position], sign: Sign) -> Bool {
  @running <= positions.sum(position => position.cents(sign, false))
    and @suspended <= positions.sum(position => position.cents(sign, true))
}

spec fn Side.is_all_of(self, positions: [Position], sign: Sign) -> Bool {
  @running == positions.sum(position => position.cents(sign, false))
    and @suspended == positions.sum(position => position.cents(sign, true))
}

proof fn sides_add_up(positions: [Position]) {
  claim positions.sum(position => position.balance.units)
    == positions.sum(position => position.cents(1, false))
      + positions.sum(position => position.cents(1, true))
      - positions.sum(position => position.cents(-1, false))
      - positions.sum(position => position.cents(-1, true))

  if positions.size > 0 { sides_add_up(positions[1..]) }
}

spec fn Side.is_left_of(self, whole: Side, drawn: [Stake], is_debt: Bool) -> Bool {
  @running == max(whole.running - side(drawn, is_debt, false), 0)
    and @suspended == max(whole.suspended - side(drawn, is_debt, true), 0)
}

proof fn sides_agree(positions: [Position]) {
  claim every is_suspended: Bool {
    side(stakes_of(positions), true, is_suspended)
        == positions.sum(position => position.cents(1, is_suspended))
      and side(stakes_of(positions), false, is_suspended)
        == positions.sum(position => position.cents(-1, is_suspended))
  }
}
