fn running(balance: Money) -> Position { Position { balance, is_suspended: false } }
fn suspended(balance: Money) -> Position { Position { balance, is_suspended: true } }

test "with only one side, nothing is offset" {
  expect shares([]).is_empty()
  expect shares([running(5), running(0), running(7)]) == [0, 0, 0]
  expect shares([running(-5), running(-7)]) == [0, 0]
}

test "one credit is shared among debts, oldest first" {
  expect shares([running(60), running(-100), running(60), running(60)]) == [60, -100, 40, 0]
}

test "one debt uses up credits, oldest first" {
  expect shares([running(-30), running(-30), running(50)]) == [-30, -20, 50]
}

test "suspended years are offset last" {
  expect shares([suspended(100), running(70), running(-100)]) == [30, 70, -100]
  expect shares([suspended(-100), running(-70), running(50)]) == [0, -50, 50]
}

test "sides too large for an Int are still offset exactly" {
  debts = List.filled(100, running(money.max_amount))
  positions = debts + List.filled(100, running(-money.max_amount))
  expect shares(positions) == positions.map(position => position.balance)
}
