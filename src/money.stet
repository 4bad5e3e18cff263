// Sums of money and percentages. All of them are exact.

pub type Money = Decimal(2)

// These two limits keep the arithmetic inside 64 and 128 bits. They aren't rules of tax law.
pub const max_amount: Money = 1_000_000_000_000_000
pub type Percent = Decimal(4) where 0 <= it <= 1000

pub type Amount = Money where 0 <= it <= max_amount

pub type SignedAmount = Money
  where -max_amount <= it <= max_amount, "must be -1000000000000000 to 1000000000000000"

// A year's balance adds up four amounts, and takes two away.
pub spec fn is_balance(sum: Money) -> Bool {
  -2 * max_amount.units <= sum.units <= 4 * max_amount.units
}

// The number of a Percent's units in 100%.
pub const hundred_percent = 1_000_000

pub data TooLarge {}

TooLarge is Shown {
  fn text(self) -> Text {
    "a total is beyond {max_amount.text().with_commas()}, above or below zero"
  }
}

pub fn amount_of(cents: i128) -> Amount fails TooLarge {
  require cents >= 0

  claim fails == (cents > max_amount.units)
  claim if succeeds { result.units == cents }

  if cents > max_amount.units { fail TooLarge {} }
  Money.units(Int(cents))
}

// Like `amount_of`, for a sum of either sign.
pub fn balance_of(cents: i128) -> Money fails TooLarge {
  claim succeeds == (-max_amount.units <= cents <= max_amount.units)
  claim if succeeds { result.units == cents }

  if cents < -max_amount.units or cents > max_amount.units { fail TooLarge {} }
  Money.units(Int(cents))
}

pub fn fits(sum: Money) -> Bool { -max_amount <= sum <= max_amount }

test "the largest amount is accepted, and a cent more is refused" {
  expect amount_of(max_amount.units) == max_amount
  expect amount_of(max_amount.units + 1) fails TooLarge {}
}

test "a balance has the same limit on either side of zero" {
  expect balance_of(-max_amount.units) == -max_amount
  expect balance_of(
    each<i128>(max_amount.units + 1, -max_amount.units - 1, i128.min_value())
  ) fails TooLarge {}
}
