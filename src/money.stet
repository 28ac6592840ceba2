// Amounts of money, and the only arithmetic on them that rounds or can overflow.

pub type Amount = Decimal(2)
pub type Money = Amount where it >= 0

// 2.5 means two and a half percent.
pub type Percent = Decimal(4) where 0 <= it <= 100

// A Percent's `units` are millionths of the whole.
pub const units_in_100_percent = 1_000_000

// A number of hours, weeks or copies.
pub type Quantity = Decimal(2) where it >= 0

// A total was more than a Money can hold, which is about 92 quadrillion.
pub data TooLarge {}

pub TooLarge is Shown {
  fn text(self) -> Text { "the amounts are too large to add up" }
}

// Whether `rounded` is the whole number nearest to a fraction, with a half going up.
pub spec fn is_nearest(rounded: Int, numerator: Int, denominator: Int) -> Bool {
  -denominator < 2 * (rounded * denominator - numerator) <= denominator
}

// That whole number, for a fraction that isn't negative.
pub spec fn nearest(numerator: Int, denominator: Int) -> Int {
  require denominator > 0

  (2 * numerator + denominator) / (2 * denominator)
}

// Whether a Money can hold this many cents. The limit is the one in README.md.
pub spec fn fits(cents: Int) -> Bool { cents <= 92_233_720_368_547_758_07 }

pub fn add(a: Money, b: Money) -> Money {
  claim succeeds == fits(a.units + b.units)
  claim if succeeds { result.units == a.units + b.units }

  a.checked_add(b) else fail TooLarge {}
}

pub fn total(amounts: [Money]) -> Money {
  claim succeeds == fits(amounts.sum(amount => amount.units))
  claim if succeeds { result.units == amounts.sum(amount => amount.units) }

  var sum: Money = 0
  for amount in amounts { sum = add(sum, amount) }
  sum
}

pub fn of_cents(cents: i128) -> Money {
  require cents >= 0

  Amount.units(Int.of(cents) else fail TooLarge {})
}

// How much more `amount` is than `threshold`, or zero if it isn't more.
pub fn excess(amount: Money, threshold: Money) -> Money {
  if amount > threshold { amount - threshold } else { 0 }
}

pub fn percent_of(amount: Money, percent: Percent) -> Money {
  claim is_nearest(result.units, amount.units * percent.units, 1_000_000)
  claim result <= amount

  amount.mul_div(percent.units, units_in_100_percent, :half_up) else never
}

pub fn times(rate: Money, quantity: Quantity) -> Money {
  claim succeeds == fits(nearest(rate.units * quantity.units, 100))
  claim if succeeds { is_nearest(result.units, rate.units * quantity.units, 100) }

  rate.mul(quantity, :half_up) else fail TooLarge {}
}
