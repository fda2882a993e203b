// Exact amounts. The caller's numbers can be of any size, so arithmetic that overflows is refused.

import ./refusal { refuse }

// In a balance or a line of an entry, a debit is positive and a credit is negative.
pub type Money = Decimal(2)

// How much of the group's currency one unit of another buys.
pub type Rate = Decimal(12)

// 100 is the whole.
pub type Percent = Decimal(6)

pub fn from_cents(cents: i128) -> Money { Money.units(Int.of(cents) else too_large()) }

pub fn plus(a: Money, b: Money) -> Money {
  claim if succeeds { result == a + b }

  a.checked_add(b) else too_large()
}

pub fn minus(a: Money, b: Money) -> Money {
  claim if succeeds { result == a - b }

  a.checked_sub(b) else too_large()
}

pub fn negated(amount: Money) -> Money { minus(0, amount) }

pub fn total<T>(items: [T], amount_of: pure fn(T) -> Money) -> Money {
  var sum: Money = 0
  for at, item in items {
    invariant sum == items[..at].sum(amount_of)

    sum = plus(sum, amount_of(item))
  }

  sum
}

// The nearest cent to `amount * rate`, where half a cent rounds away from zero.
pub spec fn at_rate(amount: Money, rate: Rate) -> Money {
  opaque
  (exact, one) = (amount.units * rate.units, Rate(1).units)
  Money.units(if exact >= 0 { (exact + one / 2) / one } else { (exact - one / 2) / one })
}

pub fn converted(amount: Money, rate: Rate) -> Money {
  claim if succeeds { result == at_rate(amount, rate) }

  // It's the nearest cent.
  spec one = Rate(1).units
  claim if succeeds {
    -one <= 2 * (result.units * one - amount.units * rate.units) <= one
  }

  amount.mul(rate, :half_up) else too_large()
}

// Takes an amount that was converted at one rate to what it would be at another.
pub fn reconverted(amount: Money, from: Rate, to: Rate) -> Money {
  require from > 0

  amount.mul_div_decimal(to, from, :half_up) else too_large()
}

pub fn percent_of(amount: Money, percent: Percent) -> Money {
  amount.mul_div_decimal(percent, Percent(100), :half_up) else too_large()
}

// It's rounded toward zero.
pub fn part_of(amount: Money, part: Int, whole: Int) -> Money {
  amount.mul_div(part, whole, :down) else too_large()
}

pub fn too_large() -> never {
  refuse(:too_large, "an amount doesn't fit in 64 bits of cents")
}
