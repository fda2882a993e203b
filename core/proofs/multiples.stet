// The invariants and lemmas behind multiples.stet's claims.

part of multiples

spec fn are_roundings(rounded: [Money], addends: [Addend], unit: Money) -> Bool {
  rounded.size == addends.size
    and every at, each in addends { is_rounding(rounded[at], each.amount, unit) }
}

// It can't make up any of what's missing.
spec fn is_spent(missing: Int, rounded: Money, exact: Money) -> Bool {
  (missing <= 0 or rounded >= exact) and (missing >= 0 or rounded <= exact)
}

pub proof fn multiples_combine(a: Int, b: Int, unit: Money) {
  require is_multiple(a, unit) and is_multiple(b, unit)

  claim is_multiple(a + b, unit) and is_multiple(a - b, unit)
}

proof fn steps_keep_multiples(cents: Int, unit: Money) {
  require is_multiple(cents, unit)

  claim is_multiple(cents + unit.units, unit) and is_multiple(cents - unit.units, unit)
}

proof fn sum_is_multiple(amounts: [Money], unit: Money) {
  require unit > 0 and amounts.all(amount => is_multiple(amount.units, unit))

  claim is_multiple(amounts.sum().units, unit)

  last = amounts.last() else return
  before = amounts[..amounts.size - 1]
  sum_is_multiple(before, unit)
  multiples_combine(before.sum().units, last.units, unit)
}

proof fn nothing_is_missing(missing: Int, rounded: [Money], addends: [Addend], unit: Money) {
  require is_multiple(missing, unit) and rounded.size == addends.size
  require -unit < rounded.sum() + Money.units(missing) - addends.sum(each => each.amount) < unit

  claim if every at, each in addends { is_spent(missing, rounded[at], each.amount) } {
    missing == 0
  }
}
