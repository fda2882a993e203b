// Rounds amounts to multiples of a unit, so that they still add up to their rounded total.

part proofs/multiples

import ./money { Money, from_cents, too_large }

pub type Unit = Money where it > 0

// It has room for the sum of two amounts, with either sign.
pub type Cents = i128 where -(1 << 64) <= it <= 1 << 64

// One of the amounts in a total.
pub data Addend { amount: Money, moves_last: Bool = false }

pub spec fn is_multiple(cents: Int, unit: Money) -> Bool {
  opaque
  unit > 0 and cents % unit.units == 0
}

// It's a multiple of the unit, and less than a whole unit from the exact amount.
pub spec fn is_rounding(rounded: Money, exact: Money, unit: Money) -> Bool {
  is_multiple(rounded.units, unit) and -unit < rounded - exact < unit
}

// A half rounds away from zero.
pub spec fn nearest_multiple(amount: Money, unit: Money) -> Money {
  opaque
  if unit <= 0 { return amount }
  half_more = if amount >= 0 { amount * 2 + unit } else { amount * 2 - unit }
  unit * (half_more.units / (unit.units * 2))
}

pub fn nearest(amount: Money, unit: Unit) -> Money {
  claim if succeeds { result == nearest_multiple(amount, unit) }
  claim if succeeds {
    is_multiple(result.units, unit) and -unit <= (result - amount) * 2 <= unit
  }

  from_cents(i128(amount.div(unit.units, :half_up).units) * unit.units)
}

// The multiples on both sides of it fit in an amount.
pub spec fn has_room(amount: Money, unit: Money) -> Bool {
  Int.min_value() + unit.units <= amount.units <= Int.max_value() - unit.units
}

// Starts from the nearest multiples, and moves as few as it can to the multiple on their other
// side, until they add up. The total is one of the two multiples around the amounts' exact sum.
pub fn rounded_to_total(addends: [Addend], total_cents: Cents, unit: Unit) -> List<Money> {
  spec total = Money.units(total_cents)
  proved require is_rounding(total, addends.sum(each => each.amount), unit)

  claim if succeeds {
    result.sum() == total and are_roundings(result, addends, unit)
  }

  claim if succeeds and addends.sum(each => nearest_multiple(each.amount, unit)) == total {
    every at, each in addends { result[at] == nearest_multiple(each.amount, unit) }
  }

  claim if addends.all(each => has_room(each.amount, unit)) { succeeds }

  var rounded = addends.map(each => nearest(each.amount, unit))
  var missing = total_cents - rounded.sum(each => i128(each.units))
  if missing == 0 { return rounded }

  proof sum_is_multiple(rounded, unit)
  order = order_of_moving(addends, rounded)
  for done, at in order {
    invariant are_roundings(rounded, addends, unit) and is_multiple(missing, unit)
    invariant missing == total_cents - rounded.sum().units
    invariant every other, each in addends {
      if order[..done].has(other) and has_room(each.amount, unit) {
        is_spent(missing, rounded[other], each.amount)
      }
    }

    step = step_toward(missing, rounded[at], addends[at].amount, unit)
    proof steps_keep_multiples(missing, unit)
    rounded[at] = rounded[at].checked_add(step) else continue
    missing -= step.units
  }

  // Only the moves that didn't fit are left.
  proof nothing_is_missing(missing, rounded, addends, unit)
  if missing != 0 { too_large() }
  rounded
}

// Returns 0 unless a step makes up some of what's missing, and crosses the exact amount.
fn step_toward(missing: i128, rounded: Money, exact: Money, unit: Unit) -> Money {
  if missing > 0 and rounded < exact { return unit }
  if missing < 0 and rounded > exact { return -unit }
  0
}

// The amounts that are nearest to halfway come first, since moving them adds the least error.
fn order_of_moving(addends: [Addend], rounded: [Money]) -> List<Int> {
  proved require rounded.size == addends.size

  claim result.all(at => 0 <= at < addends.size)
  claim every at in 0..addends.size { result.has(at) }

  List.filled_by(addends.size, at => at).sorted_by(at => {
    error = i128(rounded[at].units) - addends[at].amount.units
    (addends[at].moves_last, min(error, -error))
  })
}
