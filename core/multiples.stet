// Rounds amounts to multiples of a unit, so that they still add up to their rounded total.

import ./money { Money, from_cents, too_large }

pub type Unit = Money where it > 0

// One of the amounts in a total.
pub data Addend { amount: Money, moves_last: Bool = false }

// A half rounds away from zero.
pub fn nearest(amount: Money, unit: Unit) -> Money {
  from_cents(i128(amount.div(unit.units, :half_up).units) * unit.units)
}

// Starts from the nearest multiples, and moves as few as it can to the multiple on their other
// side, until they add up. The total is one of the two multiples around the amounts' exact sum.
pub fn rounded_to_total(addends: [Addend], total_cents: i128, unit: Unit) -> List<Money> {
  var rounded = addends.map(each => nearest(each.amount, unit))
  var missing = total_cents - rounded.sum(each => i128(each.units))
  if missing == 0 { return rounded }

  for at in order_of_moving(addends, rounded) {
    step = step_toward(missing, rounded[at], addends[at].amount, unit)
    rounded[at] = rounded[at].checked_add(step) else continue
    missing -= step.units
  }

  // Only the moves that didn't fit are left.
  if missing != 0 { too_large() }
  rounded
}

// Returns 0 unless a step makes up some of what's missing, and crosses the exact amount.
fn step_toward(missing: i128, rounded: Money, exact: Money, unit: Unit) -> Money {
  if missing > 0 and rounded < exact { return unit }
  if missing < 0 and rounded > exact { return -unit }
  0
}

// The amounts that are nearest to halfway come first, since moving them adds the least error.
fn order_of_moving(addends: [Addend], rounded: [Money]) -> List<Int> {
  proved require rounded.size == addends.size

  List.filled_by(addends.size, at => at).sorted_by(at => {
    error = i128(rounded[at].units) - addends[at].amount.units
    (addends[at].moves_last, min(error, -error))
  })
}
