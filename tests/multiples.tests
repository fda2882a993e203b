// Rounding amounts so that they still add up.

import /core/money { Money }
import /core/multiples { Addend, Unit, nearest, rounded_to_total }
import /core/refusal { Refusal }

const largest = Money.units(Int.max_value())

fn rounded(amounts: [Money], total: Money, unit: Unit = 1) -> List<Money> {
  rounded_to_total(amounts.map(amount => Addend { amount }), total.units, unit)
}

test "the nearest multiple takes a half away from zero" {
  (amount, unit, expected): (Money, Unit, Money) = each(
    (2_500, 1_000, 3_000),
    (2_499.99, 1_000, 2_000),
    (0.01, 0.03, 0),
    (0.02, 0.03, 0.03),
    (largest, 0.01, largest),
    (largest - 1, largest, largest),
  )

  expect nearest(amount, unit) == expected and nearest(-amount, unit) == -expected
}

test "the amount that's nearest to halfway moves, and the first of any that tie" {
  expect rounded([1.30, 2.45, 3.25], total: 7) == [1, 3, 3]
  expect rounded([1.70, -2.45, 3.75], total: 3) == [2, -3, 4]
  expect rounded([0.40, 0.40, 0.40, 0.40, 0.40], total: 2) == [1, 1, 0, 0, 0]
}

test "an amount that's a multiple already never moves" {
  expect rounded([0, 5, 0.01], total: 6) == [0, 5, 1]
}

test "an amount that's to move last only moves if it has to" {
  addends = [Addend { amount: 0.49, moves_last: true }, Addend { amount: 0.02 }]
  expect rounded_to_total(addends, total_cents: 100, unit: 1) == [0, 1]
  expect rounded_to_total(addends[..1], total_cents: 100, unit: 1) == [1]
}

test "a move that doesn't fit is left to another amount, if there is one" {
  expect rounded([largest, -9.99], total: largest - 9.07) == [largest - 0.07, -9]
  expect rounded([largest, -10], total: largest - 9.07) fails Refusal { reason: :too_large, .. }
}

test "no other way to reach the total is closer to the exact amounts" (cents: [i8; 6], size: u8) {
  unit = Int(size) + 1
  total = each(cents.sum().floor_div(unit), cents.sum().ceil_div(unit)) * unit
  var ways: List<List<Int>> = [[]]
  for exact in cents {
    (below, above) = (Int(exact).floor_div(unit) * unit, Int(exact).ceil_div(unit) * unit)
    ways = ways.map(way => way + [below]) + ways.map(way => way + [above])
  }

  ways.retain(way => way.sum() == total)
  amounts = cents.map(exact => Money.units(exact))
  chosen = rounded(amounts, Money.units(total), Money.units(unit)).map(amount => amount.units)
  expect ways.has(chosen) and ways.all(way => error_of(way, cents) >= error_of(chosen, cents))
}

fn error_of(way: [Int], cents: [i8]) -> Int {
  List.filled_by(way.size, at => (way[at] - cents[at]).abs()).sum()
}
