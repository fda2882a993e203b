// Listed sales that make no sense. The tests of a resale's cost are in resale_costs.tests.

import /core/group { Earlier, Sale }
import /core/money { Money }
import ./goods { back_to_a, to_b, to_c }
import ./helpers { last_period, listing, message_of, opened_with, refusal_of, stocked, trading }
import ./stock { ten_units }

test "a sale that makes no sense is refused" {
  var group = trading([ten_units], b: stocked(150))
  group.sales = [
    each(
      Sale { ..ten_units, buyer: "A" },
      Sale { ..ten_units, cost: -1 },
      Sale { ..ten_units, price: -1 },
      Sale { ..ten_units, units: 0 },
      Sale { ..ten_units, units_gone: -1 },
      Sale { ..ten_units, units_gone: 11 },
      Sale { ..ten_units, earlier: Earlier { units_gone: 11 } },
      Sale { ..ten_units, earlier: Earlier { units_gone: -1 } },
      Sale { ..ten_units, stock_account: "sales" },
      Sale { ..ten_units, cost_account: "stock" },
    ),
  ]
  expect refusal_of(group) == :bad_sale
}

test "both companies in a sale have to be in the group" {
  earlier = last_period(ten_units)
  sold = each(Sale { ..earlier, seller: "Z" }, Sale { ..earlier, buyer: "Z" })
  expect refusal_of(listing([sold])) == :unknown_company
}

test "the listed sales have to add up to what the seller booked" {
  var group = trading([ten_units], b: stocked(150))
  group.sales = each([], [Sale { ..ten_units, price: 150.01 }])
  expect refusal_of(group) == :unlisted_sales
}

test "a sale can't be listed twice" { expect refusal_of(listing([to_b, to_b])) == :duplicate }

test "a source has to be able to supply its resales" {
  sales: List<Sale> = each(
    [to_c],
    [Sale { ..to_b, units_gone: 5 }, to_c],
    [to_b, to_c, Sale { ..to_c, id: "again" }],
    [to_b, Sale { ..back_to_a, source: "ab" }],
    [Sale { ..to_b, earlier: none }, to_c],
    [Sale { ..to_b, source: "ca" }, to_c, back_to_a],
    [Sale { ..to_b, source: "ab" }],
  )
  expect refusal_of(listing(sales)) == :bad_sale
}

test "at the start, a sale needs units for all that had gone or been sold on" {
  // It's more than any of these sales charged.
  cost: Money = 1_000
  returned = Sale { ..to_c, id: "again", units: 0 }
  (sales, is_refused): (List<Sale>, Bool) = each(
    ([to_b, opened_with(to_c, units: 10, cost: cost)], false),
    ([to_b, opened_with(to_c, units: 11, cost: cost)], true),
    (
      [opened_with(to_b, units: 12, gone: 2), opened_with(to_c, units: 10, cost: cost, gone: 3)],
      false,
    ),
    ([opened_with(to_b, units: 12, gone: 3), opened_with(to_c, units: 10, cost: cost)], true),
    ([to_b, to_c, opened_with(returned, units: 4, cost: cost)], false),
    ([to_b, to_c, opened_with(returned, units: 5, cost: cost)], true),
    ([to_b, to_c, opened_with(returned, units: Int.max_value(), cost: cost)], true),
  )

  expect refusal_of(listing(sales)) == if is_refused { :bad_sale } else { none }
}

test "the units gone on each day have to be among those that the sale had then" {
  (at_start, at_end, through_resale, message): (Int, Int, Int, Text?) = each(
    (6, 0, 6, none),
    (13, 0, 0, "sale ab can't have 13 of 12 units gone at the start"),
    (0, 11, 0, "sale ab can't have 11 of 10 units gone at the end"),
    (7, 0, 6, "sale ab had too few units at the start for all that had gone or been sold on"),
    (7, 0, 0, "sale ab had too few units at the start for all that had gone or been sold on"),
  )

  source = Sale { ..opened_with(to_b, units: 12, gone: at_start), units_gone: at_end }
  resale = Sale { ..to_c, earlier: Earlier { units_gone: through_resale } }
  expect message_of(listing([source, resale])) == message
}

test "units that have gone, or are still with the next buyer, can't have been returned" {
  sales: List<Sale> = each(
    [opened_with(Sale { ..to_b, units: 0 }, units: 10, gone: 1)],
    [opened_with(Sale { ..to_b, units: 5 }, units: 10), to_c],
  )
  expect refusal_of(listing(sales)) == :bad_sale
}
