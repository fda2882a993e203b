import /core/group { Earlier, Group, Sale }
import /consolidation { consolidate }
import /core/money { Money }
import /core/refusal { Refusal }
import ./helpers {
  figure, group_figure, last_period, listing, message_of, opened_with, refusal_of, sale, stocked,
  trading,
}

// They're from an earlier period, so that the companies need no books.
const to_b = last_period(sale("ab", "A", "B", units: 10, price: 150, cost: 100))

const to_c =
  last_period(Sale { ..sale("bc", "B", "C", units: 6, price: 120, cost: 90), source: "ab" })

const back_to_a =
  last_period(Sale { ..sale("ca", "C", "A", units: 2, price: 42, cost: 40), source: "bc" })

test "selling goods on within the group earns nothing" {
  expect figure(consolidate(listing([to_b, to_c, back_to_a])), "stock") == -(50 + 30 + 2)
}

test "a unit that leaves earns every profit along its way, in whatever order sales are listed" {
  last = Sale { ..back_to_a, units_gone: 1 }
  sales: List<Sale> = each([to_b, to_c, last], [last, to_c, to_b], [to_c, last, to_b])
  report = consolidate(listing(sales))
  expect figure(report, "cost of sales") == -(5 + 5 + 1)
  expect figure(report, "stock") == -(45 + 25 + 1)
}

test "a unit that left in an earlier period isn't earned again" {
  resale = last_period(to_c, gone: 2)
  report = consolidate(listing([to_b, resale]))
  expect figure(report, "cost of sales") == 0
  expect group_figure(report, :group_reserves) == 40 + 20
}

test "a unit that an outsider returns has every profit along its way held back again" {
  resale = Sale { ..to_c, units_gone: 2, earlier: Earlier { units_gone: 3 } }
  report = consolidate(listing([to_b, resale]))
  expect report.profit == -(5 + 5) and figure(report, "stock") == -(40 + 20)
}

test "a source has to be able to supply its resales" {
  sales: List<Sale> = each(
    [to_c],
    [Sale { ..to_b, units_gone: 5 }, to_c],
    [to_b, to_c, Sale { ..to_c, id: "again" }],
    [to_b, Sale { ..back_to_a, source: "ab" }],
    [Sale { ..to_b, earlier: none }, to_c],
    [Sale { ..to_b, source: "ca" }, to_c, back_to_a],
    [Sale { ..to_b, source: "ab" }],
  )
  expect refusal_of(listing(sales)) == :bad_sale
}

test "at the start, a sale needs units for all that had gone or been sold on" {
  // It's more than any of these sales charged.
  cost: Money = 1_000
  returned = Sale { ..to_c, id: "again", units: 0 }
  (sales, is_refused): (List<Sale>, Bool) = each(
    ([to_b, opened_with(to_c, units: 10, cost: cost)], false),
    ([to_b, opened_with(to_c, units: 11, cost: cost)], true),
    (
      [opened_with(to_b, units: 12, gone: 2), opened_with(to_c, units: 10, cost: cost, gone: 3)],
      false,
    ),
    ([opened_with(to_b, units: 12, gone: 3), opened_with(to_c, units: 10, cost: cost)], true),
    ([to_b, to_c, opened_with(returned, units: 4, cost: cost)], false),
    ([to_b, to_c, opened_with(returned, units: 5, cost: cost)], true),
    ([to_b, to_c, opened_with(returned, units: Int.max_value(), cost: cost)], true),
  )

  expect refusal_of(listing(sales)) == if is_refused { :bad_sale } else { none }
}

test "the units gone on each day have to be among those that the sale had then" {
  (at_start, at_end, through_resale, message): (Int, Int, Int, Text?) = each(
    (6, 0, 6, none),
    (13, 0, 0, "sale ab can't have 13 of 12 units gone at the start"),
    (0, 11, 0, "sale ab can't have 11 of 10 units gone at the end"),
    (7, 0, 6, "sale ab had too few units at the start for all that had gone or been sold on"),
    (7, 0, 0, "sale ab had too few units at the start for all that had gone or been sold on"),
  )

  source = Sale { ..opened_with(to_b, units: 12, gone: at_start), units_gone: at_end }
  resale = Sale { ..to_c, earlier: Earlier { units_gone: through_resale } }
  expect message_of(listing([source, resale])) == message
}

test "units that have gone, or are still with the next buyer, can't have been returned" {
  sales: List<Sale> = each(
    [opened_with(Sale { ..to_b, units: 0 }, units: 10, gone: 1)],
    [opened_with(Sale { ..to_b, units: 5 }, units: 10), to_c],
  )
  expect refusal_of(listing(sales)) == :bad_sale
}

test "a resale's cost on each day is checked against its source's figures on that day" {
  (opening_cost, cost, is_refused): (Money, Money, Bool) =
    each((45, 90, false), (44.99, 90, true), (0, 90, true), (90, 89.99, true))
  sales = [opened_with(to_b, units: 20), opened_with(Sale { ..to_c, cost }, cost: opening_cost)]
  expect refusal_of(listing(sales)) == if is_refused { :bad_sale } else { none }
}

test "an opening cost may be rounded down, and is checked even if the resale is wholly returned" {
  // Six tenths of the price is 90.006.
  (cost, is_refused): (Money, Bool) = each((90, false), (89.99, true))
  returned = opened_with(Sale { ..to_c, units: 0 }, units: 6, cost: cost)
  expect refusal_of(listing([Sale { ..to_b, price: 150.01 }, returned]))
    == if is_refused { :bad_sale } else { none }
}

test "a sale can't be listed twice" { expect refusal_of(listing([to_b, to_b])) == :duplicate }

// B buys ten units from A, and sells them all back.
fn round_trip(listed_cost: Money) -> Group {
  sales = [
    sale("out", "A", "B", units: 10, price: 100_000, cost: 70_000),
    Sale { ..sale("back", "B", "A", units: 10, price: 120_000, cost: listed_cost), source: "out" },
  ]

  trading(sales, a: stocked(120_000))
}

test "a resale can't have cost less than its source charged" {
  report = consolidate(round_trip(listed_cost: 100_000))
  expect figure(report, "stock") == 70_000 and report.profit == 0

  expect consolidate(round_trip(listed_cost: 70_000)) fails Refusal {
    reason: :bad_sale,
    message: "sale back's cost is 70000.00, but its source charged 100000.00 for those units. If B booked less, you can give the buyer's figure on sale out",
  }
}

test "a resale's cost may be rounded down, or include the seller's own costs" {
  // Six tenths of the price is 90.006.
  source = Sale { ..to_b, price: 150.01 }
  expect refusal_of(listing([source, Sale { ..to_c, cost: each(90, 90.01, 110) }])) is none
  expect refusal_of(listing([source, Sale { ..to_c, cost: 89.99 }])) == :bad_sale
}

test "a resale's part of the buyer's figure is rounded down, and takes the place of the price" {
  (booked, least) = each((Money(140.01), Money(84)), (Money(160.01), Money(96)))
  source = Sale { ..to_b, booked_by_buyer: booked }
  expect refusal_of(listing([source, Sale { ..to_c, cost: least }])) is none
  expect refusal_of(listing([source, Sale { ..to_c, cost: least - 0.01 }])) == :bad_sale
}

test "the buyer's figure can be zero, but not negative" {
  free = Sale { ..to_c, cost: 0 }
  resales: List<Sale> = each([], [free])
  expect refusal_of(listing(resales + [Sale { ..to_b, booked_by_buyer: 0 }])) is none
  expect refusal_of(listing(resales + [Sale { ..to_b, booked_by_buyer: -0.01 }])) == :bad_sale
}

test "a resale's cost isn't compared with a price in another currency" {
  var group =
    listing([to_b, Sale { ..to_c, cost: 75, earlier: Earlier { units_gone: 0, rate: 1.2 } }])
  group.companies[1].currency = "EUR"
  expect figure(consolidate(group), "stock") == -(50 + 54)
}

test "a resale's cost is compared whatever currency its own buyer uses" {
  var group = listing([to_b, Sale { ..to_c, cost: 89.99 }])
  group.companies[2].currency = "EUR"
  expect refusal_of(group) == :bad_sale
}
