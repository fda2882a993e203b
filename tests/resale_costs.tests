// What a resale's cost is checked against: its source's price, on each day, or the buyer's figure.

import /consolidation { consolidate }
import /core/group { Earlier, Group, Sale }
import /core/money { Money }
import /core/refusal { Refusal }
import ./goods { to_b, to_c }
import ./helpers {
  balance, book, debt, figure, last_period, listing, message_of, opened_with, refusal_of, sale,
  stocked, trading,
}
import ./messy_groups { messy_group }
import ./resold { stocks }

// B buys ten units from A, and sells them all back.
fn round_trip(listed_cost: Money) -> Group {
  sales = [
    sale("out", "A", "B", units: 10, price: 100_000, cost: 70_000),
    Sale { ..sale("back", "B", "A", units: 10, price: 120_000, cost: listed_cost), source: "out" },
  ]

  trading(sales, a: stocked(120_000))
}

test "a resale can't have cost less than its source charged" {
  report = consolidate(round_trip(listed_cost: 100_000))
  expect figure(report, "stock") == 70_000 and report.profit == 0

  expect consolidate(round_trip(listed_cost: 70_000)) fails Refusal {
    reason: :bad_sale,
    message: "sale back's cost is 70000.00, but its source charged 100000.00 for those units. If B booked less, you can give the buyer's figure on sale out",
  }
}

test "a resale's cost may be rounded down, or include the seller's own costs" {
  // Six tenths of the price is 90.006.
  source = Sale { ..to_b, price: 150.01 }
  expect refusal_of(listing([source, Sale { ..to_c, cost: each(90, 90.01, 110) }])) is none
  expect refusal_of(listing([source, Sale { ..to_c, cost: 89.99 }])) == :bad_sale
}

test "a resale's cost isn't compared with a price in another currency" {
  var group =
    listing([to_b, Sale { ..to_c, cost: 75, earlier: Earlier { units_gone: 0, rate: 1.2 } }])
  group.companies[1].currency = "EUR"
  expect figure(consolidate(group), "stock") == -(50 + 54)
}

test "a resale's cost is compared whatever currency its own buyer uses" {
  var group = listing([to_b, Sale { ..to_c, cost: 89.99 }])
  group.companies[2].currency = "EUR"
  expect refusal_of(group) == :bad_sale
}

test "a resale's cost on each day is checked against its source's figures on that day" {
  (opening_cost, cost, is_refused): (Money, Money, Bool) =
    each((45, 90, false), (44.99, 90, true), (0, 90, true), (90, 89.99, true))
  sales = [opened_with(to_b, units: 20), opened_with(Sale { ..to_c, cost }, cost: opening_cost)]
  expect refusal_of(listing(sales)) == if is_refused { :bad_sale } else { none }
}

test "an opening cost may be rounded down, and is checked even if the resale is wholly returned" {
  // Six tenths of the price is 90.006.
  (cost, is_refused): (Money, Bool) = each((90, false), (89.99, true))
  returned = opened_with(Sale { ..to_c, units: 0 }, units: 6, cost: cost)
  expect refusal_of(listing([Sale { ..to_b, price: 150.01 }, returned]))
    == if is_refused { :bad_sale } else { none }
}

fn still_with_c(sales: [Sale]) -> Group { trading(sales, c: [balance("finished goods", 120_000)]) }

test "a resale's opening cost can't be less than its source charged" {
  (source, resale) = (last_period(resold.to_b), resold.to_c(10))
  report = consolidate(still_with_c([source, opened_with(resale, cost: 100_000)]))
  expect stocks(report) == [0, 70_000, 0] and report.profit == 0

  cost: Money = each(99_999.99, 70_000)
  mistaken = still_with_c([source, opened_with(resale, cost: cost)])
  expect refusal_of(mistaken) == :bad_sale
  expect message_of(mistaken)
    == "sale 2's opening cost is {cost}, but its source had charged 100000.00 for those units"
}

test "an opening cost is trusted if the source gives its buyer's figure" {
  source = Sale { ..last_period(resold.to_b), booked_by_buyer: 100_000 }
  expect refusal_of(still_with_c([source, opened_with(resold.to_c(10), cost: 99_000)])) is none
}

test "a rebate that comes off a resale's cost needs the old cost in its opening figures" {
  source = opened_with(Sale { ..resold.to_b, price: 90_000 }, price: 100_000)
  resale = Sale { ..resold.to_c(10), cost: 90_000 }
  report = consolidate(still_with_c([source, opened_with(resale, cost: 100_000)]))
  expect stocks(report) == [0, 70_000, 0] and report.profit == 0
  expect refusal_of(still_with_c([source, last_period(resale)])) == :bad_sale
}

// A charges B 100,000.00 for ten units, and B sells `units` of them to C, at 12,000.00 each.
fn misbooked(booked: Money, units: Int, cost: Money) -> Group {
  price = Money(12_000) * units
  bought = sale("ab", "A", "B", units: 10, price: 100_000, cost: 70_000)
  resale = sale("bc", "B", "C", units, price, cost)
  sales = [Sale { ..bought, booked_by_buyer: booked }, Sale { ..resale, source: "ab" }]
  var group = trading(sales, b: stocked(booked - cost), c: stocked(price))
  book(edit group, "A", [debt("receivable", 100_000, "B")])
  book(edit group, "B", [debt("payable", -booked, "A")])
  group
}

test "reselling goods that were booked too low makes no profit" {
  report = consolidate(misbooked(booked: 99_000, units: 10, cost: 99_000))
  expect report.profit == 0 and figure(report, "stock") == 69_000
  expect report.differences.map(each => (each.deal.kind, each.amount))
    == [(:goods, 1_000), (:debt, 1_000)]
}

test "a resale can't have cost less than its seller booked" {
  expect consolidate(misbooked(booked: 99_000, units: 10, cost: 98_999.99)) fails Refusal {
    reason: :bad_sale,
    message: "sale bc's cost is 98999.99, but B booked 99000.00 for those units",
  }
}

test "without the buyer's figure, its own cost is refused" {
  var group = misbooked(booked: 99_000, units: 10, cost: 99_000)
  group.sales[0].booked_by_buyer = none
  expect refusal_of(group) == :bad_sale
}

test "of goods that were booked too low, only the unit that leaves makes a profit" {
  var group = misbooked(booked: 99_000, units: 4, cost: 39_600)
  group.sales[1].units_gone = 1
  book(edit group, "C", [balance("sales", -15_000)] + stocked(-12_000))
  report = consolidate(group)
  expect report.profit == 8_100 and figure(report, "stock") == 62_100
}

test "the buyer's figure is the least that a resale can cost, across currencies too" {
  (cost, is_too_low) = each((Money(90_909.09), false), (Money(63_636.36), true))
  var group = misbooked(booked: 90_909.09, units: 10, cost)
  group.companies[1].currency = "EUR"
  expect refusal_of(group) == if is_too_low { :bad_sale } else { none }

  group.sales[0].booked_by_buyer = none
  expect refusal_of(group) is none
}

test "the buyer's figure changes nothing in a report" (seed: u64) {
  var group = messy_group(seed)
  before = consolidate(group)
  for edit sold in group.sales {
    sold.booked_by_buyer = Money.units((sold.booked_by_buyer else sold.price).units / 2)
  }

  expect consolidate(group) == before
}

test "a resale's part of the buyer's figure is rounded down, and takes the place of the price" {
  (booked, least) = each((Money(140.01), Money(84)), (Money(160.01), Money(96)))
  source = Sale { ..to_b, booked_by_buyer: booked }
  expect refusal_of(listing([source, Sale { ..to_c, cost: least }])) is none
  expect refusal_of(listing([source, Sale { ..to_c, cost: least - 0.01 }])) == :bad_sale
}

test "the buyer's figure can be zero, but not negative" {
  free = Sale { ..to_c, cost: 0 }
  resales: List<Sale> = each([], [free])
  expect refusal_of(listing(resales + [Sale { ..to_b, booked_by_buyer: 0 }])) is none
  expect refusal_of(listing(resales + [Sale { ..to_b, booked_by_buyer: -0.01 }])) == :bad_sale
}
