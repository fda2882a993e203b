// Goods that are sold on by a company that didn't book what it was charged for them.

import /consolidation { consolidate }
import /core/group { Group, Sale }
import /core/money { Money }
import /core/refusal { Refusal }
import ./helpers { balance, book, debt, figure, refusal_of, sale, stocked, trading }
import ./messy_groups { messy_group }

// A charges B 100,000.00 for ten units, and B sells `units` of them to C, at 12,000.00 each.
fn misbooked(booked: Money, units: Int, cost: Money) -> Group {
  price = Money(12_000) * units
  bought = sale("ab", "A", "B", units: 10, price: 100_000, cost: 70_000)
  resold = sale("bc", "B", "C", units, price, cost)
  sales = [Sale { ..bought, booked_by_buyer: booked }, Sale { ..resold, source: "ab" }]
  var group = trading(sales, b: stocked(booked - cost), c: stocked(price))
  book(edit group, "A", [debt("receivable", 100_000, "B")])
  book(edit group, "B", [debt("payable", -booked, "A")])
  group
}

test "reselling goods that were booked too low makes no profit" {
  report = consolidate(misbooked(booked: 99_000, units: 10, cost: 99_000))
  expect report.profit == 0 and figure(report, "stock") == 69_000
  expect report.differences.map(each => (each.deal.kind, each.amount))
    == [(:goods, 1_000), (:debt, 1_000)]
}

test "a resale can't have cost less than its seller booked" {
  expect consolidate(misbooked(booked: 99_000, units: 10, cost: 98_999.99)) fails Refusal {
    reason: :bad_sale,
    message: "sale bc's cost is 98999.99, but B booked 99000.00 for those units",
  }
}

test "without the buyer's figure, its own cost is refused" {
  var group = misbooked(booked: 99_000, units: 10, cost: 99_000)
  group.sales[0].booked_by_buyer = none
  expect refusal_of(group) == :bad_sale
}

test "of goods that were booked too low, only the unit that leaves makes a profit" {
  var group = misbooked(booked: 99_000, units: 4, cost: 39_600)
  group.sales[1].units_gone = 1
  book(edit group, "C", [balance("sales", -15_000)] + stocked(-12_000))
  report = consolidate(group)
  expect report.profit == 8_100 and figure(report, "stock") == 62_100
}

test "the buyer's figure is the least that a resale can cost, across currencies too" {
  (cost, is_too_low) = each((Money(90_909.09), false), (Money(63_636.36), true))
  var group = misbooked(booked: 90_909.09, units: 10, cost)
  group.companies[1].currency = "EUR"
  expect refusal_of(group) == if is_too_low { :bad_sale } else { none }

  group.sales[0].booked_by_buyer = none
  expect refusal_of(group) is none
}

test "the buyer's figure changes nothing in a report" (seed: u64) {
  var group = messy_group(seed)
  before = consolidate(group)
  for edit sold in group.sales {
    sold.booked_by_buyer = Money.units((sold.booked_by_buyer else sold.price).units / 2)
  }

  expect consolidate(group) == before
}
