// The profit that's held back on goods that are still in the group.

import /consolidation { consolidate }
import /core/group { Earlier, Sale }
import /core/money { Money }
import ./helpers {
  company, figure, group_figure, group_of, in_euros, listing, refusal_of, sale, sold_to, stocked,
  trading,
}

pub const ten_units = sale("s", "A", "B", units: 10, price: 150, cost: 100)

test "goods that are still held are shown at what they cost the group" {
  gone = each(0..=10)
  group = trading([Sale { ..ten_units, units_gone: gone }], b: stocked(Money(15) * (10 - gone)))
  report = consolidate(group)
  expect figure(report, "sales") == 0
  expect figure(report, "stock") == Money(10) * (10 - gone)
  expect figure(report, "cost of sales") == Money(10) * gone
  expect report.differences.is_empty()
}

test "a fraction of a cent isn't counted early" {
  group = trading([Sale { ..ten_units, units: 3, units_gone: 2, price: 101 }], b: stocked(33.67))

  // Two thirds of 1.00 has been earned, so 0.66 counts.
  expect figure(consolidate(group), "stock") == 33.33
}

test "a loss on goods that are still held doesn't count either" {
  group = trading([Sale { ..ten_units, price: 80 }], b: stocked(80))
  expect figure(consolidate(group), "stock") == 100
}

test "last period's profit counts in the period when the goods leave" {
  earlier = Sale { ..ten_units, units_gone: 9, earlier: Earlier { units_gone: 4 } }
  report = consolidate(listing([earlier]))
  expect group_figure(report, :group_reserves) == 30
  expect figure(report, "cost of sales") == -25
  expect figure(report, "stock") == -5
  expect report.adjustments[0].memo == "A's profit on sale s, with 1 of 10 units still held"
}

test "a foreign seller's profit comes out at the rate that it went in at" {
  var group = trading([ten_units], b: stocked(150))
  group.companies[0].currency = "EUR"
  expect figure(consolidate(group), "stock") == 150 - 55

  group = group_of([in_euros("A", []), company("B", [])])
  group.sales = [Sale { ..ten_units, earlier: Earlier { units_gone: 0, rate: 1.5 } }]
  expect figure(consolidate(group), "stock") == -75

  group.sales[0].earlier = Earlier { units_gone: 0 }
  expect refusal_of(group) == :missing_rate
}

test "goods in transit make no profit, and are listed as a difference" {
  report = consolidate(listing([ten_units], a: [sold_to("B", 150)]))
  expect report.differences.map(each => (each.deal.kind, each.amount)) == [(:goods, 150)]
  expect figure(report, "cost of sales") + group_figure(report, :unmatched_trade) == 0
}
