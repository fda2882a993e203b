import /consolidation { consolidate }
import /core/group { Earlier, Group, Sale }
import /core/money { Money }
import /core/refusal { Refusal }
import ./helpers {
  balance, book, bought_from, company, figure, group_figure, group_of, in_euros, last_period,
  listing, refusal_of, sale, sold_to, stocked, trading,
}

const ten_units = sale("s", "A", "B", units: 10, price: 150, cost: 100)

test "goods that are still held are shown at what they cost the group" {
  gone = each(0..=10)
  group = trading([Sale { ..ten_units, units_gone: gone }], b: stocked(Money(15) * (10 - gone)))
  report = consolidate(group)
  expect figure(report, "sales") == 0
  expect figure(report, "stock") == Money(10) * (10 - gone)
  expect figure(report, "cost of sales") == Money(10) * gone
  expect report.differences.is_empty()
}

test "a fraction of a cent isn't counted early" {
  group = trading([Sale { ..ten_units, units: 3, units_gone: 2, price: 101 }], b: stocked(33.67))

  // Two thirds of 1.00 has been earned, so 0.66 counts.
  expect figure(consolidate(group), "stock") == 33.33
}

test "a loss on goods that are still held doesn't count either" {
  group = trading([Sale { ..ten_units, price: 80 }], b: stocked(80))
  expect figure(consolidate(group), "stock") == 100
}

test "last period's profit counts in the period when the goods leave" {
  earlier = Sale { ..ten_units, units_gone: 9, earlier: Earlier { units_gone: 4 } }
  report = consolidate(listing([earlier]))
  expect group_figure(report, :group_reserves) == 30
  expect figure(report, "cost of sales") == -25
  expect figure(report, "stock") == -5
  expect report.adjustments[0].memo == "A's profit on sale s, with 1 of 10 units still held"
}

test "a foreign seller's profit comes out at the rate that it went in at" {
  var group = trading([ten_units], b: stocked(150))
  group.companies[0].currency = "EUR"
  expect figure(consolidate(group), "stock") == 150 - 55

  group = group_of([in_euros("A", []), company("B", [])])
  group.sales = [Sale { ..ten_units, earlier: Earlier { units_gone: 0, rate: 1.5 } }]
  expect figure(consolidate(group), "stock") == -75

  group.sales[0].earlier = Earlier { units_gone: 0 }
  expect refusal_of(group) == :missing_rate
}

test "goods in transit make no profit, and are listed as a difference" {
  report = consolidate(listing([ten_units], a: [sold_to("B", 150)]))
  expect report.differences.map(each => (each.deal.kind, each.amount)) == [(:goods, 150)]
  expect figure(report, "cost of sales") + group_figure(report, :unmatched_trade) == 0
}

test "the listed sales have to add up to what the seller booked" {
  var group = trading([ten_units], b: stocked(150))
  group.sales = each([], [Sale { ..ten_units, price: 150.01 }])
  expect refusal_of(group) == :unlisted_sales
}

// B marks its purchase and holds the goods, but A books the sale as if it were to an outsider.
fn marked_by_buyer_alone() -> Group {
  a = [balance("sales", -100_000), balance("cost of sales", 70_000)]
  listing([], a, b: [bought_from("A", 100_000)] + stocked(100_000))
}

test "a purchase of goods that no listed sale accounts for is refused" {
  var group = marked_by_buyer_alone()
  group.companies[1].currency = each("USD", "EUR")
  expect consolidate(group) fails Refusal {
    reason: :unlisted_sales,
    message: "no listed sale accounts for B's purchase of goods from A for 100000.00",
  }
}

test "a sale that has a purchase of its own doesn't account for another" {
  var group = marked_by_buyer_alone()
  group.companies[1].currency = each("USD", "EUR")
  book(edit group, "A", [sold_to("B", 150, "2")])
  book(edit group, "B", [bought_from("A", 120, "2")])
  group.sales = [ten_units]
  expect refusal_of(group) == :unlisted_sales
}

test "a purchase under another reference than its sale is only a disagreement" {
  b = [bought_from("A", 150, "order 7")] + stocked(150)
  var group = listing([ten_units], a: [sold_to("B", 150)], b: b)
  group.companies[1].currency = each("USD", "EUR")
  expect consolidate(group).differences.map(each => each.deal.reference) == ["", "order 7"]
}

test "a sale that was in transit when the period began accounts for a purchase" {
  (currency, price, units_gone, is_refused) = each(
    ("USD", Money(100_000), 0, false),
    ("USD", Money(99_999.99), 0, true),
    ("USD", Money(100_000), 1, true),
    ("EUR", Money(99_000), 0, false),
    ("EUR", Money(99_000), 1, true),
  )

  var group = marked_by_buyer_alone()
  group.companies[1].currency = currency
  group.sales = [last_period(Sale { ..ten_units, price }, gone: units_gone)]
  expect refusal_of(group) == if is_refused { :unlisted_sales } else { none }
}

test "a sale whose units had left by way of a resale wasn't in transit" {
  (gone_at_start, is_refused) = each((9, true), (0, false))
  sold = last_period(Sale { ..ten_units, price: 100_000, cost: 70_000 })
  sold_back = Sale {
    ..sale("back", "B", "A", units: 10, price: 100_000, cost: 100_000),
    source: sold.id,
    units_gone: 9,
    earlier: Earlier { units_gone: gone_at_start, rate: 1 },
  }

  var group = marked_by_buyer_alone()
  group.companies[1].currency = each("USD", "EUR")
  group.sales = [sold, sold_back]
  expect refusal_of(group) == if is_refused { :unlisted_sales } else { none }
}

test "a sale that makes no sense is refused" {
  var group = trading([ten_units], b: stocked(150))
  group.sales = [
    each(
      Sale { ..ten_units, buyer: "A" },
      Sale { ..ten_units, cost: -1 },
      Sale { ..ten_units, price: -1 },
      Sale { ..ten_units, units: 0 },
      Sale { ..ten_units, units_gone: -1 },
      Sale { ..ten_units, units_gone: 11 },
      Sale { ..ten_units, earlier: Earlier { units_gone: 11 } },
      Sale { ..ten_units, earlier: Earlier { units_gone: -1 } },
      Sale { ..ten_units, stock_account: "sales" },
      Sale { ..ten_units, cost_account: "stock" },
    ),
  ]
  expect refusal_of(group) == :bad_sale
}

test "both companies in a sale have to be in the group" {
  earlier = last_period(ten_units)
  sold = each(Sale { ..earlier, seller: "Z" }, Sale { ..earlier, buyer: "Z" })
  expect refusal_of(listing([sold])) == :unknown_company
}
