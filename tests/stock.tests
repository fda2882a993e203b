import /consolidation { consolidate }
import /core/group { Earlier, Group, Sale }
import /core/money { Money }
import /core/refusal { Refusal }
import ./helpers {
  balance, company, figure, group_figure, group_of, in_euros, last_period, refusal_of, sale, under,
  with_cash, with_partner,
}

// A bought goods for `cost` and sold them to B, whose stock is what it hasn't sold on.
fn sold_to_b(sale: Sale, stock: Money) -> Group {
  seller = company("A", with_cash([
    with_partner(:goods, "sales", -sale.price, "B"),
    balance("cost of sales", sale.cost),
  ]))

  buyer = company("B", with_cash([
    with_partner(:goods, "cost of sales", sale.price, "A"),
    balance("cost of sales", -stock),
    balance("stock", stock),
  ]))

  Group { ..group_of([seller, buyer]), sales: [sale] }
}

const ten_units = sale("s", "A", "B", units: 10, price: 150, cost: 100)

test "goods that are still held are shown at what they cost the group" {
  gone = each(0..=10)
  group = sold_to_b(Sale { ..ten_units, units_gone: gone }, stock: Money(15) * (10 - gone))
  report = consolidate(group)
  expect figure(report, "sales") == 0
  expect figure(report, "stock") == Money(10) * (10 - gone)
  expect figure(report, "cost of sales") == Money(10) * gone
  expect report.differences.is_empty()
}

test "a fraction of a cent isn't counted early" {
  group = sold_to_b(Sale { ..ten_units, units: 3, units_gone: 2, price: 101 }, stock: 33.67)

  // Two thirds of 1.00 has been earned, so 0.66 counts.
  expect figure(consolidate(group), "stock") == 33.33
}

test "a loss on goods that are still held doesn't count either" {
  group = sold_to_b(Sale { ..ten_units, price: 80 }, stock: 80)
  expect figure(consolidate(group), "stock") == 100
}

test "last period's profit counts in the period when the goods leave" {
  earlier = Sale { ..ten_units, units_gone: 9, earlier: Earlier { units_gone: 4 } }
  report = consolidate(Group { ..group_of([company("A", []), company("B", [])]), sales: [earlier] })
  expect group_figure(report, :group_reserves) == 30
  expect figure(report, "cost of sales") == -25
  expect figure(report, "stock") == -5
  expect report.adjustments[0].memo == "A's profit on sale s, with 1 of 10 units still held"
}

test "a foreign seller's profit comes out at the rate that it went in at" {
  var group = sold_to_b(ten_units, stock: 150)
  group.companies[0].currency = "EUR"
  expect figure(consolidate(group), "stock") == 150 - 55

  group = group_of([in_euros("A", []), company("B", [])])
  group.sales = [Sale { ..ten_units, earlier: Earlier { units_gone: 0, rate: 1.5 } }]
  expect figure(consolidate(group), "stock") == -75

  group.sales[0].earlier = Earlier { units_gone: 0 }
  expect refusal_of(group) == :missing_rate
}

test "goods in transit make no profit, and are listed as a difference" {
  var group = sold_to_b(ten_units, stock: 0)
  group.companies[1].balances = []
  report = consolidate(group)
  expect report.differences.map(each => (each.deal.kind, each.amount)) == [(:goods, 150)]
  expect figure(report, "cost of sales") + group_figure(report, :unmatched_trade) == 0
}

test "the listed sales have to add up to what the seller booked" {
  var group = sold_to_b(ten_units, stock: 150)
  group.sales = each([], [Sale { ..ten_units, price: 150.01 }])
  expect refusal_of(group) == :unlisted_sales
}

// B marks its purchase and holds the goods, but A books the sale as if it were to an outsider.
fn marked_by_buyer_alone() -> Group {
  var group = sold_to_b(Sale { ..ten_units, price: 100_000, cost: 70_000 }, stock: 100_000)
  group.companies[0].balances[0].dealing = none
  group.sales = []
  group
}

test "a purchase of goods that no listed sale accounts for is refused" {
  var group = marked_by_buyer_alone()
  group.companies[1].currency = each("USD", "EUR")
  expect consolidate(group) fails Refusal {
    reason: :unlisted_sales,
    message: "no listed sale accounts for B's purchase of goods from A for 100000.00",
  }
}

test "a sale that has a purchase of its own doesn't account for another" {
  var group = marked_by_buyer_alone()
  group.companies[1].currency = each("USD", "EUR")
  group.companies[0].balances += with_cash([under("2", with_partner(:goods, "sales", -150, "B"))])
  group.companies[1].balances += with_cash([
    under("2", with_partner(:goods, "cost of sales", 120, "A")),
  ])
  group.sales = [ten_units]
  expect refusal_of(group) == :unlisted_sales
}

test "a purchase under another reference than its sale is only a disagreement" {
  var group = sold_to_b(ten_units, stock: 150)
  group.companies[1].currency = each("USD", "EUR")
  group.companies[1].balances[0] = under("order 7", group.companies[1].balances[0])
  expect consolidate(group).differences.map(each => each.deal.reference) == ["", "order 7"]
}

test "a sale that was in transit when the period began accounts for a purchase" {
  (currency, price, units_gone, is_refused) = each(
    ("USD", Money(100_000), 0, false),
    ("USD", Money(99_999.99), 0, true),
    ("USD", Money(100_000), 1, true),
    ("EUR", Money(99_000), 0, false),
    ("EUR", Money(99_000), 1, true),
  )

  var group = marked_by_buyer_alone()
  group.companies[1].currency = currency
  group.sales = [last_period(Sale { ..ten_units, price }, gone: units_gone)]
  expect refusal_of(group) == if is_refused { :unlisted_sales } else { none }
}

test "a sale whose units had left by way of a resale wasn't in transit" {
  (gone_at_start, is_refused) = each((9, true), (0, false))
  sold = last_period(Sale { ..ten_units, price: 100_000, cost: 70_000 })
  sold_back = Sale {
    ..sale("back", "B", "A", units: 10, price: 100_000, cost: 100_000),
    source: sold.id,
    units_gone: 9,
    earlier: Earlier { units_gone: gone_at_start, rate: 1 },
  }

  var group = marked_by_buyer_alone()
  group.companies[1].currency = each("USD", "EUR")
  group.sales = [sold, sold_back]
  expect refusal_of(group) == if is_refused { :unlisted_sales } else { none }
}

test "a sale that makes no sense is refused" {
  var group = sold_to_b(ten_units, stock: 150)
  group.sales = [
    each(
      Sale { ..ten_units, buyer: "A" },
      Sale { ..ten_units, cost: -1 },
      Sale { ..ten_units, price: -1 },
      Sale { ..ten_units, units: 0 },
      Sale { ..ten_units, units_gone: -1 },
      Sale { ..ten_units, units_gone: 11 },
      Sale { ..ten_units, earlier: Earlier { units_gone: 11 } },
      Sale { ..ten_units, earlier: Earlier { units_gone: -1 } },
      Sale { ..ten_units, stock_account: "sales" },
      Sale { ..ten_units, cost_account: "stock" },
    ),
  ]
  expect refusal_of(group) == :bad_sale
}

test "both companies in a sale have to be in the group" {
  earlier = last_period(ten_units)
  var group = group_of([company("A", []), company("B", [])])
  group.sales = [each(Sale { ..earlier, seller: "Z" }, Sale { ..earlier, buyer: "Z" })]
  expect refusal_of(group) == :unknown_company
}
