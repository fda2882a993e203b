// Rebates, returns and extra charges on a sale from an earlier period.

import /consolidation { consolidate }
import /core/group { Earlier, Group, Opening, Sale }
import /core/money { Money }
import /core/refusal { Refusal }
import ./helpers {
  balance, book, bought_from, figure, message_of, opened_with, refusal_of, sale, stocked, trading,
}

const opening = Opening { units: 10, price: 100_000, cost: 70_000 }

// Last period's sale from A to B, as it now stands.
fn now(units: Int, price: Money, cost: Money) -> Sale {
  opened_with(sale("ab", "A", "B", units, price, cost), opening.units, opening.price, opening.cost)
}

// A has restocked whatever came back, and B holds the rest at its net price.
fn restocked(net: Sale) -> Group {
  trading(
    [net],
    a: [balance("retained", opening.cost - opening.price)] + stocked(opening.cost - net.cost),
    b: [balance("stock", opening.price)] + stocked(net.price - opening.price),
  )
}

fn rebated() -> Group { restocked(now(units: 10, price: 90_000, cost: 70_000)) }

test "a rebate, an extra charge or a return changes neither profit nor stock" {
  net = each(
    now(units: 10, price: 90_000, cost: 70_000),
    now(units: 10, price: 105_000, cost: 70_000),
    now(units: 6, price: 60_000, cost: 42_000),
    now(units: 0, price: 0, cost: 0),
  )

  report = consolidate(restocked(net))
  expect report.profit == 0 and figure(report, "stock") == 70_000
  expect report.differences.is_empty()
}

test "a sale that's wholly returned holds nothing back, even if it wasn't credited in full" {
  var group = restocked(now(units: 0, price: 5_000, cost: 0))
  book(edit group, "B", stocked(-5_000))
  report = consolidate(group)
  expect report.profit == 0 and figure(report, "stock") == 70_000
  expect report.adjustments[1].memo
    == "A's profit on sale ab, with 0 of 10 units still held, and 10 returned"
}

test "the change in a sale's price has to be what its seller marked" {
  var group = rebated()
  group.sales[0].price = 91_000
  expect consolidate(group) fails Refusal {
    reason: :unlisted_sales,
    message: "A's booked sales of goods to B, less those listed, come to -1000.00",
  }
}

test "opening figures that make no sense are refused" {
  (units, given, flaw) = each(
    (11, opening, "can't have 10 units at the start, and 11 at the end"),
    (10, Opening { ..opening, units: 0 }, "can't have 0 units at the start, and 10 at the end"),
    (0, Opening { ..opening, units: 0 }, "has no units"),
    (-1, opening, "has no units"),
    (10, Opening { ..opening, price: -0.01 }, "has a negative opening price or cost"),
    (10, Opening { ..opening, cost: -0.01 }, "has a negative opening price or cost"),
  )

  var group = rebated()
  group.sales[0].units = units
  group.sales[0].earlier = Earlier { units_gone: 0, opening: given }
  expect refusal_of(group) == :bad_sale and message_of(group) == "sale ab {flaw}"
}

test "an earlier sale with no units is refused if it doesn't say what was returned" {
  var group = restocked(now(units: 0, price: 0, cost: 0))
  group.sales[0].earlier = Earlier { units_gone: 0 }
  expect refusal_of(group) == :bad_sale
}

test "a credited sale that was in transit is cover for its opening price" {
  (purchase, is_refused) = each((Money(100_000), false), (Money(100_000.01), true))
  var group = rebated()
  book(edit group, "B", [bought_from("A", purchase, "INV-1"), balance("cost of sales", -purchase)])
  if is_refused {
    expect refusal_of(group) == :unlisted_sales
    return
  }

  report = consolidate(group)
  expect report.profit == 0 and figure(report, "stock") == 70_000
  expect report.differences.map(each => (each.deal.reference, each.amount)) == [("INV-1", -100_000)]
}

test "the seller's outside owners bear the rebate on units that have gone" {
  net = Sale {
    ..now(units: 10, price: 90_000, cost: 70_000),
    seller: "C",
    units_gone: 6,
    earlier: Earlier { units_gone: 2, opening },
  }

  b = [
    balance("cost of sales", 80_000 - 36_000),
    balance("sales", -60_000),
    balance("stock", 36_000),
  ]
  var group = trading([net], b: b, c: [balance("retained", -30_000)])
  group.holdings[1].percent = 80
  report = consolidate(group)
  held_back = report.adjustments.filter(entry => entry.purpose == :profit_in_stock)
  expect held_back[0].lines.map(line => line.amount) == [24_000, -16_000, -8_000]
  expect report.profit == 32_000 and figure(report, "stock") == 28_000
  expect report.outside.map(share => (share.company, share.profit)) == [("C", 1_200)]
}

test "a rebate on goods that were already sold on changes neither profit nor stock" {
  resale = Sale { ..sale("bc", "B", "C", units: 10, price: 120_000, cost: 90_000), source: "ab" }
  sales = [now(units: 10, price: 90_000, cost: 70_000), opened_with(resale, cost: 100_000)]
  report =
    consolidate(trading(sales, a: [balance("retained", -30_000)], c: [balance("stock", 120_000)]))
  expect report.profit == 0 and figure(report, "stock") == 70_000
}

test "an outsider's return takes back the profit, whether or not the goods go back to the seller" {
  net = each(
    now(units: 10, price: 100_000, cost: 70_000),
    now(units: 6, price: 60_000, cost: 42_000),
  )
  var group = restocked(Sale { ..net, units_gone: 6, earlier: Earlier { units_gone: 10, opening } })

  // B began with none of the ten, and got four back.
  book(edit group, "B", [
    balance("stock", -100_000 + 40_000),
    balance("sales", 60_000),
    balance("cost of sales", -40_000),
  ])

  report = consolidate(group)
  expect report.profit == -32_000 and figure(report, "stock") == 28_000
  expect report.differences.is_empty()
}
