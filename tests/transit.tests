// Cash and goods in transit.

import /consolidation { Report, consolidate }
import /core/group {
  Balance, Cash, CurrencyAmount, DebtId, Earlier, GoodsAtEnd, GoodsAtStart, Group, Item, Sale,
}
import /core/money { Money }
import /core/refusal { Reason }
import ./helpers {
  balance, bought_from, debt, explained, figure, group_figure, invoiced, last_period, listing,
  message_of, opened_with, refusal_of, sale, sold_to, stocked, three_companies, unmatched_by_deal,
}

const owed_by_b = DebtId { payee: "A", payer: "B" }
const owed_by_c = DebtId { payee: "A", payer: "C" }

fn cash(amount: Money, paying: DebtId = owed_by_c, account: Str = "cash") -> Item {
  Item { currency: "USD", amount, contents: :cash(Cash { debt: paying, account }) }
}

fn in_currency(currency: Str, item: Item) -> Item { Item { ..item, currency } }

fn partly_repaid(in_transit: [Item]) -> Group {
  group = three_companies(a: [debt("receivable", 100_000, "C")], c: [debt("payable", -60_000, "A")])
  Group { ..group, in_transit }
}

test "cash in transit is added to its account, and to the payer's side of its debt" {
  report = consolidate(partly_repaid([cash(40_000)]))
  expect figure(report, "cash") == figure(consolidate(partly_repaid([])), "cash") + 40_000
  expect report.differences.is_empty() and group_figure(report, :unmatched_debts) == 0
  expect explained(report) == [(:cash_in_transit, "C", 40_000)]
  expect report.adjustments.filter(entry => entry.purpose == :in_transit).map(entry => entry.memo)
    == ["C's cash in transit, on C's debt to A"]
}

test "a wrong amount leaves a difference, which keeps the booked figures" {
  report = consolidate(partly_repaid([cash(45_000)]))
  expect report.differences.map(each => (each.by_payee.local, each.by_payer.local, each.amount))
    == [(100_000, 60_000, -5_000)]
  expect report.differences[0].gap == CurrencyAmount { currency: "USD", amount: -5_000 }
}

test "a reference that neither company has marked leaves two differences" {
  report = consolidate(partly_repaid([cash(40_000, DebtId { ..owed_by_c, reference: "loan" })]))
  expect report.differences.map(each => (each.deal.reference, each.amount))
    == [("", 40_000), ("loan", -40_000)]
}

test "cash that overpays a debt has to be split between the two directions" {
  var group =
    listing([], a: [debt("receivable", 100_000, "B")], b: [debt("receivable", 50_000, "A")])
  group.in_transit = [cash(150_000, owed_by_b)]
  expect consolidate(group).differences.map(each => (each.deal.payer, each.amount))
    == [("B", -50_000), ("A", 50_000)]

  group.in_transit = [cash(100_000, owed_by_b), cash(50_000, DebtId { payee: "B", payer: "A" })]
  expect consolidate(group).differences.is_empty()
}

test "one debt can be explained by both cash and exchange" {
  var group = three_companies(a: [debt("receivable", 100, "B")], b: [
    invoiced(-60, "USD", debt("payable", -55, "A")),
  ])

  group.in_transit = [cash(40, owed_by_b)]
  report = consolidate(group)
  expect report.differences.is_empty()
  expect explained(report) == [(:cash_in_transit, "B", 40), (:exchange, "B", -6)]
}

test "with an item and several currencies, a deal is compared in the group's alone" {
  report = consolidate(partly_repaid([in_currency("EUR", cash(33_333.33))]))
  expect report.differences.is_empty() and explained(report) == [(:cash_in_transit, "C", 40_000)]
}

test "a debt that's paid off is compared as if its line of 0.00 weren't there" {
  owed = invoiced(100_000, "EUR", debt("receivable", 100_000, "C"))
  var group = three_companies(a: [owed], c: [debt("payable", 0, "A")])
  group.in_transit = [in_currency("EUR", cash(100_000))]
  report = consolidate(group)
  expect report.differences.is_empty()
  expect explained(report) == [(:cash_in_transit, "C", 120_000), (:exchange, "A", -20_000)]
}

test "cash that makes no sense is refused" {
  (item, reason): (Item, Reason) = each(
    (cash(0), :bad_item),
    (cash(1, account: "payable"), :bad_item),
    (cash(1, DebtId { payee: "A", payer: "A" }), :bad_item),
    (cash(1, DebtId { payee: "Z", payer: "C" }), :unknown_company),
    (cash(1, DebtId { payee: "A", payer: "Z" }), :unknown_company),
    (cash(1, account: "bank"), :unknown_account),
    (in_currency("GBP", cash(1)), :missing_rate),
  )

  expect refusal_of(partly_repaid([item])) == reason
  expect message_of(partly_repaid([cash(-1)]))
    == "an item of cash in transit, on C's debt to A, has to be above zero"
}

const to_c = sale("s", "A", "C", units: 10, price: 100_000, cost: 70_000)
const earlier_to_c = last_period(to_c)

fn at_end(amount: Money, paid_by: DebtId = owed_by_c) -> Item {
  Item { currency: "USD", amount, contents: :goods_at_end(GoodsAtEnd { sale: "s", debt: paid_by }) }
}

fn at_start(amount: Money) -> Item {
  Item { currency: "USD", amount, contents: :goods_at_start(GoodsAtStart { sale: "s" }) }
}

fn shipment_to(buyer: Str) -> List<Balance> {
  [sold_to(buyer, 100_000), balance("cost of sales", 70_000)]
}

// A is owed the price, and C has booked nothing.
fn shipped(in_transit: [Item]) -> Group {
  Group {
    ..three_companies(a: shipment_to("C") + [debt("receivable", 100_000, "C")]),
    sales: [to_c],
    in_transit,
  }
}

fn shipped_last_period(booked_by_c: [Balance], in_transit: [Item]) -> Group {
  a = [debt("receivable", 100_000, "C"), balance("retained", -30_000)]
  Group { ..three_companies(a, c: booked_by_c), sales: [earlier_to_c], in_transit }
}

fn arrival() -> List<Balance> {
  [bought_from("A", 100_000), debt("payable", -100_000, "A")] + stocked(100_000)
}

fn expect_only_stock(report: Report, stock: Money) {
  expect figure(report, "stock") == stock and figure(report, "cost of sales") == 0
  expect report.profit == 0 and report.differences.is_empty()
}

test "goods in transit at the end are stock, at what they cost the group" {
  expect_only_stock(consolidate(shipped([at_end(100_000)])), 70_000)
}

test "goods that were paid for in advance name the debt that the buyer is owed" {
  group = three_companies(a: shipment_to("C"), c: [debt("receivable", 100_000, "A")])
  item = at_end(100_000, DebtId { payee: "C", payer: "A" })
  expect_only_stock(consolidate(Group { ..group, sales: [to_c], in_transit: [item] }), 70_000)
}

test "goods of too low an amount leave a difference in both deals" {
  report = consolidate(shipped([at_end(99_000)]))
  expect figure(report, "stock") == 69_000
  expect report.differences.map(each => (each.deal.kind, each.amount))
    == [(:goods, 1_000), (:debt, 1_000)]
}

test "goods in transit at the start are taken off the buyer's purchase" {
  report = consolidate(shipped_last_period(arrival(), [at_start(100_000)]))
  expect_only_stock(report, 70_000)
  expect explained(report) == [(:goods_at_start, "C", -100_000)]
}

test "goods can be in transit for a whole period" {
  expect_only_stock(
    consolidate(shipped_last_period([], [at_start(100_000), at_end(100_000)])),
    70_000,
  )
}

test "an item gives no cover to another purchase, and takes none away" {
  other = bought_from("A", 500, "other")
  expect refusal_of(shipped_last_period(arrival() + [other], [at_start(100_000)]))
    == :unlisted_sales

  var group = shipped([at_end(100_000)])
  group.companies[2].balances = [other, balance("cash", -500)]
  expect unmatched_by_deal(consolidate(group)) == [-500]
}

test "goods count toward a debt at the closing rate, and toward a purchase at the average" {
  var group = three_companies(b: shipment_to("A") + [debt("receivable", 100_000, "A")])
  group.sales = [Sale { ..to_c, seller: "B", buyer: "A" }]
  owed_by_a = DebtId { payee: "B", payer: "A" }
  group.in_transit = [in_currency("EUR", at_end(100_000, owed_by_a))]
  report = consolidate(group)
  expect_only_stock(report, 87_000)
  expect report.explanations.map(each => (each.deal.kind, each.amount))
    == [(:debt, 120_000), (:goods, 110_000)]

  group.in_transit = [at_end(120_000, owed_by_a)]
  in_dollars = consolidate(group)
  expect figure(in_dollars, "stock") == 87_000 and in_dollars.profit == 0
  expect in_dollars.differences.map(each => (each.deal.kind, each.amount)) == [(:goods, -10_000)]
}

test "goods are checked against their sale as it stood on their day" {
  repriced = opened_with(to_c, price: 90_000)
  returned = Sale { ..repriced, units: 0 }
  sold_on = Sale { ..earlier_to_c, units_gone: 1 }
  got_back = Sale { ..to_c, earlier: Earlier { units_gone: 1 } }
  (sold, items, flaw): (Sale, List<Item>, Text?) = each(
    (to_c, [at_end(100_000.01)], "had a price of 100000.00 at the end, and they come to more"),
    (
      to_c,
      [at_end(100_000), at_end(0.01)],
      "had a price of 100000.00 at the end, and they come to more",
    ),
    (to_c, [at_end(100_000), in_currency("EUR", at_end(1))], none),
    (repriced, [at_start(90_000), at_end(60_000), at_end(40_000)], none),
    (
      repriced,
      [at_start(90_000.01)],
      "had a price of 90000.00 at the start, and they come to more",
    ),
    (returned, [at_start(1)], none),
    (returned, [at_end(1)], "had no units at the end"),
    (sold_on, [at_start(1)], none),
    (Sale { ..to_c, units_gone: 1 }, [at_end(1)], "had 1 of 10 units gone at the end"),
    (got_back, [at_end(1)], none),
    (got_back, [at_start(1)], "had 1 of 10 units gone at the start"),
    (to_c, [at_start(1)], "isn't from an earlier period"),
    (Sale { ..to_c, id: "other" }, [at_end(1)], "isn't listed"),
    (Sale { ..earlier_to_c, id: "other" }, [at_start(1)], "isn't listed"),
  )

  charged = if sold.earlier is none { sold.price } else { sold.price - sold.opening().price }
  group = three_companies(a: [sold_to("C", charged)])
  expect message_of(Group { ..group, sales: [sold], in_transit: items })
    == flaw.map(words => "goods in transit name sale s, which {words}")
}

test "goods aren't in transit if a unit has left by way of a resale" {
  var group = shipped_last_period([], [each(at_start(1), at_end(1))])
  resale = sale("on", "C", "B", units: 1, price: 10_000, cost: 10_000)
  group.sales.push(last_period(Sale { ..resale, source: "s" }, gone: 1))
  expect refusal_of(group) == :bad_item
}

test "goods that make no sense are refused" {
  (item, reason): (Item, Reason) = each(
    (at_end(0), :bad_item),
    (at_start(-1), :bad_item),
    (at_end(1, owed_by_b), :bad_item),
    (at_end(1, DebtId { payee: "C", payer: "B" }), :bad_item),
    (at_end(1, DebtId { payee: "A", payer: "Z" }), :unknown_company),
    (in_currency("GBP", at_end(1)), :missing_rate),
    (in_currency("GBP", at_start(1)), :missing_rate),
  )

  expect refusal_of(shipped_last_period([], [item])) == reason
}
