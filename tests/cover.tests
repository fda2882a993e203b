// A purchase of goods that only its buyer has marked, and the listed sales that can account for it.

import /consolidation { Report, consolidate }
import /core/group { Earlier, GoodsAtStart, Group, Item, Sale }
import /core/money { Money }
import /core/refusal { Refusal }
import ./helpers {
  book, bought_from, figure, group_figure, invoiced, last_period, listing, message_of, refusal_of,
  sale, sold_to, stocked,
}

// Goods that A sold to B, and that cost it 70% of their price.
fn invoice(id: Str, price: Money) -> Sale {
  sale(id, "A", "B", units: 10, price, cost: Money.units(price.units * 7 / 10))
}

// A and B mark these amounts under these references, and B holds the goods at what it booked.
fn marked(by_a: [(Str, Money)], by_b: [(Str, Money)], sales: [Sale]) -> Group {
  a = by_a.map(((reference, amount)) => sold_to("B", amount, reference))
  b = by_b.map(((reference, amount)) => bought_from("A", amount, reference))
  listing(sales, a, b: b + stocked(b.sum(line => line.amount)))
}

// A marks and lists INV-1 for 100,000.00 and INV-2 for 50,000.00.
fn two_invoices(by_b: [(Str, Money)]) -> Group {
  sales = [invoice("INV-1", 100_000), invoice("INV-2", 50_000)]
  marked([("INV-1", 100_000), ("INV-2", 50_000)], by_b, sales)
}

fn differences_in(report: Report) -> Map<Text, Money> {
  Map.of(report.differences, each => (each.deal.reference, each.amount))
}

// B has marked a purchase of 100,000.00, and A has marked nothing.
fn lone_purchase(sales: [Sale], buyers_currency: Str) -> Group {
  var group = marked([], [("", 100_000)], sales)
  group.companies[1].currency = buyers_currency
  group
}

test "a purchase of goods that no listed sale accounts for is refused" {
  expect consolidate(lone_purchase([], each("USD", "EUR"))) fails Refusal {
    reason: :unlisted_sales,
    message: "no listed sale accounts for B's purchase of goods from A for 100000.00",
  }
}

test "a sale that has a purchase of its own doesn't account for another" {
  var group = marked([("2", 150)], [("", 100_000), ("2", 120)], [invoice("s", 150)])
  group.companies[1].currency = each("USD", "EUR")
  expect refusal_of(group) == :unlisted_sales
}

test "a purchase under another reference than its sale is only a disagreement" {
  var group = marked([("", 150)], [("order 7", 150)], [invoice("s", 150)])
  group.companies[1].currency = each("USD", "EUR")
  expect consolidate(group).differences.map(each => each.deal.reference) == ["", "order 7"]
}

test "a sale that was in transit when the period began accounts for a purchase" {
  (currency, price, gone, is_refused) = each(
    ("USD", Money(100_000), 0, false),
    ("USD", Money(99_999.99), 0, true),
    ("USD", Money(100_000), 1, true),
    ("EUR", Money(99_000), 0, false),
    ("EUR", Money(99_000), 1, true),
  )

  group = lone_purchase([last_period(invoice("s", price), gone)], currency)
  expect refusal_of(group) == if is_refused { :unlisted_sales } else { none }
}

test "a sale whose units had left by way of a resale wasn't in transit" {
  (gone_at_start, is_refused) = each((9, true), (0, false))
  sold_back = Sale {
    ..sale("back", "B", "A", units: 10, price: 100_000, cost: 100_000),
    source: "s",
    units_gone: 9,
    earlier: Earlier { units_gone: gone_at_start, rate: 1 },
  }

  group = lone_purchase([last_period(invoice("s", 100_000)), sold_back], each("USD", "EUR"))
  expect refusal_of(group) == if is_refused { :unlisted_sales } else { none }
}

test "a mistyped reference on one invoice and a wrong amount on another are both reported" {
  report = consolidate(two_invoices([("INV1", 100_000), ("INV-2", 50_000.01)]))
  expect differences_in(report)
    == Map.of_pairs([("INV-1", 100_000), ("INV1", -100_000), ("INV-2", -0.01)])
  expect group_figure(report, :unmatched_trade) == 0.01
  expect figure(report, "stock") == 105_000.01 and report.profit == 0
}

test "goods that were in transit are accepted beside a wrong amount on another invoice" {
  sales = [last_period(invoice("INV-1", 100_000)), invoice("INV-2", 50_000)]
  report =
    consolidate(marked([("INV-2", 50_000)], [("INV-1", 100_000), ("INV-2", 50_000.01)], sales))
  expect differences_in(report) == Map.of_pairs([("INV-1", -100_000), ("INV-2", -0.01)])
  expect group_figure(report, :unmatched_trade) == 100_000.01
  expect figure(report, "stock") == 105_000.01 and report.profit == 0
}

test "a credit note that the buyer hasn't booked takes no cover from another invoice" {
  report = consolidate(
    marked(
      [("INV-1", 100_000), ("INV-2", 50_000), ("CN-1", -1_000)],
      [("INV1", 100_000), ("INV-2", 50_000)],
      [invoice("INV-1", 100_000), Sale { ..invoice("INV-2", 49_000), cost: 35_000 }],
    )
  )

  expect differences_in(report)
    == Map.of_pairs([("INV-1", 100_000), ("INV1", -100_000), ("CN-1", -1_000)])
  expect figure(report, "stock") == 106_000 and report.profit == 0
}

test "a deal that both have marked is a disagreement, even if the seller's figure isn't above zero" {
  // A cancels the invoice, or credits more than all of it, and B books neither.
  credit: Money = each(500, 700)
  report = consolidate(
    marked(
      [("INV-1", 100_000), ("INV-2", 500), ("INV-2", -credit)],
      [("INV1", 100_000), ("INV-2", 500)],
      [invoice("INV-1", Money(100_500) - credit)],
    )
  )

  expect differences_in(report)
    == Map.of_pairs([("INV-1", 100_000), ("INV1", -100_000), ("INV-2", -credit)])
}

test "a seller's line of 0.00 marks its reference" {
  expect refusal_of(marked([], [("INV-1", 500)], [])) == :unlisted_sales
  expect refusal_of(marked([("INV-1", 0)], [("INV-1", 500)], [])) is none
}

test "a late correction to a sale that had units gone needs such a line" {
  sold = last_period(invoice("s", 100_000), gone: 1)
  expect refusal_of(marked([], [("1", 1_000)], [sold])) == :unlisted_sales

  report = consolidate(marked([("1", 0)], [("1", 1_000)], [sold]))
  expect report.differences.map(each => each.amount) == [-1_000]
}

test "an invoice that the buyer splits between two references covers both parts" {
  by_b: List<(Str, Money)> = [("INV-1", 60_000), ("INV-1b", 40_000)]
  report = consolidate(marked([("INV-1", 100_000)], by_b, [invoice("INV-1", 100_000)]))
  expect differences_in(report) == Map.of_pairs([("INV-1", 40_000), ("INV-1b", -40_000)])
  expect figure(report, "stock") == 70_000
}

test "a buyer's higher figure for a deal that both have marked needs no cover" {
  report =
    consolidate(marked([("INV-2", 50_000)], [("INV-2", 150_000)], [invoice("INV-2", 50_000)]))
  expect report.differences.map(each => each.amount) == [-100_000]
}

test "a purchase that's a cent more than its cover is refused" {
  expect consolidate(two_invoices([("INV1", 100_000.01), ("INV-2", 50_000)])) fails Refusal {
    reason: :unlisted_sales,
    message: "no listed sale accounts for B's purchase of goods from A for 100000.01 under \"INV1\"",
  }
}

test "a refusal doesn't name a deal that both have marked" {
  group = marked([("INV-1", 500), ("INV-1", -500)], [("INV-1", 500), ("X", 70)], [])
  expect consolidate(group) fails Refusal {
    reason: :unlisted_sales,
    message: "no listed sale accounts for B's purchase of goods from A for 70.00 under \"X\"",
  }
}

test "a refusal doesn't blame one of several purchases that share their cover" {
  group = two_invoices([("INV1", 100_000), ("INV-2", 50_000), ("X", 70)])
  expect consolidate(group) fails Refusal {
    reason: :unlisted_sales,
    message: "no listed sale accounts for 70.00 of the 2 purchases of goods from A that only B has marked under \"INV1\", \"X\"",
  }
}

test "a refusal gives the first ten references, in one currency or two" {
  (count, rest) = each((10, ""), (12, " and 2 more"))
  references = List.filled_by(count, at => "{count - at}")
  (currency, purchases) = each(
    ("USD", "{count}.00 of the {count} purchases of goods from A that only B has marked"),
    ("EUR", "the {count} purchases of goods from A that B has marked"),
  )

  var group = marked([], references.map(reference => (reference[..], Money(1))), [])
  group.companies[1].currency = currency
  first_ten = references[..10].join(`", "`)
  expect message_of(group) == "no listed sale accounts for {purchases} under \"{first_ten}\"{rest}"
}

test "one sale doesn't cover two purchases of its price" {
  group =
    marked([("INV-1", 100_000)], [("X", 100_000), ("Y", 100_000)], [invoice("INV-1", 100_000)])
  expect refusal_of(group) == :unlisted_sales
}

test "cover beyond 64 bits of cents doesn't get a close refused" {
  huge = Money.units(Int.max_value() / 3 * 2)
  group = marked(
    [("1", 1), ("2", 1), ("3", 1), ("4", 1)],
    [("1", -huge), ("2", huge), ("3", -huge), ("4", huge), ("X", 4)],
    [invoice("all", 4)],
  )

  expect consolidate(group).differences.size == 5
}

// Last period A invoiced 100,000.00 euros as 105,000.00. B now books them at 110,000.00, in equal
// parts under these references, and each part is listed as goods at the start.
fn arrived_under(references: [Str]) -> Group {
  part = Money(100_000 / references.size)
  by_b = references.map(reference => (reference, Money(110_000 / references.size)))
  var group = marked([], by_b, [last_period(Sale { ..invoice("s", 105_000), cost: 70_000 })])
  for at, reference in references {
    group.companies[1].balances[at] = invoiced(part, "EUR", group.companies[1].balances[at])
    goods = GoodsAtStart { sale: "s", reference }
    group.in_transit.push(Item { currency: "EUR", amount: part, contents: :goods_at_start(goods) })
  }

  group
}

test "goods at the start that leave no difference need no more cover than their sale's price" {
  report = consolidate(each(arrived_under(["1"]), arrived_under(["1", "2"])))
  expect report.differences.is_empty()
  expect figure(report, "stock") == 75_000 and report.profit == 0
}

test "they need all of theirs without an item, or with one that leaves a difference" {
  var group = arrived_under(["1"])
  group.in_transit = each([], [Item { ..group.in_transit[0], amount: 99_000 }])
  expect refusal_of(group) == :unlisted_sales
}

test "they leave none of their sale's price for another purchase" {
  var group = arrived_under(["1"])
  book(edit group, "B", [bought_from("A", 0.01, "x")])
  expect consolidate(group) fails Refusal {
    reason: :unlisted_sales,
    message: "no listed sale accounts for B's purchase of goods from A for 0.01 under \"x\"",
  }
}
