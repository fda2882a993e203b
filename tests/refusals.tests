// Which refusal a group gets when several apply. Callers see this, so the order of the checks is
// part of the library's behavior.

import /core/group { Cash, DebtId, Earlier, Item, Sale }
import /core/money { Money }
import ./helpers {
  balance, book, bought_from, company, group_of, last_period, listing, message_of, refusal_of, sale,
  sold_to, with_cash,
}

test "a sale's units come first, then its figures, the totals, the items and the purchases" {
  var group = listing([], a: [sold_to("C", 90)], b: [bought_from("A", 5)])
  cash = Cash { debt: DebtId { payee: "A", payer: "B" }, account: "cash" }
  group.sales = [sale("s", "A", "C", units: 0, price: 100, cost: -1)]
  group.in_transit = [Item { currency: "USD", amount: 0, contents: :cash(cash) }]
  expect message_of(group) == "sale s has no units"

  group.sales[0].units = 1
  expect message_of(group) == "sale s has a negative price or cost"

  group.sales[0].cost = 1
  expect message_of(group) == "A's booked sales of goods to C, less those listed, come to -10.00"

  book(edit group, "A", [sold_to("C", 10)])
  expect message_of(group) == "an item of cash in transit, on B's debt to A, has to be above zero"

  group.in_transit[0].amount = 1
  expect message_of(group) == "no listed sale accounts for B's purchase of goods from A for 5.00"
}

test "a profit that's too large comes before a purchase without cover" {
  most = Money.units(Int.max_value())
  group = group_of([
    company("A", [balance("stock", most), balance("sales", -most)]),
    company("B", with_cash([bought_from("A", 5)])),
    company("C", with_cash([balance("other income", -10)])),
  ])

  expect refusal_of(group) == :too_large
}

test "of several purchases without a sale, the first is refused, in one currency or two" {
  var group = listing([], b: [bought_from("A", 5)], c: [bought_from("A", 5)])
  group.companies[each(1, 2)].currency = "EUR"
  expect message_of(group) == "no listed sale accounts for B's purchase of goods from A for 5.00"
}

test "too many units gone at the start through one resale come before a fault in the next" {
  source = Sale {
    ..sale("ab", "A", "B", units: 10, price: 0, cost: 0),
    earlier: Earlier { units_gone: 7 },
  }

  resale =
    last_period(Sale { ..sale("bc", "B", "C", units: 6, price: 0, cost: 0), source: "ab" }, gone: 6)
  expect message_of(listing([source, resale, Sale { ..resale, id: "again" }]))
    == "sale ab had too few units at the start for all that had gone or been sold on"
}
