// Which refusal a group gets when several apply. Callers see this, so the order of the checks is
// part of the library's behavior.

import /core/group { Cash, DebtId, Earlier, Group, Item, Sale }
import /core/money { Money }
import ./helpers {
  balance, company, group_of, message_of, refusal_of, sale, with_cash, with_partner,
}

test "a sale's units come first, then its figures, the totals, the items and the purchases" {
  var group = group_of([
    company("A", with_cash([with_partner(:goods, "sales", -90, "C")])),
    company("B", with_cash([with_partner(:goods, "cost of sales", 5, "A")])),
    company("C", []),
  ])

  cash = Cash { debt: DebtId { payee: "A", payer: "B" }, account: "cash" }
  group.sales = [sale("s", "A", "C", units: 0, price: 100, cost: -1)]
  group.in_transit = [Item { currency: "USD", amount: 0, contents: :cash(cash) }]
  expect message_of(group) == "sale s has no units"

  group.sales[0].units = 1
  expect message_of(group) == "sale s has a negative price or cost"

  group.sales[0].cost = 1
  expect message_of(group) == "A's booked sales of goods to C, less those listed, come to -10.00"

  group.companies[0].balances += with_cash([with_partner(:goods, "sales", -10, "C")])
  expect message_of(group) == "an item of cash in transit, on B's debt to A, has to be above zero"

  group.in_transit[0].amount = 1
  expect message_of(group) == "no listed sale accounts for B's purchase of goods from A for 5.00"
}

test "a profit that's too large comes before a purchase without cover" {
  most = Money.units(Int.max_value())
  group = group_of([
    company("A", [balance("stock", most), balance("sales", -most)]),
    company("B", with_cash([with_partner(:goods, "cost of sales", 5, "A")])),
    company("C", with_cash([balance("other income", -10)])),
  ])

  expect refusal_of(group) == :too_large
}

test "of several purchases without a sale, the first is refused, in one currency or two" {
  by_b = with_cash([with_partner(:goods, "cost of sales", 5, "A")])
  var group = group_of([company("A", []), company("B", by_b), company("C", by_b)])
  group.companies[each(1, 2)].currency = "EUR"
  expect message_of(group) == "no listed sale accounts for B's purchase of goods from A for 5.00"
}

test "too many units gone at the start through one resale come before a fault in the next" {
  source = Sale {
    ..sale("ab", "A", "B", units: 10, price: 0, cost: 0),
    earlier: Earlier { units_gone: 7 },
  }

  resale = Sale {
    ..sale("bc", "B", "C", units: 6, price: 0, cost: 0),
    source: "ab",
    earlier: Earlier { units_gone: 6 },
  }

  sales = [source, resale, Sale { ..resale, id: "again" }]
  expect message_of(Group { ..group_of(["A", "B", "C"].map(name => company(name, []))), sales })
    == "sale ab had too few units at the start for all that had gone or been sold on"
}
