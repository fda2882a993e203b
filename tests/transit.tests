// Cash and goods in transit.

import /consolidation { consolidate }
import /core/group { Cash, CurrencyAmount, DebtId, Group, Item }
import /core/money { Money }
import /core/refusal { Reason }
import ./helpers {
  debt, explained, figure, group_figure, invoiced, message_of, refusal_of, three_companies,
  unmatched_by_deal,
}

const owed_by_b = DebtId { payee: "A", payer: "B" }
const owed_by_c = DebtId { payee: "A", payer: "C" }

fn cash(amount: Money, paying: DebtId = owed_by_c, account: Str = "cash") -> Item {
  Item { currency: "USD", amount, contents: :cash(Cash { debt: paying, account }) }
}

fn in_currency(currency: Str, item: Item) -> Item { Item { ..item, currency } }

fn partly_repaid(in_transit: [Item]) -> Group {
  group = three_companies(a: [debt("receivable", 100_000, "C")], c: [debt("payable", -60_000, "A")])
  Group { ..group, in_transit }
}

test "cash in transit is added to its account, and to the payer's side of its debt" {
  report = consolidate(partly_repaid([cash(40_000)]))
  expect figure(report, "cash") == figure(consolidate(partly_repaid([])), "cash") + 40_000
  expect report.differences.is_empty() and group_figure(report, :unmatched_debts) == 0
  expect explained(report) == [(:cash_in_transit, "C", 40_000)]
  expect report.adjustments.filter(entry => entry.purpose == :in_transit).map(entry => entry.memo)
    == ["C's cash in transit, on C's debt to A"]
}

test "a wrong amount leaves a difference, which keeps the booked figures" {
  report = consolidate(partly_repaid([cash(45_000)]))
  expect report.differences.map(each => (each.by_payee.local, each.by_payer.local, each.amount))
    == [(100_000, 60_000, -5_000)]
  expect report.differences[0].gap == CurrencyAmount { currency: "USD", amount: -5_000 }
}

test "a reference that neither company has marked leaves two differences" {
  report = consolidate(partly_repaid([cash(40_000, DebtId { ..owed_by_c, reference: "loan" })]))
  expect report.differences.map(each => (each.deal.reference, each.amount))
    == [("", 40_000), ("loan", -40_000)]
}

test "one debt can be explained by both cash and exchange" {
  var group = three_companies(a: [debt("receivable", 100, "B")], b: [
    invoiced(-60, "USD", debt("payable", -55, "A")),
  ])

  group.in_transit = [cash(40, owed_by_b)]
  report = consolidate(group)
  expect report.differences.is_empty()
  expect explained(report) == [(:cash_in_transit, "B", 40), (:exchange, "B", -6)]
}

test "with an item and several currencies, a deal is compared in the group's alone" {
  report = consolidate(partly_repaid([in_currency("EUR", cash(33_333.33))]))
  expect report.differences.is_empty() and explained(report) == [(:cash_in_transit, "C", 40_000)]
}

test "cash that makes no sense is refused" {
  (item, reason): (Item, Reason) = each(
    (cash(0), :bad_item),
    (cash(1, account: "payable"), :bad_item),
    (cash(1, DebtId { payee: "A", payer: "A" }), :bad_item),
    (cash(1, DebtId { payee: "Z", payer: "C" }), :unknown_company),
    (cash(1, DebtId { payee: "A", payer: "Z" }), :unknown_company),
    (cash(1, account: "bank"), :unknown_account),
    (in_currency("GBP", cash(1)), :missing_rate),
  )

  expect refusal_of(partly_repaid([item])) == reason
  expect message_of(partly_repaid([cash(-1)]))
    == "an item of cash in transit, on C's debt to A, has to be above zero"
}
