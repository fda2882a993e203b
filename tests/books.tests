import /consolidation { consolidate }
import /core/group { Account }
import /core/money { Money }
import /core/refusal { Refusal }
import ./helpers { balance, chart, company, figure, group_of }

test "companies' balances are added up, in the order of the chart" {
  report = consolidate(group_of([
    company("A", [balance("sales", -100.01), balance("cash", 100.01)]),
    company("B", [balance("cash", 5), balance("cash", 15), balance("sales", -20)]),
  ]))

  expect figure(report, "cash") == 120.01
  expect figure(report, "sales") == -120.01
  expect figure(report, "stock") == 0
  expect report.figures[0].heading == :account("cash")
  expect report.books.map(entry => entry.lines.size) == [3, 3]
}

test "the group's own accounts follow the chart's, each in its part of the statements" {
  figures = consolidate(group_of([company("A", [])])).figures
  expect figures[chart.size..].map(each => (each.heading, each.kind)) == [
    (:group(:goodwill), :asset),
    (:group(:bargain_purchases), :equity),
    (:group(:translation_reserve), :equity),
    (:group(:group_reserves), :equity),
    (:group(:outside_equity), :equity),
    (:group(:outside_profit), :equity),
    (:group(:unmatched_debts), :asset),
    (:group(:unmatched_trade), :expense),
    (:group(:unmatched_dividends), :asset),
    (:group(:exchange_differences), :expense),
  ]
}

test "books that are a cent out are refused, even if another company's make up for it" {
  group = group_of([company("A", [balance("cash", 0.01)]), company("B", [balance("cash", -0.01)])])
  expect consolidate(group) fails Refusal {
    reason: :unbalanced_books,
    message: "A's balances add up to 0.01, and not to zero",
  }
}

test "an account has to be in the chart" {
  group = group_of([company("A", [balance("csah", 1), balance("sales", -1)])])
  expect consolidate(group) fails Refusal { reason: :unknown_account, .. }
}

test "a company or an account can't be listed twice" {
  twins = group_of([company("A", []), company("A", [])])
  expect consolidate(twins) fails Refusal { reason: :duplicate, .. }

  var group = group_of([company("A", [])])
  group.accounts.push(Account { code: "cash", kind: :liability })
  expect consolidate(group) fails Refusal { reason: :duplicate, .. }
}

test "a total that overflows is refused" {
  most = Money.units(Int.max_value())
  balances = [balance("cash", most), balance("sales", -most)]
  expect figure(consolidate(group_of([company("A", balances)])), "cash") == most

  group = group_of([company("A", balances), company("B", balances)])
  expect consolidate(group) fails Refusal { reason: :too_large, .. }
}
