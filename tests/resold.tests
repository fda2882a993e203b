// Goods that are sold on within the group, and kept in a different account by each buyer.

import /consolidation { Report, consolidate }
import /core/group { Sale }
import /core/journal { Heading }
import /core/money { Money }
import ./explained_groups { explained_group }
import ./helpers { balance, figure, last_period, sale, stock_accounts, stocked, trading }

pub const to_b = Sale {
  ..sale("1", "A", "B", units: 10, price: 100_000, cost: 70_000),
  stock_account: "materials",
}

pub fn to_c(units: Int) -> Sale {
  Sale {
    ..sale("2", "B", "C", units, price: Money(12_000) * units, cost: Money(10_000) * units),
    source: "1",
    stock_account: "finished goods",
  }
}

pub fn stocks(report: Report) -> List<Money> {
  ["materials", "finished goods", "spares"].map(account => figure(report, account))
}

test "the profit on goods that are all sold on comes out of the account that holds them" {
  report = consolidate(trading([to_b, to_c(10)], c: stocked(120_000, "finished goods")))
  expect stocks(report) == [0, 70_000, 0] and report.profit == 0
}

test "each account bears the profit on the units that it holds" {
  report = consolidate(
    trading(
      [to_b, Sale { ..to_c(6), units_gone: 2 }],
      b: stocked(40_000, "materials"),
      c: stocked(48_000, "finished goods") + [balance("sales", -30_000)],
    )
  )

  expect stocks(report) == [28_000, 28_000, 0] and report.profit == 16_000
}

test "the profit follows the goods through any chain, and stays its own seller's" {
  back_to_a = Sale {
    ..sale("3", "C", "A", units: 1, price: 13_000, cost: 12_000),
    source: "2",
    stock_account: "spares",
  }

  report = consolidate(
    trading(
      [to_b, Sale { ..to_c(6), units_gone: 2 }, back_to_a],
      a: stocked(13_000, "spares"),
      b: stocked(40_000, "materials"),
      c: stocked(36_000, "finished goods") + [balance("sales", -30_000)],
    )
  )

  expect stocks(report) == [28_000, 21_000, 7_000] and report.profit == 16_000
  held_back = report.adjustments.filter(entry => entry.purpose == :profit_in_stock)
  expect held_back[0].lines.map(line => (line.company, line.heading, line.amount)) == [
    ("A", :account("cost of sales"), 24_000),
    ("A", :account("finished goods"), -9_000),
    ("A", :account("materials"), -12_000),
    ("A", :account("spares"), -3_000),
  ]
}

test "where goods are held changes neither the total stock nor anything else" (seed: u64) {
  var group = explained_group(seed)
  spread = consolidate(group)
  for edit sold in group.sales { sold.stock_account = "stock" }
  together = consolidate(group)

  expect stock_accounts.sum(account => figure(spread, account))
    == stock_accounts.sum(account => figure(together, account))
  for at, each in spread.figures {
    is_stock = each.heading is :account(code) and stock_accounts.has(code)
    expect is_stock or each == together.figures[at]
  }

  expect spread.profit == together.profit and spread.parent_profit == together.parent_profit
  expect spread.outside == together.outside
}

test "the order of the sales doesn't decide which account bears an odd cent" (seed: u64) {
  var group = explained_group(seed)
  before = consolidate(group).figures
  group.sales.reverse()
  expect consolidate(group).figures == before
}

test "an odd cent goes to the largest fraction, and of those that are equal, to the first code" {
  source = last_period(Sale { ..to_b, units: 3, price: 99, cost: 98 })
  spare = last_period(Sale { ..to_c(1), price: 33, cost: 33, stock_account: "spares" })
  (resales, taken): (List<Sale>, List<(Str, Money)>) = each(
    (
      [spare, Sale { ..spare, id: "3", stock_account: "finished goods" }],
      [("finished goods", 0.34), ("materials", 0.33), ("spares", 0.33)],
    ),
    ([Sale { ..spare, units: 2, price: 66, cost: 66 }], [("materials", 0.33), ("spares", 0.67)]),
  )

  report = consolidate(trading([source] + resales))
  held_back = report.adjustments.filter(entry => entry.purpose == :profit_in_stock)
  expect held_back[0].lines
      .filter(line => line.amount < 0)
      .map(line => (line.heading, -line.amount))
    == taken.map(((account, amount)) => (Heading.account(account), amount))
}
