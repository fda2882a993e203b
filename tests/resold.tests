// Goods that are sold on within the group, and kept in a different account by each buyer.

import /consolidation { Report, consolidate }
import /core/group { Group, Sale }
import /core/journal { Heading }
import /core/money { Money }
import ./explained_groups { explained_group }
import ./helpers {
  balance, figure, last_period, message_of, opened_with, refusal_of, sale, stock_accounts, stocked,
  trading,
}

const to_b = Sale {
  ..sale("1", "A", "B", units: 10, price: 100_000, cost: 70_000),
  stock_account: "materials",
}

fn to_c(units: Int) -> Sale {
  Sale {
    ..sale("2", "B", "C", units, price: Money(12_000) * units, cost: Money(10_000) * units),
    source: "1",
    stock_account: "finished goods",
  }
}

fn stocks(report: Report) -> List<Money> {
  ["materials", "finished goods", "spares"].map(account => figure(report, account))
}

test "the profit on goods that are all sold on comes out of the account that holds them" {
  report = consolidate(trading([to_b, to_c(10)], c: stocked(120_000, "finished goods")))
  expect stocks(report) == [0, 70_000, 0] and report.profit == 0
}

test "each account bears the profit on the units that it holds" {
  report = consolidate(
    trading(
      [to_b, Sale { ..to_c(6), units_gone: 2 }],
      b: stocked(40_000, "materials"),
      c: stocked(48_000, "finished goods") + [balance("sales", -30_000)],
    )
  )

  expect stocks(report) == [28_000, 28_000, 0] and report.profit == 16_000
}

test "the profit follows the goods through any chain, and stays its own seller's" {
  back_to_a = Sale {
    ..sale("3", "C", "A", units: 1, price: 13_000, cost: 12_000),
    source: "2",
    stock_account: "spares",
  }

  report = consolidate(
    trading(
      [to_b, Sale { ..to_c(6), units_gone: 2 }, back_to_a],
      a: stocked(13_000, "spares"),
      b: stocked(40_000, "materials"),
      c: stocked(36_000, "finished goods") + [balance("sales", -30_000)],
    )
  )

  expect stocks(report) == [28_000, 21_000, 7_000] and report.profit == 16_000
  held_back = report.adjustments.filter(entry => entry.purpose == :profit_in_stock)
  expect held_back[0].lines.map(line => (line.company, line.heading, line.amount)) == [
    ("A", :account("cost of sales"), 24_000),
    ("A", :account("finished goods"), -9_000),
    ("A", :account("materials"), -12_000),
    ("A", :account("spares"), -3_000),
  ]
}

fn still_with_c(sales: [Sale]) -> Group { trading(sales, c: [balance("finished goods", 120_000)]) }

test "a resale's opening cost can't be less than its source charged" {
  (source, resale) = (last_period(to_b), to_c(10))
  report = consolidate(still_with_c([source, opened_with(resale, cost: 100_000)]))
  expect stocks(report) == [0, 70_000, 0] and report.profit == 0

  cost: Money = each(99_999.99, 70_000)
  mistaken = still_with_c([source, opened_with(resale, cost: cost)])
  expect refusal_of(mistaken) == :bad_sale
  expect message_of(mistaken)
    == "sale 2's opening cost is {cost}, but its source had charged 100000.00 for those units"
}

test "an opening cost is trusted if the source gives its buyer's figure" {
  source = Sale { ..last_period(to_b), booked_by_buyer: 100_000 }
  expect refusal_of(still_with_c([source, opened_with(to_c(10), cost: 99_000)])) is none
}

test "a rebate that comes off a resale's cost needs the old cost in its opening figures" {
  source = opened_with(Sale { ..to_b, price: 90_000 }, price: 100_000)
  resale = Sale { ..to_c(10), cost: 90_000 }
  report = consolidate(still_with_c([source, opened_with(resale, cost: 100_000)]))
  expect stocks(report) == [0, 70_000, 0] and report.profit == 0
  expect refusal_of(still_with_c([source, last_period(resale)])) == :bad_sale
}

test "where goods are held changes neither the total stock nor anything else" (seed: u64) {
  var group = explained_group(seed)
  spread = consolidate(group)
  for edit sold in group.sales { sold.stock_account = "stock" }
  together = consolidate(group)

  expect stock_accounts.sum(account => figure(spread, account))
    == stock_accounts.sum(account => figure(together, account))
  for at, each in spread.figures {
    is_stock = each.heading is :account(code) and stock_accounts.has(code)
    expect is_stock or each == together.figures[at]
  }

  expect spread.profit == together.profit and spread.parent_profit == together.parent_profit
  expect spread.outside == together.outside
}

test "the order of the sales doesn't decide which account bears an odd cent" (seed: u64) {
  var group = explained_group(seed)
  before = consolidate(group).figures
  group.sales.reverse()
  expect consolidate(group).figures == before
}

test "an odd cent goes to the largest fraction, and of those that are equal, to the first code" {
  source = last_period(Sale { ..to_b, units: 3, price: 99, cost: 98 })
  spare = last_period(Sale { ..to_c(1), price: 33, cost: 33, stock_account: "spares" })
  (resales, taken): (List<Sale>, List<(Str, Money)>) = each(
    (
      [spare, Sale { ..spare, id: "3", stock_account: "finished goods" }],
      [("finished goods", 0.34), ("materials", 0.33), ("spares", 0.33)],
    ),
    ([Sale { ..spare, units: 2, price: 66, cost: 66 }], [("materials", 0.33), ("spares", 0.67)]),
  )

  report = consolidate(trading([source] + resales))
  held_back = report.adjustments.filter(entry => entry.purpose == :profit_in_stock)
  expect held_back[0].lines
      .filter(line => line.amount < 0)
      .map(line => (line.heading, -line.amount))
    == taken.map(((account, amount)) => (Heading.account(account), amount))
}
