// The final result in multiples of a rounding unit.

import random
import /consolidation { Report, consolidate }
import /core/final_result { FinalResult }
import /core/group { Balance, Group }
import /core/money { Money }
import /core/owners { OutsideShare }
import ./explained_groups { explained_group, unexplained }
import ./helpers {
  balance, company, debt, group_of, refusal_of, three_companies, with_cash, with_partner,
}

fn rounded(group: Group, unit: Money) -> FinalResult {
  consolidate(Group { ..group, rounding_unit: unit }).rounded else panic("there's a unit")
}

fn nonzero(final: FinalResult) -> List<(Text, Money)> {
  final.figures.filter(figure => figure.amount != 0).map(figure => match figure.heading {
    :account(code) => (code, figure.amount)
    :group(account) => ("{account}", figure.amount)
  })
}

fn amounts(final: FinalResult) -> List<Money> { nonzero(final).map(each => each.1) }

fn alone(balances: [Balance]) -> Group { group_of([company("A", balances)]) }

fn shop() -> Group {
  alone([
    balance("cash", 12_345.67),
    balance("stock", 7_800.20),
    balance("capital", -10_000),
    balance("sales", -30_250.10),
    balance("cost of sales", 20_104.23),
  ])
}

test "each amount is its nearest multiple, if those add up" {
  (unit, figures, profit): (Money, List<Money>, Money) = each(
    (1_000, [12_000, 8_000, -10_000, -30_000, 20_000], 10_000),
    (1, [12_346, 7_800, -10_000, -30_250, 20_104], 10_146),
    (50, [12_350, 7_800, -10_000, -30_250, 20_100], 10_150),
    (0.01, [12_345.67, 7_800.20, -10_000, -30_250.10, 20_104.23], 10_145.87),
    (1_000_000, [], 0),
  )

  report = consolidate(Group { ..shop(), rounding_unit: unit })
  final = report.rounded else panic("there's a unit")
  expect final.figures.map(each => each.heading) == report.figures.map(each => each.heading)
  expect amounts(final) == figures and final.profit == profit and final.parent_profit == profit
  expect report.profit == 10_145.87
}

test "a unit of zero gives no rounded result, and one below zero is refused" {
  expect consolidate(each(shop(), Group { ..shop(), rounding_unit: 0 })).rounded is none
  expect refusal_of(Group { ..shop(), rounding_unit: each(-1, -0.01) }) == :bad_rounding_unit
}

test "a half goes away from zero" {
  earned = rounded(alone(with_cash([balance("sales", -2_500)])), 1_000)
  expect amounts(earned) == [3_000, -3_000] and earned.profit == 3_000
  expect amounts(rounded(alone(with_cash([balance("sales", -2_499.99)])), 1_000)) == [2_000, -2_000]
  expect rounded(alone(with_cash([balance("overheads", 2_500)])), 1_000).profit == -3_000
}

test "an outside share has its profit and equity rounded, and keeps its percentage" {
  final = rounded(three_companies(b: [balance("sales", -50_100)]), 1_000)
  expect nonzero(final) == [
    ("cash", 60_000),
    ("sales", -55_000),
    ("translation_reserve", -4_000),
    ("outside_equity", -12_000),
    ("outside_profit", 11_000),
  ]

  expect final.profit == 55_000 and final.parent_profit == 44_000
  expect final.outside
    == [OutsideShare { company: "B", percent: 20, profit: 11_000, equity: 12_000 }]
}

test "an unmatched figure is rounded, and its difference isn't" {
  group =
    three_companies(a: [debt("receivable", 100_000, "C")], c: [debt("payable", -97_900.40, "A")])
  expect nonzero(rounded(group, 1_000)) == [("cash", -2_000), ("unmatched_debts", 2_000)]
  expect consolidate(Group { ..group, rounding_unit: 1_000 }).differences[0].amount == 2_099.60
}

test "a nearest multiple that doesn't fit is refused" {
  largest: Money = 92_233_720_368_547_758.07
  group = alone([balance("cash", largest), balance("capital", -largest)])
  expect refusal_of(group) is none and amounts(rounded(group, 0.01)) == [largest, -largest]
  expect refusal_of(Group { ..group, rounding_unit: 1_000 }) == :too_large
}

test "a figure gives way if the nearest multiples don't balance" {
  group = alone([balance("cash", 1_300), balance("stock", 1_400), balance("capital", -2_700)])
  expect amounts(rounded(group, 1_000)) == [1_000, 2_000, -3_000]
}

test "the profit stays at its nearest, and the figures give way to it" {
  group = alone(with_cash([balance("sales", -1_400), balance("overheads", 700)]))
  final = rounded(group, 1_000)
  expect nonzero(final) == [("cash", 1_000), ("sales", -2_000), ("overheads", 1_000)]
  expect final.profit == 1_000
}

test "an owner's part gives way if the parts don't add up to the profit" {
  // The exact parts of 1,650.00 are 1,320.00 and 330.00.
  final = rounded(three_companies(b: [balance("sales", -1_500)]), 1_000)
  expect (final.profit, final.parent_profit, final.outside[0].profit) == (2_000, 1_000, 1_000)
}

// A holds 80% of each of the others, and each has just this profit or loss, against cash.
fn earning(profits: [Money]) -> Group {
  var group = group_of(List.filled_by(profits.size, at => {
    account = if profits[at] < 0 { "overheads" } else { "sales" }
    company(["A", "B", "C", "D", "E", "F"][at], with_cash([balance(account, -profits[at])]))
  }))

  for edit holding in group.holdings { holding.percent = 80 }
  group
}

fn parts(parent_profit: Money, outside: [OutsideShare]) -> List<Money> {
  [parent_profit] + outside.map(share => share.profit)
}

test "the owners' parts don't give way when they already add up" {
  final = rounded(earning([100_350, 52_000, 27_000]), 1_000)
  expect final.profit == 179_000
  expect parts(final.parent_profit, final.outside) == [164_000, 10_000, 5_000]
  expect nonzero(final).has(("outside_profit", 15_000))
}

test "they do if the outside owners' figure would be a whole unit out" {
  final = rounded(earning([-4_500, 2_500, 2_500]), 1_000)
  expect final.profit == 1_000
  expect parts(final.parent_profit, final.outside) == [0, 0, 1_000]
  expect nonzero(final).has(("outside_profit", 1_000))
}

test "of two parts that are both halfway, the parent's gives way" {
  var group = earning([0, 1_000])
  group.holdings[0].percent = 50
  final = rounded(group, 1_000)
  expect final.profit == 1_000 and parts(final.parent_profit, final.outside) == [0, 1_000]
}

test "an unmatched account doesn't give way while another figure can" {
  owed = three_companies(a: [debt("receivable", 510, "C"), balance("stock", 700)])
  expect nonzero(rounded(owed, 1_000)) == [("cash", -1_000), ("unmatched_debts", 1_000)]

  charged =
    three_companies(a: [with_partner(:service, "overheads", 490, "C"), balance("overheads", 300)])
  expect nonzero(rounded(charged, 1_000)) == [("cash", -1_000), ("overheads", 1_000)]
}

test "that goes for unmatched dividends too" {
  a = with_cash([balance("stock", 300), with_partner(:dividend, "other income", -510, "B")])
  expect nonzero(rounded(group_of([company("A", a), company("B", [])]), 1_000))
    == [("stock", 1_000), ("unmatched_dividends", -1_000)]
}

const units: List<Money> = [0.02, 0.07, 1, 1_000, 50_000]

fn is_rounding(amount: Money, exact: Money, unit: Money) -> Bool {
  amount.units % unit.units == 0 and (amount - exact).abs() < unit
}

test "a messy group's rounded amounts are multiples within a unit of the exact ones" (seed: u64) {
  (group, unit) = (explained_group(seed), each(units))
  (exact, final) = (consolidate(group), rounded(group, unit))
  expect final.figures.size == exact.figures.size and final.outside.size == exact.outside.size
  for at, figure in final.figures {
    expect is_rounding(figure.amount, exact.figures[at].amount, unit)
  }

  for at, share in final.outside {
    expect is_rounding(share.profit, exact.outside[at].profit, unit)
    expect is_rounding(share.equity, exact.outside[at].equity, unit)
  }

  expect is_rounding(final.parent_profit, exact.parent_profit, unit)
  expect (final.profit - exact.profit).abs() * 2 <= unit
}

test "a messy group's rounded result adds up" (seed: u64) {
  FinalResult { figures, outside, profit, parent_profit } =
    rounded(explained_group(seed), each(units))
  by_heading = Map.of(figures, figure => (figure.heading, figure.amount))
  expect figures.sum(each => each.amount) == 0
  expect figures.filter(each => each.kind is :income | :expense).sum(each => each.amount) == -profit
  expect parent_profit + outside.sum(share => share.profit) == profit
  expect by_heading[:group(:outside_profit)] == outside.sum(share => share.profit)
  expect by_heading[:group(:outside_equity)] == -outside.sum(share => share.equity)
}

fn nearest_to(exact: Money, unit: Money) -> Money {
  unit * ((exact.units.abs() * 2 + unit.units) / (unit.units * 2) * exact.units.sign())
}

// How many of these aren't the nearest multiple, and how far they are in all from the exact
// amounts.
fn given_way(published: [Money], exact: [Money], unit: Money) -> (Int, Money) {
  places = List.filled_by(exact.size, at => at)
  count = places.count(at => published[at] != nearest_to(exact[at], unit))
  (count, places.sum(at => (published[at] - exact[at]).abs()))
}

// Tries every way to round the owners' parts that keeps to the rules.
fn expect_best_parts(group: Group, unit: Money) {
  (report, final) = (consolidate(group), rounded(group, unit))
  exact = parts(report.parent_profit, report.outside)
  var ways: List<List<Money>> = [[]]
  for amount in exact {
    around = [-1, 0, 1].map(steps => nearest_to(amount, unit) + unit * steps)
    multiples = around.filter(multiple => is_rounding(multiple, amount, unit))
    ways = ways.flat_map(way => multiples.map(multiple => way + [multiple]))
  }

  allowed = ways.filter(way => {
    way.sum() == final.profit and is_rounding(way[1..].sum(), exact[1..].sum(), unit)
  })

  expect given_way(parts(final.parent_profit, final.outside), exact, unit)
    == allowed.map(way => given_way(way, exact, unit)).min()
}

test "as few of a messy group's owners' parts give way as can, by as little" (seed: u64) {
  expect_best_parts(explained_group(seed), each(units))
}

test "that's so with halves and ties too" (seed: u64) {
  var rng = random.new(seed)
  step = each(Money(250), Money(2_500))
  profits = List.filled_by(1 + rng.below(6), _ => step * (rng.below(41) - 20))
  expect_best_parts(earning(profits), 1_000)
}

test "a unit changes nothing else in the report" (seed: u64) {
  group = explained_group(seed)
  report = consolidate(Group { ..group, rounding_unit: each(units) })
  expect Report { ..report, rounded: none } == consolidate(group)
}

test "explaining changes neither the rounded profit nor any owner's part of it" (seed: u64) {
  (group, unit) = (explained_group(seed), each(units))
  (before, after) = (rounded(unexplained(group), unit), rounded(group, unit))
  expect after.profit == before.profit and after.parent_profit == before.parent_profit
  expect after.outside.map(share => share.profit) == before.outside.map(share => share.profit)
}
