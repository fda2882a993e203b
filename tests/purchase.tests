import /consolidation { consolidate }
import /core/group { Group, Holding }
import /core/money { Money, Rate }
import ./helpers {
  at_rate, balance, company, figure, group_figure, group_of, holding, in_euros, investment,
  message_of, owned_as, refusal_of, with_cash,
}

fn bought_for(cost: Money) -> Group {
  owned_as(
    [holding("A", 80, "B", equity: 1_000)],
    [
      company("A", with_cash([investment(cost, "B"), balance("investments", 5)])),
      company("B", with_cash([balance("capital", -1_000)])),
    ],
  )
}

test "what was paid beyond the share of equity is goodwill" {
  report = consolidate(bought_for(950))
  expect figure(report, "investments") == 5
  expect group_figure(report, :goodwill) == 150
  expect group_figure(report, :bargain_purchases) == 0
}

test "capital that's paid in later is goodwill, unless it's added to the equity at purchase" {
  (equity, goodwill): (Money, Money) = each((100_000, 50_000), (150_000, 0))
  group = owned_as(
    [holding("A", 100, "B", equity)],
    [
      company("A", with_cash([investment(150_000, "B")])),
      company("B", with_cash([balance("capital", -150_000)])),
    ],
  )

  expect group_figure(consolidate(group), :goodwill) == goodwill
}

test "paying less than the share of equity is a gain, and not negative goodwill" {
  report = consolidate(bought_for(700))
  expect group_figure(report, :goodwill) == 0
  expect group_figure(report, :bargain_purchases) == -100
}

test "shares can't cost less than nothing" {
  expect group_figure(consolidate(bought_for(0)), :bargain_purchases) == -800

  group = bought_for(each(-800, -0.01))
  expect refusal_of(group) == :bad_ownership
  expect message_of(group) == "A's investment in B is below zero"
}

test "a refund is part of the cost, which can't be below zero in either currency" {
  (refund, rate, is_refused) =
    each((Money(-50), Rate(2), false), (Money(-51), Rate(2), true), (Money(-101), Rate(0.5), true))
  var group = bought_for(0)
  group.companies[0] =
    in_euros("A", with_cash([investment(100, "B"), at_rate(investment(refund, "B"), rate)]))
  expect refusal_of(group) == if is_refused { :bad_ownership } else { none }
}

test "goodwill in a foreign company moves with its currency" {
  var group = owned_as(
    [Holding { ..holding("A", 100, "B", equity: 1_000), rate: 1.5 }],
    [
      company("A", with_cash([investment(1_800, "B")])),
      in_euros("B", with_cash([at_rate(balance("capital", -1_000), 1.5)])),
    ],
  )

  // That's 200 euros of goodwill, and all 1,200 have fallen by 0.30.
  report = consolidate(group)
  expect group_figure(report, :goodwill) == 240
  expect group_figure(report, :translation_reserve) == 360

  group.holdings[0].rate = none
  expect refusal_of(group) == :missing_rate
}

test "a holding and its investment need each other" {
  var group = bought_for(950)
  group.companies[0].balances = []
  expect refusal_of(group) == :bad_ownership

  group = bought_for(950)
  group.companies[1].balances = with_cash([investment(1, "A")])
  expect refusal_of(group) == :bad_ownership
}

test "the holdings have to lead from the parent to every company, with no circle" {
  var group = group_of([company("A", []), company("B", []), company("C", [])])
  (extra, message) = each(
    (holding("B", 1, "A"), "B can't hold shares in the parent, A"),
    (holding("B", 1, "B"), "these companies own each other: B"),
    (holding("B", 0.000001, "C"), "more than 100% of C is held"),
    (holding("B", 0, "C"), "B's holding in C has to be above 0%"),
    (holding("A", 1, "C"), "A's holding in C is listed twice"),
    (holding("Z", 1, "C"), "company Z isn't in the group"),
    (holding("A", 1, "Z"), "company Z isn't in the group"),
  )

  group.holdings.push(extra)
  expect message_of(group) == message

  group.holdings = [holding("A", 100, "B")]
  expect message_of(group) == "no company holds shares in C"

  group.holdings = [holding("B", 50, "C"), holding("C", 50, "B")]
  expect message_of(group) == "these companies own each other: B, C"

  group.parent = "Z"
  expect refusal_of(group) == :unknown_company
}
