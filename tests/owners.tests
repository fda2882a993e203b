import /consolidation { consolidate }
import /core/group { Company, Group, Holding }
import /core/money { Money }
import /core/owners { OutsideShare }
import ./helpers {
  at_rate, balance, book, bought_from, company, figure, group_figure, holding, in_euros, investment,
  owned_as, sale, sold_to, stocked, with_cash,
}

fn earning(name: Str, profit: Money, owns: [Text] = []) -> Company {
  company(name, with_cash([balance("sales", -profit)] + owns.map(owned => investment(0, owned))))
}

test "outside owners get their part of the equity and of the profit" {
  report = consolidate(
    owned_as(
      [holding("A", 80, "B", equity: 1_000)],
      [
        company("A", with_cash([investment(950, "B"), balance("capital", -2_000)])),
        company("B", with_cash([
          balance("capital", -1_000),
          balance("retained", -500),
          balance("sales", -200),
        ])),
      ],
    )
  )

  expect report.outside == [OutsideShare { company: "B", percent: 20, profit: 40, equity: 340 }]
  expect report.profit == 200 and report.parent_profit == 160
  expect figure(report, "sales") == -200
  expect figure(report, "capital") == -2_000 and figure(report, "retained") == 0
  expect group_figure(report, :group_reserves) == -400
  expect group_figure(report, :outside_equity) == -340
  expect group_figure(report, :outside_profit) == 40
}

test "outside owners bear their part of a loss, even below zero" {
  report =
    consolidate(owned_as([holding("A", 75, "B")], [earning("A", 0, ["B"]), earning("B", -100)]))
  expect report.outside == [OutsideShare { company: "B", percent: 25, profit: -25, equity: -25 }]
}

test "a company's outside owners share in what it owns" {
  holdings = [holding("A", 80, "B"), holding("B", 60, "C"), holding("A", 10, "C")]
  (a, b, c) = (earning("A", 0, ["B", "C"]), earning("B", 100, ["C"]), earning("C", 1_000))
  report = consolidate(Group { ..owned_as(holdings, each([a, b, c], [c, b, a])), parent: "A" })
  expect report.outside.map(share => (share.company, share.profit)) == [("C", 300), ("B", 140)]
  expect report.parent_profit == 660
}

test "an odd cent doesn't go to outside owners who don't exist" {
  holdings = [holding("A", 100, "B"), holding("A", 50, "C"), holding("B", 50, "C")]
  companies = [earning("A", 0, ["B", "C"]), earning("B", 0, ["C"]), earning("C", each(0.01, -0.01))]
  report = consolidate(owned_as(holdings, companies))
  expect report.outside.is_empty() and report.parent_profit == report.profit
  expect group_figure(report, :outside_equity) == 0
}

test "outside owners get their part of the translation reserve" {
  report = consolidate(
    owned_as(
      [Holding { ..holding("A", 60, "B", equity: 1_000), rate: 1.1 }],
      [
        company("A", with_cash([investment(660, "B")])),
        in_euros("B", with_cash([at_rate(balance("capital", -1_000), 1.1)])),
      ],
    )
  )

  expect group_figure(report, :outside_equity) == -480
  expect group_figure(report, :translation_reserve) == -60
  expect group_figure(report, :group_reserves) == 0
}

test "the seller's owners are the ones who wait for the profit on goods in stock" {
  (seller, buyer, outside_profit) = each(("A", "B", Money(0)), ("B", "A", Money(4)))
  var group = owned_as([holding("A", 80, "B")], [earning("A", 0, ["B"]), earning("B", 0)])
  book(edit group, seller, [sold_to(buyer, 150), balance("cost of sales", 100)])
  book(edit group, buyer, [bought_from(seller, 150), balance("sales", -60)] + stocked(90))

  // The buyer sold four of the ten at what it paid, so all the profit is the seller's.
  group.sales = [sale("s", seller, buyer, units: 10, price: 150, cost: 100)]
  group.sales[0].units_gone = 4
  report = consolidate(group)
  expect report.profit == 20 and report.outside[0].profit == outside_profit
}
