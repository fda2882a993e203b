import /consolidation { consolidate }
import /core/group { Group }
import /core/money { Money }
import /core/owners { OutsideShare }
import ./helpers {
  at_rate, balance, company, figure, group_figure, holding, in_euros, investment, owned_as,
  with_cash, with_partner,
}

// B earned 500 and paid out 100, of which 80 went to A.
fn with_dividend(received: Money) -> Group {
  owned_as(
    [holding("A", 80, "B")],
    [
      company("A", with_cash([
        investment(0, "B"),
        with_partner(:dividend, "other income", -received, "B"),
      ])),
      company("B", with_cash([
        balance("sales", -500),
        with_partner(:dividend, "dividends paid", 80, "A"),
        balance("dividends paid", 20),
      ])),
    ],
  )
}

test "a dividend within the group isn't profit, and outside owners' equity falls by what they got" {
  report = consolidate(with_dividend(received: 80))
  expect report.profit == 500 and report.parent_profit == 400
  expect report.outside == [OutsideShare { company: "B", percent: 20, profit: 100, equity: 80 }]
  expect figure(report, "dividends paid") == 0 and group_figure(report, :group_reserves) == 0
  expect report.differences.is_empty()
}

test "a dividend that the two sides disagree about is listed, and is neither profit nor equity" {
  report = consolidate(with_dividend(received: 90))
  expect report.differences.map(each => (each.deal.kind, each.amount)) == [(:dividend, 10)]
  expect group_figure(report, :unmatched_dividends) == -10
  expect report.adjustments[0].purpose == :dividend
  expect report.profit == 500 and group_figure(report, :group_reserves) == 0
}

test "both sides of a foreign dividend are translated at its own rate" {
  report = consolidate(
    owned_as(
      [holding("A", 100, "B")],
      [
        in_euros("A", with_cash([
          investment(0, "B"),
          at_rate(with_partner(:dividend, "other income", -100, "B"), 1.15),
        ])),
        company("B", with_cash([with_partner(:dividend, "dividends paid", 115, "A")])),
      ],
    )
  )

  expect report.differences.is_empty() and report.profit == 0
}
