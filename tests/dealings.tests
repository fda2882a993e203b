import /consolidation { consolidate }
import /core/comparison { Difference }
import /core/dealings { Deal, Stated }
import /core/group { DealingKind, ExchangeRate, Kind }
import /core/refusal { Reason }
import ./helpers {
  balance, chart, company, debt, figure, group_figure, group_of, in_euros, refusal_of, under,
  with_cash, with_partner,
}

test "a debt that both sides agree on is canceled, and debts to outsiders stay" {
  report = consolidate(group_of([
    company("A", with_cash([debt("receivable", 100, "B"), balance("receivable", 7)])),
    company("B", with_cash([debt("payable", -100, "A"), balance("payable", -3)])),
  ]))

  expect figure(report, "receivable") == 7 and figure(report, "payable") == -3
  expect report.differences.is_empty()
  expect report.adjustments.filter(entry => entry.purpose == :debt).map(entry => entry.memo)
    == ["B's debt to A"]
}

test "a disagreement is listed, and stays in an account of its own" {
  report = consolidate(group_of([
    company("A", with_cash([debt("receivable", 100, "B")])),
    company("B", with_cash([debt("payable", -99.99, "A")])),
  ]))

  expect report.differences == [
    Difference {
      deal: Deal { kind: :debt, payee: "A", payer: "B", reference: "" },
      by_payee: Stated { local: 100, translated: 100 },
      by_payer: Stated { local: 99.99, translated: 99.99 },
      amount: 0.01,
    },
  ]

  expect figure(report, "receivable") == 0 and figure(report, "payable") == 0
  expect group_figure(report, :unmatched_debts) == 0.01
}

test "a debt that only one side has booked is a difference" {
  report =
    consolidate(group_of([company("A", []), company("B", with_cash([debt("payable", -40, "A")]))]))
  expect report.differences.map(each => (each.deal.payee, each.amount)) == [("A", -40)]
}

test "errors in opposite directions don't hide each other" {
  report = consolidate(group_of([
    company("A", with_cash([debt("receivable", 100, "B"), debt("payable", -50, "B")])),
    company("B", with_cash([debt("payable", -90, "A"), debt("receivable", 40, "A")])),
  ]))

  expect report.differences.map(each => (each.deal.payer, each.amount)) == [("B", 10), ("A", -10)]
}

// Both companies use one account here, as they would a current account.
test "errors under different references don't hide each other" {
  report = consolidate(group_of([
    company("A", with_cash([
      under("loan", debt("receivable", 100, "B")),
      under("rent", debt("receivable", 50, "B")),
    ])),
    company("B", with_cash([
      under("loan", debt("receivable", -90, "A")),
      under("rent", debt("receivable", -60, "A")),
    ])),
  ]))

  expect report.differences.map(each => (each.deal.reference, each.amount))
    == [("loan", 10), ("rent", -10)]
}

test "references are compared exactly, with their case and spaces" {
  other: Text = each("Loan", "loan ")
  report = consolidate(group_of([
    company("A", with_cash([under("loan", debt("receivable", 100, "B"))])),
    company("B", with_cash([under(other, debt("receivable", -100, "A"))])),
  ]))

  expect report.differences.map(each => (each.deal.reference, each.amount))
    == [("loan", 100), (other, -100)]
}

test "debts in two currencies are compared at the closing rate" {
  report = consolidate(group_of([
    company("A", with_cash([debt("receivable", 125, "B")])),
    in_euros("B", with_cash([debt("payable", -100, "A")])),
  ]))

  expect report.differences.map(each => (each.by_payer, each.amount))
    == [(Stated { local: 100, translated: 120 }, 5)]
}

test "a disagreement that rounds to nothing is still listed" {
  var group = group_of([
    company("A", []),
    in_euros("B", with_cash([debt("receivable", 1_001, "C")])),
    in_euros("C", with_cash([debt("payable", -1_000, "B")])),
  ])

  group.rates = [ExchangeRate { currency: "EUR", closing: 0.001, average: 0.001 }]
  report = consolidate(group)
  expect report.differences.map(each => (each.by_payee.local, each.amount)) == [(1_001, 0)]
}

test "a debt that only one side has booked is listed across currencies, however little it's worth" {
  var group = group_of([company("A", []), in_euros("B", with_cash([debt("payable", -80, "A")]))])
  group.rates = [ExchangeRate { currency: "EUR", closing: 0.00006, average: 0.00006 }]
  expect consolidate(group).differences.map(each => (each.by_payer.local, each.amount)) == [(80, 0)]
}

test "canceling charges leaves the profit as it was, even if the two sides differ" {
  report = consolidate(group_of([
    company("A", with_cash([with_partner(:service, "other income", -30, "B")])),
    company("B", with_cash([with_partner(:service, "overheads", 25, "A")])),
  ]))

  expect figure(report, "other income") == 0 and figure(report, "overheads") == 0
  expect group_figure(report, :unmatched_trade) == -5
  expect report.adjustments[0].lines.map(line => (line.company, line.amount))
    == [("A", 30), ("B", -25), ("A", -5)]
  expect report.differences.map(each => (each.deal.payee, each.amount)) == [("A", 5)]
}

test "a dealing needs another company in the group, and an account that suits it" {
  (line, reason) = each(
    (debt("receivable", 1, "Z"), Reason.unknown_company),
    (debt("receivable", 1, "A"), Reason.bad_dealing),
    (debt("sales", 1, "B"), Reason.bad_dealing),
    (with_partner(:service, "stock", 1, "B"), Reason.bad_dealing),
  )

  expect refusal_of(group_of([company("A", with_cash([line])), company("B", [])])) == reason
}

test "each kind of dealing is accepted in just the kinds of account that suit it" {
  kind = each(DealingKind.all)
  suited: List<Kind> = match kind {
    :debt => [:asset, :liability]
    :goods | :service => [:income, :expense]
    :dividend => [:income, :equity]
    :investment => [:asset]
  }

  for account in chart {
    group = group_of([company("A", [with_partner(kind, account.code, 0, "B")]), company("B", [])])
    expect refusal_of(group) == if suited.has(account.kind) { none } else { :bad_dealing }
  }
}
