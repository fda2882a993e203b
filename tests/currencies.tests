import /consolidation { consolidate }
import /core/group { Balance, ExchangeRate }
import /core/money { Money }
import /core/refusal { Refusal }
import ./helpers { at_rate, balance, company, figure, group_figure, group_of, in_euros }

test "each kind of account has its own rate, and the rest goes to the translation reserve" {
  report = consolidate(group_of([
    in_euros("A", [
      balance("cash", 1_000),
      balance("payable", -200),
      at_rate(balance("capital", -500), 1.05),
      balance("sales", -700),
      balance("overheads", 400),
    ]),
  ]))

  expect figure(report, "cash") == 1_200
  expect figure(report, "payable") == -240
  expect figure(report, "capital") == -525
  expect figure(report, "sales") == -770
  expect figure(report, "overheads") == 440

  // 500 has risen by 0.15 since it was paid in, and 300 by 0.10 since it was earned.
  expect group_figure(report, :translation_reserve) == -105
}

test "half a cent rounds away from zero, for debits and credits alike" {
  books = [balance("overheads", 0.15), balance("sales", -0.15)]
  report = consolidate(group_of([in_euros("A", books)]))
  expect figure(report, "overheads") == 0.17 and figure(report, "sales") == -0.17
  expect group_figure(report, :translation_reserve) == 0
}

test "foreign equity needs a historical rate above zero" {
  capital = balance("capital", -1)
  expect consolidate(group_of([in_euros("A", [balance("cash", 1), capital])])) fails Refusal {
    reason: :missing_rate,
    message: "A's account capital needs a historical rate",
  }

  group = group_of([in_euros("A", [balance("cash", 1), at_rate(capital, 0)])])
  expect consolidate(group) fails Refusal { reason: :bad_rate, .. }
}

test "a historical rate that wouldn't be used is refused" {
  on_cash = in_euros("A", [at_rate(balance("cash", 0), 2)])
  at_home = company("A", [at_rate(balance("capital", 0), 2)])
  expect consolidate(group_of([each(on_cash, at_home)])) fails Refusal { reason: :bad_rate, .. }
}

test "each currency needs one set of rates" {
  var group = group_of([in_euros("A", [])])
  group.rates += copy group.rates
  expect consolidate(group) fails Refusal { reason: :duplicate, .. }

  group.rates = []
  expect consolidate(group) fails Refusal { reason: :missing_rate, .. }
}

test "rates have to be above zero, and 1 for the group's own currency" {
  var group = group_of([company("A", [])])
  group.rates = [ExchangeRate { currency: "USD", closing: 1, average: 1 }]
  _ = consolidate(group)

  group.rates = [
    each(
      ExchangeRate { currency: "USD", closing: 1, average: 1.1 },
      ExchangeRate { currency: "EUR", closing: 0, average: 1 },
      ExchangeRate { currency: "EUR", closing: 1, average: -1 },
    ),
  ]
  expect consolidate(group) fails Refusal { reason: :bad_rate, .. }
}

test "an amount that overflows in translation is refused" {
  most = Money.units(Int.max_value())
  group = group_of([in_euros("A", [balance("cash", most), balance("payable", -most)])])
  expect consolidate(group) fails Refusal { reason: :too_large, .. }
}
