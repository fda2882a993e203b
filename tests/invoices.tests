// Lines that give their amount in the invoice's currency.

import /consolidation { consolidate }
import /core/group { Balance, CurrencyAmount, Group }
import /core/money { Money }
import /core/refusal { Reason }
import ./helpers {
  balance, debt, explained, group_figure, investment, invoiced, message_of, refusal_of,
  three_companies, unmatched_by_deal, with_partner,
}

// A charges B 10,000.00 dollars, which B books in euros and with this invoice amount.
fn fee(amount: Money, currency: Str) -> Group {
  three_companies(a: [with_partner(:service, "other income", -10_000, "B")], b: [
    invoiced(amount, currency, with_partner(:service, "overheads", 9_803.92, "A")),
  ])
}

test "an invoice amount has to fit its line, and be in a currency that has rates" {
  (amount, currency, reason): (Money, Text, Reason?) = each(
    (10_000, "USD", none),
    (1_500_000, "JPY", none),
    (9_803.92, "EUR", none),
    (-10_000, "USD", :bad_invoice),
    (0, "USD", :bad_invoice),
    (10_000, "EUR", :bad_invoice),
    (8_000, "GBP", :missing_rate),
  )

  expect refusal_of(fee(amount, currency)) == reason
}

test "a line of zero only takes an invoice amount of zero" {
  settled = debt("receivable", 0, "B")
  expect refusal_of(three_companies(a: [invoiced(0, "EUR", settled)])) is none
  expect message_of(three_companies(a: [invoiced(0.01, "EUR", settled)]))
    == "A's line of 0.00 in account receivable has an invoice amount of 0.01 EUR, but their signs differ"
}

test "only a debt, goods or a service can have an invoice amount" {
  line: Balance =
    each(balance("stock", 5), investment(5, "B"), with_partner(:dividend, "dividends paid", 5, "B"))
  expect refusal_of(three_companies(a: [line])) is none
  expect refusal_of(three_companies(a: [invoiced(5, "USD", line)])) == :bad_invoice
}

test "a fee that's agreed in its own currency is only an exchange difference" {
  report = consolidate(fee(10_000, "USD"))
  expect report.differences.is_empty() and explained(report) == [(:exchange, "B", -784.31)]
  expect group_figure(report, :exchange_differences) == 784.31
  expect group_figure(report, :unmatched_trade) == 0
  expect report.profit == -784.31 and report.outside[0].profit == -2_156.86
  expect report.adjustments.filter(entry => entry.purpose == :exchange).map(entry => entry.memo)
    == ["B's exchange difference, on B's charges from A"]
}

test "a disputed fee keeps its booked figures, and only the gap stays unmatched" {
  report = consolidate(fee(9_900, "USD"))
  expect unmatched_by_deal(report) == [100] and explained(report) == [(:exchange, "B", -884.31)]
  listed = report.differences[0]
  expect listed.by_payee.translated == 10_000 and listed.by_payer.translated == 10_784.31
  expect listed.gap == CurrencyAmount { currency: "USD", amount: 100 }
}

test "with several currencies, nothing is put down to rates" {
  report = consolidate(fee(1_500_000, "JPY"))
  expect unmatched_by_deal(report) == [-784.31] and report.differences[0].gap is none
  expect report.explanations.is_empty()
}

test "exchange on a debt goes to the translation reserve, which outside owners share" {
  (owed, owing) = (debt("receivable", 100_000, "B"), debt("payable", -100_000, "A"))
  before = consolidate(three_companies(a: [owed], b: [owing]))
  report = consolidate(three_companies(a: [owed], b: [invoiced(-100_000, "USD", owing)]))
  expect report.differences.is_empty() and explained(report) == [(:exchange, "B", -20_000)]
  expect group_figure(report, :translation_reserve)
    == group_figure(before, :translation_reserve) - 16_000
  expect group_figure(report, :outside_equity) == group_figure(before, :outside_equity) - 4_000
  expect report.profit == before.profit
}

fn debt_in_yen(yen_by_a: Money, dollars_by_c: Money) -> Group {
  three_companies(a: [invoiced(yen_by_a, "JPY", debt("receivable", 7_000, "C"))], c: [
    invoiced(-1_000_000, "JPY", debt("payable", -dollars_by_c, "A")),
  ])
}

test "a gap in the invoice's currency is listed, even if it's worth nothing" {
  report = consolidate(debt_in_yen(yen_by_a: 1_000_000.01, dollars_by_c: 7_000))
  expect unmatched_by_deal(report) == [0] and report.explanations.is_empty()
  expect report.differences[0].gap == CurrencyAmount { currency: "JPY", amount: 0.01 }
}

test "companies with one currency can book a foreign invoice at different rates" {
  report = consolidate(debt_in_yen(yen_by_a: 1_000_000, dollars_by_c: 7_100))
  expect report.differences.is_empty() and explained(report) == [(:exchange, "C", -100)]
}

test "each side's total is translated afresh, even if the books agree" {
  charge = invoiced(-0.05, "EUR", with_partner(:service, "other income", -0.06, "C"))
  report = consolidate(three_companies(a: [charge, charge], c: [
    invoiced(0.10, "EUR", with_partner(:service, "overheads", 0.12, "A")),
  ]))

  expect report.differences.is_empty()
  expect explained(report) == [(:exchange, "A", 0.01), (:exchange, "C", -0.01)]
}

test "a line of 0.00 doesn't hide a gap in the invoice's currency" {
  var group = debt_in_yen(yen_by_a: 1_001_000, dollars_by_c: 7_000)
  paid_off = debt("payable", 0, "A")
  group.companies[2].balances.push(each(paid_off, invoiced(0, "EUR", paid_off)))
  report = consolidate(group)
  expect unmatched_by_deal(report) == [7] and explained(report) == [(:exchange, "A", -7)]
  expect report.differences[0].gap == CurrencyAmount { currency: "JPY", amount: 1_000 }
}

test "a deal whose only invoice amount is 0.00 is compared as it's booked" {
  paid_off = invoiced(0, "USD", debt("payable", 0, "A"))
  report = consolidate(three_companies(a: [debt("receivable", 5, "C")], c: [paid_off]))
  expect unmatched_by_deal(report) == [5] and report.differences[0].gap is none
}

test "a line that only translates to 0.00 is still compared" {
  var group = three_companies(b: [invoiced(-0.01, "JPY", debt("payable", -0.01, "A"))])
  group.companies[1].currency = "JPY"
  report = consolidate(group)
  expect unmatched_by_deal(report) == [0]
  expect report.differences[0].gap == CurrencyAmount { currency: "JPY", amount: -0.01 }
}
