// Lines that give their amount in the invoice's currency.

import /core/group { Balance, Group }
import /core/money { Money }
import /core/refusal { Reason }
import ./helpers {
  balance, debt, investment, invoiced, message_of, refusal_of, three_companies, with_partner,
}

// A charges B 10,000.00 dollars, which B books in euros and with this invoice amount.
fn fee(amount: Money, currency: Str) -> Group {
  three_companies(a: [with_partner(:service, "other income", -10_000, "B")], b: [
    invoiced(amount, currency, with_partner(:service, "overheads", 9_803.92, "A")),
  ])
}

test "an invoice amount has to fit its line, and be in a currency that has rates" {
  (amount, currency, reason): (Money, Text, Reason?) = each(
    (10_000, "USD", none),
    (1_500_000, "JPY", none),
    (9_803.92, "EUR", none),
    (-10_000, "USD", :bad_invoice),
    (0, "USD", :bad_invoice),
    (10_000, "EUR", :bad_invoice),
    (8_000, "GBP", :missing_rate),
  )

  expect refusal_of(fee(amount, currency)) == reason
}

test "a line of zero only takes an invoice amount of zero" {
  settled = debt("receivable", 0, "B")
  expect refusal_of(three_companies(a: [invoiced(0, "EUR", settled)])) is none
  expect message_of(three_companies(a: [invoiced(0.01, "EUR", settled)]))
    == "A's line of 0.00 in account receivable has an invoice amount of 0.01 EUR, but their signs differ"
}

test "only a debt, goods or a service can have an invoice amount" {
  line: Balance =
    each(balance("stock", 5), investment(5, "B"), with_partner(:dividend, "dividends paid", 5, "B"))
  expect refusal_of(three_companies(a: [line])) is none
  expect refusal_of(three_companies(a: [invoiced(5, "USD", line)])) == :bad_invoice
}
