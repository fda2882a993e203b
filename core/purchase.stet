// Cancels each investment within the group against the equity that it bought. The rest is goodwill.

import ./books { Translated }
import ./directory { Directory }
import ./group { Holding }
import ./journal { Entry, GroupAccount, Line, balanced }
import ./money { Money, converted, minus, percent_of, reconverted, total }
import ./refusal { refuse }
import ./structure { Subsidiary }

pub fn purchases(
  subsidiaries: [Subsidiary],
  balances: [Translated],
  directory: Directory,
) -> List<Entry> {
  var investments = Map<(Text, Text), List<Translated>>()
  for balance in balances {
    if balance.source.dealing is some(dealing) and dealing.kind == :investment {
      investments.get_or_insert((balance.company, dealing.partner), []).push(balance)
    }
  }

  var entries = List<Entry>()
  for subsidiary in subsidiaries {
    for holding in subsidiary.holdings {
      // Taking the cost as zero would leave the investment in the figures, and make up a gain.
      paid = investments.swap_remove((holding.owner, holding.company)) else refuse(
        :bad_ownership,
        "{holding.owner}'s books have no investment in {holding.company}",
      )
      entries.push(purchase(holding, paid, directory))
    }
  }

  for (owner, company), _ in investments {
    refuse(
      :bad_ownership,
      "{owner}'s books have an investment in {company}, but no holding is listed",
    )
  }

  entries
}

fn purchase(holding: Holding, paid: [Translated], directory: Directory) -> Entry {
  memo = "{holding.owner}'s purchase of shares in {holding.company}"
  rates = directory.rates_of(holding.company)
  rate = rates.historical(holding.rate, memo)
  bought = percent_of(converted(holding.equity_at_purchase, rate), holding.percent)
  excess = minus(cost_of(holding, paid), bought)

  // Goodwill is an asset of the company that was bought, so it moves with that company's currency.
  (account, amount) = if excess >= 0 {
    (GroupAccount.goodwill, reconverted(excess, from: rate, to: rates.closing))
  } else {
    (GroupAccount.bargain_purchases, excess)
  }

  lines = paid.map(balance => balance.reversal()) + [
    Line { company: holding.owner, heading: :group(:group_reserves), amount: bought },
    Line { company: holding.owner, heading: :group(account), amount },
  ]

  Entry { purpose: :purchase, memo, lines: balanced(lines, holding.owner, :translation_reserve) }
}

// A single line may be a credit, such as a refund, so it's their total that has to make sense.
fn cost_of(holding: Holding, paid: [Translated]) -> Money {
  // A cost below zero would make up a gain of more than all the equity that was bought.
  claim if succeeds { result >= 0 }

  cost = total(paid, balance => balance.amount)
  if cost < 0 or total(paid, balance => balance.source.amount) < 0 {
    refuse(:bad_ownership, "{holding.owner}'s investment in {holding.company} is below zero")
  }

  cost
}
