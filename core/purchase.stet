// Cancels each investment within the group against the equity that it bought. The rest is goodwill.

import ./books { Booked, Translated, as_ledger, booked_to, reversals_cancel }
import ./directory { Directory }
import ./group { Holding }
import ./journal {
  Entry, GroupAccount, Heading, Line, balanced, come_before_explaining, posted_by, posted_to,
}
import ./money { Money, converted, minus, percent_of, reconverted, total }
import ./refusal { refuse }
import ./structure { Subsidiary }

// Names a holding, and the investment that paid for it.
type Stake { owner: Text, company: Text }

spec fn is_investment(line: Booked) -> Bool { line.source.dealing?.kind == :investment }

// Where the cost of an investment goes.
pub spec fn takes_cost(heading: Heading) -> Bool {
  heading is :group(:goodwill | :bargain_purchases | :group_reserves | :translation_reserve)
}

pub spec fn invested_in(heading: Heading, ledger: [Booked]) -> Money {
  ledger.sum(line => if is_investment(line) { line.under(heading) } else { 0 })
}

spec fn left_in(heading: Heading, investments: Map<Stake, List<Translated>>) -> Money {
  investments.entry_list().sum(each => booked_to(heading, each.value))
}

pub fn purchases(
  subsidiaries: [Subsidiary],
  balances: [Translated],
  directory: Directory,
) -> List<Entry> {
  claim if succeeds { come_before_explaining(result) }
  claim if succeeds {
    every heading: Heading {
      takes_cost(heading)
        or posted_by(result, heading) == -invested_in(heading, as_ledger(balances))
    }
  }

  var investments = Map<Stake, List<Translated>>()
  for at, balance in balances {
    invariant every heading: Heading {
      left_in(heading, investments) == invested_in(heading, as_ledger(balances[..at]))
    }

    if balance.source.dealing is some(dealing) and dealing.kind == :investment {
      stake = Stake { owner: balance.company, company: dealing.partner }
      investments.get_or_insert(stake, []).push(balance)
    }
  }

  var entries = List<Entry>()
  for holding in subsidiaries.flat_map(subsidiary => subsidiary.holdings) {
    invariant every heading: Heading {
      takes_cost(heading)
        or posted_by(entries, heading)
          == left_in(heading, investments) - invested_in(heading, as_ledger(balances))
    }

    // Taking the cost as zero would leave the investment in the figures, and make up a gain.
    paid = investments.swap_remove(Stake { owner: holding.owner, company: holding.company })
      else refuse(:bad_ownership, "{holding.owner}'s books have no investment in {holding.company}")
    entries.push(purchase(holding, paid, directory))
  }

  for Stake { owner, company }, _ in investments {
    refuse(
      :bad_ownership,
      "{owner}'s books have an investment in {company}, but no holding is listed",
    )
  }

  entries
}

fn purchase(holding: Holding, paid: [Translated], directory: Directory) -> Entry {
  claim if succeeds { result.purpose == :purchase }
  claim if succeeds {
    every heading: Heading {
      takes_cost(heading) or posted_to(heading, result.lines) == -booked_to(heading, paid)
    }
  }

  memo = "{holding.owner}'s purchase of shares in {holding.company}"
  rates = directory.rates_of(holding.company)
  rate = rates.historical(holding.rate, memo)
  bought = percent_of(converted(holding.equity_at_purchase, rate), holding.percent)
  excess = minus(cost_of(holding, paid), bought)

  // Goodwill is an asset of the company that was bought, so it moves with that company's currency.
  (account, amount) = if excess >= 0 {
    (GroupAccount.goodwill, reconverted(excess, from: rate, to: rates.closing))
  } else {
    (GroupAccount.bargain_purchases, excess)
  }

  reversals = paid.map(balance => balance.reversal())
  proof reversals_cancel(reversals, paid)
  lines = reversals + [
    Line { company: holding.owner, heading: :group(:group_reserves), amount: bought },
    Line { company: holding.owner, heading: :group(account), amount },
  ]

  Entry { purpose: :purchase, memo, lines: balanced(lines, holding.owner, :translation_reserve) }
}

// A single line may be a credit, such as a refund, so it's their total that has to make sense.
fn cost_of(holding: Holding, paid: [Translated]) -> Money {
  // A cost below zero would make up a gain of more than all the equity that was bought.
  claim if succeeds { result >= 0 }

  cost = total(paid, balance => balance.amount)
  if cost < 0 or total(paid, balance => balance.source.amount) < 0 {
    refuse(:bad_ownership, "{holding.owner}'s investment in {holding.company} is below zero")
  }

  cost
}
