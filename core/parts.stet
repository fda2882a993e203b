// Divides an amount among a subsidiary's owners.

import ./money { Money, Percent }
import ./structure { Subsidiary }

pub data Part { owner: Text, amount: Money }

pub data Parts { held: List<Part>, outside: Money }

// No cent is made or lost, and every owner gets its percentage to within a cent.
pub spec fn is_fair(parts: Parts, amount: Money, subsidiary: Subsidiary) -> Bool {
  parts.held.sum(part => part.amount) + parts.outside == amount
    and is_within_a_cent(parts.outside, subsidiary.outside, amount)
    and parts.held.size == subsidiary.holdings.size
    and every at, part in parts.held {
      part.owner == subsidiary.holdings[at].owner
        and is_within_a_cent(part.amount, subsidiary.holdings[at].percent, amount)
    }
}

spec fn is_within_a_cent(part: Money, percent: Percent, amount: Money) -> Bool {
  opaque
  whole = Percent(100).units
  -whole < part.units * whole - amount.units * percent.units < whole
}

pub fn divide(amount: Money, subsidiary: Subsidiary) -> Parts {
  claim is_fair(result, amount, subsidiary)
  claim if subsidiary.outside == 0 { result.outside == 0 }

  weights = subsidiary.holdings.map(holding => holding.percent.units) + [subsidiary.outside.units]
  shares = amount.split_by_weights(weights) else panic("the percentages add up to 100")
  count = subsidiary.holdings.size
  prove is_within_a_cent(shares[count], subsidiary.outside, amount)
  prove every at in 0..count {
    is_within_a_cent(shares[at], subsidiary.holdings[at].percent, amount)
  }

  held =
    List.filled_by(count, at => Part { owner: subsidiary.holdings[at].owner, amount: shares[at] })
  prove held.map(part => part.amount) == shares[..count]
  Parts { held, outside: shares[count] }
}
