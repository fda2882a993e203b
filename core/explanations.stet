// The parts of a difference that aren't a dispute, and the entries that account for them.

import ./dealings { Deal, memo }
import ./group { Group }
import ./journal { Entry, Heading, Line, Purpose }
import ./money { Money, negated }

pub table Cause   | purpose: Purpose | phrase: Str {
  exchange        | :exchange        | "exchange difference"
  cash_in_transit | :in_transit      | "cash in transit"
  goods_at_end    | :in_transit      | "goods in transit at the end"
  goods_at_start  | :in_transit      | "goods in transit at the start"
}

pub data Explanation {
  deal: Deal,
  cause: Cause,
  // The company whose side of the deal it changes.
  company: Text,
  // Where its amount goes, instead of staying unmatched.
  heading: Heading,
  // In the group's currency, with the sign of a difference: the payee's figure less the payer's.
  amount: Money,
} where not heading.is_for_outside_owners()

// Its amount stays in the profit if it was there, and stays out if it wasn't.
pub spec fn Explanation.keeps_profit(self, group: Group) -> Bool {
  (@heading.kind_in(group) is some(:income | :expense)) == (@deal.kind is :goods | :service)
}

pub fn exchange_difference(deal: Deal, company: Str, amount: Money) -> Explanation {
  heading: Heading =
    :group(if deal.kind == :debt { :translation_reserve } else { :exchange_differences })
  Explanation { deal, cause: :exchange, company, heading, amount }
}

// Both lines are one company's, so that no profit moves from its owners to another's.
pub fn Explanation.entry(self) -> Entry {
  debit = if @deal.kind == :debt { @amount } else { negated(@amount) }
  Entry {
    purpose: @cause.purpose,
    memo: "{@company}'s {@cause.phrase}, on {memo(@deal)}",
    lines: [
      Line { company: @company, heading: @heading, amount: debit },
      Line { company: @company, heading: :group(@deal.kind.unmatched), amount: negated(debit) },
    ],
  }
}
