// The parts of a difference that aren't a dispute, and the entries that account for them.

import ./dealings { Deal, describe_deal, is_for_differences }
import ./group { Group }
import ./journal { Entry, Heading, Line, Purpose, come_before_sharing, posted_by }
import ./money { Money, negated }
import ./owners { result_in }

pub table Cause   | purpose: Purpose | phrase: Str {
  exchange        | :exchange        | "exchange difference"
  cash_in_transit | :in_transit      | "cash in transit"
  goods_at_end    | :in_transit      | "goods in transit at the end"
  goods_at_start  | :in_transit      | "goods in transit at the start"
}

pub data Explanation {
  deal: Deal,
  cause: Cause,
  // The company whose side of the deal it changes.
  company: Text,
  // Where its amount goes, instead of staying unmatched.
  heading: Heading,
  // In the group's currency, with the sign of a difference: the payee's figure less the payer's.
  amount: Money,
} where not heading.is_for_outside_owners()

// What explains a debt stays out of the profit, and what explains trade stays in it.
pub spec fn Explanation.has_fit_heading(self, group: Group) -> Bool {
  match @heading {
    :account(code) if @deal.kind == :debt => group.kind_of(code) == :asset
    :account(code) => @deal.kind == :goods and group.kind_of(code) == :expense
    :group(:translation_reserve) => @deal.kind == :debt
    :group(:exchange_differences) => @deal.kind is :goods | :service
    else => false
  }
}

pub spec fn Explanation.is_exchange(self) -> Bool {
  @cause == :exchange
    and @amount != 0
    and @deal.kind != :dividend
    and (@company == @deal.payee or @company == @deal.payer)
    and @heading
      == :group(if @deal.kind == :debt { :translation_reserve } else { :exchange_differences })
}

pub spec fn exchange_of(company: Str, deal: Deal, listed: [Explanation]) -> Money {
  listed.sum(each => {
    if each.deal == deal and each.cause == :exchange and each.company == company {
      each.amount
    } else {
      0
    }
  })
}

pub spec fn explained_of(deal: Deal, listed: [Explanation]) -> Money {
  listed.sum(each => if each.deal == deal { each.amount } else { 0 })
}

// What these explanations move out of an unmatched account.
pub spec fn taken_from(heading: Heading, listed: [Explanation]) -> Money {
  listed.sum(each => each.out_of(heading))
}

pub spec fn Explanation.out_of(self, heading: Heading) -> Money {
  if heading == :group(@deal.kind.unmatched) { @debit() } else { 0 }
}

pub spec fn put_into(heading: Heading, listed: [Explanation]) -> Money {
  listed.sum(each => if heading == each.heading { each.debit() } else { 0 })
}

spec fn Explanation.debit(self) -> Money {
  if @deal.kind == :debt { @amount } else { -@amount }
}

pub fn exchange_difference(deal: Deal, company: Str, amount: Money) -> Explanation {
  heading: Heading =
    :group(if deal.kind == :debt { :translation_reserve } else { :exchange_differences })
  Explanation { deal, cause: :exchange, company, heading, amount }
}

pub fn explaining_entries(listed: [Explanation], group: ProofOnly<Group>) -> List<Entry> {
  proved require listed.all(each => each.has_fit_heading(group))

  claim if succeeds {
    come_before_sharing(result) and result.all(entry => earns_nothing(entry, group))
  }

  claim if succeeds {
    every heading: Heading {
      posted_by(result, heading)
        == if is_for_differences(heading) {
          -taken_from(heading, listed)
        } else {
          put_into(heading, listed)
        }
    }
  }

  listed.map(each => each.entry(group))
}

pub spec fn earns_nothing(entry: Entry, group: Group) -> Bool {
  every company: Text { result_in(entry.lines, company, group) == 0 }
}

// Both lines are one company's, so that no profit moves from its owners to another's.
fn Explanation.entry(self, group: ProofOnly<Group>) -> Entry {
  claim if succeeds and @has_fit_heading(group) { earns_nothing(result, group) }

  debit = if @deal.kind == :debt { @amount } else { negated(@amount) }
  Entry {
    purpose: @cause.purpose,
    memo: "{@company}'s {@cause.phrase}, on {describe_deal(@deal)}",
    lines: [
      Line { company: @company, heading: @heading, amount: debit },
      Line { company: @company, heading: :group(@deal.kind.unmatched), amount: negated(debit) },
    ],
  }
}
