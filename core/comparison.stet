// Compares the two sides of each deal, and shows where they differ.

import ./dealings {
  Deal, Record, Sides, Stated, canceled_to, deals_add_up, is_for_differences, is_stated,
  one_deal_moves_together, only_its_records_count, sides_in, stated,
}
import ./directory { Directory }
import ./group { Group }
import ./journal { Heading }
import ./money { Money, minus }

pub data Difference {
  deal: Deal,
  by_payee: Stated,
  by_payer: Stated,
  // The payee's figure less the payer's, in the group's currency.
  amount: Money,
}

pub spec fn is_accurate(difference: Difference, sides: Sides) -> Bool {
  Difference { deal, by_payee, by_payer, amount } = difference
  is_stated(by_payee, sides.payee, deal, deal.payee)
    and is_stated(by_payer, sides.payer, deal, deal.payer)
    and amount == by_payee.translated - by_payer.translated
}

// The two sides don't cancel in the group's currency, or in one that they both keep their books in,
// or their signs show that they wouldn't at any rate.
pub spec fn is_disputed(deal: Deal, sides: Sides, group: Group) -> Bool {
  sides.payee.translated + sides.payer.translated != 0
    or (group.currency_of(deal.payee) == group.currency_of(deal.payer)
      and sides.payee.local + sides.payer.local != 0)
    or sides.payee.local.units.sign() != -sides.payer.local.units.sign()
}

// What these differences leave in an account. A debt is a debit for its payee, and income is a
// credit.
pub spec fn unmatched_in(heading: Heading, listed: [Difference]) -> Money {
  listed.sum(difference => difference.left_in(heading))
}

spec fn Difference.left_in(self, heading: Heading) -> Money {
  match @deal.kind {
    :debt if heading == :group(:unmatched_debts) => @amount
    :goods | :service if heading == :group(:unmatched_trade) => -@amount
    :dividend if heading == :group(:unmatched_dividends) => -@amount
    else => 0
  }
}

pub fn differences(records: [Record], directory: Directory) -> List<Difference> {
  spec group = directory.group
  claim if succeeds {
    every deal: Deal {
      if is_disputed(deal, sides_in(deal, records), group) {
        result.any(listed => listed.deal == deal)
      }
    }
  }

  claim if succeeds {
    every listed in result { is_accurate(listed, sides_in(listed.deal, records)) }
  }

  claim if succeeds {
    every listed in result {
      is_disputed(listed.deal, sides_in(listed.deal, records), group)
    }
  }

  claim if succeeds {
    every heading: Heading {
      if is_for_differences(heading) {
        unmatched_in(heading, result) == canceled_to(heading, records)
      }
    }
  }

  var found = List<Difference>()
  by_deal = records.group_by(record => record.deal)
  proof deals_add_up(records, by_deal)
  for deal, of_deal in by_deal {
    invariant every heading: Heading {
      if is_for_differences(heading) {
        unmatched_in(heading, found)
            + _rest.entry_list().sum(each => canceled_to(heading, each.value))
          == canceled_to(heading, records)
      }
    }

    invariant every listed in found {
      is_accurate(listed, sides_in(listed.deal, records))
        and is_disputed(listed.deal, sides_in(listed.deal, records), group)
    }

    invariant every done: Deal {
      if by_deal.has(done)
          and not _rest.has(done)
          and is_disputed(done, sides_in(done, records), group) {
        found.any(listed => listed.deal == done)
      }
    }

    proof only_its_records_count(records, of_deal, deal)
    proof one_deal_moves_together(deal, of_deal)
    if compare(deal, of_deal, directory) is some(difference) { found.push(difference) }
  }

  found
}

// Returns none if the two sides agree.
fn compare(deal: Deal, records: [Record], directory: Directory) -> Difference? {
  spec sides = sides_in(deal, records)
  claim if succeeds {
    (result is not none) == is_disputed(deal, sides, directory.group)
  }

  claim if succeeds and result is some(found) { found.deal == deal and is_accurate(found, sides) }

  by_payee = stated(records, deal, deal.payee)
  by_payer = stated(records, deal, deal.payer)
  amount = minus(by_payee.translated, by_payer.translated)

  // A weak currency can differ by less than a cent of the group's, which is still a disagreement.
  agree_locally = if directory.have_same_currency(deal.payee, deal.payer) {
    by_payee.local == by_payer.local
  } else {
    by_payee.local.units.sign() == by_payer.local.units.sign()
  }

  if amount == 0 and agree_locally { return none }
  Difference { deal, by_payee, by_payer, amount }
}
