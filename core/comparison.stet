// Compares the two sides of each deal, and shows where they differ.

import ./dealings {
  Deal, Record, Sides, Stated, canceled_to, deals_add_up, invoiced, is_for_differences, is_stated,
  one_deal_moves_together, only_its_records_count, sides_in, stated,
}
import ./directory { Directory }
import ./explanations { Explanation, exchange_difference }
import ./group { CurrencyAmount, Group }
import ./journal { Heading }
import ./money { Money, converted, minus, plus, total }
import ./transit { Effect }

pub data Difference {
  deal: Deal,
  by_payee: Stated,
  by_payer: Stated,
  // What stays unmatched of the payee's figure less the payer's, in the group's currency.
  amount: Money,
  // The same, in the invoice's currency, if the deal was compared in that.
  gap: CurrencyAmount? = none,
}

pub data Comparison {
  differences: List<Difference> = [],
  exchange: List<Explanation> = [],
  // The differences that there would be if nothing were explained. Cover goes by these.
  as_booked: List<Difference> = [],
}

// What comparing one deal finds. Its amounts have the sign of a difference.
type Verdict {
  is_disputed: Bool,
  unmatched: Money,
  gap: CurrencyAmount? = none,
  payee_exchange: Money = 0,
  payer_exchange: Money = 0,
}

pub spec fn is_accurate(difference: Difference, sides: Sides) -> Bool {
  Difference { deal, by_payee, by_payer, amount, .. } = difference
  is_stated(by_payee, sides.payee, deal, deal.payee)
    and is_stated(by_payer, sides.payer, deal, deal.payer)
    and amount == by_payee.translated - by_payer.translated
}

// The two sides don't cancel in the group's currency, or in one that they both keep their books in,
// or their signs show that they wouldn't at any rate.
pub spec fn is_disputed(deal: Deal, sides: Sides, group: Group) -> Bool {
  sides.payee.translated + sides.payer.translated != 0
    or (group.currency_of(deal.payee) == group.currency_of(deal.payer)
      and sides.payee.local + sides.payer.local != 0)
    or sides.payee.local.units.sign() != -sides.payer.local.units.sign()
}

// What these differences leave in an account. A debt is a debit for its payee, and income is a
// credit.
pub spec fn unmatched_in(heading: Heading, listed: [Difference]) -> Money {
  listed.sum(difference => difference.left_in(heading))
}

spec fn Difference.left_in(self, heading: Heading) -> Money {
  match @deal.kind {
    :debt if heading == :group(:unmatched_debts) => @amount
    :goods | :service if heading == :group(:unmatched_trade) => -@amount
    :dividend if heading == :group(:unmatched_dividends) => -@amount
    else => 0
  }
}

pub fn compare_deals(records: [Record], effects: [Effect], directory: Directory) -> Comparison {
  spec group = directory.group
  claim if succeeds {
    every deal: Deal {
      if is_disputed(deal, sides_in(deal, records), group) {
        result.as_booked.any(listed => listed.deal == deal)
      }
    }
  }

  claim if succeeds {
    every listed in result.as_booked { is_accurate(listed, sides_in(listed.deal, records)) }
  }

  claim if succeeds {
    every listed in result.as_booked {
      is_disputed(listed.deal, sides_in(listed.deal, records), group)
    }
  }

  claim if succeeds {
    every heading: Heading {
      if is_for_differences(heading) {
        unmatched_in(heading, result.as_booked) == canceled_to(heading, records)
      }
    }
  }

  var found = Comparison {}
  var by_deal = records.group_by(record => record.deal)
  in_transit = effects.group_by(effect => effect.explanation.deal)

  // An item can name a deal that neither company has marked.
  for deal, _ in in_transit {
    if not by_deal.has(deal) { by_deal[deal] = [] }
  }

  proof deals_add_up(records, by_deal)
  for deal, of_deal in by_deal {
    invariant every heading: Heading {
      if is_for_differences(heading) {
        unmatched_in(heading, found.as_booked)
            + _rest.entry_list().sum(each => canceled_to(heading, each.value))
          == canceled_to(heading, records)
      }
    }

    invariant every listed in found.as_booked {
      is_accurate(listed, sides_in(listed.deal, records))
        and is_disputed(listed.deal, sides_in(listed.deal, records), group)
    }

    invariant every done: Deal {
      if by_deal.has(done)
          and not _rest.has(done)
          and is_disputed(done, sides_in(done, records), group) {
        found.as_booked.any(listed => listed.deal == done)
      }
    }

    proof only_its_records_count(records, of_deal, deal)
    proof one_deal_moves_together(deal, of_deal)
    found.add(deal, of_deal, in_transit.get(deal) else [], directory)
  }

  found
}

fn Comparison.add(
  edit self,
  deal: Deal,
  records: [Record],
  effects: [Effect],
  directory: Directory,
) {
  (by_payee, by_payer) = (stated(records, deal, deal.payee), stated(records, deal, deal.payer))
  amount = minus(by_payee.translated, by_payer.translated)
  booked = Difference { deal, by_payee, by_payer, amount }
  is_disputed_as_booked = differs(booked, directory)
  if is_disputed_as_booked { @as_booked.push(booked) }

  verdict = compare_afresh(booked, records, effects, directory)
    else Verdict { is_disputed: is_disputed_as_booked, unmatched: amount }
  if verdict.is_disputed {
    @differences.push(Difference { ..booked, amount: verdict.unmatched, gap: verdict.gap })
  }

  @add_exchange(deal, deal.payee, verdict.payee_exchange)
  @add_exchange(deal, deal.payer, verdict.payer_exchange)
}

fn Comparison.add_exchange(edit self, deal: Deal, company: Str, amount: Money) {
  if amount != 0 { @exchange.push(exchange_difference(deal, company, amount)) }
}

fn differs(booked: Difference, directory: Directory) -> Bool {
  Difference { deal, by_payee, by_payer, amount, .. } = booked

  // A weak currency can differ by less than a cent of the group's, which is still a disagreement.
  agree_locally = if directory.have_same_currency(deal.payee, deal.payer) {
    by_payee.local == by_payer.local
  } else {
    by_payee.local.units.sign() == by_payer.local.units.sign()
  }

  amount != 0 or not agree_locally
}

// Returns none if the booked figures are all there is to go by.
fn compare_afresh(
  booked: Difference,
  records: [Record],
  effects: [Effect],
  directory: Directory,
) -> Verdict? {
  if effects.is_empty() and records.all(record => record.balance.source.invoice is none) {
    return none
  }

  currencies =
    records.map(record => record.currency(directory)) + effects.map(effect => effect.added.currency)
  if sole(currencies) is some(currency) {
    return compare_in(currency, booked, records, effects, directory)
  }

  if effects.is_empty() { return none }

  unmatched = minus(booked.amount, explained_by(effects))
  Verdict { is_disputed: unmatched != 0, unmatched }
}

fn explained_by(effects: [Effect]) -> Money { total(effects, effect => effect.explanation.amount) }

fn sole(currencies: [Text]) -> Text? {
  first = try currencies.first()
  if currencies.all(each => each == first) { first } else { none }
}

fn compare_in(
  currency: Str,
  booked: Difference,
  records: [Record],
  effects: [Effect],
  directory: Directory,
) -> Verdict {
  deal = booked.deal
  by_payee = invoiced(records, deal, deal.payee)
  by_payer =
    plus(invoiced(records, deal, deal.payer), total(effects, effect => effect.added.amount))
  rate = deal.kind.rate(directory.rates_for(currency))
  (payee_afresh, payer_afresh) = (converted(by_payee, rate), converted(by_payer, rate))
  Verdict {
    is_disputed: by_payee != by_payer,
    unmatched: minus(payee_afresh, payer_afresh),
    gap: CurrencyAmount { currency, amount: minus(by_payee, by_payer) },
    payee_exchange: minus(booked.by_payee.translated, payee_afresh),
    payer_exchange: minus(payer_afresh, plus(booked.by_payer.translated, explained_by(effects))),
  }
}
