// Compares the two sides of each deal, and shows where they differ.

part proofs/comparison

import ./books { ledger_of }
import ./dealings {
  Deal, Record, Sides, Stated, as_lines, canceled_to, deals_add_up, describe_deal, have_lines_of,
  invoiced, is_for_differences, is_stated, one_deal_moves_together, only_its_records_count,
  sides_in, sides_of, stated, worth,
}
import ./directory { Directory }
import ./explanations { Explanation, exchange_difference, exchange_of, explained_of, taken_from }
import ./findings {
  Evidence, Finding, booked_gap, currencies_in, evidence_on, finding_on, is_disputed_as_booked,
  sole, value_of_items,
}
import ./group { CurrencyAmount, Group }
import ./journal { Heading }
import ./money { Money, converted, minus, plus, total }
import ./transit { Effect, as_counted, as_explanations, is_explanation_of, items_of }

pub data Difference {
  deal: Deal,
  by_payee: Stated,
  by_payer: Stated,
  // What stays unmatched of the payee's figure less the payer's, in the group's currency.
  amount: Money,
  // The same, in the invoice's currency, if the deal was compared in that.
  gap: CurrencyAmount? = none,
}

pub data Comparison {
  differences: List<Difference> = [],
  // Each item's effects, in the order of the items, and then the exchange differences.
  explanations: List<Explanation> = [],
  // The differences that there would be if nothing were explained. Cover goes by these.
  as_booked: List<Difference> = [],
}

// The three ways to compare a deal.
type Method =
  | as_booked
  | afresh_in(Text)  // Each side's total in this currency is compared, and translated afresh.
  | net_of_items  // The booked figures, less the items, are compared in the group's currency alone.

// What a Method finds. Its amounts have the sign of a difference.
type Verdict {
  is_disputed: Bool,
  unmatched: Money,
  gap: CurrencyAmount? = none,
  payee_exchange: Money = 0,
  payer_exchange: Money = 0,
}

// A deal's booked figures, whether they differ as they stand, and the verdict on the deal.
type Outcome { booked: Difference, books_differ: Bool, verdict: Verdict }

spec fn has_booked_figures(listed: Difference, sides: Sides) -> Bool {
  is_stated(listed.by_payee, sides.payee, listed.deal, listed.deal.payee)
    and is_stated(listed.by_payer, sides.payer, listed.deal, listed.deal.payer)
}

pub spec fn is_accurate(listed: Difference, group: Group) -> Bool {
  finding = finding_on(listed.deal, group)
  has_booked_figures(listed, sides_of(listed.deal, ledger_of(group)))
    and listed.amount == finding.unmatched
    and listed.gap?.currency == finding.currency
    and (listed.gap?.amount else 0) == finding.gap
}

spec fn times_listed(deal: Deal, differences: [Difference]) -> Int {
  differences.count(listed => listed.deal == deal)
}

pub spec fn unmatched_of(deal: Deal, differences: [Difference]) -> Money {
  differences.sum(listed => if listed.deal == deal { listed.amount } else { 0 })
}

// The list has each deal whose booked figures differ, once, with those figures.
pub spec fn are_as_booked(differences: [Difference], group: Group) -> Bool {
  ledger = ledger_of(group)
  differences.all(listed => has_booked_figures(listed, sides_of(listed.deal, ledger)))
    and every deal: Deal {
      times_listed(deal, differences)
        == if is_disputed_as_booked(deal, sides_of(deal, ledger), group) { 1 } else { 0 }
    }
}

spec fn has_exchange_on(deal: Deal, listed: [Explanation], group: Group) -> Bool {
  exchange_of(deal.payee, deal, listed) == finding_on(deal, group).payee_exchange
    and exchange_of(deal.payer, deal, listed) == finding_on(deal, group).payer_exchange
}

pub spec fn are_explanations_of(listed: [Explanation], group: Group) -> Bool {
  are_items_then_exchange(listed, group)
    and every deal: Deal { has_exchange_on(deal, listed, group) }
}

// The list has each item's effect on each deal, in order, and then the exchange differences.
spec fn are_items_then_exchange(listed: [Explanation], group: Group) -> Bool {
  items = items_of(group)
  listed.size >= items.size and every at, each in listed {
    if items.get(at) is some(item) {
      is_explanation_of(each, item, group)
    } else {
      each.is_exchange()
    }
  }
}

// What these differences leave in an account. A debt is a debit for its payee, and income is a
// credit.
pub spec fn unmatched_in(heading: Heading, listed: [Difference]) -> Money {
  listed.sum(difference => difference.left_in(heading))
}

spec fn Difference.left_in(self, heading: Heading) -> Money {
  match @deal.kind {
    :debt if heading == :group(:unmatched_debts) => @amount
    :goods | :service if heading == :group(:unmatched_trade) => -@amount
    :dividend if heading == :group(:unmatched_dividends) => -@amount
    else => 0
  }
}

pub fn compare_deals(records: [Record], effects: [Effect], directory: Directory) -> Comparison {
  spec group = directory.group
  proved require are_evidence(records, effects, group)

  claim if succeeds {
    every deal: Deal {
      result.differences.any(listed => listed.deal == deal) == finding_on(deal, group).is_disputed
    }
  }

  claim if succeeds {
    every deal: Deal {
      explained_of(deal, result.explanations) + unmatched_of(deal, result.differences)
        == booked_gap(deal, sides_of(deal, ledger_of(group)))
    }
  }

  claim if succeeds {
    every deal: Deal { times_listed(deal, result.differences) <= 1 }
  }

  claim if succeeds { result.differences.all(listed => is_accurate(listed, group)) }
  claim if succeeds { are_explanations_of(result.explanations, group) }
  claim if succeeds {
    result.explanations.all(listed => listed.has_fit_heading(group))
  }

  claim if succeeds { are_as_booked(result.as_booked, group) }
  claim if succeeds {
    every heading: Heading {
      if is_for_differences(heading) {
        unmatched_in(heading, result.differences)
          == canceled_to(heading, records) - taken_from(heading, result.explanations)
      }
    }
  }

  var found = Comparison { explanations: effects.map(effect => effect.explanation) }
  in_transit = effects.group_by(effect => effect.explanation.deal)
  by_deal = records_by_deal(records, effects)
  proof items_come_first(found, effects, group)
  proof deals_add_up(records, by_deal)
  proof effects_add_up(effects, by_deal)
  for deal, of_deal in by_deal {
    invariant found.is_sound(group)
    invariant every other: Deal {
      found.tally(other)
        == if by_deal.has(other) and not _rest.has(other) { due(other, group) } else { Tally {} }
    }

    invariant every heading: Heading {
      if is_for_differences(heading) {
        found.accounted_for(heading)
            + _rest.entry_list().sum(each => canceled_to(heading, each.value))
            - _rest.entry_list().sum(each => taken_for(each.key, heading, effects))
          == canceled_to(heading, records)
      }
    }

    items = in_transit.get(deal) else []
    proof one_deals_evidence(deal, of_deal, items, records, effects, group)
    proof one_deal_adds_up(deal, of_deal, items, group)
    found.record(judge(deal, of_deal, items, directory), directory.group)
  }

  prove every deal: Deal { found.tally(deal) == due(deal, group) } by {
    if not by_deal.has(deal) { nothing_is_due(deal, records, effects, group) }
  }

  proof explanations_add_up(found, group)
  found
}

fn records_by_deal(records: [Record], effects: [Effect]) -> Map<Deal, List<Record>> {
  claim records.all(record => result.has(record.deal))
  claim effects.all(effect => result.has(effect.explanation.deal))
  claim every deal, of_deal in result {
    identical(of_deal, records.filter(record => record.deal == deal))
  }

  var by_deal = records.group_by(record => record.deal)

  // An item can name a deal that neither company has marked.
  for Effect { explanation, .. } in effects {
    if not by_deal.has(explanation.deal) { by_deal[explanation.deal] = [] }
  }

  by_deal
}

// `records` and `effects` are just this deal's.
fn judge(deal: Deal, records: [Record], effects: [Effect], directory: Directory) -> Outcome {
  spec group = directory.group
  proved require are_evidence_on(deal, records, effects, group)

  claim if succeeds { result.booked.deal == deal and result.is_right(group) }

  (by_payee, by_payer) = (stated(records, deal, deal.payee), stated(records, deal, deal.payer))
  amount = minus(by_payee.translated, by_payer.translated)
  booked = Difference { deal, by_payee, by_payer, amount }
  books_differ = differs(booked, directory)
  verdict = match method_for(records, effects, directory) {
    :as_booked => Verdict { is_disputed: books_differ, unmatched: amount }
    :afresh_in(currency) => translate_afresh(currency, booked, records, effects, directory)
    :net_of_items => {
      unmatched = minus(amount, explained_by(effects, directory.group))
      Verdict { is_disputed: unmatched != 0, unmatched }
    }
  }

  // Whichever method gave the verdict, it's the one that the input calls for.
  prove verdict.finding() == finding_on(deal, group)
  Outcome { booked, books_differ, verdict }
}

fn method_for(records: [Record], effects: [Effect], directory: Directory) -> Method {
  claim if succeeds {
    every deal: Deal {
      result.suits(evidence_in(deal, records, effects), directory.group)
    }
  }

  has_item = not effects.is_empty()
  has_invoice_amount =
    records.any(record => record.is_compared() and record.balance.source.invoice is not none)
  if not has_item and not has_invoice_amount { return :as_booked }
  if sole_currency(records, effects, directory) is some(currency) { return :afresh_in(currency) }

  // With several currencies, nothing is put down to rates.
  if has_item { :net_of_items } else { :as_booked }
}

fn differs(booked: Difference, directory: Directory) -> Bool {
  Difference { deal, by_payee, by_payer, amount, .. } = booked

  // A weak currency can differ by less than a cent of the group's, which is still a disagreement.
  agree_locally = if directory.have_same_currency(deal.payee, deal.payer) {
    by_payee.local == by_payer.local
  } else {
    by_payee.local.units.sign() == by_payer.local.units.sign()
  }

  amount != 0 or not agree_locally
}

fn explained_by(effects: [Effect], group: ProofOnly<Group>) -> Money {
  proved require effects.all(effect => effect.is_consistent(group))

  claim if succeeds { result == value_of_items(as_counted(effects), group) }

  total(effects, effect => effect.explanation.amount)
}

fn sole_currency(records: [Record], effects: [Effect], directory: Directory) -> Text? {
  spec listed = currencies_in(as_lines(records), as_counted(effects), directory.group)
  claim if succeeds { result == sole(listed) }

  currencies = currencies_of(records, directory) + effects.map(effect => effect.added.currency)
  first = try currencies.first()
  if currencies.all(each => each == first) { first } else { none }
}

fn currencies_of(records: [Record], directory: Directory) -> List<Str> {
  claim if succeeds { are_currencies_of(result, records, directory.group) }

  var currencies = List<Str>()
  for at, record in records {
    invariant are_currencies_of(currencies, records[..at], directory.group)

    if record.is_compared() { currencies.push(record.currency(directory)) }
  }

  currencies
}

fn translate_afresh(
  currency: Str,
  booked: Difference,
  records: [Record],
  effects: [Effect],
  directory: Directory,
) -> Verdict {
  spec group = directory.group
  spec evidence = evidence_in(booked.deal, records, effects)
  proved require has_booked_figures(booked, evidence.sides)
  proved require effects.all(effect => effect.is_consistent(group))

  claim if succeeds { result.finding() == evidence.finding_in(currency, group) }

  deal = booked.deal
  by_payee = invoiced(records, deal, deal.payee)
  by_payer =
    plus(invoiced(records, deal, deal.payer), total(effects, effect => effect.added.amount))
  rate = deal.kind.rate(directory.rates_for(currency, () => describe_deal(deal)))
  (payee_afresh, payer_afresh) = (converted(by_payee, rate), converted(by_payer, rate))
  prove by_payer == evidence.payers_total()
  prove payee_afresh == worth(by_payee, currency, deal.kind, group)
  prove payer_afresh == worth(by_payer, currency, deal.kind, group)
  in_transit = explained_by(effects, directory.group)
  Verdict {
    is_disputed: by_payee != by_payer,
    unmatched: minus(payee_afresh, payer_afresh),
    gap: CurrencyAmount { currency, amount: minus(by_payee, by_payer) },
    payee_exchange: minus(booked.by_payee.translated, payee_afresh),
    payer_exchange: minus(payer_afresh, plus(booked.by_payer.translated, in_transit)),
  }
}

fn Comparison.record(edit self, outcome: Outcome, group: ProofOnly<Group>) {
  spec deal = outcome.booked.deal
  spec finding = finding_on(deal, group)
  proved require @is_sound(group) and outcome.is_right(group)
  proved require finding.is_disputed or finding.unmatched == 0
  proved require deal.kind != :dividend
    or (finding.payee_exchange == 0 and finding.payer_exchange == 0)

  claim @is_sound(group)
  claim if (old self).tally(deal) == Tally {} { @tally(deal) == due(deal, group) }
  claim every other: Deal { other == deal or @tally(other) == (old self).tally(other) }
  claim every heading: Heading {
    @accounted_for(heading) - (old self).accounted_for(heading)
      == accounted_by(finding, deal, heading)
  }

  Outcome { booked, books_differ, verdict } = outcome
  if books_differ { @as_booked.push(booked) }
  if verdict.is_disputed {
    @differences.push(Difference { ..booked, amount: verdict.unmatched, gap: verdict.gap })
  }

  proof one_more_exchange(@explanations, deal, deal.payee, verdict.payee_exchange, group)
  add_exchange(edit @explanations, booked.deal, booked.deal.payee, verdict.payee_exchange)
  proof one_more_exchange(@explanations, deal, deal.payer, verdict.payer_exchange, group)
  add_exchange(edit @explanations, booked.deal, booked.deal.payer, verdict.payer_exchange)
}

fn add_exchange(edit listed: List<Explanation>, deal: Deal, company: Str, amount: Money) {
  claim identical(listed, old listed + exchange_listed(deal, company, amount))

  if amount != 0 { listed.push(exchange_difference(deal, company, amount)) }
}
