// The invariants and lemmas behind comparison.stet's claims.

part of comparison

spec fn are_evidence(records: [Record], effects: [Effect], group: Group) -> Bool {
  have_lines_of(records, ledger_of(group))
    and (every deal: Deal { sides_in(deal, records) == sides_of(deal, ledger_of(group)) })
    and identical(as_counted(effects), items_of(group))
    and effects.all(effect => effect.is_consistent(group))
}

spec fn evidence_in(deal: Deal, records: [Record], effects: [Effect]) -> Evidence {
  Evidence {
    deal,
    sides: sides_in(deal, records),
    lines: as_lines(records),
    items: as_counted(effects),
  }
}

spec fn are_evidence_on(deal: Deal, records: [Record], effects: [Effect], group: Group) -> Bool {
  identical(evidence_in(deal, records, effects), evidence_on(deal, group))
    and records.all(record => record.deal == deal)
    and effects.all(effect => effect.explanation.deal == deal and effect.is_consistent(group))
}

proof fn one_deals_evidence(
  deal: Deal,
  of_deal: [Record],
  items: [Effect],
  records: [Record],
  effects: [Effect],
  group: Group,
) {
  require are_evidence(records, effects, group)
  require identical(of_deal, records.filter(record => record.deal == deal))
  require identical(items, effects.filter(effect => effect.explanation.deal == deal))

  claim are_evidence_on(deal, of_deal, items, group)

  only_its_records_count(records, of_deal, deal)
}

spec fn are_currencies_of(currencies: [Str], records: [Record], group: Group) -> Bool {
  listed = currencies_in(as_lines(records), [], group)
  listed.size == currencies.size and every at, currency in currencies { listed[at] == currency }
}

spec fn Verdict.finding(self) -> Finding {
  Finding {
    is_disputed: @is_disputed,
    unmatched: @unmatched,
    currency: @gap?.currency,
    gap: @gap?.amount else 0,
    payee_exchange: @payee_exchange,
    payer_exchange: @payer_exchange,
  }
}

spec fn Method.suits(self, evidence: Evidence, group: Group) -> Bool {
  currency = if evidence.is_plain() { none } else { evidence.sole_currency(group) }
  match self {
    :as_booked => currency is none and evidence.items.is_empty()
    :afresh_in(chosen) => currency == chosen
    :net_of_items => currency is none and not evidence.items.is_empty()
  }
}

spec fn Outcome.is_right(self, group: Group) -> Bool {
  sides = sides_of(@booked.deal, ledger_of(group))
  has_booked_figures(@booked, sides)
    and @books_differ == is_disputed_as_booked(@booked.deal, sides, group)
    and @verdict.finding() == finding_on(@booked.deal, group)
}

// What a Comparison's lists hold for one deal.
spec data Tally {
  listings: Int = 0,
  listings_as_booked: Int = 0,
  unmatched: Money = 0,
  payee_exchange: Money = 0,
  payer_exchange: Money = 0,
}

spec fn Comparison.tally(self, deal: Deal) -> Tally {
  Tally {
    listings: times_listed(deal, @differences),
    listings_as_booked: times_listed(deal, @as_booked),
    unmatched: unmatched_of(deal, @differences),
    payee_exchange: exchange_of(deal.payee, deal, @explanations),
    payer_exchange: exchange_of(deal.payer, deal, @explanations),
  }
}

spec fn due(deal: Deal, group: Group) -> Tally {
  Finding { is_disputed, unmatched, payee_exchange, payer_exchange, .. } = finding_on(deal, group)
  books_differ = is_disputed_as_booked(deal, sides_of(deal, ledger_of(group)), group)
  Tally {
    listings: if is_disputed { 1 } else { 0 },
    listings_as_booked: if books_differ { 1 } else { 0 },
    unmatched,
    payee_exchange,
    payer_exchange,
  }
}

spec fn Comparison.is_sound(self, group: Group) -> Bool {
  @differences.all(listed => is_accurate(listed, group))
    and are_sound(@explanations, group)
    and @as_booked.all(
      listed => has_booked_figures(listed, sides_of(listed.deal, ledger_of(group)))
    )
}

spec fn are_sound(listed: [Explanation], group: Group) -> Bool {
  are_items_then_exchange(listed, group)
    and listed.all(each => each.has_fit_heading(group))
    and are_all_counted(listed, group)
}

// Each deal's explanations are its items and its two companies' exchange differences.
spec fn are_all_counted(listed: [Explanation], group: Group) -> Bool {
  every deal: Deal {
    explained_of(deal, listed)
      == value_of_items(evidence_on(deal, group).items, group)
        + exchange_of(deal.payee, deal, listed)
        + exchange_of(deal.payer, deal, listed)
  }
}

proof fn items_come_first(start: Comparison, effects: [Effect], group: Group) {
  require identical(as_counted(effects), items_of(group))
  require effects.all(effect => effect.is_consistent(group))
  require identical(start.explanations, as_explanations(effects))
  require start.differences.is_empty() and start.as_booked.is_empty()

  claim every deal: Deal { start.tally(deal) == Tally {} }
  claim start.is_sound(group)

  prove every deal: Deal {
    explained_of(deal, as_explanations(effects))
      == evidence_on(deal, group).items.sum(item => item.value(group))
  }
}

spec fn exchange_listed(deal: Deal, company: Str, amount: Money) -> [Explanation] {
  if amount == 0 { return [] }
  heading: Heading =
    :group(if deal.kind == :debt { :translation_reserve } else { :exchange_differences })
  [Explanation { deal, cause: :exchange, company, heading, amount }]
}

proof fn one_more_exchange(
  listed: [Explanation],
  deal: Deal,
  company: Str,
  amount: Money,
  group: Group,
) {
  require are_sound(listed, group) and (company == deal.payee or company == deal.payer)
  require deal.kind != :dividend or amount == 0

  spec longer = listed + exchange_listed(deal, company, amount)
  claim are_sound(longer, group)
  claim every other: Deal {
    every side: Text {
      exchange_of(side, other, longer)
        == exchange_of(side, other, listed)
          + if other == deal and side == company { amount } else { 0 }
    }
  }

  claim every heading: Heading {
    taken_from(heading, longer)
      == taken_from(heading, listed)
        + accounted_by(Finding { is_disputed: false, unmatched: amount }, deal, heading)
  }
}

spec fn Comparison.accounted_for(self, heading: Heading) -> Money {
  unmatched_in(heading, @differences) + taken_from(heading, @explanations)
}

spec fn taken_for(deal: Deal, heading: Heading, effects: [Effect]) -> Money {
  taken_from(heading, as_explanations(effects.filter(effect => effect.explanation.deal == deal)))
}

proof fn effects_add_up(effects: [Effect], by_deal: Map<Deal, List<Record>>) {
  require effects.all(effect => by_deal.has(effect.explanation.deal))

  claim every heading: Heading {
    by_deal.entry_list().sum(each => taken_for(each.key, heading, effects))
      == taken_from(heading, as_explanations(effects))
  } by {
    effects_add_up_in(heading, effects, by_deal)
  }
}

proof fn effects_add_up_in(heading: Heading, effects: [Effect], by_deal: Map<Deal, List<Record>>) {
  require effects.all(effect => by_deal.has(effect.explanation.deal))

  claim by_deal.entry_list().sum(each => taken_for(each.key, heading, effects))
    == taken_from(heading, as_explanations(effects))

  if effects.is_empty() { return }
  (before, last) = (effects[..effects.size - 1], effects[effects.size - 1].explanation)
  effects_add_up_in(heading, before, by_deal)
  prove every deal: Deal {
    taken_for(deal, heading, effects)
      == taken_for(deal, heading, before) + if deal == last.deal { last.out_of(heading) } else { 0 }
  }

  one_key_counts(by_deal, last.deal, last.out_of(heading))
}

proof fn one_key_counts(by_deal: Map<Deal, List<Record>>, deal: Deal, amount: Money) {
  require by_deal.has(deal)

  claim by_deal.entry_list().sum(each => if each.key == deal { amount } else { 0 }) == amount
}

spec fn accounted_by(finding: Finding, deal: Deal, heading: Heading) -> Money {
  sum = finding.unmatched + finding.payee_exchange + finding.payer_exchange
  if heading != :group(deal.kind.unmatched) { 0 } else if deal.kind == :debt { sum } else { -sum }
}

proof fn one_deal_adds_up(deal: Deal, records: [Record], effects: [Effect], group: Group) {
  require are_evidence_on(deal, records, effects, group)

  spec finding = finding_on(deal, group)
  claim finding.is_disputed or finding.unmatched == 0
  claim deal.kind != :dividend or (finding.payee_exchange == 0 and finding.payer_exchange == 0)
  claim every heading: Heading {
    if is_for_differences(heading) {
      accounted_by(finding, deal, heading)
        == canceled_to(heading, records) - taken_from(heading, as_explanations(effects))
    }
  }

  one_deal_moves_together(deal, records)

  // Without this step, the claim on dividends takes a long search.
  prove deal.kind != :dividend or evidence_in(deal, records, effects).is_plain()
  in_transit = as_counted(effects).sum(item => item.value(group))
  prove every heading: Heading {
    taken_from(heading, as_explanations(effects))
      == accounted_by(Finding { is_disputed: false, unmatched: in_transit }, deal, heading)
  }
}

proof fn nothing_is_due(deal: Deal, records: [Record], effects: [Effect], group: Group) {
  require are_evidence(records, effects, group)
  require records.all(record => record.deal != deal)
  require effects.all(effect => effect.explanation.deal != deal)

  claim due(deal, group) == Tally {}

  one_deals_evidence(deal, [], [], records, effects, group)
}

proof fn explanations_add_up(found: Comparison, group: Group) {
  require found.is_sound(group)
  require every deal: Deal { found.tally(deal) == due(deal, group) }

  claim are_explanations_of(found.explanations, group)
  claim every deal: Deal {
    explained_of(deal, found.explanations) + unmatched_of(deal, found.differences)
      == booked_gap(deal, sides_of(deal, ledger_of(group)))
  }
}
