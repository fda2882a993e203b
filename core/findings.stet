// What comparing a deal should find, worked out from the caller's input alone. Only claims use
// this.

import ./books { Booked, ledger_of }
import ./dealings { Deal, Sides, invoiced_by, lines_of, sides_of, worth }
import ./group { Group }
import ./money { Money }
import ./transit { Counted, items_of }

// All that the input says about one deal.
pub spec data Evidence { deal: Deal, sides: Sides, lines: List<Booked>, items: List<Counted> }

pub spec fn evidence_on(deal: Deal, group: Group) -> Evidence {
  Evidence {
    deal,
    sides: sides_of(deal, ledger_of(group)),
    lines: lines_of(deal, ledger_of(group)),
    items: items_of(group).filter(item => item.deal == deal),
  }
}

// Its amounts have the sign of a difference. It has a currency if the deal was compared in one.
pub spec data Finding {
  is_disputed: Bool,
  unmatched: Money,
  currency: Text? = none,
  gap: Money = 0,
  payee_exchange: Money = 0,
  payer_exchange: Money = 0,
}

pub spec fn finding_on(deal: Deal, group: Group) -> Finding {
  opaque
  evidence_on(deal, group).finding(group)
}

pub spec fn Evidence.finding(self, group: Group) -> Finding {
  if not @is_plain() and @sole_currency(group) is some(currency) {
    return @finding_in(currency, group)
  }

  unmatched = booked_gap(@deal, @sides) - value_of_items(@items, group)
  if not @items.is_empty() { return Finding { is_disputed: unmatched != 0, unmatched } }
  Finding { is_disputed: is_disputed_as_booked(@deal, @sides, group), unmatched }
}

pub spec fn Evidence.finding_in(self, currency: Str, group: Group) -> Finding {
  (by_payee, by_payer) = booked_figures(@deal, @sides)
  payee_afresh = worth(@payees_total(), currency, @deal.kind, group)
  payer_afresh = worth(@payers_total(), currency, @deal.kind, group)
  Finding {
    is_disputed: @payees_total() != @payers_total(),
    unmatched: payee_afresh - payer_afresh,
    currency,
    gap: @payees_total() - @payers_total(),
    payee_exchange: by_payee - payee_afresh,
    payer_exchange: payer_afresh - (by_payer + value_of_items(@items, group)),
  }
}

// A deal is compared as if its lines of 0.00 weren't there.
spec fn compared_lines(lines: [Booked]) -> [Booked] {
  lines.filter(line => line.source.amount != 0)
}

pub spec fn Evidence.is_plain(self) -> Bool {
  @items.is_empty() and compared_lines(@lines).all(line => line.source.invoice is none)
}

pub spec fn Evidence.sole_currency(self, group: Group) -> Text? {
  sole(currencies_in(@lines, @items, group))
}

pub spec fn currencies_in(lines: [Booked], items: [Counted], group: Group) -> [Text?] {
  compared_lines(lines)
      .map(line => line.source.invoice?.currency else group.currency_of(line.company))
    + items.map(item => some(item.currency))
}

pub spec fn sole(currencies: [Text?]) -> Text? {
  first = try currencies.first()
  if currencies.all(each => each == first) { first } else { none }
}

pub spec fn value_of_items(items: [Counted], group: Group) -> Money {
  items.sum(item => item.value(group))
}

pub spec fn Evidence.payees_total(self) -> Money { invoiced_by(@deal.payee, @deal, @lines) }

pub spec fn Evidence.payers_total(self) -> Money {
  invoiced_by(@deal.payer, @deal, @lines) + @items.sum(item => item.added)
}

// The payee's figure and the payer's, in the group's currency.
spec fn booked_figures(deal: Deal, sides: Sides) -> (Money, Money) {
  (payees, payers) = (sides.payee.translated, sides.payer.translated)
  if deal.kind == :debt { (payees, -payers) } else { (-payees, payers) }
}

pub spec fn booked_gap(deal: Deal, sides: Sides) -> Money {
  (by_payee, by_payer) = booked_figures(deal, sides)
  by_payee - by_payer
}

// The two sides don't cancel in the group's currency, or in one that they both keep their books in,
// or their signs show that they wouldn't at any rate.
pub spec fn is_disputed_as_booked(deal: Deal, sides: Sides, group: Group) -> Bool {
  sides.payee.translated + sides.payer.translated != 0
    or (group.currency_of(deal.payee) == group.currency_of(deal.payer)
      and sides.payee.local + sides.payer.local != 0)
    or sides.payee.local.units.sign() != -sides.payer.local.units.sign()
}

// The two sides' totals differ in the one currency that all of the deal is in. Or else it has no
// item, isn't compared in an invoice's currency, and comes to nothing in just one company's books.
pub spec fn differs_at_any_rate(deal: Deal, group: Group) -> Bool {
  evidence = evidence_on(deal, group)
  if evidence.is_plain() or evidence.sole_currency(group) is none {
    return evidence.items.is_empty() and evidence.sides.is_one_sided()
  }

  evidence.payees_total() != evidence.payers_total()
}

pub proof fn no_rate_hides_a_dispute(group: Group) {
  claim every deal: Deal {
    if differs_at_any_rate(deal, group) { finding_on(deal, group).is_disputed }
  }
}
