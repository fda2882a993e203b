// Refuses the purchases of goods that no listed sale accounts for.

part proofs/cover

import ./books { Booked, ledger_of }
import ./comparison { Comparison, Difference }
import ./dealings { Deal, Record, are_marks_of, payee_has_marked }
import ./directory { Directory }
import ./findings { finding_on }
import ./goods { TracedSale, are_traces_of, units_outside }
import ./group { Group, Pair, Sale }
import ./money { Money, from_cents }
import ./refusal { Refusal, refuse }
import ./transit { Counted, Effect, as_counted, items_of }

pub spec fn have_cover(listed: [Difference], group: Group) -> Bool {
  every each in listed {
    if is_in_one_currency(each.deal, group) { not is_uncovered(each, listed, group) }
  }
}

// Only the buyer has marked this purchase, and such purchases need more than their cover.
spec fn is_uncovered(purchase: Difference, listed: [Difference], group: Group) -> Bool {
  pair = Pair { seller: purchase.deal.payee, buyer: purchase.deal.payer }
  ledger = ledger_of(group)
  is_lone_purchase(purchase, ledger)
    and sellers_excess(pair, listed) + in_transit(pair, group.sales, group)
      < cover_needed(pair, listed, group)
}

// Together, the purchases that have arrived need no more than their sales' opening prices.
spec fn cover_needed(pair: Pair, listed: [Difference], group: Group) -> Money {
  arrived = arrived_purchases(pair, listed, listed, group)
  lone_purchases(pair, listed, ledger_of(group))
    - arrived
    + min(arrived, arrived_sales(pair, group.sales, listed, group))
}

spec fn arrived_purchases(
  pair: Pair,
  among: [Difference],
  listed: [Difference],
  group: Group,
) -> Money {
  among.sum(each => {
    is_counted = is_between(pair, each.deal)
      and is_lone_purchase(each, ledger_of(group))
      and purchase_has_arrived(each.deal, listed, group)
    if is_counted { each.by_payer.local } else { 0 }
  })
}

spec fn arrived_sales(pair: Pair, among: [Sale], listed: [Difference], group: Group) -> Money {
  among.sum(sale => {
    is_counted = was_in_transit(pair, sale, group) and sale_has_arrived(sale.id, listed, group)
    if is_counted { sale.charged_before() } else { 0 }
  })
}

spec fn purchase_has_arrived(deal: Deal, listed: [Difference], group: Group) -> Bool {
  opaque
  arrived_items(listed, group).any(item => item.deal == deal)
}

spec fn sale_has_arrived(id: Text, listed: [Difference], group: Group) -> Bool {
  opaque
  arrived_items(listed, group).any(item => item.earlier_sale == id)
}

spec fn arrived_items(listed: [Difference], group: Group) -> [Counted] {
  items_of(group).filter(item => is_arrival(item, listed, group))
}

// These are goods at the start, whose purchase only the buyer has marked, and has no difference.
spec fn is_arrival(item: Counted, listed: [Difference], group: Group) -> Bool {
  item.earlier_sale is not none
    and listed.any(each => each.deal == item.deal and is_lone_purchase(each, ledger_of(group)))
    and not finding_on(item.deal, group).is_disputed
}

spec fn is_lone_purchase(each: Difference, ledger: [Booked]) -> Bool {
  each.deal.kind == :goods and each.by_payer.local > 0 and not payee_has_marked(each.deal, ledger)
}

spec fn lone_purchases(pair: Pair, listed: [Difference], ledger: [Booked]) -> Money {
  listed.sum(each => {
    is_counted = is_between(pair, each.deal) and is_lone_purchase(each, ledger)
    if is_counted { each.by_payer.local } else { 0 }
  })
}

spec fn sellers_excess(pair: Pair, listed: [Difference]) -> Money {
  listed.sum(each => {
    excess = each.by_payee.local - each.by_payer.local
    if is_between(pair, each.deal) and excess > 0 { excess } else { 0 }
  })
}

spec fn in_transit(pair: Pair, sales: [Sale], group: Group) -> Money {
  sales.sum(sale => if was_in_transit(pair, sale, group) { sale.charged_before() } else { 0 })
}

spec fn was_in_transit(pair: Pair, sale: Sale, group: Group) -> Bool {
  sale.seller == pair.seller
    and sale.buyer == pair.buyer
    and sale.earlier is not none
    and units_outside(sale, group.sales, :first) == 0
}

spec fn is_between(pair: Pair, deal: Deal) -> Bool {
  deal.kind == :goods and deal.payee == pair.seller and deal.payer == pair.buyer
}

spec fn is_in_one_currency(deal: Deal, group: Group) -> Bool {
  group.currency_of(deal.payee) == group.currency_of(deal.payer)
}

// What a seller has listed for one buyer, set against the purchases that only the buyer has marked.
type Cover {
  // The cover less those purchases, in cents. It only means something if they have one currency.
  spare: i128 = 0,
  // What those that have arrived were booked at, less their sales' opening prices, in cents.
  above_price: i128 = 0,
  // Whether there's a sale that the buyer has booked nothing against.
  has_open_sale: Bool = false,
}

// The purchases that only the buyer has marked, and that goods at the start leave with no
// difference, and the ids of the sales that those items name.
type Arrivals { purchases: Set<Deal>, sales: Set<Text> }

// If only the buyer has marked a purchase of goods, its sale may have been left out, and then all
// of the profit would count. So a listed sale has to account for it: one that's under another
// reference, or one from an earlier period that may have been in transit.
pub fn check_purchases(
  traced: [TracedSale],
  records: [Record],
  effects: [Effect],
  compared: Comparison,
  directory: Directory,
) {
  spec group = directory.group
  spec ledger = ledger_of(group)
  spec differences = compared.as_booked
  proved require are_findings_of(compared, effects, group)
  proved require are_traces_of(traced, group.sales) and are_marks_of(records, ledger)
  proved require every each in differences {
    payee_has_marked(each.deal, ledger) or each.by_payee.local == 0
  }

  claim if succeeds { have_cover(differences, group) }

  // In one currency, nothing else gets a purchase refused.
  claim if fails Refusal { reason: :unlisted_sales, .. } {
    any each in differences {
      each.deal.kind == :goods
        and (is_uncovered(each, differences, group) or not is_in_one_currency(each.deal, group))
    }
  }

  of_goods = compared.as_booked.filter(difference => difference.deal.kind == :goods)
  buyers_alone = marked_by_buyer_alone(of_goods, records)
  purchases = of_goods.filter(each => each.by_payer.local > 0 and buyers_alone.has(each.deal))
  arrived = arrivals_among(purchases, effects, compared, directory.group)
  var covers = Map<Pair, Cover>()
  for at, Difference { deal, by_payee, by_payer, .. } in of_goods {
    invariant have_room(covers, at)
    invariant every pair: Pair {
      spare_in(covers, pair)
        == sellers_excess(pair, of_goods[..at]) - lone_purchases(pair, of_goods[..at], ledger)
    }

    invariant every pair: Pair {
      above_price_in(covers, pair) == arrived_purchases(pair, of_goods[..at], differences, group)
    }

    edit cover = covers.get_or_insert(deal.pair(), Cover {})
    excess = i128(by_payee.local.units) - by_payer.local.units

    // Any other disagreement is about a deal of its own, so it takes no cover away.
    if excess > 0 or buyers_alone.has(deal) { cover.spare += excess }
    if excess < 0 and arrived.purchases.has(deal) { cover.above_price += by_payer.local.units }
    if by_payee.local > 0 and by_payer.local == 0 { cover.has_open_sale = true }
  }

  for at, TracedSale { sale, whereabouts } in traced {
    invariant have_room(covers, of_goods.size + at)
    invariant every pair: Pair {
      spare_in(covers, pair)
        == sellers_excess(pair, differences)
          - lone_purchases(pair, differences, ledger)
          + in_transit(pair, group.sales[..at], group)
    }

    invariant every pair: Pair {
      above_price_in(covers, pair)
        == arrived_purchases(pair, differences, differences, group)
          - arrived_sales(pair, group.sales[..at], differences, group)
    }

    // If any of its units had gone when the period began, they had arrived by then.
    if sale.earlier is none or whereabouts.gone_at_start > 0 { continue }
    edit cover = covers.get_or_insert(sale.pair(), Cover {})
    cover.spare += sale.opening().price.units
    if arrived.sales.has(sale.id) { cover.above_price -= sale.opening().price.units }
    cover.has_open_sale = true
  }

  for at, Difference { deal, by_payee, by_payer, .. } in of_goods {
    invariant every each in of_goods[..at] {
      if is_in_one_currency(each.deal, group) { not is_uncovered(each, differences, group) }
    }

    if by_payee.local > 0 or by_payer.local <= 0 { continue }
    cover = covers.get(deal.pair()) else panic("each difference was added above")
    shortfall = -(cover.spare + max(cover.above_price, 0))
    if not directory.have_same_currency(deal.payee, deal.payer) {
      if cover.has_open_sale { continue }
      unsold = of_goods.filter(each => each.by_payee.local <= 0 and each.by_payer.local > 0)
      refuse_purchases(deal.payee, deal.payer, unsold, shortfall: none)
    } else if buyers_alone.has(deal) and shortfall > 0 {
      // Those that have arrived have their own sales, so it's the others that lack one.
      others = purchases.filter(each => not arrived.purchases.has(each.deal))
      refuse_purchases(deal.payee, deal.payer, others, shortfall)
    }
  }
}

fn arrivals_among(
  purchases: [Difference],
  effects: [Effect],
  compared: Comparison,
  group: ProofOnly<Group>,
) -> Arrivals {
  spec listed = compared.as_booked
  proved require are_findings_of(compared, effects, group)
  proved require every deal: Deal {
    purchases.any(each => each.deal == deal)
      == listed.any(each => each.deal == deal and is_lone_purchase(each, ledger_of(group)))
  }

  claim every deal: Deal {
    result.purchases.has(deal) == purchase_has_arrived(deal, listed, group)
  }

  claim every id: Text { result.sales.has(id) == sale_has_arrived(id, listed, group) }
  claim every deal in result.purchases { not payee_has_marked(deal, ledger_of(group)) }

  var undisputed = Set.of(purchases.map(each => each.deal))
  for each in compared.differences { _ = undisputed.swap_remove(each.deal) }
  items =
    effects.filter(each => each.earlier_sale is not none and undisputed.has(each.explanation.deal))
  prove every effect in effects {
    is_arrival(effect.counted(), listed, group)
      == (effect.earlier_sale is not none and undisputed.has(effect.explanation.deal))
  }

  prove identical(as_counted(items), arrived_items(listed, group))
  named_by(items)
}

fn named_by(items: [Effect]) -> Arrivals {
  claim every deal: Deal {
    result.purchases.has(deal) == as_counted(items).any(item => item.deal == deal)
  }

  claim every id: Text {
    result.sales.has(id) == as_counted(items).any(item => item.earlier_sale == id)
  }

  Arrivals {
    purchases: Set.of(items.map(each => each.explanation.deal)),
    sales: Set.of(items.filter_map(each => each.earlier_sale)),
  }
}

const most_references_shown = 10

// Refuses those of `suspects` that are between these companies. The input can't settle which of
// several is the one without a sale. There's only a shortfall, in cents, if they have one currency.
fn refuse_purchases(seller: Str, buyer: Str, suspects: [Difference], shortfall: i128?) -> never {
  theirs = suspects.filter(each => each.deal.payee == seller and each.deal.payer == buyer)
  several = "the {theirs.size} purchases of goods from {seller}"
  what = if theirs is [only] {
    "{buyer}'s purchase of goods from {seller} for {only.by_payer.local}"
  } else if shortfall is some(cents) {
    "{from_cents(cents)} of {several} that only {buyer} has marked"
  } else {
    "{several} that {buyer} has marked"
  }

  refuse(:unlisted_sales, "no listed sale accounts for {with_references(what, theirs)}")
}

fn with_references(what: Str, purchases: [Difference]) -> Text {
  if purchases is [only] and only.deal.reference.is_empty() { return what }
  shown = purchases.first_items(most_references_shown).map(each => "\"{each.deal.reference}\"")
  listed = "{what} under {shown.join(", ")}"
  if purchases.size > shown.size {
    "{listed} and {purchases.size - shown.size} more"
  } else {
    listed
  }
}

// A difference can't show this, since a seller's lines may come to zero.
fn marked_by_buyer_alone(differences: [Difference], records: [Record]) -> Set<Deal> {
  claim every each in differences {
    result.has(each.deal) == not records.any(record => record.is_for(each.deal, each.deal.payee))
  }

  var deals = Set.of(differences.map(difference => difference.deal))
  for Record { deal, balance } in records {
    if balance.company == deal.payee { _ = deals.swap_remove(deal) }
  }

  deals
}
