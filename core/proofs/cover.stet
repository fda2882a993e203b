// The invariants and lemmas behind cover.stet's claims.

part of cover

spec fn are_findings_of(compared: Comparison, effects: [Effect], group: Group) -> Bool {
  opaque
  identical(as_counted(effects), items_of(group)) and every deal: Deal {
    compared.differences.any(listed => listed.deal == deal) == finding_on(deal, group).is_disputed
  }
}

spec fn are_unmarked_at_zero(listed: [Difference], group: Group) -> Bool {
  every each in listed {
    payee_has_marked(each.deal, ledger_of(group)) or each.by_payee.local == 0
  }
}

spec fn is_goods_bought(each: Difference) -> Bool {
  each.deal.kind == :goods and each.by_payer.local > 0
}

spec fn needs_a_sale(each: Difference, group: Group) -> Bool {
  is_goods_bought(each)
    and each.by_payee.local <= 0
    and (is_lone_purchase(each, ledger_of(group)) or not is_in_one_currency(each.deal, group))
}

spec fn is_covered(pair: Pair, listed: [Difference], group: Group) -> Bool {
  group.currency_of(pair.seller) != group.currency_of(pair.buyer)
    or cover_needed(pair, listed, group)
      <= sellers_excess(pair, listed) + carried_prices(pair, group.sales, group)
}

// The rule for one currency, in terms of one pair's lists.
spec fn falls_short(
  purchases: [Difference],
  excesses: [Difference],
  carried: [CarriedSale],
  arrived: Set<Deal>,
) -> Bool {
  arrived_at = booked_among(purchases, arrived)
  excess_in(excesses) + carried.sum(sale => sale.opening_price)
    < purchases.sum(each => each.by_payer.local)
      - arrived_at
      + min(arrived_at, arrived_prices(carried))
}

spec fn booked_among(purchases: [Difference], deals: Set<Deal>) -> Money {
  purchases.sum(each => if deals.has(each.deal) { each.by_payer.local } else { 0 })
}

spec fn excess_in(excesses: [Difference]) -> Money {
  excesses.sum(each => each.by_payee.local - each.by_payer.local)
}

spec fn arrived_prices(carried: [CarriedSale]) -> Money {
  carried.sum(sale => if sale.has_arrived { sale.opening_price } else { 0 })
}

spec fn as_carried(traced: [TracedSale], arrived: Set<Text>) -> [CarriedSale] {
  traced
    .filter(each => each.sale.earlier is not none and each.whereabouts.gone_at_start <= 0)
    .map(each => {
      sale = each.sale
      CarriedSale {
        pair: Pair { seller: sale.seller, buyer: sale.buyer },
        opening_price: sale.opening().price,
        has_arrived: arrived.has(sale.id),
      }
    })
}

proof fn purchases_add_up(
  pair: Pair,
  purchases: [Difference],
  arrived: Set<Deal>,
  listed: [Difference],
  group: Group,
) {
  require group.currency_of(pair.seller) == group.currency_of(pair.buyer)
  require are_unmarked_at_zero(listed, group)
  require every deal: Deal {
    arrived.has(deal) == purchase_has_arrived(deal, listed, group)
  }

  require identical(
    purchases,
    listed.filter(each => needs_a_sale(each, group)).filter(each => pair_of(each) == pair),
  )

  claim purchases.sum(each => each.by_payer.local) == lone_purchases(pair, listed, ledger_of(group))
  claim booked_among(purchases, arrived) == arrived_purchases(pair, listed, listed, group)
  claim purchases.is_empty() or any each in listed {
    is_between(pair, each.deal) and is_lone_purchase(each, ledger_of(group))
  }
}

proof fn excesses_add_up(pair: Pair, excesses: [Difference], listed: [Difference]) {
  require identical(
    excesses,
    listed.filter(is_sellers_excess).filter(each => pair_of(each) == pair),
  )

  claim excess_in(excesses) == sellers_excess(pair, listed)
}

proof fn carried_sales_add_up(
  pair: Pair,
  carried: [CarriedSale],
  traced: [TracedSale],
  arrived: Set<Text>,
  listed: [Difference],
  group: Group,
) {
  require are_traces_of(traced, group.sales)
  require every id: Text { arrived.has(id) == sale_has_arrived(id, listed, group) }
  require identical(carried, as_carried(traced, arrived).filter(sale => sale.pair == pair))

  claim carried.sum(sale => sale.opening_price) == carried_prices(pair, group.sales, group)
  claim arrived_prices(carried) == arrived_sales(pair, group.sales, listed, group)
}

proof fn arrivals_are_kept(
  items: [Effect],
  effects: [Effect],
  undisputed: Set<Deal>,
  listed: [Difference],
  group: Group,
) {
  require identical(as_counted(effects), items_of(group))
  require identical(
    items,
    effects.filter(each => each.earlier_sale is not none and undisputed.has(each.explanation.deal)),
  )
  require every effect in effects {
    is_arrival(effect.counted(), listed, group)
      == (effect.earlier_sale is not none and undisputed.has(effect.explanation.deal))
  }

  claim identical(as_counted(items), arrived_items(listed, group))
}
