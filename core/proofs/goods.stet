// The invariants and lemmas behind goods.stet's claims.

part of goods

// These are the counts after `steps` resales, and following more would find no others.
spec fn is_traced(goods: Whereabouts, sale: Sale, sales: [Sale], steps: Int) -> Bool {
  has_units_of(goods, sale) and every more in steps..=sales.size {
    goods.gone_at_start == gone_within(more, sale, sales, :first)
      and goods.gone_at_end == gone_within(more, sale, sales, :last)
      and every account: Text {
        (goods.held.get(account) else 0) == held_within(more, account, sale, sales)
      }
  }
}

spec fn all_traced(traced: Map<Text, Whereabouts>, sales: [Sale], steps: Int) -> Bool {
  every sale in sales {
    if traced.get(sale.id) is some(goods) { is_traced(goods, sale, sales, steps) }
  }
}

spec fn adds_resales(
  goods: Whereabouts,
  sale: Sale,
  resales: [Sale],
  traced: Map<Text, Whereabouts>,
) -> Bool {
  has_units_of(goods, sale)
    and adds_units_gone(goods.gone_at_start, goods.gone_at_end, sale, resales, traced)
    and every account: Text {
      (goods.held.get(account) else 0)
        == held_for_buyer(account, sale, resales)
          + resales.sum(each => traced_to(account, each, traced))
    }
}

// `sold_on` has what these resales' buyers hold, and the rest is still with the sale's own.
spec fn adds_units_held(
  with_buyer: Int,
  sold_on: Map<Text, Int>,
  sale: Sale,
  resales: [Sale],
  traced: Map<Text, Whereabouts>,
) -> Bool {
  with_buyer == sale.units - sale.units_gone - resales.sum(each => each.units)
    and every account: Text {
      (sold_on.get(account) else 0) == resales.sum(each => traced_to(account, each, traced))
    }
}

spec fn adds_units_gone(
  at_start: Int,
  at_end: Int,
  sale: Sale,
  resales: [Sale],
  traced: Map<Text, Whereabouts>,
) -> Bool {
  resales.all(each => traced.has(each.id))
    and at_start
      == (sale.earlier?.units_gone else 0)
        + resales.sum(each => traced.get(each.id)?.gone_at_start else 0)
    and at_end == sale.units_gone + resales.sum(each => traced.get(each.id)?.gone_at_end else 0)
}

spec fn traced_to(account: Str, sale: Sale, traced: Map<Text, Whereabouts>) -> Int {
  goods = traced.get(sale.id) else return 0
  goods.held.get(account) else 0
}

proof fn one_more_step(
  goods: Whereabouts,
  sale: Sale,
  sales: [Sale],
  traced: Map<Text, Whereabouts>,
  steps: Int,
) {
  require steps >= 0, all_traced(traced, sales, steps)
  require adds_resales(goods, sale, resales_of(sale, sales), traced)

  claim is_traced(goods, sale, sales, steps + 1)

  resales = resales_of(sale, sales)
  prove every more in steps + 1..=sales.size {
    goods.gone_at_start == gone_within(more, sale, sales, :first)
      and goods.gone_at_end == gone_within(more, sale, sales, :last)
  } by {
    sum_same(
      resales,
      each => traced.get(each.id)?.gone_at_start else 0,
      each => gone_within(more - 1, each, sales, :first),
    )
    sum_same(
      resales,
      each => traced.get(each.id)?.gone_at_end else 0,
      each => gone_within(more - 1, each, sales, :last),
    )
  }

  prove every more in steps + 1..=sales.size {
    every account: Text {
      (goods.held.get(account) else 0) == held_within(more, account, sale, sales)
    }
  } by {
    sum_same(
      resales,
      each => traced_to(account, each, traced),
      each => held_within(more - 1, account, each, sales),
    )
  }
}
