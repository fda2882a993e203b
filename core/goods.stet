// Follows goods from one company to the next, to find how many have really left the group, and
// where the rest are held. It calls the checks in sales.stet as it goes.

part proofs/goods

import ./directory { Directory }
import ./group { Sale }
import ./sales {
  check_costs, check_opening_units, check_source, check_sources_are_listed, check_units,
  check_units_gone, check_units_sold_on, is_resold_at_full_cost, positions_by_id, resales_first,
  resales_of,
}

// Where one sale's units are, net of returns. Outsiders can return goods, so fewer may be gone at
// the end than at the start.
pub data Whereabouts {
  units: Int,
  opening_units: Int,
  gone_at_start: Int,
  gone_at_end: Int,
  // How many each stock account holds at the end, with the buyer or after any chain of resales.
  held: Map<Text, Int>,
}
  where opening_units > 0
    and 0 <= gone_at_start <= opening_units
    and 0 <= gone_at_end <= units <= opening_units

pub data TracedSale { sale: Sale, whereabouts: Whereabouts }

// All the sales, in the order that they're listed, and each one's position by its id.
pub type Traces { pub readonly sales: List<TracedSale>, positions: Map<Text, Int> }
  claim every at, each in @sales { @positions.get(each.sale.id) == at }
  claim every id, at in @positions { @sales.get(at)?.sale.id == id }

pub fn Traces.named(self, id: Str) -> read TracedSale? {
  claim identical(result, @sales.first_where(each => each.sale.id == id))

  @sales[try @positions.get(id)]
}

pub type Day = first | last

// How many of a sale's units were outside the group when the period began or ended. No chain of
// resales is longer than the list.
pub spec fn units_outside(sale: Sale, sales: [Sale], day: Day) -> Int {
  gone_within(sales.size, sale, sales, day)
}

// The units that left from the buyer itself, or after up to `steps` resales.
spec fn gone_within(steps: Int, sale: Sale, sales: [Sale], day: Day) -> Int {
  decreases steps

  from_buyer = if day == :last { sale.units_gone } else { sale.earlier?.units_gone else 0 }
  if steps <= 0 { return from_buyer }
  from_buyer + resales_of(sale, sales).sum(resale => gone_within(steps - 1, resale, sales, day))
}

// How many of a sale's units a stock account holds at the end of the period.
pub spec fn units_held_in(account: Str, sale: Sale, sales: [Sale]) -> Int {
  held_within(sales.size, account, sale, sales)
}

// The units that it holds for the buyer itself, or after up to `steps` resales.
spec fn held_within(steps: Int, account: Str, sale: Sale, sales: [Sale]) -> Int {
  decreases steps

  resales = resales_of(sale, sales)
  for_buyer = held_for_buyer(account, sale, resales)
  if steps <= 0 { return for_buyer }
  for_buyer + resales.sum(resale => held_within(steps - 1, account, resale, sales))
}

spec fn held_for_buyer(account: Str, sale: Sale, resales: [Sale]) -> Int {
  if account != sale.stock_account { return 0 }
  sale.units - sale.units_gone - resales.sum(resale => resale.units)
}

// Selling goods on within the group never makes them count as gone.
pub proof fn resales_take_nothing_out(steps: Int, sales: [Sale]) {
  require sales.all(sale => sale.units_gone == 0)
  decreases steps

  claim every sale in sales { gone_within(steps, sale, sales, :last) == 0 }

  if steps > 0 { resales_take_nothing_out(steps - 1, sales) }
}

pub fn trace_goods(sales: [Sale], directory: Directory) -> Traces {
  claim if succeeds { are_traces_of(result.sales, sales) }
  claim if succeeds {
    sales.all(sale => is_resold_at_full_cost(sale, sales, directory.group))
  }

  positions = positions_by_id(sales)
  check_sources_are_listed(sales, positions)
  by_source = sales.group_by(sale => sale.source)
  var traced = Map<Text, Whereabouts>()
  for at, id in resales_first(sales) {
    invariant all_traced(traced, sales, at)
    invariant every sale in sales {
      if traced.has(sale.id) { is_resold_at_full_cost(sale, sales, directory.group) }
    }

    sale = sales[positions.get(id) else panic("only listed sales are put in order")]
    resales = by_source.get(sale.id) else []
    prove identical(resales, resales_of(sale, sales))
    goods = follow(sale, resales, traced)
    check_costs(resales, sale, directory)
    prove is_resold_at_full_cost(sale, sales, directory.group)
    proof one_more_step(goods, sale, sales, traced, at)
    traced[id] = goods
  }

  in_order = sales.map(sale => {
    whereabouts = traced.get(sale.id) else panic("every sale is put in order")
    TracedSale { sale, whereabouts }
  })

  Traces { sales: in_order, positions }
}

pub spec fn are_traces_of(traced: [TracedSale], sales: [Sale]) -> Bool {
  traced.size == sales.size and every at, each in traced {
    identical(each.sale, sales[at]) and are_whereabouts_of(each.whereabouts, each.sale, sales)
  }
}

pub spec fn are_whereabouts_of(goods: Whereabouts, sale: Sale, sales: [Sale]) -> Bool {
  has_units_of(goods, sale)
    and goods.gone_at_start == units_outside(sale, sales, :first)
    and goods.gone_at_end == units_outside(sale, sales, :last)
    and every account: Text {
      (goods.held.get(account) else 0) == units_held_in(account, sale, sales)
    }
}

spec fn has_units_of(goods: Whereabouts, sale: Sale) -> Bool {
  goods.units == sale.units
    and goods.opening_units == (sale.earlier?.opening?.units else sale.units)
    and come_to(goods.units - goods.gone_at_end, goods.held)
}

pub spec fn come_to(units: Int, held: Map<Text, Int>) -> Bool {
  held.values().sum() == units and every _, count in held { count > 0 }
}

// Finds where a sale's units are, once its resales have been traced.
fn follow(sale: Sale, resales: [Sale], traced: Map<Text, Whereabouts>) -> Whereabouts {
  proved require every resale in resales {
    if traced.get(resale.id) is some(sold_on) { has_units_of(sold_on, resale) }
  }

  claim if succeeds { adds_resales(result, sale, resales, traced) }

  check_units(sale)
  (units, opening_units) = (sale.units, sale.opening().units)
  var gone_at_start = sale.earlier?.units_gone else 0, gone_at_end = sale.units_gone
  var with_buyer = units - gone_at_end, held = Map<Text, Int>()
  for at, resale in resales {
    invariant 0 <= with_buyer <= units - gone_at_end
    invariant come_to(units - gone_at_end - with_buyer, held)
    invariant adds_units_gone(gone_at_start, gone_at_end, sale, resales[..at], traced)
    invariant adds_units_held(with_buyer, held, sale, resales[..at], traced)

    sold_on = traced.get(resale.id) else panic("a resale is traced before its source")
    check_source(resale, sale)
    check_units_sold_on(sale, sold_on.units, with_buyer)
    check_units_gone(sale, sold_on.gone_at_start, opening_units - gone_at_start)
    gone_at_start += sold_on.gone_at_start
    gone_at_end += sold_on.gone_at_end
    with_buyer -= sold_on.units
    add_units(edit held, sold_on.held)
  }

  check_opening_units(sale, resales)
  if with_buyer > 0 { held.get_or_insert(sale.stock_account, 0) += with_buyer }
  Whereabouts { units, opening_units, gone_at_start, gone_at_end, held }
}

fn add_units(edit held: Map<Text, Int>, more: Map<Text, Int>) {
  spec units = (old held).values().sum() + more.values().sum()
  proved require held.values().sum() + more.values().sum() <= Int.max_value()
  proved require every _, count in held { count > 0 }
  proved require every _, count in more { count > 0 }

  claim come_to(units, held)
  claim every account: Text {
    (held.get(account) else 0) == ((old held).get(account) else 0) + (more.get(account) else 0)
  }

  for account, count in more {
    invariant come_to(units - _rest.entry_list().sum(each => each.value), held)
    invariant every other: Text {
      (held.get(other) else 0) + (_rest.get(other) else 0)
        == ((old held).get(other) else 0) + (more.get(other) else 0)
    }

    held.get_or_insert(account, 0) += count
  }
}
