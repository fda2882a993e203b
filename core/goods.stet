// Follows goods from one company to the next, to find how many have really left the group, and
// where the rest are held.

part proofs/goods

import graph
import ./directory { Directory }
import ./group { Group, Sale }
import ./money { Money, part_of }
import ./refusal { refuse }

// Where one sale's units are, net of returns. Outsiders can return goods, so fewer may be gone at
// the end than at the start.
pub data Whereabouts {
  units: Int,
  opening_units: Int,
  gone_at_start: Int,
  gone_at_end: Int,
  // How many each stock account holds at the end, with the buyer or after any chain of resales.
  held: Map<Text, Int>,
}
  where opening_units > 0
    and 0 <= gone_at_start <= opening_units
    and 0 <= gone_at_end <= units <= opening_units

pub data TracedSale { sale: Sale, whereabouts: Whereabouts }

// All the sales, in the order that they're listed, and each one's position by its id.
pub type Traces { pub readonly sales: List<TracedSale>, positions: Map<Text, Int> }
  claim every at, each in @sales { @positions.get(each.sale.id) == at }
  claim every id, at in @positions { @sales.get(at)?.sale.id == id }

pub fn Traces.named(self, id: Str) -> read TracedSale? {
  claim identical(result, @sales.first_where(each => each.sale.id == id))

  @sales[try @positions.get(id)]
}

pub type Day = first | last

// How many of a sale's units were outside the group when the period began or ended. No chain of
// resales is longer than the list.
pub spec fn units_outside(sale: Sale, sales: [Sale], day: Day) -> Int {
  gone_within(sales.size, sale, sales, day)
}

// The units that left from the buyer itself, or after up to `steps` resales.
spec fn gone_within(steps: Int, sale: Sale, sales: [Sale], day: Day) -> Int {
  decreases steps

  from_buyer = if day == :last { sale.units_gone } else { sale.earlier?.units_gone else 0 }
  if steps <= 0 { return from_buyer }
  from_buyer + resales_of(sale, sales).sum(resale => gone_within(steps - 1, resale, sales, day))
}

// How many of a sale's units a stock account holds at the end of the period.
pub spec fn units_held_in(account: Str, sale: Sale, sales: [Sale]) -> Int {
  held_within(sales.size, account, sale, sales)
}

// The units that it holds for the buyer itself, or after up to `steps` resales.
spec fn held_within(steps: Int, account: Str, sale: Sale, sales: [Sale]) -> Int {
  decreases steps

  resales = resales_of(sale, sales)
  for_buyer = held_for_buyer(account, sale, resales)
  if steps <= 0 { return for_buyer }
  for_buyer + resales.sum(resale => held_within(steps - 1, account, resale, sales))
}

spec fn held_for_buyer(account: Str, sale: Sale, resales: [Sale]) -> Int {
  if account != sale.stock_account { return 0 }
  sale.units - sale.units_gone - resales.sum(resale => resale.units)
}

spec fn resales_of(sale: Sale, sales: [Sale]) -> [Sale] {
  sales.filter(each => each.source == sale.id)
}

// Selling goods on within the group never makes them count as gone.
pub proof fn resales_take_nothing_out(steps: Int, sales: [Sale]) {
  require sales.all(sale => sale.units_gone == 0)
  decreases steps

  claim every sale in sales { gone_within(steps, sale, sales, :last) == 0 }

  if steps > 0 { resales_take_nothing_out(steps - 1, sales) }
}

// Its cost is less than it paid for its units, at the end or the start, as far as the input can
// show.
spec fn is_undercosted(resale: Sale, source: Sale, group: Group) -> Bool {
  if source.booked_by_buyer is some(booked) {
    return is_short(resale.cost, resale.units, booked, source.units)
  }

  group.currency_of(source.seller) == group.currency_of(resale.seller)
    and (is_short(resale.cost, resale.units, source.price, source.units)
      or began_short(resale, source))
}

spec fn began_short(resale: Sale, source: Sale) -> Bool {
  (resold, bought) = (resale.earlier?.opening, source.earlier?.opening)
  resale.earlier is not none
    and is_short(
      resold?.cost else resale.cost,
      resold?.units else resale.units,
      bought?.price else source.price,
      bought?.units else source.units,
    )
}

// It's a whole cent or more below those units' part of what was paid for them all.
spec fn is_short(cost: Money, units: Int, paid: Money, all_units: Int) -> Bool {
  opaque
  units > 0 and (cost.units + 1) * all_units <= paid.units * units
}

pub spec fn is_resold_at_full_cost(sale: Sale, sales: [Sale], group: Group) -> Bool {
  opaque
  resales_of(sale, sales).all(resale => not is_undercosted(resale, sale, group))
}

pub fn trace_goods(sales: [Sale], directory: Directory) -> Traces {
  claim if succeeds { are_traces_of(result.sales, sales) }
  claim if succeeds {
    sales.all(sale => is_resold_at_full_cost(sale, sales, directory.group))
  }

  positions = positions_by_id(sales)
  check_sources_are_listed(sales, positions)
  by_source = sales.group_by(sale => sale.source)
  var traced = Map<Text, Whereabouts>()
  for at, id in resales_first(sales) {
    invariant all_traced(traced, sales, at)
    invariant every sale in sales {
      if traced.has(sale.id) { is_resold_at_full_cost(sale, sales, directory.group) }
    }

    sale = sales[positions.get(id) else panic("only listed sales are put in order")]
    resales = by_source.get(sale.id) else []
    prove identical(resales, resales_of(sale, sales))
    goods = follow(sale, resales, traced)
    check_costs(resales, sale, directory)
    prove is_resold_at_full_cost(sale, sales, directory.group)
    proof one_more_step(goods, sale, sales, traced, at)
    traced[id] = goods
  }

  in_order = sales.map(sale => {
    whereabouts = traced.get(sale.id) else panic("every sale is put in order")
    TracedSale { sale, whereabouts }
  })

  Traces { sales: in_order, positions }
}

pub spec fn are_traces_of(traced: [TracedSale], sales: [Sale]) -> Bool {
  traced.size == sales.size and every at, each in traced {
    identical(each.sale, sales[at]) and are_whereabouts_of(each.whereabouts, each.sale, sales)
  }
}

pub spec fn are_whereabouts_of(goods: Whereabouts, sale: Sale, sales: [Sale]) -> Bool {
  has_units_of(goods, sale)
    and goods.gone_at_start == units_outside(sale, sales, :first)
    and goods.gone_at_end == units_outside(sale, sales, :last)
    and every account: Text {
      (goods.held.get(account) else 0) == units_held_in(account, sale, sales)
    }
}

spec fn has_units_of(goods: Whereabouts, sale: Sale) -> Bool {
  goods.units == sale.units
    and goods.opening_units == (sale.earlier?.opening?.units else sale.units)
    and come_to(goods.units - goods.gone_at_end, goods.held)
}

pub spec fn come_to(units: Int, held: Map<Text, Int>) -> Bool {
  held.values().sum() == units and every _, count in held { count > 0 }
}

fn positions_by_id(sales: [Sale]) -> Map<Text, Int> {
  claim if succeeds {
    every at, sale in sales { result.get(sale.id) == at }
  }

  claim if succeeds {
    every id, at in result { sales.get(at)?.id == id }
  }

  var by_id = Map<Text, Int>()
  for at, sale in sales {
    if by_id.has(sale.id) { refuse(:duplicate, "sale {sale.id} is listed twice") }
    by_id[sale.id] = at
  }

  by_id
}

fn check_sources_are_listed(sales: [Sale], positions: Map<Text, Int>) {
  for sale in sales {
    if sale.source is some(source) and not positions.has(source) {
      refuse(:bad_sale, "sale {sale.id}'s source, {source}, isn't listed")
    }
  }
}

// Finds where a sale's units are, once its resales have been traced.
fn follow(sale: Sale, resales: [Sale], traced: Map<Text, Whereabouts>) -> Whereabouts {
  proved require every resale in resales {
    if traced.get(resale.id) is some(sold_on) { has_units_of(sold_on, resale) }
  }

  claim if succeeds { adds_resales(result, sale, resales, traced) }

  check_units(sale)
  (units, opening_units) = (sale.units, sale.opening().units)
  var gone_at_start = sale.earlier?.units_gone else 0, gone_at_end = sale.units_gone
  var with_buyer = units - gone_at_end, held = Map<Text, Int>()
  for at, resale in resales {
    invariant 0 <= gone_at_start <= opening_units and 0 <= gone_at_end
    invariant 0 <= with_buyer <= units - gone_at_end
    invariant come_to(units - gone_at_end - with_buyer, held)
    invariant adds_units_gone(gone_at_start, gone_at_end, sale, resales[..at], traced)
    invariant adds_units_held(with_buyer, held, sale, resales[..at], traced)

    sold_on = traced.get(resale.id) else panic("a resale is traced before its source")
    check_source(resale, sale)
    check_units_sold_on(sale, sold_on.units, with_buyer)
    check_units_gone(sale, sold_on.gone_at_start, opening_units - gone_at_start)
    gone_at_start += sold_on.gone_at_start
    gone_at_end += sold_on.gone_at_end
    with_buyer -= sold_on.units
    add_units(edit held, sold_on.held)
  }

  check_opening_units(sale, resales)
  if with_buyer > 0 { held.get_or_insert(sale.stock_account, 0) += with_buyer }
  Whereabouts { units, opening_units, gone_at_start, gone_at_end, held }
}

fn add_units(edit held: Map<Text, Int>, more: Map<Text, Int>) {
  spec units = (old held).values().sum() + more.values().sum()
  proved require held.values().sum() + more.values().sum() <= Int.max_value()
  proved require every _, count in held { count > 0 }
  proved require every _, count in more { count > 0 }

  claim come_to(units, held)
  claim every account: Text {
    (held.get(account) else 0) == ((old held).get(account) else 0) + (more.get(account) else 0)
  }

  for account, count in more {
    invariant come_to(units - _rest.entry_list().sum(each => each.value), held)
    invariant every other: Text {
      (held.get(other) else 0) + (_rest.get(other) else 0)
        == ((old held).get(other) else 0) + (more.get(other) else 0)
    }

    held.get_or_insert(account, 0) += count
  }
}

fn check_units(sale: Sale) {
  Sale { units, units_gone: gone_at_end, .. } = sale
  gone_at_start = sale.earlier?.units_gone else 0
  opening_units = sale.opening().units
  if units < 0 or (units == 0 and opening_units == 0) {
    refuse(:bad_sale, "sale {sale.id} has no units")
  }

  if opening_units < units {
    counts = "{opening_units} units at the start, and {units} at the end"
    refuse(:bad_sale, "sale {sale.id} can't have {counts}")
  }

  if not 0 <= gone_at_start <= opening_units {
    counts = "{gone_at_start} of {opening_units} units gone at the start"
    refuse(:bad_sale, "sale {sale.id} can't have {counts}")
  }

  if not 0 <= gone_at_end <= units {
    refuse(:bad_sale, "sale {sale.id} can't have {gone_at_end} of {units} units gone at the end")
  }
}

// Returns the sales' ids, each after all the sales that it's the source of.
fn resales_first(sales: [Sale]) -> List<Text> {
  claim if succeeds { result.size == sales.size }

  ids = Set.of(sales.map(sale => sale.id))
  edges =
    sales.filter_map(sale => (try sale.source, sale.id)).filter(((source, _)) => ids.has(source))
  match graph.dependency_order(ids.keys(), edges) {
    :sorted(order) if order.size == sales.size => order
    :sorted(_) => panic("each sale is put in order once")
    :cycle(cycle) => refuse(:bad_sale, "these sales are their own source: {cycle.join(", ")}")
  }
}

fn check_source(resale: Sale, source: Sale) {
  if resale.seller != source.buyer {
    refuse(
      :bad_sale,
      "sale {resale.id} is by {resale.seller}, but its source went to {source.buyer}",
    )
  }

  if resale.earlier is not none and source.earlier is none {
    refuse(:bad_sale, "sale {resale.id} is from an earlier period than its source")
  }
}

// `left` is what the buyer still has after the resales before this one.
fn check_units_sold_on(sale: Sale, sold_on: Int, left: Int) {
  if sold_on > left {
    refuse(:bad_sale, "sale {sale.id} has too few units for all that were sold on")
  }
}

// `gone` had left through one resale at the start, and `left` hadn't left any other way so far.
// check_opening_units would refuse this too, but only after every resale. This comes before any
// fault in the next one, and keeps the running count from overflowing.
fn check_units_gone(sale: Sale, gone: Int, left: Int) {
  if gone > left { refuse_opening_units(sale.id) }
}

// This counts all the units that had been sold on at the start, gone or not. A return in this
// period can't make up for units that the buyer didn't have when it began.
fn check_opening_units(sale: Sale, resales: [Sale]) {
  earlier = sale.earlier else return
  sold_on = resales.filter(each => each.earlier is not none).sum(each => i128(each.opening().units))
  if sold_on > i128(sale.opening().units) - earlier.units_gone { refuse_opening_units(sale.id) }
}

fn refuse_opening_units(id: Str) -> never {
  refuse(
    :bad_sale,
    "sale {id} had too few units at the start for all that had gone or been sold on",
  )
}

// With a cost below what the seller booked, the source's profit would be taken out twice. A
// higher one can include freight or work on the goods.
fn check_costs(resales: [Sale], source: Sale, directory: Directory) {
  proved require source.units >= 0 and source.opening().units > 0

  claim if succeeds {
    resales.all(resale => not is_undercosted(resale, source, directory.group))
  }

  for resale in resales { check_cost(resale, source, directory) }
}

fn check_cost(resale: Sale, source: Sale, directory: Directory) {
  proved require source.units >= 0 and source.opening().units > 0

  claim if succeeds { not is_undercosted(resale, source, directory.group) }

  // Whatever was charged, and in any currency, a reseller's own cost is refused just when it's a
  // whole cent short of its units' part of what it booked.
  claim if source.booked_by_buyer is some(booked)
      and booked >= 0
      and 0 < resale.units <= source.units {
    fails == ((resale.cost.units + 1) * source.units <= booked.units * resale.units)
  }

  // The buyer's figure is net of credits, so it doesn't say what had been booked at the start.
  if source.booked_by_buyer is some(booked) {
    least = part_above(resale.cost, booked, resale.units, source.units) else return
    refuse_cost(resale, "cost is {resale.cost}", "{source.buyer} booked {least} for those units")
  }

  // Comparing two currencies would take the rate on the day of the sale, which isn't passed in.
  if not directory.have_same_currency(source.seller, resale.seller) { return }

  if part_above(resale.cost, source.price, resale.units, source.units) is some(charged) {
    advice = "If {source.buyer} booked less, you can give the buyer's figure on sale {source.id}"
    why = "its source charged {charged} for those units. {advice}"
    refuse_cost(resale, "cost is {resale.cost}", why)
  }

  if resale.earlier is none { return }
  (resold, bought) = (resale.opening(), source.opening())
  if part_above(resold.cost, bought.price, resold.units, bought.units) is some(charged) {
    why = "its source had charged {charged} for those units"
    refuse_cost(resale, "opening cost is {resold.cost}", why)
  }
}

// Returns these units' part of what was paid for them all, rounded down, if that's above their
// cost.
fn part_above(cost: Money, paid: Money, units: Int, all_units: Int) -> Money? {
  // A resale that's wholly returned has no part of its source, which may have no units either.
  if units == 0 { return none }

  part = part_of(paid, units, all_units)
  if part > cost { part } else { none }
}

fn refuse_cost(resale: Sale, what: Str, why: Str) -> never {
  refuse(:bad_sale, "sale {resale.id}'s {what}, but {why}")
}
