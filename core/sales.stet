// Refuses the listed sales that make no sense. Each step of the close calls the checks that it
// relies on, in the order that they're in here, and that decides which of several faults is named:
// - goods.stet checks the ids and sources, and then each sale's units and its resales' costs.
// - stock.stet checks each sale's terms, as it holds back the profit.
// - `consolidate` checks that the prices add up to what was booked.

import graph
import ./dealings { Record, goods_recorded }
import ./directory { Directory }
import ./group { Group, Pair, Sale }
import ./money { Money, minus, part_of }
import ./refusal { refuse }

pub fn positions_by_id(sales: [Sale]) -> Map<Text, Int> {
  claim if succeeds {
    every at, sale in sales { result.get(sale.id) == at }
  }

  claim if succeeds {
    every id, at in result { sales.get(at)?.id == id }
  }

  var by_id = Map<Text, Int>()
  for at, sale in sales {
    if by_id.has(sale.id) { refuse(:duplicate, "sale {sale.id} is listed twice") }
    by_id[sale.id] = at
  }

  by_id
}

pub fn check_sources_are_listed(sales: [Sale], positions: Map<Text, Int>) {
  for sale in sales {
    if sale.source is some(source) and not positions.has(source) {
      refuse(:bad_sale, "sale {sale.id}'s source, {source}, isn't listed")
    }
  }
}

// Returns the sales' ids, each after all the sales that it's the source of.
pub fn resales_first(sales: [Sale]) -> List<Text> {
  claim if succeeds { result.size == sales.size }

  ids = Set.of(sales.map(sale => sale.id))
  edges =
    sales.filter_map(sale => (try sale.source, sale.id)).filter(((source, _)) => ids.has(source))
  match graph.dependency_order(ids.keys(), edges) {
    :sorted(order) if order.size == sales.size => order
    :sorted(_) => panic("each sale is put in order once")
    :cycle(cycle) => refuse(:bad_sale, "these sales are their own source: {cycle.join(", ")}")
  }
}

pub fn check_units(sale: Sale) {
  Sale { units, units_gone: gone_at_end, .. } = sale
  gone_at_start = sale.earlier?.units_gone else 0
  opening_units = sale.opening().units
  if units < 0 or (units == 0 and opening_units == 0) {
    refuse(:bad_sale, "sale {sale.id} has no units")
  }

  if opening_units < units {
    counts = "{opening_units} units at the start, and {units} at the end"
    refuse(:bad_sale, "sale {sale.id} can't have {counts}")
  }

  if not 0 <= gone_at_start <= opening_units {
    counts = "{gone_at_start} of {opening_units} units gone at the start"
    refuse(:bad_sale, "sale {sale.id} can't have {counts}")
  }

  if not 0 <= gone_at_end <= units {
    refuse(:bad_sale, "sale {sale.id} can't have {gone_at_end} of {units} units gone at the end")
  }
}

pub fn check_source(resale: Sale, source: Sale) {
  if resale.seller != source.buyer {
    refuse(
      :bad_sale,
      "sale {resale.id} is by {resale.seller}, but its source went to {source.buyer}",
    )
  }

  if resale.earlier is not none and source.earlier is none {
    refuse(:bad_sale, "sale {resale.id} is from an earlier period than its source")
  }
}

// `left` is what the buyer still has after the resales before this one.
pub fn check_units_sold_on(sale: Sale, sold_on: Int, left: Int) {
  if sold_on > left {
    refuse(:bad_sale, "sale {sale.id} has too few units for all that were sold on")
  }
}

// `gone` had left through one resale at the start, and `left` hadn't left any other way so far.
// check_opening_units would refuse this too, but only after every resale. This comes before any
// fault in the next one, and keeps the running count from overflowing.
pub fn check_units_gone(sale: Sale, gone: Int, left: Int) {
  if gone > left { refuse_opening_units(sale.id) }
}

// This counts all the units that had been sold on at the start, gone or not. A return in this
// period can't make up for units that the buyer didn't have when it began.
pub fn check_opening_units(sale: Sale, resales: [Sale]) {
  earlier = sale.earlier else return
  sold_on = resales.filter(each => each.earlier is not none).sum(each => i128(each.opening().units))
  if sold_on > i128(sale.opening().units) - earlier.units_gone { refuse_opening_units(sale.id) }
}

fn refuse_opening_units(id: Str) -> never {
  refuse(
    :bad_sale,
    "sale {id} had too few units at the start for all that had gone or been sold on",
  )
}

pub spec fn resales_of(sale: Sale, sales: [Sale]) -> [Sale] {
  sales.filter(each => each.source == sale.id)
}

pub spec fn is_resold_at_full_cost(sale: Sale, sales: [Sale], group: Group) -> Bool {
  opaque
  resales_of(sale, sales).all(resale => not is_undercosted(resale, sale, group))
}

// Its cost is less than it paid for its units, at the end or the start, as far as the input can
// show.
spec fn is_undercosted(resale: Sale, source: Sale, group: Group) -> Bool {
  if source.booked_by_buyer is some(booked) {
    return is_short(resale.cost, resale.units, booked, source.units)
  }

  group.currency_of(source.seller) == group.currency_of(resale.seller)
    and (is_short(resale.cost, resale.units, source.price, source.units)
      or began_short(resale, source))
}

spec fn began_short(resale: Sale, source: Sale) -> Bool {
  (resold, bought) = (resale.earlier?.opening, source.earlier?.opening)
  resale.earlier is not none
    and is_short(
      resold?.cost else resale.cost,
      resold?.units else resale.units,
      bought?.price else source.price,
      bought?.units else source.units,
    )
}

// It's a whole cent or more below those units' part of what was paid for them all.
spec fn is_short(cost: Money, units: Int, paid: Money, all_units: Int) -> Bool {
  opaque
  units > 0 and (cost.units + 1) * all_units <= paid.units * units
}

// With a cost below what the seller booked, the source's profit would be taken out twice. A
// higher one can include freight or work on the goods.
pub fn check_costs(resales: [Sale], source: Sale, directory: Directory) {
  proved require source.units >= 0 and source.opening().units > 0

  claim if succeeds {
    resales.all(resale => not is_undercosted(resale, source, directory.group))
  }

  for resale in resales { check_cost(resale, source, directory) }
}

fn check_cost(resale: Sale, source: Sale, directory: Directory) {
  proved require source.units >= 0 and source.opening().units > 0

  claim if succeeds { not is_undercosted(resale, source, directory.group) }

  // Whatever was charged, and in any currency, a reseller's own cost is refused just when it's a
  // whole cent short of its units' part of what it booked.
  claim if source.booked_by_buyer is some(booked)
      and booked >= 0
      and 0 < resale.units <= source.units {
    fails == ((resale.cost.units + 1) * source.units <= booked.units * resale.units)
  }

  // The buyer's figure is net of credits, so it doesn't say what had been booked at the start.
  if source.booked_by_buyer is some(booked) {
    least = part_above(resale.cost, booked, resale.units, source.units) else return
    refuse_cost(resale, "cost is {resale.cost}", "{source.buyer} booked {least} for those units")
  }

  // Comparing two currencies would take the rate on the day of the sale, which isn't passed in.
  if not directory.have_same_currency(source.seller, resale.seller) { return }

  if part_above(resale.cost, source.price, resale.units, source.units) is some(charged) {
    advice = "If {source.buyer} booked less, you can give the buyer's figure on sale {source.id}"
    why = "its source charged {charged} for those units. {advice}"
    refuse_cost(resale, "cost is {resale.cost}", why)
  }

  if resale.earlier is none { return }
  (resold, bought) = (resale.opening(), source.opening())
  if part_above(resold.cost, bought.price, resold.units, bought.units) is some(charged) {
    why = "its source had charged {charged} for those units"
    refuse_cost(resale, "opening cost is {resold.cost}", why)
  }
}

// Returns these units' part of what was paid for them all, rounded down, if that's above their
// cost.
fn part_above(cost: Money, paid: Money, units: Int, all_units: Int) -> Money? {
  // A resale that's wholly returned has no part of its source, which may have no units either.
  if units == 0 { return none }

  part = part_of(paid, units, all_units)
  if part > cost { part } else { none }
}

fn refuse_cost(resale: Sale, what: Str, why: Str) -> never {
  refuse(:bad_sale, "sale {resale.id}'s {what}, but {why}")
}

pub fn check_terms(sale: Sale, directory: Directory) {
  directory.check_company(sale.seller)
  directory.check_company(sale.buyer)
  if flaw_in_terms(sale, directory) is some(flaw) { refuse(:bad_sale, "sale {sale.id} {flaw}") }
}

fn flaw_in_terms(sale: Sale, directory: Directory) -> Text? {
  if sale.seller == sale.buyer { return "is from a company to itself" }
  if sale.price < 0 or sale.cost < 0 { return "has a negative price or cost" }
  if sale.earlier?.opening is some(opening) and (opening.price < 0 or opening.cost < 0) {
    return "has a negative opening price or cost"
  }

  if sale.booked_by_buyer is some(booked) and booked < 0 {
    return "has a negative figure for what its buyer booked"
  }

  if directory.kind_of(sale.stock_account) != :asset {
    return "needs an asset as its stock account"
  }

  if directory.kind_of(sale.cost_account) != :expense {
    return "needs an expense as its cost account"
  }

  none
}

// This period's sales, and what the prices of earlier ones have changed by.
pub spec fn goods_listed(pair: Pair, sales: [Sale]) -> Money {
  sales.sum(sale => {
    is_theirs = sale.seller == pair.seller and sale.buyer == pair.buyer
    if is_theirs { sale.price - sale.charged_before() } else { 0 }
  })
}

// A sale that was left out would have all of its profit counted, so the sales of this period, and
// the changes in the prices of earlier ones, have to add up to what each seller booked.
pub fn check_prices(sales: [Sale], records: [Record]) {
  claim if succeeds {
    every pair: Pair { goods_listed(pair, sales) == goods_recorded(pair, records) }
  }

  var unlisted = Map<Pair, Money>()
  for at, record in records {
    invariant every pair: Pair {
      (unlisted.get(pair) else 0) == goods_recorded(pair, records[..at])
    }

    if record.deal.kind != :goods or record.balance.kind != :income { continue }
    edit amount = unlisted.get_or_insert(record.deal.pair(), 0)
    amount = minus(amount, record.balance.source.amount)
  }

  for at, sale in sales {
    invariant every pair: Pair {
      (unlisted.get(pair) else 0) == goods_recorded(pair, records) - goods_listed(pair, sales[..at])
    }

    charged = charged_this_period(sale) else continue
    edit amount = unlisted.get_or_insert(sale.pair(), 0)
    amount = minus(amount, charged)
  }

  for Pair { seller, buyer }, amount in unlisted {
    if amount != 0 {
      refuse(
        :unlisted_sales,
        "{seller}'s booked sales of goods to {buyer}, less those listed, come to {amount}",
      )
    }
  }
}

// A credit is negative. Returns none for an earlier sale that's brought forward as it was.
fn charged_this_period(sale: Sale) -> Money? {
  earlier = sale.earlier else return sale.price
  minus(sale.price, try earlier.opening?.price)
}
