// Follows goods from one company to the next, to find how many have really left the group.

import graph
import ./directory { Directory }
import ./group { Sale }
import ./money { part_of }
import ./refusal { refuse }

// Where one sale's units are. Those that are neither gone nor with the buyer have been sold on
// within the group, and are still held there.
pub data Whereabouts { units: Int, gone_at_start: Int, gone_at_end: Int, with_buyer: Int }
  where units > 0
    and 0 <= gone_at_start <= gone_at_end <= units
    and 0 <= with_buyer <= units - gone_at_end

pub data TracedSale { sale: Sale, whereabouts: Whereabouts }

pub fn trace_goods(sales: [Sale], directory: Directory) -> List<TracedSale> {
  var by_id = Map<Text, TracedSale>()
  for sale in sales {
    if by_id.has(sale.id) { refuse(:duplicate, "sale {sale.id} is listed twice") }
    by_id[sale.id] = TracedSale { sale, whereabouts: before_resales(sale) }
  }

  for id in resales_first(sales) {
    resale = by_id.get(id) else panic("only listed sales are put in order")
    source_id = resale.sale.source else continue
    edit source =
      by_id.get(source_id) else refuse(:bad_sale, "sale {id}'s source, {source_id}, isn't listed")
    check_source(resale.sale, source.sale)
    source.whereabouts = after_resale(source.whereabouts, resale.whereabouts)
      else refuse(:bad_sale, "sale {source_id} has too few units for all that were sold on")
    check_cost(resale.sale, source.sale, directory)
  }

  by_id.values()
}

fn before_resales(sale: Sale) -> Whereabouts {
  Sale { units, units_gone: gone_at_end, .. } = sale
  gone_at_start = sale.earlier?.units_gone else 0
  if units <= 0 { refuse(:bad_sale, "sale {sale.id} has no units") }
  if not 0 <= gone_at_start <= gone_at_end <= units {
    counts = "{gone_at_start} of {units} units gone at the start, and {gone_at_end} at the end"
    refuse(:bad_sale, "sale {sale.id} can't have {counts}")
  }

  Whereabouts { units, gone_at_start, gone_at_end, with_buyer: units - gone_at_end }
}

// Returns none if the buyer doesn't have that many units to sell on.
fn after_resale(source: Whereabouts, resale: Whereabouts) -> Whereabouts? {
  if resale.units > source.with_buyer { return none }

  Whereabouts {
    units: source.units,
    gone_at_start: source.gone_at_start + resale.gone_at_start,
    gone_at_end: source.gone_at_end + resale.gone_at_end,
    with_buyer: source.with_buyer - resale.units,
  }
}

// Returns the sales' ids, each after all the sales that it's the source of.
fn resales_first(sales: [Sale]) -> List<Text> {
  ids = Set.of(sales.map(sale => sale.id))
  edges =
    sales.filter_map(sale => (try sale.source, sale.id)).filter(((source, _)) => ids.has(source))
  match graph.dependency_order(ids.keys(), edges) {
    :sorted(order) => order
    :cycle(cycle) => refuse(:bad_sale, "these sales are their own source: {cycle.join(", ")}")
  }
}

fn check_source(resale: Sale, source: Sale) {
  if resale.seller != source.buyer {
    refuse(
      :bad_sale,
      "sale {resale.id} is by {resale.seller}, but its source went to {source.buyer}",
    )
  }

  if resale.earlier is not none and source.earlier is none {
    refuse(:bad_sale, "sale {resale.id} is from an earlier period than its source")
  }
}

// With a cost below what the seller was charged, the source's profit would be taken out twice. A
// higher one can include freight or work on the goods.
fn check_cost(resale: Sale, source: Sale, directory: Directory) {
  // Comparing two currencies would take the rate on the day of the sale, which isn't passed in.
  if not directory.have_same_currency(source.seller, resale.seller) { return }

  charged = part_of(source.price, resale.units, source.units)
  if resale.cost < charged {
    refuse(
      :bad_sale,
      "sale {resale.id}'s cost is {resale.cost}, but its source charged {charged} for those units",
    )
  }
}
