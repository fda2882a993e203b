// Refuses the purchases of goods that no listed sale accounts for.
//
// A purchase is lone if only its buyer has marked it. Its sale may have been left out, and then all
// of the profit would count. So a listed sale has to account for it: one that the seller has under
// another reference, where its figure exceeds the buyer's, or one that's carried from an earlier
// period. `check_cover` has the rule for one currency, and `check_open_sale` the one for two.

part proofs/cover

import ./books { Booked, ledger_of }
import ./comparison { Comparison, Difference }
import ./dealings { Deal, Record, are_marks_of, payee_has_marked }
import ./directory { Directory }
import ./findings { finding_on }
import ./goods { TracedSale, are_traces_of, units_outside }
import ./group { Group, Pair, Sale }
import ./money { Money, from_cents }
import ./refusal { Refusal, refuse }
import ./transit { Counted, Effect, as_counted, items_of }

pub spec fn have_cover(listed: [Difference], group: Group) -> Bool {
  every each in listed {
    if is_in_one_currency(each.deal, group) { not is_uncovered(each, listed, group) }
  }
}

// Only the buyer has marked this purchase, and such purchases need more than their cover.
spec fn is_uncovered(purchase: Difference, listed: [Difference], group: Group) -> Bool {
  pair = Pair { seller: purchase.deal.payee, buyer: purchase.deal.payer }
  ledger = ledger_of(group)
  is_lone_purchase(purchase, ledger)
    and sellers_excess(pair, listed) + carried_prices(pair, group.sales, group)
      < cover_needed(pair, listed, group)
}

// Together, the purchases that have arrived need no more than their sales' opening prices.
spec fn cover_needed(pair: Pair, listed: [Difference], group: Group) -> Money {
  arrived = arrived_purchases(pair, listed, listed, group)
  lone_purchases(pair, listed, ledger_of(group))
    - arrived
    + min(arrived, arrived_sales(pair, group.sales, listed, group))
}

spec fn arrived_purchases(
  pair: Pair,
  among: [Difference],
  listed: [Difference],
  group: Group,
) -> Money {
  among.sum(each => {
    is_counted = is_between(pair, each.deal)
      and is_lone_purchase(each, ledger_of(group))
      and purchase_has_arrived(each.deal, listed, group)
    if is_counted { each.by_payer.local } else { 0 }
  })
}

spec fn arrived_sales(pair: Pair, among: [Sale], listed: [Difference], group: Group) -> Money {
  among.sum(sale => {
    is_counted = is_carried(pair, sale, group) and sale_has_arrived(sale.id, listed, group)
    if is_counted { sale.charged_before() } else { 0 }
  })
}

spec fn purchase_has_arrived(deal: Deal, listed: [Difference], group: Group) -> Bool {
  opaque
  arrived_items(listed, group).any(item => item.deal == deal)
}

spec fn sale_has_arrived(id: Text, listed: [Difference], group: Group) -> Bool {
  opaque
  arrived_items(listed, group).any(item => item.earlier_sale == id)
}

spec fn arrived_items(listed: [Difference], group: Group) -> [Counted] {
  items_of(group).filter(item => is_arrival(item, listed, group))
}

// These are goods at the start, whose purchase only the buyer has marked, and has no difference.
spec fn is_arrival(item: Counted, listed: [Difference], group: Group) -> Bool {
  item.earlier_sale is not none
    and listed.any(each => each.deal == item.deal and is_lone_purchase(each, ledger_of(group)))
    and not finding_on(item.deal, group).is_disputed
}

spec fn is_lone_purchase(each: Difference, ledger: [Booked]) -> Bool {
  each.deal.kind == :goods and each.by_payer.local > 0 and not payee_has_marked(each.deal, ledger)
}

spec fn lone_purchases(pair: Pair, listed: [Difference], ledger: [Booked]) -> Money {
  listed.sum(each => {
    is_counted = is_between(pair, each.deal) and is_lone_purchase(each, ledger)
    if is_counted { each.by_payer.local } else { 0 }
  })
}

spec fn sellers_excess(pair: Pair, listed: [Difference]) -> Money {
  listed.sum(each => {
    excess = each.by_payee.local - each.by_payer.local
    if is_between(pair, each.deal) and excess > 0 { excess } else { 0 }
  })
}

spec fn carried_prices(pair: Pair, sales: [Sale], group: Group) -> Money {
  sales.sum(sale => if is_carried(pair, sale, group) { sale.charged_before() } else { 0 })
}

spec fn is_carried(pair: Pair, sale: Sale, group: Group) -> Bool {
  sale.seller == pair.seller
    and sale.buyer == pair.buyer
    and sale.earlier is not none
    and units_outside(sale, group.sales, :first) == 0
}

spec fn is_between(pair: Pair, deal: Deal) -> Bool {
  deal.kind == :goods and deal.payee == pair.seller and deal.payer == pair.buyer
}

spec fn is_in_one_currency(deal: Deal, group: Group) -> Bool {
  group.currency_of(deal.payee) == group.currency_of(deal.payer)
}

// An earlier sale with no units gone when the period began, so that its buyer may only have booked
// it since. It has arrived if it's among the Arrivals.
type CarriedSale { pair: Pair, opening_price: Money, has_arrived: Bool }

// The lone purchases that goods at the start leave with no difference, and the ids of the sales
// that those items name.
type Arrivals { purchases: Set<Deal>, sales: Set<Text> }

// Of several pairs that it could refuse, it takes the one whose purchase comes first.
pub fn check_purchases(
  traced: [TracedSale],
  records: [Record],
  effects: [Effect],
  compared: Comparison,
  directory: Directory,
) {
  spec group = directory.group
  spec ledger = ledger_of(group)
  spec differences = compared.as_booked
  proved require are_findings_of(compared, effects, group)
  proved require are_traces_of(traced, group.sales) and are_marks_of(records, ledger)
  proved require are_unmarked_at_zero(differences, group)

  claim if succeeds { have_cover(differences, group) }

  // In one currency, nothing else gets a purchase refused.
  claim if fails Refusal { reason: :unlisted_sales, .. } {
    any each in differences {
      each.deal.kind == :goods
        and (is_uncovered(each, differences, group) or not is_in_one_currency(each.deal, group))
    }
  }

  lone = find_lone_purchases(compared.as_booked, records)
  needing_sales = purchases_needing_sales(compared.as_booked, lone, directory)
  if needing_sales.is_empty() { return }

  arrivals = arrivals_among(lone, effects, compared, directory.group)
  excesses = compared.as_booked.filter(is_sellers_excess).group_by(pair_of)
  carried = carried_sales(traced, arrivals.sales).group_by(sale => sale.pair)
  by_pair = needing_sales.group_by(pair_of)
  for pair, purchases in by_pair {
    invariant every done, _ in by_pair { _rest.has(done) or is_covered(done, differences, group) }

    (their_excesses, their_carried) = (excesses.get(pair) else [], carried.get(pair) else [])
    if directory.have_same_currency(pair.seller, pair.buyer) {
      proof purchases_add_up(pair, purchases, arrivals.purchases, differences, group)
      proof excesses_add_up(pair, their_excesses, differences)
      proof carried_sales_add_up(pair, their_carried, traced, arrivals.sales, differences, group)
      check_cover(pair, purchases, their_excesses, their_carried, arrivals.purchases)
    } else {
      check_open_sale(pair, purchases, their_excesses, their_carried)
    }
  }
}

// In one currency, a seller's excesses and carried sales have to cover the lone purchases. No other
// disagreement takes cover away. The totals are in cents, and may be beyond 64 bits.
fn check_cover(
  pair: Pair,
  purchases: [Difference],
  excesses: [Difference],
  carried: [CarriedSale],
  arrived: Set<Deal>,
) {
  claim fails == falls_short(purchases, excesses, carried, arrived)

  cover = excesses.sum(each => i128(each.by_payee.local.units) - each.by_payer.local.units)
    + carried.sum(sale => i128(sale.opening_price.units))

  // Goods can arrive at another rate than they were invoiced at, so those that have arrived need no
  // more than their own sales' prices.
  others = purchases.filter(each => not arrived.has(each.deal))
  arrived_at = cents_booked(purchases) - cents_booked(others)
  invoiced_at =
    carried.sum(sale => if sale.has_arrived { i128(sale.opening_price.units) } else { 0 })
  needed = cents_booked(others) + min(arrived_at, invoiced_at)
  shortfall = needed - cover
  if shortfall <= 0 { return }

  refuse_purchases(pair, others, several => {
    "{from_cents(shortfall)} of {several} that only {pair.buyer} has marked"
  })
}

// Amounts in two currencies can't be compared, so one sale of any amount will do, if it's carried
// or the buyer has booked nothing against it.
fn check_open_sale(
  pair: Pair,
  purchases: [Difference],
  excesses: [Difference],
  carried: [CarriedSale],
) {
  if carried.is_empty() and not excesses.any(each => each.by_payer.local == 0) {
    refuse_purchases(pair, purchases, several => "{several} that {pair.buyer} has marked")
  }
}

fn pair_of(each: Difference) -> Pair { each.deal.pair() }

fn cents_booked(purchases: [Difference]) -> i128 {
  purchases.sum(each => i128(each.by_payer.local.units))
}

fn is_purchase(each: Difference) -> Bool { each.deal.kind == :goods and each.by_payer.local > 0 }

fn is_sellers_excess(each: Difference) -> Bool {
  each.deal.kind == :goods and each.by_payee.local > each.by_payer.local
}

// Across currencies, those whose seller's lines come to nothing or less need one too.
fn purchases_needing_sales(
  differences: [Difference],
  lone: Set<Deal>,
  directory: Directory,
) -> List<Difference> {
  spec group = directory.group
  proved require every each in differences {
    if is_goods_bought(each) {
      lone.has(each.deal) == is_lone_purchase(each, ledger_of(group))
    }
  }

  claim if succeeds {
    identical(result, differences.filter(each => needs_a_sale(each, group)))
  }

  claim never fails Refusal { reason: :unlisted_sales, .. }

  differences.filter(each => {
    is_purchase(each)
      and each.by_payee.local <= 0
      and (lone.has(each.deal)
        or not directory.have_same_currency(each.deal.payee, each.deal.payer))
  })
}

// The differences alone can't show these, since a seller's lines may come to zero.
fn find_lone_purchases(differences: [Difference], records: [Record]) -> Set<Deal> {
  claim every deal: Deal {
    result.has(deal)
      == (differences.any(each => each.deal == deal and is_goods_bought(each))
        and not records.any(record => record.is_for(deal, deal.payee)))
  }

  var deals =
    Set.of(differences.filter_map(each => if is_purchase(each) { each.deal } else { none }))
  for Record { deal, balance } in records {
    if balance.company == deal.payee { _ = deals.swap_remove(deal) }
  }

  deals
}

// If any of a sale's units had gone when the period began, its buyer had booked it by then.
fn carried_sales(traced: [TracedSale], arrived: Set<Text>) -> List<CarriedSale> {
  claim identical(result, as_carried(traced, arrived))

  traced.filter_map(each => {
    TracedSale { sale, whereabouts } = each
    if sale.earlier is none or whereabouts.gone_at_start > 0 { return none }
    CarriedSale {
      pair: sale.pair(),
      opening_price: sale.opening().price,
      has_arrived: arrived.has(sale.id),
    }
  })
}

fn arrivals_among(
  lone: Set<Deal>,
  effects: [Effect],
  compared: Comparison,
  group: ProofOnly<Group>,
) -> Arrivals {
  spec listed = compared.as_booked
  proved require are_findings_of(compared, effects, group)
  proved require every deal: Deal {
    lone.has(deal)
      == listed.any(each => each.deal == deal and is_lone_purchase(each, ledger_of(group)))
  }

  claim every deal: Deal {
    result.purchases.has(deal) == purchase_has_arrived(deal, listed, group)
  }

  claim every id: Text { result.sales.has(id) == sale_has_arrived(id, listed, group) }

  var undisputed = copy lone
  for each in compared.differences { _ = undisputed.swap_remove(each.deal) }
  items =
    effects.filter(each => each.earlier_sale is not none and undisputed.has(each.explanation.deal))
  proof arrivals_are_kept(items, effects, undisputed, listed, group)
  named_by(items)
}

fn named_by(items: [Effect]) -> Arrivals {
  claim every deal: Deal {
    result.purchases.has(deal) == as_counted(items).any(item => item.deal == deal)
  }

  claim every id: Text {
    result.sales.has(id) == as_counted(items).any(item => item.earlier_sale == id)
  }

  Arrivals {
    purchases: Set.of(items.map(each => each.explanation.deal)),
    sales: Set.of(items.filter_map(each => each.earlier_sale)),
  }
}

const most_references_shown = 10

// The input can't settle which of several purchases is the one without a sale, so `describe` words
// them as a whole.
fn refuse_purchases(
  pair: Pair,
  purchases: [Difference],
  describe: fn(Str) -> Text fails Refusal,
) -> never {
  what = if purchases is [only] {
    "{pair.buyer}'s purchase of goods from {pair.seller} for {only.by_payer.local}"
  } else {
    describe("the {purchases.size} purchases of goods from {pair.seller}")
  }

  refuse(:unlisted_sales, "no listed sale accounts for {with_references(what, purchases)}")
}

fn with_references(what: Str, purchases: [Difference]) -> Text {
  if purchases is [only] and only.deal.reference.is_empty() { return what }
  shown = purchases.first_items(most_references_shown).map(each => "\"{each.deal.reference}\"")
  listed = "{what} under {shown.join(", ")}"
  if purchases.size > shown.size {
    "{listed} and {purchases.size - shown.size} more"
  } else {
    listed
  }
}
