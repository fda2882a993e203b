// Refuses the purchases of goods that no listed sale accounts for.

part proofs/cover

import ./books { Booked, ledger_of }
import ./comparison { Difference }
import ./dealings { Deal, Record, are_marks_of, payee_has_marked }
import ./directory { Directory }
import ./goods { TracedSale, are_traces_of, units_outside }
import ./group { Group, Sale }
import ./money { Money, from_cents, negated }
import ./refusal { Refusal, refuse }

// A seller and a buyer.
type Pair = (Text, Text)

pub spec fn have_cover(listed: [Difference], group: Group) -> Bool {
  every each in listed {
    if is_in_one_currency(each.deal, group) { not is_uncovered(each, listed, group) }
  }
}

// Only the buyer has marked this purchase, and such purchases come to more than their cover.
spec fn is_uncovered(purchase: Difference, listed: [Difference], group: Group) -> Bool {
  pair = (purchase.deal.payee, purchase.deal.payer)
  ledger = ledger_of(group)
  is_lone_purchase(purchase, ledger)
    and sellers_excess(pair, listed) + in_transit(pair, group.sales, group)
      < lone_purchases(pair, listed, ledger)
}

spec fn is_lone_purchase(each: Difference, ledger: [Booked]) -> Bool {
  each.deal.kind == :goods and each.by_payer.local > 0 and not payee_has_marked(each.deal, ledger)
}

spec fn lone_purchases(pair: Pair, listed: [Difference], ledger: [Booked]) -> Money {
  listed.sum(each => {
    is_counted = is_between(pair, each.deal) and is_lone_purchase(each, ledger)
    if is_counted { each.by_payer.local } else { 0 }
  })
}

spec fn sellers_excess(pair: Pair, listed: [Difference]) -> Money {
  listed.sum(each => {
    excess = each.by_payee.local - each.by_payer.local
    if is_between(pair, each.deal) and excess > 0 { excess } else { 0 }
  })
}

spec fn in_transit(pair: Pair, sales: [Sale], group: Group) -> Money {
  sales.sum(sale => {
    is_counted = (sale.seller, sale.buyer) == pair
      and sale.earlier is not none
      and units_outside(sale, group.sales, :first) == 0
    if is_counted { sale.charged_before() } else { 0 }
  })
}

spec fn is_between(pair: Pair, deal: Deal) -> Bool {
  deal.kind == :goods and (deal.payee, deal.payer) == pair
}

spec fn is_in_one_currency(deal: Deal, group: Group) -> Bool {
  group.currency_of(deal.payee) == group.currency_of(deal.payer)
}

// What a seller has listed for one buyer, set against the purchases that only the buyer has marked.
type Cover {
  // The cover less those purchases, in cents. It only means something if they have one currency.
  spare: i128 = 0,
  purchase_count: Int = 0,
  // Whether there's a sale that the buyer has booked nothing against.
  has_open_sale: Bool = false,
}

// If only the buyer has marked a purchase of goods, its sale may have been left out, and then all
// of the profit would count. So a listed sale has to account for it: one that's under another
// reference, or one from an earlier period that may have been in transit.
pub fn check_purchases(
  traced: [TracedSale],
  records: [Record],
  differences: [Difference],
  directory: Directory,
) {
  spec group = directory.group
  spec ledger = ledger_of(group)
  proved require are_traces_of(traced, group.sales) and are_marks_of(records, ledger)
  proved require every each in differences {
    payee_has_marked(each.deal, ledger) or each.by_payee.local == 0
  }

  claim if succeeds { have_cover(differences, group) }

  // In one currency, nothing else gets a purchase refused.
  claim if fails Refusal { reason: :unlisted_sales, .. } {
    any each in differences {
      each.deal.kind == :goods
        and (is_uncovered(each, differences, group) or not is_in_one_currency(each.deal, group))
    }
  }

  of_goods = differences.filter(difference => difference.deal.kind == :goods)
  buyers_alone = marked_by_buyer_alone(of_goods, records)
  var covers = Map<Pair, Cover>()
  for at, Difference { deal, by_payee, by_payer, .. } in of_goods {
    invariant have_room(covers, at)
    invariant every pair: Pair {
      spare_in(covers, pair)
        == sellers_excess(pair, of_goods[..at]) - lone_purchases(pair, of_goods[..at], ledger)
    }

    edit cover = covers.get_or_insert((deal.payee, deal.payer), Cover {})
    excess = i128(by_payee.local.units) - by_payer.local.units

    // Any other disagreement is about a deal of its own, so it takes no cover away.
    if excess > 0 or buyers_alone.has(deal) { cover.spare += excess }
    if excess < 0 and buyers_alone.has(deal) { cover.purchase_count += 1 }
    if by_payee.local > 0 and by_payer.local == 0 { cover.has_open_sale = true }
  }

  for at, TracedSale { sale, whereabouts } in traced {
    invariant have_room(covers, of_goods.size + at)
    invariant every pair: Pair {
      spare_in(covers, pair)
        == sellers_excess(pair, differences)
          - lone_purchases(pair, differences, ledger)
          + in_transit(pair, group.sales[..at], group)
    }

    // If any of its units had gone when the period began, they had arrived by then.
    if sale.earlier is none or whereabouts.gone_at_start > 0 { continue }
    edit cover = covers.get_or_insert((sale.seller, sale.buyer), Cover {})
    cover.spare += sale.opening().price.units
    cover.has_open_sale = true
  }

  for at, Difference { deal, by_payee, by_payer, .. } in of_goods {
    invariant every each in of_goods[..at] {
      if is_in_one_currency(each.deal, group) { not is_uncovered(each, differences, group) }
    }

    if by_payee.local > 0 or by_payer.local <= 0 { continue }
    cover = covers.get((deal.payee, deal.payer)) else panic("each difference was added above")
    if not directory.have_same_currency(deal.payee, deal.payer) {
      if not cover.has_open_sale { refuse_purchase(deal, by_payer.local) }
    } else if buyers_alone.has(deal) and cover.spare < 0 {
      if cover.purchase_count == 1 { refuse_purchase(deal, by_payer.local) }
      refuse_together(deal.payee, deal.payer, cover)
    }
  }
}

fn refuse_purchase(deal: Deal, amount: Money) -> never {
  purchase = "{deal.payer}'s purchase of goods from {deal.payee} for {amount}"
  refuse(:unlisted_sales, "no listed sale accounts for {purchase}")
}

// The input can't settle which of several purchases is the one without a sale.
fn refuse_together(seller: Str, buyer: Str, cover: Cover) -> never {
  purchases =
    "the {cover.purchase_count} purchases of goods from {seller} that only {buyer} has marked"
  shortfall = negated(from_cents(cover.spare))
  refuse(:unlisted_sales, "no listed sale accounts for {shortfall} of {purchases}")
}

// A difference can't show this, since a seller's lines may come to zero.
fn marked_by_buyer_alone(differences: [Difference], records: [Record]) -> Set<Deal> {
  claim every each in differences {
    result.has(each.deal) == not records.any(record => record.is_for(each.deal, each.deal.payee))
  }

  var deals = Set.of(differences.map(difference => difference.deal))
  for Record { deal, balance } in records {
    if balance.company == deal.payee { _ = deals.swap_remove(deal) }
  }

  deals
}
