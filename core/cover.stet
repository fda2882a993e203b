// Refuses the purchases of goods that no listed sale accounts for.

import ./dealings { Deal, Difference, Record }
import ./directory { Directory }
import ./group { Sale }
import ./refusal { refuse }

// What a seller has listed for one buyer, set against the purchases that only the buyer has marked.
type Cover {
  // The cover less those purchases, in cents. It only means something if they have one currency.
  spare: i128 = 0,
  // Whether there's a sale that the buyer has booked nothing against.
  has_open_sale: Bool = false,
}

// Each amount that's added is below 2^64, so no list is long enough to overflow a total.
spec fn have_room(covers: Map<(Text, Text), Cover>, added: Int) -> Bool {
  every _, cover in covers { cover.spare.abs() <= added * (1 << 64) }
}

// If only the buyer has marked a purchase of goods, its sale may have been left out, and then all
// of the profit would count. So a listed sale has to account for it: one that's under another
// reference, or one from an earlier period that may have been in transit.
pub fn check_purchases(
  sales: [Sale],
  records: [Record],
  differences: [Difference],
  directory: Directory,
) {
  of_goods = differences.filter(difference => difference.deal.kind == :goods)
  buyers_alone = marked_by_buyer_alone(of_goods, records)
  var covers = Map<(Text, Text), Cover>()
  for at, Difference { deal, by_payee, by_payer, .. } in of_goods {
    invariant have_room(covers, at)

    edit cover = covers.get_or_insert((deal.payee, deal.payer), Cover {})
    excess = i128(by_payee.local.units) - by_payer.local.units

    // Any other disagreement is about a deal of its own, so it takes no cover away.
    if excess > 0 or buyers_alone.has(deal) { cover.spare += excess }
    if by_payee.local > 0 and by_payer.local == 0 { cover.has_open_sale = true }
  }

  for at, sale in sales {
    invariant have_room(covers, of_goods.size + at)

    // If any of its units had gone when the period began, they had arrived by then.
    if sale.earlier?.units_gone != 0 { continue }
    edit cover = covers.get_or_insert((sale.seller, sale.buyer), Cover {})
    cover.spare += sale.price.units
    cover.has_open_sale = true
  }

  for Difference { deal, by_payee, by_payer, .. } in of_goods {
    if by_payee.local > 0 or by_payer.local <= 0 { continue }
    cover = covers.get((deal.payee, deal.payer)) else panic("each difference was added above")
    is_uncovered = if directory.have_same_currency(deal.payee, deal.payer) {
      buyers_alone.has(deal) and cover.spare < 0
    } else {
      not cover.has_open_sale
    }

    if is_uncovered {
      purchase = "{deal.payer}'s purchase of goods from {deal.payee} for {by_payer.local}"
      refuse(:unlisted_sales, "no listed sale accounts for {purchase}")
    }
  }
}

// A difference can't show this, since a seller's lines may come to zero.
fn marked_by_buyer_alone(differences: [Difference], records: [Record]) -> Set<Deal> {
  var deals = Set.of(differences.map(difference => difference.deal))
  for Record { deal, balance } in records {
    if balance.company == deal.payee { _ = deals.swap_remove(deal) }
  }

  deals
}
