// The invariants behind cover.stet's claims.

part of cover

// Each amount that's added is below 2^64, so no list is long enough to overflow a total.
spec fn have_room(covers: Map<Pair, Cover>, added: Int) -> Bool {
  every _, cover in covers {
    -added * (1 << 64) <= cover.spare <= added * (1 << 64)
      and -added * (1 << 64) <= cover.above_price <= added * (1 << 64)
  }
}

spec fn spare_in(covers: Map<Pair, Cover>, pair: Pair) -> Money {
  Money.units(covers.get(pair)?.spare else 0)
}

spec fn above_price_in(covers: Map<Pair, Cover>, pair: Pair) -> Money {
  Money.units(covers.get(pair)?.above_price else 0)
}

spec fn are_findings_of(compared: Comparison, effects: [Effect], group: Group) -> Bool {
  opaque
  identical(as_counted(effects), items_of(group)) and every deal: Deal {
    compared.differences.any(listed => listed.deal == deal) == finding_on(deal, group).is_disputed
  }
}
