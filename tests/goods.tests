// Goods that are followed through resales, until they leave the group.

import /core/group { Earlier, Sale }
import /consolidation { consolidate }
import ./helpers { figure, group_figure, last_period, listing, sale }

// They're from an earlier period, so that the companies need no books.
pub const to_b = last_period(sale("ab", "A", "B", units: 10, price: 150, cost: 100))

pub const to_c =
  last_period(Sale { ..sale("bc", "B", "C", units: 6, price: 120, cost: 90), source: "ab" })

pub const back_to_a =
  last_period(Sale { ..sale("ca", "C", "A", units: 2, price: 42, cost: 40), source: "bc" })

test "selling goods on within the group earns nothing" {
  expect figure(consolidate(listing([to_b, to_c, back_to_a])), "stock") == -(50 + 30 + 2)
}

test "a unit that leaves earns every profit along its way, in whatever order sales are listed" {
  last = Sale { ..back_to_a, units_gone: 1 }
  sales: List<Sale> = each([to_b, to_c, last], [last, to_c, to_b], [to_c, last, to_b])
  report = consolidate(listing(sales))
  expect figure(report, "cost of sales") == -(5 + 5 + 1)
  expect figure(report, "stock") == -(45 + 25 + 1)
}

test "a unit that left in an earlier period isn't earned again" {
  resale = last_period(to_c, gone: 2)
  report = consolidate(listing([to_b, resale]))
  expect figure(report, "cost of sales") == 0
  expect group_figure(report, :group_reserves) == 40 + 20
}

test "a unit that an outsider returns has every profit along its way held back again" {
  resale = Sale { ..to_c, units_gone: 2, earlier: Earlier { units_gone: 3 } }
  report = consolidate(listing([to_b, resale]))
  expect report.profit == -(5 + 5) and figure(report, "stock") == -(40 + 20)
}
