import /core/group { Earlier, Group, Sale }
import /consolidation { consolidate }
import ./helpers { company, figure, group_figure, group_of, refusal_of, sale }

// They're from an earlier period, so that the companies need no books.
const long_ago = Earlier { units_gone: 0 }
const to_b = Sale { ..sale("ab", "A", "B", units: 10, price: 150, cost: 100), earlier: long_ago }

const to_c = Sale {
  ..sale("bc", "B", "C", units: 6, price: 120, cost: 90),
  earlier: long_ago,
  source: "ab",
}

const back_to_a = Sale {
  ..sale("ca", "C", "A", units: 2, price: 42, cost: 40),
  earlier: long_ago,
  source: "bc",
}

fn with_sales(sales: [Sale]) -> Group {
  Group { ..group_of([company("A", []), company("B", []), company("C", [])]), sales }
}

test "selling goods on within the group earns nothing" {
  expect figure(consolidate(with_sales([to_b, to_c, back_to_a])), "stock") == -(50 + 30 + 2)
}

test "a unit that leaves earns every profit along its way, in whatever order sales are listed" {
  last = Sale { ..back_to_a, units_gone: 1 }
  sales: List<Sale> = each([to_b, to_c, last], [last, to_c, to_b], [to_c, last, to_b])
  report = consolidate(with_sales(sales))
  expect figure(report, "cost of sales") == -(5 + 5 + 1)
  expect figure(report, "stock") == -(45 + 25 + 1)
}

test "a unit that left in an earlier period isn't earned again" {
  resale = Sale { ..to_c, units_gone: 2, earlier: Earlier { units_gone: 2 } }
  report = consolidate(with_sales([to_b, resale]))
  expect figure(report, "cost of sales") == 0
  expect group_figure(report, :group_reserves) == 40 + 20
}

test "a source has to be able to supply its resales" {
  sales: List<Sale> = each(
    [to_c],
    [Sale { ..to_b, units_gone: 5 }, to_c],
    [to_b, to_c, Sale { ..to_c, id: "again" }],
    [to_b, Sale { ..back_to_a, source: "ab" }],
    [Sale { ..to_b, earlier: none }, to_c],
    [Sale { ..to_b, source: "ca" }, to_c, back_to_a],
    [Sale { ..to_b, source: "ab" }],
  )
  expect refusal_of(with_sales(sales)) == :bad_sale
}

test "a sale can't be listed twice" { expect refusal_of(with_sales([to_b, to_b])) == :duplicate }
