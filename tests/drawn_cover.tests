// Draws closes in which companies sell each other goods and book them badly, and checks which of
// them are refused.

import random
import /core/group { Company, Earlier, ExchangeRate, GoodsAtStart, Group, Item, Opening, Sale }
import /core/money { Money }
import ./helpers {
  company, group_of, in_euros, invoiced, message_of, refusal_of, sale, under, with_cash,
  with_partner,
}

table Route | seller: Str | buyer: Str {
  a_to_b    | "A"         | "B"
  b_to_a    | "B"         | "A"
  a_to_c    | "A"         | "C"
  c_to_b    | "C"         | "B"
}

// One company's marked line, with the figure as it would be on the invoice. A buyer's may have an
// invoice amount in yen.
data Mark { route: Route, is_sellers: Bool, reference: Text, amount: Money, yen: Money? = none }

// A sale from an earlier period. Its goods were sold on `resales` times before any of them left.
// `price` is as it stood when the period began, and `change` has been added since. Its goods at
// the start are each a reference and an amount of yen.
data Carried {
  route: Route,
  price: Money,
  units_gone: Int,
  resales: Int = 0,
  change: Money = 0,
  items: List<(Text, Money)> = [],
}

// These are on no route, so a sale to one of them covers no purchase.
const outlets: List<Text> = ["D", "E"]

fn Carried.sales(self, id: Str) -> List<Sale> {
  var chain = List<Sale>(), seller: Text = @route.seller, buyers: List<Text> = [@route.buyer]
  buyers += outlets.first_items(@resales)
  for at, buyer in buyers {
    is_last = at == @resales
    chain.push(Sale {
      ..sale("{id} to {buyer}", seller, buyer, units: 2, price: @price, cost: @price),
      source: chain.last()?.id,
      units_gone: if is_last { 1 } else { 0 },
      earlier: Earlier { units_gone: if is_last { @units_gone } else { 0 }, rate: 1 },
    })

    seller = buyer
  }

  if @change != 0 {
    chain[0].price += @change
    edit earlier = chain[0].earlier else panic("they're all earlier")
    earlier.opening = Opening { units: 2, price: @price, cost: @price }
    for edit resale in chain[1..] { resale.cost += max(@change, 0) }
  }

  chain
}

type Trade { marks: List<Mark> = [], carried: List<Carried> = [], in_euros: List<Text> = [] }

fn Trade.sell(edit self, route: Route, reference: Str, amount: Money) {
  @marks.push(Mark { route, is_sellers: true, reference, amount })
}

fn Trade.buy(edit self, route: Route, reference: Str, amount: Money) {
  @marks.push(Mark { route, is_sellers: false, reference, amount })
}

// Lists all that each seller has marked. A sale that both agree on makes up for any credit notes.
fn Trade.group(self) -> Group {
  var trade = copy self, sales = List<Sale>()
  for route in Route.all {
    sold = @marks.filter(mark => mark.route == route and mark.is_sellers).sum(mark => mark.amount)
      - @carried.filter(each => each.route == route).sum(each => each.change)
    agreed = max(-sold, 0)
    trade.sell(route, "agreed", agreed)
    trade.buy(route, "agreed", agreed)
    sales.push(sale(route.name, route.seller, route.buyer, units: 2, price: sold + agreed, cost: 0))
  }

  for at, carried in @carried { sales += carried.sales("earlier {at}") }

  var group = group_of(["A", "B", "C", "D", "E"].map(name => trade.books_of(name)))
  group.sales = sales
  group.rates.push(ExchangeRate { currency: "JPY", closing: 0.007, average: 0.008 })
  for at, carried in @carried {
    for (reference, amount) in carried.items {
      goods = GoodsAtStart { sale: "earlier {at} to {carried.route.buyer}", reference }
      group.in_transit.push(Item { currency: "JPY", amount, contents: :goods_at_start(goods) })
    }
  }

  group
}

fn Trade.books_of(self, name: Str) -> Company {
  lines = @marks.filter_map(mark => {
    Mark { route, is_sellers, reference, amount, yen } = mark
    if name != (if is_sellers { route.seller } else { route.buyer }) { return none }
    if is_sellers {
      return under(reference, with_partner(:goods, "sales", -amount, route.buyer))
    }

    line = under(reference, with_partner(:goods, "cost of sales", amount, route.seller))
    if yen is some(total) { invoiced(total, "JPY", line) } else { line }
  })

  if @in_euros.has(name) {
    in_euros(name, with_cash(lines))
  } else {
    company(name, with_cash(lines))
  }
}

// What can happen to an invoice whose sale is listed.
type Fate =
  | agreed
  | misbooked
  | mistyped
  | split
  | not_arrived
  | arrived_from_last_period
  | arrived_and_repriced
  | arrived_at_another_rate
  | canceled_by_seller
  | credit_note_not_booked
  | credit_note_booked_as_invoice
  | credit_note_mistyped

fn Trade.add(edit self, route: Route, id: Str, fate: Fate, price: Money, other: Money) {
  (sold, bought): (List<Money>, List<(Text, Money)>) = match fate {
    :agreed => ([price], [(id, price)])
    :misbooked => ([price], [(id, other)])
    :mistyped => ([price], [("{id}?", price)])
    :split => ([price + other], [(id, price), ("{id}?", other)])
    :not_arrived => ([price], [])
    :arrived_from_last_period | :arrived_and_repriced => ([], [(id, price)])
    :arrived_at_another_rate => ([], [])
    :canceled_by_seller => ([price, -price], [(id, price)])
    :credit_note_not_booked => ([-price], [])
    :credit_note_booked_as_invoice => ([-price], [(id, price)])
    :credit_note_mistyped => ([-price], [("{id}?", -price)])
  }

  for amount in sold { @sell(route, id, amount) }
  for (reference, amount) in bought { @buy(route, reference, amount) }
  if fate == :arrived_from_last_period { @carried.push(Carried { route, price, units_gone: 0 }) }
  if fate == :arrived_and_repriced {
    change = other - price
    @sell(route, "{id} changed", change)
    @buy(route, "{id} changed", change)
    @carried.push(Carried { route, price, units_gone: 0, change })
  }

  if fate == :arrived_at_another_rate {
    @marks.push(Mark { route, is_sellers: false, reference: id, amount: other, yen: 500 })
    @carried.push(Carried { route, price, units_gone: 0, items: [(id, 500)] })
  }
}

type Cents = Int where 1 <= it <= 10_000_000
data Invoice { route: Route, fate: Fate, price: Cents, other: Cents }

fn trade_of(invoices: [Invoice], is_foreign: Bool) -> Trade {
  var trade = Trade { in_euros: if is_foreign { ["A", "B", "C"] } else { [] } }
  for at, Invoice { route, fate, price, other } in invoices {
    trade.add(route, "{at}", fate, Money.units(price), Money.units(other))
  }

  trade
}

test "if every sale is listed, no mix of disagreements gets a close refused" (
  invoices: List<Invoice>,
  is_foreign: Bool,
) {
  expect refusal_of(trade_of(invoices, is_foreign).group()) is none
}

test "a purchase that nothing covers is refused, whatever else is in dispute" (
  invoices: List<Invoice>,
  route: Route,
  price: Cents,
  is_foreign: Bool,
) {
  // These leave a figure of the seller's above the buyer's, and the input can't tell it from a sale
  // that the purchase belongs to. On any other route, they're no excuse.
  kept = invoices.filter(each => {
    leaves_cover = each.fate is :not_arrived | :credit_note_mistyped
      or (each.fate is :misbooked | :arrived_at_another_rate and each.other < each.price)
    each.route != route or not leaves_cover
  })

  var trade = trade_of(kept, is_foreign)
  trade.buy(route, "never listed", Money.units(price))
  expect refusal_of(trade.group()) == :unlisted_sales

  // The amount that the controller is sent to look for is the one that's missing.
  message = message_of(trade.group()) else panic("it was refused")
  expect message.words().filter(word => word.contains(".")) == ["{Money.units(price)}"]
}

fn Trade.lines(self, route: Route, reference: Str, is_sellers: Bool) -> List<Money> {
  @marks
    .filter(mark => mark.route == route and mark.reference == reference)
    .filter(mark => mark.is_sellers == is_sellers)
    .map(mark => mark.amount)
}

// Only the buyer has marked this purchase, and its goods at the start come to all of it in yen.
fn Trade.has_arrived(self, route: Route, reference: Str) -> Bool {
  marks = @marks.filter(mark => mark.route == route and mark.reference == reference)
  listed = @carried.filter(each => each.route == route).flat_map(each => each.items)
  items = listed.filter(item => item.0 == reference)
  marks.all(mark => not mark.is_sellers)
    and marks.sum(mark => mark.amount) > 0
    and not items.is_empty()
    and items.sum(item => item.1) == marks.sum(mark => mark.yen else panic("it has an item"))
}

// The rule, worked out slowly from the marks, with none of the library's code.
fn Trade.is_uncovered(self, route: Route) -> Bool {
  in_transit = @carried.filter(each => each.route == route and each.units_gone == 0)
  references = Set.of(@marks.map(mark => mark.reference)).keys()
  deals = references.map(reference => {
    (@lines(route, reference, is_sellers: true), @lines(route, reference, is_sellers: false).sum())
  })

  if @in_euros.has(route.seller) != @in_euros.has(route.buyer) {
    return deals.any(((sold, bought)) => sold.sum() <= 0 and bought > 0)
      and not deals.any(((sold, bought)) => sold.sum() > 0 and bought == 0)
      and in_transit.is_empty()
  }

  purchases = deals.filter(((sold, bought)) => sold.is_empty() and bought > 0)
  excess = deals.sum(((sold, bought)) => max(sold.sum() - bought, 0))
  arrived = references.filter(reference => @has_arrived(route, reference))
  booked = arrived.sum(reference => @lines(route, reference, is_sellers: false).sum())
  named = in_transit.filter(each => each.items.any(item => arrived.has(item.0)))
  needed =
    purchases.sum(((_, bought)) => bought) - booked + min(booked, named.sum(each => each.price))
  excess + in_transit.sum(each => each.price) < needed
}

// The references of the purchases that may lack a sale.
fn Trade.suspects(self, route: Route) -> Set<Text> {
  has_two_currencies = @in_euros.has(route.seller) != @in_euros.has(route.buyer)
  Set.of(@marks.map(mark => mark.reference).filter(reference => {
    sold = @lines(route, reference, is_sellers: true)
    if @lines(route, reference, is_sellers: false).sum() <= 0 { return false }
    if has_two_currencies { return sold.sum() <= 0 }
    sold.is_empty() and not @has_arrived(route, reference)
  }))
}

fn Trade.expect_plain_rule(self, group: Group) {
  uncovered = Route.all.filter(route => @is_uncovered(route))
  expect refusal_of(group) == if uncovered.is_empty() { none } else { :unlisted_sales }

  message = message_of(group) else return
  named =
    @marks.map(mark => mark.reference).filter(reference => message.contains("\"{reference}\""))
  expect uncovered.map(route => @suspects(route)).has(Set.of(named))
}

// With few references and small amounts, lines often meet, cancel and tie.
test "a close is refused just when the plain rule finds a purchase uncovered" (seed: u64) {
  var rng = random.new(seed)
  for _ in 0..10 {
    var trade = Trade { in_euros: ["A", "B", "C"].filter(_ => rng.below(4) == 0).map(name => name) }
    routes = Route.all.first_items(1 + rng.below(Route.all.size))
    for _ in 0..rng.below(10) {
      trade.marks.push(Mark {
        route: routes[rng.below(routes.size)],
        is_sellers: rng.below(2) == 0,
        reference: "{rng.below(4)}",
        amount: Money(rng.below(7) - 2),
      })
    }

    for _ in 0..rng.below(3) {
      price = Money(rng.below(4))
      trade.carried.push(Carried {
        route: routes[rng.below(routes.size)],
        price,
        units_gone: rng.below(2),
        resales: rng.below(outlets.size + 1),
        change: if rng.below(2) == 0 { 0 } else { Money(rng.below(4)) - price },
      })
    }

    // The rule takes no notice of rates, even one that rounds every amount to nothing.
    var group = trade.group()
    if rng.below(2) == 0 {
      group.rates[0] = ExchangeRate { currency: "EUR", closing: 0.001, average: 0.001 }
    }

    trade.expect_plain_rule(group)
  }
}

test "it still is when sales and purchases share their goods at the start" (seed: u64) {
  var rng = random.new(seed)
  for _ in 0..10 {
    var trade = Trade {}
    routes = Route.all.first_items(1 + rng.below(2))
    for _ in 0..1 + rng.below(4) {
      amount = rng.below(7) - 1
      trade.marks.push(Mark {
        route: routes[rng.below(routes.size)],
        is_sellers: rng.below(6) == 0,
        reference: "{rng.below(3)}",
        amount: Money(amount),
        yen: Money(amount.sign() * (1 + rng.below(2))),
      })
    }

    for _ in 0..1 + rng.below(3) {
      (route, price) = (routes[rng.below(routes.size)], Money(rng.below(4)))
      references = [0, 1, 2].filter(_ => rng.below(3) > 0)
      items = references.map(reference => ("{reference}", Money(1)))
      trade.carried.push(Carried { route, price, units_gone: 0, items })
    }

    trade.expect_plain_rule(trade.group())
  }
}
