// Plays out a history twice: in four companies' own ledgers, and in the one ledger of a business
// that takes no notice of what happens inside it. Consolidating the first has to give the second.
//
// Amounts are whole dollars and holdings are whole tenths, so that nothing needs rounding.

import /consolidation { consolidate }
import /core/dealings { Deal, DealKind }
import /core/group {
  Balance, Company, Dealing, DealingKind, Earlier, ExchangeRate, Group, Holding, Sale,
}
import /core/money { Money, Percent, Rate }
import ./helpers { chart, figure, group_figure }

// Second keeps its books in a currency that's always worth two dollars.
table Firm | currency: Str | worth: Int {
  parent   | "USD"         | 1
  first    | "USD"         | 1
  second   | "GBP"         | 2
  third    | "USD"         | 1
}

type Tenths = Int where 1 <= it <= 10
type HalfTenths = Int where 1 <= it <= 5
type Units = Int where 1 <= it <= 9
type Dollars = Int where 0 <= it <= 99

// Across currencies, a purchase is refused if its seller charged nothing.
type SomeDollars = Int where 1 <= it <= 99
type Pick = Int where 0 <= it <= 3

// The parent holds first and second, and those two hold third.
data Stakes {
  first: Tenths,
  second: Tenths,
  third_by_first: HalfTenths,
  third_by_second: HalfTenths,
}

// A Pick chooses among the newest lots that have units left. Prices are for each unit.
type Event =
  | buy(Firm, Units, Dollars)
  | ship(Pick, Firm, Units, Dollars)
  | ship_misbooked(Pick, Firm, Units, SomeDollars, Dollars)  // The last is what the buyer books.
  | sell(Pick, Units, Dollars)
  | lend(Firm, Firm, Dollars)
  | charge(Firm, Firm, Dollars)
  | pay_dividend(Firm, Dollars)
  | new_period

// Units that one company got together. `margins` has what each earlier holder made on one of them.
data Lot {
  holder: Firm,
  units: Int,
  first_cost: Int,
  book_cost: Int,
  margins: List<(Firm, Int)> = [],
  sale: Int? = none,
}

data Post { firm: Firm, account: Text, dealing: Dealing? }

data World {
  stakes: List<(Firm, Firm, Int)>,
  ledgers: Map<Post, Int> = Map(),
  sales: List<Sale> = [],
  lots: List<Lot> = [],
  // What each deal's payee has booked beyond its payer.
  disputes: Map<Deal, Money> = Map(),
  // The one business, and what each company has brought into it: in all, and as this period's
  // profit.
  single: Map<Text, Int> = Map(),
  brought_in: Map<Firm, Int> = Map(),
  earned: Map<Firm, Int> = Map(),
}

const capital = 1_000
const profit_accounts: List<Text> = ["sales", "other income", "cost of sales", "overheads"]

fn World.new(stakes: Stakes) -> World {
  var world = World {
    stakes: [
      (:parent, :first, stakes.first),
      (:parent, :second, stakes.second),
      (:first, :third, stakes.third_by_first),
      (:second, :third, stakes.third_by_second),
    ],
  }

  for firm in Firm.all {
    world.post(firm, "cash", capital)
    world.post(firm, "capital", -capital)
    world.single.get_or_insert("cash", 0) += capital
    world.brought_in[firm] = capital
  }

  for (owner, firm, tenths) in copy world.stakes {
    cost = capital * tenths / 10
    world.post(owner, "investments", cost, dealing(:investment, firm))
    world.post(owner, "cash", -cost)
    world.single.get_or_insert("cash", 0) -= cost
    world.brought_in.get_or_insert(owner, 0) -= cost
  }

  world
}

fn dealing(kind: DealingKind, partner: Firm) -> Dealing { Dealing { kind, partner: partner.name } }

fn World.post(edit self, firm: Firm, account: Str, dollars: Int, with_whom: Dealing? = none) {
  @ledgers.get_or_insert(Post { firm, account, dealing: with_whom }, 0) += dollars
}

// Only what involves an outsider reaches the single ledger, apart from a slip in booking goods.
fn World.post_single(edit self, debit: Str, credit: Str, dollars: Int) {
  @single.get_or_insert(debit, 0) += dollars
  @single.get_or_insert(credit, 0) -= dollars
}

fn World.owe(edit self, debtor: Firm, creditor: Firm, dollars: Int) {
  @post(creditor, "receivable", dollars, dealing(:debt, debtor))
  @post(debtor, "payable", -dollars, dealing(:debt, creditor))
}

// Books an invoice for goods, and the debt for it, as each of the two companies sees them.
fn World.invoice(edit self, seller: Firm, buyer: Firm, charged: Int, booked: Int) {
  @post(seller, "receivable", charged, dealing(:debt, buyer))
  @post(seller, "sales", -charged, dealing(:goods, buyer))
  @post(buyer, "cost of sales", booked, dealing(:goods, seller))
  @post(buyer, "payable", -booked, dealing(:debt, seller))
  for kind in [DealKind.debt, DealKind.goods] {
    deal = Deal { kind, payee: seller.name, payer: buyer.name, reference: "" }
    @disputes.get_or_insert(deal, 0) += Money(charged - booked)
  }

  // The buyer's slip stays in the value of the goods. The unmatched trade offsets it in the profit.
  @post_single("stock", "cost of sales", booked - charged)
}

fn World.earn(edit self, firm: Firm, dollars: Int) {
  @earned.get_or_insert(firm, 0) += dollars
  @brought_in.get_or_insert(firm, 0) += dollars
}

fn World.apply(edit self, event: Event) {
  match event {
    :buy(firm, units, cost) => {
      @post(firm, "stock", units * cost)
      @post(firm, "cash", -units * cost)
      @post_single("stock", "cash", units * cost)
      @lots.push(Lot { holder: firm, units, first_cost: cost, book_cost: cost })
    }
    :ship(pick, buyer, units, price) => @ship(pick, buyer, units, price, booked: price)
    :ship_misbooked(pick, buyer, units, price, booked) => @ship(pick, buyer, units, price, booked)
    :sell(pick, units, price) => @sell(pick, units, price)
    :lend(lender, borrower, dollars) => if lender != borrower {
      @owe(borrower, lender, dollars)
      @post(lender, "cash", -dollars)
      @post(borrower, "cash", dollars)
    }
    :charge(provider, customer, dollars) => if provider != customer {
      @owe(customer, provider, dollars)
      @post(provider, "other income", -dollars, dealing(:service, customer))
      @post(customer, "overheads", dollars, dealing(:service, provider))
      @earn(provider, dollars)
      @earn(customer, -dollars)
    }
    :pay_dividend(firm, dollars) => @pay_dividend(firm, dollars)
    :new_period => @close_period()
  }
}

fn World.choose_lot(self, pick: Pick) -> Int? {
  stocked = List.filled_by(@lots.size, at => at).filter(at => @lots[at].units > 0).reversed()
  if stocked.is_empty() { none } else { stocked[pick % stocked.size] }
}

// Takes up to `wanted` units out of a lot, and out of its holder's stock.
fn World.withdraw(edit self, at: Int, wanted: Int) -> Lot {
  taken = Lot { ..@lots[at], units: min(wanted, @lots[at].units) }
  @lots[at].units -= taken.units
  @post(taken.holder, "stock", -taken.units * taken.book_cost)
  @post(taken.holder, "cost of sales", taken.units * taken.book_cost)
  taken
}

fn World.ship(edit self, pick: Pick, buyer: Firm, wanted: Int, price: Int, booked: Int) {
  at = @choose_lot(pick) else return
  seller = @lots[at].holder
  if seller == buyer { return }
  lot = @withdraw(at, wanted)
  value = lot.units * booked
  @invoice(seller, buyer, lot.units * price, value)
  @post(buyer, "cost of sales", -value)
  @post(buyer, "stock", value)

  margins = lot.margins + [(seller, price - lot.book_cost)]
  first_cost = lot.first_cost + booked - price
  @lots.push(Lot {
    ..lot,
    holder: buyer,
    first_cost,
    book_cost: booked,
    margins,
    sale: @sales.size,
  })

  @sales.push(Sale {
    id: "{@sales.size}",
    seller: seller.name,
    buyer: buyer.name,
    units: lot.units,
    price: local(seller, lot.units * price),
    cost: local(seller, lot.units * lot.book_cost),
    booked_by_buyer: if booked == price { none } else { local(buyer, value) },
    source: lot.sale.map(source => "{source}"),
    stock_account: "stock",
    cost_account: "cost of sales",
  })
}

fn World.sell(edit self, pick: Pick, wanted: Int, price: Int) {
  at = @choose_lot(pick) else return
  lot = @withdraw(at, wanted)
  @post(lot.holder, "cash", lot.units * price)
  @post(lot.holder, "sales", -lot.units * price)
  if lot.sale is some(sale) { @sales[sale].units_gone += lot.units }

  @post_single("cash", "sales", lot.units * price)
  @post_single("cost of sales", "stock", lot.units * lot.first_cost)
  for (firm, margin) in lot.margins + [(lot.holder, price - lot.book_cost)] {
    @earn(firm, lot.units * margin)
  }
}

fn World.pay_dividend(edit self, firm: Firm, per_tenth: Int) {
  var to_outsiders = per_tenth * 10
  @post(firm, "cash", -to_outsiders)
  @brought_in.get_or_insert(firm, 0) -= to_outsiders
  for (owner, owned, tenths) in copy @stakes {
    if owned != firm { continue }
    dollars = per_tenth * tenths
    to_outsiders -= dollars
    @post(firm, "dividends paid", dollars, dealing(:dividend, owner))
    @post(owner, "other income", -dollars, dealing(:dividend, firm))
    @post(owner, "cash", dollars)
    @brought_in.get_or_insert(owner, 0) += dollars
  }

  @post(firm, "dividends paid", to_outsiders)
  @single.get_or_insert("cash", 0) -= to_outsiders
}

fn World.close_period(edit self) {
  for post, dollars in replace(edit @ledgers, Map()) {
    is_closed = profit_accounts.has(post.account) or post.account == "dividends paid"
    if is_closed {
      @post(post.firm, "retained", dollars)
    } else {
      @post(post.firm, post.account, dollars, post.dealing)
    }
  }

  for account in profit_accounts { @single[account] = 0 }
  @earned = Map()
  @disputes.retain((deal, _) => deal.kind == :debt)
  for edit sale in @sales {
    seller = Firm.from_name(sale.seller) else panic("it's one of the four")
    sale.earlier = Earlier { units_gone: sale.units_gone, rate: Rate(seller.worth) }
  }
}

fn local(firm: Firm, dollars: Int) -> Money { Money.units(dollars * 100 / firm.worth) }

fn World.group(self) -> Group {
  companies = Firm.all.map(firm => Company {
    name: firm.name,
    currency: firm.currency,
    balances: @ledgers.filter((post, _) => post.firm == firm).map((post, dollars) => {
      is_historical = ["capital", "retained", "dividends paid", "investments"].has(post.account)
        or post.dealing?.kind == :dividend
      rate: Rate? = if is_historical { Rate(firm.worth) } else { none }
      Balance { account: post.account, amount: local(firm, dollars), rate, dealing: post.dealing }
    }),
  })

  holdings = @stakes.map(((owner, firm, tenths)) => Holding {
    owner: owner.name,
    company: firm.name,
    percent: Percent(tenths * 10),
    equity_at_purchase: local(firm, capital),
    rate: Rate(firm.worth),
  })

  rates = [ExchangeRate { currency: "GBP", closing: 2, average: 2 }]
  Group {
    parent: "parent",
    currency: "USD",
    accounts: chart,
    rates,
    companies,
    holdings,
    sales: @sales,
  }
}

// Outsiders have whatever part of each company the parent doesn't, by any route.
fn outsiders_part(stakes: Stakes, by_firm: Map<Firm, Int>) -> Money {
  third = stakes.first * stakes.third_by_first + stakes.second * stakes.third_by_second
  Money.units(
    by_firm
      .map(
        (firm, dollars) => dollars * match firm {
          :parent => 0
          :first => 100 - stakes.first * 10
          :second => 100 - stakes.second * 10
          :third => 100 - third
        }
      )
      .sum()
  )
}

test "the consolidated figures are those of one business" (stakes: Stakes, events: List<Event>) {
  // Starting with goods that have already changed hands twice lets a short history reach a chain.
  start: List<Event> = [:buy(:second, 9, 10), :ship(0, :third, 8, 13), :ship(0, :parent, 5, 20)]
  var world = World(stakes)
  for event in start + events { world.apply(event) }
  report = consolidate(world.group())

  for account in chart.filter(account => account.kind != :equity) {
    expect figure(report, account.code) == Money(world.single.get(account.code) else 0)
  }

  expect figure(report, "capital") == Money(-capital)
  expect Map.of(report.differences, each => (each.deal, each.amount))
    == world.disputes.filter((_, amount) => amount != 0)
  expect group_figure(report, :goodwill) == 0 and group_figure(report, :translation_reserve) == 0
  expect report.profit == Money(world.earned.values().sum())
  expect report.profit - report.parent_profit == outsiders_part(stakes, world.earned)
  expect group_figure(report, :outside_profit) == outsiders_part(stakes, world.earned)
  expect report.outside.sum(share => share.equity) == outsiders_part(stakes, world.brought_in)
  expect group_figure(report, :outside_equity) == -outsiders_part(stakes, world.brought_in)
}
