// Plays out a history twice: in four companies' own ledgers, and in the one ledger of a business
// that takes no notice of what happens inside it. Consolidating the first has to give the second.
//
// Amounts are whole dollars and holdings are whole tenths, so that nothing needs rounding.

import /consolidation { consolidate }
import /core/dealings { Deal }
import /core/group {
  Balance, Company, Dealing, DealingKind, Earlier, ExchangeRate, Group, Holding, Opening, Sale,
}
import /core/money { Money, Percent, Rate }
import ./helpers { chart, figure, group_figure }

// Second keeps its books in a currency that's always worth two dollars.
table Firm | currency: Str | worth: Int | stock_account: Str {
  parent   | "USD"         | 1          | "finished goods"
  first    | "USD"         | 1          | "spares"
  second   | "GBP"         | 2          | "stock"
  third    | "USD"         | 1          | "materials"
}

type Tenths = Int where 1 <= it <= 10
type HalfTenths = Int where 1 <= it <= 5
type Units = Int where 1 <= it <= 9
type Dollars = Int where 0 <= it <= 99

// Across currencies, a purchase is refused if its seller charged nothing.
type SomeDollars = Int where 1 <= it <= 99
type Pick = Int where 0 <= it <= 3

// The parent holds first and second, and those two hold third.
data Stakes {
  first: Tenths,
  second: Tenths,
  third_by_first: HalfTenths,
  third_by_second: HalfTenths,
}

// A Pick chooses among the newest lots that have units left. Prices are for each unit.
type Event =
  | buy(Firm, Units, Dollars)
  | ship(Pick, Firm, Units, Dollars)
  | ship_misbooked(Pick, Firm, Units, SomeDollars, Dollars)  // The last is what the buyer books.
  | reprice(Pick, Dollars)  // A rebate or an extra charge, on one of the newest shipments.
  | send_back(Pick, Units)
  | sell(Pick, Units, Dollars)
  | refund(Pick, Units, Dollars)  // An outsider returns what it bought.
  | lend(Firm, Firm, Dollars)
  | charge(Firm, Firm, Dollars)
  | pay_dividend(Firm, Dollars)
  | new_period

// Units that one company got together.
data Lot {
  holder: Firm,
  units: Int,
  first_cost: Int,
  book_cost: Int,
  with_outsiders: Int = 0,
  shipment: Shipment? = none,
}

// How a lot came out of another, net of all credits.
data Shipment {
  from: Int,
  units: Int,
  price: Int,
  // How many have gone to outsiders, by any route.
  outside: Int = 0,
  earlier: Earlier? = none,
}

data Post { firm: Firm, account: Text, dealing: Dealing? }

data World {
  stakes: List<(Firm, Firm, Int)>,
  ledgers: Map<Post, Int> = Map(),
  lots: List<Lot> = [],
  // What each deal's payee has booked beyond its payer.
  disputes: Map<Deal, Money> = Map(),
  // The one business, and what each company has brought into it: in all, and as this period's
  // profit.
  single: Map<Text, Int> = Map(),
  brought_in: Map<Firm, Int> = Map(),
  earned: Map<Firm, Int> = Map(),
}

const capital = 1_000
const profit_accounts: List<Text> = ["sales", "other income", "cost of sales", "overheads"]

fn World.new(stakes: Stakes) -> World {
  var world = World {
    stakes: [
      (:parent, :first, stakes.first),
      (:parent, :second, stakes.second),
      (:first, :third, stakes.third_by_first),
      (:second, :third, stakes.third_by_second),
    ],
  }

  for firm in Firm.all {
    world.post(firm, "cash", capital)
    world.post(firm, "capital", -capital)
    world.single.get_or_insert("cash", 0) += capital
    world.brought_in[firm] = capital
  }

  for (owner, firm, tenths) in copy world.stakes {
    cost = capital * tenths / 10
    world.post(owner, "investments", cost, dealing(:investment, firm))
    world.post(owner, "cash", -cost)
    world.single.get_or_insert("cash", 0) -= cost
    world.brought_in.get_or_insert(owner, 0) -= cost
  }

  world
}

fn dealing(kind: DealingKind, partner: Firm) -> Dealing { Dealing { kind, partner: partner.name } }

fn World.post(edit self, firm: Firm, account: Str, dollars: Int, with_whom: Dealing? = none) {
  @ledgers.get_or_insert(Post { firm, account, dealing: with_whom }, 0) += dollars
}

// Only what involves an outsider reaches the single ledger, apart from a slip in booking goods, and
// their moves between stock accounts.
fn World.post_single(edit self, debit: Str, credit: Str, dollars: Int) {
  @single.get_or_insert(debit, 0) += dollars
  @single.get_or_insert(credit, 0) -= dollars
}

fn World.owe(edit self, debtor: Firm, creditor: Firm, dollars: Int) {
  @post(creditor, "receivable", dollars, dealing(:debt, debtor))
  @post(debtor, "payable", -dollars, dealing(:debt, creditor))
}

// Books an invoice or a credit note for goods, and the debt for it, as each company sees them.
fn World.invoice(edit self, seller: Firm, buyer: Firm, reference: Str, charged: Int, booked: Int) {
  @post(seller, "receivable", charged, dealing(:debt, buyer))
  @post(seller, "sales", -charged, Dealing { ..dealing(:goods, buyer), reference })
  @post(buyer, "cost of sales", booked, Dealing { ..dealing(:goods, seller), reference })
  @post(buyer, "payable", -booked, dealing(:debt, seller))
  debt = Deal { kind: :debt, payee: seller.name, payer: buyer.name, reference: "" }
  for deal in [debt, Deal { ..debt, kind: :goods, reference }] {
    @disputes.get_or_insert(deal, 0) += Money(charged - booked)
  }

  // The buyer's slip stays in the value of the goods. The unmatched trade offsets it in the profit.
  @post_single(buyer.stock_account, "cost of sales", booked - charged)
}

fn World.earn(edit self, firm: Firm, dollars: Int) {
  @earned.get_or_insert(firm, 0) += dollars
  @brought_in.get_or_insert(firm, 0) += dollars
}

fn World.apply(edit self, event: Event) {
  match event {
    :buy(firm, units, cost) => {
      @post(firm, firm.stock_account, units * cost)
      @post(firm, "cash", -units * cost)
      @post_single(firm.stock_account, "cash", units * cost)
      @lots.push(Lot { holder: firm, units, first_cost: cost, book_cost: cost })
    }
    :ship(pick, buyer, units, price) => @ship(pick, buyer, units, price, booked: price)
    :ship_misbooked(pick, buyer, units, price, booked) => @ship(pick, buyer, units, price, booked)
    :reprice(pick, price) => @reprice(pick, price)
    :send_back(pick, units) => @send_back(pick, units)
    :sell(pick, units, price) => @sell(pick, units, price)
    :refund(pick, units, price) => @refund(pick, units, price)
    :lend(lender, borrower, dollars) => if lender != borrower {
      @owe(borrower, lender, dollars)
      @post(lender, "cash", -dollars)
      @post(borrower, "cash", dollars)
    }
    :charge(provider, customer, dollars) => if provider != customer {
      @owe(customer, provider, dollars)
      @post(provider, "other income", -dollars, dealing(:service, customer))
      @post(customer, "overheads", dollars, dealing(:service, provider))
      @earn(provider, dollars)
      @earn(customer, -dollars)
    }
    :pay_dividend(firm, dollars) => @pay_dividend(firm, dollars)
    :new_period => @close_period()
  }
}

fn World.positions(self) -> List<Int> { List.filled_by(@lots.size, at => at) }

fn World.choose_lot(self, pick: Pick, is_wanted: fn(Lot) -> Bool) -> Int? {
  wanted = @positions().filter(at => is_wanted(@lots[at])).reversed()
  if wanted.is_empty() { none } else { wanted[pick % wanted.size] }
}

fn World.add_to_stock(edit self, firm: Firm, dollars: Int) {
  @post(firm, firm.stock_account, dollars)
  @post(firm, "cost of sales", -dollars)
}

// Takes up to `wanted` units out of a lot, and out of its holder's stock.
fn World.withdraw(edit self, at: Int, wanted: Int) -> Lot {
  taken = Lot { ..@lots[at], units: min(wanted, @lots[at].units) }
  @lots[at].units -= taken.units
  @add_to_stock(taken.holder, -taken.units * taken.book_cost)
  taken
}

fn World.ship(edit self, pick: Pick, buyer: Firm, wanted: Int, price: Int, booked: Int) {
  at = @choose_lot(pick, lot => lot.units > 0) else return
  if @lots[at].holder == buyer { return }
  Lot { holder: seller, units, first_cost, .. } = @withdraw(at, wanted)
  @invoice(seller, buyer, "invoices", units * price, units * booked)
  @add_to_stock(buyer, units * booked)
  @post_single(buyer.stock_account, seller.stock_account, units * first_cost)
  @lots.push(Lot {
    holder: buyer,
    units,
    first_cost: first_cost + booked - price,
    book_cost: booked,
    shipment: Shipment { from: at, units, price },
  })
}

fn World.reprice(edit self, pick: Pick, price: Int) {
  at = @choose_lot(pick, lot => lot.shipment is not none) else return
  lot = @lots[at]
  shipment = lot.shipment else panic("it was chosen for having one")
  (seller, change) = (@lots[shipment.from].holder, price - shipment.price)
  if lot.book_cost + change < 0 { return }
  @invoice(seller, lot.holder, "changes", shipment.units * change, shipment.units * change)
  @add_to_stock(lot.holder, lot.units * change)
  @lots[at].book_cost += change
  @lots[at].shipment = Shipment { ..shipment, price }

  // It moves the margin on units that have already left from one company to the other.
  @earn(seller, shipment.outside * change)
  @earn(lot.holder, -shipment.outside * change)
}

fn World.send_back(edit self, pick: Pick, wanted: Int) {
  at = @choose_lot(pick, lot => lot.units > 0) else return
  shipment = @lots[at].shipment else return
  Lot { holder: buyer, units, book_cost, .. } = @withdraw(at, wanted)
  Lot { holder: seller, book_cost: sellers_cost, first_cost, .. } = @lots[shipment.from]
  @invoice(seller, buyer, "returns", -units * shipment.price, -units * book_cost)
  @add_to_stock(seller, units * sellers_cost)
  @post_single(seller.stock_account, buyer.stock_account, units * first_cost)
  @lots[shipment.from].units += units
  @lots[at].shipment = Shipment { ..shipment, units: shipment.units - units }
}

fn World.sell(edit self, pick: Pick, wanted: Int, price: Int) {
  at = @choose_lot(pick, lot => lot.units > 0) else return
  @pass_to_outsider(at, wanted, price)
}

fn World.refund(edit self, pick: Pick, wanted: Int, price: Int) {
  at = @choose_lot(pick, lot => lot.with_outsiders > 0) else return
  @pass_to_outsider(at, -min(wanted, @lots[at].with_outsiders), price)
}

// A return is a sale of a negative number of units.
fn World.pass_to_outsider(edit self, at: Int, wanted: Int, price: Int) {
  lot = @withdraw(at, wanted)
  @post(lot.holder, "cash", lot.units * price)
  @post(lot.holder, "sales", -lot.units * price)
  @lots[at].with_outsiders += lot.units

  @post_single("cash", "sales", lot.units * price)
  @post_single("cost of sales", lot.holder.stock_account, lot.units * lot.first_cost)
  @earn(lot.holder, lot.units * (price - lot.book_cost))

  // Each earlier holder now earns its margin too.
  var passed_to = at
  while @lots[passed_to].shipment is some(shipment) {
    @lots[passed_to].shipment = Shipment { ..shipment, outside: shipment.outside + lot.units }
    Lot { holder, book_cost, .. } = @lots[shipment.from]
    @earn(holder, lot.units * (shipment.price - book_cost))
    passed_to = shipment.from
  }
}

fn World.pay_dividend(edit self, firm: Firm, per_tenth: Int) {
  var to_outsiders = per_tenth * 10
  @post(firm, "cash", -to_outsiders)
  @brought_in.get_or_insert(firm, 0) -= to_outsiders
  for (owner, owned, tenths) in copy @stakes {
    if owned != firm { continue }
    dollars = per_tenth * tenths
    to_outsiders -= dollars
    @post(firm, "dividends paid", dollars, dealing(:dividend, owner))
    @post(owner, "other income", -dollars, dealing(:dividend, firm))
    @post(owner, "cash", dollars)
    @brought_in.get_or_insert(owner, 0) += dollars
  }

  @post(firm, "dividends paid", to_outsiders)
  @single.get_or_insert("cash", 0) -= to_outsiders
}

fn World.close_period(edit self) {
  for post, dollars in replace(edit @ledgers, Map()) {
    is_closed = profit_accounts.has(post.account) or post.account == "dividends paid"
    if is_closed {
      @post(post.firm, "retained", dollars)
    } else {
      @post(post.firm, post.account, dollars, post.dealing)
    }
  }

  for account in profit_accounts { @single[account] = 0 }
  @earned = Map()
  @disputes.retain((deal, _) => deal.kind == :debt)
  for at in @positions() {
    sale = @sale_of(at) else continue
    seller = Firm.from_name(sale.seller) else panic("it's one of the four")
    edit shipment = @lots[at].shipment else panic("it has a sale")
    shipment.earlier = Earlier {
      units_gone: sale.units_gone,
      rate: Rate(seller.worth),
      opening: figures_of(sale),
    }
  }
}

fn local(firm: Firm, dollars: Int) -> Money { Money.units(dollars * 100 / firm.worth) }

// The sale that brought a lot to its holder, as it now stands.
fn World.sale_of(self, at: Int) -> Sale? {
  lot = @lots[at]
  Shipment { from, units, price, earlier, .. } = try lot.shipment
  source = @lots[from]
  var sale = Sale {
    id: "{at}",
    seller: source.holder.name,
    buyer: lot.holder.name,
    units,
    price: local(source.holder, units * price),
    cost: local(source.holder, units * source.book_cost),
    units_gone: lot.with_outsiders,
    earlier,
    stock_account: lot.holder.stock_account,
    cost_account: "cost of sales",
  }

  if source.shipment is not none { sale.source = "{from}" }

  // The optional figures are only given where they're needed.
  if lot.book_cost != price {
    sale.booked_by_buyer = local(lot.holder, units * lot.book_cost)
  }

  if earlier is some(given) and given.opening == figures_of(sale) {
    sale.earlier = Earlier { ..given, opening: none }
  }

  sale
}

fn figures_of(sale: Sale) -> Opening {
  Opening { units: sale.units, price: sale.price, cost: sale.cost }
}

// A sale that's wholly returned is only listed if it had units when the period began.
fn needs_listing(sale: Sale) -> Bool { (sale.earlier?.opening?.units else sale.units) > 0 }

fn World.group(self) -> Group {
  companies = Firm.all.map(firm => Company {
    name: firm.name,
    currency: firm.currency,
    balances: @ledgers.filter((post, _) => post.firm == firm).map((post, dollars) => {
      is_historical = ["capital", "retained", "dividends paid", "investments"].has(post.account)
        or post.dealing?.kind == :dividend
      rate: Rate? = if is_historical { Rate(firm.worth) } else { none }
      Balance { account: post.account, amount: local(firm, dollars), rate, dealing: post.dealing }
    }),
  })

  holdings = @stakes.map(((owner, firm, tenths)) => Holding {
    owner: owner.name,
    company: firm.name,
    percent: Percent(tenths * 10),
    equity_at_purchase: local(firm, capital),
    rate: Rate(firm.worth),
  })

  rates = [ExchangeRate { currency: "GBP", closing: 2, average: 2 }]
  Group {
    parent: "parent",
    currency: "USD",
    accounts: chart,
    rates,
    companies,
    holdings,
    sales: @positions().filter_map(at => @sale_of(at)).filter(needs_listing),
  }
}

// Outsiders have whatever part of each company the parent doesn't, by any route.
fn outsiders_part(stakes: Stakes, by_firm: Map<Firm, Int>) -> Money {
  third = stakes.first * stakes.third_by_first + stakes.second * stakes.third_by_second
  Money.units(
    by_firm
      .map(
        (firm, dollars) => dollars * match firm {
          :parent => 0
          :first => 100 - stakes.first * 10
          :second => 100 - stakes.second * 10
          :third => 100 - third
        }
      )
      .sum()
  )
}

fn expect_one_business(stakes: Stakes, events: [Event]) {
  // Starting with goods that have already changed hands twice lets a short history reach a chain.
  start: List<Event> = [:buy(:second, 9, 10), :ship(0, :third, 8, 13), :ship(0, :parent, 5, 20)]
  var world = World(stakes)
  for event in start + events { world.apply(event) }
  report = consolidate(world.group())

  for account in chart.filter(account => account.kind != :equity) {
    expect figure(report, account.code) == Money(world.single.get(account.code) else 0)
  }

  expect figure(report, "capital") == Money(-capital)
  expect Map.of(report.differences, each => (each.deal, each.amount))
    == world.disputes.filter((_, amount) => amount != 0)
  expect group_figure(report, :goodwill) == 0 and group_figure(report, :translation_reserve) == 0
  expect report.profit == Money(world.earned.values().sum())
  expect report.profit - report.parent_profit == outsiders_part(stakes, world.earned)
  expect group_figure(report, :outside_profit) == outsiders_part(stakes, world.earned)
  expect report.outside.sum(share => share.equity) == outsiders_part(stakes, world.brought_in)
  expect group_figure(report, :outside_equity) == -outsiders_part(stakes, world.brought_in)
}

test "the consolidated figures are those of one business" (stakes: Stakes, events: List<Event>) {
  expect_one_business(stakes, events)
}

test "they still are when an earlier period's sales are credited" (
  stakes: Stakes,
  before: List<Event>,
  credits: List<(Pick, Dollars, Pick, Units)>,
) {
  credited = credits.flat_map(((repriced, price, returned, units)) => {
    [Event.reprice(repriced, price), Event.send_back(returned, units)]
  })

  expect_one_business(stakes, before + [Event.new_period] + credited)
}

test "they still are when outsiders return what they bought in an earlier period" (
  stakes: Stakes,
  sold: List<(Pick, Units, Dollars)>,
  after: List<Event>,
) {
  sales = sold.map(((pick, units, price)) => Event.sell(pick, units, price))
  refunds = sold.map(((pick, units, price)) => Event.refund(pick, units, price))
  expect_one_business(stakes, sales + [Event.new_period] + refunds + after)
}
