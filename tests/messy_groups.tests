// Makes up valid groups that have all the trouble of a real close at once: any shape of ownership,
// rates that move, odd cents, goodwill, disagreements, and goods that are sold on, credited and
// returned across periods.

import random
import /core/group {
  Balance, Company, DealingKind, Earlier, ExchangeRate, Group, Holding, Opening, Sale,
}
import /core/money { Money, Percent, Rate }
import ./helpers { at_rate, balance, chart, sale, stock_accounts, under, with_cash, with_partner }

type Maker { rng: random.Rng, group: Group }

pub fn messy_group(seed: u64) -> Group {
  var maker = Maker {
    rng: random.new(seed),
    group: Group { parent: "0", currency: "USD", accounts: chart, rates: [], companies: [] },
  }

  for currency in ["EUR", "INR"] {
    (closing, average) = (maker.rate(currency), maker.rate(currency))
    maker.group.rates.push(ExchangeRate { currency, closing, average })
  }

  for _ in 0..maker.between(2, 6) { maker.add_company() }
  for _ in 0..maker.between(0, 6) { maker.add_debt_or_charge() }
  for _ in 0..maker.between(0, 3) { maker.add_sale(is_earlier: true) }
  for _ in 0..maker.between(0, 5) { maker.add_sale(is_earlier: false) }
  for at in 0..maker.group.sales.size {
    if maker.one_in(2) { maker.add_opening(at) }
  }

  for at in 0..maker.group.sales.size { maker.raise_opening_cost(at) }

  for edit company in maker.group.companies {
    company.balances = with_cash(company.balances)
    maker.rng.shuffle(edit company.balances)
  }

  maker.rng.shuffle(edit maker.group.companies)
  maker.rng.shuffle(edit maker.group.holdings)
  maker.rng.shuffle(edit maker.group.sales)
  maker.group
}

fn Maker.between(edit self, low: Int, high: Int) -> Int { low + @rng.below(high - low + 1) }
fn Maker.one_in(edit self, count: Int) -> Bool { @between(1, count) == 1 }
fn Maker.amount(edit self) -> Money { Money.units(@between(1, 10_000_000)) }

// A rupee is worth so little that a small disagreement rounds to nothing.
fn Maker.rate(edit self, currency: Str) -> Rate {
  if currency == "USD" { return 1 }
  usual: Rate = if currency == "EUR" { 1.1 } else { 0.012 }
  Rate.units(@between(usual.units * 3 / 4, usual.units * 5 / 4))
}

// Until they're shuffled, each company's name is its position.
fn Maker.currency(self, company: Int) -> Text { @group.companies[company].currency }

fn Maker.book(edit self, company: Int, line: Balance) {
  @group.companies[company].balances.push(line)
}

fn Maker.book_at_past_rate(edit self, company: Int, line: Balance) {
  rate = @rate(@currency(company))
  @book(company, at_rate(line, rate))
}

fn Maker.any_company(edit self) -> Int { @between(0, @group.companies.size - 1) }

fn Maker.other_than(edit self, company: Int) -> Int {
  count = @group.companies.size
  (company + @between(1, count - 1)) % count
}

fn Maker.add_company(edit self) {
  company = @group.companies.size
  currency = ["USD", "EUR", "INR"][@between(0, 2)]
  @group.companies.push(Company { name: "{company}", currency, balances: [] })
  for account in chart {
    line = balance(account.code, @amount() - 50_000)
    if account.kind == :equity { @book_at_past_rate(company, line) } else { @book(company, line) }
  }

  // Any of the companies before it may hold its shares, and at least one does.
  var owners = List.filled_by(company, owner => owner), left: Percent = 100
  @rng.shuffle(edit owners)
  for owner in owners.first_items(@between(1, 3)) {
    if left == 0 { break }
    percent = if @one_in(4) { left } else { Percent.units(@between(1, left.units)) }
    left -= percent
    @add_holding(owner, company, percent)
  }
}

fn Maker.add_holding(edit self, owner: Int, company: Int, percent: Percent) {
  equity_at_purchase = @amount() - 10_000
  rate = @rate(@currency(company))
  @group.holdings.push(Holding {
    owner: "{owner}",
    company: "{company}",
    percent,
    equity_at_purchase,
    rate,
  })

  for _ in 0..@between(1, 2) {
    cost = @amount()
    @book_at_past_rate(owner, with_partner(:investment, "investments", cost, "{company}"))
  }

  if @one_in(2) {
    paid = @amount()
    received = @as_seen_by_partner(paid)
    @book_at_past_rate(company, with_partner(:dividend, "dividends paid", paid, "{owner}"))
    @book_at_past_rate(owner, with_partner(:dividend, "other income", -received, "{company}"))
  }
}

fn Maker.as_seen_by_partner(edit self, amount: Money) -> Money {
  match @between(1, 6) {
    1 => 0
    2 => amount + 0.01
    3 => @amount()
    else => amount
  }
}

fn Maker.add_deal(edit self, kind: DealingKind, payee: Int, payer: Int, amount: Money) {
  (payee_account, payer_account, sign) = match kind {
    :debt => ("receivable", "payable", 1)
    :goods => ("sales", "cost of sales", -1)
    else => ("other income", "overheads", -1)
  }

  reference = if @one_in(3) { "other" } else { "" }
  seen = @as_seen_by_partner(amount)
  @book(payee, under(reference, with_partner(kind, payee_account, amount * sign, "{payer}")))
  if seen != 0 {
    @book(payer, under(reference, with_partner(kind, payer_account, -seen * sign, "{payee}")))
  }
}

fn Maker.add_debt_or_charge(edit self) {
  kind: DealingKind = if @one_in(2) { :debt } else { :service }
  payee = @any_company()
  payer = @other_than(payee)
  amount = @amount()
  @add_deal(kind, payee, payer, amount)
}

fn Maker.add_sale(edit self, is_earlier: Bool) {
  var seller = @any_company(), units = @between(1, 30), cost = @amount(), source: Text? = none
  stocked = @group.sales.filter(each => @units_to_sell_on(each, is_earlier) > 0)
  if not stocked.is_empty() and not @one_in(3) {
    bought = stocked[@between(0, stocked.size - 1)]
    source = bought.id
    seller = position_of(bought.buyer)
    units = @between(1, @units_to_sell_on(bought, is_earlier))
    booked = bought.booked_by_buyer else bought.price
    cost = Money.units(booked.units * units / bought.units + @between(0, 2))
  }

  is_wholly_returned = is_earlier and source is none and @one_in(6)
  if is_wholly_returned { units = 0 }
  buyer = @other_than(seller)
  price = @amount()
  var made = sale("sale {@group.sales.size}", "{seller}", "{buyer}", units, price, cost)
  made.source = source
  made.stock_account = stock_accounts[@between(0, stock_accounts.size - 1)]
  if @one_in(3) { made.booked_by_buyer = @as_seen_by_partner(price) }
  made.units_gone = @between(0, units)
  if is_earlier {
    units_gone = @between(0, if @one_in(3) { units } else { made.units_gone })
    made.earlier = Earlier { units_gone, rate: @rate(@currency(seller)) }
  } else {
    @add_deal(:goods, seller, buyer, price)
  }

  @group.sales.push(made)
  if is_wholly_returned { @add_opening(@group.sales.size - 1) }
}

// Gives an earlier sale other figures for the start of the period, and books the change.
fn Maker.add_opening(edit self, at: Int) {
  net = @group.sales[at]
  earlier = net.earlier else return
  if earlier.opening is not none { return }
  source = @group.sales.first_where(each => net.source == each.id)
  most_returned = if source is some(bought) { @units_at_start_with_buyer(bought) } else { 3 }
  units = @between(max(net.units, 1), net.units + most_returned)
  opening = Opening { units, price: @amount(), cost: @amount() }
  @group.sales[at].earlier = Earlier { ..earlier, opening }

  (seller, buyer) = (position_of(net.seller), position_of(net.buyer))
  change = net.price - opening.price
  @book(seller, under("changes", with_partner(:goods, "sales", -change, net.buyer)))
  @book(buyer, under("changes", with_partner(:goods, "cost of sales", change, net.seller)))
}

// Where its source's price says what a resale's units had cost, a lower opening cost is refused.
fn Maker.raise_opening_cost(edit self, at: Int) {
  resale = @group.sales[at]
  earlier = resale.earlier else return
  source = @group.sales.first_where(each => resale.source == each.id) else return
  if source.booked_by_buyer is not none { return }
  if @currency(position_of(source.seller)) != @currency(position_of(resale.seller)) { return }

  (resold, bought) = (resale.opening(), source.opening())
  least = Money.units(bought.price.units * resold.units / bought.units)
  if resold.cost < least {
    @group.sales[at].earlier = Earlier { ..earlier, opening: Opening { ..resold, cost: least } }
  }
}

fn position_of(company: Str) -> Int { company.to_int() else panic("its name is its position") }

fn Maker.units_to_sell_on(self, bought: Sale, is_earlier: Bool) -> Int {
  at_end = @units_with_buyer(bought)
  if is_earlier { min(at_end, @units_at_start_with_buyer(bought)) } else { at_end }
}

fn Maker.units_with_buyer(self, bought: Sale) -> Int {
  resales = @group.sales.filter(each => each.source == bought.id)
  bought.units - bought.units_gone - resales.sum(each => each.units)
}

fn Maker.units_at_start_with_buyer(self, bought: Sale) -> Int {
  resales = @group.sales.filter(each => each.source == bought.id)
  units_at_start(bought) - (bought.earlier?.units_gone else 0) - resales.sum(units_at_start)
}

fn units_at_start(sold: Sale) -> Int {
  earlier = sold.earlier else return 0
  earlier.opening?.units else sold.units
}
