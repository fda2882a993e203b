// Works out a close slowly and directly, with no entries and none of the library's code, and
// compares the library's report with it. The library shares out equity, and this counts net assets.

import /consolidation { consolidate }
import /core/comparison { Difference }
import /core/dealings { Deal, DealKind, Stated }
import /core/explanations { Cause, Explanation }
import /core/group {
  Balance, Company, CurrencyAmount, DebtId, ExchangeRate, Group, Holding, Item, Kind, Sale,
}
import /core/journal { Heading }
import /core/money { Money, Percent, Rate }
import ./explained_groups { explained_group }
import ./helpers { chart, figure, group_figure, stock_accounts }
import ./messy_groups { messy_group }

// Half a cent rounds away from zero.
fn scaled(amount: Money, times: Int, over: Int) -> Money {
  size = (i128(amount.units.abs()) * times * 2 + over) / (i128(over) * 2)
  Money.units(Int(size) * amount.units.sign())
}

fn at(amount: Money, rate: Rate?) -> Money { scaled(amount, (rate else 1).units, Rate(1).units) }

fn kind(line: Balance) -> Kind {
  (chart.first_where(account => account.code == line.account) else panic("no such account")).kind
}

fn named(group: Group, name: Str) -> read Company {
  group.companies.first_where(company => company.name == name) else panic("no such company")
}

fn rates(group: Group, company: Str) -> ExchangeRate {
  currency = named(group, company).currency
  listed = group.rates.first_where(rate => rate.currency == currency)
    else return ExchangeRate { currency, closing: 1, average: 1 }
  listed
}

// Adds up some of a company's balances, in its own currency and in the group's.
fn booked(group: Group, company: Str, is_counted: fn(Balance) -> Bool) -> Stated {
  ExchangeRate { closing, average, .. } = rates(group, company)
  lines = named(group, company).balances.filter(is_counted)
  translated = lines.sum(line => {
    usual = if kind(line) is :income | :expense { average } else { closing }
    at(line.amount, line.rate else usual)
  })

  Stated { local: lines.sum(line => line.amount), translated }
}

fn reversed(stated: Stated) -> Stated {
  Stated { local: -stated.local, translated: -stated.translated }
}

fn is_marked(line: Balance, deal: Deal, partner: Str) -> Bool {
  line.dealing is some(mark)
    and mark.kind.name == deal.kind.name
    and mark.partner == partner
    and mark.reference == deal.reference
}

// The payee has a debt as a debit, and anything else as income, which a credit note reduces.
fn is_payees(line: Balance, deal: Deal) -> Bool {
  if deal.kind == :debt { line.amount > 0 } else { kind(line) == :income }
}

fn compared(group: Group, deal: Deal) -> Difference {
  payees =
    booked(group, deal.payee, line => is_marked(line, deal, deal.payer) and is_payees(line, deal))
  payers = booked(
    group,
    deal.payer,
    line => is_marked(line, deal, deal.payee) and not is_payees(line, deal),
  )
  (by_payee, by_payer) = if deal.kind == :debt {
    (payees, reversed(payers))
  } else {
    (reversed(payees), payers)
  }

  Difference { deal, by_payee, by_payer, amount: by_payee.translated - by_payer.translated }
}

// A line or an item, as it counts toward one company's side of a deal.
data Term { company: Text, currency: Text, amount: Money, is_given: Bool = true }

fn at_deals_rate(group: Group, deal: Deal, amount: Money, currency: Str) -> Money {
  listed = group.rates.first_where(rate => rate.currency == currency)
  at(amount, if deal.kind == :debt { listed?.closing } else { listed?.average })
}

fn line_terms(group: Group, deal: Deal, company: Str) -> List<Term> {
  is_payee = company == deal.payee
  partner = if is_payee { deal.payer } else { deal.payee }
  Company { currency, balances, .. } = named(group, company)
  lines =
    balances.filter(line => is_marked(line, deal, partner) and is_payees(line, deal) == is_payee)
  lines.filter(line => line.amount != 0).map(line => {
    invoice = line.invoice else CurrencyAmount { currency, amount: line.amount }
    amount = if deal.kind == :debt {
      invoice.amount.abs()
    } else if is_payee {
      -invoice.amount
    } else {
      invoice.amount
    }

    Term { company, currency: invoice.currency, amount, is_given: line.invoice is not none }
  })
}

fn debt_deal(debt: DebtId) -> Deal {
  Deal { kind: :debt, payee: debt.payee, payer: debt.payer, reference: debt.reference }
}

fn sale_named(group: Group, id: Str) -> read Sale {
  group.sales.first_where(each => each.id == id) else panic("no such sale")
}

fn purchase(group: Group, id: Str, reference: Str) -> Deal {
  sale = sale_named(group, id)
  Deal { kind: :goods, payee: sale.seller, payer: sale.buyer, reference }
}

fn item_terms(group: Group, item: Item) -> List<(Explanation, Term)> {
  named_deals: List<(Deal, Cause, Text, Money)> = match item.contents {
    :cash(cash) => [(debt_deal(cash.debt), :cash_in_transit, cash.account, item.amount)]
    :goods_at_end(goods) => [
      (
        debt_deal(goods.debt),
        :goods_at_end,
        sale_named(group, goods.sale).stock_account,
        item.amount,
      ),
      (purchase(group, goods.sale, goods.reference), :goods_at_end, "cost of sales", item.amount),
    ]
    :goods_at_start(goods) => [
      (
        purchase(group, goods.sale, goods.reference),
        :goods_at_start,
        "cost of sales",
        -item.amount,
      ),
    ]
  }

  named_deals.map(((deal, cause, account, added)) => {
    amount = at_deals_rate(group, deal, added, item.currency)
    (
      Explanation { deal, cause, company: deal.payer, heading: :account(account), amount },
      Term { company: deal.payer, currency: item.currency, amount: added },
    )
  })
}

type Findings { differences: List<Difference> = [], explanations: List<Explanation> = [] }

fn Findings.add(edit self, group: Group, deal: Deal, items: [(Explanation, Term)]) {
  @explanations += items.map(each => each.0)
  in_transit = items.sum(each => each.0.amount)
  terms = line_terms(group, deal, deal.payee)
    + line_terms(group, deal, deal.payer)
    + items.map(each => each.1)
  if terms.is_empty() { return }

  sides = compared(group, deal)
  if terms.any(term => term.is_given) and Set.of(terms.map(term => term.currency)).size == 1 {
    @add_in_one_currency(group, sides, terms, in_transit)
  } else if not items.is_empty() {
    if sides.amount != in_transit {
      @differences.push(Difference { ..sides, amount: sides.amount - in_transit })
    }
  } else {
    differs_locally = named(group, deal.payee).currency == named(group, deal.payer).currency
      and sides.by_payee.local != sides.by_payer.local
    is_one_sided = (sides.by_payee.local == 0) != (sides.by_payer.local == 0)
    if sides.amount != 0 or differs_locally or is_one_sided { @differences.push(sides) }
  }
}

fn Findings.add_in_one_currency(
  edit self,
  group: Group,
  sides: Difference,
  terms: [Term],
  in_transit: Money,
) {
  (deal, currency) = (sides.deal, terms[0].currency)
  payees = terms.filter(term => term.company == deal.payee).sum(term => term.amount)
  payers = terms.filter(term => term.company == deal.payer).sum(term => term.amount)
  payees_change = at_deals_rate(group, deal, payees, currency) - sides.by_payee.translated
  payers_change =
    at_deals_rate(group, deal, payers, currency) - sides.by_payer.translated - in_transit
  heading: Heading =
    :group(if deal.kind == :debt { :translation_reserve } else { :exchange_differences })
  for (company, amount) in [(deal.payee, -payees_change), (deal.payer, payers_change)] {
    if amount != 0 {
      @explanations.push(Explanation { deal, cause: :exchange, company, heading, amount })
    }
  }

  if payees != payers {
    amount = sides.amount + payees_change - payers_change - in_transit
    @differences.push(Difference {
      ..sides,
      amount,
      gap: CurrencyAmount { currency, amount: payees - payers },
    })
  }
}

fn findings(group: Group) -> Findings {
  items = group.in_transit.flat_map(item => item_terms(group, item))
  var found = Findings {}
  for payee in group.companies {
    for payer in group.companies.filter(other => other.name != payee.name) {
      for deal_kind in DealKind.all {
        for reference in ["", "other", "changes"] {
          deal = Deal { kind: deal_kind, payee: payee.name, payer: payer.name, reference }
          found.add(group, deal, items.filter(each => each.0.deal == deal))
        }
      }
    }
  }

  found
}

fn disagreements(group: Group) -> List<Difference> { findings(group).differences }

// What explains a debt is a debit, and what explains trade is a credit.
fn put_into(heading: Heading, explanations: [Explanation]) -> Money {
  explanations
    .filter(each => each.heading == heading)
    .sum(each => if each.deal.kind == :debt { each.amount } else { -each.amount })
}

fn exchange_losses(group: Group, company: Str) -> Money {
  put_into(
    :group(:translation_reserve),
    findings(group).explanations.filter(each => each.company == company),
  )
}

fn unmatched(differences: [Difference], deal_kind: DealKind) -> Money {
  differences.filter(each => each.deal.kind == deal_kind).sum(each => each.amount)
}

// Whether `later`'s units passed through `sale`, or it's that sale itself.
fn came_through(group: Group, later: Sale, sale: Sale) -> Bool {
  later.id == sale.id
    or group.sales.any(source => later.source == source.id and came_through(group, source, sale))
}

fn held_back(group: Group, sale: Sale, units_gone: fn(Sale) -> Int) -> Money {
  if sale.units == 0 { return 0 }
  gone = group.sales.filter(later => came_through(group, later, sale)).sum(units_gone)
  profit = sale.price - sale.cost
  rate = sale.earlier?.rate else rates(group, sale.seller).average
  at(profit - Money.units(profit.units * gone / sale.units), rate)
}

fn held_at_end(group: Group, seller: Str) -> Money {
  sales = group.sales.filter(sale => sale.seller == seller)
  sales.sum(sale => held_back(group, sale, each => each.units_gone))
}

fn units_with_buyer(group: Group, sale: Sale) -> Int {
  resales = group.sales.filter(each => each.source == sale.id)
  sale.units - sale.units_gone - resales.sum(each => each.units)
}

// For each sale that has units in the account, their part of what's held back, in unrounded cents.
fn borne_by(group: Group, account: Str) -> List<F64> {
  group.sales.filter_map(sale => {
    chain = group.sales.filter(later => came_through(group, later, sale))
    here = chain.filter(each => each.stock_account == account)
    units = here.sum(each => units_with_buyer(group, each))
    if units == 0 { return none }
    whole = held_back(group, sale, each => each.units_gone)
    F64(whole.units * units) / F64(chain.sum(each => units_with_buyer(group, each)))
  })
}

fn as_it_began(sale: Sale) -> Sale {
  then = sale.earlier?.opening else return sale
  Sale { ..sale, units: then.units, price: then.price, cost: then.cost }
}

fn held_at_start(group: Group, seller: Str) -> Money {
  sales = group.sales.filter(sale => sale.seller == seller and sale.earlier is not none)
  sales.sum(sale => held_back(group, as_it_began(sale), each => each.earlier?.units_gone else 0))
}

fn paid_beyond_equity(group: Group, holding: Holding) -> Money {
  cost = booked(
    group,
    holding.owner,
    line => line.dealing?.kind == :investment and line.dealing?.partner == holding.company,
  )

  equity = at(holding.equity_at_purchase, holding.rate)
  cost.translated - scaled(equity, holding.percent.units, Percent(100).units)
}

fn holdings_of(group: Group, owner: Str) -> List<Holding> {
  group.holdings.filter(holding => holding.owner == owner)
}

fn goodwill(group: Group, owner: Str) -> Money {
  holdings_of(group, owner).sum(holding => {
    (then, now) = (holding.rate else 1, rates(group, holding.company).closing)
    scaled(max(paid_beyond_equity(group, holding), 0), now.units, then.units)
  })
}

fn bargains(group: Group, owner: Str) -> Money {
  holdings_of(group, owner).sum(holding => min(paid_beyond_equity(group, holding), 0))
}

fn translation_losses(group: Group, company: Str) -> Money {
  first_goodwill =
    holdings_of(group, company).sum(holding => max(paid_beyond_equity(group, holding), 0))
  first_goodwill
    - goodwill(group, company)
    - booked(group, company, _ => true).translated
    + exchange_losses(group, company)
}

fn earned(group: Group, company: Str) -> Money {
  spent = booked(
    group,
    company,
    line => kind(line) is :income | :expense and line.dealing?.kind != :dividend,
  )
  held_at_start(group, company) - held_at_end(group, company) - spent.translated
}

fn net_assets(group: Group, company: Str) -> Money {
  in_books = booked(
    group,
    company,
    line => kind(line) is :asset | :liability and line.dealing?.kind != :investment,
  )
  as_payee = disagreements(group).filter(each => each.deal.payee == company)
  in_books.translated
    + goodwill(group, company)
    - held_at_end(group, company)
    - unmatched(as_payee, :dividend)
    - exchange_losses(group, company)
}

fn by_company(group: Group, amount_of: fn(Group, Str) -> Money) -> Map<Text, Money> {
  Map.of(group.companies, company => (company.name, amount_of(group, company.name)))
}

fn in_all(group: Group, amount_of: fn(Group, Str) -> Money) -> Money {
  by_company(group, amount_of).values().sum()
}

fn fraction(percent: Percent) -> F64 { F64(percent.units) / F64(Percent(100).units) }

// A company's own amount, with its share of those of the companies that it holds, in unrounded
// cents.
fn with_shares(group: Group, company: Str, amounts: Map<Text, Money>) -> F64 {
  var cents = F64(amounts[company].units)
  for holding in holdings_of(group, company) {
    cents += fraction(holding.percent) * with_shares(group, holding.company, amounts)
  }

  cents
}

// Each time that an amount is shared, a part of it can be out by less than a cent.
fn is_near(amount: Money, cents: F64, roundings: Int) -> Bool {
  (F64(amount.units) - cents).abs() < F64(roundings)
}

test "a messy group's accounts hold only what it has with outsiders" (seed: u64) {
  group = each(messy_group(seed), explained_group(seed))
  report = consolidate(group)
  explanations = findings(group).explanations
  var out_of_stock: Money = 0
  for account in chart {
    counted = group.companies.filter(each => account.kind != :equity or each.name == group.parent)
    with_outsiders = counted.sum(company => {
      booked(
        group,
        company.name,
        line => line.account == account.code and line.dealing is none,
      ).translated
    })

    adjustment =
      figure(report, account.code) - with_outsiders - put_into(:account(account.code), explanations)
    borne = borne_by(group, account.code)
    if account.code == "cost of sales" {
      expect adjustment == in_all(group, held_at_end) - in_all(group, held_at_start)
    } else if borne.is_empty() {
      expect adjustment == 0
    } else {
      expect is_near(-adjustment, borne.sum(), borne.size)
      out_of_stock -= adjustment
    }
  }

  expect out_of_stock == in_all(group, held_at_end)
  expect group_figure(report, :goodwill) == in_all(group, goodwill)
  expect report.profit == in_all(group, earned)
}

test "a messy group's disagreements are all listed, and stay in the figures" (seed: u64) {
  group = each(messy_group(seed), explained_group(seed))
  report = consolidate(group)
  expected = disagreements(group)
  expect report.differences.size == expected.size
  for difference in expected { expect report.differences.has(difference) }
  expect group_figure(report, :unmatched_debts) == unmatched(expected, :debt)
  expect group_figure(report, :unmatched_dividends) == -unmatched(expected, :dividend)
  expect group_figure(report, :unmatched_trade)
    == -unmatched(expected, :goods) - unmatched(expected, :service)
}

test "a messy group's items and exchange differences are all listed" (seed: u64) {
  group = explained_group(seed)
  report = consolidate(group)
  expected = findings(group).explanations
  expect report.explanations.size == expected.size
  for explanation in expected { expect report.explanations.has(explanation) }
  expect group_figure(report, :exchange_differences)
    == put_into(:group(:exchange_differences), expected)
}

test "a messy group's outside owners get their part of its profits and net assets" (seed: u64) {
  group = each(messy_group(seed), explained_group(seed))
  report = consolidate(group)
  (profits, assets) = (by_company(group, earned), by_company(group, net_assets))
  roundings = group.holdings.size
  for Company { name, .. } in group.companies {
    percent =
      Percent(100) - group.holdings.filter(each => each.company == name).sum(each => each.percent)
    shares = report.outside.filter(share => share.company == name)
    expect shares.size == if name == group.parent or percent == 0 { 0 } else { 1 }
    for share in shares {
      expect share.percent == percent
      expect is_near(share.profit, fraction(percent) * with_shares(group, name, profits), roundings)

      // Equity is shared in four parts: profit, reserves, translation and bargains.
      expect is_near(
        share.equity,
        fraction(percent) * with_shares(group, name, assets),
        4 * roundings,
      )
    }
  }

  expect is_near(report.parent_profit, with_shares(group, group.parent, profits), roundings)
}

test "a messy group's reserves hold the parent's part of its translation and bargains" (seed: u64) {
  group = each(messy_group(seed), explained_group(seed))
  report = consolidate(group)
  lost = with_shares(group, group.parent, by_company(group, translation_losses))
  gained = with_shares(group, group.parent, by_company(group, bargains))
  expect is_near(group_figure(report, :translation_reserve), lost, group.holdings.size)
  expect is_near(group_figure(report, :bargain_purchases), gained, group.holdings.size)
}
