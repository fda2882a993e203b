// Short ways to write a group, and to read its report.

import /consolidation { Report, consolidate }
import /core/explanations { Cause }
import /core/group {
  Account, Balance, Company, CurrencyAmount, Dealing, DealingKind, Earlier, ExchangeRate, Group,
  Holding, Opening, Sale,
}
import /core/journal { GroupAccount, Heading }
import /core/money { Money, Percent, Rate }
import /core/refusal { Reason }

pub const chart: List<Account> = [
  Account { code: "cash", kind: :asset },
  Account { code: "stock", kind: :asset },
  Account { code: "materials", kind: :asset },
  Account { code: "finished goods", kind: :asset },
  Account { code: "spares", kind: :asset },
  Account { code: "receivable", kind: :asset },
  Account { code: "investments", kind: :asset },
  Account { code: "payable", kind: :liability },
  Account { code: "capital", kind: :equity },
  Account { code: "retained", kind: :equity },
  Account { code: "dividends paid", kind: :equity },
  Account { code: "sales", kind: :income },
  Account { code: "other income", kind: :income },
  Account { code: "cost of sales", kind: :expense },
  Account { code: "overheads", kind: :expense },
]

pub const stock_accounts: List<Text> = ["stock", "materials", "finished goods", "spares"]

pub fn balance(account: Str, amount: Money) -> Balance { Balance { account, amount } }

pub fn at_rate(balance: Balance, rate: Rate) -> Balance { Balance { ..balance, rate } }

pub fn with_partner(kind: DealingKind, account: Str, amount: Money, partner: Str) -> Balance {
  Balance { account, amount, dealing: Dealing { kind, partner } }
}

pub fn under(reference: Str, balance: Balance) -> Balance {
  Balance { ..balance, dealing: balance.dealing.map(dealing => Dealing { ..dealing, reference }) }
}

pub fn invoiced(amount: Money, currency: Str, balance: Balance) -> Balance {
  Balance { ..balance, invoice: CurrencyAmount { currency, amount } }
}

pub fn debt(account: Str, amount: Money, partner: Str) -> Balance {
  with_partner(:debt, account, amount, partner)
}

pub fn sold_to(buyer: Str, amount: Money, reference: Str = "") -> Balance {
  under(reference, with_partner(:goods, "sales", -amount, buyer))
}

pub fn bought_from(seller: Str, amount: Money, reference: Str = "") -> Balance {
  under(reference, with_partner(:goods, "cost of sales", amount, seller))
}

// Moves the goods that a company still holds from its cost of sales into stock.
pub fn stocked(amount: Money, account: Str = "stock") -> List<Balance> {
  [balance(account, amount), balance("cost of sales", -amount)]
}

// Adds the cash that makes these balance.
pub fn with_cash(balances: [Balance]) -> List<Balance> {
  balances + [balance("cash", -balances.sum(each => each.amount))]
}

pub fn company(name: Str, balances: [Balance]) -> Company {
  Company { name, currency: "USD", balances }
}

pub fn in_euros(name: Str, balances: [Balance]) -> Company {
  Company { name, currency: "EUR", balances }
}

pub fn sale(id: Str, seller: Str, buyer: Str, units: Int, price: Money, cost: Money) -> Sale {
  Sale {
    id,
    seller,
    buyer,
    units,
    price,
    cost,
    stock_account: "stock",
    cost_account: "cost of sales",
  }
}

// Makes it an earlier sale, with this many units gone at the start and still at the end.
pub fn last_period(sold: Sale, gone: Int = 0) -> Sale {
  Sale { ..sold, units_gone: gone, earlier: Earlier { units_gone: gone } }
}

// Makes it an earlier sale that began the period with these figures, and otherwise with its own.
pub fn opened_with(
  net: Sale,
  units: Int? = none,
  price: Money? = none,
  cost: Money? = none,
  gone: Int = 0,
) -> Sale {
  opening = Opening {
    units: units else net.units,
    price: price else net.price,
    cost: cost else net.cost,
  }

  Sale { ..net, units_gone: gone, earlier: Earlier { units_gone: gone, opening } }
}

pub fn holding(owner: Str, percent: Percent, company: Str, equity: Money = 0) -> Holding {
  Holding { owner, company, percent, equity_at_purchase: equity, rate: 1 }
}

pub fn investment(cost: Money, company: Str) -> Balance {
  at_rate(with_partner(:investment, "investments", cost, company), 1)
}

// The first company is the parent.
pub fn owned_as(holdings: [Holding], companies: [Company]) -> Group {
  rates = [ExchangeRate { currency: "EUR", closing: 1.2, average: 1.1 }]
  Group { parent: companies[0].name, currency: "USD", accounts: chart, rates, companies, holdings }
}

// The first company owns all of the others, which cost it nothing.
pub fn group_of(companies: [Company]) -> Group {
  var group = owned_as([], companies)
  for owned in companies[1..] {
    group.holdings.push(holding(group.parent, 100, owned.name))
    group.companies[0].balances.push(investment(0, owned.name))
  }

  group
}

// A holds 80% of B, which uses euros, and all of C. Cash makes each one's lines balance.
pub fn three_companies(a: [Balance] = [], b: [Balance] = [], c: [Balance] = []) -> Group {
  var group =
    group_of([company("A", with_cash(a)), in_euros("B", with_cash(b)), company("C", with_cash(c))])

  group.holdings[0].percent = 80
  group.rates.push(ExchangeRate { currency: "JPY", closing: 0.007, average: 0.007 })
  group
}

// Adds lines to a company's books, against cash.
pub fn book(edit group: Group, name: Str, lines: [Balance]) {
  edit found = group.companies.first_where(each => each.name == name) else panic("no such company")
  found.balances += with_cash(lines)
}

// A holds all of B and C, and they have these lines. The sales are listed, but nobody has marked
// them. Goods that entered the group in this period are in their first seller's cost of sales.
pub fn listing(sales: [Sale], a: [Balance] = [], b: [Balance] = [], c: [Balance] = []) -> Group {
  var group =
    group_of([company("A", with_cash(a)), company("B", with_cash(b)), company("C", with_cash(c))])
  for sold in sales.filter(each => each.earlier is none and each.source is none) {
    book(edit group, sold.seller, [balance("cost of sales", sold.cost)])
  }

  Group { ..group, sales }
}

// The same, but both companies have also marked what each sale charged in this period. A buyer has
// marked its own figure for a new sale that gives one.
pub fn trading(sales: [Sale], a: [Balance] = [], b: [Balance] = [], c: [Balance] = []) -> Group {
  var group = listing(sales, a, b, c)
  for sold in sales {
    charged = if sold.earlier is none { sold.price } else { sold.price - sold.opening().price }
    booked = if sold.earlier is none { sold.booked_by_buyer else charged } else { charged }
    book(edit group, sold.seller, [sold_to(sold.buyer, charged)])
    book(edit group, sold.buyer, [bought_from(sold.seller, booked)])
  }

  group
}

pub fn refusal_of(group: Group) -> Reason? {
  _ = consolidate(group) catch refusal { return refusal.reason }
  none
}

pub fn message_of(group: Group) -> Text? {
  _ = consolidate(group) catch refusal { return refusal.message }
  none
}

pub fn figure(report: Report, account: Str) -> Money { amount_under(report, :account(account)) }

pub fn group_figure(report: Report, account: GroupAccount) -> Money {
  amount_under(report, :group(account))
}

pub fn unmatched_by_deal(report: Report) -> List<Money> {
  report.differences.map(each => each.amount)
}

pub fn explained(report: Report) -> List<(Cause, Text, Money)> {
  report.explanations.map(each => (each.cause, each.company, each.amount))
}

fn amount_under(report: Report, heading: Heading) -> Money {
  found = report.figures.first_where(each => each.heading == heading) else panic("no such figure")
  found.amount
}
