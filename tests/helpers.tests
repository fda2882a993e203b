// Short ways to write a group, and to read its report.

import /consolidation { Report, consolidate }
import /core/group { Account, Balance, Company, Dealing, DealingKind, ExchangeRate, Group, Sale }
import /core/journal { GroupAccount, Heading }
import /core/money { Money, Rate }
import /core/refusal { Reason }

pub const chart: List<Account> = [
  Account { code: "cash", kind: :asset },
  Account { code: "stock", kind: :asset },
  Account { code: "receivable", kind: :asset },
  Account { code: "investments", kind: :asset },
  Account { code: "payable", kind: :liability },
  Account { code: "capital", kind: :equity },
  Account { code: "retained", kind: :equity },
  Account { code: "dividends paid", kind: :equity },
  Account { code: "sales", kind: :income },
  Account { code: "other income", kind: :income },
  Account { code: "cost of sales", kind: :expense },
  Account { code: "overheads", kind: :expense },
]

pub fn balance(account: Str, amount: Money) -> Balance { Balance { account, amount } }

pub fn at_rate(balance: Balance, rate: Rate) -> Balance { Balance { ..balance, rate } }

pub fn with_partner(kind: DealingKind, account: Str, amount: Money, partner: Str) -> Balance {
  Balance { account, amount, dealing: Dealing { kind, partner } }
}

pub fn debt(account: Str, amount: Money, partner: Str) -> Balance {
  with_partner(:debt, account, amount, partner)
}

// Adds the cash that makes these balance.
pub fn with_cash(balances: [Balance]) -> List<Balance> {
  balances + [balance("cash", -balances.sum(each => each.amount))]
}

pub fn company(name: Str, balances: [Balance]) -> Company {
  Company { name, currency: "USD", balances }
}

pub fn in_euros(name: Str, balances: [Balance]) -> Company {
  Company { name, currency: "EUR", balances }
}

pub fn sale(id: Str, seller: Str, buyer: Str, units: Int, price: Money, cost: Money) -> Sale {
  Sale {
    id,
    seller,
    buyer,
    units,
    price,
    cost,
    stock_account: "stock",
    cost_account: "cost of sales",
  }
}

pub fn group_of(companies: [Company]) -> Group {
  rates = [ExchangeRate { currency: "EUR", closing: 1.2, average: 1.1 }]
  Group { currency: "USD", accounts: chart, rates, companies }
}

pub fn refusal_of(group: Group) -> Reason? {
  _ = consolidate(group) catch refusal { return refusal.reason }
  none
}

pub fn figure(report: Report, account: Str) -> Money { amount_under(report, :account(account)) }

pub fn group_figure(report: Report, account: GroupAccount) -> Money {
  amount_under(report, :group(account))
}

fn amount_under(report: Report, heading: Heading) -> Money {
  found = report.figures.first_where(each => each.heading == heading) else panic("no such figure")
  found.amount
}
