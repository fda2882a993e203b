// Short ways to write a group, and to read its report.

import /consolidation { Report }
import /core/group { Account, Balance, Company, Group }
import /core/money { Money }

pub const chart: List<Account> = [
  Account { code: "cash", kind: :asset },
  Account { code: "stock", kind: :asset },
  Account { code: "receivable", kind: :asset },
  Account { code: "investments", kind: :asset },
  Account { code: "payable", kind: :liability },
  Account { code: "capital", kind: :equity },
  Account { code: "retained", kind: :equity },
  Account { code: "dividends paid", kind: :equity },
  Account { code: "sales", kind: :income },
  Account { code: "other income", kind: :income },
  Account { code: "cost of sales", kind: :expense },
  Account { code: "overheads", kind: :expense },
]

pub fn balance(account: Str, amount: Money) -> Balance { Balance { account, amount } }

pub fn company(name: Str, balances: [Balance]) -> Company { Company { name, balances } }

pub fn group_of(companies: [Company]) -> Group { Group { accounts: chart, companies } }

pub fn figure(report: Report, account: Str) -> Money {
  (report.figures.first_where(each => each.account == account) else panic("no such figure")).amount
}
