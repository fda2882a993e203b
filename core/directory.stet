// Looks up the names that the input uses, and refuses those that are unknown or ambiguous.

import ./group { Group, Kind }
import ./rates { Rates, rates_by_currency }
import ./refusal { refuse }

pub type Directory { kinds: Map<Text, Kind>, rates: Map<Text, Rates> }

pub fn Directory.new(group: Group) -> Directory {
  claim if succeeds {
    every company in group.companies { result.currency_of(company.name) == company.currency }
  }

  var kinds = Map<Text, Kind>()
  for account in group.accounts {
    if kinds.has(account.code) { refuse(:duplicate, "account {account.code} is listed twice") }
    kinds[account.code] = account.kind
  }

  by_currency = rates_by_currency(group.currency, group.rates)
  var rates = Map<Text, Rates>()
  for company in group.companies {
    if rates.has(company.name) { refuse(:duplicate, "company {company.name} is listed twice") }
    rates[company.name] = by_currency.get(company.currency)
      else refuse(:missing_rate, "{company.name}'s currency, {company.currency}, has no rates")
  }

  Directory { kinds, rates }
}

pub fn Directory.kind_of(self, account: Str) -> Kind {
  @kinds.get(account) else refuse(:unknown_account, "account {account} isn't in the chart")
}

pub fn Directory.check_company(self, company: Str) { _ = @rates_of(company) }

pub fn Directory.rates_of(self, company: Str) -> read Rates {
  @rates.get(company) else refuse(:unknown_company, "company {company} isn't in the group")
}

pub fn Directory.have_same_currency(self, a: Str, b: Str) -> Bool {
  @rates_of(a).currency == @rates_of(b).currency
}

pub spec fn Directory.currency_of(self, company: Str) -> Text? { @rates.get(company)?.currency }
