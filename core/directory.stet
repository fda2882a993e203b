// Looks up the names that the input uses, and refuses those that are unknown or ambiguous.

import ./group { Group, Kind }
import ./rates { Rates, rates_by_currency }
import ./refusal { refuse }

pub type Directory {
  kinds: Map<Text, Kind>,
  by_company: Map<Text, Rates>,
  by_currency: Map<Text, Rates>,
  // What it was made from, so that each step's claims can speak of the caller's own input.
  pub readonly group: ProofOnly<Group>,
}
  claim every code, kind in @kinds { @group.kind_of(code) == kind }
  claim every company, rates in @by_company { are_rates_of(rates, company, @group) }
  claim every currency, rates in @by_currency { are_rates_for(rates, currency, @group) }

spec fn are_rates_for(rates: Rates, currency: Str, group: Group) -> Bool {
  rates.closing == (group.rates_for(currency)?.closing else 1)
    and rates.average == (group.rates_for(currency)?.average else 1)
}

spec fn are_rates_of(rates: Rates, company: Str, group: Group) -> Bool {
  group.currency_of(company) == rates.currency
    and rates.is_foreign == group.is_foreign(company)
    and rates.closing == group.closing_rate(company)
    and rates.average == group.average_rate(company)
}

pub fn Directory.new(group: Group) -> Directory {
  claim if succeeds { identical(result.group, group) }
  claim if succeeds {
    every company in group.companies { group.currency_of(company.name) == company.currency }
  }

  var kinds = Map<Text, Kind>()
  for at, account in group.accounts {
    invariant every done in group.accounts[..at] { kinds.has(done.code) }

    if kinds.has(account.code) { refuse(:duplicate, "account {account.code} is listed twice") }
    kinds[account.code] = account.kind
  }

  by_currency = rates_by_currency(group.currency, group.rates)
  var by_company = Map<Text, Rates>()
  for at, company in group.companies {
    invariant every done in group.companies[..at] {
      by_company.has(done.name) and group.currency_of(done.name) == done.currency
    }

    if by_company.has(company.name) { refuse(:duplicate, "company {company.name} is listed twice") }
    by_company[company.name] = by_currency.get(company.currency)
      else refuse(:missing_rate, "{company.name}'s currency, {company.currency}, has no rates")
  }

  Directory { kinds, by_company, by_currency, group: proof_only(group) }
}

pub fn Directory.kind_of(self, account: Str) -> Kind {
  claim if succeeds { @group.kind_of(account) == result }

  @kinds.get(account) else refuse(:unknown_account, "account {account} isn't in the chart")
}

pub fn Directory.check_company(self, company: Str) { _ = @rates_of(company) }

pub fn Directory.rates_of(self, company: Str) -> read Rates {
  claim if succeeds { are_rates_of(result, company, @group) }

  @by_company.get(company) else refuse(:unknown_company, "company {company} isn't in the group")
}

// `place` says where the currency was given, for a refusal.
pub fn Directory.rates_for(self, currency: Str, place: pure fn() -> Text) -> read Rates {
  claim if succeeds { are_rates_for(result, currency, @group) }

  @by_currency.get(currency)
    else refuse(:missing_rate, "{place()}: the currency \"{currency}\" has no rates")
}

pub fn Directory.have_same_currency(self, a: Str, b: Str) -> Bool {
  @rates_of(a).currency == @rates_of(b).currency
}
