// Looks up the names that the input uses, and refuses those that are unknown or ambiguous.

import ./group { Group, Kind }
import ./refusal { refuse }

pub type Directory { kinds: Map<Text, Kind> }

pub fn Directory.new(group: Group) -> Directory {
  var kinds = Map<Text, Kind>()
  for account in group.accounts {
    if kinds.has(account.code) { refuse(:duplicate, "account {account.code} is listed twice") }
    kinds[account.code] = account.kind
  }

  var names = Set<Text>()
  for company in group.companies {
    if names.has(company.name) { refuse(:duplicate, "company {company.name} is listed twice") }
    names.add(company.name)
  }

  Directory { kinds }
}

pub fn Directory.kind_of(self, account: Str) -> Kind {
  @kinds.get(account) else refuse(:unknown_account, "account {account} isn't in the chart")
}
