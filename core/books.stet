// Brings each company's trial balance into the group's books.

import ./group { Company }
import ./journal { Entry, Line }
import ./money { total }
import ./refusal { refuse }

pub fn books_entry(company: Company) -> Entry {
  excess = total(company.balances, balance => balance.amount)
  if excess != 0 {
    refuse(:unbalanced_books, "{company.name}'s balances add up to {excess}, and not to zero")
  }

  lines = company.balances.map(balance => Line {
    company: company.name,
    account: balance.account,
    amount: balance.amount,
  })

  Entry { purpose: :books, memo: "{company.name}'s books", lines }
}
