// Combines the books of a group of companies into the figures of one business.

must only panic explicitly

import ./core/books { Translated, books_entry, is_books_of, translate }
import ./core/dealings {
  Deal, Difference, differences, eliminations, payable, receivable, records_in,
}
import ./core/directory { Directory }
import ./core/group { Company, Group }
import ./core/journal { Entry, Figure, figures_of, posted_to }
import ./core/money { Money, Percent, Rate, minus, negated, total }
import ./core/owners { OutsideShare, share_out }
import ./core/purchase { purchases }
import ./core/refusal { Refusal }
import ./core/stock { check_purchases, deferrals }
import ./core/structure { subsidiaries }

pub data Report {
  // The consolidated trial balance.
  figures: List<Figure>,
  // Each company's trial balance, in the group's currency.
  books: List<Entry>,
  // Every entry that was made on top of the books.
  adjustments: List<Entry>,
  // The deals that the two companies' books disagree about.
  differences: List<Difference>,
  // There's one for each company that has outside owners.
  outside: List<OutsideShare>,
  // The whole group's profit, and the part that belongs to the parent's owners. A loss is negative.
  profit: Money,
  parent_profit: Money,
}

// What the payee's books say that it's owed, and what the payer's say that it owes.
spec fn owed(companies: [Company], debt: Deal) -> Money {
  companies.sum(company => company.balances.sum(balance => receivable(company.name, balance, debt)))
}

spec fn owing(companies: [Company], debt: Deal) -> Money {
  companies.sum(company => company.balances.sum(balance => payable(company.name, balance, debt)))
}

spec fn is_in_one_currency(companies: [Company], debt: Deal) -> Bool {
  any payee in companies {
    any payer in companies {
      payee.name == debt.payee and payer.name == debt.payer and payee.currency == payer.currency
    }
  }
}

export fn consolidate(group: Group) -> Report fails Refusal {
  // The result balances. Each entry does too, since its type says so.
  claim if succeeds { result.figures.sum(figure => figure.amount) == 0 }

  // No figure has anything in it but the lines that are shown.
  claim if succeeds {
    every figure in result.figures {
      figure.amount
        == (result.books + result.adjustments).sum(entry => posted_to(figure.heading, entry.lines))
    }
  }

  // The books are the caller's balances, each at its own rate.
  claim if succeeds { are_books_of(result.books, group.companies, group) }

  // If two companies' books differ about a debt, the report has what each of them says.
  claim if succeeds {
    every debt: Deal {
      if debt.kind == :debt
          and is_in_one_currency(group.companies, debt)
          and owed(group.companies, debt) != owing(group.companies, debt) {
        result.differences.any(
          listed => listed.deal == debt
            and listed.by_payee.local == owed(group.companies, debt)
            and listed.by_payer.local == owing(group.companies, debt)
        )
      }
    }
  }

  directory = Directory(group)
  (books, balances) = translate_all(group.companies, directory)
  records = records_in(balances)
  owned = subsidiaries(group, directory)
  var adjustments = eliminations(records)
    + deferrals(group.sales, records, directory)
    + purchases(owned, balances, directory)
  disputed = differences(records, directory)
  check_purchases(group.sales, disputed, directory)
  sharing = share_out(owned, books + adjustments, directory)
  adjustments += sharing.entries

  figures = figures_of(books + adjustments, group.accounts, directory)
  profit = profit_in(figures)
  Report {
    figures,
    books,
    adjustments,
    differences: disputed,
    outside: sharing.outside,
    profit,
    parent_profit: minus(profit, total(sharing.outside, share => share.profit)),
  }
}

// These return none for text that isn't a number, or that has more places than the type keeps.
export fn read_rate(text: Str) -> Rate? { Rate.read(text) }
export fn read_percent(text: Str) -> Percent? { Percent.read(text) }

fn translate_all(companies: [Company], directory: Directory) -> (List<Entry>, List<Translated>) {
  claim if succeeds { has_same_debts(result.1, companies) }
  claim if succeeds { are_books_of(result.0, companies, directory.group) }

  var books = List<Entry>(), balances = List<Translated>()
  for at, company in companies {
    invariant has_same_debts(balances, companies[..at])
    invariant are_books_of(books, companies[..at], directory.group)

    translated = translate(company, directory)
    books.push(books_entry(company.name, translated))
    balances.append(translated)
  }

  (books, balances)
}

spec fn are_books_of(books: [Entry], companies: [Company], group: Group) -> Bool {
  books.size == companies.size
    and every at, entry in books { is_books_of(entry, companies[at], group) }
}

spec fn has_same_debts(balances: [Translated], companies: [Company]) -> Bool {
  every debt: Deal {
    balances.sum(each => receivable(each.company, each.source, debt)) == owed(companies, debt)
      and balances.sum(each => payable(each.company, each.source, debt)) == owing(companies, debt)
  }
}

fn profit_in(figures: [Figure]) -> Money {
  negated(
    total(figures.filter(figure => figure.kind is :income | :expense), figure => figure.amount)
  )
}
