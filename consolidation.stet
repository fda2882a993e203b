// Combines the books of a group of companies into the figures of one business.

must only panic explicitly

import ./core/books { books_entry, translate }
import ./core/directory { Directory }
import ./core/group { Group }
import ./core/journal { Entry, Figure, figures }
import ./core/refusal { Refusal }

pub data Report {
  // The consolidated trial balance.
  figures: List<Figure>,
  // Each company's trial balance, in the group's currency.
  books: List<Entry>,
}

export fn consolidate(group: Group) -> Report fails Refusal {
  directory = Directory(group)
  books = group.companies.map(company => books_entry(company.name, translate(company, directory)))
  Report { figures: figures(books, group.accounts, directory), books }
}
