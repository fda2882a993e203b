// Combines the books of a group of companies into the figures of one business.

must only panic explicitly

import ./core/books {
  Booked, Translated, as_ledger, booked_by, books_entry, is_books_of, ledger_of, translate,
}
import ./core/comparison {
  Difference, are_as_booked, are_explanations_of, compare_deals, is_accurate, unmatched_in,
  unmatched_of,
}
import ./core/cover { check_purchases, have_cover }
import ./core/dealings {
  Deal, Record, are_records_of, canceled_to, dealt_in, eliminations, goods_sold, is_for_differences,
  records_in, sides_of,
}
import ./core/directory { Directory }
import ./core/explanations {
  Explanation, earns_nothing, explained_of, explaining_entries, put_into,
}
import ./core/final_result { FinalResult, checked_unit }
import ./core/findings { booked_gap, differs_at_any_rate, finding_on, no_rate_hides_a_dispute }
import ./core/goods { TracedSale, are_traces_of, trace_goods }
import ./core/group { Company, Group, Kind, Pair }
import ./core/journal {
  Entry, Figure, Heading, come_before_explaining, figures_of, has_each_account_once,
  outside_owners_start_with_nothing, posted_by,
}
import ./core/money { Money, Percent, Rate, minus, negated, total }
import ./core/multiples { is_rounding, nearest_multiple }
import ./core/owners { OutsideShare, Schedule, share_out, shared_to, shares_add_up }
import ./core/purchase { invested_in, purchases, takes_cost }
import ./core/refusal { Refusal }
import ./core/sales { check_prices, goods_listed, is_resold_at_full_cost }
import ./core/stock { are_deferrals_of, deferrals, is_deferred }
import ./core/structure { Subsidiary, subsidiaries }
import ./core/transit { item_effects }

pub data Report {
  // The consolidated trial balance.
  figures: List<Figure>,
  // Each company's trial balance, in the group's currency.
  books: List<Entry>,
  // Every entry that was made on top of the books.
  adjustments: List<Entry>,
  // The deals that the two companies' books disagree about.
  differences: List<Difference>,
  // What else lies between the two companies' figures for a deal.
  explanations: List<Explanation>,
  // There's one for each company that has outside owners.
  outside: List<OutsideShare>,
  // The whole group's profit, and the part that belongs to the parent's owners. A loss is negative.
  profit: Money,
  parent_profit: Money,
  // The same figures, shares and profits in multiples of the group's rounding unit, if it has one.
  rounded: FinalResult?,
}

spec fn Report.exact(self) -> FinalResult {
  FinalResult {
    figures: @figures,
    outside: @outside,
    profit: @profit,
    parent_profit: @parent_profit,
  }
}

spec fn with_outsiders(heading: Heading, ledger: [Booked]) -> Money {
  ledger.sum(line => if line.source.dealing is none { line.under(heading) } else { 0 })
}

spec fn total_of(kind: Kind, figures: [Figure]) -> Money {
  figures.sum(figure => if figure.kind == kind { figure.amount } else { 0 })
}

export fn consolidate(group: Group) -> Report fails Refusal {
  // The result balances. Each entry does too, since its type says so.
  claim if succeeds { result.figures.sum(figure => figure.amount) == 0 }

  // No figure has anything in it but the lines that are shown.
  claim if succeeds {
    every figure in result.figures {
      figure.amount == posted_by(result.books + result.adjustments, figure.heading)
    }
  }

  claim if succeeds { has_each_account_once(result.figures, group.accounts, group) }

  // The books are the caller's balances, each at its own rate.
  claim if succeeds { are_books_of(result.books, group.companies, group) }

  // A deal of any kind is listed just when it's disputed, with what each company's books say and
  // what stays unmatched.
  claim if succeeds {
    every deal: Deal {
      result.differences.any(listed => listed.deal == deal) == finding_on(deal, group).is_disputed
    }
  }

  claim if succeeds {
    every listed in result.differences { is_accurate(listed, group) }
  }

  // No exchange rate hides a gap in the invoice's currency, or a deal that just one company has.
  claim if succeeds {
    every deal: Deal {
      if differs_at_any_rate(deal, group) { result.differences.any(listed => listed.deal == deal) }
    }
  } by {
    no_rate_hides_a_dispute(group)
  }

  claim if succeeds { are_explanations_of(result.explanations, group) }

  // What's explained and what's unmatched add up to the gap between the two companies' books.
  spec ledger = ledger_of(group)
  claim if succeeds {
    every deal: Deal {
      explained_of(deal, result.explanations) + unmatched_of(deal, result.differences)
        == booked_gap(deal, sides_of(deal, ledger))
    }
  }

  // Explaining a difference changes no company's income less its expenses.
  claim if succeeds {
    every entry in result.adjustments {
      if entry.purpose is :exchange | :in_transit { earns_nothing(entry, group) }
    }
  }

  claim if succeeds {
    every figure in result.figures {
      if figure.heading == :group(:exchange_differences) {
        figure.amount == put_into(figure.heading, result.explanations)
      }
    }
  }

  // No later step absorbs a difference: the unmatched figures are the totals of those listed.
  claim if succeeds {
    every figure in result.figures {
      if is_for_differences(figure.heading) {
        figure.amount == unmatched_in(figure.heading, result.differences)
      }
    }
  }

  // Nor does the profit absorb a disputed debt or dividend. Of the group's own accounts, it only
  // has the two for trade.
  claim if succeeds {
    every figure in result.figures {
      if figure.heading is :group(account) {
        (figure.kind is :income | :expense) == (account is :unmatched_trade | :exchange_differences)
      }
    }
  }

  // Each sale's profit on the units that are still in the group is taken out of profit, and out of
  // the stock accounts that hold those units.
  claim if succeeds {
    every sale in group.sales { is_deferred(sale, result.adjustments, group) }
  }

  // None is taken out twice, on either day, by a resale that leaves it out of its own cost.
  claim if succeeds {
    every sale in group.sales { is_resold_at_full_cost(sale, group.sales, group) }
  }

  // No sale escapes by being left off the list, if its seller has marked it.
  claim if succeeds {
    every pair: Pair { goods_listed(pair, group.sales) == goods_sold(pair, ledger) }
  }

  // If only its buyer has marked it, the figures as they're booked have the cover that it needs.
  claim if succeeds {
    any differences: List<Difference> {
      are_as_booked(differences, group) and have_cover(differences, group)
    }
  }

  // Dealings within the group leave nothing in any asset, liability, income or expense. Each has
  // just the balances with outsiders, the items in transit, and the adjustments for profit in
  // stock.
  claim if succeeds {
    any deferred: List<Entry> {
      are_deferrals_of(deferred, group) and every figure in result.figures {
        if figure.heading is :account(_) and figure.kind != :equity {
          figure.amount
            == with_outsiders(figure.heading, ledger)
              + put_into(figure.heading, result.explanations)
              + posted_by(deferred, figure.heading)
        }
      }
    }
  }

  // The profit is the income less the expenses, and all of it goes to the parent's or outside
  // owners.
  claim if succeeds {
    result.profit == -(total_of(:income, result.figures) + total_of(:expense, result.figures))
  }

  claim if succeeds {
    result.parent_profit + result.outside.sum(share => share.profit) == result.profit
  }

  // The outside owners' two figures are the totals of the shares that are listed.
  claim if succeeds {
    every figure in result.figures {
      if figure.heading.is_for_outside_owners() {
        figure.amount == shared_to(figure.heading, result.outside)
      }
    }
  }

  // Each company's outside owners get their percentage of its profit, through any number of tiers.
  claim if succeeds {
    any schedule: Schedule {
      schedule.explains(result.outside, result.books + result.adjustments, group)
    }
  }

  // There's a rounded result just when there's a unit, and it adds up as the exact one does.
  claim if succeeds {
    if result.rounded is some(final) {
      group.rounding_unit > 0 and final.adds_up(amount => amount)
    } else {
      group.rounding_unit == 0
    }
  }

  // Each rounded amount is a multiple of the unit, and less than a unit from its exact amount.
  claim if succeeds and result.rounded is some(final) {
    final.mirrors(
      result.exact(),
      (amount, exact) => is_rounding(amount, exact, group.rounding_unit),
    )
  }

  // The profit is its nearest multiple. So is every other amount, unless those wouldn't add up.
  claim if succeeds and result.rounded is some(final) {
    unit = group.rounding_unit
    final.profit == nearest_multiple(result.profit, unit)
      and if result.exact().adds_up(exact => nearest_multiple(exact, unit)) {
        final.mirrors(result.exact(), (amount, exact) => amount == nearest_multiple(exact, unit))
      }
  }

  rounding_unit = checked_unit(group.rounding_unit)
  directory = Directory(group)
  (books, balances) = translate_all(group.companies, directory)
  records = records_in(balances)
  owned = subsidiaries(group, directory)
  traces = trace_goods(group.sales, directory)
  var adjustments = cancellations(group, owned, balances, records, traces.sales, directory)
  check_prices(group.sales, records)

  effects = item_effects(group, traces, directory)
  compared = compare_deals(records, effects, directory)
  adjustments += explaining_entries(compared.explanations, directory.group)

  var entries = books + adjustments
  proof outside_owners_start_with_nothing(entries)
  sharing = share_out(owned, entries, directory)
  entries += sharing.entries
  adjustments += sharing.entries
  prove sharing.schedule.explains(sharing.outside, books + adjustments, group)

  figures = figures_of(entries, group.accounts, directory)
  profit = profit_in(figures)

  // Cover doesn't depend on the figures. Its place only decides which refusal a caller gets:
  // figures or a profit that are too large come before it, and the parent's part and rounding after
  // it.
  check_purchases(traces.sales, records, effects, compared, directory)

  parent_profit = parents_part(profit, sharing.outside)
  proof shares_add_up(sharing.outside)
  rounded = if rounding_unit is some(unit) {
    FinalResult { figures, outside: sharing.outside, profit, parent_profit }.rounded(unit)
  } else {
    none
  }

  Report {
    figures,
    books,
    adjustments,
    differences: compared.differences,
    explanations: compared.explanations,
    outside: sharing.outside,
    profit,
    parent_profit,
    rounded,
  }
}

// These return none for text that isn't a number, or that has more places than the type keeps.
export fn read_rate(text: Str) -> Rate? { Rate.read(text) }
export fn read_percent(text: Str) -> Percent? { Percent.read(text) }

// Returns the entries that cancel deals, the profit in stock and investments. Those for
// explanations and for owners come later.
fn cancellations(
  group: Group,
  owned: [Subsidiary],
  balances: [Translated],
  records: [Record],
  traced: [TracedSale],
  directory: Directory,
) -> List<Entry> {
  proved require identical(group, directory.group) and are_records_of(records, as_ledger(balances))
  proved require are_traces_of(traced, group.sales)

  claim if succeeds { come_before_explaining(result) }
  claim if succeeds {
    every sale in group.sales { is_deferred(sale, result, group) }
  }

  claim if succeeds {
    any deferred: List<Entry> {
      are_deferrals_of(deferred, group) and every heading: Heading {
        if heading is :account(_) {
          as_ledger(balances).sum(line => line.under(heading)) + posted_by(result, heading)
            == with_outsiders(heading, as_ledger(balances)) + posted_by(deferred, heading)
        }
      }
    }
  }

  claim if succeeds {
    every heading: Heading {
      if heading is :group(_) and not takes_cost(heading) {
        as_ledger(balances).sum(line => line.under(heading)) + posted_by(result, heading)
          == canceled_to(heading, records)
      }
    }
  }

  proof each_balance_is_of_one_sort(as_ledger(balances))
  eliminations(records) + deferrals(traced, directory) + purchases(owned, balances, directory)
}

proof fn each_balance_is_of_one_sort(ledger: [Booked]) {
  claim every heading: Heading {
    ledger.sum(line => line.under(heading))
      == with_outsiders(heading, ledger) + dealt_in(heading, ledger) + invested_in(heading, ledger)
  }
}

fn translate_all(companies: [Company], directory: Directory) -> (List<Entry>, List<Translated>) {
  claim if succeeds {
    identical(as_ledger(result.1), companies.flat_map(each => booked_by(each, directory.group)))
  }

  claim if succeeds { are_books_of(result.0, companies, directory.group) }
  claim if succeeds { are_posted(result.1, result.0) }

  var books = List<Entry>(), balances = List<Translated>()
  for at, company in companies {
    invariant identical(
      as_ledger(balances),
      companies[..at].flat_map(each => booked_by(each, directory.group)),
    )
    invariant are_books_of(books, companies[..at], directory.group)
    invariant are_posted(balances, books)

    translated = translate(company, directory)
    books.push(books_entry(company.name, translated))
    balances.append(translated)
  }

  (books, balances)
}

spec fn are_posted(balances: [Translated], books: [Entry]) -> Bool {
  every heading: Heading {
    heading == :group(:translation_reserve)
      or posted_by(books, heading) == as_ledger(balances).sum(line => line.under(heading))
  }
}

spec fn are_books_of(books: [Entry], companies: [Company], group: Group) -> Bool {
  books.size == companies.size
    and every at, entry in books { is_books_of(entry, companies[at], group) }
}

fn profit_in(figures: [Figure]) -> Money {
  claim if succeeds {
    result == -(total_of(:income, figures) + total_of(:expense, figures))
  }

  negated(
    total(figures.filter(figure => figure.kind is :income | :expense), figure => figure.amount)
  )
}

fn parents_part(profit: Money, outside: [OutsideShare]) -> Money {
  claim if succeeds { result + outside.sum(share => share.profit) == profit }

  minus(profit, total(outside, share => share.profit))
}
