// Takes out the profit on goods that were sold within the group and are still inside it.

part proofs/stock

import ./directory { Directory }
import ./goods {
  Day, TracedSale, Whereabouts, are_traces_of, are_whereabouts_of, come_to,
  resales_take_nothing_out, units_held_in, units_outside,
}
import ./group { Group, Opening, Sale }
import ./journal {
  Entry, GroupAccount, Heading, Line, come_before_explaining, posted_by, posted_to,
}
import ./money { Money, Rate, at_rate, converted, minus, negated }
import ./sales { check_terms }

spec fn unearned(profit: Money, units: Int, gone: Int) -> Money {
  opaque
  if units <= 0 { profit } else { profit - Money.units(profit.units * gone / units) }
}

// The profit on those of a sale's units that were still in the group, in the group's currency.
pub spec fn held_back(sale: Sale, group: Group, day: Day) -> Money {
  gone = units_outside(sale, group.sales, day)
  profit = unearned(sale.price - sale.cost, sale.units, gone)
  earlier = sale.earlier
    else return if day == :first { 0 } else { at_rate(profit, group.average_rate(sale.seller)) }
  rate = earlier.rate else 1
  if day == :first and earlier.opening is some(opening) {
    return at_rate(unearned(opening.price - opening.cost, opening.units, gone), rate)
  }

  if sale.units == 0 { 0 } else { at_rate(profit, rate) }
}

// Until something leaves the group, no profit counts, however often the goods change hands.
pub proof fn nothing_is_earned_inside(group: Group) {
  require group.sales.all(sale => sale.units_gone == 0 and sale.earlier is none)

  claim every sale in group.sales {
    held_back(sale, group, :last)
      == at_rate(sale.price - sale.cost, group.average_rate(sale.seller))
  }

  resales_take_nothing_out(group.sales.size, group.sales)
}

// What's held back is charged to this period's profit, apart from what was already held back when
// the period began.
spec fn charged_to(heading: Heading, sale: Sale, group: Group) -> Money {
  (at_start, at_end) = (held_back(sale, group, :first), held_back(sale, group, :last))
  if heading == :account(sale.cost_account) { return at_end - at_start }
  if heading == :group(:group_reserves) { at_start } else { 0 }
}

// It comes out of the accounts that hold the goods, by their units, and out of no other.
spec fn is_borne_by(heading: Heading, amount: Money, sale: Sale, group: Group) -> Bool {
  units = if heading is :account(code) { units_held_in(code, sale, group.sales) } else { 0 }
  all_units = sale.units - units_outside(sale, group.sales, :last)
  is_part(amount, -held_back(sale, group, :last), units, all_units)
}

// It's within a cent of those units' part of the whole, and no units have no part.
spec fn is_part(part: Money, whole: Money, units: Int, all_units: Int) -> Bool {
  opaque
  if units == 0 { return part == 0 }
  -all_units < part.units * all_units - whole.units * units < all_units
}

// While a sale's goods are all in the group, a rebate, a return or an extra charge makes no profit
// or loss: its entry takes back just what the change did to the seller's margin.
pub proof fn credits_earn_nothing_inside(sale: Sale, opening: Opening, group: Group) {
  require sale.earlier is some(earlier)
    and earlier.opening == opening
    and (earlier.rate else 1) == 1
  require every day: Day { units_outside(sale, group.sales, day) == 0 }
  require sale.units > 0 or sale.price == sale.cost

  claim held_back(sale, group, :last) - held_back(sale, group, :first)
    == (sale.price - opening.price) - (sale.cost - opening.cost)
}

spec fn is_deferral_of(entry: Entry, sale: Sale, group: Group) -> Bool {
  entry.purpose == :profit_in_stock
    and group.kind_of(sale.stock_account) == :asset
    and group.kind_of(sale.cost_account) == :expense
    and entry.lines.all(line => line.company == sale.seller)
    and every heading: Heading {
      out_of_stock = posted_to(heading, entry.lines) - charged_to(heading, sale, group)
      is_borne_by(heading, out_of_stock, sale, group)
    }
}

// There's one entry for each sale, which may have no lines.
pub spec fn are_deferrals_of(entries: [Entry], group: Group) -> Bool {
  opaque
  entries.size == group.sales.size
    and every at, entry in entries { is_deferral_of(entry, group.sales[at], group) }
}

// The sale has its entry, unless there's nothing to hold back or to release.
pub spec fn is_deferred(sale: Sale, entries: [Entry], group: Group) -> Bool {
  entries.any(entry => is_deferral_of(entry, sale, group))
    or (held_back(sale, group, :first) == 0 and held_back(sale, group, :last) == 0)
}

// Returns the part of `profit` that can't be counted yet, when `gone` of the sale's units have left
// the group. What counts is rounded toward zero, so that not even a cent counts early.
fn deferred(profit: Money, units: Int, gone: Int) -> Money {
  require 0 <= gone <= units and units > 0

  claim result == unearned(profit, units, gone)

  spec counted = profit.units - result.units
  claim if gone == 0 { result == profit }
  claim if gone == units { result == 0 }
  claim if profit >= 0 { 0 <= profit.units * gone - counted * units < units }
  claim if profit <= 0 { 0 <= counted * units - profit.units * gone < units }

  profit - Money.units(Int(i128(profit.units) * gone / units))
}

// Returns an entry for each sale that had profit in stock at the start or the end of the period.
pub fn deferrals(traced: [TracedSale], directory: Directory) -> List<Entry> {
  proved require are_traces_of(traced, directory.group.sales)

  spec group = directory.group
  spec sales = group.sales
  claim if succeeds { come_before_explaining(result) }
  claim if succeeds {
    every sale in sales { is_deferred(sale, result, group) }
  }

  claim if succeeds {
    any one_each: List<Entry> {
      are_deferrals_of(one_each, group)
        and every heading: Heading { posted_by(result, heading) == posted_by(one_each, heading) }
    }
  }

  claim if succeeds {
    every account: GroupAccount {
      account == :group_reserves or posted_by(result, :group(account)) == 0
    }
  }

  entries = traced.map(each => deferral(each.sale, each.whereabouts, directory))
  prove are_deferrals_of(entries, group)
  prove every account: GroupAccount {
    account == :group_reserves or entries.all(entry => posted_to(:group(account), entry.lines) == 0)
  }

  entries.filter(entry => not entry.lines.is_empty())
}

fn deferral(sale: Sale, goods: Whereabouts, directory: Directory) -> Entry {
  proved require are_whereabouts_of(goods, sale, directory.group.sales)

  claim if succeeds { is_deferral_of(result, sale, directory.group) }
  claim if succeeds and result.lines.is_empty() {
    held_back(sale, directory.group, :first) == 0 and held_back(sale, directory.group, :last) == 0
  }

  check_terms(sale, directory)
  rate = rate_of(sale, directory)
  opening = sale.opening()
  (opening_profit, profit) = (minus(opening.price, opening.cost), minus(sale.price, sale.cost))
  at_start = converted(deferred(opening_profit, goods.opening_units, goods.gone_at_start), rate)
  at_end: Money = if goods.units == 0 {
    0
  } else {
    converted(deferred(profit, goods.units, goods.gone_at_end), rate)
  }

  brought_forward: Money = if sale.earlier is none { 0 } else { at_start }

  // The seller made the profit, so its owners are the ones who wait for it. What was held back at
  // the start is already in its retained earnings, and not in this period's profit.
  charges = [
    Line { company: sale.seller, heading: :group(:group_reserves), amount: brought_forward },
    Line {
      company: sale.seller,
      heading: :account(sale.cost_account),
      amount: minus(at_end, brought_forward),
    },
  ]

  out_of_stock = stock_lines(sale.seller, negated(at_end), goods.held)
  prove at_end == held_back(sale, directory.group, :last)
  prove brought_forward == held_back(sale, directory.group, :first)

  spec borne = out_of_stock
  lines = nonzero_lines(charges + out_of_stock)
  prove every heading: Heading {
    posted_to(heading, lines)
      == charged_to(heading, sale, directory.group) + posted_to(heading, borne)
  }

  Entry { purpose: :profit_in_stock, memo: deferral_memo(sale, goods), lines }
}

fn nonzero_lines(take lines: List<Line>) -> List<Line> {
  claim result.sum(line => line.amount) == (old lines).sum(line => line.amount)
  claim result.all(line => (old lines).has(line))
  claim every heading: Heading { posted_to(heading, result) == posted_to(heading, old lines) }

  lines.filter(line => line.amount != 0)
}

// Divides an amount among stock accounts by their units. They're in the order of their codes, so
// that the order of the sales can't decide which gets an odd cent.
fn stock_lines(company: Str, amount: Money, held: Map<Text, Int>) -> List<Line> {
  spec all_units = held.values().sum()
  proved require come_to(all_units, held) and (all_units > 0 or amount == 0)

  claim result.sum(line => line.amount) == amount
  claim result.all(line => line.company == company and line.heading is :account(_))
  claim are_parts_of(amount, result, held)

  if held.is_empty() { return [] }
  accounts = held.entry_list().sorted_by(each => each.key[..])
  parts = amount.split_by_weights(accounts.map(each => each.value))
    else panic("each of these accounts holds some units")
  prove every at, each in accounts { is_part(parts[at], amount, each.value, all_units) }
  lines = List.filled_by(accounts.size, at => {
    Line { company, heading: :account(accounts[at].key), amount: parts[at] }
  })

  proof each_account_has_one_line(lines, accounts, held, amount)
  lines
}

fn deferral_memo(sale: Sale, goods: Whereabouts) -> Text {
  (held, units) = (goods.units - goods.gone_at_end, goods.opening_units)
  what = "{sale.seller}'s profit on sale {sale.id}, with {held} of {units} units still held"
  if units > goods.units { "{what}, and {units - goods.units} returned" } else { what }
}

// The profit comes out at the rate that it went in at.
fn rate_of(sale: Sale, directory: Directory) -> Rate {
  rates = directory.rates_of(sale.seller)
  earlier = sale.earlier else return rates.average
  rates.historical(earlier.rate, "sale {sale.id}")
}
