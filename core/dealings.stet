// Cancels debts, trade and dividends within the group, and shows where the two companies' books
// differ.

import ./books { Translated }
import ./directory { Directory }
import ./group { Balance }
import ./journal { Entry, GroupAccount, Line, Purpose, balanced, posted_to }
import ./money { Money, minus, negated, total }

// The kinds of dealing that both companies keep a record of.
pub table DealKind | purpose: Purpose | unmatched: GroupAccount | phrase: Str {
  debt             | :debt            | :unmatched_debts        | "debt to"
  goods            | :trade           | :unmatched_trade        | "purchases of goods from"
  service          | :trade           | :unmatched_trade        | "charges from"
  dividend         | :dividend        | :unmatched_dividends    | "dividend to"
}

// The unit of matching. The payee is the company that's owed or that earns. Each direction is a
// deal of its own, so that an error in what A owes B can't offset one in what B owes A.
pub data Deal { kind: DealKind, payee: Text, payer: Text, reference: Text } where payee != payer

// What one company's books say that a deal comes to, in its own currency and in the group's.
pub data Stated { local: Money, translated: Money }

pub data Difference {
  deal: Deal,
  by_payee: Stated,
  by_payer: Stated,
  // The payee's figure less the payer's, in the group's currency.
  amount: Money,
}

// One company's record of a deal.
pub data Record { deal: Deal, balance: Translated }

// What this balance says that `payer` owes `payee`, if it's in the payee's books.
pub spec fn receivable(company: Str, balance: Balance, debt: Deal) -> Money {
  if company == debt.payee and is_debt(balance, debt.payer, debt.reference) and balance.amount > 0 {
    balance.amount
  } else {
    0
  }
}

// The same, if it's in the payer's books.
pub spec fn payable(company: Str, balance: Balance, debt: Deal) -> Money {
  if company == debt.payer and is_debt(balance, debt.payee, debt.reference) and balance.amount < 0 {
    -balance.amount
  } else {
    0
  }
}

spec fn is_debt(balance: Balance, partner: Str, reference: Str) -> Bool {
  balance.dealing is some(dealing)
    and dealing.kind == :debt
    and dealing.partner == partner
    and dealing.reference == reference
}

// The debits and credits that `company` has for a deal, in its own currency and in the group's.
pub spec fn local_sum(records: [Record], deal: Deal, company: Str) -> Money {
  records.sum(record => if record.deal == deal and record.balance.company == company {
    record.balance.source.amount
  } else {
    0
  })
}

pub spec fn translated_sum(records: [Record], deal: Deal, company: Str) -> Money {
  records.sum(record => if record.deal == deal and record.balance.company == company {
    record.balance.amount
  } else {
    0
  })
}

pub fn records_in(balances: [Translated]) -> List<Record> {
  claim every debt: Deal {
    if debt.kind == :debt {
      local_sum(result, debt, debt.payee)
          == balances.sum(each => receivable(each.company, each.source, debt))
        and -local_sum(result, debt, debt.payer)
          == balances.sum(each => payable(each.company, each.source, debt))
    }
  }

  balances.filter_map(balance => Record { deal: try deal_of(balance), balance })
}

fn deal_of(balance: Translated) -> Deal? {
  dealing = try balance.source.dealing
  kind: DealKind = match dealing.kind {
    :debt => :debt
    :goods => :goods
    :service => :service
    :dividend => :dividend
    :investment => return none  // The partner has no record of what its shares cost.
  }

  // A current account can swing either way, so a debt's sign says who is owed, and not its account.
  is_payee = if kind == :debt { balance.source.amount > 0 } else { balance.kind == :income }

  (payee, payer) = if is_payee {
    (balance.company, dealing.partner)
  } else {
    (dealing.partner, balance.company)
  }

  Deal { kind, payee, payer, reference: dealing.reference }
}

// Returns an entry for each deal, which reverses both companies' records of it.
pub fn eliminations(records: [Record]) -> List<Entry> {
  records.group_by(record => record.deal).map((deal, of_deal) => elimination(deal, of_deal))
}

fn elimination(deal: Deal, records: [Record]) -> Entry {
  // All that the two sides leave over goes to the account for differences.
  claim if succeeds {
    posted_to(:group(deal.kind.unmatched), result.lines)
      == records.sum(record => record.balance.amount)
  }

  var reversals = records.map(record => record.balance.reversal())
  if deal.kind == :dividend {
    // The money has still left the payer, and its outside owners no longer have a share in it.
    paid = stated(records, deal, deal.payer).translated
    reversals.push(Line { company: deal.payer, heading: :group(:group_reserves), amount: paid })
    reversals.push(Line {
      company: deal.payee,
      heading: :group(:group_reserves),
      amount: negated(paid),
    })
  }

  lines = balanced(reversals, deal.payee, deal.kind.unmatched)
  Entry { purpose: deal.kind.purpose, memo: memo(deal), lines }
}

fn memo(deal: Deal) -> Text {
  what = "{deal.payer}'s {deal.kind.phrase} {deal.payee}"
  if deal.reference.is_empty() { what } else { "{what} ({deal.reference})" }
}

// Whether these are the figures in `company`'s books.
pub spec fn is_stated(figures: Stated, records: [Record], deal: Deal, company: Str) -> Bool {
  sign = if (deal.kind == :debt) == (company == deal.payee) { 1 } else { -1 }
  figures.local == local_sum(records, deal, company) * sign
    and figures.translated == translated_sum(records, deal, company) * sign
}

pub spec fn is_accurate(difference: Difference, records: [Record]) -> Bool {
  Difference { deal, by_payee, by_payer, amount } = difference
  is_stated(by_payee, records, deal, deal.payee)
    and is_stated(by_payer, records, deal, deal.payer)
    and amount == by_payee.translated - by_payer.translated
}

// The two sides don't cancel in the group's currency, or in one that they both keep their books in.
pub spec fn is_disputed(deal: Deal, records: [Record], directory: Directory) -> Bool {
  Deal { payee, payer, .. } = deal
  translated_sum(records, deal, payee) + translated_sum(records, deal, payer) != 0
    or (directory.group.currency_of(payee) == directory.group.currency_of(payer)
      and local_sum(records, deal, payee) + local_sum(records, deal, payer) != 0)
}

pub fn differences(records: [Record], directory: Directory) -> List<Difference> {
  claim if succeeds {
    every deal: Deal {
      if is_disputed(deal, records, directory) { result.any(listed => listed.deal == deal) }
    }
  }

  claim if succeeds {
    every listed in result { is_accurate(listed, records) }
  }

  claim if succeeds {
    every listed in result { is_disputed(listed.deal, records, directory) }
  }

  var found = List<Difference>()
  by_deal = records.group_by(record => record.deal)
  for deal, of_deal in by_deal {
    invariant every listed in found {
      is_accurate(listed, records) and is_disputed(listed.deal, records, directory)
    }

    invariant every done: Deal {
      if by_deal.has(done) and not _rest.has(done) and is_disputed(done, records, directory) {
        found.any(listed => listed.deal == done)
      }
    }

    proof only_its_records_count(records, of_deal, deal, deal.payee)
    proof only_its_records_count(records, of_deal, deal, deal.payer)
    if compare(deal, of_deal, directory) is some(difference) { found.push(difference) }
  }

  found
}

proof fn only_its_records_count(records: [Record], of_deal: [Record], deal: Deal, company: Str) {
  require identical(of_deal, records.filter(record => record.deal == deal))

  claim local_sum(of_deal, deal, company) == local_sum(records, deal, company)
  claim translated_sum(of_deal, deal, company) == translated_sum(records, deal, company)
}

// Returns none if the two sides agree.
fn compare(deal: Deal, records: [Record], directory: Directory) -> Difference? {
  claim if succeeds {
    (result is not none) == is_disputed(deal, records, directory)
  }

  claim if succeeds and result is some(found) { found.deal == deal and is_accurate(found, records) }

  by_payee = stated(records, deal, deal.payee)
  by_payer = stated(records, deal, deal.payer)
  amount = minus(by_payee.translated, by_payer.translated)

  // A weak currency can differ by less than a cent of the group's, which is still a disagreement.
  is_comparable = directory.have_same_currency(deal.payee, deal.payer)
  if amount == 0 and not (is_comparable and by_payee.local != by_payer.local) { return none }
  Difference { deal, by_payee, by_payer, amount }
}

fn stated(records: [Record], deal: Deal, company: Str) -> Stated {
  claim if succeeds { is_stated(result, records, deal, company) }

  own = records.filter(record => record.deal == deal and record.balance.company == company)
  local = total(own, record => record.balance.source.amount)
  translated = total(own, record => record.balance.amount)
  if is_debited(deal, company) { return Stated { local, translated } }
  Stated { local: negated(local), translated: negated(translated) }
}

// A debt is a debit for the payee, and everything else is a debit for the payer.
fn is_debited(deal: Deal, company: Str) -> Bool { (deal.kind == :debt) == (company == deal.payee) }
