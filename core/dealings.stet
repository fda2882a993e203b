// Cancels debts, trade and dividends within the group, and shows where the two companies' books
// differ.

import ./books { Translated }
import ./directory { Directory }
import ./journal { Entry, GroupAccount, Line, Purpose, balanced }
import ./money { Money, minus, negated, total }

// The kinds of dealing that both companies keep a record of.
pub table DealKind | purpose: Purpose | unmatched: GroupAccount | phrase: Str {
  debt             | :debt            | :unmatched_debts        | "debt to"
  goods            | :trade           | :unmatched_trade        | "purchases of goods from"
  service          | :trade           | :unmatched_trade        | "charges from"
  dividend         | :dividend        | :unmatched_dividends    | "dividend to"
}

// The unit of matching. The payee is the company that's owed or that earns. Each direction is a
// deal of its own, so that an error in what A owes B can't offset one in what B owes A.
pub data Deal { kind: DealKind, payee: Text, payer: Text, reference: Text }

// What one company's books say that a deal comes to, in its own currency and in the group's.
pub data Stated { local: Money, translated: Money }

pub data Difference {
  deal: Deal,
  by_payee: Stated,
  by_payer: Stated,
  // The payee's figure less the payer's, in the group's currency.
  amount: Money,
}

// One company's record of a deal.
pub data Record { deal: Deal, balance: Translated }

pub fn records_in(balances: [Translated]) -> List<Record> {
  balances.filter_map(balance => Record { deal: try deal_of(balance), balance })
}

fn deal_of(balance: Translated) -> Deal? {
  dealing = try balance.source.dealing
  kind: DealKind = match dealing.kind {
    :debt => :debt
    :goods => :goods
    :service => :service
    :dividend => :dividend
    :investment => return none  // The partner has no record of what its shares cost.
  }

  // A current account can swing either way, so a debt's sign says who is owed, and not its account.
  is_payee = if kind == :debt { balance.source.amount > 0 } else { balance.kind == :income }

  (payee, payer) = if is_payee {
    (balance.company, dealing.partner)
  } else {
    (dealing.partner, balance.company)
  }

  Deal { kind, payee, payer, reference: dealing.reference }
}

// Returns an entry for each deal, which reverses both companies' records of it.
pub fn eliminations(records: [Record]) -> List<Entry> {
  records.group_by(record => record.deal).map((deal, of_deal) => elimination(deal, of_deal))
}

fn elimination(deal: Deal, records: [Record]) -> Entry {
  var reversals = records.map(record => record.balance.reversal())
  if deal.kind == :dividend {
    // The money has still left the payer, and its outside owners no longer have a share in it.
    paid = stated(records, deal, deal.payer).translated
    reversals.push(Line { company: deal.payer, heading: :group(:group_reserves), amount: paid })
    reversals.push(Line {
      company: deal.payee,
      heading: :group(:group_reserves),
      amount: negated(paid),
    })
  }

  lines = balanced(reversals, deal.payee, deal.kind.unmatched)
  Entry { purpose: deal.kind.purpose, memo: memo(deal), lines }
}

fn memo(deal: Deal) -> Text {
  what = "{deal.payer}'s {deal.kind.phrase} {deal.payee}"
  if deal.reference.is_empty() { what } else { "{what} ({deal.reference})" }
}

pub fn differences(records: [Record], directory: Directory) -> List<Difference> {
  var found = List<Difference>()
  for deal, of_deal in records.group_by(record => record.deal) {
    by_payee = stated(of_deal, deal, deal.payee)
    by_payer = stated(of_deal, deal, deal.payer)
    amount = minus(by_payee.translated, by_payer.translated)

    // A weak currency can differ by less than a cent of the group's, which is still a disagreement.
    is_comparable = directory.have_same_currency(deal.payee, deal.payer)
    if amount != 0 or (is_comparable and by_payee.local != by_payer.local) {
      found.push(Difference { deal, by_payee, by_payer, amount })
    }
  }

  found
}

fn stated(records: [Record], deal: Deal, company: Str) -> Stated {
  own = records.filter(record => record.balance.company == company)
  local = total(own, record => record.balance.source.amount)
  translated = total(own, record => record.balance.amount)
  if is_debited(deal, company) { return Stated { local, translated } }
  Stated { local: negated(local), translated: negated(translated) }
}

// A debt is a debit for the payee, and everything else is a debit for the payer.
fn is_debited(deal: Deal, company: Str) -> Bool { (deal.kind == :debt) == (company == deal.payee) }
