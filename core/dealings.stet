// Cancels debts, trade and dividends within the group.

part proofs/dealings

import ./books { Booked, Translated, as_ledger, booked_to, reversals_cancel }
import ./directory { Directory }
import ./group { DealingKind, Group, Pair }
import ./journal {
  Entry, GroupAccount, Heading, Line, Purpose, balanced, come_before_explaining, posted_by,
  posted_to,
}
import ./money { Money, Rate, at_rate, negated, total }
import ./rates { Rates }

// The kinds of dealing that both companies keep a record of.
pub table DealKind | mark: DealingKind | purpose: Purpose | unmatched: GroupAccount | phrase: Str {
  debt             | :debt             | :debt            | :unmatched_debts        | "debt to"
  goods            | :goods            | :trade           | :unmatched_trade        | "purchases of goods from"
  service          | :service          | :trade           | :unmatched_trade        | "charges from"
  dividend         | :dividend         | :dividend        | :unmatched_dividends    | "dividend to"
}

pub fn DealKind.rate(self, rates: Rates) -> Rate {
  if self == :debt { rates.closing } else { rates.average }
}

// What an amount of `currency` counts as in a deal of this kind, in the group's currency.
pub spec fn worth(amount: Money, currency: Str, kind: DealKind, group: Group) -> Money {
  rates = group.rates_for(currency)
  at_rate(amount, if kind == :debt { rates?.closing else 1 } else { rates?.average else 1 })
}

// The unit of matching. The payee is the company that's owed or that earns. Each direction is a
// deal of its own, so that an error in what A owes B can't offset one in what B owes A.
pub data Deal { kind: DealKind, payee: Text, payer: Text, reference: Text } where payee != payer

pub fn Deal.pair(self) -> Pair { Pair { seller: @payee, buyer: @payer } }

// What one company's books say that a deal comes to, in its own currency and in the group's.
pub data Stated { local: Money, translated: Money }

// One company's record of a deal.
pub data Record { deal: Deal, balance: Translated }
  where (balance.company == deal.payee or balance.company == deal.payer)
    and (balance.source.invoice is none or deal.kind != :dividend)

// The debits and credits that one company has for a deal, in its own currency and in the group's.
pub spec data Side { local: Money, translated: Money }
pub spec data Sides { payee: Side, payer: Side }

pub spec fn Sides.is_one_sided(self) -> Bool { (@payee.local == 0) != (@payer.local == 0) }

// What the two companies' own books say about a deal.
pub spec fn sides_of(deal: Deal, ledger: [Booked]) -> Sides {
  Sides { payee: side_of(deal, deal.payee, ledger), payer: side_of(deal, deal.payer, ledger) }
}

spec fn side_of(deal: Deal, company: Str, ledger: [Booked]) -> Side {
  Side {
    local: ledger.sum(line => if is_part_of(line, deal, company) { line.source.amount } else { 0 }),
    translated: ledger.sum(line => if is_part_of(line, deal, company) { line.amount } else { 0 }),
  }
}

spec fn is_part_of(line: Booked, deal: Deal, company: Str) -> Bool {
  is_payee = company == deal.payee
  line.company == company
    and line.source.dealing is some(mark)
    and mark.kind == deal.kind.mark
    and mark.partner == (if is_payee { deal.payer } else { deal.payee })
    and mark.reference == deal.reference
    and is_payee == if deal.kind == :debt { line.source.amount > 0 } else { line.kind == :income }
}

pub spec fn lines_of(deal: Deal, ledger: [Booked]) -> [Booked] {
  ledger.filter(line => is_part_of(line, deal, deal.payee) or is_part_of(line, deal, deal.payer))
}

pub spec fn as_lines(records: [Record]) -> [Booked] { records.map(each => each.balance.booked()) }

pub spec fn have_lines_of(records: [Record], ledger: [Booked]) -> Bool {
  every deal: Deal {
    identical(as_lines(records.filter(record => record.deal == deal)), lines_of(deal, ledger))
  }
}

// A deal's sides, from the records that were picked out of those books.
pub spec fn sides_in(deal: Deal, records: [Record]) -> Sides {
  Sides { payee: side_in(deal, deal.payee, records), payer: side_in(deal, deal.payer, records) }
}

spec fn side_in(deal: Deal, company: Str, records: [Record]) -> Side {
  Side {
    local: records.sum(each => if each.is_for(deal, company) {
      each.balance.source.amount
    } else {
      0
    }),
    translated: records.sum(each => if each.is_for(deal, company) {
      each.balance.amount
    } else {
      0
    }),
  }
}

pub spec fn Record.is_for(self, deal: Deal, company: Str) -> Bool {
  @deal == deal and @balance.company == company
}

// What a heading holds for debts, trade and dividends within the group.
pub spec fn dealt_in(heading: Heading, ledger: [Booked]) -> Money {
  ledger.sum(line => if is_deal(line) { line.under(heading) } else { 0 })
}

spec fn is_deal(line: Booked) -> Bool {
  line.source.dealing is some(mark) and mark.kind != :investment
}

// What the seller's books show as sales of goods to the buyer, in its own currency.
pub spec fn goods_sold(pair: Pair, ledger: [Booked]) -> Money {
  -ledger.sum(line => {
    is_marked =
      line.source.dealing is some(mark) and mark.kind == :goods and mark.partner == pair.buyer
    if is_marked and line.company == pair.seller and line.kind == :income {
      line.source.amount
    } else {
      0
    }
  })
}

pub spec fn goods_recorded(pair: Pair, records: [Record]) -> Money {
  -records.sum(record => {
    Record { deal, balance } = record
    is_theirs = deal.kind == :goods and deal.payee == pair.seller and deal.payer == pair.buyer
    if is_theirs and balance.kind == :income { balance.source.amount } else { 0 }
  })
}

pub spec fn are_records_of(records: [Record], ledger: [Booked]) -> Bool {
  every heading: Heading {
    if heading is :account(_) { canceled_to(heading, records) == -dealt_in(heading, ledger) }
  }
}

// The payee has a line for the deal, whatever its amount.
pub spec fn payee_has_marked(deal: Deal, ledger: [Booked]) -> Bool {
  ledger.any(line => is_part_of(line, deal, deal.payee))
}

pub spec fn are_marks_of(records: [Record], ledger: [Booked]) -> Bool {
  every deal: Deal {
    records.any(record => record.is_for(deal, deal.payee)) == payee_has_marked(deal, ledger)
  }
}

pub fn records_in(balances: [Translated]) -> List<Record> {
  claim every pair: Pair {
    goods_recorded(pair, result) == goods_sold(pair, as_ledger(balances))
  }

  claim are_records_of(result, as_ledger(balances))
  claim every deal: Deal {
    sides_in(deal, result) == sides_of(deal, as_ledger(balances))
  }

  claim are_marks_of(result, as_ledger(balances))
  claim have_lines_of(result, as_ledger(balances))

  balances.filter_map(balance => Record { deal: try deal_of(balance), balance })
}

fn deal_of(balance: Translated) -> Deal? {
  dealing = try balance.source.dealing
  kind: DealKind = match dealing.kind {
    :debt => :debt
    :goods => :goods
    :service => :service
    :dividend => :dividend
    :investment => return none  // The partner has no record of what its shares cost.
  }

  // A current account can swing either way, so a debt's sign says who is owed, and not its account.
  is_payee = if kind == :debt { balance.source.amount > 0 } else { balance.kind == :income }

  (payee, payer) = if is_payee {
    (balance.company, dealing.partner)
  } else {
    (dealing.partner, balance.company)
  }

  Deal { kind, payee, payer, reference: dealing.reference }
}

// Each record is moved from its own account to the one for differences, where it meets the other
// side's.
pub spec fn canceled_to(heading: Heading, records: [Record]) -> Money {
  claim if heading is :group(_) and not is_for_differences(heading) { result == 0 }

  records.sum(record => record.moved_to(heading))
}

spec fn Record.moved_to(self, heading: Heading) -> Money {
  if heading == :group(@deal.kind.unmatched) {
    @balance.amount
  } else {
    -@balance.booked().under(heading)
  }
}

// Returns an entry for each deal, which reverses both companies' records of it.
pub fn eliminations(records: [Record]) -> List<Entry> {
  claim if succeeds { come_before_explaining(result) }
  claim if succeeds {
    every heading: Heading { posted_by(result, heading) == canceled_to(heading, records) }
  }

  by_deal = records.group_by(record => record.deal)
  proof deals_add_up(records, by_deal)
  by_deal.map((deal, of_deal) => elimination(deal, of_deal))
}

fn elimination(deal: Deal, records: [Record]) -> Entry {
  proved require records.all(record => record.deal == deal)

  claim if succeeds { result.purpose == deal.kind.purpose }

  // All that the two sides leave over goes to the account for differences.
  claim if succeeds {
    every heading: Heading {
      posted_to(heading, result.lines) == canceled_to(heading, records)
    }
  }

  var reversals = records.map(record => record.balance.reversal())
  proof reversals_cancel(reversals, records.map(record => record.balance))
  proof one_deal_moves_together(deal, records)
  if deal.kind == :dividend {
    // The money has still left the payer, and its outside owners no longer have a share in it.
    paid = stated(records, deal, deal.payer).translated
    reversals.push(Line { company: deal.payer, heading: :group(:group_reserves), amount: paid })
    reversals.push(Line {
      company: deal.payee,
      heading: :group(:group_reserves),
      amount: negated(paid),
    })
  }

  lines = balanced(reversals, deal.payee, deal.kind.unmatched)
  Entry { purpose: deal.kind.purpose, memo: describe_deal(deal), lines }
}

pub fn describe_deal(deal: Deal) -> Text {
  what = "{deal.payer}'s {deal.kind.phrase} {deal.payee}"
  if deal.reference.is_empty() { what } else { "{what} ({deal.reference})" }
}

// Whether these are the figures in `company`'s books.
pub spec fn is_stated(figures: Stated, side: Side, deal: Deal, company: Str) -> Bool {
  if (deal.kind == :debt) == (company == deal.payee) {
    figures.local == side.local and figures.translated == side.translated
  } else {
    figures.local == -side.local and figures.translated == -side.translated
  }
}

pub spec fn is_for_differences(heading: Heading) -> Bool {
  heading is :group(:unmatched_debts | :unmatched_trade | :unmatched_dividends)
}

pub fn is_unmatched(heading: Heading) -> Bool {
  claim result == is_for_differences(heading)

  heading is :group(account) and DealKind.all.any(kind => kind.unmatched == account)
}

pub fn stated(records: [Record], deal: Deal, company: Str) -> Stated {
  claim if succeeds {
    is_stated(result, side_in(deal, company, records), deal, company)
  }

  own = records.filter(record => record.deal == deal and record.balance.company == company)
  local = total(own, record => record.balance.source.amount)
  translated = total(own, record => record.balance.amount)
  if is_debited(deal, company) { return Stated { local, translated } }
  Stated { local: negated(local), translated: negated(translated) }
}

// What `company`'s lines for a deal come to in their invoices' currency, if they all have the same.
pub spec fn invoiced_by(company: Str, deal: Deal, lines: [Booked]) -> Money {
  sum = lines.sum(line => {
    if line.company == company { line.source.invoice?.amount else line.source.amount } else { 0 }
  })

  if (deal.kind == :debt) == (company == deal.payee) { sum } else { -sum }
}

pub fn invoiced(records: [Record], deal: Deal, company: Str) -> Money {
  claim if succeeds { result == invoiced_by(company, deal, as_lines(records)) }

  sum = total(records, record => {
    Translated { source, .. } = record.balance
    if record.balance.company == company { source.invoice?.amount else source.amount } else { 0 }
  })

  if is_debited(deal, company) { sum } else { negated(sum) }
}

// A line of 0.00, such as a debt that's been paid off, has no say in how its deal is compared.
pub fn Record.is_compared(self) -> Bool { @balance.source.amount != 0 }

pub fn Record.currency(self, directory: Directory) -> Str {
  claim if succeeds {
    (@balance.source.invoice?.currency else directory.group.currency_of(@balance.company)) == result
  }

  @balance.source.invoice?.currency else directory.rates_of(@balance.company).currency
}

// A debt is a debit for the payee, and everything else is a debit for the payer.
fn is_debited(deal: Deal, company: Str) -> Bool { (deal.kind == :debt) == (company == deal.payee) }
