// Translates each company's trial balance into the group's currency.

import ./directory { Directory }
import ./group { Balance, Company, CurrencyAmount, DealingKind, Group, Kind }
import ./journal { Entry, Heading, Line, balanced, posted_to }
import ./money { Money, Rate, at_rate, converted, negated, total }
import ./rates { Rates }
import ./refusal { refuse }

// A company's balance, with its amount in the group's currency. Each is rounded by itself, so that
// reversing one later takes out exactly what it put in.
pub data Translated { company: Text, source: Balance, kind: Kind, amount: Money }
  where source.dealing?.partner != company
    and (source.invoice is none or source.dealing?.kind != :dividend)

pub fn Translated.line(self) -> Line {
  Line { company: @company, heading: :account(@source.account), amount: @amount }
}

pub spec fn booked_to(heading: Heading, balances: [Translated]) -> Money {
  balances.sum(balance => balance.booked().under(heading))
}

pub fn Translated.reversal(self) -> Line { Line { ..@line(), amount: negated(@amount) } }

pub proof fn reversals_cancel(lines: [Line], balances: [Translated]) {
  require lines.size == balances.size
  require every at, line in lines {
    line.heading == :account(balances[at].source.account) and line.amount == -balances[at].amount
  }

  claim lines.sum(line => line.amount) == -balances.sum(balance => balance.amount)
  claim every heading: Heading { posted_to(heading, lines) == -booked_to(heading, balances) }

  last = lines.size - 1
  if last >= 0 { reversals_cancel(lines[..last], balances[..last]) }
}

table suits(dealing: DealingKind, account: Kind) -> Bool {
  :investment        | :asset               => true
  :debt              | :asset or :liability => true
  :goods or :service | :income or :expense  => true
  :dividend          | :income or :equity   => true
  _                  | _                    => false
}

fn check_dealing(balance: Balance, kind: Kind, company: Str, directory: Directory) {
  dealing = balance.dealing else return
  directory.check_company(dealing.partner)
  if dealing.partner == company {
    refuse(:bad_dealing, "{company}'s account {balance.account} has a dealing with itself")
  }

  if not suits(dealing.kind, kind) {
    refuse(
      :bad_dealing,
      "{company}'s {kind} account {balance.account} can't hold a {dealing.kind} dealing",
    )
  }
}

fn check_invoice(balance: Balance, company: Company, directory: Directory) {
  invoice = balance.invoice else return
  _ = directory.rates_for(invoice.currency, () => {
    (line, reference) = (describe(balance, company.name), balance.dealing?.reference else "")
    if reference.is_empty() { line } else { "{line} ({reference})" }
  })

  if flaw_in(invoice, balance, company.currency) is some(flaw) {
    line = describe(balance, company.name)
    refuse(
      :bad_invoice,
      "{line} has an invoice amount of {invoice.amount} {invoice.currency}, but {flaw}",
    )
  }
}

fn describe(balance: Balance, company: Str) -> Text {
  "{company}'s line of {balance.amount} in account {balance.account}"
}

fn flaw_in(invoice: CurrencyAmount, balance: Balance, own_currency: Str) -> Text? {
  if balance.dealing?.kind is not some(:debt | :goods | :service) {
    return "isn't marked as a debt, goods or a service"
  }

  if invoice.amount.units.sign() != balance.amount.units.sign() { return "their signs differ" }
  if invoice.currency == own_currency and invoice.amount != balance.amount {
    return "in the company's own currency they have to be equal"
  }

  none
}

type Basis = closing | average | historical

table basis(kind: Kind, dealing: DealingKind?) -> Basis {
  // These are canceled against equity, so they have to stay at the same rate.
  _                    | some(:investment) or some(:dividend) => :historical
  :asset or :liability | _                                    => :closing
  :income or :expense  | _                                    => :average
  :equity              | _                                    => :historical
}

fn rate_for(balance: Balance, kind: Kind, rates: Rates, company: Str) -> Rate {
  usual = match basis(kind, balance.dealing?.kind) {
    :closing => rates.closing
    :average => rates.average
    :historical => return rates.historical(balance.rate, "{company}'s account {balance.account}")
  }

  // Ignoring it would give a figure other than the one that the caller expects.
  if balance.rate is not none {
    refuse(:bad_rate, "{company}'s account {balance.account} doesn't take a historical rate")
  }

  usual
}

// What one of `company`'s balances is worth in the group's currency.
pub spec fn value_of(balance: Balance, company: Str, group: Group) -> Money {
  opaque
  kind = group.kind_of(balance.account)
  rate = if kind == :equity or balance.dealing?.kind is some(:investment) | some(:dividend) {
    balance.rate else 1
  } else if kind == :asset or kind == :liability {
    group.closing_rate(company)
  } else {
    group.average_rate(company)
  }

  at_rate(balance.amount, rate)
}

// A balance as claims see it. It's worked out from the caller's input alone.
pub spec data Booked { company: Text, source: Balance, kind: Kind?, amount: Money }

// Every company's balances, in one list.
pub spec fn ledger_of(group: Group) -> [Booked] {
  group.companies.flat_map(company => booked_by(company, group))
}

pub spec fn booked_by(company: Company, group: Group) -> [Booked] {
  company.balances.map(source => Booked {
    company: company.name,
    source,
    kind: group.kind_of(source.account),
    amount: value_of(source, company.name, group),
  })
}

pub spec fn Translated.booked(self) -> Booked {
  Booked { company: @company, source: @source, kind: @kind, amount: @amount }
}

pub spec fn as_ledger(balances: [Translated]) -> [Booked] { balances.map(each => each.booked()) }

pub spec fn Booked.under(self, heading: Heading) -> Money {
  if heading == :account(@source.account) { @amount } else { 0 }
}

// The entry has a line for each of the company's balances, and any other is for the translation
// reserve.
pub spec fn is_books_of(entry: Entry, company: Company, group: Group) -> Bool {
  entry.purpose == :books
    and entry.lines.size >= company.balances.size
    and every at, line in entry.lines {
      line.company == company.name
        and if company.balances.get(at) is some(balance) {
          line.heading == :account(balance.account)
            and line.amount == value_of(balance, company.name, group)
        } else {
          line.heading == :group(:translation_reserve)
        }
    }
}

spec fn is_translation(balances: [Translated], company: Company, group: Group) -> Bool {
  balances.size == company.balances.size and every at, each in balances {
    each.company == company.name
      and identical(each.source, company.balances[at])
      and group.kind_of(each.source.account) == each.kind
      and each.amount == value_of(each.source, company.name, group)
  }
}

pub fn translate(company: Company, directory: Directory) -> List<Translated> {
  // The translation reserve would otherwise hide the error.
  claim if succeeds { company.balances.sum(balance => balance.amount) == 0 }
  claim if succeeds { is_translation(result, company, directory.group) }
  claim if succeeds {
    identical(as_ledger(result), booked_by(company, directory.group))
  }

  excess = total(company.balances, balance => balance.amount)
  if excess != 0 {
    refuse(:unbalanced_books, "{company.name}'s balances add up to {excess}, and not to zero")
  }

  rates = directory.rates_of(company.name)
  company.balances.map(balance => {
    kind = directory.kind_of(balance.account)
    check_dealing(balance, kind, company.name, directory)
    check_invoice(balance, company, directory)
    amount = converted(balance.amount, rate_for(balance, kind, rates, company.name))
    Translated { company: company.name, source: balance, kind, amount }
  })
}

// What the different rates and the rounding leave over goes to the translation reserve.
pub fn books_entry(company: Str, balances: [Translated]) -> Entry {
  claim if succeeds {
    every heading: Heading {
      heading == :group(:translation_reserve)
        or posted_to(heading, result.lines) == as_ledger(balances).sum(line => line.under(heading))
    }
  }

  lines = balanced(balances.map(balance => balance.line()), company, :translation_reserve)
  Entry { purpose: :books, memo: "{company}'s books", lines }
}
