// Double entry. The final figures are nothing but the sum of the entries' lines.

import ./directory { Directory }
import ./group { Account, Group, Kind }
import ./money { Money, negated, plus, total }

// The accounts that only exist in the group's books. No company can post to one.
pub table GroupAccount | kind: Kind {
  goodwill             | :asset
  // Gains on shares that cost less than the equity that they bought.
  bargain_purchases    | :equity
  translation_reserve  | :equity
  // Retained earnings that are in no company's own books.
  group_reserves       | :equity
  // All that belongs to outside owners, including this period's profit.
  outside_equity       | :equity
  // Their part of that profit, which this takes out of the equity of the parent's owners.
  outside_profit       | :equity
  // What the two sides of a deal differ by.
  unmatched_debts      | :asset
  unmatched_trade      | :expense
  unmatched_dividends  | :asset
  // What trade was booked at, less its invoice amounts at the average rate.
  exchange_differences | :expense
}

pub type Heading = account(Text) | group(GroupAccount)

pub fn Heading.kind(self, directory: Directory) -> Kind {
  claim if succeeds { @kind_in(directory.group) == result }

  match self {
    :account(code) => directory.kind_of(code)
    :group(account) => account.kind
  }
}

pub fn Heading.is_for_outside_owners(self) -> Bool {
  self is :group(:outside_equity | :outside_profit)
}

pub spec fn Heading.kind_in(self, group: Group) -> Kind? {
  match self {
    :account(code) => group.kind_of(code)
    :group(account) => account.kind
  }
}

// An amount in the group's currency, and the company whose figures it belongs to.
pub data Line { company: Text, heading: Heading, amount: Money }

pub type Purpose =
  | books            // A company's own trial balance, translated.
  | debt             // Cancels a debt within the group.
  | trade            // Cancels sales or charges within the group.
  | dividend         // Cancels a dividend within the group.
  | profit_in_stock  // Holds back the profit on goods that haven't left the group.
  | purchase         // Cancels an investment against the equity that it bought.
  | owners           // Shares a subsidiary's equity between the group and outside owners.
  | exchange         // Puts part of a difference down to exchange rates.
  | in_transit       // Puts part of a difference down to cash or goods in transit.

pub data Entry { purpose: Purpose, memo: Text, lines: List<Line> }
  where lines.sum(line => line.amount) == 0
    and (purpose == :owners or lines.all(line => not line.heading.is_for_outside_owners()))

pub spec fn come_before_explaining(entries: [Entry]) -> Bool {
  entries.all(entry => entry.purpose is not :exchange | :in_transit | :owners)
}

pub spec fn come_before_sharing(entries: [Entry]) -> Bool {
  entries.all(entry => entry.purpose != :owners)
}

pub proof fn outside_owners_start_with_nothing(entries: [Entry]) {
  require come_before_sharing(entries)

  claim every heading: Heading {
    if heading.is_for_outside_owners() { posted_by(entries, heading) == 0 }
  }
}

// Adds the line that makes `lines` balance, if they need one.
pub fn balanced(take lines: List<Line>, company: Str, account: GroupAccount) -> List<Line> {
  claim if succeeds { result.sum(line => line.amount) == 0 }
  claim if succeeds {
    every heading: Heading {
      posted_to(heading, result)
        == posted_to(heading, old lines)
          - if heading == :group(account) { (old lines).sum(line => line.amount) } else { 0 }
    }
  }

  claim if succeeds {
    every line in result { line.heading == :group(account) or (old lines).has(line) }
  }

  amount = negated(total(lines, line => line.amount))
  if amount != 0 {
    lines.push(Line { company, heading: :group(account), amount })
  }

  lines
}

pub data Figure { heading: Heading, kind: Kind, amount: Money }

pub spec fn posted_to(heading: Heading, lines: [Line]) -> Money {
  lines.sum(line => if line.heading == heading { line.amount } else { 0 })
}

pub spec fn posted_by(entries: [Entry], heading: Heading) -> Money {
  entries.sum(entry => posted_to(heading, entry.lines))
}

pub spec fn has_each_account_once(figures: [Figure], chart: [Account], group: Group) -> Bool {
  chart.all(account => figures.any(figure => figure.heading == :account(account.code)))
    and (every account: GroupAccount { figures.any(figure => figure.heading == :group(account)) })
    and figures.all(figure => figure.heading.kind_in(group) == figure.kind)
    and are_distinct(figures)
}

pub spec fn are_distinct(figures: [Figure]) -> Bool {
  every at, figure in figures {
    every earlier in 0..at { figures[earlier].heading != figure.heading }
  }
}

// Adds the entries up, with a figure for each account in the chart, and then for each of the
// group's.
pub fn figures_of(entries: [Entry], chart: [Account], directory: Directory) -> List<Figure> {
  claim if succeeds { result.sum(figure => figure.amount) == 0 }
  claim if succeeds {
    every figure in result { figure.amount == posted_by(entries, figure.heading) }
  }

  claim if succeeds { has_each_account_once(result, chart, directory.group) }

  var totals = Map<Heading, Money>()
  for account in chart { totals[:account(account.code)] = 0 }
  for account in GroupAccount.all { totals[:group(account)] = 0 }
  for at, entry in entries {
    invariant totals.values().sum() == 0
    invariant every account in chart { totals.has(:account(account.code)) }
    invariant every account: GroupAccount { totals.has(:group(account)) }
    invariant every heading: Heading {
      (totals.get(heading) else 0) == entries[..at].sum(done => posted_to(heading, done.lines))
    }

    post(entry.lines, edit totals)
  }

  as_figures(totals, directory)
}

fn as_figures(totals: Map<Heading, Money>, directory: Directory) -> List<Figure> {
  claim if succeeds { result.sum(figure => figure.amount) == totals.values().sum() }
  claim if succeeds {
    every figure in result {
      totals.get(figure.heading) == figure.amount
        and figure.heading.kind_in(directory.group) == figure.kind
    }
  }

  claim if succeeds {
    every heading, _ in totals { result.any(figure => figure.heading == heading) }
  }

  claim if succeeds { are_distinct(result) }

  sums = totals.entry_list()
  sums.map(sum => Figure { heading: sum.key, kind: sum.key.kind(directory), amount: sum.value })
}

fn post(lines: [Line], edit totals: Map<Heading, Money>) {
  claim if succeeds {
    totals.values().sum() == (old totals).values().sum() + lines.sum(line => line.amount)
  }

  claim if succeeds {
    every heading: Heading {
      (totals.get(heading) else 0) == ((old totals).get(heading) else 0) + posted_to(heading, lines)
    }
  }

  claim every heading, _ in old totals { totals.has(heading) }

  for line in lines { add_to(edit totals, line.heading, line.amount) }
}

pub fn add_to(edit totals: Map<Heading, Money>, heading: Heading, amount: Money) {
  edit sum = totals.get_or_insert(heading, 0)
  sum = plus(sum, amount)
}
