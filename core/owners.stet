// Shares each subsidiary's equity and profit between the companies that hold it and its outside
// owners. It works up from the bottom of the group, so that a company's outside owners also get
// their part of what it owns.

import ./directory { Directory }
import ./group { Group }
import ./journal { Entry, Heading, Line, add_to, come_before_sharing, posted_by, posted_to }
import ./money { Money, Percent, minus, negated, plus }
import ./structure { Subsidiary }

// What belongs to a company's outside owners. A gain is positive here.
pub data OutsideShare {
  company: Text,
  percent: Percent,
  profit: Money,
  // Their equity at the end of the period, which includes that profit.
  equity: Money,
}

pub data Sharing { entries: List<Entry>, outside: List<OutsideShare> }

// What belongs to a company's owners, as debits and credits. `result` is its income and expenses.
type Worth { equity: Map<Heading, Money> = Map(), result: Money = 0 }

spec fn is_all_equity(lines: [Line], group: Group) -> Bool {
  lines.all(line => line.heading.kind_in(group) == :equity)
}

proof fn only_equity_moves(entries: [Entry], heading: Heading, group: Group) {
  require every entry in entries { is_all_equity(entry.lines, group) }

  claim heading.kind_in(group) == :equity or posted_by(entries, heading) == 0

  prove every entry in entries {
    heading.kind_in(group) == :equity or posted_to(heading, entry.lines) == 0
  }
}

spec fn is_own_equity(heading: Heading, group: Group) -> Bool {
  heading.kind_in(group) == :equity and not heading.is_for_outside_owners()
}

spec fn stays_in_group(lines: [Line], group: Group) -> Bool {
  lines.all(line => is_own_equity(line.heading, group))
}

spec fn can_be_shared(amounts: Map<Heading, Money>, group: Group) -> Bool {
  every heading, _ in amounts { is_own_equity(heading, group) }
}

spec fn can_all_be_shared(worths: Map<Text, Worth>, group: Group) -> Bool {
  every _, worth in worths { can_be_shared(worth.equity, group) }
}

// What these shares come to in one of the outside owners' two accounts.
pub spec fn shared_to(heading: Heading, shares: [OutsideShare]) -> Money {
  shares.sum(share => share.under(heading))
}

spec fn OutsideShare.under(self, heading: Heading) -> Money {
  if heading == :group(:outside_profit) { @profit } else { -@equity }
}

spec fn Sharing.is_posted(self) -> Bool {
  every heading: Heading {
    if heading.is_for_outside_owners() {
      posted_by(@entries, heading) == shared_to(heading, @outside)
    }
  }
}

pub fn share_out(subsidiaries: [Subsidiary], so_far: [Entry], directory: Directory) -> Sharing {
  proved require come_before_sharing(so_far)

  spec group = directory.group
  claim if succeeds {
    every heading: Heading {
      heading.kind_in(group) == :equity or posted_by(result.entries, heading) == 0
    }
  }

  claim if succeeds { result.is_posted() }

  var worths = worths_in(so_far, directory)
  var sharing = Sharing { entries: [], outside: [] }
  for subsidiary in subsidiaries {
    invariant can_all_be_shared(worths, group)
    invariant sharing.is_posted()
    invariant every entry in sharing.entries { is_all_equity(entry.lines, group) }

    worth = worths.swap_remove(subsidiary.name) else Worth {}
    (entry, outside) = pass_up(subsidiary, worth, edit worths, directory.group)
    if not entry.lines.is_empty() { sharing.entries.push(entry) }
    if outside.percent > 0 { sharing.outside.push(outside) }
  }

  prove every heading: Heading {
    heading.kind_in(group) == :equity or posted_by(sharing.entries, heading) == 0
  } by {
    only_equity_moves(sharing.entries, heading, group)
  }

  sharing
}

fn worths_in(entries: [Entry], directory: Directory) -> Map<Text, Worth> {
  proved require come_before_sharing(entries)

  claim if succeeds { can_all_be_shared(result, directory.group) }

  var worths = Map<Text, Worth>()
  for entry in entries {
    // Canceling a sale against its purchase doesn't move the money back, so each company's owners
    // keep what it earned or spent.
    if entry.purpose == :trade { continue }
    for line in entry.lines {
      edit worth = worths.get_or_insert(line.company, Worth {})
      match line.heading.kind(directory) {
        :equity => add_to(edit worth.equity, line.heading, line.amount)
        :income | :expense => worth.result = plus(worth.result, line.amount)
        :asset | :liability => {}
      }
    }
  }

  worths
}

// Closes the subsidiary's equity, and adds the group's part of it to its owners' worths.
fn pass_up(
  subsidiary: Subsidiary,
  worth: Worth,
  edit worths: Map<Text, Worth>,
  group: ProofOnly<Group>,
) -> (Entry, OutsideShare) {
  proved require can_be_shared(worth.equity, group) and can_all_be_shared(worths, group)

  claim if succeeds {
    is_all_equity(result.0.lines, group) and can_all_be_shared(worths, group)
  }

  claim if succeeds {
    every heading: Heading {
      if heading.is_for_outside_owners() {
        posted_to(heading, result.0.lines) == result.1.under(heading)
      }
    }
  }

  claim if succeeds and result.1.percent <= 0 { result.1.profit == 0 and result.1.equity == 0 }

  company = subsidiary.name
  (closing, outside_equity) = pass_up_equity(subsidiary, worth.equity, edit worths, group)
  result = divide(worth.result, subsidiary)
  pass_up_result(result.held, edit worths, group)

  // Income and expenses stay in the figures in full, so only the outside owners' part needs a line.
  profit = negated(result.outside)
  equity = minus(profit, outside_equity)
  var lines = closing
  lines.push(Line { company, heading: :group(:outside_profit), amount: profit })
  lines.push(Line { company, heading: :group(:outside_equity), amount: negated(equity) })
  lines.retain(line => line.amount != 0)

  entry = Entry { purpose: :owners, memo: "{company}'s equity, shared among its owners", lines }
  (entry, OutsideShare { company, percent: subsidiary.outside, profit, equity })
}

// Returns the lines that move equity to the owners in the group, and what's left for those outside.
fn pass_up_equity(
  subsidiary: Subsidiary,
  equity: Map<Heading, Money>,
  edit worths: Map<Text, Worth>,
  group: ProofOnly<Group>,
) -> (List<Line>, Money) {
  proved require can_be_shared(equity, group) and can_all_be_shared(worths, group)

  claim if succeeds { result.0.sum(line => line.amount) + result.1 == 0 }
  claim if succeeds {
    stays_in_group(result.0, group) and can_all_be_shared(worths, group)
  }

  claim if succeeds and subsidiary.outside == 0 { result.1 == 0 }

  company = subsidiary.name
  var lines = List<Line>(), reserves = Map<Heading, Money>(), outside_equity: Money = 0
  for heading, amount in equity {
    invariant lines.sum(line => line.amount) + reserves.values().sum() == 0
    invariant stays_in_group(lines, group) and can_be_shared(reserves, group)

    lines.push(Line { company, heading, amount: negated(amount) })
    add_to(edit reserves, heading_for_owner(heading), amount)
  }

  for heading, amount in reserves {
    invariant lines.sum(line => line.amount)
        + outside_equity
        + _rest.entry_list().sum(each => each.value)
      == 0
    invariant if subsidiary.outside == 0 { outside_equity == 0 }
    invariant stays_in_group(lines, group) and can_all_be_shared(worths, group)

    parts = divide(amount, subsidiary)
    outside_equity = plus(outside_equity, parts.outside)
    spec before = lines.sum(line => line.amount)
    for at, part in parts.held {
      invariant lines.sum(line => line.amount) == before + parts.held[..at].sum(each => each.amount)
      invariant stays_in_group(lines, group) and can_all_be_shared(worths, group)

      lines.push(Line { company: part.owner, heading, amount: part.amount })
      add_to(edit worths.get_or_insert(part.owner, Worth {}).equity, heading, part.amount)
    }
  }

  (lines, outside_equity)
}

fn pass_up_result(parts: [Part], edit worths: Map<Text, Worth>, group: ProofOnly<Group>) {
  proved require can_all_be_shared(worths, group)

  claim if succeeds { can_all_be_shared(worths, group) }

  for part in parts {
    invariant can_all_be_shared(worths, group)

    edit owner = worths.get_or_insert(part.owner, Worth {})
    owner.result = plus(owner.result, part.amount)
  }
}

// Only the parent's capital, reserves and dividends keep their own accounts.
fn heading_for_owner(heading: Heading) -> Heading {
  if heading is :account(_) { :group(:group_reserves) } else { heading }
}

data Part { owner: Text, amount: Money }
data Parts { held: List<Part>, outside: Money }

fn divide(amount: Money, subsidiary: Subsidiary) -> Parts {
  claim result.held.sum(part => part.amount) + result.outside == amount

  // The outside owners get their percentage to within a cent, and so nothing if there are none.
  spec whole = Percent(100).units
  claim -whole < result.outside.units * whole - amount.units * subsidiary.outside.units < whole
  claim if subsidiary.outside == 0 { result.outside == 0 }

  weights = subsidiary.holdings.map(holding => holding.percent.units) + [subsidiary.outside.units]
  shares = amount.split_by_weights(weights) else panic("the percentages add up to 100")
  count = subsidiary.holdings.size
  held =
    List.filled_by(count, at => Part { owner: subsidiary.holdings[at].owner, amount: shares[at] })
  Parts { held, outside: shares[count] }
}
