// Shares each subsidiary's equity and profit between the companies that hold it and its outside
// owners. It works up from the bottom of the group, so that a company's outside owners also get
// their part of what it owns.

part proofs/owners

import ./directory { Directory }
import ./group { Group }
import ./journal { Entry, Heading, Line, add_to, come_before_sharing, posted_by, posted_to }
import ./money { Money, Percent, minus, negated, plus }
import ./parts { Part, Parts, divide, is_fair }
import ./structure { Subsidiary, are_subsidiaries_of, is_bottom_up }

// What belongs to a company's outside owners. A gain is positive here.
pub data OutsideShare {
  company: Text,
  percent: Percent,
  profit: Money,
  // Their equity at the end of the period, which includes that profit.
  equity: Money,
}

pub data Sharing {
  entries: List<Entry>,
  outside: List<OutsideShare>,
  schedule: ProofOnly<Schedule>,
}

// How each subsidiary's result was divided among its owners. A report only shows the outside
// owners' parts, so its claim is that there's such a schedule behind them.
pub spec data Schedule { divisions: List<Division> }
pub spec data Division { subsidiary: Subsidiary, amount: Money, parts: Parts }

// Each subsidiary divides its own result, together with its parts of those of the companies that it
// holds, and the shares are what that leaves to outside owners.
pub spec fn Schedule.explains(
  self,
  shares: [OutsideShare],
  entries: [Entry],
  group: Group,
) -> Bool {
  are_subsidiaries_of(@divisions.map(each => each.subsidiary), group)
    and are_complete(@divisions, entries, group)
    and are_listed(@divisions, shares)
}

spec fn are_complete(divisions: [Division], entries: [Entry], group: Group) -> Bool {
  every each in divisions {
    is_fair(each.parts, each.amount, each.subsidiary)
      and each.amount
        == own_result(each.subsidiary.name, entries, group)
          + received_by(each.subsidiary.name, divisions)
  }
}

spec fn are_listed(divisions: [Division], shares: [OutsideShare]) -> Bool {
  partly_held = divisions.filter(each => each.subsidiary.outside > 0)
  shares.size == partly_held.size and every at, share in shares { share.is_from(partly_held[at]) }
}

spec fn OutsideShare.is_from(self, division: Division) -> Bool {
  @company == division.subsidiary.name
    and @percent == division.subsidiary.outside
    and @profit == -division.parts.outside
}

// A company's lines of income and expenses, before its trade within the group is canceled.
spec fn own_result(company: Str, entries: [Entry], group: Group) -> Money {
  entries.sum(entry => if entry.purpose is :trade | :owners {
    0
  } else {
    result_in(entry.lines, company, group)
  })
}

pub spec fn result_in(lines: [Line], company: Str, group: Group) -> Money {
  lines.sum(line => {
    kind = line.heading.kind_in(group)
    if line.company == company and (kind == :income or kind == :expense) { line.amount } else { 0 }
  })
}

spec fn received_by(owner: Str, divisions: [Division]) -> Money {
  divisions.sum(each => part_for(owner, each.parts.held))
}

spec fn part_for(owner: Str, parts: [Part]) -> Money {
  parts.sum(part => if part.owner == owner { part.amount } else { 0 })
}

// What belongs to a company's owners, as debits and credits. `result` is its income and expenses.
type Worth { equity: Map<Heading, Money> = Map(), result: Money = 0 }

// What these shares come to in one of the outside owners' two accounts.
pub spec fn shared_to(heading: Heading, shares: [OutsideShare]) -> Money {
  shares.sum(share => share.under(heading))
}

spec fn OutsideShare.under(self, heading: Heading) -> Money {
  if heading == :group(:outside_profit) { @profit } else { -@equity }
}

spec fn Sharing.is_posted(self) -> Bool {
  every heading: Heading {
    if heading.is_for_outside_owners() {
      posted_by(@entries, heading) == shared_to(heading, @outside)
    }
  }
}

pub fn share_out(subsidiaries: [Subsidiary], so_far: [Entry], directory: Directory) -> Sharing {
  proved require come_before_sharing(so_far)
  proved require are_subsidiaries_of(subsidiaries, directory.group) and is_bottom_up(subsidiaries)

  spec group = directory.group
  claim if succeeds {
    every heading: Heading {
      heading.kind_in(group) == :equity or posted_by(result.entries, heading) == 0
    }
  }

  claim if succeeds { result.is_posted() }
  claim if succeeds { result.entries.all(entry => entry.purpose == :owners) }
  claim if succeeds {
    result.schedule.explains(result.outside, so_far + result.entries, group)
  }

  var worths = worths_in(so_far, directory)
  var sharing = Sharing {
    entries: [],
    outside: [],
    schedule: proof_only(Schedule { divisions: [] }),
  }

  spec var divisions: List<Division> = []
  for at, subsidiary in subsidiaries {
    invariant identical(divisions.map(each => each.subsidiary), subsidiaries[..at])
    invariant are_complete(divisions, so_far, group)
    invariant are_listed(divisions, sharing.outside)
    invariant every later in at..subsidiaries.size {
      is_up_to_date(subsidiaries[later].name, worths, divisions, so_far, group)
    }

    invariant sharing.entries.all(entry => entry.purpose == :owners)
    invariant can_all_be_shared(worths, group)
    invariant sharing.is_posted()
    invariant every entry in sharing.entries { is_all_equity(entry.lines, group) }

    worth = worths.swap_remove(subsidiary.name) else Worth {}
    parts = divide(worth.result, subsidiary)
    spec division = Division { subsidiary, amount: worth.result, parts }
    proof one_more_division(divisions, division, so_far, group)
    spec divisions = divisions + [division]
    (entry, outside) = pass_up(subsidiary, worth.equity, parts, edit worths, directory.group)
    if not entry.lines.is_empty() { sharing.entries.push(entry) }
    if outside.percent > 0 { sharing.outside.push(outside) }
  }

  prove every heading: Heading {
    heading.kind_in(group) == :equity or posted_by(sharing.entries, heading) == 0
  } by {
    only_equity_moves(sharing.entries, heading, group)
  }

  proof sharing_earns_nothing(so_far, sharing.entries, group)
  sharing.schedule = proof_only(Schedule { divisions })
  sharing
}

fn worths_in(entries: [Entry], directory: Directory) -> Map<Text, Worth> {
  proved require come_before_sharing(entries)

  claim if succeeds { can_all_be_shared(result, directory.group) }
  claim if succeeds {
    every company: Text {
      result_of(company, result) == own_result(company, entries, directory.group)
    }
  }

  var worths = Map<Text, Worth>()
  for done, entry in entries {
    invariant every company: Text {
      result_of(company, worths) == own_result(company, entries[..done], directory.group)
    }

    // Canceling a sale against its purchase doesn't move the money back, so each company's owners
    // keep what it earned or spent.
    if entry.purpose == :trade { continue }
    for at, line in entry.lines {
      invariant every company: Text {
        result_of(company, worths)
          == own_result(company, entries[..done], directory.group)
            + result_in(entry.lines[..at], company, directory.group)
      }

      edit worth = worths.get_or_insert(line.company, Worth {})
      match line.heading.kind(directory) {
        :equity => add_to(edit worth.equity, line.heading, line.amount)
        :income | :expense => worth.result = plus(worth.result, line.amount)
        :asset | :liability => {}
      }
    }
  }

  worths
}

// Closes the subsidiary's equity, and adds the group's part of it to its owners' worths.
fn pass_up(
  subsidiary: Subsidiary,
  own_equity: Map<Heading, Money>,
  parts: Parts,
  edit worths: Map<Text, Worth>,
  group: ProofOnly<Group>,
) -> (Entry, OutsideShare) {
  proved require can_be_shared(own_equity, group) and can_all_be_shared(worths, group)
  proved require if subsidiary.outside == 0 { parts.outside == 0 }

  claim if succeeds {
    is_all_equity(result.0.lines, group) and can_all_be_shared(worths, group)
  }

  claim if succeeds {
    every heading: Heading {
      if heading.is_for_outside_owners() {
        posted_to(heading, result.0.lines) == result.1.under(heading)
      }
    }
  }

  claim if succeeds and result.1.percent <= 0 { result.1.profit == 0 and result.1.equity == 0 }
  claim if succeeds {
    result.0.purpose == :owners and has_passed(parts.held, old worths, worths)
  }

  claim if succeeds {
    result.1.company == subsidiary.name
      and result.1.percent == subsidiary.outside
      and result.1.profit == -parts.outside
  }

  company = subsidiary.name
  (closing, outside_equity) = pass_up_equity(subsidiary, own_equity, edit worths, group)
  pass_up_result(parts.held, edit worths, group)

  // Income and expenses stay in the figures in full, so only the outside owners' part needs a line.
  profit = negated(parts.outside)
  equity = minus(profit, outside_equity)
  var lines = closing
  lines.push(Line { company, heading: :group(:outside_profit), amount: profit })
  lines.push(Line { company, heading: :group(:outside_equity), amount: negated(equity) })
  lines.retain(line => line.amount != 0)

  entry = Entry { purpose: :owners, memo: "{company}'s equity, shared among its owners", lines }
  (entry, OutsideShare { company, percent: subsidiary.outside, profit, equity })
}

// Returns the lines that move equity to the owners in the group, and what's left for those outside.
fn pass_up_equity(
  subsidiary: Subsidiary,
  equity: Map<Heading, Money>,
  edit worths: Map<Text, Worth>,
  group: ProofOnly<Group>,
) -> (List<Line>, Money) {
  proved require can_be_shared(equity, group) and can_all_be_shared(worths, group)

  claim if succeeds { result.0.sum(line => line.amount) + result.1 == 0 }
  claim if succeeds {
    stays_in_group(result.0, group) and can_all_be_shared(worths, group)
  }

  claim if succeeds and subsidiary.outside == 0 { result.1 == 0 }
  claim if succeeds { has_same_results(old worths, worths) }

  company = subsidiary.name
  var lines = List<Line>(), reserves = Map<Heading, Money>(), outside_equity: Money = 0
  for heading, amount in equity {
    invariant lines.sum(line => line.amount) + reserves.values().sum() == 0
    invariant stays_in_group(lines, group) and can_be_shared(reserves, group)

    lines.push(Line { company, heading, amount: negated(amount) })
    add_to(edit reserves, heading_for_owner(heading), amount)
  }

  for heading, amount in reserves {
    invariant lines.sum(line => line.amount)
        + outside_equity
        + _rest.entry_list().sum(each => each.value)
      == 0
    invariant if subsidiary.outside == 0 { outside_equity == 0 }
    invariant has_same_results(old worths, worths)
    invariant stays_in_group(lines, group) and can_all_be_shared(worths, group)

    parts = divide(amount, subsidiary)
    outside_equity = plus(outside_equity, parts.outside)
    spec before = lines.sum(line => line.amount)
    for at, part in parts.held {
      invariant lines.sum(line => line.amount) == before + parts.held[..at].sum(each => each.amount)
      invariant has_same_results(old worths, worths)
      invariant stays_in_group(lines, group) and can_all_be_shared(worths, group)

      lines.push(Line { company: part.owner, heading, amount: part.amount })
      add_to(edit worths.get_or_insert(part.owner, Worth {}).equity, heading, part.amount)
    }
  }

  (lines, outside_equity)
}

fn pass_up_result(parts: [Part], edit worths: Map<Text, Worth>, group: ProofOnly<Group>) {
  proved require can_all_be_shared(worths, group)

  claim if succeeds {
    can_all_be_shared(worths, group) and has_passed(parts, old worths, worths)
  }

  for at, part in parts {
    invariant can_all_be_shared(worths, group) and has_passed(parts[..at], old worths, worths)

    edit owner = worths.get_or_insert(part.owner, Worth {})
    owner.result = plus(owner.result, part.amount)
  }
}

// Only the parent's capital, reserves and dividends keep their own accounts.
fn heading_for_owner(heading: Heading) -> Heading {
  if heading is :account(_) { :group(:group_reserves) } else { heading }
}
