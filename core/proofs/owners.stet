// The invariants and lemmas behind owners.stet's claims.

part of owners

spec fn result_of(company: Str, worths: Map<Text, Worth>) -> Money {
  worths.get(company)?.result else 0
}

spec fn has_same_results(before: Map<Text, Worth>, after: Map<Text, Worth>) -> Bool {
  every company: Text { result_of(company, after) == result_of(company, before) }
}

spec fn has_passed(parts: [Part], before: Map<Text, Worth>, after: Map<Text, Worth>) -> Bool {
  every company: Text {
    result_of(company, after) == result_of(company, before) + part_for(company, parts)
  }
}

spec fn is_up_to_date(
  company: Str,
  worths: Map<Text, Worth>,
  divisions: [Division],
  entries: [Entry],
  group: Group,
) -> Bool {
  result_of(company, worths)
    == own_result(company, entries, group) + received_by(company, divisions)
}

// A division gives nothing to the companies that have been divided already, so theirs still hold.
proof fn one_more_division(divisions: [Division], next: Division, entries: [Entry], group: Group) {
  spec name = next.subsidiary.name

  require are_complete(divisions, entries, group), is_fair(next.parts, next.amount, next.subsidiary)
  require next.amount == own_result(name, entries, group) + received_by(name, divisions)
  require every each in divisions + [next] {
    next.subsidiary.holdings.all(holding => holding.owner != each.subsidiary.name)
  }

  claim are_complete(divisions + [next], entries, group)

  prove every each in divisions + [next] { part_for(each.subsidiary.name, next.parts.held) == 0 }
}

proof fn sharing_earns_nothing(so_far: [Entry], shared: [Entry], group: Group) {
  require shared.all(entry => entry.purpose == :owners)

  claim every company: Text {
    own_result(company, so_far + shared, group) == own_result(company, so_far, group)
  }
}

spec fn is_own_equity(heading: Heading, group: Group) -> Bool {
  heading.kind_in(group) == :equity and not heading.is_for_outside_owners()
}

spec fn stays_in_group(lines: [Line], group: Group) -> Bool {
  lines.all(line => is_own_equity(line.heading, group))
}

spec fn can_be_shared(amounts: Map<Heading, Money>, group: Group) -> Bool {
  every heading, _ in amounts { is_own_equity(heading, group) }
}

spec fn can_all_be_shared(worths: Map<Text, Worth>, group: Group) -> Bool {
  every _, worth in worths { can_be_shared(worth.equity, group) }
}

spec fn is_all_equity(lines: [Line], group: Group) -> Bool {
  lines.all(line => line.heading.kind_in(group) == :equity)
}

proof fn only_equity_moves(entries: [Entry], heading: Heading, group: Group) {
  require every entry in entries { is_all_equity(entry.lines, group) }

  claim heading.kind_in(group) == :equity or posted_by(entries, heading) == 0
}

pub proof fn shares_add_up(shares: [OutsideShare]) {
  claim shared_to(:group(:outside_profit), shares) == shares.sum(share => share.profit)
  claim shared_to(:group(:outside_equity), shares) == -shares.sum(share => share.equity)
}
