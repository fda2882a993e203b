// Who owns whom.

import graph
import ./directory { Directory }
import ./group { Group, Holding }
import ./money { Percent }
import ./refusal { refuse }

// A company, with the group's holdings in it, and the percentage that's left to outside owners.
pub data Subsidiary { name: Text, holdings: List<Holding>, outside: Percent }
  where outside >= 0
    and holdings.all(holding => holding.percent > 0)
    and holdings.sum(holding => holding.percent) + outside == 100

// The list has every company but the parent, once, with all the holdings in it.
pub spec fn are_subsidiaries_of(list: [Subsidiary], group: Group) -> Bool {
  has_each_once(list, group) and list.all(each => each.is_as_listed(group))
}

spec fn Subsidiary.is_as_listed(self, group: Group) -> Bool {
  @name != group.parent
    and identical(@holdings, group.holdings.filter(each => each.company == @name))
}

spec fn has_each_once(list: [Subsidiary], group: Group) -> Bool {
  (every company in group.companies {
    company.name == group.parent or list.any(each => each.name == company.name)
  })
    and every at, each in list {
      every earlier in 0..at { list[earlier].name != each.name }
    }
}

pub spec fn is_bottom_up(list: [Subsidiary]) -> Bool {
  every at, each in list {
    every earlier in 0..=at {
      each.holdings.all(holding => holding.owner != list[earlier].name)
    }
  }
}

// Returns every company but the parent, each before the companies that own it.
pub fn subsidiaries(group: Group, directory: Directory) -> List<Subsidiary> {
  claim if succeeds { are_subsidiaries_of(result, group) and is_bottom_up(result) }

  directory.check_company(group.parent)
  for holding in group.holdings {
    directory.check_company(holding.owner)
    directory.check_company(holding.company)
    if holding.company == group.parent {
      refuse(:bad_ownership, "{holding.owner} can't hold shares in the parent, {group.parent}")
    }
  }

  by_company = group.holdings.group_by(holding => holding.company)
  var list = List<Subsidiary>()
  for name in owned_first(group) {
    invariant list.all(each => each.is_as_listed(group))

    if name == group.parent { continue }
    holdings = by_company.get(name) else refuse(:bad_ownership, "no company holds shares in {name}")
    list.push(subsidiary(name, holdings))
  }

  check_order(list, group)
  list
}

// The sort makes no claims, and a company that was out of order would lose its part of a profit.
fn check_order(list: [Subsidiary], group: Group) {
  claim has_each_once(list, group) and is_bottom_up(list)

  var placed = Set<Text>()
  for at, each in list {
    invariant every name: Text {
      placed.has(name) == list[..at].any(done => done.name == name)
    }

    invariant every done in 0..at {
      every earlier in 0..done { list[earlier].name != list[done].name }
    }

    invariant is_bottom_up(list[..at])

    if placed.has(each.name) { panic("no company is put in order twice") }
    placed.add(each.name)
    if each.holdings.any(holding => placed.has(holding.owner)) {
      panic("a company comes before its owners")
    }
  }

  if group.companies.any(company => company.name != group.parent and not placed.has(company.name)) {
    panic("every company is put in order")
  }
}

fn owned_first(group: Group) -> List<Text> {
  names = group.companies.map(company => company.name)
  edges = group.holdings.map(holding => (holding.owner, holding.company))
  match graph.dependency_order(names, edges) {
    :sorted(order) => order
    :cycle(cycle) => refuse(:bad_ownership, "these companies own each other: {cycle.join(", ")}")
  }
}

fn subsidiary(name: Str, holdings: [Holding]) -> Subsidiary {
  claim if succeeds { result.name == name and identical(result.holdings, holdings) }

  var outside: Percent = 100, owners = Set<Text>()
  for holding in holdings {
    if owners.has(holding.owner) {
      refuse(:duplicate, "{holding.owner}'s holding in {name} is listed twice")
    }

    if holding.percent <= 0 {
      refuse(:bad_ownership, "{holding.owner}'s holding in {name} has to be above 0%")
    }

    if holding.percent > outside { refuse(:bad_ownership, "more than 100% of {name} is held") }
    owners.add(holding.owner)
    outside -= holding.percent
  }

  Subsidiary { name, holdings, outside }
}
