// Who owns whom.

import graph
import ./directory { Directory }
import ./group { Group, Holding }
import ./money { Percent }
import ./refusal { refuse }

// A company, with the group's holdings in it, and the percentage that's left to outside owners.
pub data Subsidiary { name: Text, holdings: List<Holding>, outside: Percent }
  where outside >= 0
    and holdings.all(holding => holding.percent > 0)
    and holdings.sum(holding => holding.percent) + outside == 100

// Returns every company but the parent, each before the companies that own it.
pub fn subsidiaries(group: Group, directory: Directory) -> List<Subsidiary> {
  directory.check_company(group.parent)
  for holding in group.holdings {
    directory.check_company(holding.owner)
    directory.check_company(holding.company)
    if holding.company == group.parent {
      refuse(:bad_ownership, "{holding.owner} can't hold shares in the parent, {group.parent}")
    }
  }

  by_company = group.holdings.group_by(holding => holding.company)
  owned_first(group).filter(name => name != group.parent).map(name => {
    holdings = by_company.get(name) else refuse(:bad_ownership, "no company holds shares in {name}")
    subsidiary(name, holdings)
  })
}

fn owned_first(group: Group) -> List<Text> {
  names = group.companies.map(company => company.name)
  edges = group.holdings.map(holding => (holding.owner, holding.company))
  match graph.dependency_order(names, edges) {
    :sorted(order) => order
    :cycle(cycle) => refuse(:bad_ownership, "these companies own each other: {cycle.join(", ")}")
  }
}

fn subsidiary(name: Str, holdings: [Holding]) -> Subsidiary {
  var outside: Percent = 100, owners = Set<Text>()
  for holding in holdings {
    if owners.has(holding.owner) {
      refuse(:duplicate, "{holding.owner}'s holding in {name} is listed twice")
    }

    if holding.percent <= 0 {
      refuse(:bad_ownership, "{holding.owner}'s holding in {name} has to be above 0%")
    }

    if holding.percent > outside { refuse(:bad_ownership, "more than 100% of {name} is held") }
    owners.add(holding.owner)
    outside -= holding.percent
  }

  Subsidiary { name, holdings, outside }
}
