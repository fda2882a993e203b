// The lemmas behind stock.stet's claims.

part of stock

spec fn are_parts_of(amount: Money, lines: [Line], held: Map<Text, Int>) -> Bool {
  every heading: Heading {
    units = if heading is :account(code) { held.get(code) else 0 } else { 0 }
    is_part(posted_to(heading, lines), amount, units, held.values().sum())
  }
}

proof fn each_account_has_one_line(
  lines: [Line],
  accounts: [MapEntry<Text, Int>],
  held: Map<Text, Int>,
  amount: Money,
) {
  require is_permutation(accounts, held.entry_list()) and lines.size == accounts.size
  require every at, each in accounts {
    lines[at].heading == :account(each.key)
      and is_part(lines[at].amount, amount, each.value, held.values().sum())
  }

  claim are_parts_of(amount, lines, held)

  prove every at, each in accounts {
    every earlier in 0..at { accounts[earlier].key != each.key }
  }
}
