// Double entry. The final figures are nothing but the sum of the entries' lines.

import ./directory { Directory }
import ./group { Account, Kind }
import ./money { Money, plus }

pub data Line { company: Text, account: Text, amount: Money }

pub type Purpose = books  // A company's own trial balance.

pub data Entry { purpose: Purpose, memo: Text, lines: List<Line> }
  where lines.sum(line => line.amount) == 0

pub data Figure { account: Text, kind: Kind, amount: Money }

// Adds the entries up, with a figure for each account, in the order of the chart.
pub fn figures(entries: [Entry], chart: [Account], directory: Directory) -> List<Figure> {
  var totals = Map<Text, Money>()
  for account in chart { totals[account.code] = 0 }
  for entry in entries {
    for line in entry.lines {
      totals[line.account] = plus(totals.get(line.account) else 0, line.amount)
    }
  }

  totals.map((account, amount) => Figure { account, kind: directory.kind_of(account), amount })
}
