// Rounds the final result for publishing. Each total is rounded before its parts, which are then
// made to add up to it.

import ./journal { Figure, GroupAccount }
import ./money { Money, minus }
import ./multiples { Addend, Unit, nearest, rounded_to_total }
import ./owners { OutsideShare }
import ./refusal { refuse }

// The parts of a report that are published.
pub data FinalResult {
  figures: List<Figure>,
  outside: List<OutsideShare>,
  profit: Money,
  parent_profit: Money,
}

// The earnings add up to the profit, as a credit. The balance sheet adds up to the parent's part of
// it, since the outside owners' equity already includes theirs.
type Section = earnings | outside_profit | balance_sheet

fn section_of(figure: Figure) -> Section {
  if figure.kind is :income | :expense { return :earnings }
  if figure.heading == :group(:outside_profit) { :outside_profit } else { :balance_sheet }
}

// Returns none for zero, which asks for no rounding.
pub fn checked_unit(amount: Money) -> Unit? {
  if amount < 0 {
    refuse(:bad_rounding_unit, "the rounding unit, {amount}, is below zero")
  }

  Unit.of(amount)
}

// The profit and its parts come first, so that they don't depend on any figure. Otherwise,
// explaining a difference could change them.
pub fn FinalResult.rounded(self, unit: Unit) -> FinalResult {
  profit = nearest(@profit, unit)
  exact_parts = [@parent_profit, minus(@profit, @parent_profit)]
  parts = rounded_to_total(exact_parts.map(amount => Addend { amount }), profit.units, unit)
  figures = rounded_figures(@figures, parent_profit: parts[0], outside_profit: parts[1], unit)
  outside = rounded_shares(@outside, figures, unit)
  FinalResult { figures, outside, profit, parent_profit: parts[0] }
}

fn rounded_figures(
  figures: [Figure],
  parent_profit: Money,
  outside_profit: Money,
  unit: Unit,
) -> List<Figure> {
  profit_cents = i128(parent_profit.units) + outside_profit.units
  var rounded = copy figures
  round_section(edit rounded, :earnings, -profit_cents, unit)
  round_section(edit rounded, :outside_profit, outside_profit.units, unit)
  round_section(edit rounded, :balance_sheet, parent_profit.units, unit)
  rounded
}

fn round_section(edit figures: [Figure], section: Section, total_cents: i128, unit: Unit) {
  // Other sections' figures count as zero, which never moves. Moving an unmatched account could
  // make a dispute look settled, or a trifle look like a dispute.
  addends = figures.map(figure => Addend {
    amount: if section_of(figure) == section { figure.amount } else { 0 },
    moves_last: figure.heading
      is :group(:unmatched_debts | :unmatched_trade | :unmatched_dividends),
  })

  amounts = rounded_to_total(addends, total_cents, unit)
  for at, edit figure in figures {
    if section_of(figure) == section { figure.amount = amounts[at] }
  }
}

fn rounded_shares(shares: [OutsideShare], rounded: [Figure], unit: Unit) -> List<OutsideShare> {
  profits = rounded_to_total(
    shares.map(share => Addend { amount: share.profit }),
    cents_in(:outside_profit, rounded),
    unit,
  )

  equities = rounded_to_total(
    shares.map(share => Addend { amount: share.equity }),
    -cents_in(:outside_equity, rounded),
    unit,
  )

  List.filled_by(shares.size, at => OutsideShare {
    ..shares[at],
    profit: profits[at],
    equity: equities[at],
  })
}

fn cents_in(account: GroupAccount, figures: [Figure]) -> i128 {
  figures.sum(figure => if figure.heading == :group(account) {
    i128(figure.amount.units)
  } else {
    0
  })
}
