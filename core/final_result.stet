// Rounds the final result for publishing. Each total is rounded before its parts, which are then
// made to add up to it.

part proofs/final_result

import ./dealings { is_unmatched }
import ./journal { Figure, GroupAccount, are_distinct }
import ./money { Money, minus }
import ./multiples {
  Addend, Cents, Unit, has_room, is_multiple, is_rounding, multiples_combine, nearest,
  nearest_multiple, rounded_to_total,
}
import ./owners { OutsideShare }
import ./refusal { refuse }

// The parts of a report that are published.
pub data FinalResult {
  figures: List<Figure>,
  outside: List<OutsideShare>,
  profit: Money,
  parent_profit: Money,
}

// It adds up in every way that an exact report does, when each amount is taken as `seen` gives it.
pub spec fn FinalResult.adds_up(self, seen: fn(Money) -> Money) -> Bool {
  outside_profit = @outside.sum(share => seen(share.profit))
  outside_equity = @outside.sum(share => seen(share.equity))
  @figures.sum(figure => seen(figure.amount)) == 0
    and @figures.sum(figure => if figure.kind is :income | :expense {
      seen(figure.amount)
    } else {
      0
    }) == -seen(@profit)
    and seen(@parent_profit) + outside_profit == seen(@profit)
    and every figure in @figures {
      match figure.heading {
        :group(:outside_profit) => seen(figure.amount) == outside_profit
        :group(:outside_equity) => seen(figure.amount) == -outside_equity
        else => true
      }
    }
}

// It's the same as `exact` but for its amounts, and each of those `fits` the exact one.
pub spec fn FinalResult.mirrors(self, exact: FinalResult, fits: fn(Money, Money) -> Bool) -> Bool {
  fits(@profit, exact.profit)
    and fits(@parent_profit, exact.parent_profit)
    and figures_mirror(@figures, exact.figures, fits)
    and shares_mirror(@outside, exact.outside, fits)
}

spec fn figures_mirror(figures: [Figure], exact: [Figure], fits: fn(Money, Money) -> Bool) -> Bool {
  figures.size == exact.size and every at, figure in figures {
    figure.heading == exact[at].heading
      and figure.kind == exact[at].kind
      and fits(figure.amount, exact[at].amount)
  }
}

spec fn shares_mirror(
  shares: [OutsideShare],
  exact: [OutsideShare],
  fits: fn(Money, Money) -> Bool,
) -> Bool {
  shares.size == exact.size and every at, share in shares {
    share.company == exact[at].company
      and share.percent == exact[at].percent
      and fits(share.profit, exact[at].profit)
      and fits(share.equity, exact[at].equity)
  }
}

// The earnings add up to the profit, as a credit. The balance sheet adds up to the parent's part of
// it, since the outside owners' equity already includes theirs.
type Section = earnings | outside_profit | balance_sheet

fn section_of(figure: Figure) -> Section {
  if figure.kind is :income | :expense { return :earnings }
  if figure.heading == :group(:outside_profit) { :outside_profit } else { :balance_sheet }
}

// Returns none for zero, which asks for no rounding.
pub fn checked_unit(amount: Money) -> Unit? {
  if amount < 0 {
    refuse(:bad_rounding_unit, "the rounding unit, {amount}, is below zero")
  }

  Unit.of(amount)
}

// The profit and its parts come first, so that they don't depend on any figure. Otherwise,
// explaining a difference could change them.
pub fn FinalResult.rounded(self, unit: Unit) -> FinalResult {
  proved require @adds_up(amount => amount) and has_outside_accounts(@figures)

  claim if succeeds { result.adds_up(amount => amount) }
  claim if succeeds {
    result.mirrors(self, (amount, exact) => is_rounding(amount, exact, unit))
  }

  claim if succeeds { result.profit == nearest_multiple(@profit, unit) }
  claim if succeeds and @adds_up(exact => nearest_multiple(exact, unit)) {
    result.mirrors(self, (amount, exact) => amount == nearest_multiple(exact, unit))
  }

  // It's only refused if some amount is within a unit of being too large.
  claim if @mirrors(self, (amount, _) => has_room(amount, unit)) { succeeds }

  proof sections_add_up(self, unit)
  profit = nearest(@profit, unit)
  parts = @rounded_parts(profit, unit)
  proof multiples_combine(0, profit.units, unit)
  figures = rounded_figures(@figures, parts.parent, parts.outside, unit)
  proof outside_accounts_stand_alone(figures, unit)
  proof each_figure_has_one_section(figures, unit)
  equity_cents = -i128(amount_in(:outside_equity, figures).units)
  outside = rounded_shares(@outside, parts.shares, equity_cents, unit)
  FinalResult { figures, outside, profit, parent_profit: parts.parent }
}

// The owners' parts of the rounded profit. `outside` is the total of the shares, and has a figure.
type ProfitParts { parent: Money, outside: Money, shares: List<Money> }

// The parent's part and each outside share's profit are rounded here, as parts of one total.
fn FinalResult.rounded_parts(self, profit: Money, unit: Unit) -> ProfitParts {
  spec outside_total = @outside.sum(share => share.profit)
  proved require is_rounding(profit, @profit, unit) and @parent_profit + outside_total == @profit

  claim if succeeds { result.add_up_to(profit, self, unit) }

  // No part gives way if the nearest add up, and the outside owners' figure can be their total.
  spec nearest_total = @outside.sum(share => nearest_multiple(share.profit, unit))
  spec nearest_add_up = nearest_multiple(@parent_profit, unit) + nearest_total == profit
  spec can_be_figure = nearest_total == nearest_multiple(outside_total, unit)
    or (-unit < nearest_total - outside_total < unit and has_room(outside_total, unit))
  claim if succeeds and nearest_add_up and can_be_figure {
    result.outside == nearest_total and are_nearest(result.shares, @outside, unit)
  }

  claim if has_room(@parent_profit, unit)
      and has_room(outside_total, unit)
      and @outside.all(share => has_room(share.profit, unit)) {
    succeeds
  }

  parents = Addend { amount: @parent_profit }
  outsiders = Addend { amount: minus(@profit, @parent_profit) }
  shares = @outside.map(share => Addend { amount: share.profit })
  parts = rounded_to_total([parents] + shares, profit.units, unit)
  proof multiples_combine(profit.units, parts[0].units, unit)
  if profit.checked_sub(parts[0]) is some(outside) and is_within(unit, outside, outsiders.amount) {
    return ProfitParts { parent: parts[0], outside, shares: parts[1..] }
  }

  rounded_total_first(parents, outsiders, shares, profit, unit)
}

// This is for when the shares' total would be a whole unit out. It's rounded with the parent's
// part, which takes its other multiple, and the shares then give way to it.
fn rounded_total_first(
  parents: Addend,
  outsiders: Addend,
  shares: [Addend],
  profit: Money,
  unit: Unit,
) -> ProfitParts {
  proved require is_rounding(profit, parents.amount + outsiders.amount, unit)
  proved require shares.sum(each => each.amount) == outsiders.amount

  totals = rounded_to_total([parents, outsiders], profit.units, unit)
  (parent, outside) = (totals[0], totals[1])
  ProfitParts { parent, outside, shares: rounded_to_total(shares, outside.units, unit) }
}

fn is_within(unit: Unit, rounded: Money, exact: Money) -> Bool {
  -unit.units < i128(rounded.units) - exact.units < unit.units
}

fn rounded_figures(
  figures: [Figure],
  parent_profit: Money,
  outside_profit: Money,
  unit: Unit,
) -> List<Figure> {
  spec profit = parent_profit + outside_profit
  proved require is_rounding(-profit, total_in(:earnings, figures), unit)
  proved require is_rounding(outside_profit, total_in(:outside_profit, figures), unit)
  proved require is_rounding(parent_profit, total_in(:balance_sheet, figures), unit)

  claim if succeeds {
    figures_mirror(result, figures, (amount, exact) => is_rounding(amount, exact, unit))
  }

  claim if succeeds {
    total_in(:earnings, result) == -profit
      and total_in(:outside_profit, result) == outside_profit
      and total_in(:balance_sheet, result) == parent_profit
  }

  spec nearest_add_up = nearest_in(:earnings, figures, unit) == -profit
    and nearest_in(:outside_profit, figures, unit) == outside_profit
    and nearest_in(:balance_sheet, figures, unit) == parent_profit
  claim if succeeds and nearest_add_up {
    every at, figure in figures { result[at].amount == nearest_multiple(figure.amount, unit) }
  }

  claim if figures.all(figure => has_room(figure.amount, unit)) { succeeds }

  profit_cents = i128(parent_profit.units) + outside_profit.units
  var rounded = with_section_rounded(figures, :earnings, -profit_cents, unit)
  rounded = with_section_rounded(rounded, :outside_profit, outside_profit.units, unit)
  with_section_rounded(rounded, :balance_sheet, parent_profit.units, unit)
}

fn with_section_rounded(
  figures: [Figure],
  section: Section,
  total_cents: Cents,
  unit: Unit,
) -> List<Figure> {
  spec total = Money.units(total_cents)
  proved require is_rounding(total, total_in(section, figures), unit)

  claim if succeeds { is_rounded_in(section, result, figures, unit) }
  claim if succeeds { total_in(section, result) == total }
  claim if succeeds {
    every other: Section {
      if other != section {
        total_in(other, result) == total_in(other, figures)
          and nearest_in(other, result, unit) == nearest_in(other, figures, unit)
      }
    }
  }

  claim if succeeds and nearest_in(section, figures, unit) == total {
    every at, figure in figures {
      if section_of(figure) == section {
        result[at].amount == nearest_multiple(figure.amount, unit)
      }
    }
  }

  claim if figures.all(figure => section_of(figure) != section or has_room(figure.amount, unit)) {
    succeeds
  }

  // Other sections' figures count as zero, which never moves. Moving an unmatched account could
  // make a dispute look settled, or a trifle look like a dispute.
  addends = figures.map(figure => Addend {
    amount: if section_of(figure) == section { figure.amount } else { 0 },
    moves_last: is_unmatched(figure.heading),
  })

  amounts = rounded_to_total(addends, total_cents, unit)
  prove every at, figure in figures { section_of(figure) == section or amounts[at] == 0 }
  prove nearest_multiple(0, unit) == 0
  List.filled_by(figures.size, at => {
    figure = figures[at]
    Figure {
      ..figure,
      amount: if section_of(figure) == section { amounts[at] } else { figure.amount },
    }
  })
}

// Gives the shares their rounded profits, and rounds their equity to add up to its figure.
fn rounded_shares(
  shares: [OutsideShare],
  profits: [Money],
  equity_cents: Cents,
  unit: Unit,
) -> List<OutsideShare> {
  spec equity = Money.units(equity_cents)
  proved require are_rounded_profits(profits, shares, unit)
  proved require is_rounding(equity, shares.sum(share => share.equity), unit)

  claim if succeeds {
    shares_mirror(result, shares, (amount, exact) => is_rounding(amount, exact, unit))
  }

  claim if succeeds {
    result.sum(share => share.profit) == profits.sum()
      and result.sum(share => share.equity) == equity
  }

  spec nearest_add_up = shares.sum(share => nearest_multiple(share.equity, unit)) == equity
  claim if succeeds and nearest_add_up and are_nearest(profits, shares, unit) {
    shares_mirror(result, shares, (amount, exact) => amount == nearest_multiple(exact, unit))
  }

  claim if shares.all(share => has_room(share.equity, unit)) { succeeds }

  equities =
    rounded_to_total(shares.map(share => Addend { amount: share.equity }), equity_cents, unit)
  List.filled_by(shares.size, at => OutsideShare {
    ..shares[at],
    profit: profits[at],
    equity: equities[at],
  })
}

fn amount_in(account: GroupAccount, figures: [Figure]) -> Money {
  found = figures.first_where(figure => figure.heading == :group(account))
    else panic("each of the group's accounts has a figure")
  found.amount
}
