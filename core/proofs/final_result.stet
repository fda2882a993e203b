// The lemmas behind final_result.stet's claims.

part of final_result

spec fn total_in(section: Section, figures: [Figure]) -> Money {
  figures.sum(figure => if section_of(figure) == section { figure.amount } else { 0 })
}

spec fn nearest_in(section: Section, figures: [Figure], unit: Money) -> Money {
  figures.sum(figure => if section_of(figure) == section {
    nearest_multiple(figure.amount, unit)
  } else {
    0
  })
}

spec fn is_rounded_in(section: Section, after: [Figure], before: [Figure], unit: Money) -> Bool {
  after.size == before.size and every at, figure in before {
    after[at].heading == figure.heading
      and after[at].kind == figure.kind
      and if section_of(figure) == section {
        is_rounding(after[at].amount, figure.amount, unit)
      } else {
        after[at].amount == figure.amount
      }
  }
}

spec fn are_rounded_profits(profits: [Money], shares: [OutsideShare], unit: Money) -> Bool {
  profits.size == shares.size
    and every at, share in shares { is_rounding(profits[at], share.profit, unit) }
}

spec fn are_nearest(profits: [Money], shares: [OutsideShare], unit: Money) -> Bool {
  profits.size == shares.size
    and every at, share in shares { profits[at] == nearest_multiple(share.profit, unit) }
}

// The parts add up to the rounded profit, and each is a rounding of its exact amount.
spec fn ProfitParts.add_up_to(self, profit: Money, exact: FinalResult, unit: Money) -> Bool {
  @parent + @outside == profit
    and @shares.sum() == @outside
    and is_rounding(@parent, exact.parent_profit, unit)
    and is_rounding(@outside, exact.outside.sum(share => share.profit), unit)
    and are_rounded_profits(@shares, exact.outside, unit)
}

pub spec fn has_outside_accounts(figures: [Figure]) -> Bool {
  are_distinct(figures)
    and figures.any(figure => figure.heading == :group(:outside_profit) and figure.kind == :equity)
    and figures.any(figure => figure.heading == :group(:outside_equity))
}

proof fn outside_accounts_stand_alone(figures: [Figure], unit: Money) {
  require has_outside_accounts(figures)

  claim every figure in figures {
    if figure.heading == :group(:outside_profit) {
      total_in(:outside_profit, figures) == figure.amount
        and nearest_in(:outside_profit, figures, unit) == nearest_multiple(figure.amount, unit)
    }
  }
}

proof fn each_figure_has_one_section(figures: [Figure], unit: Money) {
  claim figures.sum(figure => figure.amount)
    == total_in(:earnings, figures)
      + total_in(:outside_profit, figures)
      + total_in(:balance_sheet, figures)
  claim figures.sum(figure => nearest_multiple(figure.amount, unit))
    == nearest_in(:earnings, figures, unit)
      + nearest_in(:outside_profit, figures, unit)
      + nearest_in(:balance_sheet, figures, unit)
}

proof fn sections_add_up(exact: FinalResult, unit: Money) {
  require exact.adds_up(amount => amount) and has_outside_accounts(exact.figures)

  spec outside_profit = exact.profit - exact.parent_profit
  claim total_in(:earnings, exact.figures) == -exact.profit
    and total_in(:outside_profit, exact.figures) == outside_profit
    and total_in(:balance_sheet, exact.figures) == exact.parent_profit

  claim if exact.adds_up(amount => nearest_multiple(amount, unit)) {
    nearest_in(:earnings, exact.figures, unit) == -nearest_multiple(exact.profit, unit)
      and nearest_in(:outside_profit, exact.figures, unit) == nearest_multiple(outside_profit, unit)
      and nearest_in(:balance_sheet, exact.figures, unit)
        == nearest_multiple(exact.parent_profit, unit)
      and nearest_multiple(exact.parent_profit, unit) + nearest_multiple(outside_profit, unit)
        == nearest_multiple(exact.profit, unit)
  }

  outside_accounts_stand_alone(exact.figures, unit)
  each_figure_has_one_section(exact.figures, unit)
}
