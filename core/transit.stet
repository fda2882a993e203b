// Checks the items in transit, and works out what each one explains of the deals that it names.

import ./dealings { Deal, DealKind, describe_deal, worth }
import ./directory { Directory }
import ./explanations { Cause, Explanation }
import ./goods { Day, TracedSale, Traces, are_traces_of }
import ./group { CurrencyAmount, DebtId, Group, Item, Kind, Sale }
import ./journal { Heading }
import ./money { Money, converted, minus, negated }
import ./refusal { refuse }

// What an item adds to the payer's side of one deal. `added` is in the item's own currency.
pub data Effect {
  explanation: Explanation,
  added: CurrencyAmount,
  // For goods at the start, the id of the sale that they name.
  earlier_sale: Text? = none,
}

// An effect as claims see it. It's worked out from the caller's input alone.
pub spec data Counted {
  deal: Deal,
  cause: Cause,
  heading: Heading,
  currency: Text,
  added: Money,
  earlier_sale: Text? = none,
}

pub spec fn Counted.value(self, group: Group) -> Money {
  worth(@added, @currency, @deal.kind, group)
}

pub spec fn items_of(group: Group) -> [Counted] {
  group.in_transit.flat_map(item => counted_for(item, group))
}

spec fn counted_for(item: Item, group: Group) -> [Counted] {
  match item.contents {
    :cash(cash) => toward_debt(cash.debt, item, :cash_in_transit, cash.account)
    :goods_at_end(goods) => {
      sale = sale_named(goods.sale, group) else return []
      toward_debt(goods.debt, item, :goods_at_end, sale.stock_account)
        + toward_purchase(sale, goods.reference, :goods_at_end, item.currency, item.amount)
    }
    :goods_at_start(goods) => {
      sale = sale_named(goods.sale, group) else return []
      toward_purchase(sale, goods.reference, :goods_at_start, item.currency, -item.amount)
    }
  }
}

spec fn sale_named(id: Str, group: Group) -> Sale? {
  group.sales.first_where(sale => sale.id == id)
}

spec fn toward_debt(debt: DebtId, item: Item, cause: Cause, account: Str) -> [Counted] {
  if debt.payee == debt.payer { return [] }
  deal = Deal { kind: :debt, payee: debt.payee, payer: debt.payer, reference: debt.reference }
  [Counted { deal, cause, heading: :account(account), currency: item.currency, added: item.amount }]
}

spec fn toward_purchase(
  sale: Sale,
  reference: Str,
  cause: Cause,
  currency: Str,
  added: Money,
) -> [Counted] {
  if sale.seller == sale.buyer { return [] }
  deal = Deal { kind: :goods, payee: sale.seller, payer: sale.buyer, reference }
  earlier_sale: Text? = if cause == :goods_at_start { sale.id } else { none }
  [Counted { deal, cause, heading: :account(sale.cost_account), currency, added, earlier_sale }]
}

pub spec fn Effect.counted(self) -> Counted {
  Explanation { deal, cause, heading, .. } = @explanation
  Counted {
    deal,
    cause,
    heading,
    currency: @added.currency,
    added: @added.amount,
    earlier_sale: @earlier_sale,
  }
}

pub spec fn as_counted(effects: [Effect]) -> [Counted] { effects.map(each => each.counted()) }

pub spec fn as_explanations(effects: [Effect]) -> [Explanation] {
  effects.map(each => each.explanation)
}

pub spec fn is_explanation_of(listed: Explanation, item: Counted, group: Group) -> Bool {
  listed.deal == item.deal
    and listed.cause == item.cause
    and listed.company == item.deal.payer
    and listed.heading == item.heading
    and listed.amount == item.value(group)
}

pub spec fn Effect.is_consistent(self, group: Group) -> Bool {
  is_explanation_of(@explanation, @counted(), group)
    and @explanation.cause != :exchange
    and @explanation.has_fit_heading(group)
}

pub fn item_effects(group: Group, traces: Traces, directory: Directory) -> List<Effect> {
  proved require identical(group, directory.group) and are_traces_of(traces.sales, group.sales)

  claim if succeeds { identical(as_counted(result), items_of(group)) }
  claim if succeeds {
    every effect in result { effect.is_consistent(group) }
  }

  var effects = List<Effect>(), prices_left = Map<(Text, Day), Money>()
  for at, item in group.in_transit {
    invariant identical(
      as_counted(effects),
      group.in_transit[..at].flat_map(each => counted_for(each, group)),
    )
    invariant every effect in effects { effect.is_consistent(group) }

    match item.contents {
      :cash(cash) => {
        debt = debt_deal(cash.debt, directory)
        effects.push(effect_on(debt, item, at, :cash_in_transit, cash.account, directory))
      }
      :goods_at_end(goods) => {
        shipped = listed_sale(goods.sale, traces, directory.group)
        check_goods(item, shipped, :last, edit prices_left, directory)
        sale = shipped.sale
        debt = debt_deal(goods.debt, directory)
        check_debt(debt, sale)
        purchase = checked_deal(:goods, sale.seller, sale.buyer, goods.reference, directory)
        effects.push(effect_on(debt, item, at, :goods_at_end, sale.stock_account, directory))
        effects.push(effect_on(purchase, item, at, :goods_at_end, sale.cost_account, directory))
      }
      :goods_at_start(goods) => {
        shipped = listed_sale(goods.sale, traces, directory.group)
        check_goods(item, shipped, :first, edit prices_left, directory)
        sale = shipped.sale
        purchase = checked_deal(:goods, sale.seller, sale.buyer, goods.reference, directory)
        effect = effect_on(purchase, item, at, :goods_at_start, sale.cost_account, directory)
        effects.push(Effect { ..effect, earlier_sale: sale.id })
      }
    }
  }

  effects
}

fn listed_sale(id: Str, traces: Traces, group: ProofOnly<Group>) -> read TracedSale {
  proved require are_traces_of(traces.sales, group.sales)

  claim if succeeds { identical(sale_named(id, group), some(result.sale)) }

  traces.named(id) else refuse_goods(id, "isn't listed")
}

// `prices_left` has what each day's items so far leave of each sale's price.
fn check_goods(
  item: Item,
  shipped: TracedSale,
  day: Day,
  edit prices_left: Map<(Text, Day), Money>,
  directory: Directory,
) {
  TracedSale { sale, whereabouts } = shipped
  if day == :first and sale.earlier is none {
    refuse_goods(sale.id, "isn't from an earlier period")
  }

  (units, gone, price, when) = match day {
    :first => (whereabouts.opening_units, whereabouts.gone_at_start, sale.opening().price, "start")
    :last => (whereabouts.units, whereabouts.gone_at_end, sale.price, "end")
  }

  if units == 0 { refuse_goods(sale.id, "had no units at the {when}") }
  if gone > 0 {
    refuse_goods(sale.id, "had {gone} of {units} units gone at the {when}")
  }

  // Comparing two currencies would take the rate on the day of the sale, which isn't passed in.
  if item.currency != directory.rates_of(sale.seller).currency { return }
  edit left = prices_left.get_or_insert((sale.id, day), price)
  if item.amount > left {
    refuse_goods(sale.id, "had a price of {price} at the {when}, and they come to more")
  }

  left = minus(left, item.amount)
}

// If the buyer has paid in advance, it's the one that's owed.
fn check_debt(debt: Deal, sale: Sale) {
  is_unpaid = debt.payee == sale.seller and debt.payer == sale.buyer
  is_prepaid = debt.payee == sale.buyer and debt.payer == sale.seller
  if not is_unpaid and not is_prepaid {
    refuse_goods(sale.id, "isn't between their debt's companies, {debt.payee} and {debt.payer}")
  }
}

fn refuse_goods(sale: Str, flaw: Str) -> never {
  refuse(:bad_item, "goods in transit name sale {sale}, which {flaw}")
}

fn debt_deal(debt: DebtId, directory: Directory) -> Deal {
  checked_deal(:debt, debt.payee, debt.payer, debt.reference, directory)
}

fn checked_deal(
  kind: DealKind,
  payee: Str,
  payer: Str,
  reference: Str,
  directory: Directory,
) -> Deal {
  directory.check_company(payee)
  directory.check_company(payer)
  if payee == payer {
    refuse(:bad_item, "an item can't be in transit from {payer} to itself")
  }

  Deal { kind, payee, payer, reference }
}

// `at` is the item's index in the caller's list.
fn effect_on(
  deal: Deal,
  item: Item,
  at: Size,
  cause: Cause,
  account: Str,
  directory: Directory,
) -> Effect {
  if item.amount <= 0 { refuse_item(deal, cause, "has to be above zero") }
  kind: Kind = if deal.kind == :debt { :asset } else { :expense }
  if directory.kind_of(account) != kind { refuse_item(deal, cause, "needs an {kind} account") }

  // The buyer books last period's goods in this one, where the seller has no sale to match them.
  added = if cause == :goods_at_start { negated(item.amount) } else { item.amount }
  rates = directory.rates_for(item.currency, () => "item {at + 1} in transit")
  amount = converted(added, deal.kind.rate(rates))
  Effect {
    explanation: Explanation {
      deal,
      cause,
      company: deal.payer,
      heading: :account(account),
      amount,
    },
    added: CurrencyAmount { currency: item.currency, amount: added },
  }
}

fn refuse_item(deal: Deal, cause: Cause, flaw: Str) -> never {
  refuse(:bad_item, "an item of {cause.phrase}, on {describe_deal(deal)}, {flaw}")
}
