// Adds invoice amounts and items in transit, right and wrong, to a messy group, and checks that
// they do no harm.

import random
import /consolidation { Report, consolidate }
import /core/dealings { Deal }
import /core/group {
  Balance, Cash, Contents, CurrencyAmount, DebtId, Earlier, GoodsAtEnd, GoodsAtStart, Group, Item,
  Sale,
}
import /core/money { Money }
import ./messy_groups { messy_group }

// Most of a group's invoices and items are in its `usual` currency.
type Explainer { rng: random.Rng, usual: Text, items: List<Item> = [] }

const currencies: List<Text> = ["USD", "EUR", "INR"]

pub fn explained_group(seed: u64) -> Group {
  var group = messy_group(seed), rng = random.new(~seed)
  usual = currencies[rng.below(3)]
  var explainer = Explainer { rng, usual }
  for edit company in group.companies {
    for edit line in company.balances {
      mark = line.dealing else continue
      if mark.kind is :dividend | :investment or explainer.one_in(6) { continue }
      if mark.kind == :debt and line.amount > 0 and explainer.one_in(2) {
        debt = DebtId { payee: company.name, payer: mark.partner, reference: explainer.reference() }
        explainer.add_item(:cash(Cash { debt, account: "cash" }), line.amount)
      }

      line.invoice = CurrencyAmount { currency: explainer.currency(), amount: line.amount }
    }
  }

  // Goods can only be in transit if none of them have left.
  if explainer.one_in(2) {
    for edit sale in group.sales {
      sale.units_gone = 0
      sale.earlier = sale.earlier.map(earlier => Earlier { ..earlier, units_gone: 0 })
      explainer.add_goods(sale)
    }
  }

  for edit company in group.companies {
    for line in company.balances.filter(each => each.invoice is not none) {
      if explainer.one_in(3) { company.balances.push(explainer.emptied(line)) }
    }
  }

  Group { ..group, in_transit: explainer.items }
}

fn Explainer.one_in(edit self, count: Int) -> Bool { @rng.below(count) == 0 }

fn Explainer.reference(edit self) -> Text {
  if @one_in(3) { "other" } else { "" }
}

fn Explainer.currency(edit self) -> Text {
  if @one_in(6) { currencies[@rng.below(3)] } else { @usual }
}

// A line of 0.00 with the same mark, and an invoice amount in any currency or none.
fn Explainer.emptied(edit self, line: Balance) -> Balance {
  invoice = currencies.get(@rng.below(4)).map(currency => CurrencyAmount { currency, amount: 0 })
  Balance { ..line, amount: 0, invoice }
}

fn Explainer.add_item(edit self, contents: Contents, most: Money) {
  cents = [1, most.units, 1 + @rng.below(most.units)][@rng.below(3)]
  currency = @currency()
  @items.push(Item { currency, amount: Money.units(cents), contents })
}

fn Explainer.add_goods(edit self, sale: Sale) {
  if sale.units > 0 and @one_in(2) {
    (payee, payer) = if @one_in(4) { (sale.buyer, sale.seller) } else { (sale.seller, sale.buyer) }
    debt = DebtId { payee, payer, reference: @reference() }
    goods = GoodsAtEnd { sale: sale.id, reference: @reference(), debt }
    @add_item(:goods_at_end(goods), sale.price)
  }

  if sale.earlier is not none and @one_in(2) {
    goods = GoodsAtStart { sale: sale.id, reference: @reference() }
    @add_item(:goods_at_start(goods), sale.opening().price)
  }
}

pub fn unexplained(take group: Group) -> Group {
  group.in_transit = []
  for edit company in group.companies {
    for edit line in company.balances { line.invoice = none }
  }

  group
}

fn gaps(report: Report) -> Map<Deal, Money> {
  var by_deal = Map<Deal, Money>()
  for each in report.differences { by_deal.get_or_insert(each.deal, 0) += each.amount }
  for each in report.explanations { by_deal.get_or_insert(each.deal, 0) += each.amount }
  by_deal.filter((_, amount) => amount != 0)
}

test "what's explained and what's unmatched add up to the gap in the books" (seed: u64) {
  group = explained_group(seed)
  expect gaps(consolidate(group)) == gaps(consolidate(unexplained(group)))
}

test "explaining changes neither the profit nor any owner's part of it" (seed: u64) {
  group = explained_group(seed)
  (before, after) = (consolidate(unexplained(group)), consolidate(group))
  expect after.profit == before.profit and after.parent_profit == before.parent_profit
  expect after.outside.map(share => (share.company, share.profit))
    == before.outside.map(share => (share.company, share.profit))
}
