// Checks the items in transit, and works out what each one explains of the deals that it names.

import ./dealings { Deal, DealKind, memo }
import ./directory { Directory }
import ./explanations { Cause, Explanation }
import ./group { CurrencyAmount, Item }
import ./money { converted }
import ./refusal { refuse }

// What an item adds to the payer's side of one deal. `added` is in the item's own currency.
pub data Effect { explanation: Explanation, added: CurrencyAmount }

pub fn item_effects(items: [Item], directory: Directory) -> List<Effect> {
  var effects = List<Effect>()
  for item in items {
    match item.contents {
      :cash(cash) => {
        deal = deal_of(:debt, cash.debt.payee, cash.debt.payer, cash.debt.reference, directory)
        effects.push(effect_on(deal, item, :cash_in_transit, cash.account, directory))
      }
    }
  }

  effects
}

fn deal_of(kind: DealKind, payee: Str, payer: Str, reference: Str, directory: Directory) -> Deal {
  directory.check_company(payee)
  directory.check_company(payer)
  if payee == payer {
    refuse(:bad_item, "an item can't be in transit from {payer} to itself")
  }

  Deal { kind, payee, payer, reference }
}

fn effect_on(deal: Deal, item: Item, cause: Cause, account: Str, directory: Directory) -> Effect {
  if item.amount <= 0 { refuse_item(deal, cause, "has to be above zero") }
  if directory.kind_of(account) != :asset { refuse_item(deal, cause, "needs an asset account") }

  amount = converted(item.amount, deal.kind.rate(directory.rates_for(item.currency)))
  Effect {
    explanation: Explanation {
      deal,
      cause,
      company: deal.payer,
      heading: :account(account),
      amount,
    },
    added: CurrencyAmount { currency: item.currency, amount: item.amount },
  }
}

fn refuse_item(deal: Deal, cause: Cause, flaw: Str) -> never {
  refuse(:bad_item, "an item of {cause.phrase}, on {memo(deal)}, {flaw}")
}
