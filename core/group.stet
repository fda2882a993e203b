// What the caller passes in.

import ./money { Money, Percent, Rate }

pub type Kind = asset | liability | equity | income | expense

// An account in the chart that all the companies report in.
pub data Account { code: Text, kind: Kind }

pub type DealingKind =
  | debt  // An asset or a liability, such as a loan or unpaid invoices.
  | goods  // The seller's sales, or the buyer's purchases, of goods that may still be in stock.
  | service  // Income or an expense that leaves no stock behind, such as fees, rent or interest.
  | dividend  // Income for the company that gets it, and equity for the one that pays.
  | investment  // The asset that holds what the partner's shares cost.

// Says that a balance is with another company in the group.
pub data Dealing {
  kind: DealingKind,
  partner: Text,
  // Only balances with the same reference are matched against each other.
  reference: Text = "",
}

pub data CurrencyAmount { currency: Text, amount: Money }

// A line of a trial balance. An account has one for outsiders, and one for each dealing.
pub data Balance {
  account: Text,
  amount: Money,
  // The historical rate, which a foreign company's equity needs, and its investments and dividends
  // within the group.
  rate: Rate? = none,
  dealing: Dealing? = none,
  // What a line for a debt, goods or a service comes to in the invoice's currency, with the same
  // sign. Without it, the line is in its company's currency.
  invoice: CurrencyAmount? = none,
}

pub data Company {
  name: Text,
  currency: Text,
  // The whole trial balance at the end of the period, before its profit is closed to equity.
  balances: List<Balance>,
}

// A currency's rate at the end of the period, and its average over the period.
pub data ExchangeRate { currency: Text, closing: Rate, average: Rate }

// A sale's figures as they stood when the period began.
pub data Opening { units: Int, price: Money, cost: Money }

// What a sale from an earlier period brings into this one.
pub data Earlier {
  // How many of its units had gone when this period began.
  units_gone: Int,
  // The rate that a foreign seller's profit was translated at.
  rate: Rate? = none,
  // This can be left out if its figures haven't changed since.
  opening: Opening? = none,
}

// A sale of goods within the group, as it stands at the end of the period: net of returns, rebates
// and extra charges. The price and the cost are for all of its units, in the seller's currency.
pub data Sale {
  id: Text,
  seller: Text,
  buyer: Text,
  units: Int,
  price: Money,
  cost: Money,
  // What the buyer booked for it, in the buyer's currency and net of credits. It's taken on trust,
  // and is only used to check the cost of a resale.
  booked_by_buyer: Money? = none,
  // How many of the units the buyer has sold to outsiders, used up or written off, in any period,
  // less those that outsiders have returned.
  units_gone: Int = 0,
  // The id of the sale within the group that the seller got these units from, if there was one.
  source: Text? = none,
  earlier: Earlier? = none,
  // The asset that the buyer holds the units in. It bears the profit on them, from this sale and
  // its sources.
  stock_account: Text,
  // The expense that this sale's profit is charged to.
  cost_account: Text,
}

pub fn Sale.opening(self) -> Opening {
  @earlier?.opening else Opening { units: @units, price: @price, cost: @cost }
}

// Sales of goods are added up, and set against purchases, for each seller and buyer.
pub data Pair { seller: Text, buyer: Text }

pub fn Sale.pair(self) -> Pair { Pair { seller: @seller, buyer: @buyer } }

// What had been charged for it when the period began.
pub spec fn Sale.charged_before(self) -> Money {
  earlier = @earlier else return 0
  earlier.opening?.price else @price
}

// Names a debt. The payee is the company that's owed.
pub data DebtId { payee: Text, payer: Text, reference: Text = "" }

// A payment that its payer has booked and its payee hasn't. The account is the asset that it goes
// in.
pub data Cash { debt: DebtId, account: Text }

// Goods that the buyer hadn't booked when the period ended. `sale` is a listed sale's id, and
// `reference` is the one that it's marked with. The debt is between its companies, either way
// round.
pub data GoodsAtEnd { sale: Text, reference: Text = "", debt: DebtId }

// Goods from an earlier sale, which the buyer hadn't booked when the period began. `reference` is
// that of its purchase.
pub data GoodsAtStart { sale: Text, reference: Text = "" }

pub type Contents = cash(Cash) | goods_at_end(GoodsAtEnd) | goods_at_start(GoodsAtStart)

// Something that's in transit. It counts toward the payer's side of each deal that it names.
pub data Item { currency: Text, amount: Money, contents: Contents }

// One company's shares in another. What they cost is an investment in the owner's balances.
pub data Holding {
  owner: Text,
  company: Text,
  percent: Percent,
  // All of the company's equity when the shares were bought, in its own currency. It's positive if
  // the company's assets were more than its liabilities.
  equity_at_purchase: Money,
  // That day's rate, if the company is foreign.
  rate: Rate? = none,
}

pub data Group {
  parent: Text,
  // The currency of the report.
  currency: Text,
  accounts: List<Account>,
  rates: List<ExchangeRate>,
  companies: List<Company>,
  holdings: List<Holding> = [],
  sales: List<Sale> = [],
  in_transit: List<Item> = [],
  // If it's above zero, the report also has the final result in multiples of this amount.
  rounding_unit: Money = 0,
}

// Claims look names up in the caller's own lists, so that they don't rely on the Directory.

pub spec fn Group.kind_of(self, account: Str) -> Kind? {
  @accounts.first_where(each => each.code == account)?.kind
}

pub spec fn Group.currency_of(self, company: Str) -> Text? {
  @companies.first_where(each => each.name == company)?.currency
}

pub spec fn Group.is_foreign(self, company: Str) -> Bool { @currency_of(company) != @currency }

pub spec fn Group.closing_rate(self, company: Str) -> Rate { @rates_of(company)?.closing else 1 }
pub spec fn Group.average_rate(self, company: Str) -> Rate { @rates_of(company)?.average else 1 }

spec fn Group.rates_of(self, company: Str) -> ExchangeRate? {
  @rates_for(try @currency_of(company))
}

pub spec fn Group.rates_for(self, currency: Str) -> ExchangeRate? {
  if currency == @currency { none } else { listed_for(currency, @rates) }
}

pub spec fn listed_for(currency: Str, rates: [ExchangeRate]) -> ExchangeRate? {
  rates.first_where(each => each.currency == currency)
}
