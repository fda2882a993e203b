package consolidation

import "fmt"

// Money is a number of cents. In a balance, a line or a figure, a debit is positive and a credit is
// negative.
type Money int64

// String returns the amount with two decimal places, as in "-12.50".
func (m Money) String() string {
	sign, cents := "", uint64(m)
	if m < 0 {
		sign, cents = "-", -cents
	}
	return fmt.Sprintf("%s%d.%02d", sign, cents/100, cents%100)
}

// Rate is how much of the group's currency one unit of another buys, as in "1.0850". It may have up
// to 12 decimal places. An optional one is left empty.
type Rate string

// Percent is a percentage with up to 6 decimal places, as in "80" or "33.333333".
type Percent string

// Group is everything that Consolidate needs.
type Group struct {
	Parent    string
	Currency  string // The currency of the report.
	Accounts  []Account
	Rates     []ExchangeRate
	Companies []Company
	Holdings  []Holding
	Sales     []Sale
	InTransit []Item
	// If it's above zero, Report.Rounded has the final result in multiples of this amount, such as
	// 1_000_00 for thousands. It can't be below zero.
	RoundingUnit Money
}

// Account is an account in the chart that all the companies report in.
type Account struct {
	Code string
	Kind Kind
}

// Kind decides an account's exchange rate, and whether it's part of the profit.
type Kind string

const (
	Asset     Kind = "asset"
	Liability Kind = "liability"
	Equity    Kind = "equity"
	Income    Kind = "income"
	Expense   Kind = "expense"
)

// ExchangeRate has a currency's rate at the end of the period, and its average over the period.
type ExchangeRate struct {
	Currency         string
	Closing, Average Rate
}

// Company has a whole trial balance, in its own currency, before the profit is closed to equity.
type Company struct {
	Name, Currency string
	Balances       []Balance
}

// Balance is a line of a trial balance. An account has one for outsiders, and one for each dealing.
type Balance struct {
	Account string
	Amount  Money
	// A foreign company's equity needs a historical rate. So do its investments and dividends
	// within the group.
	Rate    Rate
	Dealing Dealing // Left empty if the balance is with outsiders.
	// What a line for a Debt, Goods or a Service comes to in the invoice's currency, with the same
	// sign. If it's left empty, the line is in its company's currency.
	Invoice CurrencyAmount
}

// CurrencyAmount is an amount in the group's currency, or in one of those in Group.Rates.
type CurrencyAmount struct {
	Currency string
	Amount   Money
}

// Dealing says that a balance is with another company in the group.
type Dealing struct {
	Kind      DealingKind
	Partner   string
	Reference string // Only balances with the same reference are matched against each other.
}

// DealingKind says what a dealing is, and so what it's matched against.
type DealingKind string

const (
	Debt       DealingKind = "debt"       // An asset or a liability.
	Goods      DealingKind = "goods"      // Sales, or purchases. Group.Sales has to list them too.
	Service    DealingKind = "service"    // Other income or expenses, such as fees or interest.
	Dividend   DealingKind = "dividend"   // Income for the receiver, and equity for the payer.
	Investment DealingKind = "investment" // The asset that holds what the partner's shares cost.
)

// Holding is one company's shares in another. What they cost is an Investment in Owner's balances.
type Holding struct {
	Owner, Company string
	Percent        Percent
	// All of the company's equity when the shares were bought, in its own currency. It's positive
	// if the company's assets were more than its liabilities.
	EquityAtPurchase Money
	Rate             Rate // That day's rate, if the company is foreign.
}

// Sale is a sale of goods within the group. List all of this period's, and each earlier one that
// still had units in the group when this period began or has changed since, with its sources and
// resales. Units, Price and Cost are as they stand at the end of the period, net of returns, rebates
// and extra charges.
type Sale struct {
	ID, Seller, Buyer string
	Units             int64
	Price, Cost       Money // For all the units, in the seller's currency. Cost is the seller's own.
	// What the buyer booked for it, in the buyer's currency and net of credits. If it's set, a
	// resale's Cost is checked against it, in place of Price, and its opening cost is trusted.
	BookedByBuyer *Money
	// How many the buyer has sold to outsiders, used up or written off, in any period, less those
	// that outsiders have returned. That doesn't include those that it sold on within the group.
	UnitsGone int64
	Source    string   // The ID of the sale that the seller got these units from, if there was one.
	Earlier   *Earlier // Set if the sale was in an earlier period.
	// The asset that the buyer holds the units in. It bears the profit on them, from this sale and
	// its sources.
	StockAccount string
	CostAccount  string // The expense that this sale's profit is charged to.
}

// Earlier describes a sale that's brought forward.
type Earlier struct {
	UnitsGone int64    // How many had gone when this period began.
	Rate      Rate     // The rate that a foreign seller's profit was translated at.
	Opening   *Opening // Set if the sale's units, price or cost have changed in this period.
}

// Opening has a sale's figures as they stood when this period began.
type Opening struct {
	Units       int64
	Price, Cost Money
}

// Item is cash or goods in transit. It counts toward the payer's side of each deal that it names.
type Item struct {
	Currency string
	Amount   Money // It has to be above zero.
	Contents Contents
}

// Contents is a Cash, a GoodsAtEnd or a GoodsAtStart.
type Contents interface {
	encode(*encoder) contents
}

// Cash is a payment that its payer has booked and its payee hasn't.
type Cash struct {
	Debt    DebtID
	Account string // The asset that it's added to.
}

// GoodsAtEnd are goods that the buyer hadn't booked when the period ended.
type GoodsAtEnd struct {
	Sale      string // A listed sale's ID.
	Reference string // The one on the seller's line for the goods.
	Debt      DebtID // Between the sale's companies. The buyer is its payee if it paid in advance.
}

// GoodsAtStart are goods that the buyer hadn't booked when the period began.
type GoodsAtStart struct {
	Sale      string // An earlier sale's ID.
	Reference string // The one on the buyer's line for the purchase.
}

// DebtID names a debt. The payee is the company that's owed.
type DebtID struct{ Payee, Payer, Reference string }
