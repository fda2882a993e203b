# Company group consolidation

This library lets a Go program report a group of companies as though they were one business. That job is
called a *close*. You pass in each company's balances, who owns whom, the exchange rates, and what the
companies have sold to each other. The library translates the currencies, cancels the debts, trade,
dividends and investments within the group, takes out the profit on goods that are still inside it, and
works out the share that belongs to outside owners.

It returns the combined figures, with every adjustment behind them. Where two companies' books disagree,
it shows the difference and never absorbs it. It's written in Stet, and reads and writes nothing itself,
so you keep the ledgers and format the reports.

The first three sections are enough for a first close. After them come [the finer
points](#finer-points), [the limits](#limits), and [what's proved and what's only
tested](#whats-proved-and-whats-tested).

## Run a close
You need Stet, Go 1.22 or later, and a C compiler. From the top of this project, build the library and
run the sample caller:

    stet release consolidation.stet --lib c -o go/lib
    cd go && go run ./cmd/close

That prints the close of five companies, to the cent and in thousands. Their books are in
[go/cmd/close/ledgers.go](go/cmd/close/ledgers.go).

To write your own caller, run these in a new folder, with the path of this project's go/ folder in place
of PATH:

    go mod init example
    go mod edit -require consolidation@v0.0.0 -replace consolidation=PATH

Then save this as main.go. In it, A holds 80% of B, which keeps its books in euros. A says that B owes
it 125.00 dollars, and B says that it owes 100.00 euros, which are worth 120.00. Amounts are in cents.

```go
package main

import (
	"fmt"
	"log"

	c "consolidation"
)

func main() {
	report, err := c.Consolidate(c.Group{
		Parent:   "A",
		Currency: "USD",
		Accounts: []c.Account{
			{Code: "assets", Kind: c.Asset},
			{Code: "loans", Kind: c.Liability},
			{Code: "capital", Kind: c.Equity},
			{Code: "sales", Kind: c.Income},
		},
		Rates:    []c.ExchangeRate{{Currency: "EUR", Closing: "1.20", Average: "1.10"}},
		Holdings: []c.Holding{{Owner: "A", Company: "B", Percent: "80", EquityAtPurchase: 500_00, Rate: "1"}},
		Companies: []c.Company{
			{Name: "A", Currency: "USD", Balances: []c.Balance{
				{Account: "assets", Amount: 400_00, Dealing: c.Dealing{Kind: c.Investment, Partner: "B"}},
				{Account: "assets", Amount: 125_00, Dealing: c.Dealing{Kind: c.Debt, Partner: "B"}},
				{Account: "capital", Amount: -525_00},
			}},
			{Name: "B", Currency: "EUR", Balances: []c.Balance{
				{Account: "assets", Amount: 800_00},
				{Account: "loans", Amount: -100_00, Dealing: c.Dealing{Kind: c.Debt, Partner: "A"}},
				{Account: "capital", Amount: -500_00, Rate: "1"},
				{Account: "sales", Amount: -200_00},
			}},
		},
	})
	if err != nil {
		log.Fatal(err) // A *c.Refusal says what to correct.
	}
	for _, d := range report.Differences {
		fmt.Println(d.Payee, "and", d.Payer, "differ by", d.Amount)
	}
	fmt.Printf("profit %v, of which %v is the outside owners'\n", report.Profit, report.Outside[0].Profit)
}
```

`go run .` prints the disagreement, the group's profit, and the part of it that belongs to B's outside
owners:

```text
A and B differ by 5.00
profit 220.00, of which 44.00 is the outside owners'
```

## What to pass in
[go/group.go](go/group.go) describes each field of a `Group`.

- **Balances** are each company's whole trial balance, in its own currency, and in one shared chart of
  accounts. Debits are positive, credits are negative, and they add up to zero.
- **Dealings** are the balances that are with another company in the group. Give each its own line, and
  *mark* it with its kind, its partner and, if you like, a reference such as an invoice number. The
  kinds are debt, goods, service, dividend and investment. Mark a buyer's purchases in full, and not its
  stock.
- **Rates** turn each currency into the group's. Assets and liabilities use the closing rate, and income
  and expenses use the average. A foreign company's equity needs a historical rate on each line, and so
  do its investments and dividends within the group. What the rates leave over goes to the translation
  reserve.
- **Holdings** give each owner's percentage, and the company's equity when the shares were bought. What
  was paid beyond that share is goodwill. Subsidiaries can own subsidiaries.
- **Sales** list the goods that were sold within the group, and how many units have *gone*, which means
  that they've left it. The profit on the rest is *held back*. This period's sales have to add up to
  what each seller marked for each buyer. Also list each *earlier* sale, from a past period, whose goods
  were still in the group when this one began, and set its `Earlier`.

## What comes back
[go/report.go](go/report.go) describes each field of a `Report`.

- **Figures** are the group's trial balance. Each is the sum of its lines in `Books`, which has each
  company's balances in the group's currency, and in `Adjustments`.
- **The profit** is given for the whole group and for the parent's owners. `Outside` has the profit and
  the equity of each company's outside owners.
- **Differences** are the deals that two companies disagree about. A *deal* is all the lines that the
  two have marked with one kind and one reference, in one direction. Its *payee* is the company that's
  owed or that earns, and the other is its *payer*. A difference isn't an error. It has both companies'
  figures, and its amount, which is the payee's less the payer's, stays in an "unmatched" account.
- **Explanations** are the parts of a gap between two companies that aren't a dispute, because they come
  from exchange rates or from something in transit. You only get them if you give invoice amounts or
  items in transit, as described below.

If the input is incomplete or contradicts itself, the close is *refused*. You then get a `*Refusal` in
place of a report, with a reason for your program and a message that says what to correct. If a rate, a
percentage or a kind is malformed, or an invoice amount or an item has a currency with no rates, the
message says where it is. Items are counted from 1, so "item 2" is the second.

## Finer points
[NOTES.md](NOTES.md) has the few rules that this page leaves out, such as how odd cents fall.

### Goods that are sold on within the group
A *resale* passes on goods that its seller got from another listed sale. Name that sale as its `Source`,
and give the reseller's own cost. Each sale names the stock account that its buyer holds the goods in.
Held-back profit follows the goods through any chain of resales, and comes out of the accounts that hold
them at the end of the period.

A resale is refused if its cost is below its units' part of what was paid for them, rounded down to a
cent. What was paid is the source's price, if the two sellers use one currency. If the buyer booked
another figure, give that on the source as `BookedByBuyer`, and the cost is checked against it instead,
across currencies too. This *buyer's figure* is in the buyer's currency and net of credits, and can be
zero but not negative. It's taken on trust, and changes nothing in the report.

```go
booked := c.Money(99_000_00)
group.Sales = []c.Sale{{
	ID: "INV-1", Seller: "A", Buyer: "B", Units: 10, Price: 100_000_00, Cost: 70_000_00,
	BookedByBuyer: &booked, StockAccount: "stock", CostAccount: "cost of sales",
}, {
	ID: "INV-2", Seller: "B", Buyer: "C", Units: 10, Price: 120_000_00, Cost: 99_000_00,
	Source: "INV-1", StockAccount: "stock", CostAccount: "cost of sales",
}}
```

### Returns, rebates and extra charges on an earlier sale
Give the sale's units, price and cost as they stand at the end of this period. Put all three as they
stood at its start, which are its *opening* figures, in `Opening`. List it even if its goods had all
gone by then. Both companies mark the credit or charge as `Goods`, the seller in an income account and
the buyer in an expense. The change in price counts with this period's sales. Here, B has sent back 4 of
10 units, for a credit of 40,000.00:

```go
group.Sales = []c.Sale{{
	ID: "INV-1", Seller: "A", Buyer: "B", Units: 6, Price: 60_000_00, Cost: 42_000_00,
	StockAccount: "stock", CostAccount: "cost of sales",
	Earlier: &c.Earlier{Opening: &c.Opening{Units: 10, Price: 100_000_00, Cost: 70_000_00}},
}}
```

If all 10 go back, the sale's units, price and cost are zero. Leave it out of later periods' closes. A
sale with no `Opening` is taken to have begun the period with the figures that it has now.

A rebate on goods that were already sold on comes off the resale's cost too. If the resale is an earlier
one, its old cost goes in its own `Opening`. That opening cost is checked against the source's opening
figures, as the cost is against the price, unless the source gives its buyer's figure.

If an outsider returns goods, take them off `UnitsGone`, which can be less than `Earlier.UnitsGone`.
Their profit is held back again, so list their sale, with its sources, even if all had gone at the
start.

### Invoice amounts
Two companies can agree on an invoice and still book it at different rates. So a line for a debt, goods
or a service may also give its *invoice amount*, in the invoice's currency. Without one, the line is in
its company's currency. Here, B has booked a fee of 10,000.00 dollars in euros:

```go
c.Balance{
	Account: "overheads", Amount: 9_803_92, Dealing: c.Dealing{Kind: c.Service, Partner: "A"},
	Invoice: c.CurrencyAmount{Currency: "USD", Amount: 10_000_00},
}
```

An invoice amount is refused on any other kind of line. It's also refused if its sign differs from its
line's, if it's in the company's own currency but unequal to its line, or if its currency has no rates.

### Items in transit
An *item* is cash or goods that one company has booked and the other hasn't yet. It has a currency and
an amount above zero. It counts toward the payer's side of the deals that it names, at the closing rate
for a debt and the average for goods.

```go
owed := c.DebtID{Payee: "A", Payer: "B", Reference: "trade"}
group.InTransit = []c.Item{
	{Currency: "USD", Amount: 40_000_00, Contents: c.Cash{Debt: owed, Account: "cash"}},
	{Currency: "USD", Amount: 100_000_00, Contents: c.GoodsAtEnd{Sale: "INV-2", Reference: "2", Debt: owed}},
	{Currency: "USD", Amount: 80_000_00, Contents: c.GoodsAtStart{Sale: "INV-1", Reference: "1"}},
}
```

- **Cash** is added to its debt and to an asset account.
- **Goods at the end** of the period name a listed sale, its goods reference, and a debt between its two
  companies. If the buyer paid in advance, it's that debt's payee. They're added to both deals, put into
  the sale's stock account and taken out of its cost account. The profit on them is still held back.
- **Goods at the start** of the period name an earlier sale and the purchase's reference. They're taken
  off that purchase, and put into the cost account. List goods twice if they were in transit on both
  days.

Goods are refused if, on their day, their sale had no units or any had gone, or if those of its items
that are in the seller's currency came to more than its price. So are unknown companies, accounts, sales
and currencies. Otherwise an item is trusted, and a wrong amount or reference just leaves a difference.

### How a deal is compared
Each deal is compared in one of three ways.

1. **It's translated afresh** if it has an invoice amount or an item, and all of its lines and items are
   in one currency. It's disputed just when the two sides' totals differ in that currency. Each total is
   translated again, at the closing rate for a debt and otherwise the average, and only the gap between
   them stays unmatched. The difference's `Gap` has that gap in the invoice's currency.
2. **It's compared net of its items** if it has an item and is in several currencies. The booked figures
   are compared in the group's currency alone, and nothing is put down to rates.
3. **Otherwise it's compared as it's booked.** It's disputed if the two sides differ in the group's
   currency, in one that both companies use, or in sign.

There's no tolerance, and a difference is listed even if it's worth 0.00 in the group's currency. Lines
of 0.00 are left out, with or without invoice amounts, so a debt that's been paid off can stay in the
trial balance. They're still checked, and still count as marking their reference.

When a deal is translated afresh, the change in each side is that company's *exchange difference*. For
trade, it goes to an account that's part of the profit. For a debt, it goes to the company's translation
reserve, which its outside owners share. So exchange on a debt reaches the profit only when the company
revalues the debt in its own books. Pass a revalued debt as one line, with its invoice amount.

`Report.Explanations` has each item's effect on each deal, in the order of the items, and then each
exchange difference that isn't zero. Like a difference, each is the payee's figure less the payer's. At
an average of 1.10, B's fee above is 10,784.31, so its exchange difference explains -784.31.

### Purchases that only the buyer has marked
If only the buyer has marked a purchase of goods, its sale may have been left off the list, and then all
of the profit would count. So the close is refused unless the seller has a sale that the purchase could
belong to. Such sales are the purchase's *cover*. One kind is a sale under another reference. The other
is a *carried* sale, which is an earlier one with no units gone when the period began.

**If the seller and the buyer use one currency,** their cover is an amount. It's what the seller's
figure exceeds the buyer's by, under each reference where it does, plus the opening prices of the
carried sales. It has to be at least what those purchases need, which is normally what they were booked
at.

Goods can arrive at another rate than they were invoiced at, so there's one limit on that need. Take the
purchases that goods at the start name, and that are left with no difference. Together, they need no
more than the opening prices of the sales that those items name, with each sale counted once. Otherwise
cover, and the check that sales add up, take no notice of invoice amounts or items.

**If they use two currencies,** a purchase needs cover whenever the seller's figure for it isn't above
zero. One *open* sale of any amount will do, which is a carried sale, or one that the buyer has booked
nothing against.

The refusal gives the purchases' references, or the first ten.

### The result in whole dollars or thousands
Give a rounding unit, and `Report.Rounded` has the figures, the outside shares, the profit and the
parent's part of it in multiples of that unit. Nothing else in the report changes.

```go
group.RoundingUnit = 1_000_00 // For whole dollars, it's 1_00.
report, err := c.Consolidate(group)
if err != nil {
	log.Fatal(err)
}
for _, figure := range report.Rounded.Figures {
	// Each is still money, so 12,345.67 has become 12,000.00, and this prints 12.
	fmt.Println(figure.Heading, int64(figure.Amount/group.RoundingUnit))
}
```

Any amount above zero will do. With zero, `Rounded` is nil. A unit below zero is refused, and so is a
close with an amount whose nearest multiple, or one that it has to move to, is too large to hold.

The rounded result adds up as the exact one does. The figures balance, the profit is the income less the
expenses, the owners' parts add up to it, and the outside owners' two figures are the totals of their
shares. Each amount is its nearest multiple, with a half going away from zero, if those all add up.
Otherwise some *give way*, and move to the multiple on their other side:
- The group's profit never does. The parent's part and each outside share's profit are parts of that one
  total. They only give way to add up to it, or to keep the outside profit figure within a unit.
- In each total, as few move as can, starting with those nearest to halfway. An unmatched account only
  moves if nothing else in its total can.
- None ends up a whole unit from its exact amount, so zero stays zero.

So in thousands, cash of 1,300.00, stock of 1,400.00 and capital of -2,700.00 are 1, 2 and -3. A small
unmatched figure can round to zero, so look for disputes in `Report.Differences`, which stays exact.

## Limits
The library follows IFRS 10 and IAS 21 in outline. It leaves out tax on adjustments, impairment, fair
values at purchase, the outside owners' goodwill, and profit on fixed assets that are sold within the
group. Holdings can't change during the period, so for a company that was bought in it, close its profit
up to that day into its equity first.

### Books that need preparing
- **Write-downs of internal stock, investments or debts count twice,** since the library already takes
  out the profit or the balance that they're against. Reverse them before you pass the books in.
- **A fee that the buyer adds to its stock is profit at once** if it's marked as a service. Mark it as
  goods, and list it as a sale.
- **A payee shouldn't credit an expense** for goods or a recharge, since it's then taken for a payer.
  That gives false differences or a refusal, or lets the profit on goods count. Mark it in an income
  account.
- **A late correction of last period's purchase can be refused** for lack of cover, if some of its
  sale's units had gone. If the two use one currency, give the seller a line of 0.00 under the same
  reference, and it's shown as a difference.
- **The equity at purchase isn't checked** against the books. Include any capital that was paid in
  later, or that becomes goodwill. On the company's own lines, give the equity that was bought the rate
  of the day that it was bought.
- **Cash in transit that overpays a debt shows as two differences.** Split it into one item for the
  debt, and one for the debt in the other direction.
- **Goods in transit are only stock if you list them.** If you don't, and the buyer has booked nothing,
  the profit still comes out of stock, which can go below zero.

### Mistakes that can get through
- **Nothing checks that every earlier sale is listed, or that a resale names its `Source`.** Either slip
  can make stock and profit wrong, with no difference shown.
- **Some input is taken on trust.** Nothing can find a dealing that neither company marked, or check a
  sale's cost, its buyer's figure or its count of units gone against the ledgers. A dividend to a
  company that isn't an owner is accepted, and so are units gone from a buyer that booked no purchase.
- **A resale's cost is trusted** if its source is in another currency and doesn't give the buyer's
  figure. Its opening cost is trusted if its source is in another currency, or does give that figure. A
  cost that's too low takes too much out of stock and profit, and an opening cost that's too low makes a
  profit from nothing. Neither shows a difference.
- **A rebate on goods that were already sold on has to come off the resale's cost too,** and nothing
  checks this. Otherwise profit and stock are too high by the rebate on the resold units that are still
  held.
- **A fee that only its payee has booked, or a dividend that only its payer has marked, counts as
  profit** until it's resolved. The difference is shown, so resolve it before you publish.
- **Cover can hide a sale that was never marked,** whose profit then counts until the difference that's
  shown is resolved. Cover is wide: it can be an earlier sale that had been sold on within the group, or
  across currencies an open sale of 0.01. In one currency, none is needed if the seller has any line
  under the purchase's reference, even one of 0.00. Once both have marked a deal, a buyer's higher
  figure is only a disagreement.
- **If the invoice amounts agree, a misbooking of any size passes as exchange.** Look through
  `Report.Explanations` for exchange differences that are too large for the rates.
- **A deal in several currencies isn't compared in any invoice's.** So if its booked figures agree, it
  can hide a gap in one invoice's currency. One line that lacks its invoice amount can be enough, unless
  it's 0.00. Give each currency a reference of its own.
- **Goods in transit in another currency than the seller's aren't held to their sale's price.** So
  goods at the start can make an earlier sale of any price account for a purchase.

### Results that may surprise you
- **Profit comes out of stock at the rate that it went in at.** So when rates move, internal trade can
  move stock against the translation reserve. Goods that cost 100.00 euros are stock of 120.00 at a
  closing rate of 1.20. Sold to another euro company for 150.00, with an average of 1.10, they're
  125.00.
- **A foreign seller's credit on an earlier sale can make a profit or a loss.** It's booked at this
  period's average rate, and any gap between that and the sale's own rate stays in the profit.
- **Two currencies are less forgiving than one.** Unless another sale accounts for it, a close is
  refused over an invoice that the buyer splits between the right reference and a wrong one, or a
  purchase under a reference that the seller has canceled or credited.
- **Equal amounts can be rounded differently,** and so can capital that hasn't changed between two
  years, since any figure may have to give way. A total that you work out yourself, such as all the
  assets, can be more than a unit from the exact one. The exact figures are always in the report too.
- **A sale's entry has a line for each stock account that holds its goods.** So a long chain whose
  buyers each keep some in a different account makes a large report: 2,000 such resales give two million
  lines.
- **The Go package can't be vendored,** since `go mod vendor` leaves the built library behind. Use a
  `replace` line, as shown above.

## What's proved, and what's tested
Stet's compiler proves the *claims* that are written in the code, for every input. A test only tries
some inputs. To run them all, use `stet prove --thorough` and then `stet test --thorough --scripts`.

### Proved of every report
These claims are on `consolidate`, in [consolidation.stet](consolidation.stet). The one on credits
follows from them, in [core/stock.stet](core/stock.stet).
- **It balances.** Every entry balances to the cent, and so do the final figures. Each account has one
  figure, which is exactly the sum of its lines in the books and adjustments.
- **The books are yours.** Each company's entry has a line for each of its balances, at the closing,
  average or historical rate that applies, to the nearest cent. Anything else is in the translation
  reserve.
- **Dealings are canceled.** Each asset, liability, income and expense in your chart holds just the
  balances with outsiders, the items in transit, and the adjustments for profit in stock.
- **Disagreements are shown.** A deal is listed just when it's disputed, by the rules in [How a deal is
  compared](#how-a-deal-is-compared). A difference has both companies' booked figures, what stays
  unmatched, and any gap in the invoice's currency. The three unmatched figures are exactly the totals
  of what's listed, and only the one for trade is part of the profit.
- **No rate hides a dispute** in the invoice's currency, if all of the deal is in that currency. Nor
  does one hide a deal that only one company has booked, if it's compared as booked and has no item.
- **Explanations add up.** Each item's effects and each exchange difference that isn't zero are listed,
  with the amounts that those rules give. For each deal, they and what's unmatched add up to the gap
  between the two companies' books. The figure for exchange differences is the total of those on trade.
- **Explaining earns nothing.** No entry for an item or an exchange difference changes any company's
  income less its expenses.
- **Profit waits for the goods to leave.** Each listed sale's profit on the units that are still in
  the group, counted through any chain of resales, is taken out of stock and charged to the seller.
  It goes to the cost account, apart from what was held back when the period began, which
  comes from the opening figures. A wholly returned sale holds nothing back at the end. No fraction of
  a cent counts early, in the seller's currency. It comes out at the rate that it went in at, even if
  the stock is at another. This period's listed sales, with the changes in earlier ones' prices, add
  up to what each seller marked for each buyer in its income accounts.
- **It comes out of the accounts that hold the goods.** Each bears its units' part of what a sale holds
  back, to within a cent. One that holds none of a sale's units bears none of its profit.
- **No resale has too low a cost,** where that can be checked. It's at least its units' part, rounded
  down, of the buyer's figure, or else of its source's price if they have one currency. In that last
  case, the same goes for an earlier resale's opening figures.
- **A credit in the group's currency is offset.** If none of an earlier sale's units were outside the
  group at the start or the end, what's held back moves by exactly the change in its price less the
  change in its cost. That leaves out a wholly returned sale whose price and cost still differ. A
  foreign seller's credit can make a profit or a loss, if the average rate isn't the sale's.
- **Purchases have their cover.** For a seller and a buyer with one currency, the purchases of goods
  that only the buyer has marked need no more than their cover. They need what they were booked at,
  apart from the limit above for those that goods at the start leave with no difference.
- **The profits add up.** The group's profit is the income less the expenses in the figures, and the
  parent's and the outside owners' parts add up to it. The outside owners' two figures are the totals
  of their listed shares.
- **Outside owners get their percentage of the profit.** Each partly held company has one share, for
  the percentage that the group doesn't hold. The share's profit is within a cent of that percentage of
  what the company earned. That's its income less its expenses in the report, before trade is canceled,
  plus its part, again to within a cent, of what each company that it holds earned.
- **The rounded result adds up, and stays close.** There's one just when the unit is above zero, with
  the same accounts, companies and percentages in the same order. Each amount is a multiple of the unit,
  and less than a unit from its exact amount. The figures balance, and the profits add up as above. The
  group's profit is its nearest multiple, and so is every other amount if those all add up.

The rules about goods hold for the sales as you list them, and can't make up for one that's missing.

### Proved of single steps
These are proved of one step each, and not of the whole close.
- **The check of purchases** finds unlisted sales only when the cover falls short
  ([core/cover.stet](core/cover.stet)). That leaves out a close where two companies with different
  currencies have booked different figures for goods, even if invoice amounts or items explain the gap.
- **The check of a resale's cost** against the buyer's figure refuses it just when it's below its units'
  part, rounded down ([core/sales.stet](core/sales.stet)).
- **Rounding** only refuses a result that has an amount within a unit of being too large
  ([core/final_result.stet](core/final_result.stet)). Short of that size, it leaves the parent's part at
  its nearest multiple if the owners' nearest parts both add up and keep the outside profit figure
  within a unit.

It's also proved that the library's own arithmetic never overflows unnoticed. The order in which
companies and resales are worked through isn't proved. It's checked on every call, and a wrong one
would stop the call.

### Only tested
Tests check the following, and no claim covers them.
- That valid books are accepted, and most refusals. Those include a purchase in another currency that
  no sale accounts for, other bad opening figures, an investment below zero, and bad invoice amounts
  and items.
- That, rounding and moving rates aside, the group's whole profit and stock are unchanged by a credit
  that both companies book rightly, and that reselling a misbooked invoice makes no profit. Those depend
  on the companies' own entries.
- That the profit, and each owner's part, are the same to the cent with invoice amounts and items as
  without them, and are rounded the same.
- That naming other stock accounts changes no other figure, and no owner's part.
- That a rounding unit changes nothing else in the report, and which amounts give way, and how many,
  when the nearest multiples don't all add up.
- That no other way to round the owners' parts would move fewer of them.
- The amounts of goodwill, bargain gains, the reserves, the equity accounts and each outside share's
  equity, including their parts of exchange on a debt, and which company a canceled dividend is taken
  from.
- That each entry for a deal has the right purpose. What a company earned is read from those, so a
  wrong one could change the outside owners' profit and leave every claim true.
- Which refusal is given when several apply, for some of the faults.
- All of the Go code, and the complete example on this page.

Besides examples, the tests have three kinds of generated group. Histories of trade, with misbooked
invoices, rebates, extra charges and returns, including outsiders', have to consolidate to the ledger of
one business. Messy groups, with any shape of ownership, moving rates, odd cents, goodwill, credits,
disagreements, invoice amounts and items together, have to match a plain calculation: exactly, or to
within the rounding where an amount is shared among owners. Listed sales of goods in one currency, with
up to one slip on each invoice, have to get a report, and arbitrary marks and items have to be refused
just when a plain calculation finds no cover. There are also groups with 800,000 balances and with
200,000 items, which take a few seconds and over a gigabyte.
