# Company group consolidation

A library for Go programs that reports a group of companies as one business. It translates
currencies, cancels debts, trade, dividends and investments within the group, takes out the profit on
goods that are still inside it, and works out the outside owners' share. It returns the figures with
every adjustment behind them. It's written in Stet, and reads and writes nothing itself.

## Run it
You need Stet, Go 1.22 or later, and a C compiler.

    stet release consolidation.stet --lib c -o go/lib
    cd go && go run ./cmd/close

That prints the close of five companies, whose books are in
[go/cmd/close/ledgers.go](go/cmd/close/ledgers.go). To call the package from your own module, run this
there, with the path of this project's go/ folder:

    go mod edit -require consolidation@v0.0.0 -replace consolidation=PATH

```go
package main

import (
	"fmt"
	"log"

	c "consolidation"
)

func main() {
	report, err := c.Consolidate(c.Group{
		Parent:   "A",
		Currency: "USD",
		Accounts: []c.Account{
			{Code: "assets", Kind: c.Asset},
			{Code: "loans", Kind: c.Liability},
			{Code: "capital", Kind: c.Equity},
			{Code: "sales", Kind: c.Income},
		},
		Rates:    []c.ExchangeRate{{Currency: "EUR", Closing: "1.20", Average: "1.10"}},
		Holdings: []c.Holding{{Owner: "A", Company: "B", Percent: "80", EquityAtPurchase: 500_00, Rate: "1"}},
		Companies: []c.Company{
			{Name: "A", Currency: "USD", Balances: []c.Balance{
				{Account: "assets", Amount: 400_00, Dealing: c.Dealing{Kind: c.Investment, Partner: "B"}},
				{Account: "assets", Amount: 125_00, Dealing: c.Dealing{Kind: c.Debt, Partner: "B"}},
				{Account: "capital", Amount: -525_00},
			}},
			{Name: "B", Currency: "EUR", Balances: []c.Balance{
				{Account: "assets", Amount: 800_00},
				{Account: "loans", Amount: -100_00, Dealing: c.Dealing{Kind: c.Debt, Partner: "A"}},
				{Account: "capital", Amount: -500_00, Rate: "1"},
				{Account: "sales", Amount: -200_00},
			}},
		},
	})
	if err != nil {
		log.Fatal(err) // A *c.Refusal says what to correct.
	}
	for _, d := range report.Differences {
		fmt.Println(d.Payee, "and", d.Payer, "differ by", d.Amount) // A and B differ by 5.00
	}
	fmt.Println(report.Profit, report.Outside[0].Profit) // 220.00 44.00
}
```

## What to pass in
[go/group.go](go/group.go) describes each field, and [go/report.go](go/report.go) the result.

- **Balances** are each company's whole trial balance, in cents of its own currency, and in one shared
  chart of accounts. Debits are positive, credits are negative, and they add up to zero.
- **Dealings** are the balances that are with another company in the group. Give each its own line,
  with its kind and partner. Mark a buyer's purchases in full, and not its stock.
- **Rates.** Assets and liabilities use the closing rate, and income and expenses the average. A
  foreign company's equity needs a historical rate on each line, and so do its investments and
  dividends within the group. What the rates leave over goes to the translation reserve.
- **Holdings** give each percentage, and the company's equity when the shares were bought. What was
  paid beyond that share is goodwill. Subsidiaries can own subsidiaries.
- **Sales** list the goods sold within the group, and how many have since left it. This period's
  have to add up to what the seller booked. If goods were sold on inside the group, name the
  `Source`. If they were sold in an earlier period and still held when this one began, set `Earlier`.

Companies that disagree aren't an error. Each disagreement is in `Report.Differences`, and its amount
stays in an "unmatched" account. [NOTES.md](NOTES.md) has the finer rules, and what isn't covered.

## What's proved, and what's tested
These are proved of every report that the Stet library returns:
- Every entry balances to the cent, and so do the final figures.
- Each figure is exactly the sum of the lines for it in the books and adjustments that are returned.
- If two companies keep their books in one currency, and differ about what one owes the other, the
  report lists that debt with the figure from each one's books.

These are proved of single steps, and what's passed from one step to the next is only tested:
- A deal of any kind is listed just when its two sides differ, with the right figures. All that its
  two sides leave over goes to the unmatched account.
- Given how many of a sale's units have left the group, no more than their part of its profit counts,
  and less than a cent of that part is held back, in the seller's currency. Counting those units
  through resales is only tested.
- When an amount is shared among a company's owners, the parts add up to it, and the outside owners'
  part is within a cent of their percentage. Finding the amounts to share is only tested.
- An amount is translated to the nearest cent. Choosing its rate is only tested.

It's also proved that the library's own arithmetic never overflows unnoticed. That valid books are
accepted is only tested, as are goodwill, dividends, most refusals, and all of the Go code. The tests
include generated histories, whose consolidation has to equal the ledger of one business, and a group
with 800,000 balances, which takes a few seconds and over a gigabyte.
