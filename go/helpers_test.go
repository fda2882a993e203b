package consolidation

import (
	"reflect"
	"testing"
)

// A holds all of B, which cost it nothing. Both use dollars, and have booked nothing else.
func emptyGroup() Group {
	return Group{
		Parent:   "A",
		Currency: "USD",
		Accounts: []Account{{"cash", Asset}, {"stock", Asset}, {"shares", Asset}, {"sales", Income}, {"costs", Expense}},
		Companies: []Company{
			{"A", "USD", []Balance{{Account: "shares", Dealing: Dealing{Kind: Investment, Partner: "B"}}}},
			{"B", "USD", nil},
		},
		Holdings: []Holding{{Owner: "A", Company: "B", Percent: "100"}},
	}
}

// A owns 62.5% of B, which is in euros. They disagree about a loan, and some of the goods that B
// sold to A last year are still in the group.
func pair() Group {
	return Group{
		Parent:   "A",
		Currency: "USD",
		Accounts: []Account{
			{"cash", Asset}, {"stock", Asset}, {"shares", Asset}, {"loans", Liability},
			{"capital", Equity}, {"sales", Income}, {"costs", Expense},
		},
		Rates: []ExchangeRate{{Currency: "EUR", Closing: "1.2", Average: "1.1"}},
		Companies: []Company{
			{"A", "USD", []Balance{
				{Account: "cash", Amount: 175_00},
				{Account: "stock", Amount: 100_00},
				{Account: "shares", Amount: 600_00, Dealing: Dealing{Kind: Investment, Partner: "Bé"}},
				{Account: "loans", Amount: 125_00, Dealing: Dealing{Debt, "Bé", "loan 1"}},
				{Account: "capital", Amount: -1000_00},
			}},
			{"Bé", "EUR", []Balance{
				{Account: "cash", Amount: 1300_00},
				{Account: "loans", Amount: -100_00, Dealing: Dealing{Debt, "A", "loan 1"}},
				{Account: "capital", Amount: -800_00, Rate: "1"},
				{Account: "sales", Amount: -400_00},
			}},
		},
		Holdings: []Holding{
			{Owner: "A", Company: "Bé", Percent: "62.5", EquityAtPurchase: 800_00, Rate: "1"},
		},
		Sales: []Sale{{
			ID: "s", Seller: "Bé", Buyer: "A", Units: 10, Price: 200_00, Cost: 100_00, UnitsGone: 6,
			Earlier: &Earlier{UnitsGone: 2, Rate: "2"}, StockAccount: "stock", CostAccount: "costs",
		}},
	}
}

func mustConsolidate(t *testing.T, group Group) *Report {
	t.Helper()
	report, err := Consolidate(group)
	if err != nil {
		t.Fatal(err)
	}
	return report
}

func expect[T any](t *testing.T, got, want T) {
	t.Helper()
	if !reflect.DeepEqual(got, want) {
		t.Errorf("got  %+v\nwant %+v", got, want)
	}
}

func nonzeroFigures(report *Report) map[string]Money {
	figures := map[string]Money{}
	for _, figure := range report.Figures {
		if figure.Amount != 0 {
			figures[figure.Heading.String()] = figure.Amount
		}
	}
	return figures
}
