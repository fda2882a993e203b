package consolidation

import (
	"fmt"
	"testing"
)

// Each company owns the next, and the same goods go round the group again and again, so that both
// chains are as deep as they can be. Each sale's debt is booked a cent short by the buyer.
func longChains(companies, sales int) Group {
	group := Group{Parent: "0", Currency: "USD", Accounts: []Account{
		{"stock", Asset}, {"shares", Asset}, {"owed", Asset}, {"sales", Income}, {"costs", Expense},
	}}
	for i := range companies {
		group.Companies = append(group.Companies, Company{Name: fmt.Sprint(i), Currency: "USD"})
	}
	for i := range companies - 1 {
		owner, owned := &group.Companies[i], group.Companies[i+1].Name
		group.Holdings = append(group.Holdings, Holding{Owner: owner.Name, Company: owned, Percent: "99.9"})
		owner.Balances = []Balance{{Account: "shares", Dealing: Dealing{Kind: Investment, Partner: owned}}}
	}

	source := ""
	for i := range sales {
		seller, buyer := &group.Companies[i%companies], &group.Companies[(i+1)%companies]
		id, cost, price := fmt.Sprint("sale ", i), Money(i)*10_00, Money(i+1)*10_00
		group.Sales = append(group.Sales, Sale{
			ID: id, Source: source, Seller: seller.Name, Buyer: buyer.Name,
			Units: 10, Price: price, Cost: cost, StockAccount: "stock", CostAccount: "costs",
		})
		seller.Balances = append(seller.Balances,
			Balance{Account: "owed", Amount: price, Dealing: Dealing{Debt, buyer.Name, id}},
			Balance{Account: "sales", Amount: -price, Dealing: Dealing{Goods, buyer.Name, id}},
			Balance{Account: "costs", Amount: cost},
			Balance{Account: "stock", Amount: -cost})
		buyer.Balances = append(buyer.Balances,
			Balance{Account: "owed", Amount: 1 - price, Dealing: Dealing{Debt, seller.Name, id}},
			Balance{Account: "costs", Amount: price, Dealing: Dealing{Goods, seller.Name, id}},
			Balance{Account: "costs", Amount: -price},
			Balance{Account: "stock", Amount: price - 1})
		source = id
	}
	return group
}

func TestLargeGroups(t *testing.T) {
	const sales = 100_000
	for _, companies := range []int{5, 20_000} {
		t.Run(fmt.Sprint(companies, " companies"), func(t *testing.T) {
			report := mustConsolidate(t, longChains(companies, sales))
			expect(t, nonzeroFigures(report), map[string]Money{"stock": -sales, "unmatched debts": sales})
			expect(t, len(report.Differences), sales)
			expect(t, len(report.Outside), companies-1)
		})
	}
}
