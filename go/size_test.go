package consolidation

import (
	"fmt"
	"testing"
)

// Each company owns the next, and the same goods go round the group again and again, so that both
// chains are as deep as they can be. Each sale's debt is booked a cent short by the buyer.
func longChains(companies, sales int) Group {
	group := Group{Parent: "0", Currency: "USD", Accounts: []Account{
		{"stock", Asset}, {"shares", Asset}, {"owed", Asset}, {"sales", Income}, {"costs", Expense},
	}}
	for i := range companies {
		group.Companies = append(group.Companies, Company{Name: fmt.Sprint(i), Currency: "USD"})
	}
	for i := range companies - 1 {
		owner, owned := &group.Companies[i], group.Companies[i+1].Name
		group.Holdings = append(group.Holdings, Holding{Owner: owner.Name, Company: owned, Percent: "99.9"})
		owner.Balances = []Balance{{Account: "shares", Dealing: Dealing{Kind: Investment, Partner: owned}}}
	}

	source := ""
	for i := range sales {
		seller, buyer := &group.Companies[i%companies], &group.Companies[(i+1)%companies]
		id, cost, price := fmt.Sprint("sale ", i), Money(i)*10_00, Money(i+1)*10_00
		group.Sales = append(group.Sales, Sale{
			ID: id, Source: source, Seller: seller.Name, Buyer: buyer.Name,
			Units: 10, Price: price, Cost: cost, StockAccount: "stock", CostAccount: "costs",
		})
		seller.Balances = append(seller.Balances,
			Balance{Account: "owed", Amount: price, Dealing: Dealing{Debt, buyer.Name, id}},
			Balance{Account: "sales", Amount: -price, Dealing: Dealing{Goods, buyer.Name, id}},
			Balance{Account: "costs", Amount: cost},
			Balance{Account: "stock", Amount: -cost})
		buyer.Balances = append(buyer.Balances,
			Balance{Account: "owed", Amount: 1 - price, Dealing: Dealing{Debt, seller.Name, id}},
			Balance{Account: "costs", Amount: price, Dealing: Dealing{Goods, seller.Name, id}},
			Balance{Account: "costs", Amount: -price},
			Balance{Account: "stock", Amount: price - 1})
		source = id
	}
	return group
}

func TestLargeGroups(t *testing.T) {
	const sales = 100_000
	for _, companies := range []int{5, 20_000} {
		t.Run(fmt.Sprint(companies, " companies"), func(t *testing.T) {
			report := mustConsolidate(t, longChains(companies, sales))
			expect(t, nonzeroFigures(report), map[string]Money{"stock": -sales, "unmatched debts": sales})
			expect(t, len(report.Differences), sales)
			expect(t, len(report.Outside), companies-1)
		})
	}
}

// A and B sell goods back and forth, for 0.01 a unit more each time. Each buyer keeps one unit, in the
// next of these accounts.
func keptAlongTheWay(sales int, accounts []string) Group {
	group := emptyGroup()
	for _, code := range accounts {
		group.Accounts = append(group.Accounts, Account{code, Asset})
	}
	source := ""
	for i := range sales {
		seller, buyer := &group.Companies[i%2], &group.Companies[(i+1)%2]
		id, units, cost, account := fmt.Sprint(i), Money(sales-i), Money(1_00+i), accounts[i%len(accounts)]
		group.Sales = append(group.Sales, Sale{
			ID: id, Source: source, Seller: seller.Name, Buyer: buyer.Name, Earlier: &Earlier{},
			Units: int64(units), Price: units * (cost + 1), Cost: units * cost,
			StockAccount: account, CostAccount: "costs",
		})
		buyer.Balances = append(buyer.Balances,
			Balance{Account: account, Amount: cost + 1}, Balance{Account: "cash", Amount: -cost - 1})
		source = id
	}
	return group
}

func TestGoodsHeldAllAlongAChain(t *testing.T) {
	accounts := []string{"materials", "parts", "finished goods", "spares", "samples"}
	figures := nonzeroFigures(mustConsolidate(t, keptAlongTheWay(100_000, accounts)))
	for _, code := range accounts {
		expect(t, figures[code], 20_000_00)
	}
}

// A lists every sale to B, which books one invoice in 50 a cent too high, and one in 100 under a
// mistyped reference.
func badlyBooked(invoices int) Group {
	group := emptyGroup()
	a, b := &group.Companies[0], &group.Companies[1]
	for i := range invoices {
		id, price := fmt.Sprint("INV-", i), Money(i+1)*10_00
		group.Sales = append(group.Sales, Sale{
			ID: id, Seller: "A", Buyer: "B", Units: 1, Price: price, StockAccount: "stock", CostAccount: "costs",
		})
		reference, booked := id, price
		if i%50 == 0 {
			booked++
		} else if i%100 == 1 {
			reference = fmt.Sprint("INV", i)
		}
		a.Balances = append(a.Balances,
			Balance{Account: "sales", Amount: -price, Dealing: Dealing{Goods, "B", id}},
			Balance{Account: "cash", Amount: price})
		b.Balances = append(b.Balances,
			Balance{Account: "costs", Amount: booked, Dealing: Dealing{Goods, "A", reference}},
			Balance{Account: "cash", Amount: -booked})
	}
	return group
}

func TestManyBadlyBookedInvoices(t *testing.T) {
	const invoices = 100_000
	report := mustConsolidate(t, badlyBooked(invoices))
	expect(t, len(report.Differences), invoices/50+2*invoices/100)
	expect(t, nonzeroFigures(report)["unmatched trade"], Money(invoices/50))
}

// Last period, A and B sold the same goods back and forth, for 10.00 more each time. Every sale now
// has a rebate of 1.00, which also comes off the cost of the next.
func rebatedChain(sales int) Group {
	group := emptyGroup()
	source, cost, openingCost := "", Money(70_00), Money(70_00)
	for i := range sales {
		seller, buyer := &group.Companies[i%2], &group.Companies[(i+1)%2]
		id, price := fmt.Sprint("sale ", i), openingCost+9_00
		group.Sales = append(group.Sales, Sale{
			ID: id, Source: source, Seller: seller.Name, Buyer: buyer.Name, BookedByBuyer: &price,
			Units: 10, Price: price, Cost: cost, StockAccount: "stock", CostAccount: "costs",
			Earlier: &Earlier{Opening: &Opening{Units: 10, Price: price + 1_00, Cost: openingCost}},
		})
		seller.Balances = append(seller.Balances,
			Balance{Account: "sales", Amount: 1_00, Dealing: Dealing{Goods, buyer.Name, id}},
			Balance{Account: "cash", Amount: -1_00})
		buyer.Balances = append(buyer.Balances,
			Balance{Account: "costs", Amount: -1_00, Dealing: Dealing{Goods, seller.Name, id}},
			Balance{Account: "cash", Amount: 1_00})
		source, cost, openingCost = id, price, price+1_00
	}

	holder := &group.Companies[sales%2]
	holder.Balances = append(holder.Balances,
		Balance{Account: "stock", Amount: cost},
		Balance{Account: "costs", Amount: 1_00},
		Balance{Account: "cash", Amount: -openingCost})
	return group
}

func TestManyRebates(t *testing.T) {
	report := mustConsolidate(t, rebatedChain(100_000))
	expect(t, []Money{report.Profit, nonzeroFigures(report)["stock"]}, []Money{0, 70_00})
	expect(t, len(report.Differences), 0)
}

// A invoices B in dollars, which B books in euros at a rate of 1. Every sale is for 30.00, of which
// 10.00 is still at sea, and B has sent 5.00 that A hasn't got.
func allInTransit(invoices int) Group {
	group := emptyGroup()
	group.Accounts = append(group.Accounts, Account{"owed", Asset})
	group.Rates = []ExchangeRate{{"EUR", "1.2", "1.1"}}
	a, b := &group.Companies[0], &group.Companies[1]
	b.Currency, group.Holdings[0].Rate = "EUR", "1"
	for i := range invoices {
		id := fmt.Sprint("INV-", i)
		group.Sales = append(group.Sales, Sale{
			ID: id, Seller: "A", Buyer: "B", Units: 3, Price: 30_00, Cost: 30_00,
			StockAccount: "stock", CostAccount: "costs",
		})
		a.Balances = append(a.Balances,
			Balance{Account: "sales", Amount: -30_00, Dealing: Dealing{Goods, "B", id}},
			Balance{Account: "owed", Amount: 30_00, Dealing: Dealing{Debt, "B", id}})
		b.Balances = append(b.Balances,
			Balance{"costs", 20_00, "", Dealing{Goods, "A", id}, CurrencyAmount{"USD", 20_00}},
			Balance{"owed", -15_00, "", Dealing{Debt, "A", id}, CurrencyAmount{"USD", -15_00}},
			Balance{Account: "cash", Amount: -5_00})
		group.InTransit = append(group.InTransit,
			Item{"USD", 10_00, GoodsAtEnd{id, id, DebtID{"A", "B", id}}},
			Item{"USD", 5_00, Cash{DebtID{"A", "B", id}, "cash"}})
	}
	return group
}

func TestManyItemsAndInvoiceAmounts(t *testing.T) {
	const invoices = 100_000
	report := mustConsolidate(t, allInTransit(invoices))
	figures := nonzeroFigures(report)
	expect(t, []Money{figures["stock"], figures["exchange differences"]}, []Money{invoices * 10_00, invoices * 2_00})
	expect(t, []int{len(report.Differences), len(report.Explanations)}, []int{0, 5 * invoices})
}

// Last period A invoiced each sale at 10.00 euros, as 10.50. B now books it at 11.00.
func allArrived(invoices int) Group {
	group := emptyGroup()
	group.Rates = []ExchangeRate{{"EUR", "1.2", "1.1"}}
	b := &group.Companies[1]
	for i := range invoices {
		id := fmt.Sprint("INV-", i)
		group.Sales = append(group.Sales, Sale{
			ID: id, Seller: "A", Buyer: "B", Units: 1, Price: 10_50, Cost: 7_00, Earlier: &Earlier{},
			StockAccount: "stock", CostAccount: "costs",
		})
		b.Balances = append(b.Balances,
			Balance{"costs", 11_00, "", Dealing{Goods, "A", id}, CurrencyAmount{"EUR", 10_00}},
			Balance{Account: "cash", Amount: -11_00})
		group.InTransit = append(group.InTransit, Item{"EUR", 10_00, GoodsAtStart{id, id}})
	}
	return group
}

func TestManyGoodsArrive(t *testing.T) {
	expect(t, len(mustConsolidate(t, allArrived(100_000)).Differences), 0)
}

// A holds 60% of each company, which has earned 1.00 and keeps 0.60 of it in an account of its own. So
// no such account, and no outside share, is a whole dollar.
func manyOddAmounts(companies int) Group {
	group := Group{Parent: "A", Currency: "USD", RoundingUnit: 1_00, Accounts: []Account{
		{"cash", Asset}, {"shares", Asset}, {"sales", Income},
	}}
	parent := Company{Name: "A", Currency: "USD"}
	for i := range companies {
		name := fmt.Sprint(i)
		group.Accounts = append(group.Accounts, Account{name, Asset})
		group.Holdings = append(group.Holdings, Holding{Owner: "A", Company: name, Percent: "60"})
		group.Companies = append(group.Companies, Company{name, "USD", []Balance{
			{Account: name, Amount: 60}, {Account: "cash", Amount: 40}, {Account: "sales", Amount: -1_00},
		}})
		parent.Balances = append(parent.Balances,
			Balance{Account: "shares", Dealing: Dealing{Kind: Investment, Partner: name}})
	}
	group.Companies = append(group.Companies, parent)
	return group
}

func TestManyAmountsGiveWay(t *testing.T) {
	const companies = 100_000
	rounded := mustConsolidate(t, manyOddAmounts(companies)).Rounded
	accounts, profits := map[Money]int{}, map[Money]int{}
	for i, share := range rounded.Outside {
		accounts[rounded.Figures[3+i].Amount]++
		profits[share.Profit]++
	}
	expect(t, accounts, map[Money]int{0: 40_000, 1_00: 60_000})
	expect(t, profits, map[Money]int{0: 60_000, 1_00: 40_000})
}
