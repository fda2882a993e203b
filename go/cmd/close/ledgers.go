package main

import c "consolidation"

// ledgers stands in for what a real job would read from its companies' accounting systems.
//
//	Alder (USD) owns 100% of Mill (USD), 75% of Shops (GBP) and 80% of Werk (EUR).
//	Werk owns 60% of Atelier (EUR).
func ledgers() c.Group {
	return c.Group{
		Parent:       "Alder",
		Currency:     "USD",
		RoundingUnit: thousand,
		Accounts: []c.Account{
			{Code: "cash", Kind: c.Asset},
			{Code: "stock", Kind: c.Asset},
			{Code: "receivables", Kind: c.Asset},
			{Code: "investments", Kind: c.Asset},
			{Code: "payables", Kind: c.Liability},
			{Code: "capital", Kind: c.Equity},
			{Code: "retained earnings", Kind: c.Equity},
			{Code: "dividends paid", Kind: c.Equity},
			{Code: "sales", Kind: c.Income},
			{Code: "other income", Kind: c.Income},
			{Code: "cost of sales", Kind: c.Expense},
			{Code: "overheads", Kind: c.Expense},
		},
		Rates: []c.ExchangeRate{
			{Currency: "EUR", Closing: "1.10", Average: "1.08"},
			{Currency: "GBP", Closing: "1.25", Average: "1.28"},
		},
		Companies: []c.Company{alder, mill, shops, werk, atelier},
		Holdings: []c.Holding{
			{Owner: "Alder", Company: "Mill", Percent: "100", EquityAtPurchase: 500_000_00},
			{Owner: "Alder", Company: "Shops", Percent: "75", EquityAtPurchase: 400_000_00, Rate: "1.35"},
			{Owner: "Alder", Company: "Werk", Percent: "80", EquityAtPurchase: 900_000_00, Rate: "1.15"},
			{Owner: "Werk", Company: "Atelier", Percent: "60", EquityAtPurchase: 200_000_00, Rate: "1.12"},
		},
		// Of Mill's 1,000 units, Werk sold 500 to outsiders, passed 300 to Atelier and holds 200.
		Sales: []c.Sale{{
			ID: "M-1", Seller: "Mill", Buyer: "Werk",
			Units: 1000, Price: 324_000_00, Cost: 240_000_00, UnitsGone: 500,
			StockAccount: "stock", CostAccount: "cost of sales",
		}, {
			ID: "W-1", Seller: "Werk", Buyer: "Atelier", Source: "M-1",
			Units: 300, Price: 120_000_00, Cost: 90_000_00, UnitsGone: 200,
			StockAccount: "stock", CostAccount: "cost of sales",
		}, {
			ID: "M-0", Seller: "Mill", Buyer: "Alder", Earlier: &c.Earlier{},
			Units: 25, Price: 8_000_00, Cost: 6_000_00,
			StockAccount: "stock", CostAccount: "cost of sales",
		}, {
			ID: "M-2", Seller: "Mill", Buyer: "Alder",
			Units: 60, Price: 20_000_00, Cost: 15_000_00,
			StockAccount: "stock", CostAccount: "cost of sales",
		}},
		// M-0 reached Alder after the period began. M-2 and a repayment from Shops still haven't.
		InTransit: []c.Item{{
			Currency: "USD", Amount: 8_000_00,
			Contents: c.GoodsAtStart{Sale: "M-0"},
		}, {
			Currency: "USD", Amount: 20_000_00,
			Contents: c.GoodsAtEnd{Sale: "M-2", Debt: c.DebtID{Payee: "Mill", Payer: "Alder"}},
		}, {
			Currency: "GBP", Amount: 2_000_00,
			Contents: c.Cash{Debt: c.DebtID{Payee: "Alder", Payer: "Shops"}, Account: "cash"},
		}},
	}
}

func with(kind c.DealingKind, partner string) c.Dealing {
	return c.Dealing{Kind: kind, Partner: partner}
}

func in(currency string, amount c.Money) c.CurrencyAmount {
	return c.CurrencyAmount{Currency: currency, Amount: amount}
}

var alder = c.Company{Name: "Alder", Currency: "USD", Balances: []c.Balance{
	{Account: "cash", Amount: 202_000_00},
	{Account: "stock", Amount: 8_000_00},
	{Account: "receivables", Amount: 125_000_00, Dealing: with(c.Debt, "Shops"), Invoice: in("GBP", 100_000_00)},
	{Account: "investments", Amount: 500_000_00, Dealing: with(c.Investment, "Mill")},
	{Account: "investments", Amount: 450_000_00, Dealing: with(c.Investment, "Shops")},
	{Account: "investments", Amount: 900_000_00, Dealing: with(c.Investment, "Werk")},
	{Account: "capital", Amount: -1_500_000_00},
	{Account: "retained earnings", Amount: -573_000_00},
	{Account: "other income", Amount: -60_000_00, Dealing: with(c.Service, "Mill")},
	{Account: "other income", Amount: -87_200_00, Dealing: with(c.Dividend, "Werk")},
	{Account: "other income", Amount: -13_000_00, Dealing: with(c.Service, "Shops")},
	{Account: "cost of sales", Amount: 8_000_00, Dealing: with(c.Goods, "Mill")},
	{Account: "cost of sales", Amount: -8_000_00},
	{Account: "overheads", Amount: 48_200_00},
}}

var mill = c.Company{Name: "Mill", Currency: "USD", Balances: []c.Balance{
	{Account: "cash", Amount: 330_000_00},
	{Account: "stock", Amount: 135_000_00},
	{Account: "receivables", Amount: 20_000_00, Dealing: with(c.Debt, "Alder")},
	{Account: "receivables", Amount: 110_000_00, Dealing: with(c.Debt, "Werk")},
	{Account: "capital", Amount: -500_000_00},
	{Account: "retained earnings", Amount: -30_000_00},
	{Account: "sales", Amount: -400_000_00},
	{Account: "sales", Amount: -324_000_00, Dealing: with(c.Goods, "Werk")},
	{Account: "sales", Amount: -20_000_00, Dealing: with(c.Goods, "Alder")},
	{Account: "cost of sales", Amount: 619_000_00},
	{Account: "overheads", Amount: 60_000_00, Dealing: with(c.Service, "Alder")},
}}

// Shops has booked a repayment of 2,000 pounds that hasn't reached Alder, and disputes 500 dollars of
// Alder's fee.
var shops = c.Company{Name: "Shops", Currency: "GBP", Balances: []c.Balance{
	{Account: "cash", Amount: 548_000_00},
	{Account: "payables", Amount: -98_000_00, Dealing: with(c.Debt, "Alder")},
	{Account: "capital", Amount: -400_000_00, Rate: "1.35"},
	{Account: "sales", Amount: -300_000_00},
	{Account: "overheads", Amount: 240_000_00},
	{Account: "overheads", Amount: 10_000_00, Dealing: with(c.Service, "Alder"), Invoice: in("USD", 12_500_00)},
}}

// Werk owes Mill dollars, and still carries the debt at an old rate.
var werk = c.Company{Name: "Werk", Currency: "EUR", Balances: []c.Balance{
	{Account: "cash", Amount: 952_000_00},
	{Account: "stock", Amount: 60_000_00},
	{Account: "investments", Amount: 150_000_00, Rate: "1.12", Dealing: with(c.Investment, "Atelier")},
	{Account: "payables", Amount: -102_000_00, Dealing: with(c.Debt, "Mill"), Invoice: in("USD", -110_000_00)},
	{Account: "capital", Amount: -900_000_00, Rate: "1.15"},
	{Account: "retained earnings", Amount: -40_000_00, Rate: "1.12"},
	{Account: "dividends paid", Amount: 20_000_00, Rate: "1.09"},
	{Account: "dividends paid", Amount: 80_000_00, Rate: "1.09", Dealing: with(c.Dividend, "Alder")},
	{Account: "sales", Amount: -600_000_00},
	{Account: "sales", Amount: -120_000_00, Dealing: with(c.Goods, "Atelier")},
	{Account: "cost of sales", Amount: 200_000_00},
	{Account: "cost of sales", Amount: 300_000_00, Dealing: with(c.Goods, "Mill")},
}}

// Its cost of sales is all that it bought from Werk, less the part that's still in stock.
var atelier = c.Company{Name: "Atelier", Currency: "EUR", Balances: []c.Balance{
	{Account: "cash", Amount: 190_000_00},
	{Account: "stock", Amount: 40_000_00},
	{Account: "capital", Amount: -200_000_00, Rate: "1.12"},
	{Account: "sales", Amount: -110_000_00},
	{Account: "cost of sales", Amount: 120_000_00, Dealing: with(c.Goods, "Werk")},
	{Account: "cost of sales", Amount: -40_000_00},
}}
