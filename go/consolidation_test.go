package consolidation

import (
	"math"
	"sync"
	"testing"
)

func TestReportAsWorkedOutByHand(t *testing.T) {
	report := mustConsolidate(t, pair())

	// B's net assets are 1,440 less 80 of profit in stock, and outside owners have 37.5% of that.
	expect(t, nonzeroFigures(report), map[string]Money{
		"cash": 1735_00, "stock": 20_00, "goodwill": 120_00, "unmatched debts": 5_00,
		"capital": -1000_00, "group reserves": 100_00, "translation reserve": -145_00,
		"outside equity": -510_00, "outside profit": 195_00, "sales": -440_00, "costs": -80_00,
	})
	expect(t, report.Figures[3], Figure{Heading{Account: "loans"}, Liability, 0})
	expect(t, []Money{report.Profit, report.ParentProfit}, []Money{520_00, 325_00})
	expect(t, report.Outside, []OutsideShare{{"Bé", "37.5", 195_00, 510_00}})
	expect(t, report.Differences, []Difference{
		{Debt, "A", "Bé", "loan 1", Stated{125_00, 125_00}, Stated{100_00, 120_00}, 5_00, CurrencyAmount{}},
	})
	expect(t, report.Adjustments[0], Entry{ForDebt, "Bé's debt to A (loan 1)", []Line{
		{"A", Heading{Account: "loans"}, -125_00},
		{"Bé", Heading{Account: "loans"}, 120_00},
		{"A", Heading{Group: UnmatchedDebts}, 5_00},
	}})
}

func TestOpeningFigures(t *testing.T) {
	// A has sent back two of twelve units, and been credited 70.00 euros, which includes a rebate.
	group := pair()
	group.Sales[0].Earlier.Opening = &Opening{Units: 12, Price: 270_00, Cost: 120_00}
	seller := &group.Companies[1]
	seller.Balances = append(seller.Balances,
		Balance{Account: "sales", Amount: 70_00, Dealing: Dealing{Kind: Goods, Partner: "A"}},
		Balance{Account: "cash", Amount: -70_00})

	// At the sale's rate of 2, that's ten twelfths of 150.00, and then four tenths of 100.00.
	expect(t, mustConsolidate(t, group).Adjustments[2], Entry{
		ForProfitInStock, "Bé's profit on sale s, with 4 of 12 units still held, and 2 returned", []Line{
			{"Bé", Heading{Group: GroupReserves}, 250_00},
			{"Bé", Heading{Account: "costs"}, -170_00},
			{"Bé", Heading{Account: "stock"}, -80_00},
		}})
}

func TestInvoiceAmounts(t *testing.T) {
	group := pair()
	group.Companies[0].Balances[3].Invoice = CurrencyAmount{"EUR", 101_00}
	report := mustConsolidate(t, group)
	expect(t, report.Differences, []Difference{
		{Debt, "A", "Bé", "loan 1", Stated{125_00, 125_00}, Stated{100_00, 120_00}, 1_20, CurrencyAmount{"EUR", 1_00}},
	})
	expect(t, report.Explanations, []Explanation{
		{Debt, "A", "Bé", "loan 1", FromExchange, "A", Heading{Group: TranslationReserve}, 3_80},
	})
}

func TestItemsInTransit(t *testing.T) {
	group := pair()
	group.Sales[0].UnitsGone, group.Sales[0].Earlier.UnitsGone = 0, 0
	group.InTransit = []Item{
		{"USD", 5_00, Cash{DebtID{"A", "Bé", "loan 1"}, "cash"}},
		{"EUR", 200_00, GoodsAtStart{"s", "order 1"}},
		{"EUR", 100_00, &GoodsAtEnd{"s", "order 2", DebtID{"Bé", "A", "unpaid"}}},
	}
	expect(t, mustConsolidate(t, group).Explanations, []Explanation{
		{Debt, "A", "Bé", "loan 1", FromCash, "Bé", Heading{Account: "cash"}, 5_00},
		{Goods, "Bé", "A", "order 1", FromGoodsAtStart, "A", Heading{Account: "costs"}, -220_00},
		{Debt, "Bé", "A", "unpaid", FromGoodsAtEnd, "A", Heading{Account: "stock"}, 120_00},
		{Goods, "Bé", "A", "order 2", FromGoodsAtEnd, "A", Heading{Account: "costs"}, 110_00},
	})
}

func TestRoundedResult(t *testing.T) {
	group := pair()
	group.RoundingUnit = 100_00
	report := mustConsolidate(t, group)

	// The nearest multiples balance, so none has to give way.
	want := FinalResult{Outside: []OutsideShare{{"Bé", "37.5", 200_00, 500_00}}, Profit: 500_00, ParentProfit: 300_00}
	amounts := map[string]Money{
		"cash": 1700_00, "goodwill": 100_00, "capital": -1000_00, "group reserves": 100_00,
		"translation reserve": -100_00, "outside equity": -500_00, "outside profit": 200_00,
		"sales": -400_00, "costs": -100_00,
	}
	for _, figure := range report.Figures {
		want.Figures = append(want.Figures, Figure{figure.Heading, figure.Kind, amounts[figure.Heading.String()]})
	}
	expect(t, report.Rounded, &want)

	report.Rounded = nil
	expect(t, report, mustConsolidate(t, pair()))
}

func TestCallsAtTheSameTime(t *testing.T) {
	group := pair()
	want := mustConsolidate(t, group)
	var callers sync.WaitGroup
	for range 8 {
		callers.Add(1)
		go func() {
			defer callers.Done()
			for range 200 {
				got, err := Consolidate(group)
				expect(t, err, nil)
				expect(t, got, want)
			}
		}()
	}
	callers.Wait()
	expect(t, group, pair())
}

func TestMoneyString(t *testing.T) {
	for amount, want := range map[Money]string{
		0: "0.00", -5: "-0.05", 12_50: "12.50", math.MinInt64: "-92233720368547758.08",
	} {
		expect(t, amount.String(), want)
	}
}
