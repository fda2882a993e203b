package consolidation

import (
	"errors"
	"fmt"
	"math"
	"reflect"
	"strings"
	"testing"
)

// B has a fee from A, under FEE-7, which A hasn't booked.
func withFee(fee Balance) Group {
	group := emptyGroup()
	group.Accounts = append(group.Accounts, Account{"overheads", Expense})
	fee.Account, fee.Amount, fee.Dealing.Partner, fee.Dealing.Reference = "overheads", 5_00, "A", "FEE-7"
	group.Companies[1].Balances = []Balance{{Account: "cash", Amount: -5_00}, fee}
	return group
}

// B alone has marked a purchase of 1.00 from A under each reference, and no sale is listed.
func withPurchases(references ...string) Group {
	group := emptyGroup()
	b := &group.Companies[1]
	for _, reference := range references {
		b.Balances = append(b.Balances,
			Balance{Account: "costs", Amount: 1_00, Dealing: Dealing{Goods, "A", reference}},
			Balance{Account: "cash", Amount: -1_00})
	}
	return group
}

func expectRefusal(t *testing.T, group Group, reason Reason, message string) {
	t.Helper()
	_, err := Consolidate(group)
	expect[error](t, err, &Refusal{reason, message})
}

func TestRefusals(t *testing.T) {
	for _, c := range []struct {
		reason  Reason
		mention string
		spoil   func(*Group)
	}{
		{Malformed, `"1,2"`, func(g *Group) { g.Rates[0].Closing = "1,2" }},
		{Malformed, `""`, func(g *Group) { g.Rates[0].Average = "" }},
		{Malformed, "UTF-8", func(g *Group) { g.Rates[0].Average = "\xff" }},
		{Malformed, "places", func(g *Group) { g.Holdings[0].Percent = "33.3333333" }},
		{Malformed, "asset", func(g *Group) { g.Accounts[0].Kind = "" }},
		{Malformed, "debt", func(g *Group) { g.Companies[0].Balances[0].Dealing.Partner = "Bé" }},
		{Duplicate, "cash", func(g *Group) { g.Accounts[1].Code = "cash" }},
		{UnknownAccount, "cash", func(g *Group) { g.Accounts[0].Code = "bank" }},
		{UnknownCompany, "isn't in the group", func(g *Group) { *g = Group{} }},
		{MissingRate, "EUR", func(g *Group) { g.Rates = nil }},
		{BadRate, "EUR", func(g *Group) { g.Rates[0].Closing = "-1" }},
		{BadDealing, "loans", func(g *Group) { g.Companies[0].Balances[3].Dealing.Kind = Goods }},
		{BadInvoice, "0.00 EUR", func(g *Group) { g.Companies[0].Balances[3].Invoice.Currency = "EUR" }},
		{MissingRate, "no rates", func(g *Group) { g.Companies[0].Balances[3].Invoice.Amount = 1 }},
		{Malformed, "no contents", func(g *Group) { g.InTransit = []Item{{"USD", 1, nil}} }},
		{BadItem, "2 of 10", func(g *Group) { g.InTransit = []Item{{"USD", 1, GoodsAtStart{Sale: "s"}}} }},
		{BadRoundingUnit, "-1.00", func(g *Group) { g.RoundingUnit = -1_00 }},
		{BadOwnership, "100%", func(g *Group) { g.Holdings[0].Percent = "101" }},
		{BadSale, "lost", func(g *Group) { g.Sales[0].Source = "lost" }},
		{BadSale, "0 units at the start", func(g *Group) { g.Sales[0].Earlier.Opening = &Opening{} }},
		{UnlistedSales, "-200.00", func(g *Group) { g.Sales[0].Earlier = nil }},
		{UnbalancedBooks, "0.01", func(g *Group) { g.Companies[0].Balances[0].Amount++ }},
		{TooLarge, "64", func(g *Group) { g.Companies[0].Balances[0].Amount = math.MaxInt64 }},
	} {
		group := pair()
		c.spoil(&group)
		report, err := Consolidate(group)
		var refusal *Refusal
		if report != nil || !errors.As(err, &refusal) || refusal.Reason != c.reason ||
			!strings.Contains(err.Error(), c.mention) {
			t.Errorf("want %q, mentioning %s, but got %#v", c.reason, c.mention, err)
		}
	}
}

func TestBuyersFigure(t *testing.T) {
	group := pair()
	group.Sales = []Sale{{
		ID: "out", Seller: "A", Buyer: "Bé", Units: 10, Price: 100_00, Cost: 70_00,
		Earlier: &Earlier{}, StockAccount: "stock", CostAccount: "costs",
	}, {
		ID: "back", Source: "out", Seller: "Bé", Buyer: "A", Units: 4, Price: 48_00, Cost: 39_60,
		Earlier: &Earlier{}, StockAccount: "stock", CostAccount: "costs",
	}}
	group.Companies[1].Currency = "USD"
	expectRefusal(t, group, BadSale, "sale back's cost is 39.60, but its source charged 40.00 "+
		"for those units. If Bé booked less, you can give the buyer's figure on sale out")

	for booked, want := range map[Money]error{
		0:     nil,
		99_00: nil,
		99_03: &Refusal{BadSale, "sale back's cost is 39.60, but Bé booked 39.61 for those units"},
	} {
		group.Sales[0].BookedByBuyer = &booked
		_, err := Consolidate(group)
		expect(t, err, want)
	}
}

func TestRefusalNamesItsLine(t *testing.T) {
	expectRefusal(t, withFee(Balance{}), Malformed,
		`B's line of 5.00 in account overheads (FEE-7): "" isn't one of ["debt" "goods" "service" "dividend" "investment"]`)
	expectRefusal(t, withFee(Balance{Dealing: Dealing{Kind: Service}, Invoice: CurrencyAmount{Amount: 5_00}}), MissingRate,
		`B's line of 5.00 in account overheads (FEE-7): the currency "" has no rates`)
}

func TestRefusalNamesItsHolding(t *testing.T) {
	group := emptyGroup()
	group.Holdings[0].Percent = "80%"
	expectRefusal(t, group, Malformed, `A's holding in B: "80%" isn't a percentage with up to 6 decimal places`)
}

func TestRefusalGivesItsItemsPlace(t *testing.T) {
	group, cash := emptyGroup(), Cash{DebtID{Payee: "A", Payer: "B"}, "cash"}
	group.InTransit = []Item{{"USD", 1_00, cash}, {"", 1_00, cash}, {"USD", 1_00, cash}}
	expectRefusal(t, group, MissingRate, `item 2 in transit: the currency "" has no rates`)
}

func TestRefusalNamesItsPurchases(t *testing.T) {
	expectRefusal(t, withPurchases("INV-7", "INV-8"), UnlistedSales,
		`no listed sale accounts for 2.00 of the 2 purchases of goods from A that only B has marked under "INV-7", "INV-8"`)
}

// visitFields calls visit with every field of every record in a value, and the words that say where it is.
func visitFields(v reflect.Value, place []string, visit func(record any, name string, field reflect.Value, place []string)) {
	switch v.Kind() {
	case reflect.Pointer:
		visitFields(v.Elem(), place, visit)
	case reflect.Slice:
		for i := range v.Len() {
			visitFields(v.Index(i), append(wordsFor(v.Index(i).Interface(), i), place...), visit)
		}
	case reflect.Struct:
		for i := range v.NumField() {
			visit(v.Interface(), v.Type().Field(i).Name, v.Field(i), place)
			visitFields(v.Field(i), place, visit)
		}
	}
}

func wordsFor(record any, at int) []string {
	switch r := record.(type) {
	case Account:
		return []string{"account " + r.Code}
	case ExchangeRate:
		return []string{r.Currency}
	case Company:
		return []string{r.Name}
	case Balance:
		return []string{r.Account, r.Dealing.Reference}
	case Holding:
		return []string{r.Owner, r.Company}
	case Sale:
		return []string{"sale " + r.ID}
	case Item:
		return []string{fmt.Sprint("item ", at+1)}
	}
	panic(fmt.Sprintf("nothing says where a %T is", record))
}

func TestEveryUnreadableFieldIsLocated(t *testing.T) {
	group, cash := pair(), Cash{DebtID{"A", "Bé", "loan 1"}, "cash"}
	group.InTransit = []Item{{"USD", 1_00, cash}, {"EUR", 1_00, cash}}
	mustConsolidate(t, group)

	tried := map[Reason]bool{}
	visitFields(reflect.ValueOf(&group), nil, func(record any, name string, field reflect.Value, place []string) {
		var reason Reason
		switch field.Interface().(type) {
		case Rate, Percent, Kind, DealingKind:
			reason = Malformed
		}
		switch record.(type) {
		case CurrencyAmount, Item:
			if name == "Currency" {
				reason = MissingRate
			}
		}
		if reason == "" {
			return
		}

		tried[reason] = true
		defer field.SetString(field.String())
		field.SetString("?")
		_, err := Consolidate(group)
		var refusal *Refusal
		if !errors.As(err, &refusal) || refusal.Reason != reason {
			t.Fatalf("%s of %q: want %q, but got %#v", name, place, reason, err)
		}
		for _, word := range place {
			if !strings.Contains(refusal.Message, word) {
				t.Errorf("%s of %q: %q doesn't mention %q", name, place, refusal.Message, word)
			}
		}
	})
	expect(t, tried, map[Reason]bool{Malformed: true, MissingRate: true})
}
