package main

import (
	"strings"
	"testing"

	"consolidation"
)

// These figures were worked out by hand from the ledgers.
func TestPrintedReport(t *testing.T) {
	report, err := consolidation.Consolidate(ledgers())
	if err != nil {
		t.Fatal(err)
	}
	var out strings.Builder
	printReport(&out, report)
	printed := strings.Join(strings.Fields(out.String()), " ")

	for _, want := range []string{
		"RESOLVE debt, Shops to Alder: Alder says 125000.00 and Shops says 122500.00, " +
			"a difference of 2500.00 CONSOLIDATED",
		"cash 2479000.00 stock 224000.00 capital -1500000.00 retained earnings -573000.00",
		"sales -1550800.00 cost of sales 812800.00 overheads 355200.00 goodwill 143536.24",
		"outside equity -476825.00 outside profit 78208.00 unmatched debts 2500.00",
		"the parent's 304592.00",
		"outside, 25% of Shops 16000.00 140625.00",
		"outside, 40% of Atelier 12960.00 101200.00",
		"outside, 20% of Werk 49248.00 235000.00",
		"all 382800.00",
		"Mill's profit on sale M-1, with 300 of 1000 units still held " +
			"Mill cost of sales 25200.00 Mill stock -25200.00",
	} {
		if !strings.Contains(printed, want) {
			t.Errorf("the report lacks %q", want)
		}
	}
	if t.Failed() {
		t.Log(out.String())
	}
}
