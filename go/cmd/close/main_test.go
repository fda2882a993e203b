package main

import (
	"strings"
	"testing"

	"consolidation"
)

// These figures were worked out by hand from the ledgers.
func TestPrintedReport(t *testing.T) {
	report, err := consolidation.Consolidate(ledgers())
	if err != nil {
		t.Fatal(err)
	}
	var out strings.Builder
	printReport(&out, report)
	printed := strings.Join(strings.Fields(out.String()), " ")

	for _, want := range []string{
		"RESOLVE service, Shops to Alder: Alder says 13000.00 and Shops says 12800.00, " +
			"with 500.00 unmatched (500.00 USD as invoiced) EXPLAINED",
		"EXPLAINED goods, Alder to Mill: -8000.00 by Alder's goods in transit at the start " +
			"debt, Alder to Mill: 20000.00 by Alder's goods in transit at the end " +
			"goods, Alder to Mill: 20000.00 by Alder's goods in transit at the end " +
			"debt, Shops to Alder: 2500.00 by Shops's cash in transit " +
			"service, Shops to Alder: -300.00 by Shops's exchange difference " +
			"debt, Werk to Mill: -2200.00 by Werk's exchange difference CONSOLIDATED",
		"cash 2475700.00 stock 230000.00 capital -1500000.00 retained earnings -573000.00",
		"sales -1550800.00 cost of sales 812800.00 overheads 355400.00 goodwill 143536.24",
		"outside equity -477265.00 outside profit 78208.00 unmatched trade -500.00 exchange differences 300.00",
		"the parent's 304592.00",
		"outside, 25% of Shops 16000.00 140625.00",
		"outside, 40% of Atelier 12960.00 101200.00",
		"outside, 20% of Werk 49248.00 235440.00",
		"all 382800.00",
		"IN THOUSANDS cash 2476 stock 230 capital -1500 retained earnings -573",
		// Overheads give way, or the income less the expenses would be 384.
		"sales -1551 cost of sales 813 overheads 356 goodwill",
		"outside equity -477 outside profit 78 unmatched trade -1 OWNERS profit equity the parent's 305 " +
			"outside, 25% of Shops 16 141 outside, 40% of Atelier 13 101 outside, 20% of Werk 49 235 all 383 ",
		"Mill's profit on sale M-1, with 300 of 1000 units still held " +
			"Mill cost of sales 25200.00 Mill stock -25200.00",
	} {
		if !strings.Contains(printed, want) {
			t.Errorf("the report lacks %q", want)
		}
	}
	if t.Failed() {
		t.Log(out.String())
	}
}
