// Close is a small closing job. It consolidates five companies and prints the report.
package main

import (
	"fmt"
	"io"
	"os"

	"consolidation"
)

const thousand consolidation.Money = 1_000_00

func main() {
	report, err := consolidation.Consolidate(ledgers())
	if err != nil {
		fmt.Fprintln(os.Stderr, "can't close:", err)
		os.Exit(1)
	}
	printReport(os.Stdout, report)
}

func printReport(w io.Writer, report *consolidation.Report) {
	fmt.Fprintln(w, "DIFFERENCES TO RESOLVE")
	for _, d := range report.Differences {
		fmt.Fprintf(w, "  %s, %s to %s: %s says %v and %s says %v, with %v unmatched",
			d.Kind, d.Payer, d.Payee, d.Payee, d.ByPayee.Translated, d.Payer, d.ByPayer.Translated, d.Amount)
		if d.Gap.Amount != 0 {
			fmt.Fprintf(w, " (%v %s as invoiced)", d.Gap.Amount, d.Gap.Currency)
		}
		fmt.Fprintln(w)
	}

	fmt.Fprintln(w, "\nEXPLAINED")
	for _, e := range report.Explanations {
		fmt.Fprintf(w, "  %s, %s to %s: %v by %s's %s\n", e.Kind, e.Payer, e.Payee, e.Amount, e.Company, e.Cause)
	}

	fmt.Fprintln(w, "\nCONSOLIDATED TRIAL BALANCE")
	printResult(w, &consolidation.FinalResult{
		Figures: report.Figures, Outside: report.Outside, Profit: report.Profit, ParentProfit: report.ParentProfit,
	}, consolidation.Money.String)

	fmt.Fprintln(w, "\nIN THOUSANDS")
	printResult(w, report.Rounded, inThousands)

	fmt.Fprintln(w, "\nADJUSTMENTS")
	for _, entry := range report.Adjustments {
		fmt.Fprintf(w, "  %s\n", entry.Memo)
		for _, line := range entry.Lines {
			fmt.Fprintf(w, "    %-9s%-21v%14v\n", line.Company, line.Heading, line.Amount)
		}
	}
}

func printResult(w io.Writer, result *consolidation.FinalResult, show func(consolidation.Money) string) {
	for _, figure := range result.Figures {
		if figure.Amount != 0 {
			fmt.Fprintf(w, "  %-32v%14s\n", figure.Heading, show(figure.Amount))
		}
	}

	fmt.Fprintf(w, "\n%-34s%14s%14s\n", "OWNERS", "profit", "equity")
	fmt.Fprintf(w, "  %-32s%14s\n", "the parent's", show(result.ParentProfit))
	for _, share := range result.Outside {
		owners := fmt.Sprintf("outside, %s%% of %s", share.Percent, share.Company)
		fmt.Fprintf(w, "  %-32s%14s%14s\n", owners, show(share.Profit), show(share.Equity))
	}
	fmt.Fprintf(w, "  %-32s%14s\n", "all", show(result.Profit))
}

// It drops the zeros from an amount that's already rounded.
func inThousands(amount consolidation.Money) string {
	return fmt.Sprint(int64(amount / thousand))
}
