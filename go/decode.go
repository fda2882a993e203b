package consolidation

// #include "library.h"
import "C"

import (
	"fmt"
	"strings"
	"unsafe"
)

// These copy the library's result into Go's memory, so that its heap can be freed.

func decodeRefusal(r *C.consolidation_Refusal) *Refusal {
	return &Refusal{reasons[r.reason], decodeText(r.message)}
}

func decodeReport(r *C.consolidation_Report) *Report {
	out := &Report{
		Figures:      decodeList(r.figures.data, r.figures.size, decodeFigure),
		Books:        decodeList(r.books.data, r.books.size, decodeEntry),
		Adjustments:  decodeList(r.adjustments.data, r.adjustments.size, decodeEntry),
		Differences:  decodeList(r.differences.data, r.differences.size, decodeDifference),
		Explanations: decodeList(r.explanations.data, r.explanations.size, decodeExplanation),
		Outside:      decodeList(r.outside.data, r.outside.size, decodeOutsideShare),
		Profit:       Money(r.profit),
		ParentProfit: Money(r.parent_profit),
	}
	if r.rounded.is_some {
		out.Rounded = decodeFinalResult(&r.rounded.value)
	}
	return out
}

func decodeFinalResult(r *C.consolidation_FinalResult) *FinalResult {
	return &FinalResult{
		Figures:      decodeList(r.figures.data, r.figures.size, decodeFigure),
		Outside:      decodeList(r.outside.data, r.outside.size, decodeOutsideShare),
		Profit:       Money(r.profit),
		ParentProfit: Money(r.parent_profit),
	}
}

func decodeFigure(f *C.consolidation_Figure) Figure {
	return Figure{decodeHeading(&f.heading), kinds[f.kind], Money(f.amount)}
}

func decodeEntry(e *C.consolidation_Entry) Entry {
	lines := decodeList(e.lines.data, e.lines.size, decodeLine)
	return Entry{purposes[e.purpose], decodeText(e.memo), lines}
}

func decodeLine(l *C.consolidation_Line) Line {
	return Line{decodeText(l.company), decodeHeading(&l.heading), Money(l.amount)}
}

func decodeHeading(h *C.consolidation_Heading) Heading {
	payload := unsafe.Pointer(&h.anon0)
	if h.kind == C.consolidation_Heading_group {
		return Heading{Group: groupAccounts[*(*C.consolidation_GroupAccount)(payload)]}
	}
	return Heading{Account: decodeText(*(*C.consolidation_Text)(payload))}
}

func decodeDifference(d *C.consolidation_Difference) Difference {
	out := Difference{
		Kind:      dealKinds[d.deal.kind],
		Payee:     decodeText(d.deal.payee),
		Payer:     decodeText(d.deal.payer),
		Reference: decodeText(d.deal.reference),
		ByPayee:   Stated{Money(d.by_payee.local), Money(d.by_payee.translated)},
		ByPayer:   Stated{Money(d.by_payer.local), Money(d.by_payer.translated)},
		Amount:    Money(d.amount),
	}
	if d.gap.is_some {
		out.Gap = CurrencyAmount{decodeText(d.gap.value.currency), Money(d.gap.value.amount)}
	}
	return out
}

func decodeExplanation(e *C.consolidation_Explanation) Explanation {
	return Explanation{
		Kind:      dealKinds[e.deal.kind],
		Payee:     decodeText(e.deal.payee),
		Payer:     decodeText(e.deal.payer),
		Reference: decodeText(e.deal.reference),
		Cause:     causes[e.cause],
		Company:   decodeText(e.company),
		Heading:   decodeHeading(&e.heading),
		Amount:    Money(e.amount),
	}
}

func decodeOutsideShare(s *C.consolidation_OutsideShare) OutsideShare {
	percent := fmt.Sprintf("%d.%06d", s.percent/1e6, s.percent%1e6)
	percent = strings.TrimSuffix(strings.TrimRight(percent, "0"), ".")
	return OutsideShare{decodeText(s.company), Percent(percent), Money(s.profit), Money(s.equity)}
}

func decodeText(t C.consolidation_Text) string {
	return string(unsafe.Slice((*byte)(unsafe.Pointer(t.data)), t.size))
}

func decodeList[T, U any](data *T, size C.size_t, decode func(*T) U) []U {
	items, out := unsafe.Slice(data, size), make([]U, size)
	for i := range items {
		out[i] = decode(&items[i])
	}
	return out
}
