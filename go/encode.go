package consolidation

// #include "library.h"
import "C"

import (
	"fmt"
	"runtime"
	"slices"
	"strings"
	"unicode/utf8"
	"unsafe"
)

// encoder lays a Group out for the library, in Go memory that stays pinned for the call.
type encoder struct {
	pinner  runtime.Pinner
	place   func() string // Says which of the caller's records is being read.
	refusal *Refusal      // The first thing that couldn't be read.
}

func (e *encoder) malformed(format string, args ...any) {
	if e.refusal == nil {
		place := strings.ToValidUTF8(e.place(), string(utf8.RuneError))
		e.refusal = &Refusal{Malformed, place + ": " + fmt.Sprintf(format, args...)}
	}
}

func (e *encoder) group(g Group) (out C.consolidation_Group) {
	e.place = func() string { return "the group" }
	out.parent, out.currency = e.text(g.Parent), e.text(g.Currency)
	out.accounts.data, out.accounts.size = encodeList(e, g.Accounts, e.account, Account.place)
	out.rates.data, out.rates.size = encodeList(e, g.Rates, e.exchangeRate, ExchangeRate.place)
	out.companies.data, out.companies.size = encodeList(e, g.Companies, e.company, Company.place)
	out.holdings.data, out.holdings.size = encodeList(e, g.Holdings, e.holding, Holding.place)
	out.sales.data, out.sales.size = encodeList(e, g.Sales, e.sale, Sale.place)
	out.in_transit.data, out.in_transit.size = encodeList(e, g.InTransit, e.item, Item.place)
	out.rounding_unit = C.int64_t(g.RoundingUnit)
	return out
}

// These say where a record is, given its index in its list.

func (a Account) place(int) string      { return "the chart's account " + a.Code }
func (r ExchangeRate) place(int) string { return r.Currency + "'s rates" }
func (c Company) place(int) string      { return "company " + c.Name }
func (h Holding) place(int) string      { return h.Owner + "'s holding in " + h.Company }
func (s Sale) place(int) string         { return "sale " + s.ID }
func (Item) place(at int) string        { return fmt.Sprintf("item %d in transit", at+1) }

func (c Company) placeOf(b Balance, _ int) string {
	line := fmt.Sprintf("%s's line of %v in account %s", c.Name, b.Amount, b.Account)
	if b.Dealing.Reference == "" {
		return line
	}
	return fmt.Sprintf("%s (%s)", line, b.Dealing.Reference)
}

func (e *encoder) account(a Account) C.consolidation_Account {
	return C.consolidation_Account{code: e.text(a.Code), kind: encodeCase(e, kinds, a.Kind)}
}

func (e *encoder) exchangeRate(r ExchangeRate) C.consolidation_ExchangeRate {
	return C.consolidation_ExchangeRate{
		currency: e.text(r.Currency),
		closing:  e.rate(r.Closing),
		average:  e.rate(r.Average),
	}
}

func (e *encoder) company(c Company) (out C.consolidation_Company) {
	out.name, out.currency = e.text(c.Name), e.text(c.Currency)
	out.balances.data, out.balances.size = encodeList(e, c.Balances, e.balance, c.placeOf)
	return out
}

func (e *encoder) balance(b Balance) C.consolidation_Balance {
	out := C.consolidation_Balance{
		account: e.text(b.Account),
		amount:  C.int64_t(b.Amount),
		rate:    e.optionalRate(b.Rate),
	}
	if b.Dealing != (Dealing{}) {
		out.dealing.is_some = true
		out.dealing.value = C.consolidation_Dealing{
			kind:      encodeCase(e, dealingKinds, b.Dealing.Kind),
			partner:   e.text(b.Dealing.Partner),
			reference: e.text(b.Dealing.Reference),
		}
	}
	if b.Invoice != (CurrencyAmount{}) {
		out.invoice.is_some = true
		out.invoice.value.currency = e.text(b.Invoice.Currency)
		out.invoice.value.amount = C.int64_t(b.Invoice.Amount)
	}
	return out
}

func (e *encoder) holding(h Holding) C.consolidation_Holding {
	return C.consolidation_Holding{
		owner:              e.text(h.Owner),
		company:            e.text(h.Company),
		percent:            e.percent(h.Percent),
		equity_at_purchase: C.int64_t(h.EquityAtPurchase),
		rate:               e.optionalRate(h.Rate),
	}
}

func (e *encoder) sale(s Sale) C.consolidation_Sale {
	out := C.consolidation_Sale{
		id:            e.text(s.ID),
		seller:        e.text(s.Seller),
		buyer:         e.text(s.Buyer),
		units:         C.int64_t(s.Units),
		price:         C.int64_t(s.Price),
		cost:          C.int64_t(s.Cost),
		units_gone:    C.int64_t(s.UnitsGone),
		source:        C.consolidation_TextOrNone{is_some: s.Source != "", value: e.text(s.Source)},
		stock_account: e.text(s.StockAccount),
		cost_account:  e.text(s.CostAccount),
	}
	if s.BookedByBuyer != nil {
		out.booked_by_buyer.is_some = true
		out.booked_by_buyer.value = C.int64_t(*s.BookedByBuyer)
	}
	if s.Earlier != nil {
		out.earlier.is_some = true
		out.earlier.value.units_gone = C.int64_t(s.Earlier.UnitsGone)
		out.earlier.value.rate = e.optionalRate(s.Earlier.Rate)
		if opening := s.Earlier.Opening; opening != nil {
			out.earlier.value.opening.is_some = true
			out.earlier.value.opening.value = C.consolidation_Opening{
				units: C.int64_t(opening.Units),
				price: C.int64_t(opening.Price),
				cost:  C.int64_t(opening.Cost),
			}
		}
	}
	return out
}

func (e *encoder) item(i Item) (out C.consolidation_Item) {
	if i.Contents == nil {
		e.malformed("an item in transit of %v %s has no contents", i.Amount, i.Currency)
		return out
	}
	out.currency, out.amount, out.contents = e.text(i.Currency), C.int64_t(i.Amount), i.Contents.encode(e)
	return out
}

// Go sees its union as plain bytes. The strings in it stay alive because they're pinned.
type contents = C.consolidation_Contents

func (c Cash) encode(e *encoder) contents {
	return withPayload(C.consolidation_Contents_cash,
		C.consolidation_Cash{debt: e.debt(c.Debt), account: e.text(c.Account)})
}

func (g GoodsAtEnd) encode(e *encoder) contents {
	return withPayload(C.consolidation_Contents_goods_at_end,
		C.consolidation_GoodsAtEnd{sale: e.text(g.Sale), reference: e.text(g.Reference), debt: e.debt(g.Debt)})
}

func (g GoodsAtStart) encode(e *encoder) contents {
	return withPayload(C.consolidation_Contents_goods_at_start,
		C.consolidation_GoodsAtStart{sale: e.text(g.Sale), reference: e.text(g.Reference)})
}

func withPayload[T any](kind C.uint8_t, payload T) contents {
	out := contents{kind: kind}
	copy(out.anon0[:], unsafe.Slice((*byte)(unsafe.Pointer(&payload)), unsafe.Sizeof(payload)))
	return out
}

func (e *encoder) debt(d DebtID) C.consolidation_DebtId {
	return C.consolidation_DebtId{payee: e.text(d.Payee), payer: e.text(d.Payer), reference: e.text(d.Reference)}
}

func (e *encoder) optionalRate(r Rate) C.consolidation_Decimal12OrNone {
	if r == "" {
		return C.consolidation_Decimal12OrNone{}
	}
	return C.consolidation_Decimal12OrNone{is_some: true, value: e.rate(r)}
}

func (e *encoder) rate(r Rate) C.int64_t {
	read := C.consolidation_read_rate(e.str(string(r)))
	if !read.is_some {
		e.malformed("%q isn't a rate below 9,223,372 with up to 12 decimal places", r)
	}
	return read.value
}

func (e *encoder) percent(p Percent) C.int64_t {
	read := C.consolidation_read_percent(e.str(string(p)))
	if !read.is_some {
		e.malformed("%q isn't a percentage with up to 6 decimal places", p)
	}
	return read.value
}

func (e *encoder) str(s string) C.consolidation_Str {
	text := e.text(s)
	return C.consolidation_Str{data: text.data, size: text.size}
}

func (e *encoder) text(s string) C.consolidation_Text {
	if !utf8.ValidString(s) {
		e.malformed("%q isn't UTF-8", s)
		return C.consolidation_Text{}
	}
	if s == "" {
		return C.consolidation_Text{}
	}
	data := unsafe.StringData(s)
	e.pinner.Pin(data)
	return C.consolidation_Text{data: (*C.char)(unsafe.Pointer(data)), size: C.size_t(len(s))}
}

func encodeList[T, U any](e *encoder, items []T, encode func(T) U, place func(T, int) string) (*U, C.size_t) {
	if len(items) == 0 {
		return nil, 0
	}
	out, outer := make([]U, len(items)), e.place

	// One closure serves every item, since it sees the loop's index change. So the loop has to assign
	// to this variable: with := it would have its own, and every refusal would name the first item.
	var at int
	e.place = func() string { return place(items[at], at) }
	for at = range items {
		out[at] = encode(items[at])
	}
	e.place = outer
	e.pinner.Pin(&out[0])
	return &out[0], C.size_t(len(out))
}

func encodeCase[T ~string](e *encoder, cases []T, name T) C.uint8_t {
	number := slices.Index(cases, name)
	if number < 0 {
		e.malformed("%q isn't one of %q", name, cases)
	}
	return C.uint8_t(number)
}
