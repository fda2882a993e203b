package consolidation

// Report is the group as one business. Its amounts are in the group's currency.
type Report struct {
	Figures      []Figure       // The consolidated trial balance: the sum of Books and Adjustments.
	Books        []Entry        // Each company's trial balance, translated.
	Adjustments  []Entry        // Every entry that was made on top of the books.
	Differences  []Difference   // The deals that the two companies' books disagree about.
	Explanations []Explanation  // What else lies between the two companies' figures for a deal.
	Outside      []OutsideShare // One for each company that has outside owners.
	Profit       Money          // The whole group's. A loss is negative.
	ParentProfit Money          // The part that belongs to the parent's owners.
	Rounded      *FinalResult   // It's nil unless the group has a RoundingUnit.
}

// FinalResult has a Report's figures, shares and profits in multiples of Group.RoundingUnit. They add
// up as the exact ones do. Each is less than a unit from its exact amount, and normally the nearest.
type FinalResult struct {
	Figures      []Figure
	Outside      []OutsideShare
	Profit       Money
	ParentProfit Money
}

// Heading is one of the caller's accounts, or else one of the group's own.
type Heading struct {
	Account string
	Group   GroupAccount
}

func (h Heading) String() string {
	if h.Group != "" {
		return string(h.Group)
	}
	return h.Account
}

// GroupAccount is an account that only exists in the group's books.
type GroupAccount string

const (
	Goodwill            GroupAccount = "goodwill"
	BargainPurchases    GroupAccount = "bargain purchases" // Gains on shares bought below their equity.
	TranslationReserve  GroupAccount = "translation reserve"
	GroupReserves       GroupAccount = "group reserves" // Retained earnings, beyond the parent's own.
	OutsideEquity       GroupAccount = "outside equity" // It includes their part of the profit.
	OutsideProfit       GroupAccount = "outside profit" // Takes that part out of the parent's equity.
	UnmatchedDebts      GroupAccount = "unmatched debts"
	UnmatchedTrade      GroupAccount = "unmatched trade"
	UnmatchedDividends  GroupAccount = "unmatched dividends"
	ExchangeDifferences GroupAccount = "exchange differences" // On trade. It's part of the profit.
)

// Figure is an account's consolidated balance.
type Figure struct {
	Heading Heading
	Kind    Kind
	Amount  Money
}

// Entry is a journal entry, whose lines add up to zero.
type Entry struct {
	Purpose Purpose
	Memo    string
	Lines   []Line
}

// Purpose says why an entry was made.
type Purpose string

const (
	ForBooks         Purpose = "books"           // A company's own trial balance.
	ForDebt          Purpose = "debt"            // Cancels a debt.
	ForTrade         Purpose = "trade"           // Cancels sales or charges.
	ForDividend      Purpose = "dividend"        // Cancels a dividend.
	ForProfitInStock Purpose = "profit in stock" // Holds back the profit on goods that haven't left.
	ForPurchase      Purpose = "purchase"        // Cancels an investment against equity.
	ForOwners        Purpose = "owners"          // Shares a subsidiary's equity among its owners.
	ForExchange      Purpose = "exchange"        // Puts part of a difference down to exchange rates.
	ForInTransit     Purpose = "in transit"      // Puts part of one down to cash or goods in transit.
)

// Line is an amount, and the company whose figures it belongs to.
type Line struct {
	Company string
	Heading Heading
	Amount  Money
}

// Difference is a deal that two companies disagree about. The payee is the one that's owed or earns.
type Difference struct {
	Kind                    DealingKind
	Payee, Payer, Reference string
	ByPayee, ByPayer        Stated // As they're booked.
	Amount                  Money  // What stays unmatched of the payee's figure less the payer's.
	// The same, in the invoice's currency. It's empty unless the deal was compared in that.
	Gap CurrencyAmount
}

// Explanation is a part of the gap between two companies' figures that isn't a dispute.
type Explanation struct {
	Kind                    DealingKind
	Payee, Payer, Reference string
	Cause                   Cause
	Company                 string  // The one whose side of the deal it changes.
	Heading                 Heading // Where the amount goes, instead of staying unmatched.
	Amount                  Money   // It has the sign of a difference: the payee's figure less the payer's.
}

// Cause says what's behind an Explanation.
type Cause string

const (
	FromExchange     Cause = "exchange difference"
	FromCash         Cause = "cash in transit"
	FromGoodsAtEnd   Cause = "goods in transit at the end"
	FromGoodsAtStart Cause = "goods in transit at the start"
)

// Stated is what one company's books say, in its own currency and in the group's.
type Stated struct{ Local, Translated Money }

// OutsideShare is what belongs to a company's outside owners. A gain is positive here.
type OutsideShare struct {
	Company string
	Percent Percent
	Profit  Money
	Equity  Money // At the end of the period, including Profit.
}

// Refusal is the error for input that can't be consolidated. Its message says what to correct.
type Refusal struct {
	Reason  Reason
	Message string
}

func (r *Refusal) Error() string { return r.Message }

// Reason is the kind of a Refusal.
type Reason string

const (
	Malformed       Reason = "malformed" // A number, a kind or a string can't be read.
	Duplicate       Reason = "duplicate"
	UnknownAccount  Reason = "unknown account"
	UnknownCompany  Reason = "unknown company"
	MissingRate     Reason = "missing rate"
	BadRate         Reason = "bad rate"
	BadDealing      Reason = "bad dealing"
	BadOwnership    Reason = "bad ownership"
	BadSale         Reason = "bad sale"
	UnlistedSales   Reason = "unlisted sales" // Group.Sales doesn't account for the goods that were booked.
	UnbalancedBooks Reason = "unbalanced books"
	TooLarge        Reason = "too large" // An amount doesn't fit in 64 bits of cents.
	BadInvoice      Reason = "bad invoice"
	BadItem         Reason = "bad item" // An item in transit makes no sense.
	BadRoundingUnit Reason = "bad rounding unit"
)
