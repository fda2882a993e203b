package consolidation

// #include "library.h"
import "C"

// Each table has a variant's cases, at the numbers that the library gives them.

var kinds = []Kind{
	C.consolidation_Kind_asset:     Asset,
	C.consolidation_Kind_liability: Liability,
	C.consolidation_Kind_equity:    Equity,
	C.consolidation_Kind_income:    Income,
	C.consolidation_Kind_expense:   Expense,
}

var dealingKinds = []DealingKind{
	C.consolidation_DealingKind_debt:       Debt,
	C.consolidation_DealingKind_goods:      Goods,
	C.consolidation_DealingKind_service:    Service,
	C.consolidation_DealingKind_dividend:   Dividend,
	C.consolidation_DealingKind_investment: Investment,
}

var dealKinds = []DealingKind{
	C.consolidation_DealKind_debt:     Debt,
	C.consolidation_DealKind_goods:    Goods,
	C.consolidation_DealKind_service:  Service,
	C.consolidation_DealKind_dividend: Dividend,
}

var groupAccounts = []GroupAccount{
	C.consolidation_GroupAccount_goodwill:             Goodwill,
	C.consolidation_GroupAccount_bargain_purchases:    BargainPurchases,
	C.consolidation_GroupAccount_translation_reserve:  TranslationReserve,
	C.consolidation_GroupAccount_group_reserves:       GroupReserves,
	C.consolidation_GroupAccount_outside_equity:       OutsideEquity,
	C.consolidation_GroupAccount_outside_profit:       OutsideProfit,
	C.consolidation_GroupAccount_unmatched_debts:      UnmatchedDebts,
	C.consolidation_GroupAccount_unmatched_trade:      UnmatchedTrade,
	C.consolidation_GroupAccount_unmatched_dividends:  UnmatchedDividends,
	C.consolidation_GroupAccount_exchange_differences: ExchangeDifferences,
}

var purposes = []Purpose{
	C.consolidation_Purpose_books:           ForBooks,
	C.consolidation_Purpose_debt:            ForDebt,
	C.consolidation_Purpose_trade:           ForTrade,
	C.consolidation_Purpose_dividend:        ForDividend,
	C.consolidation_Purpose_profit_in_stock: ForProfitInStock,
	C.consolidation_Purpose_purchase:        ForPurchase,
	C.consolidation_Purpose_owners:          ForOwners,
	C.consolidation_Purpose_exchange:        ForExchange,
	C.consolidation_Purpose_in_transit:      ForInTransit,
}

var causes = []Cause{
	C.consolidation_Cause_exchange:        FromExchange,
	C.consolidation_Cause_cash_in_transit: FromCash,
	C.consolidation_Cause_goods_at_end:    FromGoodsAtEnd,
	C.consolidation_Cause_goods_at_start:  FromGoodsAtStart,
}

var reasons = []Reason{
	C.consolidation_Reason_duplicate:         Duplicate,
	C.consolidation_Reason_unknown_account:   UnknownAccount,
	C.consolidation_Reason_unknown_company:   UnknownCompany,
	C.consolidation_Reason_missing_rate:      MissingRate,
	C.consolidation_Reason_bad_rate:          BadRate,
	C.consolidation_Reason_bad_dealing:       BadDealing,
	C.consolidation_Reason_bad_ownership:     BadOwnership,
	C.consolidation_Reason_bad_sale:          BadSale,
	C.consolidation_Reason_unlisted_sales:    UnlistedSales,
	C.consolidation_Reason_unbalanced_books:  UnbalancedBooks,
	C.consolidation_Reason_too_large:         TooLarge,
	C.consolidation_Reason_bad_invoice:       BadInvoice,
	C.consolidation_Reason_bad_item:          BadItem,
	C.consolidation_Reason_bad_rounding_unit: BadRoundingUnit,
}
