# Notes

## Open questions
There are none.

## What must always hold
1. Every adjustment balances to the cent, and so does the final result, rounded or not.
2. No figure moves without an entry that I can read: each is the sum of the lines that are shown.
3. When two companies disagree about what one owes the other, I'm shown the difference. No exchange rate
   hides one in the invoice's currency.
4. Profit on an internal sale counts only for goods that have since left the group.
5. Outside owners get their percentage, and no cent is made or lost in sharing it out.
6. Trading with ourselves changes nothing: the figures are those of one business. So a resale at the
   reseller's own cost makes no profit, even if its goods' invoice is disputed. Rounding and moving rates
   aside, a rebate, return or extra charge that's rightly booked changes neither profit nor stock.
7. Input that is incomplete or contradicts itself is refused, and never guessed at.
8. A purchase that nothing covers is refused. A disagreement about one deal never gets a purchase refused
   that a listed sale accounts for.
9. For each deal, what's explained and what's unmatched add up, to the cent, to the gap between the two
   companies' books. Explaining never changes the profit, or any owner's part of it.
10. No rounded amount is a whole unit or more from its exact amount, and giving a unit changes nothing
    else in the report.
11. No stock account bears held-back profit for goods that it doesn't hold. Where the goods are held never
    changes the group's total stock, its profit, or any owner's part.

The owner has accepted the exceptions to these that README.md gives under Limits.

## Other rules
These are the rules that neither SPEC.md nor README.md gives.

### Amounts, names and rates
- Every currency has two decimal places. An amount or running total beyond 64 bits of cents is refused.
- Names, codes and references are compared exactly, with case and spaces.
- Each balance and each item is translated by itself, and half a cent rounds away from zero. If an item's
  side is then translated afresh, any cent of rounding is part of the payer's exchange difference.
- A historical rate is refused on a line that doesn't use one. The group's currency only takes 1.
- Figures come in the order of the chart, followed by the group's own accounts, even if they're zero.

### Deals
- A debt's direction is the sign of its line, so pass net balances and not single transactions. For
  other dealings, the payee is the company that uses an income account.
- Zero is a sign of its own, so an invoice amount is 0.00 just when its line is. That goes by the
  company's own currency, so a line that only translates to 0.00 is still compared.
- Each explanation has its own entry, which moves its amount out of the unmatched account. Both lines
  belong to one company, which for an item is the deal's payer.
- Unmatched debts and dividends are on the balance sheet.

### Sales of goods
- A sale has at most one source, and counts in the same units. Split one whose goods have several. Units
  that left the group through any chain of resales have gone from their source too.
- A sale's price and cost can't be negative, so net returns and rebates off the sale that they're for.
  They're spread evenly over its net units, gone or not. Split a sale if a rebate is for just some of them.
- A resale's cost is the one before any write-down, and can be more than was paid, as with freight. A sale
  that's wholly returned may keep a price or a cost, such as a fee that wasn't credited, and then only its
  opening cost is checked against its source.
- Held-back profit is partly borne by the seller's outside owners. It's translated at the seller's average
  rate, or at the given rate for an earlier sale, even when an outsider has returned the goods.
- A loss on an internal sale waits like a profit, so the goods are shown at what they cost the group.
  If they're really worth less, the caller has to write them down.
- A sale's entry has its stock accounts in the order of their codes. Its odd cents go to the largest
  fractions, and of two that are equal, to the first code.
- Goods in transit are checked against their sale's opening figures at the start, and its net ones at
  the end. Each day's items are added up separately.
- A carried sale is cover even if it has since been returned, and so is a return that only the buyer has
  marked. The limit for goods at the start is worked out for each seller and buyer, and never counts a sale
  that only goods at the end name.
- A refusal for cover is about one seller and one buyer. If it's for several purchases, it gives their
  count, and in one currency the shortfall. In one currency, it leaves out those that goods at the start
  leave with no difference.

### Owners
- Every company that's passed in counts in full, even one that the group holds half of or less.
- Every company but the parent has to be held by another. Holdings in the parent, or in a circle, are
  refused. Each holding needs an investment in its owner's books, even if that's zero. Its lines
  can't add up to less than zero, in the owner's currency or the group's.
- Goodwill moves with the bought company's currency. A bargain purchase goes straight to equity.
- A company's outside owners share in losses, even below zero. They also share in the companies that it
  owns, so its equity at purchase should include its share of what those had earned by then.
- Only the parent's equity keeps its own accounts. The group's share of what subsidiaries retained
  between their purchase and this period is in the group reserves.

### Rounding
- Of two amounts that are equally near halfway, the one that's listed first gives way first, and the
  parent's part of the profit before the outside owners'.
- An amount doesn't give way to a multiple that's too large to hold, if another in its total can move.
