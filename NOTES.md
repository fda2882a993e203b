# Notes

## Open questions
There are none.

## What must always hold
1. Every adjustment balances to the cent, and so does the final result, rounded or not.
2. No figure moves without an entry that I can read: each is the sum of the lines that are shown.
3. When two companies disagree about what one owes the other, I'm shown the difference.
4. Profit on an internal sale counts only for goods that have since left the group.
5. Outside owners get their percentage, and no cent is made or lost in sharing it out.
6. Trading with ourselves changes nothing: the figures are those of one business.
7. Input that is incomplete or contradicts itself is refused, and never guessed at.
8. A disagreement about one deal never gets a purchase refused that a listed sale accounts for.
9. A purchase that nothing covers is refused.
10. Selling goods on within the group, with the reseller's own cost, makes no profit, even if their
    invoice is disputed.
11. Rounding and moving rates aside, a rebate, return or extra charge that's rightly booked never
    changes the group's profit or stock.
12. For each deal, what's explained and what's unmatched add up, to the cent, to the gap between the
    two companies' books.
13. Explaining a difference never changes the profit, or any owner's part of it.
14. No exchange rate hides a disagreement in the invoice's currency.
15. No rounded amount is a whole unit or more from its exact amount.
16. Giving a rounding unit changes nothing else in the report.
17. No stock account bears held-back profit for goods that it doesn't hold.
18. Where the goods are held never changes the group's total stock, its profit, or any owner's part.

The owner has accepted the exceptions to these that README.md gives under Limits.

## Other rules
- The library follows IFRS 10 and IAS 21 in outline, and leaves the outside owners' goodwill out.
- Every company that's passed in counts in full, even one that the group holds half of or less.
- Tax on adjustments, impairment, fair values at purchase, profit on fixed assets sold within the group,
  and holdings that change during the period are left out. For a company bought in the period, close
  its profit up to that day into its equity first.
- Every currency has two decimal places. An amount or running total beyond 64 bits of cents is refused.
- Names, codes and references are compared exactly, with case and spaces.
- Each balance is translated by itself, and half a cent rounds away from zero.
- A historical rate is refused on a line that doesn't use one. The group's currency only takes 1.
- Figures come in the order of the chart, followed by the group's own accounts, even if they're zero.
- Dealings are matched by kind, direction and reference, with no tolerance. So without invoice amounts,
  a difference may come from rounding or from exchange rates, which is why it has each side's own figure.
- A debt's direction is the sign of its line, so pass net balances and not single transactions. For
  other dealings, the payee is the company that uses an income account.
- Where a deal is compared as it's booked, companies with the same currency are compared in it too, so
  a difference can have an amount of 0.00. So can one across currencies, if just one company's own
  figure is zero, or their signs differ.
- Zero is a sign of its own, so an invoice amount is 0.00 just when its line is.
- A deal is compared as if its lines of 0.00 weren't there. That's 0.00 in the company's own currency,
  so a line that only translates to 0.00 counts.
- Each item in transit is translated by itself. If its side's total is then translated afresh, any cent
  of rounding is part of the payer's exchange difference.
- Each explanation has its own entry, which moves its amount out of the unmatched account. Both lines
  belong to one company, which for an item is the deal's payer.
- Goods in transit are checked against their sale's opening figures at the start, and its net ones at
  the end. Each day's items are added up separately. Units that left through a resale have left too.
- Profit on goods that an outsider returns is held back again at their sale's own rate.
- Unmatched trade is part of the profit, so that canceling trade never changes the profit. Unmatched
  debts and dividends are on the balance sheet.
- Held-back profit is charged to the seller, and so partly to the seller's outside owners. It's
  translated at the seller's average rate, or at the given rate for an earlier sale. A credit on that
  sale is in the books at the average rate, so any gap between the two rates stays in the profit.
- A sale's entry has a line for each stock account that bears some of its profit, in the order of their
  codes. Its odd cents go to the largest fractions, and of two that are equal, to the first code.
- A loss on an internal sale waits like a profit, so the goods are shown at what they cost the group.
  If they're really worth less, the caller has to write them down.
- A deal that both have marked is a disagreement, whichever figure is higher. Profit is held back on
  the listed sales alone, so that of a sale that the seller didn't mark counts until it's resolved.
- For a seller and a buyer with one currency, the purchases of goods that only the buyer has marked
  are refused if they need more than their cover. That's what the seller's figure exceeds the
  buyer's by, under each reference where it does, plus the opening prices of earlier sales with no
  units gone when the period began, even if they've since been returned. No other disagreement reduces
  it. If there are several, the refusal gives their count and the shortfall. It leaves out those that
  goods at the start leave with no difference, since they have their own sales.
- The limit on what those purchases need is worked out for each seller and buyer. It only counts the
  sales that their goods at the start name, even if goods at the end name the same reference.
- A refusal for purchases is about one seller and one buyer, even if others lack cover too.
- Any line of the seller's marks its reference, even a credit note or one of 0.00. A return that only
  the buyer has marked isn't a purchase: the seller's figure exceeds it, so it's cover.
- With two currencies, a purchase of goods needs a sale if the seller's figure for it isn't above
  zero. One of any amount will do, if the buyer has booked nothing against it, or if it's an earlier
  one with no units gone when the period began.
- In those rules, an earlier sale's units have gone if they've left the group, from its buyer or
  through any chain of resales. Apart from that limit, they go by the booked figures, and ignore invoice
  amounts and items.
- A sale has at most one source, and counts in the same units. Split one whose goods have several.
- A sale's price and cost can't be negative. Net returns and rebates off the sale that they're for.
- A sale's net price and cost are spread evenly over its net units, gone or not. Split a sale if a
  rebate is for just some of them.
- An earlier sale that's wholly returned may keep a price or a cost, such as a fee that wasn't
  credited. It holds nothing back at the end, and only its opening cost is checked against its source.
- A resale's cost can't be less than its units' part, rounded down to a cent, of the buyer's figure on
  its source. Without that figure, it's their part of the source's price, if both are in one currency.
  So give the cost before any write-down. It can be more, as with freight.
- Across currencies and without the buyer's figure, a resale's cost is taken on trust. One that's too
  low takes too much out of stock and profit.
- Every company but the parent has to be held by another. Holdings in the parent, or in a circle, are
  refused. Each holding needs an investment in its owner's books, even if that's zero. Its lines
  can't add up to less than zero, in the owner's currency or the group's.
- Goodwill moves with the bought company's currency. A bargain purchase goes straight to equity.
- A company's outside owners share in the companies that it owns, and in losses, even below zero. So
  its equity at purchase should include its share of what those companies had earned by then.
- Only the parent's equity keeps its own accounts. The group's share of what subsidiaries retained
  between their purchase and this period is in the group reserves.
- Of two amounts that are equally near halfway between multiples of the rounding unit, the one that's
  listed first gives way first, and the parent's part of the profit before the outside owners'.
- An amount doesn't give way to a multiple that's too large to hold. If no other in its total can, the
  close is refused as too large.
