# Reviews

## 2027-01-08, at f028d92
I found one small bug, in the rounded result, and none in the exact report.

### What I tried
All of it was from a Go caller, against the release build.
- 100,000 drawn groups, half of them full of ties, from four goroutines at once. A unit changed nothing
  else in the report. Lines of 0.00, and the order of lines or companies, changed no figure.
- 50,000 groups with tiers and three currencies, against outside equity worked out from net assets, and
  goodwill from each holding. They agreed to within 5 cents of rounding.
- 100,000 groups with amounts and units at the 64-bit limit, odd names, rates and percentages, and
  circles of holdings and sales. None panicked.
- Seven shapes of large input, with 100,000 resales, owners, currencies or the like. Each took under 2 s.

### Bug: owners' rounded profits give way when they already add up
**Input.** The unit is 1,000.00, and all use the group's currency. A holds 80% of B and of C, each bought
for nothing when it had no equity. Each has just sales, against cash: A 100,350.00, B 52,000.00 and
C 27,000.00.

| Profit             | Exact      | Right      | The program's  |
|--------------------|-----------:|-----------:|---------------:|
| The group's        | 179,350.00 | 179,000.00 | 179,000.00     |
| The parent's part  | 163,550.00 | 164,000.00 | **163,000.00** |
| B's outside owners | 10,400.00  | 10,000.00  | **11,000.00**  |
| C's outside owners | 5,400.00   | 5,000.00   | 5,000.00       |

**Why.** README.md says that the owners' parts only give way to add up to the group's profit. Their
nearest multiples already do: 164 + 10 + 5 = 179. The rest can add up too, within a unit, with the outside
profit and outside equity figures at 15,000.00 and -15,000.00. Instead, a thousand of the parent's
published profit goes to B's outside owners. Parts moved like this in about 3% of the drawn groups.

The result still balances, and stays within a unit. If README.md meant all the outside owners as one
part, it's that sentence that's wrong.

### Gaps for the owner to decide
I saw each of these. None is counted as a bug, since a rule allows it or the input can't show it.
1. **An earlier sale that's left off the list isn't noticed.** Last period A sold B goods for 100,000.00
   that cost 70,000.00. Left out, they're stock of 100,000.00. If B sells them for 150,000.00, the profit
   is 50,000.00, and not 80,000.00. No difference is shown.
2. **Nor is a resale without its `Source`.** A sells those goods to B in this period, B to C for
   120,000.00, and C to outsiders for 150,000.00. The profit is 50,000.00, and stock is -30,000.00.
3. **A misbooking of any size can pass as exchange.** A and B use dollars, and agree on a debt of
   100,000.00 euros. A has it at 120,000.00, and B types 12,000.00. There's no difference: 108,000.00 is
   explained as exchange, and B's 20% outside owners lose 21,600.00 of equity.
4. **A fee that only one company has booked is group profit.** A charges B 100,000.00, and B books
   nothing. The differences are shown, but the profit is 100,000.00, with no outsider involved.
5. **A return to a foreign seller can make a profit.** B sold A goods for 100,000.00 euros that cost
   70,000.00, in an earlier period at 1.50. All go back at an average of 1.10. The profit is 12,000.00,
   though nothing left the group.
6. **Capital that's paid in after a purchase becomes goodwill.** A bought all of B for its equity of
   100,000.00, and later paid in 50,000.00 more. Goodwill is 50,000.00, unless the caller adds that to
   `EquityAtPurchase`, which nothing says to do.
7. **Rightly booked goods in transit can get a close refused.** A and B use dollars. Last period A
   invoiced 100,000.00 euros, as 105,000.00. B books it now at 110,000.00, with that invoice amount and
   an item of goods at the start. It's refused as an unlisted sale, since cover goes by booked figures.
8. **Capital can give way in rounding,** so it can be published differently in two years when it hasn't
   changed. In thousands, -2,600.00 is -3 against cash alone, and -2 against cash and stock of 1,300.00
   each. Subtotals drift too: ten assets and ten liabilities of 1,400.00 give total assets of 10, not 14.

The owner has already accepted these, and they behave as README.md says:
- A seller's line of 0.00 covers an unmarked sale, whose profit of 30,000.00 then counts.
- A rebate of 10,000.00 that's left in a resale's cost becomes profit.
- A resale's cost that's 40,000.00 euros too low, across currencies, makes a loss of 44,000.00.
- A posting and its reversal, without invoice amounts, hide a gap of 1,000.00 yen in their deal.
- Goods in transit leave stock below zero if they aren't listed, and in another currency can be listed at
  many times their price.

## 2027-01-08, a second review, at 7881b1a
I found no new bug. The one above is still there.

### What I tried
All of it was from a Go module of my own, against the release build.
- 20,000 groups closed four years running, with moving rates, shared holdings, dividends, resales and
  outsiders' returns. Each year's retained earnings followed from the last's. Once all the goods had gone,
  the years' profits, and the parent's parts, added up to the companies' own, within 9 cents.
- 20,000 subgroups closed first and then passed in as one company. They matched a single close to a cent.
- Which figures give way, in 100,000 rounded results full of ties. They followed README.md and NOTES.md.
- Over 200,000 calls in one process, with refusals, short-lived threads, constant garbage collection and
  the profiler, and a shorter run with cgo's strict pointer checks. No report changed, and nothing leaked.
- README.md's example, and 200,000 each of interlocking holdings, resales and items of one sale, long
  references and equity accounts. Each took under 2 s.

### More gaps for the owner to decide
I saw each of these. None is counted as a bug, since a rule allows it or the input can't show it. Unless
it says otherwise, A holds all of B, both use dollars, and "the goods" are 10 units that cost A 70,000.00,
which it sold to B for 100,000.00.

**The first three are rightly kept books that don't give the figures of one business (rule 6), with no
difference shown.** README.md's Limits don't have them, though NOTES.md leaves out "impairment".
1. **A buyer's write-down counts on top of the profit that's held back.** B writes the goods down to
   80,000.00, which is still above their cost to the group. Stock is 50,000.00, with a loss of 20,000.00.
   One business has 70,000.00, and no loss. Written down to 20,000.00, they're stock of -10,000.00.
2. **A write-down of a subsidiary, or of its debt, stays in the profit.** A paid 100,000.00 for that much
   equity. B loses 40,000.00, and A writes its investment down by as much. The loss is 80,000.00, beside a
   bargain purchase of 40,000.00. An allowance of 40,000.00 against B's debt is a loss too. Unmarked, it
   leaves receivables of -40,000.00. Marked, it's shown as two differences, but it's still a loss.
3. **A fee that the buyer adds to its stock is profit at once.** A charges B 100,000.00 for work that
   cost 70,000.00, both mark it as a `Service`, and B carries it in unsold stock. The profit is 30,000.00.
   It's rightly 0.00 if they call it `Goods` and list a sale, which nothing says to do.
4. **Settling last period's dispute can get this close refused.** B booked the goods at 99,000.00, and
   sold one unit. Now it books the missing 1,000.00, as `Goods`. That's refused as a purchase with no
   sale, though the sale is listed, and an item is refused too. A seller's line of 0.00 gets it through.
5. **Goods that the seller credits to an expense can't be closed rightly.** If both mark a transfer of
   100,000.00 in cost of sales, it's refused whether it's listed or not. If only A marks the goods that
   way, they needn't be listed, and the profit of 30,000.00 counts, with a difference shown. A service
   that's recharged like that shows two differences, though the companies agree.
6. **A resale's opening cost isn't checked,** as an earlier ticket asked, but README.md doesn't say so.
   Last period B sold the goods on to C for 120,000.00, and nothing has happened since. A `Cost` of
   70,000.00 is refused, but an `Opening.Cost` of 70,000.00 makes a profit of 30,000.00, with no difference.
7. **A purchase isn't checked against the books.** B's capital is 100,000.00, and A paid 80,000.00 for 80%.
   With `EquityAtPurchase` left out, goodwill is 80,000.00, and with a credit's sign it's 160,000.00. B is
   also accepted with no balances at all. Nothing says which day's historical rate to give, either. Capital
   of 100,000.00 euros that was wholly bought at 1.20, but is given at its founding rate of 0.80, moves
   40,000.00 from the group reserves to the translation reserve.
8. **A dividend that only its payer has marked counts twice.** A holds 80% of B, which earns 100,000.00 and
   pays it all out. The difference is shown, but the profit is 180,000.00.
9. **A resale doesn't move its source's profit to its own stock account.** B sells the goods on to C for
   120,000.00, and C holds them as finished goods. Unless the first sale names that account too, they're
   100,000.00, and the account that it does name is -30,000.00.
10. **Cash in transit that overpays a debt shows as two disputes.** B owes 100,000.00 and sends 150,000.00.
    One item leaves differences of -50,000.00 and 50,000.00. It has to be split between the directions.
11. **Equal amounts can be published differently.** A has capital of 1,300.00, half in stock, and 80% of
    B, which has just sales of 52,000.00. The outside owners' profit and equity are both 10,400.00, but in
    thousands they're 10 and 11.
12. **The Go package doesn't build after `go mod vendor`,** which leaves the C files in go/lib behind.
    README.md's own way works.
