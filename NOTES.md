# Notes

## Open questions
- **Which accounting standard?** The spec names none. The library follows IFRS 10 and IAS 21 in
  outline, and leaves the outside owners' goodwill out.
- **Does every company count in full?** Yes, even one that the group holds half of or less. Passing
  a company in says that the group controls it.

## What must always hold
1. Every adjustment balances to the cent, and so does the final result.
2. No figure moves without an entry that I can read: each is the sum of the lines that are shown.
3. When two companies disagree about what one owes the other, I'm shown the difference.
4. Profit on an internal sale counts only for goods that have since left the group.
5. Outside owners get their percentage, and no cent is made or lost in sharing it out.
6. Trading with ourselves changes nothing: the figures are those of one business.
7. Input that is incomplete or contradicts itself is refused, and never guessed at.
