# Notes

## Rules that must always hold
These are in a stall's words. README.md explains the terms.
1. A change for one date overrides my weekly pattern on that date, and leaves the pattern as it was.
2. I pay only for sound cups, and never for more than I ordered.
3. However late my deliveries are counted, they can be billed, but no cup or delivery is billed twice.
   Replacements for cups that I've been billed for are free.
4. Makeup cups never push my delivery beyond what I've said I can store.
5. Each cup that I ordered for a round is counted just once: as arrived sound, on its way, owed, given up
   or credited. Nothing that I've paid for is ever given up.
6. A round never takes more cups than were fired. A recall never puts a cup in the stock twice, and its
   reply says truly whether its cups went back.
7. No other stall sees or changes my orders, deliveries or bills.
8. No stall is sent any of its excess while the basic part of my order is cut. Within each part, I get my
   proportion to within one cup. The parts go by my storage and pattern as they stand when the round is
   sent.
9. Only the office can change the count of a billed delivery that's more than 14 days old.
10. I'm credited only for cups that I was billed for and lost, at their billed price, and on one bill only.
    My credited cups and sound free replacements together never outnumber the billed cups that I lost.
11. A price correction changes only my price and those of my deliveries dated `from` or later. It changes
    no order, count, cups owed or stock, and nothing of another stall's.
12. My bill never changes once it's made, and nor does the price of any delivery on it.
13. A credit, a decline or a firing that's repeated under its key within 30 days is done only once.

## Other rules
### Orders
- A change, an extra or a pause can begin today or up to 1,830 days ahead, which is just over five years.
  The order lines of a date with no round have the same limits. Lists leave out past changes, extras and
  pauses.
- A change or an extra for a paused date is refused. One that was there before the pause is kept, and
  counts again if the pause is removed.
- Pauses may overlap. One that has begun can be given another last day, or be removed.
- A new pattern or storage counts from the next round that's sent. If a stall lowers its storage after the
  carts have left, the carrier can bring cups back, and those stay owed.

### Rounds and the stock
- Nothing is owed for a day with no round, which is taken as a day off. On a day with no cups at all,
  the office has to send the round anyway for its orders to be owed.
- Cups that don't divide evenly go to the largest remainders, and in a tie to the older stall.
- The recall of a round with no cups has `restocked` true too, unless a stocktake followed it.
- Cups that a carrier brings back only return to the stock by a stocktake.
- A stocktake may find more cups than were fired. It's believed, and rule 6 counts those as fired.

### Counts and cups owed
- A delivery that's waiting for its count is neither billed nor made up.
- A delivery's sound cups count as its free replacements first, so what broke comes off the bill.
- Only a delivery's last count is kept. Raising it cancels that many cups owed, whichever delivery they
  came from. The cooperative bears the cost of a count that was billed too low.
- A recall or a raised count can take back given-up cups however long ago they were given up. If the
  count is then lowered again, they're owed, and not given up.
- A count that's negative or over two million gets 400, even if its delivery is closed to the caller.
- Cups owed never expire, and can be given up or credited while the stall is paused.
- A carry-over limit acts even before a round with no cups. Removing a limit that isn't there gets 204.
- A delivery's lost cups make room for a credit whether or not they were replaced.

### Bills and prices
- A stall with no counted delivery and no new credit gets no bill. One whose cups were all free or broken
  gets a bill for nothing. A credit goes on a bill even if its cups were priced at nothing.
- A delivery is billed once it's on a bill, even for no cups, and not just because its week was billed.
  That decides both whether it closes to carriers and whether its price can be corrected.
- If a billing's million late deliveries run out within a date, the older stalls' go first. Those that have
  to wait aren't in its `awaiting_count`.
- Bills' numbers may have gaps.
- A price correction replaces any price that was set or corrected after its `from`, and the old prices
  aren't kept. Its reply counts deliveries that were sent no cups too.

### Callers
- Any carrier sees any delivery, with the cups that it was billed for, but no prices, amounts or credits.
  It may count any that rule 9 leaves open. So the refusal `already_credited` can tell it that some of a
  delivery's cups were credited, though not for how much money.
- A stall can only work out totals about the others. Stalls and bills are numbered in order, so it can
  tell roughly how many there are, and a short share depends on what they all ordered.
- A key's time runs from its first write, and a repeat doesn't extend it.
- There's no rate limit.
- Stalls and accounts are never deleted. A stall leaves by a pause with no end.
