# Notes

## Open questions
None.

## Rules that must always hold
1. A change for one date overrides my weekly pattern on that date, and leaves the pattern as it was.
2. I pay only for sound cups, and never for more than I ordered.
3. Replacements for cups that I've been billed for are free, and no cup is billed twice.
4. Makeup cups never push my delivery beyond what I've said I can store.
5. Each cup that I ordered for a round is counted just once: as arrived sound, on its way, owed, given up
   or credited.
6. A recall never puts a cup in the stock twice, and a round never takes more cups than were fired.
7. No other stall sees or changes my orders, deliveries or bills.
8. No stall is sent any of its excess while my basic order is cut. Within each part, I get my
   proportion to within one cup. My basic order is my order, up to the larger of my storage and my
   pattern's cups for that weekday, as they stand when the round is sent. The rest is my excess.
9. Only the office can change the count of a billed delivery that's more than 14 days old.
10. I'm credited only for cups that I was billed for and lost, at their billed price, and on one bill only.
    My credited cups and sound free replacements together never outnumber the billed cups that I lost.
11. Nothing that I've paid for is ever given up.
12. A price correction changes only prices. My orders, counts and cups owed stay as they were, and so
    does the stock.
13. A price correction touches no delivery dated before its `from`, and nothing of another stall's.
14. My bill never changes once it's made, and nor does the price of any delivery on it.
15. However late my deliveries are counted, they can be billed, and each only once.
16. A credit, a decline or a firing that's repeated under its key within 30 days is done only once.
17. A recall's reply says truly whether its cups went back in the stock.

## Other rules
- There's one kind of cup, with a price for each stall.
- On one date, a pause stops everything. Otherwise a change replaces the pattern, and a festival extra
  is added to either.
- A change or an extra for a paused date is refused. One that was there before the pause is kept, and
  counts again if the pause is removed.
- Pauses may overlap. One that has begun can be given another last day, or be removed.
- A change, an extra or a pause can begin today or up to five years ahead. Lists leave out past ones.
- A new pattern, price or storage counts from the next round that's sent. Only a price correction reaches
  back. If a stall lowers its storage after the carts have left, the carrier can bring cups back, and
  those stay owed.
- A price correction goes by whether a delivery is on a bill, even for no cups, and not by whether its
  week was billed. It counts a delivery that was sent no cups as any other. It replaces any price that
  was set or corrected after its `from`, and the old prices aren't kept.
- Every cup that was ordered for a round and didn't arrive sound is owed, even if rain was the cause.
- Nothing is owed for a day with no round, which is taken as a day off. On a day with no cups at all,
  the office has to send the round anyway for its orders to be owed.
- A stall's own order may be larger than its storage, and then it gets no makeup.
- Makeup cups only go with an order, so no trip is made for them alone.
- Cups that don't divide evenly go to the largest remainders, and in a tie to the older stall.
- A delivery's sound cups count as its free replacements first, so what broke comes off the bill.
- A chargeable makeup cup is billed at the price of the delivery that carried it, corrected or not.
- A cup is "already billed" if it was counted as sound, billed, and found broken later. One that's found
  broken before its bill isn't billed, so its replacement is billed in its place, when it arrives sound.
- Whoever may count a delivery can always lower its count, and only the last count is kept. Raising it
  cancels that many cups owed, whichever delivery they came from. So it can't be raised by more than the
  stall is still owed or has given up, above what was billed, or over cups that were credited against it.
- Where a recall or a raised count cancels more chargeable cups than are owed, the rest come off those
  given up, whenever that was. If the count is then lowered again, they're owed, and not given up.
- Cups owed never expire. Chargeable ones can be given up, and free ones credited, even while the stall
  is paused. Makeup that's on the way can't be settled.
- A carry-over limit only acts just before a round in which the stall has an order, even a round with no
  cups. A recall doesn't bring back what it gave up. Removing a limit that isn't there gets 204.
- A credit is for good. It's set against the stall's billed deliveries, latest first, as far as each has
  lost cups that haven't been credited, whether or not those were replaced.
- A count that was too low stays so after its bill. The cooperative bears its own carrier's slip.
- A bill for no cups closes a delivery to carriers as any other does. A count that's negative or over
  two million isn't well formed, so it gets 400 even then.
- A delivery that's waiting for its count is neither billed nor made up.
- The recall of a round with no cups has `restocked` true too, unless a stocktake followed it.
- Cups that a carrier brings back only return to the stock by a stocktake.
- A stocktake may find more cups than were fired. It's believed, and rule 6 counts those as fired.
- Any carrier sees any delivery, with the cups that it was billed for, but no prices, amounts or credits.
  It may count any that rule 9 leaves open. So the refusal `already_credited` can tell it that some of a
  delivery's cups were credited, though not for how much money.
- A stall can only work out totals about the others. Stalls and bills are numbered in order, so it can
  tell roughly how many there are, and a short share depends on what they all ordered.
- A key's time runs from its first write, and a repeat doesn't extend it. The upgrade to 30 days gives
  them to each key that's still saved, whatever its write. One that was already forgotten stays so.
- There's no rate limit. The office hands out every token, and can revoke it.
- A week is billed once, and weeks may be billed in any order. A stall with no counted delivery and no
  new credit gets no bill, and one whose cups were all free or broken gets a bill for nothing.
- A credit goes on the next bill that's made, whichever week that's for, even if its cups were priced at
  nothing. A negative bill is paid by the cooperative, and nothing carries forward.
- A delivery that's counted after its week was billed goes on the next bill for a later week. If a
  billing's million late ones run out within a date, the older stalls' go first. Its `awaiting_count`
  leaves out those that were counted and have to wait.
- Bills' numbers may have gaps.
- Stalls and accounts are never deleted. A stall leaves by a pause with no end.
