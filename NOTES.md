# Notes

## Open questions
SPEC.md is silent on these. Each has the answer that the program gives today.

- **How does a broken cup come to be "already billed", if only sound cups are billed?** It was counted
  as sound, billed, and found broken later. Its replacement is free. A cup that's found broken before
  its bill isn't billed, so its replacement is billed in its place, once, when it arrives sound.
- **Is a rainy day's shortfall owed, or only breakage?** Every cup that was ordered and didn't arrive
  sound is owed. It never expires and can't be waived, so after long rain a stall is sent, and pays
  for, all that it missed.
- **Is anything owed for a day on which no round was sent?** No, that's taken as the cooperative's day
  off. On a day with no cups at all, the office has to send the round anyway for its orders to be owed.
- **May one stall's huge order take most of a short firing?** Yes, since shares go by what's ordered,
  whatever the stall can store. With 1,000 cups, and orders of 100 and a mistyped 100,100, the first
  stall gets 1 cup. Unless the round is recalled, the other is then owed, and pays for, 99,101 more.
  A share could go by the pattern or the storage instead, and the office could cancel cups owed.
- **Can a count that was too low be put right after its bill?** No. If 100 sound cups are entered as 10
  and billed, the other 90 are never charged for, and 90 more are sent. They could go on the next bill.
- **How long may a count be changed, and by whom?** For ever, by any carrier, and only the last count is
  kept. So a carrier can turn last year's billed delivery into free cups. That could be left to the
  office after the bill.
- **Does a stocktake include the cups of a round that's then recalled?** It's taken not to, so the recall
  adds them back. If they were still in the yard and were counted, they're in the stock twice until the
  next stocktake. A recall could be refused after a stocktake instead.
- **What if a stall lowers its storage after the carts have left?** That counts from the next round.
  The carrier can bring cups back, and those stay owed.
- **Is a trip made for makeup cups alone?** No, they only go with an order. So a stall that has stopped
  ordering, or always orders all that it can store, stays on the list of cups owed.
- **Which wins on one date?** A pause stops everything. Otherwise a change replaces the pattern, and a
  festival extra is added to either.
- **May a stocktake find more cups than were fired?** Yes. The office's count of the yard is believed,
  and the difference is saved as a correction. Rule 6 counts those cups as fired.
- **May a stall work out anything about the others?** Only in total. Stalls and bills are numbered in
  order, so it can tell roughly how many there are, and a short share depends on what they all ordered.
- **Is there a limit on one account's requests?** No. Each write with a new `Idempotency-Key` is kept for a
  day, so a hostile stall could store tens of gigabytes before the office revokes its token.
- **Is there more than one kind of cup?** No. There's one kind, with a price for each stall.

## Rules that must always hold
1. A change for one date overrides my weekly pattern on that date, and leaves the pattern as it was.
2. I pay only for sound cups, and never for more than I ordered.
3. Replacements for cups that I've been billed for are free, and no cup is billed twice.
4. Makeup cups never push my delivery beyond what I've said I can store.
5. Every cup that I ordered for a round has either reached me sound, is on its way, or is still owed to me.
6. A round never takes more cups than were fired. When they're short, I get my fair share.
7. No other stall sees or changes my orders, deliveries or bills.

## Other rules
- A change or an extra for a paused date is refused. One that was there before the pause is kept, and
  counts again if the pause is removed.
- Pauses may overlap. One that has begun can be given another last day, or be removed.
- A change, an extra or a pause can begin today or up to five years ahead. Lists leave out past ones.
- A new pattern, price or storage counts from the next round that's sent.
- Storage limits only makeup cups. A stall's own order may be larger, and then it gets no makeup.
- Cups that don't divide evenly go to the largest remainders, and in a tie to the older stall.
- A delivery's sound cups count as its free replacements first, so what broke comes off the bill.
- A chargeable makeup cup is billed at the price of the day that it's sent.
- A count can always be lowered. Raising it cancels that many cups owed, whichever delivery they came
  from. So it can't be raised by more than the stall is still owed, or above what was billed.
- A delivery that's waiting for its count is neither billed nor made up.
- Cups that a carrier brings back only return to the stock by a stocktake.
- Any carrier sees and may count any delivery, with the cups that it was billed for, but no prices
  or amounts.
- A week is billed once, and weeks may be billed in any order. A stall with no counted delivery gets no
  bill, and one whose cups were all free or broken gets a bill for nothing.
- A delivery that's counted after its week was billed goes on the next bill for a later week.
- Bills' numbers may have gaps.
- Stalls and accounts are never deleted. A stall leaves by a pause with no end.
