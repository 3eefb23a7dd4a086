# Notes

## Open questions
SPEC.md is silent on these. Each has the answer that the program gives today.

- **How does a broken cup come to be "already billed", if only sound cups are billed?** It was counted
  as sound, billed, and found broken later. Its replacement is free. A cup that's found broken before
  its bill isn't billed, so its replacement is billed in its place, once, when it arrives sound.
- **Is a rainy day's shortfall owed, or only breakage?** Every cup that was ordered and didn't arrive
  sound is owed. It never expires and can't be waived, so after long rain a stall is sent, and pays
  for, all that it missed.
- **Is a trip made for makeup cups alone?** No, they only go with an order. So a stall that has stopped
  ordering, or always orders all that it can store, stays on the list of cups owed.
- **Which wins on one date?** A pause stops everything. Otherwise a change replaces the pattern, and a
  festival extra is added to either.
- **Is there more than one kind of cup?** No. There's one kind, with a price for each stall.

## Rules that must always hold
1. A change for one date overrides my weekly pattern on that date, and leaves the pattern as it was.
2. I pay only for sound cups, and never for more than I ordered.
3. Replacements for cups that I've been billed for are free, and no cup is billed twice.
4. Makeup cups never push my delivery beyond what I've said I can store.
5. Every cup that I ordered has either reached me sound, is on its way, or is still owed to me.
6. A round never takes more cups than were fired. When they're short, I get my fair share.
7. No other stall sees or changes my orders, deliveries or bills.

## Other rules
