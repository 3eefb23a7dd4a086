# Reviews

## 2027-01-09, at f0179e4
One bug, which takes a very large backlog to reach. None was found in price corrections.

### What was tried
Two real copies of the server shared one database. Their time zones gave two dates, and the saved dates
were moved back to make weeks pass. The large histories were loaded by SQL.
- 21,000 random steps, in runs of seven weeks, against a model written for this review: rounds, recalls,
  recounts, declines, carry-over limits, credits, prices, corrections and bills. Every bill, credit,
  stock and count of cups owed agreed.
- Odd prices, dates, ids, names, fields and page cursors. Strangers, the wrong roles, another stall's
  bills, and repeated or reused `Idempotency-Key`s.
- Corrections racing the bills and a round, and 40 callers counting or correcting at once.
- A copy killed while it made the bills. Nothing was saved, and the retry billed once.
- 500 stalls with three years of history, and 10,000 with 13 weeks or with uneven orders.

### Bugs
**1. A very large backlog of late counts stops all further billing.**
- *Input:* 10,000 stalls have a delivery every day for 13 weeks. The first 12 weeks are billed before
  their counts are entered. Then all 910,000 deliveries are counted, and `POST /bills` is sent for the
  13th week, with nobody else writing. Few cooperatives could get there, but it's within the limits.
- *Right answer:* 201, with 10,000 bills. NOTES.md says that a late count goes on the next bill for a
  later week, and README.md that bills which fail can be asked for again.
- *What it did:* 500 in under a second, "this needs more than a request's memory limit of 268435456
  bytes", on each of four tries. Nothing was saved. The following week's bills failed in the same way,
  so no stall can be billed again.
- *Where it begins:* the program from `stet build` billed ten such weeks, in 20 s. Under `stet run` it
  failed sooner, with 500 "this needs more CPU time than a request's limit of 250 ms": on one of two
  tries at five weeks, and on every try at six and at eight.

### For the owner to decide
README.md or NOTES.md names each of these, so none is counted as a bug. Each was seen, and could hurt
someone. The first is new with price corrections, and is the open question in NOTES.md.
1. **A wrong price that has been billed can't be put right.** 200 cups go out at 8.50 and are billed. A
   correction to 0.85 gets 201 with `deliveries` 0 and `already_billed` 2. The bill stays at 1,700.00
   and not 170.00, and no route refunds the difference. The bill is where a stall is likely to notice.
2. **A correction wipes out a later price that was right.** Friday's round goes at a mistyped 8.50, and
   Saturday's at a newly agreed 0.90. Correcting to 0.85 from Friday also changes Saturday's delivery
   and the stall's price. The ticket asks for that, but the old prices aren't kept, and no route shows an
   unbilled delivery's price, so the office can't check before or after.
3. **A credit can be at the price of cups that were already replaced.** Friday is billed at 8.50 and
   Saturday at 0.85. Ten of Saturday's cups are found broken and free ones are sent, and then ten of
   Friday's are found broken. Crediting those gives 8.50 in all, though the stall paid 85.00 for them.
4. **A count that was too low can't be raised after its bill.** 100 sound cups are entered as 10, and
   billed. Even the office gets 409 `more_than_billed`, and the stall is still owed 90 that it has.
5. **One stall can take a short firing by raising its own pattern.** With 1,000 cups, a stall that
   stores 300 sets its pattern to 100,000 and gets 999. Its neighbour, who ordered 100, gets 1.
6. **A recall after a stocktake leaves its cups out of the stock.** 100 are sent, the yard is counted as
   0, and the round is recalled. The stock stays at 0, and the 204 doesn't say to take stock again.
7. **Slow bills fail while others write.** With 10,000 stalls and three weeks of counts to bill, they got
   503 after 32 s, and other writes waited up to 15 s. They went through once the others had stopped.
   One week took under 4 s.

## 2027-01-09, at 36cf85e
A second review of the same code, which looked where the first didn't. It found two small bugs. The first
review's bug and its seven gaps weren't tried again, and the code hasn't changed since.

### What was tried
The built server ran on a real database, with the saved dates moved back to make weeks pass, and large
histories loaded by SQL. What needed the clock to move was tried in tests that aren't committed.
- Upgrades from four earlier builds, each with its own bills, tokens and keys, and a round under way. The
  build before price corrections also ran beside this one. A backup was made, restored and used.
- The database's connections cut over 300 times in 216 writes, about 90 of them as a commit was answered.
  Each write was retried under its key. Every reply and total matched a run with no cuts, apart from ids.
- Up to 100 callers at once on two copies, with 60 to 2,000 stalls: changes racing the round, and counts
  and credits racing the bills. None got a server error, and just the accepted changes were in the round.
- 10,000 stalls with missing or stale statistics in Postgres, and with a change and an extra each on one
  date. A round took under 2 s, and a week's bills under 5 s.
- One credit over ten years of a stall's deliveries. It was right, but took 7 s, against 2 s for five years.
- Paging to the end of every list but the extras, odd patterns, pauses, counts and filters, a full stock,
  bad time zones, and a round just before midnight.

### Bugs
**1. A write that's sent again under its `Idempotency-Key` is done twice, if a day has passed.**
- *Input:* A stall is owed 20 free cups at 1.50. `POST /stalls/1/credits` with `{"cups": 10}` is sent under
  a key. The same request is sent three days later, as when a reply is lost on Friday and retried on Monday.
- *Right answer:* The first reply again, with 10 cups credited and 10 still owed. README.md says that such
  a write "is only done once", and neither it nor NOTES.md gives a time limit. If a day is what the owner
  wants, it's that promise which is wrong.
- *What it did:* It credited all 20, for 30.00, and a credit can't be undone. The two replies were
  identical, so nothing warns the caller. A firing of 500 was also entered twice, for a stock of 1,000.
- *Where it begins:* The firing's repeat was recognized after 23 hours, and not after 25.

**2. After an upgrade from the first release, recalling that day's round loses its cups.**
- *Input:* On the build at 2fa0106, add a stall that orders 100, fire 100 and send the round. Stop it, start
  this build on the same database, and recall the round. Nobody enters a stocktake.
- *Right answer:* A stock of 100. README.md says that a recall puts the cups back unless a stocktake was
  entered after the round.
- *What it did:* 204, with a stock of 0. The round was sent again with no cups, and the stall was owed 100.
- *How far it goes:* Only a round from before the upgrade, on that same day, and a stocktake mends the
  stock. Upgrades from 781c737, 2efaac6 and 74d1628 gave the right stock.

### For the owner to decide
Each follows from a rule in README.md or NOTES.md, so none is counted as a bug. Each was seen.
1. **A wrong count can't be put right once a round has made it up, even before its bill.** 100 sound cups
   are entered as 10, and the next round sends 90 more. The office's count of 100 then gets 409
   `already_made_up`, so the stall has 290 cups and is billed for 200. Likewise any carrier can count a
   billed delivery of 12 days ago as all broken, and once 100 free cups have gone, that count stays.
2. **A round that wasn't entered on its day can't be entered later.** If the carts go out while the service
   is down, the next day's `POST /rounds` for that date gets 409 `not_today`, and its counts get 404. Those
   cups can't be billed as that day's, and their breakage isn't owed.
3. **A week that the bookkeeper skips stays unbilled, with no warning.** The week of 8 March is billed and
   that of 1 March isn't. The reply has `awaiting_count` 0, and says nothing of the earlier 300.00. It's
   billed properly if someone notices.
4. **One stray count stops a round's recall for good.** A carrier enters 0 sound and 0 broken against
   today's date by mistake. The recall gets 409 `already_counted`, and no route withdraws a count.
5. **A stall that lifts its pause just after the round isn't told that it's too late.** It gets 204, is sent
   nothing that day, and is owed nothing. A change for the same date gets 409 `round_sent`.
