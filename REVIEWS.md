# Reviews

## 2027-01-09, at f0179e4
One bug, which takes a very large backlog to reach. None was found in price corrections.

### What was tried
Two real copies of the server shared one database. Their time zones gave two dates, and the saved dates
were moved back to make weeks pass. The large histories were loaded by SQL.
- 21,000 random steps, in runs of seven weeks, against a model written for this review: rounds, recalls,
  recounts, declines, carry-over limits, credits, prices, corrections and bills. Every bill, credit,
  stock and count of cups owed agreed.
- Odd prices, dates, ids, names, fields and page cursors. Strangers, the wrong roles, another stall's
  bills, and repeated or reused `Idempotency-Key`s.
- Corrections racing the bills and a round, and 40 callers counting or correcting at once.
- A copy killed while it made the bills. Nothing was saved, and the retry billed once.
- 500 stalls with three years of history, and 10,000 with 13 weeks or with uneven orders.

### Bugs
**1. A very large backlog of late counts stops all further billing.**
- *Input:* 10,000 stalls have a delivery every day for 13 weeks. The first 12 weeks are billed before
  their counts are entered. Then all 910,000 deliveries are counted, and `POST /bills` is sent for the
  13th week, with nobody else writing. Few cooperatives could get there, but it's within the limits.
- *Right answer:* 201, with 10,000 bills. NOTES.md says that a late count goes on the next bill for a
  later week, and README.md that bills which fail can be asked for again.
- *What it did:* 500 in under a second, "this needs more than a request's memory limit of 268435456
  bytes", on each of four tries. Nothing was saved. The following week's bills failed in the same way,
  so no stall can be billed again.
- *Where it begins:* the program from `stet build` billed ten such weeks, in 20 s. Under `stet run` it
  failed sooner, with 500 "this needs more CPU time than a request's limit of 250 ms": on one of two
  tries at five weeks, and on every try at six and at eight.

### For the owner to decide
README.md or NOTES.md names each of these, so none is counted as a bug. Each was seen, and could hurt
someone. The first is new with price corrections, and is the open question in NOTES.md.
1. **A wrong price that has been billed can't be put right.** 200 cups go out at 8.50 and are billed. A
   correction to 0.85 gets 201 with `deliveries` 0 and `already_billed` 2. The bill stays at 1,700.00
   and not 170.00, and no route refunds the difference. The bill is where a stall is likely to notice.
2. **A correction wipes out a later price that was right.** Friday's round goes at a mistyped 8.50, and
   Saturday's at a newly agreed 0.90. Correcting to 0.85 from Friday also changes Saturday's delivery
   and the stall's price. The ticket asks for that, but the old prices aren't kept, and no route shows an
   unbilled delivery's price, so the office can't check before or after.
3. **A credit can be at the price of cups that were already replaced.** Friday is billed at 8.50 and
   Saturday at 0.85. Ten of Saturday's cups are found broken and free ones are sent, and then ten of
   Friday's are found broken. Crediting those gives 8.50 in all, though the stall paid 85.00 for them.
4. **A count that was too low can't be raised after its bill.** 100 sound cups are entered as 10, and
   billed. Even the office gets 409 `more_than_billed`, and the stall is still owed 90 that it has.
5. **One stall can take a short firing by raising its own pattern.** With 1,000 cups, a stall that
   stores 300 sets its pattern to 100,000 and gets 999. Its neighbour, who ordered 100, gets 1.
6. **A recall after a stocktake leaves its cups out of the stock.** 100 are sent, the yard is counted as
   0, and the round is recalled. The stock stays at 0, and the 204 doesn't say to take stock again.
7. **Slow bills fail while others write.** With 10,000 stalls and three weeks of counts to bill, they got
   503 after 32 s, and other writes waited up to 15 s. They went through once the others had stopped.
   One week took under 4 s.
