# Standing Orders for Clay Cups

This is an HTTP service for a potters' cooperative that supplies tea stalls with clay cups. It turns the
stalls' standing orders into daily deliveries, and shares out the cups when rain leaves too few. Cups
that are missing or broken are sent with later deliveries, and a stall is billed only for sound ones.
There's one kind of cup, with a price for each stall. The data is kept in Postgres.

Four kinds of people use it. Stalls order, carriers count what arrives, the bookkeeper makes the bills,
and the cooperative's office does the rest. These are their words:
- A **pattern** is a stall's standing order, with a number of cups for each day of the week.
- A stall's **storage** is how many cups it says that it can keep.
- A **firing** is a batch of cups from the kiln. It adds to the **stock**, which is the cups in the yard.
- A **stocktake** is a count of the yard, which replaces the figure for the stock.
- A **round** is one day's deliveries, with one for each stall that ordered.
- A **sound** cup is one that arrived unbroken. Every other cup that was ordered for a round is **owed**,
  even if rain was the cause.
- **Makeup** cups are owed cups that are added to a later delivery. They're **free** if they replace cups
  that the stall was already billed for, and otherwise they're **chargeable**.

## Trying it
You need Stet, curl, and Postgres 14 or later. The example needs an empty database, and this makes a new
one each time, so long as `DATABASE_URL` isn't set. Run it in the project's folder, to serve
http://127.0.0.1:8080:

    stet build
    ADMIN_TOKEN=only-for-this-example DATA=$(mktemp -d) kit/bin/with-database tmp/main

Once it prints `ready 8080`, paste the rest into bash in a second terminal. The helper `api` calls as the
office, with the same token, and prints each reply and its status.

    api() {
      curl -s -X "$1" "127.0.0.1:8080$2" -d "$3" -w ' (%{http_code})\n' \
        -H 'Authorization: Bearer only-for-this-example' -H 'Content-Type: application/json'
    }
    today=$(date -u +%F)

Here is a wet day, with each reply below its request. Yours will have today's date. A new stall sets its
pattern, and then changes today's order to 100 cups.

    api POST /stalls '{"name": "Station Chai", "price": 0.85, "storage": 300}'
    # {"id":1,"name":"Station Chai","price":0.85,"storage":300} (201)
    api PUT /stalls/1/pattern '{"monday": 200, "wednesday": 200, "saturday": 250}'
    # (204)
    api PUT /stalls/1/changes/$today '{"cups": 100}'
    # (204)

Only 80 cups are fired, so the round sends those. Then 5 break on the way, which leaves 25 owed.

    api POST /firings '{"cups": 80}'
    # {"id":1,"date":"2027-01-09","cups":80} (201)
    api POST /rounds "{\"date\": \"$today\"}"
    # {"date":"2027-01-09","stalls":1,"ordered":100,"sent":80,"left_in_stock":0} (201)
    api PUT /deliveries/$today/1/count '{"sound": 75, "broken": 5}'
    # (204)
    api GET /owed
    # {"items":[{"stall_id":1,"stall":"Station Chai","free":0,"chargeable":25,"on_the_way":0,"given_up":0,"credited":0}]} (200)

The next round with cups to spare will add those 25 to the stall's order. Once the week is over,
`POST /bills` with that week's Monday as `week` will bill today's 75 sound cups, for 63.75.

## Running it for real
`stet release` builds the server, which reads these settings. Any number of copies can share a database.
- `DATABASE_URL` names the database.
- `ADMIN_TOKEN` is the office's first token. It needs at least 16 bytes, and `openssl rand -hex 16` makes
  a good one. No route replaces or revokes it, so to end it, restart every copy with another.
- `TIME_ZONE`, such as `Asia/Kolkata`, decides which date is today. It's UTC if it isn't set.
- `HOST` and `PORT` say where to listen.

If the database was used by an earlier build, read [Upgrading](#upgrading) first. While you work on the
code, `stet run` serves it on a development database, which keeps its data from one run to the next.

## How a day goes
1. **Stalls order.** On any date, a *change* replaces the pattern, a festival *extra* adds to either, and
   a *pause* stops everything. They're taken until that date's round is sent.
2. **The office enters each firing, and sends the round** as the carts leave. An order's *basic*
   part goes up to the larger of the stall's storage and its pattern's cups for that weekday, and the
   rest is its *excess*. The stock goes to the basic parts first, then to the excesses, then to free
   replacements, and then to other shortages. Whichever can't be met is shared in proportion, and a
   delivery's `share` is for both parts of its order. Makeup cups only go with an order, and only fill
   the room that it leaves in the stall's storage. An order may be larger than the storage, and then it
   gets no makeup.
3. **Carriers count** each delivery's sound and broken cups. If more turn out broken later, they send
   the count again with the new totals. Once a delivery is on a bill, a carrier can only do that up to
   and including the 14th day after the delivery's date, and then gets 409 `count_closed`. The office
   can count it at any age.

Basic parts come first so that one huge order can't take a short firing. That doesn't guard
against a mistyped pattern or storage, or a stall that inflates them.

A round that was sent too soon can be *recalled*, which puts its cups back in the stock. But if any
stocktake was entered after it was sent, even one that found no difference, the recall leaves the stock
as it is. The reply has the `cups` that the round had sent, and `restocked`, which says whether they went
back in the stock. **If it's false, take stock again when that round's carts come back.**

## Billing a week
The bookkeeper bills each week once, after it's over. A week runs from Monday to Sunday. Cups that were
lost before their bill aren't on it. They're owed as `chargeable`, and billed when they do arrive sound,
at the price of the delivery that brought them. Cups that were lost after their bill are owed as `free`.

A delivery that's counted too late for its week goes on the next bill for a later week. One billing takes
all of its own week's counted deliveries, and **up to a million late ones,** oldest first. Any more wait
for later bills. The reply's `awaiting_count` is how many deliveries were left for want of a count.

Weeks may be billed in any order, and a skipped week's deliveries wait for their own week's bill. So the
reply to `POST /bills` has `unbilled_weeks`: the Mondays, oldest first, of the earlier weeks that haven't
been billed and in which a round sent any cups. It's `[]` if there are none.

## Settling cups owed without a delivery
**Chargeable cups can be given up.** A stall declines some, and is then neither sent nor billed for them.
Or it sets a carry-over limit, and gives up those above it just before each round in which it has an
order. That round's own shortage is owed in full, and its recall doesn't bring the others back.
Giving up cups never blocks a correction: a recall or a raised count that cancels more chargeable cups
than are owed takes the rest off `given_up`.

**Free cups can be credited,** for good. Each is set against one of the stall's billed deliveries, latest
first, at that delivery's price. A delivery has room for the cups that it was billed for and has since
lost, less those already credited. A count that would leave it less than none gets 409
`already_credited`, even from the office, so check a count before you credit its cups.

A credit goes on the stall's bill in the next billing, whichever week that's for, even if it has no
delivery to bill. A bill's `amount` is its `lines` less its `credit`, and a full bill lists its `credits`,
one for each delivery. If the amount is negative, the cooperative pays it, and nothing carries forward.

Settling more cups than are owed of that kind gets 409 `more_than_owed`. Makeup that's on the way can't
be settled.

## Correcting a price
A correction sets the stall's price, and also gives it to the stall's deliveries dated `from` or later,
counted or not. `from` is today or any earlier date. The reply's `deliveries` is how many had their price
changed. No cups move.

**A delivery that's on a bill keeps its price,** since a bill never changes, and its cups are still
credited at that price. If any were left at another price for that reason, the reply has their number as
`already_billed`. Nothing refunds or charges the difference, so correct a price before its week is billed.

## Routes
Send JSON, with a bearer token. The office may call every route, and adds an account and a token for each
other user. A stall reaches only its own rows.

| Route | Body or query | Also for |
|-|-|-|
| `POST /accounts` | `name`, `role` (`office`, `bookkeeper`, `carrier` or `stall`), and a stall's `stall_id` | |
| `GET /accounts` | | |
| `POST`, `DELETE /accounts/:id/token` | Gives a new token in place of the last, or revokes it | |
| `POST /stalls` | `name`, `price` of a cup, `storage` in cups | |
| `PUT /stalls/:id/price` | `price`, from the next round | |
| `POST /stalls/:id/price-corrections` | `price`, and the date that it's `from` | |
| `PUT /stalls/:id/storage` | `storage` | stall |
| `PUT`, `DELETE /stalls/:id/carry-over` | `cups`, 0 to a million, which the stall shows as `carry_over` while it's set | stall |
| `PUT /stalls/:id/pattern` | `monday` to `sunday`, each 0 if it's left out | stall |
| `PUT`, `DELETE /stalls/:id/changes/:date` | `cups` | stall |
| `PUT`, `DELETE /stalls/:id/extras/:date` | `cups` | stall |
| `PUT`, `DELETE /stalls/:id/pauses/:first_day` | `last_day`, or `{}` for no end | stall |
| `GET /stalls`, `/stalls/:id`, and its `/pattern`, `/changes`, `/extras` and `/pauses` | | stall, bookkeeper |
| `GET /order-lines/:date` | For a coming date, or one whose round was sent | stall, bookkeeper |
| `POST`, `GET /firings` | `cups` that came out sound | |
| `GET`, `PUT /stock` | A stocktake, with the `cups` that were counted in the yard | |
| `POST /rounds` | Today's `date`, and optionally `at_most` cups, to make a firing last | |
| `DELETE /rounds/:date` | Recalls today's round, if none of it has been counted and its shortages haven't been made up | |
| `GET /deliveries` | `?date=`, `?stall_id=`, `?awaits_count=` | everyone |
| `PUT /deliveries/:date/:stall_id/count` | `sound`, `broken` | carrier |
| `GET /owed` | Each stall's `free` and `chargeable` cups, the makeup that's `on_the_way`, and its totals `given_up` and `credited` | stall, bookkeeper |
| `POST /stalls/:id/declines` | Chargeable `cups` to give up | stall |
| `POST /stalls/:id/credits` | Free `cups` to credit. The reply has their `amount` | bookkeeper |
| `POST /bills` | `week`, as its Monday's date | bookkeeper |
| `GET /bills`, `/bills/:id` | `?week=`, `?stall_id=` | stall, bookkeeper |

A list's reply has up to 500 `items`, or fewer if you pass a `?limit=` from 1 to 500. Any other limit gets
400. If there are more items, it also has a `next` to pass as `?after=`. A refusal has an `error`, and a
409 has a `code` too.

A write that's sent again with the same `Idempotency-Key` header gets the first reply and changes nothing,
and a different request under that key gets 409 `key_reused`. That lasts **30 days for a credit, a decline
or a firing, and at least a day for any other write.** After that, the key counts as new. A key belongs to
its caller, and a refused write doesn't use it up. A request for a new token ignores its key.

There can be 10,000 stalls, each with up to a million cups in an order, at up to 10,000.00 a cup. Other
writes may have to wait while a round is sent or the bills are made, which is a few seconds with that
many stalls. A million late deliveries take a minute or so to bill. Bills that take over 15 seconds can
fail while others are writing. Nothing is then saved, and they can be asked for again.

## Upgrading
The server brings its database up to date when it starts, by the migrations in src/database.stet.
- **Stop any build from before the migration `keep_key_longer` before you start a later one,** since it
  would only keep each `Idempotency-Key` for a day. One from before `add_bill_credit` would also ignore
  carry-over limits, and leave credits off its bills.
- `keep_key_longer` gives 30 days to each key that's still saved, whatever its write was.
- The first release (2fa0106) kept no record of stocktakes. So a round that it sent is recalled as though
  a stocktake had followed, with `restocked` false.

## What's proved, and what's tested
`stet prove` checks the proofs, which cover every input. `stet test --scripts` runs the tests, which only
cover the cases that they try.

### Proved
These are proved of the calculations, whenever those give an answer. Loading the right rows for them and
saving their answers isn't proved. Nor is which price a delivery has, corrected or not.
- A stall orders its pattern's cups for the date's weekday. A change overrides that, an extra adds to
  either, and a paused stall orders nothing.
- A round sends no more cups than are available, and sends no stall more than its order and the cups
  that it's owed. A stall that ordered nothing is sent nothing.
- Makeup cups never push a delivery beyond the stall's storage, as it stands when the round is sent.
- Basic parts come first, then excesses, then free replacements, and then other shortages. So no stall
  is sent any excess while a basic part is cut. Cups are only left over once each stall that ordered has
  all that it's owed or can store.
- Whichever of those four runs short, each stall gets its proportion of it, to within one cup. For
  makeup, the proportions go by the cups that are owed and would fit in the stall's storage.
- Sending, counting or recalling a delivery loses no cup. Each one that's short or broken is owed. It's
  owed free if it had been billed. If fewer sound cups arrive than there were free replacements, the
  rest of those are still owed free.
- A carrier's count of a billed delivery that's over 14 days old is refused as closed, and changes
  nothing. Any other count is taken if it fits what was sent and doesn't raise the sound cups.
- A count that raises the sound cups, and fits what was sent, is only refused if it's closed, if its
  bill missed those cups, if they've been credited, or if too few of their kind, free or chargeable,
  are left to cancel. Given-up cups count as chargeable here.
- Today's round can be recalled unless one of its deliveries has been counted, or it left a stall short
  by more than that stall's chargeable and given-up cups now come to. A recall or a count only takes
  back given-up cups once no chargeable ones are left.
- A decline gives up just the chargeable cups that it names, and a carry-over limit just those above
  it. Neither touches the free cups. A credit moves just the free cups that it names. A decline or a
  credit is refused if, and only if, it's for more than is owed of its kind, and then moves nothing.
- A credit is only set against cups that were billed and lost and haven't been credited, each at its
  delivery's price. It uses up one delivery's lost cups before it goes on to the next.
- A bill's lines charge for exactly the sound cups that aren't free replacements and haven't been
  billed, each at its delivery's price. Those cups are marked as billed, so no second bill charges for
  them, and nothing else about the delivery changes. Taking credits off the bill isn't proved.
- So long as a stall's cups owed agree with all of its deliveries, which the database checks:
  - Each cup that it ordered has arrived sound, is on its way, is owed, or was given up or credited, and
    is only one of those.
  - Its cups billed and given up together are no more than it ordered.
  - Its credited cups and sound free replacements together are no more than the billed cups that it lost.
  - Its deliveries have room to credit all of its free cups.

The compiler also checks which tables the routes' own SQL reaches, though not what the database's
triggers then do:
- Only the routes for firings reach the firings, and only `PUT /stock` writes a stocktake.
- No route reaches the sums that the cups owed are checked against.
- A price correction doesn't reach the stock, the changes and extras, or the pauses.

### Checked by the database
These aren't proved. Postgres checks them by the end of each transaction, and a route that broke one
would get 500 and save nothing:
- Each stall's free and credited cups agree with all of its deliveries and credits. So does the sum of
  its chargeable and given-up cups. None is negative. Triggers keep the sums, by their own copy of the
  ledger's equations.
- The stock is the cups fired, plus the stocktakes' corrections, less the cups in all deliveries, and
  isn't negative. A trigger takes a recalled round's cups off the correction of the next stocktake, if
  there is one, so they can't be put back in the stock as well.
- Makeup fits the storage that's saved with the delivery, and a count fits what was sent.
- Only sound cups are billed, only once, and only to their own stall. A bill adds up to its lines less its
  credits, and never changes. Nor does the price of a delivery that's on it.
- A delivery's credits are at its price, and for no more cups than it was billed for and lost. A credit is
  never changed or removed, and goes on at most one bill, which is its own stall's.

### Only tested
Only the tests show that:
- A date's pause, change and extra are found, and a change leaves the pattern alone.
- A round is given the right stock, orders, patterns, storage and prices, and the right stall gets an odd
  cup.
- A round applies each ordering stall's carry-over limit before it's shared.
- A recall knows whether a stocktake came after its round, and so whether to put the cups back in the
  stock and say that it did.
- A count is given the right caller's role and the right age of its delivery.
- A credit is given the stall's deliveries latest first, and goes on the very next bill.
- A price correction reaches the right deliveries, and leaves their counts, the pattern and the cups owed
  as they were.
- A billing chooses its week's deliveries and the late ones, so that all are billed in the end.
- Each reply shows what it should.
- Each role can do only what it may, and stalls are kept apart.
- Requests that race or are repeated have the right effect, and a key is kept for as long as it should be.

| Test | What it does |
|-|-|
| src/main.tests | Compares the server with a plain model, src/model.tests, over 24 days of random trade |
| src/races.tests | Sends random steps three at a time, and looks for an order of them that the model agrees with |
| src/retries.tests | Sends random writes under a few keys, hours or weeks apart, and expects each to be done once |
| src/database.tests | Sends the database writes that break its rules, and migrates the first release's rows |
| src/access.tests | Calls every route as each role and as another stall, and searches for a server error |
| src/privacy.tests | Changes a stall's orders, counts or price, and expects the same replies to another stall, if there are enough cups for both. Carriers can't tell its price or what it means to order |
| test/two_copies.py | Races rounds, recalls, changes, firings, counts, settlements and bills on two real copies of the server |
| test/largest.py | Runs the built server with 10,000 stalls |
| test/long_correction.py | Corrects the price of ten years of one stall's deliveries |
| test/busy.py | Sends a round, recalls it and makes the bills for 10,000 stalls, while others keep writing |
| slow/backlogs.py | Bills backlogs of late counts, of up to 10,000 stalls or ten years. It's run by hand, as its top says |

NOTES.md has the rules that must always hold, and the smaller rules that this page leaves out.
