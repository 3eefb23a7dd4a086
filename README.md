# Standing Orders for Clay Cups

A potters' cooperative's HTTP service, on Postgres. It turns tea stalls' standing orders into daily
deliveries, shares out short firings, makes up breakage in kind, and bills only for sound cups.

## Running it
Postgres 14 or later has to be installed. This serves http://127.0.0.1:8080, on a development database:

    export ADMIN_TOKEN=$(openssl rand -hex 16) TIME_ZONE=Asia/Kolkata
    stet run

`stet release` builds it for the database that `DATABASE_URL` names. `TIME_ZONE` decides which date is
today, and is UTC if it isn't set. `HOST` and `PORT` say where to listen.

Here is a wet day, from another shell with the same two settings. The stall orders 100 cups, only 80
are fired, and 5 of those break, so 25 are owed.

    api() { curl -s -X "$1" "127.0.0.1:8080$2" -H "Authorization: Bearer $ADMIN_TOKEN" ${3:+--json "$3"}; echo; }
    today=$(TZ=$TIME_ZONE date +%F)

    api POST /stalls '{"name": "Station Chai", "price": 0.85, "storage": 300}'
    api PUT /stalls/1/pattern '{"monday": 200, "wednesday": 200, "saturday": 250}'
    api PUT /stalls/1/changes/$today '{"cups": 100}'
    api POST /firings '{"cups": 80}'
    api POST /rounds "{\"date\": \"$today\"}"
    api PUT /deliveries/$today/1/count '{"sound": 75, "broken": 5}'
    api GET /owed

## How a day goes
1. **Stalls order.** A change replaces the pattern for one date, a festival extra adds to it, and a
   pause stops everything. They're taken until that date's round is sent.
2. **The office enters each firing, and sends the round** as the carts leave. The stock goes to the
   day's orders first, then to free replacements, and then to other shortages. Whichever can't be met is
   shared in proportion. Makeup cups only fill the room that a stall's order leaves in its storage.
3. **Carriers count** each delivery's sound and broken cups. Whatever didn't arrive sound is owed. If
   more turn out broken later, they send the count again with the new totals.
4. **The bookkeeper bills each week** once it's over. Cups that were lost before their bill are owed as
   `chargeable`, and billed when they do arrive. Cups that were lost after it are owed as `free`. A
   delivery that's counted too late for its week goes on the next bill.

## Routes
Send JSON, with a bearer token. `ADMIN_TOKEN` is the office's, and the office may call every route. A
stall reaches only its own rows.

| Route | Body or query | Also for |
|-|-|-|
| `POST /accounts` | `name`, `role` (`office`, `bookkeeper`, `carrier` or `stall`), and a stall's `stall_id` | |
| `GET /accounts` | | |
| `POST`, `DELETE /accounts/:id/token` | Gives a new token in place of the last, or revokes it | |
| `POST /stalls` | `name`, `price` of a cup, `storage` in cups | |
| `PUT /stalls/:id/price` | `price` | |
| `PUT /stalls/:id/storage` | `storage` | stall |
| `PUT /stalls/:id/pattern` | `monday` to `sunday`, each 0 if it's left out | stall |
| `PUT`, `DELETE /stalls/:id/changes/:date` | `cups` | stall |
| `PUT`, `DELETE /stalls/:id/extras/:date` | `cups` | stall |
| `PUT`, `DELETE /stalls/:id/pauses/:first_day` | `last_day`, or `{}` for no end | stall |
| `GET /stalls`, `/stalls/:id`, and its `/pattern`, `/changes`, `/extras` and `/pauses` | | stall, bookkeeper |
| `GET /order-lines/:date` | For a coming date, or one whose round was sent | stall, bookkeeper |
| `POST`, `GET /firings` | `cups` that came out sound | |
| `GET`, `PUT /stock` | `cups` that were counted in the yard | |
| `POST /rounds` | Today's `date`, and optionally `at_most` cups, to make a firing last | |
| `DELETE /rounds/:date` | Undoes today's round, if none of it has been counted | |
| `GET /deliveries` | `?date=`, `?stall_id=`, `?awaits_count=` | everyone |
| `PUT /deliveries/:date/:stall_id/count` | `sound`, `broken` | carrier |
| `GET /owed` | Each stall's `free` and `chargeable` cups, and the makeup that's `on_the_way` | stall, bookkeeper |
| `POST /bills` | `week`, as its Monday's date | bookkeeper |
| `GET /bills`, `/bills/:id` | `?week=`, `?stall_id=` | stall, bookkeeper |

A list has up to 500 `items`, and a `next` to pass as `?after=`. A refusal has an `error`, and a 409 has
a `code` too. A write that's sent again with the same `Idempotency-Key` header is only done once, apart
from a new token. There can be 10,000 stalls, each with up to a million cups in an order, at up to
10,000.00 a cup.

## What's proved, and what's tested
These are proved of the functions that decide them, for every call that returns:
- A change overrides the pattern, an extra adds to either, and a paused stall orders nothing.
- A round takes no more cups than it's given, and sends no stall more than it ordered or is owed.
- Makeup cups never push a delivery beyond the stall's storage.
- Orders come before makeup, and a short share is less than one cup from its exact proportion. Cups are
  only left over once each stall that ordered has all that it's owed or can store.
- Sending, counting or recalling a delivery loses no cup. Each one that's short or broken is owed. It's
  owed free if it had been billed. If fewer sound cups arrive than there were free replacements, the
  rest of those are still owed free.
- A bill charges for exactly the sound cups that aren't free replacements and haven't been billed, and
  leaves none of them for a second bill.

The database checks on every write that makeup fits the storage, that the stock and the cups owed aren't
negative, that only sound cups are billed and only once, and that a bill adds up and never changes.

The rest is only tested: loading and saving the rows that those functions work on, finding a date's
weekday, pause, change and extra, choosing a week's deliveries, how scarce makeup cups are shared, who may
do what, and requests that race or are repeated. The tests compare the server with a plain model over
weeks of random trade, and test/largest.py runs the built server with 10,000 stalls.

NOTES.md has the open questions and the smaller rules.
