#!/usr/bin/env python3
"""Runs the built server with as many stalls as it allows, each with the largest order and price."""
import datetime

import served
from served import call, days_before, last_week, this_week, today

STALLS = 10_000
CUPS = 1_000_000
PRICE = 10_000


def correct_price(stall, price):
    body = {"price": price, "from": datetime.date.min}
    return call("POST", f"/stalls/{stall}/price-corrections", body, 201)


def check():
    served.add_stalls(STALLS, name="च" * 100, price=PRICE, storage=CUPS, daily_cups=CUPS)
    served.run_sql(f"insert into adjustment select id, 'extra', '{today}', {CUPS} from stall")
    served.add_past_rounds(days_before(this_week, 7), cups=2 * CUPS)
    call("POST", "/stalls", {"name": "one more", "price": 1, "storage": 1}, 409)
    wanted = STALLS * 2 * CUPS
    assert call("GET", f"/order-lines/{today}")["cups"] == wanted

    call("POST", "/firings", {"cups": wanted // 2 + 1}, 201)
    assert call("POST", "/rounds", {"date": today}, 201)["sent"] == wanted // 2 + 1
    assert len(call("GET", f"/order-lines/{today}")["lines"]) == STALLS
    assert [line["chargeable"] for line in call("GET", "/owed")["items"][:2]] == [CUPS - 1, CUPS]
    assert len(call("GET", "/deliveries?awaits_count=true")["items"]) == 500
    assert call("DELETE", f"/rounds/{today}") == {"cups": wanted // 2 + 1, "restocked": True}
    assert call("GET", "/stock")["cups"] == wanted // 2 + 1

    # Half of each order is excess, so that round cut the excesses. This one cuts the basic parts.
    call("POST", "/rounds", {"date": today, "at_most": wanted // 4 + 1}, 201)
    shares = [line["share"] for line in call("GET", f"/deliveries?date={today}")["items"][:2]]
    assert shares == [CUPS // 2 + 1, CUPS // 2]
    call("PUT", "/stock", {"cups": wanted // 2}, 204)
    assert call("DELETE", f"/rounds/{today}") == {"cups": wanted // 4 + 1, "restocked": False}
    assert call("GET", "/stock")["cups"] == wanted // 2

    for price in [0, PRICE]:
        assert correct_price(1, price) == {"deliveries": 7}

    billed = call("POST", "/bills", {"week": last_week}, 201)
    assert (billed["bills"], billed["amount"]) == (STALLS, 7 * wanted * PRICE)
    assert correct_price(1, 0) == {"deliveries": 0, "already_billed": 7}
    assert len(call("GET", f"/bills?week={last_week}")["items"]) == 500
    assert len(call("GET", f"/bills/{STALLS}")["lines"]) == 7

    call("PUT", f"/deliveries/{last_week}/1/count", {"sound": 0, "broken": 2 * CUPS}, 204)
    assert call("GET", "/owed")["items"][0]["free"] == 2 * CUPS
    call("PUT", f"/deliveries/{last_week}/1/count", {"sound": 2 * CUPS, "broken": 0}, 204)


def check_credits():
    """Half of every delivery is credited, and then the rest of the first stall's."""
    served.credit_every_delivery(CUPS)
    for date in days_before(this_week, 7):
        call("PUT", f"/deliveries/{date}/1/count", {"sound": 0, "broken": 0}, 204)
    call("POST", "/stalls/1/credits", {"cups": 10**12}, 409)
    assert call("POST", "/stalls/1/credits", {"cups": 7 * CUPS}, 201)["amount"] == 7 * CUPS * PRICE

    week = last_week - datetime.timedelta(weeks=1)
    billed = call("POST", "/bills", {"week": week}, 201)
    assert (billed["bills"], billed["amount"]) == (STALLS, -7 * (STALLS + 1) * CUPS * PRICE)
    first = call("GET", f"/bills?week={week}")["items"][0]
    assert [each["cups"] for each in call("GET", f"/bills/{first['id']}")["credits"]] == [2 * CUPS] * 7


def check_giving_up():
    """Every stall is owed a day's cups, and gives up half of them in today's round."""
    served.add_past_rounds(days_before(last_week, 1), cups=2 * CUPS, short_by=2 * CUPS, is_counted=False)
    served.run_sql(f"update stall set carry_over = {CUPS}")
    call("POST", "/rounds", {"date": today, "at_most": 0}, 201)
    call("POST", "/stalls/1/declines", {"cups": 3 * CUPS}, 204)
    assert call("DELETE", f"/rounds/{today}") == {"cups": 0, "restocked": True}
    owed = [(line["chargeable"], line["given_up"]) for line in call("GET", "/owed")["items"][:2]]
    assert owed == [(0, 2 * CUPS), (CUPS, CUPS)]


with served.copies(1):
    check()
    check_credits()
    check_giving_up()
