#!/usr/bin/env python3
"""Races two copies of the built server on one database, from its first migration on."""
import concurrent.futures
import datetime
import random
import threading
import time

import served
from served import last_week, today

STALLS = range(1, 7)
WEEKS = [last_week - datetime.timedelta(weeks=n) for n in range(12)]
ROUNDS = 40


def race(*requests, head_start=0):
    """Sends the requests at about the same time, to each copy in turn, and returns the statuses.

    The first one gets the head start, in seconds.
    """
    ready = threading.Barrier(len(requests))

    def send(i):
        ready.wait()
        time.sleep(random.uniform(0, 0.005) + (head_start if i > 0 else 0))
        return served.send(urls[i % 2], *requests[i])[0]

    with concurrent.futures.ThreadPoolExecutor(len(requests)) as pool:
        return list(pool.map(send, range(len(requests))))


def get(path):
    """Both copies have to give the same answer."""
    first, second = [served.send(url, "GET", path) for url in urls]
    assert first == second and first[0] == 200, (path, first, second)
    return first[1]


def count(date, stall, sound, broken):
    return "PUT", f"/deliveries/{date}/{stall}/count", {"sound": sound, "broken": broken}


def owed():
    return [(line["free"], line["chargeable"]) for line in get("/owed")["items"]]


def race_bills_with_breakage():
    """A week is billed once. Cups that break meanwhile come off the bill, or else are owed free."""
    for week in WEEKS:
        before = owed()
        bill = ("POST", "/bills", {"week": week})
        statuses = race(bill, bill, *[count(week, stall, 90, 10) for stall in STALLS])
        assert sorted(statuses[:2]) == [201, 409] and set(statuses[2:]) == {204}, statuses

        bills = get(f"/bills?week={week}")["items"]
        assert [each["stall_id"] for each in bills] == list(STALLS), bills
        for each, was, now in zip(bills, before, owed()):
            outcome = (each["cups"], now[0] - was[0], now[1] - was[1])
            assert outcome in [(100, 10, 0), (90, 0, 10)], outcome


def race_rounds_with_changes():
    """A round is sent and recalled once, and each last-minute change makes it or is refused."""
    wanted = {stall: 0 for stall in STALLS}
    owed_before = owed()
    for n in range(1, ROUNDS + 1):
        send = ("POST", "/rounds", {"date": today})
        changes = [("PUT", f"/stalls/{stall}/changes/{today}", {"cups": n}) for stall in STALLS]
        statuses = race(send, send, *changes)
        assert sorted(statuses[:2]) == [201, 409] and set(statuses[2:]) <= {204, 409}, statuses
        wanted.update({stall: n for stall, status in zip(STALLS, statuses[2:]) if status == 204})
        lines = get(f"/order-lines/{today}")["lines"]
        assert {line["stall_id"]: line["cups"] for line in lines} == {
            stall: cups for stall, cups in wanted.items() if cups > 0
        }, (lines, wanted)
        check_books()

        # One firing is sent to both copies under the same key, and another is sent with none.
        recall = ("DELETE", f"/rounds/{today}")
        firing = ("POST", "/firings", {"cups": 10})
        repeated = (*firing, {"Idempotency-Key": f"firing-{n}"})
        statuses = race(recall, recall, repeated, repeated, firing)
        assert sorted(statuses[:2]) == [200, 404] and set(statuses[2:]) == {201}, statuses
        assert (get("/stock")["cups"], owed()) == (20 * n, owed_before)


def race_a_recall_with_counts():
    """Either the round is recalled and no count is taken, or it stands and all of them are."""
    changes = [("PUT", f"/stalls/{stall}/changes/{today}", {"cups": 50}) for stall in STALLS]
    assert set(race(*changes)) == {204}

    # Once a count wins, the day's round is there to stay. So the recall starts well ahead.
    for n in reversed(range(ROUNDS)):
        assert race(("POST", "/rounds", {"date": today})) == [201]
        counts = [count(today, stall, 45, 5) for stall in STALLS[:2]]
        recalled, *counted = race(("DELETE", f"/rounds/{today}"), *counts, head_start=n / 4000)
        assert (recalled, counted) in [(200, [404, 404]), (409, [204, 204])], (recalled, counted)
        check_books()
        if recalled == 409:
            return


def race_settlements():
    """Cups owed are only settled once, and a credit that meets a billing is on just one bill."""
    for n, (stall, (free, chargeable)) in enumerate(zip(STALLS, owed())):
        races = [(f"/stalls/{stall}/credits", free, 201), (f"/stalls/{stall}/declines", chargeable, 204)]
        bill = ("POST", "/bills", {"week": WEEKS[-1] - datetime.timedelta(weeks=n + 2)})
        for path, cups, status in races:
            if cups > 0:
                settle = ("POST", path, {"cups": cups})
                assert sorted(race(settle, settle, bill)[:2]) == [status, 409]

    assert race(("POST", "/bills", {"week": WEEKS[-1] - datetime.timedelta(weeks=1)})) == [201]
    assert set(owed()) == {(0, 0)}
    bills = get("/bills")["items"]
    for line in get("/owed")["items"]:
        own = [each for each in bills if each["stall_id"] == line["stall_id"]]
        assert sum(each["credit"] for each in own) == 2 * line["credited"]
    check_books()


def check_books():
    """Adds up what the server lists, without relying on the database's own rules."""
    deliveries = get("/deliveries")["items"]
    fired = sum(firing["cups"] for firing in get("/firings")["items"])
    assert fired == get("/stock")["cups"] + sum(each["sent"] for each in deliveries)
    bills = get("/bills")["items"]
    for stall, line in zip(STALLS, get("/owed")["items"]):
        own = [each for each in deliveries if each["stall_id"] == stall]
        arrived = sum(each.get("sound", each["sent"]) for each in own)
        missing = line["free"] + line["chargeable"] + line["given_up"] + line["credited"]
        assert sum(each["ordered"] for each in own) == arrived + missing
        billed = sum(each["amount"] + each["credit"] for each in bills if each["stall_id"] == stall)
        assert billed == 2 * sum(each.get("billed", 0) for each in own)
        assert all(each["sent"] <= 150 for each in own)


with served.copies(2) as urls:
    served.add_stalls(len(STALLS), price=2, storage=150)
    served.add_past_rounds(WEEKS)
    race_bills_with_breakage()
    race_rounds_with_changes()
    race_a_recall_with_counts()
    race_settlements()
