#!/usr/bin/env python3
"""Sends a round, recalls it and makes the bills for 10,000 stalls, while others keep writing.

Those three each handle all of the stalls in one transaction. They have to get through whatever
else is going on, and no other write may fail because of them.
"""
import concurrent.futures
import contextlib
import datetime
import os
import random
import threading
import time

import served
from served import last_week, today

STALLS = 10_000
tomorrow = today + datetime.timedelta(days=1)

# One of each kind of write that touches the rows of a round or a bill. None changes their totals.
SMALL_WRITES = [
    ("PUT", "/deliveries/{last_week}/{stall}/count", {"sound": 100, "broken": 0}, 204),
    ("PUT", "/stalls/{stall}/storage", {"storage": 300}, 204),
    ("PUT", "/stalls/{stall}/carry-over", {"cups": 10}, 204),
    ("PUT", "/stalls/{stall}/price", {"price": 1}, 204),
    ("POST", "/stalls/{stall}/price-corrections", {"price": 1, "from": last_week}, 201),
    ("PUT", "/stalls/{stall}/pattern", {today.strftime("%A").lower(): 100}, 204),
    ("PUT", "/stalls/{stall}/changes/{tomorrow}", {"cups": 5}, 204),
    ("PUT", "/stalls/{stall}/pauses/{next_week}", {}, 204),
    ("POST", "/firings", {"cups": 0}, 201),
]


def add_stalls_and_last_week():
    """The real clock can't be moved, so last week's deliveries go straight into the database."""
    served.run_sql(f"""
        insert into stall (name, price, storage, {today:%A})
        select 'stall', 1, 300, 100 from generate_series(1, {STALLS});
        insert into round select date '{last_week}' + n, {STALLS * 100} from generate_series(0, 6) n;
        insert into firing (date, cups) select date, cups from round;
        insert into delivery
          (date, stall_id, price, storage, ordered, share, free_makeup, chargeable_makeup, sound, broken)
        select date, id, price, storage, 100, 100, 0, 0, 100, 0 from round, stall;
        analyze stall, delivery;
        """)


def call(method, path, body, status):
    given, reply = served.send(os.environ["URL"], method, path, body)
    assert given == status, (method, path, given, reply)
    return reply


@contextlib.contextmanager
def others_writing():
    """Has a caller for each kind of small write, who sends it about ten times a second."""
    done = threading.Event()
    dates = {
        "last_week": last_week,
        "tomorrow": tomorrow,
        "next_week": today + datetime.timedelta(weeks=1),
    }

    def keep_sending(method, path, body, status):
        while not done.wait(0.1):
            call(method, path.format(stall=random.randint(1, STALLS), **dates), body, status)

    with concurrent.futures.ThreadPoolExecutor(len(SMALL_WRITES)) as pool:
        callers = [pool.submit(keep_sending, *write) for write in SMALL_WRITES]
        try:
            yield
        finally:
            done.set()
        for caller in callers:
            caller.result()


def timed_call(method, path, body, status):
    began = time.monotonic()
    reply = call(method, path, body, status)
    print(f"{method} {path}: {time.monotonic() - began:.2f} s")
    return reply


with served.copies(1):
    add_stalls_and_last_week()

    # Every stall is left short, so the round and its recall write to each one.
    call("POST", "/firings", {"cups": STALLS * 50}, 201)
    with others_writing():
        assert timed_call("POST", "/rounds", {"date": today}, 201)["sent"] == STALLS * 50
        timed_call("DELETE", f"/rounds/{today}", None, 200)
        billed = timed_call("POST", "/bills", {"week": last_week}, 201)
        assert (billed["bills"], billed["amount"]) == (STALLS, STALLS * 700)
        assert timed_call("POST", "/rounds", {"date": today}, 201)["sent"] == STALLS * 50
