#!/usr/bin/env python3
"""Sends a round, recalls it and makes the bills for 10,000 stalls, while others keep writing.

Those three each handle all of the stalls in one transaction. They have to get through whatever
else is going on, and no other write may fail because of them.
"""
import concurrent.futures
import contextlib
import datetime
import random
import threading

import served
from served import call, days_before, last_week, this_week, today

STALLS = 10_000
tomorrow = today + datetime.timedelta(days=1)

# One of each kind of write that touches the rows of a round or a bill. None changes their totals.
SMALL_WRITES = [
    ("PUT", "/deliveries/{last_week}/{stall}/count", {"sound": 100, "broken": 0}, 204),
    ("PUT", "/stalls/{stall}/storage", {"storage": 300}, 204),
    ("PUT", "/stalls/{stall}/carry-over", {"cups": 10}, 204),
    ("PUT", "/stalls/{stall}/price", {"price": 1}, 204),
    ("POST", "/stalls/{stall}/price-corrections", {"price": 1, "from": last_week}, 201),
    ("PUT", "/stalls/{stall}/pattern", {today.strftime("%A").lower(): 100}, 204),
    ("PUT", "/stalls/{stall}/changes/{tomorrow}", {"cups": 5}, 204),
    ("PUT", "/stalls/{stall}/pauses/{next_week}", {}, 204),
    ("POST", "/firings", {"cups": 0}, 201),
]


@contextlib.contextmanager
def others_writing():
    """Has a caller for each kind of small write, who sends it about ten times a second."""
    done = threading.Event()
    dates = {
        "last_week": last_week,
        "tomorrow": tomorrow,
        "next_week": today + datetime.timedelta(weeks=1),
    }

    def keep_sending(method, path, body, status):
        while not done.wait(0.1):
            stall = random.randint(1, STALLS)
            call(method, path.format(stall=stall, **dates), body, status, is_timed=False)

    with concurrent.futures.ThreadPoolExecutor(len(SMALL_WRITES)) as pool:
        callers = [pool.submit(keep_sending, *write) for write in SMALL_WRITES]
        try:
            yield
        finally:
            done.set()
        for caller in callers:
            caller.result()


with served.copies(1):
    served.add_stalls(STALLS, daily_cups=100)
    served.add_past_rounds(days_before(this_week, 7))
    served.run_sql("analyze stall, delivery")

    # Every stall is left short, so the round and its recall write to each one.
    call("POST", "/firings", {"cups": STALLS * 50}, 201)
    with others_writing():
        assert call("POST", "/rounds", {"date": today}, 201)["sent"] == STALLS * 50
        call("DELETE", f"/rounds/{today}")
        billed = call("POST", "/bills", {"week": last_week}, 201)
        assert (billed["bills"], billed["amount"]) == (STALLS, STALLS * 700)
        assert call("POST", "/rounds", {"date": today}, 201)["sent"] == STALLS * 50
