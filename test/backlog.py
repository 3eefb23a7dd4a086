#!/usr/bin/env python3
"""Bills 13 weeks of 10,000 stalls' deliveries at once, since 12 were billed before their counts."""
import datetime
import os
import time

import served
from served import last_week

STALLS = 10_000
WEEKS = 13

with served.copies(1):
    served.add_late_counts(STALLS, WEEKS, until=last_week)
    for week, bills, amount in [
        (last_week - datetime.timedelta(weeks=1), STALLS, 91_000_000),
        (last_week, 0, 0),
    ]:
        began = time.monotonic()
        status, reply = served.send(os.environ["URL"], "POST", "/bills", {"week": week})
        print(f"the week of {week}: {status} in {time.monotonic() - began:.2f} s")
        assert status == 201 and (reply["bills"], reply["amount"]) == (bills, amount), reply
