#!/usr/bin/env python3
"""Corrects the price of ten years of one stall's deliveries, none of which was ever billed."""
import datetime

import served
from served import call, days_before, today

DAYS = 3650

with served.copies(1):
    served.add_stalls(1, storage=100)
    served.add_past_rounds(days_before(today, DAYS), is_counted=False)
    for changed in [DAYS, 0]:
        body = {"price": 10_000, "from": datetime.date.min}
        reply = call("POST", "/stalls/1/price-corrections", body, 201)
        assert reply == {"deliveries": changed}, reply
