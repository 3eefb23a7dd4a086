#!/usr/bin/env python3
"""Corrects the price of ten years of one stall's deliveries, none of which was ever billed."""
import datetime
import os
import time

import served
from served import today

DAYS = 3650

with served.copies(1):
    served.run_sql(f"""
        insert into stall (name, price, storage) values ('stall', 1, 100);
        insert into firing (date, cups) values (date '{today}' - {DAYS}, {100 * DAYS});
        insert into round select date '{today}' - n, 100 from generate_series(1, {DAYS}) n;
        insert into delivery (date, stall_id, price, storage, ordered, share, free_makeup, chargeable_makeup)
        select date, id, price, storage, 100, 100, 0, 0 from round, stall;
        """)
    for changed in [DAYS, 0]:
        began = time.monotonic()
        body = {"price": 10_000, "from": datetime.date.min}
        reply = served.send(os.environ["URL"], "POST", "/stalls/1/price-corrections", body)
        print(f"{changed} deliveries in {time.monotonic() - began:.2f} s")
        assert reply == (201, {"deliveries": changed}), reply
