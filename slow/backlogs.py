#!/usr/bin/env python3
"""Bills backlogs of late counts of every shape, from many stalls to many years.

However large one is, each billing has to succeed, take all of its own week, and take the oldest of
the late deliveries. Later billings have to clear the rest, with no delivery billed twice.

This takes some minutes, so the gate leaves it out. To run it:

    cp slow/backlogs.py test/ && stet test --scripts --only backlogs -v; rm test/backlogs.py
"""
import datetime

import served
from served import call, days_before, last_week

# README.md gives this limit.
MAX_LATE = 1_000_000

# The stalls, and the weeks that each has waiting.
SHAPES = [(10_000, 13), (10_000, 16), (2_000, 104), (300, 520), (1, 520)]


def add_late_counts(stalls, weeks):
    """Adds stalls that had 100 sound cups at 1.00 on each day of the weeks before last week.

    All but the last of those weeks were billed before any count was entered.
    """
    served.add_stalls(stalls)
    served.add_past_rounds(days_before(last_week, 7 * weeks), with_triggers=False)
    served.run_sql(f"""
        insert into billed_week select date '{last_week}' - 7 * n from generate_series(2, {weeks}) n
        """)


def check(stalls, weeks):
    week = last_week - datetime.timedelta(weeks=1)
    add_late_counts(stalls, weeks)
    late = 7 * stalls * (weeks - 1)
    for monday, own in [(week, 7 * stalls), (last_week, 0)]:
        print(f"{stalls} stalls with {late} late")
        reply = call("POST", "/bills", {"week": monday}, 201)
        taken = min(late, MAX_LATE)
        assert reply["amount"] == 100 * (own + taken), reply
        assert reply["bills"] == min(stalls, own + taken), reply

        late -= taken
        served.check_sql(f"""
            select count(*) = {late} and coalesce(max(date) < '{week}' and min(date) >=
              (select max(date) from delivery where date < '{week}' and billed is not null), true)
            from delivery where billed is null
            """)

    assert late == 0
    served.check_sql(f"select sum(amount) = {700 * stalls * weeks} from bill")


for shape in SHAPES:
    with served.copies(1):
        check(*shape)
    served.run_sql("set client_min_messages = warning; drop schema public cascade; create schema public")
