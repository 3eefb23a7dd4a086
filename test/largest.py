#!/usr/bin/env python3
"""Runs the built server with as many stalls as it allows, each with the largest order and price."""
import datetime
import decimal
import json
import os
import subprocess
import time
import urllib.error
import urllib.request

STALLS = 10_000
CUPS = 1_000_000
PRICE = 10_000
TOKEN = "the admin's token for this script"

# In this zone it's now about noon, so the date can't change while the script runs.
now = datetime.datetime.now(datetime.timezone.utc)
time_zone = f"Etc/GMT{now.hour - 12:+d}"
today = now.date()
last_week = today - datetime.timedelta(days=today.weekday() + 7)


def call(method, path, body=None, status=200):
    request = urllib.request.Request(
        os.environ["URL"] + path,
        method=method,
        data=None if body is None else json.dumps(body, default=str).encode(),
        headers={"Authorization": f"Bearer {TOKEN}", "Content-Type": "application/json"},
    )
    began = time.monotonic()
    try:
        reply = urllib.request.urlopen(request)
    except urllib.error.HTTPError as refusal:
        reply = refusal
    text = reply.read()
    print(f"{method} {path}: {reply.status} in {time.monotonic() - began:.2f} s")
    assert reply.status == status, text
    return json.loads(text, parse_float=decimal.Decimal) if text else None


def wait_until_ready():
    for _ in range(600):
        try:
            return urllib.request.urlopen(os.environ["URL"] + "/healthz")
        except OSError:
            time.sleep(0.1)
    raise SystemExit("the server didn't start")


def add_stalls_and_last_week():
    """The real clock can't be moved, so last week's deliveries go straight into the database."""
    statements = f"""
        insert into stall
          (name, price, storage, monday, tuesday, wednesday, thursday, friday, saturday, sunday)
        select repeat('च', 100), {PRICE}, {CUPS}{f", {CUPS}" * 7} from generate_series(1, {STALLS});
        insert into adjustment select id, 'extra', '{today}', {CUPS} from stall;
        insert into firing (date, cups) values ('{last_week}', {7 * STALLS * 2 * CUPS});
        insert into round select date '{last_week}' + n, {STALLS * 2 * CUPS} from generate_series(0, 6) n;
        insert into delivery
          (date, stall_id, price, storage, ordered, share, free_makeup, chargeable_makeup, sound, broken)
        select date, id, price, storage, {2 * CUPS}, {2 * CUPS}, 0, 0, {2 * CUPS}, 0 from round, stall;
        """
    subprocess.run(["psql", "-q", os.environ["DATABASE_URL"], "-c", statements], check=True)


def check():
    wait_until_ready()
    add_stalls_and_last_week()
    call("POST", "/stalls", {"name": "one more", "price": 1, "storage": 1}, 409)
    wanted = STALLS * 2 * CUPS
    assert call("GET", f"/order-lines/{today}")["cups"] == wanted

    call("POST", "/firings", {"cups": wanted // 2 + 1}, 201)
    assert call("POST", "/rounds", {"date": today}, 201)["sent"] == wanted // 2 + 1
    assert len(call("GET", f"/order-lines/{today}")["lines"]) == STALLS
    assert [line["chargeable"] for line in call("GET", "/owed")["items"][:2]] == [CUPS - 1, CUPS]
    assert len(call("GET", "/deliveries?awaits_count=true")["items"]) == 500
    call("DELETE", f"/rounds/{today}", status=204)
    assert call("GET", "/stock")["cups"] == wanted // 2 + 1

    billed = call("POST", "/bills", {"week": last_week}, 201)
    assert (billed["bills"], billed["amount"]) == (STALLS, 7 * wanted * PRICE)
    assert len(call("GET", f"/bills?week={last_week}")["items"]) == 500
    assert len(call("GET", f"/bills/{STALLS}")["lines"]) == 7

    call("PUT", f"/deliveries/{last_week}/1/count", {"sound": 0, "broken": 2 * CUPS}, 204)
    assert call("GET", "/owed")["items"][0]["free"] == 2 * CUPS


settings = {**os.environ, "ADMIN_TOKEN": TOKEN, "TIME_ZONE": time_zone}
server = subprocess.Popen([os.environ["PROGRAM"]], env=settings)
try:
    check()
finally:
    server.terminate()
    server.wait()
