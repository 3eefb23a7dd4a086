"""What the scripts share: running the built server, calling it, and reaching its database."""
import contextlib
import datetime
import decimal
import json
import os
import subprocess
import time
import urllib.error
import urllib.request

TOKEN = "the admin's token for this script"

# In this zone it's now about noon, so the date can't change while a script runs.
now = datetime.datetime.now(datetime.timezone.utc)
time_zone = f"Etc/GMT{now.hour - 12:+d}"
today = now.date()
last_week = today - datetime.timedelta(days=today.weekday() + 7)


@contextlib.contextmanager
def copies(count):
    """Starts this many servers together, on one database, and gives their addresses."""
    ports = [int(os.environ["PORT"]) + i for i in range(count)]
    settings = {**os.environ, "ADMIN_TOKEN": TOKEN, "TIME_ZONE": time_zone}
    servers = [
        subprocess.Popen([os.environ["PROGRAM"]], env={**settings, "PORT": str(port)})
        for port in ports
    ]
    try:
        urls = [f"http://127.0.0.1:{port}" for port in ports]
        for url in urls:
            wait_until_ready(url)
        yield urls
    finally:
        for server in servers:
            server.terminate()
        for server in servers:
            server.wait()


def wait_until_ready(url):
    for _ in range(600):
        try:
            return urllib.request.urlopen(url + "/healthz")
        except OSError:
            time.sleep(0.1)
    raise SystemExit("the server didn't start")


def send(url, method, path, body=None, headers=None):
    """Calls as the office, and returns the reply's status and its JSON."""
    request = urllib.request.Request(
        url + path,
        method=method,
        data=None if body is None else json.dumps(body, default=str).encode(),
        headers={
            "Authorization": f"Bearer {TOKEN}",
            "Content-Type": "application/json",
            **(headers or {}),
        },
    )
    try:
        reply = urllib.request.urlopen(request)
    except urllib.error.HTTPError as refusal:
        reply = refusal
    text = reply.read()
    return reply.status, json.loads(text, parse_float=decimal.Decimal) if text else None


def run_sql(statements):
    subprocess.run(["psql", "-q", os.environ["DATABASE_URL"], "-c", statements], check=True)


def check_sql(query):
    """The query has to answer true."""
    answer = subprocess.check_output(["psql", "-At", os.environ["DATABASE_URL"], "-c", query])
    assert answer == b"t\n", query


def credit_every_delivery(cups):
    """Has each billed delivery lose this many cups and credits them, faster than the routes could."""
    run_sql(f"""
        update delivery set sound = sound - {cups} where billed is not null;
        insert into credit (date, stall_id, cups, price)
        select date, stall_id, {cups}, price from delivery where billed is not null;
        update stall set cups_credited = (select sum(credited) from delivery where stall_id = stall.id);
        """)


def add_late_counts(stalls, weeks, until):
    """Adds stalls that had 100 sound cups at 1.00 on each day of the weeks before `until`.

    All but the last of those weeks were billed before any count was entered. The rows leave nothing
    owed, so they're loaded without the triggers, which would take minutes.
    """
    run_sql(f"""
        insert into stall (name, price, storage) select 'stall', 1, 300 from generate_series(1, {stalls});
        insert into round select date '{until}' - n, {100 * stalls} from generate_series(1, {7 * weeks}) n;
        insert into firing (date, cups) select date, cups from round;
        insert into billed_week select date '{until}' - 7 * n from generate_series(2, {weeks}) n;
        alter table delivery disable trigger user;
        insert into delivery
          (date, stall_id, price, storage, ordered, share, free_makeup, chargeable_makeup, sound, broken)
        select date, id, price, storage, 100, 100, 0, 0, 100, 0 from round, stall order by date, id;
        alter table delivery enable trigger user;
        """)
