"""What the scripts share: running the built server, calling it, and reaching its database."""
import contextlib
import datetime
import decimal
import json
import os
import subprocess
import time
import urllib.error
import urllib.request

TOKEN = "the admin's token for this script"

# In this zone it's now about noon, so the date can't change while a script runs.
now = datetime.datetime.now(datetime.timezone.utc)
time_zone = f"Etc/GMT{now.hour - 12:+d}"
today = now.date()
this_week = today - datetime.timedelta(days=today.weekday())
last_week = this_week - datetime.timedelta(weeks=1)


@contextlib.contextmanager
def copies(count):
    """Starts this many servers together, on one database, and gives their addresses."""
    ports = [int(os.environ["PORT"]) + i for i in range(count)]
    settings = {**os.environ, "ADMIN_TOKEN": TOKEN, "TIME_ZONE": time_zone}
    servers = [
        subprocess.Popen([os.environ["PROGRAM"]], env={**settings, "PORT": str(port)})
        for port in ports
    ]
    try:
        urls = [f"http://127.0.0.1:{port}" for port in ports]
        for url in urls:
            wait_until_ready(url)
        yield urls
    finally:
        for server in servers:
            server.terminate()
        for server in servers:
            server.wait()


def wait_until_ready(url):
    for _ in range(600):
        try:
            return urllib.request.urlopen(url + "/healthz")
        except OSError:
            time.sleep(0.1)
    raise SystemExit("the server didn't start")


def send(url, method, path, body=None, headers=None):
    """Calls as the office, and returns the reply's status and its JSON."""
    request = urllib.request.Request(
        url + path,
        method=method,
        data=None if body is None else json.dumps(body, default=str).encode(),
        headers={
            "Authorization": f"Bearer {TOKEN}",
            "Content-Type": "application/json",
            **(headers or {}),
        },
    )
    try:
        reply = urllib.request.urlopen(request)
    except urllib.error.HTTPError as refusal:
        reply = refusal
    text = reply.read()
    return reply.status, json.loads(text, parse_float=decimal.Decimal) if text else None


def call(method, path, body=None, status=200, is_timed=True):
    """Calls the first copy, prints how long that took, expects this status, and returns the JSON."""
    began = time.monotonic()
    given, reply = send(os.environ["URL"], method, path, body)
    if is_timed:
        print(f"{method} {path}: {given} in {time.monotonic() - began:.2f} s")
    assert given == status, (method, path, given, reply)
    return reply


def run_sql(statements):
    subprocess.run(["psql", "-q", os.environ["DATABASE_URL"], "-c", statements], check=True)


def check_sql(query):
    """The query has to answer true."""
    answer = subprocess.check_output(["psql", "-At", os.environ["DATABASE_URL"], "-c", query])
    assert answer == b"t\n", query


def credit_every_delivery(cups):
    """Has each billed delivery lose this many cups and credits them, faster than the routes could."""
    run_sql(f"""
        update delivery set sound = sound - {cups} where billed is not null;
        insert into credit (date, stall_id, cups, price)
        select date, stall_id, {cups}, price from delivery where billed is not null;
        update stall set cups_credited = (select sum(credited) from delivery where stall_id = stall.id);
        """)


def add_stalls(count, name="stall", price=1, storage=300, daily_cups=0):
    """Adds stalls that are all alike, faster than the routes could."""
    run_sql(f"""
        insert into stall
          (name, price, storage, monday, tuesday, wednesday, thursday, friday, saturday, sunday)
        select '{name}', {price}, {storage}{f", {daily_cups}" * 7} from generate_series(1, {count})
        """)


def days_before(date, count):
    return [date - datetime.timedelta(days=n) for n in range(count, 0, -1)]


def add_past_rounds(dates, cups=100, short_by=0, is_counted=True, with_triggers=True):
    """The real clock can't be moved, so past rounds go straight into the database.

    On each date every stall orders `cups`, and is owed the `short_by` of those that it isn't sent.
    Just enough are fired, and a count finds them all sound. The deliveries' triggers take minutes
    for a million rows, and can be left out if nothing is short.
    """
    sent = cups - short_by
    sound, broken = (sent, 0) if is_counted else ("null", "null")
    date_list = "'{" + ",".join(map(str, dates)) + "}'::date[]"
    statements = f"""
        insert into delivery
          (date, stall_id, price, storage, ordered, share, free_makeup, chargeable_makeup, sound, broken)
        select date, id, price, storage, {cups}, {sent}, 0, 0, {sound}, {broken}
        from round, stall where date = any({date_list}) order by date, id;
        """
    if short_by > 0:
        statements += f"update stall set owed_chargeable = owed_chargeable + {short_by * len(dates)};"
    if not with_triggers:
        statements = f"""
            alter table delivery disable trigger user;
            {statements}
            alter table delivery enable trigger user;
            """
    run_sql(f"""
        insert into firing (date, cups) select '{min(dates)}', {sent * len(dates)} * count(*) from stall;
        insert into round select unnest({date_list}), {sent} * (select count(*) from stall);
        {statements}
        """)
