#!/usr/bin/env python3
"""Asks for warnings in a month with 21,980 overlapping timers, which 200 clients all share."""
import sys
from pathlib import Path
from agency import *

WEEK = 7 * 86_400

# Warnings are for the real month, so early in one the week's work is squeezed into the time so far.
now = datetime.now(timezone.utc)
month_began = now.replace(day=1, hour=0, minute=0, second=0, microsecond=0)
scale = min((now - month_began).total_seconds() / WEEK, 1)
if (now - timedelta(hours=1)).month != (now + timedelta(minutes=10)).month:
    Path(os.environ["SKIP_FILE"]).write_text("a month has just begun, or is about to")
    sys.exit()


def this_month(person, ticket, second, length):
    return person, ticket, (month_began - FIRST_DAY).days, int(second * scale), int(length * scale)


def warnings_in_time(label):
    began = time.monotonic()
    page = timed(label, mia, "GET", "/warnings?limit=200")
    assert time.monotonic() - began < 10 and page["next"] is None
    return page["items"]


def forecast(client):
    return call(mia, "GET", f"/clients/{client}/forecast")


server = start()
try:
    mia = log_in()
    new_client = {"name": "Client", "contract": {"retainer_minutes": 6_000}}
    clients = [call(mia, "POST", "/clients", new_client)["id"] for _ in range(200)]
    new_ticket = {"title": "Upkeep", "shares": [{"client": client} for client in clients]}
    tickets = [call(mia, "POST", "/tickets", new_ticket)["id"] for _ in range(20)]
    add_ticket(mia, clients[-1:], estimate_minutes=6_000)
    people = [hire(mia, f"person{i}") for i in range(157)]
    in_parallel(log_work, [
        this_month(person, ticket, day * 86_400 + 8 * 3600 + i * 1800, 70 * 60)
        for person in people for day in range(7) for i, ticket in enumerate(tickets)
    ])

    [warning] = warnings_in_time("one time zone")
    assert warning == forecast(clients[-1]) and warning["outlook"] == "over_retainer"
finally:
    server.kill()
