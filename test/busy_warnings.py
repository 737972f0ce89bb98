#!/usr/bin/env python3
"""Asks for warnings in a month with 21,980 overlapping timers, which 200 clients all share."""
import random, sys
from pathlib import Path
from agency import *

WEEK = 7 * 86_400

# Warnings are for the real month, so early in one the week's work is squeezed into the time so far.
now = datetime.now(timezone.utc)
month_began = now.replace(day=1, hour=0, minute=0, second=0, microsecond=0)
scale = min((now - month_began).total_seconds() / WEEK, 1)
local_times = [now + timedelta(hours=ahead) for ahead in range(-12, 15)]
if scale * WEEK < 3600 or any(each.month != (each + timedelta(minutes=5)).month for each in local_times):
    Path(os.environ["SKIP_FILE"]).write_text("a month has just begun, or is about to")
    sys.exit()


def this_month(person, ticket, second, length):
    return person, ticket, (month_began - FIRST_DAY).days, int(second * scale), int(length * scale)


def warnings_in_time(label, manager):
    began = time.monotonic()
    page = timed(label, manager, "GET", "/warnings?limit=200")
    assert time.monotonic() - began < 10 and page["next"] is None
    return page["items"]


def forecast(client):
    return call(mia, "GET", f"/clients/{client}/forecast")


def random_client(rng):
    contract = {
        "retainer_minutes": rng.choice([600, 6_000, 10_000_000]),
        "rounding": rng.choice(["up", "nearest", "down"]),
        "shared_work": rng.choice(["exact", "rounded"]),
        "after_hours_percent": rng.randrange(100, 300),
    }
    return {"name": "Client", "time_zone": f"Etc/GMT{rng.randrange(-14, 13):+}", "contract": contract}


def random_ticket(rng, clients):
    sharers = rng.sample(clients, rng.randrange(190, 201))
    return {
        "title": "t" * 200,
        "shares": [{"client": client, "sites": rng.randrange(1, 1_001)} for client in sharers],
        "estimate_minutes": rng.randrange(100_000),
    }


server = start()
try:
    mia = log_in()
    new_client = {"name": "Client", "contract": {"retainer_minutes": 6_000}}
    clients = [call(mia, "POST", "/clients", new_client)["id"] for _ in range(200)]
    new_ticket = {"title": "Upkeep", "shares": [{"client": client} for client in clients]}
    tickets = [call(mia, "POST", "/tickets", new_ticket)["id"] for _ in range(20)]
    add_ticket(mia, clients[-1:], estimate_minutes=6_000)
    people = [hire(mia, f"person{i}") for i in range(157)]
    in_parallel(log_work, [
        this_month(person, ticket, day * 86_400 + 8 * 3600 + i * 1800, 70 * 60)
        for person in people for day in range(7) for i, ticket in enumerate(tickets)
    ])

    [warning] = warnings_in_time("one time zone", mia)
    assert warning == forecast(clients[-1]) and warning["outlook"] == "over_retainer"

    # The same work goes to another manager's clients, who have as little in common as they can.
    rng = random.Random(1)
    ned = hire(mia, "ned")
    call(mia, "PUT", f"/people/{ned['id']}/role", {"role": "manager"})
    clients = [call(ned, "POST", "/clients", random_client(rng))["id"] for _ in range(200)]
    for ticket in tickets:
        call(ned, "PATCH", f"/tickets/{ticket}", random_ticket(rng, clients))

    warned = {each["client"]: each for each in warnings_in_time("many time zones", ned)}
    assert 0 < len(warned) < 200
    for client in rng.sample(clients, 30):
        own = forecast(client)
        assert warned.get(client) == (None if own["outlook"] == "on_track" else own)
finally:
    server.kill()
