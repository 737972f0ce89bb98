#!/usr/bin/env python3
"""Closes month after month, until their lines would fill the server's memory more than twice over.

However many there are, it has to go on saving, start again, and show each one as it was.
"""
import random
from agency import *


def random_time(month):
    return start_of(month) + rng.randrange(28) * DAY + rng.randrange(80_000) * SECOND


def check_closed():
    for path, before in kept.items():
        after = call(mia, "GET", path)
        assert after.pop("closed_at") and after == before


with Server(STET_MEMORY="128M") as server:
    rng = random.Random(1)
    mia = log_in()
    clients = add_clients(mia, 100, CAPPED)
    sharers = [rng.sample(clients, rng.randrange(50, 101)) for _ in range(20)]
    tickets = [add_ticket(mia, uneven_shares(each), estimate_minutes=600) for each in sharers]
    people = hire_people(mia, 5)

    kept = {}
    for month in [f"2025-{number:02}" for number in range(1, 13)]:
        log_all([
            (rng.choice(people), rng.choice(tickets), random_time(month), 25 * MINUTE)
            for _ in range(rng.randrange(500, 2_000))
        ])

        paths = [statement_path(client, month) for client in clients]
        kept.update({path: call(mia, "GET", path) for path in rng.sample(paths, 3)})
        for path in paths:
            call(mia, "POST", path + "/close")
    check_closed()

    server.kill()
    server.start()
    check_closed()
    call(people[0], "POST", f"/tickets/{tickets[0]}/start")
