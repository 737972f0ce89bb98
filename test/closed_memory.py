#!/usr/bin/env python3
"""Closes month after month, until their lines would fill the server's memory more than twice over.

However many there are, it has to go on saving, start again, and show each one as it was.
"""
import random
from functools import partial
from agency import *


def check_closed():
    for path, before in kept.items():
        after = call(mia, "GET", path)
        assert after.pop("closed_at") and after == before


with Server(STET_MEMORY="128M") as server:
    rng = random.Random(1)
    mia = log_in()
    clients = in_parallel(partial(add_client, mia), range(100))
    tickets = [add_ticket(mia, rng.sample(clients, rng.randrange(50, 101))) for _ in range(20)]
    people = [hire(mia, f"person{i}") for i in range(5)]

    kept = {}
    for month in range(1, 13):
        first = (FIRST_DAY.replace(month=month) - FIRST_DAY).days
        in_parallel(log_work, [
            (rng.choice(people), rng.choice(tickets), first + rng.randrange(28), rng.randrange(80_000), 1500)
            for _ in range(rng.randrange(500, 2_000))
        ])

        paths = [f"/clients/{client}/statements/2025-{month:02}" for client in clients]
        kept.update({path: call(mia, "GET", path) for path in rng.sample(paths, 3)})
        for path in paths:
            call(mia, "POST", path + "/close")
    check_closed()

    server.kill()
    server.start()
    check_closed()
    call(people[0], "POST", f"/tickets/{tickets[0]}/start")
