#!/usr/bin/env python3
"""Asks for warnings in a busy month, for 200 clients who have little in common but the work.

It needs the machine to itself. Run it in an empty folder, with PROGRAM and PORT set as for test/.
"""
import random, sys
from pathlib import Path

sys.path.append(str(Path(__file__).resolve().parent.parent / "test"))
from busy_month import *


def add_random_client():
    contract = {
        "retainer_minutes": rng.choice([600, 6_000, 10_000_000]),
        "rounding": rng.choice(["up", "nearest", "down"]),
        "shared_work": rng.choice(["exact", "rounded"]),
        "after_hours_percent": rng.randrange(100, 300),
    }
    return add_client(mia, contract, time_zone=f"Etc/GMT{rng.randrange(-14, 13):+}")


def add_random_ticket():
    sharers = rng.sample(clients, rng.randrange(190, 201))
    shares = [{"client": client, "sites": rng.randrange(1, 1_001)} for client in sharers]
    return add_ticket(mia, shares, estimate_minutes=rng.randrange(100_000))


with Server():
    rng = random.Random(1)
    mia = log_in()
    clients = [add_random_client() for _ in range(200)]
    log_busy_week(mia, [add_random_ticket() for _ in range(20)])

    warned = {each["client"]: each for each in warnings_in_time(mia)}
    assert 0 < len(warned) < 200
    for client in clients:
        own = forecast(mia, client)
        assert warned.get(client) == (None if own["outlook"] == "on_track" else own)
