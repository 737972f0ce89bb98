#!/usr/bin/env python3
"""Closes three months of 22,000 timers for the 200 clients who share them, on a server with 2 GB.

It takes a few minutes. Run it in an empty folder, with PROGRAM and PORT set as for test/.
"""
import sys
from functools import partial
from pathlib import Path

sys.path.append(str(Path(__file__).resolve().parent.parent / "test"))
from agency import *

with Server(STET_MEMORY="2G") as server:
    mia = log_in()
    new_client = {"name": "Client", "contract": {"retainer_minutes": 600}}
    clients = [call(mia, "POST", "/clients", new_client)["id"] for _ in range(200)]
    new_ticket = {"title": "t" * 40, "shares": [{"client": client} for client in clients]}
    tickets = [call(mia, "POST", "/tickets", new_ticket)["id"] for _ in range(20)]
    people = [hire(mia, f"person{i}") for i in range(50)]
    first_days = [(FIRST_DAY.replace(2026, month) - FIRST_DAY).days for month in (10, 11, 12)]
    in_parallel(log_work, [
        (person, ticket, first + day, 8 * 3600 + i * 1800, 1500)
        for first in first_days for day in range(22) for person in people for i, ticket in enumerate(tickets)
    ])

    october = f"/clients/{clients[0]}/statements/2026-10"
    before = timed("open statement", mia, "GET", october)
    for month in (10, 11, 12):
        in_parallel(partial(call, mia, "POST"), [f"/clients/{each}/statements/2026-{month}/close" for each in clients])
    call(people[0], "POST", f"/tickets/{tickets[0]}/start")

    server.stop()
    server.start()
    after = timed("closed statement", mia, "GET", october)
    assert after.pop("closed_at") and after == before and len(after["lines"]) == 22_000
