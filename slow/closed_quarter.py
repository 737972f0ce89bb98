#!/usr/bin/env python3
"""Closes three months of 22,000 timers for the 200 clients who share them, on a server with 2 GB.

It takes a few minutes. Run it in an empty folder, with PROGRAM and PORT set as for test/.
"""
import sys
from pathlib import Path

sys.path.append(str(Path(__file__).resolve().parent.parent / "test"))
from agency import *

with Server(STET_MEMORY="2G") as server:
    mia = log_in()
    clients, tickets = add_sharing_clients(mia, {"retainer_minutes": 600}, title="t" * 40)
    people = hire_people(mia, 50)
    months = ["2026-10", "2026-11", "2026-12"]
    log_all([
        (person, ticket, start_of(month) + day * DAY + 8 * HOUR + i * 30 * MINUTE, 25 * MINUTE)
        for month in months for day in range(22) for person in people for i, ticket in enumerate(tickets)
    ])

    october = statement_path(clients[0], "2026-10")
    before = timed("open statement", mia, "GET", october)
    close_months(mia, clients, months)
    call(people[0], "POST", f"/tickets/{tickets[0]}/start")

    server.stop()
    server.start()
    after = timed("closed statement", mia, "GET", october)
    assert after.pop("closed_at") and after == before and len(after["lines"]) == 22_000
