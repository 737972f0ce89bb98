#!/usr/bin/env python3
"""Asks the built server for warnings and credit, after years of work on a ticket that all the clients share."""
import time
from functools import partial
from agency import *

with Server():
    mia = log_in()
    clients = in_parallel(partial(add_client, mia), range(200))
    people = [hire(mia, f"person{i}") for i in range(50)]

    # For two years, everyone spent ten minutes a day on it.
    upkeep = add_ticket(mia, clients, estimate_minutes=1_000_000)
    in_parallel(log_work, [(person, upkeep, -day, 9 * 3600, 600) for person in people for day in range(1, 731)])

    began = time.monotonic()
    warnings = timed("warnings", mia, "GET", "/warnings?limit=200")["items"]
    assert time.monotonic() - began < 10
    assert len(warnings) == 200
    assert warnings[0] == call(mia, "GET", f"/clients/{warnings[0]['client']}/forecast")

    # Credit from the first month of all is carried through every open month since.
    statements, repair = f"/clients/{clients[0]}/statements", add_ticket(mia, clients[:1])
    call(mia, "POST", "/timers", {"ticket": repair, "from": "1971-01-04T09:00:00Z", "to": "1971-01-04T10:00:00Z"})
    call(mia, "POST", statements + "/1971-01/close")
    call(mia, "POST", statements + "/1971-01/write-offs", write_off(repair, 60))
    began = time.monotonic()
    assert timed("credit", mia, "GET", statements + "/9998-12")["credit_available_minutes"] == 60
    assert time.monotonic() - began < 10
