#!/usr/bin/env python3
"""Corrects a ticket that 200 clients share, after all but one have closed two years of work on it.

The closings take a minute. Run it in an empty folder, with PROGRAM and PORT set as for test/.
"""
import sys
from functools import partial
from pathlib import Path

sys.path.append(str(Path(__file__).resolve().parent.parent / "test"))
from agency import *


def equal_shares(clients, sites):
    return {"shares": [{"client": client, "sites": sites} for client in clients]}


with Server():
    mia = log_in()
    wrong, right, *others = in_parallel(partial(add_client, mia), range(201))
    people = [hire(mia, f"person{i}") for i in range(50)]
    upkeep = add_ticket(mia, [wrong])
    in_parallel(log_work, [(person, upkeep, -day, 9 * 3600, 600) for person in people for day in range(1, 731)])

    correction = (mia, "PATCH", f"/tickets/{upkeep}")
    timed("all open", *correction, equal_shares([wrong] + others, 1))
    months = [f"{year}-{month:02}" for year in (2023, 2024) for month in range(1, 13)]
    in_parallel(partial(call, mia, "POST"), [
        f"/clients/{client}/statements/{month}/close" for client in others for month in months
    ])

    assert timed("refused", *correction, equal_shares(others, 1), 409)["error"] == "month_closed"
    timed("one client replaced", *correction, equal_shares([right] + others, 1_000))

    # This is the slowest kind, since each part only happens to stay the same.
    timed("reordered", *correction, equal_shares(others + [right], 1_000))
    for client, seconds in [(wrong, 0), (right, 3), (others[0], 3)]:
        lines = call(mia, "GET", f"/clients/{client}/statements/2024-12")["lines"]
        assert sum(line["worked_seconds"] for line in lines) == 50 * 31 * seconds
