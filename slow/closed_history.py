#!/usr/bin/env python3
"""Corrects a ticket that 200 clients share, after all but one have closed two years of work on it.

The closings take a minute. Run it in an empty folder, with PROGRAM and PORT set as for test/.
"""
import sys
from pathlib import Path

sys.path.append(str(Path(__file__).resolve().parent.parent / "test"))
from agency import *


def correct(label, clients, sites, refusal=None):
    return timed(label, mia, "PATCH", f"/tickets/{upkeep}", {"shares": equal_shares(clients, sites)}, refusal)


with Server():
    mia = log_in()
    wrong, right, *others = add_clients(mia, 201, CAPPED)
    people = hire_people(mia, 50)
    upkeep = add_ticket(mia, equal_shares([wrong]), estimate_minutes=600)
    log_two_years(people, upkeep)

    correct("all open", [wrong] + others, 1)
    months = [f"{year}-{month:02}" for year in (2023, 2024) for month in range(1, 13)]
    close_months(mia, others, months)

    assert correct("refused", others, 1, 409)["error"] == "month_closed"
    correct("one client replaced", [right] + others, 1_000)

    # This is the slowest kind, since each part only happens to stay the same.
    correct("reordered", others + [right], 1_000)
    for client, seconds in [(wrong, 0), (right, 3), (others[0], 3)]:
        lines = statement(mia, client, "2024-12")["lines"]
        assert sum(line["worked_seconds"] for line in lines) == 50 * 31 * seconds
