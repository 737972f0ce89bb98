#!/usr/bin/env python3
"""Asks the built server for warnings and credit, after years of work on a ticket that all the clients share."""
import time
from agency import *

with Server():
    mia = log_in()
    clients = add_clients(mia, 200, CAPPED)
    people = hire_people(mia, 50)
    upkeep = add_ticket(mia, uneven_shares(clients), estimate_minutes=1_000_000)
    log_two_years(people, upkeep)

    began = time.monotonic()
    warnings = timed("warnings", mia, "GET", "/warnings?limit=200")["items"]
    assert time.monotonic() - began < 10
    assert len(warnings) == 200
    assert warnings[0] == forecast(mia, warnings[0]["client"])

    # Credit from the first month of all is carried through every open month since.
    first, last = statement_path(clients[0], "1971-01"), statement_path(clients[0], "9998-12")
    repair = add_ticket(mia, equal_shares(clients[:1]), estimate_minutes=600)
    log_work(mia, repair, start_of("1971-01") + 3 * DAY + 9 * HOUR, HOUR)
    call(mia, "POST", first + "/close")
    call(mia, "POST", first + "/write-offs", write_off(repair, 60))
    began = time.monotonic()
    assert timed("credit", mia, "GET", last)["credit_available_minutes"] == 60
    assert time.monotonic() - began < 10
