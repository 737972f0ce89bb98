#!/usr/bin/env python3
"""Asks for warnings in a busy month, whose work 200 clients all share."""
from busy_month import *

with Server():
    mia = log_in()
    clients, tickets = add_sharing_clients(mia, {"retainer_minutes": 6_000}, title="Upkeep")
    log_busy_week(mia, tickets)
    add_ticket(mia, equal_shares(clients[-1:]), estimate_minutes=6_000)

    # The limit is for four cores, and at first the other scripts are using them.
    [warning] = warnings_in_time(mia, tries=4)
    assert warning == forecast(mia, clients[-1]) and warning["outlook"] == "over_retainer"
