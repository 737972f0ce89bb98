#!/usr/bin/env python3
"""Asks for warnings in a busy month, whose work 200 clients all share."""
from busy_month import *

with Server():
    mia = log_in()
    new_client = {"name": "Client", "contract": {"retainer_minutes": 6_000}}
    clients = [call(mia, "POST", "/clients", new_client)["id"] for _ in range(200)]
    new_ticket = {"title": "Upkeep", "shares": [{"client": client} for client in clients]}
    log_busy_week(mia, [call(mia, "POST", "/tickets", new_ticket)["id"] for _ in range(20)])
    add_ticket(mia, clients[-1:], estimate_minutes=6_000)

    # The limit is for four cores, and at first the other scripts are using them.
    [warning] = warnings_in_time(mia, tries=4)
    assert warning == forecast(mia, clients[-1]) and warning["outlook"] == "over_retainer"
