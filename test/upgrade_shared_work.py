#!/usr/bin/env python3
"""Opens data that was saved when each part of a shared ticket was rounded alone, and an
amendment didn't record which terms it named.

The build of commit 43b12ae wrote old_shared_work/. Acme, on `exact`, and Bolt, on `rounded`, shared
three 3-minute jobs in each of October and November 2026. Acme's October is closed, and its 2031-05
was amended with a holiday.
"""
from agency import *


def charges(client, month):
    return [line["charged_minutes"] for line in statement(mia, client, month)["lines"]]


with Server(data="old_shared_work"):
    mia = log_in()
    acme, bolt = [client["id"] for client in call(mia, "GET", "/clients")["items"]]
    assert charges(acme, "2026-10") == [2, 2, 2]
    assert charges(acme, "2026-11") == [2, 1, 2]
    assert charges(bolt, "2026-10") == [15, 15, 15]

    # May counts as naming every term, even once it's amended again.
    call(mia, "PUT", f"/clients/{acme}/contracts/2031-05", {"rush_percent": 150})
    may = statement(mia, acme, "2031-05")["contract"]
    assert "hard_cap_minutes" not in may and may["office_hours"]["holidays"] == ["2031-05-01"]
    cap = {"hard_cap_minutes": 900, "office_hours": {"opens": "08:00"}}
    call(mia, "PUT", f"/clients/{acme}/contracts/2031-03", cap)
    assert statement(mia, acme, "2031-04")["contract"]["hard_cap_minutes"] == 900
    assert statement(mia, acme, "2031-05")["contract"] == statement(mia, acme, "2031-06")["contract"] == may
