#!/usr/bin/env python3
"""Credits a month that was closed before there were write-offs.

The build of commit ca88b29 wrote old_closed_month/. It has Acme's October, as src/october.tests
describes it, and that month is closed.
"""
from agency import *

FIGURES = "charged written_off included overage held billed credit_available credit_used due"


def figures(month):
    shown = statement(mia, acme, month)
    return [shown[name + "_minutes"] for name in FIGURES.split()]


def check_credited():
    assert figures("2026-09") == [0] * 9
    assert figures("2026-10") == [1020, 120, 600, 300, 0, 900, 0, 0, 300]
    assert figures("2026-11") == [0, 0, 0, 0, 0, 0, 80, 0, 0]
    assert call(mia, "GET", october)["write_offs"] == [given]


with Server(data="old_closed_month") as server:
    mia = log_in()
    acme = call(mia, "GET", "/clients")["items"][0]["id"]
    [shop] = [each["id"] for each in call(mia, "GET", "/tickets")["items"] if each["title"] == "Shop"]
    october = statement_path(acme, "2026-10")
    assert figures("2026-10") == [1020, 0, 600, 300, 120, 900, 0, 0, 300]
    assert call(mia, "GET", october)["write_offs"] == []

    given = call(mia, "POST", october + "/write-offs", write_off(shop, 200))
    assert given["credited_minutes"] == 80
    check_credited()

    ann = add_contact(mia, acme, "ann")
    call(ann, "PUT", october + "/consent", {"up_to_minutes": 2000})
    assert call(mia, "DELETE", f"{october}/write-offs/{given['id']}", refusal=409)["error"] == "month_closed"
    check_credited()

    server.stop()
    server.start()
    check_credited()
