#!/usr/bin/env python3
"""Opens data that was saved when `shared_work` was `rounded` by default.

The build of commit b6f8bef wrote old_rounded_default/. Twenty clients named only a retainer of 600, and shared
a fix from 10:00 to 10:20 on 2027-01-04. The first was amended to a retainer of 800 from 2031-05.
"""
from agency import *


def check_month(client, month, charged_minutes):
    shown = statement(mia, client, month)
    assert shown["contract"]["shared_work"] == "rounded"
    assert shown["charged_minutes"] == charged_minutes


with Server(data="old_rounded_default"):
    mia = log_in()
    clients = [client["id"] for client in call(mia, "GET", "/clients")["items"]]
    assert len(clients) == 20
    assert call(mia, "GET", f"/clients/{clients[0]}")["amendments"][0]["from"] == "2031-05"
    for client in clients:
        check_month(client, "2027-01", 15)
        call(mia, "PUT", f"/clients/{client}/contracts/2031-03", {"retainer_minutes": 700})
        check_month(client, "2031-03", 0)
        check_month(client, "2031-05", 0)
