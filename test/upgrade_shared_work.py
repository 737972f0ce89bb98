#!/usr/bin/env python3
"""Opens data that was saved when each part of a shared ticket was rounded alone.

The build of commit 43b12ae wrote old_shared_work/. Acme, on `exact`, and Bolt, on `rounded`, shared
three 3-minute jobs in each of October and November 2026. Acme's October is closed, and its 2031-05
was amended with a holiday.
"""
import shutil
from pathlib import Path
from agency import *


def statement(client, month):
    return call(mia, "GET", f"/clients/{client}/statements/{month}")


def charges(client, month):
    return [line["charged_minutes"] for line in statement(client, month)["lines"]]


shutil.copytree(Path(__file__).parent / "old_shared_work", "data")
server = start()
try:
    mia = log_in()
    acme, bolt = [client["id"] for client in call(mia, "GET", "/clients")["items"]]
    assert charges(acme, "2026-10") == [2, 2, 2]
    assert charges(acme, "2026-11") == [2, 1, 2]
    assert charges(bolt, "2026-10") == [15, 15, 15]
finally:
    server.kill()
