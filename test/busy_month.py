"""A month with 21,980 overlapping timers on 20 tickets, for the scripts that time warnings."""
import sys
from pathlib import Path
from agency import *

WEEK = 7 * 86_400


def log_busy_week(mia, tickets):
    """Warnings are for the real month, so early in one the week is squeezed into the time so far."""
    now = datetime.now(timezone.utc)
    month_began = now.replace(day=1, hour=0, minute=0, second=0, microsecond=0)
    if (now - timedelta(hours=1)).month != (now + timedelta(minutes=10)).month:
        Path(os.environ["SKIP_FILE"]).write_text("a month has just begun, or is about to")
        sys.exit()

    first, scale = (month_began - FIRST_DAY).days, min((now - month_began).total_seconds() / WEEK, 1)
    people = [hire(mia, f"person{i}") for i in range(157)]
    in_parallel(log_work, [
        (person, ticket, first, int((day * 86_400 + 8 * 3600 + i * 1800) * scale), int(70 * 60 * scale))
        for person in people for day in range(7) for i, ticket in enumerate(tickets)
    ])


def warnings_in_time(manager, tries=1):
    for _ in range(tries):
        began = time.monotonic()
        page = timed("warnings", manager, "GET", "/warnings?limit=200")
        assert page["next"] is None
        if time.monotonic() - began < 10:
            return page["items"]
    raise AssertionError("the warnings took over 10 s")


def forecast(manager, client):
    return call(manager, "GET", f"/clients/{client}/forecast")
