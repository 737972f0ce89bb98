"""A month with 21,980 overlapping timers on 20 tickets, for the scripts that time warnings."""
import sys
from pathlib import Path
from agency import *


def log_busy_week(mia, tickets):
    """Warnings are for the real month, so early in one the week is squeezed into the time so far."""
    now = datetime.now(timezone.utc)
    month_began = start_of(f"{now:%Y-%m}")
    if (now - HOUR).month != (now + 10 * MINUTE).month:
        Path(os.environ["SKIP_FILE"]).write_text("a month has just begun, or is about to")
        sys.exit()

    scale = min((now - month_began) / (7 * DAY), 1)
    people = hire_people(mia, 157)
    log_all([
        (person, ticket, month_began + (day * DAY + 8 * HOUR + i * 30 * MINUTE) * scale, 70 * MINUTE * scale)
        for person in people for day in range(7) for i, ticket in enumerate(tickets)
    ])


def warnings_in_time(manager, tries=1):
    for _ in range(tries):
        began = time.monotonic()
        page = timed("warnings", manager, "GET", "/warnings?limit=200")
        assert page["next"] is None
        if time.monotonic() - began < 10:
            return page["items"]
    raise AssertionError("the warnings took over 10 s")
