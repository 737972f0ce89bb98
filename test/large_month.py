#!/usr/bin/env python3
"""Runs the built server on a large agency's month, and on the most that one person may log."""
import random
from agency import *

MONTH = "2025-01"


def add_tickets(owners):
    return in_parallel(lambda each: add_ticket(mia, uneven_shares(each), estimate_minutes=600), owners)


def check_month(label, people, clients):
    timed(f"{label}, statement", mia, "GET", statement_path(clients[0], MONTH))
    timed(f"{label}, warnings", mia, "GET", "/warnings?limit=200")
    timed(f"{label}, closing", mia, "POST", statement_path(clients[0], MONTH) + "/close")
    statements = [statement(mia, client, MONTH) for client in clients]
    sheets = [call(mia, "GET", f"/people/{person['id']}/timesheets/{MONTH}") for person in people]
    assigned = sum(line["worked_seconds"] for each in statements for line in each["lines"])
    assert assigned == sum(sheet["worked_seconds"] for sheet in sheets) > 0
    assert all(each["billed_minutes"] == min(each["charged_minutes"], 900) for each in statements)


with Server() as server:
    rng = random.Random(1)
    mia = log_in()
    days = [start_of(MONTH) + i * DAY for i in range(31)]

    # 50 people start 20 timers on each of 22 days, for 200 clients. One ticket is for them all.
    clients = add_clients(mia, 200, CAPPED)
    tickets = add_tickets([[client] for client in clients] * 5 + [clients])
    people = hire_people(mia, 50)
    log_all([
        (person, rng.choice(tickets), day + rng.randrange(8 * 3600, 18 * 3600) * SECOND, rng.randrange(60, 7200) * SECOND)
        for person in people for day in days[:22] for _ in range(20)
    ])
    check_month("a large agency", people, clients)

    # One person uses their whole quota every day, and each timer overlaps as many others as it can.
    juggler, client = hire(mia, "juggler"), add_client(mia, CAPPED)
    tickets = add_tickets([[client]] * 200)
    log_all([
        (juggler, ticket, day + i * 432 * SECOND, DAY - 200 * SECOND)
        for day in days for i, ticket in enumerate(tickets)
    ])
    write_offs = statement_path(client, MONTH) + "/write-offs"
    given = timed("a full quota, write-off", mia, "POST", write_offs, write_off(tickets[0], 1))
    call(mia, "DELETE", f"{write_offs}/{given['id']}")
    check_month("a full quota", [juggler], [client])

    # That month gets as many write-offs as it may have, counting the one that was withdrawn.
    in_parallel(lambda i: call(mia, "POST", write_offs, write_off(tickets[i % 200], 1)), range(999))
    assert call(mia, "POST", write_offs, write_off(tickets[0], 1), refusal=409)["error"] == "too_many"
    full = timed("1,000 write-offs, statement", mia, "GET", statement_path(client, MONTH))
    last = timed("1,000 write-offs, the last month", mia, "GET", statement_path(client, "9998-12"))
    assert len(full["write_offs"]) == 1_000 and full["billed_minutes"] == 900

    # The last day's timers run into February, whose overage uses some of the credit.
    used = statement(mia, client, "2025-02")["credit_used_minutes"]
    assert used > 0 and full["written_off_minutes"] + used + last["credit_available_minutes"] == 999

    # A correction is checked against that closed month.
    correction = (mia, "PATCH", f"/tickets/{tickets[0]}")
    timed("a full quota, correction", *correction, {"shares": equal_shares([client], 2), "is_rush": True})
    widened = {"shares": uneven_shares([client] + clients[1:])}
    refused = timed("a full quota, refused correction", *correction, widened, 409)
    assert refused["error"] == "month_closed" and statement(mia, client, MONTH) == full

    # A contact consents as often as a month allows.
    ann = add_contact(mia, clients[0], "ann")
    consent = statement_path(clients[0], MONTH) + "/consent"
    for total in range(1, 1_000):
        call(ann, "PUT", consent, {"up_to_minutes": total})
    assert len(call(ann, "PUT", consent, {"up_to_minutes": 1_000})["earlier"]) == 999
    assert call(ann, "PUT", consent, {"up_to_minutes": 1_001}, refusal=409)["error"] == "too_many"

    # Lowering one counts toward that too.
    consent = statement_path(clients[0], "9998-12") + "/consent"
    for total in range(1_000, 0, -1):
        call(ann, "PUT", consent, {"up_to_minutes": total})
    assert call(ann, "PUT", consent, {"up_to_minutes": 0}, refusal=409)["error"] == "too_many"

    before = statement(mia, clients[0], MONTH)
    server.kill()
    server.start()
    assert statement(mia, clients[0], MONTH) == before
    server.stop()
