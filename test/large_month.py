#!/usr/bin/env python3
"""Runs the built server on a large agency's month, on years of history, and on the most that one person may log."""
import http.client, json, os, random, subprocess, time
from concurrent.futures import ThreadPoolExecutor
from datetime import datetime, timedelta, timezone

MONTH, FIRST_DAY = "2025-01", datetime(2025, 1, 1, tzinfo=timezone.utc)
PASSWORD = "a long password"


def start():
    settings = dict(os.environ, MANAGER_NAME="mia", MANAGER_PASSWORD=PASSWORD)
    with open("server.log", "a") as log:
        child = subprocess.Popen([os.environ["PROGRAM"]], env=settings, stdout=subprocess.PIPE, stderr=log)
    assert child.stdout.readline(), "the server didn't start"
    return child


def call(person, method, path, body=None, refusal=None):
    headers = {"content-type": "application/json"}
    if person:
        headers["authorization"] = "Bearer " + person["token"]
    connection = http.client.HTTPConnection("127.0.0.1", int(os.environ["PORT"]), timeout=60)
    connection.request(method, path, body and json.dumps(body), headers)
    reply = connection.getresponse()
    text = reply.read()
    connection.close()
    assert reply.status == refusal if refusal else reply.status < 300, (method, path, reply.status, text)
    return json.loads(text) if text else None


def timed(label, *request):
    began = time.monotonic()
    reply = call(*request)
    print(f"{label}: {time.monotonic() - began:.3f} s", flush=True)
    return reply


def in_parallel(action, items):
    with ThreadPoolExecutor(16) as pool:
        return list(pool.map(action, items))


def hire(name):
    person = call(None, "POST", "/join", {"name": name, "password": PASSWORD})
    call(mia, "PUT", f"/people/{person['id']}/role", {"role": "staff"})
    return person


def add_client(number):
    contract = {"retainer_minutes": 600, "hard_cap_minutes": 900, "after_hours_percent": 150}
    return call(mia, "POST", "/clients", {"name": f"Client {number}", "contract": contract})["id"]


def add_ticket(clients, estimate_minutes=600):
    shares = [{"client": client, "sites": 1 + i % 3} for i, client in enumerate(clients)]
    ticket = {"title": "t" * 200, "shares": shares, "estimate_minutes": estimate_minutes}
    return call(mia, "POST", "/tickets", ticket)["id"]


def log_work(entry):
    person, ticket, day, second, length = entry
    began = FIRST_DAY + timedelta(days=day, seconds=second)
    ended = began + timedelta(seconds=length)
    call(person, "POST", "/timers", {"ticket": ticket, "from": began.isoformat(), "to": ended.isoformat()})


def statement_path(client):
    return f"/clients/{client}/statements/{MONTH}"


def check_month(label, people, clients):
    timed(f"{label}, statement", mia, "GET", statement_path(clients[0]))
    timed(f"{label}, warnings", mia, "GET", "/warnings?limit=200")
    timed(f"{label}, closing", mia, "POST", statement_path(clients[0]) + "/close")
    statements = [call(mia, "GET", statement_path(client)) for client in clients]
    sheets = [call(mia, "GET", f"/people/{person['id']}/timesheets/{MONTH}") for person in people]
    assigned = sum(line["worked_seconds"] for each in statements for line in each["lines"])
    assert assigned == sum(sheet["worked_seconds"] for sheet in sheets) > 0
    assert all(each["billed_minutes"] == min(each["charged_minutes"], 900) for each in statements)


server = start()
try:
    rng = random.Random(1)
    mia = call(None, "POST", "/login", {"name": "mia", "password": PASSWORD})

    # 50 people start 20 timers on each of 22 days, for 200 clients. One ticket is for them all.
    clients = in_parallel(add_client, range(200))
    tickets = in_parallel(add_ticket, [[client] for client in clients] * 5 + [clients])
    people = [hire(f"person{i}") for i in range(50)]
    in_parallel(log_work, [
        (person, rng.choice(tickets), day, rng.randrange(8 * 3600, 18 * 3600), rng.randrange(60, 7200))
        for person in people for day in range(22) for _ in range(20)
    ])
    check_month("a large agency", people, clients)

    # For the two years before that, everyone spent ten minutes a day on upkeep for all the clients.
    upkeep = add_ticket(clients, estimate_minutes=1_000_000)
    in_parallel(log_work, [(person, upkeep, -day, 9 * 3600, 600) for person in people for day in range(1, 731)])
    began = time.monotonic()
    warnings = timed("years of upkeep, warnings", mia, "GET", "/warnings?limit=200")
    assert time.monotonic() - began < 10
    assert len(warnings["items"]) == 200
    assert warnings["items"][0] == call(mia, "GET", f"/clients/{warnings['items'][0]['client']}/forecast")

    # One person uses their whole quota every day, and each timer overlaps as many others as it can.
    juggler, client = hire("juggler"), add_client(200)
    tickets = in_parallel(add_ticket, [[client]] * 200)
    in_parallel(log_work, [
        (juggler, ticket, day, i * 432, 86_400 - 200) for day in range(31) for i, ticket in enumerate(tickets)
    ])
    check_month("a full quota", [juggler], [client])

    # A contact consents as often as a month allows.
    ann, consent = call(None, "POST", "/join", {"name": "ann", "password": PASSWORD}), statement_path(clients[0]) + "/consent"
    call(mia, "PUT", f"/clients/{clients[0]}/contacts/{ann['id']}")
    for total in range(1, 1_000):
        call(ann, "PUT", consent, {"up_to_minutes": total})
    assert len(call(ann, "PUT", consent, {"up_to_minutes": 1_000})["earlier"]) == 999
    assert call(ann, "PUT", consent, {"up_to_minutes": 1_001}, refusal=409)["error"] == "too_many"

    before = call(mia, "GET", statement_path(clients[0]))
    server.kill()
    server.wait()
    server = start()
    assert call(mia, "GET", statement_path(clients[0])) == before
    server.terminate()
    assert server.wait(30) == 0
finally:
    server.kill()
