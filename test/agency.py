"""The steps that the scripts in this folder and in slow/ share."""
import http.client, json, os, shutil, subprocess, time
from concurrent.futures import ThreadPoolExecutor
from datetime import datetime, timedelta, timezone
from pathlib import Path

PASSWORD = "a long password"
CAPPED = {"retainer_minutes": 600, "hard_cap_minutes": 900, "after_hours_percent": 150}
SECOND, MINUTE, HOUR, DAY = timedelta(seconds=1), timedelta(minutes=1), timedelta(hours=1), timedelta(days=1)


class Server:
    """Runs the built program during a `with` block. `data` names a folder here to start from a copy of."""

    def __init__(self, data=None, **settings):
        self.settings = dict(os.environ, MANAGER_NAME="mia", MANAGER_PASSWORD=PASSWORD, **settings)
        if data:
            shutil.copytree(Path(__file__).parent / data, "data")

    def __enter__(self):
        self.start()
        return self

    def __exit__(self, *_):
        self.kill()

    def start(self):
        with open("server.log", "a") as log:
            self.process = subprocess.Popen(
                [os.environ["PROGRAM"]], env=self.settings, stdout=subprocess.PIPE, stderr=log
            )
        assert self.process.stdout.readline(), "the server didn't start"

    def stop(self):
        self.process.terminate()
        assert self.process.wait(30) == 0

    def kill(self):
        self.process.kill()
        self.process.wait()


def call(person, method, path, body=None, refusal=None):
    headers = {"content-type": "application/json"}
    if person:
        headers["authorization"] = "Bearer " + person["token"]
    connection = http.client.HTTPConnection("127.0.0.1", int(os.environ["PORT"]), timeout=60)
    connection.request(method, path, body and json.dumps(body), headers)
    reply = connection.getresponse()
    text = reply.read()
    connection.close()
    assert reply.status == refusal if refusal else reply.status < 300, (method, path, reply.status, text)
    return json.loads(text) if text else None


def timed(label, *request):
    began = time.monotonic()
    reply = call(*request)
    print(f"{label}: {time.monotonic() - began:.3f} s", flush=True)
    return reply


def in_parallel(action, items):
    with ThreadPoolExecutor(16) as pool:
        return list(pool.map(action, items))


def log_in():
    return call(None, "POST", "/login", {"name": "mia", "password": PASSWORD})


def sign_up(name):
    return call(None, "POST", "/join", {"name": name, "password": PASSWORD})


def hire(mia, name):
    person = sign_up(name)
    call(mia, "PUT", f"/people/{person['id']}/role", {"role": "staff"})
    return person


def hire_people(mia, count):
    return [hire(mia, f"person{i}") for i in range(count)]


def add_contact(mia, client, name):
    person = sign_up(name)
    call(mia, "PUT", f"/clients/{client}/contacts/{person['id']}")
    return person


def add_client(mia, contract, name="Client", **fields):
    return call(mia, "POST", "/clients", {"name": name, "contract": contract, **fields})["id"]


def add_clients(mia, count, contract):
    return in_parallel(lambda i: add_client(mia, contract, f"Client {i}"), range(count))


def equal_shares(clients, sites=1):
    return [{"client": client, "sites": sites} for client in clients]


def uneven_shares(clients):
    return [{"client": client, "sites": 1 + i % 3} for i, client in enumerate(clients)]


def add_ticket(mia, shares, title="t" * 200, **fields):
    return call(mia, "POST", "/tickets", {"title": title, "shares": shares, **fields})["id"]


def add_sharing_clients(mia, contract, title):
    """Returns 200 clients, and 20 tickets that they all share equally."""
    clients = add_clients(mia, 200, contract)
    return clients, [add_ticket(mia, equal_shares(clients), title) for _ in range(20)]


def start_of(month):
    """When a month such as "2025-01" begins, in UTC."""
    return datetime.strptime(month, "%Y-%m").replace(tzinfo=timezone.utc)


def log_work(person, ticket, began, length):
    call(person, "POST", "/timers", {"ticket": ticket, "from": began.isoformat(), "to": (began + length).isoformat()})


def log_all(entries):
    in_parallel(lambda entry: log_work(*entry), entries)


def log_two_years(people, ticket):
    """Everyone spends ten minutes a day on the ticket, until the end of 2024."""
    days = [start_of("2025-01") - ago * DAY for ago in range(1, 731)]
    log_all([(person, ticket, day + 9 * HOUR, 10 * MINUTE) for person in people for day in days])


def statement_path(client, month):
    return f"/clients/{client}/statements/{month}"


def statement(person, client, month):
    return call(person, "GET", statement_path(client, month))


def close_months(mia, clients, months):
    paths = [statement_path(client, month) + "/close" for month in months for client in clients]
    in_parallel(lambda path: call(mia, "POST", path), paths)


def forecast(person, client):
    return call(person, "GET", f"/clients/{client}/forecast")


def write_off(ticket, minutes):
    return {"ticket": ticket, "minutes": minutes, "reason": "r" * 200}
