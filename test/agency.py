"""The steps that the scripts in this folder share."""
import http.client, json, os, shutil, subprocess, time
from concurrent.futures import ThreadPoolExecutor
from datetime import datetime, timedelta, timezone
from pathlib import Path

MONTH, FIRST_DAY = "2025-01", datetime(2025, 1, 1, tzinfo=timezone.utc)
PASSWORD = "a long password"


class Server:
    """Runs the built program during a `with` block. `data` names a folder here to start from a copy of."""

    def __init__(self, data=None, **settings):
        self.settings = dict(os.environ, MANAGER_NAME="mia", MANAGER_PASSWORD=PASSWORD, **settings)
        if data:
            shutil.copytree(Path(__file__).parent / data, "data")

    def __enter__(self):
        self.start()
        return self

    def __exit__(self, *_):
        self.kill()

    def start(self):
        with open("server.log", "a") as log:
            self.process = subprocess.Popen(
                [os.environ["PROGRAM"]], env=self.settings, stdout=subprocess.PIPE, stderr=log
            )
        assert self.process.stdout.readline(), "the server didn't start"

    def stop(self):
        self.process.terminate()
        assert self.process.wait(30) == 0

    def kill(self):
        self.process.kill()
        self.process.wait()


def call(person, method, path, body=None, refusal=None):
    headers = {"content-type": "application/json"}
    if person:
        headers["authorization"] = "Bearer " + person["token"]
    connection = http.client.HTTPConnection("127.0.0.1", int(os.environ["PORT"]), timeout=60)
    connection.request(method, path, body and json.dumps(body), headers)
    reply = connection.getresponse()
    text = reply.read()
    connection.close()
    assert reply.status == refusal if refusal else reply.status < 300, (method, path, reply.status, text)
    return json.loads(text) if text else None


def timed(label, *request):
    began = time.monotonic()
    reply = call(*request)
    print(f"{label}: {time.monotonic() - began:.3f} s", flush=True)
    return reply


def in_parallel(action, items):
    with ThreadPoolExecutor(16) as pool:
        return list(pool.map(action, items))


def log_in():
    return call(None, "POST", "/login", {"name": "mia", "password": PASSWORD})


def hire(mia, name):
    person = call(None, "POST", "/join", {"name": name, "password": PASSWORD})
    call(mia, "PUT", f"/people/{person['id']}/role", {"role": "staff"})
    return person


def add_client(mia, number):
    contract = {"retainer_minutes": 600, "hard_cap_minutes": 900, "after_hours_percent": 150}
    return call(mia, "POST", "/clients", {"name": f"Client {number}", "contract": contract})["id"]


def shares(clients, times=1):
    return [{"client": client, "sites": times * (1 + i % 3)} for i, client in enumerate(clients)]


def add_ticket(mia, clients, estimate_minutes=600):
    ticket = {"title": "t" * 200, "shares": shares(clients), "estimate_minutes": estimate_minutes}
    return call(mia, "POST", "/tickets", ticket)["id"]


def log_work(entry):
    person, ticket, day, second, length = entry
    began = FIRST_DAY + timedelta(days=day, seconds=second)
    ended = began + timedelta(seconds=length)
    call(person, "POST", "/timers", {"ticket": ticket, "from": began.isoformat(), "to": ended.isoformat()})


def statement_path(client):
    return f"/clients/{client}/statements/{MONTH}"


def write_off(ticket, minutes):
    return {"ticket": ticket, "minutes": minutes, "reason": "r" * 200}
