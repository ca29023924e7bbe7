"""Starts copies of the built server and calls them, for the scripts beside this file."""
import contextlib
import datetime
import http.client
import json
import os
import secrets
import subprocess
import time

ADMIN_TOKEN = secrets.token_hex(16)
FIRST_PORT = int(os.environ["PORT"])
TOMORROW = datetime.datetime.now(datetime.timezone.utc) + datetime.timedelta(days=1)
NOW = -24 * 60


def time_at(minutes):
    """Counts from this time tomorrow."""
    return (TOMORROW + datetime.timedelta(minutes=minutes)).isoformat()


def call(token, method, path, body=None, copy=0):
    """Returns the reply's status and its JSON."""
    connection = http.client.HTTPConnection("127.0.0.1", FIRST_PORT + copy, timeout=60)
    with contextlib.closing(connection):
        sent = None if body is None else json.dumps(body, separators=(",", ":"))
        connection.request(method, path, sent, {"authorization": f"Bearer {token}"})
        reply = connection.getresponse()
        return reply.status, json.loads(reply.read())


def ok(token, method, path, body=None):
    status, reply = call(token, method, path, body)
    assert status in (200, 201), (method, path, status, reply)
    return reply


def timed(label, token, method, path, body=None):
    start = time.monotonic()
    reply = ok(token, method, path, body)
    print(f"{label}: {time.monotonic() - start:.2f} s")
    return reply


def wait_until_up(copy):
    for _ in range(300):
        with contextlib.suppress(ConnectionError):
            if call(ADMIN_TOKEN, "GET", "/halls", copy=copy)[0] == 200:
                return
        time.sleep(0.1)
    raise TimeoutError("the server didn't start")


@contextlib.contextmanager
def servers(count):
    running = []
    try:
        for copy in range(count):
            settings = dict(os.environ, ADMIN_TOKEN=ADMIN_TOKEN, PORT=str(FIRST_PORT + copy))
            with open(f"server-{copy}.log", "w") as log:
                running.append(subprocess.Popen([os.environ["PROGRAM"]], env=settings, stderr=log))
            wait_until_up(copy)
        yield
    except BaseException:
        for copy in range(len(running)):
            with open(f"server-{copy}.log") as log:
                print(*[line for line in log if "audit:" not in line][-10:], sep="")
        raise
    finally:
        for server in running:
            server.terminate()
            server.wait()


class Team:
    """One person in each role."""

    def __init__(self):
        self.technician, self.supervisor, self.engineer = (
            ok(ADMIN_TOKEN, "POST", "/accounts", {"name": role, "role": role})["token"]
            for role in ("technician", "supervisor", "engineer")
        )

    def add_hall(self, name, load_kw):
        return ok(self.engineer, "POST", "/halls", {"name": name, "load_kw": load_kw})["id"]

    def add_units(self, count, kind, capacity_kw, halls):
        serves = [{"hall_id": hall, "capacity_kw": capacity_kw} for hall in halls]
        units = ({"name": secrets.token_hex(8), "kind": kind, "serves": serves} for _ in range(count))
        return [ok(self.engineer, "POST", "/units", unit)["id"] for unit in units]

    def request(self, unit, start, end):
        """The window is in minutes from this time tomorrow."""
        starts_at, ends_at = time_at(start), time_at(end)
        body = {"unit_id": unit, "starts_at": starts_at, "ends_at": ends_at, "work": "Service"}
        return ok(self.technician, "POST", "/permits", body)["id"]

    def approve(self, permit, copy=0):
        return call(self.supervisor, "POST", f"/permits/{permit}/approve", copy=copy)[0]

    def start(self, permit, copy=0):
        return call(self.technician, "POST", f"/permits/{permit}/start", copy=copy)[0]

    def extend(self, permit, end, copy=0):
        body = {"ends_at": time_at(end)}
        return call(self.supervisor, "POST", f"/permits/{permit}/extend", body, copy)[0]
