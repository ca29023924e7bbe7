"""Starts copies of the built server and calls them, for the scripts beside this file."""
import contextlib
import datetime
import http.client
import json
import os
import secrets
import subprocess
import time

ADMIN_TOKEN = secrets.token_hex(16)
FIRST_PORT = int(os.environ["PORT"])
TOMORROW = datetime.datetime.now(datetime.timezone.utc) + datetime.timedelta(days=1)
NOW = -24 * 60


def time_at(minutes):
    """Counts from this time tomorrow."""
    return (TOMORROW + datetime.timedelta(minutes=minutes)).isoformat()


def permit_body(unit, start, end):
    """The window is in minutes from this time tomorrow."""
    return {"unit_id": unit, "starts_at": time_at(start), "ends_at": time_at(end), "work": "Service"}


def call(token, method, path, body=None, copy=0, key=None):
    """Returns the reply's status and its JSON."""
    connection = http.client.HTTPConnection("127.0.0.1", FIRST_PORT + copy, timeout=330)
    with contextlib.closing(connection):
        sent = None if body is None else json.dumps(body, separators=(",", ":"))
        headers = {"authorization": f"Bearer {token}"} | ({"idempotency-key": key} if key else {})
        connection.request(method, path, sent, headers)
        reply = connection.getresponse()
        return reply.status, json.loads(reply.read())


def ok(token, method, path, body=None):
    status, reply = call(token, method, path, body)
    assert status in (200, 201), (method, path, status, reply)
    return reply


def timed(label, token, method, path, body=None):
    start = time.monotonic()
    reply = ok(token, method, path, body)
    print(f"{label}: {time.monotonic() - start:.2f} s")
    return reply


def wait_until_up(copy):
    for _ in range(300):
        with contextlib.suppress(ConnectionError):
            if call(ADMIN_TOKEN, "GET", "/halls", copy=copy)[0] == 200:
                return
        time.sleep(0.1)
    raise TimeoutError("the server didn't start")


@contextlib.contextmanager
def servers(count):
    running = []
    try:
        for copy in range(count):
            settings = dict(os.environ, ADMIN_TOKEN=ADMIN_TOKEN, PORT=str(FIRST_PORT + copy))
            with open(f"server-{copy}.log", "w") as log:
                running.append(subprocess.Popen([os.environ["PROGRAM"]], env=settings, stderr=log))
            wait_until_up(copy)
        yield
    except BaseException:
        for copy in range(len(running)):
            with open(f"server-{copy}.log") as log:
                print(*[line for line in log if "audit:" not in line][-10:], sep="")
        raise
    finally:
        for server in running:
            server.terminate()
            server.wait()


class Team:
    """One person in each role."""

    def __init__(self):
        self.technician, self.supervisor, self.engineer = (
            ok(ADMIN_TOKEN, "POST", "/accounts", {"name": role, "role": role})["token"]
            for role in ("technician", "supervisor", "engineer")
        )

    def add_hall(self, name, load_kw):
        return ok(self.engineer, "POST", "/halls", {"name": name, "load_kw": load_kw})["id"]

    def add_units(self, count, kind, capacity_kw, halls):
        serves = [{"hall_id": hall, "capacity_kw": capacity_kw} for hall in halls]
        units = ({"name": secrets.token_hex(8), "kind": kind, "serves": serves} for _ in range(count))
        return [ok(self.engineer, "POST", "/units", unit)["id"] for unit in units]

    def request(self, unit, start, end):
        return ok(self.technician, "POST", "/permits", permit_body(unit, start, end))["id"]

    def approve(self, permit, copy=0):
        return call(self.supervisor, "POST", f"/permits/{permit}/approve", copy=copy)[0]

    def start(self, permit, copy=0):
        return call(self.technician, "POST", f"/permits/{permit}/start", copy=copy)[0]

    def extend(self, permit, end, copy=0):
        body = {"ends_at": time_at(end)}
        return call(self.supervisor, "POST", f"/permits/{permit}/extend", body, copy)[0]

    def connect(self, unit, halls):
        """Has a unit give each hall 500 kW. Its permits have to survive that."""
        serves = [{"hall_id": hall, "capacity_kw": 500} for hall in halls]
        changed = timed("recheck", self.engineer, "PATCH", f"/units/{unit}", {"serves": serves})
        assert changed["permits"]["suspended"] == []

    def add_daily_work(self, halls, days, first_start=0):
        """Gives the halls another chiller, with an approved permit for an hour each day, and returns
        those permits. They're approved before it serves the halls, which is much quicker."""
        [chiller] = self.add_units(1, "chiller", 500, [])
        starts = (first_start + day * 1440 for day in range(days))
        permits = [self.request(chiller, start, start + 60) for start in starts]
        assert [self.approve(permit) for permit in permits] == [200] * days
        self.connect(chiller, halls)
        return permits


class Campus:
    """Halls of 900 kW share four chillers and four pumps of 500 kW. The second chiller has an approved
    permit for an hour each day, and the first of those begins in 20 minutes."""

    def __init__(self, team, hall_count, permit_count):
        self.halls = [team.add_hall(f"Hall {n}", 900) for n in range(hall_count)]
        team.add_units(4, "pump", 500, self.halls)
        self.chiller, _, _ = team.add_units(3, "chiller", 500, self.halls)
        self.permits = team.add_daily_work(self.halls, permit_count, first_start=NOW + 20)

    def break_chiller(self, team):
        """Leaves no room for any of the work, and returns the reply."""
        changed = timed("breakdown", team.engineer, "PATCH", f"/units/{self.chiller}", {"is_in_service": False})
        assert [found["permit_id"] for found in changed["permits"]["suspended"]] == self.permits
        assert not ok(team.engineer, "GET", f"/units/{self.chiller}")["is_in_service"]
        status, refusal = call(team.technician, "POST", f"/permits/{self.permits[0]}/start")
        assert (status, refusal["code"]) == (409, "not_startable"), (status, refusal)
        return changed
