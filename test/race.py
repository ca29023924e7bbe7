#!/usr/bin/env python3
"""Sends approvals, starts and extensions at the same time to two copies of the server that share a database."""
import threading
from concurrent.futures import ThreadPoolExecutor

from service import NOW, Team, call, ok, servers


def at_once(actions):
    barrier = threading.Barrier(len(actions))

    def run(action):
        barrier.wait()
        return action()

    with ThreadPoolExecutor(len(actions)) as pool:
        return list(pool.map(run, actions))


def add_site(team, name, load_kw=750):
    """Returns a hall and its twelve chillers. At 750 kW, it has room for three to be offline."""
    hall = team.add_hall(name, load_kw)
    team.add_units(2, "pump", 5000, [hall])
    return hall, team.add_units(12, "chiller", 100, [hall])


def requests(team, units, start=0, end=60):
    return [team.request(unit, start, end) for unit in units]


def approvals(team, permits):
    return [lambda permit=permit: team.approve(permit, copy=permit % 2) for permit in permits]


def breakdowns(team, units):
    def report(unit):
        return call(team.engineer, "PATCH", f"/units/{unit}", {"is_in_service": False}, unit % 2)[0]

    return [lambda unit=unit: report(unit) for unit in units]


def count_approved(team, permits):
    shown = [ok(team.supervisor, "GET", f"/permits/{permit}") for permit in permits]
    return sum(permit["status"] == "approved" for permit in shown)


def approvals_race_each_other(team, name):
    _, chillers = add_site(team, name)
    permits = requests(team, chillers)
    statuses = at_once(approvals(team, permits))
    assert sorted(statuses) == [200] * 3 + [409] * 9, statuses
    assert count_approved(team, permits) == 3


def approvals_race_a_higher_load(team, name):
    """The higher load leaves room for one, whenever it arrives."""
    hall, chillers = add_site(team, name)
    permits = requests(team, chillers)
    raise_load = lambda: call(team.engineer, "PATCH", f"/halls/{hall}", {"load_kw": 950})[0]
    *statuses, changed = at_once(approvals(team, permits) + [raise_load])
    assert changed == 200 and set(statuses) == {200, 409}, (changed, statuses)
    assert count_approved(team, permits) == 1


def approvals_race_breakdowns(team, name):
    """Two broken chillers leave room for one. Their own permits stay pending."""
    _, chillers = add_site(team, name)
    permits = requests(team, chillers)
    *statuses, first, second = at_once(approvals(team, permits[2:]) + breakdowns(team, chillers[:2]))
    assert (first, second) == (200, 200) and set(statuses) == {200, 409}, (first, second, statuses)
    assert count_approved(team, permits) == 1


def starts_and_then_extensions_race(team, name):
    """Six chillers go offline at once. The load then leaves room for three to stay so, or be next."""
    hall, chillers = add_site(team, name, load_kw=0)
    due = requests(team, chillers[:6], NOW, 0)
    assert [team.approve(permit) for permit in due] == [200] * 6
    starts = [lambda permit=permit, copy=copy: team.start(permit, copy) for permit in due for copy in (0, 1)]
    statuses = at_once(starts)
    assert sorted(statuses) == [200] * 6 + [409] * 6, statuses

    ok(team.engineer, "PATCH", f"/halls/{hall}", {"load_kw": 750})
    extensions = [lambda permit=permit: team.extend(permit, 60, permit % 2) for permit in due]
    following = requests(team, chillers[6:])
    statuses = at_once(extensions + approvals(team, following))
    assert sorted(statuses) == [200] * 3 + [409] * 9, statuses


def early_starts_race_approvals(team, name):
    """Three chillers' work is due in 20 minutes, and there's room for three until then too."""
    _, chillers = add_site(team, name)
    soon = requests(team, chillers[:3], NOW + 20, 0)
    assert [team.approve(permit) for permit in soon] == [200] * 3
    before = requests(team, chillers[3:6], NOW, NOW + 20)
    starts = [lambda permit=permit: team.start(permit, permit % 2) for permit in soon]
    statuses = at_once(starts + approvals(team, before))
    assert sorted(statuses) == [200] * 3 + [409] * 3, statuses


RACES = [
    approvals_race_each_other,
    approvals_race_a_higher_load,
    approvals_race_breakdowns,
    starts_and_then_extensions_race,
    early_starts_race_approvals,
]

with servers(2):
    team = Team()
    for race in RACES:
        for turn in range(10):
            race(team, f"{race.__name__} {turn}")
