#!/usr/bin/env python3
"""Sends approvals, starts and extensions at the same time to two copies of the server that share a database."""
import threading
from concurrent.futures import ThreadPoolExecutor

from service import NOW, Team, call, ok, servers


def at_once(actions):
    barrier = threading.Barrier(len(actions))

    def run(action):
        barrier.wait()
        return action()

    with ThreadPoolExecutor(len(actions)) as pool:
        return list(pool.map(run, actions))


def overlapping_requests(team, name):
    """A hall has room for three of its twelve chillers to be offline, and each has a request."""
    hall = team.add_hall(name, 750)
    team.add_units(2, "pump", 5000, [hall])
    permits = [team.request(unit, 0, 60) for unit in team.add_units(12, "chiller", 100, [hall])]
    return hall, permits


def approvals(team, permits):
    return [lambda permit=permit: team.approve(permit, copy=permit % 2) for permit in permits]


def breakdowns(team, units):
    def report(unit):
        return call(team.engineer, "PATCH", f"/units/{unit}", {"is_in_service": False}, unit % 2)[0]

    return [lambda unit=unit: report(unit) for unit in units]


def count_approved(team, permits):
    shown = [ok(team.supervisor, "GET", f"/permits/{permit}") for permit in permits]
    return sum(permit["status"] == "approved" for permit in shown)


with servers(2):
    team = Team()
    for turn in range(10):
        _, permits = overlapping_requests(team, f"Steady {turn}")
        statuses = at_once(approvals(team, permits))
        assert sorted(statuses) == [200] * 3 + [409] * 9, statuses
        assert count_approved(team, permits) == 3

        # The higher load leaves room for one, whenever it arrives.
        hall, permits = overlapping_requests(team, f"Rising {turn}")
        raise_load = lambda: call(team.engineer, "PATCH", f"/halls/{hall}", {"load_kw": 950})[0]
        *statuses, changed = at_once(approvals(team, permits) + [raise_load])
        assert changed == 200 and set(statuses) == {200, 409}, (changed, statuses)
        assert count_approved(team, permits) == 1

        # So do two broken chillers, whose own permits stay pending.
        hall, permits = overlapping_requests(team, f"Breaking {turn}")
        units = [ok(team.engineer, "GET", f"/permits/{permit}")["unit_id"] for permit in permits[:2]]
        *statuses, first, second = at_once(approvals(team, permits[2:]) + breakdowns(team, units))
        assert (first, second) == (200, 200) and set(statuses) == {200, 409}, (first, second, statuses)
        assert count_approved(team, permits) == 1

        # Six chillers go offline at once. The load then leaves room for three to stay so, or be next.
        hall = team.add_hall(f"Working {turn}", 0)
        team.add_units(2, "pump", 5000, [hall])
        chillers = team.add_units(12, "chiller", 100, [hall])
        due = [team.request(unit, NOW, 0) for unit in chillers[:6]]
        assert [team.approve(permit) for permit in due] == [200] * 6
        starts = [lambda permit=permit, copy=copy: team.start(permit, copy) for permit in due for copy in (0, 1)]
        statuses = at_once(starts)
        assert sorted(statuses) == [200] * 6 + [409] * 6, statuses

        ok(team.engineer, "PATCH", f"/halls/{hall}", {"load_kw": 750})
        extensions = [lambda permit=permit: team.extend(permit, 60, permit % 2) for permit in due]
        following = [team.request(unit, 0, 60) for unit in chillers[6:]]
        statuses = at_once(extensions + approvals(team, following))
        assert sorted(statuses) == [200] * 3 + [409] * 9, statuses

        # Three chillers' work is due in 20 minutes, and there's room for three until then too.
        hall = team.add_hall(f"Early {turn}", 750)
        team.add_units(2, "pump", 5000, [hall])
        chillers = team.add_units(12, "chiller", 100, [hall])
        soon = [team.request(unit, NOW + 20, 0) for unit in chillers[:3]]
        assert [team.approve(permit) for permit in soon] == [200] * 3
        before = [team.request(unit, NOW, NOW + 20) for unit in chillers[3:6]]
        starts = [lambda permit=permit: team.start(permit, permit % 2) for permit in soon]
        statuses = at_once(starts + approvals(team, before))
        assert sorted(statuses) == [200] * 3 + [409] * 3, statuses
