#!/usr/bin/env python3
"""Has a crowd of permits run late in front of a large schedule, all of which they then overlap."""
import datetime
import time

from service import NOW, TOMORROW, Team, ok, servers, time_at, timed


def start_briefly(team, unit):
    """Starts work that's overdue five seconds later."""
    end = datetime.datetime.now(datetime.timezone.utc) + datetime.timedelta(seconds=5)
    permit = team.request(unit, NOW, (end - TOMORROW) / datetime.timedelta(minutes=1))
    assert (team.approve(permit), team.start(permit)) == (200, 200)
    return permit


with servers(1):
    team = Team()
    halls = [team.add_hall(f"Hall {n}", 400) for n in range(100)]
    team.add_units(2, "pump", 5000, halls)
    chillers = team.add_units(3, "chiller", 500, halls)
    team.add_daily_work(halls, 1000)

    # This work is started before its unit serves the halls, to be done within the five seconds.
    [forgotten] = team.add_units(1, "chiller", 500, [])
    late = [start_briefly(team, forgotten) for _ in range(100)]
    team.connect(forgotten, halls)

    time.sleep(5)
    listed = timed("list", team.technician, "GET", "/permits?overdue=true")["items"]
    assert [permit["id"] for permit in listed] == late
    assert timed("page", team.technician, "GET", f"/permits/{late[0]}")["shortfalls"] == []
    report = timed("report", team.supervisor, "GET", "/spare-cooling")
    assert [hall["spare_kw"] for hall in report["halls"]] == [600] * 100
    body = {"ends_at": time_at(1000 * 1440)}
    timed("extension", team.supervisor, "POST", f"/permits/{late[0]}/extend", body)

    # A breakdown then leaves the first hall room for the daily work only if the late unit is back.
    ok(team.technician, "POST", f"/permits/{late[0]}/finish")
    broken = {"is_in_service": False}
    ok(team.engineer, "PATCH", f"/halls/{halls[0]}", {"load_kw": 500})
    changed = timed("breakdown", team.engineer, "PATCH", f"/units/{chillers[0]}", broken)["permits"]
    assert changed["suspended"] == []
    assert [found["permit_id"] for found in changed["at_risk"]] == late[1:]
