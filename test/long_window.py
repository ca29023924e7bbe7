#!/usr/bin/env python3
"""Asks about one window that spans years of other work."""
import datetime

from service import NOW, TOMORROW, Team, ok, servers, timed

with servers(1):
    team = Team()
    halls = [team.add_hall(f"Hall {n}", 400) for n in range(500)]
    team.add_units(2, "pump", 5000, halls)
    chillers = team.add_units(3, "chiller", 500, halls)
    daily = team.add_daily_work(halls, 3000)

    overhaul = team.request(chillers[0], 0, 3000 * 1440)
    assert timed("page", team.technician, "GET", f"/permits/{overhaul}")["shortfalls"] == []
    timed("approval", team.supervisor, "POST", f"/permits/{overhaul}/approve")

    end = TOMORROW + datetime.timedelta(days=999, hours=12)
    report = timed("report", team.supervisor, "GET", f"/spare-cooling?ends_at={end:%FT%TZ}")
    assert [hall["spare_kw"] for hall in report["halls"]] == [100] * 500
    assert all(hall["permit_ids"] == daily[:1000] + [overhaul] for hall in report["halls"])

    # The overhaul is brought forward, and started before its window.
    ok(team.technician, "POST", f"/permits/{overhaul}/cancel")
    early = team.request(chillers[0], NOW + 30, 3000 * 1440)
    assert team.approve(early) == 200
    assert timed("early start", team.technician, "POST", f"/permits/{early}/start")["status"] == "started"
    assert timed("started page", team.technician, "GET", f"/permits/{early}")["shortfalls"] == []

    opening = TOMORROW + datetime.timedelta(minutes=NOW + 30)
    report = timed("early report", team.supervisor, "GET", f"/spare-cooling?ends_at={opening:%FT%TZ}")
    assert [(hall["spare_kw"], hall["permit_ids"]) for hall in report["halls"]] == [(600, [early])] * 500
