#!/usr/bin/env python3
"""Runs a large campus, and a hall with a crowd of overlapping permits, through the built server."""
from service import Team, call, ok, servers, timed

with servers(1):
    team = Team()

    # About as many halls as one unit's record can list. They all share forty units.
    halls = [team.add_hall(f"Hall {n}", 1000) for n in range(1000)]
    shared = team.add_units(20, "chiller", 100, halls) + team.add_units(20, "pump", 100, halls)
    for n in range(200):
        assert team.approve(team.request(shared[n % 40], n * 30, n * 30 + 120)) == 200

    # Every one of these overlaps every other, and the numbers are the largest allowed.
    crowded = team.add_hall("Crowded", 0)
    team.add_units(2, "pump", 1_000_000_000, [crowded])
    chillers = team.add_units(100, "chiller", 1_000_000_000, [crowded])
    for n in range(500):
        assert team.approve(team.request(chillers[n % 98], n, n + 5000)) == 200

    report = timed("report", team.supervisor, "GET", "/spare-cooling")
    assert [hall["spare_kw"] for hall in report["halls"]] == [500] * 1000 + [1_000_000_000]

    units = timed("list of units", team.engineer, "GET", "/units")["items"]
    assert len(units) == 100 and len(units[0]["serves"]) == 1000

    broken = {"is_in_service": False}
    changed = timed("shared unit breaks", team.engineer, "PATCH", f"/units/{shared[0]}", broken)
    assert changed["permits"]["suspended"] == []

    path = f"/halls/{crowded}"
    changed = timed("load rises", team.engineer, "PATCH", path, {"load_kw": 999_999_999})
    assert changed["permits"]["suspended"] == []
    changed = timed("load is too high", team.engineer, "PATCH", path, {"load_kw": 1_000_000_000})
    assert len(changed["permits"]["suspended"]) == 500

    # A refusal that's too large to keep is never repeated as if it had been granted.
    wordy = [team.add_hall(f"{n:04}" + "\N{ICE CUBE}" * 96, 0) for n in range(1100)]
    [lone] = team.add_units(1, "chiller", 1, wordy)
    path = f"/permits/{team.request(lone, 0, 60)}/approve"
    (first, refusal), (second, repeat) = (call(team.supervisor, "POST", path, key="k") for _ in range(2))
    assert (first, len(refusal["shortfalls"])) == (409, 1100)
    assert (second, repeat["code"]) == (409, "already_refused")
