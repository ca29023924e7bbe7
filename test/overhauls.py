#!/usr/bin/env python3
"""Records a breakdown while the schedule is so large that checking it again takes seconds."""
import time

from service import Team, ok, servers

with servers(1):
    team = Team()

    # The halls share every unit, and have room for seven chillers to be offline.
    halls = [team.add_hall(f"Hall {n}", 1000) for n in range(100)]
    team.add_units(2, "pump", 5000, halls)
    chillers = team.add_units(14, "chiller", 200, halls)
    for n in range(2000):
        assert team.approve(team.request(chillers[n % 7], n * 240, n * 240 + 120)) == 200

    # An overhaul overlaps all of those, in every hall.
    overhauls = [team.request(unit, 0, 2000 * 240) for unit in chillers[7:13]]
    assert [team.approve(permit) for permit in overhauls] == [200] * 6

    start = time.monotonic()
    changed = ok(team.engineer, "PATCH", f"/units/{chillers[13]}", {"is_in_service": False})
    print(f"chiller breaks: {time.monotonic() - start:.2f} s")
    assert [found["permit_id"] for found in changed["permits"]["suspended"]] == overhauls[-1:]
