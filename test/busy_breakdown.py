#!/usr/bin/env python3
"""Records a breakdown that suspends 2,000 permits in 200 halls, while another hall's permits keep coming."""
import threading
from concurrent.futures import ThreadPoolExecutor

from service import Campus, Team, call, permit_body, servers

done = threading.Event()


def keep_requesting(team, unit, pause, is_approved, copy):
    """Each write may be told to try again, and otherwise has to succeed."""
    while True:
        status, reply = call(team.technician, "POST", "/permits", permit_body(unit, 0, 60), copy)
        assert status in (201, 503), (status, reply)
        if status == 201 and is_approved:
            status = team.approve(reply["id"], copy)
            assert status in (200, 503), status
        if done.wait(pause):
            return


with servers(2), ThreadPoolExecutor(3) as pool:
    team = Team()
    campus = Campus(team, 200, 2000)
    annex = team.add_hall("Annex", 900)
    unit, *_ = team.add_units(4, "chiller", 500, [annex]) + team.add_units(4, "pump", 500, [annex])

    rivals = [pool.submit(keep_requesting, team, unit, *how) for how in [(15, False, 0), (1, True, 0), (1, True, 1)]]
    try:
        assert campus.break_chiller(team)["short_halls"] == []
    finally:
        done.set()
    for rival in rivals:
        rival.result()
