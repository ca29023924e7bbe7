#!/usr/bin/env python3
"""Records a breakdown that suspends 3,000 permits in 500 halls."""
from service import Campus, Team, ok, servers

with servers(1):
    team = Team()
    campus = Campus(team, 500, 3000)
    assert campus.break_chiller(team)["short_halls"] == []

    for permit in campus.permits:
        decisions = ok(team.supervisor, "GET", f"/permits/{permit}/decisions")["items"]
        assert [decision["outcome"] for decision in decisions] == ["approved", "suspended"]

    page = ok(team.technician, "GET", f"/permits/{campus.permits[0]}")
    assert [short["shortfall_kw"] for short in page["shortfalls"]] == [400] * 500
