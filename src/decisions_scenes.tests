import keys
import tasks
import server/db
import server/scenarios
import server/test_db
import ./scenes {
  add_account, add_team, clock_at, expect_refusal, go_to, ids_at, test_keys, time_at, with_permit,
  with_server, with_site,
}

with scenarios
with Keys, keys.KeyChecks = test_keys()

test "a refusal names the hall, the time and the shortfall" {
  with_server(() => {
    team = add_team()
    site = team.add_site("Hall A", 900)
    first = team.add_approved(site.chillers[0], 12, 16)
    second = team.request(site.chillers[1], 10, 14)

    reply = team.approve(second)
    expect reply.status() == 409 and reply.text_at("code") == "not_enough_cooling"
    expect reply.text_at("shortfalls.0.hall_name") == "Hall A"
    expect reply.text_at("shortfalls.0.at") == time_at(12)
    expect reply.int_at("shortfalls.0.shortfall_kw") == 400
    expect reply.text_at("error").starts_with("Hall A would be 400 kW short at {time_at(12)}")
    expect team.status(first) == "approved" and team.status(second) == "refused"
  })
}

test "only approved permits that overlap are counted" {
  with_site((team, site) => {
    _ = team.add_approved(site.chillers[0], 10, 12)
    _ = team.add_approved(site.chillers[0], 14, 16)
    _ = team.request(site.chillers[1], 12, 14)
    expect team.approve(team.request(site.chillers[2], 11, 14)).status() == 409
    expect team.approve(team.request(site.chillers[2], 12, 15)).status() == 409
    expect team.approve(team.request(site.chillers[3], 12, 14)).status() == 200
  })
}

test "a shared unit's permit is refused for whichever of its halls would be short" {
  with_server(() => {
    team = add_team()
    (a, b) = (team.add_site("A", 900), team.add_site("B", 1200))
    shared = team.add_unit("Shared", "chiller", [(a.hall, 100), (b.hall, 300)])
    _ = team.add_approved(b.chillers[0], 11, 12)

    reply = team.approve(team.request(shared, 10, 12))
    expect reply.int_at("shortfalls.size") == 1 and reply.int_at("shortfalls.0.hall_id") == b.hall
    expect reply.int_at("shortfalls.0.shortfall_kw") == 200
  })
}

test "a refused permit can be approved once there's room" {
  with_site((team, site) => {
    id = team.request(site.pumps[0], 10, 12)

    expect team.set_in_service(site.pumps[1], false).status() == 200
    expect team.approve(id).int_at("shortfalls.0.shortfall_kw") == 400
    expect team.set_in_service(site.pumps[1], true).status() == 200
    expect team.approve(id).text_at("status") == "approved"
  })
}

test "a permit can be approved once, until its window is over" {
  with_site((team, site) => {
    (over, begun) = (team.request(site.pumps[0], 10, 11), team.request(site.pumps[0], 10, 12))
    go_to(11)
    expect team.approve(over).text_at("code") == "not_awaiting_approval"
    expect team.approve(begun).status() == 200
    expect team.approve(begun).text_at("code") == "not_awaiting_approval"
    expect team.approve(99).status() == 404
  })
}

test "when there's room for one of three approvals at once, exactly one is given" {
  set_time_limit(5m)
  with_site((team, site) => {
    ids = site.chillers[..3].map(unit => team.request(unit, 10, 12))
    statuses = simulate(only: [], () => tasks.map_index(3, i => team.approve(ids[i]).status()))
    expect statuses.sorted() == [200, 409, 409]
    expect team.supervisor.get("/permits?status=approved").int_at("items.size") == 1
  })
}

test "a permit that's canceled as it's approved ends up canceled" {
  set_time_limit(5m)
  with_site((team, site) => {
    id = team.request(site.chillers[0], 10, 12)
    (approval, cancellation) = simulate(only: [], () => {
      tasks.all(() => team.approve(id).status(), () => team.cancel(id).status())
    })

    decisions = team.history(id).int_at("items.size")
    expect cancellation == 200 and team.status(id) == "canceled"
    expect [(200, 2), (409, 1)].has((approval, decisions))
  })
}

test "each decision is kept, with who made it and the numbers as they were" {
  with_server(() => {
    team = add_team()
    site = team.add_site("A", 1100)
    id = team.request(site.chillers[0], 10, 12)
    refusal = team.approve(id)
    expect team.set_load(site.hall, 900).status() == 200
    expect team.approve(id).status() == 200

    history = team.history(id)
    expect history.int_at("items.size") == 2
    expect history.text_at("items.0.outcome") == "refused"
    expect history.json_at("items.0.shortfalls") == refusal.json_at("shortfalls")
    expect history.text_at("items.1.outcome") == "approved"
    expect history.int_at("items.1.decided_by") == 3
    expect history.json_at("items.1.shortfalls") == "[]"
    expect team.technician.get("/permits/99/decisions").status() == 404
  })
}

test "the database refuses to rewrite a decision, or to change a status without one" {
  with_server(() => {
    team = add_team()
    expect team.approve(team.request(team.add_site("A", 1100).chillers[0], 10, 12)).status() == 409

    with db.Pool = db.new_pool(), db.Db = test_db.of_scene() {
      expect db.execute("update permit set status = 'approved'") fails _
      expect db.execute("update decision set decided_by = 1") fails _
      expect db.execute("update shortfall set hall_name = 'B'") fails _
      expect db.execute("delete from shortfall") fails _
      expect db.execute("update permit set work = 'Paint it'") == 1
    }
  })
}

test "a canceled permit makes room for another, and can't come back" {
  with_site((team, site) => {
    first = team.add_approved(site.chillers[0], 10, 12)

    expect team.finish(first).text_at("code") == "not_under_way"
    expect team.cancel(first).text_at("status") == "canceled"
    expect team.cancel(first).status() == 409
    expect team.approve(first).text_at("code") == "not_awaiting_approval"
    expect team.approve(team.request(site.chillers[1], 10, 12)).status() == 200
  })
}

test "work that's under way holds its unit until it's finished" {
  with_site((team, site) => {
    first = team.add_approved(site.chillers[0], 10, 16)
    second = team.request(site.chillers[1], 12, 14)
    go_to(11)
    expect team.start(first).status() == 200

    expect team.supervisor.post("/permits/{first}/cancel", "").text_at("code") == "not_cancelable"
    expect team.approve(second).status() == 409
    expect team.finish(first).text_at("status") == "finished"
    expect team.approve(second).status() == 200
  })
}

test "a finished permit can't come back, though its window is still open" {
  with_site((team, site) => {
    go_to(9)
    id = team.add_started(site.chillers[0], 9, 16)
    expect team.finish(id).status() == 200

    expect team.approve(id).text_at("code") == "not_awaiting_approval"
    expect team.cancel(id).text_at("code") == "not_cancelable"
    expect team.finish(id).text_at("code") == "not_under_way"
    expect team.start(id).text_at("code") == "not_startable"
    expect team.status(id) == "finished"
  })
}

test "a permit is closed by its own technician or by a supervisor" {
  with_site((team, site) => {
    go_to(9)
    (begun, pending) = (team.add_started(site.pumps[0], 9, 12), team.request(site.pumps[0], 14, 16))

    for outsider in [add_account("Tess", "technician"), team.engineer] {
      expect outsider.post("/permits/{begun}/finish", "").status() == 403
      expect outsider.post("/permits/{pending}/cancel", "").status() == 403
    }

    expect team.supervisor.post("/permits/{begun}/finish", "").status() == 200
    expect team.supervisor.post("/permits/{pending}/cancel", "").status() == 200
  })
}

test "a refusal names overdue work, and none if no work is in the way" {
  with_permit((team, site, a) => {
    go_to(8)
    expect team.start(a).status() == 200
    go_to(10, 1)
    hour = 24 * 335
    later = team.request(site.chillers[1], hour, hour + 2)
    refusal = team.approve(later)
    expect_refusal(refusal, 400, clock_at(hour))
    expect ids_at(refusal, "other_permit_ids") == [a]

    expect team.finish(a).status() == 200
    expect team.set_in_service(site.chillers[2], false).status() == 200
    again = team.approve(later)
    expect_refusal(again, 400, clock_at(hour))
    expect ids_at(again, "other_permit_ids") == []
  })
}

test "a refused start names the other work of either kind at the time that it's short" {
  with_permit((team, site, a) => {
    (b, d) = (team.add_approved(site.chillers[1], 7, 8), team.add_approved(site.pumps[0], 7, 9))
    _ = team.add_approved(site.pumps[1], 9, 10)
    go_to(7, 40)
    refusal = team.start(a)
    expect_refusal(refusal, 400, clock_at(7, 40))
    expect ids_at(refusal, "other_permit_ids") == [b, d]
  })
}

test "a refusal names each permit once, in order, for each short hall at its own time" {
  with_server(() => {
    team = add_team()
    (a, b) = (team.add_site("A", 900), team.add_site("B", 900, pump_kw: 2000))
    roomy = team.add_site("C", 0)
    everywhere = [(a.hall, 1), (b.hall, 1), (roomy.hall, 1)]
    (wanted, pump) =
      (team.add_unit("X", "chiller", everywhere), team.add_unit("Y", "pump", everywhere))
    approved_last = team.request(b.chillers[0], 14, 15)
    in_both = team.add_approved(pump, 10, 20)
    in_first = team.add_approved(a.chillers[0], 12, 13)
    same_unit = team.add_approved(wanted, 10, 11)
    _ = team.add_approved(b.pumps[0], 12, 13)
    _ = team.add_approved(roomy.chillers[0], 10, 20)
    expect team.approve(approved_last).status() == 200
    for site in [a, b] {
      expect team.set_load(site.hall, 1000).int_at("permits.suspended.size") == 0
    }

    refusal = team.approve(team.request(wanted, 10, 20))
    expect refusal.int_at("shortfalls.size") == 2
    expect ids_at(refusal, "other_permit_ids") == [approved_last, in_both, in_first]
    expect team.status(same_unit) == "approved"
  })
}

test "a unit that two crews have offline is in the way until both have handed it back" {
  with_permit((team, site, a) => {
    b = team.add_approved(site.chillers[0], 8, 12)
    go_to(8)
    for id in [a, b] { expect team.start(id).status() == 200 }

    d = team.request(site.chillers[1], 9, 10)
    still_working: List<(List<Int>, Int)> = [([a, b], b), ([a], a)]
    for (in_the_way, next_to_finish) in still_working {
      refusal = team.approve(d)
      expect_refusal(refusal, 400, clock_at(9))
      expect ids_at(refusal, "other_permit_ids") == in_the_way
      expect team.finish(next_to_finish).status() == 200
    }

    expect team.approve(d).status() == 200
  })
}
