import keys
import tasks
import server/scenarios { Reply, set_peer }
import ./scenes {
  add_team, go_to, ids_at, test_keys, time_at, unit_body, with_permit, with_server, with_site,
}

with scenarios
with Keys, keys.KeyChecks = test_keys()

test "a higher load suspends the latest approval, until a supervisor gives it again" {
  with_server(() => {
    team = add_team()
    site = team.add_site("A", 400)
    (later, earlier) =
      (team.request(site.chillers[0], 10, 14), team.request(site.chillers[1], 12, 16))
    expect team.approve(earlier).status() == 200 and team.approve(later).status() == 200

    reply = team.set_load(site.hall, 700)
    expect reply.int_at("hall.load_kw") == 700 and reply.int_at("permits.suspended.size") == 1
    expect reply.int_at("permits.suspended.0.permit_id") == later
    expect team.status(earlier) == "approved" and team.status(later) == "suspended"

    history = team.history(later)
    expect history.text_at("items.1.outcome") == "suspended"
    expect history.int_at("items.1.decided_by") == 4
    expect history.text_at("items.1.shortfalls.0.at") == time_at(12)
    expect history.int_at("items.1.shortfalls.0.shortfall_kw") == 200

    expect team.set_load(site.hall, 400).int_at("permits.suspended.size") == 0
    expect team.status(later) == "suspended"
    expect team.approve(later).status() == 200
  })
}

test "a permit that was refused or suspended takes its place in line from its latest approval" {
  with_server(() => {
    team = add_team()
    site = team.add_site("A", 400)
    retried = team.request(site.chillers[0], 10, 14)
    setback = each("refused", "suspended")
    if setback == "suspended" { expect team.approve(retried).status() == 200 }
    expect team.set_load(site.hall, 1100).status() == 200
    if setback == "refused" { expect team.approve(retried).status() == 409 }
    expect team.status(retried) == setback

    expect team.set_load(site.hall, 400).status() == 200
    in_between = team.add_approved(site.chillers[1], 10, 14)
    expect team.approve(retried).status() == 200

    expect team.set_load(site.hall, 700).status() == 200
    expect team.status(in_between) == "approved" and team.status(retried) == "suspended"
  })
}

test "started work stays started, and is reported as at risk" {
  with_site((team, site) => {
    id = team.add_approved(site.chillers[0], 10, 14)
    go_to(11)
    expect team.start(id).status() == 200

    reply = team.set_load(site.hall, 1100)
    expect reply.int_at("permits.suspended.size") == 0 and team.status(id) == "started"
    expect reply.int_at("permits.at_risk.0.permit_id") == id
    expect reply.int_at("permits.at_risk.0.shortfalls.0.shortfall_kw") == 100
  })
}

test "a unit that breaks, shrinks, changes kind or leaves the hall suspends what relied on it" {
  with_site((team, site) => {
    id = team.add_approved(site.chillers[0], 24 * 9000, 24 * 9001)
    change = each(
      `{"is_in_service":false}`,
      `{"serves":[{"hall_id":1,"capacity_kw":400}]}`,
      `{"kind":"pump"}`,
      `{"serves":[]}`,
    )

    expect team.engineer.patch("/units/{site.chillers[1]}", `{"name":"Big"}`).status() == 200
    expect team.status(id) == "approved"
    expect team.engineer.patch("/units/{site.chillers[1]}", change).status() == 200
    expect team.status(id) == "suspended"
  })
}

test "a unit's permit is checked against a hall that it newly serves" {
  with_server(() => {
    team = add_team()
    (site, _) = (team.add_site("A", 900), team.add_site("B", 1500, pump_kw: 2000))
    id = team.add_approved(site.chillers[0], 10, 12)

    both = `{"serves":[{"hall_id":1,"capacity_kw":500},{"hall_id":2,"capacity_kw":500}]}`
    reply = team.engineer.patch("/units/{site.chillers[0]}", both)
    expect reply.text_at("permits.suspended.0.shortfalls.0.hall_name") == "B"
    expect team.status(id) == "suspended"
  })
}

test "a suspension names its ten worst halls, and a page, a refusal or a risk names all" {
  with_server(() => {
    go_to(9)
    team = add_team()
    loads = [900, 950, 900, 900, 900, 900, 900, 900, 900, 900, 900, 999, 900]
    serves = List.filled_by(loads.size, n => (team.add_hall("Hall {n}", loads[n]), 500))
    chillers = List.filled_by(4, n => team.add_unit("C{n}", "chiller", serves))
    for n in 0..4 { _ = team.add_unit("P{n}", "pump", serves) }
    _ = team.add_started(chillers[1], 9, 10)
    id = team.add_approved(chillers[1], 10, 12)

    change = team.set_in_service(chillers[0], false)
    named = "permits.suspended.0.shortfalls"
    expect ids_at(change, named, ".hall_id") == [1, 2, 3, 4, 5, 6, 7, 8, 9, 12]

    history = team.history(id)
    expect history.json_at("items.1.shortfalls") == change.json_at(named)
    expect change.int_at("permits.at_risk.0.shortfalls.size") == 13
    expect team.page(id).int_at("shortfalls.size") == 13
    expect team.approve(id).int_at("shortfalls.size") == 13
    expect team.history(id).int_at("items.2.shortfalls.size") == 13
  })
}

test "an approval can't slip past a load that rises at the same time" {
  set_time_limit(5m)
  with_site((team, site) => {
    id = team.request(site.chillers[0], 10, 12)
    (approval, change) = simulate(only: [], () => {
      tasks.all(() => team.approve(id).status(), () => team.set_load(site.hall, 1100).status())
    })

    expect change == 200
    expect [(200, "suspended"), (409, "refused")].has((approval, team.status(id)))
  })
}

test "an approval can't slip past a unit that breaks or leaves the hall at the same time" {
  set_time_limit(5m)
  change = each(`{"is_in_service":false}`, `{"serves":[]}`)
  with_site((team, site) => {
    id = team.request(site.chillers[0], 10, 12)
    path = "/units/{site.chillers[1]}"
    (approval, changed) = simulate(only: [], () => {
      tasks.all(() => team.approve(id).status(), () => team.engineer.patch(path, change).status())
    })

    expect changed == 200
    expect [(200, "suspended"), (409, "refused")].has((approval, team.status(id)))
  })
}

test "two changes at once suspend a permit that would have survived either" {
  set_time_limit(5m)
  with_server(() => {
    team = add_team()
    site = team.add_site("A", 400)
    id = team.add_approved(site.chillers[0], 10, 12)
    (raised, broken) = simulate(only: [], () => {
      tasks.all(
        () => team.set_load(site.hall, 900),
        () => team.set_in_service(site.chillers[1], false),
      )
    })

    expect raised.int_at("permits.suspended.size") + broken.int_at("permits.suspended.size") == 1
    expect team.status(id) == "suspended"
  })
}

// A slow database stands in for a large schedule. A change makes some 30 trips to it, so it takes
// about 6 s or 45 s.
test "a change is saved even if its recheck is slow, or approvals keep arriving meanwhile" {
  set_time_limit(5m)
  (path, change) = each(("/halls/1", `{"load_kw":1100}`), ("/units/2", `{"is_in_service":false}`))
  (permit_count, rival_count, delay) = each((10, 60, 200ms), (70, 0, 1500ms))
  with_server(() => {
    team = add_team()
    site = team.add_site("A", 900, pump_kw: 2000)
    for n in 0..permit_count { _ = team.add_approved(site.chillers[0], 10 + n, 11 + n) }
    rivals = List.filled_by(rival_count, n => team.request(site.pumps[0], 100 + n, 101 + n))

    set_peer("sql", :slow(delay))
    (reply, _) = tasks.all(
      () => team.engineer.with_timeout(10m).patch(path, change),
      () => {
        for id in rivals { expect team.approve(id).status() == 200 }
      },
    )

    set_peer("sql", :ok)
    expect reply.status() == 200 and reply.int_at("permits.suspended.size") == permit_count
    expect team.supervisor.get("/permits?status=suspended").int_at("items.size") == permit_count
  })
}

// Each short hall's id, and the kW that it lacks.
fn short_halls(reply: Reply) -> List<(Int, Int)> {
  List.filled_by(reply.int_at("short_halls.size"), i => {
    (reply.int_at("short_halls.{i}.hall_id"), reply.int_at("short_halls.{i}.shortfall_kw"))
  })
}

test "a change says which halls are short even with no permit counted" {
  with_site((team, site) => {
    expect team.set_load(site.hall, 2500).json_at("short_halls")
      == `[{"hall_id":1,"hall_name":"A","shortfall_kw":1000}]`
    expect team.engineer.get("/halls/{site.hall}").int_at("load_kw") == 2500
    expect short_halls(team.set_load(site.hall, 1500)) == [(site.hall, 0)]
    for load in [1499, 900] { expect short_halls(team.set_load(site.hall, load)) == [] }

    (c1, c2) = (site.chillers[0], site.chillers[1])
    expect short_halls(team.set_in_service(c1, false)) == []
    expect short_halls(team.set_in_service(c2, false)) == [(site.hall, 400)]
    for unit in [c1, c2] { expect short_halls(team.set_in_service(unit, true)) == [] }

    a = team.add_approved(site.chillers[0], 8, 10)
    reply = team.set_load(site.hall, 1200)
    expect reply.int_at("permits.suspended.0.permit_id") == a and short_halls(reply) == []
  })
}

test "a change lists once each short hall that its unit served or serves, and no other" {
  with_server(() => {
    team = add_team()
    halls = List.filled_by(4, n => team.add_hall("Hall {n}", 100 + n))
    unit = team.add_unit("C", "chiller", [(halls[3], 500), (halls[2], 500)])
    moved = unit_body("C", "chiller", [(halls[2], 500), (halls[0], 500)])
    expect short_halls(team.engineer.patch("/units/{unit}", moved))
      == [(1, 100), (3, 102), (4, 103)]
    expect short_halls(team.engineer.patch("/halls/2", `{"name":"Annex"}`)) == [(2, 101)]
  })
}

test "a change that's refused leaves its unit and the permits as they were" {
  with_permit((team, site, a) => {
    path = "/units/{site.chillers[1]}"
    before = team.engineer.get(path).body
    no_such_hall = `{"is_in_service":false,"serves":[{"hall_id":99,"capacity_kw":500}]}`
    taken_name = `{"is_in_service":false,"name":"A C1"}`
    for (change, status) in [(no_such_hall, 400), (taken_name, 409)] {
      reply = team.engineer.patch(path, change)
      expect reply.status() == status
      if status == 400 { expect reply.text_at("field") == "serves" }
      expect team.engineer.get(path).body == before and team.outcomes(a) == ["approved"]
    }

    expect team.approve(team.request(site.pumps[0], 8, 10)).status() == 200
  })
}
