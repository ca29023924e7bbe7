import keys
import server/scenarios
import ./scenes {
  add_team, go_to, ids_at, permit_body, test_keys, time_at, with_permit, with_server, with_site,
}

with scenarios
with Keys, keys.KeyChecks = test_keys()

test "a request is pending, and can be found by its status, unit or technician" {
  with_site((team, site) => {
    id = team.request(site.chillers[0], 10, 12)
    _ = team.request(site.pumps[0], 10, 12)

    expect team.status(id) == "pending"
    expect team.supervisor.get("/permits/{id}").text_at("starts_at") == "2027-03-01T10:00:00.000Z"
    expect team.supervisor.get("/permits?status=pending&requested_by=2").int_at("items.size") == 2
    expect team.supervisor.get("/permits?unit_id={site.pumps[0]}").int_at("items.size") == 1
    expect team.supervisor.get("/permits?status=approved").int_at("items.size") == 0
    expect team.supervisor.get("/permits?requested_by=3").int_at("items.size") == 0
  })
}

test "a request needs a unit that exists, and a window that isn't empty or over" {
  with_server(() => {
    go_to(9)
    team = add_team()
    unit = team.add_unit("P-1", "pump", [])
    for (body, field) in [
      (permit_body(99, time_at(10), time_at(12)), "unit_id"),
      (permit_body(unit, time_at(12), time_at(12)), "ends_at"),
      (permit_body(unit, time_at(12), time_at(10)), "ends_at"),
      (permit_body(unit, time_at(7), time_at(9)), "ends_at"),
      (permit_body(unit, "2027-03-01T10:00:00", time_at(12)), "starts_at"),
    ] {
      reply = team.technician.post("/permits", body)
      expect reply.status() == 400 and reply.text_at("field") == field
    }
  })
}

test "a window may be in any time zone, and in any year that can be written" {
  with_server(() => {
    team = add_team()
    unit = team.add_unit("P-1", "pump", [])

    zoned =
      team.technician.post("/permits", permit_body(unit, "2027-03-01T12:00:00+02:00", time_at(11)))
    expect zoned.text_at("starts_at") == time_at(10)

    (first, last) = ("0000-01-01T00:00:00.000Z", "9999-12-31T23:59:59.999Z")
    longest = team.technician.post("/permits", permit_body(unit, first, last))
    expect longest.text_at("starts_at") == first and longest.text_at("ends_at") == last

    beyond = permit_body(unit, time_at(10), "9999-12-31T23:59:59-23:00")
    expect team.technician.post("/permits", beyond).status() == 400
  })
}

test "a permit shows what would refuse it, and later whether its work is at risk" {
  with_server(() => {
    team = add_team()
    site = team.add_site("A", 1100)
    id = team.request(site.chillers[0], 10, 12)
    path = "/permits/{id}"
    expect team.technician.get(path).int_at("shortfalls.0.shortfall_kw") == 100
    expect team.status(id) == "pending"

    expect team.set_load(site.hall, 900).status() == 200 and team.approve(id).status() == 200
    go_to(11)
    expect team.start(id).status() == 200
    expect team.technician.get(path).json_at("shortfalls") == "[]"
    expect team.set_load(site.hall, 1200).status() == 200
    expect team.technician.get(path).int_at("shortfalls.0.shortfall_kw") == 200

    go_to(13)
    expect team.technician.get(path).int_at("shortfalls.0.shortfall_kw") == 200
    expect team.finish(id).status() == 200
    expect team.technician.get(path).json_at("shortfalls") == "[]"
  })
}

test "work under way doesn't show a shortfall that has passed" {
  with_server(() => {
    go_to(9)
    team = add_team()
    site = team.add_site("A", 400)
    path = "/permits/{team.add_started(site.chillers[0], 9, 16)}"
    other = team.add_started(site.chillers[1], 9, 11)
    expect team.set_load(site.hall, 700).status() == 200
    expect team.technician.get(path).int_at("shortfalls.0.shortfall_kw") == 200

    go_to(11)
    expect team.technician.get(path).int_at("shortfalls.0.shortfall_kw") == 200
    expect team.finish(other).status() == 200
    expect team.technician.get(path).json_at("shortfalls") == "[]"
  })
}

test "a filtered list has a hundred permits to a page" {
  with_permit((team, site, _) => {
    ids = List.filled_by(101, _ => team.request(site.chillers[1], 8, 10))
    path = "/permits?unit_id={site.chillers[1]}"
    first = team.technician.get(path)
    expect ids_at(first, "items", ".id") == ids[..100]

    last = team.technician.get("{path}&after={first.text_at("next")}")
    expect ids_at(last, "items", ".id") == ids[100..] and not last.body.contains(`"next"`)
  })
}

test "a request's work has 1 to 2,000 characters, however many bytes they take" {
  with_permit((team, site, _) => {
    for (size, status) in [(2000, 201), (2001, 400), (0, 400)] {
      body = permit_body(site.chillers[1], time_at(8), time_at(10), work: "é".repeat(size))
      expect team.technician.post("/permits", body).status() == status
    }
  })
}
