import json
import keys
import server/scenarios
import ./scenes { add_team, test_keys, unit_body, with_server }

with scenarios
with Keys, keys.KeyChecks = test_keys()

test "an engineer records a hall and changes its load" {
  with_server(() => {
    team = add_team()
    id = team.add_hall("A", 400)
    expect team.set_load(id, 450).status() == 200
    expect team.technician.get("/halls/{id}").body == `{"id":1,"name":"A","load_kw":450}`
    expect team.supervisor.get("/halls").int_at("items.size") == 1
    expect team.set_load(99, 450).status() == 404
  })
}

test "a hall needs a name of its own and a load that's possible" {
  with_server(() => {
    team = add_team()
    id = team.add_hall("A", 400)
    expect team.engineer.post("/halls", `{"name":"A","load_kw":1}`).status() == 409
    expect team.engineer.post("/halls", `{"name":"","load_kw":1}`).status() == 400
    expect team.engineer.post("/halls", `{"name":"B"}`).status() == 400
    expect team.set_load(id, -1).status() == 400
    expect team.set_load(id, 1_000_000_001).status() == 400
  })
}

test "a hall's name has up to 100 characters, however many bytes they take" {
  with_server(() => {
    team = add_team()
    for (size, status) in [(100, 201), (101, 400)] {
      body = json.object().put("name", "é".repeat(size)).put("load_kw", 900).finish()
      expect team.engineer.post("/halls", body).status() == status
    }
  })
}

test "a unit has a capacity for each hall that it serves" {
  with_server(() => {
    team = add_team()
    (a, b) = (team.add_hall("A", 400), team.add_hall("B", 400))
    shared = team.add_unit("CH-1", "chiller", [(b, 200), (a, 300)])
    _ = team.add_unit("P-1", "pump", [(a, 900)])

    expect team.technician.get("/units/{shared}").json_at("serves")
      == `[{"hall_id":1,"capacity_kw":300},{"hall_id":2,"capacity_kw":200}]`
    expect team.technician.get("/units").int_at("items.size") == 2
    expect team.technician.get("/units?hall_id={b}").int_at("items.size") == 1
  })
}

test "a change to a unit keeps the fields that it leaves out" {
  with_server(() => {
    team = add_team()
    (a, _) = (team.add_hall("A", 400), team.add_hall("B", 400))
    path = "/units/{team.add_unit("CH-1", "chiller", [(a, 300)])}"

    expect team.engineer.patch(path, `{"is_in_service":false}`).status() == 200
    expect team.engineer.get(path).int_at("serves.0.capacity_kw") == 300
    expect team.engineer.patch(path, `{"serves":[{"hall_id":2,"capacity_kw":50}]}`).status() == 200
    expect team.engineer.get(path).json_at("serves") == `[{"hall_id":2,"capacity_kw":50}]`
    expect team.engineer.get(path).json_at("is_in_service") == "false"
  })
}

test "a unit serves halls that exist, once each, with some capacity" {
  with_server(() => {
    team = add_team()
    a = team.add_hall("A", 400)
    expect team.engineer.post("/units", unit_body("P", "pump", [(99, 1)])).status() == 400
    expect team.engineer.post("/units", unit_body("P", "pump", [(a, 1), (a, 2)])).status() == 400
    expect team.engineer.post("/units", unit_body("P", "pump", [(a, 0)])).status() == 400
    expect team.engineer.post("/units", unit_body("P", "fan", [(a, 1)])).status() == 400
    expect team.engineer.get("/units").int_at("items.size") == 0
  })
}
