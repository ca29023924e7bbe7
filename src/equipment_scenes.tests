import keys
import server/scenarios
import ./scenes { add_team, test_keys, with_server }

with scenarios
with Keys, keys.KeyChecks = test_keys()

test "an engineer records a hall and changes its load" {
  with_server(() => {
    team = add_team()
    id = team.add_hall("A", 400)
    expect team.set_load(id, 450).status() == 200
    expect team.technician.get("/halls/{id}").body == `{"id":1,"name":"A","load_kw":450}`
    expect team.supervisor.get("/halls").int_at("items.size") == 1
    expect team.set_load(99, 450).status() == 404
  })
}

test "a hall needs a name of its own and a load that's possible" {
  with_server(() => {
    team = add_team()
    id = team.add_hall("A", 400)
    expect team.engineer.post("/halls", `{"name":"A","load_kw":1}`).status() == 409
    expect team.engineer.post("/halls", `{"name":"","load_kw":1}`).status() == 400
    expect team.engineer.post("/halls", `{"name":"B"}`).status() == 400
    expect team.set_load(id, -1).status() == 400
    expect team.set_load(id, 1_000_000_001).status() == 400
  })
}
