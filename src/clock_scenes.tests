// What happens when a permit's work starts while a change to that permit is still being saved.
import keys
import tasks
import server/scenarios { set_peer, wait }
import ./scenes { Team, add_team, permit_body, test_keys, with_server }

with scenarios
with Keys, keys.KeyChecks = test_keys()

// Approves an hour's work that starts at this time.
fn add_approved_at(team: Team, unit_id: Int, start: Moment) -> Int {
  body = permit_body(unit_id, "{start}", "{start + 1h}")
  id = team.technician.post("/permits", body).int_at("id")
  expect team.approve(id).status() == 200
  id
}

test "a chiller that goes offline during a slow change of load isn't counted as running" {
  with_server(() => {
    team = add_team()
    site = team.add_site("A", 900)
    start = Clock.now() + 2s
    id = add_approved_at(team, site.chillers[0], start)

    set_peer("sql", :slow(500ms))
    (change, seen) = tasks.all(
      () => team.set_load(site.hall, 1100),
      () => {
        wait(start - Clock.now())
        team.status(id)
      },
    )

    // The technician was told to go ahead, so the hall has no room for a second chiller's work.
    set_peer("sql", :ok)
    expect seen == "approved" and team.set_load(site.hall, 900).status() == 200
    expect team.approve(team.request(site.chillers[1], 9, 10)).status() == 409
    expect change.int_at("permits.at_risk.0.permit_id") == id
  })
}
