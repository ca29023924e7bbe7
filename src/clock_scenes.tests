// What happens when a permit's work starts while a change to that permit is still being saved.
import keys
import tasks
import server/scenarios { Reply, set_peer, wait }
import server/test_db
import ./scenes { Site, Team, add_team, permit_body, test_keys, with_server }

with scenarios
with Keys, keys.KeyChecks = test_keys()

// Approves an hour's work that starts at this time.
fn add_approved_at(team: Team, unit_id: Int, start: Moment) -> Int {
  body = permit_body(unit_id, "{start}", "{start + 1h}")
  id = team.technician.post("/permits", body).int_at("id")
  expect team.approve(id).status() == 200
  id
}

test "a chiller that goes offline during a slow change of load isn't counted as running" {
  with_server(() => {
    team = add_team()
    site = team.add_site("A", 900)
    start = Clock.now() + 2s
    id = add_approved_at(team, site.chillers[0], start)

    set_peer("sql", :slow(500ms))
    (change, seen) = tasks.all(
      () => team.set_load(site.hall, 1100),
      () => {
        wait(start - Clock.now())
        team.status(id)
      },
    )

    // The technician was told to go ahead, so the hall has no room for a second chiller's work.
    set_peer("sql", :ok)
    expect seen == "approved" and team.set_load(site.hall, 900).status() == 200
    expect team.approve(team.request(site.chillers[1], 9, 10)).status() == 409
    expect change.int_at("permits.at_risk.0.permit_id") == id
  })
}

// This asks the database directly, so it takes no time.
fn is_latest_permit_approved() -> Bool {
  test_db.rows("select status from permit order by id desc limit 1")[0][0] == "approved"
}

type Withdrawal = own_cancellation | supervisor_cancellation | higher_load | broken_unit

fn Withdrawal.send(self, team: Team, site: Site, permit_id: Int) -> Reply {
  match self {
    :own_cancellation => team.technician.post("/permits/{permit_id}/cancel", "")
    :supervisor_cancellation => team.supervisor.post("/permits/{permit_id}/cancel", "")
    :higher_load => team.set_load(site.hall, 1100)
    :broken_unit => team.engineer.patch("/units/{site.chillers[1]}", `{"is_in_service":false}`)
  }
}

// Each turn has the work start at a later point in the request, and the last is after its end.
test "an approval that stands when its work starts is never withdrawn, and the caller is told" {
  set_time_limit(5m)
  withdrawal = each(Withdrawal.all)
  with_server(() => {
    team = add_team()
    var outcomes = Set<Bool>()
    for turn in 1..=22 {
      site = team.add_site("Hall {turn}", 900)
      start = Clock.now() + 200ms * turn
      id = add_approved_at(team, site.chillers[0], start)

      set_peer("sql", :slow(200ms))
      (reply, has_begun) = tasks.all(
        () => withdrawal.send(team, site, id),
        () => {
          wait(start - Clock.now())
          is_latest_permit_approved()
        },
      )

      set_peer("sql", :ok)
      expect is_latest_permit_approved() == has_begun
      if withdrawal is :higher_load | :broken_unit {
        list = if has_begun { "at_risk" } else { "suspended" }
        expect reply.status() == 200 and reply.int_at("permits.{list}.0.permit_id") == id
      } else if has_begun {
        expect reply.text_at("code") == "not_cancelable"
      } else {
        expect reply.text_at("status") == "canceled"
      }

      outcomes.add(has_begun)
    }

    expect outcomes.size == 2
  })
}
