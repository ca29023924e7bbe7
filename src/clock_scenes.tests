// What happens when work is started while a change to its permit is still being saved.
import keys
import tasks
import server/scenarios { Reply, set_peer, wait }
import ./scenes { Site, Team, add_team, test_keys, with_server }

with scenarios
with Keys, keys.KeyChecks = test_keys()

test "a chiller that goes offline during a slow change of load isn't counted as running" {
  with_server(() => {
    team = add_team()
    site = team.add_site("A", 900)
    id = team.add_approved(site.chillers[0], 9, 10)

    set_peer("sql", :slow(500ms))
    (start, change) = tasks.all(
      () => team.start(id),
      () => {
        wait(2s)
        team.set_load(site.hall, 1100)
      },
    )

    // The technician was told to go ahead, so the hall has no room for a second chiller's work.
    set_peer("sql", :ok)
    expect start.status() == 200 and team.set_load(site.hall, 900).status() == 200
    expect team.approve(team.request(site.chillers[1], 9, 10)).status() == 409
    expect change.int_at("permits.at_risk.0.permit_id") == id
  })
}

type Withdrawal = own_cancellation | supervisor_cancellation | higher_load | broken_unit

fn Withdrawal.send(self, team: Team, site: Site, permit_id: Int) -> Reply {
  match self {
    :own_cancellation => team.cancel(permit_id)
    :supervisor_cancellation => team.supervisor.post("/permits/{permit_id}/cancel", "")
    :higher_load => team.set_load(site.hall, 1100)
    :broken_unit => team.engineer.patch("/units/{site.chillers[1]}", `{"is_in_service":false}`)
  }
}

// Each turn sends the start later, from well before the other request to well after it.
test "work that's started is never withdrawn, and both callers are told which came first" {
  set_time_limit(5m)
  withdrawal = each(Withdrawal.all)
  with_server(() => {
    team = add_team()
    var outcomes = Set<Bool>()
    for turn in 1..=22 {
      site = team.add_site("Hall {turn}", 900)
      id = team.add_approved(site.chillers[0], 9, 10)

      set_peer("sql", :slow(200ms))
      (reply, start) = tasks.all(
        () => {
          wait(2500ms)
          withdrawal.send(team, site, id)
        },
        () => {
          wait(250ms * turn)
          team.start(id)
        },
      )

      set_peer("sql", :ok)
      has_begun = start.status() == 200
      expect has_begun or start.text_at("code") == "not_startable"
      expect (team.status(id) == "started") == has_begun
      if withdrawal is :higher_load | :broken_unit {
        list = if has_begun { "at_risk" } else { "suspended" }
        expect reply.status() == 200 and reply.int_at("permits.{list}.0.permit_id") == id
      } else if has_begun {
        expect reply.text_at("code") == "not_cancelable"
      } else {
        expect reply.text_at("status") == "canceled"
      }

      outcomes.add(has_begun)
    }

    expect outcomes.size == 2
  })
}
