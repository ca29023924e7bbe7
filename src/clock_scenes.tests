// What happens when work is started while a change is still being saved, or as its window ends.
import keys
import tasks
import server/scenarios { Reply, set_peer, wait }
import server/test_db
import ./scenes { Site, Team, add_team, go_to, test_keys, with_server, with_site }

with scenarios
with Keys, keys.KeyChecks = test_keys()

test "a chiller that goes offline during a slow change of load isn't counted as running" {
  with_site((team, site) => {
    go_to(9)
    id = team.add_approved(site.chillers[0], 9, 10)

    set_peer("sql", :slow(500ms))
    (start, change) = tasks.all(
      () => team.start(id),
      () => {
        wait(2s)
        team.set_load(site.hall, 1100)
      },
    )

    // The technician was told to go ahead, so the hall has no room for a second chiller's work.
    set_peer("sql", :ok)
    expect start.status() == 200 and team.set_load(site.hall, 900).status() == 200
    expect team.approve(team.request(site.chillers[1], 9, 10)).status() == 409
    expect change.int_at("permits.at_risk.0.permit_id") == id
  })
}

type Withdrawal = own_cancellation | supervisor_cancellation | higher_load | broken_unit

fn Withdrawal.send(self, team: Team, site: Site, permit_id: Int) -> Reply {
  match self {
    :own_cancellation => team.cancel(permit_id)
    :supervisor_cancellation => team.supervisor.post("/permits/{permit_id}/cancel", "")
    :higher_load => team.set_load(site.hall, 1100)
    :broken_unit => team.set_in_service(site.chillers[1], false)
  }
}

// Each turn sends the start later, from well before the other request to well after it.
test "work that's started is never withdrawn, and both callers are told which came first" {
  set_time_limit(5m)
  withdrawal = each(Withdrawal.all)
  with_server(() => {
    go_to(9)
    team = add_team()
    var outcomes = Set<Bool>()
    for turn in 1..=22 {
      site = team.add_site("Hall {turn}", 900)
      id = team.add_approved(site.chillers[0], 9, 10)

      set_peer("sql", :slow(200ms))
      (reply, start) = tasks.all(
        () => {
          wait(2500ms)
          withdrawal.send(team, site, id)
        },
        () => {
          wait(250ms * turn)
          team.start(id)
        },
      )

      set_peer("sql", :ok)
      has_begun = start.status() == 200
      expect has_begun or start.text_at("code") == "not_startable"
      expect (team.status(id) == "started") == has_begun
      if withdrawal is :higher_load | :broken_unit {
        list = if has_begun { "at_risk" } else { "suspended" }
        expect reply.status() == 200 and reply.int_at("permits.{list}.0.permit_id") == id
      } else if has_begun {
        expect reply.text_at("code") == "not_cancelable"
      } else {
        expect reply.text_at("status") == "canceled"
      }

      outcomes.add(has_begun)
    }

    expect outcomes.size == 2
  })
}

// Each turn has the window end at a later point in the request, and the last is after its end. The
// hall has room for one chiller's work, and another's window opens just then.
test "a slow start never lands after its window, or beside the start that follows it" {
  set_time_limit(5m)
  with_server(() => {
    team = add_team()
    var outcomes = Set<Bool>()
    for turn in 1..=18 {
      site = team.add_site("Hall {turn}", 900)
      end = Clock.now() + 200ms * turn
      next = team.add_approved_between(site.chillers[1], end, end + 1h)
      id = team.add_approved_between(site.chillers[0], end - 1h, end)

      set_peer("sql", :slow(200ms))
      (start, (has_begun, next_start)) = tasks.all(
        () => team.start(id),
        () => {
          wait(end - Clock.now())

          // This asks the database directly, so it takes no time.
          status = test_db.rows("select status from permit order by id desc limit 1")[0][0]
          (status == "started", team.start(next))
        },
      )

      set_peer("sql", :ok)
      if has_begun {
        expect start.status() == 200 and next_start.text_at("code") == "not_enough_cooling"
      } else {
        expect start.text_at("code") == "not_startable" and next_start.status() == 200
      }

      outcomes.add(has_begun)
    }

    expect outcomes.size == 2
  })
}
