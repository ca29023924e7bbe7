// A change to a load or a unit is saved whatever else is being sent. A slow database stands in for
// a large schedule, so that the recheck takes about half a minute.
import keys
import tasks
import server/scenarios { Reply, set_peer, wait }
import server/test_db
import ./scenes { Site, Team, add_team, permit_body, test_keys, time_at, unit_body, with_server }

with scenarios
with Keys, keys.KeyChecks = test_keys()

const permit_count = 15

// The first site has just enough cooling for its permits, and shares nothing with the second.
fn with_schedule(scene: fn(Team, Site, Site)) {
  with_server(() => {
    team = add_team()
    (site, annex) = (team.add_site("A", 900), team.add_site("Annex", 900))
    for n in 0..permit_count { _ = team.add_approved(site.chillers[0], 9 + n, 10 + n) }
    scene(team, site, annex)
  })
}

// This asks the database directly, so it takes no time.
fn is_any_suspended() -> Bool {
  not test_db.rows("select id from permit where status = 'suspended'").is_empty()
}

// Acts again and again, until the change is saved or has had five minutes.
fn keep_on(pause: Duration, act: fn(Int)) {
  end = Clock.now() + 5m
  var turn = 0
  while Clock.now() < end and not is_any_suspended() {
    act(turn)
    wait(pause)
    turn += 1
  }
}

fn break_chiller(team: Team, site: Site) -> Reply {
  team.engineer.with_timeout(10m).patch("/units/{site.chillers[1]}", `{"is_in_service":false}`)
}

fn ask_for(team: Team, unit_id: Int) -> Reply {
  body = permit_body(unit_id, time_at(9), time_at(10))
  team.technician.with_timeout(10m).post("/permits", body)
}

test "a breakdown is recorded though another hall's permits are requested every 15 s" {
  set_time_limit(5m)
  with_schedule((team, site, annex) => {
    set_peer("sql", :slow(500ms))
    (reply, _) = tasks.all(
      () => break_chiller(team, site),
      () => keep_on(15s, _ => {
        expect [201, 503].has(ask_for(team, annex.chillers[0]).status())
      }),
    )

    set_peer("sql", :ok)
    expect reply.status() == 200 and reply.int_at("permits.suspended.size") == permit_count
    expect team.engineer.get("/units/{site.chillers[1]}").json_at("is_in_service") == "false"
    expect team.start(1).text_at("code") == "not_startable"
  })
}
