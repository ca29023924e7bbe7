// A change to a load or a unit is saved whatever else is being sent. A slow database stands in for
// a large schedule, so that a change takes half a minute or more.
import json
import keys
import tasks
import server/scenarios { Reply, set_peer, wait }
import server/test_db
import ./scenes {
  Site, Team, add_team, admin, clock_at, end_body, expect_conflict, go_to, test_keys, time_at,
  unit_body, with_server,
}

with scenarios
with Keys, keys.KeyChecks = test_keys()

const permit_count = 15

// The first site has just enough cooling for its permits, and shares nothing with the second.
fn with_schedule(scene: fn(Team, Site, Site)) {
  with_server(() => {
    go_to(9)
    team = add_team()
    (site, annex) = (team.add_site("A", 900), team.add_site("Annex", 900))
    for n in 0..permit_count { _ = team.add_approved(site.chillers[0], 9 + n, 10 + n) }
    scene(Team { ..team, engineer: team.engineer.with_timeout(1h) }, site, annex)
  })
}

// This asks the database directly, so it takes no time.
fn is_any_suspended() -> Bool {
  not test_db.rows("select id from permit where status = 'suspended'").is_empty()
}

// Acts again and again, until the change is saved or has had five minutes.
fn keep_on(pause: Duration, act: fn(Int)) {
  end = Clock.now() + 5m
  var turn = 0
  while Clock.now() < end and not is_any_suspended() {
    act(turn)
    wait(pause)
    turn += 1
  }
}

test "a breakdown is recorded though another hall's permits are requested every 15 s" {
  set_time_limit(5m)
  with_schedule((team, site, annex) => {
    set_peer("sql", :slow(1s))
    began = Clock.now()
    (reply, _) = tasks.all(
      () => team.set_in_service(site.chillers[1], false),
      () => keep_on(15s, _ => {
        asked = team.ask_for(annex.chillers[0], clock_at(9), clock_at(10))
        expect [201, 503].has(asked.status())
      }),
    )

    // There isn't time for a second try.
    set_peer("sql", :ok)
    expect Clock.now() - began < 70s
    expect reply.status() == 200 and reply.int_at("permits.suspended.size") == permit_count
    expect team.engineer.get("/units/{site.chillers[1]}").json_at("is_in_service") == "false"
    expect team.start(1).text_at("code") == "not_startable"
  })
}

// Each kind of write that the service takes.
type Errand = request | approval | cancellation | work | hall | unit | account | other_change

// Any write but a change may be told to try again. Returns whether it was done.
fn is_done(reply: Reply) -> Bool {
  expect [200, 201, 503].has(reply.status())
  reply.status() != 503
}

// Asks for a permit, and has a supervisor take it through these steps until one has to wait.
fn see_through(team: Team, unit_id: Int, steps: Str) {
  asked = team.ask_for(unit_id, clock_at(9), clock_at(10))
  if not is_done(asked) { return }
  for step in steps.words() {
    body = if step == "extend" { end_body(time_at(11)) } else { "" }
    reply = team.supervisor.post("/permits/{asked.int_at("id")}/{step}", body)

    // The change may have taken the cooling that it needed.
    if reply.status() == 409 { return expect_conflict(reply, "not_enough_cooling") }
    if not is_done(reply) { return }
  }
}

fn Errand.run(self, team: Team, site: Site, annex: Site, name: Str) {
  named = json.object().put("name", name)
  match self {
    :request => see_through(team, annex.chillers[0], "")
    :approval => see_through(team, site.chillers[0], "approve")
    :cancellation => see_through(team, annex.chillers[0], "cancel")
    :work => see_through(team, annex.chillers[0], "approve start extend finish")
    :hall => _ = is_done(team.engineer.post("/halls", named.put("load_kw", 0).finish()))
    :unit => _ = is_done(team.engineer.post("/units", unit_body(name, "pump", [(site.hall, 1)])))
    :account => _ = is_done(admin().post("/accounts", named.put("role", "admin").finish()))
    :other_change =>
      expect team.engineer.patch("/halls/{annex.hall}", named.finish()).status() == 200
  }
}

type Seconds = Int where 0 <= it <= 20

fn expect_saved_beside(errands: [Errand], pause: Duration, is_breakdown: Bool) {
  with_schedule((team, site, annex) => {
    set_peer("sql", :slow(1s))
    (reply, _) = tasks.all(
      () => {
        wait(3s)
        if is_breakdown {
          team.set_in_service(site.chillers[1], false)
        } else {
          team.set_load(site.hall, 1100)
        }
      },
      () => tasks.map_index(errands.size, i => {
        keep_on(pause, turn => errands[i].run(team, site, annex, "Turn {turn} of caller {i}"))
      }),
    )

    set_peer("sql", :ok)
    expect reply.status() == 200 and reply.int_at("permits.suspended.size") >= permit_count
    left = team.supervisor.get("/permits?status=approved&unit_id={site.chillers[0]}")
    expect left.json_at("items") == "[]"
  })
}

test "a change is saved with all its suspensions, whatever else is being written" (
  errands: [Errand; 3],
  pause: Seconds,
  is_breakdown: Bool,
) {
  set_time_limit(5m)
  expect_saved_beside(errands, 1s * pause, is_breakdown)
}

test "a change is saved though there are more callers than the database has connections" {
  set_time_limit(5m)
  expect_saved_beside(List.filled_by(40, i => Errand.all[i % Errand.all.size]), 1s, true)
}

fn time_to_suspend(team: Team, name: Str, count: Int) -> Duration {
  site = team.add_site(name, 900)
  for n in 0..count { _ = team.add_approved(site.chillers[0], 10 + n, 11 + n) }

  set_peer("sql", :slow(100ms))
  began = Clock.now()
  expect team.set_in_service(site.chillers[1], false).int_at("permits.suspended.size") == count
  set_peer("sql", :ok)
  Clock.now() - began
}

// Each trip can be held up by whatever else the server is computing, such as a long report.
test "a change makes no more trips to the database for many suspensions than for one" {
  with_server(() => {
    team = add_team()
    for_one = time_to_suspend(team, "A", 1)
    expect time_to_suspend(team, "B", 40) < for_one + 100ms
  })
}
