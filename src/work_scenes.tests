// Starting work and handing its unit back. These scenes run on the day after a scene begins.
import keys
import server/scenarios { Reply, move_clock }
import ./scenes { Site, Team, add_account, add_team, test_keys, time_at, with_server }

with scenarios
with Keys, keys.KeyChecks = test_keys()

const day = 24

fn clock_at(hour: Int, minute: Int = 0) -> Moment {
  Moment.from_seconds(1_803_859_200) + 1h * (day + hour) + 1m * minute
}

fn go_to(hour: Int, minute: Int = 0) { move_clock(clock_at(hour, minute) - Clock.now()) }

fn Team.book(self, unit_id: Int, start: Int, end: Int) -> Int {
  @add_approved(unit_id, day + start, day + end)
}

// The hall has 100 kW spare with one chiller offline, and is 400 kW short with two. The scene is
// given a permit for the first chiller, which is approved from 08:00 to 10:00.
fn with_permit(scene: fn(Team, Site, Int)) {
  with_server(() => {
    team = add_team()
    hall = team.add_hall("Hall", 900)
    site = Site {
      hall,
      chillers: List.filled_by(4, i => team.add_unit("C{i + 1}", "chiller", [(hall, 500)])),
      pumps: List.filled_by(4, i => team.add_unit("P{i + 1}", "pump", [(hall, 500)])),
    }

    scene(team, site, team.book(site.chillers[0], 8, 10))
  })
}

fn expect_conflict(reply: Reply, code: Str) {
  expect reply.status() == 409 and reply.text_at("code") == code
}

// The clock runs on a little after `go_to`, so this compares times to the minute.
fn expect_short(reply: Reply, list: Str, kw: Int, at: Moment) {
  expect reply.int_at("{list}.size") == 1 and reply.int_at("{list}.0.shortfall_kw") == kw
  expect reply.text_at("{list}.0.at").first_bytes(16) == "{at}".first_bytes(16)
}

test "work is started once, in its window, and can then only be finished" {
  with_permit((team, _, a) => {
    go_to(7, 59)
    expect_conflict(team.start(a), "not_startable")

    go_to(8)
    expect_conflict(team.finish(a), "not_under_way")
    for outsider in [add_account("Tess", "technician"), team.engineer] {
      expect outsider.post("/permits/{a}/start", "").status() == 403
    }

    started = team.start(a)
    expect started.status() == 200 and started.text_at("status") == "started"
    expect_conflict(team.start(a), "not_startable")
    expect_conflict(team.cancel(a), "not_cancelable")
    expect_conflict(team.approve(a), "not_awaiting_approval")
    expect team.finish(a).status() == 200
    expect team.outcomes(a) == ["approved", "started", "finished"]
  })
}

test "a supervisor can start anyone's permit, but not one that's pending or missing" {
  with_permit((team, site, a) => {
    pending = team.request(site.pumps[0], day + 8, day + 10)
    go_to(8)
    expect team.supervisor.post("/permits/{a}/start", "").text_at("status") == "started"
    expect_conflict(team.start(pending), "not_startable")
    expect team.start(99).status() == 404
  })
}

test "a change suspends work that's due, and lists started work as at risk" {
  with_permit((team, site, a) => {
    b = team.book(site.pumps[0], 8, 12)
    go_to(8)
    expect team.start(a).status() == 200

    go_to(9)
    change = team.set_load(site.hall, 1000)
    for (list, id) in [("permits.suspended", b), ("permits.at_risk", a)] {
      expect change.int_at("{list}.size") == 1 and change.int_at("{list}.0.permit_id") == id
      expect_short(change, "{list}.0.shortfalls", 0, clock_at(9))
    }

    expect_conflict(team.start(b), "not_startable")
  })
}

test "a permit that's never started stays approved, and holds nothing after its window" {
  with_permit((team, site, a) => {
    go_to(10)
    expect team.status(a) == "approved"
    expect_conflict(team.start(a), "not_startable")
    expect team.start(team.book(site.chillers[1], 10, 12)).status() == 200

    expect team.set_load(site.hall, 1000).json_at("permits.suspended") == "[]"
    expect team.technician.get("/permits/{a}").json_at("shortfalls") == "[]"
    expect team.cancel(a).status() == 200
  })
}
