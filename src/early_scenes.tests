// Starting work before its window. Each scene is given a permit for the first chiller, which is
// approved from 08:00 to 10:00, in a hall that has room for one chiller's work.
import keys
import tasks
import time
import server/scenarios { Reply, move_clock, set_peer }
import ./scenes {
  Team, add_account, clock_at, expect_conflict, expect_refusal, expect_short, go_to, ids_at,
  test_keys, time_at, with_permit,
}

with scenarios
with Keys, keys.KeyChecks = test_keys()

fn expect_window(reply: Reply, start: Int, end: Int) {
  expect reply.text_at("starts_at") == time_at(start)
  expect reply.text_at("ends_at") == time_at(end)
}

fn Team.start_time(self, permit_id: Int) -> Moment {
  history = @history(permit_id)
  expect history.text_at("items.1.outcome") == "started"
  time.parse(history.text_at("items.1.decided_at")) else panic("a decision has its time")
}

fn start_at(team: Team, permit_id: Int, hour: Int, minute: Int) {
  go_to(hour, minute)
  expect team.start(permit_id).status() == 200
}

test "work can be started 30 minutes before its window, and no sooner" {
  with_permit((team, _, a) => {
    go_to(7, 30)
    move_clock(-1s)
    too_early = team.start(a)
    expect_conflict(too_early, "not_startable")
    expect too_early.text_at("error") == "it's too early: it can be started from {clock_at(7, 30)}"

    go_to(7, 30)
    started = team.start(a)
    expect started.status() == 200 and started.text_at("status") == "started"
    expect started.json_at("is_overdue") == "false"
    expect_window(started, 8, 10)
    expect team.outcomes(a) == ["approved", "started"]
    expect clock_at(7, 30) <= team.start_time(a) <= Clock.now()
  })
}

test "the same people can start work early, once, and it then can't be canceled" {
  with_permit((team, _, a) => {
    go_to(7, 45)
    for outsider in [add_account("Tess", "technician"), team.engineer] {
      expect outsider.post("/permits/{a}/start", "").status() == 403
    }

    expect team.supervisor.post("/permits/{a}/start", "").status() == 200
    expect_conflict(team.start(a), "not_startable")
    expect_conflict(team.cancel(a), "not_cancelable")
  })
}

test "a permit has to be approved to be started early, or to be told when it can be" {
  with_permit((team, site, _) => {
    b = team.request(site.pumps[0], 8, 10)
    for minute in [15, 45] {
      go_to(7, minute)
      reply = team.start(b)
      expect_conflict(reply, "not_startable")
      expect not reply.contains("too early")
    }

    expect team.approve(b).status() == 200 and team.start(b).status() == 200
  })
}

test "starting early doesn't make work overdue any sooner" {
  with_permit((team, _, a) => {
    start_at(team, a, 7, 30)
    go_to(9, 59)
    expect team.page(a).json_at("is_overdue") == "false"
    go_to(10)
    expect team.page(a).json_at("is_overdue") == "true"
  })
}

test "work can be finished before its window, which is then free" {
  with_permit((team, site, a) => {
    start_at(team, a, 7, 40)
    go_to(7, 50)
    finished = team.finish(a)
    expect finished.status() == 200 and finished.text_at("status") == "finished"
    _ = team.add_approved(site.chillers[1], 8, 10)
  })
}

test "work can be extended before its window, and still holds the time from its start" {
  with_permit((team, site, a) => {
    start_at(team, a, 7, 40)
    go_to(7, 50)
    extended = team.extend(a, time_at(11))
    expect extended.status() == 200
    expect_window(extended, 8, 11)
    history = team.history(a)
    expect history.text_at("items.2.previous_ends_at") == time_at(10)

    before = team.request(site.chillers[1], 7, 8)
    expect_refusal(team.approve(before), 400, clock_at(7, 40))
  })
}

test "there's no leeway at the window's end" {
  with_permit((team, _, a) => {
    go_to(10)
    expect_conflict(team.start(a), "not_startable")
    expect team.status(a) == "approved" and team.outcomes(a) == ["approved"]
  })
}

test "an early start waits for other work that needs the cooling, whether or not that's started" {
  is_started = each(true, false)
  with_permit((team, site, a) => {
    b = team.add_approved_between(site.chillers[1], clock_at(7, 40), clock_at(7, 50))
    if is_started { start_at(team, b, 7, 20) }

    go_to(7, 35)
    expect_refusal(team.start(a), 400, clock_at(7, if is_started { 35 } else { 40 }))
    expect team.status(a) == "approved" and team.page(a).json_at("shortfalls") == "[]"
    expect (if is_started { team.finish(b) } else { team.cancel(b) }).status() == 200
    expect team.start(a).status() == 200
    expect team.outcomes(a) == ["approved", "start_refused", "started"]
  })
}

test "approvals and the report count work from its early start, and not from before that" {
  with_permit((team, site, a) => {
    start_at(team, a, 7, 40)
    go_to(7, 45)
    for (start, short_at) in [(clock_at(7), 40), (clock_at(7, 50), 50)] {
      b = team.ask_for(site.chillers[1], start, clock_at(7, 55)).int_at("id")
      expect_short(team.page(b), "shortfalls", 400, clock_at(7, short_at))
      expect_refusal(team.approve(b), 400, clock_at(7, short_at))
    }

    report = team.supervisor.get("/spare-cooling?ends_at={clock_at(8)}")
    expect report.int_at("halls.0.spare_kw") == 100
    expect ids_at(report, "halls.0.permit_ids") == [a]
  })
}

test "other work can't be extended into the time that an early start has taken" {
  with_permit((team, site, a) => {
    expect team.set_load(site.hall, 400).status() == 200
    b = team.add_approved_between(site.chillers[1], clock_at(7), clock_at(7, 45))
    start_at(team, b, 7, 0)
    start_at(team, a, 7, 30)

    expect team.set_load(site.hall, 900).int_at("permits.at_risk.size") == 2
    expect_refusal(team.extend(b, time_at(8)), 400, clock_at(7, 45))
  })
}

test "a change counts work that was started early, and lists it as at risk from now" {
  with_permit((team, site, a) => {
    expect team.set_load(site.hall, 400).status() == 200
    b = team.add_approved(site.chillers[1], 7, 8)
    start_at(team, a, 7, 30)

    go_to(7, 40)
    change = team.set_load(site.hall, 900)
    expect change.int_at("permits.suspended.0.permit_id") == b
    expect change.json_at("permits.at_risk") == "[]"

    at_risk = team.set_load(site.hall, 1100)
    expect_short(at_risk, "permits.at_risk.0.shortfalls", 100, clock_at(7, 40))
    expect_short(team.page(a), "shortfalls", 100, clock_at(7, 40))
  })
}

test "an early start and an approval at once don't both get the last of the cooling" {
  set_time_limit(5m)
  with_permit((team, site, a) => {
    b = team.request(site.chillers[1], 7, 8)
    go_to(7, 40)
    statuses = simulate(only: [], () => {
      tasks.all(() => team.start(a).status(), () => team.approve(b).status())
    })

    expect [(200, 409), (409, 200)].has(statuses)
  })
}

test "an early start is refused by a load that rises at the same time, or is counted by it" {
  set_time_limit(5m)
  with_permit((team, site, a) => {
    expect team.set_load(site.hall, 400).status() == 200
    b = team.add_approved(site.chillers[1], 7, 8)
    go_to(7, 40)
    (start, change) = simulate(only: [], () => {
      tasks.all(() => team.start(a).status(), () => team.set_load(site.hall, 900).status())
    })

    expect change == 200
    expect [(200, "suspended"), (409, "approved")].has((start, team.status(b)))
  })
}

// Each turn has the 30 minutes begin at a later point in the request.
test "a slow start is never recorded as more than 30 minutes early" {
  set_time_limit(5m)
  with_permit((team, site, _) => {
    var outcomes = Set<Bool>()
    for turn in 1..=12 {
      earliest = Clock.now() + 200ms * turn
      id = team.add_approved_between(site.pumps[0], earliest + 30m, earliest + 1h)

      set_peer("sql", :slow(200ms))
      start = team.start(id)
      set_peer("sql", :ok)
      has_begun = start.status() == 200
      expect if has_begun { team.start_time(id) >= earliest } else { start.contains("too early") }
      outcomes.add(has_begun)
    }

    expect outcomes.size == 2
  })
}
