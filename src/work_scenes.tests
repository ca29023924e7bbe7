// Starting work, running late, extending and handing the unit back.
import keys
import tasks
import server/scenarios
import ./scenes {
  Team, add_account, clock_at, end_body, expect_conflict, expect_refusal, expect_short, go_to,
  ids_at, permit_body, test_keys, time_at, with_permit,
}

with scenarios
with Keys, keys.KeyChecks = test_keys()

// Starts the permit at 08:00, and goes on to five minutes after its end.
fn run_late(team: Team, permit_id: Int) {
  go_to(8)
  expect team.start(permit_id).status() == 200
  go_to(10, 5)
}

test "work is started once, and can then only be finished" {
  with_permit((team, _, a) => {
    go_to(7, 29)
    expect_conflict(team.start(a), "not_startable")

    go_to(8)
    expect_conflict(team.finish(a), "not_under_way")
    for outsider in [add_account("Tess", "technician"), team.engineer] {
      expect outsider.post("/permits/{a}/start", "").status() == 403
    }

    started = team.start(a)
    expect started.status() == 200 and started.text_at("status") == "started"
    expect_conflict(team.start(a), "not_startable")
    expect_conflict(team.cancel(a), "not_cancelable")
    expect_conflict(team.approve(a), "not_awaiting_approval")
    expect team.finish(a).status() == 200
    expect team.outcomes(a) == ["approved", "started", "finished"]
  })
}

test "a supervisor can start anyone's permit, but not one that's pending or missing" {
  with_permit((team, site, a) => {
    pending = team.request(site.pumps[0], 8, 10)
    go_to(8)
    expect team.supervisor.post("/permits/{a}/start", "").text_at("status") == "started"
    expect_conflict(team.start(pending), "not_startable")
    expect team.start(99).status() == 404
  })
}

test "a change suspends work that's due, and lists started work as at risk" {
  with_permit((team, site, a) => {
    b = team.add_approved(site.pumps[0], 8, 12)
    go_to(8)
    expect team.start(a).status() == 200

    go_to(9)
    change = team.set_load(site.hall, 1000)
    for (list, id) in [("permits.suspended", b), ("permits.at_risk", a)] {
      expect change.int_at("{list}.size") == 1 and change.int_at("{list}.0.permit_id") == id
      expect_short(change, "{list}.0.shortfalls", 0, clock_at(9))
    }

    expect_conflict(team.start(b), "not_startable")
  })
}

test "a permit that's never started stays approved, and holds nothing after its window" {
  with_permit((team, site, a) => {
    go_to(10)
    expect team.status(a) == "approved" and team.page(a).json_at("is_overdue") == "false"
    expect_conflict(team.start(a), "not_startable")
    expect team.start(team.add_approved(site.chillers[1], 10, 12)).status() == 200

    expect team.set_load(site.hall, 1000).json_at("permits.suspended") == "[]"
    expect team.page(a).json_at("shortfalls") == "[]"
    expect team.cancel(a).status() == 200
  })
}

test "overdue work holds up the next start until its unit is handed back" {
  with_permit((team, site, a) => {
    b = team.add_approved(site.chillers[1], 10, 12)
    run_late(team, a)
    expect team.page(a).json_at("is_overdue") == "true"
    for (is_overdue, id) in [("true", a), ("false", b)] {
      listed = team.technician.get("/permits?overdue={is_overdue}")
      expect listed.int_at("items.size") == 1 and listed.int_at("items.0.id") == id
      expect listed.json_at("items.0.is_overdue") == is_overdue
    }

    expect team.technician.get("/permits?overdue=maybe").status() == 400
    expect_short(team.page(b), "shortfalls", 400, clock_at(10, 5))
    expect_refusal(team.start(b), 400, clock_at(10, 5))
    expect team.status(b) == "approved"

    finished = team.finish(a)
    expect finished.status() == 200 and finished.json_at("is_overdue") == "false"
    expect team.start(b).status() == 200
    expect team.outcomes(b) == ["approved", "start_refused", "started"]
    history = team.history(b)
    expect_short(history, "items.1.shortfalls", 400, clock_at(10, 5))
  })
}

test "overdue work has no end, in approvals and in the report" {
  with_permit((team, site, a) => {
    run_late(team, a)
    month = 24 * 31
    next_month = team.request(site.chillers[1], month, month + 2)
    expect_refusal(team.approve(next_month), 400, clock_at(month))

    last = permit_body(site.chillers[1], "9999-12-31T23:59:59.998Z", "9999-12-31T23:59:59.999Z")
    expect team.approve(team.technician.post("/permits", last).int_at("id")).status() == 409

    report = team.supervisor.get("/spare-cooling?starts_at={time_at(month)}")
    expect report.int_at("halls.0.spare_kw") == 100
    expect report.int_at("halls.0.spare_without_permits_kw") == 600
    expect ids_at(report, "halls.0.permit_ids") == [a]
    expect report.json_at("permits.0.is_overdue") == "true"
    _ = team.add_approved(site.pumps[0], month, month + 2)
  })
}

test "an overrun suspends nothing, though it's at risk and shows on the other's page" {
  with_permit((team, site, a) => {
    b = team.add_approved(site.chillers[1], 24 + 8, 24 + 10)
    run_late(team, a)

    change = team.set_load(site.hall, 950)
    expect change.json_at("permits.suspended") == "[]" and team.status(b) == "approved"
    expect change.int_at("permits.at_risk.size") == 1
    expect change.int_at("permits.at_risk.0.permit_id") == a
    expect_short(change, "permits.at_risk.0.shortfalls", 450, clock_at(24 + 8))
    for id in [a, b] {
      expect_short(team.page(id), "shortfalls", 450, clock_at(24 + 8))
    }
  })
}

test "a refused start doesn't cost a permit its place in line" {
  with_permit((team, site, a) => {
    expect team.set_load(site.hall, 400).status() == 200
    late = team.add_approved(site.chillers[3], 8, 10)
    (first, second) =
      (team.add_approved(site.chillers[1], 10, 12), team.add_approved(site.chillers[2], 10, 12))
    go_to(8)
    expect team.start(late).status() == 200
    run_late(team, a)
    expect_conflict(team.start(first), "not_enough_cooling")

    expect team.set_load(site.hall, 900).status() == 200
    expect team.status(first) == "approved" and team.status(second) == "suspended"
  })
}

test "each reply that shows a permit says whether it's overdue" {
  with_permit((team, site, a) => {
    go_to(8)
    requested = team.ask_for(site.pumps[0], clock_at(8), clock_at(9))
    b = requested.int_at("id")
    for reply in [requested, team.approve(b), team.cancel(b), team.start(a), team.finish(a)] {
      expect reply.json_at("is_overdue") == "false"
    }
  })
}

test "a supervisor extends started work, up to the next permit that needs the cooling" {
  with_permit((team, site, a) => {
    b = team.add_approved(site.chillers[1], 11, 13)
    go_to(8)
    expect team.start(a).status() == 200

    go_to(9)
    (ten, eleven, half_past) = (time_at(10), time_at(11), time_at(11, 30))
    expect team.technician.post("/permits/{a}/extend", end_body(eleven)).status() == 403
    expect team.extend(a, eleven).text_at("ends_at") == eleven
    expect_refusal(team.extend(a, half_past), 400, clock_at(11))
    for too_early in [time_at(10, 30), eleven] {
      reply = team.extend(a, too_early)
      expect reply.status() == 400 and reply.text_at("field") == "ends_at"
    }

    expect_conflict(team.extend(b, time_at(14)), "not_under_way")
    expect team.page(a).text_at("ends_at") == eleven and team.status(b) == "approved"

    expect team.outcomes(a) == ["approved", "started", "extended", "extension_refused"]
    history = team.history(a)
    for (i, previous, asked) in [(2, ten, eleven), (3, eleven, half_past)] {
      expect history.text_at("items.{i}.previous_ends_at") == previous
      expect history.text_at("items.{i}.ends_at") == asked
    }

    expect_short(history, "items.3.shortfalls", 400, clock_at(11))
    expect not history.json_at("items.1").contains("ends_at")
  })
}

test "an extension gives overdue work an end again" {
  with_permit((team, site, a) => {
    run_late(team, a)
    expect team.extend(a, time_at(10, 3)).status() == 400

    extended = team.extend(a, time_at(12))
    expect extended.status() == 200 and extended.text_at("status") == "started"
    expect extended.json_at("is_overdue") == "false"

    overlapping = team.request(site.chillers[1], 11, 13)
    expect_refusal(team.approve(overlapping), 400, clock_at(11))
    _ = team.add_approved(site.chillers[1], 12, 13)
  })
}

test "only an extension's added time is checked, and other overdue work counts in it" {
  with_permit((team, site, a) => {
    expect team.set_load(site.hall, 400).status() == 200
    b = team.add_approved(site.chillers[1], 8, 11)
    go_to(8)
    expect team.start(a).status() == 200 and team.start(b).status() == 200
    expect team.set_load(site.hall, 900).int_at("permits.at_risk.size") == 2
    expect team.extend(b, time_at(12)).status() == 200

    go_to(10, 5)
    expect_refusal(team.extend(b, time_at(13)), 400, clock_at(12))
    expect_refusal(team.extend(a, time_at(13)), 400, clock_at(10, 5))
    expect team.page(a).json_at("is_overdue") == "true"

    expect team.finish(a).status() == 200
    expect_conflict(team.extend(a, time_at(13)), "not_under_way")
    expect team.extend(b, "9999-12-31T23:59:59-23:00").status() == 400
    expect team.extend(b, "9999-12-31T23:59:59.999Z").status() == 200
  })
}

test "an extension and an approval at once don't both get the last of the cooling" {
  set_time_limit(5m)
  with_permit((team, site, a) => {
    b = team.request(site.chillers[1], 10, 12)
    go_to(8)
    expect team.start(a).status() == 200
    statuses = simulate(only: [], () => {
      tasks.all(() => team.extend(a, time_at(11)).status(), () => team.approve(b).status())
    })

    expect [(200, 409), (409, 200)].has(statuses)
  })
}

test "nor do two extensions at once" {
  set_time_limit(5m)
  with_permit((team, site, a) => {
    expect team.set_load(site.hall, 400).status() == 200
    ids = [a, team.add_approved(site.chillers[1], 8, 10)]
    go_to(8)
    for id in ids { expect team.start(id).status() == 200 }
    expect team.set_load(site.hall, 900).status() == 200

    statuses = simulate(only: [], () => {
      tasks.map_index(2, i => team.extend(ids[i], time_at(11)).status())
    })

    expect statuses.sorted() == [200, 409]
  })
}

test "a start can't slip past a load that rises at the same time" {
  set_time_limit(5m)
  with_permit((team, site, a) => {
    go_to(8)
    (start, change) = simulate(only: [], () => {
      tasks.all(() => team.start(a).status(), () => team.set_load(site.hall, 1000))
    })

    expect [(200, "started"), (409, "suspended")].has((start, team.status(a)))
    expect change.int_at("permits.at_risk.size") == if start == 200 { 1 } else { 0 }
  })
}

test "work that's extended as it's finished ends up finished, with the end that's recorded" {
  set_time_limit(5m)
  with_permit((team, _, a) => {
    run_late(team, a)
    (extension, finish) = simulate(only: [], () => {
      tasks.all(() => team.extend(a, time_at(11)).status(), () => team.finish(a).status())
    })

    expect finish == 200 and team.status(a) == "finished"
    expect [(200, time_at(11)), (409, time_at(10))].has(
      (extension, team.page(a).text_at("ends_at"))
    )
  })
}
