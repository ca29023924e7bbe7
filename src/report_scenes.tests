import keys
import server/scenarios
import ./scenes { add_team, go_to, ids_at, test_keys, time_at, with_server, with_site }

with scenarios
with Keys, keys.KeyChecks = test_keys()

test "the report ranks the halls by their worst moment in the next seven days" {
  with_server(() => {
    go_to(9)
    team = add_team()
    (a, b) = (team.add_site("A", 900), team.add_site("B", 700))
    _ = team.add_hall("No units", 50)
    cause = team.add_approved(b.chillers[0], 24 * 7, 24 * 7 + 1)
    _ = team.request(a.chillers[0], 10, 12)
    _ = team.add_approved(a.chillers[0], 24 * 7 + 10, 24 * 8)

    report = team.supervisor.get("/spare-cooling")
    expect List.filled_by(3, i => report.text_at("halls.{i}.hall_name")) == ["No units", "B", "A"]
    expect List.filled_by(3, i => report.int_at("halls.{i}.spare_kw")) == [-50, 300, 600]
    expect report.text_at("halls.1.at") == time_at(24 * 7)
    expect ids_at(report, "halls.1.permit_ids") == [cause]
    expect ids_at(report, "halls.2.permit_ids") == []
    expect report.int_at("permits.size") == 1
    expect report.int_at("permits.0.unit_id") == b.chillers[0]

    following = team.supervisor.get("/spare-cooling?starts_at={time_at(24 * 7 + 9)}")
    expect following.text_at("ends_at") == time_at(24 * 14 + 9)
    expect following.text_at("halls.1.hall_name") == "A"
    expect following.int_at("halls.1.spare_kw") == 100
  })
}

test "the report leaves out the past, and refuses an empty period" {
  with_server(() => {
    go_to(9)
    supervisor = add_team().supervisor
    today = supervisor.get("/spare-cooling?starts_at={time_at(0)}&ends_at={time_at(24)}")
    expect today.text_at("starts_at").starts_with("2027-03-01T09:00")
    expect today.json_at("halls") == "[]"

    expect supervisor.get("/spare-cooling?ends_at={time_at(8)}").status() == 400
    expect supervisor.get("/spare-cooling?starts_at={time_at(12)}&ends_at={time_at(12)}").status()
      == 400
    expect supervisor.get("/spare-cooling?starts_at=9999-12-31T00:00:00Z").status() == 400
    expect supervisor.get("/spare-cooling?starts_at=monday").status() == 400
  })
}

test "a week that has begun still ends seven days after its start" {
  with_site((team, site) => {
    go_to(9)
    _ = team.add_approved(site.chillers[0], 24 * 5, 24 * 6)

    this_week = team.supervisor.get("/spare-cooling?starts_at={time_at(-24 * 3)}")
    expect this_week.int_at("halls.0.spare_kw") == 600 and this_week.json_at("permits") == "[]"
    expect this_week.text_at("ends_at") == time_at(24 * 4)
    expect team.supervisor.get("/spare-cooling?starts_at={time_at(-24 * 7)}").status() == 400
  })
}
