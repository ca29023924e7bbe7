// Starts the server on the rows of the version that had no starts.
import keys
import sql { Sql }
import server/db { Schema }
import server/scenarios { move_clock }
import server/test_db
import ./database
import ./main
import ./scenes { add_team, test_keys }

with scenarios
with Keys, keys.KeyChecks = test_keys()

const old_step_count = 19

// Each window is in hours from the scene's beginning, which is an hour after these rows are added.
const old_rows: Sql = """
  insert into account (name, role) values ('Old Tom', 'technician'), ('Old Sue', 'supervisor');
  insert into unit (name, kind, is_in_service) values ('C1', 'chiller', true);
  with added as (
    insert into permit (unit_id, starts_at, ends_at, work, requested_by, status)
    select 1, now() + interval '1 hour' * (1 + since), now() + interval '1 hour' * (1 + until),
      'Service', 2, status
    from (values (-1, 1, 'approved'), (-3, -1, 'approved'), (1, 2, 'approved'), (-1, 1, 'pending'),
      (-1, 1, 'canceled'), (-1, 1, 'finished')) as old (since, until, status)
    returning id, status)
  insert into decision (permit_id, outcome, decided_by)
  select id, status, 3 from added where status <> 'pending'
  """

test "the upgrade starts the approved permits whose windows are open, and no others" {
  test_db.run(main.main, database.Migrations.steps[..old_step_count], inserts: [old_rows], () => {
    team = add_team()
    expect List.filled_by(6, i => team.status(i + 1))
      == ["started", "approved", "approved", "pending", "canceled", "finished"]

    expect team.supervisor.get("/permits?overdue=true").json_at("items") == "[]"
    expect team.outcomes(1) == ["approved", "started"] and team.outcomes(2) == ["approved"]
    expect team.supervisor.get("/permits/1/decisions").int_at("items.1.decided_by") == 1
    expect team.supervisor.post("/permits/1/finish", "").text_at("status") == "finished"
  })
}

test "an old approval can be started early, and work that's started with no time still counts" {
  test_db.run(main.main, database.Migrations.steps[..old_step_count], inserts: [old_rows], () => {
    team = add_team()
    hall = team.add_hall("Hall", 0)
    serves = `{"serves":[{"hall_id":1,"capacity_kw":500}]}`
    expect team.supervisor.post("/permits/3/start", "").contains("too early")

    move_clock(31m)
    expect team.supervisor.post("/permits/3/start", "").text_at("status") == "started"
    change = team.engineer.patch("/units/1", serves)
    expect change.int_at("permits.at_risk.size") == 2
    expect change.int_at("permits.at_risk.0.shortfalls.0.hall_id") == hall
  })
}
