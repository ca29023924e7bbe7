// These find the routes by themselves, so they also try any that are added later.
import keys
import sql { Sql }
import server/access_test { Customer }
import server/request_search
import server/scenarios
import server/test_db
import ./scenes { Team, add_account, admin, go_to, test_keys, time_at, unit_body, with_server }

with scenarios
with Keys, keys.KeyChecks = test_keys()

const token_hashes: Sql = """
  select encode(token_hash, format) from account, unnest(array['hex', 'base64']) format
  where token_hash is not null
  """

fn from_nine(scene: fn()) {
  with_server(() => {
    go_to(9)
    scene()
  })
}

// Leaves a hall with no room for more work, and permits that are started, due, ahead and refused.
fn set_up(name: Str) -> Customer {
  (technician, supervisor, engineer) = (
    add_account("{name} technician", "technician"),
    add_account("{name} supervisor", "supervisor"),
    add_account("{name} engineer", "engineer"),
  )

  team = Team { technician, supervisor, engineer }
  site = team.add_site(name, 900)
  expect team.set_load(site.hall, 999).status() == 200
  annex = team.add_hall("{name} annex", 0)
  shared = unit_body("{name} shared pump", "pump", [(site.hall, 2000), (annex, 2000)])
  expect engineer.patch("/units/{site.pumps[2]}", shared).status() == 200

  expect team.extend(team.add_started(site.chillers[0], 9, 20), time_at(24)).status() == 200
  _ = team.add_approved(site.pumps[1], 9, 12)
  _ = team.add_approved(site.chillers[1], 24, 24 * 400)
  expect team.approve(team.request(site.chillers[2], 12, 24 * 400)).status() == 409
  _ = team.request(site.pumps[0], 12, 48)

  Customer {
    people: [admin(), engineer, supervisor, technician],
    never_changes: [
      ([technician, supervisor, admin()], "select * from hall"),
      ([technician, supervisor, admin()], "select * from unit"),
      ([technician, supervisor, admin()], "select * from supply"),
      ([supervisor, engineer, admin()], "select id, unit_id, starts_at from permit"),
      ([engineer, admin()], "select id, ends_at from permit"),
      ([technician, engineer, admin()], "select * from decision where ends_at is not null"),
      ([technician, engineer, admin()], "select * from decision where outcome = 'approved'"),
      ([technician, supervisor, engineer], "select id, name, token_hash::text from account"),
    ],
    never_sees: [
      ([technician, supervisor, engineer], "select name from account where id > 1"),
      ([admin(), technician, supervisor, engineer], token_hashes),
    ],
  }
}

test "no route lets one role do another's job" {
  set_time_limit(10m)
  access_test.run(from_nine, set_up, [:shared("/*")], read_rows: test_db.rows)
}

test "no sequence of requests breaks a rule of the database or of the audit" (
  seed: request_search.Seed,
) {
  set_time_limit(10m)
  request_search.run(from_nine, seed, set_up, requests: 200)
}
