import keys
import server/scenarios { TestClient, anonymous }
import ./scenes {
  add_team, admin, end_body, go_to, permit_body, test_keys, time_at, unit_body, with_server,
}

with scenarios
with Keys, keys.KeyChecks = test_keys()

data Call { method: Str, path: Str, body: Text = "", roles: Str }

const anyone: Str = "technician supervisor engineer admin"

// Every route, in an order in which each works. `roles` lists who may call it.
fn calls() -> List<Call> {
  new_account = `{"name":"Eve","role":"admin"}`
  new_end = end_body(time_at(13))
  new_permit = permit_body(1, time_at(9), time_at(12))
  [
    Call { method: "POST", path: "/accounts", body: new_account, roles: "admin" },
    Call { method: "GET", path: "/accounts", roles: "admin" },
    Call { method: "POST", path: "/accounts/5/token", roles: "admin" },
    Call { method: "DELETE", path: "/accounts/5/token", roles: "admin" },
    Call { method: "POST", path: "/halls", body: `{"name":"B","load_kw":1}`, roles: "engineer" },
    Call { method: "PATCH", path: "/halls/1", body: `{"load_kw":1}`, roles: "engineer" },
    Call { method: "GET", path: "/halls", roles: anyone },
    Call { method: "GET", path: "/halls/1", roles: anyone },
    Call { method: "POST", path: "/units", body: unit_body("P", "pump", []), roles: "engineer" },
    Call { method: "PATCH", path: "/units/1", body: `{"name":"Big"}`, roles: "engineer" },
    Call { method: "GET", path: "/units", roles: anyone },
    Call { method: "GET", path: "/units/1", roles: anyone },
    Call { method: "POST", path: "/permits", body: new_permit, roles: "technician" },
    Call { method: "POST", path: "/permits", body: new_permit, roles: "technician" },
    Call { method: "GET", path: "/permits", roles: anyone },
    Call { method: "GET", path: "/permits/1", roles: anyone },
    Call { method: "POST", path: "/permits/1/approve", roles: "supervisor" },
    Call { method: "POST", path: "/permits/1/start", roles: "technician supervisor" },
    Call { method: "POST", path: "/permits/1/extend", body: new_end, roles: "supervisor" },
    Call { method: "POST", path: "/permits/1/finish", roles: "technician supervisor" },
    Call { method: "POST", path: "/permits/2/cancel", roles: "technician supervisor" },
    Call { method: "GET", path: "/permits/1/decisions", roles: anyone },
    Call { method: "GET", path: "/spare-cooling", roles: "supervisor" },
  ]
}

fn Call.status_for(self, client: TestClient) -> Int { client.call(@method, @path, @body).status() }

test "each route lets in the roles whose job it is, and no others" {
  with_server(() => {
    go_to(9)
    team = add_team()
    _ = team.add_site("A", 900)
    people = [
      ("technician", team.technician),
      ("supervisor", team.supervisor),
      ("engineer", team.engineer),
      ("admin", admin()),
    ]

    for call in calls() {
      expect call.status_for(anonymous()) == 401
      for (role, client) in people {
        if not call.roles.contains(role) { expect call.status_for(client) == 403 }
      }

      // A write only works once, so it's tried in the first role that may send it.
      for (role, client) in people {
        if not call.roles.contains(role) { continue }
        expect 200 <= call.status_for(client) <= 204
        if call.method != "GET" { break }
      }
    }
  })
}
