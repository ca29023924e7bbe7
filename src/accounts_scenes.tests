import keys
import server/scenarios { anonymous }
import ./scenes { add_account, admin, test_keys, with_server, with_token }

with scenarios
with Keys, keys.KeyChecks = test_keys()

test "only an admin adds accounts" {
  with_server(() => {
    body = `{"name":"Eve","role":"supervisor"}`
    expect anonymous().post("/accounts", body).status() == 401
    expect with_token("eve", "a token that nobody issued").post("/accounts", body).status() == 401
    for role in ["technician", "supervisor", "engineer"] {
      expect add_account(role, role).post("/accounts", body).status() == 403
    }

    expect add_account("Ada", "admin").post("/accounts", body).status() == 201
    expect admin().post("/accounts", `{"name":"Eve","role":"owner"}`).status() == 400
  })
}
