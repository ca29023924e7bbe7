import keys
import tasks
import server/scenarios { anonymous, wait }
import ./scenes { add_account, admin, test_keys, with_server, with_token }

with scenarios
with Keys, keys.KeyChecks = test_keys()

test "only an admin adds accounts" {
  with_server(() => {
    body = `{"name":"Eve","role":"supervisor"}`
    expect anonymous().post("/accounts", body).status() == 401
    expect with_token("eve", "a token that nobody issued").post("/accounts", body).status() == 401
    for role in ["technician", "supervisor", "engineer"] {
      expect add_account(role, role).post("/accounts", body).status() == 403
    }

    expect add_account("Ada", "admin").post("/accounts", body).status() == 201
    expect admin().post("/accounts", `{"name":"Eve","role":"owner"}`).status() == 400
  })
}

test "a token stops working once it's replaced or revoked" {
  with_server(() => {
    ada = add_account("Ada", "admin")
    expect ada.get("/accounts").json_at("items.1") == `{"id":2,"name":"Ada","role":"admin"}`

    renewed = with_token("Ada", admin().post("/accounts/2/token", "").text_at("token"))
    expect ada.get("/accounts").status() == 401 and renewed.get("/accounts").status() == 200

    expect admin().delete("/accounts/2/token").status() == 204
    expect renewed.get("/accounts").status() == 401
    expect admin().delete("/accounts/3/token").status() == 404
  })
}

test "an admin whose token is revoked can't get a new account by a request that they held open" {
  with_server(() => {
    ada = add_account("Ada", "admin")
    (held, _) = tasks.all(
      () => ada.with_slow_body(10s).post("/accounts", `{"name":"Ada again","role":"admin"}`),
      () => {
        wait(1s)
        expect admin().delete("/accounts/2/token").status() == 204
      },
    )

    // The library signs a caller in again after a slow body, and this is how it refuses one.
    expect held.status() == 503
    expect admin().get("/accounts").int_at("items.size") == 2
  })
}

test "the first admin's token can only be changed in the settings" {
  with_server(() => {
    expect admin().post("/accounts/1/token", "").status() == 409
    expect admin().delete("/accounts/1/token").status() == 409
  })
}
