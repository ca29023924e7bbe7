// What a request gets when it's sent again under the same idempotency key.
import json
import keys
import server/scenarios { Reply }
import ./scenes {
  Site, Team, clock_at, day, end_body, expect_conflict, go_to, permit_body, test_keys, with_permit,
}

with scenarios
with Keys, keys.KeyChecks = test_keys()

fn Team.send(self, key: Str, permit_id: Int, action: Str, body: Str = "") -> Reply {
  @supervisor.with_header("idempotency-key", key).post("/permits/{permit_id}/{action}", body)
}

fn Team.set_in_service(self, unit_id: Int, is_in_service: Bool) -> Reply {
  @engineer.patch("/units/{unit_id}", json.object().put("is_in_service", is_in_service).finish())
}

fn expect_shown(reply: Reply, status: Str) {
  expect reply.status() == 200 and reply.text_at("status") == status
}

fn expect_superseded(reply: Reply, status: Str) {
  expect_conflict(reply, "superseded")
  expect reply.text_at("error").contains(status)
}

test "a repeated start doesn't say started once the unit has been handed back" {
  with_permit((team, site, a) => {
    go_to(8)
    for _ in 0..2 { expect_shown(team.send("k", a, "start"), "started") }

    go_to(8, 30)
    expect team.finish(a).status() == 200
    body = permit_body(site.chillers[1], "{clock_at(8, 30)}", "{clock_at(10)}")
    b = team.technician.post("/permits", body).int_at("id")
    expect team.approve(b).status() == 200 and team.start(b).status() == 200

    expect_superseded(team.send("k", a, "start"), "finished")
    expect team.outcomes(a) == ["approved", "started", "finished"]
  })
}

test "a repeated approval says approved only while the permit is" {
  with_permit((team, site, first) => {
    expect team.cancel(first).status() == 200
    a = team.request(site.chillers[0], day + 8, day + 10)
    expect_shown(team.send("k", a, "approve"), "approved")

    for is_in_service in [false, true] {
      expect team.set_in_service(site.chillers[1], is_in_service).status() == 200
      expect_superseded(team.send("k", a, "approve"), "suspended")
    }

    for key in ["new", "k"] { expect_shown(team.send(key, a, "approve"), "approved") }
    expect team.outcomes(a) == ["approved", "suspended", "approved"]
  })
}

test "a repeated start or extension shows the permit's present end, until it's finished" {
  with_permit((team, _, a) => {
    go_to(8)
    sent: List<(Text, Text, Text)> = [
      ("k", "start", ""),
      ("e", "extend", end_body("{clock_at(11)}")),
    ]
    for (key, action, body) in sent { expect_shown(team.send(key, a, action, body), "started") }

    expect team.extend(a, "{clock_at(12)}").status() == 200
    for (key, action, body) in sent {
      again = team.send(key, a, action, body)
      expect again.status() == 200 and again.text_at("ends_at") == "{clock_at(12)}"
    }

    expect team.finish(a).status() == 200
    for (key, action, body) in sent {
      expect_superseded(team.send(key, a, action, body), "finished")
    }
  })
}
