// What a request gets when it's sent again under the same idempotency key.
import json
import keys
import server/scenarios { Reply, move_clock }
import ./scenes {
  Team, end_body, expect_conflict, go_to, permit_body, test_keys, time_at, with_permit, with_site,
}

with scenarios
with Keys, keys.KeyChecks = test_keys()

fn Team.send(self, key: Str, permit_id: Int, action: Str, body: Str = "") -> Reply {
  @supervisor.with_header("idempotency-key", key).post("/permits/{permit_id}/{action}", body)
}

fn Team.set_in_service(self, unit_id: Int, is_in_service: Bool) -> Reply {
  @engineer.patch("/units/{unit_id}", json.object().put("is_in_service", is_in_service).finish())
}

fn expect_shown(reply: Reply, status: Str) {
  expect reply.status() == 200 and reply.text_at("status") == status
}

fn expect_superseded(reply: Reply, status: Str) {
  expect_conflict(reply, "superseded")
  expect reply.text_at("error").contains(status)
}

test "a repeated start doesn't say started once the unit has been handed back" {
  with_permit((team, site, a) => {
    go_to(8)
    for _ in 0..2 { expect_shown(team.send("k", a, "start"), "started") }

    go_to(8, 30)
    expect team.finish(a).status() == 200
    body = permit_body(site.chillers[1], time_at(8, 30), time_at(10))
    b = team.technician.post("/permits", body).int_at("id")
    expect team.approve(b).status() == 200 and team.start(b).status() == 200

    expect_superseded(team.send("k", a, "start"), "finished")
    expect team.outcomes(a) == ["approved", "started", "finished"]
  })
}

test "a repeated approval says approved only while the permit is" {
  with_site((team, site) => {
    a = team.request(site.chillers[0], 8, 10)
    expect_shown(team.send("k", a, "approve"), "approved")

    for is_in_service in [false, true] {
      expect team.set_in_service(site.chillers[1], is_in_service).status() == 200
      expect_superseded(team.send("k", a, "approve"), "suspended")
    }

    for key in ["new", "k"] { expect_shown(team.send(key, a, "approve"), "approved") }
    expect team.outcomes(a) == ["approved", "suspended", "approved"]
  })
}

test "a repeated start or extension shows the permit's present end, until it's finished" {
  with_permit((team, _, a) => {
    go_to(8)
    sent: List<(Text, Text, Text)> = [("k", "start", ""), ("e", "extend", end_body(time_at(11)))]
    for (key, action, body) in sent { expect_shown(team.send(key, a, action, body), "started") }

    expect team.extend(a, time_at(12)).status() == 200
    for (key, action, body) in sent {
      again = team.send(key, a, action, body)
      expect again.status() == 200 and again.text_at("ends_at") == time_at(12)
    }

    expect team.finish(a).status() == 200
    for (key, action, body) in sent {
      expect_superseded(team.send(key, a, action, body), "finished")
    }
  })
}

test "a repeated refusal gets its first reply all  and only a new key is a new attempt" {
  with_permit((team, site, a) => {
    b = team.request(site.chillers[1], 8, 10)
    first = team.send("k", b, "approve")
    expect team.cancel(a).status() == 200

    go_to(9)
    again = team.send("k", b, "approve")
    expect_conflict(again, "not_enough_cooling")
    expect again.body == first.body
    expect_shown(team.send("new", b, "approve"), "approved")
    expect team.outcomes(b) == ["refused", "approved"]
  })
}

// `onward` is whichever of an approval, a start and an extension the permit is ready for.
type Step = onward | approve | start | extend | finish | cancel | higher_load | lower_load | hours

data Sent { key: Text, path: Text, body: Text, first: Reply }

// Every reply that says approved or started has to be just what a fresh look would show.
fn expect_true_repeat(team: Team, id: Int, sent: Sent) {
  again = team.repeatable(sent.key, sent.path, sent.body)
  now = team.supervisor.get("/permits").json_at("items.{id - 1}")
  was_granted =
    sent.first.status() == 200 and sent.first.text_at("status") is "approved" | "started"
  if not was_granted {
    expect again.status() == sent.first.status() and again.body == sent.first.body
  } else if sent.first.text_at("status") == team.status(id) {
    expect again.status() == 200 and again.body == now
  } else {
    expect_superseded(again, team.status(id))
  }
}

fn Team.repeatable(self, key: Str, path: Str, body: Str) -> Reply {
  caller = if path == "/permits" { @technician } else { @supervisor }
  caller.with_header("idempotency-key", key).post(path, body)
}

// Takes a permit through these steps, and repeats every saved request after each.
fn expect_true_repeats(steps: [Step]) {
  with_permit((team, site, _) => {
    go_to(8)
    asked = permit_body(site.pumps[0], time_at(8), time_at(10))
    first = team.repeatable("request", "/permits", asked)
    id = first.int_at("id")
    var saved: List<Sent> = [Sent { key: "request", path: "/permits", body: asked, first }]
    for i, step in steps {
      match step {
        :higher_load => expect team.set_load(site.hall, 1100).status() == 200
        :lower_load => expect team.set_load(site.hall, 900).status() == 200
        :hours => move_clock(90m)
        else => {
          action: Str = if step is not :onward {
            step.name
          } else {
            match team.status(id) {
              "approved" => "start"
              "started" => "extend"
              else => "approve"
            }
          }

          (key, path) = ("step-{i}", "/permits/{id}/{action}")
          body = if action == "extend" { end_body(time_at(11 + i)) } else { "" }
          reply = team.repeatable(key, path, body)
          if reply.status() == 200 or reply.contains("not_enough_cooling") {
            saved.push(Sent { key, path, body, first: reply })
          }
        }
      }

      outcomes = team.outcomes(id)
      for sent in saved { expect_true_repeat(team, id, sent) }
      expect team.outcomes(id) == outcomes
    }
  })
}

test "whatever becomes of a permit, no repeat misleads or adds a decision" (steps: [Step; 8]) {
  set_time_limit(5m)
  expect_true_repeats([Step.onward] + steps)
}

test "nor does one in a life that has refusals, a suspension and an overrun" {
  expect_true_repeats([
    :approve,
    :higher_load,
    :approve,
    :lower_load,
    :approve,
    :start,
    :hours,
    :hours,
    :higher_load,
    :extend,
    :lower_load,
    :extend,
    :finish,
  ])
}
