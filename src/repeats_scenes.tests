// What a request gets when it's sent again under the same idempotency key.
import keys
import server/scenarios { Reply, TestClient, move_clock }
import ./scenes {
  Team, add_account, add_team, admin, clock_at, end_body, expect_conflict, expect_refusal, go_to,
  ids_at, permit_body, test_keys, time_at, with_permit, with_server, with_site, with_token,
}

with scenarios
with Keys, keys.KeyChecks = test_keys()

// The same people, who send every request under this key.
fn Team.with_key(self, key: Str) -> Team {
  Team {
    technician: @technician.with_header("idempotency-key", key),
    supervisor: @supervisor.with_header("idempotency-key", key),
    engineer: @engineer.with_header("idempotency-key", key),
  }
}

fn expect_shown(reply: Reply, status: Str) {
  expect reply.status() == 200 and reply.text_at("status") == status
}

fn expect_superseded(reply: Reply, status: Str) {
  expect_conflict(reply, "superseded")
  expect reply.text_at("error").contains(status)
}

// This runs many times, and loses a different reply inside `simulate` each time.
test "a retry under the same key makes one decision, even if a reply is lost" {
  set_time_limit(5m)
  with_site((team, site) => {
    id = team.request(site.chillers[0], 10, 12)
    _ = simulate(only: [:lost_reply], () => team.with_key("k").approve(id))
    expect team.with_key("k").approve(id).status() == 200
    expect team.history(id).int_at("items.size") == 1
  })
}

test "a repeated refusal still names the shortfall" {
  with_server(() => {
    team = add_team()
    id = team.request(team.add_site("A", 1100).chillers[0], 10, 12)
    first = team.with_key("k").approve(id)
    again = team.with_key("k").approve(id)
    expect again.status() == 409 and again.body == first.body
    expect team.history(id).int_at("items.size") == 1
  })
}

test "a repeated start doesn't say started once the unit has been handed back" {
  with_permit((team, site, a) => {
    go_to(8)
    for _ in 0..2 { expect_shown(team.with_key("k").start(a), "started") }

    go_to(8, 30)
    expect team.finish(a).status() == 200
    b = team.add_approved_between(site.chillers[1], clock_at(8, 30), clock_at(10))
    expect team.start(b).status() == 200

    expect_superseded(team.with_key("k").start(a), "finished")
    expect team.outcomes(a) == ["approved", "started", "finished"]
  })
}

test "a repeated approval says approved only while the permit is" {
  with_site((team, site) => {
    a = team.request(site.chillers[0], 8, 10)
    expect_shown(team.with_key("k").approve(a), "approved")

    for is_in_service in [false, true] {
      expect team.set_in_service(site.chillers[1], is_in_service).status() == 200
      expect_superseded(team.with_key("k").approve(a), "suspended")
    }

    for key in ["new", "k"] { expect_shown(team.with_key(key).approve(a), "approved") }
    expect team.outcomes(a) == ["approved", "suspended", "approved"]
  })
}

fn start_and_extend(team: Team, permit_id: Int) -> List<Reply> {
  [team.with_key("k").start(permit_id), team.with_key("e").extend(permit_id, time_at(11))]
}

test "a repeated start or extension shows the permit's present end, until it's finished" {
  with_permit((team, _, a) => {
    go_to(8)
    for first in start_and_extend(team, a) { expect_shown(first, "started") }

    expect team.extend(a, time_at(12)).status() == 200
    for again in start_and_extend(team, a) {
      expect again.status() == 200 and again.text_at("ends_at") == time_at(12)
    }

    expect team.finish(a).status() == 200
    for again in start_and_extend(team, a) { expect_superseded(again, "finished") }
  })
}

test "a repeated refusal gets its first reply all  and only a new key is a new attempt" {
  with_permit((team, site, a) => {
    b = team.request(site.chillers[1], 8, 10)
    first = team.with_key("k").approve(b)
    expect team.cancel(a).status() == 200

    go_to(9)
    again = team.with_key("k").approve(b)
    expect_conflict(again, "not_enough_cooling")
    expect again.body == first.body
    expect_shown(team.with_key("new").approve(b), "approved")
    expect team.outcomes(b) == ["refused", "approved"]
  })
}

test "a refusal uses up its key, so another permit isn't decided under it" {
  with_permit((team, site, _) => {
    (b, d) = (team.request(site.chillers[1], 8, 10), team.request(site.pumps[0], 8, 10))
    expect_refusal(team.with_key("k").approve(b), 400, clock_at(8))
    expect_conflict(team.with_key("k").approve(d), "key_reused")
    expect team.status(d) == "pending" and team.outcomes(d) == []
    expect_shown(team.with_key("new").approve(d), "approved")
  })
}

test "a repeated change gets its first reply, and isn't made again" {
  with_permit((team, site, a) => {
    first = team.with_key("k").set_load(site.hall, 1200)
    expect ids_at(first, "permits.suspended", ".permit_id") == [a]
    expect team.set_load(site.hall, 900).status() == 200 and team.approve(a).status() == 200

    again = team.with_key("k").set_load(site.hall, 1200)
    expect again.status() == 200 and again.body == first.body
    expect team.engineer.get("/halls/{site.hall}").int_at("load_kw") == 900
    expect team.outcomes(a) == ["approved", "suspended", "approved"]
  })
}

test "a token that's replaced twice under one key is new each time" {
  with_server(() => {
    _ = add_account("Tom", "technician")
    keyed = admin().with_header("idempotency-key", "k")
    tokens = List.filled_by(2, _ => keyed.post("/accounts/2/token", "").text_at("token"))
    expect tokens[0] != tokens[1]
    expect tokens.map(token => with_token("Tom", token).get("/halls").status()) == [401, 200]
  })
}

// `onward` is whichever of an approval, a start and an extension the permit is ready for.
type Step = onward | approve | start | extend | finish | cancel | higher_load | lower_load | hours

data Sent { client: TestClient, path: Text, body: Text, first: Reply }

fn Sent.new(client: TestClient, path: Str, body: Str) -> Sent {
  Sent { client, path, body, first: client.post(path, body) }
}

// Every reply that says approved or started has to be just what a fresh look would show.
fn expect_true_repeat(team: Team, id: Int, sent: Sent) {
  again = sent.client.post(sent.path, sent.body)
  now = team.supervisor.get("/permits").json_at("items.{id - 1}")
  was_granted =
    sent.first.status() == 200 and sent.first.text_at("status") is "approved" | "started"
  if not was_granted {
    expect again.status() == sent.first.status() and again.body == sent.first.body
  } else if sent.first.text_at("status") == team.status(id) {
    expect again.status() == 200 and again.body == now
  } else {
    expect_superseded(again, team.status(id))
  }
}

// Takes a permit through these steps, and repeats every saved request after each.
fn expect_true_repeats(steps: [Step]) {
  with_permit((team, site, _) => {
    go_to(8)
    asked = permit_body(site.pumps[0], time_at(8), time_at(10))
    var saved: List<Sent> = [Sent(team.with_key("request").technician, "/permits", asked)]
    id = saved[0].first.int_at("id")
    for i, step in steps {
      match step {
        :higher_load => expect team.set_load(site.hall, 1100).status() == 200
        :lower_load => expect team.set_load(site.hall, 900).status() == 200
        :hours => move_clock(90m)
        else => {
          action: Str = if step is not :onward {
            step.name
          } else {
            match team.status(id) {
              "approved" => "start"
              "started" => "extend"
              else => "approve"
            }
          }

          body = if action == "extend" { end_body(time_at(11 + i)) } else { "" }
          sent = Sent(team.with_key("step-{i}").supervisor, "/permits/{id}/{action}", body)
          if sent.first.status() == 200 or sent.first.contains("not_enough_cooling") {
            saved.push(sent)
          }
        }
      }

      outcomes = team.outcomes(id)
      for sent in saved { expect_true_repeat(team, id, sent) }
      expect team.outcomes(id) == outcomes
    }
  })
}

test "whatever becomes of a permit, no repeat misleads or adds a decision" (steps: [Step; 8]) {
  set_time_limit(5m)
  expect_true_repeats([Step.onward] + steps)
}

test "nor does one in a life that has refusals, a suspension and an overrun" {
  expect_true_repeats([
    :approve,
    :higher_load,
    :approve,
    :lower_load,
    :approve,
    :start,
    :hours,
    :hours,
    :higher_load,
    :extend,
    :lower_load,
    :extend,
    :finish,
  ])
}
