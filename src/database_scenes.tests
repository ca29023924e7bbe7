// Sends the database what a faulty route might, to see that its own rules refuse it.
import keys
import server/db
import server/scenarios
import server/test_db
import ./scenes { add_account, add_team, go_to, test_keys, with_server, with_site }

with scenarios
with Keys, keys.KeyChecks = test_keys()

// The accounts that add_team makes.
const technician = 2
const supervisor = 3
const engineer = 4

// Saves a decision as history.record does, with or without a shortfall in hall 1.
fn try_decision(permit_id: Int, outcome: Str, by: Int, has_shortfall: Bool) -> Bool {
  status = if outcome == "start_refused" { "approved" } else { outcome }
  with db.Pool = db.new_pool(), db.Db = test_db.of_scene() {
    _ = db.execute("""
      with decided as (
        insert into decision (permit_id, outcome, decided_by)
        values ({permit_id}, {outcome}, {by}) returning id),
      explained as (
        insert into shortfall select id, 1, 'A', now(), 900, 500, 400 from decided
        where {has_shortfall})
      update permit set status = {status} where id = {permit_id}
      """) catch _ {
      return false
    }
  }

  true
}

fn needs_shortfall(outcome: Str) -> Bool { outcome.ends_with("refused") or outcome == "suspended" }

// The same, by the right person and with a shortfall if it needs one.
fn try_outcome(permit_id: Int, outcome: Str) -> Bool {
  by = if outcome == "suspended" { engineer } else { supervisor }
  try_decision(permit_id, outcome, by, needs_shortfall(outcome))
}

test "the database keeps a permit to its life" {
  with_site((team, site) => {
    unit = site.chillers[0]

    // Each row has the decisions so far, and the other statuses that may follow.
    lives: List<(Str, Str)> = [
      ("", "approved refused canceled"),
      ("refused", "approved canceled"),
      ("approved", "suspended canceled started start_refused"),
      ("approved start_refused", "approved suspended canceled started"),
      ("approved started", "finished"),
      ("approved suspended", "approved refused canceled"),
      ("canceled", ""),
      ("approved started finished", ""),
    ]

    for (past, allowed) in lives {
      for outcome in "pending approved refused suspended canceled finished started start_refused".words() {
        if past.words().last() == outcome { continue }
        id = team.request(unit, 10, 12)
        for earlier in past.words() { expect try_outcome(id, earlier) }
        expect try_outcome(id, outcome) == allowed.words().has(outcome)
      }
    }
  })
}

test "the database lets started work be finished, and not suspended or canceled" {
  with_site((team, site) => {
    go_to(9)
    id = team.add_started(site.chillers[0], 9, 12)
    expect not try_outcome(id, "suspended") and not try_outcome(id, "canceled")
    expect try_outcome(id, "finished")
  })
}

test "the database takes a decision only from someone whose job it is" {
  with_site((team, site) => {
    unit = site.chillers[0]
    _ = add_account("Tess", "technician")
    deciders: List<(Str, List<Int>)> = [
      ("approved", [supervisor]),
      ("refused", [supervisor]),
      ("suspended", [engineer]),
      ("canceled", [technician, supervisor]),
      ("started", [technician, supervisor]),
      ("start_refused", [technician, supervisor]),
      ("finished", [technician, supervisor]),
    ]

    for (outcome, allowed) in deciders {
      for by in 1..=5 {
        id = team.request(unit, 10, 12)
        if outcome is not "approved" | "refused" | "canceled" { expect try_outcome(id, "approved") }
        if outcome == "finished" { expect try_outcome(id, "started") }
        expect try_decision(id, outcome, by, needs_shortfall(outcome)) == allowed.has(by)
      }
    }
  })
}

test "the database wants shortfalls with a refusal or a suspension, and none with an approval" {
  with_site((team, site) => {
    id = team.request(site.chillers[0], 10, 12)
    expect not try_decision(id, "refused", supervisor, false)
    expect not try_decision(id, "approved", supervisor, true)
    expect try_decision(id, "approved", supervisor, false)
    expect not try_decision(id, "suspended", engineer, false)
    expect not try_decision(id, "start_refused", technician, false)
    expect not try_decision(id, "started", technician, true)
  })
}

test "the database keeps a permit's terms, an account's role and every decision" {
  with_site((team, site) => {
    id = team.request(site.chillers[0], 10, 12)
    expect try_outcome(id, "approved") and try_outcome(id, "canceled")

    with db.Pool = db.new_pool(), db.Db = test_db.of_scene() {
      expect db.execute("update permit set unit_id = 2") fails _
      expect db.execute("update permit set starts_at = starts_at - interval '1 hour'") fails _
      expect db.execute("update permit set ends_at = ends_at + interval '1 hour'") fails _
      expect db.execute("update permit set requested_by = 3") fails _
      expect db.execute("update account set role = 'supervisor' where id = 2") fails _
      expect db.execute("update account set name = 'Thomas' where id = 2") == 1
      expect db.execute("delete from decision where outcome = 'approved'") fails _
    }
  })
}

// Records an extension from and to these hours after the permit's end, and moves that end.
fn try_extension(id: Int, outcome: Str, by: Int, previous: Int, asked: Int, moved: Int) -> Bool {
  with db.Pool = db.new_pool(), db.Db = test_db.of_scene() {
    _ = db.execute("""
      with decided as (
        insert into decision (permit_id, outcome, decided_by, previous_ends_at, ends_at)
        select id, {outcome}, {by}, ends_at + {1h * previous}, ends_at + {1h * asked}
        from permit where id = {id} returning id),
      explained as (
        insert into shortfall select id, 1, 'A', now(), 900, 500, 400 from decided
        where {needs_shortfall(outcome)})
      update permit set ends_at = ends_at + {1h * moved} where id = {id}
      """) catch _ {
      return false
    }
  }

  true
}

test "the database moves a permit's end only for a supervisor's recorded extension" {
  with_site((team, site) => {
    go_to(9)
    id = team.add_approved(site.chillers[0], 9, 12)
    expect not try_extension(id, "extended", supervisor, 0, 1, 1)

    expect team.start(id).status() == 200
    for by in [1, technician, engineer] {
      expect not try_extension(id, "extended", by, 0, 1, 1)
      expect not try_extension(id, "extension_refused", by, 0, 1, 0)
    }

    for (previous, asked, moved) in [(0, 1, 0), (0, 1, 2), (-1, 1, 1), (0, -1, -1)] {
      expect not try_extension(id, "extended", supervisor, previous, asked, moved)
    }

    expect not try_extension(id, "extension_refused", supervisor, 0, 1, 1)
    expect try_extension(id, "extension_refused", supervisor, 0, 1, 0)
    expect try_extension(id, "extended", supervisor, 0, 1, 1)
  })
}

test "the database takes a start's time only from 30 minutes before the window to its end" {
  with_site((team, site) => {
    _ = team.add_approved(site.chillers[0], 10, 12)
    with db.Pool = db.new_pool(), db.Db = test_db.of_scene() {
      expect db.execute("update permit set started_at = starts_at - {30m + 1us}") fails _
      expect db.execute("update permit set started_at = starts_at - {30m}") == 1
      expect db.execute("update permit set started_at = ends_at - {1us}") == 1
      expect db.execute("update permit set started_at = ends_at") fails _
    }
  })
}

test "the database takes a request only from a technician" {
  with_server(() => {
    _ = add_team().add_unit("P", "pump", [])
    with db.Pool = db.new_pool(), db.Db = test_db.of_scene() {
      for by in 1..=4 {
        added = db.execute("""
          insert into permit (unit_id, starts_at, ends_at, work, requested_by)
          values (1, now(), now() + interval '1 hour', 'Paint it', {by})
          """) catch _ {
          0
        }

        expect (added == 1) == (by == technician)
      }
    }
  })
}

test "the scenes' audit refuses an unsafe approval, and a change that leaves one" {
  with_site((team, site) => {
    _ = team.add_approved(site.chillers[0], 12, 16)
    expect not try_outcome(team.request(site.chillers[1], 10, 13), "approved")
    expect try_outcome(team.request(site.chillers[1], 10, 12), "approved")

    with db.Pool = db.new_pool(), db.Db = test_db.of_scene() {
      expect db.execute("update hall set load_kw = 999") == 1
      expect db.execute("update hall set load_kw = 1000") fails _
      expect db.execute("update unit set is_in_service = false where id = 4") fails _
      expect db.execute("delete from supply where unit_id = 4") fails _
    }
  })
}

test "the scenes' audit refuses an unsafe extension, and a start beside overdue work" {
  with_site((team, site) => {
    go_to(9)
    late = team.add_started(site.chillers[0], 9, 10)
    next = team.add_approved(site.chillers[1], 11, 14)
    expect not try_extension(late, "extended", supervisor, 0, 2, 2)
    expect try_extension(late, "extended", supervisor, 0, 1, 1)

    go_to(11)
    expect not try_outcome(next, "started")
    expect team.finish(late).status() == 200 and try_outcome(next, "started")
  })
}
