// The record of decisions. A permit's status and its times are changed here, and nowhere else.
import json { Json }
import sql { Row }
import server/db { Page, Tx }
import server/row
import ./access
import ./permit { Extension, Outcome, Permit }
import ./recheck { Finding }
import ./shortage { Shortfall }

data ShortfallRow is Row { decision_id: Int, shortfall: Shortfall }

// What a caller asked for. A start has the time that it was checked for.
pub type Action = approve | start(Moment) | extend(Extension) | cancel | finish

// `by` is an account's id. An approval, a start or an extension is refused if it has shortfalls.
pub data NewDecision { permit_id: Int, action: Action, by: Int, shortfalls: [Shortfall] = [] }

pub fn NewDecision.outcome(self) -> Outcome {
  // So `record` never suspends a permit. Only `suspend` does, for what a review found.
  claim result is not :suspended

  is_granted = @shortfalls.is_empty()
  match @action {
    :approve => if is_granted { :approved } else { :refused }
    :start(_) => if is_granted { :started } else { :start_refused }
    :extend(_) => if is_granted { :extended } else { :extension_refused }
    :cancel => :canceled
    :finish => :finished
  }
}

pub fn NewDecision.started_at(self) -> Moment? {
  // No other decision moves the time of a start.
  claim result is none or @outcome() is :started

  if @action is :start(at) and @shortfalls.is_empty() { at } else { none }
}

pub fn NewDecision.extension(self) -> Extension? {
  if @action is :extend(asked) { asked } else { none }
}

// Saves a decision and the shortfalls that led to it, and returns the permit as it now is. A start
// is dated by the time that it was checked for, and not by when its transaction began.
pub fn record(edit tx: Tx, new: NewDecision) -> Permit {
  (outcome, started_at, extension) = (new.outcome(), new.started_at(), new.extension())
  (previous_ends_at, ends_at) = (extension?.previous_ends_at, extension?.ends_at)
  decision_id = row.required(tx.execute_one<Int>("""
    insert into {access.new_decisions()}
      (permit_id, outcome, decided_by, decided_at, previous_ends_at, ends_at)
    values (
      {new.permit_id}, {outcome}, {new.by}, coalesce({started_at}, now()),
      {previous_ends_at}, {ends_at})
    returning id
    """))

  rows = new.shortfalls.map(shortfall => ShortfallRow { decision_id, shortfall })
  _ = tx.insert_all(access.shortfalls(), rows)

  granted_end: Moment? = if outcome is :extended { ends_at } else { none }
  row.required(tx.execute_one<Permit>("""
    update {access.permits_to_decide()}
    set status = {outcome.status}, ends_at = coalesce({granted_end}, ends_at),
      started_at = coalesce({started_at}, started_at)
    where id = {new.permit_id} returning *
    """))
}

data Added is Row { id: Int, permit_id: Int }

// Does what `record` would for each of these suspensions, in three statements however many they
// are.
pub fn suspend(edit tx: Tx, findings: [Finding], by: Int) {
  if findings.is_empty() { return }

  permit_ids = findings.map(finding => finding.permit_id)
  added = tx.execute_all<Added>("""
    insert into {access.new_decisions()} (permit_id, outcome, decided_by)
    select permit_id, 'suspended', {by} from unnest({permit_ids}::bigint[]) as permit_id
    returning id, permit_id
    """)

  decision_ids = Map.of(added, each => (each.permit_id, each.id))
  rows = findings.flat_map(finding => {
    decision_id = decision_ids.get(finding.permit_id) else panic("each permit got a decision")
    finding.shortfalls.map(shortfall => ShortfallRow { decision_id, shortfall })
  })

  _ = tx.insert_all(access.shortfalls(), rows)
  tx.must_change(
    "update {access.permits_to_decide()} set status = 'suspended' where id = any({permit_ids})"
  )
}

data DecisionRow is Row {
  id: Int,
  outcome: Outcome,
  decided_by: Int,
  decided_at: Moment,
  previous_ends_at: Moment?,
  ends_at: Moment?,
}

// Only an extension's decision has the two ends.
pub data Decision is Json {
  outcome: Outcome,
  decided_by: Int,
  decided_at: Moment,
  previous_ends_at: Moment?,
  ends_at: Moment?,
  shortfalls: List<Shortfall>,
}

// A permit's decisions, oldest first.
pub fn decisions(edit tx: Tx, permit_id: Int, wanted: db.PageRequest) -> Page<Decision> {
  page = tx.page<DecisionRow>(access.decisions().where("permit_id = {permit_id}"), "id", wanted)
  ids = page.items.map(decision => decision.id)
  rows = tx.all<ShortfallRow>(
    "select * from {access.shortfalls()} where decision_id = any({ids}) order by hall_id"
  )

  items = page.items.map(decision => Decision {
    outcome: decision.outcome,
    decided_by: decision.decided_by,
    decided_at: decision.decided_at,
    previous_ends_at: decision.previous_ends_at,
    ends_at: decision.ends_at,
    shortfalls: rows.filter(each => each.decision_id == decision.id).map(each => each.shortfall),
  })

  Page { items, next: page.next }
}
