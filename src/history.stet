// The record of decisions. A permit's status is changed here, and nowhere else.
import sql { Row }
import server/db { Tx }
import server/row
import ./access
import ./cooling { Shortfall }
import ./permit { Permit, Status }

data ShortfallRow is Row { decision_id: Int, shortfall: Shortfall }

// Saves a decision and the shortfalls that led to it, and returns the permit as it now is.
pub fn record(
  edit tx: Tx,
  permit_id: Int,
  outcome: Status,
  by: Int,
  shortfalls: [Shortfall],
) -> Permit {
  decision_id = row.required(tx.execute_one<Int>("""
    insert into {access.new_decisions()} (permit_id, outcome, decided_by)
    values ({permit_id}, {outcome}, {by}) returning id
    """))

  rows = shortfalls.map(shortfall => ShortfallRow { decision_id, shortfall })
  _ = tx.insert_all(access.shortfalls(), rows)

  row.required(
    tx.execute_one<Permit>(
      "update {access.permits_to_decide()} set status = {outcome} where id = {permit_id} returning *"
    )
  )
}
