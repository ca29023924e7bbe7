// A permit, and what may be done with it at each point in its life.
import json { Json }
import sql { Row }
import server/row_ids
import ./plant { Outage, Window }

// A permit is pending until its first decision, and then has the outcome of its latest.
pub type Status = pending | approved | refused | suspended | canceled | finished
pub Status is Json
pub Status is Row

pub data Permit is Json, Row {
  id: Int,
  unit_id: Int,
  starts_at: Moment,
  ends_at: Moment,
  work: Text,
  requested_by: Int,
  requested_at: Moment,
  status: Status,
}

// A permit is never deleted, so a repeated request may always be shown its text.
pub Permit is row_ids.Searchable { skip work }

pub fn Permit.outage(self) -> Outage {
  window = Window { starts_at: @starts_at, ends_at: @ends_at }
  Outage { permit_id: @id, unit_id: @unit_id, window }
}

// A refusal isn't final, since the work or the load that was in the way may change.
pub fn Permit.awaits_approval(self, now: Moment) -> Bool {
  @status is :pending | :refused | :suspended and now < @ends_at
}
