// A permit, and what may be done with it at each point in its life.
import json { Json }
import sql { Row }
import server/row_ids

// A permit is pending until its first decision, and then has the outcome of its latest.
pub type Status = pending | approved | refused | suspended | canceled | finished
pub Status is Json
pub Status is Row

pub data Permit is Json, Row {
  id: Int,
  unit_id: Int,
  starts_at: Moment,
  ends_at: Moment,
  work: Text,
  requested_by: Int,
  requested_at: Moment,
  status: Status,
}

// A permit is never deleted, so a repeated request may always be shown its text.
pub Permit is row_ids.Searchable { skip work }
