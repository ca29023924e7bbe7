// Small plants for the tests of the rules.
import ./plant { Capacity, Hall, Load, Outage, Unit, Window }

pub fn hour(n: Int) -> Moment { Moment.from_seconds(n * 3600) }

pub fn hours(start: Int, end: Int) -> Window {
  Window { starts_at: hour(start), ends_at: hour(end) }
}

pub fn outage(permit_id: Int, unit_id: Int, start: Int, end: Int) -> Outage {
  Outage { permit_id, unit_id, window: hours(start, end) }
}

pub fn started(permit_id: Int, unit_id: Int, start: Int, end: Int) -> Outage {
  Outage { ..outage(permit_id, unit_id, start, end), is_started: true }
}

// The chillers' ids count from 1, and the pumps' from 11.
pub fn hall_with(load_kw: Load, chillers: [Capacity], pumps: [Capacity]) -> Hall {
  var units = List<Unit>()
  for i, capacity_kw in chillers { units.push(Unit { id: 1 + i, kind: :chiller, capacity_kw }) }
  for i, capacity_kw in pumps { units.push(Unit { id: 11 + i, kind: :pump, capacity_kw }) }
  Hall { id: 1, name: "A", load_kw, units }
}
