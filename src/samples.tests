// Small plants for the tests of the rules.
import ./plant { Capacity, Hall, Load, Outage, Schedule, Unit, Window }
import ./recheck { Finding }

pub fn hour(n: Int) -> Moment { Moment.from_seconds(n * 3600) }

pub fn hours(start: Int, end: Int) -> Window {
  Window { starts_at: hour(start), ends_at: hour(end) }
}

pub fn outage(permit_id: Int, unit_id: Int, start: Int, end: Int) -> Outage {
  Outage { permit_id, unit_id, window: hours(start, end) }
}

pub fn started(permit_id: Int, unit_id: Int, start: Int, end: Int) -> Outage {
  Outage { ..outage(permit_id, unit_id, start, end), is_started: true }
}

// The chillers' ids count from 1, and the pumps' from 11.
pub fn hall_with(load_kw: Load, chillers: [Capacity], pumps: [Capacity]) -> Hall {
  var units = List<Unit>()
  for i, capacity_kw in chillers { units.push(Unit { id: 1 + i, kind: :chiller, capacity_kw }) }
  for i, capacity_kw in pumps { units.push(Unit { id: 11 + i, kind: :pump, capacity_kw }) }
  Hall { id: 1, name: "A", load_kw, units }
}

pub fn ids(findings: [Finding]) -> List<Int> { findings.map(finding => finding.permit_id) }

pub fn scheduled(take outages: List<Outage>) -> Schedule { Schedule { if_on_time: outages } }

// This has room for two chillers to be offline below 1,000 kW, and for one below 1,500 kW.
pub fn five_chillers(load_kw: Load) -> List<Hall> {
  [hall_with(load_kw, [500, 500, 500, 500, 500], [4000, 4000])]
}
