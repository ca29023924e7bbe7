// How much cooling a hall would have at one moment, after one more failure.
import ./plant { Hall, Kind, Outage, Unit }
import ./rule { after_failure, is_offline }

// The ids of the units that an outage has offline at this moment.
pub fn offline_at(outages: [Outage], at: Moment) -> Set<Int> {
  claim every id: Int { result.has(id) == is_offline(id, outages, at) }

  var offline = Set<Int>()
  for outage in outages {
    if outage.window.has(at) { offline.add(outage.unit_id) }
  }

  offline
}

spec fn outputs_without(units: [Unit], kind: Kind, offline: Set<Int>) -> [Int] {
  units.map(unit => {
    if unit.kind == kind and unit.is_in_service and not offline.has(unit.id) {
      unit.capacity_kw
    } else {
      0
    }
  })
}

// The running capacity of one kind, less that of its largest running unit.
pub fn firm_kw(units: [Unit], kind: Kind, offline: Set<Int>) -> Int {
  claim result == rule.without_largest(outputs_without(units, kind, offline))

  spec outputs = outputs_without(units, kind, offline)
  var total = 0, largest = 0
  for i, unit in units {
    invariant total == outputs[..i].sum()

    if unit.kind == kind and unit.is_in_service and not offline.has(unit.id) {
      total += unit.capacity_kw
      largest = max(largest, unit.capacity_kw)
    }
  }

  total - largest
}

// The hall's cooling after the worst single failure.
pub fn cooling_kw(hall: Hall, outages: [Outage], at: Moment) -> Int {
  claim result == after_failure(hall, outages, at)

  offline = offline_at(outages, at)
  prove outputs_without(hall.units, :chiller, offline) == rule.outputs(hall, :chiller, outages, at)
  min(firm_kw(hall.units, :chiller, offline), firm_kw(hall.units, :pump, offline))
}
