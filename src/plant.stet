// The halls, their equipment and its planned outages, as plain values.
import json { Json }
import sql { Row }
import time
import ./rule

// Loads and capacities are both heat, in whole kilowatts.
const max_kw = 1_000_000_000
pub type Load = Int where 0 <= it <= max_kw
pub type Capacity = Int where 1 <= it <= max_kw

pub type Kind = chiller | pump
pub Kind is Json
pub Kind is Row

// A unit as one hall sees it. If it serves several, it has a capacity for each.
pub data Unit is Row { id: Int, kind: Kind, capacity_kw: Capacity, is_in_service: Bool = true }

pub data Hall { id: Int, name: Text, load_kw: Load, units: List<Unit> }

// An offset can take a time past the years that RFC 3339 can write, and no client could read it.
pub type Time = Moment
  where time.min_millis <= it.ms() <= time.max_millis, "must be in the years 0 to 9999"

// A window that ends here has no end, since it's after any time that a caller can name.
pub const end_of_time = Moment.from_ms(time.max_millis + 1)

// A window includes its start and not its end, so one permit can begin as another ends.
pub data Window { starts_at: Moment, ends_at: Moment } where starts_at < ends_at

// The time for which a permit takes a unit offline. Until it's started, that's only a plan.
pub data Outage { permit_id: Int, unit_id: Int, window: Window, is_started: Bool = false }

pub fn Window.has(self, at: Moment) -> Bool { @starts_at <= at < @ends_at }
pub fn Window.surrounds(self, at: Moment) -> Bool { @starts_at < at < @ends_at }

pub fn Window.overlaps(self, other: Window) -> Bool {
  @starts_at < other.ends_at and other.starts_at < @ends_at
}

pub fn Hall.is_served_by(self, unit_id: Int) -> Bool { @units.any(unit => unit.id == unit_id) }

// It hasn't been started, and still could be.
pub fn Outage.is_ahead(self, now: Moment) -> Bool { not @is_started and now < @window.ends_at }

// The outage as it's counted now. Overdue work has no end.
pub fn Outage.as_of(self, now: Moment) -> Outage {
  claim result == rule.as_of(self, now)

  if not @is_started or now < @window.ends_at { return self }
  Outage { ..self, window: Window { ..@window, ends_at: max(@window.ends_at, end_of_time) } }
}

// The part of an outage that's still to come.
pub fn Outage.remainder(self, now: Moment) -> Outage {
  require now < @window.ends_at
  claim result == rule.rest_of(self, now)
  claim result.permit_id == @permit_id and result.unit_id == @unit_id
  claim every at: Moment {
    rule.is_during(at, result.window) == (rule.is_during(at, @window) and at >= now)
  }

  window = Window { starts_at: max(@window.starts_at, now), ends_at: @window.ends_at }
  Outage { ..self, window }
}

// Approved and started work, in the order of approval. Each outage here ends with its permit's
// window, so the unit of overdue work looks as if it were running again. Only a suspension is
// decided on that supposition. Everything else counts `as_of(now)`.
pub data Schedule { if_on_time: List<Outage> }

// When each unit has to be counted as offline. Overdue work has no end.
pub fn Schedule.as_of(self, now: Moment) -> List<Outage> {
  claim result == rule.with_overruns(@if_on_time, now)

  @if_on_time.map(outage => outage.as_of(now))
}
