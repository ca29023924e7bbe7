// Reads the plant from the database, as the values that the rules take.
import sql { Row }
import server/db { Tx }
import ./access
import ./permit { Permit, is_outage_of }
import ./plant { Hall, Load, Outage, Schedule, Unit, Window }
import ./refusal
import ./rule { is_safe }
import ./shortage { Shortfall, are_shortfalls_of }

data HallRow is Row { id: Int, name: Text, load_kw: Load }
data UnitRow is Row { hall_id: Int, unit: Unit }

// No hall or unit is lost, and none is counted twice or for another hall.
spec fn are_halls_of(halls: [Hall], hall_rows: [HallRow], unit_rows: [UnitRow]) -> Bool {
  (every row in hall_rows {
    any hall in halls { hall.id == row.id }
  })
    and every hall in halls {
      hall_rows.has(HallRow { id: hall.id, name: hall.name, load_kw: hall.load_kw })
        and hall.units == units_in(hall.id, unit_rows)
    }
}

spec fn units_in(hall_id: Int, rows: [UnitRow]) -> [Unit] {
  rows.filter(row => row.hall_id == hall_id).map(row => row.unit)
}

fn assemble(hall_rows: [HallRow], unit_rows: [UnitRow]) -> List<Hall> {
  claim are_halls_of(result, hall_rows, unit_rows)

  var found = Map<Int, Hall>()
  for row in hall_rows {
    found[row.id] = Hall { id: row.id, name: row.name, load_kw: row.load_kw, units: [] }
  }

  for i, row in unit_rows {
    invariant every id, hall in found {
      hall.id == id
        and hall_rows.has(HallRow { id: hall.id, name: hall.name, load_kw: hall.load_kw })
        and hall.units == units_in(id, unit_rows[..i])
    }

    edit hall = found.get(row.hall_id) else panic("a foreign key ties each supply to its hall")
    hall.units.push(row.unit)
  }

  found.values()
}

pub fn halls(edit tx: Tx, ids: [Int]) -> List<Hall> {
  claim if succeeds {
    any Tx.all<HallRow> returned hall_rows {
      any Tx.all<UnitRow> returned unit_rows { are_halls_of(result, hall_rows, unit_rows) }
    }
  }

  hall_rows = tx.all<HallRow>("select * from {access.halls()} where id = any({ids}) order by id")
  unit_rows = tx.all<UnitRow>("""
    select supply.hall_id, unit.id, unit.kind, supply.capacity_kw, unit.is_in_service
    from {access.supplies()} join {access.units()} on unit.id = supply.unit_id
    where supply.hall_id = any({ids})
    """)

  assemble(hall_rows, unit_rows)
}

// These are the halls that were read for these ids.
pub spec fn were_read_for(ids: [Int], found: [Hall]) -> Bool {
  any halls(_, asked) returned answer { asked == ids and answer == found }
}

pub fn all_halls(edit tx: Tx) -> List<Hall> {
  claim if succeeds {
    any Tx.all<Int> returned ids { were_read_for(ids, result) }
  }

  ids = tx.all<Int>("select id from {access.halls()}")
  halls(edit tx, ids)
}

fn halls_served_by(edit tx: Tx, unit_id: Int) -> List<Hall> {
  claim if succeeds {
    any Tx.all<Int> returned ids { were_read_for(ids, result) }
  }

  ids = tx.all<Int>("select hall_id from {access.supplies()} where unit_id = {unit_id}")
  halls(edit tx, ids)
}

// The halls that this outage's unit serves were read, and so was the other work in its window.
// `found` has the outage's shortfalls with those, so it's empty only if the outage is safe.
pub spec fn were_shortfalls_found(wanted: Outage, now: Moment, found: [Shortfall]) -> Bool {
  any halls_served_by(_, unit_id) returned affected {
    unit_id == wanted.unit_id and any counted_outages(_, _, _, _) returned counted {
      were_counted_for(affected, wanted.window, now, counted)
        and found.is_empty() == is_safe(wanted, affected, counted + [wanted])
        and are_shortfalls_of(found, wanted, affected, counted + [wanted])
    }
  }
}

// The halls that would be short, and the other work that has their units offline then.
pub data Obstacles { shortfalls: List<Shortfall>, other_permit_ids: List<Int> }

// What would stand in the way of this outage, with the records as they now are.
pub fn obstacles(edit tx: Tx, wanted: Outage, now: Moment) -> Obstacles {
  claim if succeeds { were_shortfalls_found(wanted, now, result.shortfalls) }
  claim if succeeds {
    any counted_outages(_, affected, _, _) returned counted {
      refusal.are_other_permits(
        result.other_permit_ids, result.shortfalls, wanted, affected, counted,
      )
    }
  }

  affected = halls_served_by(edit tx, wanted.unit_id)
  counted = counted_outages(edit tx, affected, wanted.window, now)
  shortfalls = shortage.shortfalls(affected, counted, wanted)
  other_permit_ids = refusal.other_permit_ids(affected, counted, wanted, shortfalls)
  Obstacles { shortfalls, other_permit_ids }
}

// These are the outages that were read for these halls and this window, and those that are overdue
// by `now` have no end.
pub spec fn were_counted_for(halls: [Hall], window: Window, now: Moment, found: [Outage]) -> Bool {
  any schedule(_, asked, period) returned answer {
    asked == halls and period == window and found == rule.with_overruns(answer.if_on_time, now)
  }
}

// The outages that count against these halls in the window.
pub fn counted_outages(edit tx: Tx, halls: [Hall], window: Window, now: Moment) -> List<Outage> {
  claim if succeeds { were_counted_for(halls, window, now, result) }

  schedule(edit tx, halls, window).as_of(now)
}

// The work on these halls' units that's approved and overlaps the window, or is started. Started
// work is read whatever its window, since it may be overdue. That also has any two starts or
// extensions in a hall conflict, so that one always sees the other.
pub fn schedule(edit tx: Tx, halls: [Hall], window: Window) -> Schedule {
  claim if succeeds {
    any Tx.all<Permit> returned permits {
      result.if_on_time.size == permits.size
        and every i, permit in permits { is_outage_of(result.if_on_time[i], permit) }
    }
  }

  unit_ids = halls.flat_map(hall => hall.units.map(unit => unit.id))
  permits = tx.all<Permit>("""
    select * from {access.permits()}
    where unit_id = any({unit_ids}) and (status = 'started'
      or status = 'approved' and ends_at > {window.starts_at} and starts_at < {window.ends_at})
    order by (
      select max(decision.id) from {access.decisions()}
      where decision.permit_id = permit.id and decision.outcome = 'approved')
    """)

  Schedule { if_on_time: permits.map(permit => permit.outage()) }
}
