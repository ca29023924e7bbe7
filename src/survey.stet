// Reads the plant from the database, as the values that the rules take.
import sql { Row }
import server/db { Tx }
import ./access
import ./cooling { Shortfall }
import ./permit { Permit }
import ./plant { Hall, Load, Outage, Unit, Window }

data HallRow is Row { id: Int, name: Text, load_kw: Load }
data UnitRow is Row { hall_id: Int, unit: Unit }

pub fn halls(edit tx: Tx, ids: [Int]) -> List<Hall> {
  var found = Map<Int, Hall>()
  for hall in tx.all<HallRow>("select * from {access.halls()} where id = any({ids}) order by id") {
    found[hall.id] = Hall { id: hall.id, name: hall.name, load_kw: hall.load_kw, units: [] }
  }

  units = tx.all<UnitRow>("""
    select supply.hall_id, unit.id, unit.kind, supply.capacity_kw, unit.is_in_service
    from {access.supplies()} join {access.units()} on unit.id = supply.unit_id
    where supply.hall_id = any({ids})
    """)

  for each in units {
    edit hall = found.get(each.hall_id) else panic("a foreign key ties each supply to its hall")
    hall.units.push(each.unit)
  }

  found.values()
}

pub fn all_halls(edit tx: Tx) -> List<Hall> {
  ids = tx.all<Int>("select id from {access.halls()}")
  halls(edit tx, ids)
}

fn halls_served_by(edit tx: Tx, unit_id: Int) -> List<Hall> {
  ids = tx.all<Int>("select hall_id from {access.supplies()} where unit_id = {unit_id}")
  halls(edit tx, ids)
}

// What would stand in the way of approving this outage, with the records as they now are.
pub fn shortfalls(edit tx: Tx, wanted: Outage) -> List<Shortfall> {
  affected = halls_served_by(edit tx, wanted.unit_id)
  cooling.shortfalls(affected, approved_outages(edit tx, affected, wanted.window), wanted)
}

// The approved outages of these halls' units that overlap the window, in the order of approval.
pub fn approved_outages(edit tx: Tx, halls: [Hall], window: Window) -> List<Outage> {
  unit_ids = halls.flat_map(hall => hall.units.map(unit => unit.id))
  permits = tx.all<Permit>("""
    select * from {access.permits()}
    where status = 'approved' and unit_id = any({unit_ids})
      and ends_at > {window.starts_at} and starts_at < {window.ends_at}
    order by (select max(decision.id) from {access.decisions()} where decision.permit_id = permit.id)
    """)

  permits.map(permit => permit.outage())
}
