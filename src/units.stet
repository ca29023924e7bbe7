// The routes for chillers and pumps, and the halls that each serves.
import error
import format { Flat }
import json { Json }
import sql { Row }
import server/db { Page, Tx }
import server/http { Created, SignedIn }
import server/row
import server/row_ids
import server/verbs { Verbs }
import ./access { Engineer }
import ./changes
import ./fallout { Fallout }
import ./inputs { Name, Paging }
import ./plant { Capacity, Kind }

pub fn add_routes(edit router: http.Router<Text>) {
  router.change("POST /units", add_unit)
  router.query("GET /units", list_units)
  router.query("GET /units/:id", show_unit)
}

pub data Supply is Json, Row { hall_id: Int, capacity_kw: Capacity }

pub data UnitFields is Json {
  name: Name,
  kind: Kind,
  is_in_service: Bool = true,
  serves: List<Supply>,
}

pub data UnitRecord is Json {
  id: Int,
  name: Name,
  kind: Kind,
  is_in_service: Bool,
  serves: List<Supply>,
}

// A unit is never deleted, so a repeated request may always be shown its name.
pub UnitRecord is row_ids.Searchable { skip name }

data UnitRow is Row { id: Int, name: Name, kind: Kind, is_in_service: Bool }
data SupplyRow is Row { unit_id: Int, supply: Supply }

fn with_supplies(edit tx: Tx, units: [UnitRow]) -> List<UnitRecord> {
  ids = units.map(unit => unit.id)
  rows = tx.all<SupplyRow>(
    "select * from {access.supplies()} where unit_id = any({ids}) order by hall_id"
  )
  units.map(unit => UnitRecord {
    id: unit.id,
    name: unit.name,
    kind: unit.kind,
    is_in_service: unit.is_in_service,
    serves: rows.filter(each => each.unit_id == unit.id).map(each => each.supply),
  })
}

fn find_unit(edit tx: Tx, id: Int) -> UnitRecord {
  unit = error.found(tx.find<UnitRow>(access.units(), id))
  with_supplies(edit tx, [unit])[0]
}

fn add_supplies(engineer: Engineer, edit tx: Tx, unit_id: Int, serves: [Supply]) {
  hall_ids = serves.map(supply => supply.hall_id)
  known = tx.all<Int>("select id from {access.halls()} where id = any({hall_ids})")
  if known.size != serves.size {
    fail error.with_field(error.bad_request("must name halls that exist, once each"), "serves")
  }

  _ = tx.insert_all(
    access.supplies_for(engineer),
    serves.map(supply => SupplyRow { unit_id, supply }),
  )
}

// A new unit has no permits and takes no cooling away (rule.new_unit_does_no_harm), so no approval
// needs another look.
fn add_unit(engineer: Engineer, edit tx: Tx, new: UnitFields) -> Created<UnitRecord> {
  id = row.required(tx.execute_one<Int>("""
    insert into {access.units_for(engineer)} (name, kind, is_in_service)
    values ({new.name}, {new.kind}, {new.is_in_service}) returning id
    """))

  add_supplies(engineer, edit tx, id, new.serves)
  Created(find_unit(edit tx, id))
}

data Filter is http.Query { hall_id: Int? = none }

fn list_units(_: SignedIn<Text>, edit tx: Tx, filter: Filter, paging: Paging) -> Page<UnitRecord> {
  var rows = access.units()
  if filter.hall_id is some(hall_id) {
    rows = rows.where(
      "id in (select supply.unit_id from {access.supplies()} where supply.hall_id = {hall_id})"
    )
  }

  page = tx.page<UnitRow>(rows, "id", paging.page())
  Page { items: with_supplies(edit tx, page.items), next: page.next }
}

fn show_unit(_: SignedIn<Text>, edit tx: Tx, id: Int) -> UnitRecord { find_unit(edit tx, id) }

// Returns the halls that the unit served, and those that it serves now.
fn write_unit(engineer: Engineer, edit tx: Tx, id: Int, new: UnitFields) -> List<Int> {
  claim if succeeds {
    every supply in new.serves { result.has(supply.hall_id) }
  }

  claim if succeeds {
    any Tx.execute_all<Int> returned served {
      every hall_id in served { result.has(hall_id) }
    }
  }

  tx.must_change("""
    update {access.units_for(engineer)}
    set name = {new.name}, kind = {new.kind}, is_in_service = {new.is_in_service} where id = {id}
    """)
  served = tx.execute_all<Int>(
    "delete from {access.supplies_for(engineer)} where unit_id = {id} returning hall_id"
  )
  add_supplies(engineer, edit tx, id, new.serves)
  served + new.serves.map(supply => supply.hall_id)
}

pub data ChangedUnit is Json { unit: UnitRecord, fallout: Flat<Fallout> }

// changes.stet adds this route.
pub fn change_unit(
  engineer: Engineer,
  edit tx: Tx,
  id: Int,
  patch: http.Patch<UnitFields>,
) -> ChangedUnit {
  // A change is only saved if the approvals in all of its halls are settled after it.
  claim if succeeds {
    write_unit never failed and after write_unit returned written {
      every hall_id in written { fallout.was_settled(hall_id) }
    }
  }

  // What the patch leaves out is read once no other change can overtake it.
  claim before find_unit(_, _) { changes.hold_others_off returned _ }

  // The engineer is told what that found.
  claim if succeeds { fallout.settle returned result.fallout.value }

  changes.hold_others_off(edit tx)
  UnitRecord { id: _, name, kind, is_in_service, serves } = find_unit(edit tx, id)
  new = patch.applied_to(UnitFields { name, kind, is_in_service, serves })
  hall_ids = write_unit(engineer, edit tx, id, new)
  ChangedUnit {
    unit: find_unit(edit tx, id),
    fallout: Flat(fallout.settle(engineer, edit tx, hall_ids)),
  }
}
