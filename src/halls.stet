// The routes for halls and their heat loads.
import error
import format { Flat }
import json { Json }
import sql { Row }
import server/db { Page, Tx }
import server/http { Created, SignedIn }
import server/row
import server/row_ids
import server/verbs { Verbs }
import ./access { Engineer }
import ./changes
import ./fallout { Fallout }
import ./inputs { Name, Paging }
import ./plant { Load }

pub fn add_routes(edit router: http.Router<Text>) {
  router.change("POST /halls", add_hall)
  router.read("GET /halls", list_halls)
  router.read("GET /halls/:id", show_hall)
}

pub data HallFields is Json, Row { name: Name, load_kw: Load }
pub data HallRecord is Json, Row { id: Int, name: Name, load_kw: Load }

// A hall is never deleted, so a repeated request may always be shown its name.
pub HallRecord is row_ids.Searchable { skip name }

// A new hall has no units, so no approval needs another look.
fn add_hall(engineer: Engineer, edit tx: Tx, new: HallFields) -> Created<HallRecord> {
  Created(row.required(tx.execute_one<HallRecord>("""
    insert into {access.halls_for(engineer)} (name, load_kw) values ({new.name}, {new.load_kw})
    returning *
    """)))
}

fn list_halls(_: SignedIn<Text>, paging: Paging) -> Page<HallRecord> {
  db.page<HallRecord>(access.halls(), "id", paging.page())
}

fn show_hall(_: SignedIn<Text>, id: Int) -> HallRecord {
  error.found(db.find<HallRecord>(access.halls(), id))
}

fn write_hall(engineer: Engineer, edit tx: Tx, id: Int, new: HallFields) {
  tx.must_change("""
    update {access.halls_for(engineer)} set name = {new.name}, load_kw = {new.load_kw}
    where id = {id}
    """)
}

pub data ChangedHall is Json { hall: HallRecord, fallout: Flat<Fallout> }

// changes.stet adds this route.
pub fn change_hall(
  engineer: Engineer,
  edit tx: Tx,
  id: Int,
  patch: http.Patch<HallFields>,
) -> ChangedHall {
  // A change is only saved if the hall's approvals are settled after it.
  claim if succeeds {
    after write_hall(_, _, written, _) returned _ { fallout.was_settled(written) }
  }

  // What the patch leaves out is read once no other change can overtake it.
  claim before Tx.one(_, _) { changes.hold_others_off returned _ }

  // The engineer is told what that found.
  claim if succeeds { fallout.settle returned result.fallout.value }

  changes.hold_others_off(edit tx)
  current = error.found(tx.one<HallFields>("select * from {access.halls()} where id = {id}"))
  new = patch.applied_to(current)
  write_hall(engineer, edit tx, id, new)
  ChangedHall {
    hall: HallRecord { id, name: new.name, load_kw: new.load_kw },
    fallout: Flat(fallout.settle(engineer, edit tx, [id])),
  }
}
