// Who is calling, and which tables they may change. A statement takes each table from one of these
// functions, and one that allows writing asks for the caller whose job that is.

import error
import json { Json }
import keys
import sql { Row }
import server/auth
import server/http { SignedIn }
import server/tables
import server/verbs { NoDatabase }

// ## Callers
// An account has one role, which never changes. Roles have no rank: a supervisor can't do a
// technician's job, so nobody approves their own permit.
pub type Role = technician | supervisor | engineer | admin
pub Role is Json
pub Role is Row

// The first migration adds this account.
pub const first_admin_id = 1

data TokenOwner is Row { id: Int, role: Role }

// The first admin's token is a setting. Every other is stored, as its hash.
pub fn sign_in(request: http.SignInRequest, admin_token: keys.Key) -> auth.SignIn<Text> {
  proof = auth.verify_key("ADMIN_TOKEN", request.bearer(), admin_token) catch e {
    return auth.key_unavailable(e)
  }

  if proof is not none {
    return auth.by_proof_lookup(proof, _ => :found("{first_admin_id}", Int(Role.admin)))
  }

  auth.by_hash(request.bearer(), hash => {
    owner = Accounts.whole().find_by_token<TokenOwner>("token_hash", hash) else return :unknown
    :found("{owner.id}", Int(owner.role))
  })
}

// Returns the caller's account id, or fails with 403 unless they have this role.
fn id_in_role(by: SignedIn<Text>, role: Role) -> Int {
  claim if succeeds { by.role == Int(role) }

  if by.role != Int(role) { fail error.forbidden("your role may not do that") }
  by.id.to_int() else panic("sign_in gives each caller their account's id")
}

pub check Admin { pub id: Int }

pub Admin is verbs.Caller<Text> {
  checks = ["admin"]
  fn admit(take by: SignedIn<Text>, _given: (), edit _tx: NoDatabase) -> Admin {
    Admin { id: id_in_role(by, :admin) }
  }
}

pub check Engineer { pub id: Int }

pub Engineer is verbs.Caller<Text> {
  checks = ["engineer"]
  fn admit(take by: SignedIn<Text>, _given: (), edit _tx: NoDatabase) -> Engineer {
    Engineer { id: id_in_role(by, :engineer) }
  }
}

pub check Technician { pub id: Int }

pub Technician is verbs.Caller<Text> {
  checks = ["technician"]
  fn admit(take by: SignedIn<Text>, _given: (), edit _tx: NoDatabase) -> Technician {
    Technician { id: id_in_role(by, :technician) }
  }
}

pub check Supervisor { pub id: Int }

pub Supervisor is verbs.Caller<Text> {
  checks = ["supervisor"]
  fn admit(take by: SignedIn<Text>, _given: (), edit _tx: NoDatabase) -> Supervisor {
    Supervisor { id: id_in_role(by, :supervisor) }
  }
}

// Someone who may start and close permits: any for a supervisor, and only their own for a
// technician.
pub check Operator { pub id: Int, is_supervisor: Bool }

pub Operator is verbs.Caller<Text> {
  checks = ["technician or supervisor"]
  fn admit(take by: SignedIn<Text>, _given: (), edit _tx: NoDatabase) -> Operator {
    is_supervisor = by.role == Int(Role.supervisor)
    Operator {
      id: id_in_role(by, if is_supervisor { :supervisor } else { :technician }),
      is_supervisor,
    }
  }
}

pub fn Operator.may_act_for(self, requested_by: Int) -> Bool {
  @is_supervisor or @id == requested_by
}

// ## Tables
// Everyone who is signed in may read all but the accounts.

pub type Accounts {}

Accounts is tables.Shared {
  name = "account"
  fixed = ["role"]
}

pub fn accounts_for(_: Admin) -> sql.Writable<Accounts, sql.Everyone> { Accounts.rows() }

pub type Halls {}
Halls is tables.Shared { name = "hall" }

pub fn halls() -> sql.Rows<Halls> { Halls.rows().read_only() }
pub fn halls_for(_: Engineer) -> sql.Writable<Halls, sql.Everyone> { Halls.rows() }

pub type Units {}
Units is tables.Shared { name = "unit" }

pub fn units() -> sql.Rows<Units> { Units.rows().read_only() }
pub fn units_for(_: Engineer) -> sql.Writable<Units, sql.Everyone> { Units.rows() }

pub type Supplies {}
Supplies is tables.Shared { name = "supply" }

pub fn supplies() -> sql.Rows<Supplies> { Supplies.rows().read_only() }
pub fn supplies_for(_: Engineer) -> sql.Writable<Supplies, sql.Everyone> { Supplies.rows() }

pub type Permits {}

// An approval is for one unit and one start, so those never change. Its end can be extended.
Permits is tables.Shared {
  name = "permit"
  fixed = ["unit_id", "starts_at", "requested_by"]
}

pub fn permits() -> sql.Rows<Permits> { Permits.rows().read_only() }

pub fn new_permits_for(technician: Technician) -> sql.Writable<Permits, sql.Everyone> {
  Permits.rows().restrict_to("status = 'pending' and requested_by = {technician.id}")
}

// A permit's status or end only changes along with a new decision. package.stet lets only
// history.stet have the three tables that that writes.
pub fn permits_to_decide() -> sql.Writable<Permits, sql.Everyone> { Permits.rows() }

pub type Decisions {}
Decisions is tables.Shared { name = "decision" }

pub fn decisions() -> sql.Rows<Decisions> { Decisions.rows().read_only() }
pub fn new_decisions() -> sql.Writable<Decisions, sql.Everyone> { Decisions.rows() }

pub type Shortfalls {}
Shortfalls is tables.Shared { name = "shortfall" }

pub fn shortfalls() -> sql.Writable<Shortfalls, sql.Everyone> { Shortfalls.rows() }
