// Helpers for the scenes, which run the real server beside an empty database, on a simulated
// network and clock.
import json { Json }
import keys { FakeKeys }
import server/db { Schema }
import server/scenarios { Reply, TestClient, as_user, move_clock }
import server/test_db
import ./audit
import ./database
import ./main

const admin_token: Str = "the admin's token for tests"

// The test database accepts any client, so its password is empty.
pub fn test_keys() -> FakeKeys {
  FakeKeys.with_keys([("DATABASE_URL", "".bytes), ("ADMIN_TOKEN", admin_token.bytes)])
}

// Every time in a scene is counted from the midnight that begins 2027-03-01.
pub fn clock_at(hour: Int, minute: Int = 0) -> Moment {
  Moment.from_seconds(1_803_859_200) + 1h * hour + 1m * minute
}

// The same, as a request or a reply has it.
pub fn time_at(hour: Int, minute: Int = 0) -> Text { "{clock_at(hour, minute)}" }

pub fn go_to(hour: Int, minute: Int = 0) { move_clock(clock_at(hour, minute) - Clock.now()) }

// The scene begins at that midnight.
pub fn with_server(scene: fn()) {
  test_db.run(main.main, database.Migrations.steps, inserts: audit.statements(), () => {
    go_to(0)
    scene()
  })
}

pub fn with_token(name: Str, token: Str) -> TestClient {
  as_user(name).with_header("authorization", "Bearer {token}")
}

pub fn admin() -> TestClient { with_token("admin", admin_token) }

pub fn add_account(name: Str, role: Str) -> TestClient {
  body = json.object().put("name", name).put("role", role).finish()
  with_token(name, admin().post("/accounts", body).text_at("token"))
}

// One person in each role. Their accounts' ids are 2, 3 and 4.
pub data Team { technician: TestClient, supervisor: TestClient, engineer: TestClient }

pub fn add_team() -> Team {
  Team {
    technician: add_account("Tom", "technician"),
    supervisor: add_account("Sue", "supervisor"),
    engineer: add_account("Eli", "engineer"),
  }
}

pub fn Team.add_hall(self, name: Str, load_kw: Int) -> Int {
  body = json.object().put("name", name).put("load_kw", load_kw).finish()
  @engineer.post("/halls", body).int_at("id")
}

pub fn Team.set_load(self, hall_id: Int, load_kw: Int) -> Reply {
  @engineer.patch("/halls/{hall_id}", json.object().put("load_kw", load_kw).finish())
}

data Supply is Json { hall_id: Int, capacity_kw: Int }

// `serves` has each hall's id, and the unit's capacity there.
pub fn unit_body(name: Str, kind: Str, serves: [(Int, Int)]) -> Text {
  supplies = serves.map(((hall_id, capacity_kw)) => Supply { hall_id, capacity_kw })
  json.object().put("name", name).put("kind", kind).put("serves", supplies).finish()
}

pub fn Team.add_unit(self, name: Str, kind: Str, serves: [(Int, Int)]) -> Int {
  @engineer.post("/units", unit_body(name, kind, serves)).int_at("id")
}

pub fn Team.set_in_service(self, unit_id: Int, is_in_service: Bool) -> Reply {
  @engineer.patch("/units/{unit_id}", json.object().put("is_in_service", is_in_service).finish())
}

pub data Site { hall: Int, chillers: List<Int>, pumps: List<Int> }

// A hall with four chillers and four pumps of 500 kW. After one more failure it has 1,500 kW of
// cooling, and 500 kW less for each chiller, or each pump, that's offline.
pub fn Team.add_site(self, name: Str, load_kw: Int, pump_kw: Int = 500) -> Site {
  hall = @add_hall(name, load_kw)
  Site {
    hall,
    chillers: List.filled_by(4, i => @add_unit("{name} C{i + 1}", "chiller", [(hall, 500)])),
    pumps: List.filled_by(4, i => @add_unit("{name} P{i + 1}", "pump", [(hall, pump_kw)])),
  }
}

pub fn permit_body(unit_id: Int, starts_at: Str, ends_at: Str, work: Str = "Service") -> Text {
  json.object()
    .put("unit_id", unit_id)
    .put("starts_at", starts_at)
    .put("ends_at", ends_at)
    .put("work", work)
    .finish()
}

pub fn Team.ask_for(self, unit_id: Int, start: Moment, end: Moment) -> Reply {
  @technician.post("/permits", permit_body(unit_id, "{start}", "{end}"))
}

// The window is in whole hours. Returns the permit's id.
pub fn Team.request(self, unit_id: Int, start: Int, end: Int) -> Int {
  @ask_for(unit_id, clock_at(start), clock_at(end)).int_at("id")
}

pub fn Team.page(self, permit_id: Int) -> Reply { @technician.get("/permits/{permit_id}") }
pub fn Team.status(self, permit_id: Int) -> Text { @page(permit_id).text_at("status") }

pub fn Team.approve(self, permit_id: Int) -> Reply {
  @supervisor.post("/permits/{permit_id}/approve", "")
}

pub fn Team.start(self, permit_id: Int) -> Reply {
  @technician.post("/permits/{permit_id}/start", "")
}

pub fn end_body(ends_at: Str) -> Text { json.object().put("ends_at", ends_at).finish() }

pub fn Team.extend(self, permit_id: Int, ends_at: Str) -> Reply {
  @supervisor.post("/permits/{permit_id}/extend", end_body(ends_at))
}

pub fn Team.finish(self, permit_id: Int) -> Reply {
  @technician.post("/permits/{permit_id}/finish", "")
}

pub fn Team.cancel(self, permit_id: Int) -> Reply {
  @technician.post("/permits/{permit_id}/cancel", "")
}

pub fn Team.history(self, permit_id: Int) -> Reply {
  @technician.get("/permits/{permit_id}/decisions")
}

pub fn Team.outcomes(self, permit_id: Int) -> List<Text> {
  history = @history(permit_id)
  List.filled_by(history.int_at("items.size"), i => history.text_at("items.{i}.outcome"))
}

pub fn Team.add_approved_between(self, unit_id: Int, start: Moment, end: Moment) -> Int {
  id = @ask_for(unit_id, start, end).int_at("id")
  expect @approve(id).status() == 200
  id
}

pub fn Team.add_approved(self, unit_id: Int, start: Int, end: Int) -> Int {
  @add_approved_between(unit_id, clock_at(start), clock_at(end))
}

// Its window has to be open.
pub fn Team.add_started(self, unit_id: Int, start: Int, end: Int) -> Int {
  id = @add_approved(unit_id, start, end)
  expect @start(id).status() == 200
  id
}

// The hall has 100 kW spare with one chiller offline, and is 400 kW short with two.
pub fn with_site(scene: fn(Team, Site)) {
  with_server(() => {
    team = add_team()
    scene(team, team.add_site("A", 900))
  })
}

// The same, with a permit for the first chiller that's approved from 08:00 to 10:00.
pub fn with_permit(scene: fn(Team, Site, Int)) {
  with_site((team, site) => scene(team, site, team.add_approved(site.chillers[0], 8, 10)))
}

// The ids in a list of the reply's, where `field` leads from an item to its id.
pub fn ids_at(reply: Reply, list: Str, field: Str = "") -> List<Int> {
  List.filled_by(reply.int_at("{list}.size"), i => reply.int_at("{list}.{i}{field}"))
}

pub fn expect_conflict(reply: Reply, code: Str) {
  expect reply.status() == 409 and reply.text_at("code") == code
}

// The clock runs on a little after `go_to`, so this compares times to the minute.
pub fn expect_short(reply: Reply, list: Str, kw: Int, at: Moment) {
  expect reply.int_at("{list}.size") == 1 and reply.int_at("{list}.0.shortfall_kw") == kw
  expect reply.text_at("{list}.0.at").first_bytes(16) == "{at}".first_bytes(16)
}

pub fn expect_refusal(reply: Reply, kw: Int, at: Moment) {
  expect_conflict(reply, "not_enough_cooling")
  expect_short(reply, "shortfalls", kw, at)
}
