// Plays random days against the server, and against a plain model that goes slot by slot and fails
// each unit in turn. The model calls none of the server's code.
import keys
import random
import time
import server/scenarios { Reply, move_clock }
import ./scenes { Team, add_team, clock_at, go_to, ids_at, test_keys, unit_body, with_server }

with scenarios
with Keys, keys.KeyChecks = test_keys()

// A slot is half an hour, so work can be started one slot early. They count from midnight.
const slot_size = 30m

fn beginning_of(slot: Int) -> Moment { clock_at(0) + slot_size * slot }
fn time_of(slot: Int) -> Text { "{beginning_of(slot)}" }

// Halls and units are known by their position, which is one less than their id. `kw` has a unit's
// capacity for each hall, or 0 if it doesn't serve it.
data Machine { is_pump: Bool, kw: List<Int>, is_broken: Bool = false }
data Job { id: Int, unit: Int, start: Int, end: Int }

fn Machine.halls(self) -> List<Int> { [0, 1].filter(hall => @kw[hall] > 0) }

// A short hall, its worst slot, and the kW that it lacks then.
type Lack = (Int, Int, Int)

// `booked` has the approved jobs, and those whose ids are in `started`, in the order of approval.
// Work was started early in `early_slots`. `seen` names the kinds of event that have come up.
data Model {
  loads: List<Int>,
  machines: List<Machine>,
  booked: List<Job> = [],
  started: Set<Int> = Set(),
  waiting: List<Job> = [],
  closed: List<Job> = [],
  now: Int = 18,
  early_slots: Set<Int> = Set(),
  seen: Set<Text> = Set(),
}

fn Model.is_overdue(self, job: Job) -> Bool { @is_under_way(job) and job.end <= @now }

// No job ends this far ahead, so nothing changes from then on.
const horizon = 16

fn Model.end_of(self, job: Job) -> Int {
  if @is_overdue(job) { @now + horizon } else { job.end }
}

// What the chillers can remove, and what the pumps can.
fn Model.capacities(self, hall: Int, slot: Int, failed: Int) -> (Int, Int) {
  var chillers = 0, pumps = 0
  for unit, machine in @machines {
    is_off = @booked.any(job => job.unit == unit and job.start <= slot < @end_of(job))
    if is_off or machine.is_broken or unit == failed { continue }
    if machine.is_pump { pumps += machine.kw[hall] } else { chillers += machine.kw[hall] }
  }

  (chillers, pumps)
}

// The hall's least spare cooling in these slots, and the first slot that has it.
fn Model.worst(self, hall: Int, start: Int, end: Int) -> (Int, Int) {
  var worst = (Int.max_value(), start)
  for slot in start..end {
    for failed in 0..@machines.size {
      (chillers, pumps) = @capacities(hall, slot, failed)
      spare = min(chillers, pumps) - @loads[hall]
      if spare < worst.0 { worst = (spare, slot) }
    }
  }

  worst
}

// What the job's halls would lack from `start` to its end, with its unit offline.
fn Model.lacks(self, job: Job, start: Int) -> List<Lack> {
  with_job = Model { ..self, booked: @booked + [job] }
  var lacks = List<Lack>()
  for hall in 0..@loads.size {
    (spare, slot) = with_job.worst(hall, start, @end_of(job))
    if @machines[job.unit].kw[hall] > 0 and spare <= 0 { lacks.push((hall, slot, -spare)) }
  }

  lacks
}

// Approves the job if it's safe from `start` on, or leaves it waiting and returns why.
fn Model.approve(edit self, job: Job, start: Int) -> List<Lack> {
  lacks = @lacks(job, start)
  @waiting.retain(other => other != job)
  if lacks.is_empty() { @booked.push(job) } else { @waiting.push(job) }
  lacks
}

// Returns the ids of the jobs that it suspends. Overdue work is taken to have ended on time.
fn Model.approve_again(edit self) -> List<Int> {
  before = copy @booked
  overdue = before.filter(job => @is_overdue(job))
  unstarted = before.filter(job => not @is_under_way(job) and @now < job.end)
  @booked.retain(job => not unstarted.has(job) and not overdue.has(job))
  var suspended = List<Int>()
  for job in unstarted {
    if not @approve(job, max(job.start, @now)).is_empty() { suspended.push(job.id) }
  }

  // Each keeps its place in line.
  @booked = before.filter(job => not suspended.has(job.id))
  suspended
}

fn Model.is_under_way(self, job: Job) -> Bool { @started.has(job.id) }

fn Model.is_startable(self, job: Job) -> Bool {
  @booked.has(job) and not @is_under_way(job) and job.start - 1 <= @now < job.end
}

// The jobs that have a working unit of the limiting kind offline in one of the hall's worst slots.
fn Model.causes(self, hall: Int, start: Int, end: Int) -> List<Int> {
  least = @worst(hall, start, end).0
  if least == Model { ..self, booked: [] }.worst(hall, start, end).0 { return [] }

  var ids = Set<Int>()
  for job in @booked {
    machine = @machines[job.unit]
    if machine.is_broken or machine.kw[hall] == 0 { continue }
    for slot in max(job.start, start)..min(@end_of(job), end) {
      for failed in 0..@machines.size {
        (chillers, pumps) = @capacities(hall, slot, failed)
        of_its_kind = if machine.is_pump { pumps } else { chillers }
        if of_its_kind - @loads[hall] == least { ids.add(job.id) }
      }
    }
  }

  ids.keys().sorted()
}

fn set_up(team: Team, edit rng: random.Rng) -> Model {
  var model = Model { loads: [500, 500], machines: [] }
  for hall, load in model.loads { _ = team.add_hall("Hall {hall}", load) }
  for unit in 0..12 {
    (a, b) = (200 + 100 * rng.below(3), 200 + 100 * rng.below(3))
    kw: List<Int> = match unit % 3 {
      0 => [a, 0]
      1 => [0, b]
      else => [a, b]
    }

    serves = [(1, kw[0]), (2, kw[1])].filter(((_, capacity)) => capacity > 0)
    _ = team.add_unit("Unit {unit}", if unit < 6 { "pump" } else { "chiller" }, serves)
    model.machines.push(Machine { is_pump: unit < 6, kw })
  }

  model
}

// A refusal names the other jobs that have a short hall's unit offline in that hall's worst slot.
fn expect_others(refusal: Reply, model: Model, job: Job, lacks: [Lack]) {
  others = model.booked.filter(other => {
    other.id != job.id and lacks.any(((hall, slot, _)) => {
      model.machines[other.unit].kw[hall] > 0 and other.start <= slot < model.end_of(other)
    })
  })

  expect ids_at(refusal, "other_permit_ids") == others.map(other => other.id).sorted()
}

fn approve(team: Team, edit model: Model, job: Job) {
  reply = team.approve(job.id)
  refusals = model.approve(job, job.start)

  expect reply.status() == if refusals.is_empty() { 200 } else { 409 }
  if not refusals.is_empty() { expect_others(reply, model, job, refusals) }
  for i, refusal in refusals {
    expect reply.int_at("shortfalls.size") == refusals.size
    expect reply.int_at("shortfalls.{i}.hall_id") == refusal.0 + 1

    // Only an early start takes a unit offline part of the way through a slot.
    at = reply.text_at("shortfalls.{i}.at")
    expect at == time_of(refusal.1)
      or (model.early_slots.has(refusal.1) and is_in_slot(at, refusal.1))
    expect reply.int_at("shortfalls.{i}.shortfall_kw") == refusal.2
  }
}

fn ask_for_permit(team: Team, edit model: Model, edit rng: random.Rng) {
  (unit, start) = (rng.below(12), model.now + rng.below(8))
  end = start + 1 + rng.below(4)
  requested = team.ask_for(unit + 1, beginning_of(start), beginning_of(end))
  approve(team, edit model, Job { id: requested.int_at("id"), unit, start, end })
}

fn ask_again(team: Team, edit model: Model, edit rng: random.Rng) {
  open = model.waiting.filter(job => job.end > model.now)
  job = rng.choice(open) else return
  approve(team, edit model, job)
  if model.booked.has(job) { model.seen.add("approved at a later try") }
}

fn start_work(team: Team, edit model: Model, edit rng: random.Rng) {
  due = model.booked.filter(job => model.is_startable(job))
  job = rng.choice(due) else return
  is_early = model.now < job.start
  begun = Job { ..job, start: min(job.start, model.now) }
  lacks = model.lacks(begun, model.now)
  reply = team.start(job.id)
  expect reply.status() == if lacks.is_empty() { 200 } else { 409 }
  if is_early {
    model.seen.add(if lacks.is_empty() { "started early" } else { "held up early" })
  }

  if not lacks.is_empty() {
    expect_others(reply, model, job, lacks)
    return expect_lacks(reply, lacks)
  }

  model.started.add(job.id)
  model.booked = model.booked.map(other => if other == job { begun } else { other })
  if is_early { model.early_slots.add(model.now) }
}

fn extend_work(team: Team, edit model: Model, edit rng: random.Rng) {
  under_way = model.booked.filter(job => model.is_under_way(job))
  job = rng.choice(under_way) else return
  longer = Job { ..job, end: model.now + rng.below(10) }
  start = max(job.end, model.now)
  reply = team.extend(job.id, time_of(longer.end))
  if longer.end <= start {
    expect reply.status() == 400
    return
  }

  lacks = model.lacks(longer, start)
  expect reply.status() == if lacks.is_empty() { 200 } else { 409 }
  if not lacks.is_empty() {
    expect_others(reply, model, job, lacks)
    return expect_lacks(reply, lacks)
  }

  model.booked = model.booked.map(other => if other == job { longer } else { other })
  model.seen.add("extended")
}

// Goes on to the slot in which the next started job becomes overdue.
fn run_late(edit model: Model) {
  on_time = model.booked.filter(job => model.is_under_way(job) and not model.is_overdue(job))
  end = on_time.map(job => job.end).min() else return
  move_clock(slot_size * (end - model.now))
  model.now = end
}

// Tries each action that a permit's state rules out.
fn misuse_permit(team: Team, model: Model, edit rng: random.Rng) {
  jobs = model.booked + model.waiting + model.closed
  job = rng.choice(jobs) else return
  is_waiting = model.waiting.has(job)
  if not is_waiting or job.end <= model.now {
    expect team.approve(job.id).text_at("code") == "not_awaiting_approval"
  }

  if model.closed.has(job) or model.is_under_way(job) {
    expect team.cancel(job.id).text_at("code") == "not_cancelable"
  }

  if not model.is_startable(job) { expect team.start(job.id).text_at("code") == "not_startable" }
  if not model.is_under_way(job) {
    expect team.finish(job.id).text_at("code") == "not_under_way"
    expect team.extend(job.id, time_of(job.end + 1)).text_at("code") == "not_under_way"
  }
}

fn close_permit(team: Team, edit model: Model, edit rng: random.Rng) {
  job = rng.choice(model.booked) else return
  reply = if model.is_under_way(job) { team.finish(job.id) } else { team.cancel(job.id) }
  expect reply.status() == 200
  model.booked.retain(other => other.id != job.id)
  model.started.swap_remove(job.id)
  model.closed.push(job)
}

// Call this once the model has the change that the reply is for. `halls` are those that it touches.
fn settle(edit model: Model, halls: [Int], reply: Reply) {
  expect reply.status() == 200
  expect ids_at(reply, "permits.suspended", ".permit_id") == model.approve_again()

  at_risk = model.booked.filter(job => {
    model.is_under_way(job) and model.lacks(job, model.now).any(lack => halls.has(lack.0))
  })

  expect ids_at(reply, "permits.at_risk", ".permit_id") == at_risk.map(job => job.id)
  if not at_risk.is_empty() { model.seen.add("at risk") }

  idle = Model { ..model, booked: [] }
  short = [0, 1].filter(hall => halls.has(hall) and idle.worst(hall, 0, 1).0 <= 0)
  expect ids_at(reply, "short_halls", ".hall_id") == short.map(hall => hall + 1)
  for i, hall in short {
    expect reply.int_at("short_halls.{i}.shortfall_kw") == -idle.worst(hall, 0, 1).0
    model.seen.add("short with no permits")
  }
}

fn set_load(team: Team, edit model: Model, hall: Int, load: Int) {
  model.loads[hall] = load
  settle(edit model, [hall], team.set_load(hall + 1, load))
}

fn change_load(team: Team, edit model: Model, edit rng: random.Rng) {
  set_load(team, edit model, rng.below(2), 100 * rng.below(8))
}

// For a moment, a hall with started work has just the load that it could carry.
fn strain_hall(team: Team, edit model: Model, edit rng: random.Rng) {
  under_way = model.booked.filter(job => model.is_under_way(job))
  halls = under_way.flat_map(job => model.machines[job.unit].halls())
  hall = rng.choice(halls) else return
  usual = model.loads[hall]
  set_load(team, edit model, hall, usual + model.worst(hall, model.now, model.now + 1).0)
  set_load(team, edit model, hall, usual)
}

// Breaks a unit, or mends the one that's broken.
fn break_or_mend(team: Team, edit model: Model, edit rng: random.Rng) {
  unit = model.machines.find_where(machine => machine.is_broken) else rng.below(12)
  was_broken = model.machines[unit].is_broken
  model.machines[unit].is_broken = not was_broken
  halls = model.machines[unit].halls()
  settle(edit model, halls, team.set_in_service(unit + 1, was_broken))
}

// Gives a unit other halls or capacities, and now and then the other kind.
fn rebuild_unit(team: Team, edit model: Model, edit rng: random.Rng) {
  unit = rng.below(12)
  kw: List<Int> = [200 * rng.below(3), 200 * rng.below(3)]
  is_pump = model.machines[unit].is_pump != (rng.below(4) == 0)
  served = model.machines[unit].halls()
  model.machines[unit] = Machine { ..model.machines[unit], is_pump, kw }

  serves = [(1, kw[0]), (2, kw[1])].filter(((_, capacity)) => capacity > 0)
  body = unit_body("Unit {unit}", if is_pump { "pump" } else { "chiller" }, serves)
  halls = served + model.machines[unit].halls()
  settle(edit model, halls, team.engineer.patch("/units/{unit + 1}", body))
}

// The server's clock is a little past the beginning of the model's slot.
fn is_in_slot(text: Str, slot: Int) -> Bool {
  time.parse(text) is some(at) and beginning_of(slot) <= at < beginning_of(slot + 1)
}

fn compare_shortfalls(team: Team, model: Model, job: Job) {
  lacks: List<Lack> = if model.booked.has(job) {
    model.lacks(job, max(job.start, model.now))
  } else if model.waiting.has(job) and model.now < job.end {
    model.lacks(job, job.start)
  } else {
    []
  }

  expect_lacks(team.page(job.id), lacks)
}

fn expect_lacks(shown: Reply, lacks: [Lack]) {
  expect ids_at(shown, "shortfalls", ".hall_id") == lacks.map(lack => lack.0 + 1)
  for i, lack in lacks {
    expect is_in_slot(shown.text_at("shortfalls.{i}.at"), lack.1)
    expect shown.int_at("shortfalls.{i}.shortfall_kw") == lack.2
  }
}

fn listed(team: Team, filter: Str) -> List<Int> {
  ids_at(team.supervisor.get("/permits?{filter}"), "items", ".id")
}

fn compare(team: Team, model: Model) {
  unstarted = model.booked.filter(job => not model.is_under_way(job))
  expect listed(team, "status=approved") == unstarted.map(job => job.id).sorted()
  expect listed(team, "status=started") == model.started.keys().sorted()
  overdue = model.booked.filter(job => model.is_overdue(job))
  expect listed(team, "overdue=true") == overdue.map(job => job.id).sorted()
  for job in model.booked + model.waiting + model.closed {
    if job.start <= model.now + 1 and model.now <= model.end_of(job) {
      compare_shortfalls(team, model, job)
    }
  }

  report = team.supervisor.get("/spare-cooling")
  spares =
    List.filled_by(2, hall => (model.worst(hall, model.now, model.now + horizon).0, hall + 1))
  shown = List.filled_by(2, i => {
    (report.int_at("halls.{i}.spare_kw"), report.int_at("halls.{i}.hall_id"))
  })

  expect shown == spares.sorted()
  (start, end) = (model.now, model.now + horizon)
  without_permits = Model { ..model, booked: [] }
  var named = Set<Int>()
  for i, (_, hall_id) in shown {
    hall = hall_id - 1
    expect is_in_slot(report.text_at("halls.{i}.at"), model.worst(hall, start, end).1)
    expect report.int_at("halls.{i}.spare_without_permits_kw")
      == without_permits.worst(hall, start, end).0

    causes = model.causes(hall, start, end)
    expect ids_at(report, "halls.{i}.permit_ids") == causes
    named.extend(causes)
  }

  expect ids_at(report, "permits", ".id") == named.keys().sorted()
}

const events: List<Text> = [
  "at risk",
  "approved at a later try",
  "overdue",
  "extended",
  "started early",
  "held up early",
  "short with no permits",
]

test "the server decides and reports as the model does" {
  set_time_limit(5m)
  var rng = random.new(each(1, 2, 3))
  with_server(() => {
    go_to(9)
    team = add_team()
    var model = set_up(team, edit rng)

    // A day goes on until it has had each kind of event.
    for turn in 0..400 {
      if turn >= 140 and model.seen.has_all(Set.of(events)) { break }
      match rng.below(24) {
        0 => close_permit(team, edit model, edit rng)
        1 | 2 => change_load(team, edit model, edit rng)
        3 => break_or_mend(team, edit model, edit rng)
        4 => {
          move_clock(slot_size)
          model.now += 1
          for _ in 0..2 { start_work(team, edit model, edit rng) }
        }
        5 => rebuild_unit(team, edit model, edit rng)
        6 => misuse_permit(team, model, edit rng)
        7..=9 => ask_again(team, edit model, edit rng)
        10..=12 => start_work(team, edit model, edit rng)
        13 => strain_hall(team, edit model, edit rng)
        14 => run_late(edit model)
        15 | 16 => extend_work(team, edit model, edit rng)
        else => ask_for_permit(team, edit model, edit rng)
      }

      compare(team, model)
      if model.booked.any(job => model.is_overdue(job)) { model.seen.add("overdue") }
    }

    // Otherwise the day was too easy to show anything.
    for event in events { expect model.seen.has(event) }
    for status in ["refused", "suspended"] {
      expect team.supervisor.get("/permits?status={status}").int_at("items.size") > 0
    }
  })
}
