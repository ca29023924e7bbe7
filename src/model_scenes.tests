// Plays random days against the server, and against a plain model that goes hour by hour and fails
// each unit in turn. The model calls none of the server's code.
import keys
import random
import server/scenarios { move_clock }
import ./scenes { Team, add_team, test_keys, time_at, with_server }

with scenarios
with Keys, keys.KeyChecks = test_keys()

// Halls and units are known by their position, which is one less than their id. `kw` has a unit's
// capacity for each hall, or 0 if it doesn't serve it.
data Machine { is_pump: Bool, kw: List<Int>, is_broken: Bool = false }
data Job { id: Int, unit: Int, start: Int, end: Int }

// `approved` is in the order of approval.
data Model { loads: List<Int>, machines: List<Machine>, approved: List<Job> = [], now: Int = 9 }

fn Model.cooling(self, hall: Int, hour: Int, failed: Int) -> Int {
  var chillers = 0, pumps = 0
  for unit, machine in @machines {
    is_off = @approved.any(job => job.unit == unit and job.start <= hour < job.end)
    if is_off or machine.is_broken or unit == failed { continue }
    if machine.is_pump { pumps += machine.kw[hall] } else { chillers += machine.kw[hall] }
  }

  min(chillers, pumps)
}

// The hall's least spare cooling in these hours, and the first hour that has it.
fn Model.worst(self, hall: Int, start: Int, end: Int) -> (Int, Int) {
  var worst = (Int.max_value(), start)
  for hour in start..end {
    for failed in 0..@machines.size {
      spare = @cooling(hall, hour, failed) - @loads[hall]
      if spare < worst.0 { worst = (spare, hour) }
    }
  }

  worst
}

// Approves the job, or returns the hall, the hour and the shortfall for each hall that refuses it.
fn Model.approve(edit self, job: Job) -> List<(Int, Int, Int)> {
  @approved.push(job)
  var refusals = List<(Int, Int, Int)>()
  for hall in 0..@loads.size {
    (spare, hour) = @worst(hall, job.start, job.end)
    if @machines[job.unit].kw[hall] > 0 and spare <= 0 { refusals.push((hall, hour, -spare)) }
  }

  if not refusals.is_empty() { _ = @approved.pop() }
  refusals
}

fn Model.approve_again(edit self) {
  (before, now) = (copy @approved, @now)
  @approved.retain(job => job.start <= now)
  for job in before {
    if job.start > now { _ = @approve(job) }
  }
}

fn set_up(team: Team, edit rng: random.Rng) -> Model {
  var model = Model { loads: [500, 500], machines: [] }
  for hall, load in model.loads { _ = team.add_hall("Hall {hall}", load) }
  for unit in 0..12 {
    (a, b) = (200 + 100 * rng.below(3), 200 + 100 * rng.below(3))
    kw: List<Int> = match unit % 3 {
      0 => [a, 0]
      1 => [0, b]
      else => [a, b]
    }

    serves = [(1, kw[0]), (2, kw[1])].filter(((_, capacity)) => capacity > 0)
    _ = team.add_unit("Unit {unit}", if unit < 6 { "pump" } else { "chiller" }, serves)
    model.machines.push(Machine { is_pump: unit < 6, kw })
  }

  model
}

fn ask_for_permit(team: Team, edit model: Model, edit rng: random.Rng) {
  (unit, start) = (rng.below(12), model.now + rng.below(8))
  end = start + 1 + rng.below(4)
  id = team.request(unit + 1, start, end)
  reply = team.approve(id)
  refusals = model.approve(Job { id, unit, start, end })

  expect reply.status() == if refusals.is_empty() { 200 } else { 409 }
  for i, refusal in refusals {
    expect reply.int_at("shortfalls.size") == refusals.size
    expect reply.int_at("shortfalls.{i}.hall_id") == refusal.0 + 1
    expect reply.text_at("shortfalls.{i}.at") == time_at(refusal.1)
    expect reply.int_at("shortfalls.{i}.shortfall_kw") == refusal.2
  }
}

fn close_permit(team: Team, edit model: Model, edit rng: random.Rng) {
  open = model.approved.filter(job => job.end > model.now)
  job = rng.choice(open) else return
  action = if job.start <= model.now { "finish" } else { "cancel" }
  expect team.technician.post("/permits/{job.id}/{action}", "").status() == 200
  model.approved.retain(other => other.id != job.id)
}

fn change_load(team: Team, edit model: Model, edit rng: random.Rng) {
  (hall, load) = (rng.below(2), 100 * rng.below(8))
  expect team.set_load(hall + 1, load).status() == 200
  model.loads[hall] = load
  model.approve_again()
}

// Breaks a unit, or mends the one that's broken.
fn break_or_mend(team: Team, edit model: Model, edit rng: random.Rng) {
  unit = model.machines.find_where(machine => machine.is_broken) else rng.below(12)
  was_broken = model.machines[unit].is_broken
  body = "\{\"is_in_service\":{was_broken}}"
  expect team.engineer.patch("/units/{unit + 1}", body).status() == 200
  model.machines[unit].is_broken = not was_broken
  model.approve_again()
}

fn compare(team: Team, model: Model) {
  listed = team.supervisor.get("/permits?status=approved")
  ids = List.filled_by(listed.int_at("items.size"), i => listed.int_at("items.{i}.id"))
  expect ids == model.approved.map(job => job.id).sorted()

  report = team.supervisor.get("/spare-cooling")
  spares = List.filled_by(2, hall => (model.worst(hall, model.now, model.now + 12).0, hall + 1))
  shown = List.filled_by(2, i => {
    (report.int_at("halls.{i}.spare_kw"), report.int_at("halls.{i}.hall_id"))
  })

  expect shown == spares.sorted()
}

test "the server decides and reports as the model does" {
  set_time_limit(5m)
  var rng = random.new(each(1, 2, 3))
  with_server(() => {
    team = add_team()
    var model = set_up(team, edit rng)
    for _ in 0..80 {
      match rng.below(12) {
        0 => close_permit(team, edit model, edit rng)
        1 | 2 => change_load(team, edit model, edit rng)
        3 => break_or_mend(team, edit model, edit rng)
        4 => {
          move_clock(1h)
          model.now += 1
        }
        else => ask_for_permit(team, edit model, edit rng)
      }

      compare(team, model)
    }

    // Otherwise the day was too easy to show anything.
    for status in ["refused", "suspended"] {
      expect team.supervisor.get("/permits?status={status}").int_at("items.size") > 0
    }
  })
}
