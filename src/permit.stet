// A permit, and what may be done with it at each point in its life.
import format { Flat }
import json { Json }
import sql { Row }
import server/row_ids
import ./plant { Outage, Window }

// A permit is pending until its first decision, and then has the status that its latest gives it.
pub type Status = pending | approved | refused | suspended | canceled | finished | started
pub Status is Json
pub Status is Row

// What a decision can be, and the status that it leaves the permit in.
pub table Outcome   | status: Status {
  approved          | :approved
  refused           | :refused
  suspended         | :suspended
  canceled          | :canceled
  finished          | :finished
  started           | :started
  start_refused     | :approved
  extended          | :started
  extension_refused | :started
}

pub Outcome is Json
pub Outcome is Row

// The end that a permit had, and the one that a supervisor asked for.
pub data Extension { previous_ends_at: Moment, ends_at: Moment }

// `started_at` is none until work is started, or if that was before starts could be early.
pub data Permit is Row {
  id: Int,
  unit_id: Int,
  starts_at: Moment,
  ends_at: Moment,
  work: Text,
  requested_by: Int,
  requested_at: Moment,
  status: Status,
  started_at: Moment? = none,
}

// Callers find that time in the permit's decisions.
pub Permit is Json { skip started_at }

// A permit is never deleted, so a repeated request may always be shown its text.
pub Permit is row_ids.Searchable { skip work }

// A permit as any reply shows it.
pub data ShownPermit is Json { permit: Flat<Permit>, is_overdue: Bool }

pub spec fn shows(shown: ShownPermit, permit: Permit, now: Moment) -> Bool {
  shown.permit == Flat(permit)
    and shown.is_overdue == (permit.status is :started and permit.ends_at <= now)
}

pub fn Permit.shown(take self, now: Moment) -> ShownPermit {
  claim shows(result, old self, now)

  is_overdue = @is_under_way() and @ends_at <= now
  ShownPermit { permit: Flat(self), is_overdue }
}

// Work that's started early has its unit offline from then, and any other from its window's start.
pub spec fn offline_from(permit: Permit) -> Moment {
  if permit.status is :started and permit.started_at is some(at) and at < permit.starts_at {
    at
  } else {
    permit.starts_at
  }
}

pub spec fn is_outage_of(outage: Outage, permit: Permit) -> Bool {
  outage.permit_id == permit.id
    and outage.unit_id == permit.unit_id
    and outage.window.starts_at == offline_from(permit)
    and outage.window.ends_at == permit.ends_at
    and outage.is_started == (permit.status is :started)
}

// A permit's life, in terms that claims use: whether a decision at `now` may have this outcome.
// - Nothing follows a cancellation or a finish.
// - Once work is started, only finishing it frees its unit.
pub spec fn may_become(permit: Permit, outcome: Outcome, now: Moment) -> Bool {
  is_approved = permit.status is :approved
  is_waiting = permit.status is :pending | :refused | :suspended
  match outcome {
    :approved | :refused => is_waiting and now < permit.ends_at
    :suspended => is_approved and now < permit.ends_at
    :canceled => is_waiting or is_approved
    :started | :start_refused => is_approved and permit.starts_at - 30m <= now < permit.ends_at
    :finished | :extended | :extension_refused => permit.status is :started
  }
}

pub fn Permit.outage(self) -> Outage {
  claim is_outage_of(result, self)

  starts_at = if @is_under_way() and @started_at is some(at) {
    min(at, @starts_at)
  } else {
    @starts_at
  }

  window = Window { starts_at, ends_at: @ends_at }
  Outage { permit_id: @id, unit_id: @unit_id, window, is_started: @status is :started }
}

// A refusal isn't final, since the work or the load that was in the way may change.
pub fn Permit.awaits_approval(self, now: Moment) -> Bool {
  claim result == may_become(self, :approved, now)

  @status is :pending | :refused | :suspended and now < @ends_at
}

// How long before its window a permit can be started.
const leeway = 30m

pub fn Permit.earliest_start(self) -> Moment { @starts_at - leeway }

pub fn Permit.may_be_started(self, now: Moment) -> Bool {
  claim result == may_become(self, :started, now)

  @status is :approved and @earliest_start() <= now < @ends_at
}

// Its unit is offline, and hasn't been handed back.
pub fn Permit.is_under_way(self) -> Bool {
  claim every now: Moment { result == may_become(self, :finished, now) }

  @status is :started
}

// Once work is started, it can only be finished, which says that the unit is running again.
pub fn Permit.may_be_canceled(self) -> Bool {
  claim every now: Moment { result == may_become(self, :canceled, now) }

  match @status {
    :pending | :refused | :suspended | :approved => true
    :started | :canceled | :finished => false
  }
}
