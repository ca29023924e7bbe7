// None of these rules is in force, since a later step in database.stet drops each one. They're here
// because a migration that has run can't be edited or removed. See rules_in_force.stet for today's.
import server/db
import server/db_rules

pub const status_is_latest_decision = db_rules.always(
  "status_is_latest_decision",
  "permit",
  """
    status = coalesce(
      (select outcome from decision where permit_id = permit.id order by id desc limit 1),
      'pending')
    """,
)

pub const permit_follows_its_life = db_rules.on_update(
  "permit_follows_its_life",
  "permit",
  """
    new.status = old.status or case new.status
      when 'approved' then old.status in ('pending', 'refused', 'suspended')
      when 'refused' then old.status in ('pending', 'suspended')
      when 'canceled' then old.status <> 'finished'
      when 'suspended' then old.status = 'approved'
      when 'finished' then old.status = 'approved'
      else false end
    """,
).ignorable()

pub const permit_keeps_its_terms = db_rules.on_update(
  "permit_keeps_its_terms",
  "permit",
  """
    new.unit_id = old.unit_id and new.starts_at = old.starts_at and new.ends_at = old.ends_at
      and new.requested_by = old.requested_by
    """,
).ignorable()

pub const decided_in_the_right_role = db_rules.on_insert(
  "decided_in_the_right_role",
  "decision",
  """
    case (select role from account where id = new.decided_by)
      when 'supervisor' then new.outcome in ('approved', 'refused', 'canceled', 'finished')
      when 'engineer' then new.outcome = 'suspended'
      when 'technician' then new.outcome in ('canceled', 'finished')
        and new.decided_by = (select requested_by from permit where id = new.permit_id)
      else false end
    """,
).ignorable()

pub const refusal_has_shortfalls = db_rules.on_insert(
  "refusal_has_shortfalls",
  "decision",
  """
    (new.outcome in ('refused', 'suspended'))
      = exists (select 1 from shortfall where decision_id = new.id)
    """,
).ignorable()

// A handler reads the clock some time before it commits, and work may start in between. This
// looks again at the commit. It reports a conflict, which db_rules can't, so that the
// transaction is run again and finds the work under way.
pub const begun_work_stays_approved = db.step(
  "begun_work_stays_approved",
  """
    create function check_work_is_ahead() returns trigger language plpgsql as $$ begin
      if old.starts_at <= clock_timestamp() then
        raise serialization_failure using message = 'the work of that permit has begun';
      end if;
      return null;
    end $$;
    create constraint trigger begun_work_stays_approved after update on permit
      initially deferred for each row
      when (old.status = 'approved' and new.status in ('suspended', 'canceled'))
      execute function check_work_is_ahead()
    """,
).ignorable()

pub const decided_by_whose_job_it_is = db_rules.on_insert(
  "decided_by_whose_job_it_is",
  "decision",
  """
    case (select role from account where id = new.decided_by)
      when 'supervisor' then new.outcome in (
        'approved', 'refused', 'canceled', 'finished', 'started', 'start_refused')
      when 'engineer' then new.outcome = 'suspended'
      when 'technician' then new.outcome in ('canceled', 'finished', 'started', 'start_refused')
        and new.decided_by = (select requested_by from permit where id = new.permit_id)
      else false end
    """,
)
