// The rules that the database keeps today, for every route. It also keeps the constraints that
// database.stet puts on the tables, such as `started_within_leeway`.
//
// Each is a migration that has run, so never edit one. To change a rule, move it to
// retired_rules.stet, and add two steps to database.stet: one to drop it, and one for its
// successor.
import server/db
import server/db_rules

// ## Who may do what

pub const role_never_changes =
  db_rules.on_update("role_never_changes", "account", "new.role = old.role").ignorable()

pub const technicians_request = db_rules.on_insert(
  "technicians_request",
  "permit",
  "(select role from account where id = new.requested_by) = 'technician'",
).ignorable()

pub const decided_or_extended_in_the_right_role = db_rules.on_insert(
  "decided_or_extended_in_the_right_role",
  "decision",
  """
    case (select role from account where id = new.decided_by)
      when 'supervisor' then new.outcome in ('approved', 'refused', 'canceled', 'finished',
        'started', 'start_refused', 'extended', 'extension_refused')
      when 'engineer' then new.outcome = 'suspended'
      when 'technician' then new.outcome in ('canceled', 'finished', 'started', 'start_refused')
        and new.decided_by = (select requested_by from permit where id = new.permit_id)
      else false end
    """,
)

// ## A permit's life

pub const status_follows_decisions = db_rules.always(
  "status_follows_decisions",
  "permit",
  """
    status = coalesce(
      (select outcome from decision
        where permit_id = permit.id
          and outcome in ('approved', 'refused', 'suspended', 'canceled', 'finished', 'started')
        order by id desc limit 1),
      'pending')
    """,
)

pub const permit_follows_its_life_with_starts = db_rules.on_update(
  "permit_follows_its_life_with_starts",
  "permit",
  """
    new.status = old.status or case new.status
      when 'approved' then old.status in ('pending', 'refused', 'suspended')
      when 'refused' then old.status in ('pending', 'suspended')
      when 'canceled' then old.status in ('pending', 'refused', 'suspended', 'approved')
      when 'suspended' then old.status = 'approved'
      when 'started' then old.status = 'approved'
      when 'finished' then old.status = 'started'
      else false end
    """,
)

// A handler reads the clock some time before it commits, and a window may end in between.
// Others may by then have counted on its unit, so this looks again at the commit. It reports a
// conflict, which db_rules can't, so that the start is run again and finds the window over.
pub const work_starts_in_its_window = db.step(
  "work_starts_in_its_window",
  """
    create function check_window_is_open() returns trigger language plpgsql as $$ begin
      if new.ends_at <= clock_timestamp() then
        raise serialization_failure using message = 'the window of that permit has ended';
      end if;
      return null;
    end $$;
    create constraint trigger work_starts_in_its_window after update on permit
      initially deferred for each row
      when (old.status = 'approved' and new.status = 'started')
      execute function check_window_is_open()
    """,
).ignorable()

// ## A permit's terms

pub const only_extensions_change_terms = db_rules.on_update(
  "only_extensions_change_terms",
  "permit",
  """
    new.unit_id = old.unit_id and new.starts_at = old.starts_at
      and new.requested_by = old.requested_by
      and (new.ends_at = old.ends_at or old.status = 'started' and exists (
        select 1 from decision
        where permit_id = new.id and outcome = 'extended'
          and previous_ends_at = old.ends_at and decision.ends_at = new.ends_at))
    """,
)

pub const extension_is_applied = db_rules.on_insert(
  "extension_is_applied",
  "decision",
  """
    new.outcome <> 'extended'
      or new.ends_at = (select permit.ends_at from permit where id = new.permit_id)
    """,
)

// ## The record of decisions

pub const every_refusal_has_shortfalls = db_rules.on_insert(
  "every_refusal_has_shortfalls",
  "decision",
  """
    (new.outcome like '%refused' or new.outcome = 'suspended')
      = exists (select 1 from shortfall where decision_id = new.id)
    """,
)

pub const decision_is_final = db_rules.on_update("decision_is_final", "decision", "false")

pub const decision_is_kept = db_rules.on_delete("decision_is_kept", "decision", "false")

pub const shortfall_is_final = db_rules.on_update("shortfall_is_final", "shortfall", "false")

pub const shortfall_is_kept = db_rules.on_delete("shortfall_is_kept", "shortfall", "false")

// ## Changes to a load or a unit

// A change to a load or a unit locks this table, and counts itself in its one row. Any other
// write first shares a lock on that row, so the two never overlap. If a change was saved since
// the write's transaction began, that's a conflict, and it's run again on the new records.
pub const changes_run_alone = db.step(
  "changes_run_alone",
  """
    create table plant_version (number bigint not null);
    insert into plant_version values (0);
    create function hold_others_off() returns boolean language plpgsql as $$ begin
      lock table plant_version in exclusive mode;
      update plant_version set number = number + 1;
      return true;
    end $$;
    create function give_way() returns trigger language plpgsql as $$ begin
      perform from plant_version for share;
      if not found then
        raise serialization_failure using message = 'that write began before this migration';
      end if;
      return null;
    end $$;
    create trigger give_way before insert or update or delete on hall
      for each statement execute function give_way();
    create trigger give_way before insert or update or delete on unit
      for each statement execute function give_way();
    create trigger give_way before insert or update or delete on supply
      for each statement execute function give_way();
    create trigger give_way before insert or update or delete on permit
      for each statement execute function give_way();
    create trigger give_way before insert or update or delete on decision
      for each statement execute function give_way()
    """,
).ignorable()
