// The tables, and the rules that the database keeps for every route.
import server/db
import server/db_rules
import server/idempotency_sql

pub type Migrations {}

// At startup the server runs any of these that it hasn't run before. To change a table, add a step
// at the end, and never edit one that has run.
pub Migrations is db.Schema {
  steps = [
    // Another app has another id, so neither starts on the other's database.
    db.app_id("e4a026a6fe28c660"),
    idempotency_sql.create_table,
    db.step(
      "create_account",
      """
        create table account (
          id bigserial primary key,
          name text not null,
          role text not null check (role in ('technician', 'supervisor', 'engineer', 'admin')),
          token_hash bytea unique);
        insert into account (name, role) values ('admin', 'admin')
        """,
    ),
    db.step(
      "create_hall",
      """
        create table hall (
          id bigserial primary key,
          name text not null unique,
          load_kw bigint not null check (load_kw >= 0))
        """,
    ),
    // A row of supply says that a unit serves a hall, and how much heat it can remove there.
    db.step(
      "create_unit",
      """
        create table unit (
          id bigserial primary key,
          name text not null unique,
          kind text not null check (kind in ('chiller', 'pump')),
          is_in_service boolean not null);
        create table supply (
          unit_id bigint not null references unit,
          hall_id bigint not null references hall,
          capacity_kw bigint not null check (capacity_kw > 0),
          primary key (unit_id, hall_id));
        create index supply_by_hall on supply (hall_id)
        """,
    ),
    db.step(
      "create_permit",
      """
        create table permit (
          id bigserial primary key,
          unit_id bigint not null references unit,
          starts_at timestamptz not null,
          ends_at timestamptz not null check (ends_at > starts_at),
          work text not null,
          requested_by bigint not null references account,
          requested_at timestamptz not null default now(),
          status text not null default 'pending' check (
            status in ('pending', 'approved', 'refused', 'suspended', 'canceled', 'finished')));
        create index permit_by_unit on permit (unit_id, id);
        create index permit_by_status on permit (status, id);
        create index approved_by_unit on permit (unit_id, ends_at) where status = 'approved'
        """,
    ),
    // A shortfall is the reason for a decision, with the hall's name and numbers as they were then.
    db.step(
      "create_decision",
      """
        create table decision (
          id bigserial primary key,
          permit_id bigint not null references permit,
          outcome text not null,
          decided_by bigint not null references account,
          decided_at timestamptz not null default now());
        create index decision_by_permit on decision (permit_id, id);
        create table shortfall (
          decision_id bigint not null references decision,
          hall_id bigint not null references hall,
          hall_name text not null,
          at timestamptz not null,
          load_kw bigint not null,
          cooling_kw bigint not null,
          shortfall_kw bigint not null check (shortfall_kw = load_kw - cooling_kw),
          primary key (decision_id, hall_id))
        """,
    ),
    db_rules.always(
      "status_is_latest_decision",
      "permit",
      """
        status = coalesce(
          (select outcome from decision where permit_id = permit.id order by id desc limit 1),
          'pending')
        """,
    ),
    db_rules.on_update("decision_is_final", "decision", "false"),
    db_rules.on_delete("decision_is_kept", "decision", "false"),
    db_rules.on_update("shortfall_is_final", "shortfall", "false"),
    db_rules.on_delete("shortfall_is_kept", "shortfall", "false"),
    db_rules.on_update(
      "permit_follows_its_life",
      "permit",
      """
        new.status = old.status or case new.status
          when 'approved' then old.status in ('pending', 'refused', 'suspended')
          when 'refused' then old.status in ('pending', 'suspended')
          when 'canceled' then old.status <> 'finished'
          when 'suspended' then old.status = 'approved'
          when 'finished' then old.status = 'approved'
          else false end
        """,
    ).ignorable(),
    db_rules.on_update(
      "permit_keeps_its_terms",
      "permit",
      """
        new.unit_id = old.unit_id and new.starts_at = old.starts_at and new.ends_at = old.ends_at
          and new.requested_by = old.requested_by
        """,
    ).ignorable(),
    db_rules.on_update("role_never_changes", "account", "new.role = old.role").ignorable(),
    db_rules.on_insert(
      "technicians_request",
      "permit",
      "(select role from account where id = new.requested_by) = 'technician'",
    ).ignorable(),
    db_rules.on_insert(
      "decided_in_the_right_role",
      "decision",
      """
        case (select role from account where id = new.decided_by)
          when 'supervisor' then new.outcome in ('approved', 'refused', 'canceled', 'finished')
          when 'engineer' then new.outcome = 'suspended'
          when 'technician' then new.outcome in ('canceled', 'finished')
            and new.decided_by = (select requested_by from permit where id = new.permit_id)
          else false end
        """,
    ).ignorable(),
    db_rules.on_insert(
      "refusal_has_shortfalls",
      "decision",
      """
        (new.outcome in ('refused', 'suspended'))
          = exists (select 1 from shortfall where decision_id = new.id)
        """,
    ).ignorable(),
    // A handler reads the clock some time before it commits, and work may start in between. This
    // looks again at the commit. It reports a conflict, which db_rules can't, so that the
    // transaction is run again and finds the work under way.
    db.step(
      "begun_work_stays_approved",
      """
        create function check_work_is_ahead() returns trigger language plpgsql as $$ begin
          if old.starts_at <= clock_timestamp() then
            raise serialization_failure using message = 'the work of that permit has begun';
          end if;
          return null;
        end $$;
        create constraint trigger begun_work_stays_approved after update on permit
          initially deferred for each row
          when (old.status = 'approved' and new.status in ('suspended', 'canceled'))
          execute function check_work_is_ahead()
        """,
    ).ignorable(),
    // An older build would count a started permit's unit as running, so it must not start.
    db.step(
      "add_started_status",
      """
        alter table permit drop constraint permit_status_check;
        alter table permit add constraint permit_status_check check (status in (
          'pending', 'approved', 'refused', 'suspended', 'canceled', 'finished', 'started'));
        create index started_by_unit on permit (unit_id) where status = 'started';
        drop trigger begun_work_stays_approved on permit;
        drop function check_work_is_ahead
        """,
    ).block_rollback(),
    db_rules.drop("status_is_latest_decision"),
    db_rules.always(
      "status_follows_decisions",
      "permit",
      """
        status = coalesce(
          (select outcome from decision
            where permit_id = permit.id
              and outcome in ('approved', 'refused', 'suspended', 'canceled', 'finished', 'started')
            order by id desc limit 1),
          'pending')
        """,
    ),
    db_rules.drop("permit_follows_its_life"),
    db_rules.on_update(
      "permit_follows_its_life_with_starts",
      "permit",
      """
        new.status = old.status or case new.status
          when 'approved' then old.status in ('pending', 'refused', 'suspended')
          when 'refused' then old.status in ('pending', 'suspended')
          when 'canceled' then old.status in ('pending', 'refused', 'suspended', 'approved')
          when 'suspended' then old.status = 'approved'
          when 'started' then old.status = 'approved'
          when 'finished' then old.status = 'started'
          else false end
        """,
    ),
    db_rules.drop("refusal_has_shortfalls"),
    db_rules.on_insert(
      "every_refusal_has_shortfalls",
      "decision",
      """
        (new.outcome like '%refused' or new.outcome = 'suspended')
          = exists (select 1 from shortfall where decision_id = new.id)
        """,
    ),
    db_rules.drop("decided_in_the_right_role"),
    // Until now, work was taken to begin with its window. Nobody reported these starts, so they're
    // in the first admin's name, which the next rule allows for no later one.
    db.step(
      "start_open_permits",
      """
        with begun as (
          update permit set status = 'started'
          where status = 'approved' and starts_at <= now() and now() < ends_at returning id)
        insert into decision (permit_id, outcome, decided_by) select id, 'started', 1 from begun
        """,
    ),
    db_rules.on_insert(
      "decided_by_whose_job_it_is",
      "decision",
      """
        case (select role from account where id = new.decided_by)
          when 'supervisor' then new.outcome in (
            'approved', 'refused', 'canceled', 'finished', 'started', 'start_refused')
          when 'engineer' then new.outcome = 'suspended'
          when 'technician' then new.outcome in ('canceled', 'finished', 'started', 'start_refused')
            and new.decided_by = (select requested_by from permit where id = new.permit_id)
          else false end
        """,
    ),
    // An extension's decision has the end that the permit had, and the one that was asked for.
    db.step(
      "add_decision_ends",
      """
        alter table decision
          add column previous_ends_at timestamptz,
          add column ends_at timestamptz,
          add constraint only_extensions_have_ends check (
            case when outcome in ('extended', 'extension_refused')
              then (previous_ends_at < ends_at) is true
              else previous_ends_at is null and ends_at is null end)
        """,
    ),
    db_rules.on_update(
      "only_extensions_change_terms",
      "permit",
      """
        new.unit_id = old.unit_id and new.starts_at = old.starts_at
          and new.requested_by = old.requested_by
          and (new.ends_at = old.ends_at or old.status = 'started' and exists (
            select 1 from decision
            where permit_id = new.id and outcome = 'extended'
              and previous_ends_at = old.ends_at and decision.ends_at = new.ends_at))
        """,
    ),
    db_rules.drop("permit_keeps_its_terms"),
    db_rules.on_insert(
      "extension_is_applied",
      "decision",
      """
        new.outcome <> 'extended'
          or new.ends_at = (select permit.ends_at from permit where id = new.permit_id)
        """,
    ),
    db_rules.on_insert(
      "decided_or_extended_in_the_right_role",
      "decision",
      """
        case (select role from account where id = new.decided_by)
          when 'supervisor' then new.outcome in ('approved', 'refused', 'canceled', 'finished',
            'started', 'start_refused', 'extended', 'extension_refused')
          when 'engineer' then new.outcome = 'suspended'
          when 'technician' then new.outcome in ('canceled', 'finished', 'started', 'start_refused')
            and new.decided_by = (select requested_by from permit where id = new.permit_id)
          else false end
        """,
    ),
    db_rules.drop("decided_by_whose_job_it_is"),
    // A handler reads the clock some time before it commits, and a window may end in between.
    // Others may by then have counted on its unit, so this looks again at the commit. It reports a
    // conflict, which db_rules can't, so that the start is run again and finds the window over.
    db.step(
      "work_starts_in_its_window",
      """
        create function check_window_is_open() returns trigger language plpgsql as $$ begin
          if new.ends_at <= clock_timestamp() then
            raise serialization_failure using message = 'the window of that permit has ended';
          end if;
          return null;
        end $$;
        create constraint trigger work_starts_in_its_window after update on permit
          initially deferred for each row
          when (old.status = 'approved' and new.status = 'started')
          execute function check_window_is_open()
        """,
    ).ignorable(),
    // An older build would count a unit as running until its window, even if its work was started
    // early, so it must not start. Its own starts were never early, and need no time here.
    db.step(
      "add_started_at",
      """
        alter table permit
          add column started_at timestamptz,
          add constraint started_within_leeway check (
            starts_at - interval '30 minutes' <= started_at and started_at < ends_at)
        """,
    ).block_rollback(),
    // A change to a load or a unit locks this table, and counts itself in its one row. Any other
    // write first shares a lock on that row, so the two never overlap. If a change was saved since
    // the write's transaction began, that's a conflict, and it's run again on the new records.
    db.step(
      "changes_run_alone",
      """
        create table plant_version (number bigint not null);
        insert into plant_version values (0);
        create function hold_others_off() returns boolean language plpgsql as $$ begin
          lock table plant_version in exclusive mode;
          update plant_version set number = number + 1;
          return true;
        end $$;
        create function give_way() returns trigger language plpgsql as $$ begin
          perform from plant_version for share;
          if not found then
            raise serialization_failure using message = 'that write began before this migration';
          end if;
          return null;
        end $$;
        create trigger give_way before insert or update or delete on hall
          for each statement execute function give_way();
        create trigger give_way before insert or update or delete on unit
          for each statement execute function give_way();
        create trigger give_way before insert or update or delete on supply
          for each statement execute function give_way();
        create trigger give_way before insert or update or delete on permit
          for each statement execute function give_way();
        create trigger give_way before insert or update or delete on decision
          for each statement execute function give_way()
        """,
    ).ignorable(),
  ]
}
