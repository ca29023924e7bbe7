// The tables, and the order of the migrations. The rules that the database keeps today are in
// rules_in_force.stet.
import server/db
import server/db_rules
import server/idempotency_sql
import ./retired_rules
import ./rules_in_force

pub type Migrations {}

// At startup the server runs any of these that it hasn't run before. To change a table, add a step
// at the end, and never edit one that has run.
pub Migrations is db.Schema {
  steps = [
    // Another app has another id, so neither starts on the other's database.
    db.app_id("e4a026a6fe28c660"),
    idempotency_sql.create_table,
    db.step(
      "create_account",
      """
        create table account (
          id bigserial primary key,
          name text not null,
          role text not null check (role in ('technician', 'supervisor', 'engineer', 'admin')),
          token_hash bytea unique);
        insert into account (name, role) values ('admin', 'admin')
        """,
    ),
    db.step(
      "create_hall",
      """
        create table hall (
          id bigserial primary key,
          name text not null unique,
          load_kw bigint not null check (load_kw >= 0))
        """,
    ),
    // A row of supply says that a unit serves a hall, and how much heat it can remove there.
    db.step(
      "create_unit",
      """
        create table unit (
          id bigserial primary key,
          name text not null unique,
          kind text not null check (kind in ('chiller', 'pump')),
          is_in_service boolean not null);
        create table supply (
          unit_id bigint not null references unit,
          hall_id bigint not null references hall,
          capacity_kw bigint not null check (capacity_kw > 0),
          primary key (unit_id, hall_id));
        create index supply_by_hall on supply (hall_id)
        """,
    ),
    db.step(
      "create_permit",
      """
        create table permit (
          id bigserial primary key,
          unit_id bigint not null references unit,
          starts_at timestamptz not null,
          ends_at timestamptz not null check (ends_at > starts_at),
          work text not null,
          requested_by bigint not null references account,
          requested_at timestamptz not null default now(),
          status text not null default 'pending' check (
            status in ('pending', 'approved', 'refused', 'suspended', 'canceled', 'finished')));
        create index permit_by_unit on permit (unit_id, id);
        create index permit_by_status on permit (status, id);
        create index approved_by_unit on permit (unit_id, ends_at) where status = 'approved'
        """,
    ),
    // A shortfall is the reason for a decision, with the hall's name and numbers as they were then.
    db.step(
      "create_decision",
      """
        create table decision (
          id bigserial primary key,
          permit_id bigint not null references permit,
          outcome text not null,
          decided_by bigint not null references account,
          decided_at timestamptz not null default now());
        create index decision_by_permit on decision (permit_id, id);
        create table shortfall (
          decision_id bigint not null references decision,
          hall_id bigint not null references hall,
          hall_name text not null,
          at timestamptz not null,
          load_kw bigint not null,
          cooling_kw bigint not null,
          shortfall_kw bigint not null check (shortfall_kw = load_kw - cooling_kw),
          primary key (decision_id, hall_id))
        """,
    ),
    retired_rules.status_is_latest_decision,
    rules_in_force.decision_is_final,
    rules_in_force.decision_is_kept,
    rules_in_force.shortfall_is_final,
    rules_in_force.shortfall_is_kept,
    retired_rules.permit_follows_its_life,
    retired_rules.permit_keeps_its_terms,
    rules_in_force.role_never_changes,
    rules_in_force.technicians_request,
    retired_rules.decided_in_the_right_role,
    retired_rules.refusal_has_shortfalls,
    retired_rules.begun_work_stays_approved,
    // An older build would count a started permit's unit as running, so it must not start.
    db.step(
      "add_started_status",
      """
        alter table permit drop constraint permit_status_check;
        alter table permit add constraint permit_status_check check (status in (
          'pending', 'approved', 'refused', 'suspended', 'canceled', 'finished', 'started'));
        create index started_by_unit on permit (unit_id) where status = 'started';
        drop trigger begun_work_stays_approved on permit;
        drop function check_work_is_ahead
        """,
    ).block_rollback(),
    db_rules.drop("status_is_latest_decision"),
    rules_in_force.status_follows_decisions,
    db_rules.drop("permit_follows_its_life"),
    rules_in_force.permit_follows_its_life_with_starts,
    db_rules.drop("refusal_has_shortfalls"),
    rules_in_force.every_refusal_has_shortfalls,
    db_rules.drop("decided_in_the_right_role"),
    // Until now, work was taken to begin with its window. Nobody reported these starts, so they're
    // in the first admin's name, which the next rule allows for no later one.
    db.step(
      "start_open_permits",
      """
        with begun as (
          update permit set status = 'started'
          where status = 'approved' and starts_at <= now() and now() < ends_at returning id)
        insert into decision (permit_id, outcome, decided_by) select id, 'started', 1 from begun
        """,
    ),
    retired_rules.decided_by_whose_job_it_is,
    // An extension's decision has the end that the permit had, and the one that was asked for.
    db.step(
      "add_decision_ends",
      """
        alter table decision
          add column previous_ends_at timestamptz,
          add column ends_at timestamptz,
          add constraint only_extensions_have_ends check (
            case when outcome in ('extended', 'extension_refused')
              then (previous_ends_at < ends_at) is true
              else previous_ends_at is null and ends_at is null end)
        """,
    ),
    rules_in_force.only_extensions_change_terms,
    db_rules.drop("permit_keeps_its_terms"),
    rules_in_force.extension_is_applied,
    rules_in_force.decided_or_extended_in_the_right_role,
    db_rules.drop("decided_by_whose_job_it_is"),
    rules_in_force.work_starts_in_its_window,
    // An older build would count a unit as running until its window, even if its work was started
    // early, so it must not start. Its own starts were never early, and need no time here.
    db.step(
      "add_started_at",
      """
        alter table permit
          add column started_at timestamptz,
          add constraint started_within_leeway check (
            starts_at - interval '30 minutes' <= started_at and started_at < ends_at)
        """,
    ).block_rollback(),
    rules_in_force.changes_run_alone,
  ]
}
