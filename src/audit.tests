// The cooling rule once more, in SQL. Every scene's database checks it at each commit, and fails
// the request with 500 if the saved rows break it. That covers what no proof sees: whether the
// server's statements read and write the right rows.
//
// It's too slow for production. With 1,000 halls, it took one approval from 0.4 s to over 30 s.
import sql { Sql }

// Whether a hall that the unit serves would be short at some time from `since` to `until`. Work has
// no end if it's overdue by `judged_at`. It begins with its window, or with its `started` decision
// if that's sooner. Cooling only drops then, so it's enough to look at `since` and at those times.
const is_unsafe: Sql = """
  create view held as
  select unit_id, ends_at, status, least(starts_at, (
      select min(decided_at) from decision where permit_id = permit.id and outcome = 'started'
    )) as starts_at
  from permit where status in ('approved', 'started');
  create function is_unsafe(
    offline_unit bigint, since timestamptz, until timestamptz, judged_at timestamptz)
  returns boolean language sql as $$ select exists (
    select 1 from supply served
      join hall on hall.id = served.hall_id
      join (select since as at union select starts_at from held) step
        on since <= step.at and step.at < until
      cross join (values ('chiller'), ('pump')) as needed (kind)
    where served.unit_id = offline_unit and hall.load_kw >= (
      select coalesce(sum(capacity_kw) - max(capacity_kw), 0)
      from supply join unit on unit.id = supply.unit_id
      where supply.hall_id = hall.id and unit.kind = needed.kind and unit.is_in_service
        and not exists (
          select 1 from held
          where held.unit_id = unit.id and held.starts_at <= step.at
            and (step.at < held.ends_at or held.status = 'started' and held.ends_at <= judged_at))))
  $$
  """

const grants_are_safe: Sql = """
  create function audit_grant() returns trigger language plpgsql as $$ begin
    if exists (
      select 1 from permit where id = new.permit_id and is_unsafe(
        unit_id,
        case new.outcome when 'approved' then starts_at
          else greatest(new.previous_ends_at, clock_timestamp()) end,
        ends_at,
        now()))
    then
      raise 'unsafe work was granted';
    end if;
    return null;
  end $$;
  create constraint trigger audit after insert on decision initially deferred
    for each row when (new.outcome in ('approved', 'started', 'extended'))
    execute function audit_grant()
  """

// Started work may be unsafe, since it's too late to suspend it. An overrun suspends nothing.
const work_ahead_is_safe: Sql = """
  create function audit_plant() returns trigger language plpgsql as $$ begin
    if exists (
      select 1 from permit where status = 'approved'
        and is_unsafe(unit_id, greatest(starts_at, clock_timestamp()), ends_at, '-infinity'))
    then
      raise 'a change left an unsafe permit approved';
    end if;
    return null;
  end $$;
  create constraint trigger audit after update on hall initially deferred
    for each row execute function audit_plant();
  create constraint trigger audit after update on unit initially deferred
    for each row execute function audit_plant();
  create constraint trigger audit after insert or update or delete on supply initially deferred
    for each row execute function audit_plant()
  """

pub fn statements() -> List<Sql> { [is_unsafe, grants_are_safe, work_ahead_is_safe] }
