// The cooling rule once more, in SQL. Every scene's database checks it at each commit, and fails
// the request with 500 if the saved rows break it. That covers what no proof sees: whether the
// server's statements read and write the right rows.
//
// It's too slow for production. With 1,000 halls, it took one approval from 0.4 s to over 30 s.
import sql { Sql }

// Cooling only drops when some work starts, so it's enough to look at those times.
const unsafe_permits: Sql = """
  create view unsafe_permit as
  select permit.id, permit.starts_at
  from permit
    join supply served on served.unit_id = permit.unit_id
    join hall on hall.id = served.hall_id
    join permit step on step.status = 'approved'
      and step.starts_at >= permit.starts_at and step.starts_at < permit.ends_at
    cross join (values ('chiller'), ('pump')) as needed (kind)
  where permit.status = 'approved' and hall.load_kw >= (
    select coalesce(sum(capacity_kw) - max(capacity_kw), 0)
    from supply join unit on unit.id = supply.unit_id
    where supply.hall_id = hall.id and unit.kind = needed.kind and unit.is_in_service
      and not exists (
        select 1 from permit work
        where work.unit_id = unit.id and work.status = 'approved'
          and work.starts_at <= step.starts_at and step.starts_at < work.ends_at))
  """

const approvals_are_safe: Sql = """
  create function audit_approval() returns trigger language plpgsql as $$ begin
    if exists (select 1 from unsafe_permit where id = new.permit_id) then
      raise 'an unsafe permit was approved';
    end if;
    return null;
  end $$;
  create constraint trigger audit after insert on decision initially deferred
    for each row when (new.outcome = 'approved') execute function audit_approval()
  """

// Work that has begun by the commit may be unsafe, since it's too late to suspend it.
const work_ahead_is_safe: Sql = """
  create function audit_plant() returns trigger language plpgsql as $$ begin
    if exists (select 1 from unsafe_permit where starts_at > clock_timestamp()) then
      raise 'a change left an unsafe permit approved';
    end if;
    return null;
  end $$;
  create constraint trigger audit after update on hall initially deferred
    for each row execute function audit_plant();
  create constraint trigger audit after update on unit initially deferred
    for each row execute function audit_plant();
  create constraint trigger audit after insert or update or delete on supply initially deferred
    for each row execute function audit_plant()
  """

pub fn statements() -> List<Sql> { [unsafe_permits, approvals_are_safe, work_ahead_is_safe] }
