import ./samples { hour, hours }

// Its window is from 08:00 to 10:00.
fn permit_with(status: Status, started_at: Moment? = none) -> Permit {
  Permit {
    id: 1,
    unit_id: 1,
    starts_at: hour(8),
    ends_at: hour(10),
    work: "Service",
    requested_by: 2,
    requested_at: hour(0),
    status,
    started_at,
  }
}

test "started work holds its whole window, and the time from an early start" {
  early = hour(8) - 20m
  expect permit_with(:started, early).outage().window == Window { ..hours(8, 10), starts_at: early }
  expect permit_with(:started, hour(9)).outage().window == hours(8, 10)
  expect permit_with(:started, none).outage().window == hours(8, 10)
}

test "a reply doesn't show the time of the start" {
  shown = json.encode(permit_with(:started, hour(9)).shown(hour(9)))
  expect shown == json.encode(permit_with(:started, none).shown(hour(9)))
}

test "only an approved permit can be started, from 30 minutes before its window until its end" {
  status = each(Status.all)
  permit = permit_with(status)
  for now in [hour(8) - 30m, hour(8), hour(10) - 1us] {
    expect permit.may_be_started(now) == (status is :approved)
  }

  for now in [hour(8) - 30m - 1us, hour(10)] { expect not permit.may_be_started(now) }
}
