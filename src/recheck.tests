import tasks
import ./risk { at_risk }
import ./samples { five_chillers, hall_with, hour, ids, outage, scheduled, started }

test "the latest approval gives way, even if its work comes first" {
  schedule = scheduled([outage(1, 1, 5, 9), outage(2, 2, 4, 6), outage(3, 3, 3, 5)])
  expect ids(review(five_chillers(999), schedule, hour(0)).suspended) == []
  expect ids(review(five_chillers(1000), schedule, hour(0)).suspended) == [2]
  expect ids(review(five_chillers(1500), schedule, hour(0)).suspended) == [1, 2, 3]
}

test "started work stays, and an earlier approval gives way to it" {
  schedule = scheduled([outage(1, 1, 5, 9), started(2, 2, 4, 6)])
  reviewed = review(five_chillers(1000), schedule, hour(4))
  expect ids(reviewed.suspended) == [1]
  expect ids(at_risk(five_chillers(1000), reviewed.kept, hour(4))) == []
}

test "work that's due and isn't started is checked for what's left of its window" {
  schedule = scheduled([outage(1, 1, 0, 4), outage(2, 2, 0, 9)])
  suspended = review(five_chillers(1000), schedule, hour(3)).suspended
  expect ids(suspended) == [2] and suspended[0].shortfalls[0].at == hour(3)
  expect ids(review(five_chillers(1000), schedule, hour(4)).suspended) == []
  expect ids(at_risk(five_chillers(1000), schedule, hour(3))) == []
}

test "from the instant that its window ends, started work is at risk, and suspends nothing" {
  schedule = scheduled([started(1, 1, 0, 4), outage(2, 2, 9000, 9001)])
  halls = five_chillers(1000)
  expect at_risk(halls, schedule, hour(4) - 1us) == []
  expect at_risk(halls, schedule, hour(4))[0].shortfalls[0].at == hour(9000)
  expect review(halls, schedule, hour(4)).kept == schedule
}

test "a review doesn't go over every pair of permits again for each hall" {
  halls = List.filled_by(200, id => Hall { ..hall_with(400, [500, 500, 500], [900, 900]), id })
  schedule = scheduled(List.filled_by(3000, n => outage(n, 1, 1 + n, 2 + n)))
  found = tasks.isolated(limits: tasks.Limits { cpu: :total(1s) }, () => {
    review(halls, schedule, hour(0))
  })

  expect found.kept == schedule
}

type HallCount = Int where 1 <= it <= 300
type PermitCount = Int where 1 <= it <= 100

test "a review's memory grows with the halls plus the permits, and not with their product" (
  hall_count: HallCount,
  permit_count: PermitCount,
) {
  halls = List.filled_by(hall_count, id => Hall { ..hall_with(900, [500, 500], [900, 900]), id })
  schedule = scheduled(List.filled_by(permit_count, n => outage(n, 1, 1 + n, 2 + n)))
  limits = tasks.Limits { memory: 100_000 + 2000 * (hall_count + permit_count) }
  found = tasks.isolated(limits: limits, () => review(halls, schedule, hour(0)))
  expect found.suspended.size == permit_count
}
