import tasks
import ./samples { five_chillers, hall_with, hour, ids, outage, scheduled, started }

test "work under way is at risk only for what's still to come" {
  schedule = scheduled([started(1, 1, 0, 9), started(2, 2, 0, 4)])
  expect ids(at_risk(five_chillers(1000), schedule, hour(3))) == [1, 2]
  expect at_risk(five_chillers(1000), schedule, hour(3))[0].shortfalls[0].at == hour(3)

  never_started = scheduled([started(1, 1, 0, 9), outage(2, 2, 0, 4)])
  expect ids(at_risk(five_chillers(1000), never_started, hour(4))) == []
}

test "the schedule isn't gone over again for each overdue permit" {
  halls = List.filled_by(20, id => Hall { ..hall_with(500, [500, 500, 500, 500], [900, 900]), id })
  late = List.filled_by(100, n => started(n, 1, 0, 1))
  schedule = scheduled(late + List.filled_by(1000, n => outage(100 + n, 2, 2 + n, 3 + n)))
  found = tasks.isolated(limits: tasks.Limits { cpu: :total(2s) }, () => {
    at_risk(halls, schedule, hour(1))
  })

  expect found.size == 100 and found.all(finding => finding.shortfalls.size == 20)
}
