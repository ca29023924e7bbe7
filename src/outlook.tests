import random
import tasks
import ./samples { hall_with, hour, hours, outage }

fn four_chillers() -> Hall { hall_with(400, [500, 500, 500, 500], [2000, 2000, 2000]) }

test "the causes are the permits at every moment that's the worst, and no others" {
  counted = [
    outage(5, 3, 8, 9),
    outage(4, 2, 8, 9),
    outage(3, 4, 5, 6),
    outage(2, 2, 2, 3),
    outage(1, 1, 1, 4),
  ]

  spare = least_spare(four_chillers(), counted, hours(0, 10))
  expect (spare.at, spare.spare_kw, spare.spare_without_permits_kw) == (hour(2), 100, 1100)
  expect spare.permit_ids == [1, 2, 4, 5]
}

test "a permit on the kind that isn't the limit is no cause" {
  counted = [outage(1, 1, 0, 2), outage(2, 11, 0, 2)]
  expect least_spare(four_chillers(), counted, hours(0, 10)).permit_ids == [1]
}

test "a permit on a unit that's out of service is no cause" {
  var hall = four_chillers()
  hall.units[0].is_in_service = false
  expect least_spare(hall, [outage(1, 1, 0, 2), outage(2, 2, 0, 2)], hours(0, 10)).permit_ids == [2]
}

test "a hall that's as low without its permits blames none" {
  hall = hall_with(400, [500, 500, 500], [500, 500])
  expect least_spare(hall, [outage(1, 1, 0, 2)], hours(0, 10)).permit_ids == []
}

type Schedule = in_order | reversed | scattered | in_one_night

fn Schedule.start(self, n: Int, count: Int) -> Int {
  match self {
    :in_order => 2 * n
    :reversed => 2 * (count - n)
    :scattered => 2 * (n * 7919 % count)
    :in_one_night => 5
  }
}

// To compare each permit with every other would take several times the limit.
test "a long period's cost doesn't grow with the square of its permits" {
  (schedule, count) = (each(Schedule.all), 50_000)
  counted = List.filled_by(count, n => {
    start = schedule.start(n, count)
    outage(n, 1, start, start + 1)
  })

  spare = tasks.isolated(limits: tasks.Limits { cpu: :total(2s) }, () => {
    least_spare(four_chillers(), counted, hours(0, 3 * count))
  })

  expect spare.spare_kw == 600 and spare.permit_ids.size == count
}

test "a busy period has the least spare cooling, the first time and the causes of its worst hours" (
  seed: u64,
) {
  var rng = random.new(seed)
  hall = hall_with(400, [500, 500, 400, 300], [600, 600, 500, 300])
  span = 1 + rng.below(400)
  counted = List.filled_by(rng.below(100), n => {
    start = rng.below(span) - 2
    outage(n, hall.units[rng.below(8)].id, start, start + 1 + rng.below(4))
  })

  hourly = List.filled_by(span, n => least_spare(hall, counted, hours(n, n + 1)))
  least_kw = hourly.map(spare => spare.spare_kw).sorted()[0]
  worst = hourly.filter(spare => spare.spare_kw == least_kw)
  permit_ids = Set.of(worst.flat_map(spare => spare.permit_ids)).keys().sorted()
  expect least_spare(hall, counted, hours(0, span)) == Spare { ..worst[0], permit_ids }
}
