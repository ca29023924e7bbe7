import ./samples { hall_with, hour, outage }

test "cooling is the lesser of the two kinds, each without its largest running unit" {
  hall = hall_with(0, [500, 300, 200], [400, 400, 400])
  expect cooling_kw(hall, [], hour(0)) == 500
  expect cooling_kw(hall, [outage(1, 1, 0, 1)], hour(0)) == 200
  expect cooling_kw(hall, [outage(1, 3, 0, 1)], hour(0)) == 300
  expect cooling_kw(hall, [outage(1, 11, 0, 1)], hour(0)) == 400
}

test "a hall with one pump, or none, can't survive a failure" {
  expect cooling_kw(hall_with(0, [500, 500], [900]), [], hour(0)) == 0
  expect cooling_kw(hall_with(0, [500, 500], []), [], hour(0)) == 0
}

test "a unit that's out of service gives nothing" {
  var hall = hall_with(0, [500, 300, 200], [900, 900])
  hall.units[0].is_in_service = false
  expect cooling_kw(hall, [], hour(0)) == 200
}
