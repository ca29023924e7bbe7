import ./samples { hall_with, hour, hours, outage }

fn four_chillers() -> Hall { hall_with(400, [500, 500, 500, 500], [2000, 2000, 2000]) }

test "the causes are the permits at every moment that's the worst, and no others" {
  approved = [
    outage(5, 3, 8, 9),
    outage(4, 2, 8, 9),
    outage(3, 4, 5, 6),
    outage(2, 2, 2, 3),
    outage(1, 1, 1, 4),
  ]

  spare = least_spare(four_chillers(), approved, hours(0, 10))
  expect (spare.at, spare.spare_kw, spare.spare_without_permits_kw) == (hour(2), 100, 1100)
  expect spare.permit_ids == [1, 2, 4, 5]
}

test "a permit on the kind that isn't the limit is no cause" {
  approved = [outage(1, 1, 0, 2), outage(2, 11, 0, 2)]
  expect least_spare(four_chillers(), approved, hours(0, 10)).permit_ids == [1]
}

test "a permit on a unit that's out of service is no cause" {
  var hall = four_chillers()
  hall.units[0].is_in_service = false
  expect least_spare(hall, [outage(1, 1, 0, 2), outage(2, 2, 0, 2)], hours(0, 10)).permit_ids == [2]
}

test "a hall that's as low without its permits blames none" {
  hall = hall_with(400, [500, 500, 500], [500, 500])
  expect least_spare(hall, [outage(1, 1, 0, 2)], hours(0, 10)).permit_ids == []
}
