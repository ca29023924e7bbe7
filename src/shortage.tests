import ./samples { hall_with, hour, outage }

// Each shortfall's hall, time and size.
fn refusals(halls: [Hall], others: [Outage], wanted: Outage) -> List<(Int, Moment, Int)> {
  shortfalls(halls, others, wanted).map(short => (short.hall_id, short.at, short.shortfall_kw))
}

test "cooling that only equals the load isn't enough" {
  wanted = outage(1, 1, 2, 4)
  expect refusals([hall_with(499, [500, 500, 500], [900, 900])], [], wanted) == []
  expect refusals([hall_with(500, [500, 500, 500], [900, 900])], [], wanted) == [(1, hour(2), 0)]
}

test "a refusal names the first of the worst moments, whatever order the permits are in" {
  hall = hall_with(1200, [500, 500, 500, 500, 500], [2000, 2000])
  others = [outage(1, 3, 8, 9), outage(2, 3, 5, 6), outage(3, 2, 3, 12)]
  expect refusals([hall], others, outage(4, 1, 0, 10)) == [(1, hour(5), 700)]
}

test "one permit can begin as another ends" {
  halls = [hall_with(400, [500, 500, 500], [900, 900])]
  others = [outage(1, 2, 0, 2), outage(2, 3, 4, 6)]
  expect refusals(halls, others, outage(3, 1, 2, 4)) == []
  expect refusals(halls, others, outage(3, 1, 2, 5)) == [(1, hour(4), 400)]
}

test "two permits on one unit take it offline once" {
  halls = [hall_with(400, [500, 500, 500], [900, 900])]
  expect refusals(halls, [outage(1, 1, 0, 4)], outage(2, 1, 0, 4)) == []
}

test "every hall that the unit serves is checked, and no other" {
  halls = [
    hall_with(400, [500, 500, 500], [900, 900]),
    Hall { ..hall_with(600, [500, 500, 500], [900, 900]), id: 2 },
    Hall { ..hall_with(100, [500, 500], [900, 900]), id: 3 },
    Hall { ..hall_with(100, [], []), id: 4 },
  ]

  expect refusals(halls, [], outage(1, 1, 0, 1)) == [(2, hour(0), 100), (3, hour(0), 100)]
}

test "a chiller's permit is refused while the pumps are short" {
  halls = [hall_with(400, [500, 500, 500], [900, 900])]
  expect refusals(halls, [outage(1, 11, 1, 2)], outage(2, 1, 0, 4)) == [(1, hour(1), 400)]
}
