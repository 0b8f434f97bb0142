fn both_ways(links: [(Junction, Junction, Time)]) -> List<Leg> {
  var legs = List<Leg>()
  for stretch, (from, to, time) in links {
    legs.extend([Leg { stretch, from, to, time }, Leg { stretch, from: to, to: from, time }])
  }

  legs
}

test "three quick legs beat one slow one" {
  legs = both_ways([(4, 0, 31), (4, 3, 10), (3, 2, 10), (2, 1, 10)])
  expect follow(legs, quickest_ways(legs), 4).map(leg => leg.to) == [3, 2, 1]
}

test "a ring that touches no cover has no way out" {
  ways = quickest_ways(both_ways([(2, 3, 1), (3, 4, 1), (4, 2, 1)]))
  expect ways.count(way => way is not none) == cover_count
}

test "with no paths at all, only cover is safe" {
  ways = quickest_ways([])
  expect ways[1]?.time == 0 and ways[2] is none
}
