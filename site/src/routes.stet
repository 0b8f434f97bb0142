// The search for the quickest way to cover. It knows nothing of leaves, only of the legs that a
// shrew remembers.

pub const junction_count = 12

// The first junctions of each territory are under cover.
pub const cover_count = 2

pub type Junction = Int where 0 <= it < junction_count
pub type Cover = Int where 0 <= it < cover_count
pub type Time = Int where 1 <= it <= 1_000_000

// One stretch of path, taken in one direction. `time` is how long the shrew believes that it takes,
// where one step of clear path counts as 1.
pub data Leg { stretch: Size, from: Junction, to: Junction, time: Time }

// How long it takes to get from a junction to cover, and how to begin. A junction that's already
// under cover has no first leg.
pub data Way { time: Int, first: Leg? }

pub fn is_cover(junction: Junction) -> Bool { junction < cover_count }

pub fn Leg.reversed(self) -> Leg { Leg { ..self, from: @to, to: @from } }

// Whether the route is made of these legs, joined end to end, from `start` to cover.
pub spec fn leads_to_cover(legs: [Leg], start: Junction, route: [Leg]) -> Bool {
  first = route.first() else return is_cover(start)
  legs.has(first) and first.from == start and leads_to_cover(legs, first.to, route[1..])
}

// Whether a junction's way is real: it's under cover, or its first leg leads on to a nearer one.
pub spec fn is_real(legs: [Leg], ways: [Way?], junction: Junction) -> Bool {
  way = ways[junction] else return not is_cover(junction)
  leg = way.first else return is_cover(junction) and way.time == 0
  onward = ways[leg.to] else return false
  not is_cover(junction)
    and legs.has(leg)
    and leg.from == junction
    and onward.time >= 0
    and way.time >= leg.time + onward.time
}

// Whether this leg would be quicker than the way that's known from its start.
pub fn is_quicker(leg: Leg, ways: [Way?]) -> Bool {
  onward = ways[leg.to] else return false
  known = ways[leg.from] else return true
  leg.time + onward.time < known.time
}

pub spec fn are_quickest(legs: [Leg], ways: [Way?]) -> Bool {
  ways.size == junction_count
    and (every junction in 0..junction_count { is_real(legs, ways, junction) })
    and (every leg in legs { not is_quicker(leg, ways) })
}

// The quickest way from each junction, or none if it's cut off. This is Bellman and Ford's search,
// which takes any leg that helps until none does.
pub fn quickest_ways(legs: [Leg]) -> List<Way?> {
  claim are_quickest(legs, result)

  var ways = List<Way?>.filled(junction_count, none)
  for cover in 0..cover_count { ways[cover] = Way { time: 0, first: none } }

  while legs.first_where(leg => is_quicker(leg, ways)) is some(leg) {
    onward = ways[leg.to] else panic("a quicker leg leads to a known way")
    ways[leg.from] = Way { time: leg.time + onward.time, first: leg }
  }

  ways
}

// The legs that the ways lead along, from a junction to cover.
pub fn follow(legs: [Leg], ways: [Way?], start: Junction) -> List<Leg> {
  proved require are_quickest(legs, ways) and ways[start] is not none
  claim leads_to_cover(legs, start, result)
  claim ways[start]?.time == result.sum(leg => leg.time)

  first = ways[start]?.first else return []
  [first] + follow(legs, ways, first.to)
}

// No route to cover beats the way that the search found, however long or winding it is.
pub proof fn no_route_is_quicker(legs: [Leg], ways: [Way?], start: Junction, route: [Leg]) {
  require are_quickest(legs, ways) and leads_to_cover(legs, start, route)
  claim ways[start] is some(way) and way.time <= route.sum(leg => leg.time)

  if route.size > 0 { no_route_is_quicker(legs, ways, route[0].to, route[1..]) }
}
