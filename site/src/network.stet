// The paths that one shrew remembers. They change as it opens some and gives up others, but every
// one of them always leads to cover.
import ./promises
import ./routes { Junction, Leg, Way, are_quickest, junction_count, leads_to_cover }

pub type Network { pub readonly legs: List<Leg>, ways: List<Way?> }
  claim are_quickest(@legs, @ways)
  claim every leg in @legs { @ways[leg.from] is not none and @ways[leg.to] is not none }

pub fn Network.new() -> Network { Network { legs: [], ways: routes.quickest_ways([]) } }

// This is none if any of the legs would be cut off from cover.
pub fn Network.of(take legs: List<Leg>) -> Network? {
  claim if result is some(network) { network.legs == legs }

  ways = routes.quickest_ways(legs)
  if legs.any(leg => ways[leg.from] is none or ways[leg.to] is none) { return none }
  Network { legs, ways }
}

pub fn Network.has(self, stretch: Size) -> Bool { @legs.any(leg => leg.stretch == stretch) }

// One leg for each stretch that's kept, from its lower junction, in the order that they were
// learned.
pub fn Network.kept(self) -> List<Leg> { @legs.filter(leg => leg.from < leg.to) }

// Whether a path leads there. Cover that has no path to it doesn't count.
pub fn Network.leads_to(self, junction: Junction) -> Bool { @legs.any(leg => leg.to == junction) }

// How long the shrew believes that it takes to get to cover, or none if no path leads from there.
pub fn Network.time_to_cover(self, junction: Junction) -> Int? { @ways[junction]?.time }

pub fn Network.reaches_cover(self, junction: Junction) -> Bool { @ways[junction] is not none }

// Whether a shrew at this junction has a leg to set out on, and could walk to all of the others.
pub fn Network.is_whole_from(self, start: Junction) -> Bool {
  claim if result {
    every leg in @legs { promises.can_walk(@legs, start, leg.to) }
  }

  var reached = List.filled(junction_count, false)
  reached[start] = true
  while @legs.first_where(leg => reached[leg.from] and not reached[leg.to]) is some(leg) {
    invariant every junction in 0..junction_count {
      not reached[junction] or promises.can_walk(@legs, start, junction)
    }

    reached[leg.to] = true
  }

  not @legs.is_empty() and @legs.all(leg => reached[leg.from])
}

// The network once this leg has been learned in both directions, in place of any older memory of
// its stretch. It's none if the leg joins on to nothing.
pub fn Network.learning(self, leg: Leg) -> Network? {
  claim if result is some(network) { network.legs.has(leg) and network.reaches_cover(leg.to) }

  Network.of(@legs.filter(known => known.stretch != leg.stretch) + [leg, leg.reversed()])
}

// The network once a stretch has been given up. It's none if another stretch depends on that one.
pub fn Network.forgetting(self, stretch: Size) -> Network? {
  claim if result is some(network) { network.legs == @legs.filter(leg => leg.stretch != stretch) }

  Network.of(@legs.filter(leg => leg.stretch != stretch))
}

// An end of the stretch that a shrew is on, and how long it would take to get there.
pub data Exit { junction: Junction, time: Size }

// A shrew's way out: to one end of its stretch, and then along `legs`.
pub data Route { turns_back: Bool, exit: Exit, legs: List<Leg> }

spec fn time_of(exit: Exit, legs: [Leg]) -> Int { exit.time + legs.sum(leg => leg.time) }

// Whether no way to cover through this exit, on any of the remembered legs, takes less than `time`.
spec fn is_unbeaten(time: Int, known: [Leg], exit: Exit) -> Bool {
  every other: List<Leg> {
    if leads_to_cover(known, exit.junction, other) { time <= time_of(exit, other) }
  }
}

// The quickest route to cover. There's no exit `ahead` on a stretch that's still being opened. The
// litter isn't a parameter, so a leaf that the shrew hasn't seen can't change its choice.
pub fn Network.escape(self, behind: Exit, ahead: Exit?) -> Route {
  proved require @reaches_cover(behind.junction)
  claim if result.turns_back { result.exit == behind } else { ahead == result.exit }
  claim leads_to_cover(@legs, result.exit.junction, result.legs)
  claim is_unbeaten(time_of(result.exit, result.legs), @legs, behind)
  claim if ahead is some(exit) { is_unbeaten(time_of(result.exit, result.legs), @legs, exit) }

  // No route through either exit beats the way that's stored for it, so only those two compete.
  proof @ways_are_unbeaten(behind.junction)
  back = @route_through(behind, true)
  exit = ahead else return back
  proof @ways_are_unbeaten(exit.junction)
  if not @reaches_cover(exit.junction) { return back }
  onward = @route_through(exit, false)
  if onward.time() <= back.time() { onward } else { back }
}

fn Route.time(self) -> Int { @exit.time + @legs.sum(leg => leg.time) }

fn Network.route_through(self, exit: Exit, turns_back: Bool) -> Route {
  proved require @reaches_cover(exit.junction)

  Route { turns_back, exit, legs: routes.follow(@legs, @ways, exit.junction) }
}

proof fn Network.ways_are_unbeaten(self, start: Junction) {
  claim every other: List<Leg> {
    if leads_to_cover(@legs, start, other) {
      @ways[start] is some(way) and way.time <= other.sum(leg => leg.time)
    }
  }

  prove every other: List<Leg> {
    if leads_to_cover(@legs, start, other) {
      @ways[start] is some(way) and way.time <= other.sum(leg => leg.time)
    }
  } by {
    if leads_to_cover(@legs, start, other) {
      routes.no_route_is_quicker(@legs, @ways, start, other)
    }
  }
}
