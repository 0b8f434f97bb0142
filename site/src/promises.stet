// The words in which the claims about a shrew are written. They come from the brief, and none of
// them runs. They don't call the code that they judge, so that one slip can't change both.
import ./network { Route }
import ./routes { Junction, Leg, leads_to_cover }
import ./shrew { Activity }
import ./trip { Trip, time_per_heap }

// ## What a shrew remembers

// The part of a stretch that a shrew has just walked takes as long as it saw that it would.
pub spec fn time_back(trip: Trip) -> Int { trip.step + trip.seen * time_per_heap }

// The rest takes its share of the remembered time, rounded up.
pub spec fn time_onward(trip: Trip) -> Int {
  trip.leg.time - trip.leg.time * trip.step / trip.span.steps
}

// ## The way to cover

// How long it takes a shrew that was last at `junction` to get to one end of what it's on, and
// which junction that is. It can't run on along a stretch that it hasn't finished opening.
pub spec fn way_out(activity: Activity, junction: Junction, turns_back: Bool) -> (Int, Junction)? {
  match activity {
    :walking(trip) if turns_back => (time_back(trip), trip.leg.from)
    :walking(trip) if trip.chore == :opening => none
    :walking(trip) => (time_onward(trip), trip.leg.to)
    else => (0, junction)
  }
}

// Whether the route leads from where the shrew is to cover along the `known` legs, and no other
// that does so is quicker, whichever way it starts.
pub spec fn is_quickest(
  route: Route,
  activity: Activity,
  junction: Junction,
  known: [Leg],
) -> Bool {
  (lead, start) = way_out(activity, junction, route.turns_back) else return false
  time = lead + route.legs.sum(leg => leg.time)
  route.exit.junction == start
    and leads_to_cover(known, start, route.legs)
    and every turns_back: Bool {
      if way_out(activity, junction, turns_back) is some((other_lead, other_start)) {
        every other: List<Leg> {
          if leads_to_cover(known, other_start, other) {
            time <= other_lead + other.sum(leg => leg.time)
          }
        }
      }
    }
}

pub spec fn end_of(route: Route) -> Junction {
  if route.legs.is_empty() { route.exit.junction } else { route.legs[route.legs.size - 1].to }
}
