// The words in which the claims about a shrew are written. None of them runs. They don't call the
// code that they judge, so that one slip can't change both, but they do share its geometry: where a
// step is, which cell that's in, and how far a hawk's alarm carries.
import ./books { Books, Heading }
import ./curve { Span }
import ./escape { Escape, steps_per_tick, stumble_ticks }
import ./hawk { Hawk }
import ./litter { Litter }
import ./network { Route }
import ./routes { Junction, Leg, leads_to_cover }
import ./shrew { Activity, Hiding, Shrew, full_belly }
import ./territory { Territory, refuge }
import ./trip { Trip, time_per_heap }

pub spec fn is_in_open(shrew: Shrew) -> Bool { shrew.activity is :eating | :walking(_) }

// ## Sweeping and eating

// Whether one more leaf is in the air, because it was swept, and no other has left it.
pub spec fn is_one_flick(before: Litter, after: Litter) -> Bool {
  flick = after.flights.last() else return false
  flick.cause == :swept and after.flights == before.flights + [flick]
}

// Whether a shrew that took a nest's ants was standing at a spot for the whole of the tick.
pub spec fn eats_only_at_a_spot(before: Shrew, after: Shrew) -> Bool {
  identical(after.larder, before.larder)
    or (before.activity is :eating and after.activity is :eating)
}

// Whether a shrew is in the open with a handful, and has room for 6 more once it has burned 1.
spec fn is_due_a_mouthful(shrew: Shrew) -> Bool {
  shrew.handful > 0 and is_in_open(shrew) and shrew.belly - 1 + 6 <= full_belly
}

pub spec fn has_eaten(before: Shrew, after: Shrew) -> Bool {
  is_due_a_mouthful(before) or not identical(after.larder, before.larder)
}

// A belly fills just when its shrew takes ants, and empties twice as fast while that's sweeping.
pub spec fn burns_and_fills(before: Shrew, after: Shrew) -> Bool {
  burned = if before.is_sweeping() and not is_due_a_mouthful(before) { 2 } else { 1 }
  after.belly == max(before.belly - burned, 0) + (if has_eaten(before, after) { 6 } else { 0 })
}

// A shrew that's due a mouthful takes it, and stays where it is. If it's too full the rest crawl
// away, and if it's fleeing or under cover it keeps them. Meanwhile it takes nothing from a nest.
pub spec fn uses_its_handful(before: Shrew, after: Shrew) -> Bool {
  if before.handful > 0 and not identical(after.larder, before.larder) { return false }
  if not is_in_open(before) { return after.handful == before.handful }
  if not is_due_a_mouthful(before) { return after.handful == 0 }
  after.handful == before.handful - 1 and stays_put(before, after)
}

spec fn stays_put(before: Shrew, after: Shrew) -> Bool {
  after.junction == before.junction and match (before.activity, after.activity) {
    (:eating, :eating) => true
    (:walking(was), :walking(trip)) => identical(trip.span, was.span) and trip.step == was.step
    else => false
  }
}

// Whether a tick leaves a shrew no more ants than it had, and fills it by one mouthful at most.
// That comes out of either a nest or its own handful, and the other is left as it was.
pub spec fn gains_one_mouthful_at_most(before: Shrew, after: Shrew) -> Bool {
  if after.handful > before.handful or after.belly > before.belly + 6 { return false }
  after.belly <= before.belly
    or if identical(after.larder, before.larder) {
      after.handful == before.handful - 1
    } else {
      after.handful == before.handful
    }
}

// The most ticks that are left of a walk, whatever falls on it. A shrew spares 5 ticks each for 45
// leaves and for 2 more to a step, and no step takes more than 4.
spec fn most_ticks_left(trip: Trip) -> Int {
  5 * (45 + 2 * trip.span.steps - trip.swept) + 4 * (trip.span.steps - trip.step) + trip.pause
}

pub spec fn draws_to_an_end(before: Trip, after: Trip) -> Bool {
  0 <= most_ticks_left(after) < most_ticks_left(before)
}

// However the leaves fall, no walk keeps a shrew from its food for ever. Only a meal holds one up.
pub spec fn gets_on_with_its_walk(before: Shrew, after: Shrew) -> Bool {
  (:walking(was), :walking(trip)) = (before.activity, after.activity) else return true
  if is_due_a_mouthful(before) {
    most_ticks_left(trip) <= most_ticks_left(was)
  } else {
    draws_to_an_end(was, trip)
  }
}

// ## What a shrew remembers

// Whether a leg joins the two ends of one of the territory's lines, and is thought to take at least
// as long as that would if it were clear.
pub spec fn lies_in(territory: Territory, leg: Leg) -> Bool {
  line = territory.stretches.get(leg.stretch) else return false
  ((leg.from, leg.to) == (line.from, line.to) or (leg.from, leg.to) == (line.to, line.from))
    and leg.time >= line.steps
}

// Whether each of these legs is really there, and is known in both directions with a single time.
pub spec fn are_sound(known: [Leg], territory: Territory) -> Bool {
  every leg in known {
    lies_in(territory, leg)
      and known.has(Leg { ..leg, from: leg.to, to: leg.from })
      and every other in known { other.stretch != leg.stretch or other.time == leg.time }
  }
}

// Whether the stretch is remembered, and as taking this long.
pub spec fn takes(known: [Leg], stretch: Size, time: Int) -> Bool {
  (any leg in known { leg.stretch == stretch })
    and every leg in known { leg.stretch != stretch or leg.time == time }
}

pub spec fn differ_only_in(stretch: Size, before: [Leg], after: [Leg]) -> Bool {
  (every leg in before { leg.stretch == stretch or after.has(leg) })
    and every leg in after { leg.stretch == stretch or before.has(leg) }
}

// Whether this step of a span is on a heap, and in another cell than the step before.
spec fn is_onto_heap(span: Span, step: Int, litter: Litter) -> Bool {
  if step < 1 or step > span.steps { return false }
  (was_in, is_in) = (litter.cell_at(span.at(step - 1)), litter.cell_at(span.at(step)))
  is_in != was_in and litter.depths.get(is_in) is some(depth) and depth > 0
}

// In a tick, a walking shrew takes at most one step, and notices a heap just if it clambers onto
// it. One that's sweeping never does, since it clears the way first.
pub spec fn counts_heaps(before: Trip, after: Trip, litter: Litter) -> Bool {
  if after.step == before.step { return after.seen == before.seen }
  clambers = is_onto_heap(before.span, after.step, litter)
  if clambers and after.chore is :tidying | :opening { return false }
  after.step == before.step + 1 and after.seen == before.seen + (if clambers { 1 } else { 0 })
}

// A shrew notices each heap that it clambers over, and starts each walk with none.
pub spec fn notices_heaps(before: Shrew, after: Shrew, litter: Litter) -> Bool {
  :walking(trip) = after.activity else return true
  :walking(was) = before.activity else return trip.step == 0 and trip.seen == 0
  trip.leg == was.leg and counts_heaps(was, trip, litter)
}

// At the end of a walk, a shrew counts that stretch as slower for each heap that it clambered over.
// If it met none, or swept them away, the stretch is as quick as a clear one.
pub spec fn learns_from_its_walk(before: Shrew, after: Shrew) -> Bool {
  if before.activity is :walking(trip) and after.activity is not :walking(_) {
    after.junction == trip.leg.to
      and takes(after.network.legs, trip.leg.stretch, trip.span.steps + trip.seen * time_per_heap)
      and differ_only_in(trip.leg.stretch, before.network.legs, after.network.legs)
  }
}

// Except at the end of a walk or a run, its memory can only change by giving a stretch up.
pub spec fn learns_at_no_other_time(before: Shrew, after: Shrew) -> Bool {
  if before.activity is not :walking(_) | :fleeing(_) or after.activity is :walking(_) {
    every leg in after.network.legs { before.network.legs.has(leg) }
  }
}

// The part of a stretch that a shrew has just walked takes as long as it saw that it would.
spec fn time_back(trip: Trip) -> Int { trip.step + trip.seen * time_per_heap }

// The rest takes what's left of the remembered time, and at least as long as it would if it were
// clear.
spec fn time_onward(trip: Trip) -> Int {
  if trip.step == trip.span.steps { return 0 }
  max(trip.leg.time - trip.cleared * time_per_heap - time_back(trip), trip.span.steps - trip.step)
}

// Whether these are the legs that a shrew would go by if it were scared now. They're the ones that
// it remembers, with what it has seen so far of any kept stretch that it's on.
pub spec fn recalls(shrew: Shrew, known: [Leg]) -> Bool {
  if shrew.activity is :walking(trip) and not trip.chore.is_new {
    are_sound(known, shrew.territory)
      and takes(known, trip.leg.stretch, time_back(trip) + time_onward(trip))
      and differ_only_in(trip.leg.stretch, shrew.network.legs, known)
  } else {
    known == shrew.network.legs
  }
}

// Whether a stretch that a shrew left partway could really take this long. Only sweeping takes a
// heap off a path, and the ones that it has just seen may be the ones that it knew of.
pub spec fn counts_known_heaps_once(trip: Trip, time: Int) -> Bool {
  as_seen = trip.span.steps + trip.seen * time_per_heap
  if trip.step == trip.span.steps { return time == as_seen }
  max(trip.leg.time - trip.swept * time_per_heap, as_seen) <= time <= max(trip.leg.time, as_seen)
}

// How long a leg would take if its only heaps were those that tripped a shrew there on this run.
spec fn time_as_run(leg: Leg, escape: Escape, territory: Territory) -> Int {
  heaps = escape.stumbles.count(stumble => stumble.stretch == leg.stretch)
  (territory.stretches.get(leg.stretch)?.steps else 0) + heaps * time_per_heap
}

// After a run, a shrew has the same legs as before. One that it ran from end to end has just the
// heaps that tripped it, one that it ran part of has no fewer than it had, and the rest are
// unchanged.
spec fn learns_from(escape: Escape, before: [Leg], after: [Leg], territory: Territory) -> Bool {
  after.size == before.size and every k, leg in before {
    steps = territory.stretches.get(leg.stretch)?.steps
    (after[k].stretch, after[k].from, after[k].to) == (leg.stretch, leg.from, leg.to)
      and if every span in escape.spans { span.stretch != leg.stretch } {
        after[k].time == leg.time
      } else if any span in escape.spans { span.stretch == leg.stretch and span.steps == steps } {
        after[k].time == time_as_run(leg, escape, territory)
      } else {
        after[k].time == max(leg.time, time_as_run(leg, escape, territory))
      }
  }
}

// A shrew only takes note of what it tripped on once it's under cover, and books none as upkeep.
pub spec fn learns_from_its_run(before: Shrew, after: Shrew) -> Bool {
  if before.activity is not :fleeing(_) { return true }
  identical(after.ledger, before.ledger) and match after.activity {
    :hiding(hiding) =>
      learns_from(hiding.escape, before.network.legs, after.network.legs, after.territory)
    else => identical(after.network, before.network)
  }
}

// It then overlooks no heap that it has just tripped on, along any stretch that it keeps.
pub spec fn overlooks_no_stumble(before: Shrew, after: Shrew) -> Bool {
  if before.activity is :fleeing(_) and after.activity is :hiding(hiding) {
    every leg in after.network.legs { leg.time >= time_as_run(leg, hiding.escape, after.territory) }
  }
}

// However a walk along a kept stretch ends, each leaf that was swept is booked at 5 ticks, and each
// heap that was left at 10.
pub spec fn counts_toil(before: Shrew, after: Shrew) -> Bool {
  :walking(trip) = before.activity else return true
  if trip.chore.is_new or after.activity is :walking(_) { return true }
  stretch = trip.leg.stretch
  after.ledger.get(stretch)?.toil
    == (before.ledger.get(stretch)?.toil else 0) + 5 * trip.swept + 10 * trip.seen
}

// ## The books

// The heading for a tick that a shrew began like this, unless it bolted in it.
pub spec fn heading_of(shrew: Shrew, has_moved_leaf: Bool) -> Heading {
  if has_moved_leaf { return :sweeping }
  if is_due_a_mouthful(shrew) { return :eating }
  match shrew.activity {
    :eating => :eating
    :resting(_) => :resting
    :walking(trip) if trip.pause > 0 and trip.chore is :tidying | :opening => :sweeping
    :walking(_) => :walking
    :fleeing(_) | :hiding(_) => :scared
  }
}

// Whether there's one more tick under this heading, and none under any other.
pub spec fn books_tick(before: Books, after: Books, chosen: Heading) -> Bool {
  every heading: Heading {
    after.under(heading) == before.under(heading) + (if heading == chosen { 1 } else { 0 })
  }
}

// A run is counted in the tick in which a shrew that was running gets to cover, and in no other.
// It's clean if nothing tripped it, and isn't counted if there was no way to run.
pub spec fn books_run(before: Shrew, after: Shrew, was_running: Bool) -> Bool {
  (had, has) = (before.books.score, after.books.score)
  (has.clean - had.clean, has.tripped - had.tripped) == match after.activity {
    :hiding(hiding)
      if was_running and hiding.escape.spans.size > 0 => if hiding.escape.stumbles.size == 0 {
        (1, 0)
      } else {
        (0, 1)
      }
    else => (0, 0)
  }
}

// In a tick of the wood, a shrew's run is counted if it ends. The tick is Scared if the shrew
// bolts in it, and Eating if it takes any ants.
pub spec fn keeps_books(before: Shrew, after: Shrew) -> Bool {
  opaque

  has_bolted = is_in_open(before) and route_of(after.activity) is not none
  is_meal = after.belly > before.belly or not identical(after.larder, before.larder)
  books_run(before, after, has_bolted or before.activity is :fleeing(_))
    and (not has_bolted or books_tick(before.books, after.books, :scared))
    and (not is_meal or books_tick(before.books, after.books, :eating))
}

// ## Giving up

pub spec fn is_too_costly(shrew: Shrew, stretch: Size, now: Int) -> Bool {
  opaque

  if shrew.verdict(stretch, now) returns verdict { verdict == :too_costly }
}

// Whether each stretch that a shrew kept is still among the `known` legs, unless it was too costly.
pub spec fn drops_only_too_costly(shrew: Shrew, known: [Leg], now: Int) -> Bool {
  every leg in shrew.network.legs {
    (any kept in known { kept.stretch == leg.stretch }) or is_too_costly(shrew, leg.stretch, now)
  }
}

// ## Starving

// Whether a shrew could walk from one junction to another. It can't if there's a group of junctions
// that has the first and not the second, and that no leg leads out of.
pub spec fn can_walk(known: [Leg], from: Junction, to: Junction) -> Bool {
  every group: List<Junction> {
    is_closed = every leg in known { not group.has(leg.from) or group.has(leg.to) }
    if is_closed and group.has(from) { group.has(to) }
  }
}

// Whether a shrew that has given a stretch up can still walk to each nest that it had a path to.
pub spec fn keeps_its_nests(before: Shrew, after: Shrew) -> Bool {
  (had, has) = (before.network.legs, after.network.legs)
  if every leg in had {
    any kept in has { kept.stretch == leg.stretch }
  } {
    return true
  }

  every leg in had {
    before.territory.spots.get(leg.to)?.food == 0 or can_walk(has, after.junction, leg.to)
  }
}

// Whether a shrew has just begun a new path to its refuge, or to a junction that one of its paths
// already leads to.
pub spec fn begins_a_shortcut(before: Shrew, after: Shrew) -> Bool {
  before.activity is not :walking(_)
    and after.activity is :walking(trip)
    and trip.chore.is_new
    and (trip.leg.to == refuge or any leg in before.network.legs { leg.to == trip.leg.to })
}

// ## The way to cover

// How long it takes a shrew that was last at `junction` to get to one end of what it's on, and
// which junction that is. It can't run on along a stretch that it hasn't finished opening.
spec fn exit_of(activity: Activity, junction: Junction, turns_back: Bool) -> (Int, Junction)? {
  match activity {
    :walking(trip) if turns_back => (time_back(trip), trip.leg.from)
    :walking(trip) if trip.chore.is_new => none
    :walking(trip) => (time_onward(trip), trip.leg.to)
    else => (0, junction)
  }
}

// Whether the route leads from where the shrew is to cover along the `known` legs, and no other
// that does so is quicker, whichever way it starts.
pub spec fn is_quickest(
  route: Route,
  activity: Activity,
  junction: Junction,
  known: [Leg],
) -> Bool {
  opaque

  (lead, start) = exit_of(activity, junction, route.turns_back) else return false
  time = lead + route.legs.sum(leg => leg.time)
  route.exit.junction == start
    and leads_to_cover(known, start, route.legs)
    and every turns_back: Bool {
      if exit_of(activity, junction, turns_back) is some((other_lead, other_start)) {
        every other: List<Leg> {
          if leads_to_cover(known, other_start, other) {
            time <= other_lead + other.sum(leg => leg.time)
          }
        }
      }
    }
}

spec fn end_of(route: Route) -> Junction {
  if route.legs.is_empty() { route.exit.junction } else { route.legs[route.legs.size - 1].to }
}

// ## The run

// Whether an escape's spans are its route: the part of the stretch that the shrew was on, if it has
// any way to go there, and then the whole line of each leg.
pub spec fn is_laid_on_route(escape: Escape, activity: Activity, territory: Territory) -> Bool {
  opaque

  (route, spans) = (escape.route, escape.spans)
  to_exit = match activity {
    :walking(trip) if route.turns_back => trip.step
    :walking(trip) => trip.span.steps - trip.step
    else => 0
  }

  lead = if to_exit > 0 { 1 } else { 0 }
  spans.size == lead + route.legs.size
    and (every k, leg in route.legs { runs_along(spans[lead + k], leg, territory) })
    and if to_exit > 0 and activity is :walking(trip) {
      spans[0].stretch == trip.leg.stretch
        and spans[0].steps == to_exit
        and identical(spans[0].curve, trip.span.curve)
    }
}

spec fn runs_along(span: Span, leg: Leg, territory: Territory) -> Bool {
  line = territory.stretches.get(leg.stretch) else return false
  span.stretch == leg.stretch
    and identical(span.curve, line.curve)
    and span.steps == line.steps
    and if leg.from == line.from {
      span.from == 0 and span.to == 1
    } else {
      span.from == 1 and span.to == 0
    }
}

// The span that's reached after this many steps along them all, and how far along it that is.
pub spec fn place_along(spans: [Span], steps: Int) -> (Span, Int)? {
  first = spans.first() else return none
  if steps < first.steps { (first, steps) } else { place_along(spans[1..], steps - first.steps) }
}

pub spec fn is_heap_next(spans: [Span], steps: Int, litter: Litter) -> Bool {
  place_along(spans, steps) is some((span, step)) and is_onto_heap(span, step + 1, litter)
}

// The route never changes. A shrew that has stumbled picks itself up, and any other runs on until
// its tick or its route is over, or it steps onto a heap. Every heap trips it, however many have
// before, and nothing else does. Each stumble is put down to the stretch that it was on.
pub spec fn runs_for_a_tick(before: Escape, after: Escape, litter: Litter) -> Bool {
  if after.route != before.route or not identical(after.spans, before.spans) { return false }
  (steps, trips) = (after.step - before.step, after.stumbles.size - before.stumbles.size)
  if trips < 0 or not identical(after.stumbles[..before.stumbles.size], before.stumbles[..]) {
    return false
  }

  if before.pause > 0 {
    return steps == 0 and trips == 0 and after.pause == before.pause - 1
  }

  has_met_heap = steps > 0 and is_heap_next(before.spans, after.step - 1, litter)
  0 <= steps <= steps_per_tick
    and (every step in before.step..after.step - 1 { not is_heap_next(before.spans, step, litter) })
    and if has_met_heap {
      trips == 1
        and after.pause == stumble_ticks
        and place_along(before.spans, after.step - 1) is some((span, _))
        and after.stumbles.last()?.stretch == span.stretch
    } else {
      trips == 0 and after.pause == 0 and (steps == steps_per_tick or is_at_end(after))
    }
}

pub spec fn is_at_end(escape: Escape) -> Bool {
  escape.step >= escape.spans.sum(span => span.steps)
}

// Whatever lies in its way, a fleeing shrew keeps to its route until it's in the cover at the end.
// It runs in every tick, is tripped by each heap that it meets, and hides only at the end.
pub spec fn keeps_to_its_route(before: Shrew, after: Shrew, litter: Litter) -> Bool {
  :fleeing(was) = before.activity else return true
  match after.activity {
    :fleeing(escape) => runs_for_a_tick(was, escape, litter) and not is_at_end(escape)
    :hiding(hiding) => runs_for_a_tick(was, hiding.escape, litter)
      and is_at_end(hiding.escape)
      and after.junction == end_of(was.route)
    else => false
  }
}

// ## Under cover

// A shrew that tripped hides for twice as long as one that ran clean.
pub spec fn hides_after_its_run(before: Shrew, after: Shrew, now: Int) -> Bool {
  if before.activity is :fleeing(_) and after.activity is :hiding(hiding) {
    hiding.since == now
      and hiding.until == now + (if hiding.escape.stumbles.size > 0 { 300 } else { 150 })
  }
}

// It gets a worse fright, too.
pub spec fn fright_of(escape: Escape) -> Int {
  if escape.stumbles.size > 0 { 40 } else { 15 }
}

// Under cover, a shrew stays until its time is up, and then walks out. It never bolts by itself.
pub spec fn stays_under_cover(before: Shrew, after: Shrew, now: Int) -> Bool {
  match before.activity {
    :resting(until) | :hiding(Hiding { until, .. }) =>
      identical(after.activity, before.activity) or (now >= until and after.activity is :walking(_))
    :eating | :walking(_) => after.activity is not :fleeing(_) | :hiding(_)
    :fleeing(_) => true
  }
}

// ## Who is scared

// A shrew in the open bolts if any hawk is over it, whatever it was doing, and one under cover
// stays there. None bolts without a hawk.
pub spec fn heeds_hawks(before: Shrew, after: Shrew, hawks: [Hawk]) -> Bool {
  opaque

  is_alarmed = any hawk in hawks { hawk.alarms(before.at()) }
  match before.activity {
    :eating | :walking(_) if is_alarmed => match after.activity {
      :fleeing(escape) =>
        is_quickest(escape.route, before.activity, before.junction, after.network.legs)
      // It was so near to cover that it's already there, and may have learned from the run.
      :hiding(hiding) => any known: List<Leg> {
        recalls(before, known)
          and is_quickest(hiding.escape.route, before.activity, before.junction, known)
      }
      else => false
    }
    :eating | :walking(_) => route_of(after.activity) is none
    :fleeing(escape) => route_of(after.activity) == escape.route
    :resting(_) =>
      after.activity is :resting(_) or (not is_alarmed and after.activity is :walking(_))
    :hiding(_) => after.activity is :hiding(_) or (not is_alarmed and after.activity is :walking(_))
  }
}

// The route that a shrew is running, or has just run.
spec fn route_of(activity: Activity) -> Route? {
  match activity {
    :fleeing(escape) => escape.route
    :hiding(hiding) => hiding.escape.route
    else => none
  }
}
