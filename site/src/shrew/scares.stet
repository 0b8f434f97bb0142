// What a scare does to a shrew: it bolts by the quickest route that it remembers, runs, and hides.
part of shrew

const hiding_ticks = 150

// A run adds to a shrew's wariness, and one that tripped adds more, up to a limit.
const most_fright = 90
const clean_fright = 15
const tripped_fright = 40

claim 0 < clean_fright < tripped_fright < most_fright

// A shrew in the open bolts, and one under cover stays there. Returns whether it bolted.
pub fn Shrew.startle(edit self, now: Int) -> ignorable Bool {
  claim result == promises.is_in_open(old self)

  // It takes the quickest route that it remembers. It isn't shown the litter, so a leaf that it
  // hasn't seen can't change that.
  claim if result {
    @activity is :fleeing(escape)
      and escape.step == 0
      and escape.pause == 0
      and escape.stumbles.is_empty()
      and promises.is_quickest(escape.route, old @activity, old @junction, @network.legs)
      and promises.is_laid_on_route(escape, old @activity, @territory)
  }

  // A scare doesn't make it forget the heaps that it has just clambered over, or anything else.
  claim promises.recalls(old self, @network.legs)
  claim (old @activity is :walking(trip) and not trip.chore.is_new)
    or identical(@network, old @network)

  // Each heap that it knew of still counts, and only once, unless it may have swept that away.
  claim if old @activity is :walking(trip) and not trip.chore.is_new {
    every leg in @network.legs {
      leg.stretch != trip.leg.stretch or promises.counts_known_heaps_once(trip, leg.time)
    }
  }

  // What the walk had cost it so far counts against that stretch.
  claim promises.counts_toil(old self, self)

  // A shrew that's being watched runs the way that was traced for it.
  claim if result {
    @activity is :fleeing(escape) and identical(escape, (old self).planned_escape())
  }

  // It eats nothing meanwhile, and a scare takes no time of its own.
  claim @belly == old @belly and identical(@larder, old @larder) and @books == old @books
  claim @handful == old @handful

  // It gives up no stretch.
  claim every leg in (old @network).legs { @network.has(leg.stretch) }

  // A second scare can't change a route, or cut short a shrew's time in hiding.
  claim if old @activity is :fleeing(_) { identical(self, old self) }
  claim if old @activity is :hiding(before) {
    @activity is :hiding(after) and after.until >= before.until and after.until > now
  }

  claim if old @activity is :resting(_) { @activity is :resting(until) and until > now }

  if @is_in_open() {
    known = @recall()
    escape = @escape_by(known)
    if @activity is :walking(trip) { @book_toil(trip) }
    (@activity, @network) = (:fleeing(escape), known)
    return true
  }

  if edit @activity is :resting(until) { until = max(until, now + hiding_ticks / 2) }
  if edit @activity is :hiding(hiding) { hiding.until = max(hiding.until, now + hiding_ticks / 2) }
  false
}

// The escape that it would make from where it's walking or standing.
pub fn Shrew.planned_escape(self) -> Escape { @escape_by(@recall()) }

// The same, unless it's under cover, already running, or has no steps to run.
pub fn Shrew.way_out(self) -> Escape? {
  if not @is_in_open() { return none }
  escape = @planned_escape()
  if escape.is_run() { escape } else { none }
}

// Its paths as it knows them now, with what it has seen so far of the one that it's on.
fn Shrew.recall(self) -> Network {
  claim promises.are_sound(result.legs, @territory)

  :walking(trip) = @activity else return @network
  as_seen = trip.as_seen()
  prove promises.lies_in(@territory, as_seen)
  if trip.chore.is_new or @network.legs.has(as_seen) { return @network }
  @network.learning(as_seen) else panic("a trip starts from a known junction")
}

fn Shrew.escape_by(self, known: Network) -> Escape {
  proved require known.reaches_cover(@junction)
  claim promises.is_laid_on_route(result, @activity, @territory)

  route = @quickest_route(known)
  :walking(trip) = @activity else return Escape(route, none, @territory)
  to_exit = trip.span.between(trip.step, if route.turns_back { 0 } else { trip.span.steps })
  Escape(route, to_exit, @territory)
}

fn Shrew.quickest_route(self, known: Network) -> Route {
  proved require known.reaches_cover(@junction)
  claim promises.is_quickest(result, @activity, @junction, known.legs)

  :walking(trip) = @activity else return known.escape(Exit { junction: @junction, time: 0 }, none)
  behind = Exit { junction: @junction, time: trip.time_behind() }
  ahead = Exit { junction: trip.leg.to, time: trip.time_ahead() }
  known.escape(behind, if trip.chore.is_new { none } else { ahead })
}

fn Shrew.flee(edit self, now: Int, litter: Litter) {
  if edit @activity is :fleeing(escape) { escape.advance(litter) }
  if @activity is :fleeing(escape) and escape.is_over() {
    until = now + hiding_ticks * (if escape.is_clean() { 1 } else { 2 })
    fright = if escape.is_clean() { clean_fright } else { tripped_fright }
    @calm_at =
      min(max(@calm_at, now) + fright * ticks_per_fright, now + most_fright * ticks_per_fright)
    if escape.is_run() { @books.add_run(escape.is_clean()) }
    @junction = escape.cover()
    @network = @network_after(escape)
    @activity = :hiding(Hiding { escape, since: now, until })
  }
}

// Its paths as it knows them once it has had time to take note of what tripped it.
fn Shrew.network_after(self, escape: Escape) -> Network {
  legs = @network.legs.map(leg => escape.as_seen(leg, @territory))
  Network.of(legs) else panic("the same stretches lead to the same places")
}
