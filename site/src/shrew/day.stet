// A shrew's day, a tick at a time: its hunger, its meals and its walks.
part of shrew

// A shrew's belly gains this much from a mouthful. It burns 1 in each tick, or 2 if it's sweeping.
const mouthful = 6

// Lives through one tick.
pub fn Shrew.step(edit self, now: Int, edit litter: Litter, edit rng: Rng) {
  // The brief's three rules come first. A fleeing shrew keeps to its route, even into a leaf.
  claim promises.keeps_to_its_route(old self, self, litter)

  // Sweeping moves leaves without destroying them, one at a time, from the ground into the air.
  claim litter.total == old litter.total and litter.on_trees == old litter.on_trees
  claim identical(litter, old litter) or promises.is_one_flick(old litter, litter)
  claim identical(litter, old litter) or (old @activity is :walking(_) and @is_sweeping())

  // A shrew can't sweep and eat in the same moment: if it has taken any ants, no leaf has moved.
  claim if promises.has_eaten(old self, self) {
    identical(litter, old litter) and not @is_sweeping()
  }

  // The rest are spelled out in promises.stet. These are about its meals.
  claim promises.burns_and_fills(old self, self)
  claim promises.uses_its_handful(old self, self)
  claim promises.gains_one_mouthful_at_most(old self, self)
  claim promises.eats_only_at_a_spot(old self, self)

  // These are about its walks, and the paths that it keeps. A verdict goes by its new belly.
  claim promises.notices_heaps(old self, self, old litter)
  claim promises.gets_on_with_its_walk(old self, self)
  claim promises.learns_from_its_walk(old self, self)
  claim promises.counts_toil(old self, self)
  claim promises.learns_at_no_other_time(old self, self)
  claim promises.drops_only_too_costly(Shrew { ..old self, belly: @belly }, @network.legs, now)
  claim if 4 * @belly < full_belly { promises.keeps_its_nests(old self, self) }
  claim if 4 * @belly < full_belly { not promises.begins_a_shortcut(old self, self) }

  // These are about what follows a run, which is all that can frighten it.
  claim promises.learns_from_its_run(old self, self)
  claim promises.overlooks_no_stumble(old self, self)
  claim promises.hides_after_its_run(old self, self, now)
  claim promises.stays_under_cover(old self, self, now)
  claim if old @activity is :fleeing(_) and @activity is :hiding(hiding) {
    frightened = (old self).mood(now).wariness + promises.fright_of(hiding.escape)
    @mood(now).wariness == min(frightened, @temper.care + most_fright)
  } else {
    @calm_at == old @calm_at
  }

  // The tick goes in its books once, under the right heading, and so does any run that it ends.
  claim promises.books_tick(
    old @books,
    @books,
    promises.heading_of(old self, litter.flights.size > old litter.flights.size),
  )
  claim promises.books_run(old self, self, old @activity is :fleeing(_))

  // Once it has no room for another mouthful, the rest of a handful crawl away.
  if @is_at_handful() and @belly - 1 + mouthful > full_belly { @handful = 0 }

  heading = @heading()
  @belly = max(@belly - (if heading == :sweeping { 2 } else { 1 }), 0)
  match @activity {
    _ if @is_at_handful() => @eat_from_handful()
    :resting(until) => if now >= until { @set_out(now, litter, edit rng) }
    :eating => if not @eat_from_nest(now) { @set_out(now, litter, edit rng) }
    :walking(_) => @walk(now, edit litter, edit rng)
    :fleeing(_) => @flee(now, litter)
    :hiding(hiding) => if now >= hiding.until { @set_out(now, litter, edit rng) }
  }

  // A flick begins with the tick in which the leaf is moved.
  @books.add_tick(if @is_sweeping() { :sweeping } else { heading })
}

// What it's doing as the tick begins.
fn Shrew.heading(self) -> Heading {
  if @is_at_handful() { return :eating }
  match @activity {
    :resting(_) => :resting
    :eating => :eating
    :walking(trip) => if trip.is_sweeping() { :sweeping } else { :walking }
    :fleeing(_) | :hiding(_) => :scared
  }
}

// A walk waits meanwhile.
fn Shrew.eat_from_handful(edit self) {
  (@belly, @handful) = (@belly + mouthful, @handful - 1)
  if edit @activity is :walking(trip) { trip.stop_sweeping() }
}

// Returns false if it's full, or the nest's ants have run out.
fn Shrew.eat_from_nest(edit self, now: Int) -> Bool {
  if @belly > full_belly - mouthful { return false }
  if not @larder.take_mouthful(@junction, @territory.spots[@junction].food, now) { return false }
  @belly += mouthful
  true
}

fn Shrew.walk(edit self, now: Int, edit litter: Litter, edit rng: Rng) {
  if edit @activity is :walking(trip) { trip.advance(edit litter, edit rng) }
  if @activity is :walking(trip) and trip.is_over() { @arrive(trip, now, edit rng) }
}

fn Shrew.arrive(edit self, trip: Trip, now: Int, edit rng: Rng) {
  proved require identical(@activity, :walking(trip)) and trip.is_over()
  claim promises.takes(@network.legs, trip.leg.stretch, trip.span.steps + trip.seen * time_per_heap)
  claim promises.differ_only_in(trip.leg.stretch, old @network.legs, @network.legs)

  as_seen = trip.as_seen()
  @book_toil(trip)
  @activity = if is_cover(as_seen.to) { :resting(now + 5 + rng.below(40)) } else { :eating }
  if @network.legs.has(as_seen) { @junction = as_seen.to } else { @learn(as_seen, now) }
}

// Clearing a new path is done only once, so it isn't held against it.
fn Shrew.book_toil(edit self, trip: Trip) {
  if not trip.chore.is_new { @ledger[trip.leg.stretch].toil += trip.toil() }
}

// Ends a trip along a leg that was new, or that took more or less time than the shrew remembered.
fn Shrew.learn(edit self, leg: Leg, now: Int) {
  proved require @activity is not :walking(_) and promises.lies_in(@territory, leg)

  learned = @network.learning(leg) else panic("a trip starts from a known junction")
  if not @network.has(leg.stretch) {
    @ledger[leg.stretch] = Entry { visited_at: now, changed_at: now }
    @last_decision = :opened(upkeep.role(@territory.stretches[leg.stretch].kind, learned, @network))
  }

  (@network, @junction) = (learned, leg.to)
}
