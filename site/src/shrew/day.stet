// A shrew's day, a tick at a time: its hunger, its meals and its walks.
part of shrew

// A shrew's belly gains this much from a mouthful. It burns 1 in each tick, or 2 if it's sweeping.
const mouthful = 6

// Lives through one tick.
pub fn Shrew.step(edit self, now: Int, edit litter: Litter, edit rng: Rng) {
  spec is_hand_fed = promises.is_due_a_mouthful(old self)

  // A shrew can't sweep and eat in the same moment: if it has taken any ants, no leaf has moved.
  claim if promises.has_eaten(old self, self) {
    identical(litter, old litter) and not @is_sweeping()
  }

  // It takes from its handful whenever it can, and never gets more than one mouthful in a tick.
  claim promises.uses_its_handful(old self, self)
  claim promises.gains_one_mouthful_at_most(old self, self)

  // It only takes a nest's ants while it stands there, and only moves a leaf while seen to sweep.
  claim promises.eats_only_at_a_spot(old self, self)
  claim identical(litter, old litter) or (old @activity is :walking(_) and @is_sweeping())

  // Its belly fills just when it takes ants, and empties twice as fast while it's sweeping.
  spec burned = if (old self).is_sweeping() and not is_hand_fed { 2 } else { 1 }
  spec after_work = max(old @belly - burned, 0)
  claim @belly == after_work + (if promises.has_eaten(old self, self) { mouthful } else { 0 })
  claim if @belly > old @belly { identical(litter, old litter) }
  claim if @is_sweeping() and old @belly > 0 { @belly < old @belly }

  // Sweeping only moves leaves, one at a time, from the ground into the air.
  claim litter.total == old litter.total and litter.on_trees == old litter.on_trees
  claim identical(litter, old litter) or promises.is_one_flick(old litter, litter)

  // It notices each heap that it clambers over, and starts each walk with none.
  claim if @activity is :walking(after) {
    if old @activity is :walking(before) {
      after.leg == before.leg and promises.counts_heaps(before, after, old litter)
    } else {
      after.step == 0 and after.seen == 0
    }
  }

  // However the leaves fall, no walk keeps it from its food for ever. Only a meal holds one up.
  claim if old @activity is :walking(before) and @activity is :walking(after) {
    if is_hand_fed {
      promises.most_ticks_left(after) <= promises.most_ticks_left(before)
    } else {
      promises.draws_to_an_end(before, after)
    }
  }

  // At the end of a walk, it counts that stretch as slower for each heap that it clambered over.
  // If it met none, or swept them away, the stretch is as quick as a clear one.
  claim if old @activity is :walking(before) and @activity is not :walking(_) {
    @junction == before.leg.to
      and promises.takes(
        @network.legs,
        before.leg.stretch,
        before.span.steps + before.seen * time_per_heap,
      )
      and promises.differ_only_in(before.leg.stretch, old @network.legs, @network.legs)
  }

  // What the walk cost it counts against that stretch.
  claim promises.counts_toil(old self, self)

  // Except at the end of a walk or a run, its memory can only change by giving a stretch up.
  claim if old @activity is not :walking(_) | :fleeing(_) or @activity is :walking(_) {
    every leg in @network.legs { (old @network).legs.has(leg) }
  }

  // It only gives up a stretch that's too costly, going by its belly after this tick's hunger.
  claim promises.drops_only_too_costly(Shrew { ..old self, belly: @belly }, @network.legs, now)

  // Under a quarter full, it doesn't work against its own food.
  claim if 4 * @belly < full_belly { promises.keeps_its_nests(old self, self) }
  claim if 4 * @belly < full_belly { not promises.begins_a_shortcut(old self, self) }

  // Whatever lies in its way, a fleeing shrew keeps to its route until it's in the cover at the
  // end. It runs in every tick, is tripped by each heap that it meets, and hides only at the end.
  claim if old @activity is :fleeing(before) {
    match @activity {
      :fleeing(escape) =>
        promises.runs_for_a_tick(before, escape, litter) and not promises.is_at_end(escape)
      :hiding(hiding) => promises.runs_for_a_tick(before, hiding.escape, litter)
        and promises.is_at_end(hiding.escape)
        and @junction == promises.end_of(before.route)
      else => false
    }
  }

  // It only takes note of what it has tripped on once it's under cover, and books none as upkeep.
  claim if old @activity is :fleeing(_) {
    identical(@ledger, old @ledger) and match @activity {
      :hiding(hiding) =>
        promises.learns_from(hiding.escape, old @network.legs, @network.legs, @territory)
      else => identical(@network, old @network)
    }
  }

  // It then overlooks no heap that it has just tripped on, along any stretch that it keeps.
  claim if old @activity is :fleeing(_) and @activity is :hiding(hiding) {
    every leg in @network.legs {
      leg.time >= promises.time_as_run(leg, hiding.escape, @territory)
    }
  }

  // One that tripped then hides for twice as long, and gets a worse fright, up to a limit.
  claim if old @activity is :fleeing(_) and @activity is :hiding(hiding) {
    has_tripped = hiding.escape.stumbles.size > 0
    fright = if has_tripped { tripped_fright } else { clean_fright }
    hiding.since == now
      and hiding.until == now + (if has_tripped { 2 * hiding_ticks } else { hiding_ticks })
      and @mood(now).wariness
        == min((old self).mood(now).wariness + fright, @temper.care + most_fright)
  } else {
    @calm_at == old @calm_at
  }

  // Under cover, it stays until its time is up, and then walks out. It never bolts by itself.
  claim match old @activity {
    :resting(until) | :hiding(Hiding { until, .. }) =>
      identical(@activity, old @activity) or (now >= until and @activity is :walking(_))
    :eating | :walking(_) => @activity is not :fleeing(_) | :hiding(_)
    :fleeing(_) => true
  }

  // The tick goes in its books once, under the right heading, and so does any run that it ends.
  claim promises.books_tick(
    old @books,
    @books,
    promises.heading_of(old self, litter.flights.size > old litter.flights.size),
  )
  claim promises.books_run(old self, self, old @activity is :fleeing(_))

  // Once it has no room for another mouthful, the rest of a handful crawl away.
  if @is_at_handful() and @belly - 1 + mouthful > full_belly { @handful = 0 }

  heading = @heading()
  @belly = max(@belly - (if heading == :sweeping { 2 } else { 1 }), 0)
  match @activity {
    _ if @is_at_handful() => @eat_from_handful()
    :resting(until) => if now >= until { @set_out(now, litter, edit rng) }
    :eating => if not @eat_from_nest(now) { @set_out(now, litter, edit rng) }
    :walking(_) => @walk(now, edit litter, edit rng)
    :fleeing(_) => @flee(now, litter)
    :hiding(hiding) => if now >= hiding.until { @set_out(now, litter, edit rng) }
  }

  // A flick begins with the tick in which the leaf is moved.
  @books.add_tick(if @is_sweeping() { :sweeping } else { heading })
}

// What it's doing as the tick begins.
fn Shrew.heading(self) -> Heading {
  if @is_at_handful() { return :eating }
  match @activity {
    :resting(_) => :resting
    :eating => :eating
    :walking(trip) => if trip.is_sweeping() { :sweeping } else { :walking }
    :fleeing(_) | :hiding(_) => :scared
  }
}

// A walk waits meanwhile.
fn Shrew.eat_from_handful(edit self) {
  (@belly, @handful) = (@belly + mouthful, @handful - 1)
  if edit @activity is :walking(trip) { trip.stop_sweeping() }
}

// Returns false if it's full, or the nest's ants have run out.
fn Shrew.eat_from_nest(edit self, now: Int) -> Bool {
  if @belly > full_belly - mouthful { return false }
  if not @larder.take_mouthful(@junction, @territory.spots[@junction].food, now) { return false }
  @belly += mouthful
  true
}

fn Shrew.walk(edit self, now: Int, edit litter: Litter, edit rng: Rng) {
  if edit @activity is :walking(trip) { trip.advance(edit litter, edit rng) }
  if @activity is :walking(trip) and trip.is_over() { @arrive(trip, now, edit rng) }
}

fn Shrew.arrive(edit self, trip: Trip, now: Int, edit rng: Rng) {
  proved require identical(@activity, :walking(trip)) and trip.is_over()
  claim promises.takes(@network.legs, trip.leg.stretch, trip.span.steps + trip.seen * time_per_heap)
  claim promises.differ_only_in(trip.leg.stretch, old @network.legs, @network.legs)

  as_seen = trip.as_seen()
  @book_toil(trip)
  @activity = if is_cover(as_seen.to) { :resting(now + 5 + rng.below(40)) } else { :eating }
  if @network.legs.has(as_seen) { @junction = as_seen.to } else { @learn(as_seen, now) }
}

// Clearing a new path is done only once, so it isn't held against it.
fn Shrew.book_toil(edit self, trip: Trip) {
  if not trip.chore.is_new { @ledger[trip.leg.stretch].toil += trip.toil() }
}

// Ends a trip along a leg that was new, or that took more or less time than the shrew remembered.
fn Shrew.learn(edit self, leg: Leg, now: Int) {
  proved require @activity is not :walking(_) and promises.lies_in(@territory, leg)

  learned = @network.learning(leg) else panic("a trip starts from a known junction")
  if not @network.has(leg.stretch) {
    @ledger[leg.stretch] = Entry { visited_at: now, changed_at: now }
    @last_decision = :opened(upkeep.role(@territory.stretches[leg.stretch].kind, learned, @network))
  }

  (@network, @junction) = (learned, leg.to)
}
