import ../helpers { Scene, drop_leaf }

// ## Walking, sweeping and eating

// How many steps of its loop have a heap in the way.
fn Scene.clutter(self) -> Int {
  var heaps = 0
  for stretch, line in @shrew.territory.stretches {
    if line.kind != :circuit { continue }
    span = @shrew.territory.span(@shrew.territory.leg(stretch, line.from))
    for step in 1..=span.steps {
      if trip.meets_leaf(span, step, @litter) { heaps += 1 }
    }
  }

  heaps
}

test "a shrew gets round every stretch that it knows, and never jumps" {
  var scene = Scene(each(0..5), :steady, 0)
  for _ in 0..3000 {
    before = scene.shrew.at()
    scene.run(1)
    expect (scene.shrew.at() - before).length() < 0.4
  }

  expect scene.shrew.network.legs.all(leg => scene.shrew.ledger[leg.stretch].visited_at > 0)
}

test "a shrew both eats and sweeps, but never in the same tick" {
  var scene = Scene(each(0..3), :fussy, 1), meals = 0, flicks = 0
  for _ in 0..3000 {
    (belly, larder) = (scene.shrew.belly, copy scene.shrew.larder)
    scene.run(1)
    has_eaten = scene.shrew.belly > belly
    expect has_eaten == (scene.shrew.larder != larder)
    has_swept = scene.litter.flights.any(flight => flight.cause == :swept and flight.age == 1)
    expect not (has_eaten and has_swept)
    if has_eaten { meals += 1 }
    if has_swept { flicks += 1 }
  }

  expect meals > 100 and flicks > 100
}

test "a shrew eats the ants of the spot where it stands, until they're gone or it's full" {
  var scene = Scene(each(0..3), :steady, 0), bare_spots = 0
  scene.shrew.belly = each(0, full_belly)
  for _ in 0..2000 {
    before = copy scene.shrew
    scene.run(1)
    if before.activity is not :eating { continue }
    (spot, now) = (before.junction, scene.now)
    food = before.territory.spots[spot].food
    ants = before.larder.mouthfuls(spot, food, now)
    has_room = before.belly - 1 + mouthful <= full_belly
    expect (scene.shrew.activity is :eating) == (ants > 0 and has_room)
    if ants == 0 and food > 0 { bare_spots += 1 }
    for other in 0..routes.junction_count {
      if other == spot { continue }
      expect scene.shrew.larder.mouthfuls(other, 10, now) == before.larder.mouthfuls(other, 10, now)
    }
  }

  expect bare_spots > 0
}

test "sweeping costs feeding time" {
  seed = each(0..3)
  var spared = Scene(seed, :fussy, 0), burdened = Scene(seed, :fussy, 1)
  spared.run(2500)
  burdened.run(2500)
  expect burdened.shrew.belly < spared.shrew.belly - 500
}

test "a fussy shrew clears its loop sooner than an easygoing one" {
  seed = each(0..3)
  var fussy = Scene(seed, :fussy, 1), easygoing = Scene(seed, :easygoing, 1)
  fussy.run(3000)
  easygoing.run(3000)
  expect fussy.clutter() < easygoing.clutter()
}

test "a shrew that's opening a path under a rain of leaves loses heart, and gets back to its food" {
  var scene = Scene(each(0..4), :fussy, 1), has_eaten = false
  while not (scene.shrew.activity is :walking(trip) and trip.chore == :opening and trip.step > 8) {
    scene.run(1)
  }

  under_rain = scene.shrew.at()
  for _ in 0..2 * 1800 / 5 {
    drop_leaf(edit scene.litter, under_rain)
    belly = scene.shrew.belly
    scene.run(5)
    has_eaten = has_eaten or scene.shrew.belly > belly
  }

  expect has_eaten
}

// ## The books

// Its ticks of Eating, Sweeping, Walking, Resting and Scared.
fn Scene.ticks(self) -> List<Int> { Heading.all.map(heading => @shrew.books.under(heading)) }

// A shrew that's setting out along a stretch of 50 steps, which has three heaps of one leaf each.
fn Scene.before_three_leaves(chore: Chore) -> Scene {
  var scene = Scene.at_fork()
  scene.strew(0, [10, 25, 40])
  scene.shrew.begin(scene.shrew.territory.leg(0, 2), chore, 0)
  scene
}

test "a flick is five ticks of Sweeping, and a clamber three more of Walking" {
  (chore, sweeping, walking) = each((Chore.tidying, 15, 50), (Chore.passing, 0, 59))
  var scene = Scene.before_three_leaves(chore)
  while scene.shrew.activity is :walking(_) {
    // The leaves stay in the air, so that none comes down on the path again.
    scene.shrew.step(0, edit scene.litter, edit scene.rng)
  }

  expect scene.ticks() == [0, sweeping, walking, 0, 0]
}

test "a flick that's cut short is one tick of Sweeping, and the rest is Scared until it comes out" {
  var scene = Scene.before_three_leaves(:tidying)
  while scene.litter.flights.is_empty() { scene.run(1) }
  (walked, alarmed_at) = (scene.trip().step, scene.now)
  _ = scene.scare()
  _ = scene.wait_to_come_out()
  expect scene.ticks() == [0, 1, walked, 0, scene.now - alarmed_at]
  scene.run(1)
  expect scene.shrew.books.under(:scared) == scene.now - alarmed_at - 1
}

test "the tick in which a shrew sets out goes under what it was doing until then" {
  var scene = Scene.at_fork()
  is_resting = each(false, true)
  if is_resting {
    (scene.shrew.junction, scene.shrew.activity) = (den, :resting(7))
  }

  while scene.shrew.activity is not :walking(_) { scene.run(1) }
  expect scene.ticks() == if is_resting { [0, 0, 0, 7, 0] } else { [scene.now, 0, 0, 0, 0] }
}

// ## A handful of ants

// A shrew that stands at a nest, and has just been offered ants.
fn Scene.offered(belly: Belly) -> Scene {
  var scene = Scene.at_fork()
  scene.shrew.belly = belly
  scene.shrew.offer_ants()
  scene
}

test "at a bare nest, a handful takes a shrew from a fifth full to 45% in 300 ticks of Eating" {
  var scene = Scene.offered(full_belly / 5)
  while scene.shrew.larder.take_mouthful(2, 4, 0) {}
  (at, unvisited) = (scene.shrew.at(), copy scene.shrew.larder)
  scene.run(100)
  expect scene.shrew.handful == 200
  scene.run(200)
  expect scene.shrew.handful == 0 and scene.shrew.belly == full_belly * 45 / 100
  expect scene.ticks() == [300, 0, 0, 0, 0] and scene.shrew.at() == at
  expect scene.shrew.larder == unvisited and unvisited.mouthfuls(2, 4, scene.now) == 10

  // Only now does it turn to the ants that have come up meanwhile.
  scene.run(1)
  expect scene.shrew.larder.mouthfuls(2, 4, scene.now) == 9
}

test "a shrew that's 90% full takes 120 mouthfuls, and in the next tick the other 180 crawl away" {
  var scene = Scene.offered(full_belly * 90 / 100)
  scene.run(120)
  expect scene.shrew.handful == 180 and scene.shrew.belly == full_belly
  scene.run(1)
  expect scene.shrew.handful == 0 and scene.shrew.belly == full_belly - 1
  expect scene.shrew.larder == Larder()
}

test "a second offer tops the handful up to 300, and no further" {
  var scene = Scene.offered(full_belly / 5)
  scene.run(100)
  scene.shrew.offer_ants()
  expect scene.shrew.handful == 300
  while scene.shrew.handful > 0 { scene.run(1) }
  expect scene.now == 400 and scene.shrew.belly == full_belly / 5 + 400 * 5
  expect scene.shrew.larder == Larder()
}

test "a shrew that's alarmed keeps its handful through its run and its hiding, and then eats it" {
  var scene = Scene.offered(full_belly / 2)
  scene.run(100)
  expect scene.shrew.startle(scene.now)
  while scene.shrew.activity is :fleeing(_) | :hiding(_) {
    belly = scene.shrew.belly
    scene.run(1)
    expect scene.shrew.handful == 200 and scene.shrew.belly == belly - 1
  }

  // The den is 50 steps away, and the refuge 60.
  expect scene.shrew.junction == den
  scene.run(1)
  expect scene.shrew.handful == 199
}

test "a full shrew that's resting under cover keeps its handful until it comes out" {
  var scene = Scene.offered(full_belly)
  (scene.shrew.junction, scene.shrew.activity) = (den, :resting(3))
  scene.run(3)
  expect scene.shrew.handful == 300 and scene.shrew.activity is :walking(_)
  scene.run(1)
  expect scene.shrew.handful == 0 and scene.trip().step == 1
}

test "a shrew on a walk stops for its handful, even in a flick or a clamber, and then walks on" {
  var scene = Scene.before_three_leaves(each(Chore.tidying, Chore.passing))
  scene.run(each(0..16))
  (before, trip, ticks) = (copy scene.shrew, scene.trip(), scene.ticks())
  scene.shrew.offer_ants()
  for tick in 1..=300 {
    litter = copy scene.litter
    scene.shrew.step(scene.now + tick, edit scene.litter, edit scene.rng)
    expect scene.shrew.belly == before.belly + 5 * tick and scene.shrew.at() == before.at()
    expect scene.litter == litter and not scene.shrew.is_sweeping()
  }

  expect scene.shrew.handful == 0 and scene.ticks() == [300] + ticks[1..]
  expect scene.finish_walk(0) == trip.chore and scene.shrew.junction == den
}

test "a meal takes nothing off a clamber, but breaks off a flick after its first tick" {
  (chore, sweeping, walking) = each((Chore.passing, 0, 59), (Chore.tidying, 11, 50))
  var scene = Scene.before_three_leaves(chore)
  scene.shrew.belly = full_belly / 2
  while scene.trip().seen + scene.trip().swept == 0 { scene.run(1) }
  scene.shrew.offer_ants()
  _ = scene.finish_walk(0)
  expect scene.ticks() == [300, sweeping, walking, 0, 0]
}

test "a shrew that's offered ants in every tick still gets to the end of its walk" {
  var scene = Scene.before_three_leaves(each(Chore.tidying, Chore.passing))
  for _ in 0..800 {
    if scene.shrew.activity is not :walking(_) { break }
    scene.shrew.offer_ants()
    scene.run(1)
  }

  expect scene.shrew.junction == den and scene.shrew.belly > full_belly - 2 * mouthful
}

type Visit = offer | alarm
type Visits = List<(Visit, u8)> where it.size <= 12

test "through any offers and alarms, each mouthful has one source, and none is taken in a sweep" (
  seed: u8,
  belly: Belly,
  visits: Visits,
) {
  var scene = Scene(seed, :fussy, 1), left = 0
  scene.shrew.belly = belly
  for (visit, ticks) in visits {
    match visit {
      :offer => {
        scene.shrew.offer_ants()
        left = 300
      }
      :alarm => scene.shrew.startle(scene.now)
    }

    for _ in 0..Int(ticks) {
      before = copy scene.shrew
      scene.run(1)
      is_out = before.activity is not :resting(_) | :fleeing(_) | :hiding(_)
      from_handful = is_out and left > 0 and before.belly <= 5995
      from_nest = scene.shrew.larder != before.larder
      if is_out {
        left = if from_handful { left - 1 } else { 0 }
      }

      expect scene.shrew.handful == left and not (from_handful and from_nest)
      expect (scene.shrew.belly > before.belly) == (from_handful or from_nest)
      if not from_handful and not from_nest { continue }
      expect scene.shrew.belly == max(before.belly + 5, 6) and scene.shrew.at() == before.at()
      expect scene.shrew.books.under(:eating) == before.books.under(:eating) + 1
      expect not scene.litter.flights.any(flight => flight.cause == :swept and flight.age == 1)
    }
  }
}
