import ./helpers { drop_leaf, even_litter }
import ./plots { Plot }
import ./territory { sketch }

// One shrew with its ground to itself.
data Scene { shrew: Shrew, litter: Litter, rng: Rng, now: Int = 0 }

fn Scene.new(seed: Int, temper: Temper, depth: litter.Depth) -> Scene {
  var rng = random.new(seed)
  shrew = Shrew(Territory(Plot(0, 0), edit rng), temper, edit rng)
  Scene { shrew, litter: even_litter(depth), rng }
}

fn Scene.run(edit self, ticks: Int) {
  for _ in 0..ticks {
    @now += 1
    @shrew.step(@now, edit @litter, edit @rng)
    @litter.settle(edit @rng)
  }
}

// For the tests of the picture: a shrew at the first moment of its day that's of this kind.
pub fn first_seen(is_wanted: fn(Shrew) -> Bool) -> Shrew {
  var scene = Scene(1, :steady, 1)
  while not is_wanted(scene.shrew) { scene.run(1) }
  scene.shrew
}

pub fn with_belly(shrew: Shrew, belly: Belly) -> Shrew { Shrew { ..shrew, belly } }

pub fn specimen(temper: Temper, belly: Belly, books: Books) -> Shrew {
  Shrew { ..Scene(1, temper, 0).shrew, belly, books }
}

// The same shrew, eating on the far side of its loop, or else just setting out from its den.
pub fn caught_out(shrew: Shrew, is_on_doorstep: Bool) -> Shrew {
  if not is_on_doorstep { return Shrew { ..shrew, junction: 4, activity: :eating } }
  var leaving = Shrew { ..shrew, junction: den, activity: :resting(0) }
  leg = shrew.network.legs.first_where(leg => leg.from == den) else panic("it keeps its loop")
  leaving.begin(leg, :passing, 0)
  leaving
}

// Runs until the shrew is walking, and at least this many steps from cover.
fn Scene.stray(edit self, steps: Int) {
  while not (@shrew.activity is :walking(_) and @steps_to_cover() >= steps) { @run(1) }
}

fn Scene.steps_to_cover(self) -> Int { @shrew.planned_escape().spans.sum(span => span.steps) }

// Startles the shrew, and returns the places that it passes on its way to cover.
fn Scene.scare(edit self) -> List<Vec2> {
  var trail: List<Vec2> = [@shrew.at()]
  @shrew.startle(@now)
  while @shrew.activity is :fleeing(_) {
    @run(1)
    trail.push(@shrew.at())
  }

  trail
}

fn Scene.trip(self) -> Trip {
  :walking(trip) = @shrew.activity else panic("it should be walking")
  trip
}

// Runs until the shrew has next walked the whole of a stretch, and returns how it did that.
fn Scene.finish_walk(edit self, stretch: Size) -> Chore {
  while not (@shrew.activity is :walking(trip) and trip.leg.stretch == stretch) { @run(1) }
  chore = @trip().chore
  while @shrew.activity is :walking(_) { @run(1) }
  chore
}

fn Scene.wait_to_come_out(edit self) -> Int {
  since = @now
  while @shrew.activity is :hiding(_) { @run(1) }
  @now - since
}

// A shrew that's eating at a junction on clear ground, and keeps the first few of the lines.
fn Scene.sketched(take territory: Territory, kept: Size, junction: Junction) -> Scene {
  legs = List.filled_by(kept, stretch => territory.leg(stretch, territory.stretches[stretch].from))
  network = Network.of(legs + legs.map(leg => leg.reversed())) else panic("they lead to cover")
  ledger = territory.stretches.map(_ => Entry { visited_at: 0 })
  shrew = Shrew {
    territory,
    network,
    temper: :steady,
    belly: full_belly / 2,
    activity: :eating,
    junction,
    ledger,
  }

  Scene { shrew, litter: even_litter(0), rng: random.new(1) }
}

// A shrew at junction 2 of a straight path along row 20. Stretch 0 goes from there to its den in 50
// steps, stretch 1 to its refuge in 60, and stretch 2 down to junction 3 in 80.
fn Scene.at_fork(kept: Size = 3) -> Scene {
  territory = sketch(
    [(20.25, 20.5, 0), (47.75, 20.5, 0), (32.75, 20.5, 4), (32.75, 40.5, 4)],
    [(2, den), (2, refuge), (2, 3)],
  )

  Scene.sketched(territory, kept, 2)
}

// Drops leaves on a stretch, at these steps from junction 2.
fn Scene.strew(edit self, stretch: Size, steps: [Int]) {
  span = @shrew.territory.span(@shrew.territory.leg(stretch, 2))
  for step in steps { drop_leaf(edit @litter, span.at(step)) }
}

fn Scene.terrify(edit self) { @shrew.calm_at = @now + most_fright * ticks_per_fright }

test "hunger grows steadily as the belly empties" {
  var scene = Scene(1, :steady, 0)
  percent = each(0, 25, 50, 99, 100)
  scene.shrew.belly = full_belly * percent / 100
  expect scene.shrew.mood(0).hunger == 100 - percent
}
