// Most of a shrew's tests are in shrew/, beside their code. What they share is here.
import ./helpers { Scene, drop_leaf }
import ./territory { sketch }

test "hunger grows steadily as the belly empties" {
  var scene = Scene(1, :steady, 0)
  percent = each(0, 25, 50, 99, 100)
  scene.shrew.belly = full_belly * percent / 100
  expect scene.shrew.mood(0).hunger == 100 - percent
}

// ## Fixtures

// Only this module may set a shrew's fields, so the shrews in helpers.tests are made with this.
pub fn altered(
  shrew: Shrew,
  belly: Belly? = none,
  books: Books? = none,
  junction: Junction? = none,
  activity: Activity? = none,
) -> Shrew {
  Shrew {
    ..shrew,
    belly: belly else shrew.belly,
    books: books else shrew.books,
    junction: junction else shrew.junction,
    activity: activity else shrew.activity,
  }
}

// Runs until the shrew is walking, and at least this many steps from cover.
fn Scene.stray(edit self, steps: Int) {
  while not (@shrew.activity is :walking(_) and @steps_to_cover() >= steps) { @run(1) }
}

fn Scene.steps_to_cover(self) -> Int { @shrew.planned_escape().spans.sum(span => span.steps) }

// Startles the shrew, and returns the places that it passes on its way to cover.
fn Scene.scare(edit self) -> List<Vec2> {
  var trail: List<Vec2> = [@shrew.at()]
  @shrew.startle(@now)
  while @shrew.activity is :fleeing(_) {
    @run(1)
    trail.push(@shrew.at())
  }

  trail
}

fn Scene.trip(self) -> Trip {
  :walking(trip) = @shrew.activity else panic("it should be walking")
  trip
}

// Runs until the shrew has next walked the whole of a stretch, and returns how it did that.
fn Scene.finish_walk(edit self, stretch: Size) -> Chore {
  while not (@shrew.activity is :walking(trip) and trip.leg.stretch == stretch) { @run(1) }
  chore = @trip().chore
  while @shrew.activity is :walking(_) { @run(1) }
  chore
}

fn Scene.wait_to_come_out(edit self) -> Int {
  since = @now
  while @shrew.activity is :hiding(_) { @run(1) }
  @now - since
}

// A shrew that's eating at a junction on clear ground, and keeps the first few of the lines.
fn Scene.sketched(take territory: Territory, kept: Size, junction: Junction) -> Scene {
  legs = List.filled_by(kept, stretch => territory.leg(stretch, territory.stretches[stretch].from))
  network = Network.of(legs + legs.map(leg => leg.reversed())) else panic("they lead to cover")
  ledger = territory.stretches.map(_ => Entry { visited_at: 0 })
  shrew = Shrew {
    territory,
    network,
    temper: :steady,
    belly: full_belly / 2,
    activity: :eating,
    junction,
    ledger,
  }

  Scene.of(shrew)
}

// A shrew at junction 2 of a straight path along row 20. Stretch 0 goes from there to its den in 50
// steps, stretch 1 to its refuge in 60, and stretch 2 down to junction 3 in 80.
fn Scene.at_fork(kept: Size = 3) -> Scene {
  territory = sketch(
    [(20.25, 20.5, 0), (47.75, 20.5, 0), (32.75, 20.5, 4), (32.75, 40.5, 4)],
    [(2, den), (2, refuge), (2, 3)],
  )

  Scene.sketched(territory, kept, 2)
}

// Drops leaves on a stretch, at these steps from junction 2.
fn Scene.strew(edit self, stretch: Size, steps: [Int]) {
  span = @shrew.territory.span(@shrew.territory.leg(stretch, 2))
  for step in steps { drop_leaf(edit @litter, span.at(step)) }
}

fn Scene.terrify(edit self) { @shrew.calm_at = @now + most_fright * ticks_per_fright }
