import ./helpers { even_litter }
import ./plots { Plot }

// One shrew with its ground to itself.
data Scene { shrew: Shrew, litter: Litter, rng: Rng, now: Int = 0 }

fn Scene.new(seed: Int, temper: Temper, depth: litter.Depth) -> Scene {
  var rng = random.new(seed)
  shrew = Shrew(Territory(Plot(0, 0), edit rng), temper, edit rng)
  Scene { shrew, litter: even_litter(depth), rng }
}

fn Scene.run(edit self, ticks: Int) {
  for _ in 0..ticks {
    @now += 1
    @shrew.step(@now, edit @litter, edit @rng)
    @litter.settle(edit @rng)
  }
}

// How many steps of its loop have a heap in the way.
fn Scene.clutter(self) -> Int {
  var heaps = 0
  for stretch, line in @shrew.territory.stretches[..7] {
    span = @shrew.territory.span(@shrew.territory.leg(stretch, line.from))
    for step in 1..=span.steps {
      if trip.meets_leaf(span, step, @litter) { heaps += 1 }
    }
  }

  heaps
}

test "a shrew gets round every stretch that it knows, and never jumps" {
  var scene = Scene(each(0..5), :steady, 0)
  for _ in 0..3000 {
    before = scene.shrew.at()
    scene.run(1)
    expect (scene.shrew.at() - before).length() < 0.4
  }

  expect scene.shrew.network.legs.all(leg => scene.shrew.visits[leg.stretch] > 0)
}

test "a shrew both eats and sweeps, but never in the same tick" {
  var scene = Scene(each(0..3), :fussy, 1), meals = 0, flicks = 0
  for _ in 0..3000 {
    belly = scene.shrew.belly
    scene.run(1)
    has_eaten = scene.shrew.belly > belly
    has_swept = scene.litter.flights.any(flight => flight.cause == :swept and flight.age == 1)
    expect not (has_eaten and has_swept)
    if has_eaten { meals += 1 }
    if has_swept { flicks += 1 }
  }

  expect meals > 100 and flicks > 100
}

test "sweeping costs feeding time" {
  seed = each(0..3)
  var spared = Scene(seed, :fussy, 0), burdened = Scene(seed, :fussy, 1)
  spared.run(2500)
  burdened.run(2500)
  expect burdened.shrew.belly < spared.shrew.belly - 500
}

test "a fussy shrew clears its loop sooner than an easygoing one" {
  seed = each(0..3)
  var fussy = Scene(seed, :fussy, 1), easygoing = Scene(seed, :easygoing, 1)
  fussy.run(3000)
  easygoing.run(3000)
  expect fussy.clutter() < easygoing.clutter()
}
