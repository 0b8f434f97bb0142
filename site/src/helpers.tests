// What the tests of several modules share.
import random { Rng }
import shading { Camera2d, Vec2, vec2 }
import ./books { Books, Heading }
import ./curve { Curve, Span }
import ./draw/sight { Sight, Tremor }
import ./hawk { Hawk }
import ./litter { Depth, Litter }
import ./plots { Plot }
import ./score { Score }
import ./shrew { Belly, Shrew, Temper, altered }
import ./territory { Stretch, Territory, den, refuge }
import ./trip { Trip }
import ./woodland { Woodland }
import ./world { World }

// ## The ground

// Ground that's big enough for one territory, and evenly covered.
pub fn even_litter(depth: Depth) -> Litter { Litter(112, 88, List.filled(112 * 88, depth), 1000) }

// A straight span along the middle of row 20, from column 10 to column 20.
pub fn straight_span() -> Span {
  curve = Curve(vec2(10.5, 20.5), vec2(1, 0), vec2(20.5, 20.5), vec2(1, 0))
  Span { stretch: 0, curve, from: 0, to: 1, steps: 40 }
}

pub fn land_all(edit litter: Litter) {
  var rng = random.new(1)
  while not litter.flights.is_empty() { litter.settle(edit rng) }
}

pub fn drop_leaf(edit litter: Litter, at: Vec2) {
  litter.shed(litter.cell_at(at), litter.cell_at(at))
  land_all(edit litter)
}

// ## A territory

// Where a shrew's den and refuge are.
pub fn cover_of(shrew: Shrew) -> List<Vec2> {
  [den, refuge].map(cover => shrew.territory.spots[cover].at)
}

// The lines of its loop, whether or not it still keeps them.
pub fn loop_of(shrew: Shrew) -> List<Stretch> {
  shrew.territory.stretches.filter(line => line.kind == :circuit)
}

// Whether a shrew could be seen to run in under a plant's leaves, where it has no way to stop.
pub fn passes_under_cover(land: Territory) -> Bool {
  for line in land.stretches {
    for cover in [den, refuge] {
      if line.from == cover or line.to == cover { continue }
      points = List.filled_by(line.steps + 1, step => line.curve.at(F32(step) / F32(line.steps)))
      if points.any(point => (point - land.spots[cover].at).length() < 4) { return true }
    }
  }

  false
}

// ## One shrew

// A shrew with its ground to itself.
pub data Scene { shrew: Shrew, litter: Litter, rng: Rng, now: Int = 0 }

pub fn Scene.new(seed: Int, temper: Temper, depth: Depth) -> Scene {
  var rng = random.new(seed)
  shrew = Shrew(Territory(Plot(0, 0), edit rng), temper, edit rng)
  Scene { shrew, litter: even_litter(depth), rng }
}

// A shrew that was made elsewhere, on clear ground.
pub fn Scene.of(take shrew: Shrew) -> Scene {
  Scene { shrew, litter: even_litter(0), rng: random.new(1) }
}

pub fn Scene.run(edit self, ticks: Int) {
  for _ in 0..ticks {
    @now += 1
    @shrew.step(@now, edit @litter, edit @rng)
    @litter.settle(edit @rng)
  }
}

// A shrew at the first moment of its day that's of this kind.
pub fn first_seen(is_wanted: fn(Shrew) -> Bool) -> Shrew {
  var scene = Scene(1, :steady, 1)
  while not is_wanted(scene.shrew) { scene.run(1) }
  scene.shrew
}

pub fn with_belly(shrew: Shrew, belly: Belly) -> Shrew { altered(shrew, belly: belly) }

// A shrew whose books have these ticks of Eating, Sweeping, Walking, Resting and Scared.
pub fn specimen(temper: Temper, belly: Belly, ticks: [Int; 5], score: Score) -> Shrew {
  var books = Books()
  for k, heading in Heading.all {
    for _ in 0..ticks[k] { books.add_tick(heading) }
  }

  for run in 0..score.runs() { books.add_run(run < score.clean) }
  altered(Scene(1, temper, 0).shrew, belly: belly, books: books)
}

// The same shrew, eating on the far side of its loop, or else just setting out from its den.
pub fn caught_out(shrew: Shrew, is_on_doorstep: Bool) -> Shrew {
  if not is_on_doorstep { return altered(shrew, junction: 4, activity: :eating) }
  leg = shrew.network.legs.first_where(leg => leg.from == den) else panic("it keeps its loop")
  altered(shrew, junction: den, activity: :walking(Trip(leg, shrew.territory.span(leg), :passing)))
}

// ## A small wood

// A hawk that has already come down over the middle, and so alarms shrews in the next tick.
pub fn hawk_overhead(wood: Woodland, size: F32) -> Hawk {
  var hawk = Hawk(wood.size / 2, vec2(1, 0), size, 100)
  for _ in 0..40 { hawk.step() }
  hawk
}

// For running a shader on the CPU. The whole of a small wood is in it.
pub fn plain_sight(pixel: F32, time: F32 = 0) -> Sight {
  camera = Camera2d { top_left: Vec2.zero(), size: vec2(300, 300) }
  Sight { camera, pixel, time, between: 0, tremor: Tremor {} }
}

// ## A wood that's being watched

// A drag goes on outside the window, so these reach past its edges.
pub type Pixel = Int where -500 <= it <= 1500

pub fn small_world() -> World { World(Woodland(1, 4, 3), 800, 600) }

// Lets time pass, in frames that each last a tenth of a second.
pub fn wait_tenths(edit world: World, tenths: Int) {
  for _ in 0..tenths { world.advance(0.1) }
}

pub fn pixel_of(world: World, at: Vec2) -> (F64, F64) {
  (cells, scale) = (at - world.camera.view().top_left, world.camera.cell_pixels())
  (F64(cells.x) * scale, F64(cells.y) * scale)
}

// Taps a place in the wood, and returns the shrew that's then being watched.
pub fn watch_at(edit world: World, at: Vec2) -> Size? {
  (x, y) = pixel_of(world, at)
  world.obey(:watch(x, y))
  world.watched
}

// Checksums of the shrews' bellies, books and paths, and of the litter.
pub fn fingerprint(world: World) -> List<Int> {
  shrews = world.wood.shrews
  [
    checksum(shrews.map(shrew => Int(shrew.belly))),
    checksum(shrews.flat_map(shrew => Heading.all.map(heading => shrew.books.under(heading)))),
    checksum(shrews.flat_map(shrew => shrew.network.legs.map(leg => Int(leg.time)))),
    checksum(world.wood.litter.depths.map(depth => Int(depth))),
  ]
}

// Each number counts by its place, so that one change isn't likely to hide another.
fn checksum(numbers: [Int]) -> Int {
  var sum = 0
  for number in numbers { sum = (sum * 31 + number).floor_mod(1_000_000_007) }
  sum
}
