// These tests open the page in a tab that has a GPU, and look at the picture.
import shading { Vec2, vec2 }
import test_tabs { BrowserTab, css, open_tab, wait }
import ./draw/leaf { Leaf }
import ./escape { Escape }
import ./helpers { cover_of, loop_of, pixel_of }
import ./litter { Cause, Flight, Litter }
import ./page_tests/looking {
  brightness_around, click_on, color_of, count_around, glide, is_blue, is_bright, is_earth,
  is_in_view, is_leaf, is_plant, is_red, loops_in_view, mostly, open_wood, pan_to, ring_around, run,
  send_hawk, show, skip, spiral_from, twin, wearer_of,
}
import ./routes
import ./shrew { Shrew, Temper }

with test_tabs

test "a loop is a pale curve in copper litter" {
  set_time_limit(180s)
  (tab, world) = (open_wood(), twin())
  show(tab)
  loops = loops_in_view(world)
  expect mostly(tab, world, loops.map(curve => curve.at(0.5)), is_earth)
  beside = loops.map(curve => curve.at(0.5) + curve.direction(0.5).perpendicular() * 3)
  expect mostly(tab, world, beside, is_leaf)
}

test "without a GPU, the page says what it needs" {
  tab = open_tab("/")
  wait(100ms)
  expect tab.is_visible("This page needs a browser that has WebGPU.")
}

fn is_in_open(shrew: Shrew, at: Vec2) -> Bool {
  cover_of(shrew).all(cover => (cover - at).length() > 6)
}

test "shrews, their cover and their ants' nests are drawn where they are" {
  set_time_limit(180s)
  (tab, world) = (open_wood(), twin())
  show(tab)
  var shrews = 0, plants = 0, nests = 0
  for k, shrew in world.wood.shrews {
    rump = world.poses[k].at - world.poses[k].facing * 1.5
    if is_in_view(world, rump) and is_in_open(shrew, rump) {
      expect wearer_of(color_of(tab, world, rump)) == shrew.temper
      shrews += 1
    }

    for cover in cover_of(shrew).filter(at => is_in_view(world, at)) {
      if is_under_falling_leaf(world, cover) { continue }
      expect is_plant(color_of(tab, world, cover + vec2(-0.5, -0.5)))
      plants += 1
    }

    on_loop = loop_of(shrew).map(line => shrew.territory.spots[line.to])
    for spot in on_loop.filter(spot => is_in_view(world, spot.at)) {
      if (spot.at - rump).length() < 6 or not is_in_open(shrew, spot.at) { continue }
      if spot.food > 0 {
        expect color_of(tab, world, spot.at).r < 110
        nests += 1
      }
    }
  }

  expect shrews >= 1 and plants >= 2 and nests >= 2
}

fn middle_of_a_path(world: World) -> Vec2 {
  middles = loops_in_view(world).map(curve => curve.at(0.5))
  middles.min_by(at => (at - world.camera.center()).length()) else panic("there are loops in view")
}

test "shaken leaves are seen in the air, and then bury the path below" {
  set_time_limit(720s)
  (tab, world) = (open_wood(), twin())
  spot = middle_of_a_path(world)
  show(tab)
  expect count_around(tab, world, spot, is_earth) >= 8
  bright = count_around(tab, world, spot, is_bright)

  // No leaf lands in less than two seconds.
  (x, y) = pixel_of(world, spot)
  tab.point_at(css("canvas"), x, y)
  tab.pointer_down()
  skip(tab, 1700ms)
  show(tab)
  expect count_around(tab, world, spot, is_bright) > bright + 12

  // Leaves land at random, so it takes about three to a cell to leave no gaps.
  skip(tab, 5s)
  tab.pointer_up()
  skip(tab, 3s)
  show(tab)
  expect count_around(tab, world, spot, is_earth) <= 1
}

// Where a leaf in the air should be, apart from any sway, between its old place and its new one.
fn place_in_air(flight: Flight, litter: Litter) -> Vec2 {
  from = Leaf.lying(litter.center_of(flight.from), F32(flight.layer)).at
  to = Leaf.lying(litter.center_of(flight.to), F32(litter.depths[flight.to])).at
  from.mix(to, F32(flight.age) / F32(flight.cause.ticks))
}

// The leaves that are about a third of the way through a flight, from the nearest to the farthest.
fn leaves_in_air(world: World, cause: Cause) -> List<Vec2> {
  litter = world.wood.litter
  litter.flights
    .filter(flight => flight.cause == cause and flight.age == cause.ticks / 3)
    .map(flight => place_in_air(flight, litter))
    .sorted_by(at => (at - world.camera.center()).length())
}

test "a leaf that's been flicked off a path, or blown, is seen partway through its flight" {
  set_time_limit(720s)
  tab = open_wood()
  var world = twin()
  tab.press("p")
  skip(tab, 100ms)
  for _ in 0..2 {
    tab.click("Zoom in")
    world.obey(:zoom(2))
  }

  glide(tab, edit world)
  for cause in [Cause.swept, :blown] {
    for at in leaves_in_air(world, cause)[..2] {
      pan_to(tab, edit world, at)
      show(tab)
      color = color_of(tab, world, at)
      expect is_bright(color) and color.g > 140
      tab.set_gpu_drawing(false)
    }
  }
}

test "a hawk's wings darken the ground that they pass over" {
  set_time_limit(360s)
  tab = open_wood()
  var world = twin()
  send_hawk(tab, edit world, 200, 330)
  run(edit world, 2s)
  hawk = world.wood.hawks[0]
  (wing, ahead) = (hawk.heading.perpendicular() * 9, hawk.heading * 16)
  places = [hawk.at + wing, hawk.at - wing, hawk.at + wing + ahead]
  show(tab)
  before = places.map(at => brightness_around(tab, world, at))

  skip(tab, 1800ms)
  show(tab)
  after = places.map(at => brightness_around(tab, world, at))
  expect after[0] * 10 < before[0] * 6 and after[1] * 10 < before[1] * 6
  expect after[2] * 10 > before[2] * 8
}

// The runs that ended in view a little while ago, and so should be marked in full.
fn fresh_runs(world: World) -> List<(Vec2, Escape)> {
  world.wood.shrews.filter_map(shrew => {
    :hiding(hiding) = shrew.activity else return none
    is_fresh = 12 < world.wood.now - hiding.since < 100
    if is_fresh and is_in_view(world, shrew.at()) { (shrew.at(), hiding.escape) } else { none }
  })
}

// A plant hides whatever is near its middle, and so may a falling leaf.
fn is_in_sight(world: World, at: Vec2) -> Bool {
  is_in_view(world, at)
    and world.wood.shrews.all(shrew => cover_of(shrew).all(plant => (plant - at).length() >= 5.5))
    and not is_under_falling_leaf(world, at)
}

// A leaf sways as it falls, so this allows it some room.
fn is_under_falling_leaf(world: World, at: Vec2) -> Bool {
  litter = world.wood.litter
  litter.flights.any(flight => {
    flight.cause == :falling and (place_in_air(flight, litter) - at).length() <= 4
  })
}

// A burst hides whatever is under it.
fn expect_marks(tab: BrowserTab, world: World, cover: Vec2, escape: Escape) {
  ring = ring_around(cover, 6)
  expect ring.any(at => is_in_sight(world, at))
  trail = escape.spans.map(span => span.at(span.steps / 2))
  bursts = escape.stumbles.map(stumble => stumble.at)
  for at in ring + trail + bursts {
    if not is_in_sight(world, at) { continue }
    color = color_of(tab, world, at)
    if bursts.any(burst => burst != at and (burst - at).length() < 2) { continue }
    if bursts.has(at) {
      expect color.b > 150 and color.r > 200
    } else {
      expect if escape.is_clean() { is_blue(color) } else { is_red(color) }
    }
  }
}

fn has_both_outcomes(runs: [(Vec2, Escape)]) -> Bool {
  runs.any(run => run.1.is_clean()) and runs.any(run => not run.1.is_clean())
}

test "a wild hawk comes by itself, each run is marked clean or tripped, and the panel counts them" {
  set_time_limit(240s)
  tab = open_wood()
  var world = twin(), elapsed = 0s

  // Here the first hawk brings runs of both kinds into view at once.
  pan_to(tab, edit world, world.camera.center() + vec2(40, 0))
  while not has_both_outcomes(fresh_runs(world)) {
    run(edit world, 500ms)
    elapsed += 500ms
    expect elapsed < 25s
  }

  skip(tab, 1s)
  expect tab.count(css(".scare")) == 0 and tab.is_visible("No runs to count yet.")
  skip(tab, elapsed - 1200ms)
  show(tab)
  for (cover, escape) in fresh_runs(world) { expect_marks(tab, world, cover, escape) }

  run(edit world, 8s)
  skip(tab, 8s)
  (tally, total) = (world.wood.tally, world.wood.tally.total())
  expect tab.texts(css(".scare h2"))
    == ["Last scare: {total.clean} ran clean, {total.tripped} tripped"]
  scores = [Temper.fussy, :steady, :easygoing].map(temper => tally.of(temper))
  expect tab.texts(css(".scare .temper")) == ["fussy", "steady", "easygoing"]
  expect tab.texts(css(".scare .figure"))
    == scores.map(score => "{score.clean} of {score.clean + score.tripped}")
}

fn is_on_doorstep(shrew: Shrew) -> Bool {
  shrew.activity is :walking(trip) and trip.step == 0 and routes.is_cover(trip.leg.from)
}

test "a shrew that's scared on its doorstep gets no ring, and its card says that it ducked back" {
  set_time_limit(240s)
  tab = open_wood()
  var world = twin(), ahead = twin().wood

  // A hawk first alarms the shrews below it in its eighth tick, and each frame here is three ticks.
  for _ in 0..7 { ahead.step() }
  tab.set_frame_rate(10)
  while not ahead.shrews.any(is_on_doorstep) {
    for _ in 0..3 { ahead.step() }
    world.advance(0.1)
    wait(100ms)
  }

  cover = ahead.shrews.first_where(is_on_doorstep)?.at() else panic("one is")
  pan_to(tab, edit world, cover)
  (x, y) = pixel_of(world, cover)
  send_hawk(tab, edit world, x, y)
  skip(tab, 1800ms)
  show(tab)
  run(edit world, 2s)
  ring = ring_around(cover, 6).filter(at => is_in_sight(world, at))
  colors = ring.map(at => color_of(tab, world, at))
  expect colors.size >= 4 and not colors.any(color => is_blue(color) or is_red(color))

  tab.click("Watch one")
  click_on(tab, world, cover)
  skip(tab, 400ms)
  expect tab.texts(css(".doing")) == ["Ducked back under cover"]
}

// The bare middles of the stretches that were given up long enough ago to have dulled.
fn disused_places(world: World) -> List<Vec2> {
  var places = List<Vec2>()
  for shrew in world.wood.shrews {
    for stretch, line in shrew.territory.stretches {
      (at, changed_at) = (line.curve.at(0.5), shrew.ledger[stretch].changed_at)
      is_disused = not shrew.network.has(stretch) and 0 < changed_at < world.wood.now - 450
      if is_disused and is_bare_around(world, at) { places.push(at) }
    }
  }

  places
}

fn is_bare_around(world: World, at: Vec2) -> Bool {
  ring_around(at, 0.8).all(near => world.wood.litter.depth_at(near) == 0)
}

test "a path that has been given up goes dull, while the loop stays bright" {
  set_time_limit(240s)
  tab = open_wood()
  var world = twin()
  run(edit world, 50s)
  skip(tab, 49900ms)
  disused = disused_places(world).min_by(at => (at - world.camera.center()).length())
    else panic("some are given up")
  pan_to(tab, edit world, disused)
  show(tab)
  dull = color_of(tab, world, disused)
  expect dull.r > dull.g > dull.b and 50 < dull.b < 110
  kept = loops_in_view(world).map(curve => curve.at(0.5)).filter(at => is_bare_around(world, at))
  expect mostly(tab, world, kept, color => color.b > 110)
}

test "a tall tree has a golden crown" {
  set_time_limit(180s)
  tab = open_wood()
  var world = twin()
  tree = world.wood.trees.min_by(one => (one.at - world.camera.center()).length())
    else panic("there are trees")
  pan_to(tab, edit world, tree.at)
  show(tab)
  under = spiral_from(tree.at - vec2(0, 6), 15, 60)
  colors = under.filter(at => is_in_view(world, at)).map(at => color_of(tab, world, at))
  expect colors.size == 60
  expect colors.count(color => is_bright(color) and color.g > 140) * 4 > colors.size
}

test "from far away, the paths are still where they belong" {
  set_time_limit(180s)
  tab = open_wood()
  var world = twin()
  tab.press("p")
  skip(tab, 100ms)
  for _ in 0..2 {
    tab.click("Zoom out")
    world.obey(:zoom(0.5))
  }

  glide(tab, edit world)
  show(tab)
  loops = loops_in_view(world)
  sample = List.filled_by(25, k => loops[k * loops.size / 25].at(0.5))
  expect loops.size > 500 and mostly(tab, world, sample, is_earth)
}

test "the wood carries on after the GPU has been lost" {
  set_time_limit(180s)
  (tab, world) = (open_wood(), twin())
  skip(tab, 100ms)
  tab.lose_gpu(missing_for: 1s)
  skip(tab, 5s)
  show(tab)
  expect mostly(tab, world, loops_in_view(world).map(curve => curve.at(0.5)), is_earth)
}
