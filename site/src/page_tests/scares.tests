// These tests look in the picture for a hawk, and for the marks that its scare leaves.
import shading { Vec2, vec2 }
import test_tabs { BrowserTab, css, wait }
import ../escape { Escape }
import ../helpers { cover_of, pixel_of }
import ../routes
import ../shrew { Shrew, Temper }
import ../world { World }
import ./looking {
  brightness_around, click_at, click_on, color_of, glide, is_blue, is_in_view, is_red,
  is_under_falling_leaf, is_white, laptop_twin, open_laptop, open_wood, pan_to, ring_around, run,
  run_together, send_hawk, show, skip, twin,
}

with test_tabs

test "a hawk's wings darken the ground that they pass over" {
  set_time_limit(360s)
  tab = open_wood()
  var world = twin()
  send_hawk(tab, edit world, 200, 330)
  run(edit world, 2s)
  hawk = world.wood.hawks[0]
  (wing, ahead) = (hawk.heading.perpendicular() * 9, hawk.heading * 16)
  places = [hawk.at + wing, hawk.at - wing, hawk.at + wing + ahead]
  show(tab)
  before = places.map(at => brightness_around(tab, world, at))

  skip(tab, 1800ms)
  show(tab)
  after = places.map(at => brightness_around(tab, world, at))
  expect after[0] * 10 < before[0] * 6 and after[1] * 10 < before[1] * 6
  expect after[2] * 10 > before[2] * 8
}

// ## Lines and rings

// The runs that ended in view a little while ago, and so should be marked in full.
fn fresh_runs(world: World) -> List<(Vec2, Escape)> {
  world.wood.shrews.filter_map(shrew => {
    :hiding(hiding) = shrew.activity else return none
    is_fresh = 12 < world.wood.now - hiding.since < 100
    if is_fresh and is_in_view(world, shrew.at()) { (shrew.at(), hiding.escape) } else { none }
  })
}

// A plant hides whatever is near its middle, and so may a falling leaf.
fn is_in_sight(world: World, at: Vec2) -> Bool {
  is_in_view(world, at)
    and world.wood.shrews.all(shrew => cover_of(shrew).all(plant => (plant - at).length() >= 5.5))
    and not is_under_falling_leaf(world, at)
}

// A burst hides whatever is under it.
fn expect_marks(tab: BrowserTab, world: World, cover: Vec2, escape: Escape) {
  ring = ring_around(cover, 6)
  expect ring.any(at => is_in_sight(world, at))
  trail = escape.spans.map(span => span.at(span.steps / 2))
  bursts = escape.stumbles.map(stumble => stumble.at)
  for at in ring + trail + bursts {
    if not is_in_sight(world, at) { continue }
    color = color_of(tab, world, at)
    if bursts.any(burst => burst != at and (burst - at).length() < 2) { continue }
    if bursts.has(at) {
      expect color.b > 150 and color.r > 200
    } else {
      expect if escape.is_clean() { is_blue(color) } else { is_red(color) }
    }
  }
}

fn has_both_outcomes(runs: [(Vec2, Escape)]) -> Bool {
  runs.any(run => run.1.is_clean()) and runs.any(run => not run.1.is_clean())
}

test "a wild hawk comes by itself, each run is marked clean or tripped, and the panel counts them" {
  set_time_limit(240s)
  tab = open_wood()
  var world = twin(), elapsed = 0s

  // Here the first hawk brings runs of both kinds into view at once.
  pan_to(tab, edit world, world.camera.center() + vec2(40, 0))
  while not has_both_outcomes(fresh_runs(world)) {
    run(edit world, 500ms)
    elapsed += 500ms
    expect elapsed < 25s
  }

  skip(tab, 1s)
  expect tab.count(css(".scare")) == 0 and tab.is_visible("No runs to count yet.")
  skip(tab, elapsed - 1200ms)
  show(tab)
  for (cover, escape) in fresh_runs(world) { expect_marks(tab, world, cover, escape) }

  run(edit world, 8s)
  skip(tab, 8s)
  (tally, total) = (world.wood.tally, world.wood.tally.total())
  expect tab.texts(css(".scare h2"))
    == ["Last scare: {total.clean} ran clean, {total.tripped} tripped"]
  scores = [Temper.fussy, :steady, :easygoing].map(temper => tally.of(temper))
  expect tab.texts(css(".scare .temper")) == ["fussy", "steady", "easygoing"]
  expect tab.texts(css(".scare .figure"))
    == scores.map(score => "{score.clean} of {score.clean + score.tripped}")
}

fn is_on_doorstep(shrew: Shrew) -> Bool {
  shrew.activity is :walking(trip) and trip.step == 0 and routes.is_cover(trip.leg.from)
}

test "a shrew that's scared on its doorstep gets no ring, and its card says that it ducked back" {
  set_time_limit(240s)
  tab = open_wood()
  var world = twin(), ahead = twin().wood

  // A hawk first alarms the shrews below it in its eighth tick, and each frame here is three ticks.
  for _ in 0..7 { ahead.step() }
  tab.set_frame_rate(10)
  while not ahead.shrews.any(is_on_doorstep) {
    for _ in 0..3 { ahead.step() }
    world.advance(0.1)
    wait(100ms)
  }

  cover = ahead.shrews.first_where(is_on_doorstep)?.at() else panic("one is")
  pan_to(tab, edit world, cover)
  (x, y) = pixel_of(world, cover)
  send_hawk(tab, edit world, x, y)
  skip(tab, 1800ms)
  show(tab)
  run(edit world, 2s)
  ring = ring_around(cover, 6).filter(at => is_in_sight(world, at))
  colors = ring.map(at => color_of(tab, world, at))
  expect colors.size >= 4 and not colors.any(color => is_blue(color) or is_red(color))

  tab.click("Watch one")
  click_on(tab, world, cover)
  skip(tab, 400ms)
  expect tab.texts(css(".doing")) == ["Ducked back under cover"]
}

// ## Bursts

fn tap_to_watch(tab: BrowserTab, edit world: World, x: F64, y: F64) -> Shrew {
  tab.set_gpu_drawing(false)
  click_at(tab, x, y)
  world.obey(:watch(x, y))
  glide(tab, edit world)
  world.wood.shrews[world.watched else panic("a shrew is being watched")]
}

test "a shrew that tripped under its plant has a burst on the plant" {
  set_time_limit(360s)
  tab = open_laptop()
  var world = laptop_twin()
  for key in ["p", "3"] { tab.press(key) }
  run_together(tab, edit world, 16s)
  kito = tap_to_watch(tab, edit world, 1074, 420)
  expect tab.has_text(css(".watched h2"), "Kito")
  expect tab.texts(css(".doing, .record")) == ["Hiding after 1 stumble", "Runs: 0 clean of 1"]

  :hiding(hiding) = kito.activity else panic("it's hiding")
  at = hiding.escape.stumbles[0].at
  expect (at - kito.at()).length() < 3
  show(tab)
  expect is_white(color_of(tab, world, at))
  expect ring_around(at, 0.8).all(near => is_red(color_of(tab, world, near)))
}

test "a run's line, ring and burst fade while its shrew still hides, but the white ring stays" {
  set_time_limit(360s)
  tab = open_laptop()
  var world = laptop_twin()
  for key in ["p", "3"] { tab.press(key) }
  run_together(tab, edit world, 16s)
  kito = tap_to_watch(tab, edit world, 1074, 420)
  :hiding(hiding) = kito.activity else panic("it's hiding")
  (run, burst) = (hiding.escape.spans, hiding.escape.stumbles[0].at)
  line = run.flat_map(span => List.filled_by(4, k => span.at(span.steps * k / 4)))
  red_ring = ring_around(kito.at(), 6)
  red_burst = ring_around(burst, 0.8)
  show(tab)
  for mark in [line, red_ring, red_burst] {
    expect 2 * mark.count(at => is_red(color_of(tab, world, at))) > mark.size
  }

  run_together(tab, edit world, 5s)
  expect tab.texts(css(".doing")) == ["Hiding after 1 stumble"]
  show(tab)
  expect not (line + red_ring + red_burst).any(at => is_red(color_of(tab, world, at)))
  expect not is_white(color_of(tab, world, burst))
  pose = world.poses[world.watched else panic("a shrew is being watched")]
  white_ring = ring_around(pose.at - pose.facing * 0.8, 4.4)
  expect white_ring.count(at => color_of(tab, world, at).b > 150) >= 4
}

// Where the shrews that are hiding tripped, while their runs are still traced in full.
fn fresh_stumbles(world: World) -> List<Vec2> {
  world.wood.shrews.flat_map(shrew => {
    :hiding(hiding) = shrew.activity else return []
    if world.wood.now - hiding.since < 100 { hiding.escape.stumbles.map(one => one.at) } else { [] }
  })
}

// Bursts that are only a few pixels apart run together, and the heart of one is then enough.
fn expect_bursts(tab: BrowserTab, world: World) {
  places = fresh_stumbles(world)
  reach = F32(max(2, 6 / world.camera.cell_pixels()))
  show(tab)
  for at in places.filter(at => is_in_view(world, at)) {
    expect places.any(near => (near - at).length() < reach and is_white(color_of(tab, world, near)))
  }

  tab.set_gpu_drawing(false)
}

fn gap_to(things: [Vec2], at: Vec2) -> F32 {
  things.map(thing => (thing - at).length()).min() else panic("there are some")
}

test "near or far, each place where a hidden shrew tripped has a burst, whatever is over it" {
  set_time_limit(720s)
  tab = open_wood()
  var world = twin()
  tab.press("p")
  skip(tab, 100ms)
  tab.click("Show all")
  world.obey(:zoom(0))
  glide(tab, edit world)
  for x in [100.0, 300.0, 500.0, 700.0] { send_hawk(tab, edit world, x, 420) }
  run_together(tab, edit world, 4s)
  expect fresh_stumbles(world).count(at => is_in_view(world, at)) > 50
  expect_bursts(tab, world)

  for _ in 0..4 {
    tab.click("Zoom in")
    world.obey(:zoom(2))
  }

  // Close up, it looks at the stumbles that are most squarely under a plant and under a shrew.
  glide(tab, edit world)
  plants = world.wood.shrews.flat_map(cover_of)
  for things in [plants, world.poses.map(pose => pose.at)] {
    at = fresh_stumbles(world).min_by(at => gap_to(things, at)) else panic("some tripped")
    expect gap_to(things, at) < 0.6
    pan_to(tab, edit world, at)
    expect is_in_view(world, at)
    expect_bursts(tab, world)
  }
}
