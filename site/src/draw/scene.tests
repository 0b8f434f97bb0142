// These tests look in the page's picture for what's drawn to explain the wood.
import shading { Vec2 }
import test_tabs { BrowserTab, TestColor, css }
import ../draw/leaf { Leaf }
import ../helpers { cover_of, loop_of }
import ../page_tests/looking {
  click_at, color_of, glide, is_earth, is_in_view, is_red, is_white, laptop_twin, open_laptop,
  open_wood, pan_to, ring_around, run_together, send_hawk, show, skip, spiral_from, twin, wearer_of,
}
import ../plots
import ../shrew { Shrew, Temper }
import ../world { World }

with test_tabs

// ## Bursts

fn watch_at(tab: BrowserTab, edit world: World, x: F64, y: F64) -> Shrew {
  tab.set_gpu_drawing(false)
  click_at(tab, x, y)
  world.obey(:watch(x, y))
  glide(tab, edit world)
  world.wood.shrews[world.watched else panic("a shrew is being watched")]
}

test "a shrew that tripped under its plant has a burst on the plant" {
  set_time_limit(360s)
  tab = open_laptop()
  var world = laptop_twin()
  for key in ["p", "3"] { tab.press(key) }
  run_together(tab, edit world, 16s)
  kito = watch_at(tab, edit world, 1074, 420)
  expect tab.has_text(css(".watched h2"), "Kito")
  expect tab.texts(css(".doing, .record")) == ["Hiding after 1 stumble", "Runs: 0 clean of 1"]

  :hiding(hiding) = kito.activity else panic("it's hiding")
  at = hiding.escape.stumbles[0].at
  expect (at - kito.at()).length() < 3
  show(tab)
  expect is_white(color_of(tab, world, at))
  expect ring_around(at, 0.8).all(near => is_red(color_of(tab, world, near)))
}

test "a run's line, ring and burst fade while its shrew still hides, but the white ring stays" {
  set_time_limit(360s)
  tab = open_laptop()
  var world = laptop_twin()
  for key in ["p", "3"] { tab.press(key) }
  run_together(tab, edit world, 16s)
  kito = watch_at(tab, edit world, 1074, 420)
  :hiding(hiding) = kito.activity else panic("it's hiding")
  (run, burst) = (hiding.escape.spans, hiding.escape.stumbles[0].at)
  line = run.flat_map(span => List.filled_by(4, k => span.at(span.steps * k / 4)))
  red_ring = ring_around(kito.at(), 6)
  red_burst = ring_around(burst, 0.8)
  show(tab)
  for mark in [line, red_ring, red_burst] {
    expect 2 * mark.count(at => is_red(color_of(tab, world, at))) > mark.size
  }

  run_together(tab, edit world, 5s)
  expect tab.texts(css(".doing")) == ["Hiding after 1 stumble"]
  show(tab)
  expect not (line + red_ring + red_burst).any(at => is_red(color_of(tab, world, at)))
  expect not is_white(color_of(tab, world, burst))
  pose = world.poses[world.watched else panic("a shrew is being watched")]
  white_ring = ring_around(pose.at - pose.facing * 0.8, 4.4)
  expect white_ring.count(at => color_of(tab, world, at).b > 150) >= 4
}

// Where the shrews that are hiding tripped, while their runs are still traced in full.
fn fresh_stumbles(world: World) -> List<Vec2> {
  world.wood.shrews.flat_map(shrew => {
    :hiding(hiding) = shrew.activity else return []
    if world.wood.now - hiding.since < 100 { hiding.escape.stumbles.map(one => one.at) } else { [] }
  })
}

// Bursts that are only a few pixels apart run together, and the heart of one is then enough.
fn expect_bursts(tab: BrowserTab, world: World) {
  places = fresh_stumbles(world)
  reach = F32(max(2, 6 / world.camera.cell_pixels()))
  show(tab)
  for at in places.filter(at => is_in_view(world, at)) {
    expect places.any(near => (near - at).length() < reach and is_white(color_of(tab, world, near)))
  }

  tab.set_gpu_drawing(false)
}

fn gap_to(things: [Vec2], at: Vec2) -> F32 {
  things.map(thing => (thing - at).length()).min() else panic("there are some")
}

test "near or far, each place where a hidden shrew tripped has a burst, whatever is over it" {
  set_time_limit(720s)
  tab = open_wood()
  var world = twin()
  tab.press("p")
  skip(tab, 100ms)
  tab.click("Show all")
  world.obey(:zoom(0))
  glide(tab, edit world)
  for x in [100.0, 300.0, 500.0, 700.0] { send_hawk(tab, edit world, x, 420) }
  run_together(tab, edit world, 4s)
  expect fresh_stumbles(world).count(at => is_in_view(world, at)) > 50
  expect_bursts(tab, world)

  for _ in 0..4 {
    tab.click("Zoom in")
    world.obey(:zoom(2))
  }

  // Close up, it looks at the stumbles that are most squarely under a plant and under a shrew.
  glide(tab, edit world)
  plants = world.wood.shrews.flat_map(cover_of)
  for things in [plants, world.poses.map(pose => pose.at)] {
    at = fresh_stumbles(world).min_by(at => gap_to(things, at)) else panic("some tripped")
    expect gap_to(things, at) < 0.6
    pan_to(tab, edit world, at)
    expect is_in_view(world, at)
    expect_bursts(tab, world)
  }
}

// ## The map of records

type Tint = blue | red | pale | untinted

fn tint_due(shrew: Shrew) -> Tint {
  match (shrew.books.score.clean, shrew.books.score.tripped) {
    (0, 0) => :untinted
    (clean, tripped) if clean == tripped => :pale
    (clean, tripped) => if clean > tripped { :blue } else { :red }
  }
}

// What the litter of a territory looks like, on average.
fn tint_seen(tab: BrowserTab, world: World, shrew: Shrew) -> Tint {
  around = spiral_from(shrew.territory.center, 20, 80)
  colors = around
    .filter(at => is_in_view(world, at) and is_its_litter(world, shrew, at))
    .map(at => color_of(tab, world, at))
  expect colors.size >= 5
  (r, g, b) = (colors.sum(one => one.r), colors.sum(one => one.g), colors.sum(one => one.b))
  if b > r * 13 / 10 { return :blue }
  if b > r * 7 / 10 and g > r * 7 / 10 { return :pale }
  if b > g * 8 / 10 { :red } else { :untinted }
}

fn is_its_litter(world: World, shrew: Shrew, at: Vec2) -> Bool {
  (site, own) = (plots.site_of(at), plots.site_of(shrew.territory.center))
  (site.column, site.row) == (own.column, own.row)
    and cover_of(shrew).all(plant => (plant - at).length() > 6)
    and ring_around(at, 1.5).all(near => world.wood.litter.depth_at(near) > 0)
}

// The shrews that are well inside the window when it's on this place, and not under a tree.
fn shrews_around(world: World, middle: Vec2) -> List<Shrew> {
  world.wood.shrews.filter(shrew => {
    off = shrew.territory.center - middle
    off.x.abs() < 50
      and off.y.abs() < 32
      and world.wood.trees.all(tree => (tree.at - shrew.territory.center).length() > 40)
  })
}

test "R tints each territory by its record, near or far and while paused, and again takes that off" {
  set_time_limit(720s)
  tab = open_wood()
  var world = twin()
  tab.press("p")
  for (x, y) in [(700.0, 100.0), (100.0, 400.0)] {
    send_hawk(tab, edit world, x, y)
    run_together(tab, edit world, 15s)
  }

  places = spiral_from(world.camera.center(), 150, 900)
  middle = places.first_where(at => Set.of(shrews_around(world, at).map(tint_due)).size == 4)
    else panic("the hawks should have left records of every kind")
  shrews = shrews_around(world, middle)
  pan_to(tab, edit world, middle)
  expect tab.attribute("Show records", "aria-pressed") == "false"

  tab.press("r")
  show(tab)
  expect shrews.map(shrew => tint_seen(tab, world, shrew)) == shrews.map(tint_due)
  expect tab.texts(css(".tints li")) == ["More clean", "As many", "More tripped"]
  paths = shrews
    .flat_map(shrew => loop_of(shrew).map(line => line.curve.at(0.5)))
    .filter(at => is_in_view(world, at))
  expect 10 * paths.count(at => is_earth(color_of(tab, world, at))) >= 6 * paths.size > 100

  tab.set_gpu_drawing(false)
  tab.click("Show all")
  world.obey(:zoom(0))
  glide(tab, edit world)
  show(tab)
  expect shrews.map(shrew => tint_seen(tab, world, shrew)) == shrews.map(tint_due)

  tab.press("r")
  show(tab)
  expect shrews.all(shrew => tint_seen(tab, world, shrew) == :untinted)
  expect tab.count(css(".tints")) == 0
}

// What the page says of the wood after a minute, with the map and all scares shown or not.
fn screen_after_a_minute(is_showing: Bool) -> Text {
  tab = open_wood()
  var world = twin()
  tab.press("p")
  if is_showing { show_everything(tab) }
  run_together(tab, edit world, 60s)
  if not is_showing { show_everything(tab) }
  glide(tab, edit world)
  words = tab.screen()
  tab.close()
  words
}

fn show_everything(tab: BrowserTab) {
  skip(tab, 100ms)
  tab.click("Show records")
  tab.click("All scares")
}

test "a wood ends the same whether or not the map and all scares were shown" {
  set_time_limit(240s)
  shown = screen_after_a_minute(true)
  expect shown.contains("Ran clean") and shown == screen_after_a_minute(false)
}

// ## Coats

fn rump_of(pose: Pose) -> Vec2 { pose.at - pose.facing * 1.5 }

// The shrews that are out on their paths, and well inside the window when it's on this place.
fn out_around(world: World, middle: Vec2) -> List<Int> {
  List.filled_by(world.wood.shrews.size, k => k).filter(k => {
    rump = rump_of(world.poses[k])
    (rump - middle).x.abs() < 45
      and (rump - middle).y.abs() < 30
      and cover_of(world.wood.shrews[k]).all(plant => (plant - rump).length() > 6)
      and world.wood.trees.all(tree => (tree.at - rump).length() > 45)
  })
}

test "at the opening zoom each temper has its own coat, which is the one in the summary's key" {
  set_time_limit(240s)
  tab = open_wood()
  var world = twin()
  tab.press("p")
  places = spiral_from(world.camera.center(), 300, 300)
  middle = places.first_where(
    at => Set.of(out_around(world, at).map(k => world.wood.shrews[k].temper)).size == 3
  ) else panic("there are shrews of each temper")
  pan_to(tab, edit world, middle)
  show(tab)
  for k in out_around(world, middle) {
    expect wearer_of(color_of(tab, world, rump_of(world.poses[k]))) == world.wood.shrews[k].temper
  }

  ground = spiral_from(middle, 100.0 / 3, 200)
  expect ground.count(at => wearer_of(color_of(tab, world, at)) is not none) <= 4

  tab.set_gpu_drawing(false)
  for k, temper in [Temper.fussy, :steady, :easygoing] {
    row = ".coats li:nth-child({k + 1})"
    expect tab.texts(css(row)) == [temper.name]
    style = tab.attribute(css("{row} span:first-child"), "style") else ""
    [r, g, b] = style.split_text("rgb(")[1]
        .cut(')').0
        .words()
        .list()
        .filter_map(n => n.replace(",", "").to_int())
      else panic("it should have a color")
    expect wearer_of(TestColor { r, g, b, a: 255 }) == temper
  }
}

// ## The litter

test "one step out from the opening zoom, the litter is still made of its own leaves" {
  set_time_limit(360s)
  tab = open_wood()
  var world = twin()
  tab.press("p")
  skip(tab, 100ms)
  tab.click("Zoom out")
  world.obey(:zoom(0.5))
  glide(tab, edit world)
  show(tab)

  // The palest top leaves should look paler than the darkest, and by more than half as much again.
  litter = world.wood.litter
  cells = spiral_from(world.camera.center(), 60, 900).map(at => litter.cell_at(at))
  leaves = cells
    .filter(cell => litter.depths[cell] > 0)
    .map(cell => Leaf.lying(litter.center_of(cell), F32(litter.depths[cell]) - 1))
    .sorted_by(leaf => (leaf.color.g * 1000).to_int_clamped())
  dark = leaves[..50].sum(leaf => color_of(tab, world, leaf.at).g)
  pale = leaves[leaves.size - 50..].sum(leaf => color_of(tab, world, leaf.at).g)
  expect 2 * pale > 3 * dark
}
