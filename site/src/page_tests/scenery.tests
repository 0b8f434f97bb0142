// These tests look in the picture for the wood itself.
import shading { Vec2, vec2 }
import test_tabs { TestColor, css }
import ../draw/figures { Pose }
import ../draw/leaf { Leaf }
import ../helpers { cover_of, loop_of, pixel_of }
import ../litter { Cause }
import ../shrew { Shrew, Temper }
import ../world { World }
import ./looking {
  color_of, count_around, glide, is_bright, is_earth, is_in_view, is_leaf, is_plant,
  is_under_falling_leaf, loops_in_view, mostly, open_wood, pan_to, place_in_air, ring_around, run,
  show, skip, spiral_from, twin, wearer_of,
}

with test_tabs

// ## Paths

test "a loop is a pale curve in copper litter" {
  set_time_limit(180s)
  (tab, world) = (open_wood(), twin())
  show(tab)
  loops = loops_in_view(world)
  expect mostly(tab, world, loops.map(curve => curve.at(0.5)), is_earth)
  beside = loops.map(curve => curve.at(0.5) + curve.direction(0.5).perpendicular() * 3)
  expect mostly(tab, world, beside, is_leaf)
}

test "from far away, the paths are still where they belong" {
  set_time_limit(180s)
  tab = open_wood()
  var world = twin()
  tab.press("p")
  skip(tab, 100ms)
  for _ in 0..2 {
    tab.click("Zoom out")
    world.obey(:zoom(0.5))
  }

  glide(tab, edit world)
  show(tab)
  loops = loops_in_view(world)
  sample = List.filled_by(25, k => loops[k * loops.size / 25].at(0.5))
  expect loops.size > 500 and mostly(tab, world, sample, is_earth)
}

// The bare middles of the stretches that were given up long enough ago to have dulled.
fn disused_places(world: World) -> List<Vec2> {
  var places = List<Vec2>()
  for shrew in world.wood.shrews {
    for stretch, line in shrew.territory.stretches {
      (at, changed_at) = (line.curve.at(0.5), shrew.ledger[stretch].changed_at)
      is_disused = not shrew.network.has(stretch) and 0 < changed_at < world.wood.now - 450
      if is_disused and is_bare_around(world, at) { places.push(at) }
    }
  }

  places
}

fn is_bare_around(world: World, at: Vec2) -> Bool {
  ring_around(at, 0.8).all(near => world.wood.litter.depth_at(near) == 0)
}

test "a path that has been given up goes dull, while the loop stays bright" {
  set_time_limit(240s)
  tab = open_wood()
  var world = twin()
  run(edit world, 50s)
  skip(tab, 49900ms)
  disused = disused_places(world).min_by(at => (at - world.camera.center()).length())
    else panic("some are given up")
  pan_to(tab, edit world, disused)
  show(tab)
  dull = color_of(tab, world, disused)
  expect dull.r > dull.g > dull.b and 50 < dull.b < 110
  kept = loops_in_view(world).map(curve => curve.at(0.5)).filter(at => is_bare_around(world, at))
  expect mostly(tab, world, kept, color => color.b > 110)
}

// ## Shrews, their cover and their nests

fn rump_of(pose: Pose) -> Vec2 { pose.at - pose.facing * 1.5 }

fn is_clear_of_cover(shrew: Shrew, at: Vec2) -> Bool {
  cover_of(shrew).all(cover => (cover - at).length() > 6)
}

test "shrews, their cover and their ants' nests are drawn where they are" {
  set_time_limit(180s)
  (tab, world) = (open_wood(), twin())
  show(tab)
  var shrews = 0, plants = 0, nests = 0
  for k, shrew in world.wood.shrews {
    rump = rump_of(world.poses[k])
    if is_in_view(world, rump) and is_clear_of_cover(shrew, rump) {
      expect wearer_of(color_of(tab, world, rump)) == shrew.temper
      shrews += 1
    }

    for cover in cover_of(shrew).filter(at => is_in_view(world, at)) {
      if is_under_falling_leaf(world, cover) { continue }
      expect is_plant(color_of(tab, world, cover + vec2(-0.5, -0.5)))
      plants += 1
    }

    on_loop = loop_of(shrew).map(line => shrew.territory.spots[line.to])
    for spot in on_loop.filter(spot => is_in_view(world, spot.at)) {
      if (spot.at - rump).length() < 6 or not is_clear_of_cover(shrew, spot.at) { continue }
      if spot.food > 0 {
        expect color_of(tab, world, spot.at).r < 110
        nests += 1
      }
    }
  }

  expect shrews >= 1 and plants >= 2 and nests >= 2
}

// The shrews that are out on their paths, and well inside the window when it's on this place.
fn out_around(world: World, middle: Vec2) -> List<Int> {
  List.filled_by(world.wood.shrews.size, k => k).filter(k => {
    rump = rump_of(world.poses[k])
    (rump - middle).x.abs() < 45
      and (rump - middle).y.abs() < 30
      and is_clear_of_cover(world.wood.shrews[k], rump)
      and world.wood.trees.all(tree => (tree.at - rump).length() > 45)
  })
}

test "at the opening zoom each temper has its own coat, which is the one in the summary's key" {
  set_time_limit(240s)
  tab = open_wood()
  var world = twin()
  tab.press("p")
  places = spiral_from(world.camera.center(), 300, 300)
  middle = places.first_where(
    at => Set.of(out_around(world, at).map(k => world.wood.shrews[k].temper)).size == 3
  ) else panic("there are shrews of each temper")
  pan_to(tab, edit world, middle)
  show(tab)
  for k in out_around(world, middle) {
    expect wearer_of(color_of(tab, world, rump_of(world.poses[k]))) == world.wood.shrews[k].temper
  }

  ground = spiral_from(middle, 100.0 / 3, 200)
  expect ground.count(at => wearer_of(color_of(tab, world, at)) is not none) <= 4

  tab.set_gpu_drawing(false)
  for k, temper in [Temper.fussy, :steady, :easygoing] {
    row = ".coats li:nth-child({k + 1})"
    expect tab.texts(css(row)) == [temper.name]
    style = tab.attribute(css("{row} span:first-child"), "style") else ""
    [r, g, b] = style.split_text("rgb(")[1]
        .cut(')').0
        .words()
        .list()
        .filter_map(n => n.replace(",", "").to_int())
      else panic("it should have a color")
    expect wearer_of(TestColor { r, g, b, a: 255 }) == temper
  }
}

// ## Leaves and trees

test "one step out from the opening zoom, the litter is still made of its own leaves" {
  set_time_limit(360s)
  tab = open_wood()
  var world = twin()
  tab.press("p")
  skip(tab, 100ms)
  tab.click("Zoom out")
  world.obey(:zoom(0.5))
  glide(tab, edit world)
  show(tab)

  // The palest top leaves should look paler than the darkest, and by more than half as much again.
  litter = world.wood.litter
  cells = spiral_from(world.camera.center(), 60, 900).map(at => litter.cell_at(at))
  leaves = cells
    .filter(cell => litter.depths[cell] > 0)
    .map(cell => Leaf.lying(litter.center_of(cell), F32(litter.depths[cell]) - 1))
    .sorted_by(leaf => (leaf.color.g * 1000).to_int_clamped())
  dark = leaves[..50].sum(leaf => color_of(tab, world, leaf.at).g)
  pale = leaves[leaves.size - 50..].sum(leaf => color_of(tab, world, leaf.at).g)
  expect 2 * pale > 3 * dark
}

fn middle_of_a_path(world: World) -> Vec2 {
  middles = loops_in_view(world).map(curve => curve.at(0.5))
  middles.min_by(at => (at - world.camera.center()).length()) else panic("there are loops in view")
}

test "shaken leaves are seen in the air, and then bury the path below" {
  set_time_limit(720s)
  (tab, world) = (open_wood(), twin())
  spot = middle_of_a_path(world)
  show(tab)
  expect count_around(tab, world, spot, is_earth) >= 8
  bright = count_around(tab, world, spot, is_bright)

  // No leaf lands in less than two seconds.
  (x, y) = pixel_of(world, spot)
  tab.point_at(css("canvas"), x, y)
  tab.pointer_down()
  skip(tab, 1700ms)
  show(tab)
  expect count_around(tab, world, spot, is_bright) > bright + 12

  // Leaves land at random, so it takes about three to a cell to leave no gaps.
  skip(tab, 5s)
  tab.pointer_up()
  skip(tab, 3s)
  show(tab)
  expect count_around(tab, world, spot, is_earth) <= 1
}

// The leaves that are about a third of the way through a flight, from the nearest to the farthest.
fn leaves_in_air(world: World, cause: Cause) -> List<Vec2> {
  litter = world.wood.litter
  litter.flights
    .filter(flight => flight.cause == cause and flight.age == cause.ticks / 3)
    .map(flight => place_in_air(flight, litter))
    .sorted_by(at => (at - world.camera.center()).length())
}

test "a leaf that's been flicked off a path, or blown, is seen partway through its flight" {
  set_time_limit(720s)
  tab = open_wood()
  var world = twin()
  tab.press("p")
  skip(tab, 100ms)
  for _ in 0..2 {
    tab.click("Zoom in")
    world.obey(:zoom(2))
  }

  glide(tab, edit world)
  for cause in [Cause.swept, :blown] {
    for at in leaves_in_air(world, cause)[..2] {
      pan_to(tab, edit world, at)
      show(tab)
      color = color_of(tab, world, at)
      expect is_bright(color) and color.g > 140
      tab.set_gpu_drawing(false)
    }
  }
}

test "a tall tree has a golden crown" {
  set_time_limit(180s)
  tab = open_wood()
  var world = twin()
  tree = world.wood.trees.min_by(one => (one.at - world.camera.center()).length())
    else panic("there are trees")
  pan_to(tab, edit world, tree.at)
  show(tab)
  under = spiral_from(tree.at - vec2(0, 6), 15, 60)
  colors = under.filter(at => is_in_view(world, at)).map(at => color_of(tab, world, at))
  expect colors.size == 60
  expect colors.count(color => is_bright(color) and color.g > 140) * 4 > colors.size
}
