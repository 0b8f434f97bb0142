// These tests look in the page's picture for what's drawn to explain the wood.
import shading { Vec2 }
import test_tabs { TestColor, css }
import ../draw/leaf { Leaf }
import ../helpers { cover_of }
import ../page_tests/looking {
  color_of, glide, open_wood, pan_to, show, skip, spiral_from, twin, wearer_of,
}
import ../shrew { Temper }
import ../world { World }

with test_tabs

// ## Coats

fn rump_of(pose: Pose) -> Vec2 { pose.at - pose.facing * 1.5 }

// The shrews that are out on their paths, and well inside the window when it's on this place.
fn out_around(world: World, middle: Vec2) -> List<Int> {
  List.filled_by(world.wood.shrews.size, k => k).filter(k => {
    rump = rump_of(world.poses[k])
    (rump - middle).x.abs() < 45
      and (rump - middle).y.abs() < 30
      and cover_of(world.wood.shrews[k]).all(plant => (plant - rump).length() > 6)
      and world.wood.trees.all(tree => (tree.at - rump).length() > 45)
  })
}

test "at the opening zoom each temper has its own coat, which is the one in the summary's key" {
  set_time_limit(240s)
  tab = open_wood()
  var world = twin()
  tab.press("p")
  places = spiral_from(world.camera.center(), 300, 300)
  middle = places.first_where(
    at => Set.of(out_around(world, at).map(k => world.wood.shrews[k].temper)).size == 3
  ) else panic("there are shrews of each temper")
  pan_to(tab, edit world, middle)
  show(tab)
  for k in out_around(world, middle) {
    expect wearer_of(color_of(tab, world, rump_of(world.poses[k]))) == world.wood.shrews[k].temper
  }

  ground = spiral_from(middle, 100.0 / 3, 200)
  expect ground.count(at => wearer_of(color_of(tab, world, at)) is not none) <= 4

  tab.set_gpu_drawing(false)
  for k, temper in [Temper.fussy, :steady, :easygoing] {
    row = ".coats li:nth-child({k + 1})"
    expect tab.texts(css(row)) == [temper.name]
    style = tab.attribute(css("{row} span:first-child"), "style") else ""
    [r, g, b] = style.split_text("rgb(")[1]
        .cut(')').0
        .words()
        .list()
        .filter_map(n => n.replace(",", "").to_int())
      else panic("it should have a color")
    expect wearer_of(TestColor { r, g, b, a: 255 }) == temper
  }
}

// ## The litter

test "one step out from the opening zoom, the litter is still made of its own leaves" {
  set_time_limit(360s)
  tab = open_wood()
  var world = twin()
  tab.press("p")
  skip(tab, 100ms)
  tab.click("Zoom out")
  world.obey(:zoom(0.5))
  glide(tab, edit world)
  show(tab)

  // The palest top leaves should look paler than the darkest, and by more than half as much again.
  litter = world.wood.litter
  cells = spiral_from(world.camera.center(), 60, 900).map(at => litter.cell_at(at))
  leaves = cells
    .filter(cell => litter.depths[cell] > 0)
    .map(cell => Leaf.lying(litter.center_of(cell), F32(litter.depths[cell]) - 1))
    .sorted_by(leaf => (leaf.color.g * 1000).to_int_clamped())
  dark = leaves[..50].sum(leaf => color_of(tab, world, leaf.at).g)
  pale = leaves[leaves.size - 50..].sum(leaf => color_of(tab, world, leaf.at).g)
  expect 2 * pale > 3 * dark
}
