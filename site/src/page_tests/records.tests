// These tests look at the map of records.
import shading { Vec2 }
import test_tabs { BrowserTab, css }
import ../helpers { cover_of, loop_of }
import ../plots
import ../shrew { Shrew }
import ../world { World }
import ./looking {
  color_of, glide, is_earth, is_in_view, open_wood, pan_to, ring_around, run_together, send_hawk,
  show, skip, spiral_from, twin,
}

with test_tabs

type Tint = blue | red | pale | untinted

fn tint_due(shrew: Shrew) -> Tint {
  match (shrew.books.score.clean, shrew.books.score.tripped) {
    (0, 0) => :untinted
    (clean, tripped) if clean == tripped => :pale
    (clean, tripped) => if clean > tripped { :blue } else { :red }
  }
}

// What the litter of a territory looks like, on average.
fn tint_seen(tab: BrowserTab, world: World, shrew: Shrew) -> Tint {
  around = spiral_from(shrew.territory.center, 20, 80)
  colors = around
    .filter(at => is_in_view(world, at) and is_its_litter(world, shrew, at))
    .map(at => color_of(tab, world, at))
  expect colors.size >= 5
  (r, g, b) = (colors.sum(one => one.r), colors.sum(one => one.g), colors.sum(one => one.b))
  if b > r * 13 / 10 { return :blue }
  if b > r * 7 / 10 and g > r * 7 / 10 { return :pale }
  if b > g * 8 / 10 { :red } else { :untinted }
}

fn is_its_litter(world: World, shrew: Shrew, at: Vec2) -> Bool {
  (site, own) = (plots.site_of(at), plots.site_of(shrew.territory.center))
  (site.column, site.row) == (own.column, own.row)
    and cover_of(shrew).all(plant => (plant - at).length() > 6)
    and ring_around(at, 1.5).all(near => world.wood.litter.depth_at(near) > 0)
}

// The shrews that are well inside the window when it's on this place, and not under a tree.
fn shrews_around(world: World, middle: Vec2) -> List<Shrew> {
  world.wood.shrews.filter(shrew => {
    off = shrew.territory.center - middle
    off.x.abs() < 50
      and off.y.abs() < 32
      and world.wood.trees.all(tree => (tree.at - shrew.territory.center).length() > 40)
  })
}

test "R tints each territory by its record, near or far and while paused, and again takes that off" {
  set_time_limit(720s)
  tab = open_wood()
  var world = twin()
  tab.press("p")
  for (x, y) in [(700.0, 100.0), (100.0, 400.0)] {
    send_hawk(tab, edit world, x, y)
    run_together(tab, edit world, 15s)
  }

  places = spiral_from(world.camera.center(), 150, 900)
  middle = places.first_where(at => Set.of(shrews_around(world, at).map(tint_due)).size == 4)
    else panic("the hawks should have left records of every kind")
  shrews = shrews_around(world, middle)
  pan_to(tab, edit world, middle)
  expect tab.attribute("Show records", "aria-pressed") == "false"

  tab.press("r")
  show(tab)
  expect shrews.map(shrew => tint_seen(tab, world, shrew)) == shrews.map(tint_due)
  expect tab.texts(css(".tints li")) == ["More clean", "As many", "More tripped"]
  paths = shrews
    .flat_map(shrew => loop_of(shrew).map(line => line.curve.at(0.5)))
    .filter(at => is_in_view(world, at))
  expect 10 * paths.count(at => is_earth(color_of(tab, world, at))) >= 6 * paths.size > 100

  tab.set_gpu_drawing(false)
  tab.click("Show all")
  world.obey(:zoom(0))
  glide(tab, edit world)
  show(tab)
  expect shrews.map(shrew => tint_seen(tab, world, shrew)) == shrews.map(tint_due)

  tab.press("r")
  show(tab)
  expect shrews.all(shrew => tint_seen(tab, world, shrew) == :untinted)
  expect tab.count(css(".tints")) == 0
}

// What the page says of the wood after a minute, with the map and all scares shown or not.
fn screen_after_a_minute(is_showing: Bool) -> Text {
  tab = open_wood()
  var world = twin()
  tab.press("p")
  if is_showing { show_everything(tab) }
  run_together(tab, edit world, 60s)
  if not is_showing { show_everything(tab) }
  glide(tab, edit world)
  words = tab.screen()
  tab.close()
  words
}

fn show_everything(tab: BrowserTab) {
  skip(tab, 100ms)
  tab.click("Show records")
  tab.click("All scares")
}

test "a wood ends the same whether or not the map and all scares were shown" {
  set_time_limit(240s)
  shown = screen_after_a_minute(true)
  expect shown.contains("Ran clean") and shown == screen_after_a_minute(false)
}
