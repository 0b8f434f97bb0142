// Helpers for the page tests. The wood is the same every time, so a twin of it says where to look.
import math { tau }
import shading { Vec2, direction, vec2 }
import test_tabs { BrowserTab, TestColor, css, open_blank_tab, wait }
import extra/gestures { Motion }
import ../curve { Curve }
import ../draw/leaf { Leaf }
import ../helpers { loop_of, pixel_of }
import ../litter { Flight, Litter }
import ../shrew { Temper }
import ../woodland { Woodland }
import ../world { World }

// ## The tab and its twin

pub fn open_window(across: Int, down: Int, has_touch_screen: Bool) -> BrowserTab {
  tab = open_blank_tab()
  tab.add_gpu()
  if has_touch_screen { tab.add_touch_screen() }
  tab.resize(across, down)
  tab.set_gpu_drawing(false)
  tab.visit("/")
  tab
}

// The software GPU draws a small window sooner, so most tests use this one.
pub fn open_wood() -> BrowserTab { open_window(800, 560, false) }

pub fn open_laptop() -> BrowserTab { open_window(1280, 800, false) }

pub fn open_phone() -> BrowserTab { open_window(390, 740, true) }

pub fn twin() -> World { World(Woodland(1), 800, 560) }

pub fn laptop_twin() -> World { World(Woodland(1), 1280, 800) }

pub fn run(edit world: World, time: Duration) {
  for _ in 0..time.ms() / 50 { world.advance(0.05) }
}

// Lets time pass in few frames, none of them drawn.
pub fn skip(tab: BrowserTab, time: Duration) {
  tab.set_gpu_drawing(false)
  tab.set_frame_rate(10)
  wait(time)
  tab.set_frame_rate(60)
  wait(100ms)
}

// Runs a paused page and its twin for the very same ticks, and has the panels catch up.
pub fn run_together(tab: BrowserTab, edit world: World, time: Duration) {
  tab.set_gpu_drawing(false)
  tab.set_frame_rate(10)
  wait(200ms)
  tab.press("p")
  wait(time)
  tab.press("p")
  wait(400ms)
  tab.set_frame_rate(60)
  for _ in 0..time.ms() / 100 { world.advance(0.1) }
}

// The page and its twin only stay alike if this comes in the same tick for both.
pub fn send_hawk(tab: BrowserTab, edit world: World, x: F64, y: F64) {
  tab.click("Fly the hawk")
  click_at(tab, x, y)
  world.obey(:press(:hawk, x, y))
  world.obey(:lift)
}

// Lets the camera finish its glide, while the wood is paused.
pub fn glide(tab: BrowserTab, edit world: World) {
  skip(tab, 2s)
  for _ in 0..20 { world.advance(0.1, pace: 0) }
}

// The software GPU is slow, so it only draws when there's something to look at.
pub fn show(tab: BrowserTab) {
  tab.set_gpu_drawing(true)
  wait(35ms)
}

// ## Places

// The width and height, in pixels, of the window that a twin stands for.
fn window_of(world: World) -> (F64, F64) {
  (cells, scale) = (world.camera.view().size, world.camera.cell_pixels())
  ((F64(cells.x) * scale).round(), (F64(cells.y) * scale).round())
}

// Whether a place is well inside the window.
pub fn is_in_view(world: World, at: Vec2) -> Bool {
  ((x, y), (width, height)) = (pixel_of(world, at), window_of(world))
  30 < x < width - 30 and 30 < y < height - 30
}

// Places that are evenly spaced on a circle.
pub fn ring_around(center: Vec2, radius: F32, count: Size = 8) -> List<Vec2> {
  List.filled_by(count, k => center + direction(F32(k) * tau / F32(count)) * radius)
}

// Places that are spread over a disc, from its center outward.
pub fn spiral_from(center: Vec2, radius: F32, count: Size) -> List<Vec2> {
  List.filled_by(count, k => center + direction(F32(k) * 2.4) * (F32(k) * radius / F32(count)))
}

pub fn click_at(tab: BrowserTab, x: F64, y: F64) {
  tab.point_at(css("canvas"), x, y)
  tab.pointer_down()
  tab.pointer_up()
}

pub fn click_on(tab: BrowserTab, world: World, at: Vec2) {
  (x, y) = pixel_of(world, at)
  click_at(tab, x, y)
}

// Brings a place near the middle with the arrow keys, each of which moves by a tenth of the window.
pub fn pan_to(tab: BrowserTab, edit world: World, at: Vec2) {
  ((x, y), (width, height)) = (pixel_of(world, at), window_of(world))
  (across, down) = ((x * 10 / width - 5).to_int_clamped(), (y * 10 / height - 5).to_int_clamped())
  for _ in 0..across.abs() {
    tab.press(if across < 0 { "left" } else { "right" })
  }

  for _ in 0..down.abs() {
    tab.press(if down < 0 { "up" } else { "down" })
  }

  world.obey(:move(Motion {
    x: 0,
    y: 0,
    dx: F64(-across) * width / 10,
    dy: F64(-down) * height / 10,
  }))
}

// The stretches of loops whose middles are well inside the window.
pub fn loops_in_view(world: World) -> List<Curve> {
  lines = world.wood.shrews.flat_map(shrew => loop_of(shrew).map(line => line.curve))
  lines.filter(curve => is_in_view(world, curve.at(0.5)))
}

// Where a leaf in the air should be, apart from any sway, between its old place and its new one.
pub fn place_in_air(flight: Flight, litter: Litter) -> Vec2 {
  from = Leaf.lying(litter.center_of(flight.from), F32(flight.layer)).at
  to = Leaf.lying(litter.center_of(flight.to), F32(litter.depths[flight.to])).at
  from.mix(to, F32(flight.age) / F32(flight.cause.ticks))
}

// A leaf sways as it falls, so this allows it some room.
pub fn is_under_falling_leaf(world: World, at: Vec2) -> Bool {
  litter = world.wood.litter
  litter.flights.any(flight => {
    flight.cause == :falling and (place_in_air(flight, litter) - at).length() <= 4
  })
}

// ## Colors

pub fn color_of(tab: BrowserTab, world: World, at: Vec2) -> TestColor {
  (x, y) = pixel_of(world, at)
  tab.color_at(css("canvas"), x, y)
}

// A few places will have a shrew or a stray leaf on them.
pub fn mostly(
  tab: BrowserTab,
  world: World,
  places: [Vec2],
  is_kind: fn(TestColor) -> Bool,
) -> Bool {
  places.size >= 12
    and places.count(at => is_kind(color_of(tab, world, at))) * 10 >= places.size * 8
}

// How many of 49 places around a spot have a color of this kind.
pub fn count_around(
  tab: BrowserTab,
  world: World,
  at: Vec2,
  is_kind: fn(TestColor) -> Bool,
) -> Int {
  places = List.filled_by(49, k => at + vec2(F32(k % 7 - 3), F32(k / 7 - 3)) * 0.9)
  places.count(place => is_kind(color_of(tab, world, place)))
}

pub fn brightness_around(tab: BrowserTab, world: World, at: Vec2) -> Int {
  List.filled_by(9, k => color_of(tab, world, at + vec2(F32(k % 3 - 1), F32(k / 3 - 1))).r).sum()
}

pub fn is_earth(color: TestColor) -> Bool {
  color.g > 135 and color.b > 95 and color.r > color.b + 15
}

pub fn is_leaf(color: TestColor) -> Bool {
  color.b < 95 and color.r > color.g + 15 and color.g > color.b
}

// A leaf in the air catches more of the sun than one on the ground.
pub fn is_bright(color: TestColor) -> Bool { color.r > 185 and color.b < 110 }

// A tussock in full sun is olive, with as much red as green.
pub fn is_plant(color: TestColor) -> Bool { color.g > color.r - 10 }

// The temper whose coat this is, in sun or shade. It's none for any path, leaf or plant.
pub fn wearer_of(color: TestColor) -> Temper? {
  if color.r < 80 and color.g < 80 and color.b < 80 and color.b >= color.r - 15 { return :steady }
  if color.b > color.g + 20 and color.g > color.r + 20 { return :fussy }
  if color.r > color.g + 50 and color.b > color.g + 50 { :easygoing } else { none }
}

pub fn is_blue(color: TestColor) -> Bool { color.b > color.r + 40 }

pub fn is_red(color: TestColor) -> Bool { color.r > color.g * 2 and color.b > color.g }

// A burst has a white heart, which shade or a hawk's shadow turns bluish. Even a path is yellower.
pub fn is_white(color: TestColor) -> Bool {
  color.g > 70 and 0 <= color.r - color.g < 25 and color.b > color.g - 15
}
