// These tests measure where the panels and controls lie, in windows of many sizes.
import shading { Vec2 }
import test_tabs { BoundingBox, BrowserTab, css, role, wait }
import ../camera { Camera }
import ../shrew { Shrew }
import ../woodland { Woodland }
import ./looking { open_phone, open_window, open_wood, skip, twin }

with test_tabs

// ## The panels and controls

// Whether each button is in the window, and clear of every other and of each panel but its own.
fn are_controls_clear(tab: BrowserTab, width: Int, height: Int) -> Bool {
  buttons = tab.bounding_boxes(css("button"))
  panels = tab.bounding_boxes(css(".panel, .hint"))
  zooms = if width > 760 { tab.bounding_boxes(css(".zoom button")) } else { [] }
  expect zooms.size == if width > 760 { 3 } else { 0 }
  buttons.all(box => {
    is_in_window(box, width, height)
      and buttons.count(other => other.overlaps(box)) == 1
      and panels.count(panel => panel.overlaps(box)) == if zooms.has(box) { 0 } else { 1 }
  })
}

// Whether each panel and the hint are in the window, and clear of each other.
fn are_panels_clear(tab: BrowserTab, width: Int, height: Int, is_watching: Bool) -> Bool {
  panels = tab.bounding_boxes(css(".panel, .hint"))

  // A small window has no hint while there's a card.
  expect panels.size == if is_watching and width > 760 and height > 480 { 4 } else { 3 }
  panels.all(
    box => is_in_window(box, width, height) and panels.count(other => other.overlaps(box)) == 1
  )
}

fn is_in_window(box: BoundingBox, width: Int, height: Int) -> Bool {
  0 <= box.x <= F64(width) - box.width and 0 <= box.y <= F64(height) - box.height
}

// The layout changes after each of these widths, and is at its tightest on one side or the other.
const last_widths = [360, 479, 760, 900, 1023]
const heights = [320, 340, 400, 460, 461, 480, 481, 568, 700, 1100]

// These tablets and sideways phones are just wide enough to have zoom buttons.
const tablets = [(768, 1024), (820, 1180), (844, 390), (901, 700), (915, 412)]

test "in any window, by touch or mouse and with or without a card, no control or panel lies on another" {
  set_time_limit(900s)
  tab = open_window(1280, 800, each(false, true))
  is_watching = each(false, true)
  tab.press("h")
  if is_watching { tab.press("w") }
  skip(tab, 4s)

  // This is the summary at its tallest.
  for key in ["p", "r"] { tab.press(key) }
  tab.click("Last scare")
  widths = [320, 420, 568, 667, 820, 960, 1280] + last_widths.flat_map(last => [last, last + 1])
  var crowded = List<(Int, Int)>()
  for (width, height) in widths.flat_map(width => heights.map(height => (width, height)))
      + tablets {
    tab.resize(width, height)
    is_clear =
      are_controls_clear(tab, width, height) and are_panels_clear(tab, width, height, is_watching)
    if not is_clear { crowded.push((width, height)) }
  }

  expect crowded == []
}

test "on a tablet or a sideways phone, the zoom buttons take a tap" {
  set_time_limit(360s)
  tab = open_window(768, 1024, true)
  tab.press("p")
  if each(false, true) { tab.press("w") }
  for (width, height) in tablets {
    tab.resize(width, height)
    tab.press("0")
    skip(tab, 400ms)
    expect tab.is_disabled("Zoom out")
    tab.tap("Zoom in")
    skip(tab, 400ms)
    expect not tab.is_disabled("Zoom out") and tab.count(role(:dialog)) == 0
  }
}

// ## The watched territory

// The boxes that a shrew's lines take up in a window, once the camera has closed in on it. There's
// one around each of many places along them, which reaches `margin` cells each way.
fn boxes_in_close_up(
  shrew: Shrew,
  wood_size: Vec2,
  width: F64,
  height: F64,
  margin: F32,
) -> List<BoundingBox> {
  var camera = Camera(wood_size, width, height)
  camera.close_in_on(shrew.territory.center)
  for _ in 0..15 { camera.glide(0.1) }
  (corner, scale) = (camera.view().top_left, camera.cell_pixels())
  side = F64(2 * margin) * scale
  shrew.territory.stretches.flat_map(line => List.filled_by(17, k => {
    at = line.curve.at(F32(k) / 16) - corner
    BoundingBox {
      x: F64(at.x - margin) * scale,
      y: F64(at.y - margin) * scale,
      width: side,
      height: side,
    }
  }))
}

test "on a phone, after a scare, no panel covers the watched territory, wherever in the wood it is" {
  set_time_limit(180s)
  (tab, wood, is_low) = (open_phone(), Woodland(1), each(false, true))
  if is_low {
    for _ in 0..70 { tab.press("down") }
  }

  tab.press("h")
  skip(tab, 4s)
  tab.tap("Watch one")
  tab.finger_down(css("canvas"), 195, if is_low { 560 } else { 370 })
  tab.finger_up()
  wait(400ms)
  if each(false, true) {
    tab.tap("Offer ants")
    wait(100ms)
    expect tab.is_visible(css(".ants"))
  }

  camera = Camera(wood.size, 390, 740)
  shrews = wood.shrews.filter(shrew => camera.stops_short_of(shrew.territory.center) == is_low)
  extents = shrews.map(shrew => {
    rows = boxes_in_close_up(shrew, wood.size, 390, 740, 0).map(box => box.y)
    (rows.min() else panic("it has lines"), rows.max() else panic("it has lines"))
  })

  for part in ["Now", "Books", "Paths"] {
    tab.tap(part)
    boxes = tab.bounding_boxes(css(".panel, .hint"))
    expect boxes.size == 3 and extents.size > 40
    for box in boxes {
      expect extents.count(((top, bottom)) => top < box.y + box.height and bottom > box.y) == 0
    }
  }
}

test "after W, on a laptop or a phone, nothing covers the middle shrew's territory" {
  set_time_limit(180s)
  (width, height) = each((1280, 800), (390, 740))
  tab = if width == 390 { open_phone() } else { open_wood() }
  tab.resize(width, height)
  var world = twin()
  world.obey(:watch(400, 280))
  shrew = world.wood.shrews[world.watched else panic("a shrew is being watched")]

  // These are the panels at their largest, and the longest hint.
  for key in ["h", "w", "r", "3"] { tab.press(key) }
  skip(tab, 4s)
  tab.tap("Offer ants")
  wait(100ms)
  expect tab.texts(css(".watched h2")) == ["Tatu, the {shrew.temper.name} one"]
  expect tab.is_visible("Ants left: 300")
  boxes = tab.bounding_boxes(css(".panel, .hint, .zoom button"))
  expect boxes.size == if width == 390 { 3 } else { 7 }

  // Two cells are allowed for a path's width and for its nests.
  for room in boxes_in_close_up(shrew, world.wood.size, F64(width), F64(height), 2) {
    expect is_in_window(room, width, height) and not boxes.any(box => box.overlaps(room))
  }
}
