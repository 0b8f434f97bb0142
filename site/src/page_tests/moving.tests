// These tests move the camera, by the pointer, by touch and by the keys.
import test_tabs { css }
import extra/gestures { Motion }
import ./looking { is_earth, loops_in_view, mostly, open_wood, show, skip, twin }

with test_tabs

test "a drag with the look tool carries the wood along" {
  set_time_limit(180s)
  tab = open_wood()
  var world = twin()
  tab.click("Watch one")
  tab.point_at(css("canvas"), 300, 200)
  tab.pointer_down()
  tab.point_at(css("canvas"), 390, 250)
  tab.pointer_up()
  show(tab)
  world.obey(:move(Motion { x: 390, y: 250, dx: 90, dy: 50 }))
  expect mostly(tab, world, loops_in_view(world).map(curve => curve.at(0.5)), is_earth)
}

test "the wheel zooms in, and a pinch zooms out again" {
  set_time_limit(180s)
  tab = open_wood()
  for _ in 0..10 { tab.scroll_by(css("canvas"), 0, -600) }
  skip(tab, 400ms)
  expect tab.is_disabled("Zoom in")

  tab.finger_down(css("canvas"), 300, 300)
  tab.finger_down(css("canvas"), 600, 300, finger: 2)
  tab.finger_move(css("canvas"), 400, 300, finger: 2)
  skip(tab, 400ms)
  expect not tab.is_disabled("Zoom in")
}

test "the arrow keys still move the camera after a button has been clicked" {
  set_time_limit(180s)
  tab = open_wood()
  tab.click("Pause")
  tab.press("w")
  skip(tab, 2s)
  first = tab.texts(css(".watched h2"))
  for _ in 0..6 { tab.press("right") }
  tab.press("w")
  skip(tab, 400ms)
  expect first.size == 1 and tab.texts(css(".watched h2")) != first
}

test "the camera's keys work wherever the focus is" {
  set_time_limit(720s)
  tab = open_wood()
  tab.press("p")
  tab.press("w")
  skip(tab, 2s)
  for _ in 0..=tab.count(css("button")) {
    tab.press("0")
    skip(tab, 400ms)
    expect tab.is_disabled("Zoom out")
    tab.press("+")
    skip(tab, 400ms)
    expect not tab.is_disabled("Zoom out")
    tab.press("tab")
  }
}
