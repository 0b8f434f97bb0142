// These tests press and hold the keys that work the tools and the toolbar.
import test_tabs { BrowserTab, css, role, wait }
import ../commands
import ./looking { click_at, open_laptop, open_wood, skip }

with test_tabs

test "the keys work the tools, and the help lists them" {
  set_time_limit(180s)
  tab = open_wood()
  tab.press("2")
  expect tab.is_visible("Tap to send a hawk over, or hold to steer it.")
  tab.press("h")
  tab.press("w")
  skip(tab, 4s)
  expect tab.count(css(".scare")) == 1 and tab.count(css(".watched")) == 1
  tab.click("Help")
  expect tab.has_text(role(:dialog), "Send a hawk over the middle")
  topics = [
    "All scares", "Show records", "coats", "books", "On trial", "Needed", "Too costly", "Worth it",
    "300 mouthfuls", "Offer ants to the watched shrew",
  ]
  expect topics.all(topic => tab.has_text(role(:dialog), topic))
  expect tab.bounding_box(css(".help h2")).y > 0
  tab.click("Back to the wood")
  expect tab.count(role(:dialog)) == 0
}

test "the wood stays paused while the key for that is held down" {
  set_time_limit(180s)
  tab = open_wood()
  tab.key_down("p")
  tab.key_repeat("p")
  tab.key_up("p")
  expect tab.attribute("Pause", "aria-pressed") == "true"
}

// What the page says after a key has been held for two seconds, with or without its repeats.
fn screen_after_holding(key: Str, repeats: Bool) -> Text {
  tab = open_wood()
  tab.set_frame_rate(10)
  tab.key_down(key)
  for _ in 0..5 {
    wait(400ms)
    if repeats { tab.key_repeat(key) }
  }

  tab.key_up(key)
  wait(3s)
  words = tab.screen()
  tab.close()
  words
}

test "a key's repeats add nothing to any command" {
  set_time_limit(360s)
  key = each(commands.all.map(command => command.keys))
  expect screen_after_holding(key, true) == screen_after_holding(key, false)
}

// ## Held keys

fn is_watched_shrew_hiding(tab: BrowserTab) -> Bool { tab.has_text(css(".doing"), "Hiding") }

test "holding the hawk's key keeps the hawk overhead, until the key is let go" {
  set_time_limit(180s)
  tab = open_wood()
  tab.press("w")
  skip(tab, 2s)
  tab.key_down("h")
  skip(tab, 20s)
  expect is_watched_shrew_hiding(tab)

  // The help takes the focus, but mustn't keep the key's release to itself.
  if each(false, true) { tab.click("Help") }
  tab.key_up("h")
  skip(tab, 8s)
  expect not is_watched_shrew_hiding(tab)
}

// The second finger lands a few frames after the first, as a person's does.
fn drag_two_fingers(tab: BrowserTab, dx: F64) {
  tab.finger_down(css("canvas"), 450, 400)
  wait(50ms)
  tab.finger_down(css("canvas"), 550, 400, finger: 2)
  tab.finger_move(css("canvas"), 450 + dx, 400)
  tab.finger_move(css("canvas"), 550 + dx, 400, finger: 2)
  wait(50ms)
  tab.finger_up()
  tab.finger_up(finger: 2)
}

test "a held hawk stays when two fingers move the view, or the right button is pressed" {
  set_time_limit(240s)
  tab = open_laptop()
  tab.press("w")
  skip(tab, 2s)
  tab.key_down("h")
  skip(tab, 3s)
  if each(false, true) { tab.right_click(css("canvas")) } else { drag_two_fingers(tab, 20) }
  skip(tab, 20s)
  expect tab.has_text(css(".watched h2"), "Tatu") and is_watched_shrew_hiding(tab)
  tab.key_up("h")
  skip(tab, 8s)
  expect not is_watched_shrew_hiding(tab)
}

// All that can be done to the view, short of starting a shake or a hawk.
type Move =
  | two_fingers
  | interrupted_touch
  | right_button
  | wheel
  | buttons
  | keys
  | look_drag
  | look_tap

// Each leaves the middle of the window in the same territory.
fn make(move: Move, tab: BrowserTab) {
  match move {
    :two_fingers => drag_two_fingers(tab, -20)
    :interrupted_touch => {
      tab.finger_down(css("canvas"), 400, 300)
      tab.cancel_touch()
    }
    :right_button => {
      tab.point_at(css("canvas"), 400, 280)
      tab.right_click(css("canvas"))
    }
    :wheel => tab.scroll_by(css("canvas"), 0, -100)
    :buttons => for label in ["Zoom in", "Zoom out", "Stop watching"] { tab.click(label) }
    :keys => for key in ["left", "right", "+", "-", "w"] { tab.press(key) }
    :look_drag => {
      tab.press("3")
      tab.point_at(css("canvas"), 400, 300)
      tab.pointer_down()
      tab.point_at(css("canvas"), 420, 300)
      tab.pointer_up()
    }
    :look_tap => {
      tab.click("Watch one")
      click_at(tab, 400, 280)
    }
  }
}

// The page is hurried, and the middle shrew is being watched.
fn open_close_up() -> BrowserTab {
  tab = open_wood()
  for key in ["w", "f"] { tab.press(key) }
  skip(tab, 1s)
  tab
}

// This waits until the shrew would be out again, if the hawk had gone.
fn is_hawk_still_there(tab: BrowserTab) -> Bool {
  skip(tab, 4s)
  is_watched_shrew_hiding(tab)
}

test "whatever tool is chosen, no way of moving, zooming or choosing a shrew ends a held key" {
  set_time_limit(360s)
  tab = open_close_up()
  tab.press(each("1", "2", "3"))
  tab.key_down("h")
  for move in Move.all {
    wait(200ms)
    make(move, tab)
  }

  expect is_hawk_still_there(tab)
}

test "a key and the pointer each take over from the other, and letting go of the first then does nothing" {
  set_time_limit(360s)
  tab = open_close_up()
  tab.press("2")
  tab.point_at(css("canvas"), 400, 280)
  tab.pointer_down()
  skip(tab, 500ms)
  tab.key_down("h")
  tab.point_at(css("canvas"), 500, 280)
  expect is_hawk_still_there(tab)
  tab.pointer_up()
  expect is_hawk_still_there(tab)

  tab.point_at(css("canvas"), 400, 280)
  tab.pointer_down()
  skip(tab, 500ms)
  tab.key_up("h")
  expect is_hawk_still_there(tab)
  tab.pointer_up()
  expect not is_hawk_still_there(tab)
}

type Ending = tap | other_key | leaving

test "a held hawk leaves when a shake is started, by a tap or by its key, or the window is left" {
  set_time_limit(240s)
  tab = open_close_up()
  tab.key_down("h")
  expect is_hawk_still_there(tab)
  match each(Ending.all) {
    :tap => click_at(tab, 700, 400)
    :other_key => tab.press("s")
    :leaving => {
      tab.hide()
      tab.show()
    }
  }

  expect not is_hawk_still_there(tab)
}

test "a hawk whose key is held and let go while the wood is paused flies once it runs again" {
  set_time_limit(240s)
  tab = open_laptop()
  tab.press("p")
  tab.key_down("h")
  skip(tab, 3s)
  tab.key_up("h")
  skip(tab, 400ms)
  expect tab.is_visible("No runs to count yet.")
  tab.press("p")
  skip(tab, 4900ms)
  expect tab.texts(css(".scare h2")) == ["Last scare: 5 ran clean, 4 tripped"]
}
