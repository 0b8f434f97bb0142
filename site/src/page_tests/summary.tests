// These tests read the summary.
import test_tabs { BrowserTab, css, wait }
import ../shrew { Temper }
import ../world { World }
import ./looking { open_laptop, open_phone, open_wood, run_together, send_hawk, skip, twin }

with test_tabs

// ## The census, pausing and hurrying

fn census(tab: BrowserTab) -> Text { tab.texts(css(".census")).join("") }

test "the census counts the shrews, and stands still only while the wood is paused" {
  set_time_limit(180s)
  (tab, shrews) = (open_wood(), twin().wood.shrews)
  tab.press("p")
  skip(tab, 2s)
  (sweeping, eating) =
    (shrews.count(one => one.is_sweeping()), shrews.count(one => one.activity is :eating))
  at_first = "2,057 elephant shrews · {sweeping} sweeping · {eating} eating"
  expect census(tab) == at_first and tab.attribute("Pause", "aria-pressed") == "true"
  tab.click("Pause")
  skip(tab, 1s)
  expect census(tab) != at_first
}

test "hurrying brings the first wild hawk four times as soon" {
  set_time_limit(180s)
  tab = open_wood()
  tab.click("Hurry")
  skip(tab, 2500ms)
  expect tab.count(css(".scare")) == 0
  skip(tab, 2s)
  expect tab.count(css(".scare")) == 1
}

test "hurrying does nothing while the wood is paused, and takes hold once it runs again" {
  set_time_limit(240s)
  tab = open_laptop()
  for key in ["p", "f"] { tab.press(key) }
  for _ in 0..5 {
    skip(tab, 900ms)
    expect census(tab) == "2,057 elephant shrews · 193 sweeping · 736 eating"
  }

  tab.press("p")
  skip(tab, 2400ms)
  expect tab.count(css(".scare")) == 0
  skip(tab, 1900ms)
  expect tab.count(css(".scare")) == 1
}

// ## The last scare

fn tap_middle_of_phone(tab: BrowserTab) {
  tab.finger_down(css("canvas"), 195, 370)
  tab.finger_up()
}

// A phone whose summary has the eight runs of a first hawk, which was sent this long ago.
fn phone_after_a_hawk(time: Duration) -> BrowserTab {
  tab = open_phone()
  tab.tap("Fly the hawk")
  wait(500ms)
  tap_middle_of_phone(tab)
  tab.set_frame_rate(10)
  wait(time)
  tab
}

fn runs_in_all_scares(tab: BrowserTab) -> Int {
  tab.tap("All scares")
  figures = tab.texts(css(".standings .figure"))
  figures.sum(figure => figure.cut_last(' ').1?.to_int() else panic("it ends in a number"))
}

test "a hawk that finds every shrew still hiding leaves the last scare as it was" {
  set_time_limit(240s)
  tab = phone_after_a_hawk(4s)
  expect tab.texts(css(".scare h2")) == ["Last scare: 4 ran clean, 4 tripped"]
  before = tab.texts(css(".scores"))
  tap_middle_of_phone(tab)
  for time in [1s, 9s, 35s] {
    wait(time)
    expect tab.texts(css(".scores")) == before
  }

  expect runs_in_all_scares(tab) == 8
}

// ## All scares

// The cells of "All scares", worked out from the shrews themselves.
fn standings_of(world: World) -> List<Text> {
  [Temper.fussy, :steady, :easygoing].flat_map(temper => {
    shrews = world.wood.shrews.filter(shrew => shrew.temper == temper)
    clean = shrews.sum(shrew => shrew.books.score.clean)
    tripped = shrews.sum(shrew => shrew.books.score.tripped)
    sweeping = F64(shrews.sum(shrew => shrew.books.under(:sweeping))) / F64(world.wood.now)
    bellies = F64(shrews.sum(shrew => Int(shrew.belly))) / 6000
    shares = [sweeping, bellies].map(total => "{(total * 100 / F64(shrews.size)).to_fixed(0)}%")
    ["{temper.name}", "{clean} of {clean + tripped}"] + shares
  })
}

test "the summary switches to all scares, even while paused and before any run, and adds them up" {
  set_time_limit(240s)
  tab = open_wood()
  var world = twin()
  tab.press("p")
  skip(tab, 400ms)
  tab.press_in("All scares", "enter")
  expect tab.attribute("All scares", "aria-pressed") == "true"
  expect tab.texts(css(".standings th")) == ["Temper", "Ran clean", "Sweeping", "Belly"]
  expect tab.texts(css(".standings td")) == standings_of(world)

  for x in [200.0, 600.0] {
    send_hawk(tab, edit world, x, 330)
    run_together(tab, edit world, 12s)
  }

  expect tab.texts(css(".standings td")) == standings_of(world)
  last = world.wood.tally.total()
  expect 0 < last.runs() < world.wood.shrews.sum(shrew => shrew.books.score.runs())
  tab.click("Last scare")
  expect tab.count(css(".standings")) == 0
  expect tab.texts(css(".scare h2"))
    == ["Last scare: {last.clean} ran clean, {last.tripped} tripped"]
}
