// This test takes the steps of the example in README.md, so change the two together.
import test_tabs { becomes_true, css }
import ./looking { open_laptop, skip }

with test_tabs

test "the README's example works, whether it's begun at once or after three seconds" {
  set_time_limit(360s)
  tab = open_laptop()
  skip(tab, each(0s, 3s))
  tab.press("w")
  skip(tab, 1s)
  expect tab.texts(css(".watched h2")) == ["Tatu, the easygoing one"]
  expect tab.has_text(css(".watched"), "The blue line is the way that it would run now.")

  tab.key_down("s")
  skip(tab, 3s)
  tab.key_up("s")
  skip(tab, 3s)

  tab.press("h")
  skip(tab, 1s)
  expect ["Running for cover!", "Tripped by a leaf!"].any(words => tab.is_visible(words))

  tab.set_frame_rate(10)
  expect becomes_true(14s, () => tab.has_text(css(".doing"), "Hiding after"))
  expect tab.has_text(css(".doing"), "stumbles")
  expect tab.texts(css(".record")) == ["Runs: 0 clean of 1"]
  expect tab.has_text(css(".scare h2"), "Last scare: ")
}
