// These tests are of the page's GPU coming and going. The rest of its tests are in page_tests/.
import test_tabs { open_tab, wait }
import ./page_tests/looking { is_earth, loops_in_view, mostly, open_wood, show, skip, twin }

with test_tabs

test "without a GPU, the page says what it needs" {
  tab = open_tab("/")
  wait(100ms)
  expect tab.is_visible("This page needs a browser that has WebGPU.")
}

test "the wood carries on after the GPU has been lost" {
  set_time_limit(180s)
  (tab, world) = (open_wood(), twin())
  skip(tab, 100ms)
  tab.lose_gpu(missing_for: 1s)
  skip(tab, 5s)
  show(tab)
  expect mostly(tab, world, loops_in_view(world).map(curve => curve.at(0.5)), is_earth)
}
