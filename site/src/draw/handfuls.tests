import test_tabs { BrowserTab }
import ../helpers { caught_out, first_seen, plain_sight }
import ../page_tests/looking { color_of, glide, open_wood, run_together, show, twin }
import ../world { World }

fn sight_at(ticks: Int) -> Sight { plain_sight(0.1, time: F32(ticks) / 30) }

fn ants_by(shrew: Shrew) -> Int { ants_of(shrew, Pose(shrew), sight_at(0)).size }

test "ants are drawn by a shrew that has a handful, unless it's fleeing or under cover" {
  var out = each(first_seen(one => one.activity is :eating), first_seen(one => one.is_sweeping()))
  var resting = first_seen(one => one.activity is :resting(_))
  expect ants_by(out) == 0
  out.offer_ants()
  resting.offer_ants()
  expect ants_by(out) == 3 and ants_by(resting) == 0
  out.startle(0)
  expect ants_by(out) == 0
}

test "a shrew that eats its handful on its doorstep leans out, with the ants beyond its cover" {
  var shrew = caught_out(first_seen(one => one.activity is :resting(_)), true)
  shrew.offer_ants()
  var pose = Pose(shrew)
  for _ in 0..15 { pose.follow(shrew) }
  ants = ants_of(shrew, pose, sight_at(0))
  expect ants.size == 3 and ants.all(ant => (ant.at - shrew.at()).length() > 5)
}

// How many of the watched shrew's ants can be seen, going by the dark of their abdomens.
fn count_dark(tab: BrowserTab, world: World, ants: [Ant]) -> Int {
  show(tab)
  count = ants.count(ant => color_of(tab, world, ant.at - ant.facing * (0.28 * ant.size)).r < 70)
  tab.set_gpu_drawing(false)
  count
}

// This page test is here, and not in page_tests/, since only this module knows where the ants are.
test "ants that are offered while the wood is paused are seen at once, by the shrew's snout"
    with test_tabs {
  set_time_limit(360s)
  tab = open_wood()
  var world = twin()
  for key in ["p", "w"] { tab.press(key) }
  world.obey(:watch(400, 280))
  glide(tab, edit world)
  number = world.watched else panic("a shrew is being watched")
  while world.wood.shrews[number].activity is not :eating { run_together(tab, edit world, 200ms) }

  world.obey(:offer_ants)
  pose = world.poses[number]
  ants = ants_of(world.wood.shrews[number], pose, sight_at(world.wood.now))
  expect ants.all(ant => (ant.at - (pose.at + pose.facing * 2.4)).length() < 2)
  expect count_dark(tab, world, ants) == 0
  tab.press("a")
  expect count_dark(tab, world, ants) == 3
}
