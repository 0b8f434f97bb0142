import extra/gestures { Motion }
import ./helpers { Pixel, fingerprint, small_world, wait_tenths, watch_at }
import ./input { Tool }
import ./report { Report }
import ./score { Score }

// ## Time passing

test "the same time gives the same wood at any frame rate, and a long frame is cut short" {
  var smooth = small_world(), jerky = small_world()
  for _ in 0..64 * 3 { smooth.advance(1.0 / 64) }
  for _ in 0..16 * 3 {
    jerky.advance(1.0 / 16)
    jerky.advance(1.0 / 16, pace: 0)
  }

  expect smooth.wood.now == head_start + 90 and jerky.wood.now == smooth.wood.now
  expect smooth.wood.shrews == jerky.wood.shrews and smooth.wood.litter == jerky.wood.litter
  jerky.advance(600)
  expect jerky.wood.now == head_start + 93
}

test "a shrew is drawn facing the way that it's going" {
  var world = small_world(), checked = 0
  for _ in 0..100 {
    wait_tenths(edit world, 1)
    for k, shrew in world.wood.shrews {
      if shrew.activity is :walking(trip) and trip.step > 12 {
        expect world.poses[k].facing.dot(trip.span.heading(trip.step)) > 0.7
        checked += 1
      }
    }
  }

  expect checked > 100
}

// ## The last scare

// The page's wood on a phone, as a second hawk is sent over the middle, this long after the first.
fn phone_with_second_hawk(tenths: Int) -> World {
  var world = World(Woodland(1), 390, 740)
  for pause in [5, tenths] {
    wait_tenths(edit world, pause)
    world.obey(:press(:hawk, 195, 370))
    world.obey(:lift)
  }

  world
}

fn World.all_runs(self) -> Int { @wood.shrews.sum(shrew => shrew.books.score.runs()) }

test "the last scare's figures stay until a run ends in the next, and then have only the new runs" {
  set_time_limit(120s)
  var world = phone_with_second_hawk(200)
  while world.all_runs() == 8 {
    expect world.wood.tally.total() == Score { clean: 4, tripped: 4 }
    world.tick()
  }

  while world.wood.is_scare_on() {
    expect world.wood.tally.total().runs() == world.all_runs() - 8
    world.tick()
  }

  expect world.all_runs() > 8 and world.wood.tally.total().runs() == world.all_runs() - 8
}

test "two hawks that are sent two seconds apart make one scare" {
  set_time_limit(120s)
  var world = phone_with_second_hawk(20)
  wait_tenths(edit world, 100)
  expect world.wood.tally.total().runs() == 8 and world.all_runs() == 8
}

// ## Offering ants

test "an offer does nothing if no shrew is being watched, even if one was" {
  var offered = small_world()
  if each(false, true) {
    offered.obey(:watch(400, 300))
    offered.obey(:stop_watching)
  }

  var untouched = copy offered
  offered.obey(:offer_ants)
  wait_tenths(edit offered, 600)
  wait_tenths(edit untouched, 600)
  expect offered.wood.shrews == untouched.wood.shrews
    and offered.wood.litter == untouched.wood.litter
}

test "only the watched shrew gets the ants, and it eats them whether or not it's still watched" {
  var watching = small_world()
  number = watching.wood.shrews.find_where(shrew => shrew.activity is :walking(_))
    else panic("some are out")
  expect watch_at(edit watching, watching.wood.shrews[number].at()) == number
  watching.obey(:offer_ants)
  watching.advance(0.1, pace: 0)
  expect watching.wood.shrews.sum(shrew => Int(shrew.handful)) == 300

  var away = copy watching
  away.obey(:stop_watching)
  wait_tenths(edit watching, 10)
  wait_tenths(edit away, 10)
  expect away.wood.shrews[number].handful == 270 and away.wood.shrews == watching.wood.shrews
}

test "in the page's wood, an offer to the middle shrew gives none of the other 2,056 any ants" {
  set_time_limit(120s)
  var world = World(Woodland(1), 1280, 800)
  world.obey(:watch(640, 400))
  world.obey(:offer_ants)
  portrait = Report(world).watched else panic("a shrew is being watched")
  expect (portrait.name, portrait.ants_left) == ("Tatu", 300)
  expect world.wood.shrews.count(shrew => shrew.handful == 0) == 2056
}

test "the census counts a shrew that has stopped sweeping for its handful as eating" {
  var fed = World(Woodland(1, 1, 1), 800, 600)
  while not fed.wood.shrews[0].is_sweeping() { fed.wood.step() }
  fed.wood.offer_ants(0)
  expect (Report(fed).sweeping, Report(fed).eating) == (1, 0)
  fed.wood.step()
  expect (Report(fed).sweeping, Report(fed).eating) == (0, 1)
}

// ## Whole visits

type Gesture =
  | press(Tool, Pixel, Pixel)
  | drag(Pixel, Pixel)
  | lift
  | cancel
  | hold(Tool)
  | let_go
  | watch(Pixel, Pixel)
  | pan(Pixel)
  | zoom_out
  | offer_ants

type Gestures = List<Gesture> where it.size <= 8

test "whatever the viewer does, no leaf is lost and every shrew stays in the wood" (
  gestures: Gestures,
) {
  set_time_limit(120s)
  var world = World(Woodland(1, 2, 1), 800, 600)
  leaves = world.wood.litter.total
  for gesture in gestures {
    world.obey(match gesture {
      :press(tool, x, y) => :press(tool, F64(x), F64(y))
      :drag(x, y) => :drag(F64(x), F64(y))
      :lift => :lift
      :cancel => :cancel
      :hold(tool) => :hold(tool)
      :let_go => :let_go
      :watch(x, y) => :watch(F64(x), F64(y))
      :pan(dx) => :move(Motion { x: 0, y: 0, dx: F64(dx) })
      :zoom_out => :zoom(0)
      :offer_ants => :offer_ants
    })

    wait_tenths(edit world, 10)
  }

  (litter, size) = (world.wood.litter, world.wood.size)
  expect litter.depths.sum(depth => Int(depth)) + litter.flights.size + litter.on_trees == leaves
  expect world.poses.all(pose => 0 < pose.at.x < size.x and 0 < pose.at.y < size.y)
}

// The figures in these two tests were recorded from the program, to catch any change in what the
// shrews do. The wild hawks go by the camera, so they also change if a close-up does.
test "three minutes of a small wood, with one shake and no ants, end in the recorded figures" {
  set_time_limit(120s)
  var world = World(Woodland(1, 6, 5), 1280, 800)
  world.obey(:watch(640, 400))
  world.obey(:press(:shake, 640, 400))
  wait_tenths(edit world, 100)
  world.obey(:lift)
  wait_tenths(edit world, 1700)
  expect fingerprint(world) == [687053625, 907692668, 920372860, 50465052]
}

test "a small wood under hawks, shakes and offers of ants ends in the recorded figures" {
  set_time_limit(120s)
  var world = World(Woodland(1, 6, 5), 1280, 800)
  world.obey(:watch(640, 400))
  for round in 0..12 {
    world.obey(:press(if round % 3 == 2 { :shake } else { :hawk }, F64(round) * 100, 400))
    wait_tenths(edit world, round * 3)
    world.obey(:lift)
    if round % 4 == 0 { world.obey(:offer_ants) }
    wait_tenths(edit world, 20 + round % 5 * 40)
  }

  expect fingerprint(world) == [476167745, 760943876, 552854972, 303962566]
}
