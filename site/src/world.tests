import extra/gestures { Motion }

// A drag goes on outside the window, so these reach past its edges.
type Pixel = Int where -500 <= it <= 1500

type Gesture =
  | press(Tool, Pixel, Pixel)
  | drag(Pixel, Pixel)
  | lift
  | watch(Pixel, Pixel)
  | pan(Pixel)
  | zoom_out

type Gestures = List<Gesture> where it.size <= 8

fn small_world() -> World { World(Woodland(1, 4, 3), 800, 600) }

fn World.wait(edit self, tenths: Int) {
  for _ in 0..tenths { @advance(0.1) }
}

fn World.falling(self) -> Int {
  @wood.litter.flights.count(flight => flight.cause == :falling)
}

test "a tap shakes a handful of leaves down, but the start of a pinch doesn't" {
  var tapped = small_world(), pinched = small_world(), untouched = small_world()
  tapped.obey(:press(:shake, 400, 300))
  tapped.obey(:lift)
  pinched.obey(:press(:shake, 400, 300))
  pinched.wait(1)
  pinched.obey(:cancel)
  tapped.wait(15)
  pinched.wait(14)
  untouched.wait(15)
  expect 60 <= tapped.falling() - untouched.falling() <= 100
  expect pinched.falling() == untouched.falling()
}

test "a held hawk stays by the pointer, and leaves once it's let go" {
  var world = small_world()
  world.obey(:press(:hawk, 400, 300))
  world.wait(300)
  expect world.wood.hawks.size == 1
  expect (world.wood.hawks[0].at - world.camera.center()).length() < 45
  world.obey(:lift)
  world.wait(30)
  expect world.wood.hawks.is_empty()
}

test "whatever the viewer does, no leaf is lost and every shrew stays in the wood" (
  gestures: Gestures,
) {
  set_time_limit(120s)
  var world = World(Woodland(1, 2, 1), 800, 600)
  leaves = world.wood.litter.total
  for gesture in gestures {
    world.obey(match gesture {
      :press(tool, x, y) => :press(tool, F64(x), F64(y))
      :drag(x, y) => :drag(F64(x), F64(y))
      :lift => :lift
      :watch(x, y) => :watch(F64(x), F64(y))
      :pan(dx) => :move(Motion { x: 0, y: 0, dx: F64(dx) })
      :zoom_out => :zoom(0)
    })

    world.wait(10)
  }

  (litter, size) = (world.wood.litter, world.wood.size)
  expect litter.depths.sum(depth => Int(depth)) + litter.flights.size + litter.on_trees == leaves
  expect world.poses.all(pose => 0 < pose.at.x < size.x and 0 < pose.at.y < size.y)
}

test "a shrew is drawn facing the way that it's going" {
  var world = small_world(), checked = 0
  for _ in 0..100 {
    world.wait(1)
    for k, shrew in world.wood.shrews {
      if shrew.activity is :walking(trip) and trip.step > 12 {
        expect world.poses[k].facing.dot(trip.span.heading(trip.step)) > 0.7
        checked += 1
      }
    }
  }

  expect checked > 100
}
