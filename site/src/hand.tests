import extra/gestures { Motion }
import ./helpers { Pixel, fingerprint, small_world, wait_tenths }
import ./input { Input }
import ./world { World }

// ## The pointer

fn World.falling(self) -> Int {
  @wood.litter.flights.count(flight => flight.cause == :falling)
}

test "a tap shakes a handful of leaves down, but the start of a pinch doesn't" {
  var tapped = small_world(), pinched = small_world(), untouched = small_world()
  tapped.obey(:press(:shake, 400, 300))
  tapped.obey(:lift)
  pinched.obey(:press(:shake, 400, 300))
  wait_tenths(edit pinched, 1)
  pinched.obey(:cancel)
  wait_tenths(edit tapped, 15)
  wait_tenths(edit pinched, 14)
  wait_tenths(edit untouched, 15)
  expect 60 <= tapped.falling() - untouched.falling() <= 100
  expect pinched.falling() == untouched.falling()
}

test "the start of a pinch sends no hawk, even when the wood is hurried" {
  var world = small_world()
  world.obey(:press(:hawk, 400, 300))
  for _ in 0..4 { world.advance(1.0 / 60, pace: 4) }
  world.obey(:cancel)
  wait_tenths(edit world, 5)
  expect world.wood.hawks.is_empty()
}

test "a tap that's made while the wood is paused isn't lost to the next one" {
  var world = small_world()
  for tool in [Tool.hawk, :shake] {
    world.obey(:press(tool, 400, 300))
    world.obey(:lift)
    world.advance(0.5, pace: 0)
  }

  wait_tenths(edit world, 10)
  expect world.wood.hawks.size == 1 and world.falling() >= 60
}

type Pace = paused | ordinary | hurried
type Touch = tap(Tool, Pixel, Pixel) | pinch(Tool, Pixel)
type Frames = Int where 0 <= it <= 5
type Touches = List<(Touch, Frames)> where it.size <= 5

fn World.show_frames(edit self, frames: Int, pace: Pace) {
  for _ in 0..frames {
    @advance(1.0 / 60, pace: match pace {
      :paused => 0
      :ordinary => 1
      :hurried => 4
    })
  }
}

test "at any pace, each tap works its tool once where it was made, and no pinch does" (
  pace: Pace,
  touches: Touches,
) {
  var world = World(Woodland(1, 2, 1), 800, 600), targets = List<Vec2>(), has_shaken = false
  for (touch, frames) in touches {
    match touch {
      :tap(tool, x, y) => {
        if tool == :hawk { targets.push(world.camera.place_at(F64(x), F64(y))) }
        has_shaken = has_shaken or (tool == :shake and 0 <= x <= 800 and 0 <= y <= 600)
        world.obey(:press(tool, F64(x), F64(y)))
        world.show_frames(frames, pace)
        world.obey(:lift)
      }
      :pinch(tool, dx) => {
        world.obey(:press(tool, 400, 300))
        world.show_frames(frames, pace)
        world.obey(:cancel)
        world.obey(:move(Motion { x: 400, y: 300, dx: F64(dx) }))
      }
    }
  }

  wait_tenths(edit world, 4)
  expect world.wood.hawks.size == targets.size
  for k, hawk in world.wood.hawks { expect hawk.heading.cross(targets[k] - hawk.at).abs() < 0.5 }
  if has_shaken { expect world.falling() >= 40 }
  if not touches.any(((touch, _)) => touch is :tap(:shake, _, _)) { expect world.falling() < 30 }
}

test "a held hawk stays by the pointer, and leaves once it's let go" {
  var world = small_world()
  world.obey(:press(:hawk, 400, 300))
  wait_tenths(edit world, 300)
  expect world.wood.hawks.size == 1
  expect (world.wood.hawks[0].at - world.camera.center()).length() < 45
  world.obey(:lift)
  wait_tenths(edit world, 30)
  expect world.wood.hawks.is_empty()
}

// ## Held keys

// How many of the leaves that have just been let go will land within 25 cells of a place.
fn World.falling_on(self, at: Vec2) -> Int {
  litter = @wood.litter
  litter.flights.count(flight => {
    flight.cause == :falling
      and flight.age < 15
      and (litter.center_of(flight.to) - at).length() < 25
  })
}

test "a held shake follows the middle through a drag with the right button, until it's let go" {
  var world = World(Woodland(1, 8, 5), 800, 600)
  old_middle = world.camera.center()
  world.obey(:hold(:shake))
  wait_tenths(edit world, 10)
  for input in [Input.cancel, :move(Motion { x: 600, y: 300, dx: 200 }), :lift] {
    world.obey(input)
  }

  wait_tenths(edit world, 20)
  middle = world.camera.center()
  expect (old_middle - middle).length() > 31
  expect world.falling_on(middle) > 60
    and world.falling_on(middle) > 2 * world.falling_on(old_middle)
  world.obey(:let_go)
  wait_tenths(edit world, 10)
  expect world.falling_on(middle) < 10
}

test "with no key held, a second finger stops the shake that the first began" {
  var world = small_world()
  world.obey(:press(:shake, 400, 300))
  wait_tenths(edit world, 10)
  expect world.falling_on(world.camera.center()) > 60
  world.obey(:cancel)
  wait_tenths(edit world, 10)
  expect world.falling_on(world.camera.center()) < 10
}

// The first finger may be down for a quarter of a second before the second lands.
type Lag = Int where 0 <= it <= 15
type Look = two_fingers(Tool, Lag, Pixel) | right_button(Pixel) | zoom(Bool) | watch(Pixel, Pixel)
type Looks = List<Look> where it.size <= 5

test "however the view is moved, a held key does just what it would if only the camera had moved" (
  tool: Tool,
  pace: Pace,
  looks: Looks,
) {
  set_time_limit(120s)
  var touched = World(Woodland(1, 2, 1), 800, 600)
  touched.obey(:hold(tool))
  var untouched = copy touched
  for look in looks {
    if look is :two_fingers(chosen, lag, _) {
      touched.obey(:press(chosen, 100, 100))
      touched.obey(:drag(120, 100))
      touched.show_frames(lag, pace)
      untouched.show_frames(lag, pace)
    }

    input: Input = match look {
      :two_fingers(_, _, dx) | :right_button(dx) => :move(Motion { x: 400, y: 300, dx: F64(dx) })
      :zoom(is_in) => :zoom(if is_in { 2 } else { 0.5 })
      :watch(x, y) => :watch(F64(x), F64(y))
    }

    for step in [Input.cancel, input, :lift] { touched.obey(step) }
    untouched.obey(input)
    wait_tenths(edit touched, 2)
    wait_tenths(edit untouched, 2)
  }

  expect touched.hand.presses.any(press => press.grip is :key and press.tool == tool)
  expect touched.wood.hawks == untouched.wood.hawks and touched.wood.litter == untouched.wood.litter
}

test "a key does just what a press in the middle does" {
  (tool, tenths) = (each(Tool.shake, :hawk), each(0, 2, 30))
  var by_key = small_world(), by_hand = small_world()
  by_key.obey(:hold(tool))
  by_hand.obey(:press(tool, 400, 300))
  wait_tenths(edit by_key, tenths)
  wait_tenths(edit by_hand, tenths)
  by_key.obey(:let_go)
  by_hand.obey(:lift)
  wait_tenths(edit by_key, 40)
  wait_tenths(edit by_hand, 40)
  expect fingerprint(by_key) == fingerprint(by_hand) and by_key.wood.hawks == by_hand.wood.hawks
}

test "a held hawk goes within five seconds of its key's release, or of a shake by the pointer" {
  var world = small_world()
  world.obey(:hold(:hawk))
  wait_tenths(edit world, 200)
  expect world.wood.hawks.size == 1
  world.obey(each(Input.let_go, :press(:shake, 100, 100)))
  wait_tenths(edit world, 10)

  // A second finger comes too late to bring the hold back.
  world.obey(:cancel)
  wait_tenths(edit world, 40)
  expect world.wood.hawks.is_empty()
}
