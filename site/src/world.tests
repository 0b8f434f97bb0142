import shading { vec2 }
import extra/gestures { Motion }
import ./books { Heading }
import ./draw/sight { Sight }
import ./input { Tool }
import ./looking { pixel_of }
import ./report { Report }
import ./score { Score }
import ./shrew { Shrew }

// A drag goes on outside the window, so these reach past its edges.
type Pixel = Int where -500 <= it <= 1500

type Gesture =
  | press(Tool, Pixel, Pixel)
  | drag(Pixel, Pixel)
  | lift
  | cancel
  | hold(Tool)
  | let_go
  | watch(Pixel, Pixel)
  | pan(Pixel)
  | zoom_out
  | offer_ants

type Gestures = List<Gesture> where it.size <= 8

fn small_world() -> World { World(Woodland(1, 4, 3), 800, 600) }

fn World.wait(edit self, tenths: Int) {
  for _ in 0..tenths { @advance(0.1) }
}

fn World.falling(self) -> Int {
  @wood.litter.flights.count(flight => flight.cause == :falling)
}

test "a tap shakes a handful of leaves down, but the start of a pinch doesn't" {
  var tapped = small_world(), pinched = small_world(), untouched = small_world()
  tapped.obey(:press(:shake, 400, 300))
  tapped.obey(:lift)
  pinched.obey(:press(:shake, 400, 300))
  pinched.wait(1)
  pinched.obey(:cancel)
  tapped.wait(15)
  pinched.wait(14)
  untouched.wait(15)
  expect 60 <= tapped.falling() - untouched.falling() <= 100
  expect pinched.falling() == untouched.falling()
}

test "the start of a pinch sends no hawk, even when the wood is hurried" {
  var world = small_world()
  world.obey(:press(:hawk, 400, 300))
  for _ in 0..4 { world.advance(1.0 / 60, pace: 4) }
  world.obey(:cancel)
  world.wait(5)
  expect world.wood.hawks.is_empty()
}

test "a tap that's made while the wood is paused isn't lost to the next one" {
  var world = small_world()
  for tool in [Tool.hawk, :shake] {
    world.obey(:press(tool, 400, 300))
    world.obey(:lift)
    world.advance(0.5, pace: 0)
  }

  world.wait(10)
  expect world.wood.hawks.size == 1 and world.falling() >= 60
}

type Pace = paused | ordinary | hurried
type Touch = tap(Tool, Pixel, Pixel) | pinch(Tool, Pixel)
type Frames = Int where 0 <= it <= 5
type Touches = List<(Touch, Frames)> where it.size <= 5

fn World.show_frames(edit self, frames: Int, pace: Pace) {
  for _ in 0..frames {
    @advance(1.0 / 60, pace: match pace {
      :paused => 0
      :ordinary => 1
      :hurried => 4
    })
  }
}

test "at any pace, each tap works its tool once where it was made, and no pinch does" (
  pace: Pace,
  touches: Touches,
) {
  var world = World(Woodland(1, 2, 1), 800, 600), targets = List<Vec2>(), has_shaken = false
  for (touch, frames) in touches {
    match touch {
      :tap(tool, x, y) => {
        if tool == :hawk { targets.push(world.camera.place_at(F64(x), F64(y))) }
        has_shaken = has_shaken or (tool == :shake and 0 <= x <= 800 and 0 <= y <= 600)
        world.obey(:press(tool, F64(x), F64(y)))
        world.show_frames(frames, pace)
        world.obey(:lift)
      }
      :pinch(tool, dx) => {
        world.obey(:press(tool, 400, 300))
        world.show_frames(frames, pace)
        world.obey(:cancel)
        world.obey(:move(Motion { x: 400, y: 300, dx: F64(dx) }))
      }
    }
  }

  world.wait(4)
  expect world.wood.hawks.size == targets.size
  for k, hawk in world.wood.hawks { expect hawk.heading.cross(targets[k] - hawk.at).abs() < 0.5 }
  if has_shaken { expect world.falling() >= 40 }
  if not touches.any(((touch, _)) => touch is :tap(:shake, _, _)) { expect world.falling() < 30 }
}

test "a held hawk stays by the pointer, and leaves once it's let go" {
  var world = small_world()
  world.obey(:press(:hawk, 400, 300))
  world.wait(300)
  expect world.wood.hawks.size == 1
  expect (world.wood.hawks[0].at - world.camera.center()).length() < 45
  world.obey(:lift)
  world.wait(30)
  expect world.wood.hawks.is_empty()
}

// ## Held keys

// How many of the leaves that have just been let go will land within 25 cells of a place.
fn World.falling_on(self, at: Vec2) -> Int {
  litter = @wood.litter
  litter.flights.count(flight => {
    flight.cause == :falling
      and flight.age < 15
      and (litter.center_of(flight.to) - at).length() < 25
  })
}

test "a held shake follows the middle through a drag with the right button, until it's let go" {
  var world = World(Woodland(1, 8, 5), 800, 600)
  old_middle = world.camera.center()
  world.obey(:hold(:shake))
  world.wait(10)
  for input in [Input.cancel, :move(Motion { x: 600, y: 300, dx: 200 }), :lift] {
    world.obey(input)
  }

  world.wait(20)
  middle = world.camera.center()
  expect (old_middle - middle).length() > 31
  expect world.falling_on(middle) > 60
    and world.falling_on(middle) > 2 * world.falling_on(old_middle)
  world.obey(:let_go)
  world.wait(10)
  expect world.falling_on(middle) < 10
}

test "with no key held, a second finger stops the shake that the first began" {
  var world = small_world()
  world.obey(:press(:shake, 400, 300))
  world.wait(10)
  expect world.falling_on(world.camera.center()) > 60
  world.obey(:cancel)
  world.wait(10)
  expect world.falling_on(world.camera.center()) < 10
}

// The first finger may be down for a quarter of a second before the second lands.
type Lag = Int where 0 <= it <= 15
type Look = two_fingers(Tool, Lag, Pixel) | right_button(Pixel) | zoom(Bool) | watch(Pixel, Pixel)
type Looks = List<Look> where it.size <= 5

test "however the view is moved, a held key does just what it would if only the camera had moved" (
  tool: Tool,
  pace: Pace,
  looks: Looks,
) {
  set_time_limit(120s)
  var touched = World(Woodland(1, 2, 1), 800, 600)
  touched.obey(:hold(tool))
  var untouched = copy touched
  for look in looks {
    if look is :two_fingers(chosen, lag, _) {
      touched.obey(:press(chosen, 100, 100))
      touched.obey(:drag(120, 100))
      touched.show_frames(lag, pace)
      untouched.show_frames(lag, pace)
    }

    input: Input = match look {
      :two_fingers(_, _, dx) | :right_button(dx) => :move(Motion { x: 400, y: 300, dx: F64(dx) })
      :zoom(is_in) => :zoom(if is_in { 2 } else { 0.5 })
      :watch(x, y) => :watch(F64(x), F64(y))
    }

    for step in [Input.cancel, input, :lift] { touched.obey(step) }
    untouched.obey(input)
    touched.wait(2)
    untouched.wait(2)
  }

  expect touched.hand.presses.any(press => press.grip is :key and press.tool == tool)
  expect touched.wood.hawks == untouched.wood.hawks and touched.wood.litter == untouched.wood.litter
}

test "a key does just what a press in the middle does" {
  (tool, tenths) = (each(Tool.shake, :hawk), each(0, 2, 30))
  var by_key = small_world(), by_hand = small_world()
  by_key.obey(:hold(tool))
  by_hand.obey(:press(tool, 400, 300))
  by_key.wait(tenths)
  by_hand.wait(tenths)
  by_key.obey(:let_go)
  by_hand.obey(:lift)
  by_key.wait(40)
  by_hand.wait(40)
  expect by_key.fingerprint() == by_hand.fingerprint() and by_key.wood.hawks == by_hand.wood.hawks
}

test "a held hawk goes within five seconds of its key's release, or of a shake by the pointer" {
  var world = small_world()
  world.obey(:hold(:hawk))
  world.wait(200)
  expect world.wood.hawks.size == 1
  world.obey(each(Input.let_go, :press(:shake, 100, 100)))
  world.wait(10)

  // A second finger comes too late to bring the hold back.
  world.obey(:cancel)
  world.wait(40)
  expect world.wood.hawks.is_empty()
}

// ## Choosing a shrew

fn World.watch_at(edit self, at: Vec2) -> Size? {
  (x, y) = pixel_of(self, at)
  @obey(:watch(x, y))
  @watched
}

test "a tap chooses the shrew that it's on, or the one whose loop it's well inside" {
  var world = small_world()
  for _ in 0..10 {
    world.wait(10)
    for k, shrew in copy world.wood.shrews {
      expect world.watch_at(shrew.at()) == k
      near_den = shrew.territory.center.mix(shrew.territory.spots[0].at, 0.6)
      expect world.watch_at(near_den) == k
    }
  }
}

// The shrews that are drawn at a place, in a window that's 1280 pixels wide.
fn World.bodies_at(self, at: Vec2) -> List<Int> {
  (camera, time) = (@camera.view(), (F32(@wood.now) + @ticker.between()) / ticks_per_second)
  sight = Sight {
    camera,
    pixel: camera.size.x / 1280,
    time,
    between: @ticker.between(),
    tremor: @hand.tremor,
  }

  var found = List<Int>()
  for k, pose in @poses {
    if (pose.at - at).length() < 25 and figures.is_painted(@wood.shrews[k], pose, sight, at) {
      found.push(k)
    }
  }

  found
}

// Places on the stretches that a shrew keeps: their ends and middles, and their two edges.
fn places_on_paths(shrew: Shrew) -> List<Vec2> {
  shrew.network.legs.flat_map(leg => {
    span = shrew.territory.span(leg)
    edge = span.at(span.steps / 4) + span.heading(span.steps / 4).perpendicular() * 1.3
    [span.at(0), span.at(span.steps / 2), edge]
  })
}

// Places on a shrew from its tail to its snout, and beside it, at each size that it's drawn.
fn places_around(pose: Pose) -> List<Vec2> {
  List.filled_by(30, k => {
    pose.at + pose.facing * F32(k / 2 - 10) + pose.facing.perpendicular() * F32(k % 2)
  })
}

test "in the page's wood, a tap chooses a shrew that's drawn there, or else the one whose path it's on" {
  set_time_limit(240s)
  var world = World(Woodland(1), 1280, 800)

  // From far away the shrews are drawn larger, and by this time a wild hawk has scared some.
  if each(false, true) {
    world.obey(:zoom(0))
    world.wait(160)
  }

  for k, shrew in copy world.wood.shrews {
    expect world.watch_at(shrew.at()) == k
    on_paths = places_on_paths(shrew)
    for at in on_paths + places_around(world.poses[k]) {
      // Rounding moves a tap a little, which matters on the very edge of a shrew.
      (x, y) = pixel_of(world, at)
      bodies = world.bodies_at(world.camera.place_at(x, y))
      chosen = world.watch_at(at) else panic("a tap always chooses one")
      if not bodies.is_empty() {
        expect bodies.has(chosen)
      } else if on_paths.has(at) {
        expect chosen == k
      }
    }
  }
}

// How far a place is from a shrew, or from the nearest step of a stretch that it keeps.
fn gap_to(shrew: Shrew, at: Vec2) -> F32 {
  spans = shrew.network.legs.map(leg => shrew.territory.span(leg))
  steps = spans.flat_map(span => List.filled_by(span.steps + 1, step => span.at(step)))
  (steps + [shrew.at()]).map(step => (step - at).length()).min() else panic("it's somewhere")
}

test "anywhere else, even under a tree, a tap chooses the nearest shrew or kept stretch" {
  set_time_limit(120s)
  var world = World(Woodland(1, 8, 4), 1280, 800)
  expect not world.wood.trees.is_empty()
  for k in 0..600 {
    at = world.wood.size * vec2(F32(k % 30) / 29, F32(k / 30) / 19)
    if not world.bodies_at(at).is_empty() { continue }
    gaps = world.wood.shrews.map(shrew => gap_to(shrew, at))
    chosen = world.watch_at(at) else panic("a tap always chooses one")
    expect gaps.all(gap => gaps[chosen] < gap + 0.1)
  }
}

test "on a dense screen, where far shrews are drawn smaller, a tap goes by what's drawn" {
  set_time_limit(120s)
  var plain = World(Woodland(1), 1280, 800)
  plain.obey(:zoom(0))
  plain.wait(20)
  var dense = copy plain, under_tails = 0
  dense.resize(1280, 800, 3840)
  for k, shrew in copy plain.wood.shrews {
    for at in places_on_paths(shrew) {
      // On the dense screen, no tail is seven cells long.
      [other] = plain.bodies_at(at) else continue
      if other == k or plain.poses.any(pose => (pose.at - at).length() < 7) { continue }
      expect plain.watch_at(at) == other and dense.watch_at(at) == k
      under_tails += 1
    }
  }

  expect under_tails > 0
}

// ## Time passing

// The seconds at which a hawk appeared in an empty sky.
fn World.hawk_arrivals(edit self, seconds: Int) -> List<Int> {
  var arrivals = List<Int>()
  for second in 0..seconds {
    was_empty = @wood.hawks.is_empty()
    @wait(10)
    if was_empty and not @wood.hawks.is_empty() { arrivals.push(second) }
    expect @wood.hawks.size <= 1
  }

  arrivals
}

test "left alone, the wood is scared by a wild hawk about once a minute" {
  set_time_limit(120s)
  var world = small_world()
  arrivals = world.hawk_arrivals(210)
  expect arrivals.size == 4 and arrivals[0] < 15 and world.wood.tally.total().runs() > 0
  for k in 1..arrivals.size { expect 55 <= arrivals[k] - arrivals[k - 1] <= 65 }
}

test "a hawk that the viewer sends puts off the wild one" {
  var world = small_world()
  world.obey(:press(:hawk, 400, 300))
  world.obey(:lift)
  arrivals = world.hawk_arrivals(70)
  expect arrivals.size == 2 and arrivals[0] == 0 and arrivals[1] >= 55
}

// The page's wood on a phone, as a second hawk is sent over the middle, this long after the first.
fn phone_with_second_hawk(tenths: Int) -> World {
  var world = World(Woodland(1), 390, 740)
  for pause in [5, tenths] {
    world.wait(pause)
    world.obey(:press(:hawk, 195, 370))
    world.obey(:lift)
  }

  world
}

fn World.all_runs(self) -> Int { @wood.shrews.sum(shrew => shrew.books.score.runs()) }

test "the last scare's figures stay until a run ends in the next, and then have only the new runs" {
  set_time_limit(120s)
  var world = phone_with_second_hawk(200)
  while world.all_runs() == 8 {
    expect world.wood.tally.total() == Score { clean: 4, tripped: 4 }
    world.tick()
  }

  while world.wood.is_scare_on() {
    expect world.wood.tally.total().runs() == world.all_runs() - 8
    world.tick()
  }

  expect world.all_runs() > 8 and world.wood.tally.total().runs() == world.all_runs() - 8
}

test "two hawks that are sent two seconds apart make one scare" {
  set_time_limit(120s)
  var world = phone_with_second_hawk(20)
  world.wait(100)
  expect world.wood.tally.total().runs() == 8 and world.all_runs() == 8
}

test "the same time gives the same wood at any frame rate, and a long frame is cut short" {
  var smooth = small_world(), jerky = small_world()
  for _ in 0..64 * 3 { smooth.advance(1.0 / 64) }
  for _ in 0..16 * 3 {
    jerky.advance(1.0 / 16)
    jerky.advance(1.0 / 16, pace: 0)
  }

  expect smooth.wood.now == head_start + 90 and jerky.wood.now == smooth.wood.now
  expect smooth.wood.shrews == jerky.wood.shrews and smooth.wood.litter == jerky.wood.litter
  jerky.advance(600)
  expect jerky.wood.now == head_start + 93
}

test "whatever the viewer does, no leaf is lost and every shrew stays in the wood" (
  gestures: Gestures,
) {
  set_time_limit(120s)
  var world = World(Woodland(1, 2, 1), 800, 600)
  leaves = world.wood.litter.total
  for gesture in gestures {
    world.obey(match gesture {
      :press(tool, x, y) => :press(tool, F64(x), F64(y))
      :drag(x, y) => :drag(F64(x), F64(y))
      :lift => :lift
      :cancel => :cancel
      :hold(tool) => :hold(tool)
      :let_go => :let_go
      :watch(x, y) => :watch(F64(x), F64(y))
      :pan(dx) => :move(Motion { x: 0, y: 0, dx: F64(dx) })
      :zoom_out => :zoom(0)
      :offer_ants => :offer_ants
    })

    world.wait(10)
  }

  (litter, size) = (world.wood.litter, world.wood.size)
  expect litter.depths.sum(depth => Int(depth)) + litter.flights.size + litter.on_trees == leaves
  expect world.poses.all(pose => 0 < pose.at.x < size.x and 0 < pose.at.y < size.y)
}

test "a shrew is drawn facing the way that it's going" {
  var world = small_world(), checked = 0
  for _ in 0..100 {
    world.wait(1)
    for k, shrew in world.wood.shrews {
      if shrew.activity is :walking(trip) and trip.step > 12 {
        expect world.poses[k].facing.dot(trip.span.heading(trip.step)) > 0.7
        checked += 1
      }
    }
  }

  expect checked > 100
}

// Each number counts by its place, so that one change isn't likely to hide another.
fn checksum(numbers: [Int]) -> Int {
  var sum = 0
  for number in numbers { sum = (sum * 31 + number).floor_mod(1_000_000_007) }
  sum
}

// Checksums of the shrews' bellies, books and paths, and of the litter.
fn World.fingerprint(self) -> List<Int> {
  shrews = @wood.shrews
  [
    checksum(shrews.map(shrew => Int(shrew.belly))),
    checksum(shrews.flat_map(shrew => Heading.all.map(heading => shrew.books.under(heading)))),
    checksum(shrews.flat_map(shrew => shrew.network.legs.map(leg => Int(leg.time)))),
    checksum(@wood.litter.depths.map(depth => Int(depth))),
  ]
}

// The figures were taken before there were handfuls. The wild hawks go by the camera, so these also
// change if a close-up does.
test "a wood in which no ants are offered runs as it did before they could be" {
  set_time_limit(120s)
  var world = World(Woodland(1, 6, 5), 1280, 800)
  world.obey(:watch(640, 400))
  world.obey(:press(:shake, 640, 400))
  world.wait(100)
  world.obey(:lift)
  world.wait(1700)
  expect world.fingerprint() == [687053625, 907692668, 920372860, 50465052]
}

// These figures were taken beforehand too. Nothing that only shows the wood may change them.
test "given the same hawks, shakes and ants, every shrew does what it has always done" {
  set_time_limit(120s)
  var world = World(Woodland(1, 6, 5), 1280, 800)
  world.obey(:watch(640, 400))
  for round in 0..12 {
    world.obey(:press(if round % 3 == 2 { :shake } else { :hawk }, F64(round) * 100, 400))
    world.wait(round * 3)
    world.obey(:lift)
    if round % 4 == 0 { world.obey(:offer_ants) }
    world.wait(20 + round % 5 * 40)
  }

  expect world.fingerprint() == [476167745, 760943876, 552854972, 303962566]
}

test "an offer does nothing if no shrew is being watched, even if one was" {
  var offered = small_world()
  if each(false, true) {
    offered.obey(:watch(400, 300))
    offered.obey(:stop_watching)
  }

  var untouched = copy offered
  offered.obey(:offer_ants)
  offered.wait(600)
  untouched.wait(600)
  expect offered.wood.shrews == untouched.wood.shrews
    and offered.wood.litter == untouched.wood.litter
}

test "only the watched shrew gets the ants, and it eats them whether or not it's still watched" {
  var watching = small_world()
  number = watching.wood.shrews.find_where(shrew => shrew.activity is :walking(_))
    else panic("some are out")
  expect watching.watch_at(watching.wood.shrews[number].at()) == number
  watching.obey(:offer_ants)
  watching.advance(0.1, pace: 0)
  expect watching.wood.shrews.sum(shrew => Int(shrew.handful)) == 300

  var away = copy watching
  away.obey(:stop_watching)
  watching.wait(10)
  away.wait(10)
  expect away.wood.shrews[number].handful == 270 and away.wood.shrews == watching.wood.shrews
}

test "in the page's wood, an offer to the middle shrew gives none of the other 2,056 any ants" {
  set_time_limit(120s)
  var world = World(Woodland(1), 1280, 800)
  world.obey(:watch(640, 400))
  world.obey(:offer_ants)
  portrait = Report(world).watched else panic("a shrew is being watched")
  expect (portrait.name, portrait.ants_left) == ("Tatu", 300)
  expect world.wood.shrews.count(shrew => shrew.handful == 0) == 2056
}

test "the census counts a shrew that has stopped sweeping for its handful as eating" {
  var fed = World(Woodland(1, 1, 1), 800, 600)
  while not fed.wood.shrews[0].is_sweeping() { fed.wood.step() }
  fed.wood.offer_ants(0)
  expect (Report(fed).sweeping, Report(fed).eating) == (1, 0)
  fed.wood.step()
  expect (Report(fed).sweeping, Report(fed).eating) == (0, 1)
}
