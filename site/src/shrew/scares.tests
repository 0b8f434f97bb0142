import ../helpers { Scene, cover_of, drop_leaf, even_litter, loop_of }
import ../routes { Time }
import ../score { Score }

// ## The run

test "a shrew that's scared at any moment runs to cover without a jump" (seed: u8, delay: u8) {
  var scene = Scene(seed, :steady, 0)
  scene.run(Int(delay) * 5)
  trail = scene.scare()
  for k in 1..trail.size { expect (trail[k] - trail[k - 1]).length() < 0.8 }
  expect cover_of(scene.shrew).has(scene.shrew.at())
}

// Every step of the stretches that the shrew knows, and of any that it's opening.
fn Scene.points_on_paths(self) -> List<Vec2> {
  var points = List<Vec2>()
  for stretch, line in @shrew.territory.stretches {
    is_on_it = @shrew.activity is :walking(trip) and trip.leg.stretch == stretch
    if not is_on_it and not @shrew.network.has(stretch) { continue }
    for step in 0..=line.steps { points.push(line.curve.at(F32(step) / F32(line.steps))) }
  }

  points
}

type Delays = List<u8> where it.size <= 12

test "in any litter, a shrew that's scared again and again gets to cover along its own paths" (
  seed: u8,
  temper: Temper,
  depth: litter.Depth,
  delays: Delays,
) {
  var scene = Scene(seed, temper, depth)
  for delay in delays {
    while scene.shrew.activity is :hiding(_) { scene.run(1) }
    scene.run(Int(delay) * 2)
    paths = scene.points_on_paths()
    trail = scene.scare()
    for k in 1..trail.size {
      expect (trail[k] - trail[k - 1]).length() < 0.8
      expect paths.any(point => (point - trail[k]).length() < 0.01)
    }

    expect cover_of(scene.shrew).has(scene.shrew.at())
  }
}

test "an unseen leaf trips a fleeing shrew, and doesn't change its route" {
  var clear = Scene(each(0..5), :fussy, 0)
  clear.stray(40)
  var blocked = copy clear
  clear_trail = clear.scare()
  leaf = clear_trail[clear_trail.size / 2]
  drop_leaf(edit blocked.litter, leaf)
  blocked_trail = blocked.scare()

  :hiding(clean) = clear.shrew.activity else panic("it should be hiding")
  :hiding(tripped) = blocked.shrew.activity else panic("it should be hiding")
  expect tripped.escape.route == clean.escape.route
  expect clean.escape.is_clean() and tripped.escape.stumbles.size == 1
  expect (tripped.escape.stumbles[0].at - leaf).length() < 1.5
  expect blocked_trail.size >= clear_trail.size + 10
}

// Tries every way from a junction to the den or the refuge, by the stretches that the shrew keeps.
fn Scene.fewest_steps(self, from: Junction, visited: [Junction]) -> Int? {
  if from == den or from == refuge { return 0 }
  var totals = List<Int>()
  for stretch, line in @shrew.territory.stretches {
    if not @shrew.network.has(stretch) or (line.from != from and line.to != from) { continue }
    next = if line.from == from { line.to } else { line.from }
    if visited.has(next) { continue }
    if @fewest_steps(next, visited + [from]) is some(rest) { totals.push(line.steps + rest) }
  }

  totals.min()
}

fn Scene.fewest_steps_from_here(self) -> Int? {
  :walking(trip) = @shrew.activity else return @fewest_steps(@shrew.junction, [])
  back = trip.step + try @fewest_steps(trip.leg.from, [])
  if trip.chore.is_new { return back }
  min(back, trip.span.steps - trip.step + try @fewest_steps(trip.leg.to, []))
}

test "on clear ground, a scared shrew is in cover as soon as it could be by any of its paths" {
  var scene = Scene(each(0..6), each(Temper.easygoing, Temper.fussy), 0), back = 0, onward = 0
  for _ in 0..400 {
    scene.run(7)
    if scene.shrew.activity is :resting(_) { continue }
    steps = scene.fewest_steps_from_here() else panic("it knows a way")
    expect scene.steps_to_cover() == steps

    // It runs two steps in a tick, and the trail begins with the place where it was scared.
    var scared = copy scene
    expect scared.scare().size == 1 + max(steps.ceil_div(2), 1)
    if scene.shrew.planned_escape().route.turns_back { back += 1 } else { onward += 1 }
  }

  expect back > 10 and onward > 10
}

test "from anywhere on a clear loop, cover is at most half of the way round" {
  var scene = Scene(each(0..5), :steady, 0)
  circuit = loop_of(scene.shrew).sum(line => line.steps)
  for _ in 0..600 {
    scene.run(1)
    :walking(trip) = scene.shrew.activity else continue
    if scene.shrew.territory.stretches[trip.leg.stretch].kind == :circuit {
      expect scene.steps_to_cover() <= circuit / 2
    }
  }
}

test "a shrew that's scared while opening a path runs back the way it came" {
  var scene = Scene(each(0..4), :fussy, 1)
  while not (scene.shrew.activity is :walking(trip)
      and trip.chore == :opening
      and trip.step > trip.span.steps * 3 / 4) {
    scene.run(1)
  }

  route = scene.shrew.planned_escape().route
  expect route.turns_back and route.exit.junction == scene.shrew.junction
}

// ## What it remembers of a walk

// How long the shrew believes that a stretch takes, in each direction.
fn Scene.remembered(self, stretch: Size) -> List<Time> {
  @shrew.network.legs.filter(leg => leg.stretch == stretch).map(leg => leg.time)
}

// Runs until the shrew sets out, without sweeping, on a stretch that has a way to cover from each
// end. Returns the step at which the two ways are equally long.
fn Scene.start_toward_watershed(edit self) -> Int {
  loop {
    @run(1)
    :walking(trip) = @shrew.activity else continue
    behind = @shrew.network.time_to_cover(trip.leg.from) else continue
    ahead = @shrew.network.time_to_cover(trip.leg.to) else continue
    watershed = (trip.span.steps + ahead - behind) / 2
    if trip.step == 0 and trip.chore == :passing and 14 < watershed < trip.span.steps - 4 {
      return watershed
    }
  }
}

fn Scene.walk_to(edit self, step: Int) {
  while @trip().step < step { @run(1) }
}

test "a stretch is slower for each heap that was crossed, and quick again once it's been swept" {
  var scene = Scene(each(0..5), :steady, 0)
  _ = scene.start_toward_watershed()
  (stretch, span) = (scene.trip().leg.stretch, scene.trip().span)
  heaps = each(1, 2)
  for k in 1..=heaps { drop_leaf(edit scene.litter, span.at(span.steps * k / 3)) }
  expect scene.remembered(stretch) == [span.steps, span.steps]

  // It stays on trial, or the shrew might give it up and never cross it again.
  scene.shrew.ledger[stretch].changed_at = 1_000_000

  // Crossing the same heaps again doesn't make it any slower.
  while scene.finish_walk(stretch) == :passing {
    expect scene.remembered(stretch) == [span.steps + 20 * heaps, span.steps + 20 * heaps]
  }

  expect scene.remembered(stretch) == [span.steps, span.steps]
}

test "a shrew that's scared partway along a stretch counts the heap that it has just crossed" {
  var clear = Scene(each(0..5), :easygoing, 0)
  watershed = clear.start_toward_watershed()
  trip = clear.trip()
  var littered = copy clear
  drop_leaf(edit littered.litter, trip.span.at(6))
  clear.walk_to(watershed - 3)
  littered.walk_to(watershed - 3)
  expect clear.shrew.planned_escape().route.turns_back
  expect not littered.shrew.planned_escape().route.turns_back

  _ = littered.scare()
  expect littered.remembered(trip.leg.stretch) == [trip.span.steps + 20, trip.span.steps + 20]
}

// Sets the shrew out along a stretch, with a heap in the middle that it remembers from last time.
fn Scene.start_toward_known_heap(edit self, chore: Chore) {
  _ = @start_toward_watershed()
  span = @trip().span
  leg = Leg { ..@trip().leg, time: span.steps + 20 }
  drop_leaf(edit @litter, span.at(span.steps / 2))
  @shrew.activity = :eating
  @shrew.learn(leg.reversed(), @now)
  @shrew.begin(leg, chore, @now)
}

test "after a scare, a heap that a shrew knew of counts just once, unless it has been swept away" {
  var scene = Scene(each(0..5), :steady, 0)
  (chore, is_past) = (each(Chore.passing, Chore.tidying), each(false, true))
  scene.start_toward_known_heap(chore)
  (stretch, steps) = (scene.trip().leg.stretch, scene.trip().span.steps)
  scene.walk_to(steps / 2 + (if is_past { 8 } else { -8 }))
  _ = scene.scare()
  time = if is_past and chore == :tidying { steps } else { steps + 20 }
  expect scene.remembered(stretch) == [time, time]
}

test "after a scare, a shrew still holds the sweeping that it did against that stretch" {
  var scene = Scene(each(0..5), :steady, 0)
  scene.start_toward_known_heap(:tidying)
  (stretch, steps) = (scene.trip().leg.stretch, scene.trip().span.steps)
  scene.walk_to(steps / 2 + 8)
  _ = scene.scare()
  expect scene.shrew.ledger[stretch].toil == 5
}

// ## What it trips on

fn Scene.remember_heaps(edit self, stretch: Size, heaps: Int) {
  clear = @shrew.territory.leg(stretch, 2)
  @shrew.learn(Leg { ..clear, time: clear.time + 20 * heaps }.reversed(), @now)
}

// Has it walk some steps from a junction along a stretch, without sweeping unless that's new.
fn Scene.walk_from(edit self, junction: Junction, stretch: Size, steps: Int) {
  @shrew.junction = junction
  match @shrew.network.legs.first_where(leg => leg.stretch == stretch and leg.from == junction) {
    some(leg) => @shrew.begin(leg, :passing, @now)
    none => @shrew.begin(@shrew.territory.leg(stretch, junction), :opening, @now)
  }

  @walk_to(steps)
}

// The stretch on which it tripped, for each stumble of the run that it's hiding after.
fn Scene.stumbles(self) -> List<Size> {
  :hiding(hiding) = @shrew.activity else panic("it should be hiding")
  hiding.escape.stumbles.map(stumble => stumble.stretch)
}

test "a shrew learns of a heap that tripped it once it's under cover, and next time goes another way" {
  var scene = Scene.at_fork()
  scene.strew(0, [20])
  ledger = copy scene.shrew.ledger
  scene.shrew.startle(scene.now)
  while scene.shrew.activity is :fleeing(_) {
    expect scene.remembered(0) == [50, 50]
    scene.run(1)
  }

  expect scene.shrew.junction == den and scene.stumbles() == [0]
  expect scene.remembered(0) == [70, 70] and scene.remembered(1) == [60, 60]
  expect scene.shrew.ledger == ledger

  (scene.shrew.junction, scene.shrew.activity) = (2, :eating)
  _ = scene.scare()
  expect scene.shrew.junction == refuge and scene.stumbles() == []
  expect scene.remembered(0) == [70, 70]
}

test "on a stretch that it ran part of, a shrew counts the heaps that it knew of or tripped on" {
  (tripped, counted) = each((0, 2), (1, 2), (3, 3))
  var scene = Scene.at_fork()
  scene.remember_heaps(2, 2)
  scene.remember_heaps(0, 1)
  scene.remember_heaps(1, 1)
  scene.walk_from(3, 2, 20)
  scene.strew(2, [10, 20, 30][..tripped])
  _ = scene.scare()
  expect scene.stumbles() == List<Size>.filled(tripped, 2)
  expect scene.remembered(2) == [80 + 20 * counted, 80 + 20 * counted]

  // It ran the next stretch from end to end without tripping, and never went along the other.
  expect scene.remembered(0) == [50, 50] and scene.remembered(1) == [80, 80]
}

test "a shrew that's scared as it sets out, and runs on, has run that stretch from end to end" {
  (walked, counted) = each((0, 1), (1, 2))
  var scene = Scene.at_fork()
  scene.remember_heaps(2, 2)
  scene.strew(2, [30])
  scene.walk_from(3, 2, walked)
  _ = scene.scare()
  expect scene.remembered(2) == [80 + 20 * counted, 80 + 20 * counted]
}

test "a heap on a junction counts against the stretch by which the shrew came to it" {
  var scene = Scene.at_fork()
  scene.walk_from(3, 2, 20)
  scene.strew(0, [0, 50])
  _ = scene.scare()
  expect scene.stumbles() == [2, 0]
  expect scene.remembered(2) == [100, 100] and scene.remembered(0) == [70, 70]
}

test "a shrew learns nothing of a path that it was still opening, but does of the rest of its run" {
  var scene = Scene.at_fork(kept: 2)
  scene.walk_from(2, 2, 40)
  scene.strew(2, [10, 20])
  scene.strew(0, [20])
  _ = scene.scare()
  expect scene.stumbles() == [2, 2, 0]
  expect scene.remembered(2) == [] and scene.remembered(0) == [70, 70]
}

test "in any litter, a shrew counts each heap that it has tripped on along a stretch that it keeps" (
  seed: u8,
  temper: Temper,
  depth: litter.Depth,
  delays: Delays,
) {
  var scene = Scene(seed, temper, 0)
  for delay in delays {
    scene.run(Int(delay) * 2)
    scene.stray(1)
    scene.litter = even_litter(depth)
    _ = scene.scare()
    scene.litter = even_litter(0)
    for leg in scene.shrew.network.legs {
      heaps = (leg.time - scene.shrew.territory.stretches[leg.stretch].steps) / 20
      expect heaps >= scene.stumbles().count(stretch => stretch == leg.stretch)
    }
  }
}

// ## Hiding, and fright

// Two copies of a shrew that have just reached cover: one after a clean run, and one that tripped.
fn clean_and_tripped(seed: Int) -> (Scene, Scene) {
  var clean = Scene(seed, :steady, 0)
  clean.stray(40)
  var tripped = copy clean
  trail = clean.scare()
  drop_leaf(edit tripped.litter, trail[trail.size / 2])
  _ = tripped.scare()
  (clean, tripped)
}

fn Scene.wariness(self) -> Int { @shrew.mood(@now).wariness }

test "a shrew hides for five seconds after a clean run, and for ten if it tripped" {
  var (clean, tripped) = clean_and_tripped(each(0..3))
  expect clean.wait_to_come_out() == 150 and tripped.wait_to_come_out() == 300
}

test "a shrew that tripped is warier than one that ran clean, and both calm down in the end" {
  var (clean, tripped) = clean_and_tripped(each(0..3))
  expect clean.wariness() == 45 + 15 and tripped.wariness() == 45 + 40
  clean.run(1800)
  tripped.run(1800)
  expect clean.wariness() == 45 and tripped.wariness() == 45 + 20
  tripped.run(1800)
  expect tripped.wariness() == 45
}

test "frights add up, to a limit" {
  var scene = Scene(1, :steady, 0), peaks = List<Int>()
  for _ in 0..12 {
    scene.stray(1)
    _ = scene.scare()
    peaks.push(scene.wariness())
  }

  expect peaks[0] < peaks[1] < peaks[2] and peaks[11] == 45 + 90 and peaks.max() == 45 + 90
}

test "a shrew that's resting under cover when a shadow comes stays there for a while" {
  var scene = Scene(each(0..3), :steady, 0)
  expect not scene.shrew.startle(scene.now)
  scene.run(74)
  expect scene.shrew.activity is :resting(_)
  scene.run(1)
  expect scene.shrew.activity is :walking(_)
}

test "a shrew stays hidden while the scare lasts, and then comes out" {
  var scene = Scene(1, :steady, 0)
  scene.stray(20)
  _ = scene.scare()
  for _ in 0..20 {
    scene.run(30)
    expect not scene.shrew.startle(scene.now) and scene.shrew.activity is :hiding(_)
  }

  scene.run(76)
  expect scene.shrew.activity is :walking(_)
}

test "a shrew counts a clean run, and one that tripped" {
  (clean, tripped) = clean_and_tripped(each(0..3))
  expect clean.shrew.books.score == Score { clean: 1 }
  expect tripped.shrew.books.score == Score { tripped: 1 }
}
