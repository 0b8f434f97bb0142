import shading { vec2 }
import ./books { Heading }
import ./helpers { caught_out, drop_leaf, hawk_overhead, passes_under_cover, with_belly }
import ./score { Score }
import ./shrew { full_belly }
import ./standing { Standing }
import ./trip
import ./world { World }

fn Woodland.run(edit self, seconds: Int) {
  for _ in 0..seconds * ticks_per_second { @step() }
}

fn Woodland.count_leaves(self) -> Int {
  @litter.depths.sum(depth => Int(depth)) + @litter.flights.size + @litter.on_trees
}

// How many leaves lie within 14 cells of a place.
fn Woodland.leaves_around(self, at: Vec2) -> Int {
  var count = 0
  for cell, depth in @litter.depths {
    if (@litter.center_of(cell) - at).length() < 14 { count += depth }
  }

  count
}

test "the wood has thousands of shrews" {
  set_time_limit(120s)
  expect Woodland(1).shrews.size > 2000
}

fn outline(territory: Territory) -> List<Vec2> {
  territory.stretches.flat_map(line => List.filled_by(13, k => line.curve.at(F32(k) / 12)))
}

// The distance from the first outline to the second, at its least.
fn gap_between(own: [Vec2], theirs: [Vec2]) -> F32 {
  var least: F32 = 1000
  for point in own {
    for other in theirs { least = min(least, (other - point).length()) }
  }

  least
}

test "in the page's wood, neighbors' paths are more than a path's width apart" {
  set_time_limit(120s)
  lands = Woodland(1).shrews.map(shrew => shrew.territory)
  outlines = lands.map(outline)
  var pairs = 0
  for k, land in lands {
    for earlier in 0..k {
      if (lands[earlier].center - land.center).length() > 80 { continue }
      pairs += 1
      expect gap_between(outlines[k], outlines[earlier]) > 2 * trip.half_width
    }
  }

  expect pairs > 3 * lands.size
}

test "in the page's wood, a line leads to every refuge" {
  set_time_limit(120s)
  lands = Woodland(1).shrews.map(shrew => shrew.territory)
  expect lands.count(land => not land.stretches.any(line => line.to == territory.refuge)) == 0
}

test "in the page's wood, no line runs under a plant without leading to it" {
  set_time_limit(120s)
  expect Woodland(1).shrews.count(shrew => passes_under_cover(shrew.territory)) == 0
}

test "in the page's wood and in others, a line leads to every nest" {
  set_time_limit(120s)
  var stranded = 0
  for shrew in Woodland(each(1, 2, 3)).shrews {
    for junction, spot in shrew.territory.spots {
      has_line = shrew.territory.stretches.any(line => line.from == junction or line.to == junction)
      if spot.food > 0 and not has_line { stranded += 1 }
    }
  }

  expect stranded == 0
}

// Of the shrews of this temper that are in the open, how many in 100 would run clean if scared now.
fn Woodland.percent_clean(self, temper: Temper) -> Int {
  var score = Score {}
  for shrew in @shrews {
    if shrew.temper != temper or not is_out(shrew) { continue }
    var escape = shrew.planned_escape()
    while not escape.is_over() { escape.advance(@litter) }
    if escape.is_run() { score.add(escape.is_clean()) }
  }

  100 * score.clean / score.runs()
}

fn Woodland.fussy_lead(self) -> Int { @percent_clean(:fussy) - @percent_clean(:easygoing) }

test "in the page's wood, left alone, fussy shrews are always 20 points ahead, and end up leaner" {
  set_time_limit(360s)
  var wood = World(Woodland(1), 1280, 800).wood

  // The shares are rounded down, so a lead of 21 is one of at least 20.
  for second in 0..600 {
    if second <= 180 or second % 20 == 0 { expect wood.fussy_lead() >= 21 }
    wood.run(1)
  }

  expect wood.mean_belly(:fussy) < wood.mean_belly(:easygoing)
}

test "in the first minute, several of the shrews in the opening view finish new paths" {
  set_time_limit(120s)
  world = World(Woodland(1), 1280, 800)
  var wood = world.wood
  wood.run(60)
  (middle, half) = (world.camera.center(), world.camera.view().size / 2)
  openers = wood.shrews.count(shrew => {
    off = shrew.territory.center - middle
    off.x.abs() < half.x and off.y.abs() < half.y and shrew.last_decision is some(:opened(_))
  })

  expect openers >= 3
}

test "in the page's wood, left alone, at most 20 shrews starve from minute 20 to minute 30" {
  set_time_limit(360s)
  var wood = Woodland(1)
  wood.run(20 * 60)
  var starving = List.filled_by(wood.shrews.size, k => k)
  for _ in 0..10 * 60 {
    starving.retain(k => wood.shrews[k].belly < full_belly / 10)
    wood.run(1)
  }

  expect starving.size <= 20
}

test "left alone, the page's wood has these leaves on its trees and ants in its bellies" {
  set_time_limit(360s)
  var wood = Woodland(1)
  for (tick, leaves, bellies) in [(5400, 378_328, 10_377_209), (54_000, 363_112, 11_778_448)] {
    while wood.now < tick { wood.step() }
    expect wood.litter.on_trees == leaves and wood.shrews.sum(shrew => Int(shrew.belly)) == bellies
  }
}

// How many of 1,000 steps are clear, along the paths of the shrews of this temper.
fn Woodland.clear_steps(self, temper: Temper) -> Int {
  var steps = 0, clear = 0
  for shrew in @shrews {
    if shrew.temper != temper { continue }
    for leg in shrew.network.legs {
      span = shrew.territory.span(leg)
      for step in 0..=span.steps {
        depth = @litter.depth_at(span.at(step))
        expect depth <= 1
        steps += 1
        if depth == 0 { clear += 1 }
      }
    }
  }

  1000 * clear / steps
}

test "the paths begin clear but for stray leaves, of which a fussy shrew has left the fewest" {
  wood = Woodland(each(1, 2, 3), 10, 10)
  expect 940 < wood.clear_steps(:easygoing) < wood.clear_steps(:steady) < wood.clear_steps(:fussy)
}

test "shaking brings leaves down there, and not across the wood" {
  var shaken = Woodland(1, 4, 2), still = Woodland(1, 4, 2)
  (here, far) = (vec2(60, 50), vec2(160, 70))
  for _ in 0..100 { shaken.shake(here, 13) }
  shaken.run(3)
  still.run(3)
  expect shaken.leaves_around(here) > still.leaves_around(here) + 360
  expect (shaken.leaves_around(far) - still.leaves_around(far)).abs() < 30
}

test "trees that are shaken bare grow their leaves back, and no leaf is lost" {
  var wood = Woodland(1, 3, 2)
  leaves = wood.count_leaves()
  at = each(vec2(80, 50), vec2(-50, 5000))
  for _ in 0..100 { wood.shake(at, 22) }
  expect wood.litter.on_trees == 0
  wood.run(120)
  expect wood.litter.on_trees > wood.full_crowns / 2
  expect wood.count_leaves() == leaves
}

test "the wood's tall trees shed their leaves" {
  var wood = Woodland(1, 14, 1)
  tree = wood.trees[0]
  var falling = 0
  for _ in 0..5400 {
    wood.step()
    fresh = wood.litter.flights.filter(flight => flight.cause == :falling and flight.age == 1)
    falling += fresh.count(flight => (wood.litter.center_of(flight.to) - tree.at).length() < 45)
  }

  expect falling > 800
}

// Passes a hawk over the whole of a small wood, and waits for the scare to end.
fn Woodland.scare(edit self) {
  @release(Hawk(vec2(0, @size.y / 2), vec2(1, 0), 10, @size.x + 300))
  while @is_scare_on() { @step() }
}

test "a hawk scares the shrews under its path, and each run is counted once" {
  var wood = Woodland(1, 6, 5)
  wood.run(5)
  wood.release(Hawk(vec2(0, 45), vec2(1, 0), 1, 350))
  var runs = 0
  while wood.is_scare_on() {
    was_out = wood.shrews.map(shrew => shrew.activity is not :hiding(_))
    wood.step()
    for k, shrew in wood.shrews {
      if was_out[k] and shrew.activity is :hiding(hiding) and hiding.escape.step > 0 { runs += 1 }
      if shrew.territory.center.y > 125 { expect shrew.activity is not :fleeing(_) | :hiding(_) }
    }
  }

  expect runs >= 5 and wood.tally.total().runs() == runs
}

test "a shrew that's scared before its first step isn't in the tally, but one step out is a clean run" {
  steps = each(0, 1)
  var wood = Woodland(1, 1, 1)
  while not (wood.shrews[0].activity is :walking(trip) and trip.step == steps) { wood.step() }
  wood.release(hawk_overhead(wood, 4))
  wood.step()
  expect wood.shrews[0].activity is :hiding(hiding) and hiding.escape.step == steps
  while wood.is_scare_on() { wood.step() }
  books = wood.shrews[0].books
  expect wood.tally.total() == Score { clean: steps } and books.score == Score { clean: steps }
  expect books.under(:scared) > 0
}

fn is_out(shrew: Shrew) -> Bool { shrew.activity is :eating | :walking(_) }

test "each of several hawks scares every shrew under it, whether that's walking or eating" {
  var wood = Woodland(each(1, 2), 8, 9), walkers = 0, eaters = 0
  wood.run(5)
  rows: List<F32> = [50, 200, 350]
  for row in rows { wood.release(Hawk(vec2(0, row), vec2(1, 0), 1, 450)) }
  var scared_rows = List<F32>()
  while wood.is_scare_on() {
    before = wood.shrews.map(shrew => (is_out(shrew), shrew.activity is :eating, shrew.at()))
    wood.step()
    for k, (was_out, was_eating, at) in before {
      if not was_out { continue }
      hawk = wood.hawks.first_where(hawk => (hawk.at - at).length() < 46 and hawk.presence() > 0.5)
      expect (wood.shrews[k].activity is :fleeing(_) | :hiding(_)) == (hawk is not none)
      if hawk is some(over) {
        scared_rows.push(over.at.y)
        if was_eating { eaters += 1 } else { walkers += 1 }
      }
    }
  }

  expect walkers > 0 and eaters > 0 and rows.all(row => scared_rows.has(row))
}

test "the tally has each run under its temper and outcome, and goes on when a hawk joins in" {
  var wood = Woodland(1, 6, 6), runs = List<(Temper, Bool)>()
  for _ in 0..60 { wood.shake(wood.size / 2, 130) }
  wood.run(3)
  wood.release(Hawk(vec2(0, 80), vec2(1, 0), 1.5, 400))
  var has_joined = false
  while wood.is_scare_on() {
    was_hidden = wood.shrews.map(shrew => shrew.activity is :hiding(_))
    wood.step()
    for k, shrew in wood.shrews {
      if not was_hidden[k] and shrew.activity is :hiding(hiding) and hiding.escape.step > 0 {
        runs.push((shrew.temper, hiding.escape.stumbles.is_empty()))
      }
    }

    if runs.size > 5 and not has_joined {
      wood.release(Hawk(vec2(0, 210), vec2(1, 0), 1.5, 400))
      has_joined = true
    }
  }

  for temper in Temper.all {
    score = wood.tally.of(temper)
    expect score.clean == runs.count(run => run == (temper, true)) and score.clean > 0
    expect score.tripped == runs.count(run => run == (temper, false)) and score.tripped > 0
  }
}

test "a scare isn't over until the last shrew is in cover, even if the hawk has gone" {
  var wood = Woodland(1, 4, 4), ticks_with_no_hawk = 0
  wood.run(5)
  wood.release(Hawk(wood.size / 2, vec2(1, 0), 4, -100))
  while wood.is_scare_on() {
    wood.step()
    if wood.hawks.is_empty() { ticks_with_no_hawk += 1 }
  }

  expect ticks_with_no_hawk > 1 and wood.shrews.all(shrew => shrew.activity is not :fleeing(_))
}

test "only the latest hawk is steered" {
  var wood = Woodland(1, 1, 1)
  wood.steer_hawk(vec2(0, 0))
  for _ in 0..2 { wood.release(Hawk(vec2(50, 50), vec2(1, 0), 1, 100)) }
  wood.steer_hawk(vec2(50, 500))
  wood.step()
  expect wood.hawks[0].heading.y == 0 and wood.hawks[1].heading.y > 0
}

test "housekeeping pays off: fussy shrews trip less, and easygoing ones are plumper" {
  set_time_limit(120s)
  var wood = Woodland(each(1, 2), 14, 12)
  wood.run(150)
  (lean, plump) = (wood.mean_belly(:fussy), wood.mean_belly(:easygoing))
  wood.scare()
  (fussy, easygoing) = (wood.tally.of(:fussy), wood.tally.of(:easygoing))
  expect 100 * fussy.clean / fussy.runs() > 100 * easygoing.clean / easygoing.runs() + 15
  expect fussy.clean > fussy.tripped and easygoing.tripped > easygoing.clean
  expect plump > lean
}

fn Woodland.mean_belly(self, temper: Temper) -> Int {
  bellies = @shrews.filter(shrew => shrew.temper == temper).map(shrew => Int(shrew.belly))
  bellies.sum() / bellies.size
}

test "a scare just after a shake trips most of them, and starts a new tally" {
  var wood = Woodland(1, 4, 4)
  wood.run(3)
  wood.scare()
  before = wood.tally.total()
  for _ in 0..90 {
    for _ in 0..5 { wood.shake(wood.size / 2, 130) }
    wood.run(1)
  }

  wood.scare()
  after = wood.tally.total()
  expect before.clean > before.tripped and after.tripped > after.clean
  expect after.runs() <= wood.shrews.size
}

test "after five minutes of shakes and hawks, the books balance, and have every meal and run" {
  set_time_limit(120s)
  var wood = Woodland(each(1, 2), 4, 3), meals = 0, tallied = Score {}, is_new_scare = false
  for tick in 0..9000 {
    if tick % 1000 < 60 { wood.shake(wood.size / 2, 60) }
    if tick % 600 == 100 {
      is_new_scare = is_new_scare or not wood.is_scare_on()
      wood.release(Hawk(vec2(0, F32(tick) / 50), vec2(1, 0), 2, 250))
    }

    before = wood.shrews.map(shrew => (shrew.belly, shrew.books.under(:eating)))
    var was = wood.tally.total()
    booked = wood.booked()
    wood.step()
    if is_new_scare and wood.booked() != booked { (was, is_new_scare) = (Score {}, false) }
    tallied.clean += wood.tally.total().clean - was.clean
    tallied.tripped += wood.tally.total().tripped - was.tripped
    for k, (belly, eating) in before {
      if wood.shrews[k].belly <= belly { continue }
      expect wood.shrews[k].books.under(:eating) == eating + 1
      meals += 1
    }
  }

  books = wood.shrews.map(shrew => shrew.books)
  expect books.all(one => Heading.all.sum(heading => one.under(heading)) == 9000)
  expect meals > 1000 and tallied.clean > 10 and tallied.tripped > 10
  expect books.sum(one => one.score.clean) == tallied.clean
  expect books.sum(one => one.score.tripped) == tallied.tripped
}

type Fate = runs_clean | trips | ducks_back

// Clears the ground, sets each shrew up for its fate, and has these many hawks scare them together.
fn stage_scare(edit wood: Woodland, fates: [Fate], hawks: Int) {
  (width, height) = (wood.litter.width, wood.litter.height)
  wood.litter = Litter(width, height, List.filled(width * height, 0), 100)
  for k, fate in fates {
    wood.shrews[k] = caught_out(wood.shrews[k], fate == :ducks_back)
    if fate == :trips {
      drop_leaf(edit wood.litter, wood.shrews[k].planned_escape().spans[0].at(9))
    }
  }

  for _ in 0..hawks {
    wood.release(hawk_overhead(wood, 6))
    wood.run(1)
  }

  while wood.is_scare_on() { wood.step() }
}

test "the last scare has only its own runs, and all scares have each run once" {
  var wood = Woodland(1, 4, 1)
  for edit shrew in wood.shrews { shrew = Shrew(shrew.territory, :fussy, edit wood.rng) }
  stage_scare(edit wood, [:runs_clean, :runs_clean, :trips, :runs_clean], 1)
  expect wood.tally.of(:fussy) == Score { clean: 3, tripped: 1 }

  before = copy wood.shrews[3].books
  stage_scare(edit wood, [:trips, :runs_clean, :trips, :ducks_back], 2)
  (standing, after) = (Standing(wood.shrews, :fussy), wood.shrews[3].books)
  expect wood.tally.of(:fussy) == Score { clean: 1, tripped: 2 }
  expect standing.score == Score { clean: 4, tripped: 3 }
  expect after.under(:scared) > before.under(:scared) and after.score == before.score
}

// A hawk may pass over every shrew, over a few, or wide of them all.
type Pass = over_all | along_edge | wide
type Seconds = Int where 0 <= it <= 14
type Passes = List<(Pass, Seconds)> where it.size <= 6

// Each temper's runs in all scares, going by the shrews' own books.
fn Woodland.booked(self) -> List<Score> {
  Temper.all.map(temper => {
    scores = @shrews.filter(shrew => shrew.temper == temper).map(shrew => shrew.books.score)
    Score { clean: scores.sum(one => one.clean), tripped: scores.sum(one => one.tripped) }
  })
}

test "whenever hawks come, the tally is of the latest scare in which a run has ended" (
  passes: Passes,
) {
  set_time_limit(120s)
  var wood = Woodland(1, 3, 2), at_start = wood.booked(), due = wood.booked()
  for (pass, seconds) in passes {
    if not wood.is_scare_on() { at_start = wood.booked() }
    wood.release(match pass {
      :over_all => Hawk(wood.size / 2, vec2(1, 0), 4, 100)
      :along_edge => Hawk(vec2(60, 10), vec2(1, 0), 1, 100)
      :wide => Hawk(vec2(0, -200), vec2(1, 0), 1, 10)
    })

    for _ in 0..seconds * ticks_per_second {
      wood.step()
      booked = wood.booked()
      if booked != at_start {
        due = List.filled_by(booked.size, k => Score {
          clean: booked[k].clean - at_start[k].clean,
          tripped: booked[k].tripped - at_start[k].tripped,
        })
      }

      expect Temper.all.map(temper => wood.tally.of(temper)) == due
    }
  }
}

test "a shrew that's eating its handful bolts in the tick in which a hawk alarms it, and keeps the rest" {
  var wood = Woodland(1, 1, 1)
  wood.shrews[0] = with_belly(caught_out(wood.shrews[0], false), full_belly / 2)
  wood.offer_ants(0)
  for _ in 0..100 { wood.step() }
  route = wood.shrews[0].planned_escape().route

  wood.release(hawk_overhead(wood, 4))
  wood.step()
  expect wood.shrews[0].activity is :fleeing(escape) and escape.route == route and escape.step > 0
  var belly = full_belly / 2 + 500
  while not is_out(wood.shrews[0]) {
    belly -= 1
    expect wood.shrews[0].handful == 200 and wood.shrews[0].belly == belly
    wood.step()
  }

  expect wood.shrews[0].books.under(:eating) == 100 and wood.shrews[0].books.score.runs() == 1
}
