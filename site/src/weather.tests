import random
import ./helpers { even_litter, land_all }
import ./litter { Depth }

fn leaves_on_ground(litter: Litter) -> Int { litter.depths.sum(depth => Int(depth)) }

// Blows for a minute, with crowns that hold 1000 leaves.
fn after_a_minute(take litter: Litter, trees: [Tree]) -> Litter {
  var rng = random.new(1)
  for now in 0..1800 {
    blow(edit litter, trees, 1000, now, edit rng)
    litter.settle(edit rng)
  }

  land_all(edit litter)
  litter
}

test "leaves fall here and there, and far more of them under a tall tree" {
  tree = Tree { at: vec2(56, 44), seed: 0 }
  (open, shaded) = (after_a_minute(even_litter(0), []), after_a_minute(even_litter(0), [tree]))
  expect 100 < leaves_on_ground(open) < 180
  expect leaves_on_ground(shaded) > 3 * leaves_on_ground(open)
}

test "the breeze moves the tops of tall heaps, and leaves low ones alone" {
  for depth in 1..=3 {
    blown = after_a_minute(even_litter(u8(depth)), [])
    expect blown.depths.any(heap => heap < depth) == (depth == 3)
    expect blown.depths.all(heap => heap >= min(depth, 2))
  }
}

test "shaken leaves land within the shake's reach" {
  var litter = even_litter(0), rng = random.new(1)
  for _ in 0..20 { shake(edit litter, vec2(56, 44), 17, edit rng) }
  land_all(edit litter)
  expect leaves_on_ground(litter) == 20 * 8
  for cell, depth in litter.depths {
    if depth > 0 { expect (litter.center_of(cell) - vec2(56, 44)).length() < 18 }
  }
}

// Ground that's evenly covered, under trees that can't be shaken bare.
fn under_full_crowns(depth: Depth) -> Litter {
  Litter(112, 88, even_litter(depth).depths, 1_000_000)
}

test "the air clears soon after a shake, even one that was held for a minute" {
  var litter = under_full_crowns(2), rng = random.new(1)
  for tick in 0..75 * 30 {
    if tick < 60 * 30 { shake(edit litter, vec2(56, 44), 17, edit rng) }
    litter.settle(edit rng)
  }

  expect litter.flights.size < 20
}

type Place = Int where -20 <= it <= 130
type Radius = Int where 6 <= it <= 17
type Seconds = Int where 0 <= it <= 20
type Shakes = List<(Place, Place, Radius, Seconds)> where it.size <= 3

// The widest of these shakes lets go of 8 leaves in a tick, and each takes 66 ticks to fall. So at
// each place, up to that many are already on their way when the ground fills, and have to slide
// off.
test "however the trees are shaken, the air holds little more than the leaves that are falling" (
  depth: Depth,
  shakes: Shakes,
) {
  set_time_limit(120s)
  var litter = under_full_crowns(depth), rng = random.new(1)
  for earlier, (x, y, radius, seconds) in shakes {
    for _ in 0..seconds * 30 {
      shake(edit litter, vec2(F32(x), F32(y)), F32(radius), edit rng)
      litter.settle(edit rng)
      expect litter.flights.size <= (2 + earlier) * 8 * 66
    }
  }
}
