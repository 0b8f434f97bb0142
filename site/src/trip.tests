import shading { vec2 }
import ./helpers { drop_leaf, even_litter, land_all, straight_span }

// Returns the finished trip, and how many ticks it took.
fn walk(chore: Chore, edit litter: Litter) -> (Trip, Int) {
  var trip = Trip(Leg { stretch: 0, from: 0, to: 2, time: 40 }, straight_span(), chore)
  var rng = random.new(1), ticks = 0
  while not trip.is_over() {
    trip.advance(edit litter, edit rng)
    litter.settle(edit rng)
    ticks += 1
  }

  land_all(edit litter)
  (trip, ticks)
}

fn leaves_in_rows(litter: Litter, first: Int, last: Int) -> Int {
  (litter.depths[first * litter.width..(last + 1) * litter.width]).sum(depth => Int(depth))
}

test "opening a path bares three rows, and heaps every one of their leaves on the banks" {
  var litter = even_litter(2)
  (trip, _) = walk(:opening, edit litter)
  expect trip.swept == 3 * 11 * 2
  for row in 19..=21 {
    expect litter.depths[litter.cell(10, row)..=litter.cell(20, row)].all(depth => depth == 0)
  }

  expect leaves_in_rows(litter, 19, 21) == 3 * 112 * 2 - 66
  expect leaves_in_rows(litter, 0, 87) == 88 * 112 * 2
}

test "sweeping a leaf takes longer than clambering over it" {
  var litter = even_litter(0)
  expect walk(:tidying, edit litter).1 == 40
  drop_leaf(edit litter, vec2(15, 20))
  (passed, passing_ticks) = walk(:passing, edit litter)
  expect passed.seen == 1 and passing_ticks == 43 and litter.depth_at(vec2(15, 20)) == 1
  (tidied, tidying_ticks) = walk(:tidying, edit litter)
  expect tidied.seen == 0 and tidying_ticks == 45 and litter.depth_at(vec2(15, 20)) == 0
}

test "a shrew loses heart on a buried stretch, and remembers what it left" {
  var litter = even_litter(4)
  (trip, _) = walk(:tidying, edit litter)
  expect trip.swept == patience and trip.seen > 5
}
