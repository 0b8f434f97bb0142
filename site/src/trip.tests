import shading { vec2 }
import ./helpers { drop_leaf, even_litter, land_all, straight_span }

// Returns the finished trip, and how many ticks it took.
fn walk(chore: Chore, edit litter: Litter, steps: Int = 40) -> (Trip, Int) {
  leg = Leg { stretch: 0, from: 0, to: 2, time: steps }
  var trip = Trip(leg, straight_span().between(0, steps), chore)
  var rng = random.new(1), ticks = 0
  while not trip.is_over() {
    trip.advance(edit litter, edit rng)
    litter.settle(edit rng)
    ticks += 1
  }

  land_all(edit litter)
  (trip, ticks)
}

fn leaves_in_rows(litter: Litter, first: Int, last: Int) -> Int {
  (litter.depths[first * litter.width..(last + 1) * litter.width]).sum(depth => Int(depth))
}

test "opening a path bares three rows, and heaps every one of their leaves on the banks" {
  var litter = even_litter(2)
  (trip, _) = walk(:opening, edit litter)
  expect trip.swept == 3 * 11 * 2
  for row in 19..=21 {
    expect litter.depths[litter.cell(10, row)..=litter.cell(20, row)].all(depth => depth == 0)
  }

  expect leaves_in_rows(litter, 19, 21) == 3 * 112 * 2 - 66
  expect leaves_in_rows(litter, 0, 87) == 88 * 112 * 2
}

test "sweeping a leaf takes longer than clambering over it" {
  var litter = even_litter(0)
  expect walk(:tidying, edit litter).1 == 40
  drop_leaf(edit litter, vec2(15, 20))
  (passed, passing_ticks) = walk(:passing, edit litter)
  expect passed.seen == 1 and passing_ticks == 43 and litter.depth_at(vec2(15, 20)) == 1
  (tidied, tidying_ticks) = walk(:tidying, edit litter)
  expect tidied.seen == 0 and tidying_ticks == 45 and litter.depth_at(vec2(15, 20)) == 0
}

test "a shrew loses heart on a buried stretch, and remembers what it left" {
  var litter = even_litter(4)
  (trip, _) = walk(:tidying, edit litter)
  expect trip.swept == patience and trip.seen > 5
}

test "a shrew clears a new path through three layers, but scrambles over the rest of five" {
  var thick = even_litter(3), buried = even_litter(5)
  (cleared, _) = walk(:opening, edit thick)
  expect cleared.chore == :opening and cleared.seen == 0
  (crossed, _) = walk(:opening, edit buried)
  expect crossed.chore == :scrambling and crossed.swept == 45 + 2 * 40 and crossed.seen > 0
}

test "a shrew is seen to sweep for four ticks after each flick, and never while it clambers" {
  chore = each(Chore.passing, Chore.tidying, Chore.opening)
  var litter = even_litter(0), rng = random.new(1), ticks = 0
  for column in [12, 15, 18] { drop_leaf(edit litter, vec2(F32(column), 20)) }
  var trip = Trip(Leg { stretch: 0, from: 0, to: 2, time: 40 }, straight_span(), chore)
  while not trip.is_over() {
    trip.advance(edit litter, edit rng)
    if trip.is_sweeping() { ticks += 1 }
  }

  expect ticks == if chore == :passing { 0 } else { 3 * 4 }
}

test "a swept leaf lands on the nearer bank" {
  (row, first, last) = each((19, 16, 18), (21, 23, 24))
  var litter = even_litter(1)
  _ = walk(:opening, edit litter)
  before = leaves_in_rows(litter, first, last)
  for column in 11..20 { drop_leaf(edit litter, vec2(F32(column), F32(row))) }
  _ = walk(:tidying, edit litter)
  expect leaves_in_rows(litter, first, last) == before + 9
}

test "a leaf goes to the far bank if the nearer is bare, since that may be another path" {
  var litter =
    Litter(112, 88, List.filled_by(112 * 88, cell => if cell / 112 > 21 { 1 } else { 0 }), 9)
  for column in 11..20 { drop_leaf(edit litter, vec2(F32(column), 19)) }
  _ = walk(:tidying, edit litter)
  expect leaves_in_rows(litter, 0, 21) == 0 and leaves_in_rows(litter, 23, 24) == 2 * 112 + 9
}

test "partway along, a shrew knows the way back as it saw it, and the way on from memory" {
  var litter = even_litter(0), rng = random.new(1)
  var trip = Trip(Leg { stretch: 0, from: 0, to: 2, time: 80 }, straight_span(), :passing)
  drop_leaf(edit litter, vec2(12, 20))
  expect (trip.time_behind(), trip.time_ahead()) == (0, 80)
  while trip.step < 30 { trip.advance(edit litter, edit rng) }
  expect (trip.time_behind(), trip.time_ahead(), trip.as_seen().time) == (30 + 20, 10 + 20, 80)
}

test "a shrew that sweeps clears the last cell of a stretch, even if it's only one step into that" {
  var litter = even_litter(0)
  drop_leaf(edit litter, vec2(15, 20))
  (trip, _) = walk(each(Chore.tidying, Chore.opening), edit litter, steps: each(17..=21))
  is_reached = trip.span.at(trip.span.steps).x >= 15
  expect litter.depth_at(vec2(15, 20)) == if is_reached { 0 } else { 1 }
}
