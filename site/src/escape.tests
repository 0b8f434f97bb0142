import shading { vec2 }
import ./helpers { drop_leaf, even_litter, straight_span }
import ./network { Exit }

// A run along row 20 from column 10 to column 20, in two spans that meet at column 15.
fn straight_run() -> Escape {
  route = Route { turns_back: true, exit: Exit { junction: 0, time: 40 }, legs: [] }
  Escape { route, spans: [straight_span().between(0, 20), straight_span().between(20, 40)] }
}

// Returns the columns in which it stumbled, and how many ticks it took.
fn run_over(leaves: [(F32, F32)]) -> (List<Int>, Int) {
  var litter = even_litter(0), escape = straight_run(), ticks = 0
  for (x, y) in leaves { drop_leaf(edit litter, vec2(x, y)) }
  while not escape.is_over() {
    escape.advance(litter)
    ticks += 1
  }

  expect escape.is_clean() == escape.stumbles.is_empty()
  (escape.stumbles.map(stumble => stumble.at.x.to_int_clamped()), ticks)
}

test "a clear run takes two steps in each tick" { expect run_over([]) == ([], 20) }

test "every heap on the way trips a shrew, and each holds it up" {
  (columns, ticks) = run_over([(12, 20), (13, 20), (15, 20), (18, 20)])
  expect columns == [12, 13, 15, 18]

  // A stumble costs ten ticks, and at most one step of the tick in which it happens.
  expect 20 + 4 * 10 <= ticks <= 20 + 4 * 10 + 2
}

test "a heap trips a shrew once, however deep it is" {
  expect run_over([(14, 20), (14, 20), (14, 20)]).0 == [14]
}

test "a leaf beside the path, past its end or already underfoot trips nobody" {
  expect run_over([(14, 19), (14, 21), (21, 20), (10, 20)]) == ([], 20)
}

test "a leaf that lands during the run trips the shrew if it's ahead, and not if it's behind" {
  var litter = even_litter(0), escape = straight_run()
  for _ in 0..10 { escape.advance(litter) }
  drop_leaf(edit litter, vec2(12, 20))
  drop_leaf(edit litter, vec2(18, 20))
  while not escape.is_over() { escape.advance(litter) }
  expect escape.stumbles.map(stumble => stumble.at.x.to_int_clamped()) == [18]
}
