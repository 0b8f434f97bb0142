type Spot = Int where 0 <= it < 4
type Change = toss(Spot, Spot) | shed(Spot) | rot(Spot) | wait(u8)

fn four_heaps(depths: [Depth], on_trees: Size = 0) -> Litter { Litter(2, 2, depths, on_trees) }

fn wait(edit litter: Litter, ticks: Int) {
  var rng = random.new(1)
  for _ in 0..ticks { litter.settle(edit rng) }
}

test "a swept leaf is in the air for a moment, and then lands where it was sent" {
  var litter = four_heaps([2, 0, 0, 0])
  expect litter.toss(0, 3, :swept)
  wait(edit litter, Cause.swept.ticks - 1)
  expect litter.depths == [1, 0, 0, 0]
  wait(edit litter, 1)
  expect litter.depths == [1, 0, 0, 1] and litter.flights.is_empty()
}

test "a leaf slides off a full heap, and comes to rest nearby" {
  var litter = four_heaps([6, 0, 0, 0], on_trees: 1)
  litter.shed(0, 0)
  wait(edit litter, 1000)
  expect litter.depths[0] == 6 and litter.depths[1..].sum() == 1
}

test "bare trees drop nothing until a deep heap has rotted" {
  var litter = four_heaps([3, 2, 0, 0])
  litter.rot(1)
  litter.shed(3, 3)
  expect litter.flights.is_empty()
  litter.rot(0)
  litter.shed(3, 3)
  expect litter.flights.size == 1 and litter.depths == [2, 2, 0, 0]
}

test "a place past the edge is in the nearest cell" {
  litter = four_heaps([0, 0, 0, 0])
  expect [litter.cell(-5, -5), litter.cell(9, 0), litter.cell(0, 9)] == [0, 1, 2]
}

test "whatever happens, there are as many leaves as there were" (changes: List<Change>) {
  var litter = four_heaps([6, 3, 0, 1], on_trees: 5)
  for change in changes {
    match change {
      :toss(from, to) => _ = litter.toss(from, to, :swept)
      :shed(cell) => litter.shed(cell, cell)
      :rot(cell) => litter.rot(cell)
      :wait(ticks) => wait(edit litter, ticks)
    }
  }

  expect litter.depths.sum() + litter.flights.size + litter.on_trees == 15
}
