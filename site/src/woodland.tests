import shading { vec2 }

fn Woodland.run(edit self, seconds: Int) {
  for _ in 0..seconds * ticks_per_second { @step() }
}

fn Woodland.count_leaves(self) -> Int {
  @litter.depths.sum(depth => Int(depth)) + @litter.flights.size + @litter.on_trees
}

// How many leaves lie within 14 cells of a place.
fn Woodland.leaves_around(self, at: Vec2) -> Int {
  var count = 0
  for cell, depth in @litter.depths {
    if (@litter.center_of(cell) - at).length() < 14 { count += depth }
  }

  count
}

test "the wood has thousands of shrews" {
  set_time_limit(120s)
  expect Woodland(1).shrews.size > 2000
}

test "the paths begin clear" {
  wood = Woodland(each(1, 2, 3), 3, 3)
  for shrew in wood.shrews {
    for leg in shrew.network.legs {
      span = shrew.territory.span(leg)
      for step in 0..=span.steps { expect wood.litter.depth_at(span.at(step)) == 0 }
    }
  }
}

test "shaking brings leaves down there, and not across the wood" {
  var shaken = Woodland(1, 4, 2), still = Woodland(1, 4, 2)
  (here, far) = (vec2(60, 50), vec2(160, 70))
  for _ in 0..100 { shaken.shake(here, 13) }
  shaken.run(3)
  still.run(3)
  expect shaken.leaves_around(here) > still.leaves_around(here) + 360
  expect (shaken.leaves_around(far) - still.leaves_around(far)).abs() < 30
}

test "trees that are shaken bare grow their leaves back, and no leaf is lost" {
  var wood = Woodland(1, 3, 2)
  leaves = wood.count_leaves()
  at = each(vec2(80, 50), vec2(-50, 5000))
  for _ in 0..100 { wood.shake(at, 22) }
  expect wood.litter.on_trees == 0
  wood.run(120)
  expect wood.litter.on_trees > wood.full_crowns / 2
  expect wood.count_leaves() == leaves
}
