import ./helpers { small_world, wait_tenths }
import ./world { World }

// The seconds at which a hawk appeared in an empty sky.
fn World.hawk_arrivals(edit self, seconds: Int) -> List<Int> {
  var arrivals = List<Int>()
  for second in 0..seconds {
    was_empty = @wood.hawks.is_empty()
    wait_tenths(edit self, 10)
    if was_empty and not @wood.hawks.is_empty() { arrivals.push(second) }
    expect @wood.hawks.size <= 1
  }

  arrivals
}

test "left alone, the wood is scared by a wild hawk about once a minute" {
  set_time_limit(120s)
  var world = small_world()
  arrivals = world.hawk_arrivals(210)
  expect arrivals.size == 4 and arrivals[0] < 15 and world.wood.tally.total().runs() > 0
  for k in 1..arrivals.size { expect 55 <= arrivals[k] - arrivals[k - 1] <= 65 }
}

test "a hawk that the viewer sends puts off the wild one" {
  var world = small_world()
  world.obey(:press(:hawk, 400, 300))
  world.obey(:lift)
  arrivals = world.hawk_arrivals(70)
  expect arrivals.size == 2 and arrivals[0] == 0 and arrivals[1] >= 55
}
