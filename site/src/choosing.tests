import shading { vec2 }
import ./helpers { pixel_of, small_world, wait_tenths, watch_at }
import ./woodland { Woodland, ticks_per_second }
import ./world { World }

test "a tap chooses the shrew that it's on, or the one whose loop it's well inside" {
  var world = small_world()
  for _ in 0..10 {
    wait_tenths(edit world, 10)
    for k, shrew in copy world.wood.shrews {
      expect watch_at(edit world, shrew.at()) == k
      near_den = shrew.territory.center.mix(shrew.territory.spots[0].at, 0.6)
      expect watch_at(edit world, near_den) == k
    }
  }
}

// The shrews that are drawn at a place, in a window that's 1280 pixels wide.
fn World.bodies_at(self, at: Vec2) -> List<Int> {
  (camera, time) = (@camera.view(), (F32(@wood.now) + @ticker.between()) / ticks_per_second)
  sight = Sight {
    camera,
    pixel: camera.size.x / 1280,
    time,
    between: @ticker.between(),
    tremor: @hand.tremor,
  }

  var found = List<Int>()
  for k, pose in @poses {
    if (pose.at - at).length() < 25 and figures.is_painted(@wood.shrews[k], pose, sight, at) {
      found.push(k)
    }
  }

  found
}

// Places on the stretches that a shrew keeps: their ends and middles, and their two edges.
fn places_on_paths(shrew: Shrew) -> List<Vec2> {
  shrew.network.legs.flat_map(leg => {
    span = shrew.territory.span(leg)
    edge = span.at(span.steps / 4) + span.heading(span.steps / 4).perpendicular() * 1.3
    [span.at(0), span.at(span.steps / 2), edge]
  })
}

// Places on a shrew from its tail to its snout, and beside it, at each size that it's drawn.
fn places_around(pose: Pose) -> List<Vec2> {
  List.filled_by(30, k => {
    pose.at + pose.facing * F32(k / 2 - 10) + pose.facing.perpendicular() * F32(k % 2)
  })
}

test "in the page's wood, a tap chooses a shrew that's drawn there, or else the one whose path it's on" {
  set_time_limit(240s)
  var world = World(Woodland(1), 1280, 800)

  // From far away the shrews are drawn larger, and by this time a wild hawk has scared some.
  if each(false, true) {
    world.obey(:zoom(0))
    wait_tenths(edit world, 160)
  }

  for k, shrew in copy world.wood.shrews {
    expect watch_at(edit world, shrew.at()) == k
    on_paths = places_on_paths(shrew)
    for at in on_paths + places_around(world.poses[k]) {
      // Rounding moves a tap a little, which matters on the very edge of a shrew.
      (x, y) = pixel_of(world, at)
      bodies = world.bodies_at(world.camera.place_at(x, y))
      chosen = watch_at(edit world, at) else panic("a tap always chooses one")
      if not bodies.is_empty() {
        expect bodies.has(chosen)
      } else if on_paths.has(at) {
        expect chosen == k
      }
    }
  }
}

// How far a place is from a shrew, or from the nearest step of a stretch that it keeps.
fn gap_to(shrew: Shrew, at: Vec2) -> F32 {
  spans = shrew.network.legs.map(leg => shrew.territory.span(leg))
  steps = spans.flat_map(span => List.filled_by(span.steps + 1, step => span.at(step)))
  (steps + [shrew.at()]).map(step => (step - at).length()).min() else panic("it's somewhere")
}

test "anywhere else, even under a tree, a tap chooses the nearest shrew or kept stretch" {
  set_time_limit(120s)
  var world = World(Woodland(1, 8, 4), 1280, 800)
  expect not world.wood.trees.is_empty()
  for k in 0..600 {
    at = world.wood.size * vec2(F32(k % 30) / 29, F32(k / 30) / 19)
    if not world.bodies_at(at).is_empty() { continue }
    gaps = world.wood.shrews.map(shrew => gap_to(shrew, at))
    chosen = watch_at(edit world, at) else panic("a tap always chooses one")
    expect gaps.all(gap => gaps[chosen] < gap + 0.1)
  }
}

test "on a dense screen, where far shrews are drawn smaller, a tap goes by what's drawn" {
  set_time_limit(120s)
  var plain = World(Woodland(1), 1280, 800)
  plain.obey(:zoom(0))
  wait_tenths(edit plain, 20)
  var dense = copy plain, under_tails = 0
  dense.resize(1280, 800, 3840)
  for k, shrew in copy plain.wood.shrews {
    for at in places_on_paths(shrew) {
      // On the dense screen, no tail is seven cells long.
      [other] = plain.bodies_at(at) else continue
      if other == k or plain.poses.any(pose => (pose.at - at).length() < 7) { continue }
      expect watch_at(edit plain, at) == other and watch_at(edit dense, at) == k
      under_tails += 1
    }
  }

  expect under_tails > 0
}
