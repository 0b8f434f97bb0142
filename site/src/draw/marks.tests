import shading { Camera2d, vec2 }
import ../hawk { Hawk }
import ../woodland { Woodland }
import ./sight { Tremor }

test "there's a burst for each stumble, on top once the shrew has hidden, and none for a clean run" {
  var wood = Woodland(1, 4, 4)
  for _ in 0..90 { wood.step() }
  wood.release(Hawk(wood.size / 2, vec2(1, 0), 4, 100))
  camera = Camera2d { top_left: Vec2.zero(), size: wood.size }
  sight = Sight { camera, pixel: 0.1, time: 0, between: 0, tremor: Tremor {} }
  while wood.is_scare_on() {
    wood.step()
    var running = List<Vec2>(), hidden = List<Vec2>()
    for shrew in wood.shrews {
      match shrew.activity {
        :fleeing(escape) => running.append(escape.stumbles.map(one => one.at))
        :hiding(hiding) => hidden.append(hiding.escape.stumbles.map(one => one.at))
        else => {}
      }
    }

    marks = Marks(wood.shrews, wood.now, sight)
    expect marks.on_ground.filter(badge => badge.shape == :burst).map(burst => burst.at) == running
    expect marks.on_top.map(burst => burst.at) == hidden
  }

  expect wood.tally.total().clean > 0 and wood.tally.total().tripped > 0
}
