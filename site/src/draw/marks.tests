import shading { vec2 }
import ../hawk { Hawk }
import ../helpers { plain_sight }
import ../woodland { Woodland }

test "there's a burst for each stumble, on top once the shrew has hidden, and none for a clean run" {
  var wood = Woodland(1, 4, 4)
  for _ in 0..90 { wood.step() }
  wood.release(Hawk(wood.size / 2, vec2(1, 0), 4, 100))
  sight = plain_sight(0.1)
  while wood.is_scare_on() {
    wood.step()
    var running = List<Vec2>(), hidden = List<Vec2>()
    for shrew in wood.shrews {
      match shrew.activity {
        :fleeing(escape) => running.append(escape.stumbles.map(one => one.at))
        :hiding(hiding) => hidden.append(hiding.escape.stumbles.map(one => one.at))
        else => {}
      }
    }

    marks = Marks(wood.shrews, wood.now, sight)
    expect marks.on_ground.filter(badge => badge.shape == :burst).map(burst => burst.at) == running
    expect marks.on_top.map(burst => burst.at) == hidden
  }

  expect wood.tally.total().clean > 0 and wood.tally.total().tripped > 0
}
