import shading { vec2 }

test "left alone, a hawk passes straight over its place and then goes" {
  var hawk = Hawk(vec2(100, 100), vec2(1, 0), 1, 60), has_alarmed = false
  while not hawk.is_gone() {
    hawk.step()
    has_alarmed = has_alarmed or hawk.alarms(vec2(100, 140))
    expect not hawk.alarms(vec2(100, 150))
  }

  expect has_alarmed and (hawk.at - vec2(160, 100)).length() < 2
}

test "a hawk that's steered goes there, and circles for as long as it's held" {
  var hawk = Hawk(vec2(100, 100), vec2(1, 0), 1, 60)
  goal = each(vec2(20, 180), vec2(100, 100))
  for tick in 0..900 {
    hawk.steer(goal)
    hawk.step()
    if tick > 200 { expect (hawk.at - goal).length() < 45 and not hawk.is_gone() }
  }
}

test "a hawk alarms nobody while its shadow is faint, and a larger one alarms from farther off" {
  size: F32 = each(1.0, 3.0)
  var hawk = Hawk(vec2(100, 100), vec2(1, 0), size, 60), alarms = List<Bool>()
  while not hawk.is_gone() {
    hawk.step()
    alarms.push(hawk.alarms(hawk.at))
    expect hawk.alarms(hawk.at + vec2(0, 45 * size)) == hawk.alarms(hawk.at)
    expect not hawk.alarms(hawk.at + vec2(0, 47 * size))
  }

  last = alarms.size - 8
  expect not alarms[..7].has(true)
    and not alarms[7..last].has(false)
    and not alarms[last..].has(true)
}
