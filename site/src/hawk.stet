// A hawk, which is only ever seen as a shadow. It never strikes, but no shrew waits to find out.
import shading { Vec2, clamp, direction, mix, smoothstep }

// These are for a hawk whose size is 1.0, and are in cells.
const speed: F32 = 1.05
const alarm_radius: F32 = 46
const run_up: F32 = 45

// The most that it can turn in a tick, in radians.
const sharpest_turn: F32 = 0.06
const fading_ticks = 14

// `turn` is how far it turned in the last tick, and it's gone once `ticks_left` is 0.
pub type Hawk {
  pub readonly at: Vec2,
  pub readonly heading: Vec2,
  pub readonly size: F32,
  pub readonly turn: F32 = 0,
  age: Int = 0,
  ticks_left: Int,
  goal: Vec2? = none,
}

// A hawk that comes in to pass over a place, and flies on for `onward` cells.
pub fn Hawk.new(over: Vec2, heading: Vec2, size: F32, onward: F32) -> Hawk {
  ticks_left = ((run_up + onward / size) / speed).to_int_clamped(0, 9999)
  Hawk { at: over - heading * (run_up * size), heading, size, ticks_left }
}

// Has it make for a place in the next tick, and stay aloft. Called again and again, it circles.
pub fn Hawk.steer(edit self, goal: Vec2) {
  @goal = goal
  @ticks_left = max(@ticks_left, 70)
}

pub fn Hawk.step(edit self) {
  var wanted: F32 = 0
  if @goal.take() is some(goal) {
    toward = goal - @at
    angle = @heading.cross(toward).atan2(@heading.dot(toward))
    wanted = clamp(angle * 0.15, -sharpest_turn, sharpest_turn)
  }

  @turn = mix(@turn, wanted, 0.25)
  @heading = @heading.rotate(direction(@turn)).normalize_or_zero()
  @at += @velocity()
  @age += 1
  @ticks_left -= 1
}

// In cells for each tick.
pub fn Hawk.velocity(self) -> Vec2 { @heading * (speed * @size) }

pub fn Hawk.is_gone(self) -> Bool { @ticks_left <= 0 }

// How dark its shadow is, from 0.0 to 1.0. That's faint while it's coming down or climbing away.
pub fn Hawk.presence(self) -> F32 { smoothstep(0, fading_ticks, F32(min(@age, @ticks_left))) }

pub fn Hawk.alarms(self, at: Vec2) -> Bool {
  (at - @at).length() < alarm_radius * @size and @presence() > 0.5
}
