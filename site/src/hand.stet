// The viewer's hand: the presses of tools that are at work on the wood, and what ends each of them.
import shading { Vec2, direction }
import ./camera { Camera }
import ./draw/sight { Tremor }
import ./hawk { Hawk }
import ./input { Tool }
import ./woodland { Woodland }

// A held press waits this many of the viewer's seconds, in case it's the start of a pinch.
const press_delay = 0.1

// It waits longer if it would end a key's hold, which a late second finger couldn't bring back.
const takeover_delay = 0.3

// A press works for this many ticks, even if it was only a tap.
const shortest_press = 10

// What holds a press. The pointer holds it at a pixel of the window, and a key over the middle.
// Once it's released it stays on its place in the wood, until it has worked for long enough.
type Grip = pointer(x: F64, y: F64) | key | released(at: Vec2)

// `wait` is how many seconds are left before it works, and `age` how many ticks it has worked for.
data Press { tool: Tool, grip: Grip, wait: F64 = press_delay, age: Int = 0 }

// The `presses` are in the order that they began. Only one that's held works at a time, since a new
// key releases all the others at once, and the pointer does when it lifts or its wait is over.
pub type Hand { presses: List<Press> = [], pub readonly tremor: Tremor = Tremor {} }

pub fn Hand.new() -> Hand { Hand {} }

// Whether any press that a key holds in one of the hands is in the other, just as it is.
pub spec fn have_same_key(one: Hand, other: Hand) -> Bool {
  one.has_key_of(other) and other.has_key_of(one)
}

spec fn Hand.has_key_of(self, other: Hand) -> Bool {
  every held in other.presses {
    held.grip is not :key or any press in @presses { identical(press, held) }
  }
}

pub spec fn Hand.is_held_by_pointer(self) -> Bool {
  any press in @presses { press.grip is :pointer(_, _) }
}

// ## Beginning and ending a press

pub fn Hand.press_pointer(edit self, tool: Tool, x: F64, y: F64, camera: Camera) {
  @lift_pointer(camera)
  wait = if @presses.any(press => press.grip is :key) { takeover_delay } else { press_delay }
  @presses.push(Press { tool, grip: :pointer(x, y), wait })
}

pub fn Hand.drag_pointer(edit self, x: F64, y: F64) {
  for edit press in @presses {
    if press.grip is :pointer(_, _) { press.grip = :pointer(x, y) }
  }
}

// A press that lifts was no pinch, so it takes over from a key even if its wait isn't over.
pub fn Hand.lift_pointer(edit self, camera: Camera) {
  if @presses.any(press => press.grip is :pointer(_, _)) { @release_all(camera) }
}

// The press was the start of a pinch, so it does no more work, and ends no other.
pub fn Hand.cancel_pointer(edit self) { @presses.retain(press => press.grip is not :pointer(_, _)) }

pub fn Hand.press_key(edit self, tool: Tool, camera: Camera) {
  @release_all(camera)
  @presses.push(Press { tool, grip: :key })
}

pub fn Hand.release_key(edit self, camera: Camera) {
  for edit press in @presses {
    if press.grip is :key { press.release(camera) }
  }
}

fn Hand.release_all(edit self, camera: Camera) {
  for edit press in @presses { press.release(camera) }
}

fn Press.release(edit self, camera: Camera) { (@grip, @wait) = (:released(@place(camera)), 0) }

fn Press.place(self, camera: Camera) -> Vec2 {
  match @grip {
    :pointer(x, y) => camera.place_at(x, y)
    :key => camera.center()
    :released(at) => at
  }
}

// ## Working

// A wait goes by the viewer's seconds, whatever the wood's pace is.
pub fn Hand.count_down(edit self, seconds: F64) {
  for edit press in @presses { press.wait -= seconds }
}

// Has each press do a tick's work.
pub fn Hand.work(edit self, edit wood: Woodland, camera: Camera) {
  @tremor.strength *= 0.92
  has_taken_over = @presses.any(press => press.grip is :pointer(_, _) and press.wait <= 0)
  if has_taken_over { @release_key(camera) }
  @presses.retain(press => press.grip is not :released(_) or press.age < shortest_press)
  for edit press in @presses {
    if press.wait <= 0 { press.work(edit wood, edit @tremor, camera) }
  }
}

fn Press.work(edit self, edit wood: Woodland, edit tremor: Tremor, camera: Camera) {
  at = @place(camera)
  match @tool {
    :shake => {
      wood.shake(at, 17 * camera.reach())
      tremor = Tremor { at, strength: min(tremor.strength + 0.2, 1) }
    }
    :hawk if @age == 0 => wood.release(hawk_over(at, camera))
    :hawk => if @grip is not :released(_) { wood.steer_hawk(at) }
  }

  @age += 1
}

// It comes from the nearer edge of the window, so that most of its flight can be seen.
fn hawk_over(at: Vec2, camera: Camera) -> Hawk {
  inward = camera.center() - at
  heading = if inward.length() > 10 { inward.normalize_or_zero() } else { direction(-0.4) }
  Hawk(at, heading, camera.reach(), camera.view().size.x * 0.7)
}
