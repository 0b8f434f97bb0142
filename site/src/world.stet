// The wood as it's being watched: its clock, the camera that's on it, and the viewer's hand.
import browser
import shading { Vec2, direction }
import ./camera { Camera }
import ./choosing
import ./draw/figures { Pose }
import ./draw/scene { Shot }
import ./draw/sight { Sight, Tremor }
import ./hawk { Hawk }
import ./input { Input, Tool }
import ./woodland { Woodland, ticks_per_second }

// The wood runs for this many ticks before it's shown, so that the shrews are already out.
const head_start = 70

// A hidden tab gets no frames, and a slow one shouldn't fall further and further behind.
const longest_frame = 0.1

// A held press waits this many of the viewer's seconds, in case it's the start of a pinch.
const press_delay = 0.1

// It waits longer if it would end a key's hold, which a late second finger couldn't bring back.
const takeover_delay = 0.3

// A tool works for this many ticks, even if it was only tapped.
const shortest_press = 10

// If the viewer sends no hawk, a wild one crosses the window now and then.
const first_wild_hawk = 14 * ticks_per_second
const between_wild_hawks = 55 * ticks_per_second

// A press that's still held. `age` is how many ticks it has worked for.
data Hold { tool: Tool, wait: F64 = press_delay, age: Int = 0 }

// A press that was let go before it had done its work. It stays on its place in the wood.
data Tap { tool: Tool, at: Vec2, age: Int }

// `unspent` is the part of a tick that has passed since the last one, and `watched` is a
// position in the wood's list of shrews. `canvas_width` is in the canvas's own pixels, of which a
// dense screen has more than the window does. `hand` is held at the `pointer`, which is a pixel of
// the window, and `key` over the middle. Only one of them works at a time.
pub type World {
  pub readonly wood: Woodland,
  pub readonly camera: Camera,
  pub readonly poses: List<Pose>,
  pub readonly watched: Size? = none,
  canvas_width: F64,
  hand: Hold? = none,
  pointer: (F64, F64) = (0, 0),
  key: Hold? = none,
  taps: List<Tap> = [],
  tremor: Tremor = Tremor {},
  wild_hawk_due: Int = first_wild_hawk,
  unspent: F64 = 0,
}
  // Nothing that the viewer does makes or destroys a leaf, or a shrew.
  claim every method {
    @wood.litter.total == old @wood.litter.total and @wood.shrews.size == old @wood.shrews.size
  }

pub fn World.new(take wood: Woodland, width: F64, height: F64) -> World {
  camera = Camera(wood.size, width, height)
  poses = wood.shrews.map(shrew => Pose(shrew))
  var world = World { wood, camera, poses, canvas_width: width }
  for _ in 0..head_start { world.tick() }
  world
}

pub fn World.resize(edit self, width: F64, height: F64, canvas_width: F64) {
  @camera.resize(width, height)
  @canvas_width = canvas_width
}

pub fn World.obey(edit self, input: Input) {
  // Only an offer to a watched shrew touches the wood before its next tick.
  claim identical(@wood, old @wood) or (input is :offer_ants and old @watched is not none)
  claim if input is :offer_ants and old @watched is some(number) {
    @wood.shrews[number].handful == 300
  }

  // No input ends a key's hold but its release, another key, or a tap of a tool.
  claim identical(@key, old @key)
    or input is :let_go | :hold(_)
    or (input is :lift | :press(_, _, _) and old @hand is not none)

  match input {
    :press(tool, x, y) => {
      @lift()
      @hand = Hold { tool, wait: if @key is none { press_delay } else { takeover_delay } }
      @pointer = (x, y)
    }
    :drag(x, y) => @pointer = (x, y)
    :lift => @lift()
    :cancel => @hand = none
    :hold(tool) => {
      @lift()
      @let_go()
      @key = Hold { tool }
    }
    :let_go => @let_go()
    :move(motion) => @camera.move(motion)
    :zoom(factor) => @camera.zoom_by(factor)
    :watch(x, y) => @watch(@camera.place_at(x, y))
    :stop_watching => @watched = none
    :offer_ants => if @watched is some(number) { @wood.offer_ants(number) }
  }
}

fn World.under_pointer(self) -> Vec2 { @camera.place_at(@pointer.0, @pointer.1) }

fn World.lift(edit self) {
  hand = @hand.take() else return
  @let_go()
  @leave_tap(hand, @under_pointer())
}

fn World.let_go(edit self) {
  if @key.take() is some(key) { @leave_tap(key, @camera.center()) }
}

fn World.leave_tap(edit self, hold: Hold, at: Vec2) {
  if hold.age < shortest_press { @taps.push(Tap { tool: hold.tool, at, age: hold.age }) }
}

fn World.watch(edit self, at: Vec2) {
  chosen = choosing.shrew_at(at, @wood.shrews, @poses, @sight()) else return
  @watched = chosen
  @camera.close_in_on(@wood.shrews[chosen].territory.center)
}

// `pace` is how many seconds pass in the wood for each real one.
pub fn World.advance(edit self, seconds: F64, pace: F64 = 1) {
  @camera.glide(seconds)
  @unspent += min(seconds, longest_frame) * pace * ticks_per_second
  while @unspent >= 1 {
    @tick()
    @unspent -= 1
  }

  if edit @hand is some(hand) { hand.wait -= seconds }
  if edit @key is some(key) { key.wait -= seconds }
}

fn World.tick(edit self) {
  @tremor.strength *= 0.92
  if @hand is some(hand) and hand.wait <= 0 { @let_go() }
  @finish_taps()
  if @hand is some(hand) { @hand = @work(hand, @under_pointer()) }
  if @key is some(key) { @key = @work(key, @camera.center()) }
  if not @wood.hawks.is_empty() { @wild_hawk_due = @wood.now + between_wild_hawks }
  if @wood.now >= @wild_hawk_due { @send_wild_hawk() }
  @wood.step()
  for k, shrew in @wood.shrews { @poses[k].follow(shrew) }
}

fn World.finish_taps(edit self) {
  for tap in replace(edit @taps, []) {
    @use_tool(tap.tool, tap.at, tap.age)
    if tap.age + 1 < shortest_press { @taps.push(Tap { ..tap, age: tap.age + 1 }) }
  }
}

// Returns the hold as it is after this tick.
fn World.work(edit self, hold: Hold, at: Vec2) -> Hold {
  if hold.wait > 0 { return hold }
  @use_tool(hold.tool, at, hold.age)
  if hold.tool == :hawk and hold.age > 0 { @wood.steer_hawk(at) }
  Hold { ..hold, age: hold.age + 1 }
}

fn World.use_tool(edit self, tool: Tool, at: Vec2, age: Int) {
  match tool {
    :shake => @shake(at)
    :hawk => if age == 0 { @send_hawk(at) }
  }
}

fn World.shake(edit self, at: Vec2) {
  @wood.shake(at, 17 * @reach())
  @tremor = Tremor { at, strength: min(@tremor.strength + 0.2, 1) }
}

// It comes from the nearer edge of the window, so that most of its flight can be seen.
fn World.send_hawk(edit self, over: Vec2) {
  inward = @camera.center() - over
  heading = if inward.length() > 10 { inward.normalize_or_zero() } else { direction(-0.4) }
  @wood.release(Hawk(over, heading, @reach(), @camera.view().size.x * 0.7))
}

fn World.send_wild_hawk(edit self) {
  heading = direction(F32(@wood.now) * 0.8)
  half_way = (heading * @camera.view().size).length() / 2
  over = @camera.center() - heading * (half_way * 0.8)
  @wood.release(Hawk(over, heading, @reach(), half_way * 2.3))
}

// The tools cover more ground when the camera is far away, so that they can still be seen to work.
fn World.reach(self) -> F32 { F32(6 / @camera.cell_pixels()).clamp(1, 3.5) }

// Taps go by this too, since the size at which a shrew is drawn depends on it.
fn World.sight(self) -> Sight {
  (camera, between) = (@camera.view(), F32(@unspent))
  Sight {
    camera,
    pixel: camera.size.x / F32(@canvas_width),
    time: (F32(@wood.now) + between) / ticks_per_second,
    between,
    tremor: @tremor,
  }
}

pub fn World.draw(self, canvas: HTMLCanvasElement, shows_records: Bool) {
  scene.draw(canvas, @wood, @poses, Shot { sight: @sight(), watched: @watched, shows_records })
}
