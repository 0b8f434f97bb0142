// The wood as it's being watched: its clock, the camera that's on it, and the viewer's hand.
import browser
import shading { Vec2, direction }
import ./camera { Camera }
import ./choosing
import ./draw/figures { Pose }
import ./draw/scene { Shot }
import ./draw/sight { Sight }
import ./hand { Hand }
import ./hawk { Hawk }
import ./input { Input }
import ./woodland { Woodland, ticks_per_second }

// The wood runs for this many ticks before it's shown, so that the shrews are already out.
const head_start = 70

// A hidden tab gets no frames, and a slow one shouldn't fall further and further behind.
const longest_frame = 0.1

// If the viewer sends no hawk, a wild one crosses the window now and then.
const first_wild_hawk = 14 * ticks_per_second
const between_wild_hawks = 55 * ticks_per_second

// `unspent` is the part of a tick that has passed since the last one, and `watched` is a
// position in the wood's list of shrews. `canvas_width` is in the canvas's own pixels, of which a
// dense screen has more than the window does.
pub type World {
  pub readonly wood: Woodland,
  pub readonly camera: Camera,
  pub readonly poses: List<Pose>,
  pub readonly watched: Size? = none,
  canvas_width: F64,
  hand: Hand = Hand(),
  wild_hawk_due: Int = first_wild_hawk,
  unspent: F64 = 0,
}
  // Nothing that the viewer does makes or destroys a leaf, or a shrew.
  claim every method {
    @wood.litter.total == old @wood.litter.total and @wood.shrews.size == old @wood.shrews.size
  }

pub fn World.new(take wood: Woodland, width: F64, height: F64) -> World {
  camera = Camera(wood.size, width, height)
  poses = wood.shrews.map(shrew => Pose(shrew))
  var world = World { wood, camera, poses, canvas_width: width }
  for _ in 0..head_start { world.tick() }
  world
}

pub fn World.resize(edit self, width: F64, height: F64, canvas_width: F64) {
  @camera.resize(width, height)
  @canvas_width = canvas_width
}

pub fn World.obey(edit self, input: Input) {
  // Only an offer to a watched shrew touches the wood before its next tick.
  claim identical(@wood, old @wood) or (input is :offer_ants and old @watched is not none)
  claim if input is :offer_ants and old @watched is some(number) {
    @wood.shrews[number].handful == 300
  }

  // No input ends a key's hold but its release, another key, or a tap of a tool.
  claim hand.have_same_key(old @hand, @hand)
    or input is :let_go | :hold(_)
    or (input is :lift | :press(_, _, _) and (old @hand).is_held_by_pointer())

  match input {
    :press(tool, x, y) => @hand.press_pointer(tool, x, y, @camera)
    :drag(x, y) => @hand.drag_pointer(x, y)
    :lift => @hand.lift_pointer(@camera)
    :cancel => @hand.cancel_pointer()
    :hold(tool) => @hand.press_key(tool, @camera)
    :let_go => @hand.release_key(@camera)
    :move(motion) => @camera.move(motion)
    :zoom(factor) => @camera.zoom_by(factor)
    :watch(x, y) => @watch(@camera.place_at(x, y))
    :stop_watching => @watched = none
    :offer_ants => if @watched is some(number) { @wood.offer_ants(number) }
  }
}

fn World.watch(edit self, at: Vec2) {
  chosen = choosing.shrew_at(at, @wood.shrews, @poses, @sight()) else return
  @watched = chosen
  @camera.close_in_on(@wood.shrews[chosen].territory.center)
}

// `pace` is how many seconds pass in the wood for each real one.
pub fn World.advance(edit self, seconds: F64, pace: F64 = 1) {
  @camera.glide(seconds)
  @unspent += min(seconds, longest_frame) * pace * ticks_per_second
  while @unspent >= 1 {
    @tick()
    @unspent -= 1
  }

  @hand.count_down(seconds)
}

fn World.tick(edit self) {
  @hand.work(edit @wood, @camera)
  if not @wood.hawks.is_empty() { @wild_hawk_due = @wood.now + between_wild_hawks }
  if @wood.now >= @wild_hawk_due { @send_wild_hawk() }
  @wood.step()
  for k, shrew in @wood.shrews { @poses[k].follow(shrew) }
}

fn World.send_wild_hawk(edit self) {
  heading = direction(F32(@wood.now) * 0.8)
  half_way = (heading * @camera.view().size).length() / 2
  over = @camera.center() - heading * (half_way * 0.8)
  @wood.release(Hawk(over, heading, @camera.reach(), half_way * 2.3))
}

// Taps go by this too, since the size at which a shrew is drawn depends on it.
fn World.sight(self) -> Sight {
  (camera, between) = (@camera.view(), F32(@unspent))
  Sight {
    camera,
    pixel: camera.size.x / F32(@canvas_width),
    time: (F32(@wood.now) + between) / ticks_per_second,
    between,
    tremor: @hand.tremor,
  }
}

pub fn World.draw(self, canvas: HTMLCanvasElement, shows_records: Bool) {
  scene.draw(canvas, @wood, @poses, Shot { sight: @sight(), watched: @watched, shows_records })
}
