// The wood as it's being watched. This joins it to its clock, the camera, the viewer's hand and the
// wild hawks, each of which has a file of its own.
import browser
import shading { Vec2 }
import ./camera { Camera }
import ./choosing
import ./draw/figures { Pose }
import ./draw/scene { Shot }
import ./draw/sight { Sight }
import ./hand { Hand }
import ./input { Input }
import ./ticker { Ticker }
import ./wild_hawks { WildHawks }
import ./woodland { Woodland, ticks_per_second }

// The wood runs for this many ticks before it's shown, so that the shrews are already out.
const head_start = 70

// `watched` is a position in the wood's list of shrews. `canvas_width` is in the canvas's own
// pixels, of which a dense screen has more than the window does.
pub type World {
  pub readonly wood: Woodland,
  pub readonly camera: Camera,
  pub readonly poses: List<Pose>,
  pub readonly watched: Size? = none,
  canvas_width: F64,
  hand: Hand = Hand(),
  wild_hawks: WildHawks = WildHawks(),
  ticker: Ticker = Ticker(),
}
  // Nothing that the viewer does makes or destroys a leaf, or a shrew.
  claim every method {
    @wood.litter.total == old @wood.litter.total and @wood.shrews.size == old @wood.shrews.size
  }

pub fn World.new(take wood: Woodland, width: F64, height: F64) -> World {
  camera = Camera(wood.size, width, height)
  poses = wood.shrews.map(shrew => Pose(shrew))
  var world = World { wood, camera, poses, canvas_width: width }
  for _ in 0..head_start { world.tick() }
  world
}

pub fn World.resize(edit self, width: F64, height: F64, canvas_width: F64) {
  @camera.resize(width, height)
  @canvas_width = canvas_width
}

pub fn World.obey(edit self, input: Input) {
  // Only an offer to a watched shrew touches the wood before its next tick.
  claim identical(@wood, old @wood) or (input is :offer_ants and old @watched is not none)
  claim if input is :offer_ants and old @watched is some(number) {
    @wood.shrews[number].handful == 300
  }

  // No input ends a key's hold but its release, another key, or a tap of a tool.
  claim hand.have_same_key(old @hand, @hand)
    or input is :let_go | :hold(_)
    or (input is :lift | :press(_, _, _) and (old @hand).is_held_by_pointer())

  match input {
    :press(tool, x, y) => @hand.press_pointer(tool, x, y, @camera)
    :drag(x, y) => @hand.drag_pointer(x, y)
    :lift => @hand.lift_pointer(@camera)
    :cancel => @hand.cancel_pointer()
    :hold(tool) => @hand.press_key(tool, @camera)
    :let_go => @hand.release_key(@camera)
    :move(motion) => @camera.move(motion)
    :zoom(factor) => @camera.zoom_by(factor)
    :watch(x, y) => @watch(@camera.place_at(x, y))
    :stop_watching => @watched = none
    :offer_ants => if @watched is some(number) { @wood.offer_ants(number) }
  }
}

fn World.watch(edit self, at: Vec2) {
  chosen = choosing.shrew_at(at, @wood.shrews, @poses, @sight()) else return
  @watched = chosen
  @camera.close_in_on(@wood.shrews[chosen].territory.center)
}

// `pace` is how many seconds pass in the wood for each real one.
pub fn World.advance(edit self, seconds: F64, pace: F64 = 1) {
  @camera.glide(seconds)
  @ticker.add_frame(seconds, pace)
  while @ticker.take_tick() { @tick() }
  @hand.count_down(seconds)
}

fn World.tick(edit self) {
  @hand.work(edit @wood, @camera)
  @wild_hawks.send_if_due(edit @wood, @camera)
  @wood.step()
  for k, shrew in @wood.shrews { @poses[k].follow(shrew) }
}

// Taps go by this too, since the size at which a shrew is drawn depends on it.
fn World.sight(self) -> Sight {
  (camera, between) = (@camera.view(), @ticker.between())
  Sight {
    camera,
    pixel: camera.size.x / F32(@canvas_width),
    time: (F32(@wood.now) + between) / ticks_per_second,
    between,
    tremor: @hand.tremor,
  }
}

pub fn World.draw(self, canvas: HTMLCanvasElement, shows_records: Bool) {
  scene.draw(canvas, @wood, @poses, Shot { sight: @sight(), watched: @watched, shows_records })
}
