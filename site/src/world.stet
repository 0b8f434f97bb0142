// The wood as it's being watched: its clock, and the camera that's on it.
import browser
import ./camera { Camera }
import ./draw/figures { Pose }
import ./draw/scene
import ./woodland { Woodland, ticks_per_second }

// The wood runs for this many ticks before it's shown, so that the shrews are already out.
const head_start = 70

// A hidden tab gets no frames, and a slow one shouldn't fall further and further behind.
const longest_frame = 0.1

// `unspent` is the part of a tick that has passed since the last one.
pub type World {
  pub readonly wood: Woodland,
  pub readonly camera: Camera,
  pub readonly poses: List<Pose>,
  unspent: F64 = 0,
}

pub fn World.new(take wood: Woodland, width: F64, height: F64) -> World {
  camera = Camera(wood.size, width, height)
  poses = wood.shrews.map(shrew => Pose(shrew))
  var world = World { wood, camera, poses }
  for _ in 0..head_start { world.tick() }
  world
}

pub fn World.resize(edit self, width: F64, height: F64) { @camera.resize(width, height) }

pub fn World.advance(edit self, seconds: F64) {
  @unspent += min(seconds, longest_frame) * ticks_per_second
  while @unspent >= 1 {
    @tick()
    @unspent -= 1
  }
}

fn World.tick(edit self) {
  @wood.step()
  for k, shrew in @wood.shrews { @poses[k].follow(shrew) }
}

pub fn World.draw(self, canvas: HTMLCanvasElement) {
  scene.draw(canvas, @wood, @poses, @camera.view(), F32(@unspent))
}
