// If the viewer sends no hawk, a wild one crosses the window now and then.
import shading { direction }
import ./camera { Camera }
import ./hawk { Hawk }
import ./woodland { Woodland, ticks_per_second }

const first_due = 14 * ticks_per_second

// The next one comes once the sky has been empty for this many ticks.
const interval = 55 * ticks_per_second

pub type WildHawks { due: Int = first_due }

pub fn WildHawks.new() -> WildHawks { WildHawks {} }

// Call this in each tick.
pub fn WildHawks.send_if_due(edit self, edit wood: Woodland, camera: Camera) {
  if not wood.hawks.is_empty() { @due = wood.now + interval }
  if wood.now >= @due { wood.release(hawk_across(camera, wood.now)) }
}

fn hawk_across(camera: Camera, now: Int) -> Hawk {
  heading = direction(F32(now) * 0.8)
  half_way = (heading * camera.view().size).length() / 2
  over = camera.center() - heading * (half_way * 0.8)
  Hawk(over, heading, camera.reach(), half_way * 2.3)
}
