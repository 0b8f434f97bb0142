// The ants that the viewer has offered, which mill about by their shrew's snout.
import gpu
import graphics { RenderPass }
import math { tau }
import shading { Quad, Rgba, Vec2, cos, direction, sin, srgb, transparent, vec2 }
import ../shrew { Shrew }
import ./figures { Pose }
import ./shapes { limb, paint, seen_facing }
import ./sight { Sight }

const ants_shown = 3

// A pale rim keeps an ant in sight on leaves and plants.
const shell = srgb(0x20100c)
const rim = srgb(0xfff4de)

// An ant is about as long as its `size`.
data Ant { at: Vec2, facing: Vec2, size: F32 }

// They're ahead of the snout's tip and to each side of it, which leaves the face clear.
fn ants_of(shrew: Shrew, pose: Pose, sight: Sight) -> List<Ant> {
  if not shrew.is_at_handful() { return [] }
  size = figures.size_in(sight)
  snout = pose.place_in(sight) + pose.facing * (1.9 * size)
  List.filled_by(ants_shown, k => {
    sway = sight.time * 2.5 + F32(k) * 2.4
    outward = pose.facing.rotate(direction(F32(k - ants_shown / 2) * tau / 5 + sin(sway) * 0.15))
    Ant {
      at: snout + outward * (1.15 * size),
      facing: outward.rotate(direction(cos(sway) * 0.7)),
      size: 1.25 * size,
    }
  })
}

pub fn draw(edit pass: RenderPass, shrews: [Shrew], poses: [Pose], sight: Sight) {
  var ants = List<Ant>()
  for k, pose in poses {
    if sight.shows(pose.at, 8) { ants.append(ants_of(shrews[k], pose, sight)) }
  }

  pass.draw_quads(
    gpu.Buffer.of(ants),
    :premultiplied,
    ant => Quad.square(ant.at, ant.size * 0.7),
    (pixel, ant) => ant.color_at(pixel.position_2d() - ant.at, sight),
  )
}

fn Ant.color_at(self, offset: Vec2, sight: Sight) -> Rgba {
  seen = seen_facing(offset, @facing) / @size
  at = vec2(seen.x, seen.y.abs())
  abdomen = limb(at, vec2(-0.32, 0), vec2(-0.24, 0), 0.16, 0.17)
  body = min(abdomen, min(at.length() - 0.1, (at - vec2(0.27, 0)).length() - 0.13))
  slanted = limb(vec2(at.x.abs(), at.y), Vec2.zero(), vec2(0.24, 0.3), 0.025, 0.025)
  legs = min(slanted, limb(at, Vec2.zero(), vec2(0, 0.36), 0.025, 0.025))
  backing = paint(transparent, rim, sight.coverage((body - 0.07) * @size) * 0.85)
  paint(backing, shell, sight.coverage(min(body, legs) * @size))
}
