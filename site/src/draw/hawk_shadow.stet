// The shadow of a hawk, which takes away the sunlight under it.
import gpu
import graphics { RenderPass }
import shading { Quad, Vec2, direction, rgb, sin, smoothstep, vec2, white }
import ../hawk { Hawk }
import ./shapes { blend, limb, seen_facing }
import ./sight { Sight }

const gloom = rgb(0.13, 0.13, 0.24)

// Each wing is this many cells long, for a hawk whose size is 1.0.
const wing_length: F32 = 27

// `spread` shrinks as it banks, or as its wings rise and fall.
data Shadow { at: Vec2, heading: Vec2, scale: F32, spread: F32, darkness: F32 }

fn Shadow.new(hawk: Hawk, sight: Sight) -> Shadow {
  flap = smoothstep(0.3, 0.9, sin(sight.time * 1.1)) * (0.5 + 0.5 * sin(sight.time * 11))
  Shadow {
    at: hawk.at - hawk.velocity() * (1 - sight.between),
    heading: hawk.heading.rotate(direction(-hawk.turn * (1 - sight.between))),
    scale: wing_length * hawk.size,
    spread: 1 - flap * 0.14 - hawk.turn.abs() * 2.5,
    darkness: hawk.presence(),
  }
}

pub fn draw(edit pass: RenderPass, hawks: [Hawk], sight: Sight) {
  pass.draw_quads(
    gpu.Buffer.of(hawks.map(hawk => Shadow(hawk, sight))),
    :multiply,
    shadow => Quad.square(shadow.at, shadow.scale * 1.25),
    (pixel, shadow) => {
      at = seen_facing(pixel.position_2d() - shadow.at, shadow.heading) / shadow.scale
      outside = outline(vec2(at.x, at.y.abs() / shadow.spread))

      // The higher it is, the softer its edges are.
      blur = 0.016 + (1 - shadow.darkness) * 0.08
      white.mix(gloom, smoothstep(blur, -blur, outside) * shadow.darkness).opaque()
    },
  )
}

// The distance to the right half of the bird, in wing lengths, with x toward its beak.
fn outline(at: Vec2) -> F32 {
  head = limb(at, vec2(0.25, 0), vec2(0.36, 0), 0.08, 0.035)
  body = min(head, limb(at, vec2(0.1, 0), vec2(-0.25, 0), 0.11, 0.07))
  wrist = vec2(0.1, 0.5)
  var feathers = limb(at, vec2(-0.02, 0.12), wrist - vec2(0.06, 0), 0.17, 0.17)
  for k in 0..6 {
    finger = direction(1.42 + F32(k) * 0.17) * (0.47 - (F32(k) - 1.5).powi(2) * 0.007)
    root = wrist + vec2(0.05 - F32(k) * 0.025, 0)
    feathers = min(feathers, limb(at, root, root + finger, 0.06, 0.02))
  }

  for k in 0..4 {
    quill = direction(3.08 - F32(k) * 0.13) * 0.42
    feathers = min(feathers, limb(at, vec2(-0.18, 0), vec2(-0.18, 0) + quill, 0.05, 0.04))
  }

  blend(body, feathers, 0.06)
}
