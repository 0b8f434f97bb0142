// The tall trees, seen from above. Their tops lean away from the middle of the window, so they
// stand up from the floor as the camera moves.
import gpu
import graphics { RenderPass }
import shading { Quad, Vec2, Vec3, direction, mix, noise, saturate, sin, smoothstep, srgb, vec2 }
import ../weather { Tree }
import ./crown { Bough, Crown, Sprig }
import ./leaf
import ./shapes { limb, seen_facing }
import ./sight { Sight, shadow_slant }

const shape = Crown.new()

const bark = srgb(0x7a665a)
const shade = srgb(0x301a1c)
const old_gold = srgb(0xc8741c)
const pale_gold = srgb(0xffd060)

// How one tree's copy of the shape is placed. `lean` is how far its top is moved.
data Stance { foot: Vec2, turn: Vec2, lean: Vec2, flutter: F32, time: F32 }

fn Stance.new(tree: Tree, now: Int, sight: Sight) -> Stance {
  flutter = 0.15 + tree.shedding(now) * 0.3 + sight.tremor.near(tree.at)
  Stance {
    foot: tree.at,
    turn: direction(tree.seed * 40) * (0.85 + tree.seed * 0.25),
    lean: (tree.at - sight.center()) * (16 / sight.camera.size.length()) + vec2(0, -7),
    flutter,
    time: sight.time + tree.seed * 50,
  }
}

fn Stance.place(self, at: Vec3) -> Vec2 {
  sway = vec2(sin(@time * 1.4 + at.y * 0.2), sin(@time * 1.9 + at.x * 0.2))
  @foot + at.xy().rotate(@turn) + (@lean + sway * (@flutter * 1.5)) * at.z
}

fn Stance.as_shadow(self) -> Stance { Stance { ..self, lean: shadow_slant * 11 } }

pub fn draw(edit pass: RenderPass, trees: [Tree], now: Int, sight: Sight) {
  (boughs, sprigs) = (gpu.Buffer.of(shape.boughs), gpu.Buffer.of(shape.sprigs))
  for tree in trees {
    if not sight.shows(tree.at, 50) { continue }
    stance = Stance(tree, now, sight)
    draw_shadow(edit pass, boughs, sprigs, stance.as_shadow())
    draw_boughs(edit pass, boughs, stance, sight)
    draw_sprigs(edit pass, sprigs, stance, sight)
  }
}

fn draw_shadow(
  edit pass: RenderPass,
  boughs: gpu.Buffer<Bough>,
  sprigs: gpu.Buffer<Sprig>,
  stance: Stance,
) {
  pass.draw_quads(
    boughs,
    :alpha,
    bough => stance.around(bough, 1.2),
    (pixel, bough) => shade.with_alpha(
      smoothstep(1.2, -0.6, stance.outside(bough, pixel.position_2d())) * 0.3
    ),
  )
  pass.draw_quads(
    sprigs,
    :alpha,
    sprig => Quad.square(stance.place(sprig.at), 1.8),
    (pixel, _) => shade.with_alpha(
      smoothstep(0.5, 0.1, (pixel.uv - vec2(0.5, 0.5)).length()) * 0.11
    ),
  )
}

fn Stance.around(self, bough: Bough, margin: F32) -> Quad {
  Quad.stroke(@place(bough.from), @place(bough.to), bough.from_radius + margin)
}

fn Stance.outside(self, bough: Bough, at: Vec2) -> F32 {
  limb(at, @place(bough.from), @place(bough.to), bough.from_radius, bough.to_radius)
}

fn draw_boughs(edit pass: RenderPass, boughs: gpu.Buffer<Bough>, stance: Stance, sight: Sight) {
  pass.draw_quads(
    boughs,
    :alpha,
    bough => stance.around(bough, sight.pixel),
    (pixel, bough) => {
      at = pixel.position_2d()
      outside = stance.outside(bough, at)
      sunny = saturate((stance.outside(bough, at - shadow_slant * 0.5) - outside) + 0.5)
      furrows = noise(pixel.uv * vec2(5, 8 * bough.from_radius))
      height = mix(bough.from.z, bough.to.z, pixel.uv.x)
      (bark * ((0.25 + height * 0.6) * (0.5 + sunny * 0.8 + furrows * 0.4))).with_alpha(
        sight.coverage(outside)
      )
    },
  )
}

fn draw_sprigs(edit pass: RenderPass, sprigs: gpu.Buffer<Sprig>, stance: Stance, sight: Sight) {
  half_length = max(1.2, sight.pixel)
  pass.draw_quads(
    sprigs,
    :premultiplied,
    sprig => {
      across = stance.facing(sprig) * (half_length * leaf.reach)
      Quad { center: stance.place(sprig.at), across, down: across.perpendicular() }
    },
    (pixel, sprig) => {
      at = (pixel.uv * 2 - vec2(1, 1)) * leaf.reach
      sun = seen_facing(shadow_slant, stance.facing(sprig))
      leaf.color_at(at, sun, 0, old_gold.mix(pale_gold, sprig.light), sight.pixel / half_length)
    },
  )
}

fn Stance.facing(self, sprig: Sprig) -> Vec2 {
  twitch = sin(@time * 7 + sprig.light * 60) * @flutter * 0.7
  direction(sprig.angle + twitch).rotate(@turn).normalize_or_zero()
}
