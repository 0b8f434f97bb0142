// Leaves in the air: falling from the trees, skipping on the breeze, or flicked off a path.
import gpu
import graphics { RenderPass }
import math { pi }
import shading { Quad, Vec2, black, cos, direction, mix, sin, smoothstep, sqrt, vec2 }
import ../litter { Flight, Litter }
import ./leaf { Leaf }
import ./shapes { seen_facing }
import ./sight { Sight, shadow_slant }

// The sun shines through a leaf in the air, which sets it off from those below.
const sunlit_gold = shading.rgb(0.42, 0.26, 0.02)

// `layer` and `onto_layer` are the leaf's places in the heap that it left and the one that it's
// bound for. `progress` runs from 0.0 to 1.0, and `peak` is the greatest height that it has.
data Flier {
  from: Vec2,
  to: Vec2,
  layer: F32,
  onto_layer: F32,
  progress: F32,
  peak: F32,
  is_falling: Bool,
}

// `breadth` shrinks as the leaf turns edge on.
data Glimpse { leaf: Leaf, height: F32, breadth: F32, opacity: F32 }

fn Flier.new(flight: Flight, litter: Litter, between: F32) -> Flier {
  Flier {
    from: litter.center_of(flight.from),
    to: litter.center_of(flight.to),
    layer: F32(flight.layer),
    onto_layer: F32(litter.depths[flight.to]),
    progress: (F32(flight.age) + between) / F32(flight.cause.ticks),
    peak: match flight.cause {
      :falling => 12
      :blown => 1.2
      :swept => 2.2
    },
    is_falling: flight.cause == :falling,
  }
}

// A leaf takes on the look of the place where it will lie, so that nothing jumps as it lands.
fn Flier.glimpse(self) -> Glimpse {
  (landed, left) = (Leaf.lying(@to, @onto_layer), 1 - @progress)
  start = if @is_falling { landed } else { Leaf.lying(@from, @layer) }
  swing = left * (if @is_falling { 11 } else { 3 }) + landed.angle * 7
  sway = direction(landed.angle) * (if @is_falling { sin(swing) * left * 2.4 } else { 0 })
  arc = if @is_falling { left } else { 4 * left * @progress }
  color = start.color.mix(landed.color, @progress)
  Glimpse {
    leaf: Leaf {
      at: (if @is_falling { @from } else { start.at }).mix(landed.at, @progress) + sway,
      angle: mix(start.angle, landed.angle, @progress) + sin(swing) * arc,
      half_length: mix(start.half_length, landed.half_length, @progress) * (1 + arc * @peak * 0.07),
      lobes: mix(start.lobes, landed.lobes, @progress),
      color: color.mix(color * 1.6 + sunlit_gold, sqrt(max(arc, 0))),
    },
    height: arc * @peak,
    breadth: 0.25 + 0.75 * cos(left * pi * (if @is_falling { 3 } else { 1 })).abs(),
    opacity: if @is_falling { smoothstep(0, 0.12, @progress) } else { 1 },
  }
}

fn Glimpse.quad(self, offset: Vec2) -> Quad {
  across = direction(@leaf.angle) * (@leaf.half_length * leaf.reach)
  Quad { center: @leaf.at + offset, across, down: across.perpendicular() * @breadth }
}

pub fn draw(edit pass: RenderPass, litter: Litter, sight: Sight) {
  var fliers = List<Flier>()
  for flight in litter.flights {
    if sight.shows(litter.center_of(flight.to), 14) {
      fliers.push(Flier(flight, litter, sight.between))
    }
  }

  // Each leaf is worked out once here, and not again for each of its pixels.
  on_gpu = gpu.Buffer.of(fliers)
  glimpses = gpu.Buffer.filled_by(fliers.size, k => on_gpu.items()[k].glimpse())
  pass.draw_quads(
    glimpses,
    :alpha,
    one => one.quad(shadow_slant * (one.height * 0.55)),
    (pixel, one) => {
      out = ((pixel.uv - vec2(0.5, 0.5)) * vec2(2.4, 4)).length()
      black.with_alpha(smoothstep(1, 0.3, out) * smoothstep(0, 1, one.height) * one.opacity * 0.35)
    },
  )
  pass.draw_quads(
    glimpses,
    :premultiplied,
    one => one.quad(Vec2.zero()),
    (pixel, one) => {
      at = (pixel.uv * 2 - vec2(1, 1)) * leaf.reach
      sun = seen_facing(shadow_slant, direction(one.leaf.angle))
      blur = sight.pixel / one.leaf.half_length
      leaf.color_at(at, sun, one.leaf.lobes, one.leaf.color, blur) * one.opacity
    },
  )
}
