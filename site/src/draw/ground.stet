// The earth, and the leaves that lie on it. Every leaf in the picture is one that the litter holds,
// so a path is only clear if it has really been swept.
import gpu
import graphics { RenderPass }
import shading { Rgb, Vec2, direction, floor, mix, noise, smoothstep, srgb, vec2 }
import ../litter { Depth, Litter }
import ./leaf { Leaf }
import ./shapes { seen_facing }
import ./sight { Sight, shadow_slant }

const sand = srgb(0xf0cf98)
const humus = srgb(0x40200f)

// Any leaves under these are hidden.
const layers_drawn = 3

// The rows of the litter that are in the picture, on the GPU.
pub type Heaps { depths: gpu.Buffer<Depth>, width: u16, first_row: u16, rows: u16 }

pub fn Heaps.new(litter: Litter, sight: Sight) -> Heaps {
  top = sight.camera.top_left.y
  first_row = (top - 2).to_int_clamped(0, litter.height - 1)
  end_row = (top + sight.camera.size.y + 3).to_int_clamped(first_row + 1, litter.height)
  Heaps {
    depths: gpu.Buffer.of(litter.depths[first_row * litter.width..end_row * litter.width]),
    width: u16(litter.width),
    first_row: u16(first_row),
    rows: u16(end_row - first_row),
  }
}

fn Heaps.depth(self, at: Vec2) -> F32 {
  column = min(at.x, F32(@width) - 1).to_int_clamped(0, 4096)
  row = min(at.y - F32(@first_row), F32(@rows) - 1).to_int_clamped(0, 4096)
  F32(@depths.items().get(row * @width + column) else 0)
}

// How much of the ground near a place is covered, and how deeply.
fn Heaps.around(self, at: Vec2) -> Vec2 {
  corner = (at - vec2(0.5, 0.5)).map(floor)
  share = at - vec2(0.5, 0.5) - corner
  above = @reading(corner).mix(@reading(corner + vec2(1, 0)), share.x)
  below = @reading(corner + vec2(0, 1)).mix(@reading(corner + vec2(1, 1)), share.x)
  above.mix(below, share.y)
}

fn Heaps.reading(self, at: Vec2) -> Vec2 {
  depth = @depth(at)
  vec2(min(depth, 1), depth)
}

pub fn draw_earth(edit pass: RenderPass, sight: Sight) {
  pass.fill(pixel => {
    at = pixel.position_2d()
    grit = (noise(at * 5) + noise(at * 1.3) - 1) * sight.detail()
    sand * (0.9 + grit * 0.13)
  })
}

pub fn draw_litter(edit pass: RenderPass, heaps: Heaps, sight: Sight) {
  draw_mat(edit pass, heaps, sight)
  if sight.detail() > 0 { draw_leaves(edit pass, heaps, sight) }
}

// From close by, this is the darkness between the leaves. From afar, it stands in for them.
fn draw_mat(edit pass: RenderPass, heaps: Heaps, sight: Sight) {
  pass.fill_with_alpha(:alpha, pixel => {
    at = pixel.position_2d()
    near = heaps.around(at)
    mottle = (noise(at * 0.8) - 0.5) * smoothstep(1.6, 0.4, sight.pixel)
    from_afar = leaf.tint(at, mottle * 0.5) * (0.5 + near.y * 0.1)
    cover = mix(smoothstep(0.1, 0.6, near.x), smoothstep(0.4, 1.5, near.y), sight.detail())
    from_afar.mix(humus, sight.detail() * sight.detail()).with_alpha(cover)
  })
}

data LeafCorner { at: Vec2, sun: Vec2, lobes: F32, color: Rgb, blur: F32 }

// There's a quad for each layer of each cell in the picture, and those with no leaf are dropped.
fn draw_leaves(edit pass: RenderPass, heaps: Heaps, sight: Sight) {
  first = sight.camera.top_left.map(floor) - vec2(1.5, 1.5)
  columns = u32((sight.camera.size.x + 5).to_int_clamped(1, 4096))
  rows = u32((sight.camera.size.y + 5).to_int_clamped(1, 4096))
  pass.draw(
    :triangle_strip,
    4,
    columns * rows * layers_drawn,
    :premultiplied,
    (corner, instance) => {
      number = u32.wrap(instance)
      cell = first + vec2(F32(number % columns), F32(number / columns % rows))
      above = F32(layers_drawn - 1) - F32(number / columns / rows)
      shape = try leaf_corner(cell, heaps.depth(cell), above, corner, sight)
      (sight.camera.project(shape.0), shape.1)
    },
    (_, c, _) => leaf.color_at(c.at, c.sun, c.lobes, c.color, c.blur) * sight.detail(),
  )
}

// A corner of the leaf that has `above` others on top of it, and that corner's place in the wood.
fn leaf_corner(
  cell: Vec2,
  depth: F32,
  above: F32,
  corner: Size,
  sight: Sight,
) -> (Vec2, LeafCorner)? {
  if above >= depth { return none }
  lying = Leaf.lying(cell, depth - above - 1)
  facing = direction(lying.angle)
  at = vec2(F32(corner % 2) * 2 - 1, F32(corner / 2) * 1.4 - 0.7) * leaf.reach

  // A tall heap stands up into the light.
  color = lying.color * ((1 - above * 0.2) * (0.82 + depth * 0.07))
  sun = seen_facing(shadow_slant, facing)
  blur = sight.pixel / lying.half_length
  (
    lying.at + at.rotate(facing) * lying.half_length,
    LeafCorner { at, sun, lobes: lying.lobes, color, blur },
  )
}
