// The earth, and the leaves that lie on it. Every leaf in the picture is one that the litter holds,
// so a path is only clear if it has really been swept.
import gpu
import graphics { RenderPass }
import shading { Rgb, Vec2, direction, floor, mix, noise, smoothstep, srgb, vec2, white }
import ../litter { Depth, Litter }
import ./leaf { Leaf }
import ./runways
import ./shapes { seen_facing }
import ./sight { Sight, shadow_slant }

const soil = srgb(0xb88c64)
const humus = srgb(0x40200f)

// Any leaves under these are hidden. When leaves are small there are more of them to draw, and the
// gaps between them can't be seen into.
fn layers_drawn(sight: Sight) -> u32 {
  if sight.pixel < 0.34 { 3 } else { 2 }
}

// From far away, only every second or third cell is sent to the GPU, to keep under this many.
const most_cells_sent: F32 = 1_100_000

// The part of the litter that's in the picture, on the GPU. `stride` is how many cells each of its
// depths stands for, both across and down.
pub type Heaps { depths: gpu.Buffer<Depth>, top_left: Vec2, stride: F32, columns: u16, rows: u16 }

pub fn Heaps.new(litter: Litter, sight: Sight) -> Heaps {
  (corner, size) = (sight.camera.top_left, sight.camera.size)
  stride = (size.x * size.y / most_cells_sent).sqrt().ceil().to_int_clamped(1, 8)
  (left, columns) = cover(corner.x, size.x, litter.width, stride)
  (top, rows) = cover(corner.y, size.y, litter.height, stride)
  var depths = List<Depth>.filled(columns * rows, 0)
  for row in 0..rows {
    first = litter.cell(left, top + row * stride)
    for column in 0..columns {
      depths[row * columns + column] = litter.depths[first + column * stride]
    }
  }

  Heaps {
    depths: gpu.Buffer.of(depths),
    top_left: vec2(F32(left), F32(top)),
    stride: F32(stride),
    columns: u16(columns),
    rows: u16(rows),
  }
}

// The first cell and the number of strides that cover one side of the picture, with a margin. The
// first is a multiple of the stride, or the picture would shimmer as the camera moved.
fn cover(start: F32, length: F32, cells: Int, stride: Int) -> (Int, Int) {
  first = (start - 2).to_int_clamped(0, cells - 1) / stride * stride
  end = (start + length + 3).to_int_clamped(first + 1, cells)
  (first, (end - first).ceil_div(stride))
}

// `at` is in strides from the top left corner.
fn Heaps.entry(self, at: Vec2) -> F32 {
  column = min(at.x, F32(@columns) - 1).to_int_clamped(0, 4096)
  row = min(at.y, F32(@rows) - 1).to_int_clamped(0, 4096)
  F32(@depths.items().get(row * @columns + column) else 0)
}

fn Heaps.depth(self, at: Vec2) -> F32 { @entry((at - @top_left) / @stride) }

// How much of the ground near a place is covered, and how deeply.
fn Heaps.around(self, at: Vec2) -> Vec2 {
  in_strides = (at - @top_left - vec2(0.5, 0.5)) / @stride
  corner = in_strides.map(floor)
  share = in_strides - corner
  above = @reading(corner).mix(@reading(corner + vec2(1, 0)), share.x)
  below = @reading(corner + vec2(0, 1)).mix(@reading(corner + vec2(1, 1)), share.x)
  above.mix(below, share.y)
}

// This is 1.0 in the litter, and 0.0 on a clear path.
pub fn Heaps.covering(self, at: Vec2) -> F32 { smoothstep(0.1, 0.6, @around(at).x) }

fn Heaps.reading(self, at: Vec2) -> Vec2 {
  depth = @entry(at)
  vec2(min(depth, 1), depth)
}

// From too far away to draw each runway, all bare earth is given their color.
pub fn earth_color(sight: Sight) -> Rgb { runways.polished.mix(soil, sight.paths()) }

// Roughens whatever has been drawn so far.
pub fn draw_grit(edit pass: RenderPass, sight: Sight) {
  pass.fill_with_alpha(:multiply, pixel => {
    at = pixel.position_2d().rotate(vec2(0.8, 0.6))
    grains = smoothstep(0.6, 0.95, noise(at * 7)) * smoothstep(0.15, 0.05, sight.pixel)
    white.mix(soil, noise(at * 0.45) * 0.22 + noise(at * 2.2) * 0.12 + grains * 0.3).opaque()
  })
}

pub fn draw_litter(edit pass: RenderPass, heaps: Heaps, sight: Sight) {
  draw_mat(edit pass, heaps, sight)
  if sight.detail() > 0 { draw_leaves(edit pass, heaps, sight) }
}

// From close by, this is the darkness between the leaves. From afar, it stands in for them.
fn draw_mat(edit pass: RenderPass, heaps: Heaps, sight: Sight) {
  pass.fill_with_alpha(:alpha, pixel => {
    at = pixel.position_2d()
    near = heaps.around(at)

    // The flecks lie aslant in two ways, so that they don't line up in squares.
    flecks = noise(at.rotate(vec2(0.8, 0.6)) * 0.9) + noise(at.rotate(vec2(0.38, 0.92)) * 0.7) - 1
    mottle = flecks * smoothstep(1.6, 0.4, sight.pixel)
    from_afar = leaf.tint(at, mottle * 0.4) * (0.61 + near.y * 0.05)
    covered = mix(smoothstep(0.1, 0.6, near.x), smoothstep(0.4, 1.5, near.y), sight.detail())
    from_afar.mix(humus, sight.detail() * sight.detail()).with_alpha(covered)
  })
}

data LeafCorner { at: Vec2, sun: Vec2, lobes: F32, color: Rgb, blur: F32 }

// There's a quad for each layer of each cell in the picture, and those with no leaf are dropped.
fn draw_leaves(edit pass: RenderPass, heaps: Heaps, sight: Sight) {
  first = sight.camera.top_left.map(floor) - vec2(1.5, 1.5)
  columns = u32((sight.camera.size.x + 5).to_int_clamped(1, 4096))
  rows = u32((sight.camera.size.y + 5).to_int_clamped(1, 4096))
  layers = layers_drawn(sight)
  pass.draw(
    :triangle_strip,
    4,
    columns * rows * layers,
    :premultiplied,
    (corner, instance) => {
      number = u32.wrap(instance)
      cell = first + vec2(F32(number % columns), F32(number / columns % rows))
      above = F32(layers) - 1 - F32(number / columns / rows)
      shape = try leaf_corner(cell, heaps.depth(cell), above, corner, sight)
      (sight.camera.project(shape.0), shape.1)
    },
    (_, c, _) => leaf.color_at(c.at, c.sun, c.lobes, c.color, c.blur) * sight.detail(),
  )
}

// A corner of the leaf that has `above` others on top of it, and that corner's place in the wood.
fn leaf_corner(
  cell: Vec2,
  depth: F32,
  above: F32,
  corner: Size,
  sight: Sight,
) -> (Vec2, LeafCorner)? {
  if above >= depth { return none }
  lying = Leaf.lying(cell, depth - above - 1)
  facing = direction(lying.angle)
  at = vec2(F32(corner % 2) * 2 - 1, F32(corner / 2) * 1.4 - 0.7) * leaf.reach

  // A tall heap stands up into the light.
  color = lying.color * ((1 - above * 0.2) * (0.82 + depth * 0.07))
  sun = seen_facing(shadow_slant, facing)
  blur = sight.pixel / lying.half_length
  (
    lying.at + at.rotate(facing) * lying.half_length,
    LeafCorner { at, sun, lobes: lying.lobes, color, blur },
  )
}
