// How the wood is shared out. Posts stand in staggered, uneven rows, and each plot is the ground
// that's nearer to its post than to any other. Distances are in cells of litter.
import math { tau }
import shading { Vec2, direction, random, vec2 }

const spacing = vec2(45, 39)

// No plot reaches farther than this from its center.
pub const longest_reach = spacing.x

// A border of this much ground keeps the outermost plots inside the wood.
const border: F32 = 26

// `outward` points out of the plot, and is 1.0 long.
data Fence { at: Vec2, outward: Vec2 }

pub type Plot { pub readonly center: Vec2, fences: List<Fence> }

pub fn wood_size(columns: Int, rows: Int) -> Vec2 {
  vec2(F32(columns) + 0.5, F32(rows)) * spacing + vec2(2 * border, 2 * border)
}

fn post(column: Int, row: Int) -> Vec2 {
  seed = (row * 1000 + column) * 2 + 5000
  stray = vec2(random(seed) - 0.5, random(seed + 1) - 0.5) * 0.56
  in_rows = vec2(F32(column) + F32(row.floor_mod(2)) / 2 + 0.5, F32(row) + 0.5)
  (in_rows + stray) * spacing + vec2(border, border)
}

// The plot that a place is in, and how much nearer it is to that one's post than to the next.
pub data Site { column: Int, row: Int, margin: F32 }

// A shader calls this too. A post strays so little that only the nine around a place can be
// nearest.
pub fn site_of(at: Vec2) -> Site {
  in_rows = (at - vec2(border, border)) / spacing
  var column = 0, row = 0, nearest: F32 = 1000, next: F32 = 1000
  for k in 0..9 {
    down = (in_rows.y + 2).to_int_clamped(0, 200) + k / 3 - 3
    across = (in_rows.x - F32(down.floor_mod(2)) / 2 + 2).to_int_clamped(0, 200) + k % 3 - 3
    distance = (post(across, down) - at).length()
    next = min(next, max(nearest, distance))
    if distance < nearest { (column, row, nearest) = (across, down, distance) }
  }

  Site { column, row, margin: next - nearest }
}

pub fn Plot.new(column: Int, row: Int) -> Plot {
  own = post(column, row)
  var fences = List<Fence>()
  for down in -2..=2 {
    for across in -2..=2 {
      other = post(column + across, row + down)
      if other != own and (other - own).length() < 2 * spacing.x {
        fences.push(Fence { at: own.mix(other, 0.5), outward: (other - own).normalize_or_zero() })
      }
    }
  }

  // A post may stand well to one side of its plot, so the center is found from the edges.
  around_post = Plot { center: own, fences }
  var shift = Vec2.zero()
  for k in 0..8 {
    toward = direction(F32(k) * tau / 8)
    shift += toward * (around_post.reach(toward) / 4)
  }

  Plot { ..around_post, center: own + shift }
}

// How far the plot goes from its center in this direction.
pub fn Plot.reach(self, toward: Vec2) -> F32 {
  var nearest = longest_reach
  for fence in @fences {
    approach = toward.dot(fence.outward)
    if approach > 0 {
      nearest = min(nearest, (fence.at - @center).dot(fence.outward) / approach)
    }
  }

  nearest
}
