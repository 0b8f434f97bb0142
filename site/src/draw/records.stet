// The map of records, which tints each territory by how its shrew's runs have gone.
import gpu
import graphics { RenderPass }
import shading { Rgba, mix, smoothstep, srgb, transparent }
import ../plots
import ../score { Score }
import ../shrew { Shrew }
import ./ground { Heaps }
import ./sight { Sight }

// These match the key in style.css. The red is a cold one, since the litter is already copper.
const more_clean = srgb(0x0054b8).with_alpha(0.76)
const more_tripped = srgb(0xb00030).with_alpha(0.72)
const as_many = srgb(0xb4bcc8).with_alpha(0.48)

// The tints are in rows of this many plots, which is more than the widest litter has room for.
const row_length = 128

fn tint_of(score: Score) -> Rgba {
  if score.runs() == 0 { return transparent }
  if score.clean == score.tripped { return as_many }
  if score.clean > score.tripped { more_clean } else { more_tripped }
}

expect tint_of(Score { clean: 2, tripped: 1 }) == more_clean
expect tint_of(Score { clean: 1, tripped: 2 }) == more_tripped
expect tint_of(Score { clean: 1, tripped: 1 }) == as_many and tint_of(Score {}).a == 0

// A wash of color lies on the litter. It thins out over bare ground, so that the paths show, and
// at the edge of each plot, so that neighbors of one color can be told apart.
pub fn draw(edit pass: RenderPass, shrews: [Shrew], heaps: Heaps, sight: Sight) {
  var tints: List<Rgba> = [transparent]
  for shrew in shrews {
    // A tint fills a whole plot, which reaches farther than the paths in it.
    if not sight.shows(shrew.territory.center, 60) { continue }
    site = plots.site_of(shrew.territory.center)
    number = site.row * row_length + site.column
    tints.grow_by(max(number + 1 - tints.size, 0), transparent)
    tints[number] = tint_of(shrew.books.score)
  }

  on_gpu = gpu.Buffer.of(tints)

  // From far away the paths are so close together that they'd wash the color out.
  on_paths = mix(0.45, 0.1, sight.paths())
  pass.fill_with_alpha(:alpha, pixel => {
    at = pixel.position_2d()
    site = plots.site_of(at)
    tint = on_gpu.items().get(site.row * row_length + site.column) else transparent
    inside = smoothstep(0.6, 1.4, site.margin)
    tint.rgb().with_alpha(tint.a * inside * mix(on_paths, 1, heaps.covering(at)))
  })
}
