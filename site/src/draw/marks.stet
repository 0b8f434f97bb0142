// What a scare leaves on the picture. A clean run is traced in blue and a tripped one in red, with
// a ring around the cover that it reached and a burst at each leaf that got in the way.
import gpu
import graphics { RenderPass }
import shading { Quad, Rgb, Rgba, Vec2, cos, smoothstep, srgb, white }
import ../escape { Escape }
import ../shrew { Shrew }
import ./figures { Pose }
import ./ribbons { Ribbon }
import ./sight { Sight }

// These are brighter than white, so that they still show in the shade.
const clean = srgb(0x10b0ff) * 1.6
const tripped = srgb(0xff1848) * 1.6

// A run is shown for this many ticks after it ends, which is less than a shrew hides for.
const lasting_ticks: F32 = 145

type Shape = ring | burst

const spikes: F32 = 7

// Both shapes share one list and one draw, so that where they overlap, the later is on top.
data Badge { shape: Shape, at: Vec2, radius: F32, color: Rgba }

// Rings lie `on_ground`, and so do a running shrew's bursts, so that it's seen to tumble over them.
// Once it has hidden they go `on_top` of everything, since it may have tripped under its plant.
pub type Marks { trails: List<Ribbon> = [], on_ground: List<Badge> = [], on_top: List<Badge> = [] }

pub fn Marks.new(shrews: [Shrew], now: Int, sight: Sight) -> Marks {
  var marks = Marks {}
  for shrew in shrews {
    if not sight.shows_territory(shrew.territory.center) { continue }
    if shrew.activity is :fleeing(escape) {
      marks.add_run(escape, 1, sight)
      marks.on_ground.append(bursts_of(escape, 1, sight))
    }

    if shrew.activity is :hiding(hiding) and hiding.escape.is_run() {
      age = F32(now - hiding.since) + sight.between
      opacity = smoothstep(lasting_ticks, lasting_ticks - 45, age)
      marks.add_run(hiding.escape, opacity, sight)
      marks.on_top.append(bursts_of(hiding.escape, opacity, sight))
      marks.on_ground.push(Badge {
        shape: :ring,
        at: shrew.at(),
        radius: max(6, sight.pixel * 5) * smoothstep(-8, 8, age),
        color: color_of(hiding.escape).with_alpha(opacity),
      })
    }
  }

  marks
}

// Rings the shrew that's being watched, and traces the way that it would run if it were scared now.
pub fn Marks.single_out(edit self, shrew: Shrew, pose: Pose, sight: Sight) {
  @on_ground.push(Badge {
    shape: :ring,
    at: pose.place_in(sight) - pose.facing * 0.8,
    radius: max(4.4, sight.pixel * 6),
    color: (white * 1.6).with_alpha(0.8),
  })

  if shrew.way_out() is some(escape) { @add_run(escape, 1, sight) }
}

fn color_of(escape: Escape) -> Rgb {
  if escape.is_clean() { clean } else { tripped }
}

// The part that's still to run is drawn thin, which shows a shrew heading for a leaf before it
// knows that.
fn Marks.add_run(edit self, escape: Escape, opacity: F32, sight: Sight) {
  (half_width, color) = (max(0.62, sight.pixel * 1.5), color_of(escape).with_alpha(opacity))
  var steps_left = escape.step
  for span in escape.spans {
    done = steps_left.clamp(0, span.steps)
    @trails.push(Ribbon.along(span.between(0, done), half_width, 0.5, color))
    @trails.push(Ribbon.along(span.between(done, span.steps), half_width * 0.55, 0.4, color))
    steps_left -= span.steps
  }
}

// From far away they're drawn larger, as the trail is, or it would swallow them.
fn bursts_of(escape: Escape, opacity: F32, sight: Sight) -> List<Badge> {
  escape.stumbles.map(stumble => Badge {
    shape: :burst,
    at: stumble.at,
    radius: max(1.8, sight.pixel * 5),
    color: tripped.with_alpha(opacity),
  })
}

pub fn Marks.draw_on_ground(self, edit pass: RenderPass, sight: Sight) {
  ribbons.draw(edit pass, @trails, sight)
  draw_badges(edit pass, @on_ground, sight)
}

pub fn Marks.draw_on_top(self, edit pass: RenderPass, sight: Sight) {
  draw_badges(edit pass, @on_top, sight)
}

fn draw_badges(edit pass: RenderPass, badges: [Badge], sight: Sight) {
  pass.draw_quads(
    gpu.Buffer.of(badges),
    :alpha,
    badge => Quad.square(badge.at, badge.radius * 1.4),
    (pixel, badge) => badge.color_at(pixel.position_2d() - badge.at, sight),
  )
}

fn Badge.color_at(self, at: Vec2, sight: Sight) -> Rgba {
  outside = at.length() - @radius
  match @shape {
    :ring => {
      line = sight.coverage(outside.abs() - max(0.3, sight.pixel * 0.9))
      glow = smoothstep(@radius * 0.3, 0, outside.abs()) * 0.3
      @color.rgb().with_alpha(max(line, glow) * @color.a)
    }
    :burst => {
      notch = (cos(at.y.atan2(at.x + 0.0001) * spikes / 2).abs()) * @radius * 0.5
      heart = @color.rgb().mix(white, smoothstep(@radius / 3, @radius / 6, at.length()))
      heart.with_alpha(sight.coverage(outside + notch) * @color.a)
    }
  }
}
