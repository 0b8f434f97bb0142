// Draws one frame, from the ground up.
import browser
import graphics { Frame, RenderPass }
import shading { black, transparent }
import ../woodland { Woodland }
import ./airborne
import ./figures { Pose }
import ./ground { Heaps }
import ./handfuls
import ./hawk_shadow
import ./landmarks
import ./light
import ./marks { Marks }
import ./records
import ./runways
import ./sight { Sight }
import ./trees
import ./verges { Signs }

// How the wood is being looked at. `watched` is a position in its list of shrews.
pub data Shot { sight: Sight, watched: Size?, shows_records: Bool }

pub fn draw(canvas: HTMLCanvasElement, wood: Woodland, poses: [Pose], shot: Shot) {
  var frame = Frame(canvas)
  sight = shot.sight
  var marks = Marks(wood.shrews, wood.now, sight), signs = Signs {}
  if shot.watched is some(k) {
    marks.single_out(wood.shrews[k], poses[k], sight)
    signs = Signs(wood.shrews[k], wood.shrews, wood.now)
  }

  earth = ground.earth_color(sight).opaque()
  things = frame.render_to_texture(frame.width, frame.height, earth, (edit pass) => {
    draw_things(edit pass, wood, poses, marks, signs, shot.shows_records, sight)
  })

  // Light changes gently, so it needs fewer pixels.
  (width, height) = (frame.width.ceil_div(3), frame.height.ceil_div(3))
  lighting = frame.render_to_texture(width, height, transparent, (edit pass) => {
    pass.camera = sight.camera
    pass.fill(pixel => light.daylight(pixel.position_2d(), sight))
    hawk_shadow.draw(edit pass, wood.hawks, sight)
  })

  frame.render_to_screen(black, (edit pass) => pass.fill(pixel => {
    lit = pixel.sample(things, pixel.uv).rgb() * pixel.sample(lighting, pixel.uv).rgb()
    light.develop(lit, pixel.uv)
  }))
}

fn draw_things(
  edit pass: RenderPass,
  wood: Woodland,
  poses: [Pose],
  marks: Marks,
  signs: Signs,
  shows_records: Bool,
  sight: Sight,
) {
  pass.camera = sight.camera
  runways.draw(edit pass, wood.shrews, wood.now, sight)
  ground.draw_grit(edit pass, sight)
  landmarks.draw_nests(edit pass, wood.shrews, wood.now, sight)
  verges.draw(edit pass, signs.on_paths, sight)
  heaps = Heaps(wood.litter, sight)
  ground.draw_litter(edit pass, heaps, sight)
  if shows_records { records.draw(edit pass, wood.shrews, heaps, sight) }
  marks.draw_on_ground(edit pass, sight)
  figures.draw(edit pass, wood.shrews, poses, sight)
  landmarks.draw_cover(edit pass, wood.shrews, sight)
  verges.draw(edit pass, signs.on_banks, sight)
  handfuls.draw(edit pass, wood.shrews, poses, sight)
  airborne.draw(edit pass, wood.litter, sight)
  trees.draw(edit pass, wood.trees, wood.now, sight)
  marks.draw_on_top(edit pass, sight)
}
