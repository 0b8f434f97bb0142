// Draws one frame, from the ground up.
import browser
import graphics { Frame }
import shading { Camera2d, black, transparent }
import ../woodland { Woodland, ticks_per_second }
import ./airborne
import ./figures { Pose }
import ./ground { Heaps }
import ./hawk_shadow
import ./landmarks
import ./light
import ./marks { Marks }
import ./runways
import ./sight { Sight, Tremor }
import ./trees

pub fn draw(
  canvas: HTMLCanvasElement,
  wood: Woodland,
  poses: [Pose],
  camera: Camera2d,
  between: F32,
  tremor: Tremor,
) {
  var frame = Frame(canvas)
  time = (F32(wood.now) + between) / ticks_per_second
  sight = Sight { camera, pixel: camera.size.x / F32(frame.width), time, between, tremor }
  heaps = Heaps(wood.litter, sight)
  marks = Marks(wood.shrews, wood.now, sight)

  earth = ground.earth_color(sight).opaque()
  floor = frame.render_to_texture(frame.width, frame.height, earth, (edit pass) => {
    pass.camera = camera
    runways.draw(edit pass, wood.shrews, wood.now, sight)
    ground.draw_grit(edit pass, sight)
    landmarks.draw_nests(edit pass, wood.shrews, wood.now, sight)
    ground.draw_litter(edit pass, heaps, sight)
    marks.draw(edit pass, sight)
    figures.draw(edit pass, wood.shrews, poses, sight)
    landmarks.draw_cover(edit pass, wood.shrews, sight)
    airborne.draw(edit pass, wood.litter, sight)
    trees.draw(edit pass, wood.trees, wood.now, sight)
  })

  // Light changes gently, so it needs fewer pixels.
  (width, height) = (frame.width.ceil_div(3), frame.height.ceil_div(3))
  lighting = frame.render_to_texture(width, height, transparent, (edit pass) => {
    pass.camera = camera
    pass.fill(pixel => light.daylight(pixel.position_2d(), sight))
    hawk_shadow.draw(edit pass, wood.hawks, sight)
  })

  frame.render_to_screen(black, (edit pass) => {
    pass.camera = camera
    pass.fill(pixel => {
      lit = pixel.sample(floor, pixel.uv).rgb() * pixel.sample(lighting, pixel.uv).rgb()
      light.develop(lit, pixel.uv)
    })
  })
}
