fn is_near(a: Vec2, b: Vec2) -> Bool { (a - b).length() < 0.01 }

test "the camera begins on the middle of the wood, close enough to see leaves" {
  view = Camera(vec2(2000, 1000), 625, 250).view()
  expect is_near(view.top_left, vec2(950, 480)) and is_near(view.size, vec2(100, 40))
}

test "all the way out, the wood still fills the window" {
  var camera = Camera(vec2(2000, 1000), 400, 800)
  camera.move(Motion { x: 0, y: 0, scale: 0.001 })
  view = camera.view()
  expect is_near(view.size, vec2(500, 1000)) and view.top_left.y.abs() < 0.01
}

test "aiming at a corner stops at the wood's edges" {
  var camera = Camera(vec2(2000, 1000), 625, 250)
  camera.aim(vec2(0, 1000), 6.25)
  expect is_near(camera.view().top_left, vec2(0, 960))
}

test "a wider window shows more around the same middle" {
  var camera = Camera(vec2(2000, 1000), 625, 250)
  camera.resize(1250, 250)
  expect is_near(camera.view().top_left, vec2(900, 480))
}

test "the camera glides in on a place, unless the viewer takes hold of it" {
  var free = Camera(vec2(2000, 1000), 1280, 640)
  free.close_in_on(vec2(1100, 400))
  free.glide(0.1)
  var held = copy free
  held.move(Motion { x: 0, y: 0 })
  for _ in 0..20 {
    free.glide(0.1)
    held.glide(0.1)
  }

  expect (free.center() - vec2(1100, 400)).length() < 0.1 and (free.cell_pixels() - 10).abs() < 0.01
  expect (held.center() - vec2(1100, 400)).length() > 50
}
