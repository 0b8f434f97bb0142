// These tests run a shrew's shader on the CPU, and measure what it draws.
import shading { Rgb }
import ../helpers { Scene, first_seen, plain_sight, with_belly }

// A grid of places around a shrew that's facing along x, and the color at each.
fn picture_of(shrew: Shrew, frame: Int) -> List<(Vec2, Rgba)> {
  sight = plain_sight(0.01, time: F32(frame) / 60)
  figure = Figure(shrew, Pose(shrew), sight)
  List.filled_by(100 * 80, k => {
    at = vec2(F32(k % 100 - 60), F32(k / 100 - 40)) * 0.04
    (at, figure.color_at(at, sight.pixel))
  })
}

// How far to its right the part that has this color is, in each of the frames of half a second.
// That's 0 while the part is hidden. The hind feet are left out.
fn swing_of(shrew: Shrew, part: Rgb) -> List<F32> {
  List.filled_by(30, frame => {
    var total: F32 = 0, count: F32 = 0
    for (at, color) in picture_of(shrew, frame) {
      error = (color.r - part.r).abs() + (color.g - part.g).abs() + (color.b - part.b).abs()
      if at.x > -0.3 and error < 0.001 { (total, count) = (total + at.y, count + 1) }
    }

    if count > 0 { total / count } else { 0 }
  })
}

// The rings around its eyes show where its head is.
fn head_swing(shrew: Shrew) -> List<F32> { swing_of(shrew, cream) }

fn paw_swing(shrew: Shrew) -> List<F32> { swing_of(shrew, skin * 0.3) }

test "a sweeping shrew's head and forepaws swing from side to side" {
  shrew = first_seen(one => one.is_sweeping())
  (head, paws) = (head_swing(shrew), paw_swing(shrew))
  expect head.any(y => y < -0.25) and head.any(y => y > 0.25)
  expect paws.any(y => y < -0.5) and paws.any(y => y > 0.5)
}

test "a shrew's head and forepaws don't swing while it eats, rests or clambers over a heap" {
  shrew = each(
    first_seen(one => one.activity is :eating),
    first_seen(one => one.activity is :resting(_)),
    first_seen(one => one.activity is :walking(trip) and trip.chore == :passing and trip.pause > 0),
  )

  expect (head_swing(shrew) + paw_swing(shrew)).all(y => y.abs() < 0.02)
}

test "a shrew that has stopped sweeping to eat its handful doesn't swing" {
  var scene = Scene(1, :steady, 1)
  while not scene.shrew.is_sweeping() { scene.run(1) }
  scene.shrew.offer_ants()
  scene.run(1)
  expect (head_swing(scene.shrew) + paw_swing(scene.shrew)).all(y => y.abs() < 0.02)
}

// How many places of the grid its body covers, on a line across its rump, behind its feet.
fn width_of(shrew: Shrew) -> Int {
  picture_of(shrew, 0).count(((at, color)) => (at.x + 1.6).abs() < 0.01 and color.a > 0.99)
}

test "the fuller a shrew's belly is, the wider it's drawn" {
  shrew = first_seen(one => one.activity is :eating)
  empty = width_of(with_belly(shrew, 0))
  half = width_of(with_belly(shrew, full_belly / 2))
  full = width_of(with_belly(shrew, full_belly))
  expect 0 < empty < half < full and full * 10 > empty * 12
}

// Whether a shrew's shader paints a place in the wood. Its shadow is never as solid as that.
pub fn is_painted(shrew: Shrew, pose: Pose, sight: Sight, at: Vec2) -> Bool {
  figure = Figure(shrew, pose, sight)
  figure.color_at(seen_facing(at - figure.at, figure.facing) / size_in(sight), 1e-9).a > 0.6
}
