// Which shrew a tap chooses.
import shading { Vec2 }
import ./curve { Curve }
import ./draw/figures { Pose }
import ./draw/shapes { limb }
import ./draw/sight { Sight }
import ./plots
import ./shrew { Shrew }

// A curve is measured as this many straight pieces.
const pieces = 16

// A shrew that's drawn at this place comes first, and then whichever is nearest, itself or by a
// stretch that it keeps. Neighbors' paths never touch, so a place on one is nearest to its keeper.
pub fn shrew_at(at: Vec2, shrews: [Shrew], poses: [Pose], sight: Sight) -> Size? {
  // Only the territories round about are worth measuring.
  to_centers = shrews.map(shrew => (shrew.territory.center - at).length())
  limit = (try to_centers.min()) + 2 * plots.longest_reach
  nearby = List.filled_by(shrews.size, k => k).filter(k => to_centers[k] <= limit)

  under_tap = nearby.filter(k => figures.covers(shrews[k], poses[k], sight, at))
  (if under_tap.is_empty() { nearby } else { under_tap }).min_by(k => distance_to(shrews[k], at))
}

fn distance_to(shrew: Shrew, at: Vec2) -> F32 {
  var least = (shrew.at() - at).length()
  for leg in shrew.network.kept() {
    least = min(least, distance_to_curve(shrew.territory.stretches[leg.stretch].curve, at))
  }

  least
}

fn distance_to_curve(curve: Curve, at: Vec2) -> F32 {
  var least = (curve.start - at).length()
  for piece in curve.pieces(pieces) { least = min(least, limb(at, piece.from, piece.to, 0, 0)) }
  least
}
