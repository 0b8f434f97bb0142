// The smooth line that a stretch of path follows, which is a cubic Bézier curve.
import shading { Vec2, mix, sign }

// A rough measure cuts a curve into this many pieces. The layout of the wood depends on the number.
const rough = 6

pub data Curve { start: Vec2, start_pull: Vec2, end_pull: Vec2, end: Vec2 }

// A curve that leaves `start` in one direction and arrives at `end` in another.
pub fn Curve.new(start: Vec2, leaving: Vec2, end: Vec2, arriving: Vec2) -> Curve {
  pull = (end - start).length() * 0.36
  Curve { start, start_pull: start + leaving * pull, end_pull: end - arriving * pull, end }
}

// `t` runs from 0.0 at the start to 1.0 at the end.
pub fn Curve.at(self, t: F32) -> Vec2 {
  rest = 1 - t
  @start * (rest * rest * rest)
    + @start_pull * (3 * rest * rest * t)
    + @end_pull * (3 * rest * t * t)
    + @end * (t * t * t)
}

pub fn Curve.direction(self, t: F32) -> Vec2 {
  rest = 1 - t
  velocity = (@start_pull - @start) * (rest * rest)
    + (@end_pull - @start_pull) * (2 * rest * t)
    + (@end - @end_pull) * (t * t)
  velocity.normalize_or_zero()
}

// A short, straight piece of a curve.
pub data Piece { from: Vec2, to: Vec2 }

// If it's cut into `count` straight pieces, this is where the first `k` of them end.
fn Curve.joint(self, k: Int, count: Int) -> Vec2 { @at(F32(k) / F32(count)) }

pub fn Curve.pieces(self, count: Size) -> List<Piece> {
  var pieces = List<Piece>(), from = @start
  for k in 1..=count {
    to = @joint(k, count)
    pieces.push(Piece { from, to })
    from = to
  }

  pieces
}

// This and the next make no list of pieces, since laying out the wood calls them so often.
pub fn Curve.length(self) -> F32 {
  var length: F32 = 0
  for k in 0..rough { length += (@joint(k + 1, rough) - @joint(k, rough)).length() }
  length
}

// This only looks at the places where one piece meets the next, and so not at the curve's ends.
pub fn Curve.comes_within(self, distance: F32, point: Vec2, pieces: Int = rough) -> Bool {
  for k in 1..pieces {
    if (@joint(k, pieces) - point).length() < distance { return true }
  }

  false
}

// Whether the straight lines between the two curves' ends cross. Sharing an end doesn't count.
pub fn Curve.ends_cross(self, other: Curve) -> Bool { @parts(other) and other.parts(self) }

fn Curve.parts(self, other: Curve) -> Bool {
  along = @end - @start
  along.cross(other.start - @start) * along.cross(other.end - @start) < 0
}

// A part of a stretch's curve, taken in whole steps. It goes backward if `to` is less than `from`.
pub data Span { stretch: Size, curve: Curve, from: F32, to: F32, steps: Int }

fn Span.t(self, step: Int) -> F32 { mix(@from, @to, F32(step) / F32(max(@steps, 1))) }

pub fn Span.at(self, step: Int) -> Vec2 { @curve.at(@t(step)) }

pub fn Span.heading(self, step: Int) -> Vec2 { @curve.direction(@t(step)) * sign(@to - @from) }

// The part from one step to another, which may be an earlier one.
pub fn Span.between(self, first: Int, last: Int) -> Span {
  Span { ..self, from: @t(first), to: @t(last), steps: (last - first).abs() }
}
