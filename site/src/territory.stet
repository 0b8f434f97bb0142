// The lie of one shrew's land: its cover, its feeding spots, and every line along which it could
// keep a path. None of this changes. Which of those lines are paths is up to the shrew.
import math { tau }
import random { Rng }
import shading { Vec2, cos, direction, sign }
import ./chance
import ./curve { Curve, Span }
import ./larder { Food }
import ./plots { Plot }
import ./routes { Cover, Junction, Leg, Time, is_cover, junction_count }

pub const den: Junction = 0
pub const refuge: Junction = 1

// The junctions that the loop passes through, in order.
const on_loop: [Junction; 7] = [den, 2, 3, 4, 5, 6, 7]

pub const steps_per_cell: F32 = 4

// How near the middle of a shortcut may come to another line, and any of it to the middle spot.
const elbow_room: F32 = 3.6
const plant_room: F32 = 6

// No plant's leaves spread farther than this.
pub const plant_reach: F32 = 5

// A shrew that never swept could just live on nests whose food adds up to 20.
const least_food = 28

// Paths tend to pass through a spot along its `grain`, which is why they join so smoothly.
pub data Spot { at: Vec2, grain: Vec2, food: Food }

pub type Kind = circuit | branch | shortcut
pub data Stretch { kind: Kind, from: Junction, to: Junction, curve: Curve, steps: Time }

pub fn Stretch.ends_at(self, junction: Junction) -> Bool { @from == junction or @to == junction }

pub type Territory {
  pub readonly center: Vec2,
  pub readonly spots: List<Spot>,
  pub readonly stretches: List<Stretch> = [],
}
  // Every ants' nest has a line that leads to it.
  claim every junction, spot in @spots {
    spot.food == 0 or any line in @stretches { line.from == junction or line.to == junction }
  }

// A layout is drawn again if it has too little food, or a plant that its shrew couldn't use.
pub fn Territory.new(plot: Plot, edit rng: Rng) -> Territory {
  loop {
    territory = lay_out(plot, edit rng)
    if territory.spots.sum(spot => Int(spot.food)) < least_food { continue }
    if territory.is_usable(den) and territory.is_usable(refuge) { return territory }
  }
}

// Whether a line leads to this cover, and no other runs by under its leaves.
fn Territory.is_usable(self, cover: Cover) -> Bool {
  at = @spots[cover].at
  @has_line_to(cover) and @stretches.all(line => line.ends_at(cover) or not line.runs_under(at))
}

fn Territory.has_line_to(self, junction: Junction) -> Bool {
  @stretches.any(line => line.ends_at(junction))
}

fn Stretch.runs_under(self, plant: Vec2) -> Bool {
  to_ends = min((@curve.start - plant).length(), (@curve.end - plant).length())
  to_ends < plant_reach or @curve.comes_within(plant_reach, plant, pieces: 16)
}

fn lay_out(plot: Plot, edit rng: Rng) -> Territory {
  unplaced = Spot { at: plot.center, grain: Vec2.zero(), food: 0 }
  var territory = Territory { center: plot.center, spots: List.filled(junction_count, unplaced) }
  territory.lay_loop(plot, edit rng)

  // The refuge is inside some loops, and at the end of the longest branch on others.
  off_loop: [Junction; 5] = if rng.chance(0.3) {
    [refuge, 8, 9, 10, 11]
  } else {
    [8, refuge, 9, 10, 11]
  }

  territory.lay_branches(plot, off_loop[1..], edit rng)
  territory.lay_shortcuts(off_loop[0], edit rng)
  territory.place_nests(edit rng)
  territory
}

// A stretch as a shrew remembers it when it's clear, from one of its ends to the other.
pub fn Territory.leg(self, stretch: Size, from: Junction) -> Leg {
  line = @stretches[stretch]
  Leg { stretch, from, to: if from == line.from { line.to } else { line.from }, time: line.steps }
}

pub fn Territory.span(self, leg: Leg) -> Span {
  line = @stretches[leg.stretch]
  from: F32 = if leg.from == line.from { 0 } else { 1 }
  Span { stretch: leg.stretch, curve: line.curve, from, to: 1 - from, steps: line.steps }
}

fn around_loop(k: Int) -> Junction { on_loop[k.floor_mod(on_loop.size)] }

fn Territory.lay_loop(edit self, plot: Plot, edit rng: Rng) {
  first_angle = chance.between(edit rng, 0, tau)

  // A loop has a waist, which leaves room outside it for long branches.
  (long_way, pinch) = (chance.between(edit rng, 0, tau), chance.between(edit rng, 0.1, 0.26))
  for k, junction in on_loop {
    angle = first_angle + (F32(k) + chance.between(edit rng, -0.15, 0.15)) * tau / 7
    room = min(plot.reach(direction(angle)), 28) - 3.5
    share = chance.between(edit rng, 0.8, 1) - pinch * (1 - cos(2 * angle - long_way)) * 0.8
    @spots[junction].at = @center + direction(angle) * (room * share)
  }

  for k, junction in on_loop {
    past = @spots[around_loop(k + 1)].at - @spots[around_loop(k - 1)].at
    @spots[junction].grain = past.normalize_or_zero()
  }

  for k, junction in on_loop {
    @stretches.push(@join(:circuit, junction, around_loop(k + 1)))
  }
}

// Branches go out into the corners of the plot. Each tip can be reached from the junctions on both
// sides of it, if there's room.
fn Territory.lay_branches(edit self, plot: Plot, tips: [Junction], edit rng: Rng) {
  corners = List.filled_by(on_loop.size, k => @corner_after(k, plot))
  for rank, corner in corners.sorted_by(corner => -corner.room)[..tips.size] {
    tip = tips[rank]
    @spots[tip] = Spot { at: corner.at, grain: corner.grain, food: 0 }
    if corner.room < 5.5 { continue }
    side = rng.below(2)
    @stretches.push(@join(:branch, around_loop(corner.after + side), tip))
    if corner.room > 10 {
      @stretches.push(@join(:shortcut, around_loop(corner.after + 1 - side), tip))
    }
  }
}

// The farthest place that lies out beyond one stretch of the loop, and how far beyond it that is.
data Corner { after: Int, at: Vec2, grain: Vec2, room: F32 }

fn Territory.corner_after(self, k: Int, plot: Plot) -> Corner {
  curve = @stretches[k].curve
  middle = curve.at(0.5) - @center
  toward = middle.normalize_or_zero()
  distance = plot.reach(toward) - 3
  at = @center + toward * distance
  Corner { after: k, at, grain: curve.direction(0.5), room: distance - middle.length() }
}

// Shortcuts cross the loop, some of them by way of the spot in its middle.
fn Territory.lay_shortcuts(edit self, middle: Junction, edit rng: Rng) {
  @spots[middle] = Spot {
    at: @center + chance.in_disc(edit rng, 2.5),
    grain: direction(chance.between(edit rng, 0, tau)),
    food: 0,
  }

  var pairs = List<(Junction, Junction)>()
  for k, junction in on_loop {
    pairs.extend([(junction, middle), (junction, around_loop(k + 3))])
  }

  rng.shuffle(edit pairs)

  // The lines that touch cover would save the most time, so they get the first claim on the room.
  pairs.sort_by(((from, to)) => not is_cover(from) and not is_cover(to))

  for (from, to) in pairs {
    line = @join(:shortcut, from, to)
    if @has_room_for(line, middle) { @stretches.push(line) }
  }
}

// A shrew only turns or stops at a junction, so a line mustn't cross another, or pass by the spot
// in the middle, which may be a plant.
fn Territory.has_room_for(self, line: Stretch, middle: Junction) -> Bool {
  if line.to != middle and line.curve.comes_within(plant_room, @spots[middle].at) { return false }
  if @stretches.any(other => other.curve.ends_cross(line.curve)) { return false }

  // It's bound to meet others at its ends, so only its middle has to keep clear of them.
  for k in 0..3 {
    point = line.curve.at(0.38 + F32(k) * 0.12)
    if @stretches.any(other => other.curve.comes_within(elbow_room, point)) { return false }
  }

  true
}

// Nests come last, since there may have been no room for a line to a spot. The richest ones are off
// the loop.
fn Territory.place_nests(edit self, edit rng: Rng) {
  for junction in 0..junction_count {
    if is_cover(junction) or not @has_line_to(junction) { continue }
    if not on_loop.has(junction) {
      @spots[junction].food = 4 + rng.below(7)
    } else if rng.chance(0.6) {
      @spots[junction].food = 4
    }
  }
}

fn Territory.join(self, kind: Kind, from: Junction, to: Junction) -> Stretch {
  (start, end) = (@spots[from], @spots[to])
  straight = (end.at - start.at).normalize_or_zero()
  bend: F32 = if kind == :circuit { 1 } else { 0.52 }
  leaving = with_grain(straight, start.grain, bend)
  curve = Curve(start.at, leaving, end.at, with_grain(straight, end.grain, bend))
  Stretch { kind, from, to, curve, steps: (curve.length() * steps_per_cell).to_int_clamped(1, 999) }
}

fn with_grain(straight: Vec2, grain: Vec2, bend: F32) -> Vec2 {
  straight.mix(grain * sign(grain.dot(straight)), bend).normalize_or_zero()
}
