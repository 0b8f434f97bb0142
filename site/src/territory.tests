import shading { vec2 }
import ./helpers { passes_under_cover }

type Place = Int where 0 <= it < 60

// A territory that's drawn by hand. Each place is a junction's column, row and food, and each line
// runs straight from one junction to another.
// Only this module may make a territory, so this can't be in helpers.tests.
pub fn sketch(places: [(F32, F32, Food)], lines: [(Junction, Junction)]) -> Territory {
  spots = List.filled_by(junction_count, junction => {
    (x, y, food) = places.get(junction) else (0, 0, 0)
    Spot { at: vec2(x, y), grain: Vec2.zero(), food }
  })

  stretches = lines.map(((from, to)) => {
    (start, end) = (spots[from].at, spots[to].at)
    along = (end - start).normalize_or_zero()
    steps = ((end - start).length() * steps_per_cell).to_int_clamped(1, 999)
    Stretch { kind: :branch, from, to, curve: Curve(start, along, end, along), steps }
  })

  Territory { center: spots[den].at, spots, stretches }
}

fn all_along(territory: Territory) -> List<Vec2> {
  territory.stretches.flat_map(line => List.filled_by(11, k => line.curve.at(F32(k) / 10)))
}

test "every territory has a closed, smooth loop through its den" (
  column: Place,
  row: Place,
  seed: u8,
) {
  var rng = random.new(seed)
  circuit = Territory(Plot(column, row), edit rng).stretches.filter(line => line.kind == :circuit)
  expect circuit.size == 7 and circuit[0].from == den
  for k, line in circuit {
    next = circuit[(k + 1) % 7]
    expect line.to == next.from and line.curve.end == next.curve.start
    expect line.curve.direction(1).dot(next.curve.direction(0)) > 0.999
  }
}

test "neighbors' paths are private, and never touch" (column: Place, row: Place, seed: u8) {
  var rng = random.new(seed)
  own = all_along(Territory(Plot(column, row), edit rng))
  for (across, down) in [(1, 0), (-1, 1), (0, 1), (1, 1)] {
    theirs = all_along(Territory(Plot(column + across, row + down), edit rng))
    expect own.all(point => theirs.all(other => (other - point).length() > 1))
  }
}

test "paths stay inside even the smallest wood" (seed: u8) {
  var rng = random.new(seed)
  size = plots.wood_size(1, 1)
  points = all_along(Territory(Plot(0, 0), edit rng))
  expect points.all(at => 4 < at.x < size.x - 4 and 4 < at.y < size.y - 4)
}

test "nearly every shrew has a shortcut that it could open" {
  var rng = random.new(1)
  territories = List.filled_by(100, k => Territory(Plot(k % 10, k / 10), edit rng))
  expect territories.count(land => land.stretches.any(line => line.kind == :shortcut)) >= 98
}

test "no shortcut runs under a refuge without leading to it" {
  var rng = random.new(1)
  for k in 0..400 {
    land = Territory(Plot(k % 20, k / 20), edit rng)
    for line in land.stretches.filter(line => line.kind == :shortcut and line.to != refuge) {
      points = List.filled_by(11, step => line.curve.at(0.25 + F32(step) / 20))
      expect points.all(point => (point - land.spots[refuge].at).length() > 4)
    }
  }
}

fn expect_usable_plants(row: Place, seed: u8) {
  var rng = random.new(seed)
  for column in 0..20 {
    land = Territory(Plot(column, row), edit rng)
    for cover in [den, refuge] {
      expect land.stretches.any(line => line.from == cover or line.to == cover)
    }

    expect not passes_under_cover(land)
  }
}

test "every plant has a line that leads to it, and none that only passes under it" (
  row: Place,
  seed: u8,
) {
  expect_usable_plants(row, seed)
}

test "a line that only just grazes a plant is noticed too" { expect_usable_plants(27, 112) }

// The junctions that a shrew could get to from its den, if it opened every line.
fn within_reach(land: Territory) -> Set<Junction> {
  var reached = Set.of([den])
  for _ in land.stretches {
    for line in land.stretches {
      if reached.has(line.from) { reached.add(line.to) }
      if reached.has(line.to) { reached.add(line.from) }
    }
  }

  reached
}

// A shrew burns 1 in each tick, and a nest gives back a twentieth of its food.
test "a shrew could walk to every nest, and find a third more ants than it needs at rest" (
  row: Place,
  seed: u8,
) {
  var rng = random.new(seed)
  for column in 0..20 {
    land = Territory(Plot(column, row), edit rng)
    reached = within_reach(land)
    for junction, spot in land.spots { expect spot.food == 0 or reached.has(junction) }
    expect 3 * land.spots.sum(spot => Int(spot.food)) >= 4 * 20
  }
}

test "all of a territory's lines are in its own plot, as the map of records finds that" (
  column: Place,
  row: Place,
  seed: u8,
) {
  var rng = random.new(seed)
  land = Territory(Plot(column, row), edit rng)
  for at in all_along(land) + [land.center] {
    site = plots.site_of(at)
    expect (site.column, site.row) == (column, row)
  }
}
