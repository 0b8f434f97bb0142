// The ants at a territory's feeding spots. They come up at a steady rate, but only so many stay
// out, so a shrew that's slow to come round again misses some.
import ./routes { Junction, junction_count }

// A spot whose food is 1 takes this many ticks to yield a mouthful.
const ticks_per_mouthful = 120
const ticks_to_fill = 1000

// How fast a spot's ants come back.
pub type Food = Int where 0 <= it <= 10

// For each spot, the tick since which its ants have been gathering.
pub type Larder { since: List<Int> }

// Every spot is full at tick 0.
pub fn Larder.new() -> Larder {
  Larder { since: List.filled(junction_count, -ticks_to_fill) }
}

pub fn Larder.mouthfuls(self, spot: Junction, food: Food, now: Int) -> Int {
  min(now - @since[spot], ticks_to_fill) * food / ticks_per_mouthful
}

// Returns false if there's nothing to eat.
pub fn Larder.take_mouthful(edit self, spot: Junction, food: Food, now: Int) -> Bool {
  claim result == not identical(self, old self)

  if @mouthfuls(spot, food, now) <= 0 { return false }
  @since[spot] = max(@since[spot], now - ticks_to_fill) + ticks_per_mouthful / food
  true
}

expect Larder().mouthfuls(2, 6, 0) == 50
expect Larder().mouthfuls(2, 6, 99_999) == 50
expect Larder().mouthfuls(2, 0, 0) == 0

test "a spot can be eaten bare, and fills again" {
  var larder = Larder(), eaten = 0
  while larder.take_mouthful(2, 6, 0) { eaten += 1 }
  expect eaten == 50 and larder.mouthfuls(2, 6, 200) == 10 and larder.mouthfuls(3, 6, 0) == 50
}
