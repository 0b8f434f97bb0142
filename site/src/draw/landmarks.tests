// This test runs a nest's shader on the CPU.
import shading { vec2 }
import ../helpers { first_seen, plain_sight }

// How many places of a grid have an ant on them, over the nest at which a shrew is standing.
fn ant_cover(shrew: Shrew, now: Int) -> Int {
  sight = plain_sight(0.01)
  nest = nests_in_sight([shrew], now, sight).first_where(nest => nest.at == shrew.at())
    else panic("it should be at a nest")
  places = List.filled_by(61 * 61, k => vec2(F32(k % 61 - 30), F32(k / 61 - 30)) * 0.05)
  places.count(at => nest.color_at(at, sight) != Nest { ..nest, ants: 0 }.color_at(at, sight))
}

fn has_eaten_nest_bare(shrew: Shrew) -> Bool {
  (food, now) = (shrew.territory.spots[shrew.junction].food, shrew.books.total())
  shrew.activity is :eating and food > 0 and shrew.larder.mouthfuls(shrew.junction, food, now) == 0
}

test "a nest that has just been eaten bare is drawn with no ants, and with ants once it has filled" {
  shrew = first_seen(has_eaten_nest_bare)
  now = shrew.books.total()
  expect ant_cover(shrew, now) == 0 and ant_cover(shrew, now + 1000) > 50
}
