// A loop 0-2-3-4-0 through the den, with a branch from 3 out to 5.
fn loop_with_branch() -> Network {
  links: List<(Junction, Junction)> = [(0, 2), (2, 3), (3, 4), (4, 0), (3, 5)]
  var network = Network()
  for stretch, (from, to) in links {
    leg = Leg { stretch, from, to, time: if stretch == 0 { 30 } else { 40 } }
    network = network.learning(leg) else panic("each leg joins the last")
  }

  network
}

fn stops(route: Route) -> List<Junction> { [route.exit.junction] + route.legs.map(leg => leg.to) }

test "a shrew turns back only if that's quicker" {
  network = loop_with_branch()
  near_two = network.escape(Exit { junction: 2, time: 20 }, Exit { junction: 3, time: 20 })
  expect near_two.turns_back and stops(near_two) == [2, 0]
  near_four = network.escape(Exit { junction: 3, time: 10 }, Exit { junction: 4, time: 30 })
  expect not near_four.turns_back and stops(near_four) == [4, 0]
}

test "a shortcut is taken once it's known, and not while it's being opened" {
  network = loop_with_branch()
  expect stops(network.escape(Exit { junction: 5, time: 19 }, none)) == [5, 3, 2, 0]
  opened = network.learning(Leg { stretch: 9, from: 5, to: 1, time: 20 }) else panic("it joins")
  expect stops(opened.escape(Exit { junction: 3, time: 0 }, none)) == [3, 5, 1]
}

test "a stretch that's remembered as slow is avoided" {
  slow = Leg { stretch: 0, from: 0, to: 2, time: 90 }
  network = loop_with_branch().learning(slow) else panic("it joins")
  expect network.legs.size == 10
  expect stops(network.escape(Exit { junction: 3, time: 0 }, none)) == [3, 4, 0]
}

test "a stretch can be given up unless another depends on it" {
  broken = loop_with_branch().forgetting(2) else panic("the loop has another side")
  expect not broken.has(2) and broken.time_to_cover(5) == 110
  expect broken.forgetting(1) is none
  expect broken.forgetting(4)?.reaches_cover(5) == false
}

test "a stretch that joins on to nothing can't be learned" {
  expect loop_with_branch().learning(Leg { stretch: 9, from: 7, to: 8, time: 1 }) is none
}

test "paths that lead to different covers and don't meet aren't one whole" {
  expect loop_with_branch().is_whole_from(5) and not loop_with_branch().is_whole_from(1)
  split =
    loop_with_branch().learning(Leg { stretch: 9, from: 1, to: 8, time: 5 }) else panic("it joins")
  expect not split.is_whole_from(0) and not split.is_whole_from(8)
}

test "each kept stretch is listed once, from its lower junction, in the order that it was learned" {
  slow = Leg { stretch: 0, from: 2, to: 0, time: 90 }
  network = loop_with_branch().learning(slow) else panic("it joins")
  expect network.kept().map(leg => (leg.stretch, leg.from, leg.to))
    == [(1, 2, 3), (2, 3, 4), (3, 0, 4), (4, 3, 5), (0, 0, 2)]
}
