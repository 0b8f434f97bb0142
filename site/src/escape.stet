// A shrew's dash for cover. The route is fixed when it bolts, so a leaf can trip it but can't turn
// it aside.
import shading { Vec2 }
import ./curve { Span }
import ./litter { Litter }
import ./network { Route }
import ./promises
import ./routes { Cover, Leg }
import ./territory { Territory }
import ./trip { time_per_heap }

pub const steps_per_tick = 2
pub const stumble_ticks = 10

// A heap that tripped a shrew, and the stretch that it was running along.
pub data Stumble { at: Vec2, stretch: Size }

// `spans` is the route as it lies on the ground, and `step` counts along them all. After a stumble,
// the shrew is held up for `pause` more ticks.
pub type Escape {
  pub readonly route: Route,
  pub readonly spans: List<Span>,
  pub readonly step: Int = 0,
  pub readonly stumbles: List<Stumble> = [],
  pub readonly pause: Int = 0,
}
  claim @step >= 0 and @pause >= 0
  claim every stumble in @stumbles {
    any span in @spans { span.stretch == stumble.stretch }
  }

// `to_exit` leads from where the shrew is to the junction at which the route's legs begin.
pub fn Escape.new(take route: Route, to_exit: Span?, territory: Territory) -> Escape {
  var spans = route.legs.map(leg => territory.span(leg))
  if to_exit is some(span) and span.steps > 0 { spans.insert(0, span) }
  Escape { route, spans }
}

pub fn Escape.cover(self) -> Cover { @route.legs.last()?.to else @route.exit.junction }

pub fn Escape.is_over(self) -> Bool { @step >= @spans.sum(span => span.steps) }

// A shrew that's scared on its doorstep has no steps to run, and only ducks back under cover.
pub fn Escape.is_run(self) -> Bool { not @spans.is_empty() }

pub fn Escape.is_stumbling(self) -> Bool { @pause > 0 }

pub fn Escape.is_clean(self) -> Bool { @stumbles.is_empty() }

// A leg as the shrew remembers it after this run. Unless it ran the whole stretch, the heaps that
// it knew of may still be there.
pub fn Escape.as_seen(self, leg: Leg, territory: Territory) -> Leg {
  steps = territory.stretches[leg.stretch].steps
  time = steps + @stumbles.count(stumble => stumble.stretch == leg.stretch) * time_per_heap
  has_run_it_all = @spans.any(span => span.stretch == leg.stretch and span.steps == steps)
  Leg { ..leg, time: if has_run_it_all { time } else { max(time, leg.time) } }
}

// The span that the shrew is on and how far along it, or none once it's under cover.
pub fn Escape.place(self) -> (Span, Int)? {
  claim identical(result, promises.place_along(@spans, @step))
  claim if result is some((span, step)) { 0 <= step < span.steps } else { promises.is_at_end(self) }

  var step = @step
  for span in @spans {
    if step < span.steps { return (span, step) }
    step -= span.steps
  }

  none
}

// Runs for one tick.
pub fn Escape.advance(edit self, litter: Litter) {
  claim promises.runs_for_a_tick(old self, self, litter)

  if @pause > 0 {
    @pause -= 1
    return
  }

  for k in 0..steps_per_tick {
    invariant identical(self, Escape { ..old self, step: old @step + k })
    invariant every step in old @step..@step { not promises.is_heap_next(@spans, step, litter) }

    (span, step) = @place() else return
    @step += 1
    if trip.meets_leaf(span, step + 1, litter) {
      @stumbles.push(Stumble { at: span.at(step + 1), stretch: span.stretch })
      @pause = stumble_ticks
      return
    }
  }
}
