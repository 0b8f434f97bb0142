// The wood's clock, which turns the viewer's seconds into ticks.
import ./woodland { ticks_per_second }

// A hidden tab gets no frames, and a slow one shouldn't fall further and further behind.
const longest_frame = 0.1

// `unspent` is the time that has passed since the last tick, counted in ticks.
pub type Ticker { unspent: F64 = 0 }

pub fn Ticker.new() -> Ticker { Ticker {} }

// `pace` is how many seconds pass in the wood for each real one.
pub fn Ticker.add_frame(edit self, seconds: F64, pace: F64) {
  @unspent += min(seconds, longest_frame) * pace * ticks_per_second
}

// Returns false if no tick is due.
pub fn Ticker.take_tick(edit self) -> Bool {
  is_due = @unspent >= 1
  if is_due { @unspent -= 1 }
  is_due
}

// How far it is from the last tick to the next, from 0.0 to 1.0, once none is due.
pub fn Ticker.between(self) -> F32 { F32(@unspent) }
