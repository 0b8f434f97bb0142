// Random numbers and places, for laying out and stirring the wood.
import math { tau }
import random { Rng }
import shading { Vec2, direction, sqrt }

pub fn between(edit rng: Rng, low: F32, high: F32) -> F32 { low + (high - low) * F32(rng.float()) }

// Any place in a disc around the origin.
pub fn in_disc(edit rng: Rng, radius: F32) -> Vec2 {
  (turn, spread) = rng.float32_pair()
  direction(turn * tau) * (sqrt(spread) * radius)
}
