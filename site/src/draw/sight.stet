// What every shader needs to know about the frame that's being drawn.
import shading { Camera2d, Vec2, saturate, smoothstep, vec2 }

// Shadows fall this way, for each cell of height.
pub const shadow_slant = vec2(0.6, 0.8)

// A territory's paths, plants and nests are drawn if its center is this near the picture. In the
// page's wood, none of them reaches farther from there.
const territory_margin: F32 = 40

// Where the branches are being shaken, and how hard, from 0.0 to 1.0.
pub data Tremor { at: Vec2 = Vec2.zero(), strength: F32 = 0 }

pub fn Tremor.near(self, at: Vec2) -> F32 { @strength * smoothstep(55, 10, (at - @at).length()) }

// `pixel` is the width of one pixel, in cells, and `time` is in seconds. `between` is how far the
// frame is from the last tick but one to the last, from 0.0 to 1.0.
pub data Sight { camera: Camera2d, pixel: F32, time: F32, between: F32, tremor: Tremor }

pub fn Sight.center(self) -> Vec2 { @camera.top_left + @camera.size / 2 }

// Whether anything within `margin` of a place could be in the picture.
pub fn Sight.shows(self, at: Vec2, margin: F32) -> Bool {
  (at.x - @camera.top_left.x - @camera.size.x / 2).abs() < @camera.size.x / 2 + margin
    and (at.y - @camera.top_left.y - @camera.size.y / 2).abs() < @camera.size.y / 2 + margin
}

pub fn Sight.shows_territory(self, center: Vec2) -> Bool { @shows(center, territory_margin) }

// How much of a pixel a shape covers, if the pixel's middle is this far outside it.
pub fn Sight.coverage(self, outside: F32) -> F32 { saturate(0.5 - outside / @pixel) }

// This is 1.0 where single leaves can be made out, and fades to 0.0 as the camera pulls back.
pub fn Sight.detail(self) -> F32 { smoothstep(0.42, 0.35, @pixel) }

// The same for the polish on the paths, which can be made out from much farther away.
pub fn Sight.paths(self) -> F32 { smoothstep(750, 500, @camera.size.x) }
