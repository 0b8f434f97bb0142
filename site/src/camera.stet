// The part of the wood that the window shows. The wood always fills the window.
import shading { Camera2d, Vec2, vec2 }
import extra/gestures { Motion }
import extra/zoomable/zoom { Extent, Zoom }

// How many of the window's pixels a cell of litter covers at first, and at most.
const first_cell_pixels = 6.25
const most_cell_pixels = 28.0

// One territory is about this many cells across, with some room around it.
const close_up_cells = 64.0

// Where the camera is gliding to.
data Goal { at: Vec2, cell_pixels: F64, seconds_left: F64 = 1.2 }

pub type Camera { wood: Vec2, width: F64, height: F64, zoom: Zoom = Zoom(), goal: Goal? = none }

pub fn Camera.new(wood: Vec2, width: F64, height: F64) -> Camera {
  var camera = Camera { wood, width: max(width, 1.0), height: max(height, 1.0) }
  camera.aim(wood / 2, first_cell_pixels)
  camera
}

// How many pixels a cell covers when the camera is all the way out.
fn Camera.least_cell_pixels(self) -> F64 { max(@width / F64(@wood.x), @height / F64(@wood.y)) }

pub fn Camera.cell_pixels(self) -> F64 { @least_cell_pixels() * @zoom.scale }

// Shakes and hawks cover this many times as much ground from far away, so that they can be seen.
pub fn Camera.reach(self) -> F32 { F32(6 / @cell_pixels()).clamp(1, 3.5) }

pub fn Camera.center(self) -> Vec2 { @place_at(@width / 2, @height / 2) }

fn Camera.across(self) -> Extent { Extent(@width, F64(@wood.x) * @least_cell_pixels()) }

fn Camera.down(self) -> Extent { Extent(@height, F64(@wood.y) * @least_cell_pixels()) }

// The place in the wood that's under a pixel of the window.
pub fn Camera.place_at(self, x: F64, y: F64) -> Vec2 {
  across = zoom.point_at(x, @zoom.x, @zoom.scale, @across())
  down = zoom.point_at(y, @zoom.y, @zoom.scale, @down())
  vec2(F32(across), F32(down)) * @wood
}

pub fn Camera.view(self) -> Camera2d {
  top_left = @place_at(0, 0)
  Camera2d { top_left, size: @place_at(@width, @height) - top_left }
}

pub fn Camera.move(edit self, motion: Motion) {
  @goal = none
  @follow(motion)
}

fn Camera.follow(edit self, motion: Motion) {
  @zoom.follow(motion, @across(), @down(), most_cell_pixels / @least_cell_pixels())
}

// Puts a place as near the middle of the window as the wood's edges allow.
pub fn Camera.aim(edit self, at: Vec2, cell_pixels: F64) {
  @zoom = Zoom(cell_pixels / @least_cell_pixels(), F64(at.x / @wood.x), F64(at.y / @wood.y))
  @follow(Motion { x: @width / 2, y: @height / 2 })
}

pub fn Camera.close_in_on(edit self, at: Vec2) {
  @goal = Goal { at, cell_pixels: @close_up_pixels() }
}

fn Camera.close_up_pixels(self) -> F64 { min(@width, @height) / close_up_cells }

// Whether the wood's bottom edge would keep a place below the middle of a close-up.
pub fn Camera.stops_short_of(self, at: Vec2) -> Bool {
  F64(@wood.y - at.y) * @close_up_pixels() < @height / 2
}

// A factor of 0 goes all the way out.
pub fn Camera.zoom_by(edit self, factor: F64) {
  cell_pixels = (@goal?.cell_pixels else @cell_pixels()) * factor
  @goal = Goal {
    at: @center(),
    cell_pixels: min(max(cell_pixels, @least_cell_pixels()), most_cell_pixels),
  }
}

pub fn Camera.can_zoom_in(self) -> Bool { @cell_pixels() < most_cell_pixels * 0.99 }

pub fn Camera.can_zoom_out(self) -> Bool { @zoom.scale > 1.01 }

// Closes some of the gap to the goal, if there is one.
pub fn Camera.glide(edit self, seconds: F64) {
  goal = @goal else return
  share = 1 - (seconds * -7).exp()
  cell_pixels = @cell_pixels() * (goal.cell_pixels / @cell_pixels()).pow(share)
  @aim(@center().mix(goal.at, F32(share)), cell_pixels)
  seconds_left = goal.seconds_left - seconds
  @goal = if seconds_left > 0 { Goal { ..goal, seconds_left } } else { none }
}

// Things stay the same size when the window changes.
pub fn Camera.resize(edit self, width: F64, height: F64) {
  if (width, height) == (@width, @height) or width < 1 or height < 1 { return }
  (center, cell_pixels) = (@center(), @cell_pixels())
  (@width, @height) = (width, height)
  @aim(center, cell_pixels)
}
