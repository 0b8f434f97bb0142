// Turns the pointer's events into input, which waits here until the next frame takes it.
import extra/gestures
import ./input { Input, Tool }

// What a press on the wood does. With no tool, a drag moves the camera and a tap chooses a shrew.
pub table Mode | tool: Tool? | label: Str     | hint: Str {
  shake        | :shake      | "Shake leaves" | "Hold or drag to shake leaves down."
  hawk         | :hawk       | "Fly the hawk" | "Tap to send a hawk over, or hold to steer it."
  look         | none        | "Watch one"    | "Tap a shrew to watch it, or drag to look around."
}

pub var mode = Mode.shake

var waiting: List<Input> = []
var pointers = gestures.Pointers.new()

// While this is false, a drag moves the camera.
var is_using_tool = false

pub fn send(input: Input) { @waiting.push(input) }

pub fn take_input() -> List<Input> {
  if @waiting.is_empty() { [] } else { replace(edit @waiting, []) }
}

pub fn choose(chosen: Mode) { @mode = chosen }

// A second finger or any other button of a mouse moves the camera, whatever the mode is.
pub fn press(event: PointerEvent) {
  @pointers.press(event)
  tool = if @pointers.count() == 1 and event.button == 0 { @mode.tool } else { none }
  @is_using_tool = tool is not none
  send(if tool is some(used) { :press(used, event.x, event.y) } else { :cancel })
}

pub fn move(event: PointerEvent) {
  motion = @pointers.move(event) else return
  send(if @is_using_tool { :drag(event.x, event.y) } else { :move(motion) })
}

pub fn lift(event: PointerEvent) {
  is_tap = @pointers.lift(event)
  send(if is_tap and not @is_using_tool { :watch(event.x, event.y) } else { :lift })
}

pub fn cancel(event: PointerEvent) {
  @pointers.cancel(event)
  send(:cancel)
}

pub fn scroll(event: PointerEvent) {
  event.prevent_default()
  send(:move(gestures.wheel(event, always_zooms: true)))
}
