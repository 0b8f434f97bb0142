// Turns the pointer's events into input, which waits here until the next frame takes it.
import extra/gestures
import ./input { Input, Tool }

pub var tool = Tool.shake

var waiting: List<Input> = []
var pointers = gestures.Pointers.new()

// While this is false, a drag moves the camera.
var is_using_tool = false

pub fn send(input: Input) { @waiting.push(input) }

pub fn take_input() -> List<Input> {
  if @waiting.is_empty() { [] } else { replace(edit @waiting, []) }
}

pub fn choose(chosen: Tool) { @tool = chosen }

// A second finger or any other button of a mouse moves the camera, whatever the tool is.
pub fn press(event: PointerEvent) {
  @pointers.press(event)
  @is_using_tool = @pointers.count() == 1 and event.button == 0 and @tool != :look
  send(if @is_using_tool { :press(@tool, event.x, event.y) } else { :cancel })
}

pub fn move(event: PointerEvent) {
  motion = @pointers.move(event) else return
  send(if @is_using_tool { :drag(event.x, event.y) } else { :move(motion) })
}

pub fn lift(event: PointerEvent) {
  is_tap = @pointers.lift(event)
  send(if is_tap and not @is_using_tool { :watch(event.x, event.y) } else { :lift })
}

pub fn cancel(event: PointerEvent) {
  @pointers.cancel(event)
  send(:cancel)
}

pub fn scroll(event: PointerEvent) {
  event.prevent_default()
  send(:move(gestures.wheel(event, always_zooms: true)))
}
