// What the viewer can do. Positions are in pixels from the window's top left corner.
import extra/gestures { Motion }

pub type Tool = shake | hawk

pub type Input =
  | press(tool: Tool, x: F64, y: F64)
  | drag(x: F64, y: F64)
  | lift
  // The press turned out to be the start of a pinch.
  | cancel
  // A key holds a tool over the middle of the window, and then lets it go.
  | hold(Tool)
  | let_go
  | move(Motion)
  | zoom(factor: F64)
  | watch(x: F64, y: F64)
  | stop_watching
  | offer_ants
