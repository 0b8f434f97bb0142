// What the keys do. The toolbar's buttons run the same commands.
import extra/gestures { Motion }
import widgets/shortcuts { Command }
import ./controls { Mode }
import ./input { Tool }

pub type Action = choose(Mode) | hold(Tool) | watch | offer_ants | records | pause | hurry | help

pub const all: List<Command<Action>> = [
  Command { id: Action.choose(:shake), label: "Choose leaves", keys: "1" },
  Command { id: Action.choose(:hawk), label: "Choose the hawk", keys: "2" },
  Command { id: Action.choose(:look), label: "Choose watching", keys: "3" },
  Command { id: Action.hold(:shake), label: "Shake leaves in the middle", keys: "s" },
  Command { id: Action.hold(:hawk), label: "Send a hawk over the middle", keys: "h" },
  Command { id: Action.watch, label: "Watch the shrew in the middle", keys: "w" },
  Command { id: Action.offer_ants, label: "Offer ants to the watched shrew", keys: "a" },
  Command { id: Action.records, label: "Show records", keys: "r" },
  Command { id: Action.pause, label: "Pause", keys: "p" },
  Command { id: Action.hurry, label: "Run four times as fast", keys: "f" },
  Command { id: Action.help, label: "Help", keys: "?" },
]

pub var shows_records = false
pub var is_paused = false
pub var is_hurried = false
pub var shows_help = false

// How many seconds pass in the wood for each real one.
pub live pace: F64 = if @is_paused { 0 } else if @is_hurried { 4 } else { 1 }

var listener = shortcuts.Listener()

// The code of the key that's holding a tool down.
var held_key: Text? = none

// A key that's let go in another window is never reported.
task let_go_on_leaving {
  loop {
    await Window.wait_for(["blur"])
    let_go()
  }
}

pub fn press(event: KeyEvent) {
  if @listener.press(event, all) is some(action) {
    if event.repeat { return }
    run(action)
    if action is :hold(_) { @held_key = event.code }
  } else if camera_motion(event) is some(motion) {
    controls.send(:move(motion))
  }
}

// No button has any use for the camera's keys, so they count as the page's wherever the focus is.
fn camera_motion(event: KeyEvent) -> Motion? {
  (width, height) = Window.size()
  gestures.key(KeyEvent { ..event, target_is_self: true }, F64(width), F64(height))
}

pub fn release(event: KeyEvent) {
  if @held_key == event.code { let_go() }
}

fn let_go() {
  if @held_key.take() is not none { controls.send(:let_go) }
}

pub fn run(action: Action) {
  match action {
    :choose(mode) => controls.choose(mode)
    :hold(tool) => controls.send(:hold(tool))
    :watch => watch_middle()
    :offer_ants => controls.send(:offer_ants)
    :records => @shows_records = not @shows_records
    :pause => @is_paused = not @is_paused
    :hurry => @is_hurried = not @is_hurried
    :help => @shows_help = not @shows_help
  }
}

fn watch_middle() {
  (width, height) = Window.size()
  controls.send(:watch(F64(width) / 2, F64(height) / 2))
}
