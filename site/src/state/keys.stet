// The keyboard's shortcuts. The help sheet is drawn from these same lists.
import widgets/shortcuts { Command }
import ../play/aim { Tool }
import ../rules/space { Axis }
import ./asking
import ./cutting
import ./game
import ./mailing
import ./packing

pub type Action =
  | tool(Tool)
  | walk(dx: F64, dy: F64)
  | undo
  | redo
  | turn(Axis)
  | nudge(rightward: F64, away: F64)
  | raise(Int)
  | find_fit
  | pack
  | trim
  | put_back
  | ask
  | show_move
  | make_move
  | finish

// Each does what a drag of so many pixels would.
const walking: List<Command<Action>> = [
  Command { id: :walk(50.0, 0.0), label: "Walk to the left", keys: "[" },
  Command { id: :walk(-50.0, 0.0), label: "Walk to the right", keys: "]" },
  Command { id: :walk(0.0, 25.0), label: "Look from higher up", keys: "\{" },
  Command { id: :walk(0.0, -25.0), label: "Look from lower down", keys: "}" },
]

pub const in_the_workshop: List<Command<Action>> = [
  Command { id: :tool(:saw), label: "Saw", keys: "1" },
  Command { id: :tool(:chisel), label: "Chisel", keys: "2" },
  Command { id: :tool(:rejoin), label: "Rejoin", keys: "3" },
  Command { id: :tool(:lift), label: "Pick up", keys: "4" },
  Command { id: :put_back, label: "Put back, or wipe the chalk", keys: "escape" },
  Command { id: :undo, label: "Undo", keys: "mod+z" },
  Command { id: :redo, label: "Redo", keys: "mod+shift+z" },
] + walking

pub const while_holding: List<Command<Action>> = [
  Command { id: :turn(:z), label: "Spin", keys: "s" },
  Command { id: :turn(:x), label: "Tip", keys: "t" },
  Command { id: :turn(:y), label: "Roll", keys: "r" },
  Command { id: :nudge(-1.0, 0.0), label: "Move left", keys: "left" },
  Command { id: :nudge(1.0, 0.0), label: "Move right", keys: "right" },
  Command { id: :nudge(0.0, 1.0), label: "Move away", keys: "up" },
  Command { id: :nudge(0.0, -1.0), label: "Move nearer", keys: "down" },
  Command { id: :raise(1), label: "Raise", keys: "shift+up" },
  Command { id: :raise(-1), label: "Lower", keys: "shift+down" },
  Command { id: :find_fit, label: "Find a fit", keys: "f" },
  Command { id: :pack, label: "Pack it", keys: "p" },
  Command { id: :trim, label: "Trim and pack", keys: "c" },
]

pub const at_the_counter: List<Command<Action>> = [
  Command { id: :ask, label: "Ask the postmaster", keys: "a" },
  Command { id: :show_move, label: "Show a move", keys: "m" },
  Command { id: :make_move, label: "Do it", keys: "d" },
  Command { id: :finish, label: "Finish for me", keys: "shift+d" },
]

var listener = shortcuts.Listener()

live commands: List<Command<Action>> = if mailing.mailed is not none {
  walking
} else if packing.held is none {
  in_the_workshop + at_the_counter
} else {
  in_the_workshop + at_the_counter + while_holding
}

// This stands apart, so that the proofs about what a key does needn't look into the lists of keys.
fn action_for(event: KeyEvent) -> Action? { @listener.press(event, @commands) }

pub fn press(event: KeyEvent) {
  chosen = action_for(event) else return
  match chosen {
    :tool(tool) => cutting.choose(tool)
    :walk(dx, dy) if mailing.mailed is not none => mailing.drag(dx, dy)
    :walk(dx, dy) if packing.held is not none => packing.walk(dx, dy)
    :walk(dx, dy) => cutting.drag(dx, dy)
    :undo => game.undo()
    :redo => game.redo()
    :turn(axis) => packing.turn(axis)
    :nudge(rightward, away) => packing.nudge(rightward, away)
    :raise(by) => packing.raise(by)
    :find_fit => packing.find_fit()
    :pack => packing.pack()
    :trim => packing.trim()
    :ask => asking.ask()
    :show_move => asking.show_move()
    :make_move => asking.make_move()
    :finish => asking.finish()
    // Escape may still be down from closing a question.
    :put_back => if not event.repeat { packing.put_back() }
  }
}

pub fn press_on_house(event: KeyEvent) { aim(event, cutting.step, cutting.use_target) }

pub fn press_on_box(event: KeyEvent) {
  if @listener.press(event, walking) is some(:walk(dx, dy)) {
    packing.walk(dx, dy)
    event.stop_propagation()
  } else {
    aim(event, packing.step, packing.take_out_target)
  }
}

// The arrow keys step through all that could be clicked in a picture, and Enter stands for the
// click.
fn aim(event: KeyEvent, step: fn(Int), use: fn()) {
  // While a chunk is held, the arrow keys move that.
  if packing.held is not none { return }
  match event.key {
    "ArrowRight" | "ArrowDown" => step(1)
    "ArrowLeft" | "ArrowUp" => step(-1)
    "Enter" | " " => use()
    else => return
  }

  event.prevent_default()
  event.stop_propagation()
}
