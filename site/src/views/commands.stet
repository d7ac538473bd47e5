// The keyboard shortcuts. The keys and the help sheet come from one list.
import widgets/shortcuts { Command, Keys }
import ../rules/grid { Side }
import ../rules/stroke { Tool }
import ../state/gesture
import ../state/hand
import ../state/mixing
import ../state/overlay
import ../state/workshop
import ./tool_labels { key_for, label_of }

pub type Action =
  | choose_tool(Tool)
  | choose_side(Side)
  | mirror_left_right
  | mirror_top_bottom
  | undo
  | redo
  | export
  | help

const fixed_commands: List<Command<Action>> = [
  Command { id: :mirror_left_right, label: "Mirror left and right", keys: "m" },
  Command { id: :mirror_top_bottom, label: "Mirror top and bottom", keys: "shift+m" },
  Command { id: :undo, label: "Undo", keys: "mod+z" },
  Command { id: :redo, label: "Redo", keys: "mod+shift+z" },
  Command { id: :export, label: "Export", keys: "x" },
  Command { id: :help, label: "Help", keys: "?" },
]

var listener = shortcuts.Listener()

pub live all = Tool.all.map(tool_command) + size_commands(workshop.icon.sides()) + fixed_commands

fn tool_command(tool: Tool) -> Command<Action> {
  Command { id: :choose_tool(tool), label: label_of(tool), keys: key_for(tool) }
}

fn size_commands(sides: [Side]) -> List<Command<Action>> {
  List.filled_by(sides.size, index => {
    side = sides[index]
    Command { id: Action.choose_side(side), label: "Open {side} px", keys: "{index + 1}" }
  })
}

pub fn press(event: KeyEvent) {
  // In the middle of a stroke, the only command is to drop it.
  if gesture.is_drawing {
    if event.key == "Escape" { gesture.cancel() }

    // Tab would scroll to the next control, and slide the board under the pointer.
    if event.key == "Tab" and gesture.is_dragging { event.prevent_default() }
    return
  }

  if @listener.press(event, @all) is some(chosen) { run(chosen) }
}

pub fn run(chosen: Action) {
  // A key leaves the focus in the color field, whose picker can close without a `change`.
  mixing.keep_trial()
  match chosen {
    :choose_tool(tool) => if hand.can_use(tool) { hand.choose_tool(tool) }
    :choose_side(side) => workshop.choose_side(side)
    :mirror_left_right => hand.toggle_left_right()
    :mirror_top_bottom => hand.toggle_top_bottom()
    :undo => workshop.undo_step()
    :redo => workshop.redo_step()
    :export => overlay.show(:export)
    :help => overlay.show(:help)
  }
}
