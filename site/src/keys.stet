// The keyboard: the page's shortcuts, and drawing without a pointer.
import widgets/shortcuts { Command, Keys }
import ./project
import ./stroke { move_cursor }
import ./tools { Tool }

pub type Shortcut = tool(Tool) | undo | redo | back_out

pub const commands: List<Command<Shortcut>> = Tool.all.map(tool_command) + [
  Command { id: Shortcut.undo, label: "Undo", keys: "mod+z" },
  Command { id: Shortcut.redo, label: "Redo", keys: "mod+shift+z" },
  Command { id: Shortcut.back_out, label: "Cancel", keys: "escape" },
]

fn tool_command(tool: Tool) -> Command<Shortcut> {
  Command {
    id: :tool(tool),
    label: tool.label,
    keys: Keys.of(tool.shortcut) else panic("not a key"),
  }
}

var listener = shortcuts.Listener()

pub fn press_on_page(event: KeyEvent) {
  // Escape belongs to the field, which would lose its entry if the selection went.
  if event.in_text_field { return }
  match @listener.press(event, commands) else return {
    :tool(tool) => tools.choose(tool)
    :undo => project.undo_change()
    :redo => project.redo_change()
    :back_out => if stroke.is_under_way { stroke.cancel() } else { tools.choose(:select) }
  }
}

pub fn press_on_map(event: KeyEvent) {
  stroke.turn_to_keys()
  stride = if event.shift { 5 } else { 1 }
  match event.key {
    "ArrowLeft" => move_cursor(-stride, 0)
    "ArrowRight" => move_cursor(stride, 0)
    "ArrowUp" => move_cursor(0, -stride)
    "ArrowDown" => move_cursor(0, stride)
    "Enter" | " " => if not event.repeat { stroke.mark() }
    else => return
  }

  event.prevent_default()
  event.stop_propagation()
}
