// The keyboard's shortcuts.
import widgets/shortcuts { Command }
import ../model/painting { Shape }
import ./desk
import ./hand { Tool }
import ./open_stroke

pub type Action = pick(Tool) | shape(Shape) | undo | redo | cancel

pub const commands: List<Command<Action>> = [
  Command { id: :pick(:inspect), label: "Inspect", keys: "i" },
  Command { id: :pick(:paint(:stone)), label: "Sound stone", keys: "1" },
  Command { id: :pick(:paint(:rubble)), label: "Rubble", keys: "2" },
  Command { id: :pick(:paint(:mortar)), label: "Weak mortar", keys: "3" },
  Command { id: :pick(:paint(:opening)), label: "Opening", keys: "4" },
  Command { id: :pick(:hang(:treble)), label: "Treble", keys: "5" },
  Command { id: :pick(:hang(:tenor)), label: "Tenor", keys: "6" },
  Command { id: :pick(:hang(:bourdon)), label: "Bourdon", keys: "7" },
  Command { id: :shape(:pen), label: "Pen", keys: "p" },
  Command { id: :shape(:brush), label: "Brush", keys: "b" },
  Command { id: :shape(:block), label: "Block", keys: "k" },
  Command { id: :shape(:fill), label: "Fill", keys: "f" },
  Command { id: :undo, label: "Undo", keys: "mod+z" },
  Command { id: :redo, label: "Redo", keys: "mod+shift+z" },
  Command { id: :cancel, label: "Abandon a stroke", keys: "escape" },
]

var listener = shortcuts.Listener()

pub fn hear(event: KeyEvent) {
  chosen = @listener.press(event, commands) else return
  match chosen {
    :pick(tool) => hand.pick_tool(tool)
    :shape(shape) => hand.pick_shape(shape)
    :undo => desk.undo_step()
    :redo => desk.redo_step()
    :cancel => open_stroke.discard()
  }
}
