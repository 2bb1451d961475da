// The keyboard's shortcuts.
import widgets/shortcuts { Command }
import ./clock
import ./hand { Tool }
import ./sketching

pub type Shortcut = choose(Tool) | chalk | preview | undo | redo | mirror | play

pub const commands: List<Command<Shortcut>> = [
  Command { id: :choose(:drill(:green)), label: "Drill for green", keys: "1" },
  Command { id: :choose(:drill(:gold)), label: "Drill for gold", keys: "2" },
  Command { id: :choose(:drill(:russet)), label: "Drill for russet", keys: "3" },
  Command { id: :choose(:drill(:brown)), label: "Drill for brown", keys: "4" },
  Command { id: :choose(:press), label: "Press in acorns", keys: "5" },
  Command { id: :choose(:rub_out), label: "Rub out", keys: "6" },
  Command { id: :chalk, label: "Chalk first", keys: "c" },
  Command { id: :preview, label: "See it ripe", keys: "v" },
  Command { id: :undo, label: "Undo", keys: "mod+z" },
  Command { id: :redo, label: "Redo", keys: "mod+shift+z" },
  Command { id: :mirror, label: "Mirror left and right", keys: "m" },
  Command { id: :play, label: "Play or pause", keys: "p" },
]

var listener = shortcuts.Listener()

pub fn press(event: KeyEvent) {
  shortcut = @listener.press(event, commands) else return
  match shortcut {
    :choose(tool) => hand.choose(tool)
    :chalk => sketching.toggle_chalk()
    :preview => sketching.toggle_preview()
    :undo => sketching.step_back()
    :redo => sketching.step_forward()
    :mirror => hand.toggle_mirror()
    :play => clock.toggle_play()
  }
}
