// The keyboard's shortcuts.
import widgets/shortcuts { Command }
import ./game
import ./hand { Tool }

pub type Shortcut = take_tool(Tool) | undo_harvest | pause | hurry | let_go | help

pub const commands: List<Command<Shortcut>> = [
  Command { id: :take_tool(:cage), label: "Cage", keys: "1" },
  Command { id: :take_tool(:syrup), label: "Syrup", keys: "2" },
  Command { id: :take_tool(:comb), label: "Comb", keys: "3" },
  Command { id: :take_tool(:glass), label: "Glass", keys: "4" },
  Command { id: :take_tool(:harvest), label: "Harvest", keys: "5" },
  Command { id: :undo_harvest, label: "Undo harvest", keys: "u" },
  Command { id: :pause, label: "Pause or play", keys: "p" },
  Command { id: :hurry, label: "Fast forward", keys: "f" },
  Command { id: :let_go, label: "Put it back", keys: "escape" },
  Command { id: :help, label: "Help", keys: "?" },
]

var listener = shortcuts.Listener()

pub fn press(key: KeyEvent) {
  shortcut = @listener.press(key, commands) else return
  if key.repeat { return }
  match shortcut {
    :take_tool(tool) => hand.choose(tool)
    :undo_harvest => hand.undo_harvest()
    :pause => game.set_pace(if game.pace is :paused | :waiting { :normal } else { :paused })
    :hurry => game.set_pace(if game.pace == :fast { :normal } else { :fast })
    :let_go => hand.let_go()
    :help => game.show(:help)
  }
}
