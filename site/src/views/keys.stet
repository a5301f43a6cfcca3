// The keyboard's shortcuts.
import widgets/shortcuts { Command }
import ../focus
import ../world

pub type Action = play | hurry | earlier | later | next_day | back

pub const commands: List<Command<Action>> = [
  Command { id: :play, label: "Play or pause", keys: "p" },
  Command { id: :hurry, label: "Hurry", keys: "h" },
  Command { id: :earlier, label: "Half an hour earlier", keys: "," },
  Command { id: :later, label: "Half an hour later", keys: "." },
  Command { id: :next_day, label: "Next day", keys: "n" },
  Command { id: :back, label: "Back to the whole day", keys: "escape" },
]

var listener = shortcuts.Listener()

pub fn press(event: KeyEvent) {
  chosen = @listener.press(event, commands) else return
  match chosen {
    :play => world.toggle_playing()
    :hurry => world.toggle_hurrying()
    :earlier => world.set_clock(world.minute - 30)
    :later => world.set_clock(world.minute + 30)
    :next_day => world.start_next_day()
    :back => focus.show(:whole_day)
  }
}
