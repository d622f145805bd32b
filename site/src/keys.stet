// The keyboard's shortcuts.
import widgets/shortcuts { Command, Listener }
import ./choice
import ./game
import ./gestures
import ./history
import ./padlocks
import ./rig
import ./rules/band { Singer }
import ./speakers
import ./views/desk

pub type Action =
  | drop
  | back_out
  | choose(Singer)
  | nudge(rope: Int, pull: Int)
  | lock
  | undo
  | redo
  | mute

pub live commands = [Command { id: Action.drop, label: "Drop them, or stop", keys: "d" }][..]
  + Singer.all.map(singer => Command {
    id: Action.choose(singer),
    label: "Choose {singer.label}",
    keys: "{Int(singer) + 1}",
  })
  + [
    Command { id: Action.nudge(-1, 0), label: "Less rope", keys: "up" },
    Command { id: Action.nudge(1, 0), label: "More rope", keys: "down" },
    Command { id: Action.nudge(0, 1), label: "More pull", keys: "left" },
    Command { id: Action.nudge(0, -1), label: "Less pull", keys: "right" },
    Command { id: Action.lock, label: "Lock or unlock", keys: "l" },
    Command { id: Action.undo, label: "Undo", keys: "mod+z" },
    Command { id: Action.redo, label: "Redo", keys: "mod+shift+z" },
    Command { id: Action.mute, label: "Sound on or off", keys: "m" },
    Command { id: Action.back_out, label: "Give up a drag, or rewind", keys: "escape" },
  ]

var listener = Listener()

pub fn press(event: KeyEvent) {
  action_wanted = @listener.press(event, @commands) else return

  // Holding D would otherwise start and stop the show many times a second.
  if event.repeat and action_wanted is :drop | :lock | :mute { return }
  match action_wanted {
    :drop => game.drop_or_stop()
    :back_out => back_out()
    :choose(singer) => {
      choice.choose(singer)
      desk.take_focus_from_sliders(singer)
    }
    :nudge(rope, pull) => rig.nudge(rope, pull)
    :lock => padlocks.toggle(copy choice.singer)
    :undo => history.undo()
    :redo => history.redo()
    :mute => speakers.toggle()
  }
}

fn back_out() {
  gestures.cancel()
  game.stop()
  game.rehearse(0)
}

// A slider that has the focus keeps the arrow keys for itself, until a singer's number is pressed.
pub fn keep_arrows(event: KeyEvent) {
  if event.key.starts_with("Arrow") { event.stop_propagation() }
}
