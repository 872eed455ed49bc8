// Playing by keyboard.
import widgets/shortcuts { Command, Listener }
import ./play
import ./rules/geometry { xy }
import ./tools { Tool }

pub type Action =
  | pick_up(Tool)
  | nudge(across: Int, down: Int)
  | throw
  | tap_bow
  | bounce
  | take_back

const nudge_distance = 30.0

pub const commands: List<Command<Action>> = [
  Command { id: :pick_up(:ruffle), label: "Pick up the mitten", keys: "r" },
  Command { id: :pick_up(:comb), label: "Pick up the comb", keys: "c" },
  Command { id: :throw, label: "Throw a snowball", keys: "s" },
  Command { id: :tap_bow, label: "Clip on a bow, or take one off", keys: "t" },
  Command { id: :bounce, label: "Bounce him", keys: "b" },
  Command { id: :take_back, label: "Oops! Take back the last stroke", keys: "z" },
  Command { id: :nudge(-1, 0), label: "Stroke left", keys: "left" },
  Command { id: :nudge(1, 0), label: "Stroke right", keys: "right" },
  Command { id: :nudge(0, -1), label: "Stroke up", keys: "up" },
  Command { id: :nudge(0, 1), label: "Stroke down", keys: "down" },
]

var listener = Listener()

pub fn press(event: KeyEvent) {
  chosen = @listener.press(event, commands) else return
  match chosen {
    :pick_up(tool) => play.pick_up(tool)
    :nudge(across, down) =>
      play.nudge(xy(F64(across), F64(down)) * nudge_distance, event.time_stamp)
    :throw => play.throw_from_hand()
    // A held key would flick one bow on and off.
    :tap_bow => if not event.repeat { play.tap_bow_from_hand() }
    :bounce => play.bounce()
    // A held key would go on taking back the rest of a stroke.
    :take_back => if not event.repeat { play.take_back() }
  }
}
