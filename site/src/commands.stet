// What the toolbar's buttons and their keys do.
import widgets/shortcuts { Command }
import ./game
import ./sound

pub type Tool = pause | restart | mute | help

pub live all = [
  Command { id: Tool.pause, label: "Pause or resume", keys: "p" },
  Command {
    id: Tool.restart,
    label: if game.current.venue is :season(_) {
      "Restart the season"
    } else {
      "Restart the night"
    },
    keys: "r",
  },
  Command { id: Tool.mute, label: if sound.is_muted { "Unmute" } else { "Mute" }, keys: "m" },
  Command { id: Tool.help, label: "How to play", keys: "?" },
]

pub var shows_help = false
var listener = shortcuts.Listener()

pub fn hear_key(event: KeyEvent) {
  if not event.repeat and @listener.press(event, @all) is some(tool) { use_tool(tool) }
}

pub fn use_tool(tool: Tool) {
  // The focus goes back to the one button, so that the next Space strikes.
  Window.focus("the-button")
  match tool {
    :pause if game.current.phase == :paused => game.press()
    :pause => game.pause()
    :restart => game.restart()
    :mute => sound.toggle()
    :help => {
      game.pause()
      @shows_help = true
    }
  }
}

pub fn close_help() {
  @shows_help = false
  Window.focus("the-button")
}
