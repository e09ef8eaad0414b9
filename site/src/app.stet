import widgets/tooltips
import ./commands
import ./game
import ./help { Help }
import ./kept/inbox
import ./kept/run_list
import ./kept/run_store
import ./kept/tab_run
import ./panel { Controls, Tally }
import ./pressing
import ./sound
import ./stage { Stage }
import ./toolbar { Toolbar }

// Nothing is saved but a win that the player has just earned, the run that it leaves waiting, and
// the choice to mute.
claim never uses Storage.set except [
  game.save_stars,
  game.save_score,
  run_list.save,
  run_list.erase,
  sound.toggle,
]

claim never uses run_list.save except [inbox.add, inbox.move_to_own_keys, run_store.remove]
claim never uses run_list.erase except [inbox.move_to_own_keys, run_store.remove]

// A run has one way in, which starts at a win, and one way out.
claim never uses tab_run.keep except [game.save_run]
claim never uses run_store.add except [tab_run.keep]
claim never uses inbox.add except [run_store.add]
claim never uses run_store.remove except [tab_run.release]

// pressing.stet decides what's a press. Besides those, the pause tool resumes a hunt by one.
claim never uses game.press except [
  pressing.hear_key,
  pressing.hear_down,
  pressing.hear_click,
  pressing.hear_click_on_button,
  commands.use_tool,
]

// Every tone is scheduled in the one function that heeds that choice.
claim never uses sound.start except [sound.play]

view Page() {
  <main
    class="dark"
    on.keydown={commands.hear_key(event)}
    on.keydown.space.prevent={pressing.hear_key(event)}
    on.keydown.enter.prevent={pressing.hear_key(event)}
  >
    <Toolbar/>
    <Stage/>
    <Tally/>
    <Controls/>
    if commands.shows_help { <Help/> }
    <tooltips.Tooltips/>
  </main>
}
