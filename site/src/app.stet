import widgets/tooltips
import ./commands
import ./game
import ./help { Help }
import ./kept/inbox
import ./kept/run_list
import ./kept/run_store
import ./kept/tab_run
import ./panel { Controls, Tally }
import ./sound
import ./stage { Stage }
import ./toolbar { Toolbar }

// Nothing is saved but a win that the player has just earned, the run that it leaves waiting, and
// the choice to mute.
claim never uses Storage.set except [
  game.save_stars,
  game.save_score,
  run_list.save,
  run_list.erase,
  sound.toggle,
]

claim never uses run_list.save except [inbox.add, inbox.move_to_own_keys, run_store.remove]
claim never uses run_list.erase except [inbox.move_to_own_keys, run_store.remove]

// A run has one way in, which starts at a win, and one way out.
claim never uses tab_run.keep except [game.save_run]
claim never uses run_store.add except [tab_run.keep]
claim never uses inbox.add except [run_store.add]
claim never uses run_store.remove except [tab_run.release]

// Every tone is scheduled in the one function that heeds that choice.
claim never uses sound.start except [sound.play]

view Page() {
  <main
    class="dark"
    on.keydown={commands.hear_key(event)}
    on.keydown.space.prevent={if not event.repeat { game.press() }}
    on.keydown.enter.prevent={if not event.repeat { game.press() }}
  >
    <Toolbar/>
    <Stage/>
    <Tally/>
    <Controls/>
    if commands.shows_help { <Help/> }
    <tooltips.Tooltips/>
  </main>
}
