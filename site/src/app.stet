import widgets/tooltips
import ./commands
import ./game
import ./help { Help }
import ./keeping
import ./panel { Controls, Tally }
import ./shelf
import ./sound
import ./stage { Stage }
import ./toolbar { Toolbar }

// Nothing is saved but a win that the player has just earned, the run that it leaves waiting, and
// the choice to mute.
claim never uses Storage.set except [game.save_win, game.save_score, shelf.store, sound.toggle]
claim never uses shelf.store except [shelf.add, shelf.remove, shelf.spread]
claim never uses keeping.keep except [game.save_run]
claim never uses shelf.add except [keeping.keep]
claim never uses shelf.remove except [keeping.release]

// Every tone is scheduled in the one function that heeds that choice.
claim never uses sound.start except [sound.play]

view Page() {
  <main
    class="dark"
    on.keydown={commands.hear_key(event)}
    on.keydown.space.prevent={if not event.repeat { game.press() }}
    on.keydown.enter.prevent={if not event.repeat { game.press() }}
  >
    <Toolbar/>
    <Stage/>
    <Tally/>
    <Controls/>
    if commands.shows_help { <Help/> }
    <tooltips.Tooltips/>
  </main>
}
