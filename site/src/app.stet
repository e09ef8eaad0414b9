import widgets/tooltips
import ./commands
import ./game
import ./help { Help }
import ./panel { Controls, Tally }
import ./stage { Stage }
import ./toolbar { Toolbar }

view Page() {
  <main
    class="dark"
    on.keydown={commands.hear_key(event)}
    on.keydown.space.prevent={if not event.repeat { game.press() }}
    on.keydown.enter.prevent={if not event.repeat { game.press() }}
  >
    <Toolbar/>
    <Stage/>
    <Tally/>
    <Controls/>
    if commands.shows_help { <Help/> }
    <tooltips.Tooltips/>
  </main>
}
