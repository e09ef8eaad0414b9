import ./game
import ./panel { Controls, Tally }
import ./stage { Stage }
import ./toolbar { Toolbar }

view Page() {
  <main
    class="dark"
    on.keydown.space.prevent={if not event.repeat { game.press() }}
    on.keydown.enter.prevent={if not event.repeat { game.press() }}
  >
    <Toolbar/>
    <Stage/>
    <Tally/>
    <Controls/>
  </main>
}
