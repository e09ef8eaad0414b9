import ./game
import ./panel { Controls, Tally }
import ./stage { Stage }

view Page() {
  <main
    class="dark"
    on.keydown.space.prevent={if not event.repeat { game.press() }}
    on.keydown.enter.prevent={if not event.repeat { game.press() }}
  >
    <header>
      <h1>"Snakes " <i>"at the"</i> " Cave Mouth"</h1>
    </header>
    <Stage/>
    <Tally/>
    <Controls/>
  </main>
}
