// What's above the picture: the title, and the choice of night.
import ./game
import ./nights
import ./stars { Stars }

pub view Toolbar() {
  // In here, Space and Enter press whichever button has the focus, and don't strike.
  <header on.keydown.space={event.stop_propagation()} on.keydown.enter={event.stop_propagation()}>
    <h1>"Snakes " <i>"at the"</i> " Cave Mouth"</h1>
    <Nights/>
  </header>
}

view Nights() {
  <nav aria-label="Nights">
    for i, night in nights.all key i {
      <button
        class="plain"
        aria-label="Night {i + 1}: {night.title}, {game.records.stars(i)} of 3 stars"
        aria-pressed={game.current.index == i}
        on.click={game.choose_night(i)}
      >
        "{i + 1}"
        <small><Stars earned={game.records.stars(i)}/></small>
      </button>
    }
  </nav>
}
