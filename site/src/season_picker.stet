// The two ways to open a season: drawing its number, and typing it.
import icons { Icon }
import ./game
import ./season { last_number }

pub view SeasonPicker() {
  var typed = ""
  var is_refused = false

  fn open_typed() {
    if season.parse(@typed) is some(number) {
      @typed = ""
      game.choose_season(number)
    } else {
      Window.focus("season-number")
      @is_refused = true
    }
  }

  // The field can keep the focus while a tap resumes the hunt, so each key pauses it too.
  fn keep_key(event: KeyEvent) {
    event.stop_propagation()
    game.pause()
    if event.key == "Escape" { Window.focus("the-button") }
  }

  <form class="picker" on.submit={open_typed()}>
    <button
      type="button"
      class="plain draw"
      aria-pressed={game.current.venue is :season(_)}
      data-tip="Open a new season"
      on.click={game.choose_new_season()}
    >
      "Season"
    </button>
    <input
      id="season-number"
      aria-label="Season number"
      aria-invalid={@is_refused}
      aria-describedby="season-refusal"
      placeholder={if game.current.venue is :season(run) { "{run.season}" } else { "No." }}
      inputmode="numeric"
      enterkeyhint="go"
      autocomplete="off"
      value={edit @typed}
      on.focus={game.pause()}
      on.pointerdown={game.pause()}
      on.keydown={keep_key(event)}
      on.input={@is_refused = false}
      on.blur={@is_refused = false}
    />

    // Some phones' number pads have no Enter.
    <button class="plain go" aria-label="Open that season"><Icon name={icons.arrow_right}/></button>
    <div id="season-refusal" role="alert">
      if @is_refused { <p>"A season is a whole number from 1 to {last_number}."</p> }
    </div>
  </form>
}
