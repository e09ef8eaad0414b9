// What's under the picture: the count of bats, the night's lesson, the snakes and the one button.
import ./climate
import ./game
import ./hunt { Hunt }
import ./nights
import ./pressing
import ./season { last_night }
import ./session { Session }

pub view Tally() {
  colony = game.current.hunt.colony

  <section class="tally" aria-label="The colony">
    <div class="bar" aria-hidden="true">
      <span class="inside" style.flex-grow={colony.inside}></span>
      <span class="flying" style.flex-grow={colony.flying.size}></span>
      <span class="caught" style.flex-grow={colony.caught}></span>
      <span class="escaped" style.flex-grow={colony.escaped}></span>
    </div>
    <ul>
      <li class="inside"><b>"{colony.inside}"</b>" inside"</li>
      <li class="flying"><b>"{colony.flying.size}"</b>" flying"</li>
      <li class="caught"><b>"{colony.caught}"</b>" caught"</li>
      <li class="escaped"><b>"{colony.escaped}"</b>" escaped"</li>
      <li class="total"><b>"{colony.size}"</b>" in all"</li>
    </ul>
  </section>
}

pub view Controls() {
  <section class="controls" aria-label="Tonight">
    <Lesson/>
    <Roster/>
    <TheButton/>
  </section>
}

view Lesson() {
  <div class="lesson">
    match game.current.venue {
      :night(index) => {
        <h2><small>"Night {index + 1} "</small>{nights.all[index].title}</h2>
        <p>{nights.all[index].lesson}</p>
      }
      :season(run) => {
        <h2><small>"Season {run.season} "</small>"Night {run.night} of {last_night}"</h2>
        <p>{climate.weather_on(run.season, run.night).line}</p>
        <p class="best">{game.best.text()}</p>
      }
    }
  </div>
}

view Roster() {
  <ol class="roster" aria-label="The snakes">
    for i, snake in game.current.hunt.snakes key i {
      state = state_of(game.current.hunt, i)
      <li
        class.next={has_turn(game.current.hunt, i)}
        class.fed={snake.is_fed()}
        style.color={snake.perch.species.skin}
      >
        <b>{snake.perch.species.title}</b>" "<small>{state}</small>
      </li>
    }
  </ol>
}

fn has_turn(hunt: Hunt, index: Int) -> Bool {
  hunt.outcome is none and hunt.next_in_line() == index
}

fn state_of(hunt: Hunt, index: Int) -> Literal {
  match hunt.snakes[index].stage {
    :fed => "fed"
    :lunging => "lunging"
    :climbing => "climbing"
    :ready => if has_turn(hunt, index) { "next" } else { "hungry" }
  }
}

// The button is never disabled, since it would lose the focus.
view TheButton() {
  <button
    id="the-button"
    class="primary"
    class.resting={is_resting(game.current)}
    autofocus
    on.pointerdown={pressing.hear_down(event)}
    on.click={pressing.hear_click_on_button(event)}
  >
    {label(game.current)}
    <small aria-hidden="true">"Space, or tap the picture"</small>
  </button>
}

fn is_resting(session: Session) -> Bool {
  match session.action() {
    :strike => session.hunt.next_snake()?.stage != :ready
    :wait => true
    else => false
  }
}

fn label(session: Session) -> Text {
  match session.action() {
    :start => "Start the hunt"
    :strike if session.hunt.next_snake()?.stage == :climbing => "Climbing back…"
    :strike => session.cue()?.words else "Strike"
    :resume => "Resume"
    :wait => "The hunt is over"
    :retry if session.venue is :season(_) => "Replay the season"
    :retry => "Hunt again"
    :go_on(:night(next)) => "On to night {next + 1}"
    :go_on(:season(next)) => "On to night {next.night}"
    :open_season => "On to a season"
  }
}
