// What a season's night has come to: the next colony, or the end of the season.
import ./game
import ./hunt { Outcome }
import ./score
import ./season { Run, last_night, newcomers }

pub view SeasonResult(run: Run, outcome: Outcome) {
  <div class="season-result">
    match outcome {
      :won(to_spare) if run.after_win(to_spare) is some(next) => {
        <Moons won={run.night}/>
        <h2>"Every snake is fed"</h2>
        <p>
          "{to_spare} to spare + {newcomers} newcomers = {next.bats} bats for night {next.night}"
        </p>
      }
      :won(_) => {
        <div class="finale">
          <Moons won={run.night}/>
          <h2>"The season is complete"</h2>
        </div>
        <FinalScore run={run} outcome={outcome}/>
      }
      :lost => {
        <Moons won={run.night - 1}/>
        <h2>"A hungry night ends the season"</h2>
        <FinalScore run={run} outcome={outcome}/>
      }
    }
  </div>
}

view FinalScore(run: Run, outcome: Outcome) {
  <p>"Season {run.season}: {score.of(run, outcome)?.text() else "no nights won"}."</p>
  <p>{game.best.text()}</p>
}

// A moon for each night, which is full if that night has been won.
view Moons(won: Int) {
  <div class="moons" role="img" aria-label="{won} of {last_night} nights won">
    for night in 1..=last_night {
      <span class.full={night <= won} style.animation-delay="{900 + 120 * night}ms"></span>
    }
  </div>
}
