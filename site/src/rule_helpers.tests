// What several files' tests share, apart from the steps on a page, which are in helpers.tests.
import json
import ./forecast
import ./hunt { Cave, Hunt }
import ./season { Run, SeasonNumber }
import ./snake { Perch }
import ./world { Point }

pub fn next_night(run: Run, to_spare: Int) -> Run {
  run.after_win(to_spare) else panic("the season is over")
}

// A run that has reached `night`, with `to_spare` bats from each night before.
pub fn run_at(number: SeasonNumber, night: Int, to_spare: Int) -> Run {
  var run = Run(number)
  for _ in 1..night { run = next_night(run, to_spare) }
  run
}

// A run as the browser holds it. It's spelled out, so that a change to the format fails a test.
pub fn stored_text(number: Int, night: Int, bats: Int) -> Text {
  json.fill(`{"runs":[{"season":?,"night":?,"bats":?}]}`, number, night, bats)
}

// The ticks at which a snake that's alone could eat by striking at a pup, even if the press came
// `slack` ticks early or late. The search stops once it has found `enough`.
pub fn fair_chances(cave: Cave, perch: Perch, slack: Int, enough: Int? = none) -> List<Int> {
  var hunt = Hunt(Cave { ..cave, perches: [perch] }), chances = List<Int>(), sure_for = 0
  while hunt.outcome is none and chances.size != enough {
    is_pup_near = hunt.colony.flying.any(bat => {
      bat.is_pup and bat.position().distance_to(perch.target - Point { x: 40.0, y: 0.0 }) < 50.0
    })

    sure_for = if is_pup_near and forecast.of(hunt).catches { sure_for + 1 } else { 0 }
    if sure_for == 2 * slack + 1 { chances.push(hunt.ticks - slack) }
    hunt.advance()
  }

  chances
}
