// How far a run of a season got, and the best so far, which is kept between visits.
import json { Json }
import ./hunt { Outcome }
import ./season { NightNumber, Run, SeasonNumber, newcomers }

// `to_spare` is for the last of the nights that were won.
pub data Score { season: SeasonNumber, nights: NightNumber, to_spare: Size }
pub Score is Json

// A run's score once its night has ended so. It has none until it has won a night.
pub fn of(run: Run, outcome: Outcome) -> Score? {
  claim (result is none) == (run.night == 1 and outcome == :lost)
  claim if outcome is :won(to_spare) and result is some(score) {
    score.season == run.season and score.nights == run.night and score.to_spare == to_spare
  }

  match outcome {
    :won(to_spare) => Score { season: run.season, nights: run.night, to_spare }
    :lost => Score {
      season: run.season,
      nights: try NightNumber.of(run.night - 1),
      to_spare: run.bats - newcomers,
    }
  }
}

pub proof fn a_loss_keeps_the_score_of_the_night_before(run: Run, to_spare: Size) {
  require to_spare <= run.bats

  claim if run.after_win(to_spare) is some(next) { of(next, :lost) == of(run, :won(to_spare)) }
}

pub fn Score.text(self) -> Text {
  "{@nights.with_noun("night", "nights")} with {@to_spare} to spare"
}

pub data Best { score: Score? = none }
pub Best is Json

pub fn Best.add(edit self, score: Score) {
  // Nights count first, and then bats. A tie keeps the earlier score.
  claim @score
    == (if old @score is some(best)
        and (best.nights > score.nights
          or (best.nights == score.nights and best.to_spare >= score.to_spare)) {
            best
          } else {
            score
          })

  // No run, however many bats it spares, costs the player a night of their best.
  claim @score is some(after) and after.nights >= max(score.nights, old @score?.nights else 0)

  if @score is some(best) and (score.nights, score.to_spare) <= (best.nights, best.to_spare) {
    return
  }

  @score = score
}

pub fn Best.text(self) -> Text {
  best = @score else return "You have no best season yet."
  "Your best is {best.text()}, in season {best.season}."
}
