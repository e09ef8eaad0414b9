// What a strike would do if it were made now. It's found by trying one on a copy of the hunt, so it
// can't disagree with the rules.
import ./bat { Direction }
import ./hunt { Hunt }

// `bend` is the way that most of the bats that it startled would go.
pub data Forecast { catches: Bool = false, bend: Direction? = none }

pub fn of(hunt: Hunt) -> Forecast {
  index = hunt.next_in_line() else return Forecast {}
  var trial = copy hunt
  if not trial.strike() { return Forecast {} }
  while trial.snakes[index].stage == :lunging { trial.advance() }

  elapsed = trial.ticks - hunt.ticks
  alarms = trial.colony.flying.filter_map(bat => bat.alarm).filter(alarm => alarm.ticks < elapsed)
  lean = alarms.sum(alarm => alarm.direction.sign)
  Forecast {
    catches: trial.snakes[index].is_fed(),
    bend: if lean < 0.0 { :up } else if lean > 0.0 { :down } else { none },
  }
}
