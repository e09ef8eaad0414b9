// What a strike would do if it were made now. It's found by trying one on a copy of the hunt, so it
// can't disagree with the rules.
import ./bat { Alarm, Bat, Direction }
import ./hunt { Hunt }
import ./snake { Snake }
import ./world { Point }

// `bend` is the way that more of the bats that it startled would be going when the jaws close.
pub data Forecast { catches: Bool = false, bend: Direction? = none }

pub fn of(hunt: Hunt) -> Forecast {
  // Nothing is foretold of a strike that can't be made.
  claim if result != Forecast {} {
    hunt.outcome is none and hunt.next_snake() is some(snake) and snake.stage == :ready
  }

  // The trial lunge comes to an end, so a forecast can't hang the page.
  claim terminates

  index = hunt.next_in_line() else return Forecast {}
  var trial = copy hunt
  if not trial.strike() { return Forecast {} }
  while trial.snakes[index].stage == :lunging {
    decreases ticks_left_in_lunge(trial.snakes[index])

    trial.advance()
  }

  alarms = alarms_raised(hunt, trial, hunt.snakes[index].perch.target)
  lean = alarms.sum(alarm => alarm.direction.sign)
  Forecast {
    catches: trial.snakes[index].is_fed(),
    bend: if lean < 0.0 { :up } else if lean > 0.0 { :down } else { none },
  }
}

spec fn ticks_left_in_lunge(snake: Snake) -> Int {
  if snake.stage == :lunging { max(15 - snake.ticks, 1) } else { 0 }
}

// The alarms in `trial` that its strike at `target` began, except for swerves that come anyway.
fn alarms_raised(hunt: Hunt, trial: Hunt, target: Point) -> List<Alarm> {
  elapsed = trial.ticks - hunt.ticks
  anyway = startled_with_no_strike(hunt, elapsed)
  trial.colony.flying.filter_map(bat => {
    alarm = try bat.alarm
    if alarm.source != target or alarm.ticks >= elapsed { return none }
    twin = anyway.first_where(other => other.course == bat.course)
    if twin?.alarm is some(other) and other.is_same_swerve(alarm) { none } else { alarm }
  })
}

// The bats that earlier strikes will startle in the next `ticks`, as they'll be by then.
fn startled_with_no_strike(hunt: Hunt, ticks: Int) -> List<Bat> {
  // Mostly there's nothing to startle one, which saves playing the hunt a second time.
  is_stirred = hunt.snakes.any(snake => snake.stage == :lunging)
    or hunt.colony.flying.any(bat => bat.is_spreading_alarm())
  if not is_stirred { return [] }

  var left_alone = copy hunt
  for _ in 0..ticks { left_alone.advance() }
  left_alone.colony.flying.filter(bat => bat.alarm is some(alarm) and alarm.ticks < ticks)
}
