// A simple player, which demonstrates each night, and coaches a person through the first two.
import ./forecast { Forecast }
import ./hunt { Hunt }
import ./world { Point }

// A reason to strike.
pub table Cue | words: Str {
  bite        | "Now!"
  feint       | "Feint!"
  pass        | "Strike to pass"
}

// It takes a sure catch, waits for a fold that's on its way, and feints for a hungry neighbor. A
// snake that can't feint strikes at nothing, to hand the turn to one that can.
pub fn advice(hunt: Hunt, outlook: Forecast) -> Cue? {
  snake = try hunt.next_snake()
  here = snake.perch.target
  if snake.stage != :ready or hunt.outcome is not none { return none }
  if outlook.catches { return :bite }
  if hunt.colony.flying.any(bat => bat.is_startled() and bat.course.x < here.x) { return none }

  hungry = hunt.snakes.filter(other => not other.is_fed()).map(other => other.perch.target)
  if hungry.any(there => can_feint(hunt, here, there)) {
    if outlook.bend == :up { :feint } else { none }
  } else {
    if hungry.any(there => can_feint(hunt, there, here)) { :pass } else { none }
  }
}

// A feint has to reach down into the stream, and its fold carries much further forward than back.
fn can_feint(hunt: Hunt, from: Point, to: Point) -> Bool {
  from != to and from.y >= hunt.cave.stream.level - 20.0 and -170.0 < to.x - from.x < 350.0
}
