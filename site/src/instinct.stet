// A simple player, which shows how each night can be won before a person takes over.
import ./forecast { Forecast }
import ./hunt { Hunt }
import ./world { Point }

// It takes a sure catch, waits for a fold that's on its way, and feints for a hungry neighbor. A
// snake that can't feint strikes at nothing, to hand the turn to one that can.
pub fn wants_to_strike(hunt: Hunt, outlook: Forecast) -> Bool {
  snake = hunt.next_snake() else return false
  here = snake.perch.target
  if outlook.catches { return true }
  if hunt.colony.flying.any(bat => bat.is_startled() and bat.course.x < here.x) { return false }

  hungry = hunt.snakes.filter(other => not other.is_fed()).map(other => other.perch.target)
  if hungry.any(there => can_feint(hunt, here, there)) { return outlook.bend == :up }
  hungry.any(there => can_feint(hunt, there, here))
}

// A feint has to reach down into the stream, and its fold carries much further forward than back.
fn can_feint(hunt: Hunt, from: Point, to: Point) -> Bool {
  from != to and from.y >= hunt.cave.stream.level - 20.0 and -100.0 < to.x - from.x < 350.0
}
