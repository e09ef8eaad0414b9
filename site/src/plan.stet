// A cave together with a way to win it, and the check that a season's cave has to pass.
import ./bat { Bat }
import ./hunt { Cave, Hunt }
import ./snake { Perch, bite_radius, lunge_ticks }

// A demonstration opens on this tick, so a plan's strikes all come later.
pub const demonstration_opening_tick = 200

// `strikes` are the ticks on which the button is pressed.
pub data Plan { cave: Cave, strikes: List<Int> }

// Takes a hunt through its next tick as this plan says.
pub fn Plan.step(self, edit hunt: Hunt) {
  if @strikes.has(hunt.ticks) { _ = hunt.strike() }
  hunt.advance()
}

// Whether the rings are apart, and the strikes win on at least one gold bat with bats to spare.
//
// A colony's size makes no difference to a hunt until its last bat is out. So a plan that leaves
// bats to spare does just the same with any larger colony.
pub fn Plan.is_fair(self) -> Bool {
  claim if result { are_apart(@cave.perches) }

  if not are_apart(@cave.perches) or @strikes.any(tick => tick <= demonstration_opening_tick) {
    return false
  }

  var hunt = Hunt(@cave), has_eaten_gold = false
  while hunt.outcome is none and hunt.colony.inside > 0 {
    is_biting = hunt.snakes.any(snake => snake.is_biting())
    gold = if is_biting { hunt.colony.flying.filter(is_folded) } else { [] }
    @step(edit hunt)
    if gold.any(bat => is_eaten(bat, hunt)) { has_eaten_gold = true }
  }

  has_eaten_gold and hunt.outcome is some(:won(to_spare)) and to_spare > 0
}

// Whether a bat is gold, and already was before a lunge that's now ending.
fn is_folded(bat: Bat) -> Bool {
  not bat.is_pup and bat.alarm is some(alarm) and alarm.ticks > lunge_ticks
}

// Whether a bat that was flying a tick ago has gone from this hunt, without escaping.
fn is_eaten(bat: Bat, hunt: Hunt) -> Bool {
  course = bat.course.advanced()
  not course.is_finished() and not hunt.colony.flying.any(other => other.course == course)
}

pub fn are_apart(perches: [Perch]) -> Bool {
  claim result == (every j in 0..perches.size {
    every i in 0..j { perches[i].target.distance_to(perches[j].target) > 54.0 }
  })

  for j, right in perches {
    if not perches[..j].all(left => left.target.distance_to(right.target) > 2.0 * bite_radius) {
      return false
    }
  }

  true
}
