// What has happened in a hunt between two looks at it.
import ./hunt { Outcome }
import ./season { last_night }
import ./session { Session }

// A catch says how many snakes are now fed. A finale follows the win that completes a season.
pub type Event = lunge | miss | meal(Int) | win | loss | finale

pub data Counts { strikes: Int, misses: Int, caught: Int, outcome: Outcome?, is_last_night: Bool }

pub fn counts_of(session: Session) -> Counts {
  hunt = session.hunt
  Counts {
    strikes: hunt.strikes,
    misses: hunt.snakes.sum(snake => snake.misses),
    caught: hunt.colony.caught,
    outcome: hunt.outcome,
    is_last_night: session.venue is :season(run) and run.night == last_night,
  }
}

pub fn between(before: Counts, after: Counts) -> List<Event> {
  var events = List<Event>()
  if after.strikes > before.strikes { events.push(:lunge) }
  if after.misses > before.misses { events.push(:miss) }
  if after.caught > before.caught { events.push(:meal(after.caught)) }
  if before.outcome is none and after.outcome is some(outcome) {
    events.push(if outcome == :lost { :loss } else { :win })
    if outcome != :lost and after.is_last_night { events.push(:finale) }
  }

  events
}
