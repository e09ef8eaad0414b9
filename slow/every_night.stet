// Makes all 99,990 nights of all the seasons, and plays each one's demonstration with the largest
// colony. It takes about five minutes on four cores:
//
//     stet build slow/every_night.stet -o tmp/every_night && tmp/every_night
import parallel
import /site/src/caves
import /site/src/hunt { Cave, Hunt }
import /site/src/plan { Plan }
import /site/src/season { NightNumber, SeasonNumber }
import /site/src/stream { Course }

// An attempt plays under two hunts of 750 ticks. That bounds how long a night takes to open.
const most_attempts = 5

data Trial { name: Text, attempts: Int, rings: Text = "", is_won_on_gold: Bool = false }

fn try_night(number: SeasonNumber, night: NightNumber) -> Trial {
  name = "season {number}, night {night}"
  for attempt in 0..most_attempts {
    plan = caves.attempted(number, night, attempt) else continue
    rings = plan.cave.perches.map(perch => "{perch.target.x} {perch.target.y}").join(" ")
    return Trial {
      name,
      attempts: attempt + 1,
      rings: "{rings} {plan.cave.stream.level} {plan.cave.stream.speed}",
      is_won_on_gold: is_won_on_gold(plan, 600 + 300 * night),
    }
  }

  Trial { name, attempts: most_attempts }
}

// This doesn't go by the plan's own check. The win has to come before the 300th bat is out.
fn is_won_on_gold(plan: Plan, bats: Size) -> Bool {
  var hunt = Hunt(Cave { ..plan.cave, bats }), gold_meals = 0
  while hunt.outcome is none {
    if plan.strikes.has(hunt.ticks) { _ = hunt.strike() }
    biter = hunt.snakes.first_where(snake => snake.is_biting())
    gold = if biter is none { [] } else { gold_courses(hunt) }
    hunt.advance()
    if biter is none { continue }
    left = hunt.colony.flying.map(bat => bat.course)
    gold_meals += gold.count(course => course.x < 1000.0 and not left.has(course.advanced()))
  }

  gold_meals > 0 and hunt.outcome is some(:won(to_spare)) and to_spare > bats - 300
}

fn gold_courses(hunt: Hunt) -> List<Course> {
  hunt.colony.flying.filter(bat => bat.is_startled() and not bat.is_pup).map(bat => bat.course)
}

fn main() -> u8 {
  trials = parallel.map(List.filled_by(99990, i => i), i => try_night(1 + i / 10, 1 + i % 10))
  for attempts in 1..=most_attempts {
    these = trials.filter(trial => trial.attempts == attempts)
    some_names = these[..min(these.size, 5)].map(trial => trial.name).join("; ")
    Console.print("{these.size} took {attempts.with_noun("attempt", "attempts")}: {some_names}")
  }

  unfair = trials.filter(trial => not trial.is_won_on_gold)
  for trial in unfair { Console.print("No fair cave: {trial.name}") }
  different = Set.of(trials.map(trial => trial.rings)).size
  Console.print("{different} different caves, and {unfair.size} unfair nights")
  if unfair.is_empty() and different == trials.size { 0 } else { 1 }
}
