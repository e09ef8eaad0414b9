// A season's caves. Each is built around a way to win it: its snakes are hung one at a time, each
// where the strikes before it send a bat. That's only a good guess, so the plan is then checked.
import random { Rng }
import ./climate { Weather }
import ./hunt { Cave }
import ./plan { Plan, demonstration_opening_tick }
import ./season { NightNumber, SeasonNumber, newcomers }
import ./sketch { Chance, Sketch, pups_crossing, ticks_between_strikes, ticks_to }
import ./snake { Species }
import ./stream { Stream }

const snakes_by_night = [2, 2, 3, 3, 3, 4, 4, 4, 5, 5]

// Snakes hang between the wall and the creepers, with room for a waterfall between any two.
const first_column = 360
const last_column = 950
const least_gap = 95
const widest_gap = 190

// A later strike would hardly have bitten before the smallest colony's last bat came out.
const last_strike = 725

// A night's cave with the smallest colony that can be brought to it, and a way to win it.
pub fn of(number: SeasonNumber, night: NightNumber) -> Plan {
  claim result.is_fair() and result.cave.bats == 300
  claim result.cave.perches.size == [2, 2, 3, 3, 3, 4, 4, 4, 5, 5][night - 1]

  // slow/every_night.stet finds how many attempts this can take.
  var attempt = 0
  loop {
    if attempted(number, night, attempt) is some(plan) { return plan }
    attempt += 1
  }
}

pub fn attempted(number: SeasonNumber, night: NightNumber, attempt: Int) -> Plan? {
  var rng = random.stream(number * 100 + night, attempt)
  snakes = snakes_by_night[night - 1]
  plan = try propose(edit rng, climate.weather_on(number, night), snakes)
  is_right_size = plan.cave.bats == newcomers and plan.cave.perches.size == snakes
  if is_right_size and plan.is_fair() { plan } else { none }
}

// `columns` says how far across the cave each snake hangs. The first one feints on the tick
// `feint`, and hangs where `pup` will come by once the others have had their turns.
data Opening { columns: List<F64>, stream: Stream, feint: Int, pup: Chance }

// The first snake feints, the others eat from the folds, and then the first takes a pup.
fn propose(edit rng: Rng, weather: Weather, snakes: Int) -> Plan? {
  Opening { columns, stream, feint, pup } = draw_opening(edit rng, weather, snakes)
  behind_water = rng.below(snakes)
  sight = weather.draw_sight(edit rng, columns[behind_water] - 25.0)
  species = rng.sample(Species.all, snakes)

  var sketch = Sketch(Cave { perches: [], bats: newcomers, stream, sight })
  is_first_fed = sketch.hang(species[0], columns[0], Chance { tick: feint, y: pup.y })
  for i in 1..snakes {
    latest = pup.tick - ticks_between_strikes - 40 * (snakes - 1 - i)
    is_ambush = weather == :waterfall and i == behind_water
    meal = try rng.choice(best_meals(sketch, columns[i], latest, is_ambush))
    if not sketch.hang(species[i], columns[i], meal) { return none }
  }

  var plan = sketch.plan
  if not is_first_fed { plan.strikes.push(pup.tick) }
  plan
}

// This plays no hunt, so it costs little to draw again.
fn draw_opening(edit rng: Rng, weather: Weather, snakes: Int) -> Opening {
  loop {
    columns = draw_columns(edit rng, snakes)
    stream = weather.draw_stream(edit rng)
    arrival = max(demonstration_opening_tick, ticks_to(columns[0] + 60.0, stream.course(0)))
    feint = arrival + rng.between(24, 120 - 15 * snakes)
    found = pups_crossing(columns[0], stream, newcomers).first_where(pup => {
      is_in_stream(pup.y, stream) and feint + 80 * snakes <= pup.tick <= last_strike
    })

    if found is some(pup) { return Opening { columns, stream, feint, pup } }
  }
}

fn draw_columns(edit rng: Rng, snakes: Int) -> List<F64> {
  widest = min(widest_gap, (last_column - first_column) / (snakes - 1))
  gaps = List.filled_by(snakes - 1, _ => rng.between(least_gap, widest))
  first = rng.between(first_column, min(last_column - gaps.sum(), 680 - 50 * snakes))
  List.filled_by(snakes, i => F64(first + gaps[..i].sum()))
}

// The best kind of meal that a snake at `x` can strike at by the tick `latest`. A crowd of gold
// bats is easy to hit, and one that's clear of the stream makes a cave that needs its feints.
fn best_meals(sketch: Sketch, x: F64, latest: Int, is_ambush: Bool) -> List<Chance> {
  stream = sketch.plan.cave.stream

  // The second snake has to eat from the feint's fold. So a plan with no gold bat is given up
  // early, and not after it has been played through twice.
  with_pups = sketch.plan.cave.perches.size > 1
  meals = sketch.meals_crossing(x, with_pups).filter(meal => {
    meal.tick <= latest and can_hang_at(meal.y, stream, is_ambush)
  })

  crowded = meals.filter(meal => meals.count(other => is_beside(meal, other)) >= 3)
  folded_out = crowded.filter(meal => not is_in_stream(meal.y, stream))
  if not folded_out.is_empty() {
    folded_out
  } else if not crowded.is_empty() {
    crowded
  } else {
    meals
  }
}

fn is_in_stream(y: F64, stream: Stream) -> Bool { (y - stream.level).abs() <= 55.0 }

// A snake behind a waterfall hangs in the stream, where it can surprise a calm bat. Any other needs
// room under the roof, and pups have to pass its ring in case it's left until last.
fn can_hang_at(y: F64, stream: Stream, is_ambush: Bool) -> Bool {
  if is_ambush { return is_in_stream(y, stream) }
  max(200.0, stream.level - 145.0) <= y <= stream.level + 75.0
}

fn is_beside(one: Chance, other: Chance) -> Bool {
  (one.tick - other.tick).abs() <= 10 and (one.y - other.y).abs() <= 20.0
}
