// A season's caves. Each is built around a way to win it: its snakes are hung one at a time, each
// where the strikes before it send a bat. That's only a good guess, so the plan is then checked.
//
// People share seasons by their numbers, so take care: each number and draw here shapes the caves.
import random { Rng }
import ./climate { Weather }
import ./hunt { Cave }
import ./plan { Plan, demonstration_opening_tick }
import ./season { NightNumber, SeasonNumber, newcomers }
import ./sketch { Chance, Sketch, pups_crossing, ticks_between_strikes, ticks_to }
import ./snake { Species }
import ./stream { Stream }

const snakes_by_night = [2, 2, 3, 3, 3, 4, 4, 4, 5, 5]

// Caves are made for the colony that follows a win with none to spare.
const smallest_colony = newcomers

// Snakes hang between the wall and the creepers, with room for a waterfall between any two.
const first_column = 360
const last_column = 950
const least_gap = 95
const widest_gap = 190

// A waterfall is this far in front of its snake, so that a bat sees her too late.
const waterfall_lead = 25.0

// A height is in the stream if it's this near to the stream's level.
const stream_half_width = 55.0

// The feint waits until the first bat is this far past the first snake, to have bats all round her.
const feint_lead = 60.0

// The feint and the pup are this far apart for each snake, which is time for them all to strike.
const ticks_per_snake = 80

// A meal is chosen early enough to leave this long for each snake that's still to be hung.
const ticks_per_later_meal = 40

// This many meals side by side make a crowd.
const least_crowd = 3

// A later strike would hardly have bitten before the smallest colony's last bat came out.
const last_strike = 725

// A night's cave with the smallest colony that can be brought to it, and a way to win it.
pub fn of(number: SeasonNumber, night: NightNumber) -> Plan {
  claim result.is_fair() and result.cave.bats == 300
  claim result.cave.perches.size == [2, 2, 3, 3, 3, 4, 4, 4, 5, 5][night - 1]

  // slow/every_night.stet finds how many attempts this can take.
  var attempt = 0
  loop {
    if attempted(number, night, attempt) is some(plan) { return plan }
    attempt += 1
  }
}

pub fn attempted(number: SeasonNumber, night: NightNumber, attempt: Int) -> Plan? {
  var rng = random.stream(number * 100 + night, attempt)
  snakes = snakes_by_night[night - 1]
  plan = try propose(edit rng, climate.weather_on(number, night), snakes)
  is_right_size = plan.cave.bats == smallest_colony and plan.cave.perches.size == snakes
  if is_right_size and plan.is_fair() { plan } else { none }
}

// `columns` says how far across the cave each snake hangs. The first one feints on the tick
// `feint`, and hangs where `pup` will come by once the others have had their turns.
data Opening { columns: List<F64>, stream: Stream, feint: Int, pup: Chance }

// The first snake feints, the others eat from the folds, and then the first takes a pup.
fn propose(edit rng: Rng, weather: Weather, snakes: Int) -> Plan? {
  Opening { columns, stream, feint, pup } = draw_opening(edit rng, weather, snakes)
  behind_water = rng.below(snakes)
  sight = weather.draw_sight(edit rng, columns[behind_water] - waterfall_lead)
  species = rng.sample(Species.all, snakes)

  var sketch = Sketch(Cave { perches: [], bats: smallest_colony, stream, sight })
  is_first_fed = sketch.hang(species[0], columns[0], Chance { tick: feint, y: pup.y })
  for i in 1..snakes {
    still_to_hang = snakes - 1 - i
    latest = pup.tick - ticks_between_strikes - ticks_per_later_meal * still_to_hang
    is_ambush = weather == :waterfall and i == behind_water
    meal = try rng.choice(best_meals(sketch, columns[i], latest, is_ambush))
    if not sketch.hang(species[i], columns[i], meal) { return none }
  }

  var plan = sketch.plan
  if not is_first_fed { plan.strikes.push(pup.tick) }
  plan
}

// This plays no hunt, so it costs little to draw again.
fn draw_opening(edit rng: Rng, weather: Weather, snakes: Int) -> Opening {
  loop {
    columns = draw_columns(edit rng, snakes)
    stream = weather.draw_stream(edit rng)
    arrival = ticks_to(columns[0] + feint_lead, stream.course(0))
    feint = max(demonstration_opening_tick, arrival) + draw_wait_to_feint(edit rng, snakes)
    found = pups_crossing(columns[0], stream, smallest_colony).first_where(pup => {
      is_in_stream(pup.y, stream) and feint + ticks_per_snake * snakes <= pup.tick <= last_strike
    })

    if found is some(pup) { return Opening { columns, stream, feint, pup } }
  }
}

// The wait meets the stream at another point of its swing. A longer row has less time to spare.
fn draw_wait_to_feint(edit rng: Rng, snakes: Int) -> Int {
  (shortest, longest, less_per_snake) = (24, 120, 15)
  rng.between(shortest, longest - less_per_snake * snakes)
}

// A longer row starts nearer the throat, so that the bats reach it sooner.
fn furthest_first_column(snakes: Int) -> Int {
  (furthest, nearer_per_snake) = (680, 50)
  furthest - nearer_per_snake * snakes
}

fn draw_columns(edit rng: Rng, snakes: Int) -> List<F64> {
  widest = min(widest_gap, (last_column - first_column) / (snakes - 1))
  gaps = List.filled_by(snakes - 1, _ => rng.between(least_gap, widest))
  first = rng.between(first_column, min(last_column - gaps.sum(), furthest_first_column(snakes)))
  List.filled_by(snakes, i => F64(first + gaps[..i].sum()))
}

// The best kind of meal that a snake at `x` can strike at by the tick `latest`. A crowd of gold
// bats is easy to hit, and one that's clear of the stream makes a cave that needs its feints.
fn best_meals(sketch: Sketch, x: F64, latest: Int, is_ambush: Bool) -> List<Chance> {
  stream = sketch.plan.cave.stream

  // The second snake has to eat from the feint's fold. So a plan with no gold bat is given up
  // early, and not after it has been played through twice.
  with_pups = sketch.plan.cave.perches.size > 1
  meals = sketch.meals_crossing(x, with_pups).filter(meal => {
    meal.tick <= latest and can_hang_at(meal.y, stream, is_ambush)
  })

  crowded = meals.filter(meal => meals.count(other => is_beside(meal, other)) >= least_crowd)
  folded_out = crowded.filter(meal => not is_in_stream(meal.y, stream))
  if not folded_out.is_empty() {
    folded_out
  } else if not crowded.is_empty() {
    crowded
  } else {
    meals
  }
}

fn is_in_stream(y: F64, stream: Stream) -> Bool { (y - stream.level).abs() <= stream_half_width }

// A snake behind a waterfall hangs in the stream, where it can surprise a calm bat. Any other needs
// room under the roof, and pups have to pass its ring in case it's left until last.
fn can_hang_at(y: F64, stream: Stream, is_ambush: Bool) -> Bool {
  if is_ambush { return is_in_stream(y, stream) }
  (under_roof, most_above, most_below) = (200.0, 145.0, 75.0)
  max(under_roof, stream.level - most_above) <= y <= stream.level + most_below
}

// Whether two meals are so close, in time and in height, that one bite could take either.
fn is_beside(one: Chance, other: Chance) -> Bool {
  (one.tick - other.tick).abs() <= 10 and (one.y - other.y).abs() <= 20.0
}
