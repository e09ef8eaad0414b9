import ./hunt { Hunt }
import ./rule_helpers { fair_chances }

test "a season's nights have 2, 2, 3, 3, 3, 4, 4, 4, 5 and 5 snakes, no two of them alike" {
  number = each(1, 42, 9999)
  rows = List.filled_by(10, i => of(number, i + 1).cave.perches.map(perch => perch.species))
  expect rows.map(row => Set.of(row).size) == [2, 2, 3, 3, 3, 4, 4, 4, 5, 5]
}

test "the snakes hang in a row in the open, and the weather is the night's" (
  number: SeasonNumber,
  night: NightNumber,
) {
  cave = of(number, night).cave
  rings = cave.perches.map(perch => perch.target)
  expect rings.all(ring => 360.0 <= ring.x <= 950.0 and 200.0 <= ring.y <= 460.0)
  for i in 1..rings.size { expect rings[i].x - rings[i - 1].x > 54.0 }

  weather = climate.weather_on(number, night)
  expect (cave.sight.range < 100.0) == (weather == :mist)
  expect (cave.stream.speed > 200.0) == (weather == :gale)
  expect rings.any(ring => cave.sight.waterfall == ring.x - 25.0) == (weather == :waterfall)
}

type ColonySize = Int where 300 <= it <= 3600

test "a plan goes just the same with any colony, tick for tick, until it has won" (
  number: SeasonNumber,
  night: NightNumber,
  bats: ColonySize,
) {
  expect_same_win(of(number, night), bats)
}

test "so it does with one bat more than the least, and with the most" {
  expect_same_win(of(each(1, 42, 9999), each(1, 5, 10)), each(301, 3600))
}

fn expect_same_win(plan: Plan, bats: Size) {
  var least = Hunt(plan.cave), larger = Hunt(Cave { ..plan.cave, bats })
  while least.outcome is none {
    plan.step(edit least)
    plan.step(edit larger)
    expect larger.colony.flying == least.colony.flying and larger.snakes == least.snakes
  }

  expect larger.outcome is some(:won(_))
}

test "no two of ten seasons' caves have the same stream, or their snakes in the same places" {
  set_time_limit(2m)
  all = List.filled_by(100, i => of(40 + i / 10, 1 + i % 10).cave)
  rings = all.map(cave => cave.perches.map(perch => "{perch.target.x} {perch.target.y}"))
  streams = all.map(cave => "{cave.stream.level} {cave.stream.sway} {cave.stream.speed}")
  expect Set.of(rings).size == 100 and Set.of(streams).size == 100

  // Snakes hang above the stream, in it and below it.
  heights = all.flat_map(cave => cave.perches.map(perch => perch.target.y - cave.stream.level))
  expect heights.count(y => y < -55.0) >= 50 and heights.count(y => y > 55.0) >= 25
  expect heights.count(y => y.abs() <= 55.0) >= 100
}

test "with 900 bats, pups pass through every ring, as the help promises" {
  set_time_limit(2m)
  cave = Cave { ..of(each(1, 42, 9999), each(1..=10)).cave, bats: 900 }
  expect cave.perches.all(perch => fair_chances(cave, perch, 2, enough: 1).size == 1)
}

fn described(number: SeasonNumber, night: NightNumber) -> Text {
  cave = of(number, night).cave
  snakes = cave.perches.map(it => "{it.species.name} {it.target.x} {it.target.y}").join(", ")
  "{snakes}; level {cave.stream.level}, speed {cave.stream.speed}, sight {cave.sight.range}"
}

// People share seasons by their numbers, so these recorded caves must not change.
test described {
  1, 1    => "coral 533 353, ivory 630 395; level 356, speed 182, sight 154"
  42, 1   => "jade 572 342, ivory 728 252; level 372, speed 167, sight 158"
  42, 3   => "coral 447 370, indigo 624 219, orchid 809 252; level 323, speed 183, sight 68"
  9999, 3 => "coral 393 395, ivory 497 430, jade 624 301; level 366, speed 176, sight 162"
}
