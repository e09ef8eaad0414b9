import ./forecast
import ./hunt { Hunt }
import ./instinct
import ./rule_helpers { fair_chances }

test "every night can be won at its par" {
  night = all[each(0..all.size)]
  var hunt = Hunt(night.cave)
  while hunt.outcome is none {
    is_looking = hunt.ticks % 6 == 0
    if is_looking and instinct.advice(hunt, forecast.of(hunt)) is not none { _ = hunt.strike() }
    hunt.advance()
  }

  expect hunt.outcome is some(:won(to_spare)) and to_spare >= night.par
}

fn is_won_by_hammering(night: Night, ticks_per_press: Int) -> Bool {
  var hunt = Hunt(night.cave)
  while hunt.outcome is none {
    if hunt.ticks % ticks_per_press == 0 { _ = hunt.strike() }
    hunt.advance()
  }

  hunt.outcome != :lost
}

// A blind strike can land on a passing pup, so luck can't be ruled out altogether.
test "hammering the button wins fewer than one hunt in six" {
  rhythms = [1, 6, 8, 10, 12, 15, 20]
  wins = all.sum(night => rhythms.count(ticks => is_won_by_hammering(night, ticks)))
  expect wins * 6 < all.size * rhythms.size
}

fn first_night_at(ticks: Int) -> Hunt {
  var hunt = Hunt(all[0].cave)
  for _ in 0..ticks { hunt.advance() }
  hunt
}

// The stream takes 2.8 seconds to reach Jade. It arrives low, and is highest 2.5 seconds later.
test "the forecast follows the stream as it swings past the first snake" {
  expect forecast.of(first_night_at(30)) == forecast.Forecast {}
  expect forecast.of(first_night_at(320)) == forecast.Forecast { bend: :up }
  expect forecast.of(first_night_at(455)) == forecast.Forecast { bend: :down }
}

test "a catch is forecast exactly when a strike would make one" {
  var hunt = first_night_at(300), catches = 0
  expect hunt.strike()
  for _ in 0..180 {
    var trial = copy hunt
    expect trial.strike()
    for _ in 0..30 { trial.advance() }
    expect forecast.of(hunt).catches == trial.snakes[1].is_fed()
    catches += trial.colony.caught
    hunt.advance()
  }

  // The first night's fold has to last long enough for a beginner to hit it.
  expect 45 <= catches < 120
}

// Has the snake at `feinter` strike at some tick, with the snakes before it passing. It returns how
// many snakes are fed three seconds later, if each strikes only when it's sure of a bat.
fn fed_by_one_feint(night: Night, feinter: Int, tick: Int) -> Int {
  var hunt = Hunt(night.cave)
  for _ in 0..feinter { expect hunt.strike() }
  for _ in 0..tick { hunt.advance() }
  expect hunt.strike()
  for _ in 0..180 {
    if forecast.of(hunt).catches { expect hunt.strike() }
    hunt.advance()
  }

  hunt.colony.caught
}

test "the lessons' tricks work: one strike feeds two snakes, for a good part of each swing" {
  (index, feinter) = each((1, 0), (2, 0), (3, 2), (4, 2))
  results = List.filled_by(30, i => fed_by_one_feint(all[index], feinter, 400 + 10 * i))
  expect results.count(fed => fed >= 2) >= 8
}

// Jade takes a pup, Indigo misses, and Coral takes a pup too.
test "on the third night, Indigo can still be fed when she's left until last" {
  var hunt = Hunt(all[2].cave)
  for tick in 0..1200 {
    if tick is 843 | 849 | 867 { expect hunt.strike() }
    hunt.advance()
  }

  expect hunt.snakes.map(snake => snake.is_fed()) == [true, false, true]
  while hunt.outcome is none {
    if hunt.ticks % 6 == 0 and forecast.of(hunt).catches { expect hunt.strike() }
    hunt.advance()
  }

  expect hunt.outcome is some(:won(_))
}

test "any snake that's left until last gets two fair chances at a pup, one after 25 seconds" {
  set_time_limit(2m)
  night = all[each(0..all.size)]
  chances = fair_chances(night.cave, night.cave.perches[each(0..night.cave.perches.size)], 4)
  expect chances.size >= 2 and chances.any(tick => tick > 25 * 60)
}
