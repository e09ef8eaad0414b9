import random
import ./bat { Bat }
import ./nights

fn is_same_bat(one: Bat, other: Bat) -> Bool {
  one.course.level == other.course.level and one.course.speed == other.course.speed
}

// Whether a bat that's about to swerve does so for the snake at `striker`, which has scared the
// bats in `scared` so far. A bat heeds the first lunge that it sees, or else the first loud cry.
fn is_scared_by(striker: Int, scared: [Bat], bat: Bat, hunt: Hunt) -> Bool {
  here = bat.position()
  for i, snake in hunt.snakes {
    if snake.stage == :lunging and hunt.cave.sight.reaches(here, snake.head()) {
      return i == striker
    }
  }

  for neighbor in hunt.colony.flying {
    cry = neighbor.cry() else continue
    if cry.alarm.strength > 36 and here.distance_to(cry.position) <= 40.0 {
      return scared.any(other => is_same_bat(other, neighbor))
    }
  }

  panic("a bat swerved for no cause")
}

// A slow model of how many bats a strike would send up, and how many down. It plays the hunt with
// the strike and without, and follows the alarm from bat to bat until the jaws close.
fn sent_by_strike(hunt: Hunt) -> (Int, Int) {
  var struck = copy hunt, spared = copy hunt, scared = List<Bat>()
  striker = hunt.next_in_line() else return (0, 0)
  if not struck.strike() { return (0, 0) }
  while struck.snakes[striker].stage == :lunging {
    before = copy struck
    struck.advance()
    spared.advance()
    swerving = struck.colony.flying.filter(bat => bat.alarm?.ticks == 0)
    for bat in before.colony.flying {
      if swerving.any(other => is_same_bat(other, bat))
          and is_scared_by(striker, scared, bat, before) {
        scared.push(bat)
      }
    }
  }

  var up = 0, down = 0
  for bat in struck.colony.flying {
    alarm = bat.alarm else continue
    if not scared.any(other => is_same_bat(other, bat)) { continue }
    twin = spared.colony.flying.first_where(other => is_same_bat(other, bat))
    if twin?.alarm is some(anyway)
        and (anyway.direction, anyway.strength, anyway.ticks)
          == (alarm.direction, alarm.strength, alarm.ticks) {
      continue
    }

    if alarm.direction == :up { up += 1 } else { down += 1 }
  }

  (up, down)
}

fn arrow_for(sent: (Int, Int)) -> Direction? {
  (up, down) = sent
  if up > down { :up } else if down > up { :down } else { none }
}

// Times are in ticks from the press that starts the hunt, which is 75 ticks in.
fn hunt_at(number: Int, strikes: [Int], now: Int) -> Hunt {
  var hunt = Hunt(nights.all[number - 1].cave)
  for tick in -75..now {
    if strikes.has(tick) { expect hunt.strike() }
    hunt.advance()
  }

  hunt
}

fn expect_sent(hunt: Hunt, up: Int = 0, down: Int = 0) {
  expect sent_by_strike(hunt) == (up, down)
  expect of(hunt).bend == arrow_for((up, down))
}

test "in a calm stream, every startled bat counts, except one that's caught" {
  expect_sent(hunt_at(4, [], 180), up: 36, down: 1)
  expect_sent(hunt_at(4, [], 300), up: 1, down: 40)
  expect_sent(hunt_at(4, [], 366), up: 21, down: 21)
}

test "the bats that a feint startles don't count for the next strike" {
  expect_sent(hunt_at(4, [174], 186), down: 12)
  expect_sent(hunt_at(4, [174], 192), down: 6)
  expect_sent(hunt_at(6, [180], each(186, 192, 198)))
  expect_sent(hunt_at(4, [60], 66))
  expect_sent(hunt_at(3, [300], 306), up: 25)
}

// In each of these, one more bat flees down from the strike, just as it would have from the feint.
test "a bat that would make just the same swerve anyway doesn't count" {
  expect_sent(hunt_at(7, [0, 462], 470), up: 11, down: 10)
  expect_sent(hunt_at(7, [0, 462], 471), up: 10, down: 10)
}

// In each of these, the strike changes how the feint's alarm spreads, by enough to turn the arrow.
test "a bat that takes a feint's alarm doesn't count, even if the strike changes its swerve" {
  expect_sent(hunt_at(3, [0, 688], 699), down: 1)
  expect_sent(hunt_at(5, [0, 223], 232), up: 1, down: 1)
}

test "a bat that starts upward, but is caught, doesn't make a tie" {
  expect_sent(hunt_at(5, [502], 512), down: 1)
}

// The gaps between presses are short, so that lunges and their alarms overlap.
test "on any night, whatever other snakes have just done, the arrow agrees with the model" (
  seed: u32,
) {
  var rng = random.new(seed)
  var hunt = hunt_at(1 + rng.below(nights.all.size), [], rng.below(600))
  for _ in 0..12 {
    expect of(hunt).bend == arrow_for(sent_by_strike(hunt))
    if rng.below(3) == 0 { _ = hunt.strike() }
    for _ in 0..rng.below(25) { hunt.advance() }
  }
}

test "the trial with no strike isn't skipped while a feint's alarm is still spreading" {
  var hunt = hunt_at(6, [], 180), startled_after_the_lunge = 0
  expect hunt.strike()
  for _ in 0..60 {
    was_lunging = hunt.snakes[0].stage == :lunging
    foreseen = startled_with_no_strike(hunt, 1)
    hunt.advance()
    expect foreseen == hunt.colony.flying.filter(bat => bat.alarm?.ticks == 0)
    if not was_lunging { startled_after_the_lunge += foreseen.size }
  }

  expect startled_after_the_lunge > 0
}
