import random
import ./bat { Bat }
import ./nights
import ./world { Point }

fn cave_with(targets: [(F64, F64)], level: F64 = 330.0, waterfall: F64? = none) -> Cave {
  Cave {
    perches: targets.map(((x, y)) => Perch { species: :jade, target: Point { x, y } }),
    bats: 35,
    stream: Stream { level, sway: 0.0, thickness: 10.0 },
    sight: Sight { waterfall },
  }
}

fn Hunt.wait(edit self, ticks: Int) {
  for _ in 0..ticks { @advance() }
}

// The first snake strikes into the middle of the colony, and the second follows a second later.
fn feint_and_strike(level: F64) -> Hunt {
  var hunt = Hunt(cave_with([(400.0, 350.0), (570.0, 235.0)], level: level))
  hunt.wait(170)
  expect hunt.strike()
  hunt.wait(55)
  expect hunt.strike()
  hunt.wait(20)
  hunt
}

test "a miss below the stream folds it up into the next snake's reach" {
  expect feint_and_strike(335.0).snakes.map(snake => snake.is_fed()) == [false, true]
}

test "a miss above the stream bends it away from the next snake" {
  expect feint_and_strike(365.0).colony.caught == 0
}

test "with no feint, the same strike falls short" {
  var hunt = Hunt(cave_with([(570.0, 235.0)], level: 335.0))
  hunt.wait(225)
  expect hunt.strike()
  hunt.wait(20)
  expect hunt.colony.caught == 0
}

test "calm bats dodge a strike, unless a waterfall hides it" {
  is_hidden = each(false, true)
  var hunt = Hunt(cave_with([(400.0, 330.0)], waterfall: if is_hidden { 385.0 } else { none }))
  hunt.wait(170)
  expect hunt.strike()
  hunt.wait(20)
  expect hunt.outcome == (if is_hidden { some(Outcome.won(0)) } else { none })
}

test "snakes strike in turn, and the row waits for one that's still climbing" {
  var hunt = Hunt(cave_with([(700.0, 100.0), (800.0, 100.0), (900.0, 100.0)]))
  for turn in 0..3 { expect hunt.next_in_line() == turn and hunt.strike() }
  hunt.wait(104)
  expect hunt.next_in_line() == 0 and not hunt.strike()
  hunt.wait(1)
  expect hunt.strike() and hunt.strikes == 4
}

test "a fed snake leaves the rotation" {
  var hunt = feint_and_strike(335.0)
  hunt.wait(60)
  expect hunt.next_in_line() == 0 and hunt.strike()
  expect hunt.next_in_line() == 0
}

test "the hunt is lost only when the last bat has flown" {
  var hunt = Hunt(cave_with([(400.0, 330.0)]))
  hunt.wait(200)
  expect hunt.colony.inside == 0 and hunt.outcome is none
  hunt.wait(400)
  expect hunt.outcome == :lost and not hunt.strike()
}

test "24 bats leave the cave each second" {
  var hunt = Hunt(cave_with([(400.0, 330.0)]))
  hunt.wait(60)
  expect hunt.colony.flying.size == 24 and hunt.colony.inside == 11
}

// This judges sight and nearness for itself, so that it doesn't share the rules' mistakes.
fn has_cause_to_swerve(bat: Bat, hunt: Hunt) -> Bool {
  eye = bat.position()
  sees_lunge = hunt.snakes.any(snake => {
    head = snake.head()
    is_hidden = hunt.cave.sight.waterfall is some(x) and min(eye.x, head.x) < x < max(eye.x, head.x)
    is_near = (head.x - eye.x).hypot(head.y - eye.y) < hunt.cave.sight.range + 0.001
    snake.stage == :lunging and is_near and not is_hidden and eye.x - head.x <= 30.0
  })

  sees_lunge or hunt.colony.flying.any(other => {
    gap = other.position() - eye
    other.is_startled() and gap.x.hypot(gap.y) < 40.001
  })
}

test "on every night, however the button is pressed, each swerve has a cause" {
  (night, seed) = (nights.all[each(0..nights.all.size)], each(0..3))
  var hunt = Hunt(night.cave), rng = random.new(seed), swerves = 0
  while hunt.outcome is none {
    if rng.below(40) == 0 { _ = hunt.strike() }
    before = copy hunt
    hunt.advance()
    for bat in hunt.colony.flying {
      if bat.alarm?.ticks != 0 { continue }
      expect before.colony.flying.any(
        earlier => earlier.course.advanced() == bat.course and has_cause_to_swerve(earlier, before)
      )
      swerves += 1
    }
  }

  expect swerves > 0
}

// One blind bat meets a snake for each of `drops`, which says how far below the bat its jaws close.
// They all strike on the same tick.
fn bites_at_lone_bat(drops: [F64]) -> Hunt {
  cave = Cave { perches: [], bats: 1, sight: Sight { range: 0.0 } }
  var unhunted = Hunt(cave)
  unhunted.wait(215)
  spot = unhunted.colony.flying[0].position()
  perches = drops.map(drop => Perch { species: :jade, target: spot + Point { x: 0.0, y: drop } })

  var hunt = Hunt(Cave { ..cave, perches })
  hunt.wait(200)
  for _ in drops { expect hunt.strike() }
  hunt.wait(14)
  expect hunt.outcome is none
  hunt.wait(1)
  hunt
}

test "a bite takes a bat that's just inside the ring, and not one that's just outside" {
  side = each(-1.0, 1.0)
  expect bites_at_lone_bat([26.9 * side]).outcome == :won(0)
  expect bites_at_lone_bat([27.1 * side]).colony.caught == 0
}

test "two snakes that close on one bat together don't both eat, and that loses the night" {
  hunt = bites_at_lone_bat([20.0, 5.0])
  expect hunt.snakes.map(snake => snake.stage) == [:fed, :climbing]
  expect hunt.colony.caught == 1 and hunt.outcome == :lost
}
