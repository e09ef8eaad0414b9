import random
import ./hunt { Cave }
import ./rule_helpers { run_at }

// The season that a press would open.
const drawn = 77

fn Session.pass_seconds(edit self, seconds: Int, frames_per_second: Int = 60) {
  for _ in 0..seconds * frames_per_second { @pass_time(1.0 / F64(frames_per_second)) }
}

// Plays as the coach says to, pressing once a cue has shown for some frames.
fn coached_session(index: NightIndex, frames_to_react: Int) -> Session {
  var session = play(:night(index)), frames_cued = 0
  while session.phase == :playing {
    frames_cued = if session.cue() is none { 0 } else { frames_cued + 1 }
    if frames_cued > frames_to_react {
      session.press(drawn)
      frames_cued = 0
    }

    session.pass_time(0.02)
  }

  session
}

fn won_session() -> Session { coached_session(0, 0) }

test "the coach's cues win the night, even for someone who takes 0.4 seconds to react" {
  expect coached_session(each(0, 1), each(0, 10, 15, 20)).hunt.outcome is some(:won(_))
}

test "there are no cues from the third night on" { expect coached_session(2, 0).hunt.strikes == 0 }

test "a hunt runs at the same speed on every screen" {
  var session = play(:night(2))
  session.pass_seconds(2, frames_per_second: each(10, 30, 60, 144))
  expect (session.hunt.ticks - (75 + 120)).abs() <= 1
}

test "a stalled frame counts as a tenth of a second" {
  var session = play(:night(2))
  session.pass_time(30.0)
  expect session.hunt.ticks == 75 + 6
}

test "nothing moves in a pause, and the press that ends it isn't a strike" {
  var session = play(:night(0))
  session.pause()
  session.pass_seconds(1)
  session.press(drawn)
  expect session.phase == :playing and session.hunt.ticks == 75 and session.hunt.strikes == 0
}

test "each night's demonstration wins at par, and then starts over" {
  index = each(0..nights.all.size)
  var session = watch(:night(index))
  while session.hunt.outcome is none { session.pass_time(0.02) }
  expect session.hunt.outcome is some(:won(to_spare)) and to_spare >= nights.all[index].par
  session.pass_seconds(4)
  expect session.phase == :watching and session.hunt.colony.caught == 0
}

test "the player starts afresh, whatever the demonstration has caught" {
  var session = watch(:night(0))
  while session.hunt.colony.caught == 0 { session.pass_time(0.02) }
  session.press(drawn)
  expect session.phase == :playing and session.hunt.colony.caught == 0 and session.hunt.strikes == 0
}

test "a late press doesn't skip the result, and a later one goes on to the next night" {
  var session = won_session()
  session.press(drawn)
  expect session.phase == :finished
  session.pass_seconds(2)
  session.press(drawn)
  expect session.phase == :watching and session.venue == :night(1)
}

test "a win on the seventh night leads to a season, with 900 bats" {
  var demonstration = watch(:night(nights.all.size - 1))
  while demonstration.hunt.outcome is none { demonstration.pass_time(0.02) }
  var session = Session { ..demonstration, phase: :finished }
  session.pass_seconds(2)
  expect session.hunt.outcome is some(:won(_)) and session.action() == :open_season
  session.press(drawn)
  expect session.phase == :watching and session.venue == :season(Run(77))
  expect session.hunt.colony.size == 900
}

test "a lost night is tried again" {
  index = each(2, 6)
  var session = play(:night(index))
  session.pass_seconds(50)
  expect session.hunt.outcome == :lost
  session.press(drawn)
  expect session.phase == :playing and session.venue == :night(index)
}

test "whenever the coach says to bite, a strike catches" {
  var session = play(:night(0)), promises = 0
  while session.cue() != :feint { session.pass_time(0.02) }
  session.press(drawn)
  for _ in 0..400 {
    session.pass_time(0.01)
    if session.cue() != :bite { continue }
    var pressed = copy session
    pressed.press(drawn)
    pressed.pass_seconds(1)
    expect pressed.hunt.colony.caught == 1
    promises += 1
  }

  expect promises > 0
}

// A night as it stands at `now`. Times are in tenths of a second from the press that starts it.
fn night_at(number: Int, presses: [Int], now: Int) -> Session {
  var session = play(:night(number - 1))
  for tenth in 0..now {
    if presses.has(tenth) { session.press(drawn) }
    session.pass_time(0.1)
  }

  session
}

// Whose ring is solid, and which way its arrow points.
fn ring_at(number: Int, presses: [Int], now: Int) -> Text {
  session = night_at(number, presses, now)
  snake = session.hunt.next_snake() else panic("every snake is fed")
  "{snake.perch.species.title}: {session.outlook.bend?.name else "none"}"
}

test "just after a feint, the arrow speaks for the next strike alone" {
  expect ring_at(4, [29], each(31, 32)) == "Coral: down"
  expect ring_at(3, [50], 51) == "Indigo: up"
}

test "there's no arrow for a strike that would startle no bat, whatever a feint is doing" {
  expect ring_at(6, [30], each(31, 32, 33)) == "Coral: none"
  expect ring_at(4, [10], 11) == "Coral: none"
}

test "the arrow goes with the greater number, and there's none for a tie" {
  expect [30, 50, 61].map(now => ring_at(4, [], now)) == ["Jade: up", "Jade: down", "Jade: none"]
}

test "a feint and a quick follow-up feed Coral on the fourth night" {
  hunt = night_at(4, [30, 34], 40).hunt
  expect hunt.snakes.map(snake => snake.stage) == [:climbing, :fed, :ready, :ready]
  expect hunt.next_in_line() == 2
}

test "the arrow goes as soon as a strike would no longer bend the stream" {
  var session = night_at(3, [30], 38)
  session.pass_time(0.05)
  expect session.outlook.bend == :down
  session.pass_time(1.0 / 60.0)
  expect session.outlook.bend is none
}

test "the gale's bats are already at Jade when the hunt starts, and so is her arrow" {
  expect ring_at(7, [], 0) == "Jade: down"
}

test "after any frame or press, the arrow is for the hunt as it stands" (seed: u32) {
  var rng = random.new(seed)
  index = rng.below(nights.all.size)
  var session = if rng.below(4) == 0 {
    watch(:night(index))
  } else {
    night_at(index + 1, [], rng.below(80))
  }

  for _ in 0..30 {
    expect session.outlook.bend == forecast.of(session.hunt).bend
    if rng.below(10) == 0 { session.press(drawn) } else { session.pass_time(0.1 * rng.float()) }
  }
}

type Step = press | pause | frame(milliseconds: u8) | second

// The model is a bare hunt, which is struck on the ticks when the session was pressed.
test "however frames and pauses fall, a session's hunt is the one that its presses make" (
  index: NightIndex,
  steps: List<Step>,
) {
  var session = play(:night(index)), model = Hunt(nights.all[index].cave), is_paused = false
  for _ in 0..75 { model.advance() }
  for step in steps {
    match step {
      :press => {
        session.press(drawn)
        if not is_paused { _ = model.strike() }
        is_paused = false
      }
      :pause => {
        session.pause()
        is_paused = true
      }
      :frame(milliseconds) => session.pass_time(F64(milliseconds) / 1000.0)
      :second => session.pass_seconds(1, frames_per_second: 10)
    }

    // Slowed time is still at least 24 ticks a second.
    if step == :second and not is_paused { expect 23 <= session.hunt.ticks - model.ticks <= 62 }
    while not is_paused and model.ticks < session.hunt.ticks { model.advance() }
    expect session.hunt == model and (session.phase == :paused) == is_paused
    if model.outcome is not none { break }
  }
}

// How things stand after 15 seconds of the same presses: the hunt's ticks, its strikes, the bats
// caught, and the sum of the flying bats' heights.
fn replay(number: Int) -> (Int, Int, Int, Text) {
  hunt = night_at(number, [30, 34, 41, 49, 72, 74, 93, 101, 132, 134], 150).hunt
  heights = hunt.colony.flying.sum(bat => bat.position().y)
  (hunt.ticks, hunt.strikes, hunt.colony.caught, heights.to_fixed(2))
}

// A night can be learned, so these recorded hunts must not change. The ticks show how time slowed.
test replay {
  1 => (909, 6, 1, "62482.14")
  2 => (891, 7, 1, "59054.05")
  3 => (966, 9, 1, "54331.29")
  4 => (948, 8, 3, "56444.99")
  5 => (957, 9, 2, "61868.47")
  6 => (957, 9, 2, "56765.70")
  7 => (957, 10, 2, "43452.84")
}

// Wins a season's night as its demonstration does, and waits until the button works again.
fn Session.win(edit self) {
  while @phase == :playing {
    if @planned_strikes.get(@hunt.strikes) == @hunt.ticks { @press(drawn) }
    @pass_time(0.01)
  }

  @pass_seconds(2, frames_per_second: 10)
}

fn Session.counts(self) -> (Int, Int, Int) {
  (@hunt.colony.size, @hunt.colony.inside, @hunt.colony.flying.size)
}

test "with the smallest colony, each demonstration of a season wins, and eats a gold bat" {
  set_time_limit(2m)
  var session = watch(:season(run_at(each(1, 42, 9999), each(1..=10), 0))), gold_meals = 0
  while session.hunt.outcome is none {
    before = copy session.hunt.colony
    _ = session.tick()
    if session.hunt.colony.caught == before.caught { continue }
    left = session.hunt.colony.flying.map(bat => bat.course)
    gold_meals += before.flying.count(bat => {
      bat.is_startled()
        and not bat.is_pup
        and bat.course.x < 1000.0
        and not left.has(bat.course.advanced())
    })
  }

  expect session.hunt.outcome is some(:won(_)) and gold_meals >= 1
}

test "neither a result that's left showing nor a demonstration costs the player a bat" {
  var session = play(:season(Run(42)))
  session.win()
  to_spare = if session.hunt.outcome is some(:won(left)) { left } else { panic("it was lost") }
  session.pass_seconds(10, frames_per_second: 10)
  expect session.hunt.colony.inside < to_spare - 200
  session.press(drawn)
  for _ in 0..2 {
    while session.hunt.outcome is none { session.pass_time(0.1) }
    while session.hunt.outcome is not none { session.pass_time(0.1) }
  }

  session.press(drawn)
  expect session.phase == :playing and session.counts() == (to_spare + 300, to_spare + 270, 30)
}

test "a season's night starts with 30 of its bats out" {
  expect play(:season(Run(42))).counts() == (900, 870, 30)
  expect play(:season(run_at(42, 2, 612))).counts() == (912, 882, 30)
  expect play(:season(run_at(42, 2, 0))).counts() == (300, 270, 30)
}

test "quick wins and slow ones lead to the same cave, and another season to another" {
  (quick, slow) = (watch(:season(run_at(42, 3, 700))), watch(:season(run_at(42, 3, 5))))
  expect quick.hunt.cave == Cave { ..slow.hunt.cave, bats: 1000 } and slow.hunt.cave.bats == 305
  other = watch(:season(run_at(43, 3, 700))).hunt.cave
  expect other.perches != quick.hunt.cave.perches and other.stream != quick.hunt.cave.stream
}

test "a lost night ends the season, and the button then starts its first night at once" {
  var session = play(:season(run_at(42, 4, 0)))
  session.pass_seconds(25, frames_per_second: 10)
  expect session.hunt.outcome == :lost
  session.press(drawn)
  expect session.phase == :playing and session.venue == :season(Run(42))
  expect session.counts() == (900, 870, 30)
}

test "a player can win all ten nights with no coach, and then the season starts again" {
  set_time_limit(2m)
  var session = watch(:season(Run(each(42, 9999)))), bats = 900
  first = session.venue
  for night in 1..=10 {
    expect session.phase == :watching and session.venue is :season(run) and run.night == night
    session.press(drawn)
    expect session.counts() == (bats, bats - 30, 30) and not session.venue.is_coached()
    session.win()
    bats = if session.hunt.outcome is some(:won(left)) { left + 300 } else { panic("it was lost") }
    session.press(drawn)
  }

  expect session.phase == :playing and session.venue == first
}
