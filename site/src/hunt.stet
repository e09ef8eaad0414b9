// One evening's hunt: a row of snakes taking turns at a colony.
import ./bat { Alarm, Bat, Danger }
import ./colony { Colony }
import ./sight { Sight }
import ./snake { Perch, Snake, bite_radius }
import ./stream { Stream }

pub data Cave {
  perches: List<Perch>,
  bats: Size,
  stream: Stream = Stream {},
  sight: Sight = Sight {},
}

// `to_spare` is how many bats were still inside when the last snake was fed.
pub type Outcome = won(to_spare: Int) | lost

pub type Hunt {
  pub readonly cave: Cave,
  pub readonly colony: Colony,
  pub readonly snakes: List<Snake>,
  pub readonly ticks: Int = 0,
  pub readonly strikes: Int = 0,
  pub readonly outcome: Outcome? = none,
  last_striker: Int = -1,
}
  claim @colony.size == @cave.bats
  // The snakes hang where the cave has them, and the cave never changes.
  claim @snakes.size == @cave.perches.size
  claim every i, snake in @snakes { identical(snake.perch, @cave.perches[i]) }
  claim every method { identical(@cave, old @cave) }
  // Every bat that's caught has fed one snake.
  claim @colony.caught == @snakes.count(snake => snake.is_fed())
  // A strike catches at most one bat, and none until its lunge is over.
  claim @colony.caught + @snakes.count(snake => snake.stage == :lunging) <= @strikes
  claim if @outcome is some(:won(_)) { @colony.caught == @snakes.size }
  claim if @outcome is some(:won(to_spare)) { 0 <= to_spare <= @cave.bats }
  claim if @outcome is some(:lost) { @colony.is_gone() and @colony.caught < @snakes.size }

pub fn Hunt.new(cave: Cave) -> Hunt {
  claim identical(result.cave, cave) and result.colony.inside == cave.bats
  claim result.ticks == 0 and result.strikes == 0 and result.outcome is none
  claim every snake in result.snakes { snake.stage == :ready and snake.misses == 0 }
  claim if not cave.perches.is_empty() { result.next_in_line() == 0 }

  Hunt { cave, colony: Colony(cave.bats), snakes: cave.perches.map(perch => Snake { perch }) }
}

pub spec fn Hunt.is_untouched(self) -> Bool {
  @strikes == 0 and @outcome is none and (every snake in @snakes { snake.stage == :ready })
}

// How many places along the row, going round at its end, a snake is from the last one to strike.
spec fn Hunt.places_to(self, index: Int) -> Int {
  if index > @last_striker { index - @last_striker } else { index - @last_striker + @snakes.size }
}

// The place of the snake whose turn it is.
pub fn Hunt.next_in_line(self) -> Int? {
  claim (result is none) == (every snake in @snakes { snake.is_fed() })
  claim if result is some(next) { 0 <= next < @snakes.size and not @snakes[next].is_fed() }

  // No hungry snake is passed over.
  claim if result is some(next) {
    every i, snake in @snakes { snake.is_fed() or @places_to(next) <= @places_to(i) }
  }

  for i, snake in @snakes {
    if i > @last_striker and not snake.is_fed() { return i }
  }

  @snakes.find_where(snake => not snake.is_fed())
}

pub fn Hunt.next_snake(self) -> Snake? { @snakes[try @next_in_line()] }

// The one button. It returns false if the next snake isn't ready, or the hunt is over.
pub fn Hunt.strike(edit self) -> Bool {
  spec next = old @next_in_line()
  claim result == (old @outcome is none and next is some(i) and (old @snakes)[i].stage == :ready)
  claim if result { @strikes == old @strikes + 1 } else { identical(self, old self) }
  claim if result and next is some(i) {
    identical(@snakes[i], Snake { ..(old @snakes)[i], stage: :lunging, ticks: 0 })
      and @last_striker == i
  }

  claim every i, snake in old @snakes { next == i or identical(@snakes[i], snake) }
  claim identical(@colony, old @colony) and @ticks == old @ticks and @outcome == old @outcome

  index = @next_in_line() else return false
  if @outcome is not none or @snakes[index].stage != :ready { return false }
  @snakes[index] = Snake { ..@snakes[index], stage: :lunging, ticks: 0 }
  @last_striker = index
  @strikes += 1
  true
}

// The bats that fly in the coming tick. They leave the cave at 24 a second, until it's empty.
spec fn Hunt.airborne(self) -> [Bat] {
  is_due = @colony.inside > 0 and (@colony.size - @colony.inside) * 60 < (@ticks + 1) * 24
  if is_due { @colony.flying + [@colony.next_bat(@cave.stream)] } else { @colony.flying }
}

// Whether a bat can see a lunging snake by this night's sight, or hears an alarmed neighbor.
spec fn Hunt.frightens(self, bat: Bat) -> Bool {
  (any snake in @snakes {
    snake.stage == :lunging and @cave.sight.reaches(bat.position(), snake.head())
  }) or (any neighbor in @colony.flying { bat.hears(neighbor) })
}

// Whether a new alarm sends a bat away from the ring of a snake that it sees, or else the way that
// a neighbor went.
spec fn Hunt.explains(self, alarm: Alarm, bat: Bat) -> Bool {
  (any snake in @snakes {
    snake.danger() is some(danger)
      and @cave.sight.reaches(bat.position(), danger.head)
      and alarm.is_flight_from(danger, bat.position())
  })
    or (any neighbor in @colony.flying {
      bat.hears(neighbor) and neighbor.alarm is some(heard) and alarm.is_echo_of(heard)
    })
}

// Whether `after` is `before` a tick later. A calm bat swerves if it's frightened, and only then.
spec fn Hunt.moves(self, before: Bat, after: Bat) -> Bool {
  identical(after.course, before.course.advanced())
    and after.is_pup == before.is_pup
    and match before.alarm {
      none => after.is_startled() == @frightens(before)
        and (if after.alarm is some(alarm) { @explains(alarm, before) })
      some(alarm) if alarm.ticks < 150 =>
        identical(after.alarm, some(Alarm { ..alarm, ticks: alarm.ticks + 1 }))
      some(_) => not after.is_startled()
    }
}

// Where the coming tick takes those bats, before any escapes or is bitten.
spec fn Hunt.flown(self) -> [Bat] {
  claim result.size == @airborne().size
  claim every i, bat in @airborne() { @moves(bat, result[i]) }

  dangers = @snakes.filter_map(snake => snake.danger())
  cries = @airborne().filter_map(bat => bat.cry())
  @airborne().map(bat => bat.flown(@cave.sight, dangers, cries))
}

spec fn is_among(bat: Bat, bats: [Bat]) -> Bool {
  any other in bats { identical(other, bat) }
}

proof fn Hunt.has_moved(self, after: Bat) {
  require is_among(after, @flown())

  claim any before in @airborne() { @moves(before, after) }
}

// Those that are still in the picture. The others have escaped.
spec fn Hunt.within_cave(self) -> [Bat] { @flown().filter(bat => not bat.course.is_finished()) }

// Whether this hunt's bats and snakes are what fair bites leave of `bats` and `snakes`.
spec fn Hunt.is_after_bites(self, snakes: [Snake], bats: [Bat]) -> Bool {
  require snakes.size <= @snakes.size

  // A snake is only fed by a bat in its ring, and only misses if there's none left there.
  (every i, snake in snakes {
    if @snakes[i].is_fed() {
      snake.is_fed() or (any bat in bats { snake.snaps_at(bat) })
    } else {
      every bat in @colony.flying { not snake.snaps_at(bat) }
    }
  })
    // No bat is taken from anywhere but the ring of a snake that has just been fed.
    and (every bat in bats {
      is_among(bat, @colony.flying)
        or (any i, snake in snakes { snake.snaps_at(bat) and @snakes[i].is_fed() })
    })
}

// Moves everything on by a tick. The bats keep flying once the hunt has been decided.
pub fn Hunt.advance(edit self) {
  claim if old @outcome is not none { @outcome == old @outcome }
  claim if @colony.is_gone() or @colony.caught == @snakes.size { @outcome is not none }

  // A win's bats to spare are those that are still inside on the tick of the last bite.
  claim if old @outcome is none and @outcome is some(:won(to_spare)) { to_spare == @colony.inside }

  // Each snake moves on by one tick, so none skips its climb or lunges unasked, and a fed one stays
  // fed.
  claim @snakes.size == old @snakes.size
  claim every i, snake in old @snakes { identical(@snakes[i], snake.advanced(@snakes[i].is_fed())) }
  claim every i, snake in old @snakes {
    if snake.stage is :ready | :fed { @snakes[i].stage == snake.stage }
  }

  // The jaws close on the fifteenth tick of a lunge.
  claim every i, snake in old @snakes {
    if snake.stage == :lunging {
      if snake.ticks < 14 {
        @snakes[i].stage == :lunging and @snakes[i].ticks == snake.ticks + 1
      } else {
        @snakes[i].stage is :fed | :climbing
      }
    }
  }

  claim @strikes == old @strikes and @last_striker == old @last_striker
  claim @ticks == old @ticks + 1

  // A bat swerves only from a danger that it can see or an alarmed neighbor, and always from those.
  claim every after in @colony.flying {
    any before in old @airborne() { (old self).moves(before, after) }
  }

  // A snake bites inside its ring, where the bats are once they've moved.
  claim @is_after_bites(old @snakes, old @within_cave())

  // Only the bats that are due come out, and only those that have left the picture escape.
  claim @colony.inside == old @colony.inside + old @colony.flying.size - (old @airborne()).size
  claim @colony.escaped == old @colony.escaped + (old @airborne()).size - (old @within_cave()).size

  @move_bats()
  @ticks += 1
  @move_snakes()
  prove every after in @colony.flying { is_among(after, old @flown()) }
  prove every after in @colony.flying {
    any before in old @airborne() { (old self).moves(before, after) }
  } by {
    (old self).has_moved(after)
  }

  if @outcome is not none { return }
  if @colony.caught == @snakes.size {
    @outcome = :won(@colony.inside)
  } else if @colony.is_gone() {
    @outcome = :lost
  }
}

fn Hunt.move_bats(edit self) {
  claim identical(@colony.flying, old @within_cave())

  if @colony.is_next_due(@ticks) { @colony.release(@cave.stream) }
  @colony.fly(@cave.sight, dangers_of(@snakes))
  @colony.see_off()
}

fn dangers_of(snakes: [Snake]) -> List<Danger> {
  // The only danger is the head of a snake that's lunging.
  claim every danger in result {
    any snake in snakes {
      snake.stage == :lunging and identical(danger.head, snake.head())
    }
  }

  snakes.filter_map(snake => snake.danger())
}

fn Hunt.move_snakes(edit self) {
  claim every i, snake in old @snakes { identical(@snakes[i], snake.advanced(@snakes[i].is_fed())) }
  claim every bat in @colony.flying { is_among(bat, old @colony.flying) }
  claim @is_after_bites(old @snakes, old @colony.flying)

  for i in 0..@snakes.size {
    invariant every bat in @colony.flying { is_among(bat, old @colony.flying) }
    invariant @is_after_bites((old @snakes)[..i], old @colony.flying)

    @move_snake(i)
  }
}

fn Hunt.move_snake(edit self, index: Int) {
  claim every bat in @colony.flying { is_among(bat, old @colony.flying) }
  claim if @snakes[index].is_fed() {
    (old @snakes)[index].is_fed()
      or (any bat in old @colony.flying { (old @snakes)[index].snaps_at(bat) })
  } else {
    every bat in @colony.flying { not (old @snakes)[index].snaps_at(bat) }
  }

  claim every bat in old @colony.flying {
    is_among(bat, @colony.flying)
      or ((old @snakes)[index].snaps_at(bat) and @snakes[index].is_fed())
  }

  snake = @snakes[index]
  has_caught = snake.is_biting() and @colony.catch_nearest(snake.perch.target, bite_radius)
  @snakes[index] = snake.advanced(has_caught)
}
